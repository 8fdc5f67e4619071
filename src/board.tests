import server/scenarios { Reply, wait }
import ./helpers { paint, read_list, refusal, the_plan, weld, with_crew, with_plant }

with scenarios

test "the board and the risks follow an absence and its cover" {
  with_crew((plant, crew) => {
    shift = plant.add_planned_shift(crew)
    for worker in [crew.beto, crew.caro] { _ = worker.check_in(shift) }
    office = plant.trainer.client
    expect office.get("/shifts/{shift}/risks").body
      == `{"key_workers":[],"uncovered_station_ids":[]}`

    _ = crew.ana.call_in_sick(shift)
    board = office.get("/shifts/{shift}")
    expect board.json_at("empty_station_ids") == "[{weld}]"
      and board.json_at("spare_ids") == "[{crew.caro.id}]"
    expect board.json_at("workers.0")
      == `{"id":4,"name":"Ana","status":"absent","station_id":null,"standby":false}`
    expect office.get("/shifts/{shift}/risks").json_at("key_workers")
      == `[{"id":5,"name":"Beto","station_ids":[1]},{"id":6,"name":"Caro","station_ids":[1]}]`

    // With the spare used up, nobody can be replaced.
    _ = plant.apply(plant.propose(shift, weld).int_at("id"))
    expect office.get("/shifts/{shift}").json_at("empty_station_ids") == "[]"
    expect office.get("/shifts/{shift}/risks").json_at("key_workers")
      == `[{"id":5,"name":"Beto","station_ids":[1]},{"id":6,"name":"Caro","station_ids":[2]}]`

    _ = crew.caro.call_in_sick(shift)
    expect office.get("/shifts/{shift}/risks").json_at("uncovered_station_ids") == "[{paint}]"
  })
}

test "two empty stations that need the same spare aren't uncovered until one is filled" {
  with_crew((plant, crew) => {
    running = plant.add_shift(hour: 2)
    _ = crew.ana.check_in(running)
    expect plant.risks(running).json_at("uncovered_station_ids") == "[]"

    _ = plant.apply(plant.propose(running, weld).int_at("id"))
    expect plant.lineup(running) == ["Ana present at Weld"]
    expect plant.risks(running).json_at("uncovered_station_ids") == "[{paint}]"
    expect refusal(plant.propose(running, paint)) == "no_chain"
  })
}

fn key_workers(risks: Reply) -> List<Text> {
  read_list(risks, "key_workers", ["name", "station_ids"])
}

test "the risks ahead count on the plan, and the others only on those who have checked in" {
  with_crew((plant, crew) => {
    tomorrow = plant.add_planned_shift(crew, day: 2)
    _ = plant.add_trimmer(tomorrow)
    expect plant.lineup(tomorrow) == the_plan + ["Dani expected at Trim"]
    expect plant.board(tomorrow).json_at("spare_ids") == "[]"
    expect key_workers(plant.risks(tomorrow)) == ["Ana [1]", "Beto [2]", "Dani [3]"]
    expect key_workers(plant.risks_ahead(tomorrow)) == ["Dani [3]"]

    _ = crew.ana.call_in_sick(tomorrow)
    expect plant.risks(tomorrow).json_at("uncovered_station_ids") == "[1]"
    expect key_workers(plant.risks_ahead(tomorrow)) == ["Beto [1]", "Caro [1]", "Dani [3]"]
    expect plant.risks_ahead(tomorrow).json_at("uncovered_station_ids") == "[]"
  })
}

test "the risks ignore a body, and the board ignores a query" {
  with_crew((plant, crew) => {
    tomorrow = plant.add_planned_shift(crew, day: 2)
    _ = crew.ana.call_in_sick(tomorrow)
    (sara, path) = (plant.supervisor.client, "/shifts/{tomorrow}")
    expect sara.call("GET", "{path}/risks", `{"ahead": true}`).json_at("uncovered_station_ids")
      == "[{weld}]"
    expect plant.risks_ahead(tomorrow).json_at("uncovered_station_ids") == "[]"
    expect sara.get("{path}?ahaed=true").body == plant.board(tomorrow).body
  })
}

test "the risks can be seen ahead until the shift starts" {
  with_crew((plant, crew) => {
    shift = plant.add_planned_shift(crew, day: 1)
    (office, path) = (plant.trainer.client, "/shifts/{shift}/risks")
    expect office.get("{path}?ahead=true").status() == 200
    expect office.get("{path}?ahead=soon").status() == 400
    wait(1h)
    expect refusal(plant.risks_ahead(shift)) == "shift_started"
    expect office.get("{path}?ahead=false").body == plant.risks(shift).body
    wait(8h)
    expect refusal(plant.risks_ahead(shift)) == "shift_over"
  })
}

test "a worker can't see who else is absent" {
  with_plant(plant => {
    (ana, shift) = (plant.hire("Ana", []), plant.add_shift())
    expect ana.client.get("/shifts/{shift}").status() == 403
    expect ana.client.get("/shifts/{shift}/risks").status() == 403
  })
}
