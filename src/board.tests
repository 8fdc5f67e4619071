import server/scenarios
import ./helpers { with_plant }

with scenarios

test "the board and the risks follow an absence and its cover" {
  with_plant(plant => {
    (weld, paint, shift) =
      (plant.add_station("Weld"), plant.add_station("Paint"), plant.add_shift())
    ana = plant.hire("Ana", [weld])
    beto = plant.hire("Beto", [weld, paint])
    caro = plant.hire("Caro", [paint])
    _ = plant.place(shift, ana, weld)
    _ = plant.place(shift, beto, paint)
    for worker in [beto, caro] { _ = worker.check_in(shift) }
    office = plant.trainer.client
    expect office.get("/shifts/{shift}/risks").body
      == `{"key_workers":[],"uncovered_station_ids":[]}`

    _ = ana.call_in_sick(shift)
    board = office.get("/shifts/{shift}")
    expect board.json_at("empty_station_ids") == "[{weld}]"
      and board.json_at("spare_ids") == "[{caro.id}]"
    expect board.json_at("workers.0")
      == `{"id":4,"name":"Ana","status":"absent","station_id":null,"standby":false}`
    expect office.get("/shifts/{shift}/risks").json_at("key_workers")
      == `[{"id":5,"name":"Beto","station_ids":[1]},{"id":6,"name":"Caro","station_ids":[1]}]`

    // With the spare used up, nobody can be replaced.
    _ = plant.apply(plant.propose(shift, weld).int_at("id"))
    expect office.get("/shifts/{shift}").json_at("empty_station_ids") == "[]"
    expect office.get("/shifts/{shift}/risks").json_at("key_workers")
      == `[{"id":5,"name":"Beto","station_ids":[1]},{"id":6,"name":"Caro","station_ids":[2]}]`

    _ = caro.call_in_sick(shift)
    expect office.get("/shifts/{shift}/risks").json_at("uncovered_station_ids") == "[{paint}]"
  })
}

test "a worker can't see who else is absent" {
  with_plant(plant => {
    (ana, shift) = (plant.hire("Ana", []), plant.add_shift())
    expect ana.client.get("/shifts/{shift}").status() == 403
    expect ana.client.get("/shifts/{shift}/risks").status() == 403
  })
}
