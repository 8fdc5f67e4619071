import server/scenarios { wait }
import ./helpers {
  Person, Plant, add_person, at_hour, paint, race, read_list, refusal, weld, with_crew, with_plant,
}

with scenarios

test "a worker checks in, calls in sick and takes that back" {
  with_plant(plant => {
    (ana, shift) = (add_person("Ana"), plant.add_shift())
    path = "/shifts/{shift}/workers/{ana.id}"
    expect ana.client.get(path).text_at("status") == "expected"
    expect ana.check_in(shift).text_at("status") == "present"
    expect ana.client.delete("{path}/absence").text_at("status") == "present"
    expect ana.call_in_sick(shift).text_at("status") == "absent"
    expect ana.call_in_sick(shift).int_at("moves") == 1
    expect ana.client.delete("{path}/absence").text_at("status") == "expected"
    expect ana.check_in(shift).status() == 200
    expect plant.supervisor.client.get(path).text_at("status") == "present"
  })
}

test "check-in opens two hours before a shift, and nothing changes once it's over" {
  with_plant(plant => {
    (ana, shift) = (add_person("Ana"), plant.add_shift(hour: 6))
    expect refusal(ana.check_in(shift)) == "too_early"
    expect ana.call_in_sick(shift).status() == 200
    wait(1h)
    expect ana.check_in(shift).status() == 200
    wait(10h)
    expect refusal(ana.check_in(shift)) == "shift_over"
    expect refusal(ana.call_in_sick(shift)) == "shift_over"
    expect ana.client.get("/shifts").int_at("items.size") == 0
  })
}

test "only the worker or a supervisor says whether they're here" {
  with_plant(plant => {
    (ana, beto, shift) = (add_person("Ana"), add_person("Beto"), plant.add_shift())
    path = "/shifts/{shift}/workers/{ana.id}"
    for client in [beto.client, plant.trainer.client, helpers.admin()] {
      expect client.post("{path}/check-in", "").status() == 403
      expect client.post("{path}/absence", "").status() == 403
      expect client.delete("{path}/absence").status() == 403
    }

    expect beto.client.get(path).status() == 403
    expect plant.supervisor.client.post("{path}/check-in", "").status() == 200
    expect plant.supervisor.check_in(shift).status() == 404
  })
}

test "a check-in cancels an absence that a supervisor reported, and leaves the station empty" {
  with_crew((plant, crew) => {
    running = plant.add_shift(hour: 2)
    _ = plant.place(running, crew.ana, weld)
    absence = plant.supervisor.client.post("/shifts/{running}/workers/{crew.ana.id}/absence", "")
    expect absence.text_at("status") == "absent"

    _ = crew.ana.check_in(running)
    expect plant.lineup(running) == ["Ana present"]
    expect plant.board(running).json_at("spare_ids") == "[{crew.ana.id}]"
    expect plant.board(running).json_at("empty_station_ids") == "[{weld},{paint}]"
  })
}

// ## Going home

// Adds a running shift that ends in an hour, and the next, which starts as it ends.
fn add_handover(plant: Plant) -> (Int, Int) {
  (plant.schedule(at_hour(-4), at_hour(4)).int_at("id"), plant.add_shift(hour: 4))
}

test "someone who has gone home isn't sent as cover on the next shift until they check in again" {
  with_crew((plant, crew) => {
    (running, next) = add_handover(plant)
    for shift in [running, next] { _ = crew.ana.check_in(shift) }
    _ = plant.put_on_standby(next, crew.ana)
    first = plant.propose(next, weld)
    expect read_list(first, "moves", ["worker", "to_station"]) == ["Ana Weld"]

    _ = plant.supervisor.client.post("/shifts/{running}/workers/{crew.ana.id}/absence", "")
    expect plant.lineup(next) == ["Ana expected on standby"]
    expect refusal(plant.propose(next, weld)) == "no_chain"
    expect refusal(plant.apply(first.int_at("id"))) == "moved"
    _ = crew.ana.withdraw_absence(running)
    expect plant.lineup(next) == ["Ana expected on standby"]

    _ = crew.ana.check_in(next)
    expect refusal(plant.apply(first.int_at("id"))) == "moved"
    expect plant.apply(plant.propose(next, weld).int_at("id")).status() == 200
    expect plant.lineup(next) == ["Ana present at Weld"]
  })
}

test "someone who has gone home still counts ahead on the next shift, as not checked in" {
  with_crew((plant, crew) => {
    (running, next) = add_handover(plant)
    for shift in [running, next] { _ = crew.ana.check_in(shift) }
    _ = plant.put_on_standby(next, crew.ana)
    first = plant.propose_ahead(next, weld)
    expect read_list(first, "moves", ["worker", "checked_in"]) == ["Ana true"]

    _ = crew.ana.call_in_sick(running)
    expect refusal(plant.apply(first.int_at("id"))) == "moved"
    second = plant.propose_ahead(next, weld)
    expect read_list(second, "moves", ["worker", "checked_in"]) == ["Ana false"]
    expect plant.apply(second.int_at("id")).status() == 200
    expect plant.lineup(next) == ["Ana expected at Weld"]
  })
}

test "going home keeps a station on the next shift, and someone who never came keeps their check-in" {
  with_crew((plant, crew) => {
    (running, next) = add_handover(plant)
    _ = crew.beto.check_in(next)
    for shift in [running, next] { _ = crew.caro.check_in(shift) }
    _ = plant.place(next, crew.caro, paint)

    for worker in [crew.beto, crew.caro] { expect worker.call_in_sick(running).status() == 200 }
    expect plant.lineup(next) == ["Beto present", "Caro expected at Paint"]
  })
}

test "going home undoes each early check-in once, and changes nothing else" {
  with_crew((plant, crew) => {
    ana = crew.ana
    past = plant.schedule(at_hour(2), at_hour(3) + 5m).int_at("id")
    _ = ana.check_in(past)
    wait(5m)
    shifts = List.filled_by(5, i => {
      starts_at = at_hour(3) + 5m + 20m * i
      plant.schedule(starts_at, starts_at + 20m).int_at("id")
    })

    for shift in shifts[..3] { _ = ana.check_in(shift) }
    _ = ana.call_in_sick(shifts[3])
    _ = ana.call_in_sick(shifts[0])
    expect standings(ana, [past] + shifts)
      == ["present 0", "absent 1", "expected 1", "expected 1", "absent 1", "expected 0"]
    expect plant.lineup(shifts[4]).is_empty()

    // She's back, and isn't sent home by a repeat, or by an absence from a shift that's to come.
    for shift in shifts[1..3] { _ = ana.check_in(shift) }
    for shift in shifts[..2] { _ = ana.call_in_sick(shift) }
    expect standings(ana, shifts[..3]) == ["absent 1", "absent 2", "present 1"]
  })
}

// Returns their status and their count of moves on each shift.
fn standings(worker: Person, shifts: [Int]) -> List<Text> {
  shifts.map(shift => {
    attendance = worker.client.get("/shifts/{shift}/workers/{worker.id}")
    attendance.text_at("status") + " " + attendance.json_at("moves")
  })
}

test "someone who goes home as a chain sends them to a station isn't left checked in" {
  with_crew((plant, crew) => {
    (running, next) = add_handover(plant)
    for shift in [running, next] { _ = crew.ana.check_in(shift) }
    chain = plant.propose(next, weld).int_at("id")
    replies = race(() => plant.apply(chain), () => crew.ana.call_in_sick(running)).map(refusal)

    is_applied = replies == ["200", "200"]
    expect is_applied or replies == ["moved", "200"]
    expect plant.lineup(next)
      == if is_applied { ["Ana expected at Weld"] } else { ["Ana expected"] }
  })
}
