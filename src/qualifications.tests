import server/scenarios { wait }
import ./helpers { add_person, paint, race, read_list, refusal, weld, with_crew, with_plant }

with scenarios

test "a trainer records, renews and revokes a qualification" {
  with_plant(plant => {
    (ana, trim) = (add_person("Ana"), plant.add_station("Trim"))
    path = "/workers/{ana.id}/qualifications"
    expect plant.qualify(ana, trim, "2027-06-30").status() == 200
    expect ana.client.get(path).int_at("items.0.recorded_by") == plant.trainer.id
    expect plant.qualify(ana, trim, "2028-06-30").status() == 200
    expect ana.client.get(path).int_at("items.size") == 1
    expect ana.client.get(path).text_at("items.0.valid_through") == "2028-06-30"

    expect plant.revoke(ana, trim).status() == 200
    expect plant.revoke(ana, trim).status() == 404
    expect ana.client.get(path).int_at("items.size") == 0
  })
}

test "a qualification needs a worker, a station and a real date" {
  with_plant(plant => {
    (ana, trim) = (add_person("Ana"), plant.add_station("Trim"))
    expect plant.qualify(plant.trainer, trim).status() == 404
    expect plant.qualify(ana, 99).status() == 404
    expect plant.qualify(ana, trim, "2027-02-30").status() == 400
    expect plant.qualify(ana, trim, "0000-01-01").status() == 400
    expect plant.qualify(ana, trim, "9999-12-31").status() == 200
  })
}

test "only a trainer changes qualifications, and a worker sees only their own" {
  with_plant(plant => {
    (ana, beto, trim) = (add_person("Ana"), add_person("Beto"), plant.add_station("Trim"))
    _ = plant.qualify(ana, trim)
    path = "/workers/{ana.id}/qualifications"
    for client in [ana.client, plant.supervisor.client, helpers.admin()] {
      expect client.put("{path}/{trim}", `{"valid_through":"2030-01-01"}`).status() == 403
      expect client.delete("{path}/{trim}").status() == 403
      expect client.get(path).status() == 200
    }

    expect beto.client.get(path).status() == 403
  })
}

test "a qualification that's cut short takes the worker off the shifts that it no longer covers" {
  with_plant(plant => {
    trim = plant.add_station("Trim")
    (ana, days) = (plant.hire("Ana", [trim]), [1, 2, 3, 4].map(day => plant.add_shift(day)))
    for shift in days { _ = plant.place(shift, ana, trim) }
    wait(26h)  // The first shift is over, and the second is running.

    expect plant.qualify(ana, trim, "2027-03-03").json_at("vacated_shift_ids") == "[{days[3]}]"
    expect plant.revoke(ana, trim).json_at("vacated_shift_ids") == "[{days[1]},{days[2]}]"
    expect days.map(shift => ana.station(shift)) == [some(trim), none, none, none]
  })
}

test "someone who loses a station with their qualification goes on standby, and counts ahead" {
  with_crew((plant, crew) => {
    (tomorrow, day_after) = (plant.add_shift(2), plant.add_shift(3))
    for shift in [tomorrow, day_after] {
      _ = plant.place(shift, crew.ana, weld)
      _ = plant.place(shift, crew.beto, paint)
    }

    _ = plant.qualify(crew.ana, weld, "2027-03-02")
    expect plant.lineup(tomorrow) == ["Ana expected at Weld", "Beto expected at Paint"]
    expect plant.lineup(day_after) == ["Ana expected on standby", "Beto expected at Paint"]
    expect read_list(plant.propose_ahead(day_after, weld), "moves", ["worker", "to_station"])
      == ["Beto Weld", "Ana Paint"]

    _ = plant.revoke(crew.ana, weld)
    _ = plant.take_off(tomorrow, crew.beto)
    expect plant.lineup(tomorrow) == ["Ana expected on standby", "Beto expected"]
  })
}

test "losing a heavy station with its qualification keeps the heavy day, and leaves a spare" {
  with_crew(weld_limit: 1, (plant, crew) => {
    (ana, running) = (crew.ana, plant.add_shift(hour: 2))
    _ = ana.check_in(running)
    _ = plant.place(running, ana, weld)

    _ = plant.revoke(ana, weld)
    expect plant.lineup(running) == ["Ana present on standby"]
    expect plant.board(running).json_at("spare_ids") == "[{ana.id}]"
    _ = plant.qualify(ana, weld)
    expect plant.lineup(running) == ["Ana present on standby"]

    expect refusal(plant.place(plant.add_shift(day: 2), ana, weld)) == "heavy_day_limit"
    expect read_list(plant.propose(running, weld), "moves", ["worker", "to_station"])
      == ["Ana Weld"]
  })
}

test "a placement that races a revocation never outlasts it" {
  with_plant(plant => {
    (trim, shift) = (plant.add_station("Trim"), plant.add_shift())
    ana = plant.hire("Ana", [trim])
    replies = race(() => plant.place(shift, ana, trim), () => plant.revoke(ana, trim))
    statuses = replies.map(reply => reply.status())

    expect statuses == [200, 200] or statuses == [409, 200]
    expect ana.station(shift) is none
  })
}
