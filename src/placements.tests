import tasks
import server/scenarios { wait }
import ./helpers { add_person, race, refusal, with_plant }

with scenarios

test "a placement needs a qualification that lasts to the end of the shift" {
  with_plant(plant => {
    (ana, weld) = (add_person("Ana"), plant.add_station("Weld"))
    (morning, night) = (plant.add_shift(), plant.add_shift(hour: 22))
    expect refusal(plant.place(morning, ana, weld)) == "not_qualified"
    _ = plant.qualify(ana, weld, "2027-02-28")
    expect refusal(plant.place(morning, ana, weld)) == "not_qualified"
    _ = plant.qualify(ana, weld, "2027-03-01")
    expect plant.place(morning, ana, weld).int_at("station_id") == weld
    expect refusal(plant.place(night, ana, weld)) == "not_qualified"
  })
}

test "a placement that was refused runs again under the same idempotency key" {
  with_plant(plant => {
    (caro, weld) = (add_person("Caro"), plant.add_station("Weld"))
    path = "/shifts/{plant.add_shift(day: 2)}/workers/{caro.id}/station"
    (sara, body) = (plant.supervisor.client.with_header("idempotency-key", "k"), `{"station_id":1}`)
    expect refusal(sara.put(path, body)) == "not_qualified"
    _ = plant.qualify(caro, weld)
    expect sara.put(path, body).status() == 200
  })
}

test "a worker who is moved, taken off or absent leaves their station empty" {
  with_plant(plant => {
    (weld, trim, shift) = (plant.add_station("Weld"), plant.add_station("Trim"), plant.add_shift())
    (ana, beto) = (plant.hire("Ana", [weld, trim]), plant.hire("Beto", [weld, trim]))
    _ = plant.place(shift, ana, weld)
    expect plant.place(shift, ana, weld).int_at("moves") == 1
    expect refusal(plant.place(shift, beto, weld)) == "station_filled"
    expect plant.place(shift, ana, trim).status() == 200
    expect plant.place(shift, beto, weld).status() == 200

    expect plant.take_off(shift, ana).json_at("station_id") == "null"
    expect beto.call_in_sick(shift).json_at("station_id") == "null"
    expect refusal(plant.place(shift, beto, trim)) == "absent"
    expect plant.place(shift, ana, weld).status() == 200
  })
}

test "when several workers are sent to a station at once, only one gets it" {
  with_plant(plant => {
    (weld, shift) = (plant.add_station("Weld"), plant.add_shift())
    workers = ["Ana", "Beto", "Caro"].map(name => plant.hire(name, [weld]))
    replies = tasks.map_index(3, i => refusal(plant.place(shift, workers[i], weld)))
    expect replies.sorted() == ["200", "station_filled", "station_filled"]
  })
}

test "heavy days add up across stations, in whatever order they're planned" {
  with_plant(plant => {
    (weld, axle) = (plant.add_station("Weld", 2), plant.add_station("Axle", 2))
    trim = plant.add_station("Trim")
    ana = plant.hire("Ana", [weld, axle, trim])
    days = [1, 2, 3, 4].map(day => plant.add_shift(day))
    expect plant.place(days[2], ana, weld).status() == 200
    expect plant.place(days[1], ana, axle).status() == 200
    expect refusal(plant.place(days[0], ana, weld)) == "heavy_day_limit"
    expect refusal(plant.place(days[3], ana, weld)) == "heavy_day_limit"

    expect plant.place(days[1], ana, trim).status() == 200
    expect plant.place(days[0], ana, weld).status() == 200
    expect plant.place(days[3], ana, weld).status() == 200
  })
}

test "the longest limit counts a whole month, backward and forward" {
  with_plant(plant => {
    weld = plant.add_station("Weld", 31)
    (ana, beto) = (plant.hire("Ana", [weld]), plant.hire("Beto", [weld]))
    days = List.filled_by(32, i => plant.add_shift(day: i + 1))
    for shift in days[..31] { expect plant.place(shift, ana, weld).status() == 200 }
    expect refusal(plant.place(days[31], ana, weld)) == "heavy_day_limit"

    _ = plant.take_off(days[0], ana)
    expect plant.place(days[31], ana, weld).status() == 200
    expect refusal(plant.place(days[0], ana, weld)) == "heavy_day_limit"
    expect plant.place(days[0], beto, weld).status() == 200
  })
}

test "two days that are planned at once can't together pass a limit" {
  with_plant(plant => {
    weld = plant.add_station("Weld", 1)
    (ana, days) = (plant.hire("Ana", [weld]), [plant.add_shift(1), plant.add_shift(2)])
    replies = tasks.map_index(2, i => refusal(plant.place(days[i], ana, weld)))
    expect replies.sorted() == ["200", "heavy_day_limit"]
  })
}

test "a heavy day that was begun still counts after the worker is moved or goes home" {
  with_plant(plant => {
    (weld, trim) = (plant.add_station("Weld", 1), plant.add_station("Trim"))
    (today, tomorrow) = (plant.add_shift(1), plant.add_shift(2))
    [early, late, moved, ill] = ["Ana", "Beto", "Caro", "Dani"].map(name => plant.hire(name, [
      weld,
      trim,
    ])) else panic("there are four")
    for worker in [early, moved, ill] { _ = worker.check_in(today) }

    // One leaves before the shift starts, and one never turns up.
    _ = plant.place(today, early, weld)
    _ = plant.take_off(today, early)
    _ = plant.place(today, late, weld)
    wait(2h)
    _ = late.call_in_sick(today)

    expect plant.place(today, moved, weld).status() == 200
    expect plant.place(today, moved, trim).status() == 200
    expect plant.place(today, ill, weld).status() == 200
    _ = ill.call_in_sick(today)

    for worker in [moved, ill] {
      expect refusal(plant.place(tomorrow, worker, weld)) == "heavy_day_limit"
    }

    for worker in [early, late] {
      expect plant.place(tomorrow, worker, weld).status() == 200
      _ = plant.take_off(tomorrow, worker)
    }
  })
}

test "a standby is begun and ended once, however often that's asked, and only its end is a move" {
  with_plant(plant => {
    (ana, shift) = (add_person("Ana"), plant.add_shift())
    unplanned =
      `{"shift_id":1,"worker_id":4,"status":"expected","station_id":null,"moves":0,"standby":false}`
    expect plant.take_off_standby(shift, ana).body == unplanned
    expect plant.board(shift).json_at("workers") == "[]"

    for _ in 0..2 {
      expect plant.put_on_standby(shift, ana).body == unplanned.replace("false", "true")
    }

    expect plant.board(shift).json_at("workers.0.standby") == "true"
    for _ in 0..2 {
      expect plant.take_off_standby(shift, ana).body == unplanned.replace(":0", ":1")
    }

    expect plant.board(shift).json_at("workers.0.standby") == "false"

    expect plant.put_on_standby(shift, plant.trainer).status() == 404
    wait(2h)
    expect plant.put_on_standby(shift, ana).status() == 200
    wait(8h)
    expect refusal(plant.put_on_standby(shift, ana)) == "shift_over"
    expect refusal(plant.take_off_standby(shift, ana)) == "shift_over"
  })
}

test "a station or an absence ends a standby for good, and a check-in doesn't" {
  with_plant(plant => {
    (weld, shift) = (plant.add_station("Weld"), plant.add_shift())
    ana = plant.hire("Ana", [weld])
    _ = plant.put_on_standby(shift, ana)
    expect plant.board(shift).json_at("spare_ids") == "[]"
    expect ana.check_in(shift).json_at("standby") == "true"
    expect plant.board(shift).json_at("spare_ids") == "[{ana.id}]"
    expect plant.take_off(shift, ana).json_at("standby") == "true"

    expect plant.place(shift, ana, weld).json_at("standby") == "false"
    expect refusal(plant.put_on_standby(shift, ana)) == "has_station"
    expect plant.take_off(shift, ana).json_at("standby") == "false"

    expect plant.put_on_standby(shift, ana).text_at("status") == "present"
    expect ana.call_in_sick(shift).json_at("standby") == "false"
    expect refusal(plant.put_on_standby(shift, ana)) == "absent"
    expect ana.withdraw_absence(shift).json_at("standby") == "false"
  })
}

test "someone who's placed and put on standby at once ends up at the station, and off standby" {
  with_plant(plant => {
    (weld, shift) = (plant.add_station("Weld"), plant.add_shift())
    ana = plant.hire("Ana", [weld])
    replies =
      race(() => plant.place(shift, ana, weld), () => plant.put_on_standby(shift, ana)).map(refusal)

    expect replies == ["200", "200"] or replies == ["200", "has_station"]
    expect ana.station(shift) == weld and plant.board(shift).json_at("workers.0.standby") == "false"
  })
}
