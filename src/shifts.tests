import json
import tasks
import server/scenarios { Reply, kill, start, wait }
import ./helpers { Person, add_person, admin, at_hour, refusal, with_plant, with_server }

with scenarios

// A scene begins on 2027-03-01 just after 09:00 UTC, which is 03:00 at the plant.
fn schedule(by: Person, starts_at: Str, ends_at: Str) -> Reply {
  by.client.post(
    "/shifts",
    json.object().put("starts_at", starts_at).put("ends_at", ends_at).finish(),
  )
}

test "a shift's dates are the plant's, and one that ends at midnight has only one" {
  with_server(() => {
    sara = add_person("Sara", "supervisor")
    evening = schedule(sara, "2027-03-02T01:00:00Z", "2027-03-02T06:00:00Z")
    expect (evening.text_at("day"), evening.text_at("last_day")) == ("2027-03-01", "2027-03-01")
    night = schedule(sara, "2027-03-02T22:00:00-06:00", "2027-03-03T06:00:00-06:00")
    expect (night.text_at("day"), night.text_at("last_day")) == ("2027-03-02", "2027-03-03")
    expect add_person("Ana").client.get("/shifts").int_at("items.size") == 2
  })
}

test "shifts may touch but not overlap, even when they're added at once" {
  with_server(() => {
    sara = add_person("Sara", "supervisor")
    replies = tasks.map_index(3, i => {
      refusal(schedule(sara, "2027-03-01T1{i}:00:00Z", "2027-03-01T20:00:00Z"))
    })

    expect replies.sorted() == ["201", "shift_overlaps", "shift_overlaps"]
    expect schedule(sara, "2027-03-01T20:00:00Z", "2027-03-01T22:00:00Z").status() == 201
  })
}

test "a shift can't be empty, longer than a day, over already or absurdly far off" {
  with_server(() => {
    sara = add_person("Sara", "supervisor")
    expect schedule(sara, "2027-03-01T12:00:00Z", "2027-03-01T12:00:00Z").status() == 400
    expect schedule(sara, "2027-03-01T12:00:00Z", "2027-03-02T12:00:01Z").status() == 400
    expect schedule(sara, "2027-03-01T01:00:00Z", "2027-03-01T09:00:00Z").status() == 400
    expect schedule(sara, "9999-12-31T20:00:00Z", "9999-12-31T23:00:00Z").status() == 400
  })
}

test "a supervisor can cancel a shift until it starts" {
  with_server(() => {
    (sara, tono) = (add_person("Sara", "supervisor"), add_person("Toño", "trainer"))
    running = schedule(sara, "2027-03-01T04:00:00Z", "2027-03-01T12:00:00Z").int_at("id")
    next = schedule(sara, "2027-03-01T12:00:00Z", "2027-03-01T20:00:00Z").int_at("id")
    expect refusal(sara.client.delete("/shifts/{running}")) == "shift_started"
    expect tono.client.delete("/shifts/{next}").status() == 403
    expect sara.client.delete("/shifts/{next}").status() == 204
    expect sara.client.delete("/shifts/{next}").status() == 404
  })
}

fn moment(text: Str) -> Moment { time.parse(text) else panic("that's a valid time") }

test "bringing an end forward frees the time, and keeps the shift's people and proposals" {
  with_plant(plant => {
    (weld, paint) = (plant.add_station("Weld"), plant.add_station("Paint"))
    (beto, caro) = (plant.hire("Beto", [weld, paint]), plant.hire("Caro", [paint]))
    shift = plant.schedule(at_hour(2), at_hour(23)).int_at("id")
    _ = plant.place(shift, beto, paint)
    for worker in [beto, caro] { _ = worker.check_in(shift) }
    chain = plant.propose(shift, weld).int_at("id")
    workers = plant.board(shift).json_at("workers")
    expect refusal(plant.schedule(at_hour(10), at_hour(18))) == "shift_overlaps"

    corrected = plant.end_shift(shift, at_hour(10))
    expect corrected.status() == 200 and moment(corrected.text_at("ends_at")) == at_hour(10)
    expect plant.schedule(at_hour(10), at_hour(18)).status() == 201
    expect plant.board(shift).json_at("shift") == corrected.body
    expect plant.board(shift).json_at("workers") == workers
    expect plant.apply(chain).status() == 200
  })
}

test "a time that has passed ends a running shift now, and its heavy day still counts" {
  with_plant(plant => {
    (weld, shift) = (plant.add_station("Weld", 1), plant.add_shift(hour: 2))
    beto = plant.hire("Beto", [weld])
    _ = plant.place(shift, beto, weld)
    _ = beto.check_in(shift)

    asked_at = Clock.now()
    ended_at = moment(plant.end_shift(shift, asked_at - 1m).text_at("ends_at"))
    expect asked_at <= ended_at <= Clock.now()
    expect refusal(beto.check_in(shift)) == "shift_over"
    for again in [at_hour(1), asked_at - 1m, ended_at, at_hour(11)] {
      expect refusal(plant.end_shift(shift, again)) == "shift_over"
    }

    expect beto.station(shift) == weld
    expect refusal(plant.place(plant.add_shift(day: 2), beto, weld)) == "heavy_day_limit"
    expect plant.schedule(ended_at, at_hour(10)).status() == 201
  })
}

test "a night that's cut back to midnight only needs a qualification for its first date" {
  with_plant(plant => {
    (caro, paint) = (add_person("Caro"), plant.add_station("Paint"))
    midnight = moment("2090-03-11T00:00:00-06:00")
    added = plant.schedule(midnight - 2h, midnight + 6h)
    night = added.int_at("id")
    _ = plant.qualify(caro, paint, "2090-03-10")
    expect refusal(plant.place(night, caro, paint)) == "not_qualified"

    for refused in [midnight + 7h, midnight + 6h + 1us, midnight - 2h, at_hour(2)] {
      expect plant.end_shift(night, refused).status() == 400
    }

    for client in [plant.trainer.client, admin(), caro.client] {
      expect client.patch("/shifts/{night}", `{"ends_at":"2090-03-11T06:00:00Z"}`).status() == 403
    }

    expect plant.end_shift(night, midnight + 6h).body == added.body
    expect plant.end_shift(night, midnight + 1us).text_at("last_day") == "2090-03-11"
    expect plant.end_shift(night, midnight).text_at("last_day") == "2090-03-10"
    expect plant.place(night, caro, paint).status() == 200
    expect plant.end_shift(night, midnight + 6h).status() == 400
  })
}

test "a correction has to name a shift and an end, and nothing else" {
  with_plant(plant => {
    path = "/shifts/{plant.add_shift()}"
    with_start = `{"starts_at":"2027-03-01T11:00:00Z","ends_at":"2027-03-01T12:00:00Z"}`
    for body in [`{}`, `{"ends_at":null}`, with_start] {
      expect plant.supervisor.client.patch(path, body).status() == 400
    }

    expect plant.end_shift(99, at_hour(5)).status() == 404
  })
}

test "a night that's ended after midnight keeps its second date, whatever time was asked for" {
  with_plant(plant => {
    night = plant.add_shift(hour: 22)
    wait(22h)
    expect plant.end_shift(night, at_hour(23)).text_at("last_day") == "2027-03-02"
  })
}

test "a corrected shift stays within its dates after the plant's zone has changed" {
  with_plant(plant => {
    shift = plant.schedule(at_hour(4), at_hour(23)).int_at("id")
    kill()
    start([each("PLANT_ZONE=Asia/Tokyo", "PLANT_ZONE=Pacific/Pago_Pago")])
    for ends_at in [at_hour(22), at_hour(5)] {
      expect plant.end_shift(shift, ends_at).text_at("last_day") == "2027-03-01"
    }
  })
}

test "of two ends that are sent at once, the earlier is kept" {
  with_plant(plant => {
    shift = plant.add_shift()
    statuses = simulate(only: [], () => {
      tasks.map_index(2, i => plant.end_shift(shift, at_hour(6 + i)).status())
    })

    expect statuses == [200, 200] or statuses == [200, 400]
    expect moment(plant.board(shift).text_at("shift.ends_at")) == at_hour(6)
  })
}
