import tasks
import server/scenarios { kill, set_peer, start, wait }
import ./helpers {
  Plant, add_person, admin, at_hour, at_once, paint, race, read_list, refusal, weld, with_crew,
  with_plant,
}

with scenarios

// A scene begins on 2027-03-01 just after 09:00 UTC, which is 03:00 at the plant.
fn moment(text: Str) -> Moment { time.parse(text) else panic("that's a valid time") }

fn tomorrow(hour: Int) -> Moment { at_hour(24 + hour) }

// Returns the start and the end of each shift that isn't over.
fn listed(plant: Plant) -> List<(Moment, Moment)> {
  list = plant.supervisor.client.get("/shifts")
  List.filled_by(list.int_at("items.size"), i => {
    (moment(list.text_at("items.{i}.starts_at")), moment(list.text_at("items.{i}.ends_at")))
  })
}

test "a shift's dates are the plant's, and one that ends at midnight has only one" {
  with_plant(plant => {
    evening = plant.schedule(at_hour(19), tomorrow(0))
    expect (evening.text_at("day"), evening.text_at("last_day")) == ("2027-03-01", "2027-03-01")
    night = plant.supervisor.client.post(
      "/shifts",
      `{"starts_at":"2027-03-02T22:00:00-06:00","ends_at":"2027-03-03T06:00:00-06:00"}`,
    )
    expect (night.text_at("day"), night.text_at("last_day")) == ("2027-03-02", "2027-03-03")
    expect add_person("Ana").client.get("/shifts").int_at("items.size") == 2
  })
}

test "shifts may touch but not overlap, even when they're added at once" {
  with_plant(plant => {
    replies = tasks.map_index(3, i => refusal(plant.schedule(at_hour(4 + i), at_hour(14))))

    expect replies.sorted() == ["201", "shift_overlaps", "shift_overlaps"]
    expect plant.schedule(at_hour(14), at_hour(16)).status() == 201
  })
}

test "a shift can't be empty, longer than a day, over already or absurdly far off" {
  with_plant(plant => {
    expect plant.schedule(at_hour(6), at_hour(6)).status() == 400
    expect plant.schedule(at_hour(6), tomorrow(6) + 1s).status() == 400
    expect plant.schedule(at_hour(-5), at_hour(3)).status() == 400
    far_off = moment("9999-12-31T20:00:00Z")
    expect plant.schedule(far_off, far_off + 3h).status() == 400
  })
}

test "a supervisor can cancel a shift until it starts" {
  with_plant(plant => {
    (sara, tono) = (plant.supervisor, plant.trainer)
    running = plant.schedule(at_hour(-2), at_hour(6)).int_at("id")
    next = plant.schedule(at_hour(6), at_hour(14)).int_at("id")
    expect refusal(sara.client.delete("/shifts/{running}")) == "shift_started"
    expect tono.client.delete("/shifts/{next}").status() == 403
    expect sara.client.delete("/shifts/{next}").status() == 204
    expect sara.client.delete("/shifts/{next}").status() == 404
  })
}

test "adding a shift again under its idempotency key gets the first reply, until it's canceled" {
  with_plant(plant => {
    sara = plant.supervisor.client.with_header("idempotency-key", "k")
    body = `{"starts_at":"2027-03-02T12:00:00Z","ends_at":"2027-03-02T20:00:00Z"}`
    (first, repeat) = (sara.post("/shifts", body), sara.post("/shifts", body))
    expect first.status() == 201 and repeat.status() == 201 and repeat.body == first.body

    expect plant.supervisor.client.delete("/shifts/{first.int_at("id")}").status() == 204
    expect refusal(sara.post("/shifts", body)) == "already_done"
    expect listed(plant).is_empty()
  })
}

test "bringing an end forward frees the time, and keeps the shift's people and proposals" {
  with_crew((plant, crew) => {
    shift = plant.schedule(at_hour(2), at_hour(23)).int_at("id")
    _ = plant.place(shift, crew.beto, paint)
    for worker in [crew.beto, crew.caro] { _ = worker.check_in(shift) }
    chain = plant.propose(shift, weld).int_at("id")
    workers = plant.board(shift).json_at("workers")
    expect refusal(plant.schedule(at_hour(10), at_hour(18))) == "shift_overlaps"

    corrected = plant.end_shift(shift, at_hour(10))
    expect corrected.status() == 200 and moment(corrected.text_at("ends_at")) == at_hour(10)
    expect plant.schedule(at_hour(10), at_hour(18)).status() == 201
    expect plant.board(shift).json_at("shift") == corrected.body
    expect plant.board(shift).json_at("workers") == workers
    expect plant.apply(chain).status() == 200
  })
}

test "a time in the last five minutes ends a running shift now, and its heavy day still counts" {
  with_crew(weld_limit: 1, (plant, crew) => {
    (beto, shift) = (crew.beto, plant.add_shift(hour: 2))
    _ = plant.place(shift, beto, weld)
    _ = beto.check_in(shift)

    asked_at = Clock.now()
    ended_at = moment(plant.end_shift(shift, asked_at - 1m).text_at("ends_at"))
    expect asked_at <= ended_at <= Clock.now()
    expect refusal(beto.check_in(shift)) == "shift_over"
    for again in [at_hour(1), asked_at - 1m, ended_at, at_hour(11)] {
      expect refusal(plant.end_shift(shift, again)) == "shift_over"
    }

    expect beto.station(shift) == weld
    expect refusal(plant.place(plant.add_shift(day: 2), beto, weld)) == "heavy_day_limit"
    expect plant.schedule(ended_at, at_hour(10)).status() == 201
  })
}

test "an end that passed over five minutes ago is a slip, and changes nothing" {
  with_plant(plant => {
    added = plant.schedule(at_hour(-4), at_hour(4))
    shift = added.int_at("id")
    for ago in [4h, 6m] {
      expect plant.end_shift(shift, Clock.now() - ago).status() == 400
      expect plant.board(shift).json_at("shift") == added.body
    }

    asked_at = Clock.now()
    ended_at = moment(plant.end_shift(shift, asked_at - 1m).text_at("ends_at"))
    expect asked_at <= ended_at <= Clock.now()
    expect refusal(plant.end_shift(shift, Clock.now() - 4h)) == "shift_over"
  })
}

test "an end can be just under five minutes ago, but not just over" {
  with_plant(plant => {
    shift = plant.add_shift(hour: 2)
    expect plant.end_shift(shift, Clock.now() - 5m - 1ms).status() == 400
    expect plant.end_shift(shift, Clock.now() - 5m + 1s).status() == 200
  })
}

test "a night that's cut back to midnight only needs a qualification for its first date" {
  with_crew((plant, crew) => {
    caro = crew.caro
    midnight = moment("2090-03-11T00:00:00-06:00")
    added = plant.schedule(midnight - 2h, midnight + 6h)
    night = added.int_at("id")
    _ = plant.qualify(caro, paint, "2090-03-10")
    expect refusal(plant.place(night, caro, paint)) == "not_qualified"

    for refused in [midnight + 23h, midnight + 22h + 1us, midnight - 2h, at_hour(2)] {
      expect plant.end_shift(night, refused).status() == 400
    }

    for client in [plant.trainer.client, admin(), caro.client] {
      expect client.patch("/shifts/{night}", `{"ends_at":"2090-03-11T06:00:00Z"}`).status() == 403
    }

    expect plant.end_shift(night, midnight + 6h).body == added.body
    expect plant.end_shift(night, midnight + 1us).text_at("last_day") == "2090-03-11"
    expect plant.end_shift(night, midnight).text_at("last_day") == "2090-03-10"
    expect plant.place(night, caro, paint).status() == 200
    expect refusal(plant.end_shift(night, midnight + 6h)) == "not_qualified"
  })
}

test "a correction has to name a shift and an end, and nothing else" {
  with_plant(plant => {
    path = "/shifts/{plant.add_shift()}"
    with_start = `{"starts_at":"2027-03-01T11:00:00Z","ends_at":"2027-03-01T12:00:00Z"}`
    for body in [`{}`, `{"ends_at":null}`, with_start] {
      expect plant.supervisor.client.patch(path, body).status() == 400
    }

    expect plant.end_shift(99, at_hour(5)).status() == 404
  })
}

test "a night that's ended after midnight keeps its second date, even if asked to end before" {
  with_plant(plant => {
    night = plant.add_shift(hour: 22)
    wait(at_hour(24) + 2m - Clock.now())
    expect plant.end_shift(night, at_hour(24) - 2m).text_at("last_day") == "2027-03-02"
  })
}

test "a corrected shift stays within its dates after the plant's zone has changed" {
  with_plant(plant => {
    shift = plant.schedule(at_hour(4), at_hour(23)).int_at("id")
    kill()
    start([each("PLANT_ZONE=Asia/Tokyo", "PLANT_ZONE=Pacific/Pago_Pago")])
    for ends_at in [at_hour(22), at_hour(5)] {
      expect plant.end_shift(shift, ends_at).text_at("last_day") == "2027-03-01"
    }
  })
}

test "of two ends that are sent at once, both work and one is kept" {
  with_plant(plant => {
    shift = plant.add_shift()
    wanted = each([6, 7], [7, 14], [13, 14]).map(at_hour)
    replies = race(() => plant.end_shift(shift, wanted[0]), () => plant.end_shift(shift, wanted[1]))
    ends = replies.map(reply => moment(reply.text_at("ends_at")))
    expect ends == wanted
    expect ends.has(moment(plant.board(shift).text_at("shift.ends_at")))
  })
}

// ## Running late

test "a later end is shown and keeps the plan, and asking again gives the same reply" {
  with_crew((plant, crew) => {
    shift = plant.add_planned_shift(crew, day: 2, hour: 6)
    workers = plant.board(shift).json_at("workers")

    later = plant.end_shift(shift, tomorrow(16))
    expect later.status() == 200
    expect moment(later.text_at("starts_at")) == tomorrow(6)
    expect moment(later.text_at("ends_at")) == tomorrow(16)
    expect listed(plant) == [(tomorrow(6), tomorrow(16))]
    expect plant.board(shift).json_at("workers") == workers
    expect plant.end_shift(shift, tomorrow(16)).body == later.body
  })
}

test "a shift can run until the next one starts, and no later" {
  with_plant(plant => {
    first = plant.add_shift(day: 2, hour: 6)
    second = plant.schedule(tomorrow(17), tomorrow(23)).int_at("id")
    expect plant.end_shift(first, tomorrow(17)).status() == 200
    for late in [tomorrow(17) + 1us, tomorrow(17) + 1m, tomorrow(25)] {
      expect refusal(plant.end_shift(first, late)) == "shift_overlaps"
    }

    expect listed(plant) == [(tomorrow(6), tomorrow(17)), (tomorrow(17), tomorrow(23))]

    expect plant.supervisor.client.delete("/shifts/{second}").status() == 204
    expect plant.end_shift(first, tomorrow(17) + 1m).status() == 200
    expect refusal(plant.schedule(tomorrow(15), tomorrow(20))) == "shift_overlaps"
  })
}

test "the crew carries on in the overtime, and a chain from before still applies" {
  with_crew((plant, crew) => {
    shift = plant.add_planned_shift(crew, hour: -4)  // It ends in an hour.
    for worker in [crew.ana, crew.beto, crew.caro] { _ = worker.check_in(shift) }
    _ = crew.ana.call_in_sick(shift)
    chain = plant.propose(shift, weld)
    expect read_list(chain, "moves", ["worker", "to_station"]) == ["Beto Weld", "Caro Paint"]

    expect plant.end_shift(shift, at_hour(5)).status() == 200
    wait(90m)
    expect listed(plant) == [(at_hour(-4), at_hour(5))]
    expect plant.lineup(shift) == ["Ana absent", "Beto present at Paint", "Caro present on standby"]
    expect plant.apply(chain.int_at("id")).status() == 200
    expect plant.lineup(shift) == ["Ana absent", "Beto present at Weld", "Caro present at Paint"]
  })
}

test "an end that was brought forward by mistake can be put back" {
  with_plant(plant => {
    hour = each(6, 22)
    added = plant.schedule(tomorrow(hour), tomorrow(hour + 8))
    shift = added.int_at("id")
    for _ in 0..2 {
      expect plant.end_shift(shift, tomorrow(hour + 2)).text_at("last_day") == "2027-03-02"
      expect plant.end_shift(shift, tomorrow(hour + 8)).body == added.body
      expect plant.board(shift).json_at("shift") == added.body
    }
  })
}

test "a shift can be made 24 hours long, and longer is a 400 even if it would overlap" {
  with_plant(plant => {
    shift = plant.add_shift(day: 2, hour: 6)
    expect plant.end_shift(shift, tomorrow(30)).text_at("last_day") == "2027-03-03"
    expect plant.schedule(tomorrow(30), tomorrow(38)).status() == 201
    expect plant.end_shift(shift, tomorrow(30) + 1m).status() == 400
    expect listed(plant) == [(tomorrow(6), tomorrow(30)), (tomorrow(30), tomorrow(38))]
  })
}

test "a later end is only for supervisors, and for a shift that isn't over" {
  with_plant(plant => {
    (running, next) = (plant.add_shift(hour: 2), plant.add_shift(day: 2, hour: 6))
    expect plant.end_shift(running, Clock.now() - 1m).status() == 200
    for late in [Clock.now() + 1h, tomorrow(7)] {
      expect refusal(plant.end_shift(running, late)) == "shift_over"
    }

    for person in [plant.trainer, add_person("Ana")] {
      expect Plant { ..plant, supervisor: person }.end_shift(next, tomorrow(16)).status() == 403
    }

    expect plant.end_shift(99, tomorrow(16)).status() == 404
    expect listed(plant) == [(tomorrow(6), tomorrow(14))]
  })
}

test "a shift can't run into a date on which someone isn't qualified for their station" {
  with_crew((plant, crew) => {
    shift = plant.add_planned_shift(crew, hour: 14)
    _ = plant.qualify(crew.beto, paint, "2027-03-01")

    // Neither of these two is at Paint, so theirs never stand in the way.
    for worker in [crew.ana, crew.caro] { _ = plant.qualify(worker, paint, "2027-03-01") }
    if each(false, true) { wait(12h) }  // The shift is planned, or running.

    expect plant.end_shift(shift, tomorrow(0)).text_at("last_day") == "2027-03-01"
    before = plant.board(shift).body
    refused = plant.end_shift(shift, tomorrow(0) + 1us)
    expect refusal(refused) == "not_qualified"
    expect refused.contains("worker {crew.beto.id}'s qualification for station {paint}")
    _ = plant.add_shift(day: 2, hour: 2)
    expect refusal(plant.end_shift(shift, tomorrow(3))) == "shift_overlaps"
    expect plant.board(shift).body == before

    _ = if each(false, true) {
      plant.qualify(crew.beto, paint, "2027-03-02")
    } else {
      plant.take_off(shift, crew.beto)
    }

    expect plant.end_shift(shift, tomorrow(2)).text_at("last_day") == "2027-03-02"
  })
}

test "overtime past midnight asks more of a chain's qualifications, but adds no heavy day" {
  with_plant(plant => {
    (press, shift) =
      (plant.add_station("Press", 1), plant.schedule(at_hour(2), at_hour(23)).int_at("id"))
    caro = add_person("Caro")
    _ = plant.qualify(caro, press, "2027-03-01")
    _ = caro.check_in(shift)
    chain = plant.propose(shift, press).int_at("id")

    expect plant.end_shift(shift, tomorrow(1)).status() == 200
    expect refusal(plant.apply(chain)) == "not_qualified"
    _ = plant.qualify(caro, press)
    expect plant.apply(chain).status() == 200
    expect plant.place(plant.add_shift(day: 3), caro, press).status() == 200
  })
}

test "a shift that runs late loses no date after the plant's zone has changed" {
  with_plant(plant => {
    night = plant.schedule(at_hour(22), tomorrow(1)).int_at("id")
    kill()
    start(["PLANT_ZONE=Pacific/Pago_Pago"])
    expect plant.end_shift(night, tomorrow(2)).text_at("last_day") == "2027-03-02"
  })
}

test "when a shift runs late as another is added in that time, exactly one succeeds" {
  with_plant(plant => {
    shift = plant.add_shift(day: 2, hour: 6)
    replies = race(
      () => plant.end_shift(shift, tomorrow(16)),
      () => plant.schedule(tomorrow(15), tomorrow(22)),
    ).map(refusal)

    if replies[0] == "200" {
      expect replies[1] == "shift_overlaps" and listed(plant) == [(tomorrow(6), tomorrow(16))]
    } else {
      expect replies == ["shift_overlaps", "201"]
      expect listed(plant) == [(tomorrow(6), tomorrow(14)), (tomorrow(15), tomorrow(22))]
    }
  })
}

test "a shift that's ended as it's asked to run late stays over" {
  with_plant(plant => {
    shift = plant.add_shift(hour: 2)
    replies = race(
      () => plant.end_shift(shift, at_hour(3)),
      () => plant.end_shift(shift, at_hour(11)),
    ).map(refusal)

    expect replies == ["200", "200"] or replies == ["200", "shift_over"]
    expect listed(plant).is_empty()
  })
}

test "a shift isn't reopened by a request that's under way as it ends" {
  with_plant(plant => {
    (trim, ends_at) = (plant.add_station("Trim"), at_hour(3) + 1m)
    shift = plant.schedule(at_hour(2), ends_at).int_at("id")
    _ = plant.place(shift, plant.hire("Dani", [trim]), trim)

    // With a slow database, the old end passes at each point of the request in turn. Just then,
    // someone else lists the shifts, or retires the station.
    is_retiring = each(false, true)
    lead = 100ms * each(0..12) + 50ms
    wait(ends_at - lead - Clock.now())
    set_peer("sql", :slow(100ms))
    replies = at_once(
      () => refusal(plant.end_shift(shift, at_hour(4))),
      () => {
        wait(lead)
        set_peer("sql", :ok)
        looks_over = if is_retiring {
          plant.set_retired(trim, true).status() == 200
        } else {
          listed(plant).is_empty()
        }

        if looks_over { "over" } else { "running" }
      },
    )

    is_over = listed(plant).is_empty()
    expect replies == if is_over { ["shift_over", "over"] } else { ["200", "running"] }
    if lead < 100ms { expect is_over }
    if lead > 1s { expect not is_over }
  })
}

test "when a shift runs past midnight as someone who can't stay is placed, exactly one succeeds" {
  with_plant(plant => {
    (trim, shift, dani) = (plant.add_station("Trim"), plant.add_shift(hour: 16), add_person("Dani"))
    _ = plant.qualify(dani, trim, "2027-03-01")
    replies = race(() => plant.end_shift(shift, tomorrow(1)), () => plant.place(shift, dani, trim))
      .map(refusal)

    is_placed = dani.station(shift) == trim
    expect replies == if is_placed { ["not_qualified", "200"] } else { ["200", "not_qualified"] }
    expect listed(plant) == [(at_hour(16), tomorrow(if is_placed { 0 } else { 1 }))]
  })
}

test "when a shift runs past midnight as a qualification is shortened, nobody stays without one" {
  with_plant(plant => {
    (trim, shift) = (plant.add_station("Trim"), plant.add_shift(hour: 16))
    dani = plant.hire("Dani", [trim])
    _ = plant.place(shift, dani, trim)
    replies =
      race(() => plant.end_shift(shift, tomorrow(1)), () => plant.qualify(dani, trim, "2027-03-01"))
    outcomes = [refusal(replies[0]), replies[1].json_at("vacated_shift_ids")]

    is_placed = dani.station(shift) == trim
    expect outcomes == if is_placed { ["not_qualified", "[]"] } else { ["200", "[{shift}]"] }
    expect listed(plant) == [(at_hour(16), tomorrow(if is_placed { 0 } else { 1 }))]
  })
}
