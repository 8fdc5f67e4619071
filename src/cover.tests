import server/scenarios { Reply, set_peer, wait }
import ./helpers {
  Crew, Plant, admin, at_hour, at_once, paint, race, read_list, refusal, weld, with_crew,
}

with scenarios

// Adds today's shift, on which Weld is empty and the other two have checked in. Beto is at Paint.
// Caro is the only spare, and isn't on standby.
fn add_vacancy(plant: Plant, crew: Crew) -> Int {
  shift = plant.add_shift()
  _ = plant.place(shift, crew.ana, weld)
  _ = plant.place(shift, crew.beto, paint)
  _ = crew.ana.call_in_sick(shift)
  for worker in [crew.beto, crew.caro] { _ = worker.check_in(shift) }
  shift
}

fn movers(proposal: Reply) -> List<Text> {
  List.filled_by(proposal.int_at("moves.size"), i => proposal.text_at("moves.{i}.worker"))
}

test "a proposal lists the moves in order, and moves nobody" {
  with_crew(weld_limit: 1, (plant, crew) => {
    shift = add_vacancy(plant, crew)
    proposal = plant.propose(shift, weld)
    expect proposal.json_at("moves.0")
      == `{"worker_id":5,"worker":"Beto","from_station_id":2,"from_station":"Paint","to_station_id":1,"to_station":"Weld","checked_in":true}`
    expect proposal.json_at("moves.1")
      == `{"worker_id":6,"worker":"Caro","from_station_id":null,"from_station":null,"to_station_id":2,"to_station":"Paint","checked_in":true}`
    expect proposal.json_at("ahead") == "false"
    expect plant.supervisor.client.get("/chains/{proposal.int_at("id")}").body == proposal.body
    expect crew.beto.station(shift) == paint
    expect refusal(plant.propose(shift, paint)) == "station_filled"
    expect plant.propose(shift, 99).status() == 404
  })
}

test "a spare who can weld is proposed alone, once they've checked in" {
  with_crew(weld_limit: 1, (plant, crew) => {
    shift = add_vacancy(plant, crew)
    dani = plant.hire("Dani", [weld])
    expect movers(plant.propose(shift, weld)) == ["Beto", "Caro"]
    _ = dani.check_in(shift)
    expect movers(plant.propose(shift, weld)) == ["Dani"]
  })
}

test "there's no chain through someone who's absent, lapsed or at their limit" {
  with_crew(weld_limit: 1, (plant, crew) => {
    shift = add_vacancy(plant, crew)
    _ = match each(0..3) {
      0 => crew.caro.call_in_sick(shift)
      1 => plant.qualify(crew.beto, weld, "2027-02-28")
      else => plant.place(plant.add_shift(day: 2), crew.beto, weld)
    }

    expect refusal(plant.propose(shift, weld)) == "no_chain"
  })
}

// Returns where Beto and Caro are.
fn stations_of(crew: Crew, shift: Int) -> (Int?, Int?) {
  (crew.beto.station(shift), crew.caro.station(shift))
}

test "applying a chain moves everyone in it, once" {
  with_crew(weld_limit: 1, (plant, crew) => {
    shift = add_vacancy(plant, crew)
    id = plant.propose(shift, weld).int_at("id")
    expect plant.apply(id).text_at("applied_at").starts_with("2027-03-01")
    expect stations_of(crew, shift) == (some(weld), some(paint))
    expect refusal(plant.apply(id)) == "already_applied"
    expect refusal(plant.place(plant.add_shift(day: 2), crew.beto, weld)) == "heavy_day_limit"
  })
}

test "a proposal that's sent again gets the first reply, even once its station is filled" {
  with_crew(weld_limit: 1, (plant, crew) => {
    shift = add_vacancy(plant, crew)
    client = plant.supervisor.client.with_header("idempotency-key", "k")
    (path, body) = ("/shifts/{shift}/chains", "\{\"station_id\":{weld}}")
    first = client.post(path, body)
    expect plant.apply(first.int_at("id")).status() == 200
    expect client.post(path, body).body == first.body
  })
}

test "a chain is refused if anyone in it has moved, even if they're back" {
  with_crew(weld_limit: 1, (plant, crew) => {
    shift = add_vacancy(plant, crew)
    id = plant.propose(shift, weld).int_at("id")
    match each(0..3) {
      0 => {
        _ = plant.take_off(shift, crew.beto)
        _ = plant.place(shift, crew.beto, paint)
      }
      1 => _ = crew.caro.call_in_sick(shift)
      else => {
        _ = crew.caro.call_in_sick(shift)
        _ = crew.caro.check_in(shift)
      }
    }

    expect refusal(plant.apply(id)) == "moved"
    expect stations_of(crew, shift) == (some(paint), none)
  })
}

test "a chain isn't spoiled by a second check-in, or by other people's moves" {
  with_crew(weld_limit: 1, (plant, crew) => {
    shift = add_vacancy(plant, crew)
    id = plant.propose(shift, weld).int_at("id")
    _ = crew.caro.check_in(shift)
    _ = plant.add_trimmer(shift)
    expect plant.apply(id).status() == 200
  })
}

test "a chain is refused whole if the rules no longer allow it" {
  with_crew(weld_limit: 1, (plant, crew) => {
    shift = add_vacancy(plant, crew)
    id = plant.propose(shift, weld).int_at("id")
    reason = each("not_qualified", "heavy_day_limit", "station_filled", "shift_over")
    match reason {
      "not_qualified" => _ = plant.revoke(crew.caro, paint)
      "heavy_day_limit" => _ = plant.place(plant.add_shift(day: 2), crew.beto, weld)
      "station_filled" => _ = plant.place(shift, plant.hire("Dani", [weld]), weld)
      else => wait(9h)
    }

    expect refusal(plant.apply(id)) == reason
    expect stations_of(crew, shift) == (some(paint), none)
  })
}

test "of two chains that need the same spare and are applied at once, one is refused" {
  with_crew(weld_limit: 1, (plant, crew) => {
    shift = add_vacancy(plant, crew)
    trim = plant.add_station("Trim")
    _ = plant.qualify(crew.caro, trim)
    ids = [weld, trim].map(station => plant.propose(shift, station).int_at("id"))
    replies = race(() => plant.apply(ids[0]), () => plant.apply(ids[1])).map(refusal)
    expect replies.sorted() == ["200", "moved"]
    expect stations_of(crew, shift)
      == if replies[0] == "200" { (some(weld), some(paint)) } else { (some(paint), some(trim)) }
  })
}

test "whatever fails, a chain is applied whole or not at all, and a retry completes it" {
  set_time_limit(5m)
  with_crew(weld_limit: 1, (plant, crew) => {
    shift = add_vacancy(plant, crew)
    path = "/chains/{plant.propose(shift, weld).int_at("id")}/apply"
    client = plant.supervisor.client.with_header("idempotency-key", "k")
    first = simulate(() => client.post(path, ""))

    applied = (some(weld), some(paint))
    found = stations_of(crew, shift)
    expect found == applied or (found == (some(paint), none) and first.end is not :status(200))
    expect client.post(path, "").status() == 200
    expect stations_of(crew, shift) == applied
  })
}

// ## Looking ahead

fn steps(proposal: Reply) -> List<Text> {
  read_list(proposal, "moves", ["worker", "from_station", "to_station", "checked_in"])
}

// Adds a shift that has the plan, and on which Ana has then called in sick.
fn add_shift_without_welder(plant: Plant, crew: Crew, day: Int) -> Int {
  shift = plant.add_planned_shift(crew, day)
  _ = crew.ana.call_in_sick(shift)
  shift
}

test "a sick call the night before is covered ahead, which checks nobody in" {
  with_crew((plant, crew) => {
    tomorrow = add_shift_without_welder(plant, crew, day: 2)
    _ = plant.add_trimmer(tomorrow)
    expect refusal(plant.propose(tomorrow, weld)) == "no_chain"
    proposal = plant.propose_ahead(tomorrow, weld)
    expect proposal.json_at("ahead") == "true"
    expect steps(proposal) == ["Beto Paint Weld false", "Caro null Paint false"]

    expect plant.apply(proposal.int_at("id")).json_at("ahead") == "true"
    expect plant.board(tomorrow).json_at("empty_station_ids") == "[]"
    expect plant.lineup(tomorrow)
      == ["Ana absent", "Beto expected at Weld", "Caro expected at Paint", "Dani expected at Trim"]
  })
}

test "a misplaced or misspelled ahead is a 400 that names it" {
  with_crew((plant, crew) => {
    path = "/shifts/{add_shift_without_welder(plant, crew, day: 2)}"
    sara = plant.supervisor.client
    misplaced = sara.post("{path}/chains?ahead=true", `{"station_id":1}`)
    expect misplaced.status() == 400 and misplaced.text_at("field") == "ahead"
    for name in ["ahaed", "Ahead"] {
      misspelled = sara.get("{path}/risks?{name}=true")
      expect misspelled.status() == 400 and misspelled.text_at("field") == name
    }

    expect steps(sara.post("{path}/chains", `{"station_id":1,"ahead":true}`))
      == ["Beto Paint Weld false", "Caro null Paint false"]
    expect sara.get("{path}/risks?ahead=true").json_at("uncovered_station_ids") == "[]"
  })
}

// This is what a misspelled field in a body gets.
fn expect_unknown(reply: Reply, name: Str) {
  expect reply.status() == 400
  expect reply.text_at("code") == "unknown_name" and reply.text_at("field") == name
}

// Returns the names that are one slip of the hand away from this one.
fn slips_of(name: Str) -> List<Text> {
  var slips = List<Text>()
  for at in 0..name.size {
    (before, letter, after) = (name[..at], name[at..at + 1], name[at + 1..])
    for typed in ["", letter.upper_ascii(), "{letter} ", "{letter}[]", "{letter}.", "ñ"] {
      slips.push("{before}{typed}{after}")
    }
  }

  slips
}

test "cover and the risks refuse each query parameter that they don't take" {
  with_crew((plant, crew) => {
    path = "/shifts/{add_shift_without_welder(plant, crew, day: 2)}"
    sara = plant.supervisor.client
    expect_unknown(sara.post("{path}/chains", `{"station_id":1,"ahaed":true}`), "ahaed")
    for name in slips_of("ahead") + ["station_id", "id", "after"] {
      encoded = name.percent_encode()
      for query in [encoded, "{encoded}=", "{encoded}=true", "{encoded}=1&ahead=true"] {
        expect_unknown(sara.post("{path}/chains?{query}", `{"station_id":1,"ahead":true}`), name)
        expect_unknown(sara.get("{path}/risks?{query}"), name)
      }

      expect_unknown(sara.get("{path}/risks?ahead=true&{encoded}=true"), name)
    }

    expect helpers.rows("select id from chain").is_empty()

    // These have no such parameter.
    expect sara.post("{path}/chains?", `{"station_id":1,"ahead":true}`).status() == 201
    for query in ["ahead=true&", "%61head=true"] {
      expect sara.get("{path}/risks?{query}").json_at("uncovered_station_ids") == "[]"
    }
  })
}

test "a chain is refused if its spare was taken off standby, even if they're back on it" {
  with_crew((plant, crew) => {
    tomorrow = add_shift_without_welder(plant, crew, day: 2)
    first = plant.propose_ahead(tomorrow, weld).int_at("id")
    _ = plant.take_off_standby(tomorrow, crew.caro)
    expect refusal(plant.propose_ahead(tomorrow, weld)) == "no_chain"
    _ = plant.put_on_standby(tomorrow, crew.caro)
    expect refusal(plant.apply(first)) == "moved"
    expect plant.apply(plant.propose_ahead(tomorrow, weld).int_at("id")).status() == 200
  })
}

test "once the shift has started, a chain from before is kept until its people have checked in" {
  with_crew((plant, crew) => {
    shift = add_shift_without_welder(plant, crew, day: 1)
    id = plant.propose_ahead(shift, weld).int_at("id")
    _ = crew.beto.check_in(shift)
    wait(1h)
    expect steps(plant.supervisor.client.get("/chains/{id}"))
      == ["Beto Paint Weld true", "Caro null Paint false"]
    expect refusal(plant.apply(id)) == "not_checked_in"
    expect crew.beto.station(shift) == paint
    expect refusal(plant.propose_ahead(shift, weld)) == "shift_started"
    expect refusal(plant.risks_ahead(shift)) == "shift_started"

    expect crew.caro.check_in(shift).json_at("standby") == "true"
    expect plant.board(shift).json_at("spare_ids") == "[{crew.caro.id}]"
    expect steps(plant.apply(id)) == ["Beto Paint Weld true", "Caro null Paint true"]
    wait(8h)
    expect refusal(plant.propose_ahead(shift, weld)) == "shift_over"
  })
}

test "a chain that's held up until after the start waits for its people to check in" {
  with_crew((plant, crew) => {
    shift = add_shift_without_welder(plant, crew, day: 1)
    id = plant.propose_ahead(shift, weld).int_at("id")

    // Its transaction begins before the start, and ends after it.
    wait(at_hour(4) - 1200ms - Clock.now())
    set_peer("sql", :slow(100ms))
    expect refusal(plant.apply(id)) == "not_checked_in"
    set_peer("sql", :ok)
    expect plant.lineup(shift)[1..3] == ["Beto expected at Paint", "Caro expected on standby"]

    for worker in [crew.beto, crew.caro] { _ = worker.check_in(shift) }
    expect steps(plant.apply(id)) == ["Beto Paint Weld true", "Caro null Paint true"]
  })
}

test "wherever the start falls in a request, no chain then moves anyone who hasn't checked in" {
  set_time_limit(2m)
  with_crew((plant, crew) => {
    shift = add_shift_without_welder(plant, crew, day: 1)
    path = "/chains/{plant.propose_ahead(shift, weld).int_at("id")}/apply"
    late = each(0..3)  // Beto, Caro or nobody hasn't checked in.
    for i, worker in [crew.beto, crew.caro] {
      if i != late { _ = worker.check_in(shift) }
    }

    // With a slow database, the start passes at each point of the request in turn, including the
    // saving of its reply. Just then, someone else looks at the board.
    client = plant.supervisor.client.with_header("idempotency-key", "k")
    before = plant.board(shift).body
    lead = 100ms * each(0..45) + 50ms
    wait(at_hour(4) - lead - Clock.now())
    set_peer("sql", :slow(100ms))
    replies = at_once(
      () => refusal(client.post(path, "")),
      () => {
        wait(lead)
        set_peer("sql", :ok)
        plant.board(shift).body
      },
    )

    (outcome, at_start, after) = (replies[0], replies[1], plant.board(shift).body)
    expect outcome == if after == before { "not_checked_in" } else { "200" }
    if late < 2 { expect after == at_start }
    if late < 2 and lead < 100ms { expect outcome == "not_checked_in" }
    if late == 2 or lead > 4.4s { expect outcome == "200" }
  })
}

test "every other refusal of a chain comes before not_checked_in" {
  with_crew((plant, crew) => {
    shift = add_shift_without_welder(plant, crew, day: 1)
    id = plant.propose_ahead(shift, weld).int_at("id")
    reason = each(
      "already_applied",
      "shift_over",
      "station_retired",
      "moved",
      "station_filled",
      "not_qualified",
      "heavy_day_limit",
    )
    match reason {
      "already_applied" => _ = plant.apply(id)
      "shift_over" => wait(8h)
      "station_retired" => _ = plant.set_retired(weld, true)
      "moved" => _ = crew.caro.call_in_sick(shift)
      "station_filled" => _ = plant.place(shift, plant.hire("Eva", [weld]), weld)
      "not_qualified" => _ = plant.revoke(crew.caro, paint)
      else => for day in 2..=4 { _ = plant.place(plant.add_shift(day), crew.beto, weld) }
    }

    wait(1h)
    expect refusal(plant.apply(id)) == reason
  })
}

test "nobody counts ahead for having been on standby or at a station" {
  with_crew((plant, crew) => {
    tomorrow = plant.add_planned_shift(crew, day: 2)
    expect refusal(plant.put_on_standby(tomorrow, crew.beto)) == "has_station"
    for client in [crew.caro.client, plant.trainer.client, admin()] {
      expect client.delete("/shifts/{tomorrow}/workers/{crew.caro.id}/standby").status() == 403
    }

    _ = crew.caro.call_in_sick(tomorrow)
    expect refusal(plant.put_on_standby(tomorrow, crew.caro)) == "absent"
    _ = crew.caro.withdraw_absence(tomorrow)
    _ = plant.take_off(tomorrow, crew.beto)
    expect plant.lineup(tomorrow)[1..3] == ["Beto expected", "Caro expected"]
    expect refusal(plant.propose_ahead(tomorrow, paint)) == "no_chain"
  })
}

test "a chain that's applied as its spare is taken off standby is made whole or refused" {
  with_crew((plant, crew) => {
    tomorrow = add_shift_without_welder(plant, crew, day: 2)
    id = plant.propose_ahead(tomorrow, weld).int_at("id")
    replies =
      race(() => plant.apply(id), () => plant.take_off_standby(tomorrow, crew.caro)).map(refusal)

    is_applied = replies == ["200", "200"]
    expect is_applied or replies == ["moved", "200"]
    expect plant.lineup(tomorrow)[1..3]
      == if is_applied {
        ["Beto expected at Weld", "Caro expected at Paint"]
      } else {
        ["Beto expected at Paint", "Caro expected"]
      }
  })
}
