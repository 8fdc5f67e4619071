import sql
import tasks
import server/scenarios { Reply, wait }
import ./helpers { paint, race, read_list, refusal, the_plan, trim, weld, with_crew }

with scenarios

// Most sources here have Dani as well as the crew.
const full_plan: List<Text> = the_plan + ["Dani expected at Trim"]

fn skipped(reply: Reply) -> List<Text> {
  read_list(reply, "skipped", ["worker_id", "station_id", "code"])
}

test "a plan is copied through the week, and a welder at the limit stays in the crew" {
  with_crew((plant, crew) => {
    monday = plant.add_planned_shift(crew, day: 8)
    _ = plant.add_trimmer(monday)
    for day in [9, 10] {
      shift = plant.add_shift(day)
      expect plant.copy_plan(monday, shift).body == `{"skipped":[],"left_out":[]}`
      expect plant.lineup(shift) == full_plan
    }

    thursday = plant.add_shift(11)
    expect plant.copy_plan(monday, thursday).body
      == `{"skipped":[{"worker_id":4,"station_id":1,"code":"heavy_day_limit"}],"left_out":[]}`
    expect plant.lineup(thursday) == ["Ana expected on standby"] + full_plan[1..]
    expect read_list(plant.propose_ahead(thursday, weld), "moves", [
      "worker", "from_station", "to_station",
    ]) == ["Beto Paint Weld", "Ana null Paint"]
  })
}

test "a copy skips what would be refused, and leaves the stations that are assigned" {
  with_crew((plant, crew) => {
    (monday, tuesday) = (plant.add_planned_shift(crew, day: 8), plant.add_shift(9))
    dani = plant.add_trimmer(monday)
    _ = plant.qualify(crew.ana, weld, "2027-03-08")
    _ = plant.place(tuesday, crew.caro, paint)
    _ = dani.call_in_sick(tuesday)

    first = plant.copy_plan(monday, tuesday)
    expect skipped(first) == ["4 1 not_qualified", "5 2 station_filled", "7 3 absent"]
    expect plant.lineup(tuesday) == [
      "Ana expected on standby",
      "Beto expected on standby",
      "Caro expected at Paint",
      "Dani absent",
    ]

    all_rows: Sql = "select * from attendance order by shift_id, worker_id"
    saved = helpers.rows(all_rows)
    expect plant.copy_plan(monday, tuesday).body == first.body
    expect helpers.rows(all_rows) == saved

    _ = plant.place(tuesday, crew.beto, weld)
    expect skipped(plant.copy_plan(monday, tuesday))
      == ["4 1 station_filled", "5 2 has_station", "7 3 absent"]
  })
}

test "a shift that's over is copied without its retired stations, onto one that hasn't started" {
  with_crew((plant, crew) => {
    (past, running, later) =
      (plant.add_planned_shift(crew, day: 1), plant.add_shift(hour: 12), plant.add_shift(8))
    dani = plant.add_trimmer(past)
    wait(10h)
    expect plant.set_retired(trim, true).status() == 200
    expect skipped(plant.copy_plan(past, later)) == ["7 3 station_retired"]
    expect plant.lineup(later) == the_plan + ["Dani expected on standby"]

    expect refusal(plant.copy_plan(later, running)) == "shift_started"
    expect refusal(plant.copy_plan(later, past)) == "shift_over"
    for shift in [past, running, later] { expect plant.copy_plan(shift, shift).status() == 400 }
    expect plant.copy_plan(99, later).status() == 404
    expect plant.copy_plan(later, 99).status() == 404
    expect plant.lineup(running).is_empty()

    // Having another station comes before the refusals by hand, and those keep their order.
    _ = dani.call_in_sick(later)
    expect skipped(plant.copy_plan(past, later)) == ["7 3 station_retired"]
    _ = dani.withdraw_absence(later)
    axle = plant.add_station("Axle")
    _ = plant.qualify(dani, axle)
    _ = plant.place(later, dani, axle)
    expect skipped(plant.copy_plan(past, later)) == ["7 3 has_station"]
  })
}

test "a copy takes the source as it now stands, without its check-ins, absences or other spares" {
  with_crew((plant, crew) => {
    (today, tomorrow) = (plant.add_planned_shift(crew, day: 1), plant.add_shift(2))
    dani = plant.add_trimmer(today)
    for worker in [crew.ana, crew.beto, crew.caro, plant.hire("Eva", [])] {
      _ = worker.check_in(today)
    }

    wait(2h)
    _ = crew.ana.call_in_sick(today)
    expect plant.apply(plant.propose(today, weld).int_at("id")).status() == 200
    _ = plant.put_on_standby(tomorrow, dani)

    source = plant.board(today).body

    // Ana and Eva
    expect plant.copy_plan(today, tomorrow).body == `{"skipped":[],"left_out":[4,8]}`
    expect plant.lineup(tomorrow)
      == ["Beto expected at Weld", "Caro expected at Paint", "Dani expected at Trim"]
    expect plant.board(today).body == source
  })
}

test "someone who was sick on the source is listed as left out, until they're planned or absent" {
  with_crew((plant, crew) => {
    (monday, tuesday, wednesday) =
      (plant.add_planned_shift(crew, day: 8), plant.add_shift(9), plant.add_shift(10))
    _ = plant.add_trimmer(monday)
    _ = crew.ana.call_in_sick(monday)
    expect plant.apply(plant.propose_ahead(monday, weld).int_at("id")).status() == 200

    expect plant.copy_plan(monday, tuesday).body == `{"skipped":[],"left_out":[4]}`
    expect plant.lineup(tuesday)
      == ["Beto expected at Weld", "Caro expected at Paint", "Dani expected at Trim"]

    _ = plant.put_on_standby(tuesday, crew.ana)
    _ = crew.ana.call_in_sick(wednesday)
    for shift in [tuesday, wednesday] {
      expect plant.copy_plan(monday, shift).body == `{"skipped":[],"left_out":[]}`
    }
  })
}

test "those who were taken out of a plan are listed as left out by its copy, but not by the next" {
  with_crew((plant, crew) => {
    (monday, tuesday, wednesday) =
      (plant.add_planned_shift(crew, day: 8), plant.add_shift(9), plant.add_shift(10))
    _ = plant.take_off(monday, crew.beto)
    _ = plant.take_off_standby(monday, crew.caro)

    expect plant.copy_plan(monday, tuesday).body == `{"skipped":[],"left_out":[5,6]}`
    expect plant.lineup(tuesday) == ["Ana expected at Weld"]
    expect plant.copy_plan(tuesday, wednesday).body == `{"skipped":[],"left_out":[]}`
  })
}

test "when a copy and a placement want the same station at once, only one gets it" {
  with_crew((plant, crew) => {
    (monday, tuesday) = (plant.add_planned_shift(crew, day: 8), plant.add_shift(9))
    _ = plant.add_trimmer(monday)
    replies =
      race(() => plant.copy_plan(monday, tuesday), () => plant.place(tuesday, crew.caro, paint))

    if replies[1].status() == 200 {
      expect skipped(replies[0]) == ["5 2 station_filled"]
      expect plant.lineup(tuesday)[1..3] == ["Beto expected on standby", "Caro expected at Paint"]
    } else {
      expect refusal(replies[1]) == "station_filled" and skipped(replies[0]).is_empty()
      expect plant.lineup(tuesday) == full_plan
    }
  })
}

test "copies that are made at once can't together pass a limit" {
  with_crew((plant, crew) => {
    monday = plant.add_planned_shift(crew, day: 8)
    _ = plant.add_trimmer(monday)
    days = [9, 10, 11].map(day => plant.add_shift(day))
    replies = tasks.map_index(3, i => skipped(plant.copy_plan(monday, days[i])))
    expect replies.flat_map(lines => lines) == ["4 1 heavy_day_limit"]
  })
}

test "whatever fails, a copy is saved whole or not at all, and a retry completes it" {
  set_time_limit(5m)
  with_crew((plant, crew) => {
    (monday, tuesday) = (plant.add_planned_shift(crew, day: 8), plant.add_shift(9))
    _ = plant.add_trimmer(monday)
    first = simulate(() => plant.copy_plan(monday, tuesday))

    found = plant.lineup(tuesday)
    expect found == full_plan or (found.is_empty() and first.end is not :status(200))
    expect skipped(plant.copy_plan(monday, tuesday)).is_empty()
    expect plant.lineup(tuesday) == full_plan
  })
}
