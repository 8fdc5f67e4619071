// These send the writes that no route should, to see that the database itself refuses them.
import error
import keys
import sql
import server/scenarios { checkpoint, start, wait }
import server/test_db
import ./heavy_days
import ./helpers { add_person, admin, with_plant }
import ./main

with scenarios

fn is_accepted(statement: Sql) -> Bool {
  with Keys, keys.KeyChecks = helpers.fake_keys(),
      db.Pool = db.new_pool(),
      db.Db = test_db.of_scene() {
    _ = db.execute(db.unchecked(statement)) catch error.Error(_) { return false }
  }

  true
}

fn can_insert(shift: Int, worker: Int, station: Int) -> Bool {
  is_accepted("insert into attendance values ({shift}, {worker}, 'present', {station}, 1)")
}

test "the database refuses a placement that's unqualified, doubled or uncounted" {
  with_plant(plant => {
    (weld, trim, axle) =
      (plant.add_station("Weld"), plant.add_station("Trim"), plant.add_station("Axle"))
    (ana, beto) = (plant.hire("Ana", [weld, trim]).id, plant.hire("Beto", [weld]))
    shift = plant.add_shift()
    _ = plant.qualify(beto, axle, "2027-02-28")

    expect can_insert(shift, ana, weld)
    expect not can_insert(shift, ana, trim)
    expect not can_insert(shift, beto.id, weld)
    expect not can_insert(shift, beto.id, trim)
    expect not can_insert(shift, beto.id, axle)

    expect not is_accepted("update attendance set station_id = {axle}, moves = 2")
    expect not is_accepted("update attendance set station_id = {trim}")
    expect not is_accepted("update attendance set status = 'absent', moves = 2")
    expect is_accepted("update attendance set station_id = {trim}, moves = 2")
  })
}

test "the database refuses a standby for someone who's placed or absent, or its uncounted end" {
  with_plant(plant => {
    weld = plant.add_station("Weld")
    _ = plant.put_on_standby(plant.add_shift(), plant.hire("Ana", [weld]))

    expect not is_accepted("update attendance set station_id = {weld}, moves = 1")
    expect not is_accepted("update attendance set status = 'absent', moves = 1")
    expect not is_accepted("update attendance set standby = false")
    expect is_accepted("update attendance set standby = false, moves = 1")
  })
}

test "the database refuses to take a qualification from under a placed worker" {
  with_plant(plant => {
    (weld, trim) = (plant.add_station("Weld"), plant.add_station("Trim"))
    (ana, beto, night) =
      (plant.hire("Ana", [weld, trim]), add_person("Beto"), plant.add_shift(hour: 22))
    _ = plant.place(night, ana, weld)
    if each(false, true) { wait(20h) }  // The shift is planned, or running.

    expect is_accepted("delete from qualification where station_id = {trim}")
    expect is_accepted("update qualification set valid_through = '2027-03-02'")
    expect not is_accepted("update qualification set valid_through = '2027-03-01'")
    expect not is_accepted("update qualification set worker_id = {beto.id}")
    expect not is_accepted("update qualification set station_id = {trim}")
    expect not is_accepted("delete from qualification")
    expect not is_accepted("truncate qualification")
    expect not is_accepted("update shift set last_day = '2027-03-03'")

    // Once the shift is over, it's only a record of who worked where.
    wait(28h)
    expect is_accepted("update qualification set valid_through = '2027-03-01'")
    expect is_accepted("delete from qualification")
  })
}

test "the database lets a shift's end come forward, as far as now, and changes no other time" {
  with_plant(plant => {
    _ = plant.add_shift(hour: 22)
    wait(20h)  // It has run for an hour.
    earlier: Sql = "ends_at = ends_at - interval '1 hour'"

    expect not is_accepted("update shift set ends_at = now() - interval '1 second'")
    expect not is_accepted("update shift set last_day = day")
    expect not is_accepted("update shift set {earlier}, starts_at = now()")
    expect not is_accepted("update shift set {earlier}, day = last_day")
    expect not is_accepted("update shift set {earlier}, last_day = last_day + 1")
    expect not is_accepted("update shift set {earlier}, last_day = day - 1")
    expect is_accepted("update shift set {earlier}")
    expect is_accepted("update shift set ends_at = now(), last_day = day")
    expect not is_accepted("update shift set ends_at = now() + interval '1 hour'")
  })
}

test "the database lets a shift run late, up to 24 hours or the next shift, until it's over" {
  with_plant(plant => {
    _ = plant.add_shift(hour: 22)
    if each(false, true) { wait(20h) }  // The shift is planned, or running.
    later: Sql = "ends_at = ends_at + interval '1 hour'"

    expect not is_accepted("update shift set {later}, starts_at = starts_at + interval '1 hour'")
    expect not is_accepted("update shift set {later}, day = last_day")
    expect not is_accepted("update shift set {later}, last_day = day")
    expect not is_accepted("update shift set ends_at = starts_at + interval '24:00:01'")
    expect is_accepted("update shift set ends_at = starts_at + interval '24 hours'")
    expect is_accepted("update shift set ends_at = starts_at + interval '8 hours'")

    next = plant.add_shift(day: 2, hour: 7)
    expect is_accepted("update shift set {later} where id <> {next}")
    expect not is_accepted("update shift set {later} where id <> {next}")

    wait(60h)
    expect not is_accepted("update shift set {later} where id = {next}")
  })
}

test "the database refuses to have a shift outlast the qualification of someone who's placed" {
  with_plant(plant => {
    (weld, trim, evening) =
      (plant.add_station("Weld"), plant.add_station("Trim"), plant.add_shift(hour: 16))
    ana = plant.hire("Ana", [trim])
    _ = plant.hire("Beto", [weld])
    _ = plant.qualify(ana, weld, "2027-03-01")
    _ = plant.place(evening, ana, weld)
    past_midnight: Sql =
      "update shift set ends_at = ends_at + interval '1 hour', last_day = last_day + 1"

    expect not is_accepted(past_midnight)
    _ = if each(false, true) {
      plant.qualify(ana, weld, "2027-03-02")
    } else {
      plant.take_off(evening, ana)
    }

    expect is_accepted(past_midnight)
  })
}

test "the database refuses to have anyone at a retired station on a shift that isn't over" {
  with_plant(plant => {
    (weld, trim) = (plant.add_station("Weld"), plant.add_station("Trim"))
    (ana, beto) = (plant.hire("Ana", [weld, trim]).id, plant.hire("Beto", [weld, trim]).id)
    (today, tomorrow) = (plant.add_shift(1), plant.add_shift(2))
    if each(false, true) { wait(2h) }  // Today's shift is planned, or running.

    expect can_insert(today, ana, weld)
    expect not is_accepted("update station set retired = true where id = {weld}")
    expect is_accepted("update station set retired = true where id = {trim}")
    expect not can_insert(today, beto, trim)
    expect not is_accepted("update attendance set station_id = {trim}, moves = 2")

    wait(10h)
    expect is_accepted("update station set retired = true where id = {weld}")
    expect not is_accepted("update attendance set shift_id = {tomorrow}")
    expect is_accepted("update station set retired = false where id = {weld}")
    expect can_insert(tomorrow, ana, weld)
  })
}

test "the database refuses a chain on a running shift until all of its people have checked in" {
  helpers.with_crew((plant, crew) => {
    shift = plant.add_planned_shift(crew, day: 1)
    _ = crew.ana.call_in_sick(shift)
    (early, late) =
      (plant.propose_ahead(shift, helpers.weld), plant.propose_ahead(shift, helpers.weld))
    apply: Sql = "update chain set applied_at = now()"
    expect is_accepted("{apply} where id = {early.int_at("id")}")

    wait(1h)
    for worker in each([crew.beto, crew.caro], [crew.caro, crew.beto]) {
      expect not is_accepted("{apply} where id = {late.int_at("id")}")
      _ = worker.check_in(shift)
    }

    expect is_accepted("{apply} where id = {late.int_at("id")}")
  })
}

fn can_insert_stint(shift: Int, worker: Int, station: Int) -> Bool {
  is_accepted("insert into stint values ({shift}, {worker}, {station})")
}

test "the database refuses a placement or a stint that's past a limit on heavy days" {
  with_plant(plant => {
    (weld, axle, trim) =
      (plant.add_station("Weld", 2), plant.add_station("Axle", 3), plant.add_station("Trim"))
    (ana, beto) = (plant.hire("Ana", [weld, axle, trim]).id, plant.hire("Beto", [weld]).id)
    days = [1, 2, 3, 4, 5].map(day => plant.add_shift(day))

    // Ana has two heavy days. The first is a stint, and the second has two shifts.
    expect can_insert_stint(days[1], ana, axle)
    expect can_insert(days[2], ana, weld)
    expect can_insert(plant.add_shift(day: 3, hour: 12), ana, weld)

    for shift in [days[0], days[3]] {
      expect not can_insert(shift, ana, weld)
      expect not can_insert_stint(shift, ana, weld)
      expect can_insert_stint(shift, beto, weld)
    }

    // Axle's own limit allows a third day, but not one that makes her day at Weld the third.
    expect not can_insert(days[0], ana, axle)
    expect can_insert(days[3], ana, trim)
    expect can_insert(days[4], ana, weld)
    expect not is_accepted(
      "update attendance set station_id = {axle}, moves = 2 where shift_id = {days[3]}"
    )
    expect not is_accepted("update attendance set shift_id = {days[0]} where shift_id = {days[4]}")
    expect not is_accepted("update stint set worker_id = {ana} where shift_id = {days[0]}")
    expect not is_accepted("update station set heavy_day_limit = 1 where id = {weld}")
    expect not is_accepted("update station set heavy_day_limit = 31 where id = {trim}")

    expect is_accepted("delete from attendance where shift_id = {days[4]}")
    expect is_accepted(
      "update attendance set station_id = {axle}, moves = 2 where shift_id = {days[3]}"
    )
  })
}

test "the database counts as far as the longest limit, backward and forward" {
  with_plant(plant => {
    weld = plant.add_station("Weld", heavy_days.max_limit)
    ana = plant.hire("Ana", [weld]).id
    days = List.filled_by(heavy_days.max_limit + 1, i => plant.add_shift(day: i + 1))
    last_added = each(days[0], days[heavy_days.max_limit])
    for shift in days {
      if shift != last_added { expect can_insert(shift, ana, weld) }
    }

    expect not can_insert(last_added, ana, weld)
  })
}

test "the database takes a station's limit up to the longest, and no further" {
  helpers.with_server(() => {
    insert: Sql = "insert into station (name, heavy_day_limit)"
    expect not is_accepted("{insert} values ('Weld', {heavy_days.max_limit + 1})")
    expect is_accepted("{insert} values ('Weld', {heavy_days.max_limit})")
  })
}

// ## Upgrades

// The migrations that the first release had.
const first_steps = 13

// Runs today's server on the first release's database, once `inserts` have added its rows.
fn with_first_release(inserts: [Sql], autostart: Bool = true, scene: fn()) {
  with Keys, keys.KeyChecks = helpers.fake_keys() {
    test_db.run(main.main, Migrations.steps[..first_steps], autostart, inserts: inserts, scene)
  }
}

// Ana may weld for one day in a row, and did so on the first of three shifts.
const old_rows: Sql = """
  insert into account (name, role) values ('Ana', 'worker');
  insert into station (name, heavy_day_limit) values ('Weld', 1);
  insert into qualification values (2, 1, '2027-12-31', 1, now());
  insert into shift (starts_at, ends_at, day, last_day)
    select day, day + interval '8 hours', day, day
    from generate_series('2026-01-01'::timestamptz, '2026-01-03', '1 day') day;
  insert into stint values (1, 2, 1)
  """

test "the server starts on an older database only if its heavy days are within their limits" {
  is_within_limit = each(true, false)
  welds_again: Sql = if is_within_limit {
    "insert into attendance values (3, 2, 'present', 1, 1)"
  } else {
    "insert into attendance values (2, 2, 'present', 1, 1)"
  }

  with_first_release([old_rows, welds_again], autostart: false, () => {
    since = checkpoint()
    start([])
    wait(1m)
    expect since.exit_codes() == if is_within_limit { [] } else { [2] }
    expect since.log_lines().any(line => line.contains("check_saved_heavy_days was rejected"))
      != is_within_limit
  })
}

test "an upgrade ends a token that was stored for the first admin, and no other" {
  old_tokens: Sql = """
    insert into account (name, role) values ('Luis', 'admin');
    update account set token_hash = sha256(name::bytea)
    """
  with_first_release([old_tokens], () => {
    expect helpers.rows("select name from account where token_hash is not null") == [[some("Luis")]]
    expect not is_accepted("update account set token_hash = 'x' where id = 1")
  })
}

test "an upgrade keeps the stored names, and leaves every station in service" {
  old_names: Sql = """
    insert into account (name, role) values (' Ana', 'worker');
    insert into station (name) values ('Weld'), ('Weld '), ('  ')
    """
  with_first_release([old_names], () => {
    expect admin().get("/accounts").text_at("items.1.name") == " Ana"
    expect admin().patch("/stations/2", `{"retired":true}`).status() == 200
    expect admin().get("/stations").json_at("items")
      == `[{"id":1,"name":"Weld","retired":false},{"id":2,"name":"Weld ","retired":true},{"id":3,"name":"  ","retired":false}]`
  })
}

test "an upgrade puts nobody on standby, and a chain from before still applies" {
  old_chain: Sql = """
    insert into account (name, role) values ('Ana', 'worker');
    insert into station (name) values ('Weld');
    insert into qualification values (2, 1, '2027-12-31', 1, now());
    insert into shift values (1, now(), now() + interval '8 hours', current_date, current_date);
    insert into attendance values (1, 2, 'present', null, 0);
    insert into chain values (1, 1, 1, 1, now());
    insert into chain_move values (1, 0, 2, null, 1, 0)
    """
  with_first_release([old_chain], () => {
    sara = add_person("Sara", "supervisor").client
    expect sara.get("/shifts/1/workers/2").json_at("standby") == "false"
    expect sara.post("/chains/1/apply", "").json_at("ahead") == "false"
    expect sara.get("/shifts/1/workers/2").int_at("station_id") == 1
  })
}
