// These find each route by themselves, including any that's added later.
import server/access_test { Customer }
import server/request_search
import server/scenarios { anonymous, wait }
import server/two_worlds
import ./helpers { Person, Plant, add_person, admin, at_once, with_plant, with_server }

with scenarios

const shift = 1

fn with_shift(scene: fn()) {
  with_plant(plant => {
    expect plant.add_shift() == shift
    scene()
  })
}

// Each "customer" is a crew on that shift.
fn set_up_crew(name: Str) -> Customer {
  plant = Plant {
    supervisor: add_person("{name} supervisor", "supervisor"),
    trainer: add_person("{name} trainer", "trainer"),
  }

  (weld, paint) = (plant.add_station("{name} weld", 2), plant.add_station("{name} paint"))
  (painter, spare) =
    (plant.hire("{name} painter", [weld, paint]), plant.hire("{name} spare", [paint]))
  _ = plant.add_shift(day: 2 + (access_test.names.find(name) else panic("it's one of those")))
  _ = plant.place(shift, painter, paint)
  for worker in [painter, spare] { _ = worker.check_in(shift) }
  _ = plant.apply(plant.propose(shift, weld).int_at("id"))
  _ = plant.take_off(shift, painter)
  _ = plant.put_on_standby(shift, painter)
  _ = plant.propose(shift, weld)

  (supervisor, trainer, worker) = (plant.supervisor.client, plant.trainer.client, spare.client)
  Customer {
    people: [admin(), supervisor, trainer, worker, painter.client],
    never_changes: [
      ([admin(), supervisor, worker], "select * from qualification"),
      ([admin(), worker], "select * from attendance where worker_id <> {spare.id}"),
      // The painter has no station now, and can't take one.
      ([painter.client], "select * from attendance where station_id is not null"),
      // A trainer may only move someone from a station to standby. That adds a move, so these sums
      // stay put.
      (
        [trainer],
        """
          select shift_id, worker_id, status, standby::int + (station_id is not null)::int,
            moves + (station_id is not null)::int
          from attendance
          """,
      ),
      ([admin(), trainer, worker], "select * from chain"),
      ([admin(), trainer, worker], "select * from shift"),
      ([supervisor, trainer, worker], "select id, name, role, token_hash::text from account"),
      ([supervisor, trainer, worker], "select * from station"),
    ],
    never_sees: [([worker], "select name from account where id <> {spare.id}")],
  }
}

test "each role changes and sees only what it should" {
  set_time_limit(5m)
  access_test.run(with_shift, set_up_crew, [:shared("/*")], read_rows: helpers.rows)
}

test "only a supervisor plans people, takes them off, or proposes or applies a chain" {
  with_plant(plant => {
    (weld, trim) = (plant.add_station("Weld"), plant.add_station("Trim"))
    expect plant.add_shift() == shift
    ana = plant.hire("Ana", [weld, trim])
    _ = ana.check_in(shift)
    (chain, later) = (plant.propose(shift, weld).int_at("id"), plant.add_shift(day: 2))

    for client in [ana.client, plant.trainer.client, admin()] {
      posing = Plant { ..plant, supervisor: Person { id: 0, client } }
      expect posing.place(shift, ana, trim).status() == 403
      expect posing.take_off(shift, ana).status() == 403
      expect posing.put_on_standby(shift, ana).status() == 403
      expect posing.take_off_standby(shift, ana).status() == 403
      expect posing.copy_plan(later, shift).status() == 403
      expect posing.propose(shift, trim).status() == 403
      expect posing.apply(chain).status() == 403
    }

    expect plant.apply(chain).status() == 200
  })
}

// Every route that writes, with a role that may use it and a request that works in
// `ready_to_write`.
const writes: List<(Str, Str, Str, Str)> = [
  ("admin", "POST", "/accounts", `{"name":"Eva","role":"admin"}`),
  ("admin", "POST", "/accounts/2/token", "\{}"),
  ("admin", "DELETE", "/accounts/2/token", "\{}"),
  ("admin", "POST", "/stations", `{"name":"Trim"}`),
  ("admin", "PATCH", "/stations/1", `{"name":"Trim"}`),
  ("trainer", "PUT", "/workers/4/qualifications/1", `{"valid_through":"2030-01-01"}`),
  ("trainer", "DELETE", "/workers/4/qualifications/1", "\{}"),
  (
    "supervisor",
    "POST",
    "/shifts",
    `{"starts_at":"2027-04-01T06:00:00Z","ends_at":"2027-04-01T14:00:00Z"}`,
  ),
  ("supervisor", "PATCH", "/shifts/1", `{"ends_at":"2027-03-01T12:00:00Z"}`),
  ("supervisor", "DELETE", "/shifts/1", "\{}"),
  ("supervisor", "PUT", "/shifts/1/workers/4/station", `{"station_id":1}`),
  ("supervisor", "DELETE", "/shifts/1/workers/4/station", "\{}"),
  ("supervisor", "PUT", "/shifts/1/workers/4/standby", "\{}"),
  ("supervisor", "DELETE", "/shifts/1/workers/4/standby", "\{}"),
  ("supervisor", "POST", "/shifts/1/copy", `{"from_shift_id":2}`),
  ("supervisor", "POST", "/shifts/1/chains", `{"station_id":1}`),
  ("supervisor", "POST", "/chains/1/apply", "\{}"),
  ("worker", "POST", "/shifts/1/workers/4/check-in", "\{}"),
  ("worker", "POST", "/shifts/1/workers/4/absence", "\{}"),
  ("worker", "DELETE", "/shifts/1/workers/4/absence", "\{}"),
]

// Returns someone who has this role.
fn ready_to_write(plant: Plant, role: Str) -> Person {
  weld = plant.add_station("Weld")
  expect plant.add_shift() == shift
  ana = plant.hire("Ana", [weld])
  _ = ana.check_in(shift)
  _ = plant.propose(shift, weld)
  _ = plant.put_on_standby(plant.add_shift(day: 2), ana)
  if role == "worker" { ana } else { add_person("Luis", role) }
}

test "a write is only saved if its token is still its account's by then" {
  (role, method, path, body) = each(writes)
  with_plant(plant => {
    caller = ready_to_write(plant, role)
    slowly = caller.client.with_slow_body(1s)
    token_path = "/accounts/{caller.id}/token"
    meanwhile = each("GET", "POST", "DELETE")  // Only the last two end the token.
    statuses = at_once(
      () => slowly.call(method, path, body).status(),
      () => {
        wait(500ms)
        admin().call(meanwhile, token_path, "").status()
      },
    )

    expect if meanwhile == "GET" { statuses[0] < 300 } else { statuses[0] == 401 }
  })
}

type Secret = absence | check_in | qualification | placement | standby

test "a worker can't tell anything about another's attendance or qualifications" {
  set_time_limit(5m)
  secret = each(Secret.all)
  two_worlds.run(with_server, worlds => {
    plant = Plant {
      supervisor: add_person("Sara", "supervisor"),
      trainer: add_person("Toño", "trainer"),
    }

    (weld, trim) = (plant.add_station("Weld"), plant.add_station("Trim"))
    expect plant.add_shift() == shift
    (ana, beto) = (plant.hire("Ana", [weld]), plant.hire("Beto", [weld]))
    _ = worlds.secretly(owner: ana.client, outsiders: [beto.client, anonymous()], () => {
      match secret {
        :absence => ana.call_in_sick(shift)
        :check_in => ana.check_in(shift)
        :qualification => plant.qualify(ana, trim)
        :placement => plant.place(shift, ana, weld)
        :standby => plant.put_on_standby(shift, ana)
      }
    })

    // The test changes one id at a time, and these need two to agree.
    worlds.also_get(["/shifts/{shift}/workers/{ana.id}", "/workers/{ana.id}/qualifications"])
    _ = beto.client.post("/shifts/{shift}/workers/{ana.id}/check-in", "")
    _ = beto.client.post("/shifts/{shift}/workers/{ana.id}/absence", "")
    _ = beto.client.delete("/shifts/{shift}/workers/{ana.id}/absence")
  })
}

test "no run of requests breaks one of the database's rules, or gets a 500" (
  seed: request_search.Seed,
) {
  set_time_limit(5m)
  request_search.run(with_shift, seed, set_up_crew)
}
