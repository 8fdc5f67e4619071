// These find each route by themselves, including any that's added later.
import server/access_test { Customer }
import server/request_search
import server/scenarios { anonymous }
import server/two_worlds
import ./helpers { Person, Plant, add_person, admin, with_plant, with_server }

with scenarios

const shift = 1

fn with_shift(scene: fn()) {
  with_plant(plant => {
    expect plant.add_shift() == shift
    scene()
  })
}

// Each "customer" is a crew on that shift.
fn set_up_crew(name: Str) -> Customer {
  plant = Plant {
    supervisor: add_person("{name} supervisor", "supervisor"),
    trainer: add_person("{name} trainer", "trainer"),
  }

  (weld, paint) = (plant.add_station("{name} weld", 2), plant.add_station("{name} paint"))
  (painter, spare) =
    (plant.hire("{name} painter", [weld, paint]), plant.hire("{name} spare", [paint]))
  _ = plant.add_shift(day: 2 + (access_test.names.find(name) else panic("it's one of those")))
  _ = plant.place(shift, painter, paint)
  for worker in [painter, spare] { _ = worker.check_in(shift) }
  _ = plant.apply(plant.propose(shift, weld).int_at("id"))
  _ = plant.take_off(shift, painter)
  _ = plant.propose(shift, weld)

  (supervisor, trainer, worker) = (plant.supervisor.client, plant.trainer.client, spare.client)
  Customer {
    people: [admin(), supervisor, trainer, worker, painter.client],
    never_changes: [
      ([admin(), supervisor, worker], "select * from qualification"),
      ([admin(), worker], "select * from attendance where worker_id <> {spare.id}"),
      // The painter has no station now, and can't take one.
      ([painter.client], "select * from attendance where station_id is not null"),
      // A trainer may only take someone off a station. That adds a move, so this sum stays put.
      (
        [trainer],
        """
          select shift_id, worker_id, status, moves + (station_id is not null)::int from attendance
          """,
      ),
      ([admin(), trainer, worker], "select * from chain"),
      ([admin(), trainer, worker], "select * from shift"),
      ([supervisor, trainer, worker], "select id, name, role, token_hash::text from account"),
      ([supervisor, trainer, worker], "select * from station"),
    ],
    never_sees: [([worker], "select name from account where id <> {spare.id}")],
  }
}

test "each role changes and sees only what it should" {
  set_time_limit(5m)
  access_test.run(with_shift, set_up_crew, [:shared("/*")], read_rows: helpers.rows)
}

test "only a supervisor places people, takes them off, or proposes or applies a chain" {
  with_plant(plant => {
    (weld, trim) = (plant.add_station("Weld"), plant.add_station("Trim"))
    expect plant.add_shift() == shift
    ana = plant.hire("Ana", [weld, trim])
    _ = ana.check_in(shift)
    chain = plant.propose(shift, weld).int_at("id")

    for client in [ana.client, plant.trainer.client, admin()] {
      posing = Plant { ..plant, supervisor: Person { id: 0, client } }
      expect posing.place(shift, ana, trim).status() == 403
      expect posing.take_off(shift, ana).status() == 403
      expect posing.propose(shift, trim).status() == 403
      expect posing.apply(chain).status() == 403
    }

    expect plant.apply(chain).status() == 200
  })
}

type Secret = absence | check_in | qualification | placement

test "a worker can't tell anything about another's attendance or qualifications" {
  set_time_limit(5m)
  secret = each(Secret.all)
  two_worlds.run(with_server, worlds => {
    plant = Plant {
      supervisor: add_person("Sara", "supervisor"),
      trainer: add_person("Toño", "trainer"),
    }

    (weld, trim) = (plant.add_station("Weld"), plant.add_station("Trim"))
    expect plant.add_shift() == shift
    (ana, beto) = (plant.hire("Ana", [weld]), plant.hire("Beto", [weld]))
    _ = worlds.secretly(owner: ana.client, outsiders: [beto.client, anonymous()], () => {
      match secret {
        :absence => ana.call_in_sick(shift)
        :check_in => ana.check_in(shift)
        :qualification => plant.qualify(ana, trim)
        :placement => plant.place(shift, ana, weld)
      }
    })

    // The test changes one id at a time, and these need two to agree.
    worlds.also_get(["/shifts/{shift}/workers/{ana.id}", "/workers/{ana.id}/qualifications"])
    _ = beto.client.post("/shifts/{shift}/workers/{ana.id}/check-in", "")
    _ = beto.client.post("/shifts/{shift}/workers/{ana.id}/absence", "")
    _ = beto.client.delete("/shifts/{shift}/workers/{ana.id}/absence")
  })
}

test "no run of requests breaks one of the database's rules, or gets a 500" (
  seed: request_search.Seed,
) {
  set_time_limit(5m)
  request_search.run(with_shift, seed, set_up_crew)
}
