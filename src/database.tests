// These send the writes that no route should, to see that the database itself refuses them.
import error
import keys
import sql
import server/scenarios { wait }
import server/test_db
import ./helpers { add_person, with_plant }

with scenarios

fn is_accepted(statement: Sql) -> Bool {
  with Keys, keys.KeyChecks = helpers.fake_keys(),
      db.Pool = db.new_pool(),
      db.Db = test_db.of_scene() {
    _ = db.execute(db.unchecked(statement)) catch error.Error(_) { return false }
  }

  true
}

fn can_insert(shift: Int, worker: Int, station: Int) -> Bool {
  is_accepted("insert into attendance values ({shift}, {worker}, 'present', {station}, 1)")
}

test "the database refuses a placement that's unqualified, doubled or uncounted" {
  with_plant(plant => {
    (weld, trim, axle) =
      (plant.add_station("Weld"), plant.add_station("Trim"), plant.add_station("Axle"))
    (ana, beto) = (plant.hire("Ana", [weld, trim]).id, plant.hire("Beto", [weld]))
    shift = plant.add_shift()
    _ = plant.qualify(beto, axle, "2027-02-28")

    expect can_insert(shift, ana, weld)
    expect not can_insert(shift, ana, trim)
    expect not can_insert(shift, beto.id, weld)
    expect not can_insert(shift, beto.id, trim)
    expect not can_insert(shift, beto.id, axle)

    expect not is_accepted("update attendance set station_id = {axle}, moves = 2")
    expect not is_accepted("update attendance set station_id = {trim}")
    expect not is_accepted("update attendance set status = 'absent', moves = 2")
    expect is_accepted("update attendance set station_id = {trim}, moves = 2")
  })
}

test "the database refuses to take a qualification from under a placed worker" {
  with_plant(plant => {
    (weld, trim) = (plant.add_station("Weld"), plant.add_station("Trim"))
    (ana, beto, night) =
      (plant.hire("Ana", [weld, trim]), add_person("Beto"), plant.add_shift(hour: 22))
    _ = plant.place(night, ana, weld)
    if each(false, true) { wait(20h) }  // The shift is planned, or running.

    expect is_accepted("delete from qualification where station_id = {trim}")
    expect is_accepted("update qualification set valid_through = '2027-03-02'")
    expect not is_accepted("update qualification set valid_through = '2027-03-01'")
    expect not is_accepted("update qualification set worker_id = {beto.id}")
    expect not is_accepted("update qualification set station_id = {trim}")
    expect not is_accepted("delete from qualification")
    expect not is_accepted("update shift set last_day = '2027-03-03'")

    // Once the shift is over, it's only a record of who worked where.
    wait(28h)
    expect is_accepted("update qualification set valid_through = '2027-03-01'")
    expect is_accepted("delete from qualification")
  })
}
