// Helpers for scenes, which run the real server beside an empty database, on a simulated network
// and clock.
import json
import keys { FakeKeys }
import sql
import tasks
import time
import server/db { Schema }
import server/scenarios { Reply, TestClient, as_user }
import server/test_db
import ./database
import ./main

const admin_token: Str = "the admin's token for tests"

// The test database accepts any client, so its password is empty.
pub fn fake_keys() -> FakeKeys {
  FakeKeys.with_keys([("DATABASE_URL", "".bytes), ("ADMIN_TOKEN", admin_token.bytes)])
}

pub fn with_server(scene: fn()) {
  with Keys, KeyChecks = fake_keys() { test_db.run(main.main, database.Migrations.steps, scene) }
}

pub fn rows(query: Sql) -> List<List<Text?>> {
  with Keys, KeyChecks = fake_keys() { test_db.rows(query) }
}

fn with_token(name: Str, token: Str) -> TestClient {
  as_user(name).with_header("authorization", "Bearer {token}")
}

pub fn admin() -> TestClient { with_token("admin", admin_token) }

pub data Person { id: Int, client: TestClient }

pub fn add_person(name: Str, role: Str = "worker") -> Person {
  body = json.object().put("name", name).put("role", role).finish()
  id = admin().post("/accounts", body).int_at("id")
  Person { id, client: with_token(name, admin().post("/accounts/{id}/token", "").text_at("token")) }
}

// Returns the code of a 409, or the status of any other reply.
pub fn refusal(reply: Reply) -> Text {
  if reply.status() == 409 { reply.text_at("code") } else { "{reply.status()}" }
}

// Runs the two side by side, and returns their results.
pub fn at_once<T: Copy>(first: concurrent fn() -> T, second: concurrent fn() -> T) -> List<T> {
  tasks.map_index(2, i => if i == 0 { first() } else { second() })
}

// Sends two requests at once, and returns their replies. The whole test is run again for each order
// of their steps that's tried.
pub fn race(first: concurrent fn() -> Reply, second: concurrent fn() -> Reply) -> List<Reply> {
  simulate(only: [], () => at_once(first, second))
}

// The people who run a plant. Its methods send a request as whichever of them does that job.
pub data Plant { supervisor: Person, trainer: Person }

pub fn with_plant(scene: fn(Plant)) {
  with_server(() => {
    scene(Plant {
      supervisor: add_person("Sara", "supervisor"),
      trainer: add_person("Toño", "trainer"),
    })
  })
}

pub fn Plant.add_station(self, name: Str, heavy_day_limit: Int? = none) -> Int {
  body = json.object().put("name", name).put("heavy_day_limit", heavy_day_limit).finish()
  admin().post("/stations", body).int_at("id")
}

pub fn Plant.rename(self, station: Int, name: Str) -> Reply {
  admin().patch("/stations/{station}", json.object().put("name", name).finish())
}

pub fn Plant.set_retired(self, station: Int, retired: Bool) -> Reply {
  admin().patch("/stations/{station}", json.object().put("retired", retired).finish())
}

pub fn Plant.qualify(self, worker: Person, station: Int, through: Str = "2027-12-31") -> Reply {
  body = json.object().put("valid_through", through).finish()
  @trainer.client.put("/workers/{worker.id}/qualifications/{station}", body)
}

pub fn Plant.revoke(self, worker: Person, station: Int) -> Reply {
  @trainer.client.delete("/workers/{worker.id}/qualifications/{station}")
}

// Counts hours on the plant's clock, from the start of 1 March 2027. A scene begins just after 3.
pub fn at_hour(hour: Int) -> Moment {
  midnight = time.parse("2027-03-01T00:00:00-06:00") else panic("that's a valid time")
  midnight + 1h * hour
}

pub fn Plant.schedule(self, starts_at: Moment, ends_at: Moment) -> Reply {
  body = json.object().put("starts_at", starts_at).put("ends_at", ends_at).finish()
  @supervisor.client.post("/shifts", body)
}

// Adds an eight-hour shift on a day that's counted from 1 March. By default check-in is open and
// the shift hasn't started.
pub fn Plant.add_shift(self, day: Int = 1, hour: Int = 4) -> Int {
  starts_at = at_hour(24 * (day - 1) + hour)
  @schedule(starts_at, starts_at + 8h).int_at("id")
}

pub fn Plant.end_shift(self, shift: Int, ends_at: Moment) -> Reply {
  @supervisor.client.patch("/shifts/{shift}", json.object().put("ends_at", ends_at).finish())
}

pub fn Plant.board(self, shift: Int) -> Reply { @supervisor.client.get("/shifts/{shift}") }

pub fn Plant.risks(self, shift: Int) -> Reply { @supervisor.client.get("/shifts/{shift}/risks") }

pub fn Plant.risks_ahead(self, shift: Int) -> Reply {
  @supervisor.client.get("/shifts/{shift}/risks?ahead=true")
}

pub fn Person.check_in(self, shift: Int) -> Reply {
  @client.post("/shifts/{shift}/workers/{@id}/check-in", "")
}

pub fn Person.call_in_sick(self, shift: Int) -> Reply {
  @client.post("/shifts/{shift}/workers/{@id}/absence", "")
}

pub fn Person.withdraw_absence(self, shift: Int) -> Reply {
  @client.delete("/shifts/{shift}/workers/{@id}/absence")
}

// Adds a worker who is qualified for these stations.
pub fn Plant.hire(self, name: Str, stations: [Int]) -> Person {
  worker = add_person(name)
  for station in stations { expect @qualify(worker, station).status() == 200 }
  worker
}

pub fn Plant.place(self, shift: Int, worker: Person, station: Int) -> Reply {
  body = json.object().put("station_id", station).finish()
  @supervisor.client.put("/shifts/{shift}/workers/{worker.id}/station", body)
}

pub fn Plant.take_off(self, shift: Int, worker: Person) -> Reply {
  @supervisor.client.delete("/shifts/{shift}/workers/{worker.id}/station")
}

pub fn Plant.put_on_standby(self, shift: Int, worker: Person) -> Reply {
  @supervisor.client.put("/shifts/{shift}/workers/{worker.id}/standby", "")
}

pub fn Plant.take_off_standby(self, shift: Int, worker: Person) -> Reply {
  @supervisor.client.delete("/shifts/{shift}/workers/{worker.id}/standby")
}

pub fn Plant.copy_plan(self, from: Int, onto: Int) -> Reply {
  @supervisor.client.post("/shifts/{onto}/copy", json.object().put("from_shift_id", from).finish())
}

pub fn Person.station(self, shift: Int) -> Int? {
  @client.get("/shifts/{shift}/workers/{@id}").json_at("station_id").to_int()
}

pub fn Plant.propose(self, shift: Int, station: Int) -> Reply {
  @supervisor.client.post(
    "/shifts/{shift}/chains",
    json.object().put("station_id", station).finish(),
  )
}

pub fn Plant.propose_ahead(self, shift: Int, station: Int) -> Reply {
  body = json.object().put("station_id", station).put("ahead", true).finish()
  @supervisor.client.post("/shifts/{shift}/chains", body)
}

pub fn Plant.apply(self, chain: Int) -> Reply {
  @supervisor.client.post("/chains/{chain}/apply", "")
}

// Returns a line for each of the list's objects, with these fields' values.
pub fn read_list(reply: Reply, list: Str, fields: [Str]) -> List<Text> {
  List.filled_by(reply.int_at("{list}.size"), i => {
    fields.map(field => reply.json_at("{list}.{i}.{field}").replace("\"", "")).join(" ")
  })
}

// ## A crew to plan with

// The ids of the crew's stations. Trim is only there once `add_trimmer` has added it.
pub const weld = 1
pub const paint = 2
pub const trim = 3

// Ana and Beto can both weld and paint, and Caro can only paint.
pub data Crew { ana: Person, beto: Person, caro: Person }

pub fn with_crew(weld_limit: Int = 3, scene: fn(Plant, Crew)) {
  with_plant(plant => {
    expect plant.add_station("Weld", weld_limit) == weld
    expect plant.add_station("Paint") == paint
    scene(plant, Crew {
      ana: plant.hire("Ana", [weld, paint]),
      beto: plant.hire("Beto", [weld, paint]),
      caro: plant.hire("Caro", [paint]),
    })
  })
}

// Adds a shift that has `the_plan`. Its times are those of `add_shift`.
pub fn Plant.add_planned_shift(self, crew: Crew, day: Int = 1, hour: Int = 4) -> Int {
  shift = @add_shift(day, hour)
  expect @place(shift, crew.ana, weld).status() == 200
  expect @place(shift, crew.beto, paint).status() == 200
  expect @put_on_standby(shift, crew.caro).status() == 200
  shift
}

// Adds the station Trim, and Dani, who can only trim and has it on this shift.
pub fn Plant.add_trimmer(self, shift: Int) -> Person {
  expect @add_station("Trim") == trim
  dani = @hire("Dani", [trim])
  expect @place(shift, dani, trim).status() == 200
  dani
}

// Returns a line for each worker on the board, such as "Ana expected at Weld".
pub fn Plant.lineup(self, shift: Int) -> List<Text> {
  board = @board(shift)
  List.filled_by(board.int_at("workers.size"), i => {
    var line = board.text_at("workers.{i}.name") + " " + board.text_at("workers.{i}.status")
    if board.json_at("workers.{i}.station_id").to_int() is some(station) {
      line.add(" at {["Weld", "Paint", "Trim"][station - 1]}")
    }

    if board.json_at("workers.{i}.standby") == "true" { line.add(" on standby") }
    line
  })
}

pub const the_plan: List<Text> = [
  "Ana expected at Weld",
  "Beto expected at Paint",
  "Caro expected on standby",
]
