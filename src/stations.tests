import tasks
import server/scenarios
import ./helpers { add_person, admin, refusal, with_plant, with_server }

with scenarios

test "the admin adds light and heavy stations, which anyone signed in can list" {
  with_server(() => {
    ana = add_person("Ana")
    expect admin().post("/stations", `{"name":"Trim"}`).status() == 201
    expect admin().post("/stations", `{"name":"Weld","heavy_day_limit":3}`).status() == 201
    expect ana.client.get("/stations").json_at("items")
      == `[{"id":1,"name":"Trim"},{"id":2,"name":"Weld","heavy_day_limit":3}]`

    expect refusal(admin().post("/stations", `{"name":"Trim"}`)) == "name_taken"
    expect admin().post("/stations", `{"name":"Axle","heavy_day_limit":0}`).status() == 400
    expect ana.client.post("/stations", `{"name":"Axle"}`).status() == 403
  })
}

test "a station that's renamed keeps its id, its limit, its people and its qualifications" {
  with_plant(plant => {
    (paint, shift) = (plant.add_station("Pant", 2), plant.add_shift())
    caro = plant.hire("Caro", [paint])
    _ = plant.place(shift, caro, paint)
    skills = "/workers/{caro.id}/qualifications"
    before = (plant.board(shift).body, caro.client.get(skills).body)

    renamed = `{"id":1,"name":"Paint","heavy_day_limit":2}`
    for _ in 0..2 { expect plant.rename(paint, " Paint ").body == renamed }
    expect caro.client.get("/stations").json_at("items") == "[{renamed}]"
    expect (plant.board(shift).body, caro.client.get(skills).body) == before
  })
}

test "only an admin corrects a station, and never its limit or to a name that's blank or taken" {
  with_plant(plant => {
    (_, paint) = (plant.add_station("Weld"), plant.add_station("Paint"))
    (path, before) = ("/stations/{paint}", admin().get("/stations").body)
    for person in [plant.supervisor, plant.trainer, add_person("Ana")] {
      expect person.client.patch(path, `{"name":"Trim"}`).status() == 403
    }

    for body in [`{}`, `{"name":null}`, `{"name":"Trim","heavy_day_limit":2}`] {
      expect admin().patch(path, body).status() == 400
    }

    for name in ["  ", "a\0b"] { expect plant.rename(paint, name).status() == 400 }
    expect refusal(plant.rename(paint, "Weld ")) == "name_taken"
    expect plant.rename(99, "Trim").status() == 404
    expect admin().get("/stations").body == before
  })
}

test "when two stations are given a name at once, one gets name_taken" {
  with_plant(plant => {
    ids = [plant.add_station("Pant"), plant.add_station("Pint")]
    is_one_new = each(false, true)
    replies = simulate(only: [], () => tasks.map_index(2, i => {
      if i == 0 and is_one_new {
        return refusal(admin().post("/stations", `{"name":"Paint"}`))
      }

      refusal(plant.rename(ids[i], "Paint"))
    }))

    expect replies.sorted()
      == [if is_one_new and replies[0] == "201" { "201" } else { "200" }, "name_taken"]
  })
}
