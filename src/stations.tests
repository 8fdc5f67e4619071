import server/scenarios { wait }
import ./helpers { add_person, admin, at_hour, race, refusal, with_plant, with_server }

with scenarios

test "the admin adds light and heavy stations, which anyone signed in can list" {
  with_server(() => {
    ana = add_person("Ana")
    expect admin().post("/stations", `{"name":"Trim"}`).status() == 201
    expect admin().post("/stations", `{"name":"Weld","heavy_day_limit":3}`).status() == 201
    expect ana.client.get("/stations").json_at("items")
      == `[{"id":1,"name":"Trim","retired":false},{"id":2,"name":"Weld","heavy_day_limit":3,"retired":false}]`

    expect refusal(admin().post("/stations", `{"name":"Trim"}`)) == "name_taken"
    expect admin().post("/stations", `{"name":"Axle","heavy_day_limit":0}`).status() == 400
    expect ana.client.post("/stations", `{"name":"Axle"}`).status() == 403
  })
}

test "a station that's renamed keeps its id, its limit, its people and its qualifications" {
  with_plant(plant => {
    (paint, shift) = (plant.add_station("Pant", 2), plant.add_shift())
    caro = plant.hire("Caro", [paint])
    _ = plant.place(shift, caro, paint)
    skills = "/workers/{caro.id}/qualifications"
    before = (plant.board(shift).body, caro.client.get(skills).body)

    renamed = `{"id":1,"name":"Paint","heavy_day_limit":2,"retired":false}`
    for _ in 0..2 { expect plant.rename(paint, " Paint ").body == renamed }
    expect caro.client.get("/stations").json_at("items") == "[{renamed}]"
    expect (plant.board(shift).body, caro.client.get(skills).body) == before
  })
}

test "only an admin corrects a station, and never its limit or to a name that's blank or taken" {
  with_plant(plant => {
    (_, paint) = (plant.add_station("Weld"), plant.add_station("Paint"))
    (path, before) = ("/stations/{paint}", admin().get("/stations").body)
    for person in [plant.supervisor, plant.trainer, add_person("Ana")] {
      expect person.client.patch(path, `{"name":"Trim"}`).status() == 403
    }

    for body in [
      `{}`,
      `{"name":null}`,
      `{"name":"Trim","retired":null}`,
      `{"name":" ","retired":true}`,
      `{"name":"Trim","heavy_day_limit":2}`,
    ] {
      expect admin().patch(path, body).status() == 400
    }

    for name in ["  ", "a\0b"] { expect plant.rename(paint, name).status() == 400 }
    expect refusal(plant.rename(paint, "Weld ")) == "name_taken"
    expect plant.rename(99, "Trim").status() == 404
    expect admin().get("/stations").body == before
  })
}

test "when two stations are given a name at once, one gets name_taken" {
  with_plant(plant => {
    ids = [plant.add_station("Pant"), plant.add_station("Pint")]
    is_one_new = each(false, true)
    replies = race(
      () => if is_one_new {
        admin().post("/stations", `{"name":"Paint"}`)
      } else {
        plant.rename(ids[0], "Paint")
      },
      () => plant.rename(ids[1], "Paint"),
    ).map(refusal)

    expect replies.sorted()
      == [if is_one_new and replies[0] == "201" { "201" } else { "200" }, "name_taken"]
  })
}

test "a station is only retired once nobody has it, and is then left off the board and the risks" {
  with_plant(plant => {
    (weld, paint) = (plant.add_station("Weld"), plant.add_station("Paint"))
    (caro, tomorrow) = (plant.hire("Caro", [paint]), plant.add_shift(day: 2))
    _ = plant.place(tomorrow, caro, paint)
    (path, both) = ("/stations/{paint}", `{"name":"Old paint","retired":true}`)
    expect refusal(admin().patch(path, both)) == "station_in_use"
    expect refusal(admin().patch(path, `{"name":"Weld","retired":true}`)) == "name_taken"
    expect plant.set_retired(paint, false).body == `{"id":2,"name":"Paint","retired":false}`
    expect caro.station(tomorrow) == paint

    _ = plant.take_off(tomorrow, caro)
    expect refusal(admin().patch(path, `{"name":"Weld","retired":true}`)) == "name_taken"
    expect plant.board(tomorrow).json_at("empty_station_ids") == "[{weld},{paint}]"

    retired = `{"id":2,"name":"Old paint","retired":true}`
    for _ in 0..2 { expect admin().patch(path, both).body == retired }
    expect caro.client.get("/stations").json_at("items.1") == retired
    expect plant.board(tomorrow).json_at("empty_station_ids") == "[{weld}]"
    expect plant.risks(tomorrow).json_at("uncovered_station_ids") == "[{weld}]"
    expect refusal(plant.place(tomorrow, caro, paint)) == "station_retired"
  })
}

test "a retired station keeps its name and its qualifications, and can be renamed" {
  with_plant(plant => {
    (weld, paint) = (plant.add_station("Weld"), plant.add_station("Paint"))
    (beto, caro) = (add_person("Beto"), plant.hire("Caro", [paint]))
    _ = plant.set_retired(paint, true)
    expect refusal(plant.rename(weld, "Paint")) == "name_taken"
    expect refusal(admin().post("/stations", `{"name":"Paint"}`)) == "name_taken"
    expect plant.rename(paint, "Old paint").json_at("retired") == "true"

    expect plant.qualify(beto, paint).status() == 200
    for worker in [beto, caro] {
      expect worker.client.get("/workers/{worker.id}/qualifications").int_at("items.0.station_id")
        == paint
    }
  })
}

test "a retired station gets no cover, until it's brought back" {
  with_plant(plant => {
    (trim, shift) = (plant.add_station("Trim"), plant.add_shift())
    spare = plant.hire("Caro", [trim])
    _ = spare.check_in(shift)
    chain = plant.propose(shift, trim).int_at("id")
    at_first = plant.risks(shift)
    expect at_first.json_at("key_workers.0.station_ids") == "[{trim}]"

    expect plant.set_retired(trim, true).status() == 200
    expect refusal(plant.apply(chain)) == "station_retired"
    expect refusal(plant.propose(shift, trim)) == "station_retired"
    expect plant.risks(shift).body == `{"key_workers":[],"uncovered_station_ids":[]}`

    expect plant.set_retired(trim, false).status() == 200
    expect plant.board(shift).json_at("empty_station_ids") == "[{trim}]"
    expect plant.risks(shift).body == at_first.body
    expect plant.apply(chain).status() == 200
  })
}

test "a heavy day still counts once its station is retired" {
  with_plant(plant => {
    (press, weld) = (plant.add_station("Press", 3), plant.add_station("Weld", 1))
    (beto, yesterday) = (plant.hire("Beto", [press, weld]), plant.add_shift(hour: 2))
    _ = plant.place(yesterday, beto, press)
    _ = beto.check_in(yesterday)
    expect refusal(plant.set_retired(press, true)) == "station_in_use"
    match each("he left early", "it was ended", "it ran its time") {
      "he left early" => _ = plant.take_off(yesterday, beto)
      "it was ended" => _ = plant.end_shift(yesterday, at_hour(3))
      else => wait(7h)
    }

    workers = plant.board(yesterday).json_at("workers")
    expect plant.set_retired(press, true).status() == 200
    expect plant.board(yesterday).json_at("workers") == workers
    wait(24h)
    expect refusal(plant.place(plant.add_shift(day: 2, hour: 12), beto, weld)) == "heavy_day_limit"
  })
}

test "when a station is retired and filled at once, exactly one succeeds" {
  with_plant(plant => {
    (trim, shift) = (plant.add_station("Trim"), plant.add_shift())
    caro = plant.hire("Caro", [trim])
    _ = caro.check_in(shift)
    chain = plant.propose(shift, trim).int_at("id")
    is_by_chain = each(false, true)
    replies = race(
      () => plant.set_retired(trim, true),
      () => if is_by_chain { plant.apply(chain) } else { plant.place(shift, caro, trim) },
    ).map(refusal)

    is_filled = caro.station(shift) == trim
    expect replies == if is_filled { ["station_in_use", "200"] } else { ["200", "station_retired"] }
    expect admin().get("/stations").json_at("items.0.retired") == "{not is_filled}"
  })
}
