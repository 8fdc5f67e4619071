import server/scenarios
import ./helpers { add_person, with_plant }

with scenarios

test "a trainer records, renews and revokes a qualification" {
  with_plant(plant => {
    (ana, weld) = (add_person("Ana"), plant.add_station("Weld"))
    path = "/workers/{ana.id}/qualifications"
    expect plant.qualify(ana, weld, "2027-06-30").int_at("recorded_by") == plant.trainer.id
    expect plant.qualify(ana, weld, "2028-06-30").status() == 200
    expect ana.client.get(path).int_at("items.size") == 1
    expect ana.client.get(path).text_at("items.0.valid_through") == "2028-06-30"

    expect plant.revoke(ana, weld).status() == 204
    expect plant.revoke(ana, weld).status() == 404
    expect ana.client.get(path).int_at("items.size") == 0
  })
}

test "a qualification needs a worker, a station and a real date" {
  with_plant(plant => {
    (ana, weld) = (add_person("Ana"), plant.add_station("Weld"))
    expect plant.qualify(plant.trainer, weld).status() == 404
    expect plant.qualify(ana, 99).status() == 404
    expect plant.qualify(ana, weld, "2027-02-30").status() == 400
    expect plant.qualify(ana, weld, "0000-01-01").status() == 400
    expect plant.qualify(ana, weld, "9999-12-31").status() == 200
  })
}

test "only a trainer changes qualifications, and a worker sees only their own" {
  with_plant(plant => {
    (ana, beto, weld) = (add_person("Ana"), add_person("Beto"), plant.add_station("Weld"))
    _ = plant.qualify(ana, weld)
    path = "/workers/{ana.id}/qualifications"
    for client in [ana.client, plant.supervisor.client, helpers.admin()] {
      expect client.put("{path}/{weld}", `{"valid_through":"2030-01-01"}`).status() == 403
      expect client.delete("{path}/{weld}").status() == 403
      expect client.get(path).status() == 200
    }

    expect beto.client.get(path).status() == 403
  })
}
