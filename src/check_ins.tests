import server/scenarios { wait }
import ./helpers { add_person, refusal, with_plant }

with scenarios

test "a worker checks in, calls in sick and takes that back" {
  with_plant(plant => {
    (ana, shift) = (add_person("Ana"), plant.add_shift())
    path = "/shifts/{shift}/workers/{ana.id}"
    expect ana.client.get(path).text_at("status") == "expected"
    expect ana.check_in(shift).text_at("status") == "present"
    expect ana.client.delete("{path}/absence").text_at("status") == "present"
    expect ana.call_in_sick(shift).text_at("status") == "absent"
    expect ana.call_in_sick(shift).int_at("moves") == 1
    expect ana.client.delete("{path}/absence").text_at("status") == "expected"
    expect ana.check_in(shift).status() == 200
    expect plant.supervisor.client.get(path).text_at("status") == "present"
  })
}

test "check-in opens two hours before a shift, and nothing changes once it's over" {
  with_plant(plant => {
    (ana, shift) = (add_person("Ana"), plant.add_shift(hour: 6))
    expect refusal(ana.check_in(shift)) == "too_early"
    expect ana.call_in_sick(shift).status() == 200
    wait(1h)
    expect ana.check_in(shift).status() == 200
    wait(10h)
    expect refusal(ana.check_in(shift)) == "shift_over"
    expect refusal(ana.call_in_sick(shift)) == "shift_over"
    expect ana.client.get("/shifts").int_at("items.size") == 0
  })
}

test "only the worker or a supervisor says whether they're here" {
  with_plant(plant => {
    (ana, beto, shift) = (add_person("Ana"), add_person("Beto"), plant.add_shift())
    path = "/shifts/{shift}/workers/{ana.id}"
    for client in [beto.client, plant.trainer.client, helpers.admin()] {
      expect client.post("{path}/check-in", "").status() == 403
      expect client.post("{path}/absence", "").status() == 403
      expect client.delete("{path}/absence").status() == 403
    }

    expect beto.client.get(path).status() == 403
    expect plant.supervisor.client.post("{path}/check-in", "").status() == 200
    expect plant.supervisor.check_in(shift).status() == 404
  })
}
