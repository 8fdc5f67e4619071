import json
import tasks
import server/scenarios { Reply }
import ./helpers { Person, add_person, refusal, with_server }

with scenarios

// A scene begins on 2027-03-01 just after 09:00 UTC, which is 03:00 at the plant.
fn schedule(by: Person, starts_at: Str, ends_at: Str) -> Reply {
  by.client.post(
    "/shifts",
    json.object().put("starts_at", starts_at).put("ends_at", ends_at).finish(),
  )
}

test "a shift's dates are the plant's, and one that ends at midnight has only one" {
  with_server(() => {
    sara = add_person("Sara", "supervisor")
    evening = schedule(sara, "2027-03-02T01:00:00Z", "2027-03-02T06:00:00Z")
    expect (evening.text_at("day"), evening.text_at("last_day")) == ("2027-03-01", "2027-03-01")
    night = schedule(sara, "2027-03-02T22:00:00-06:00", "2027-03-03T06:00:00-06:00")
    expect (night.text_at("day"), night.text_at("last_day")) == ("2027-03-02", "2027-03-03")
    expect add_person("Ana").client.get("/shifts").int_at("items.size") == 2
  })
}

test "shifts may touch but not overlap, even when they're added at once" {
  with_server(() => {
    sara = add_person("Sara", "supervisor")
    replies = tasks.map_index(3, i => {
      refusal(schedule(sara, "2027-03-01T1{i}:00:00Z", "2027-03-01T20:00:00Z"))
    })

    expect replies.sorted() == ["201", "shift_overlaps", "shift_overlaps"]
    expect schedule(sara, "2027-03-01T20:00:00Z", "2027-03-01T22:00:00Z").status() == 201
  })
}

test "a shift can't be empty, longer than a day, over already or absurdly far off" {
  with_server(() => {
    sara = add_person("Sara", "supervisor")
    expect schedule(sara, "2027-03-01T12:00:00Z", "2027-03-01T12:00:00Z").status() == 400
    expect schedule(sara, "2027-03-01T12:00:00Z", "2027-03-02T12:00:01Z").status() == 400
    expect schedule(sara, "2027-03-01T01:00:00Z", "2027-03-01T09:00:00Z").status() == 400
    expect schedule(sara, "9999-12-31T20:00:00Z", "9999-12-31T23:00:00Z").status() == 400
  })
}

test "a supervisor can cancel a shift until it starts" {
  with_server(() => {
    (sara, tono) = (add_person("Sara", "supervisor"), add_person("Toño", "trainer"))
    running = schedule(sara, "2027-03-01T04:00:00Z", "2027-03-01T12:00:00Z").int_at("id")
    next = schedule(sara, "2027-03-01T12:00:00Z", "2027-03-01T20:00:00Z").int_at("id")
    expect refusal(sara.client.delete("/shifts/{running}")) == "shift_started"
    expect tono.client.delete("/shifts/{next}").status() == 403
    expect sara.client.delete("/shifts/{next}").status() == 204
    expect sara.client.delete("/shifts/{next}").status() == 404
  })
}
