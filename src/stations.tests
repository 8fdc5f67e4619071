import server/scenarios
import ./helpers { add_person, admin, refusal, with_server }

with scenarios

test "the admin adds light and heavy stations, which anyone signed in can list" {
  with_server(() => {
    ana = add_person("Ana")
    expect admin().post("/stations", `{"name":"Trim"}`).status() == 201
    expect admin().post("/stations", `{"name":"Weld","heavy_day_limit":3}`).status() == 201
    expect ana.client.get("/stations").json_at("items")
      == `[{"id":1,"name":"Trim"},{"id":2,"name":"Weld","heavy_day_limit":3}]`

    expect refusal(admin().post("/stations", `{"name":"Trim"}`)) == "name_taken"
    expect admin().post("/stations", `{"name":"Axle","heavy_day_limit":0}`).status() == 400
    expect ana.client.post("/stations", `{"name":"Axle"}`).status() == 403
  })
}
