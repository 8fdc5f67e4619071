import server/scenarios { anonymous, wait }
import ./helpers { Person, add_person, admin, at_once, refusal, with_server }

with scenarios

test "the admin adds an account with one of the plant's roles" {
  with_server(() => {
    body = `{"name":"Ana","role":"worker"}`
    expect admin().post("/accounts", body).body == `{"id":2,"name":"Ana","role":"worker"}`
    expect admin().post("/accounts", `{"name":"Ana","role":"boss"}`).status() == 400
    expect anonymous().post("/accounts", body).status() == 401
  })
}

test "a token ends when the admin replaces or withdraws it" {
  with_server(() => {
    (sara, tono) = (add_person("Sara", "supervisor"), add_person("Toño", "trainer"))
    expect sara.client.get("/accounts").status() == 200
    expect sara.client.post("/accounts/{tono.id}/token", "").status() == 403
    expect admin().post("/accounts/{sara.id}/token", "").status() == 201
    expect sara.client.get("/accounts").status() == 401

    expect tono.client.get("/accounts").status() == 200
    expect admin().delete("/accounts/{tono.id}/token").status() == 204
    expect tono.client.get("/accounts").status() == 401
    expect admin().post("/accounts/99/token", "").status() == 404
  })
}

test "a worker sees only their own account" {
  with_server(() => {
    (ana, sara) = (add_person("Ana"), add_person("Sara", "supervisor"))
    expect sara.client.get("/accounts").int_at("items.size") == 3
    expect ana.client.get("/accounts").json_at("items") == `[{"id":2,"name":"Ana","role":"worker"}]`
  })
}

test "an admin whose token is withdrawn can't get another with a request that was on its way" {
  with_server(() => {
    leaver = add_person("Luis", "admin")
    path = "/accounts/{leaver.id}/token"
    statuses = at_once(
      () => leaver.client.with_slow_body(1s).post(path, "\{}").status(),
      () => {
        wait(500ms)
        admin().delete(path).status()
      },
    )

    expect statuses == [401, 204]
  })
}

test "ADMIN_TOKEN is a setting, so a request to replace or withdraw it is refused" {
  with_server(() => {
    expect refusal(admin().call(each("POST", "DELETE"), "/accounts/1/token", ""))
      == "token_is_a_setting"
    expect admin().get("/accounts").status() == 200
  })
}

test "for any account, a request to end its token succeeds exactly if the token then stops working" {
  with_server(() => {
    people =
      [Person { id: 1, client: admin() }] + Role.all.map(role => add_person("Luis", role.name))
    person = people[each(0..people.size)]
    reply = admin().call(each("POST", "DELETE"), "/accounts/{person.id}/token", "")
    expect (reply.status() < 300) == (person.client.get("/accounts").status() == 401)
  })
}
