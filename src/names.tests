import json
import server/scenarios { Reply }
import ./helpers { admin, refusal, with_server }

with scenarios

fn add(path: Str, name: Str) -> Reply {
  var body = json.object().put("name", name)
  if path == "/accounts" { body = body.put("role", "worker") }
  admin().post(path, body.finish())
}

test "the spaces at a name's ends are dropped before its length is counted" {
  with_server(() => {
    path = each("/stations", "/accounts")
    expect add(path, " \u{a0}Línea  2\t\n").text_at("name") == "Línea  2"
    expect add(path, " {"ñ".repeat(100)} ").text_at("name") == "ñ".repeat(100)
    for refused in ["", "  ", "\u{a0}\t", "ñ".repeat(101)] {
      expect add(path, refused).status() == 400
    }
  })
}

test "spaces don't make a second station of the same name" {
  with_server(() => {
    expect add("/stations", "Weld").status() == 201
    expect refusal(add("/stations", "Weld ")) == "name_taken"
  })
}

test "names that differ in case, or in how an accent is encoded, are different names" {
  with_server(() => {
    for name in ["Trim", "trim", "L\u{ed}nea", "Li\u{301}nea"] {
      expect add("/stations", name).status() == 201
    }

    expect refusal(add("/stations", " trim ")) == "name_taken"
  })
}
