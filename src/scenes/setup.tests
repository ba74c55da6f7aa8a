// Setting up banks and pumps, listing them and removing them.
import server/scenarios { Reply }
import ../fixtures { stopped }
import ./api {
  add_pump, change_pump, crash_and_restart, maintainer, operator, remove_pump, request, send,
  set_demand, with_server,
}
import ./banks { set_up }

with scenarios

test "a bank survives a crash" {
  with_server(() => {
    expect set_demand("500").status() == 201
    crash_and_restart()
    expect set_demand("600.25").status() == 200
    expect maintainer().get("/banks").json_at("banks.0.planned.shortfall") == "600.25"
  })
}

fn create_bank(name: Str) -> Reply { operator().put("/banks/{name}", `{"demand":100}`) }

test "a bank's name is at most 40 letters, digits or hyphens" {
  with_server(() => {
    expect create_bank("a".repeat(40)).status() == 201
    expect create_bank("a".repeat(41)).status() == 404
    expect create_bank("ro_1").status() == 404
  })
}

fn names_on(page: Reply) -> List<Text> {
  List.filled_by(page.int_at("banks.size"), at => page.text_at("banks.{at}.name"))
}

test "banks are listed by name, 20 to a page" {
  with_server(() => {
    names = List.filled_by(21, at => "b{(at + 1).zero_pad(2)}")
    for name in names.reversed() { expect create_bank(name).status() == 201 }
    first = maintainer().get("/banks")
    expect names_on(first) == names[..20]
    second = maintainer().get("/banks?from={first.text_at("next")}")
    expect names_on(second) == ["b21"] and second.json_at("next") == "null"
  })
}

test "a demand that's negative, or would have to be rounded, is refused" {
  with_server(() => {
    expect set_demand("-1").status() == 400
    expect set_demand("1.005").status() == 400
  })
}

test "a pump needs a bank with room, a new name and some capacity" {
  with_server(() => {
    expect add_pump("p0", 100).status() == 404
    _ = set_demand("100")
    expect add_pump("p0", 0).status() == 400
    expect add_pump("p0", 100).status() == 201
    expect add_pump("p0", 100).contains("name_taken")
    for i in 1..16 { expect add_pump("p{i}", 100).status() == 201 }
    expect add_pump("p16", 100).contains("bank_full")
  })
}

test "a patch changes only the settings that it names" {
  with_server(() => {
    _ = set_demand("100")
    _ = add_pump("a", 100)
    expect change_pump("a", `{"max_starts_per_hour":0}`).status() == 400
    reply = change_pump("a", `{"capacity":80}`)
    expect reply.json_at("pumps.0.expected_flow") == "80.00"
    expect reply.int_at("pumps.0.settings.rest_seconds") == 120
  })
}

test "a pump is removed only if it's released or never reported, and a bank only if it's empty" {
  with_server(() => {
    controller = set_up("100", [100])[0]
    _ = add_pump("typo", 100)
    expect remove_pump("typo").int_at("pumps.size") == 1
    expect remove_pump("p0").contains("not_released")
    expect operator().delete("/banks/ro").contains("has_pumps")

    _ = set_demand("0")
    _ = request("p0")
    expect remove_pump("p0", by: maintainer()).status() == 403
    expect remove_pump("p0").status() == 200
    expect send(controller, stopped).status() == 401
    expect operator().delete("/banks/ro").status() == 204
  })
}
