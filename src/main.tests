// These tests run the real server on a simulated network, disk and clock.
import json
import server/scenarios { Reply, TestClient, anonymous, as_user, kill, start }

with scenarios

fn with_server(scene: fn()) {
  scenarios.run(
    main,
    settings: [
      "OPERATOR_TOKENS=olive:operator-test-token", "MAINTAINER_TOKENS=ming:maintainer-test-token",
    ],
    scene,
  )
}

fn client(name: Str, token: Str) -> TestClient {
  as_user(name).with_header("authorization", "Bearer {token}")
}

fn operator() -> TestClient { client("olive", "operator-test-token") }
fn maintainer() -> TestClient { client("ming", "maintainer-test-token") }

fn set_demand(demand: Str) -> Reply { operator().put("/banks/ro", `{"demand":` + demand + "}") }

fn add_pump(name: Str, capacity: Int) -> Reply {
  body =
    json.object().put("capacity", capacity).put("rest_seconds", 120).put("max_starts_per_hour", 3)
  operator().post("/banks/ro/pumps/{name}", body.finish())
}

test "a bank survives a crash" {
  with_server(() => {
    expect set_demand("500").status() == 201
    kill()
    start([])
    expect set_demand("600.25").status() == 200
    expect maintainer().get("/banks").json_at("banks.0.planned.shortfall") == "600.25"
  })
}

test "a demand that's negative, or would have to be rounded, is refused" {
  with_server(() => {
    expect set_demand("-1").status() == 400
    expect set_demand("1.005").status() == 400
  })
}

test "a pump needs a bank with room, a new name and some capacity" {
  with_server(() => {
    expect add_pump("p0", 100).status() == 404
    _ = set_demand("100")
    expect add_pump("p0", 0).status() == 400
    expect add_pump("p0", 100).status() == 201
    expect add_pump("p0", 100).contains("name_taken")
    for i in 1..16 { expect add_pump("p{i}", 100).status() == 201 }
    expect add_pump("p16", 100).contains("bank_full")
  })
}

test "a patch changes only the settings that it names" {
  with_server(() => {
    _ = set_demand("100")
    _ = add_pump("a", 100)
    expect operator().patch("/banks/ro/pumps/a", `{"max_starts_per_hour":0}`).status() == 400
    reply = operator().patch("/banks/ro/pumps/a", `{"capacity":80}`)
    expect reply.json_at("pumps.0.expected_flow") == "80.00"
    expect reply.int_at("pumps.0.settings.rest_seconds") == 120
  })
}

test "a stranger sees nothing, and only an operator sets up a bank" {
  with_server(() => {
    _ = set_demand("100")
    expect anonymous().get("/banks/ro").status() == 401
    expect maintainer().put("/banks/ro", `{"demand":0}`).status() == 403
    expect maintainer().post("/banks/ro/pumps/a", `{}`).status() == 403
    expect maintainer().patch("/banks/ro/pumps/a", `{}`).status() == 403
  })
}
