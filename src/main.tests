// These tests run the real server on a simulated network, disk and clock.
import json
import tasks
import server/access_test { Customer }
import server/request_search
import server/scenarios { Reply, TestClient, anonymous, as_user, kill, start, wait }
import ./fixtures { running, stopped }
import ./pump { Report }

with scenarios

fn with_server(scene: fn()) {
  scenarios.run(
    main,
    settings: [
      "OPERATOR_TOKENS=olive:operator-test-token", "MAINTAINER_TOKENS=ming:maintainer-test-token",
    ],
    scene,
  )
}

fn client(name: Str, token: Str) -> TestClient {
  as_user(name).with_header("authorization", "Bearer {token}")
}

fn operator() -> TestClient { client("olive", "operator-test-token") }
fn maintainer() -> TestClient { client("ming", "maintainer-test-token") }

fn set_demand(demand: Str) -> Reply { operator().put("/banks/ro", `{"demand":` + demand + "}") }

fn add_pump(name: Str, capacity: Int) -> Reply {
  body = json.object()
    .put("capacity", capacity)
    .put("rest_seconds", 120)
    .put("max_starts_per_hour", 3)
    .put("overhaul_at_hours", 8000)
  operator().post("/banks/ro/pumps/{name}", body.finish())
}

fn new_controller(name: Str) -> TestClient {
  client(name, operator().post("/banks/ro/pumps/{name}/key", "").text_at("key"))
}

fn send(controller: TestClient, report: Report) -> Reply {
  controller.post("/banks/ro/pumps/{controller.name}/reports", json.encode(report))
}

fn role(controller: TestClient, report: Report) -> Text { send(controller, report).text_at("role") }

// Sets up a bank of rested pumps, named p0, p1 and so on, and returns their controllers.
fn set_up(demand: Str, capacities: [Int]) -> List<TestClient> {
  _ = set_demand(demand)
  var controllers = List<TestClient>()
  for at, capacity in capacities {
    _ = add_pump("p{at}", capacity)
    controllers.push(new_controller("p{at}"))
    expect role(controllers[at], stopped) == "resting"
  }

  wait(2m)
  controllers
}

const stopped_again = Report { ..stopped, starts: running.starts }

test "a bank survives a crash" {
  with_server(() => {
    expect set_demand("500").status() == 201
    kill()
    start([])
    expect set_demand("600.25").status() == 200
    expect maintainer().get("/banks").json_at("banks.0.planned.shortfall") == "600.25"
  })
}

test "a demand that's negative, or would have to be rounded, is refused" {
  with_server(() => {
    expect set_demand("-1").status() == 400
    expect set_demand("1.005").status() == 400
  })
}

test "a pump needs a bank with room, a new name and some capacity" {
  with_server(() => {
    expect add_pump("p0", 100).status() == 404
    _ = set_demand("100")
    expect add_pump("p0", 0).status() == 400
    expect add_pump("p0", 100).status() == 201
    expect add_pump("p0", 100).contains("name_taken")
    for i in 1..16 { expect add_pump("p{i}", 100).status() == 201 }
    expect add_pump("p16", 100).contains("bank_full")
  })
}

test "a patch changes only the settings that it names" {
  with_server(() => {
    _ = set_demand("100")
    _ = add_pump("a", 100)
    expect operator().patch("/banks/ro/pumps/a", `{"max_starts_per_hour":0}`).status() == 400
    reply = operator().patch("/banks/ro/pumps/a", `{"capacity":80}`)
    expect reply.json_at("pumps.0.expected_flow") == "80.00"
    expect reply.int_at("pumps.0.settings.rest_seconds") == 120
  })
}

test "a stranger sees nothing, and only an operator sets up a bank" {
  with_server(() => {
    _ = set_demand("100")
    expect anonymous().get("/banks/ro").status() == 401
    expect maintainer().put("/banks/ro", `{"demand":0}`).status() == 403
    expect maintainer().post("/banks/ro/pumps/a", `{}`).status() == 403
    expect maintainer().patch("/banks/ro/pumps/a", `{}`).status() == 403
  })
}

test "a controller reports only for its own pump, and only with its newest key" {
  with_server(() => {
    first = set_up("100", [100, 100])[0]
    for caller in [first, operator()] {
      expect caller.post("/banks/ro/pumps/p1/reports", json.encode(stopped)).status() == 403
    }

    expect first.get("/banks/ro").status() == 403
    expect maintainer().post("/banks/ro/pumps/p0/key", "").status() == 403
    expect role(new_controller("p0"), stopped) == "running"
    expect send(first, stopped).status() == 401
  })
}

test "the rest period and the start limit outlast a crash, and a reused idempotency key" {
  with_server(() => {
    controller = set_up("70.5", [100])[0].with_header("idempotency-key", "same")
    for starts in 11..=13 {
      expect role(controller, Report { ..stopped, starts: starts - 1 }) == "running"
      expect send(controller, Report { ..stopped, starts }).text_at("hold") == "rest_period"
      kill()
      start([])
      expect role(controller, Report { ..stopped, starts }) == "resting"
      wait(2m)
    }

    expect send(controller, Report { ..stopped, starts: 13 }).text_at("hold") == "start_limit"
    expect operator().get("/banks/ro").json_at("planned.shortfall") == "70.50"
    wait(54m)
    expect role(controller, Report { ..stopped, starts: 13 }) == "running"
  })
}

test "controllers that report at once are given just enough flow between them" {
  with_server(() => {
    controllers = set_up("200", [100, 100, 100])
    roles = simulate(only: [], () => tasks.map_index(3, i => role(controllers[i], stopped)))
    expect roles.sorted() == ["running", "running", "standby"]
  })
}

test "whatever fails as a stop is reported, the retry isn't told to restart" {
  with_server(() => {
    controller = set_up("100", [100])[0]
    _ = operator().patch("/banks/ro/pumps/p0", `{"rest_seconds":86400}`)
    expect role(controller, running) == "running"
    _ = simulate(() => send(controller, stopped_again))
    expect role(controller, stopped_again) == "resting"
  })
}

fn service_of(name: Str) -> Text { "/banks/ro/pumps/{name}/service" }

test "a maintainer gets a running pump once it has handed over, and returns it overhauled" {
  with_server(() => {
    (controllers, path) = (set_up("100", [100, 100, 100]), service_of("p0"))
    expect role(controllers[0], running) == "running"
    expect controllers[0].put(path, "").status() == 403
    expect maintainer().put(path, "").text_at("stage") == "releasing"
    expect maintainer().post("{path}/finish", `{}`).contains("not_released")
    expect role(controllers[1], running) == "running"
    expect role(controllers[0], running) == "resting"
    expect send(controllers[0], stopped_again).text_at("hold") == "released"

    kill()
    start([])
    expect maintainer().get(path).text_at("stage") == "released"
    expect maintainer().delete(path).contains("already_released")
    expect set_demand("150").json_at("can_lose_largest") == "false"
    returned = maintainer().post("{path}/finish", `{"next_overhaul_at_hours":9100}`)
    expect returned.json_at("pumps.0.overhaul.hours_left") == "9000.00"
    expect maintainer().get(path).status() == 404
  })
}

test "a waiting request says what it lacks, and is met when the demand falls" {
  with_server(() => {
    _ = set_up("130", [100, 100, 100])
    for name in ["p1", "p2"] {
      expect maintainer().put(service_of(name), "").json_at("flow_lacking") == "30.00"
    }

    expect maintainer().delete(service_of("p1")).json_at("pumps.1.service") == "null"
    expect set_demand("100").text_at("pumps.2.service.stage") == "released"
  })
}

test "when all the pumps are requested at once, only the one that can be spared is released" {
  with_server(() => {
    _ = set_up("100", [100, 100, 100])
    stages = simulate(only: [], () => {
      tasks.map_index(3, i => maintainer().put(service_of("p{i}"), "").text_at("stage"))
    })

    expect stages.sorted() == ["released", "waiting", "waiting"]
  })
}

test "a pump is removed only if it's released or never reported, and a bank only if it's empty" {
  with_server(() => {
    controller = set_up("100", [100])[0]
    _ = add_pump("typo", 100)
    expect operator().delete("/banks/ro/pumps/typo").int_at("pumps.size") == 1
    expect operator().delete("/banks/ro/pumps/p0").contains("not_released")
    expect operator().delete("/banks/ro").contains("has_pumps")

    _ = set_demand("0")
    _ = maintainer().put(service_of("p0"), "")
    expect maintainer().delete("/banks/ro/pumps/p0").status() == 403
    expect operator().delete("/banks/ro/pumps/p0").status() == 200
    expect send(controller, stopped).status() == 401
    expect operator().delete("/banks/ro").status() == 204
  })
}

fn set_up_search(name: Str) -> Customer {
  _ = set_demand("0")
  _ = add_pump(name, 100)
  controller = new_controller(name)
  _ = send(controller, stopped)
  _ = maintainer().put(service_of(name), "")
  Customer { people: [operator(), maintainer(), controller] }
}

test "no sequence of requests breaks a rule or causes a panic" (seed: request_search.Seed) {
  request_search.run(with_server, seed, set_up_search)
}
