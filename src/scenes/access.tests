// Who may call each route, and whom a service request answers to.
import json
import tasks
import server/scenarios { anonymous, wait }
import ../fixtures { running, stopped }
import ./api {
  cancel, change_pump, confirm, finish, maintainer, new_controller, operator, other_maintainer,
  request, role, send, set_demand, shown_request, with_server,
}
import ./banks { set_up, set_up_monday }

with scenarios

test "a stranger sees nothing, and only an operator sets up a bank" {
  with_server(() => {
    _ = set_demand("100")
    expect anonymous().get("/banks/ro").status() == 401
    expect set_demand("0", by: maintainer()).status() == 403
    expect maintainer().post("/banks/ro/pumps/a", `{}`).status() == 403
    expect change_pump("a", `{}`, by: maintainer()).status() == 403
  })
}

test "the health check needs no token" {
  with_server(() => { expect anonymous().get("/healthz").status() == 200 })
}

test "a controller reports only for its own pump, and only with its newest key" {
  with_server(() => {
    first = set_up("100", [100, 100])[0]
    for caller in [first, operator()] {
      expect caller.post("/banks/ro/pumps/p1/reports", json.encode(stopped)).status() == 403
    }

    expect first.get("/banks/ro").status() == 403
    expect maintainer().post("/banks/ro/pumps/p0/key", "").status() == 403
    expect role(new_controller("p0"), stopped) == "running"
    expect send(first, stopped).status() == 401
  })
}

test "a pump that's released to one maintainer isn't another's to take or return" {
  with_server(() => {
    _ = set_up_monday("0", [100])
    other = other_maintainer()
    expect request("p0").text_at("stage") == "released"
    for caller in [other, operator()] {
      reply = request("p0", by: caller)
      expect reply.status() == 409 and reply.text_at("error") == "already_requested"
    }

    expect cancel("p0", by: other).status() == 403
    expect confirm("p0", by: other).status() == 403 and finish("p0", by: other).status() == 403
    expect shown_request("p0", by: other).status() == 200
    expect request("p0").status() == 200
    expect finish("p0", by: operator()).status() == 200
  })
}

test "of several people who request a pump at once, only one is told that it's released" {
  with_server(() => {
    _ = set_up("0", [100])
    callers = [maintainer(), other_maintainer(), operator()]
    statuses =
      simulate(only: [], () => tasks.map_index(3, i => request("p0", by: callers[i]).status()))
    maker = shown_request("p0", by: operator()).text_at("requested_by")
    expect statuses == callers.map(caller => if caller.name == maker { 200 } else { 409 })
  })
}

test "at every stage, a request answers only to its maker and to operators" {
  (maker_at, caller_at) = (each(0..3), each(0..3))
  stage = each("waiting", "releasing", "released")
  with_server(() => {
    staff = [maintainer(), other_maintainer(), operator()]
    (maker, caller) = (staff[maker_at], staff[caller_at])
    controller = set_up(if stage == "waiting" { "100" } else { "0" }, [100])[0]
    if stage == "releasing" { _ = send(controller, running) }
    wait(5m)
    expect request("p0", by: maker).text_at("stage") == stage
    expect request("p0", by: caller).status() == if caller_at == maker_at { 200 } else { 409 }
    expect shown_request("p0", by: caller).text_at("requested_by") == maker.name

    replies = [confirm("p0", by: caller), cancel("p0", by: caller), finish("p0", by: caller)]
    expect replies.map(reply => reply.status()) == match stage {
      _ if caller.name != maker.name and caller.name != operator().name => [403, 403, 403]
      "waiting" => [409, 200, 409]
      "releasing" => [200, 409, 200]
      else => [409, 409, 200]
    }
  })
}
