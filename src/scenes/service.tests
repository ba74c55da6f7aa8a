// Requesting a pump for service, confirming that it has stopped, and returning it.
import tasks
import server/scenarios { wait }
import ../fixtures { running, stopped, stopped_after_run }
import ../pump { Report }
import ./api {
  cancel, change_pump, confirm, crash_and_restart, finish, maintainer, new_controller, request,
  role, send, set_demand, shown_bank, shown_request, skip_to, stage_of, with_server,
}
import ./banks { at_capacity, run_until, set_up, set_up_monday, set_up_three, which_run }

with scenarios

test "a maintainer gets a running pump once it has handed over, and returns it overhauled" {
  with_server(() => {
    controllers = set_up("100", [100, 100, 100])
    expect role(controllers[0], running) == "running"
    expect request("p0", by: controllers[0]).status() == 403
    expect request("p0").text_at("stage") == "releasing"
    expect finish("p0").contains("not_released")
    expect role(controllers[1], running) == "running"
    expect role(controllers[0], running) == "resting"
    crash_and_restart()
    expect role(controllers[0], stopped_after_run) == "resting"
    expect stage_of("p0") == "releasing"
    wait(2m)
    expect send(controllers[0], stopped_after_run).text_at("hold") == "released"

    crash_and_restart()
    expect stage_of("p0") == "released"
    expect cancel("p0").contains("already_released")
    expect set_demand("150").json_at("can_lose_largest") == "false"
    returned = finish("p0", `{"next_overhaul_at_hours":9100}`)
    expect returned.json_at("pumps.0.overhaul.hours_left") == "9000.00"
    expect shown_request("p0").status() == 404
  })
}

test "a request that reuses an idempotency key isn't told of a release that has ended" {
  with_server(() => {
    _ = set_up("0", [100])
    caller = maintainer().with_header("idempotency-key", "same")
    expect request("p0", by: caller).text_at("stage") == "released"
    _ = finish("p0")
    _ = set_demand("100")
    expect request("p0", by: caller).text_at("stage") == "waiting"
  })
}

test "a waiting request says what it lacks, and is met when the demand falls" {
  with_server(() => {
    _ = set_up("130", [100, 100, 100])
    for name in ["p1", "p2"] { expect request(name).json_at("flow_lacking") == "30.00" }

    expect cancel("p1").json_at("pumps.1.service") == "null"
    expect set_demand("100").text_at("pumps.2.service.stage") == "released"
  })
}

test "when all the pumps are requested at once, only the one that can be spared is released" {
  with_server(() => {
    _ = set_up("100", [100, 100, 100])
    stages = simulate(only: [], () => tasks.map_index(3, i => request("p{i}").text_at("stage")))

    expect stages.sorted() == ["released", "waiting", "waiting"]
  })
}

test "a worn pump is no better a reserve for a change to its other settings" {
  with_server(() => {
    controller = set_up("100", [100, 100, 100])[0]
    for _ in 0..3 {
      _ = send(controller, Report { ..running, flow: 80.25 })
      wait(1m)
    }

    for name in ["p1", "p2"] { _ = send(new_controller(name), stopped) }
    _ = change_pump("p0", `{"rest_seconds":60}`)
    expect request("p2").json_at("flow_lacking") == "19.75"
  })
}

test "a worn pump that's returned counts for its old flow, until exercise shows a better one" {
  is_mended = each(true, false)
  with_server(() => {
    var pumps = set_up_monday("400", [100, 100, 100, 100])
    pumps[0].output = 60
    run_until(edit pumps, "mon 05:04")
    _ = set_demand("180")
    for name in ["p0", "p1"] { _ = request(name) }
    run_until(edit pumps, "mon 05:19")
    expect shown_request("p1").json_at("flow_lacking") == "80.00"

    returned = finish("p0")
    expect returned.json_at("pumps.0.expected_flow") == "60.00"
    expect returned.text_at("exercising") == "p0"
    expect returned.text_at("pumps.1.service.stage") == "waiting"
    expect returned.json_at("pumps.1.service.flow_lacking") == "20.00"

    if is_mended { pumps[0].output = 100 }
    run_until(edit pumps, "mon 05:20")
    expect pumps[0].report.running
    run_until(edit pumps, "mon 05:22")
    expect shown_bank().json_at("pumps.0.expected_flow") == "60.00"
    expect stage_of("p1") == "waiting"
    run_until(edit pumps, "mon 05:23")
    shown = shown_bank()
    expect (shown.json_at("pumps.0.expected_flow"), shown.json_at("pumps.1.service.flow_lacking"))
      == if is_mended { ("100.00", "null") } else { ("60.00", "20.00") }
  })
}

test "a pump that was told to run isn't released on a report from before its time to obey ended" {
  with_server(() => {
    controller = set_up_monday("100", [100])[0].client
    expect role(controller, stopped) == "running"
    _ = set_demand("0")
    _ = request("p0")
    wait(1m)
    _ = send(controller, stopped)
    wait(1m)
    expect request("p0").text_at("stage") == "releasing"
    expect send(controller, stopped).text_at("hold") == "released"
  })
}

test "a pump that fell silent while running is released only on a person's word" {
  with_server(() => {
    var pumps = set_up_monday("300", [100, 100, 100])
    expect role(pumps[0].client, at_capacity) == "running"
    _ = set_demand("100")
    _ = request("p0")
    run_until(edit pumps[1..], "mon 05:05:01")
    expect stage_of("p0") == "releasing"
    expect shown_request("p0").json_at("needs_confirmation") == "true"

    reply = confirm("p0")
    expect reply.status() == 200 and reply.text_at("stage") == "released"
    expect reply.json_at("needs_confirmation") == "false"
  })
}

test "a stop is confirmed only once" {
  with_server(() => {
    var pumps = set_up_three("380")
    expect which_run(pumps) == ["p0"]
    skip_to("mon 12:00:30")
    _ = request("p0")
    run_until(edit pumps[1..], "mon 12:05:30")
    first = confirm("p0")
    expect first.status() == 200 and first.text_at("stage") == "released"
    again = confirm("p0")
    expect again.status() == 409 and again.text_at("error") == "nothing_to_confirm"
  })
}

test "a confirmation waives no reserve, and lasts through a crash until the pump reports" {
  with_server(() => {
    var pumps = set_up_monday("300", [100, 100, 100])
    run_until(edit pumps, "mon 05:02")
    _ = set_demand("150")
    expect confirm("p0").status() == 404
    _ = request("p0")
    early = confirm("p0")
    expect early.status() == 409 and early.text_at("error") == "nothing_to_confirm"

    run_until(edit pumps[1..], "mon 05:07:01")
    reply = confirm("p0")
    expect reply.status() == 200 and reply.text_at("stage") == "waiting"
    expect reply.json_at("flow_lacking") == "50.00"
    expect reply.json_at("needs_confirmation") == "false"
    crash_and_restart()
    expect shown_request("p0").body == reply.body

    _ = send(pumps[0].client, at_capacity)
    run_until(edit pumps[1..], "mon 05:12:02")
    expect shown_request("p0").json_at("needs_confirmation") == "true"
  })
}

test "a confirmation ends with its request, and its answer isn't replayed" {
  with_server(() => {
    expect role(set_up("100", [100])[0], running) == "running"
    wait(5m)
    caller = maintainer().with_header("idempotency-key", "same")
    for is_spare in [true, false, true] {
      _ = set_demand(if is_spare { "0" } else { "100" })
      expect request("p0").json_at("needs_confirmation") == "true"
      expect confirm("p0", by: caller).text_at("stage")
        == if is_spare { "released" } else { "waiting" }
      ended = if is_spare { finish("p0") } else { cancel("p0") }
      expect ended.status() == 200
    }
  })
}
