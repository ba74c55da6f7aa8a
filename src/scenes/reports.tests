// The roles that controllers are answered with, and the rests and start limits behind them.
import tasks
import time
import server/scenarios { wait }
import ../fixtures { running, stopped, stopped_after_run }
import ../pump { Report }
import ./api {
  cancel, change_pump, crash_and_restart, moment_at, new_controller, operator, request, role, send,
  set_demand, shown_bank, with_server,
}
import ./banks { at_capacity, set_up, set_up_monday }

with scenarios

test "the rest period and the start limit outlast a crash, and a reused idempotency key" {
  with_server(() => {
    controller = set_up("70.5", [100])[0].with_header("idempotency-key", "same")
    for starts in 11..=13 {
      expect role(controller, Report { ..stopped, starts: starts - 1 }) == "running"
      expect send(controller, Report { ..stopped, starts }).text_at("hold") == "rest_period"
      crash_and_restart()
      expect role(controller, Report { ..stopped, starts }) == "resting"
      wait(2m)
    }

    expect send(controller, Report { ..stopped, starts: 13 }).text_at("hold") == "start_limit"
    expect operator().get("/banks/ro").json_at("planned.shortfall") == "70.50"
    wait(54m)
    expect role(controller, Report { ..stopped, starts: 13 }) == "running"
  })
}

test "controllers that report at once are given just enough flow between them" {
  with_server(() => {
    controllers = set_up("200", [100, 100, 100])
    roles = simulate(only: [], () => tasks.map_index(3, i => role(controllers[i], stopped)))
    expect roles.sorted() == ["running", "running", "standby"]
  })
}

test "whatever fails as a stop is reported, the retry isn't told to restart" {
  with_server(() => {
    controller = set_up("100", [100])[0]
    _ = change_pump("p0", `{"rest_seconds":86400}`)
    expect role(controller, running) == "running"
    _ = simulate(() => send(controller, stopped_after_run))
    expect role(controller, stopped_after_run) == "resting"
  })
}

test "an order to stop outlasts a crash, and each change by staff" {
  with_server(() => {
    controller = set_up("0", [100])[0]
    expect role(controller, running) == "resting"
    _ = set_demand("100")
    _ = change_pump("p0", `{"capacity":120}`)
    _ = request("p0")
    _ = cancel("p0")
    crash_and_restart()
    reply = send(new_controller("p0"), running)
    expect reply.text_at("role") == "resting" and reply.text_at("hold") == "stopping"
  })
}

test "a pump that keeps being told to stop isn't told to run until it has stopped and rested" {
  with_server(() => {
    controller = set_up_monday("0", [100])[0].client
    expect role(controller, at_capacity) == "resting"
    _ = set_demand("100")
    for _ in 1..=3 {
      wait(1m)
      reply = send(controller, at_capacity)
      expect reply.text_at("role") == "resting" and reply.text_at("hold") == "stopping"
      shown = shown_bank()
      expect shown.json_at("planned.shortfall") == "100.00"
      expect shown.json_at("measured.shortfall") == "0.00"
    }

    wait(1m)
    advice = send(controller, stopped_after_run)
    stopped_at = moment_at(shown_bank(), "pumps.0.reported_at")
    expect advice.text_at("hold") == "rest_period"
    expect advice.text_at("ready_at") == time.format(stopped_at + 10m)
  })
}

test "controllers and staff are given the same time for the end of a rest" {
  with_server(() => {
    advice = send(set_up("100", [100, 100, 100])[0], stopped_after_run)
    waiting = request("p2")
    shown = shown_bank()
    stopped_at = moment_at(shown, "pumps.0.reported_at")
    end = time.format(stopped_at + 2m)
    expect advice.text_at("ready_at") == end and shown.text_at("pumps.0.ready_at") == end
    expect waiting.text_at("spare_at") == end and waiting.text_at("stage") == "waiting"
  })
}
