// Asking for a test run, and canceling one.
import json
import tasks
import server/scenarios { Reply, move_clock }
import ../fixtures { local, stopped }
import ../pump { TestResult }
import ../units { Flow }
import ./api {
  add_pump, ask_for_test, bank_in, cancel_test, change_pump, crash_and_restart, forecast,
  maintainer, operator, remove_pump, request, role, send, set_demand, shown_bank, skip_to, stage_of,
  with_server,
}
import ./banks { at_capacity, run_until, set_up, set_up_three, which_run }

with scenarios

// What a pump shows of its tests, with the times to the second.
data Tests { requested_at: Moment? = none, last: TestResult? = none }

fn test_state(bank: Reply, at: Size) -> Tests {
  shown = bank_in(bank).pumps[at]
  Tests {
    requested_at: shown.test_requested_at.map(asked => asked.round_down(1s)),
    last: shown.last_test.map(last => TestResult { ..last, at: last.at.round_down(1s) }),
  }
}

const untested = Tests {}

fn asked_at(when: Str) -> Tests { Tests { requested_at: local(when) } }

fn tested_at(when: Str, flow: Flow) -> Tests {
  Tests { last: TestResult { at: local(when), flow } }
}

test "a standby is started for its test, which is done 10 minutes into its run" {
  with_server(() => {
    var pumps = set_up_three("380")
    expect which_run(pumps) == ["p0"]
    skip_to("mon 12:00:30")
    reply = ask_for_test("p1")
    expect reply.status() == 200 and reply.text_at("exercising") == "p1"
    expect test_state(reply, 1) == asked_at("mon 12:00:30")
    run_until(edit pumps, "mon 12:01")
    expect which_run(pumps) == ["p0", "p1"]
    run_until(edit pumps, "mon 12:11")
    expect test_state(shown_bank(), 1) == asked_at("mon 12:00:30")
    run_until(edit pumps, "mon 12:12")
    expect test_state(shown_bank(), 1) == tested_at("mon 12:12", 400)
    expect shown_bank().json_at("pumps.1.last_test")
      == json.object()
        .put("at", shown_bank().text_at("pumps.1.reported_at"))
        .raw("flow", "400.00")
        .finish()
    expect shown_bank().json_at("exercising") == "null"
  })
}

test "a test clears a pump whose meter read zero, and so frees another for service" {
  with_server(() => {
    var pumps = set_up_three("800", "mon 08:00")
    pumps[1].output = 0
    pumps[1].report.flow = 0
    run_until(edit pumps, "mon 08:04")
    _ = set_demand("380")
    for when in ["mon 08:30", "mon 12:00"] { run_until(edit pumps, when) }
    expect which_run(pumps) == ["p0"] and shown_bank().json_at("pumps.1.expected_flow") == "0.00"
    expect forecast(request("p2")) == ("waiting", "null", "380.00")

    pumps[1].output = 400
    skip_to("mon 12:00:30")
    _ = ask_for_test("p1")
    run_until(edit pumps, "mon 12:30")
    expect shown_bank().json_at("pumps.1.expected_flow") == "400.00"
    expect stage_of("p2") == "released"
  })
}

test "a pump that's running is tested where it stands, 10 minutes after the asking" {
  with_server(() => {
    var pumps = set_up_three("380", "mon 11:00")
    pumps[0].output = 385
    run_until(edit pumps, "mon 12:00:30")
    _ = ask_for_test("p0")
    for minute in 1..=11 {
      expect test_state(shown_bank(), 0) == asked_at("mon 12:00:30")
      run_until(edit pumps, "mon 12:{minute.zero_pad(2)}")
      expect which_run(pumps) == ["p0"]
    }

    expect test_state(shown_bank(), 0) == tested_at("mon 12:11", 385)
  })
}

test "tests go oldest first, and asking again changes nothing" {
  with_server(() => {
    var pumps = set_up_three("0")
    skip_to("mon 12:00:10")
    _ = ask_for_test("p2")
    skip_to("mon 12:00:20")
    _ = ask_for_test("p1")
    skip_to("mon 12:00:30")
    again = ask_for_test("p2")
    expect again.status() == 200 and test_state(again, 2) == asked_at("mon 12:00:10")
    for minute in 1..=11 {
      run_until(edit pumps, "mon 12:{minute.zero_pad(2)}")
      expect which_run(pumps) == ["p2"] and role(pumps[1].client, stopped) == "standby"
    }

    run_until(edit pumps, "mon 12:30")
    expect test_state(shown_bank(), 2) == tested_at("mon 12:12", 400)
    expect test_state(shown_bank(), 1) == tested_at("mon 12:24", 400)
    expect which_run(pumps).is_empty()
  })
}

test "a test follows the exercise that has begun, and goes ahead of the next" {
  with_server(() => {
    var pumps = set_up_three("0", "mon 11:56")
    for name in ["p1", "p2"] { _ = change_pump(name, `{"exercise_after_hours":6}`) }

    run_until(edit pumps, "mon 12:00:30")
    _ = ask_for_test("p0")
    for minute in 1..=25 {
      run_until(edit pumps, "mon 12:{minute.zero_pad(2)}")
      expect shown_bank().text_at("exercising") == match minute {
        1..=7 => "p1"
        8..=19 => "p0"
        else => "p2"
      }
    }

    run_until(edit pumps, "mon 12:40")
    expect shown_bank().json_at("exercising") == "null"
    expect [0, 1, 2].map(at => test_state(shown_bank(), at))
      == [tested_at("mon 12:20", 400), untested, untested]
  })
}

test "a test outlasts a crash, and its pump stops when it's canceled" {
  with_server(() => {
    var pumps = set_up_three("0")
    skip_to("mon 12:00:30")
    _ = ask_for_test("p1")
    run_until(edit pumps, "mon 12:03:30")
    crash_and_restart()
    expect test_state(shown_bank(), 1) == asked_at("mon 12:00:30")

    run_until(edit pumps, "mon 12:05:30")
    reply = cancel_test("p1")
    expect reply.status() == 200 and reply.json_at("exercising") == "null"
    for field in ["test_requested_at", "last_test"] {
      expect reply.json_at("pumps.1.{field}") == "null"
    }

    skip_to("mon 12:06")
    expect which_run(pumps) == ["p1"] and role(pumps[1].client, pumps[1].report) == "resting"
    expect cancel_test("p1").status() == 404
  })
}

test "only an operator asks for a test or cancels one, and only of a pump that exists" {
  with_server(() => {
    controller = set_up_three("380")[1].client
    skip_to("mon 12:00:30")
    before = ask_for_test("p1")
    for caller in [maintainer(), controller] {
      expect ask_for_test("p2", by: caller).status() == 403
      expect cancel_test("p1", by: caller).status() == 403
    }

    for path in ["/banks/ro/pumps/p3/test", "/banks/uf/pumps/p1/test"] {
      expect operator().post(path, `{}`).status() == 404 and operator().delete(path).status() == 404
    }

    expect ask_for_test("p2", `{"minutes":5}`).status() == 400
    expect shown_bank().body == before.body
  })
}

test "a result stays through a later test that's canceled, and goes with its pump" {
  with_server(() => {
    var pumps = set_up_three("0")
    skip_to("mon 12:00:30")
    _ = ask_for_test("p2")
    run_until(edit pumps, "mon 12:30")
    done = tested_at("mon 12:12", 400)
    skip_to("mon 12:31")
    expect test_state(ask_for_test("p2"), 2) == Tests { ..done, requested_at: local("mon 12:31") }
    expect test_state(cancel_test("p2"), 2) == done

    expect request("p2").text_at("stage") == "released"
    skip_to("mon 12:32")
    expect ask_for_test("p2").json_at("exercising") == "null"
    expect remove_pump("p2").status() == 200
    expect test_state(add_pump("p2", 400), 2) == untested
  })
}

test "of tests that are asked for at once, all are kept and one begins" {
  with_server(() => {
    controllers = set_up("0", [100, 100, 100])
    named = simulate(only: [], () => {
      tasks.map_index(3, i => ask_for_test("p{i}").text_at("exercising"))
    })

    expect named.all(name => name == named[0])
    for at, controller in controllers {
      expect test_state(shown_bank(), at) != untested
      expect role(controller, stopped)
        == if controller.name == named[0] { "running" } else { "standby" }
    }
  })
}

test "a cancel that races the report which would complete the test either wins or gets 404" {
  with_server(() => {
    controller = set_up("100", [100])[0]
    _ = send(controller, at_capacity)
    _ = ask_for_test("p0")
    move_clock(10m)
    replies = simulate(only: [], () => {
      tasks.map_index(2, i => if i == 0 {
        cancel_test("p0")
      } else {
        send(controller, at_capacity)
      })
    })

    tests = test_state(shown_bank(), 0)
    expect tests.requested_at is none
      and replies[0].status() == if tests.last is none { 200 } else { 404 }
  })
}
