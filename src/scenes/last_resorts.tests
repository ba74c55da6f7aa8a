// Pumps that are run only if the others aren't enough.
import json
import server/scenarios
import ../fixtures { stopped }
import ../pump { Report }
import ./api {
  ask_for_test, change_pump, crash_and_restart, finish, request, send, set_demand, skip_to,
  with_server,
}
import ./banks { run_until, set_up_three, which_run }

with scenarios

test "a fault counts against a pump after a crash too" {
  with_server(() => {
    var pumps = set_up_three("380")
    _ = send(pumps[1].client, Report { ..stopped, fault: "tripped" })
    crash_and_restart()
    _ = change_pump("p1", `{"exercise_after_hours":1}`)
    run_until(edit pumps, "mon 12:05")
    expect which_run(pumps) == ["p0"]
    skip_to("mon 12:05:30")
    _ = ask_for_test("p1")
    run_until(edit pumps, "mon 12:16")
    expect which_run(pumps) == ["p0", "p1"]
  })
}

test "a pump still sits out after the one that fell due is returned, and after a crash" {
  with_server(() => {
    var pumps = set_up_three("380")
    for (name, hours) in [("p0", 100), ("p1", 140)] {
      settings = json.object().put("overhaul_at_hours", hours).finish()
      _ = change_pump(name, settings)
    }

    _ = request("p0")
    run_until(edit pumps, "mon 12:10")
    overhauled = `{"next_overhaul_at_hours":8100}`
    expect finish("p0", overhauled).status() == 200
    crash_and_restart()
    _ = set_demand("700")
    run_until(edit pumps, "mon 12:30")
    expect which_run(pumps) == ["p0", "p2"]
  })
}
