// These tests run the real server on a simulated network, disk and clock.
import json
import random
import tasks
import time
import server/access_test { Customer }
import server/request_search
import server/scenarios { Reply, TestClient, move_clock, wait }
import ./fixtures { local, running, stopped, stopped_after_run }
import ./pump { Report, TestResult }
import ./scenes/api {
  add_pump, ask_for_test, bank_in, cancel, cancel_test, change_pump, confirm, crash_and_restart,
  daily, finish, forecast, maintainer, moment_at, new_controller, operator, remove_pump,
  remove_schedule, request, role, send, set_clock, set_demand, set_schedule, shown_bank,
  shown_request, skip_to, stage_of, with_server,
}
import ./scenes/banks { at_capacity, run_until, set_up, set_up_monday, set_up_three, which_run }
import ./units { Amount, Flow }

with scenarios

test "a maintainer gets a running pump once it has handed over, and returns it overhauled" {
  with_server(() => {
    controllers = set_up("100", [100, 100, 100])
    expect role(controllers[0], running) == "running"
    expect request("p0", by: controllers[0]).status() == 403
    expect request("p0").text_at("stage") == "releasing"
    expect finish("p0").contains("not_released")
    expect role(controllers[1], running) == "running"
    expect role(controllers[0], running) == "resting"
    crash_and_restart()
    expect role(controllers[0], stopped_after_run) == "resting"
    expect stage_of("p0") == "releasing"
    wait(2m)
    expect send(controllers[0], stopped_after_run).text_at("hold") == "released"

    crash_and_restart()
    expect stage_of("p0") == "released"
    expect cancel("p0").contains("already_released")
    expect set_demand("150").json_at("can_lose_largest") == "false"
    returned = finish("p0", `{"next_overhaul_at_hours":9100}`)
    expect returned.json_at("pumps.0.overhaul.hours_left") == "9000.00"
    expect shown_request("p0").status() == 404
  })
}

test "a request that reuses an idempotency key isn't told of a release that has ended" {
  with_server(() => {
    _ = set_up("0", [100])
    caller = maintainer().with_header("idempotency-key", "same")
    expect request("p0", by: caller).text_at("stage") == "released"
    _ = finish("p0")
    _ = set_demand("100")
    expect request("p0", by: caller).text_at("stage") == "waiting"
  })
}

test "a waiting request says what it lacks, and is met when the demand falls" {
  with_server(() => {
    _ = set_up("130", [100, 100, 100])
    for name in ["p1", "p2"] { expect request(name).json_at("flow_lacking") == "30.00" }

    expect cancel("p1").json_at("pumps.1.service") == "null"
    expect set_demand("100").text_at("pumps.2.service.stage") == "released"
  })
}

test "when all the pumps are requested at once, only the one that can be spared is released" {
  with_server(() => {
    _ = set_up("100", [100, 100, 100])
    stages = simulate(only: [], () => tasks.map_index(3, i => request("p{i}").text_at("stage")))

    expect stages.sorted() == ["released", "waiting", "waiting"]
  })
}

test "a worn pump is no better a reserve for a change to its other settings" {
  with_server(() => {
    controller = set_up("100", [100, 100, 100])[0]
    for _ in 0..3 {
      _ = send(controller, Report { ..running, flow: 80.25 })
      wait(1m)
    }

    for name in ["p1", "p2"] { _ = send(new_controller(name), stopped) }
    _ = change_pump("p0", `{"rest_seconds":60}`)
    expect request("p2").json_at("flow_lacking") == "19.75"
  })
}

test "a pump that fell silent while running is released only on a person's word" {
  with_server(() => {
    var pumps = set_up_monday("300", [100, 100, 100])
    expect role(pumps[0].client, at_capacity) == "running"
    _ = set_demand("100")
    _ = request("p0")
    run_until(edit pumps[1..], "mon 05:05:01")
    expect stage_of("p0") == "releasing"
    expect shown_request("p0").json_at("needs_confirmation") == "true"

    reply = confirm("p0")
    expect reply.status() == 200 and reply.text_at("stage") == "released"
    expect reply.json_at("needs_confirmation") == "false"
  })
}

test "a confirmation waives no reserve, and lasts through a crash until the pump reports" {
  with_server(() => {
    var pumps = set_up_monday("300", [100, 100, 100])
    run_until(edit pumps, "mon 05:02")
    _ = set_demand("150")
    expect confirm("p0").status() == 404
    _ = request("p0")
    early = confirm("p0")
    expect early.status() == 409 and early.text_at("error") == "nothing_to_confirm"

    run_until(edit pumps[1..], "mon 05:07:01")
    reply = confirm("p0")
    expect reply.status() == 200 and reply.text_at("stage") == "waiting"
    expect reply.json_at("flow_lacking") == "50.00"
    expect reply.json_at("needs_confirmation") == "false"
    crash_and_restart()
    expect shown_request("p0").body == reply.body

    _ = send(pumps[0].client, at_capacity)
    run_until(edit pumps[1..], "mon 05:12:02")
    expect shown_request("p0").json_at("needs_confirmation") == "true"
  })
}

test "a confirmation ends with its request, and its answer isn't replayed" {
  with_server(() => {
    expect role(set_up("100", [100])[0], running) == "running"
    wait(5m)
    caller = maintainer().with_header("idempotency-key", "same")
    for is_spare in [true, false, true] {
      _ = set_demand(if is_spare { "0" } else { "100" })
      expect request("p0").json_at("needs_confirmation") == "true"
      expect confirm("p0", by: caller).text_at("stage")
        == if is_spare { "released" } else { "waiting" }
      ended = if is_spare { finish("p0") } else { cancel("p0") }
      expect ended.status() == 200
    }
  })
}

test "a pump that was told to run isn't released on a report from before its time to obey ended" {
  with_server(() => {
    controller = set_up_monday("100", [100])[0].client
    expect role(controller, stopped) == "running"
    _ = set_demand("0")
    _ = request("p0")
    wait(1m)
    _ = send(controller, stopped)
    wait(1m)
    expect request("p0").text_at("stage") == "releasing"
    expect send(controller, stopped).text_at("hold") == "released"
  })
}

test "a worn pump that's returned counts for its old flow, until exercise shows a better one" {
  is_mended = each(true, false)
  with_server(() => {
    var pumps = set_up_monday("400", [100, 100, 100, 100])
    pumps[0].output = 60
    run_until(edit pumps, "mon 05:04")
    _ = set_demand("180")
    for name in ["p0", "p1"] { _ = request(name) }
    run_until(edit pumps, "mon 05:19")
    expect shown_request("p1").json_at("flow_lacking") == "80.00"

    returned = finish("p0")
    expect returned.json_at("pumps.0.expected_flow") == "60.00"
    expect returned.text_at("exercising") == "p0"
    expect returned.text_at("pumps.1.service.stage") == "waiting"
    expect returned.json_at("pumps.1.service.flow_lacking") == "20.00"

    if is_mended { pumps[0].output = 100 }
    run_until(edit pumps, "mon 05:20")
    expect pumps[0].report.running
    run_until(edit pumps, "mon 05:22")
    expect shown_bank().json_at("pumps.0.expected_flow") == "60.00"
    expect stage_of("p1") == "waiting"
    run_until(edit pumps, "mon 05:23")
    shown = shown_bank()
    expect (shown.json_at("pumps.0.expected_flow"), shown.json_at("pumps.1.service.flow_lacking"))
      == if is_mended { ("100.00", "null") } else { ("60.00", "20.00") }
  })
}

// What the callers know of a pump, from what they've sent and been answered.
data Seen {
  report: Report = stopped,
  sent_at: Moment,
  turned_at: Moment,
  starts: List<Moment> = [],
  told_to_run_at: Moment = Moment.epoch(),
  is_requested: Bool = false,
  is_confirmed: Bool = false,
  is_released: Bool = false,
}

fn Seen.is_known_stopped(self) -> Bool {
  @is_confirmed or (not @report.running and @sent_at - @told_to_run_at >= 2m)
}

fn Seen.needs_confirmation(self) -> Bool {
  @is_requested and not @is_released and Clock.now() - @sent_at >= 5m and not @is_known_stopped()
}

fn Seen.send_report(edit self, controller: TestClient, is_running: Bool, flow: Flow) {
  now = Clock.now()
  if is_running and not @report.running { @starts.push(now) }
  if is_running or @report.running { @turned_at = now }
  @report = Report { ..stopped, running: is_running, starts: stopped.starts + @starts.size, flow }
  @sent_at = now
  @is_confirmed = false
  told = role(controller, @report)
  if told == "running" { @told_to_run_at = now }
  if told == "resting" { return }

  expect not @is_released
  expect is_running or (now - @turned_at >= 2m and @starts.count(start => now - start < 1h) < 3)
}

// Checks the bank that's shown against what was sent, and notes which pumps are released.
fn check_shown(edit pumps: [Seen], demand: Flow) {
  shown = bank_in(shown_bank())
  var planned: Amount = 0, measured: Amount = 0
  for at, view in shown.pumps {
    edit pump = pumps[at]
    gives_flow = pump.report.running and Clock.now() - pump.sent_at < 5m
    if gives_flow { measured += pump.report.flow }
    if view.role is :running { planned += view.expected_flow }
    expect view.report == pump.report and (view.service is not none) == pump.is_requested
    expect (view.service?.needs_confirmation == true) == pump.needs_confirmation()

    is_released = view.service?.stage is some(:released)
    if is_released != pump.is_released {
      rest = shown.pumps.map(other => if other.hold is none { other.expected_flow } else { 0 })
      expect is_released and not gives_flow and Clock.now() - pump.told_to_run_at >= 2m
      expect pump.is_known_stopped()
      expect rest.sorted()[..rest.size - 1].sum(flow => flow) >= demand
    }

    pump.is_released = is_released
  }

  expect shown.demand == demand
  expect shown.planned.shortfall == demand - min(planned, demand)
  expect shown.measured.shortfall == demand - min(measured, demand)
}

test "the routes save and show just what they were sent" (seed: u64) {
  with_server(() => {
    var rng = random.new(seed), demand: Flow = 100
    var pumps = List.filled(4, Seen { sent_at: Clock.now(), turned_at: Clock.now() })
    controllers = set_up("{demand}", [100, 150, 200, 200])
    for _ in 0..40 {
      at = rng.below(pumps.size)
      edit pump = pumps[at]
      name = "p{at}"
      flow: Flow = Amount.units(rng.below(30_000))
      match rng.below(13) {
        0 => {
          demand = flow
          expect set_demand("{demand}").status() == 200
        }
        1 => {
          expect request(name).status() == 200
          pump.is_requested = true
        }
        2 => {
          status = if pump.is_released { 409 } else if pump.is_requested { 200 } else { 404 }
          expect cancel(name).status() == status
          pump.is_requested = pump.is_released
          if status == 200 { pump.is_confirmed = false }
        }
        3 => {
          status = finish(name).status()
          expect status == if pump.is_released { 200 } else { 409 }
          if pump.is_released {
            pump = Seen { ..pump, is_requested: false, is_confirmed: false, is_released: false }
          }
        }
        4 => crash_and_restart()
        5 | 6 => wait(70s)  // No multiple of this is near the end of a rest, or of a report's life.
        7 => {
          refusal = if pump.is_requested { 409 } else { 404 }
          status = if pump.needs_confirmation() { 200 } else { refusal }
          expect confirm(name).status() == status
          if status == 200 { pump.is_confirmed = true }
        }
        else => pump.send_report(controllers[at], rng.below(3) == 0, flow)
      }

      check_shown(edit pumps, demand)
    }
  })
}

fn stamp(when: Str) -> Text { time.format(local(when)) }

fn demand_at(when: Str) -> Text {
  skip_to(when)
  shown_bank().json_at("demand")
}

test "the demand follows a schedule, and one that's set by hand lasts until the next step" {
  with_server(() => {
    skip_to("mon 12:00")
    expect set_schedule(daily(750, 350)).status() == 404
    _ = set_demand("100")
    reply = set_schedule(daily(750, 350))
    expect reply.status() == 200 and reply.json_at("demand") == "750.00"
    expect reply.text_at("next_step.at") == "2027-03-01T14:00:00.000Z"
    expect reply.json_at("next_step.demand") == "350.00"
    expect reply.int_at("schedule.lead_minutes") == 5
    expect reply.json_at("schedule.steps.0")
      == `{"at":"07:00","demand":750.00,"days":["mon","tue","wed","thu","fri","sat","sun"]}`
    expect demand_at("mon 21:59:59") == "750.00" and demand_at("mon 22:00:00") == "350.00"

    skip_to("mon 23:00")
    _ = set_demand("500")
    crash_and_restart()
    expect shown_bank().json_at("demand") == "500.00" and demand_at("tue 06:59") == "500.00"
    expect demand_at("tue 07:00") == "750.00" and demand_at("tue 22:00") == "350.00"

    skip_to("tue 23:00")
    removed = remove_schedule()
    expect removed.status() == 200 and removed.json_at("demand") == "350.00"
    expect demand_at("wed 12:00") == "350.00"
    for field in ["schedule", "next_step"] { expect shown_bank().json_at(field) == "null" }
    expect remove_schedule().status() == 404
  })
}

test "a demand that's set by hand outlasts the schedule's removal, but not its replacement" {
  with_server(() => {
    skip_to("mon 22:00")
    _ = set_demand("100")
    _ = set_schedule(daily(750, 350))
    expect set_demand("500").json_at("demand") == "500.00"
    expect set_schedule(daily(750, 350)).json_at("demand") == "350.00"
    _ = set_demand("500")
    expect remove_schedule().json_at("demand") == "500.00"
  })
}

fn hundred_at(times: [Text]) -> Text {
  `{"steps":[` + times.map(at => `{"demand":100,"at":"` + at + `"}`).join(",") + "]}"
}

test "a bad schedule, or a maintainer's, changes nothing" {
  with_server(() => {
    skip_to("mon 12:00")
    _ = set_demand("0")
    times = List.filled_by(49, minute => "07:{minute.zero_pad(2)}")
    expect set_schedule(hundred_at(times[..48])).status() == 200
    good = set_schedule(
      `{"steps":[{"at":"09:00","demand":200,"days":["tue"]},`
        + `{"at":"18:00","demand":100,"days":["fri"]}]}`
    )
    expect good.json_at("demand") == "100.00"

    bad: List<Text> = [
      hundred_at([]),
      hundred_at(times),
      hundred_at(["24:00"]),
      `{"steps":[{"at":"07:00","demand":1,"days":[]}]}`,
      `{"steps":[{"at":"07:00","demand":1,"days":["mon","mon"]}]}`,
      `{"steps":[{"at":"07:00","demand":99.999}]}`,
      `{"steps":[{"at":"07:00","demand":1}],"lead_minutes":61}`,
      `{"steps":[{"at":"07:00","demand":1},{"at":"07:00","demand":2,"days":["sat"]}]}`,
    ]
    for body in bad { expect set_schedule(body).status() == 400 }
    expect set_schedule(daily(750, 350), by: maintainer()).status() == 403
    expect remove_schedule(by: maintainer()).status() == 403
    expect shown_bank().body == good.body
  })
}

test "pumps start ahead of a step, and the shortfall goes by the present demand" {
  with_server(() => {
    var pumps = set_up_monday("350", [100, 100])
    expect set_schedule(daily(250, 100)).status() == 200
    run_until(edit pumps, "mon 06:54")
    expect pumps.map(pump => role(pump.client, pump.report)).sorted() == ["running", "standby"]
    run_until(edit pumps, "mon 06:55")
    expect pumps.all(pump => pump.report.running) and shown_bank().json_at("demand") == "100.00"
    run_until(edit pumps, "mon 06:59")
    expect shown_bank().json_at("planned.shortfall") == "0.00"
    expect shown_bank().json_at("can_lose_largest") == "true"
    skip_to("mon 07:00")
    expect shown_bank().json_at("planned.shortfall") == "50.00"
    expect shown_bank().json_at("measured.shortfall") == "50.00"
    expect shown_bank().json_at("can_lose_largest") == "false"
  })
}

const unequal = [400, 300, 250, 150]

test "bad terms neither make a request nor change one" {
  with_server(() => {
    _ = set_up("100", [100, 100])
    before = request("p1", `{"minutes":43200}`)
    bad = [
      `{"minutes":0}`,
      `{"minutes":1.5}`,
      `{"minutes":43201}`,
      `{"not_before":"soon"}`,
      `{"hours":1}`,
      `{`,
    ]
    for name in ["p0", "p1"] {
      for terms in bad { expect request(name, terms).status() == 400 }
    }

    expect shown_request("p0").status() == 404
    expect shown_request("p1").body == before.body
    expect request("p1", `{}`).json_at("minutes") == "null"
  })
}

test "a job is released for the night, and stays released when it's overdue" {
  with_server(() => {
    var pumps = set_up_monday("350", unequal)
    expect set_schedule(daily(750, 350)).status() == 200
    run_until(edit pumps, "mon 12:00")
    expect request("p0", `{"minutes":480}`).json_at("due_back") == "null"
    run_until(edit pumps, "mon 21:59")
    expect stage_of("p0") == "waiting"
    run_until(edit pumps, "mon 22:30")
    released = shown_request("p0")
    due_back = moment_at(released, "due_back")
    expect released.text_at("stage") == "released"
    expect due_back == moment_at(released, "spare_at") + 8h

    for terms in [`{"minutes":600}`, `{}`] {
      refused = request("p0", terms)
      expect refused.status() == 409 and refused.text_at("error") == "already_released"
    }

    for terms in [`{"minutes":480}`, ""] { expect request("p0", terms).body == released.body }
    set_clock(due_back + 1s)
    expect shown_request("p0").json_at("overdue") == "true"
    run_until(edit pumps, "tue 07:00")
    expect stage_of("p0") == "released" and shown_bank().json_at("planned.shortfall") == "50.00"
    expect set_schedule(daily(900, 900)).text_at("pumps.0.service.stage") == "released"
  })
}

test "a short job waits for an older one that's handing over, and whose stretch needs its pump" {
  with_server(() => {
    var pumps = set_up_monday("350", [100, 100, 100, 100, 100])
    expect set_schedule(daily(300, 100)).status() == 200
    run_until(edit pumps, "mon 23:00")
    expect pumps.count(pump => pump.report.running) == 1
    first = pumps.filter(pump => pump.report.running)[0].client.name
    second = pumps.filter(pump => not pump.report.running)[each(0..4)].client.name
    expect request(first).text_at("stage") == "releasing"
    skip_to("mon 23:00:01")
    expect request(second, `{"minutes":60}`).text_at("stage") == "waiting"
    expect request(second).json_at("flow_lacking") == "null"

    for minute in 1..=15 { run_until(edit pumps, "mon 23:{minute.zero_pad(2)}") }
    expect stage_of(first) == "released" and stage_of(second) == "released"
    expect moment_at(request(first), "spare_at") <= moment_at(request(second), "spare_at")
  })
}

test "a job waits for its not_before, unless it's repeated without one" {
  with_server(() => {
    var pumps = set_up_monday("350", unequal)
    run_until(edit pumps, "mon 12:00")
    expect not pumps[3].report.running
    waiting = request("p3", `{"minutes":90,"not_before":"2027-03-01T13:00:00+08:00"}`)
    expect waiting.text_at("stage") == "waiting" and waiting.json_at("due_back") == "null"
    for field in ["spare_at", "not_before"] { expect waiting.text_at(field) == stamp("mon 13:00") }

    run_until(edit pumps, "mon 12:30")
    released = request("p3", `{"minutes":90}`)
    expect released.text_at("stage") == "released" and released.json_at("not_before") == "null"
    expect moment_at(released, "due_back").round_down(1s) == local("mon 14:00")
    expect released.text_at("requested_at") == waiting.text_at("requested_at")
  })
}

fn waits_until(when: Str) -> (Text, Text, Text) { ("waiting", json.quote(stamp(when)), "null") }

test "a job that would run into the morning lacks flow, and a shorter one is given the night" {
  with_server(() => {
    var pumps = set_up_monday("350", unequal)
    expect set_schedule(daily(750, 350)).status() == 200
    run_until(edit pumps, "mon 12:00")
    first = request("p0")
    expect forecast(first) == ("waiting", "null", "350.00")
    run_until(edit pumps, "mon 22:30")
    run_until(edit pumps, "mon 23:00")
    expect stage_of("p0") == "waiting"

    run_until(edit pumps, "tue 12:00")
    expect forecast(request("p0", `{"minutes":535}`)) == forecast(first)
    expect forecast(request("p0", `{"minutes":534}`)) == waits_until("tue 22:00")
    repeated = request("p0")
    expect repeated.int_at("minutes") == 534
    expect moment_at(repeated, "requested_at").round_down(1s) == local("mon 12:00")
  })
}

fn request_from(name: Str, minutes: Int, when: Str) -> Reply {
  request(name, json.object().put("minutes", minutes).put("not_before", stamp(when)).finish())
}

test "a job is given the first time that it fits, in a week whose weekend is quiet" {
  with_server(() => {
    weekdays = daily(750, 350).replace("750", `750,"days":["mon","tue","wed","thu","fri"]`)
    var pumps = set_up_monday("350", unequal)
    expect set_schedule(weekdays).status() == 200
    run_until(edit pumps, "mon 12:00")
    expect forecast(request("p0", `{"minutes":2880}`)) == waits_until("fri 22:00")
    expect forecast(request_from("p0", 480, "wed 03:00")) == waits_until("wed 22:00")

    // From 03:00, the stretch of any job of over 234 minutes takes in 07:00.
    expect forecast(request_from("p0", 474, "wed 03:00")) == waits_until("wed 22:00")
    expect forecast(request_from("p0", 474, "tue 23:00")) == waits_until("tue 23:00")
    expect forecast(request_from("p0", 235, "wed 03:00")) == waits_until("wed 22:00")
    expect forecast(request_from("p0", 234, "wed 03:00")) == waits_until("wed 03:00")

    expect forecast(request_from("p0", 480, "sat 09:00")) == waits_until("sat 09:00")
    for when in ["mon 22:30", "wed 03:30", "fri 22:30", "sat 08:59"] {
      run_until(edit pumps, when)
      expect stage_of("p0") == "waiting"
    }

    run_until(edit pumps, "sat 09:30")
    expect stage_of("p0") == "released"
  })
}

test "a release that races a new schedule is judged by whichever demand it finds" {
  with_server(() => {
    skip_to("mon 23:00")
    _ = set_up("100", [100, 100, 100])
    replies = simulate(only: [], () => {
      tasks.map_index(3, i => if i == 0 { set_schedule(daily(200, 100)) } else { request("p{i}") })
    })

    released_first = bank_in(replies[0]).pumps.map(pump => pump.hold is some(:released))
    expect bank_in(shown_bank()).pumps.map(pump => pump.hold is some(:released)) == released_first
    expect released_first.count(is_released => is_released) <= 1
  })
}

// What a pump shows of its tests, with the times to the second.
data Tests { requested_at: Moment? = none, last: TestResult? = none }

fn test_state(bank: Reply, at: Size) -> Tests {
  shown = bank_in(bank).pumps[at]
  Tests {
    requested_at: shown.test_requested_at.map(asked => asked.round_down(1s)),
    last: shown.last_test.map(last => TestResult { ..last, at: last.at.round_down(1s) }),
  }
}

const untested = Tests {}

fn asked_at(when: Str) -> Tests { Tests { requested_at: local(when) } }

fn tested_at(when: Str, flow: Flow) -> Tests {
  Tests { last: TestResult { at: local(when), flow } }
}

test "a standby is started for its test, which is done 10 minutes into its run" {
  with_server(() => {
    var pumps = set_up_three("380")
    expect which_run(pumps) == ["p0"]
    skip_to("mon 12:00:30")
    reply = ask_for_test("p1")
    expect reply.status() == 200 and reply.text_at("exercising") == "p1"
    expect test_state(reply, 1) == asked_at("mon 12:00:30")
    run_until(edit pumps, "mon 12:01")
    expect which_run(pumps) == ["p0", "p1"]
    run_until(edit pumps, "mon 12:11")
    expect test_state(shown_bank(), 1) == asked_at("mon 12:00:30")
    run_until(edit pumps, "mon 12:12")
    expect test_state(shown_bank(), 1) == tested_at("mon 12:12", 400)
    expect shown_bank().json_at("pumps.1.last_test")
      == json.object()
        .put("at", shown_bank().text_at("pumps.1.reported_at"))
        .raw("flow", "400.00")
        .finish()
    expect shown_bank().json_at("exercising") == "null"
  })
}

test "a test clears a pump whose meter read zero, and so frees another for service" {
  with_server(() => {
    var pumps = set_up_three("800", "mon 08:00")
    pumps[1].output = 0
    pumps[1].report.flow = 0
    run_until(edit pumps, "mon 08:04")
    _ = set_demand("380")
    for when in ["mon 08:30", "mon 12:00"] { run_until(edit pumps, when) }
    expect which_run(pumps) == ["p0"] and shown_bank().json_at("pumps.1.expected_flow") == "0.00"
    expect forecast(request("p2")) == ("waiting", "null", "380.00")

    pumps[1].output = 400
    skip_to("mon 12:00:30")
    _ = ask_for_test("p1")
    run_until(edit pumps, "mon 12:30")
    expect shown_bank().json_at("pumps.1.expected_flow") == "400.00"
    expect stage_of("p2") == "released"
  })
}

test "a pump that's running is tested where it stands, 10 minutes after the asking" {
  with_server(() => {
    var pumps = set_up_three("380", "mon 11:00")
    pumps[0].output = 385
    run_until(edit pumps, "mon 12:00:30")
    _ = ask_for_test("p0")
    for minute in 1..=11 {
      expect test_state(shown_bank(), 0) == asked_at("mon 12:00:30")
      run_until(edit pumps, "mon 12:{minute.zero_pad(2)}")
      expect which_run(pumps) == ["p0"]
    }

    expect test_state(shown_bank(), 0) == tested_at("mon 12:11", 385)
  })
}

test "tests go oldest first, and asking again changes nothing" {
  with_server(() => {
    var pumps = set_up_three("0")
    skip_to("mon 12:00:10")
    _ = ask_for_test("p2")
    skip_to("mon 12:00:20")
    _ = ask_for_test("p1")
    skip_to("mon 12:00:30")
    again = ask_for_test("p2")
    expect again.status() == 200 and test_state(again, 2) == asked_at("mon 12:00:10")
    for minute in 1..=11 {
      run_until(edit pumps, "mon 12:{minute.zero_pad(2)}")
      expect which_run(pumps) == ["p2"] and role(pumps[1].client, stopped) == "standby"
    }

    run_until(edit pumps, "mon 12:30")
    expect test_state(shown_bank(), 2) == tested_at("mon 12:12", 400)
    expect test_state(shown_bank(), 1) == tested_at("mon 12:24", 400)
    expect which_run(pumps).is_empty()
  })
}

test "a test follows the exercise that has begun, and goes ahead of the next" {
  with_server(() => {
    var pumps = set_up_three("0", "mon 11:56")
    for name in ["p1", "p2"] { _ = change_pump(name, `{"exercise_after_hours":6}`) }

    run_until(edit pumps, "mon 12:00:30")
    _ = ask_for_test("p0")
    for minute in 1..=25 {
      run_until(edit pumps, "mon 12:{minute.zero_pad(2)}")
      expect shown_bank().text_at("exercising") == match minute {
        1..=7 => "p1"
        8..=19 => "p0"
        else => "p2"
      }
    }

    run_until(edit pumps, "mon 12:40")
    expect shown_bank().json_at("exercising") == "null"
    expect [0, 1, 2].map(at => test_state(shown_bank(), at))
      == [tested_at("mon 12:20", 400), untested, untested]
  })
}

test "a test outlasts a crash, and its pump stops when it's canceled" {
  with_server(() => {
    var pumps = set_up_three("0")
    skip_to("mon 12:00:30")
    _ = ask_for_test("p1")
    run_until(edit pumps, "mon 12:03:30")
    crash_and_restart()
    expect test_state(shown_bank(), 1) == asked_at("mon 12:00:30")

    run_until(edit pumps, "mon 12:05:30")
    reply = cancel_test("p1")
    expect reply.status() == 200 and reply.json_at("exercising") == "null"
    for field in ["test_requested_at", "last_test"] {
      expect reply.json_at("pumps.1.{field}") == "null"
    }

    skip_to("mon 12:06")
    expect which_run(pumps) == ["p1"] and role(pumps[1].client, pumps[1].report) == "resting"
    expect cancel_test("p1").status() == 404
  })
}

test "only an operator asks for a test or cancels one, and only of a pump that exists" {
  with_server(() => {
    controller = set_up_three("380")[1].client
    skip_to("mon 12:00:30")
    before = ask_for_test("p1")
    for caller in [maintainer(), controller] {
      expect ask_for_test("p2", by: caller).status() == 403
      expect cancel_test("p1", by: caller).status() == 403
    }

    for path in ["/banks/ro/pumps/p3/test", "/banks/uf/pumps/p1/test"] {
      expect operator().post(path, `{}`).status() == 404 and operator().delete(path).status() == 404
    }

    expect ask_for_test("p2", `{"minutes":5}`).status() == 400
    expect shown_bank().body == before.body
  })
}

test "a result stays through a later test that's canceled, and goes with its pump" {
  with_server(() => {
    var pumps = set_up_three("0")
    skip_to("mon 12:00:30")
    _ = ask_for_test("p2")
    run_until(edit pumps, "mon 12:30")
    done = tested_at("mon 12:12", 400)
    skip_to("mon 12:31")
    expect test_state(ask_for_test("p2"), 2) == Tests { ..done, requested_at: local("mon 12:31") }
    expect test_state(cancel_test("p2"), 2) == done

    expect request("p2").text_at("stage") == "released"
    skip_to("mon 12:32")
    expect ask_for_test("p2").json_at("exercising") == "null"
    expect remove_pump("p2").status() == 200
    expect test_state(add_pump("p2", 400), 2) == untested
  })
}

test "of tests that are asked for at once, all are kept and one begins" {
  with_server(() => {
    controllers = set_up("0", [100, 100, 100])
    named = simulate(only: [], () => {
      tasks.map_index(3, i => ask_for_test("p{i}").text_at("exercising"))
    })

    expect named.all(name => name == named[0])
    for at, controller in controllers {
      expect test_state(shown_bank(), at) != untested
      expect role(controller, stopped)
        == if controller.name == named[0] { "running" } else { "standby" }
    }
  })
}

test "a cancel that races the report which would complete the test either wins or gets 404" {
  with_server(() => {
    controller = set_up("100", [100])[0]
    _ = send(controller, at_capacity)
    _ = ask_for_test("p0")
    move_clock(10m)
    replies = simulate(only: [], () => {
      tasks.map_index(2, i => if i == 0 {
        cancel_test("p0")
      } else {
        send(controller, at_capacity)
      })
    })

    tests = test_state(shown_bank(), 0)
    expect tests.requested_at is none
      and replies[0].status() == if tests.last is none { 200 } else { 404 }
  })
}

test "a fault counts against a pump after a crash too" {
  with_server(() => {
    var pumps = set_up_three("380")
    _ = send(pumps[1].client, Report { ..stopped, fault: "tripped" })
    crash_and_restart()
    _ = change_pump("p1", `{"exercise_after_hours":1}`)
    run_until(edit pumps, "mon 12:05")
    expect which_run(pumps) == ["p0"]
    skip_to("mon 12:05:30")
    _ = ask_for_test("p1")
    run_until(edit pumps, "mon 12:16")
    expect which_run(pumps) == ["p0", "p1"]
  })
}

test "a pump is still spared after the one that fell due is returned, and after a crash" {
  with_server(() => {
    var pumps = set_up_three("380")
    for (name, hours) in [("p0", 100), ("p1", 140)] {
      settings = json.object().put("overhaul_at_hours", hours).finish()
      _ = change_pump(name, settings)
    }

    _ = request("p0")
    run_until(edit pumps, "mon 12:10")
    overhauled = `{"next_overhaul_at_hours":8100}`
    expect finish("p0", overhauled).status() == 200
    crash_and_restart()
    _ = set_demand("700")
    run_until(edit pumps, "mon 12:30")
    expect which_run(pumps) == ["p0", "p2"]
  })
}

fn set_up_search(name: Str) -> Customer {
  _ = set_demand("0")
  _ = set_schedule(daily(750, 350))
  _ = remove_schedule()
  _ = set_schedule(`{"steps":[{"at":"07:00","demand":0}]}`)
  silent = "{name}-silent"
  _ = add_pump(silent, 100)
  _ = send(new_controller(silent), running)
  _ = request(silent)
  wait(5m)
  _ = confirm(silent)
  _ = cancel(silent)
  _ = request(silent)

  _ = add_pump(name, 100)
  controller = new_controller(name)
  _ = send(controller, stopped)
  _ = ask_for_test(name)
  _ = cancel_test(name)
  _ = ask_for_test(name)
  _ = request(name, `{"minutes":60}`)
  Customer { people: [operator(), maintainer(), controller] }
}

test "no sequence of requests breaks a rule or causes a panic" (seed: request_search.Seed) {
  set_time_limit(120s)
  request_search.run(with_server, seed, set_up_search)
}
