// Service requests with `minutes` or `not_before`, and how they fit a schedule.
import json
import tasks
import time
import server/scenarios { Reply }
import ../fixtures { local }
import ./api {
  bank_in, daily, forecast, moment_at, request, set_clock, set_schedule, shown_bank, shown_request,
  skip_to, stage_of, with_server,
}
import ./banks { run_until, set_up, set_up_monday }

with scenarios

const unequal = [400, 300, 250, 150]

fn stamp(when: Str) -> Text { time.format(local(when)) }

fn waits_until(when: Str) -> (Text, Text, Text) { ("waiting", json.quote(stamp(when)), "null") }

fn request_from(name: Str, minutes: Int, when: Str) -> Reply {
  request(name, json.object().put("minutes", minutes).put("not_before", stamp(when)).finish())
}

test "bad terms neither make a request nor change one" {
  with_server(() => {
    _ = set_up("100", [100, 100])
    before = request("p1", `{"minutes":43200}`)
    bad = [
      `{"minutes":0}`,
      `{"minutes":1.5}`,
      `{"minutes":43201}`,
      `{"not_before":"soon"}`,
      `{"hours":1}`,
      `{`,
    ]
    for name in ["p0", "p1"] {
      for terms in bad { expect request(name, terms).status() == 400 }
    }

    expect shown_request("p0").status() == 404
    expect shown_request("p1").body == before.body
    expect request("p1", `{}`).json_at("minutes") == "null"
  })
}

test "a job is released for the night, and stays released when it's overdue" {
  with_server(() => {
    var pumps = set_up_monday("350", unequal)
    expect set_schedule(daily(750, 350)).status() == 200
    run_until(edit pumps, "mon 12:00")
    expect request("p0", `{"minutes":480}`).json_at("due_back") == "null"
    run_until(edit pumps, "mon 21:59")
    expect stage_of("p0") == "waiting"
    run_until(edit pumps, "mon 22:30")
    released = shown_request("p0")
    due_back = moment_at(released, "due_back")
    expect released.text_at("stage") == "released"
    expect due_back == moment_at(released, "spare_at") + 8h

    for terms in [`{"minutes":600}`, `{}`] {
      refused = request("p0", terms)
      expect refused.status() == 409 and refused.text_at("error") == "already_released"
    }

    for terms in [`{"minutes":480}`, ""] { expect request("p0", terms).body == released.body }
    set_clock(due_back + 1s)
    expect shown_request("p0").json_at("overdue") == "true"
    run_until(edit pumps, "tue 07:00")
    expect stage_of("p0") == "released" and shown_bank().json_at("planned.shortfall") == "50.00"
    expect set_schedule(daily(900, 900)).text_at("pumps.0.service.stage") == "released"
  })
}

test "a short job waits for an older one that's handing over, and whose stretch needs its pump" {
  with_server(() => {
    var pumps = set_up_monday("350", [100, 100, 100, 100, 100])
    expect set_schedule(daily(300, 100)).status() == 200
    run_until(edit pumps, "mon 23:00")
    expect pumps.count(pump => pump.report.running) == 1
    first = pumps.filter(pump => pump.report.running)[0].client.name
    second = pumps.filter(pump => not pump.report.running)[each(0..4)].client.name
    expect request(first).text_at("stage") == "releasing"
    skip_to("mon 23:00:01")
    expect request(second, `{"minutes":60}`).text_at("stage") == "waiting"
    expect request(second).json_at("flow_lacking") == "null"

    for minute in 1..=15 { run_until(edit pumps, "mon 23:{minute.zero_pad(2)}") }
    expect stage_of(first) == "released" and stage_of(second) == "released"
    expect moment_at(request(first), "spare_at") <= moment_at(request(second), "spare_at")
  })
}

test "a job waits for its not_before, unless it's repeated without one" {
  with_server(() => {
    var pumps = set_up_monday("350", unequal)
    run_until(edit pumps, "mon 12:00")
    expect not pumps[3].report.running
    waiting = request("p3", `{"minutes":90,"not_before":"2027-03-01T13:00:00+08:00"}`)
    expect waiting.text_at("stage") == "waiting" and waiting.json_at("due_back") == "null"
    for field in ["spare_at", "not_before"] { expect waiting.text_at(field) == stamp("mon 13:00") }

    run_until(edit pumps, "mon 12:30")
    released = request("p3", `{"minutes":90}`)
    expect released.text_at("stage") == "released" and released.json_at("not_before") == "null"
    expect moment_at(released, "due_back").round_down(1s) == local("mon 14:00")
    expect released.text_at("requested_at") == waiting.text_at("requested_at")
  })
}

test "a job that would run into the morning lacks flow, and a shorter one is given the night" {
  with_server(() => {
    var pumps = set_up_monday("350", unequal)
    expect set_schedule(daily(750, 350)).status() == 200
    run_until(edit pumps, "mon 12:00")
    first = request("p0")
    expect forecast(first) == ("waiting", "null", "350.00")
    run_until(edit pumps, "mon 22:30")
    run_until(edit pumps, "mon 23:00")
    expect stage_of("p0") == "waiting"

    run_until(edit pumps, "tue 12:00")
    expect forecast(request("p0", `{"minutes":535}`)) == forecast(first)
    expect forecast(request("p0", `{"minutes":534}`)) == waits_until("tue 22:00")
    repeated = request("p0")
    expect repeated.int_at("minutes") == 534
    expect moment_at(repeated, "requested_at").round_down(1s) == local("mon 12:00")
  })
}

test "a job is given the first time that it fits, in a week whose weekend is quiet" {
  with_server(() => {
    weekdays = daily(750, 350).replace("750", `750,"days":["mon","tue","wed","thu","fri"]`)
    var pumps = set_up_monday("350", unequal)
    expect set_schedule(weekdays).status() == 200
    run_until(edit pumps, "mon 12:00")
    expect forecast(request("p0", `{"minutes":2880}`)) == waits_until("fri 22:00")
    expect forecast(request_from("p0", 480, "wed 03:00")) == waits_until("wed 22:00")

    // From 03:00, the stretch of any job of over 234 minutes takes in 07:00.
    expect forecast(request_from("p0", 474, "wed 03:00")) == waits_until("wed 22:00")
    expect forecast(request_from("p0", 474, "tue 23:00")) == waits_until("tue 23:00")
    expect forecast(request_from("p0", 235, "wed 03:00")) == waits_until("wed 22:00")
    expect forecast(request_from("p0", 234, "wed 03:00")) == waits_until("wed 03:00")

    expect forecast(request_from("p0", 480, "sat 09:00")) == waits_until("sat 09:00")
    for when in ["mon 22:30", "wed 03:30", "fri 22:30", "sat 08:59"] {
      run_until(edit pumps, when)
      expect stage_of("p0") == "waiting"
    }

    run_until(edit pumps, "sat 09:30")
    expect stage_of("p0") == "released"
  })
}

test "a release that races a new schedule is judged by whichever demand it finds" {
  with_server(() => {
    skip_to("mon 23:00")
    _ = set_up("100", [100, 100, 100])
    replies = simulate(only: [], () => {
      tasks.map_index(3, i => if i == 0 { set_schedule(daily(200, 100)) } else { request("p{i}") })
    })

    released_first = bank_in(replies[0]).pumps.map(pump => pump.hold is some(:released))
    expect bank_in(shown_bank()).pumps.map(pump => pump.hold is some(:released)) == released_first
    expect released_first.count(is_released => is_released) <= 1
  })
}
