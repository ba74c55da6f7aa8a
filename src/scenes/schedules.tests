// Setting a weekly schedule, and following it.
import server/scenarios
import ./api {
  crash_and_restart, daily, maintainer, remove_schedule, role, set_demand, set_schedule, shown_bank,
  skip_to, with_server,
}
import ./banks { run_until, set_up_monday }

with scenarios

fn demand_at(when: Str) -> Text {
  skip_to(when)
  shown_bank().json_at("demand")
}

test "the demand follows a schedule, and one that's set by hand lasts until the next step" {
  with_server(() => {
    skip_to("mon 12:00")
    expect set_schedule(daily(750, 350)).status() == 404
    _ = set_demand("100")
    reply = set_schedule(daily(750, 350))
    expect reply.status() == 200 and reply.json_at("demand") == "750.00"
    expect reply.text_at("next_step.at") == "2027-03-01T14:00:00.000Z"
    expect reply.json_at("next_step.demand") == "350.00"
    expect reply.int_at("schedule.lead_minutes") == 5
    expect reply.json_at("schedule.steps.0")
      == `{"at":"07:00","demand":750.00,"days":["mon","tue","wed","thu","fri","sat","sun"]}`
    expect demand_at("mon 21:59:59") == "750.00" and demand_at("mon 22:00:00") == "350.00"

    skip_to("mon 23:00")
    _ = set_demand("500")
    crash_and_restart()
    expect shown_bank().json_at("demand") == "500.00" and demand_at("tue 06:59") == "500.00"
    expect demand_at("tue 07:00") == "750.00" and demand_at("tue 22:00") == "350.00"

    skip_to("tue 23:00")
    removed = remove_schedule()
    expect removed.status() == 200 and removed.json_at("demand") == "350.00"
    expect demand_at("wed 12:00") == "350.00"
    for field in ["schedule", "next_step"] { expect shown_bank().json_at(field) == "null" }
    expect remove_schedule().status() == 404
  })
}

test "a demand that's set by hand outlasts the schedule's removal, but not its replacement" {
  with_server(() => {
    skip_to("mon 22:00")
    _ = set_demand("100")
    _ = set_schedule(daily(750, 350))
    expect set_demand("500").json_at("demand") == "500.00"
    expect set_schedule(daily(750, 350)).json_at("demand") == "350.00"
    _ = set_demand("500")
    expect remove_schedule().json_at("demand") == "500.00"
  })
}

fn hundred_at(times: [Text]) -> Text {
  `{"steps":[` + times.map(at => `{"demand":100,"at":"` + at + `"}`).join(",") + "]}"
}

test "a bad schedule, or a maintainer's, changes nothing" {
  with_server(() => {
    skip_to("mon 12:00")
    _ = set_demand("0")
    times = List.filled_by(49, minute => "07:{minute.zero_pad(2)}")
    expect set_schedule(hundred_at(times[..48])).status() == 200
    good = set_schedule(
      `{"steps":[{"at":"09:00","demand":200,"days":["tue"]},`
        + `{"at":"18:00","demand":100,"days":["fri"]}]}`
    )
    expect good.json_at("demand") == "100.00"

    bad: List<Text> = [
      hundred_at([]),
      hundred_at(times),
      hundred_at(["24:00"]),
      `{"steps":[{"at":"07:00","demand":1,"days":[]}]}`,
      `{"steps":[{"at":"07:00","demand":1,"days":["mon","mon"]}]}`,
      `{"steps":[{"at":"07:00","demand":99.999}]}`,
      `{"steps":[{"at":"07:00","demand":1}],"lead_minutes":61}`,
      `{"steps":[{"at":"07:00","demand":1},{"at":"07:00","demand":2,"days":["sat"]}]}`,
    ]
    for body in bad { expect set_schedule(body).status() == 400 }
    expect set_schedule(daily(750, 350), by: maintainer()).status() == 403
    expect remove_schedule(by: maintainer()).status() == 403
    expect shown_bank().body == good.body
  })
}

test "pumps start ahead of a step, and the shortfall goes by the present demand" {
  with_server(() => {
    var pumps = set_up_monday("350", [100, 100])
    expect set_schedule(daily(250, 100)).status() == 200
    run_until(edit pumps, "mon 06:54")
    expect pumps.map(pump => role(pump.client, pump.report)).sorted() == ["running", "standby"]
    run_until(edit pumps, "mon 06:55")
    expect pumps.all(pump => pump.report.running) and shown_bank().json_at("demand") == "100.00"
    run_until(edit pumps, "mon 06:59")
    expect shown_bank().json_at("planned.shortfall") == "0.00"
    expect shown_bank().json_at("can_lose_largest") == "true"
    skip_to("mon 07:00")
    expect shown_bank().json_at("planned.shortfall") == "50.00"
    expect shown_bank().json_at("measured.shortfall") == "50.00"
    expect shown_bank().json_at("can_lose_largest") == "false"
  })
}
