import ./fixtures { day_and_night, local, noon, ready_bank, running, stopped, stopped_after_run }

fn Bank.roles(edit self, now: Moment) -> List<Role> {
  @review(now)
  @pumps.map(pump => @role(pump, now))
}

test "a standby takes over from a pump with a fault" {
  var bank = ready_bank(100, [100, 150])
  expect bank.roles(noon) == [:running, :standby]
  expect bank.answer_report(0, Report { ..running, fault: "hot bearing" }, noon) == :resting
  expect bank.answer_report(1, stopped, noon) == :running
}

test "a pump that's already running is kept, if it fits about as well" {
  var bank = ready_bank(100, [100, 110])
  expect bank.answer_report(1, running, noon) == :running
  expect bank.roles(noon) == [:standby, :running]
}

test "a pump runs on until its replacement gives the flow" {
  var bank = ready_bank(400, [400, 100])
  expect bank.answer_report(0, running, noon) == :running
  bank.demand = :steady(90)
  expect bank.answer_report(1, stopped, noon) == :running
  expect bank.answer_report(1, Report { ..running, flow: 20 }, noon) == :running
  expect bank.answer_report(0, running, noon) == :running
  expect bank.answer_report(1, Report { ..running, flow: 95 }, noon) == :running
  expect bank.answer_report(0, running, noon) == :resting
}

test "a shortfall doesn't cut a rest short, and ends when the rest does" {
  var bank = ready_bank(250.05, [100, 200])
  expect bank.answer_report(1, stopped_after_run, noon) == :resting
  expect bank.planned(noon) == Supply { flow: 100, shortfall: 150.05 }
  expect bank.roles(noon + 2m) == [:running, :running]
  expect bank.planned(noon + 2m) == Supply { flow: 300, shortfall: 0 }
}

test "measured flow leaves out pumps that are stopped or silent" {
  var bank = ready_bank(100, [100, 100])
  _ = bank.answer_report(0, Report { ..running, flow: 97.25 }, noon)
  _ = bank.answer_report(1, Report { ..stopped, flow: 1 }, noon)
  expect bank.measured(noon) == Supply { flow: 97.25, shortfall: 2.75 }
  expect bank.measured(noon + 5m) == Supply { flow: 0, shortfall: 100 }
}

test "a mistyped demand that's put right before the next report stops nothing" {
  var bank = ready_bank(100, [100])
  _ = bank.answer_report(0, running, noon)
  bank.demand = :steady(0)
  expect bank.roles(noon) == [:resting]
  bank.demand = :steady(100)
  expect bank.answer_report(0, running, noon) == :running
}

test "a standby joins a pump that gives too little" {
  var bank = ready_bank(100, [100, 50])
  for now in [noon, noon + 2m] {
    _ = bank.answer_report(0, Report { ..running, flow: 60 }, now)
  }

  expect bank.roles(noon + 2m) == [:running, :running]
  expect bank.planned(noon + 2m) == Supply { flow: 110, shortfall: 0 }
}

test "a worn pump that's stopped, and is given a higher capacity, is counted for all of it" {
  var bank = ready_bank(100, [100])
  for now in [noon, noon + 2m] {
    _ = bank.answer_report(0, Report { ..running, flow: 60 }, now)
  }

  _ = bank.answer_report(0, stopped_after_run, noon + 3m)
  bank.set_settings(0, Settings { ..bank.pumps[0].settings, capacity: 120 })
  expect bank.pumps[0].expected_flow() == 120
}

test "a pump runs on until the others give what the next step needs, and no longer than it's needed" {
  var bank = ready_bank(0, [100, 200])
  bank.demand = day_and_night(200, 100)
  early = local("tue 06:55")
  expect bank.answer_report(0, running, early - 1s) == :running
  expect bank.answer_report(1, stopped, early - 1s) == :standby
  expect bank.answer_report(1, Report { ..running, flow: 199.99 }, early) == :running
  expect bank.answer_report(0, running, early) == :running
  expect bank.answer_report(1, running, early) == :running
  expect bank.answer_report(0, running, early) == :resting

  for at, report in [stopped_after_run, running] {
    for when in ["tue 21:50", "tue 21:59"] { _ = bank.answer_report(at, report, local(when)) }
  }

  expect bank.roles(local("tue 21:59:59")) == [:standby, :running]
  expect bank.roles(local("tue 22:00")) == [:running, :running]
}

fn Bank.ask_for_test(edit self, at: Size, now: Moment) {
  @pumps[at].request_test(now)
  @settle(now)
}

test "test runs go oldest first, after an exercise that has begun and before one that hasn't" {
  var bank = ready_bank(0, [100, 100, 100, 100])
  bank.pumps[0].idle_since = noon - 300h
  bank.pumps[1].idle_since = noon - 200h
  bank.settle(noon)
  (older, newer) = each((2, 3), (3, 2))
  bank.ask_for_test(older, noon + 1s)
  bank.ask_for_test(newer, noon + 2s)

  var now = noon + 1m
  for next in [0, older, newer, 1] {
    expect bank.exercising == "p{next}" and bank.duty == ["p{next}"]
    for _ in 0..=10 {
      for at in 0..4 {
        _ = bank.answer_report(at, if at == next { running } else { stopped }, now)
      }

      now += 1m
    }
  }

  expect bank.exercising is none
}

test "a test waits out its pump's hold, and doesn't cut short a later one that has passed it" {
  var bank = ready_bank(0, [100, 100])
  _ = bank.answer_report(0, stopped_after_run, noon)
  bank.ask_for_test(0, noon)
  expect bank.exercising is none and bank.answer_report(0, stopped_after_run, noon) == :resting
  bank.ask_for_test(1, noon + 1s)
  for minute in 1..=11 {
    now = noon + minute * 1m
    expect (bank.answer_report(1, running, now) is :running) == (minute < 11)
    expect (bank.answer_report(0, stopped_after_run, now) is :running) == (minute == 11)
  }
}

test "a test that's asked for during its pump's exercise carries on from that" {
  var bank = ready_bank(0, [100, 100])
  bank.pumps[0].owes_exercise = true
  _ = bank.answer_report(0, running, noon)
  bank.ask_for_test(1, noon + 1m)
  bank.ask_for_test(0, noon + 2m)
  for minute in 3..=12 {
    _ = bank.answer_report(1, stopped, noon + minute * 1m)
    _ = bank.answer_report(0, running, noon + minute * 1m)
    expect bank.exercising == if minute < 12 { "p0" } else { "p1" }
  }
}

test "a duty pump completes its test where it stands, while an older one is under way" {
  var bank = ready_bank(400, [400, 100])
  _ = bank.answer_report(0, running, noon)
  bank.ask_for_test(1, noon)
  bank.ask_for_test(0, noon + 1s)
  for minute in 2..=11 {
    for at in 0..2 {
      expect bank.answer_report(at, running, noon + minute * 1m) == :running
    }
  }

  expect bank.exercising == "p1" and bank.pumps[0].last_test?.at == noon + 11m
}

test "a test doesn't hold up its pump's service, and goes ahead when that's over" {
  var bank = ready_bank(0, [100])
  bank.ask_for_test(0, noon)
  expect bank.answer_report(0, running, noon) == :running
  bank.request_service(0, "ming", noon)
  expect bank.exercising is none and bank.answer_report(0, running, noon + 1m) == :resting

  for now in [noon + 2m, noon + 1h] {
    expect bank.answer_report(0, stopped_after_run, now) == :resting
  }

  expect bank.pumps[0].is_released()
  bank.pumps[0].return_from_service(none)
  expect bank.answer_report(0, stopped_after_run, noon + 1h) == :running
  expect bank.pumps[0].test_requested_at == noon
}

test "a pump that has had a fault comes after any that are due, and is relieved as soon as it can be" {
  var bank = ready_bank(100, [100, 50, 50])
  bank.pumps[0].note_fault(noon)
  for edit pump in bank.pumps[1..] { pump.settings.overhaul_at_hours = stopped.hours }
  _ = bank.answer_report(2, stopped_after_run, noon)
  expect bank.roles(noon + 2m - 1us) == [:running, :standby, :resting]
  expect bank.roles(noon + 2m) == [:standby, :running, :running]
}

test "a pump runs on for service too, until a suspect replacement has had a full run" {
  var bank = ready_bank(100, [100, 100, 100])
  for edit pump in bank.pumps[1..] { pump.is_suspect = true }
  _ = bank.answer_report(0, running, noon)
  bank.request_service(0, "ming", noon)
  for minute in 0..=10 {
    now = noon + minute * 1m
    for at, report in [running, stopped] { _ = bank.answer_report(at + 1, report, now) }
    expect (bank.answer_report(0, running, now) is :running) == (minute < 10)
  }
}

test "a fault and a run in older data are remembered" {
  var pumps = ready_bank(0, [100, 100]).pumps
  pumps[0].record(Report { ..running, flow: 10 }, noon)
  pumps[0].running_since = Moment.epoch()
  pumps[1].report = Report { ..stopped, fault: "tripped" }
  bank = Bank.upgrade(BankV2 { demand: :steady(0), pumps })
  expect bank.pumps.map(pump => (pump.is_suspect, pump.faulted_at)) == [(false, none), (true, noon)]
  expect bank.pumps[0].expected_flow() == 100
}

// Returns a bank in which p1 has just taken over from p0, and the lead of a step begins at 06:55.
fn bank_before_step(by_day: Flow, now: Moment) -> Bank {
  var bank = ready_bank(0, [100, 100, 100])
  bank.demand = day_and_night(by_day, 100)
  for at, report in [running, running, stopped] { bank.pumps[at].record(report, now) }
  bank.ask_for_test(1, now)
  bank
}

test "a pump runs on if it couldn't stop and rest before the lead of a step that needs it" {
  (late, extra) = (each(0s, 1us), Amount.units(each(0, 1)))
  now = local("tue 06:51") + late
  var bank = bank_before_step(200 + extra, now)
  expect (bank.answer_report(0, running, now) is :running) == (late > 0s and extra > 0)
}

test "a pump runs on if it would have no start left for a step that needs it" {
  late = each(0s, 1us)
  now = local("tue 06:00")
  var bank = bank_before_step(300, now)
  bank.pumps[0].starts = List.filled(3, local("tue 05:55") + late)
  expect (bank.answer_report(0, running, now) is :running) == (late > 0s)
}

test "a step isn't left to a pump that's suspect, silent, still resting or stopping" {
  now = local("tue 06:52")
  var bank = bank_before_step(200, now)
  edit other = bank.pumps[2]
  match each(0..4) {
    0 => other.is_suspect = true
    1 => other.reported_at = now - 5m
    2 => other.settings.rest_seconds = 604_800
    else => {
      other.record(running, now)
      other.tell(:resting, now)
    }
  }

  expect bank.answer_report(0, running, now) == :running
}

test "a pump hands over for a job that ends before a step, though it won't have rested by then" {
  now = local("tue 06:00")
  var bank = bank_before_step(300, now)
  bank.pumps[0].settings.rest_seconds = 7_200
  expect bank.answer_report(0, running, now) == :running
  bank.request_service(0, "ming", now, Terms { minutes: 30 })
  expect bank.answer_report(0, running, now) == :resting
}
