import ./fixtures { day_and_night, local, noon, ready_bank, running, stopped }

fn Bank.roles(edit self, now: Moment) -> List<Role> {
  @review(now)
  @pumps.map(pump => @role(pump, now))
}

test "a standby takes over from a pump with a fault" {
  var bank = ready_bank(100, [100, 150])
  expect bank.roles(noon) == [:running, :standby]
  expect bank.answer_report(0, Report { ..running, fault: "hot bearing" }, noon) == :resting
  expect bank.answer_report(1, stopped, noon) == :running
}

test "a pump that's already running is kept, if it fits about as well" {
  var bank = ready_bank(100, [100, 110])
  expect bank.answer_report(1, running, noon) == :running
  expect bank.roles(noon) == [:standby, :running]
}

test "a pump runs on until its replacement gives the flow" {
  var bank = ready_bank(400, [400, 100])
  expect bank.answer_report(0, running, noon) == :running
  bank.demand = :steady(90)
  expect bank.answer_report(1, stopped, noon) == :running
  expect bank.answer_report(1, Report { ..running, flow: 20 }, noon) == :running
  expect bank.answer_report(0, running, noon) == :running
  expect bank.answer_report(1, Report { ..running, flow: 95 }, noon) == :running
  expect bank.answer_report(0, running, noon) == :resting
}

test "a shortfall doesn't cut a rest short, and ends when the rest does" {
  var bank = ready_bank(250.05, [100, 200])
  expect bank.answer_report(1, Report { ..stopped, starts: 11 }, noon) == :resting
  expect bank.planned(noon) == Supply { flow: 100, shortfall: 150.05 }
  expect bank.roles(noon + 2m) == [:running, :running]
  expect bank.planned(noon + 2m) == Supply { flow: 300, shortfall: 0 }
}

test "measured flow leaves out pumps that are stopped or silent" {
  var bank = ready_bank(100, [100, 100])
  _ = bank.answer_report(0, Report { ..running, flow: 97.25 }, noon)
  _ = bank.answer_report(1, Report { ..stopped, flow: 1 }, noon)
  expect bank.measured(noon) == Supply { flow: 97.25, shortfall: 2.75 }
  expect bank.measured(noon + 5m) == Supply { flow: 0, shortfall: 100 }
}

test "a mistyped demand that's put right before the next report stops nothing" {
  var bank = ready_bank(100, [100])
  _ = bank.answer_report(0, running, noon)
  bank.demand = :steady(0)
  expect bank.roles(noon) == [:resting]
  bank.demand = :steady(100)
  expect bank.answer_report(0, running, noon) == :running
}

test "a standby joins a pump that gives too little" {
  var bank = ready_bank(100, [100, 50])
  for now in [noon, noon + 2m] {
    _ = bank.answer_report(0, Report { ..running, flow: 60 }, now)
  }

  expect bank.roles(noon + 2m) == [:running, :running]
  expect bank.planned(noon + 2m) == Supply { flow: 110, shortfall: 0 }
}

test "a worn pump that's stopped, and is given a higher capacity, is counted for all of it" {
  var bank = ready_bank(100, [100])
  for now in [noon, noon + 2m] {
    _ = bank.answer_report(0, Report { ..running, flow: 60 }, now)
  }

  _ = bank.answer_report(0, Report { ..stopped, starts: 11 }, noon + 3m)
  bank.set_settings(0, Settings { ..bank.pumps[0].settings, capacity: 120 })
  expect bank.pumps[0].expected_flow() == 120
}

test "a pump runs on until the others give what the next step needs, and no longer than it's needed" {
  var bank = ready_bank(0, [100, 200])
  bank.demand = day_and_night(200, 100)
  early = local("tue 06:55")
  expect bank.answer_report(0, running, early - 1s) == :running
  expect bank.answer_report(1, stopped, early - 1s) == :standby
  expect bank.answer_report(1, Report { ..running, flow: 199.99 }, early) == :running
  expect bank.answer_report(0, running, early) == :running
  expect bank.answer_report(1, running, early) == :running
  expect bank.answer_report(0, running, early) == :resting

  for at, report in [Report { ..stopped, starts: 11 }, running] {
    for when in ["tue 21:50", "tue 21:59"] { _ = bank.answer_report(at, report, local(when)) }
  }

  expect bank.roles(local("tue 21:59:59")) == [:standby, :running]
  expect bank.roles(local("tue 22:00")) == [:running, :running]
}
