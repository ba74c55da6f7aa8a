import random
import ./fixtures { new_pump, noon, ready_pump, running, stopped, stopped_after_run }

test "a new pump rests from its first report, since it may just have stopped" {
  var pump = new_pump("a", 100)
  expect pump.hold(noon) == :silent and pump.ready_at(noon) is none
  pump.record(stopped, noon)
  expect pump.hold(noon + 2m - 1ms) == :rest_period and pump.may_run(noon + 2m)
}

test "starts from before the first report count too" {
  for (starts, starts_last_hour, expected) in [(1, none, 1), (500, none, 60), (500, some(2), 2)] {
    var pump = new_pump("a", 100)
    pump.record(Report { ..stopped, starts, starts_last_hour }, noon)
    expect pump.starts_in_last_hour(noon) == expected
  }
}

test "rest runs from the report of the stop, and not from the order" {
  var pump = ready_pump("a", 100)
  pump.record(running, noon)
  pump.tell(:resting, noon)
  expect pump.hold(noon + 3m) == :stopping
  pump.record(stopped_after_run, noon + 3m)
  expect pump.ready_at(noon + 3m) == noon + 5m
}

test "a pump that's told to stop isn't counted on again, unless it plainly keeps running" {
  var pump = ready_pump("a", 100)
  for now in [noon, noon + 1m, noon + 3m - 1ms, noon + 3m] {
    pump.record(running, now)
    expect pump.may_run(now) == (now == noon)
    pump.tell(:resting, now)
  }

  pump.record(running, noon + 5m)
  expect pump.may_run(noon + 5m)
}

test "an order to stop that was saved with its first time still counts from its latest" {
  var pump = ready_pump("a", 100)
  pump.record(running, noon + 1m)
  pump.order = :stop(noon)
  pump.record(running, noon + 2m)
  expect pump.hold(noon + 2m) == :stopping
}

test "starts between two reports count for an hour" {
  var pump = ready_pump("a", 100)
  pump.record(stopped_after_run, noon)
  pump.record(Report { ..stopped, starts: 13 }, noon + 10m)
  expect pump.hold(noon + 11m) == :rest_period and pump.hold(noon + 12m) == :start_limit
  expect pump.ready_at(noon + 11m) == noon + 1h
}

test "a start counts even if the counter misses it, and a repeated report doesn't" {
  var pump = ready_pump("a", 100)
  for _ in 0..2 { pump.record(Report { ..running, starts: 10 }, noon) }
  expect pump.starts == [noon]
}

test "a counter that jumps or goes back uses up the hour's starts" {
  var pump = ready_pump("a", 100)
  pump.settings.max_starts_per_hour = 60
  pump.record(
    Report { ..stopped, starts: if each(true, false) { 0 } else { 1_000_000_000_000 } },
    noon,
  )
  expect pump.ready_at(noon) == noon + 1h
}

test "a pump that doesn't start is set aside for a while" {
  var pump = ready_pump("a", 100)
  for now in [noon, noon + 1m] {
    pump.record(stopped, now)
    expect pump.may_run(now)
    pump.tell(:running, now)
  }

  pump.record(stopped, noon + 2m)
  expect pump.hold(noon + 2m) == :failed_start and pump.ready_at(noon + 2m) == noon + 17m
  expect pump.starts == [noon + 2m]
}

test "a fault or silence holds even a running pump" {
  var pump = ready_pump("a", 100)
  pump.record(running, noon)
  expect pump.may_run(noon + 5m - 1ms) and pump.hold(noon + 5m) == :silent
  pump.record(Report { ..running, fault: "seal leak" }, noon)
  expect pump.hold(noon) == :faulted and pump.ready_at(noon) is none
}

test "a clock that ran a year fast doesn't lock a pump for a year" {
  var pump = ready_pump("a", 100)
  pump.record(Report { ..stopped, starts: 20 }, noon + 8760h)
  pump.record(Report { ..stopped, starts: 20 }, noon)
  expect pump.ready_at(noon) == noon + 1h
}

test "low flow counts against a pump, unless it's speeding up or was told to stop" {
  var pump = ready_pump("a", 100)
  pump.record(Report { ..running, flow: 10 }, noon)
  expect pump.expected_flow() == 100
  pump.record(Report { ..running, flow: 120 }, noon + 2m)
  expect pump.expected_flow() == 100
  pump.record(Report { ..running, flow: 80 }, noon + 3m)
  pump.tell(:resting, noon + 3m)
  pump.record(Report { ..running, flow: 5 }, noon + 4m)
  expect pump.expected_flow() == 80
}

test "flow during a fault isn't held against a pump once the fault clears" {
  var pump = ready_pump("a", 100)
  pump.record(running, noon)
  pump.record(Report { ..running, flow: 0, fault: "running dry" }, noon + 3m)
  pump.record(stopped_after_run, noon + 4m)
  expect pump.expected_flow() == 100
}

test "a returned pump stays due through a run that's short, or that it was told to end" {
  var pump = ready_pump("a", 100)
  pump.settled_flow = 60
  pump.record(running, noon)
  pump.tell(:resting, noon)
  pump.return_from_service(none)
  pump.record(running, noon + 10m)
  expect pump.needs_exercise(noon + 10m)

  for run_time in [0s, 2m, 10m - 1ms, 10m] {
    now = noon + 1h + run_time
    pump.record(Report { ..running, starts: 12 }, now)
    expect pump.needs_exercise(now) == (run_time < 10m)
  }
}

test "a test is done 10 minutes after the later of the asking and the start" {
  (asked, started) = each((noon, noon + 3m), (noon + 3m, noon), (noon + 3m, noon + 3m))
  var pump = ready_pump("a", 100)
  pump.record(running, started)
  pump.request_test(asked)
  pump.record(running, noon + 13m - 1us)
  pump.request_test(noon + 13m - 1us)
  expect pump.test_requested_at == asked and pump.last_test is none

  // The result is the flow as reported, even if that's none at all, or over its capacity.
  flow: Flow = if each(true, false) { 0 } else { 120.25 }
  pump.record(Report { ..running, flow }, noon + 13m)
  expect pump.test_requested_at is none and pump.expected_flow() == min(flow, 100)
  pump.record(running, noon + 14m)
  expect pump.last_test == TestResult { at: noon + 13m, flow }
}

test "a test isn't done by a pump that has stopped, restarted, faulted or been told to stop" {
  var pump = ready_pump("a", 100), report = running
  pump.request_test(noon)
  pump.record(running, noon)
  pump.record(running, noon + 9m)
  match each(0..5) {
    0 => report.running = false
    1 => report.starts += 1
    2 => report.starts = 0
    3 => report.fault = "hot bearing"
    else => pump.tell(:resting, noon + 9m)
  }

  pump.record(report, noon + 10m)
  expect pump.test_requested_at == noon and pump.last_test is none
}

test "a clock that ran a year fast doesn't keep a pump on test for a year" {
  var pump = ready_pump("a", 100)
  pump.request_test(noon + 8760h)
  for run_time in [0s, 10m - 1ms, 10m] {
    pump.record(running, noon + run_time)
    expect (pump.last_test is not none) == (run_time == 10m)
  }
}

test "a report dated far in the future doesn't keep a dead controller counted" {
  expect ready_pump("a", 100).hold(noon - 8760h) == :silent
}

test "a pump that's stopping, and needs no rest, is ready as soon as it stops" {
  var pump = ready_pump("a", 100)
  pump.settings.rest_seconds = 0
  pump.record(running, noon)
  pump.tell(:resting, noon)
  expect pump.ready_at(noon) == noon
}

// Every time in the next test is a multiple of this, so trying each one misses no moment.
const tick = 30s

// Returns when the pump may first run, if its controller keeps reporting it stopped.
fn Pump.wait_until_ready(take self, now: Moment) -> Moment? {
  report = Report { ..try @report, running: false }
  for ticks in 0..=2h / tick {
    time = now + ticks * tick
    if ticks > 0 { expect not @may_run(time - 1ms) }
    @record(report, time)
    if @may_run(time) { return time }
  }

  none
}

test "a held pump is ready at the time that's given, and no sooner" (seed: u64) {
  var pump = ready_pump("a", 100), report = stopped, now = noon, rng = random.new(seed)
  pump.settings.rest_seconds = [0, 30, 120, 900, 3600, 5400][rng.below(6)]
  pump.settings.max_starts_per_hour = [1, 2, 3, 6, 60][rng.below(5)]
  for _ in 0..20 {
    report.running = rng.below(3) == 0
    report.starts = max(report.starts + [0, 0, 0, 0, 0, 0, 1, 1, 2, 59, -1][rng.below(11)], 0)
    report.fault = if rng.below(10) == 0 { "tripped" } else { none }
    pump.record(report, now)
    pump.tell(if pump.may_run(now) and rng.below(2) == 0 { :running } else { :resting }, now)

    now += rng.below(10) * tick
    expect pump.ready_at(now) == if pump.may_run(now) { none } else { pump.wait_until_ready(now) }
    now += [0, 0, 30, 110][rng.below(4)] * tick
  }
}

test "a pump is suspect until a full run, and avoided for a day unless it's returned" {
  var pump = ready_pump("a", 100)
  for time in [noon - 1h, noon] { pump.record(Report { ..stopped, fault: "tripped" }, time) }
  is_returned = each(true, false)
  if is_returned { pump.return_from_service(none) }
  for run_time in [0s, 2m, 10m - 1ms, 10m] {
    pump.record(running, noon + 1h + run_time)
    expect pump.is_suspect == (run_time < 10m)
  }

  expect pump.had_recent_fault(noon + 24h - 1us) == not is_returned
  expect not pump.had_recent_fault(noon + 24h)
}

test "a clock that ran a year fast doesn't keep a pump avoided for a year" {
  var pump = ready_pump("a", 100)
  pump.record(Report { ..stopped, fault: "tripped" }, noon + 8760h)
  pump.record(stopped, noon)
  expect pump.had_recent_fault(noon) and not pump.had_recent_fault(noon + 24h)
}

test "a run's flow goes on record after 2 minutes of reports, through any restarts" {
  var pump = ready_pump("a", 100)
  for restarts, run_time in [0s, 1m, 2m - 1us, 2m] {
    pump.record(Report { ..running, starts: 11 + restarts, flow: 50 }, noon + run_time)
    expect pump.expected_flow() == if run_time < 2m { 100 } else { 50 }
  }

  // A report that it's stopped begins the count again.
  pump.record(Report { ..stopped, starts: 14 }, noon + 3m)
  pump.record(Report { ..running, starts: 15, flow: 10 }, noon + 6m)
  expect pump.expected_flow() == 50
}

test "a failed start's flow of 0 outlasts its hold and a return, like any other" {
  var pump = ready_pump("a", 100)
  pump.tell(:running, noon)
  for now in [noon + 2m, noon + 1h] { pump.record(stopped, now) }
  pump.return_from_service(none)
  expect pump.may_run(noon + 1h) and pump.expected_flow() == 0 and pump.needs_exercise(noon + 1h)
}
