// Hours, days and weeks in the life of a bank whose controllers report on each minute, and obey.
import random
import ./fixtures { day_and_night, local }
import ./plant { Plant, new_plant }
import ./pump { Capacity, RestSeconds, Settings, Terms }
import ./units { Amount, Flow }
import ./views

const a = 0
const b = 1
const c = 2

fn Plant.which_run(self) -> List<Bool> { @motors.map(motor => motor.is_running) }

// Returns pumps of 400 at 12:00:30 on Monday. The first has met a demand of 380 for hours.
fn usual_plant(count: Size = 3) -> Plant {
  var plant = new_plant(380, List.filled(count, 400), 600, local("mon 08:00"))
  plant.run_until(local("mon 12:00:30"))
  expect plant.which_run() == List.filled_by(count, at => at == a)
  plant
}

fn Plant.shown(self) -> List<views.PumpView> { views.of_bank("ro", @bank, @now).pumps }

// Returns a request's stage, `spare_at` and `flow_lacking`.
fn Plant.forecast(self, at: Size) -> (views.Stage, Moment?, Amount?) {
  shown = views.of_service(@bank, at, @now) else panic("it was requested")
  (shown.stage, shown.spare_at, shown.flow_lacking)
}

fn Plant.make_due_for_exercise(edit self, at: Size) { @bank.pumps[at].idle_since = @now - 168h }

// The motor trips 5 minutes into each run, and then has a fault for 3.
fn Plant.trip_when_due(edit self, at: Size) {
  motor = @motors[at]
  if motor.is_running and @now - motor.starts[motor.starts.size - 1] >= 5m {
    @switch(at)
    @motors[at].has_fault = true
  } else if @now - motor.stopped_at >= 3m {
    @motors[at].has_fault = false
  }
}

test "the only sound pump isn't stopped again for one that keeps tripping" {
  var plant = usual_plant(2), stops = 0, dry_minutes = 0
  if each(true, false) {
    plant.make_due_for_exercise(b)
  } else {
    plant.motors[a].output = 600
    plant.set_settings(a, Settings { ..plant.motors[a].settings, capacity: 600 })
  }

  for _ in 0..72h / 1m {
    plant.wait_for_next_minute()
    plant.trip_when_due(b)
    was_running = plant.motors[a].is_running
    plant.report_all()
    if was_running and not plant.motors[a].is_running { stops += 1 }
    if not plant.which_run().has(true) { dry_minutes += 1 }
  }

  expect stops <= 1 and dry_minutes <= 10

  // It's tried again once a day.
  expect 3 <= plant.motors[b].starts.size <= 4
}

// Runs until the pump has reported a fault once, at the next minute.
fn Plant.report_one_fault(edit self, at: Size) {
  @motors[at].has_fault = true
  @run_until(@now.round_down(1m) + 1m)
  @motors[at].has_fault = false
}

test "the duty pump runs on through the test of one that has had a fault" {
  var plant = usual_plant()
  plant.report_one_fault(b)
  plant.run_until(local("mon 12:05:30"))
  plant.ask_for_test(b)
  for minute in 6..=17 {
    plant.run_until(local("mon 12:00") + minute * 1m)
    expect plant.which_run() == [true, minute < 17, false]
  }

  expect plant.bank.pumps[b].last_test?.at == local("mon 12:17")
}

test "a pump that has had a fault is called on when there's no other" {
  var plant = usual_plant(2)
  plant.report_one_fault(b)
  plant.run_until(local("mon 12:04"))
  plant.motors[a].has_fault = true
  plant.run_until(local("mon 12:05"))
  expect plant.which_run() == [false, true]
}

test "a pump that sits out the week is called on before one that has had a fault" {
  var plant = usual_plant()
  plant.report_one_fault(c)
  plant.run_until(local("mon 12:01:30"))
  b_hours = plant.bank.pumps[b].report?.hours else panic("it has reported")
  plant.set_settings(a, Settings { ..plant.motors[a].settings, overhaul_at_hours: 1 })
  plant.set_settings(b, Settings { ..plant.motors[b].settings, overhaul_at_hours: b_hours + 40 })
  plant.run_until(local("mon 12:30:30"))
  expect plant.which_run() == [true, false, false]

  plant.set_demand(700)
  plant.run_until(local("mon 12:35:30"))
  expect plant.shown().map(pump => pump.role) == [:running, :running, :standby]
}

test "a pump that keeps restarting counts for the flow that it reports" {
  var plant = usual_plant()
  restarts_every = each(1, 2)
  plant.motors[a].output = 50
  for minute in 1..=17 {
    plant.wait_for_next_minute()
    if plant.motors[a].is_running and (minute - 1) % restarts_every == 0 {
      for _ in 0..2 { plant.switch(a) }
    }

    plant.report_all()
    expect plant.bank.pumps[a].expected_flow() == 50 and plant.motors[b].is_running
  }

  plant.wait(30s)
  plant.request(c)
  expect plant.forecast(c) == (:waiting, none, 330)
}

test "a pump that won't start is no reserve until it has run" {
  var plant = usual_plant()
  plant.motors[b].is_deaf = true
  plant.ask_for_test(b)
  plant.run_until(local("mon 12:03"))
  expect plant.bank.pumps[b].expected_flow() == 0
  plant.run_until(local("mon 12:05:30"))
  plant.request(c)
  expect plant.forecast(c) == (:waiting, none, 380)
  plant.run_until(local("mon 13:00"))
  expect plant.forecast(c) == (:waiting, none, 380)

  plant.motors[b].is_deaf = false
  plant.run_until(local("mon 13:30"))
  expect plant.bank.pumps[b].expected_flow() == 400 and plant.bank.pumps[c].is_released()
}

test "a failed start's flow of 0 is cleared by a higher capacity, and its hold isn't" {
  var plant = usual_plant()
  plant.motors[b].is_deaf = true
  plant.ask_for_test(b)
  plant.run_until(local("mon 12:03:30"))
  changes: [(Capacity, Flow); 2] = [(400, 0), (400.01, 400.01)]
  for (capacity, expected_flow) in changes {
    plant.set_settings(b, Settings { ..plant.motors[b].settings, capacity })
    shown = plant.shown()[b]
    expect shown.expected_flow == expected_flow
    expect shown.hold == :failed_start and shown.ready_at == local("mon 12:18")
  }
}

test "an older request that comes to fit takes the turn of a later one that's handing over" {
  var plant = usual_plant()
  plant.request(c, Terms { not_before: local("mon 12:02") })
  plant.wait(10s)
  plant.request(a)
  expect plant.forecast(a).0 == :releasing
  plant.run_until(local("mon 12:02"))
  expect plant.forecast(c).0 == :released and plant.forecast(a) == (:waiting, none, 380)
}

fn Plant.follow_day_and_night(edit self, by_day: Flow, by_night: Flow) {
  @set_schedule(day_and_night(by_day, by_night).schedule() else panic("it has one"))
}

// Returns a plant at 02:00 on Monday, whose demand changes at 07:00 and 22:00.
fn scheduled_plant(
  by_day: Flow,
  by_night: Flow,
  capacities: [Capacity],
  rest: RestSeconds,
) -> Plant {
  var plant = new_plant(0, capacities, rest, local("mon 00:00"))
  plant.follow_day_and_night(by_day, by_night)
  plant.run_until(local("mon 02:00"))
  plant
}

test "a test or an exercise just before a step doesn't leave the bank short" {
  var plant = scheduled_plant(1_100, 380, [400, 400, 400], 1_800)
  plant.run_until(local("mon 06:00") + each(15..=50) * 1m)
  expect plant.which_run() == [true, false, false]
  if each(true, false) { plant.ask_for_test(b) } else { plant.make_due_for_exercise(b) }
  plant.run_until(plant.now + 1m)
  expect plant.motors[b].is_running
  for minute in 0..=60 {
    plant.run_until(local("mon 07:00") + minute * 1m)
    expect plant.bank.measured(plant.now).shortfall == 0
  }
}

test "a test that's long before a step leaves no extra pump running" {
  var plant = scheduled_plant(1_100, 380, [400, 400, 400], 1_800)
  plant.run_until(local("mon 03:00"))
  plant.ask_for_test(b)
  plant.run_until(local("mon 03:30"))
  expect plant.which_run().count(is_running => is_running) == 1
}

test "a standby's job for the night is released at its time, whoever reports first" {
  var plant = scheduled_plant(750, 350, [400, 400, 400], 3_600)
  plant.run_until(local("mon 12:00:30"))
  expect plant.which_run() == [true, true, false]
  plant.request(c, Terms { minutes: 480 })
  expect plant.forecast(c) == (:waiting, local("mon 22:00"), none)

  order: [Size; 3] = each([a, b, c], [a, c, b], [b, a, c], [b, c, a], [c, a, b], [c, b, a])
  plant.run_until(local("mon 22:01"), order)
  expect plant.forecast(c) == (:released, local("mon 22:00"), none)
  plant.run_until(local("mon 22:05"), order)
  expect plant.which_run().count(is_running => is_running) == 1
}

test "a duty pump's job for the night is released once it has handed over" {
  var plant = scheduled_plant(900, 390, [400, 300, 250, 150], 1_800)
  plant.run_until(local("mon 12:00:30"))
  expect plant.which_run() == [true, true, true, false]
  plant.request(b, Terms { minutes: 510 })
  expect plant.forecast(b) == (:waiting, local("mon 22:00"), none)

  order: [Size; 4] = each([0, 1, 2, 3], [3, 2, 1, 0])
  plant.run_until(local("mon 22:05"), order)
  expect plant.bank.pumps[b].is_released()
  plant.run_until(local("mon 22:15"), order)
  expect plant.bank.measured(plant.now).flow == 400
}

test "each job that fits at a step is released, in whatever order the pumps report" (seed: u64) {
  var rng = random.new(seed)
  for _ in 0..10 {
    capacities =
      List<Capacity>.filled_by(3 + rng.below(5), _ => Amount.units(5_000 * (1 + rng.below(8))))
    total = capacities.sum(capacity => capacity.units)
    var plant = new_plant(0, capacities, [60, 600, 1_800][rng.below(3)], local("mon 21:20"))
    by_day = Amount.units(total * (40 + rng.below(61)) / 100)
    plant.follow_day_and_night(by_day, Amount.units(total * rng.below(50) / 100))
    plant.run_until(local("mon 21:59:30"))

    var order = List<Size>.filled_by(capacities.size, at => at)
    rng.shuffle(edit order)
    jobs = copy order[..1 + rng.below(3)]
    for at in jobs {
      plant.wait(1s)
      plant.request(at, Terms { minutes: if rng.below(4) == 0 { none } else { 60 } })
    }

    plant.wait_for_next_minute()
    forecasts = jobs.map(at => plant.forecast(at))
    for _ in 0..15 {
      rng.shuffle(edit order)
      plant.run_until(plant.now + 1m, order)
    }

    for age, (stage, spare_at, _) in forecasts {
      is_released = plant.bank.pumps[jobs[age]].is_released()
      if spare_at is some(time) and time <= local("mon 22:00") { expect is_released }

      // Requests are met oldest first, so one that had to wait may take the turn of a later one.
      if is_released and stage is :waiting { break }
    }
  }
}
