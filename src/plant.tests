// A simulated plant. Its motors know when they really started and stopped, and check each role
// against that, without using any of the service's own bookkeeping.
import random
import ./bank { Bank }
import ./fixtures { new_pump, noon, step_beginning }
import ./pump { Capacity, Report, RestSeconds, Role, Settings, Terms, TestResult }
import ./schedule { ClockTime, Schedule, Step }
import ./units { Amount, Flow, Hours, Name }

pub data Motor {
  settings: Settings,
  output: Flow,  // What it really gives when it runs.
  is_running: Bool = false,
  has_fault: Bool = false,
  is_deaf: Bool = false,  // It reports, and misses one answer after another.
  is_requested: Bool = false,
  terms: Terms = Terms {},
  is_stop_confirmed: Bool = false,
  test_asked_at: Moment? = none,
  last_test: TestResult? = none,
  run_time: Duration = 0s,
  starts: List<Moment> = [],
  stopped_at: Moment = noon,
  may_start_until: Moment = noon,  // It has 2 minutes to obey, and may hear no later answer.
  known: Known = Known {},
}

// What a motor's controller has let the service know.
pub data Known {
  report: Report? = none,
  reported_at: Moment = noon,
  started_at: Moment = noon,
  running_since: Moment = noon,  // Each report from then on has said that it's running.
  stopped_at: Moment = noon,
  told_to_start_at: Moment? = none,
  told_to_stop_at: Moment? = none,
  settled_flow: Flow? = none,
  is_suspect: Bool = false,
  faulted_at: Moment? = none,  // Since it was last returned.
}

pub data Plant {
  bank: Bank,
  motors: List<Motor>,
  demand: Flow,  // It's changed as each step begins, as an operator would have done.
  schedule: Schedule? = none,
  now: Moment = noon,
}

pub fn Plant.new(demand: Flow, capacities: [Capacity]) -> Plant {
  var bank = Bank { demand: :steady(demand) }
  for at, capacity in capacities { bank.pumps.push(new_pump("p{at}", capacity)) }
  Plant {
    bank,
    demand,
    motors: bank.pumps.map(pump => Motor {
      settings: pump.settings,
      output: pump.settings.capacity,
    }),
  }
}

// Returns a plant whose pumps may start 4 times an hour, and whose overhauls are far apart.
pub fn new_plant(demand: Flow, capacities: [Capacity], rest: RestSeconds, now: Moment) -> Plant {
  var plant = Plant(demand, capacities)
  plant.now = now
  for at in 0..capacities.size {
    plant.motors[at].stopped_at = now
    plant.set_settings(at, Settings {
      capacity: capacities[at],
      rest_seconds: rest,
      max_starts_per_hour: 4,
      overhaul_at_hours: Amount.units(200_000 * (at + 1)),
    })
  }

  plant
}

pub fn Plant.set_demand(edit self, demand: Flow) {
  @demand = demand
  @bank.demand.set_by_hand(demand, @now)
}

// Its steps are crowded into the hours that a run lasts, which begin at 20:00.
fn Plant.set_random_schedule(edit self, edit rng: random.Rng) {
  steps = List.filled_by(1 + rng.below(12), number => Step {
    at: ClockTime { minute: 20 * 60 + 12 * number + rng.below(12) },
    demand: Amount.units(rng.below(13) * 5_000),
  })

  @set_schedule(Schedule { steps, lead_minutes: [0, 1, 5, 20][rng.below(4)] })
}

pub fn Plant.set_schedule(edit self, schedule: Schedule) {
  var began = @now
  while step_beginning(schedule, began) is none { began -= 1m }
  @demand = step_beginning(schedule, began) else panic("one begins then")
  @schedule = schedule
  @bank.demand = :scheduled(schedule, none)
}

fn Plant.remove_schedule(edit self) {
  @schedule = none
  @bank.demand = :steady(@demand)
}

// Looks at each minute from now through that many and the lead later.
fn Plant.highest_demand(self, minutes: Int) -> Flow {
  schedule = @schedule else return @demand
  var highest = @demand
  for ahead in 1..=minutes + schedule.lead_minutes {
    if step_beginning(schedule, @now + ahead * 1m) is some(demand) {
      highest = max(highest, demand)
    }
  }

  highest
}

pub fn Plant.wait(edit self, time: Duration) {
  if @schedule is some(schedule) {
    for ahead in 1..=(@now + time - @now.round_down(1m)) / 1m {
      @demand = step_beginning(schedule, @now + ahead * 1m) else @demand
    }
  }

  @now += time
  for edit motor in @motors {
    if motor.is_running { motor.run_time += time }
  }
}

pub fn Plant.wait_for_next_minute(edit self) { @wait(@now.round_down(1m) + 1m - @now) }

pub fn Plant.switch(edit self, at: Size) {
  edit motor = @motors[at]
  if motor.is_running { motor.stopped_at = @now } else { motor.starts.push(@now) }
  motor.is_running = not motor.is_running
}

fn Motor.report(self) -> Report {
  Report {
    running: @is_running,
    hours: Amount.units(@run_time / 36s),
    starts: @starts.size,
    flow: if @is_running { @output } else { 0 },
    fault: if @has_fault { "tripped" } else { none },
  }
}

fn Motor.note_start(edit self, role: Role, now: Moment) {
  if @known.report?.running != true { @known.running_since = now }
  if @known.report?.starts != @starts.size {
    @known.started_at = now
  } else if @known.told_to_start_at is some(told_at) {
    if now - told_at < 2m and role is :running { return }
    if now - told_at >= 2m { @known.settled_flow = 0 }
  }

  @known.told_to_start_at = if role is :running and not @is_running { now } else { none }
}

fn Motor.note_exchange(edit self, role: Role, now: Moment) {
  @note_start(role, now)
  is_up_to_speed =
    @is_running and now - @known.running_since >= 2m and @known.told_to_stop_at is none
  if is_up_to_speed and not @has_fault { @known.settled_flow = @output }
  if is_up_to_speed and now - @known.started_at >= 10m { @known.is_suspect = false }
  if @has_fault {
    @known.is_suspect = true
    @known.faulted_at = now
  }

  if is_up_to_speed and not @has_fault and @test_asked_at is some(asked_at) {
    if now >= max(asked_at, @known.started_at) + 10m {
      expect now - @starts[@starts.size - 1] >= 10m
      @last_test = TestResult { at: now, flow: @output }
      @test_asked_at = none
    }
  }

  @known.told_to_stop_at = if @is_running and role is not :running { now } else { none }
  @known.report = @report()
  @known.reported_at = now
  @known.stopped_at = @stopped_at
  @is_stop_confirmed = false
}

fn Motor.may_start(self, stopped_at: Moment, starts: [Moment], now: Moment) -> Bool {
  limit = @settings.max_starts_per_hour
  has_start_left = starts.size < limit or now - starts[starts.size - limit] >= 1h
  has_start_left and now - stopped_at >= @settings.rest_seconds * 1s
}

fn Motor.fresh_report(self, now: Moment) -> Report? {
  if now - @known.reported_at < 5m { @known.report } else { none }
}

fn Motor.is_known_stopped(self) -> Bool {
  report = @known.report else return true
  @is_stop_confirmed or (not report.running and @known.reported_at >= @may_start_until)
}

fn Motor.known_output(self) -> Flow {
  is_up_to_speed =
    @known.report?.running == true and @known.reported_at - @known.running_since >= 2m
  latest = if is_up_to_speed { @known.report?.flow } else { @known.settled_flow }
  if latest is some(flow) and flow < @settings.capacity { return flow }
  @settings.capacity
}

// The most that anyone who had read its reports could count on it for.
fn Motor.known_reserve(self, now: Moment) -> Flow {
  report = @fresh_report(now) else return 0
  if report.fault is not none or @known.told_to_stop_at is not none { return 0 }
  if not report.running and not @may_start(@known.stopped_at, @starts[..report.starts], now) {
    return 0
  }

  @known_output()
}

// The same for a later time, by which any order to stop will have been obeyed.
fn Motor.known_reserve_at(self, later: Moment, now: Moment) -> Flow {
  report = @fresh_report(now) else return 0
  if report.running and @known.told_to_stop_at is none { return @known_output() }
  stopped_at = @known.told_to_stop_at else @known.stopped_at
  if not @may_start(stopped_at, @starts[..report.starts], later) { return 0 }
  if report.running { @settings.capacity } else { @known_output() }
}

fn Motor.had_recent_fault(self, now: Moment) -> Bool {
  @known.faulted_at is some(at) and now - at < 24h
}

// Whether it's running, with nothing to keep it from running on.
fn Plant.is_working(self, at: Size) -> Bool {
  motor = @motors[at]
  is_stopping = motor.known.told_to_stop_at is some(told_at) and @now - told_at < 2m
  motor.is_running and not motor.has_fault and not is_stopping and not @bank.pumps[at].is_released()
}

// Judges an order to stop a working pump.
fn Plant.check_stop(self, stopped: Size) {
  var sound_flow: Amount = 0
  for at, motor in @motors {
    if at == stopped or motor.known.is_suspect { continue }
    if motor.known.told_to_stop_at is none { sound_flow += motor.fresh_report(@now)?.flow else 0 }
  }

  expect sound_flow >= @highest_demand(0)
  if not @motors[stopped].is_requested { @check_steps_without(stopped) }
}

// Looks at each minute until the motor could restart, for a step whose lead begins then.
fn Plant.check_steps_without(self, stopped: Size) {
  schedule = @schedule else return
  var time = @now.round_down(1m) + 1m
  while not @motors[stopped].may_start(@now, @motors[stopped].starts, time) {
    if step_beginning(schedule, time + schedule.lead_minutes * 1m) is some(demand) {
      var other_flow: Amount = 0
      for at, motor in @motors {
        if at == stopped or motor.known.is_suspect or @bank.pumps[at].is_released() { continue }
        other_flow += motor.known_reserve_at(time, @now)
      }

      expect other_flow >= demand
    }

    time += 1m
  }
}

// Judges an order to start a pump.
fn Plant.check_start(self, started: Motor) {
  if not started.had_recent_fault(@now) or started.test_asked_at is not none { return }

  var other_flow: Amount = 0
  for at, motor in @motors {
    if motor.had_recent_fault(@now) or motor.is_requested { continue }
    if @bank.pumps[at].may_run(@now) { other_flow += motor.known_output() }
  }

  expect other_flow < @highest_demand(0)
}

pub fn Plant.report(edit self, at: Size, obeys: Bool = true) {
  role = @bank.answer_report(at, @motors[at].report(), @now)
  motor = @motors[at]
  if role is not :resting {
    expect not motor.has_fault and not @bank.pumps[at].is_released()
    expect motor.is_running or motor.may_start(motor.stopped_at, motor.starts, @now)
    if motor.is_running and motor.known.told_to_stop_at is some(told_at) {
      expect @now - told_at >= 2m
    }
  }

  if role is :standby { expect @bank.planned(@now).flow >= @highest_demand(0) }
  if role is :running and not motor.is_running { @check_start(motor) }
  if role is not :running and @is_working(at) { @check_stop(at) }
  if role is :running { @motors[at].may_start_until = @now + 2m }
  @motors[at].note_exchange(role, @now)
  if @bank.pumps[at].may_run(@now) {
    expect @bank.pumps[at].expected_flow() == @motors[at].known_output()
  }

  if obeys and (role is :running) != @motors[at].is_running { @switch(at) }
}

// Each controller reports, in that order or else by name, and obeys unless it's deaf.
pub fn Plant.report_all(edit self, order: [Size]? = none) {
  for turn in 0..@motors.size {
    at = if order is some(positions) { positions[turn] } else { turn }
    @report(at, obeys: not @motors[at].is_deaf)
  }
}

// They all report on each minute, through `end`.
pub fn Plant.run_until(edit self, end: Moment, order: [Size]? = none) {
  while @now.round_down(1m) + 1m <= end {
    @wait_for_next_minute()
    @report_all(order)
  }

  @wait(end - @now)
}

// Staff's changes are made to the bank as its routes make them, and the motor is told of each.

pub fn Plant.set_settings(edit self, at: Size, settings: Settings) {
  edit motor = @motors[at]
  if settings.capacity > motor.settings.capacity { motor.known.settled_flow = none }
  motor.settings = settings
  @bank.set_settings(at, settings)
  @bank.settle(@now)
}

pub fn Plant.request(edit self, at: Size, terms: Terms? = none) {
  if terms is some(given) and not @bank.pumps[at].is_released() { @motors[at].terms = given }
  @motors[at].is_requested = true
  @bank.request_service(at, "ming", @now, terms)
}

pub fn Plant.return_from_service(edit self, at: Size, next_overhaul_at: Hours? = none) {
  edit motor = @motors[at]
  motor.is_requested = false
  motor.terms = Terms {}
  motor.is_stop_confirmed = false
  motor.known.faulted_at = none
  if next_overhaul_at is some(hours) { motor.settings.overhaul_at_hours = hours }
  @bank.pumps[at].return_from_service(next_overhaul_at)
  @bank.settle(@now)
}

pub fn Plant.ask_for_test(edit self, at: Size) {
  if @motors[at].test_asked_at is none { @motors[at].test_asked_at = @now }
  @bank.pumps[at].request_test(@now)
  @bank.settle(@now)
}

fn Plant.check_shortfall(self) {
  var bank = copy @bank, flow: Amount = 0, measured: Amount = 0, has_standby = false
  bank.review(@now)
  for at, pump in bank.pumps {
    role = bank.role(pump, @now)
    if role is :running { flow += @motors[at].known_output() }
    if role is :standby { has_standby = true }
    if @motors[at].fresh_report(@now) is some(report) { measured += report.flow }
  }

  expect bank.planned(@now).shortfall == if flow < @demand { @demand - flow } else { 0 }
  expect bank.measured(@now).shortfall == @demand - min(measured, @demand)
  expect flow >= @highest_demand(0) or not has_standby
}

fn Plant.check_tests(self, was_exercising: Name?) {
  var bank = copy @bank
  bank.review(@now)
  for at, pump in bank.pumps {
    motor = @motors[at]
    expect pump.test_requested_at == motor.test_asked_at and pump.last_test == motor.last_test
    if bank.exercising == pump.name { expect bank.role(pump, @now) is :running }

    // A test that could go ahead waits only for a run that had begun, or for an older test.
    asked_at = motor.test_asked_at else continue
    if motor.is_requested or not pump.may_run(@now) { continue }
    ahead =
      bank.find(bank.exercising else panic("a test is waiting")) else panic("it's in the bank")
    expect bank.exercising == was_exercising
      or (@motors[ahead].test_asked_at is some(other) and other <= asked_at)
  }
}

fn Plant.released(self) -> List<Bool> { @bank.pumps.map(pump => pump.is_released()) }

fn Plant.check_release(self, released: Motor) {
  expect released.is_requested and released.is_known_stopped()
  expect @now >= released.may_start_until and @now >= (released.terms.not_before else noon)

  var flows = List<Flow>()
  for at, is_released in @released() {
    if not is_released { flows.push(@motors[at].known_reserve(@now)) }
  }

  flows.sort()
  _ = flows.pop()
  expect flows.sum(flow => flow) >= @highest_demand(released.terms.minutes else 10_080)

  // Each pump is broken in turn, in a copy of the bank, which has to leave no shortfall.
  for at, motor in @motors {
    var bank = copy @bank
    _ = bank.answer_report(at, Report { ..motor.report(), fault: "lost" }, @now)
    expect bank.planned(@now).shortfall == 0
  }
}

fn Plant.change_limits(edit self, at: Size, edit rng: random.Rng) {
  var settings = copy @motors[at].settings
  settings.rest_seconds = [0, 1, 45, 120, 120, 600, 5400][rng.below(7)]
  settings.max_starts_per_hour = [1, 2, 3, 3, 6, 60][rng.below(6)]
  settings.exercise_after_hours = [1, 168, 168][rng.below(3)]
  @set_settings(at, settings)
}

// A motor may be blocked, worn, as rated or better.
fn Motor.change_output(edit self, edit rng: random.Rng) {
  percent = [0, 33, 90, 100, 100, 115][rng.below(6)]
  @output = Amount.units(@settings.capacity.units * percent / 100)
}

// If a requested pump's controller can't say that it has stopped, someone goes and makes sure.
fn Plant.confirm_if_needed(edit self, at: Size) {
  motor = @motors[at]
  if not motor.is_requested or @bank.pumps[at].is_released() { return }
  is_needed = motor.fresh_report(@now) is none and not motor.is_known_stopped()
  expect @bank.pumps[at].needs_confirmation(@now) == is_needed
  if not is_needed { return }

  if motor.is_running { @switch(at) }
  @motors[at].is_stop_confirmed = true
  @bank.pumps[at].confirm_stop()
  @bank.settle(@now)
}

fn Plant.request_random_job(edit self, at: Size, edit rng: random.Rng) {
  var terms = Terms {}
  if rng.below(3) > 0 { terms.minutes = 1 + rng.below(40) }
  if rng.below(3) == 0 { terms.not_before = @now + (rng.below(60) - 5) * 15s }
  @request(at, if rng.below(3) == 0 { none } else { some(terms) })
}

fn Plant.ask_for_or_cancel_test(edit self, edit rng: random.Rng) {
  at = rng.below(@motors.size)
  if rng.below(4) > 0 { return @ask_for_test(at) }
  @motors[at].test_asked_at = none
  @bank.pumps[at].test_requested_at = none
  @bank.settle(@now)
}

fn Plant.take_random_step(edit self, has_schedules: Bool, edit rng: random.Rng) {
  at = rng.below(@motors.size)
  match rng.below(25) {
    0 => @switch(at)  // By hand, or by a trip.
    1 => @motors[at].has_fault = rng.below(4) == 0
    2 => match if has_schedules { rng.below(20) } else { 0 } {
      0..=3 => @set_demand(Amount.units(rng.below(13) * 5_000))
      4 | 5 => @set_random_schedule(edit rng)
      6 => @remove_schedule()
      else => {}
    }
    3 => @report(at, obeys: false)
    4..=7 => @wait(rng.below(7) * 15s)
    8 => if rng.below(3) == 0 { @request_random_job(at, edit rng) }
    9 => if @bank.pumps[at].is_released() { @return_from_service(at) }
    10 => if rng.below(3) == 0 { @change_limits(at, edit rng) }
    11 => if rng.below(3) == 0 { @motors[at].change_output(edit rng) }
    12 => @confirm_if_needed(at)
    13 => @motors[at].is_deaf = rng.below(4) == 0
    14 => for _ in 0..2 { @switch(at) }  // Its reports will show only that its starts went up.
    else => @report(at, obeys: not @motors[at].is_deaf)
  }
}

test "the rules hold through lost replies, faults, wear, new limits and switching by hand" (
  seed: u64,
  has_schedules: Bool,
  has_tests: Bool,
) {
  var plant = Plant(300, [100, 200, 200, 350, 300]), rng = random.new(seed)
  for at in 0..plant.motors.size { plant.change_limits(at, edit rng) }
  if has_schedules { plant.set_random_schedule(edit rng) }
  for _ in 0..1_000 {
    was_released = plant.released()
    was_exercising = plant.bank.exercising
    if has_tests and rng.below(40) == 0 {
      plant.ask_for_or_cancel_test(edit rng)
    } else {
      plant.take_random_step(has_schedules, edit rng)
    }

    for at, is_released in plant.released() {
      if is_released and not was_released[at] { plant.check_release(plant.motors[at]) }
    }

    plant.check_shortfall()
    plant.check_tests(was_exercising)
  }
}

test "the flow never dips during a change of pumps" (
  seed: u64,
  is_varied: Bool,
  has_schedule: Bool,
  has_tests: Bool,
) {
  var plant = Plant(300, [100, 200, 200, 350]), rng = random.new(seed)
  if is_varied {
    for at in 0..plant.motors.size {
      plant.change_limits(at, edit rng)
      plant.motors[at].change_output(edit rng)
    }
  }

  if has_schedule { plant.set_random_schedule(edit rng) }
  for _ in 0..100 {
    if rng.below(3) == 0 { plant.set_demand(Amount.units(rng.below(18) * 5_000)) }
    if has_tests and rng.below(8) == 0 { plant.ask_for_or_cancel_test(edit rng) }

    var order = [0, 1, 2, 3]
    rng.shuffle(edit order)
    for at in order {
      before = plant.motors.sum(motor => motor.report().flow)
      plant.report(at)
      expect plant.motors.sum(motor => motor.report().flow) >= min(before, plant.highest_demand(0))
    }

    plant.wait(1m)
  }
}

test "a sound bank that's large enough meets every step, whatever its limits and tests" (
  seed: u64,
) {
  var plant = Plant(0, [100, 200, 200, 150]), rng = random.new(seed)
  plant.now = noon - 2h
  for at in 0..plant.motors.size {
    plant.motors[at].stopped_at = plant.now
    plant.change_limits(at, edit rng)
  }

  plant.set_random_schedule(edit rng)
  plant.run_until(noon - 1m)  // That's time for the longest rest.
  for _ in 0..150 {
    if rng.below(15) == 0 { plant.ask_for_or_cancel_test(edit rng) }
    var order: List<Size> = [0, 1, 2, 3]
    rng.shuffle(edit order)
    plant.run_until(plant.now + 1m, order)
    expect plant.motors.sum(motor => motor.report().flow) >= plant.highest_demand(0)
  }
}

test "idle pumps are exercised after a week, one at a time, and then stop" {
  var plant = Plant(each(0, 500), [500, 100, 100])
  plant.run_until(plant.now + 168h)
  expect plant.motors[1..].all(motor => motor.starts.is_empty())
  plant.run_until(plant.now + 24h)
  for motor in plant.motors[1..] {
    expect motor.starts.size == 1 and motor.run_time == 11m and not motor.is_running
  }

  expect (plant.motors[1].starts[0] - plant.motors[2].starts[0]).abs() >= 11m
}

test "a pump that's seized neither stops the duty pump nor keeps another from its exercise" {
  var plant = Plant(100, [100, 100, 50])
  plant.run_until(plant.now + 168h)
  plant.motors[1].is_deaf = true
  for _ in 0..60 {
    plant.run_until(plant.now + 1m)
    expect plant.motors[0].is_running
  }

  expect plant.motors[2].run_time == 11m
}

test "a pump that's returned gets one exercise if it was worn, even after an overhaul" {
  is_worn = each(true, false)
  var plant = Plant(100, [100])
  if is_worn { plant.motors[0].output = 99.99 }
  plant.run_until(plant.now + 30m)
  plant.set_demand(0)
  plant.request(0)
  plant.run_until(plant.now + 2m)
  expect plant.bank.pumps[0].is_released()

  before = plant.motors[0].run_time
  plant.return_from_service(0, if each(true, false) { 9000 } else { none })
  expect plant.bank.pumps[0].expected_flow() == plant.motors[0].output
  plant.run_until(plant.now + 2h)
  expect plant.motors[0].run_time - before == if is_worn { 11m } else { 0s }
}

test "every test is done in the end, whatever the demand, the limits and the wear" (seed: u64) {
  var plant = Plant(0, [100, 200, 200, 350]), rng = random.new(seed)
  for at in 0..plant.motors.size {
    plant.change_limits(at, edit rng)
    plant.motors[at].change_output(edit rng)
  }

  for at in 0..plant.motors.size {
    plant.set_demand(Amount.units(rng.below(18) * 5_000))
    plant.run_until(plant.now + rng.below(30) * 1m)
    plant.ask_for_test(at)
  }

  // That's time for the longest rest, and for a run of each pump.
  plant.run_until(plant.now + 90m + 5 * 13m)
  for at, pump in plant.bank.pumps {
    expect pump.test_requested_at is none and pump.last_test?.flow == plant.motors[at].output
  }
}
