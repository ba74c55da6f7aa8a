// A simulated plant. Its motors know when they really started and stopped, and check each role
// against that, without using any of the service's own bookkeeping.
import random
import ./bank { Bank }
import ./fixtures { new_pump, noon }
import ./pump { Capacity, Report }
import ./units { Amount, Flow }

pub data Motor {
  capacity: Capacity,
  is_running: Bool = false,
  has_fault: Bool = false,
  run_time: Duration = 0s,
  starts: List<Moment> = [],
  stopped_at: Moment = noon,
}

pub data Plant { bank: Bank, motors: List<Motor>, now: Moment = noon }

pub fn Plant.new(demand: Flow, capacities: [Capacity]) -> Plant {
  var bank = Bank { demand }
  for at, capacity in capacities { bank.pumps.push(new_pump("p{at}", capacity)) }
  Plant { bank, motors: capacities.map(capacity => Motor { capacity }) }
}

pub fn Plant.wait(edit self, time: Duration) {
  @now += time
  for edit motor in @motors {
    if motor.is_running { motor.run_time += time }
  }
}

fn Plant.switch(edit self, at: Size) {
  edit motor = @motors[at]
  if motor.is_running { motor.stopped_at = @now } else { motor.starts.push(@now) }
  motor.is_running = not motor.is_running
}

fn Motor.report(self) -> Report {
  Report {
    running: @is_running,
    hours: Amount.units(@run_time / 36s),
    starts: @starts.size,
    flow: if @is_running { @capacity } else { 0 },
    fault: if @has_fault { "tripped" } else { none },
  }
}

pub fn Plant.report(edit self, at: Size, obeys: Bool = true) {
  role = @bank.answer_report(at, @motors[at].report(), @now)
  motor = @motors[at]
  if role is not :resting {
    expect not motor.has_fault and not @bank.pumps[at].is_released()
    if not motor.is_running {
      expect @now - motor.stopped_at >= 2m
      expect motor.starts.last_items(3).count(start => @now - start < 1h) < 3
    }
  }

  if obeys and (role is :running) != motor.is_running { @switch(at) }
}

fn Plant.check_shortfall(self) {
  var bank = copy @bank, flow: Amount = 0, has_standby = false
  bank.review(@now)
  for at, pump in bank.pumps {
    role = bank.role(pump, @now)
    if role is :running { flow += @motors[at].capacity }
    if role is :standby { has_standby = true }
  }

  expect bank.planned(@now).shortfall == if flow < bank.demand { bank.demand - flow } else { 0 }
  expect flow >= bank.demand or not has_standby
}

fn Plant.released_count(self) -> Int { @bank.pumps.count(pump => pump.is_released()) }

// Breaks each pump in turn, in a copy of the bank, which has to leave no shortfall.
fn Plant.check_reserve(self) {
  for at, motor in @motors {
    var bank = copy @bank
    _ = bank.answer_report(at, Report { ..motor.report(), fault: "lost" }, @now)
    expect bank.planned(@now).shortfall == 0
  }
}

fn Plant.take_random_step(edit self, edit rng: random.Rng) {
  at = rng.below(@motors.size)
  match rng.below(20) {
    0 => @switch(at)  // By hand, or by a trip.
    1 => @motors[at].has_fault = rng.below(4) == 0
    2 => @bank.set_demand(Amount.units(rng.below(13) * 5_000))
    3 => @report(at, obeys: false)
    4..=7 => @wait(rng.below(7) * 15s)
    8 => if rng.below(3) == 0 { @bank.request_service(at, "ming", @now) }
    9 => if @bank.pumps[at].is_released() { @bank.pumps[at].return_from_service(none) }
    else => @report(at)
  }
}

test "the rules hold through lost replies, faults and switching by hand" (seed: u64) {
  var plant = Plant(300, [100, 200, 200, 350, 300]), rng = random.new(seed)
  plant.bank.pumps[0].settings.exercise_after_hours = 1
  for _ in 0..1_000 {
    released = plant.released_count()
    plant.take_random_step(edit rng)
    if plant.released_count() > released { plant.check_reserve() }
    plant.check_shortfall()
  }
}

test "the flow never dips during a change of pumps" (seed: u64) {
  var plant = Plant(300, [100, 200, 200, 350]), rng = random.new(seed)
  for _ in 0..100 {
    if rng.below(3) == 0 { plant.bank.set_demand(Amount.units(rng.below(18) * 5_000)) }
    var order = [0, 1, 2, 3]
    rng.shuffle(edit order)
    for at in order {
      before = plant.motors.sum(motor => motor.report().flow)
      plant.report(at)
      expect plant.motors.sum(motor => motor.report().flow) >= min(before, plant.bank.demand)
    }

    plant.wait(1m)
  }
}

fn Plant.run_for(edit self, time: Duration) {
  for _ in 0..time / 1m {
    for at in 0..@motors.size { @report(at) }
    @wait(1m)
  }
}

test "idle pumps are exercised after a week, one at a time, and then stop" {
  var plant = Plant(each(0, 500), [500, 100, 100])
  plant.run_for(168h)
  expect plant.motors[1..].all(motor => motor.starts.is_empty())
  plant.run_for(24h)
  for motor in plant.motors[1..] {
    expect motor.starts.size == 1 and motor.run_time == 11m and not motor.is_running
  }

  expect (plant.motors[1].starts[0] - plant.motors[2].starts[0]).abs() >= 11m
}

test "a pump that's seized neither stops the duty pump nor keeps another from its exercise" {
  var plant = Plant(100, [100, 100, 50])
  plant.run_for(168h)
  for _ in 0..60 {
    for at in 0..3 { plant.report(at, obeys: at != 1) }
    expect plant.motors[0].is_running
    plant.wait(1m)
  }

  expect plant.motors[2].run_time == 11m
}
