import random
import ./bank { Bank }
import ./fixtures {
  day_and_night, local, new_pump, noon, random_schedule, ready_bank, running, stopped,
  stopped_after_run,
}
import ./schedule { Schedule }
import ./pump { Capacity, Report, Role, ServiceRequest, Settings, Terms }

fn Bank.outlook(self, at: Size, now: Moment) -> Outlook {
  outlooks(@pumps, @demand, now)[at] else panic("it isn't waiting")
}

test "a pump is released exactly if the rest can do without their largest" {
  (at, demand) = (each(0..4), each(0..9))
  var bank = ready_bank(Amount.units(demand * 10_000), [100, 200, 300, 300])
  bank.request_service(at, "ming", noon)
  expect bank.pumps[at].is_released() == (demand <= [5, 4, 3, 3][at])
}

test "a running pump hands over first, and a later request doesn't take its place" {
  var bank = ready_bank(100, [100, 100, 100])
  expect bank.answer_report(0, running, noon) == :running
  bank.request_service(0, "ming", noon)
  now = noon + 1s
  for at in [1, 2] { bank.request_service(at, "ming", now) }
  expect bank.outlook(0, now) == :releasing and bank.outlook(2, now) == :lacks(100)
  expect bank.answer_report(1, stopped, now) == :running
  expect bank.answer_report(0, running, now) == :running
  expect bank.answer_report(1, running, now) == :running
  expect bank.answer_report(0, running, now) == :resting
  expect not bank.pumps.any(pump => pump.is_released())
  expect bank.answer_report(0, stopped_after_run, now + 2m) == :resting
  expect bank.pumps.map(pump => pump.is_released()) == [true, false, false]
}

test "a request waits for another pump's rest, and is met at the time that it was given" {
  var bank = ready_bank(100, [100, 100, 100])
  _ = bank.answer_report(1, stopped_after_run, noon)
  bank.request_service(2, "ming", noon)
  expect bank.outlook(2, noon) == :spare_at(noon + 2m)
  expect bank.answer_report(2, stopped, noon + 2m - 1ms) == :standby
  expect bank.answer_report(2, stopped, noon + 2m) == :resting and bank.pumps[2].is_released()
}

test "a pump with a fault is no reserve" {
  var bank = ready_bank(70, [100, 100, 100, 50])
  _ = bank.answer_report(1, Report { ..stopped, fault: "no power" }, noon)
  bank.request_service(2, "ming", noon)
  expect bank.outlook(2, noon) == :lacks(20)
}

test "a worn pump is no better a reserve for a lower capacity, or for any while it's running" {
  (is_running, capacity) = each((false, 90), (true, 90), (true, 101))
  var bank = ready_bank(80, [100, 100, 100])
  for time in [noon - 2m, noon] { bank.pumps[0].record(Report { ..running, flow: 60 }, time) }
  now = noon + 2m
  for time in [noon, now] {
    bank.pumps[0].record(Report { ..running, running: is_running, flow: 60 }, time)
  }

  bank.request_service(2, "ming", now)
  bank.set_settings(0, Settings {
    ..bank.pumps[0].settings,
    capacity: Amount.units(100 * capacity),
  })

  bank.settle(now)
  expect not bank.pumps[2].is_released() and bank.outlook(2, now) == :lacks(20)
}

test "a pump that didn't stop is a reserve only for the flow that it reports" {
  var bank = ready_bank(0, [100, 100, 100])
  report = Report { ..running, flow: 60 }
  expect bank.answer_report(0, report, noon) == :resting
  bank.demand = :steady(80)
  expect bank.answer_report(1, stopped, noon + 1m) == :running
  bank.request_service(2, "ming", noon + 1m)
  expect bank.answer_report(0, report, noon + 2m) == :running
  expect not bank.pumps[2].is_released() and bank.outlook(2, noon + 2m) == :lacks(20)
}

test "a silent pump is no reserve, but can be released once its stop is confirmed" {
  var bank = ready_bank(100, [100, 100, 100])
  _ = bank.answer_report(0, running, noon)
  for at in [1, 2] { _ = bank.answer_report(at, stopped, noon + 5m) }
  for at in [2, 0] { bank.request_service(at, "ming", noon + 5m) }
  expect not bank.pumps.any(pump => pump.is_released())
  bank.pumps[0].confirm_stop()
  bank.settle(noon + 5m)
  expect bank.pumps.map(pump => pump.is_released()) == [true, false, false]
}

test "a silent pump that was last seen stopped, or never reported, needs no confirmation" {
  var bank = ready_bank(0, [100])
  bank.pumps.push(new_pump("p1", 100))
  at = each(0..2)
  expect not bank.pumps[at].needs_confirmation(noon + 1h)
  bank.request_service(at, "ming", noon + 1h)
  expect bank.pumps[at].is_released()
}

test "a clock that's set back a year neither hastens a release nor puts it off for a year" {
  var bank = ready_bank(100, [100])
  expect bank.answer_report(0, stopped, noon + 8760h) == :running
  bank.demand = :steady(0)
  bank.request_service(0, "ming", noon)
  for time in [0s, 2m - 1ms, 2m] {
    _ = bank.answer_report(0, stopped, noon + time)
    expect bank.pumps[0].is_released() == (time == 2m)
  }
}

test "a pump that has just been told to start isn't released" {
  var bank = ready_bank(100, [100, 100, 100])
  expect bank.answer_report(0, stopped, noon) == :running
  bank.request_service(0, "ming", noon)
  expect not bank.pumps[0].is_released()
}

test "a pump whose start is called off, or that trips, isn't released while it may yet obey" {
  var bank = ready_bank(100, [100, 100, 100])
  report = each(stopped, running)
  expect bank.answer_report(0, report, noon) == :running
  bank.request_service(0, "ming", noon)

  // If these answers are lost, the last that its controller heard was `running`.
  for time in [1s, 2m - 1ms, 2m] {
    expect bank.answer_report(0, Report { ..report, running: false }, noon + time) != :running
    expect bank.pumps[0].is_released() == (time == 2m)
  }
}

test "a released pump stays out in a shortfall, until it's returned" {
  var bank = ready_bank(0, [100])
  bank.request_service(0, "ming", noon)
  bank.demand = :steady(100)
  expect bank.answer_report(0, stopped, noon) == :resting and bank.planned(noon).shortfall == 100
  bank.pumps[0].return_from_service(none)
  expect bank.answer_report(0, stopped, noon) == :running
}

test "a request isn't promised a reserve that a later one will have used" {
  var bank = ready_bank(180, [300, 50, 100, 100, 30])
  _ = bank.answer_report(4, stopped_after_run, noon)
  bank.request_service(0, "ming", noon)
  expect bank.outlook(0, noon) == :spare_at(noon + 2m)

  // The second request passes the first when p3's rest ends, a minute before p4's does.
  bank.pumps[3].settings.rest_seconds = 60
  _ = bank.answer_report(3, stopped_after_run, noon)
  bank.request_service(1, "ming", noon + 1s)
  expect bank.outlook(1, noon + 1s) == :spare_at(noon + 1m)
  expect bank.outlook(0, noon + 1s) == :lacks(50)
}

fn Bank.released(self) -> List<Bool> { @pumps.map(pump => pump.is_released()) }

// Returns a bank of stopped pumps that are all in contact at that time.
fn scheduled_bank(demand: Demand, capacities: [Capacity], now: Moment) -> Bank {
  var bank = ready_bank(0, capacities)
  bank.demand = demand
  for edit pump in bank.pumps { pump.record(stopped, now) }
  bank
}

test "a stretch takes in the step that begins at its very end" {
  (now, fits) = each((local("mon 22:00:59") + 999_999us, true), (local("mon 22:01"), false))
  var bank = scheduled_bank(day_and_night(750, 350), [400, 300, 250, 150], now)
  bank.request_service(0, "ming", now, Terms { minutes: 534 })
  expect bank.pumps[0].is_released() == fits
}

test "until its not_before, a pump is chosen for duty as if it weren't requested" {
  var bank = ready_bank(100, [100, 150, 150])
  bank.request_service(0, "ming", noon, Terms { not_before: noon + 1m })
  expect bank.duty == ["p0"]
  bank.settle(noon + 1m - 1us)
  expect bank.duty == ["p0"] and not bank.pumps[0].is_released()
  bank.settle(noon + 1m)
  expect bank.pumps[0].is_released()
}

test "a request whose stretch stops fitting during its handover waits again" {
  now = local("tue 05:54")
  var bank = scheduled_bank(day_and_night(200, 100), [100, 100, 100], now)
  expect bank.answer_report(0, running, now) == :running
  bank.request_service(0, "ming", now, Terms { minutes: 60 })
  expect releasing(bank.pumps, bank.demand, now) == [0]
  expect releasing(bank.pumps, bank.demand, now + 1m).is_empty()
  _ = bank.answer_report(0, stopped_after_run, now + 2m)
  expect not bank.pumps[0].is_released()
}

test "a later request passes one that's handing over only if it leaves what that one needs" {
  now = local("mon 23:00")
  var bank = scheduled_bank(day_and_night(300, 100), [100, 100, 100, 100, 100, 50], now)
  expect bank.answer_report(0, running, now) == :running
  bank.request_service(0, "ming", now)
  for at in [4, 5] {
    bank.request_service(at, "ming", now + at * 1s, Terms { minutes: 60 })
  }

  expect bank.released() == [false, false, false, false, false, true]
}

test "requests that fit at the same step are met in order, each with its stretch covered" {
  evening = local("mon 21:59")
  var bank = scheduled_bank(day_and_night(300, 230), [100, 100, 100, 100, 100, 50], evening)
  bank.demand.set_by_hand(1_000, evening)
  bank.request_service(0, "ming", evening)
  for at in [4, 5] {
    bank.request_service(at, "ming", evening + at * 1s, Terms { minutes: 60 })
  }

  bank.settle(evening + 1m)
  expect bank.released() == [true, false, false, false, false, false]
  bank.settle(evening + 1m)
  expect bank.released() == [true, false, false, false, true, false]
}

test "a job that's years off is given its first step, and doesn't add to what another lacks" {
  var bank = scheduled_bank(day_and_night(750, 350), [400, 300, 250, 150], noon)
  years = 52_000 * 168h
  bank.request_service(3, "ming", noon, Terms { minutes: 60, not_before: noon + years })
  bank.request_service(0, "ming", noon + 1s)
  expect bank.outlook(3, noon + 1s) == :spare_at(local("mon 22:00") + years)
  expect bank.outlook(0, noon + 1s) == :lacks(350)
}

test "a job lacks what its easiest stretch does, among those that begin once the holds have ended" {
  var bank = scheduled_bank(day_and_night(750, 500), [400, 300, 250, 150], noon)
  bank.request_service(0, "ming", noon, Terms { minutes: 60 })
  expect bank.outlook(0, noon) == :lacks(100)
  bank.demand.set_by_hand(450, noon)
  expect bank.outlook(0, noon) == :lacks(50)

  // The hand-set demand ends at 22:00, which is before this pump's rest does.
  bank.pumps[0].settings.rest_seconds = 3 * 3_600
  bank.pumps[0].record(stopped_after_run, noon)
  expect bank.outlook(0, noon) == :lacks(100)
}

// Every rest and start in `waiting_bank` ends at a multiple of this.
const tick = 1m

fn Bank.repeat_reports(edit self, now: Moment) {
  for at in 0..@pumps.size {
    _ = @answer_report(at, @pumps[at].report else panic("it has reported"), now)
  }
}

// Returns a bank in which p0 carries the demand, so that no other pump is told to start. The others
// may be resting, out of starts, worn or faulted, and some are requested, in any order.
fn waiting_bank(edit rng: random.Rng) -> Bank {
  var bank = ready_bank(300, [300])
  for number in 1..=5 {
    var pump = new_pump("p{number}", Amount.units(5_000 * (1 + rng.below(5))))
    pump.settings.overhaul_at_hours += Amount.units(100_000 * number)
    pump.settings.rest_seconds = 60 * rng.below(70)
    pump.settings.max_starts_per_hour = 1 + rng.below(3)
    if rng.below(4) == 0 { pump.settled_flow = 33.33 }

    var report = Report { ..stopped, starts_last_hour: rng.below(3) }
    if rng.below(10) == 0 { report.fault = "tripped" }
    for time in [noon - rng.below(60) * tick, noon] { pump.record(report, time) }
    if rng.below(2) == 0 {
      pump.service = ServiceRequest { made_by: "ming", made_at: noon - rng.below(3) * tick }
    }

    bank.pumps.push(pump)
  }

  _ = bank.answer_report(0, running, noon)
  bank
}

test "each request is met at the time that's given, or never if it lacks flow" (seed: u64) {
  var rng = random.new(seed)
  for _ in 0..10 {
    var bank = waiting_bank(edit rng), promised = List<Moment?>()
    for at, pump in bank.pumps {
      is_waiting = pump.service is not none and not pump.is_released()
      promised.push(
        if is_waiting and bank.outlook(at, noon) is :spare_at(time) {
          time
        } else {
          pump.service?.released_at
        }
      )
    }

    for ticks in 1..=75 {
      for early in [1ms, 0ms] { bank.repeat_reports(noon + ticks * tick - early) }
    }

    expect bank.pumps.map(pump => pump.service?.released_at) == promised
  }
}

test "the oldest request is met if the demand falls by what it lacks, and by no less" (seed: u64) {
  var rng = random.new(seed), bank = waiting_bank(edit rng)
  for ticks in 1..=75 { bank.repeat_reports(noon + ticks * tick) }
  now = noon + 75 * tick
  waiting = bank.pumps.filter(pump => pump.service is not none and not pump.is_released())
  oldest = waiting.min_by(pump => pump.service?.made_at else now) else return
  at = bank.find(oldest.name) else panic("it's in the bank")
  :lacks(flow) = bank.outlook(at, now) else panic("every rest has ended")

  enough = bank.demand.at(now) - flow
  for demand in [enough + 0.01, enough] {
    var lowered = copy bank
    lowered.demand = :steady(demand)
    lowered.settle(now)
    expect lowered.pumps[at].is_released() == (demand == enough)
  }
}

// Returns stopped pumps, of which some are resting and some are requested, with any terms.
fn pumps_with_jobs(edit rng: random.Rng) -> List<Pump> {
  var pumps = List<Pump>()
  for number in 0..6 {
    var pump = new_pump("p{number}", Amount.units(5_000 * (1 + rng.below(4))))
    pump.settings.rest_seconds = 900 * [0, 0, 1, rng.below(100)][rng.below(4)]
    pump.record(stopped, noon)
    if number == 0 or rng.below(2) == 0 {
      var terms = Terms {}
      if rng.below(4) > 0 {
        terms.minutes = 1 + rng.below([30, 600, 11_000][rng.below(3)])
      }

      if rng.below(3) == 0 { terms.not_before = noon + (rng.below(200) - 10) * 15m }
      pump.service = ServiceRequest { made_by: "ming", made_at: noon - rng.below(3) * tick, terms }
    }

    pumps.push(pump)
  }

  pumps
}

// Returns when each pump is released, if the bank is left for longer than a week after every wait.
fn wait_it_out(take pumps: List<Pump>, demand: Demand) -> List<Moment?> {
  for quarter in 0..10 * 96 {
    for now in [max(noon + quarter * 15m - 1us, noon), noon + quarter * 15m] {
      for edit pump in pumps { pump.record(stopped, now) }
      while not releasing(pumps, demand, now).is_empty() { release_due(edit pumps, demand, now) }
    }
  }

  pumps.map(pump => pump.service?.released_at)
}

test "under a schedule, each job is released at the time that's given, or never" (seed: u64) {
  var rng = random.new(seed), demand = Demand.scheduled(random_schedule(edit rng), none)
  if rng.below(3) == 0 {
    demand.set_by_hand(Amount.units(5_000 * rng.below(13)), noon)
  }

  pumps = pumps_with_jobs(edit rng)
  promised = outlooks(pumps, demand, noon).map(outlook => match outlook {
    some(:releasing) => some(noon)
    some(:spare_at(time)) => some(time)
    some(:lacks(_)) | none => none
  })

  expect wait_it_out(pumps, demand) == promised
}

fn lowered(schedule: Schedule, by: Amount) -> Demand {
  var steps = copy schedule.steps
  for at in 0..steps.size { steps[at].demand = max(steps[at].demand - by, 0) }
  :scheduled(Schedule { ..schedule, steps }, none)
}

test "a lone job is met if the schedule falls by what it lacks, and by no less" (seed: u64) {
  var rng = random.new(seed), pumps = pumps_with_jobs(edit rng)[..3].map(pump => copy pump)
  for edit pump in pumps[1..] { pump.service = none }
  schedule = random_schedule(edit rng)
  some(:lacks(flow)) = outlooks(pumps, lowered(schedule, 0), noon)[0] else return
  expect wait_it_out(pumps, lowered(schedule, flow))[0] is not none
  expect wait_it_out(pumps, lowered(schedule, flow - 0.01))[0] is none
}

test "a pump is kept running for a release just if that needs it" {
  (count, expected) = each((3, Role.running), (4, Role.resting))
  var bank = ready_bank(100, List.filled(count, 100))
  for edit pump in bank.pumps[..3] { pump.record(running, noon) }
  bank.request_service(2, "ming", noon)
  expect bank.answer_report(1, running, noon) == expected
  expect bank.answer_report(2, running, noon) == :resting
  _ = bank.answer_report(2, stopped_after_run, noon + 1m)
  expect bank.pumps[2].is_released() and bank.answer_report(1, running, noon + 1m) == :resting
}

test "no pump is kept running for a silent one's release, unless that's known to be stopped" {
  (evening, last_report) = (local("mon 21:59"), each(stopped, running))
  var bank = scheduled_bank(day_and_night(200, 100), [100, 100, 100], evening - 1h)
  bank.pumps[2].record(last_report, evening - 1h)
  for at in 0..2 { _ = bank.answer_report(at, running, evening) }
  bank.request_service(2, "ming", evening, Terms { minutes: 60 })
  role = bank.answer_report(1, running, evening + 1m)
  expect (role is :running, bank.pumps[2].is_released())
    == (not last_report.running, not last_report.running)
}

test "a pump is kept running for a job that fits, and only waits for an older one" {
  now = local("mon 23:00")
  var bank = scheduled_bank(day_and_night(300, 230), [100, 100, 100, 100, 100, 50], now)
  for at in [0, 1, 2, 3, 5] { bank.pumps[at].record(running, now) }
  bank.pumps[5].settings.overhaul_at_hours = running.hours  // so that it's off duty
  bank.pumps[0].service = ServiceRequest { made_by: "ming", made_at: now - 1s }
  bank.request_service(4, "ming", now, Terms { minutes: 60 })
  expect releasing(bank.pumps, bank.demand, now) == [0] and not bank.duty.has("p5")
  expect bank.answer_report(5, running, now) == :running
}
