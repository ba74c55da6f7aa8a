import ./bank { Bank }
import ./fixtures { local, noon, ready_bank, ready_pump, running, stopped }
import ./plant { Plant }
import ./pump { Capacity, Report }
import ./units { Flow, Hours }

fn due_in(name: Name, hours: Amount) -> Pump {
  var pump = ready_pump(name, 100)
  pump.settings.overhaul_at_hours = stopped.hours + hours
  pump
}

test "close pumps are pushed apart, even from a tie, and distant ones are left alone" {
  pumps = [
    due_in("a", 500),
    due_in("b", 600),
    due_in("c", 2000),
    due_in("d", 2000),
    due_in("e", 936),
  ]
  expect pumps.map(pump => cost(pump, pumps)) == [-236, 236, -336, 336, 0]
}

test "pumps are crowded if they're under a week apart, or both overdue" {
  pumps = [due_in("a", -100), due_in("b", 0), due_in("c", 167.99), due_in("d", 168)]
  expect crowded_with(pumps[0], pumps) == ["b", "c"]
}

test "a week begins at Monday's midnight in Singapore" {
  expect "{earliest_week(147.99, noon)}" == "2027-03-01"
  expect "{earliest_week(148, noon)}" == "2027-03-08"
  expect "{earliest_week(-500, noon)}" == "2027-03-01"
  expect earliest_week(10_000_000, noon).year == 3167
}

test "an overdue pump runs only if the others aren't enough" {
  var bank = ready_bank(100, [100, 300])
  bank.pumps[0].settings.overhaul_at_hours = stopped.hours
  expect bank.answer_report(0, stopped, noon) == :standby
  bank.demand = :steady(301)
  expect bank.answer_report(0, stopped, noon) == :running
}

// Each pump reports that it's stopped. Returns those that are then on duty.
fn Bank.duty_at(edit self, now: Moment) -> List<Name> {
  for edit pump in @pumps { pump.record(stopped, now) }
  @review(now)
  @duty
}

// Returns a bank whose first pump falls due at noon, when the week has 148 hours to go. The second
// is a better fit than the third.
fn bank_with_one_due(second_left: Amount) -> Bank {
  var bank = ready_bank(100, [100, 100, 200])
  bank.pumps[0].settings.overhaul_at_hours = stopped.hours
  bank.pumps[1].settings.overhaul_at_hours = stopped.hours + second_left
  bank.review(noon)
  bank
}

test "a pump is spared just if it could fall due in the week that another has" {
  expect bank_with_one_due(147.99).sparing.spared == ["p1"]
  expect bank_with_one_due(148).sparing.spared.is_empty()
}

test "a pump is spared until the week ends, though the first is overhauled or removed" {
  var bank = bank_with_one_due(40)
  if each(true, false) {
    bank.pumps[0].return_from_service(20_000)
  } else {
    _ = bank.pumps.remove(0)
  }

  midnight = local("mon 00:00") + 168h
  expect not bank.duty_at(midnight - 1us).has("p1") and bank.sparing.spared == ["p1"]
  bank.review(midnight)
  expect bank.sparing.spared.is_empty()
}

test "a pump that's still overdue in the next week spares no other" {
  var bank = bank_with_one_due(40)
  bank.review(noon + 168h)
  expect bank.sparing.spared.is_empty()
}

test "a pump isn't spared once it's overhauled, or for having fallen due itself" {
  var bank = bank_with_one_due(40)
  bank.pumps[0].settings.overhaul_at_hours += 20
  bank.pumps[1].return_from_service(8_000)
  expect bank.duty_at(noon + 1h) == ["p0"] and bank.sparing.spared.is_empty()
}

test "a spared pump runs for a test or exercise, or if the others aren't enough, and no longer" {
  var bank = bank_with_one_due(40)
  bank.demand = :steady(300)
  expect bank.duty_at(noon) == ["p0", "p2"]

  before = copy bank.pumps
  match each(0..3) {
    0 => bank.pumps[1].request_test(noon)
    1 => bank.pumps[1].worked_at = noon - 168h
    else => bank.pumps[0].turned_at = noon
  }

  expect bank.duty_at(noon).has("p1")
  bank.pumps = before
  expect bank.duty_at(noon + 1m) == ["p0", "p2"]
}

test "a duty pump is relieved as soon as another falls due" {
  var bank = ready_bank(200, [100, 100, 100, 100])
  for edit pump in bank.pumps[..2] { pump.settings.overhaul_at_hours = stopped.hours + 1 }
  bank.duty = ["p0", "p1"]
  bank.chosen_at = noon
  bank.chosen_for = 200
  expect bank.duty_at(noon) == ["p0", "p1"]
  _ = bank.answer_report(0, Report { ..running, hours: stopped.hours + 1 }, noon)
  expect not bank.duty.has("p1")
}

// Runs pumps that begin with equal wear for 26 weeks, and returns the week of each overhaul.
fn overhaul_weeks(capacities: [Capacity], by_day: Flow, by_night: Flow) -> List<Int> {
  var plant = Plant(by_day, capacities), weeks = List<Int>()
  for edit pump in plant.bank.pumps { pump.settings.overhaul_at_hours = 1200 }
  while plant.now < noon + 26 * 168h {
    elapsed = plant.now - noon
    plant.set_demand(if (elapsed / 12h) % 2 == 0 { by_day } else { by_night })
    for at in 0..capacities.size {
      plant.report(at)
      edit pump = plant.bank.pumps[at]
      if pump.is_overdue() {
        weeks.push(elapsed / 168h)
        pump.settings.overhaul_at_hours += 1200
      }
    }

    plant.wait(4m)
  }

  // Steering mustn't wear them out with starts instead.
  expect plant.motors.all(motor => motor.starts.size <= 2 * 7 * 26)
  weeks
}

test "pumps that begin with equal wear fall due in different weeks" {
  set_time_limit(120s)
  weeks = match each(0..4) {
    0 => overhaul_weeks([100, 100, 100], 200, 200)
    1 => overhaul_weeks([100, 100, 100, 100], 300, 200)
    2 => overhaul_weeks([400, 300, 250, 150], 600, 350)
    else => overhaul_weeks([500, 450, 300, 300, 200], 1100, 700)
  }

  expect weeks.size >= 4
  expect Set.of(weeks).keys() == weeks
}
