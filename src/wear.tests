import ./fixtures { noon, ready_bank, ready_pump, stopped }
import ./plant { Plant }
import ./pump { Capacity }
import ./units { Flow, Hours }

fn due_in(name: Name, hours: Amount) -> Pump {
  var pump = ready_pump(name, 100)
  pump.settings.overhaul_at_hours = stopped.hours + hours
  pump
}

test "close pumps are pushed apart, even from a tie, and distant ones are left alone" {
  pumps = [
    due_in("a", 500),
    due_in("b", 600),
    due_in("c", 2000),
    due_in("d", 2000),
    due_in("e", 936),
  ]
  expect pumps.map(pump => cost(pump, pumps)) == [-236, 236, -336, 336, 0]
}

test "pumps are crowded if they're under a week apart, or both overdue" {
  pumps = [due_in("a", -100), due_in("b", 0), due_in("c", 167.99), due_in("d", 168)]
  expect crowded_with(pumps[0], pumps) == ["b", "c"]
}

test "a week begins at Monday's midnight in Singapore" {
  expect "{earliest_week(147.99, noon)}" == "2027-03-01"
  expect "{earliest_week(148, noon)}" == "2027-03-08"
  expect "{earliest_week(-500, noon)}" == "2027-03-01"
  expect earliest_week(10_000_000, noon).year == 3167
}

test "an overdue pump runs only if the others aren't enough" {
  var bank = ready_bank(100, [100, 300])
  bank.pumps[0].settings.overhaul_at_hours = stopped.hours
  expect bank.answer_report(0, stopped, noon) == :standby
  bank.demand = :steady(301)
  expect bank.answer_report(0, stopped, noon) == :running
}

// Runs pumps that begin with equal wear for 26 weeks, and returns the week of each overhaul.
fn overhaul_weeks(capacities: [Capacity], by_day: Flow, by_night: Flow) -> List<Int> {
  var plant = Plant(by_day, capacities), weeks = List<Int>()
  for edit pump in plant.bank.pumps { pump.settings.overhaul_at_hours = 1200 }
  while plant.now < noon + 26 * 168h {
    elapsed = plant.now - noon
    plant.set_demand(if (elapsed / 12h) % 2 == 0 { by_day } else { by_night })
    for at in 0..capacities.size {
      plant.report(at)
      edit pump = plant.bank.pumps[at]
      if pump.is_overdue() {
        weeks.push(elapsed / 168h)
        pump.settings.overhaul_at_hours += 1200
      }
    }

    plant.wait(4m)
  }

  // Steering mustn't wear them out with starts instead.
  expect plant.motors.all(motor => motor.starts.size <= 2 * 7 * 26)
  weeks
}

test "pumps that begin with equal wear fall due in different weeks" {
  set_time_limit(120s)
  weeks = match each(0..4) {
    0 => overhaul_weeks([100, 100, 100], 200, 200)
    1 => overhaul_weeks([100, 100, 100, 100], 300, 200)
    2 => overhaul_weeks([400, 300, 250, 150], 600, 350)
    else => overhaul_weeks([500, 450, 300, 300, 200], 1100, 700)
  }

  expect weeks.size >= 4
  expect Set.of(weeks).keys() == weeks
}
