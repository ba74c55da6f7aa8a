import random
import ./bank { Bank }
import ./fixtures { local, noon, ready_bank, ready_pump, running, stopped }
import ./plant { Plant, new_plant }
import ./pump { Capacity, Report }
import ./units { Flow, Hours }

fn due_in(name: Name, hours: Amount) -> Pump {
  var pump = ready_pump(name, 100)
  pump.settings.overhaul_at_hours = stopped.hours + hours
  pump
}

test "close pumps are pushed apart, even from a tie, and distant ones are left alone" {
  pumps = [
    due_in("a", 500),
    due_in("b", 600),
    due_in("c", 2000),
    due_in("d", 2000),
    due_in("e", 936),
  ]
  expect pumps.map(pump => cost(pump, pumps)) == [-236, 236, -336, 336, 0]
}

test "pumps are crowded if they're under a week apart, or both due" {
  pumps = [due_in("a", -100), due_in("b", 0), due_in("c", 167.99), due_in("d", 168)]
  expect crowded_with(pumps[0], pumps) == ["b", "c"]
}

test "a week begins at Monday's midnight in Singapore" {
  expect "{earliest_week(147.99, noon)}" == "2027-03-01"
  expect "{earliest_week(148, noon)}" == "2027-03-08"
  expect "{earliest_week(-500, noon)}" == "2027-03-01"
  expect earliest_week(10_000_000, noon).year == 3167
}

test "a pump that's due for overhaul runs only if the others aren't enough" {
  var bank = ready_bank(100, [100, 300])
  bank.pumps[0].settings.overhaul_at_hours = stopped.hours
  expect bank.answer_report(0, stopped, noon) == :standby
  bank.demand = :steady(301)
  expect bank.answer_report(0, stopped, noon) == :running
}

// Each pump reports that it's stopped. Returns those that are then on duty.
fn Bank.duty_at(edit self, now: Moment) -> List<Name> {
  for edit pump in @pumps { pump.record(stopped, now) }
  @review(now)
  @duty
}

// Returns a bank whose first pump falls due at noon, when the week has 148 hours to go. The second
// is a better fit than the third.
fn bank_with_one_due(second_left: Amount) -> Bank {
  var bank = ready_bank(100, [100, 100, 200])
  bank.pumps[0].settings.overhaul_at_hours = stopped.hours
  bank.pumps[1].settings.overhaul_at_hours = stopped.hours + second_left
  bank.review(noon)
  bank
}

test "a pump sits out just if it could fall due in the week that another has" {
  expect bank_with_one_due(147.99).overhaul_week.sitting_out == ["p1"]
  expect bank_with_one_due(148).overhaul_week.sitting_out.is_empty()
}

test "a pump sits out until the week ends, though the first is overhauled or removed" {
  var bank = bank_with_one_due(40)
  if each(true, false) {
    bank.pumps[0].return_from_service(20_000)
  } else {
    _ = bank.pumps.remove(0)
  }

  midnight = local("mon 00:00") + 168h
  expect not bank.duty_at(midnight - 1us).has("p1") and bank.overhaul_week.sitting_out == ["p1"]
  bank.review(midnight)
  expect bank.overhaul_week.sitting_out.is_empty()
}

test "a pump that's still due in the next week makes no other sit out" {
  var bank = bank_with_one_due(40)
  bank.review(noon + 168h)
  expect bank.overhaul_week.sitting_out.is_empty()
}

test "a pump doesn't sit out once it's overhauled, or for having fallen due itself" {
  var bank = bank_with_one_due(40)
  bank.pumps[0].settings.overhaul_at_hours += 20
  bank.pumps[1].return_from_service(8_000)
  expect bank.duty_at(noon + 1h) == ["p0"] and bank.overhaul_week.sitting_out.is_empty()
}

test "a pump that sits out runs for a test or exercise, or while the others aren't enough" {
  var bank = bank_with_one_due(40)
  bank.demand = :steady(300)
  expect bank.duty_at(noon) == ["p0", "p2"]

  before = copy bank.pumps
  match each(0..3) {
    0 => bank.pumps[1].request_test(noon)
    1 => bank.pumps[1].idle_since = noon - 168h
    else => bank.pumps[0].rest_began_at = noon
  }

  expect bank.duty_at(noon).has("p1")
  bank.pumps = before
  expect bank.duty_at(noon + 1m) == ["p0", "p2"]
}

test "a duty pump is relieved as soon as another falls due" {
  var bank = ready_bank(200, [100, 100, 100, 100])
  for edit pump in bank.pumps[..2] { pump.settings.overhaul_at_hours = stopped.hours + 1 }
  bank.duty = ["p0", "p1"]
  bank.chosen_at = noon
  bank.chosen_for = 200
  expect bank.duty_at(noon) == ["p0", "p1"]
  _ = bank.answer_report(0, Report { ..running, hours: stopped.hours + 1 }, noon)
  expect not bank.duty.has("p1")
}

// An overhaul is either done on the spot, and gives 1,200 more hours, or the pump is requested for
// it, and returned 8 hours after its release with 8,000.
type Overhauls = on_the_spot | on_request

// Runs the plant, and returns the week in which each overhaul falls due. The demand takes each of
// `demands` in turn, for 12 hours.
fn Plant.overhaul_weeks(
  edit self,
  weeks: Int,
  report_every: Duration,
  demands: [Flow],
  overhauls: Overhauls,
) -> List<Int> {
  began = @now
  var due = List<Int>()
  while @now < began + weeks * 168h {
    @set_demand(demands[((@now - began) / 12h) % demands.size])
    for at in 0..@motors.size {
      @report(at)
      pump = @bank.pumps[at]
      if pump.is_due_for_overhaul() and pump.service is none {
        due.push((@now - began) / 168h)
        match overhauls {
          :on_the_spot => @bank.pumps[at].settings.overhaul_at_hours += 1_200
          :on_request => @request(at)
        }
      } else if pump.service?.released_at is some(released) and @now - released >= 8h {
        @return_from_service(at, pump.report.map(report => report.hours + 8_000))
      }
    }

    @wait(report_every)
  }

  due
}

test "pumps that begin with equal wear fall due in different weeks" {
  set_time_limit(120s)
  (capacities, demands): (List<Capacity>, List<Flow>) = match each(0..4) {
    0 => ([100, 100, 100], [200])
    1 => ([100, 100, 100, 100], [300, 200])
    2 => ([400, 300, 250, 150], [600, 350])
    else => ([500, 450, 300, 300, 200], [1100, 700])
  }

  var plant = Plant(demands[0], capacities)
  for edit pump in plant.bank.pumps { pump.settings.overhaul_at_hours = 1_200 }
  weeks = plant.overhaul_weeks(26, report_every: 4m, demands: demands, overhauls: :on_the_spot)
  expect weeks.size >= 4 and Set.of(weeks).keys() == weeks

  // Steering mustn't wear them out with starts instead.
  expect plant.motors.all(motor => motor.starts.size <= 2 * 7 * 26)
}

// Returns stopped pumps with these hours left, which have rested by Monday's midnight.
fn wearing_plant(hours_left: [Hours]) -> Plant {
  var plant = new_plant(0, List.filled(hours_left.size, 400), 600, local("mon 00:00") - 10m)
  for at, hours in hours_left { plant.bank.pumps[at].settings.overhaul_at_hours = hours }
  plant.report_all()
  plant.run_until(local("mon 00:00"))
  plant
}

test "pumps that are nearly due take a week each" {
  var plants = [wearing_plant([10, 40, 70, 5_000]), wearing_plant([50, 50, 50])]
  for edit plant in plants {
    weeks = plant.overhaul_weeks(4, report_every: 1m, demands: [380], overhauls: :on_request)
    expect weeks.size == 3 and Set.of(weeks).keys() == weeks
  }
}

test "no two pumps fall due in a week, while one with many hours left would do" (seed: u64) {
  var rng = random.new(seed)
  var hours_left =
    List<Hours>.filled_by(2 + rng.below(3), _ => Amount.units(100 + rng.below(20_000)))
  hours_left.push(5_000)
  rng.shuffle(edit hours_left)
  var plant = wearing_plant(hours_left)

  // An exercise is allowed to use up the last minutes of a pump that sits out.
  for edit pump in plant.bank.pumps { pump.settings.exercise_after_hours = 1_000 }
  weeks = plant.overhaul_weeks(2, report_every: 4m, demands: [380], overhauls: :on_request)
  expect not weeks.is_empty() and Set.of(weeks).keys() == weeks
}
