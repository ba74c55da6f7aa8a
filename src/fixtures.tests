// Pumps and reports that several files' tests share.
import ./bank { Bank }
import ./pump { Capacity, Pump, Report, Settings }
import ./units { Amount, Flow, Name }

pub const noon = Moment.from_seconds(1_803_902_400)  // Monday 2027-03-01, in UTC

pub const stopped = Report {
  running: false,
  hours: 100,
  starts: 10,
  flow: 0,
  fault: none,
  starts_last_hour: 0,
}

pub const running = Report { running: true, hours: 100, starts: 11, flow: 1000, fault: none }

pub fn new_pump(name: Name, capacity: Capacity) -> Pump {
  Pump {
    name,
    settings: Settings {
      capacity,
      rest_seconds: 120,
      max_starts_per_hour: 3,
      overhaul_at_hours: 8000,
    },
  }
}

// Returns a pump that's stopped, and free to start at noon.
pub fn ready_pump(name: Name, capacity: Capacity) -> Pump {
  var ready = new_pump(name, capacity)
  ready.record(stopped, noon - 1h)
  ready.record(stopped, noon)
  ready
}

// Returns a bank of ready pumps, named p0, p1 and so on, whose overhauls are far apart.
pub fn ready_bank(demand: Flow, capacities: [Capacity]) -> Bank {
  var ready = Bank { demand }
  for at, capacity in capacities {
    ready.pumps.push(ready_pump("p{at}", capacity))
    ready.pumps[at].settings.overhaul_at_hours += Amount.units(100_000 * at)
  }

  ready
}
