// Pumps, reports and schedules that several files' tests share.
import random
import time
import ./bank { Bank }
import ./demand { Demand }
import ./pump { Capacity, Pump, Report, Settings }
import ./schedule { ClockTime, Day, Schedule, Step }
import ./units { Amount, Flow, Name }

pub const noon = Moment.from_seconds(1_803_902_400)  // Monday 2027-03-01, in UTC

pub const stopped = Report {
  running: false,
  hours: 100,
  starts: 10,
  flow: 0,
  fault: none,
  starts_last_hour: 0,
}

pub const running = Report { running: true, hours: 100, starts: 11, flow: 1000, fault: none }

// From a pump that has just run, and so has to rest. It has made one more start than in `stopped`.
pub const stopped_after_run = Report { ..stopped, starts: running.starts }

pub fn new_pump(name: Name, capacity: Capacity) -> Pump {
  Pump {
    name,
    settings: Settings {
      capacity,
      rest_seconds: 120,
      max_starts_per_hour: 3,
      overhaul_at_hours: 8000,
    },
  }
}

// Returns a pump that's stopped, and free to start at noon.
pub fn ready_pump(name: Name, capacity: Capacity) -> Pump {
  var ready = new_pump(name, capacity)
  ready.record(stopped, noon - 1h)
  ready.record(stopped, noon)
  ready
}

// Returns a bank of ready pumps, named p0, p1 and so on, whose overhauls are far apart.
pub fn ready_bank(demand: Flow, capacities: [Capacity]) -> Bank {
  var ready = Bank { demand: :steady(demand) }
  for at, capacity in capacities {
    ready.pumps.push(ready_pump("p{at}", capacity))
    ready.pumps[at].settings.overhaul_at_hours += Amount.units(100_000 * at)
  }

  ready
}

// Reads a time in Singapore, in the week of `noon`, such as "tue 07:00" or "mon 21:59:59".
pub fn local(text: Str) -> Moment {
  day = Day.from_name(text[..3]) else panic("it isn't a day")
  clock = if text.size == 9 { text[4..] + ":00" } else { text[4..] }
  time.parse("2027-03-0{day.number + 1}T{clock}+08:00") else panic("it isn't a time")
}

pub fn day_and_night(by_day: Flow, by_night: Flow) -> Demand {
  morning = Step { at: ClockTime { minute: 7 * 60 }, demand: by_day }
  evening = Step { at: ClockTime { minute: 22 * 60 }, demand: by_night }
  :scheduled(Schedule { steps: [morning, evening] }, none)
}

// Returns a schedule whose steps are on quarter hours, with demands of up to 600.
pub fn random_schedule(edit rng: random.Rng) -> Schedule {
  var steps = List<Step>()
  for _ in 0..[1, 2, 4, 48][rng.below(4)] {
    at = ClockTime { minute: 15 * rng.below(96) }
    var days = Day.all.filter(day => not steps.any(step => step.at == at and step.days.has(day)))
    if days.is_empty() { continue }
    rng.shuffle(edit days)
    days.truncate(1 + rng.below(10))
    steps.push(Step { at, demand: Amount.units(5_000 * rng.below(13)), days })
  }

  Schedule { steps, lead_minutes: [0, 1, 5, 60][rng.below(4)] }
}

// A slow model, which reads the calendar: the demand of a step that begins in this minute.
pub fn step_beginning(schedule: Schedule, moment: Moment) -> Flow? {
  clock = time.time_of_day(moment + 8h)
  date = time.date(moment + 8h)
  schedule.steps.first_where(step => {
    step.at.minute == clock.hour * 60 + clock.minute
      and step.days.has(Day.all[time.days_between(date.monday(), date)])
  })?.demand
}
