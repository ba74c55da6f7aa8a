import random
import ./fixtures { day_and_night, local, noon, random_schedule }
import ./units { Amount }

test "a clock that's set back doesn't make a demand that was set by hand outlast a step" {
  var demand = day_and_night(750, 350)
  demand.set_by_hand(500, local("fri 23:00"))
  expect demand.at(local("fri 22:00")) == 500 and demand.at(local("mon 12:00")) == 750
}

test "the highest demand of a stretch is the highest of any of its minutes" (seed: u64) {
  var rng = random.new(seed)
  schedule = random_schedule(edit rng)
  var demand = Demand.scheduled(schedule, none)
  start = noon + rng.below(672) * 15m + [0s, -1us, 59s][rng.below(3)]
  if rng.below(2) == 0 {
    demand.set_by_hand(Amount.units(rng.below(70_000)), start - rng.below(90) * 1m)
  }

  var highest: Flow = 0
  for minutes in 0..=10_200 {
    highest = max(highest, demand.at(start + minutes * 1m))
    if minutes >= schedule.lead_minutes and (minutes < 600 or minutes % 15 == 0) {
      expect demand.highest(start, minutes - schedule.lead_minutes) == highest
    }
  }

  expect demand.highest(start, none) == highest
}
