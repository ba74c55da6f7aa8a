// What a bank has to supply, and when. It's worked out from the time, so it follows its schedule
// whether or not anyone calls.
import ./schedule { Minute, Schedule, minute_of }
import ./units { Flow }

// A demand that was set by hand, in place of the step that began in this minute.
pub data Override { step_began: Minute, demand: Flow }

pub type Demand = steady(Flow) | scheduled(Schedule, Override?)

pub fn Demand.schedule(self) -> read Schedule? {
  if self is :scheduled(schedule, _) { schedule } else { none }
}

pub fn Demand.at(self, time: Moment) -> Flow {
  match self {
    :steady(flow) => flow
    :scheduled(schedule, override) => {
      (began, flow) = schedule.latest_step(minute_of(time))
      if override is some(by_hand) and by_hand.step_began == began { by_hand.demand } else { flow }
    }
  }
}

fn is_within(minutes_ahead: Int, length: Int?) -> Bool {
  minutes_ahead > 0 and not (length is some(last) and minutes_ahead > last)
}

pub spec fn Demand.is_in_stretch(self, time: Moment, start: Moment, minutes: Size?) -> Bool {
  lead = if self is :scheduled(schedule, _) { schedule.lead_minutes } else { 0 }
  elapsed = time.micros() - start.micros()
  elapsed >= 0 and not (minutes is some(length) and elapsed > (length + lead) * 60_000_000)
}

// Whether `flow` is as much as the demand at `start`, and as each that begins in the stretch.
pub spec fn Demand.is_met_by(self, flow: Flow, start: Moment, minutes: Size?) -> Bool {
  :scheduled(schedule, override) = self else return flow >= @at(start)
  first = minute_of(start)
  length = minutes.map(length => length + schedule.lead_minutes)
  flow >= @at(start)
    and every step in schedule.steps {
      step.demand <= flow or not is_within(step.minutes_until(first), length)
    }
    and not (override is some(by_hand)
      and by_hand.demand > flow
      and is_within(by_hand.step_began - first, length))
}

// The demand only changes when a step begins.
proof fn Demand.is_met_throughout(self, flow: Flow, start: Moment, minutes: Size?, time: Moment) {
  require @is_met_by(flow, start, minutes), @is_in_stretch(time, start, minutes)
  claim @at(time) <= flow
}

// The highest demand from `start` through `minutes` and the lead later, or ever if that's none.
pub fn Demand.highest(self, start: Moment, minutes: Size?) -> Flow {
  claim every time: Moment {
    if @is_in_stretch(time, start, minutes) { @at(time) <= result }
  } by {
    @is_met_throughout(result, start, minutes, time)
  }

  claim @is_met_by(result, start, minutes)
  claim every flow: Flow {
    if @is_met_by(flow, start, minutes) { result <= flow }
  }

  var highest = @at(start)
  :scheduled(schedule, override) = self else return highest
  first = minute_of(start)
  length = minutes.map(length => length + schedule.lead_minutes)
  for step in schedule.steps {
    if step.demand > highest and is_within(step.minutes_until(first), length) {
      highest = step.demand
    }
  }

  // This can only lie ahead if the clock has been set back.
  if override is some(by_hand) and is_within(by_hand.step_began - first, length) {
    highest = max(highest, by_hand.demand)
  }

  highest
}

// What the duty pumps have to give, so that the water is there when a step begins.
pub fn Demand.for_duty(self, now: Moment) -> Flow {
  claim result >= @at(now)
  claim every time: Moment {
    if @is_in_stretch(time, now, 0) { @at(time) <= result }
  }

  @highest(now, 0)
}

pub fn Demand.set_by_hand(edit self, demand: Flow, now: Moment) {
  claim @at(now) == demand

  match edit self {
    :steady(flow) => flow = demand
    :scheduled(schedule, override) => override = Override {
      step_began: schedule.latest_step(minute_of(now)).0,
      demand,
    }
  }
}
