// What a bank has to supply, and when. It's worked out from the time, so it follows its schedule
// whether or not anyone calls.
import ./schedule { Schedule, minute_of }
import ./units { Flow }

// A demand that was set by hand, in place of the step that began in this minute.
pub data Override { step_began: Int, demand: Flow }

pub type Demand = steady(Flow) | scheduled(Schedule, Override?)

pub fn Demand.schedule(self) -> read Schedule? {
  if self is :scheduled(schedule, _) { schedule } else { none }
}

pub fn Demand.at(self, time: Moment) -> Flow {
  match self {
    :steady(flow) => flow
    :scheduled(schedule, override) => {
      (began, flow) = schedule.latest_step(minute_of(time))
      if override is some(by_hand) and by_hand.step_began == began { by_hand.demand } else { flow }
    }
  }
}

pub fn Demand.set_by_hand(edit self, demand: Flow, now: Moment) {
  claim @at(now) == demand

  match edit self {
    :steady(flow) => flow = demand
    :scheduled(schedule, override) => override = Override {
      step_began: schedule.latest_step(minute_of(now)).0,
      demand,
    }
  }
}
