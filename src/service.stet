// Decides when a pump can be spared for service.
import ./demand { Demand }
import ./pump { Pump, ServiceRequest }
import ./schedule { week }
import ./units { Amount, Flow }

// What each pump could give at once. One that's resting is no reserve yet.
fn available_flows(pumps: [Pump], now: Moment) -> List<Flow> {
  pumps.map(pump => pump.available_flow(now))
}

// The flow that's left if the largest is lost.
fn firm_flow(flows: [Flow]) -> Amount {
  claim every lost in flows { result <= flows.sum(flow => flow) - lost }
  claim flows.is_empty() or any lost in flows { result == flows.sum(flow => flow) - lost }

  flows.sum(flow => flow) - (flows.max() else 0)
}

pub spec fn survives_any_loss(pumps: [Pump], demand: Flow, now: Moment) -> Bool {
  every lost in pumps {
    pumps.sum(pump => pump.reserve(now)) - lost.reserve(now) >= demand
  }
}

pub fn can_lose_largest(pumps: [Pump], demand: Flow, now: Moment) -> Bool {
  claim result == if pumps.is_empty() { demand == 0 } else { survives_any_loss(pumps, demand, now) }

  firm_flow(available_flows(pumps, now)) >= demand
}

fn firm_flow_without(flows: [Flow], at: Size) -> Amount {
  require at < flows.size
  claim every lost in 0..flows.size {
    result <= range_list(0, flows.size).sum(i => if i == at or i == lost { 0 } else { flows[i] })
  }

  var rest = copy flows
  rest[at] = 0
  firm_flow(rest)
}

// The highest demand in the stretch of the pump's job, if that began now.
pub fn stretch_demand(pump: Pump, demand: Demand, now: Moment) -> Flow {
  claim result >= demand.for_duty(now)
  claim if pump.service is some(request) {
    every time: Moment {
      if demand.is_in_stretch(time, now, request.terms.minutes) { demand.at(time) <= result }
    }
  }

  demand.highest(now, pump.service?.terms.minutes)
}

pub spec fn reserve_without(pumps: [Pump], at: Int, lost: Int, now: Moment) -> Int {
  range_list(0, pumps.size)
    .sum(i => if i == at or i == lost { 0 } else { pumps[i].reserve(now).units })
}

// Whether that pump is wanted for service, and the rest could cover its stretch with any one lost.
pub spec fn job_fits(pumps: [Pump], at: Int, demand: Demand, now: Moment) -> Bool {
  0 <= at < pumps.size and pumps[at].is_wanted_for_service(now) and every lost in 0..pumps.size {
    reserve_without(pumps, at, lost, now) >= stretch_demand(pumps[at], demand, now).units
  }
}

// A waiting pump's position in its bank, and how much more firm flow it would take to spare it.
data Turn { at: Size, flow_lacking: Amount }

spec fn is_releasing(turns: [Turn], at: Int) -> Bool {
  any turn in turns { turn.at == at and turn.flow_lacking == 0 }
}

// Goes through the requests, oldest first. Each that can be met keeps its place while the pump
// hands over, along with the flow that its stretch needs, and each that can't lets later ones pass.
fn queue(pumps: [Pump], demand: Demand, now: Moment) -> List<Turn> {
  claim every turn in result {
    turn.flow_lacking != 0 or job_fits(pumps, turn.at, demand, now)
  }

  claim if any turn in result { turn.flow_lacking == 0 } {
    range_list(0, pumps.size)
        .sum(at => if is_releasing(result, at) { 0 } else { pumps[at].reserve(now) })
      >= demand.for_duty(now)
  }

  var waiting = List<(Moment, Size)>()
  for at, pump in pumps {
    invariant every (_, i) in waiting { i < pumps.size and pumps[i].is_wanted_for_service(now) }

    if pump.service is some(request)
        and not pump.is_released()
        and pump.is_wanted_for_service(now) {
      waiting.push((request.made_at, at))
    }
  }

  var flows = available_flows(pumps, now), turns = List<Turn>()

  // The highest demand in the stretch of any older request that's releasing, and the same for just
  // those whose pumps are still handing over.
  var needed_by_all_older: Flow = 0, needed_by_handovers: Flow = 0
  for (_, at) in waiting.sorted() {
    invariant every i in 0..pumps.size {
      flows[i] == if is_releasing(turns, i) { 0 } else { pumps[i].reserve(now) }
    }

    invariant every turn in turns {
      turn.flow_lacking != 0 or job_fits(pumps, turn.at, demand, now)
    }

    invariant if any turn in turns { turn.flow_lacking == 0 } {
      flows.sum(flow => flow) >= demand.for_duty(now)
    }

    (needed, firm) = (stretch_demand(pumps[at], demand, now), firm_flow_without(flows, at))
    flow_lacking = max(max(needed, needed_by_handovers) - firm, 0)
    if flow_lacking == 0 {
      // An older one that has stopped needs this pump only until it's released, which is at once.
      // So the rest of the queue waits for that, and keeps its order.
      if firm < needed_by_all_older { break }
      prove every lost in 0..pumps.size {
        range_list(0, pumps.size).sum(i => if i == at or i == lost { 0 } else { flows[i] }).units
          <= reserve_without(pumps, at, lost, now)
      }

      prove job_fits(pumps, at, demand, now)
      flows[at] = 0
      needed_by_all_older = max(needed_by_all_older, needed)
      if pumps[at].is_at_work(now) { needed_by_handovers = max(needed_by_handovers, needed) }
    }

    turns.push(Turn { at, flow_lacking })
  }

  turns
}

// Returns the positions of the pumps whose turn has come, which are released once they stop.
pub fn releasing(pumps: [Pump], demand: Demand, now: Moment) -> List<Size> {
  claim every at in result { job_fits(pumps, at, demand, now) }

  // So keeping them off duty never leaves the bank short.
  claim result.is_empty()
    or range_list(0, pumps.size)
        .sum(at => if result.any(each => each == at) { 0 } else { pumps[at].reserve(now) })
      >= demand.for_duty(now)

  queue(pumps, demand, now).filter(turn => turn.flow_lacking == 0).map(turn => turn.at)
}

// Returns the positions of the pumps that are releasing, and of those whose jobs fit and only wait
// for an older one's release.
fn releasing_or_queued(take pumps: List<Pump>, demand: Demand, now: Moment) -> List<Size> {
  var positions = List<Size>()
  for _ in 0..pumps.size {  // Each round releases at least one.
    next = releasing(pumps, demand, now)
    if next.is_empty() { break }
    for at in next { pumps[at].release(now) }
    positions.append(next)
  }

  positions
}

// Whether stopping a running pump would cost a job its turn. One that waits for a person to confirm
// a stop may wait for ever, so no pump is kept running for that.
pub fn is_needed_for_release(pumps: [Pump], name: Str, demand: Demand, now: Moment) -> Bool {
  jobs = releasing_or_queued(pumps, demand, now).filter(at => not pumps[at].needs_confirmation(now))
  if jobs.is_empty() { return false }

  var stopped = copy pumps
  for edit pump in stopped {
    if pump.name == name { pump.tell(:resting, now) }
  }

  remaining = releasing_or_queued(stopped, demand, now)
  jobs.any(at => not remaining.has(at))
}

// Whether `was` had been requested and was known to be stopped, and `pump` differs from it only in
// being released now.
pub spec fn is_proper_release(was: Pump, pump: Pump, now: Moment) -> Bool {
  request = was.service else return false
  request.released_at is none
    and not was.is_at_work(now)
    and not (request.terms.not_before is some(earliest) and now < earliest)
    and identical(pump, Pump { ..was, service: ServiceRequest { ..request, released_at: now } })
}

pub spec fn only_releases(before: [Pump], pumps: [Pump], now: Moment) -> Bool {
  pumps.size == before.size and every at in 0..pumps.size {
    identical(pumps[at], before[at]) or is_proper_release(before[at], pumps[at], now)
  }
}

fn release_if_safe(edit pumps: [Pump], at: Size, demand: Flow, now: Moment) {
  require at < pumps.size
  claim identical(pumps, old pumps) or survives_any_loss(pumps, demand, now)
  claim only_releases(old pumps, pumps, now)
  claim every i in 0..pumps.size { i == at or identical(pumps[i], (old pumps)[i]) }

  if pumps[at].is_at_work(now) or not pumps[at].is_wanted_for_service(now) { return }
  if firm_flow_without(available_flows(pumps, now), at) < demand { return }
  pumps[at].release(now)
}

// Whether the pumps that remain can cover the stretch of each that's been released since `before`.
pub spec fn covers_new_releases(
  before: [Pump],
  pumps: [Pump],
  demand: Demand,
  now: Moment,
) -> Bool {
  pumps.size == before.size and every at in 0..pumps.size {
    before[at].is_released() == pumps[at].is_released()
      or survives_any_loss(pumps, stretch_demand(pumps[at], demand, now), now)
  }
}

pub fn release_due(edit pumps: [Pump], demand: Demand, now: Moment) {
  claim covers_new_releases(old pumps, pumps, demand, now)
  claim only_releases(old pumps, pumps, now)

  var needed: Flow = 0
  for at in releasing(pumps, demand, now) {
    invariant every i in 0..pumps.size {
      if (old pumps)[i].is_released() != pumps[i].is_released() {
        stretch_demand(pumps[i], demand, now) <= needed
      }
    }

    invariant covers_new_releases(old pumps, pumps, demand, now)

    needed = max(needed, stretch_demand(pumps[at], demand, now))
    release_if_safe(edit pumps, at, needed, now)
  }
}

// Whether a waiting pump can be spared already, or else when, or how much flow is lacking if
// waiting isn't enough.
pub type Outlook = releasing | spare_at(Moment) | lacks(Amount)

// The moments at which a job can come to fit: the end of a wait, or the start of a step. A job that
// doesn't fit in the week after a wait won't fit until the next one ends, since the weeks repeat.
fn turning_points(wait_ends: [Moment], demand: Demand) -> List<Moment> {
  var times = copy wait_ends
  if demand.schedule() is some(schedule) {
    for end in wait_ends { times.append(schedule.steps_in_week_after(end)) }
  }

  times.sort()
  times.dedup()
  times
}

// Returns the outlook of each pump that's waiting. This supposes that the reports stay as they are,
// and that a pump hands over at once.
pub fn outlooks(pumps: [Pump], demand: Demand, now: Moment) -> List<Outlook?> {
  var outlooks = List<Outlook?>.filled(pumps.size, none)
  requests = pumps.filter_map(pump => if pump.is_released() { none } else { pump.service })
  if requests.is_empty() { return outlooks }

  hold_ends = pumps.filter_map(pump => pump.ready_at(now)) + [now]
  last_hold_end = hold_ends.max() else now
  bookings = requests.filter_map(request => request.terms.not_before).filter(time => time > now)
  var ahead = copy pumps
  for time in turning_points(hold_ends + bookings, demand) {
    // Leaving out the requests that will never be met saves most of the work.
    for edit pump in ahead {
      waited_until = max(pump.service?.terms.not_before else now, last_hold_end)
      if not pump.is_released() and time > waited_until + week { pump.service = none }
    }

    // A release frees the flow that was kept for its stretch, so the queue is then tried again.
    var is_first_try = true
    loop {
      turns = queue(ahead.map(pump => pump.projected(now, time)), demand, time)
      for turn in turns {
        edit outlook = outlooks[turn.at]
        if turn.flow_lacking == 0 {
          outlook = if time == now and is_first_try { :releasing } else { :spare_at(time) }
          ahead[turn.at].release(time)  // It isn't counted on to come back.
        } else if time >= last_hold_end {
          is_easiest = not (outlook is some(:lacks(least)) and least <= turn.flow_lacking)
          if is_easiest { outlook = :lacks(turn.flow_lacking) }
        }
      }

      if turns.all(turn => turn.flow_lacking > 0) { break }
      is_first_try = false
    }
  }

  outlooks
}
