// Chooses the duty pumps, and the one to exercise.
part of bank

// A combination that works is kept this long, so that pumps aren't swapped at every report.
const review_every = 1h

// What it costs to choose a pump that would have to start, in the hours of `wear.cost`.
const start_cost = 48

// The reasons to run a pump only if the others aren't enough. Each outweighs a whole bank of the
// one before.
const needs_service_weight = 1
const sitting_out_weight = needs_service_weight * (max_pumps + 1)
const recent_fault_weight = sitting_out_weight * (max_pumps + 1)

spec fn duty_flow(pumps: [Pump], duty: [Name], now: Moment) -> Int {
  pumps.sum(pump => if duty.has(pump.name) { pump.reserve(now).units } else { 0 })
}

pub spec fn Bank.duty_does_its_best(self, now: Moment) -> Bool {
  duty_flow(@pumps, @duty, now) >= @demand.for_duty(now).units
    or every pump in @pumps { @duty.has(pump.name) or not pump.could_help(now) }
}

// Brings the choice of duty pumps up to date.
pub fn Bank.review(edit self, now: Moment) {
  claim identical(@pumps, old @pumps) and identical(@demand, old @demand)
  claim if @has_distinct_names() { @duty_does_its_best(now) }

  @overhaul_week.update(@pumps, now)
  demand = @demand.for_duty(now)
  positions = service.releasing(@pumps, @demand, now)
  releasing = positions.map(at => @pumps[at].name)
  usable = @pumps.filter(pump => pump.may_run(now) and not releasing.has(pump.name))
  prove if @has_distinct_names() and not positions.is_empty() {
    usable.sum(pump => pump.dependable_flow()) >= demand
  } by {
    prove every at in 0..@pumps.size {
      releasing.has(@pumps[at].name) == positions.any(each => each == at)
    }

    prove @pumps.sum(pump => if releasing.has(pump.name) { 0 } else { pump.reserve(now) }) >= demand
  }

  exercising = @pump_to_exercise(usable, now)
  is_recent = @chosen_at is some(at) and at <= now < at + review_every
  is_same_job = demand == @chosen_for and exercising == @exercising
  is_current = is_recent and is_same_job and @duty_still_works(usable, demand)
  if is_current and not @can_relieve_last_resort(usable, demand, now) { return }

  @exercising = exercising
  @duty = @best_duty(usable, demand, now)
  @chosen_at = now
  @chosen_for = demand
}

fn Bank.duty_still_works(self, usable: [Pump], demand: Flow) -> Bool {
  working = usable.filter(pump => @duty.has(pump.name))
  working.size == @duty.size and working.sum(pump => pump.expected_flow()) >= demand
}

fn Bank.reluctance(self, pump: Pump, now: Moment) -> Int {
  var total = 0
  if pump.is_due_for_overhaul() or pump.is_wanted_for_service(now) { total += needs_service_weight }
  if @overhaul_week.sitting_out.has(pump.name) { total += sitting_out_weight }
  if pump.had_recent_fault(now) { total += recent_fault_weight }
  total
}

// Whether a duty pump is a last resort that's no longer needed. One that only needs service can
// wait for the hourly choice.
fn Bank.can_relieve_last_resort(self, usable: [Pump], demand: Flow, now: Moment) -> Bool {
  usable.any(pump => {
    if not @duty.has(pump.name) or @exercising == pump.name { return false }
    limit = @reluctance(pump, now)
    if limit <= needs_service_weight { return false }
    relief = usable.filter(other => {
      other.name != pump.name and (@duty.has(other.name) or @reluctance(other, now) < limit)
    })

    relief.sum(other => other.expected_flow()) >= demand
  })
}

// Pumps are exercised one at a time, and one that has begun gets to finish. Test runs come next,
// oldest first, and then the longest idle.
fn Bank.pump_to_exercise(self, usable: [Pump], now: Moment) -> Name? {
  due = usable.filter(pump => pump.needs_exercise(now))
  due.max_by(
    pump => (
      @exercising == pump.name,
      pump.test_requested_at is not none,
      now - (pump.test_requested_at else now),
      pump.idle_time(now),
    )
  )?.name
}

fn Bank.candidate(self, pump: Pump, now: Moment) -> Candidate {
  claim result.flow == pump.dependable_flow()

  needs_start = not pump.reported_running() and not @duty.has(pump.name)
  Candidate {
    flow: pump.expected_flow(),
    cost: wear.cost(pump, @pumps) + if needs_start { start_cost } else { 0 },
    reluctance: @reluctance(pump, now),
  }
}

// The pump that's being exercised is always on duty, and the others are chosen around it.
fn Bank.best_duty(self, usable: [Pump], demand: Flow, now: Moment) -> List<Name> {
  claim if usable.sum(pump => pump.dependable_flow()) >= demand {
    usable.sum(pump => if result.has(pump.name) { pump.dependable_flow() } else { 0 }) >= demand
  } else {
    every pump in usable { result.has(pump.name) }
  }

  fixed = usable.filter(pump => @exercising == pump.name)
  others = usable.filter(pump => @exercising != pump.name)
  wanted = demand - fixed.sum(pump => pump.expected_flow())
  candidates = others.map(pump => @candidate(pump, now))
  prove candidates.sum(each => each.flow) == others.sum(pump => pump.dependable_flow())
  prove usable.sum(pump => pump.dependable_flow())
    == fixed.sum(pump => pump.expected_flow()) + others.sum(pump => pump.dependable_flow())
  picks = choice.choose(candidates, wanted)

  var duty = fixed.map(pump => pump.name)
  for at, pump in others {
    invariant every each in fixed { duty.has(each.name) }
    invariant every i in 0..at { not picks[i] or duty.has(others[i].name) }

    if picks[at] { duty.push(pump.name) }
  }

  prove others.sum(pump => if duty.has(pump.name) { pump.dependable_flow().units } else { 0 })
      >= choice.picked_flow(candidates, picks) by {
    sum_le(
      range_list(0, others.size),
      at => if picks.get(at) == true { candidates[at].flow.units } else { 0 },
      at => if duty.has(others[at].name) { others[at].dependable_flow().units } else { 0 },
    )
  }

  prove fixed.sum(pump => if duty.has(pump.name) { pump.dependable_flow() } else { 0 })
    == demand - wanted
  prove usable.sum(pump => if duty.has(pump.name) { pump.dependable_flow() } else { 0 })
    == fixed.sum(pump => if duty.has(pump.name) { pump.dependable_flow() } else { 0 })
      + others.sum(pump => if duty.has(pump.name) { pump.dependable_flow() } else { 0 })
  duty
}
