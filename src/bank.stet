// A bank of pumps that share one demand: which are on duty, and what each is told.
import server/store
import ./choice { Candidate, max_pumps }
import ./demand { Demand }
import ./history
import ./pump { Pump, Report, Role, ServiceRequest, Settings, Terms }
import ./service
import ./units { Amount, Flow, Name }
import ./wear { OverhaulWeek }

part bank/duty, bank/saved, bank/supply, proofs/stops

pub data Bank {
  demand: Demand,
  pumps: List<Pump> = [],
  duty: List<Name> = [],
  exercising: Name? = none,
  chosen_at: Moment? = none,  // None if the duty pumps have to be chosen again.
  chosen_for: Flow = 0,       // The demand that they were chosen to meet.
  overhaul_week: OverhaulWeek = OverhaulWeek {},
} where pumps.size <= max_pumps

pub fn Bank.find(self, name: Str) -> Size? { @pumps.find_where(pump => pump.name == name) }

pub fn Bank.has_distinct_names(self) -> Bool {
  every i in 0..@pumps.size {
    every j in 0..i { @pumps[i].name != @pumps[j].name }
  }
}

pub fn Bank.has_released(self, name: Str, terms: Terms?) -> Bool {
  @pumps.any(pump => pump.name == name and pump.is_released() and pump.service?.terms == terms)
}

pub fn Bank.set_settings(edit self, at: Size, settings: Settings) {
  require at < @pumps.size
  claim if (old self).has_distinct_names() { @has_distinct_names() }

  // No pump is counted on for more flow unless its capacity was raised.
  claim if settings.capacity <= (old self).pumps[at].settings.capacity {
    @pumps[at].dependable_flow() <= (old self).pumps[at].dependable_flow()
  }

  // A pump with a higher rating has been improved, so its old flow says nothing about it.
  if settings.capacity > @pumps[at].settings.capacity { @pumps[at].settled_flow = none }
  @pumps[at].settings = settings
  @chosen_at = none
}

// A suspect pump may trip again, so its flow is left out.
fn Bank.duty_has_taken_over(self, now: Moment) -> Bool {
  working =
    @pumps.filter(pump => @duty.has(pump.name) and pump.may_run(now) and not pump.is_suspect)
  working.sum(pump => pump.confirmed_flow()) >= @demand.for_duty(now)
}

// Whether stopping a pump would leave too little for a step whose lead begins before it could
// restart. Holds only end as time passes, so it's enough to look at each step's next lead.
fn Bank.is_needed_for_step(self, pump: Pump, now: Moment) -> Bool {
  claim result
    or steps_are_met_without(pump, @pumps, @demand, now)
    or @has_fitting_job(pump.name, now)

  schedule = @demand.schedule() else return false
  releasing = service.releasing(@pumps, @demand, now).map(at => @pumps[at].name)
  if releasing.has(pump.name) { return false }

  others = @pumps.filter(other => {
    other.name != pump.name and not other.is_suspect and not releasing.has(other.name)
  })

  schedule.steps.any(step => {
    lead = schedule.next_lead(step, now)
    not pump.could_restart_at(now, lead)
      and others.sum(other => if other.could_run_at(now, lead) { other.expected_flow() } else { 0 })
        < step.demand
  })
}

pub fn Bank.role(self, pump: Pump, now: Moment) -> Role {
  // A standby may be called on at any moment, so it has to be as safe to start as a duty pump.
  claim if result is not :resting { pump.is_safe_to_run(now) }

  // A working pump is stopped only if those that stay running, and aren't suspect, report enough
  // flow without it.
  claim if pump.reported_running() and pump.may_run(now) and result is not :running {
    @pumps.sum(other => if @duty.has(other.name) and other.may_run(now) and not other.is_suspect {
      other.reported_flow()
    } else {
      0
    }) >= @demand.for_duty(now) and not @duty.has(pump.name)
  }

  // Nor is it stopped if a step needs it before it could restart, except to hand over for service.
  claim if pump.reported_running() and pump.may_run(now) and result is not :running {
    steps_are_met_without(pump, @pumps, @demand, now) or @has_fitting_job(pump.name, now)
  }

  claim if @duty.has(pump.name) and pump.may_run(now) { result is :running }

  if not pump.may_run(now) { return :resting }
  if @duty.has(pump.name) { return :running }
  if not pump.reported_running() { return :standby }
  is_needed = not @duty_has_taken_over(now)
    or @is_needed_for_step(pump, now)
    or service.is_needed_for_release(@pumps, pump.name, @demand, now)
  if is_needed { :running } else { :resting }
}

spec fn flow_from_others(pumps: [Pump], name: Name, duty: [Name], now: Moment) -> Int {
  pumps.sum(other => {
    stays = other.name != name and duty.has(other.name) and other.could_help(now)
    if not stays or other.is_suspect { return 0 }
    if other.report is some(report) and report.running { report.flow.units } else { 0 }
  })
}

// Takes a controller's report, and returns the role to answer it with. A pump is told nothing in
// any other way, so a role never rests on old facts about that pump.
pub fn Bank.answer_report(edit self, at: Size, report: Report, now: Moment) -> Role {
  require at < @pumps.size
  claim @pumps.size == old @pumps.size and identical(@demand, old @demand)
  claim every i, pump in @pumps {
    pump.name == (old self).pumps[i].name and pump.settings == (old self).pumps[i].settings
  }

  claim if result is not :resting { @pumps[at].is_safe_to_run(now) and report.fault is none }

  // The report that reveals a stop is never answered with a restart.
  claim if (old self).pumps[at].reported_running() and not report.running {
    result is :resting or (old self).pumps[at].settings.rest_seconds == 0
  }

  claim @pumps[at].report == report and history.takes_report((old self).pumps[at], @pumps[at], now)
  claim every i, pump in @pumps { i == at or history.is_untouched((old self).pumps[i], pump) }
  claim every i, pump in @pumps {
    i == at or pump.test_requested_at == (old self).pumps[i].test_requested_at
  }

  // A pump is on record as told to stop from the latest time that it was. It may be obeying that
  // answer for 2 minutes.
  claim if report.running and result is not :running { @pumps[at].order == :stop(now) }
  claim if report.running and (old self).pumps[at].order is some(:stop(_)) {
    result is :resting or (now - (old self).pumps[at].reported_at).abs() >= 2m
  }

  // One that's told to run is on record too, which keeps it from being released.
  claim if result is :running {
    @pumps[at].told_to_run_at == now and @pumps[at].is_at_work(now)
  }

  // A stopped pump that could help is left idle only if the plan needs no more flow.
  claim if result is :resting and not report.running { not @pumps[at].could_help(now) }
  claim if result is :standby and @has_distinct_names() {
    duty_flow(@pumps, @duty, now) >= @demand.for_duty(now).units
      or any i in 0..@pumps.size { @pumps[i].is_released() != (old self).pumps[i].is_released() }
  }

  // A working pump is told to stop only if others, which stay on duty and aren't suspect, report
  // enough flow.
  claim if (old self).stops_working_pump(at, report, result) {
    name = (old self).pumps[at].name
    not @duty.has(name)
      and flow_from_others((old self).pumps, name, @duty, now) >= @demand.for_duty(now).units
  }

  // Unless its job fits, they can also meet each step whose lead begins before it could restart.
  claim if (old self).stops_working_pump(at, report, result) and (old self).has_distinct_names() {
    steps_are_met_without(@pumps[at], (old self).pumps, @demand, now)
      or service.job_fits((old self).pumps, at, @demand, now)
  }

  // A report can't make or cancel a request, or return a pump. It can only end a confirmation,
  // and bring about a release.
  claim every i, pump in @pumps {
    was = (old self).pumps[i]
    pump.service?.made_by == was.service?.made_by
      and pump.service?.made_at == was.service?.made_at
      and pump.service?.terms == was.service?.terms
      and pump.is_stop_confirmed() == (was.is_stop_confirmed() and i != at)
  }

  claim every i, pump in @pumps {
    if pump.service?.released_at != (old self).pumps[i].service?.released_at {
      (old self).pumps[i].service is not none
        and pump.is_released()
        and not pump.is_at_work(now)
        and pump.is_wanted_for_service(now)
        and service.survives_any_loss(@pumps, service.stretch_demand(pump, @demand, now), now)
    }
  }

  @pumps[at].record(report, now)
  @review(now)
  role = @role(@pumps[at], now)
  spec reviewed = self
  prove flow_from_others(@pumps, @pumps[at].name, @duty, now)
    == flow_from_others((old self).pumps, @pumps[at].name, @duty, now)
  prove if report.running and @pumps[at].may_run(now) and role is not :running {
    flow_from_others(@pumps, @pumps[at].name, @duty, now) >= @demand.for_duty(now).units
  }

  @pumps[at].tell(role, now)
  prove if role is :standby and @has_distinct_names() {
    duty_flow(@pumps, @duty, now) >= @demand.for_duty(now).units
  } by {
    prove duty_flow(reviewed.pumps, @duty, now) >= @demand.for_duty(now).units
  }

  // This comes last, so that a pump that has just been told to stop doesn't count as a reserve.
  service.release_due(edit @pumps, @demand, now)
  answer: Role = if @pumps[at].may_run(now) { role } else { :resting }
  prove if (old self).stops_working_pump(at, report, answer) {
    reviewed.pumps[at].reported_running()
      and reviewed.pumps[at].may_run(now)
      and role is not :running
  }

  prove if (old self).stops_working_pump(at, report, answer) and (old self).has_distinct_names() {
    steps_are_met_without(@pumps[at], (old self).pumps, @demand, now)
      or service.job_fits((old self).pumps, at, @demand, now)
  } by {
    judges_stop_as_before(old self, reviewed, @pumps[at], at, now)
  }

  answer
}

// Acts on a change that staff have made.
pub fn Bank.settle(edit self, now: Moment) {
  claim service.only_releases(old @pumps, @pumps, now) and identical(@demand, old @demand)
  claim if (old self).has_distinct_names() { @has_distinct_names() }
  claim service.covers_new_releases(old @pumps, @pumps, @demand, now)

  service.release_due(edit @pumps, @demand, now)
  @review(now)
}

// Asking again keeps the first request's place in the queue. Any terms replace its own, until the
// pump is released.
pub fn Bank.request_service(edit self, at: Size, made_by: Str, now: Moment, terms: Terms? = none) {
  require at < @pumps.size
  claim if (old self).has_distinct_names() { @has_distinct_names() }
  claim @pumps.size == old @pumps.size and @pumps[at].service is not none

  // No other pump is requested, and no request is replaced.
  claim every i, pump in @pumps {
    was = (old self).pumps[i]
    (i == at and (was.service is none or terms is not none) and not was.is_released())
      or identical(pump, was)
      or service.is_proper_release(was, pump, now)
  }

  claim if (old self).pumps[at].service is some(earlier) {
    @pumps[at].service?.made_by == earlier.made_by
      and @pumps[at].service?.made_at == earlier.made_at
  }

  claim if terms is some(given) and not (old self).pumps[at].is_released() {
    @pumps[at].service?.terms == given
  }

  if @pumps[at].service is none {
    @pumps[at].service = ServiceRequest { made_by, made_at: now }
  }

  if edit @pumps[at].service is some(request) and request.released_at is none {
    request.terms = terms else request.terms
  }

  @settle(now)
}
