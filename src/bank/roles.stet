// A pump's role, and the reasons not to stop one that's off duty.
part of bank

pub fn Bank.role(self, pump: Pump, now: Moment) -> Role {
  // A standby may be called on at any moment, so it has to be as safe to start as a duty pump.
  claim if result is not :resting { pump.is_safe_to_run(now) }

  // A working pump is stopped only if those that stay running, and aren't suspect, report enough
  // flow without it.
  claim if pump.reported_running() and pump.may_run(now) and result is not :running {
    not @duty.has(pump.name)
      and flow_from_others(@pumps, pump.name, @duty, now) >= @demand.for_duty(now).units
  }

  // Nor is it stopped if a step needs it before it could restart, except to hand over for service.
  claim if pump.reported_running() and pump.may_run(now) and result is not :running {
    steps_are_met_without(pump, @pumps, @demand, now) or @has_fitting_job(pump.name, now)
  }

  claim if @duty.has(pump.name) and pump.may_run(now) { result is :running }

  if not pump.may_run(now) { return :resting }
  if @duty.has(pump.name) { return :running }
  if not pump.reported_running() { return :standby }
  if @must_keep_running(pump, now) { :running } else { :resting }
}

fn Bank.must_keep_running(self, pump: Pump, now: Moment) -> Bool {
  not @duty_has_taken_over(now)
    or @is_needed_for_step(pump, now)
    or service.is_needed_for_release(@pumps, pump.name, @demand, now)
}

// A suspect pump may trip again, so its flow is left out.
fn Bank.duty_has_taken_over(self, now: Moment) -> Bool {
  working =
    @pumps.filter(pump => @duty.has(pump.name) and pump.may_run(now) and not pump.is_suspect)
  working.sum(pump => pump.confirmed_flow()) >= @demand.for_duty(now)
}

// Whether stopping a pump would leave too little for a step whose lead begins before it could
// restart. Holds only end as time passes, so it's enough to look at each step's next lead.
fn Bank.is_needed_for_step(self, pump: Pump, now: Moment) -> Bool {
  claim result
    or steps_are_met_without(pump, @pumps, @demand, now)
    or @has_fitting_job(pump.name, now)

  schedule = @demand.schedule() else return false
  releasing = service.releasing(@pumps, @demand, now).map(at => @pumps[at].name)
  if releasing.has(pump.name) { return false }

  others = @pumps.filter(other => {
    other.name != pump.name and not other.is_suspect and not releasing.has(other.name)
  })

  schedule.steps.any(step => {
    lead = schedule.next_lead(step, now)
    not pump.could_restart_at(now, lead)
      and others.sum(other => if other.could_run_at(now, lead) { other.expected_flow() } else { 0 })
        < step.demand
  })
}
