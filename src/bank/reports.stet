// Answers a controller's report.
part of bank

// Takes a controller's report, and returns the role to answer it with. A pump is told nothing in
// any other way, so a role never rests on old facts about that pump.
pub fn Bank.answer_report(edit self, at: Size, report: Report, now: Moment) -> Role {
  require at < @pumps.size
  claim @pumps.size == old @pumps.size and identical(@demand, old @demand)
  claim every i, pump in @pumps {
    pump.name == (old self).pumps[i].name and pump.settings == (old self).pumps[i].settings
  }

  claim if result is not :resting { @pumps[at].is_safe_to_run(now) and report.fault is none }

  // The report that reveals a stop is never answered with a restart.
  claim if (old self).pumps[at].reported_running() and not report.running {
    result is :resting or (old self).pumps[at].settings.rest_seconds == 0
  }

  claim @pumps[at].report == report and history.takes_report((old self).pumps[at], @pumps[at], now)
  claim every i, pump in @pumps { i == at or history.is_untouched((old self).pumps[i], pump) }
  claim every i, pump in @pumps {
    i == at or pump.test_requested_at == (old self).pumps[i].test_requested_at
  }

  // A pump is on record as told to stop from the latest time that it was. It may be obeying that
  // answer for 2 minutes.
  claim if report.running and result is not :running { @pumps[at].order == :stop(now) }
  claim if report.running and (old self).pumps[at].order is some(:stop(_)) {
    result is :resting or (now - (old self).pumps[at].reported_at).abs() >= 2m
  }

  // One that's told to run is on record too, which keeps it from being released.
  claim if result is :running {
    @pumps[at].told_to_run_at == now and @pumps[at].is_at_work(now)
  }

  // A stopped pump that could help is left idle only if the plan needs no more flow.
  claim if result is :resting and not report.running { not @pumps[at].could_help(now) }
  claim if result is :standby and @has_distinct_names() {
    duty_flow(@pumps, @duty, now) >= @demand.for_duty(now).units
      or any i in 0..@pumps.size { @pumps[i].is_released() != (old self).pumps[i].is_released() }
  }

  // A working pump is told to stop only if others, which stay on duty and aren't suspect, report
  // enough flow.
  claim if (old self).stops_working_pump(at, report, result) {
    name = (old self).pumps[at].name
    not @duty.has(name)
      and flow_from_others((old self).pumps, name, @duty, now) >= @demand.for_duty(now).units
  }

  // Unless its job fits, they can also meet each step whose lead begins before it could restart.
  claim if (old self).stops_working_pump(at, report, result) and (old self).has_distinct_names() {
    steps_are_met_without(@pumps[at], (old self).pumps, @demand, now)
      or service.job_fits((old self).pumps, at, @demand, now)
  }

  // A report can't make or cancel a request, or return a pump. It can only end a confirmation,
  // and bring about a release.
  claim every i, pump in @pumps {
    was = (old self).pumps[i]
    pump.service?.made_by == was.service?.made_by
      and pump.service?.made_at == was.service?.made_at
      and pump.service?.terms == was.service?.terms
      and pump.is_stop_confirmed() == (was.is_stop_confirmed() and i != at)
  }

  claim every i, pump in @pumps {
    if pump.service?.released_at != (old self).pumps[i].service?.released_at {
      (old self).pumps[i].service is not none
        and pump.is_released()
        and not pump.is_at_work(now)
        and pump.is_wanted_for_service(now)
        and service.survives_any_loss(@pumps, service.stretch_demand(pump, @demand, now), now)
    }
  }

  @pumps[at].record(report, now)
  @review(now)
  role = @role(@pumps[at], now)
  spec reviewed = self
  prove flow_from_others(@pumps, @pumps[at].name, @duty, now)
    == flow_from_others((old self).pumps, @pumps[at].name, @duty, now)
  prove if report.running and @pumps[at].may_run(now) and role is not :running {
    flow_from_others(@pumps, @pumps[at].name, @duty, now) >= @demand.for_duty(now).units
  }

  @pumps[at].tell(role, now)
  prove if role is :standby and @has_distinct_names() {
    duty_flow(@pumps, @duty, now) >= @demand.for_duty(now).units
  } by {
    prove duty_flow(reviewed.pumps, @duty, now) >= @demand.for_duty(now).units
  }

  // This comes last, so that a pump that has just been told to stop doesn't count as a reserve.
  service.release_due(edit @pumps, @demand, now)
  answer: Role = if @pumps[at].may_run(now) { role } else { :resting }
  prove if (old self).stops_working_pump(at, report, answer) {
    reviewed.pumps[at].reported_running()
      and reviewed.pumps[at].may_run(now)
      and role is not :running
  }

  prove if (old self).stops_working_pump(at, report, answer) and (old self).has_distinct_names() {
    steps_are_met_without(@pumps[at], (old self).pumps, @demand, now)
      or service.job_fits((old self).pumps, at, @demand, now)
  } by {
    judges_stop_as_before(old self, reviewed, @pumps[at], at, now)
  }

  answer
}
