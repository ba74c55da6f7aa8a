// Answers a controller's report. The terms in these claims are in proofs/reports.stet and
// proofs/stops.stet.
part of bank

// Takes a controller's report, and returns the role to answer it with. A pump is told nothing in
// any other way, so a role never rests on old facts about that pump.
pub fn Bank.answer_report(edit self, at: Size, report: Report, now: Moment) -> Role {
  require at < @pumps.size
  claim keeps_settings(old self, self)
  claim if (old self).has_distinct_names() { @has_distinct_names() }
  claim takes_one_report((old self).pumps, @pumps, at, report, now)
  claim keeps_requests((old self).pumps, @pumps, at)
  claim releases_only_what_is_due((old self).pumps, @pumps, @demand, now)
  claim is_safe_answer((old self).pumps[at], @pumps[at], report, result, now)
  claim is_on_record(@pumps[at], report, result, now)

  // A stopped pump that could help is left idle only if the plan needs no more flow.
  claim if result is :resting and not report.running { not @pumps[at].could_help(now) }
  claim if result is :standby and @has_distinct_names() {
    duty_flow(@pumps, @duty, now) >= @demand.for_duty(now).units
      or any i in 0..@pumps.size { @pumps[i].is_released() != (old self).pumps[i].is_released() }
  }

  // A working pump is told to stop only if the others can do without it, now and at each step.
  claim if (old self).stops_working_pump(at, report, result) {
    others_have_taken_over(old self, @duty, at, now)
  }

  claim if (old self).stops_working_pump(at, report, result) and (old self).has_distinct_names() {
    steps_allow_stop(old self, @pumps[at], at, now)
  }

  @pumps[at].record(report, now)
  @review(now)
  spec reviewed = self
  role = @role(@pumps[at], now)
  @pumps[at].tell(role, now)

  // This comes last, so that a pump that has just been told to stop doesn't count as a reserve.
  service.release_due(edit @pumps, @demand, now)
  answer: Role = if @pumps[at].may_run(now) { role } else { :resting }

  proof stop_is_judged_as_before(old self, reviewed, @pumps[at], at, now)
  answer
}
