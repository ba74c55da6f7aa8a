// The terms in which claims speak of a pump. None of this runs.
//
// Claims and spec functions write out times such as `2m` and `15m`, as README.md and NOTES.md give
// them, and don't use the code's constants. That's on purpose: a slip in a constant then breaks a
// proof, where it would otherwise change the code and its check together.
part of pump

// The flow that it counts for when it runs.
pub spec fn Pump.dependable_flow(self) -> Flow {
  claim result <= @settings.capacity

  is_steady = @report is some(report)
    and report.running
    and report.fault is none
    and @order is not some(:stop(_))
    and @reported_at - @running_since >= 2m
  shown = if is_steady { @report?.flow } else { @settled_flow }
  if shown is some(flow) and flow < @settings.capacity { flow } else { @settings.capacity }
}

// Whether telling it to run would start its motor, or might.
pub spec fn Pump.would_restart(self) -> Bool {
  @report?.running != true or @order is some(:stop(_))
}

pub spec fn Pump.is_safe_to_run(self, now: Moment) -> Bool {
  is_rested = (now - @rest_began_at).micros() >= @settings.rest_seconds * 1_000_000
  has_start_left = @starts.count(start => now - start < 1h) + 1 <= @settings.max_starts_per_hour
  is_sound = @report is some(report) and report.fault is none and @service?.released_at is none
  is_sound and (not @would_restart() or (is_rested and has_start_left))
}

pub spec fn Pump.is_in_contact(self, now: Moment) -> Bool {
  @report is not none and (now - @reported_at).abs() < 5m
}

// Whether it's running, or could be started at once.
pub spec fn Pump.could_help(self, now: Moment) -> Bool {
  is_set_aside = @would_restart() and @start_failed_at is some(at) and at <= now < at + 15m
  @is_safe_to_run(now) and @is_in_contact(now) and @order is not some(:stop(_)) and not is_set_aside
}

// The flow that it can be relied on for now.
pub spec fn Pump.reserve(self, now: Moment) -> Flow {
  if @could_help(now) { @dependable_flow() } else { 0 }
}

// Whether its rest and its start limit would allow a start at `time`, after a stop at `stopped_at`.
pub spec fn Pump.is_free_to_start(self, stopped_at: Moment, time: Moment) -> Bool {
  (time - stopped_at).micros() >= @settings.rest_seconds * 1_000_000
    and @starts.count(start => time - start < 1h) < @settings.max_starts_per_hour
}

// The most that it can be relied on for at `later`, going by what's known now.
pub spec fn Pump.reserve_at(self, now: Moment, later: Moment) -> Flow {
  is_sound = @is_in_contact(now) and @report?.fault is none and not @is_suspect
  stopped_at = if @order is some(:stop(_)) { now + 2m } else { @rest_began_at }
  can_run = not @would_restart() or @is_free_to_start(stopped_at, later)
  if is_sound and not @is_released() and can_run { @dependable_flow() } else { 0 }
}

spec fn Pump.shows_steady_run(self, report: Report, now: Moment) -> Bool {
  is_still_running = @report?.running == true and report.running
  is_still_running and now - @running_since >= 2m and @order is none and report.fault is none
}

spec fn Pump.shows_failed_start(self, report: Report, now: Moment) -> Bool {
  is_late = @order is some(:start(told_at)) and (now - told_at).abs() >= 2m
  is_late and history.revealed_starts(self, report) == 0
}
