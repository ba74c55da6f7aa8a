// What a pump's record has to remember from one change to the next. The rest period and the start
// limit are judged by that record, so they mean nothing if it can forget. None of this runs.
import ./pump { Pump, Report, TestResult }

// No pump may have a higher start limit, so a count that has reached this needn't go on.
const enough_starts = 60

spec fn count_since(starts: [Moment], since: Moment) -> Int {
  starts.count(start => start >= since)
}

// The starts that a pump may have made since its last report.
pub spec fn revealed_starts(was: Pump, report: Report) -> Int {
  at_least = if report.running and was.report?.running != true { 1 } else { 0 }
  last = was.report else return max(report.starts_last_hour else report.starts, at_least)
  if report.starts < last.starts {
    enough_starts
  } else {
    max(report.starts - last.starts, at_least)
  }
}

// Whether, for each stretch of the last hour that ends now, `starts` has all that `before` had in
// it, and `added` more.
pub spec fn keeps_starts(before: [Moment], starts: [Moment], added: Int, now: Moment) -> Bool {
  every since: Moment {
    if 0s <= now - since < 1h {
      count_since(starts, since) >= min(count_since(before, since) + added, enough_starts)
    }
  }
}

pub proof fn newest_are_enough(before: [Moment], starts: [Moment], added: Int, now: Moment) {
  require starts.is_sorted(), keeps_starts(before, starts, added, now)
  claim keeps_starts(before, starts[max(starts.size - enough_starts, 0)..], added, now)
}

spec fn stood_still(was: Pump, report: Report) -> Bool {
  last = was.report else return false
  not last.running
    and not report.running
    and last.starts == report.starts
    and last.hours == report.hours
}

spec fn shows_full_run(was: Pump, report: Report, now: Moment) -> Bool {
  is_sound = report.running and report.fault is none and was.order is none
  is_sound and revealed_starts(was, report) == 0 and now - was.last_start_at >= 10m
}

spec fn completes_test(was: Pump, report: Report, now: Moment) -> Bool {
  asked_at = was.test_requested_at else return false
  shows_full_run(was, report, now) and now - asked_at >= 10m
}

// A fault makes a pump suspect, and only a full run clears it.
spec fn follows_faults(was: Pump, pump: Pump, report: Report, now: Moment) -> Bool {
  pump.is_suspect
    == (report.fault is not none or (was.is_suspect and not shows_full_run(was, report, now)))
}

// Only a report that it's stopped breaks a pump's time of running on end.
spec fn follows_running(was: Pump, pump: Pump, now: Moment) -> Bool {
  pump.running_since == if was.report?.running == true { min(was.running_since, now) } else { now }
}

// A run is timed from the report that reveals its start. A report either completes a test, or
// leaves it to be done.
spec fn follows_test(was: Pump, pump: Pump, report: Report, now: Moment) -> Bool {
  last_start_at = if revealed_starts(was, report) > 0 { now } else { min(was.last_start_at, now) }
  pump.last_start_at == last_start_at
    and if completes_test(was, report, now) {
      pump.test_requested_at is none and pump.last_test == TestResult { at: now, flow: report.flow }
    } else {
      pump.test_requested_at == was.test_requested_at.map(at => min(at, now))
        and pump.last_test == was.last_test
    }
}

// Whether `pump` has just reported, and has on record both what `was` had and what the report
// shows.
pub spec fn takes_report(was: Pump, pump: Pump, now: Moment) -> Bool {
  report = pump.report else return false
  may_be_stopping =
    report.running and was.order is some(:stop(_)) and (now - was.reported_at).abs() < 2m
  pump.reported_at == now
    and pump.rest_began_at
      == (if stood_still(was, report) { min(was.rest_began_at, now) } else { now })
    and keeps_starts(was.starts, pump.starts, revealed_starts(was, report), now)
    and (not may_be_stopping or pump.order == was.order or pump.order == :stop(now))
    and (pump.told_to_run_at == was.told_to_run_at or pump.told_to_run_at == now)
    and not pump.is_stop_confirmed()
    and follows_test(was, pump, report, now)
    and follows_faults(was, pump, report, now)
    and follows_running(was, pump, now)
}

pub spec fn is_untouched(was: Pump, pump: Pump) -> Bool {
  pump.report == was.report
    and pump.reported_at == was.reported_at
    and pump.rest_began_at == was.rest_began_at
    and pump.starts == was.starts
    and pump.order == was.order
    and pump.told_to_run_at == was.told_to_run_at
    and pump.last_start_at == was.last_start_at
    and pump.last_test == was.last_test
    and pump.is_suspect == was.is_suspect
    and pump.running_since == was.running_since
}

// Without a report, only a higher capacity can make a pump count for more.
spec fn keeps_wear(was: Pump, pump: Pump) -> Bool {
  pump.settings.capacity > was.settings.capacity
    or (pump.dependable_flow() <= was.dependable_flow() and pump.settled_flow == was.settled_flow)
}

// A person's word can stand in for a silent controller's, but can't overrule a live one's.
spec fn confirms_only_in_silence(was: Pump, pump: Pump, now: Moment) -> Bool {
  was.is_stop_confirmed() or not pump.is_stop_confirmed() or not was.is_in_contact(now)
}

// Whether each pump is new, or carries on the record that it had under that name.
pub spec fn carries_on(before: [Pump], pumps: [Pump], now: Moment) -> Bool {
  every pump in pumps {
    is_blank = pump.report is none and pump.last_test is none
    (every was in before { was.name != pump.name } and is_blank) or any was in before {
      was.name == pump.name
        and ((is_untouched(was, pump) and keeps_wear(was, pump)) or takes_report(was, pump, now))
        and confirms_only_in_silence(was, pump, now)
    }
  }
}

// Whether each pump that had a test to do still has it, unless that pump has just reported.
pub spec fn keeps_tests(before: [Pump], pumps: [Pump], now: Moment) -> Bool {
  every pump in pumps {
    every was in before { was.name != pump.name } or any was in before {
      was.name == pump.name
        and (was.test_requested_at is none
          or pump.test_requested_at == was.test_requested_at
          or takes_report(was, pump, now))
    }
  }
}

// What a motor had really done by its last report: when it last turned, and every start ever.
pub spec data Truth { turned_at: Moment, starts: List<Moment> }

spec fn Truth.is_before(self, now: Moment) -> Bool {
  @turned_at <= now and every start in @starts { start <= now }
}

pub spec fn covers(pump: Pump, truth: Truth) -> Bool {
  truth.is_before(pump.reported_at)
    and truth.turned_at <= pump.rest_began_at
    and keeps_starts(truth.starts, pump.starts, 0, pump.reported_at)
}

// The next three show that the record is enough, however many reports there are. They suppose that
// the clock doesn't go back, and that a report owns up to all that the motor did.

pub proof fn first_report_covers(was: Pump, pump: Pump, report: Report, truth: Truth, now: Moment) {
  require was.report is none, pump.report == report, takes_report(was, pump, now)
  require truth.is_before(now)
  require truth.starts.count(start => now - start < 1h) <= revealed_starts(was, report)
  claim covers(pump, truth)
}

// `news` has the starts since the last report, and the time that the motor has now last turned.
pub proof fn later_report_covers(
  was: Pump,
  pump: Pump,
  report: Report,
  truth: Truth,
  news: Truth,
  now: Moment,
) {
  require covers(was, truth), was.reported_at <= now
  require pump.report == report, takes_report(was, pump, now)
  require news.is_before(now), news.starts.size <= revealed_starts(was, report)
  require news.turned_at == truth.turned_at or not stood_still(was, report)
  claim covers(pump, Truth { ..news, starts: truth.starts + news.starts })
}

pub proof fn restart_does_no_harm(pump: Pump, truth: Truth, now: Moment) {
  require covers(pump, truth), pump.reported_at == now
  require pump.would_restart(), pump.is_safe_to_run(now)
  claim now - truth.turned_at >= pump.settings.rest_seconds * 1s
  claim truth.starts.count(start => now - start < 1h) < pump.settings.max_starts_per_hour

  since = now - (1h - 1us)
  count_same(truth.starts, start => now - start < 1h, start => start >= since)
}
