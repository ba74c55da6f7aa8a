// What a pump's record has to remember from one change to the next. The rest period and the start
// limit are judged by that record, so they mean nothing if it can forget. None of this runs.
import ./pump { Pump, Report }

// No pump may have a higher start limit, so a count that has reached this needn't go on.
const enough_starts = 60

spec fn count_since(starts: [Moment], since: Moment) -> Int {
  starts.count(start => start >= since)
}

// The starts that a pump may have made since its last report.
spec fn revealed_starts(was: Pump, report: Report) -> Int {
  at_least = if report.running and was.report?.running != true { 1 } else { 0 }
  last = was.report else return max(report.starts_last_hour else report.starts, at_least)
  if report.starts < last.starts {
    enough_starts
  } else {
    max(report.starts - last.starts, at_least)
  }
}

// Whether, for each stretch of the last hour that ends now, `starts` has all that `before` had in
// it, and `added` more.
pub spec fn keeps_starts(before: [Moment], starts: [Moment], added: Int, now: Moment) -> Bool {
  every since: Moment {
    if 0s <= now - since < 1h {
      count_since(starts, since) >= min(count_since(before, since) + added, enough_starts)
    }
  }
}

pub proof fn newest_are_enough(before: [Moment], starts: [Moment], added: Int, now: Moment) {
  require starts.is_sorted(), keeps_starts(before, starts, added, now)
  claim keeps_starts(before, starts[max(starts.size - enough_starts, 0)..], added, now)

  cut = max(starts.size - enough_starts, 0)
  prove every since: Moment {
    count_since(starts[cut..], since) >= min(count_since(starts, since), enough_starts)
  } by {
    count_join(starts[..cut], starts[cut..], start => start >= since)
    if cut > 0 and starts[cut] >= since {
      prove every start in starts[cut..] { start >= since }
      prove count_since(starts[cut..], since) == enough_starts
    } else {
      prove every start in starts[..cut] { start < since }
      prove count_since(starts[..cut], since) == 0
    }
  }
}

spec fn stood_still(was: Pump, report: Report) -> Bool {
  last = was.report else return false
  not last.running
    and not report.running
    and last.starts == report.starts
    and last.hours == report.hours
}

// Whether `pump` has just reported, and has on record both what `was` had and what the report
// shows.
pub spec fn takes_report(was: Pump, pump: Pump, now: Moment) -> Bool {
  report = pump.report else return false
  may_be_stopping =
    report.running and was.order is some(:stop(told_at)) and (now - told_at).abs() < 2m
  pump.reported_at == now
    and pump.turned_at == (if stood_still(was, report) { min(was.turned_at, now) } else { now })
    and keeps_starts(was.starts, pump.starts, revealed_starts(was, report), now)
    and (not may_be_stopping or pump.order == was.order)
}

pub spec fn is_untouched(was: Pump, pump: Pump) -> Bool {
  pump.report == was.report
    and pump.reported_at == was.reported_at
    and pump.turned_at == was.turned_at
    and pump.starts == was.starts
    and pump.order == was.order
}

// Whether each pump is new, or carries on the record that it had under that name.
pub spec fn carries_on(before: [Pump], pumps: [Pump], now: Moment) -> Bool {
  every pump in pumps {
    (every was in before { was.name != pump.name } and pump.report is none) or any was in before {
      was.name == pump.name and (is_untouched(was, pump) or takes_report(was, pump, now))
    }
  }
}
