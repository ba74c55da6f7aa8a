// Steers wear, so that a bank's overhauls fall in different weeks.
//
// No pump can run more than 168 hours in a week. So if the others have at least that many hours
// left when one falls due, its overhaul has a week to itself, whatever the demand turns out to be.
// Pumps that are too close are pushed apart by running the one in front and not the one behind.
// If there was no time for that, the one behind sits out the week in which the first falls due.
import time
import server/store
import ./pump { Pump }
import ./units { Amount, Name, singapore_offset }

const hours_in_week: Amount = 168

// More than a week, since the push fades as the gap opens, and has other costs to overcome.
const wanted_gap: Amount = 336

// Returns what it costs to run this pump: the hours by which it's too close behind other pumps,
// less those by which others are too close behind it.
pub fn cost(pump: Pump, pumps: [Pump]) -> Int {
  mine = pump.hours_left() else return 0
  var total: Amount = 0
  for other in pumps {
    theirs = other.hours_left() else continue
    overlap = wanted_gap - (mine - theirs).abs()
    if overlap <= 0 or other.name == pump.name { continue }
    total += if (mine, pump.name[..]) < (theirs, other.name[..]) { -overlap } else { overlap }
  }

  total.to_int(:half_even)
}

// Returns the other pumps whose hours left are within a week of this one's.
pub fn crowded_with(pump: Pump, pumps: [Pump]) -> List<Name> {
  mine = pump.hours_left() else return []
  pumps.filter_map(other => {
    gap = max(mine, 0) - max(try other.hours_left(), 0)  // Any with no hours are due now.
    if other.name != pump.name and gap.abs() < hours_in_week { some(other.name) } else { none }
  })
}

// Returns the Monday of that moment's week in Singapore.
fn monday_of(moment: Moment) -> time.Date { time.date(moment + singapore_offset).monday() }

// Returns the Monday of the week in which a pump falls due if it runs nonstop.
pub fn earliest_week(hours_left: Amount, now: Moment) -> time.Date {
  hundredth_of_hour = 36s
  monday_of(now + max(hours_left, 0).units * hundredth_of_hour)
}

// Which of a bank's pumps have fallen due this week, and which sit out the rest of it for that.
pub data OverhaulWeek {
  monday: time.Date? = none,
  fell_due: List<Name> = [],  // Even if they've since been overhauled or removed.
  sitting_out: List<Name> = [],
  already_due: List<Name> = [],  // At the last update, so that each falls due only once.
}

pub OverhaulWeek is store.Row {
  sitting_out as "spared"
  already_due as "overdue"
}

fn OverhaulWeek.should_sit_out(self, pump: Pump, now: Moment) -> Bool {
  left = pump.hours_left() else return false
  if left <= 0 or left >= hours_in_week { return false }
  if @sitting_out.has(pump.name) { return true }
  @fell_due.any(name => name != pump.name) and earliest_week(left, now) == @monday
}

pub fn OverhaulWeek.update(edit self, pumps: [Pump], now: Moment) {
  monday = monday_of(now)
  if @monday != monday { self = OverhaulWeek { monday, already_due: @already_due } }

  due = pumps.filter(pump => pump.is_due_for_overhaul()).map(pump => pump.name)
  for name in due {
    if not @already_due.has(name) { @fell_due.push_unique(name) }
  }

  @already_due = due
  @sitting_out = pumps.filter(pump => @should_sit_out(pump, now)).map(pump => pump.name)
}
