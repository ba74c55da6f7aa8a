// A weekly schedule of demand, in Singapore time.
import json { Json }
import ./units { Flow, singapore_offset }

const minutes_in_day = 1_440
const minutes_in_week = 10_080
pub const week = minutes_in_week * 1m

// Steps begin on the minute, so times are counted in whole minutes from a Monday's midnight.
pub type Minute = Int where -(1 << 40) <= it <= 1 << 40

const monday_to_epoch = 72h  // 1970 began on a Thursday.

pub fn minute_of(time: Moment) -> Minute {
  (time.micros() + (singapore_offset + monday_to_epoch).micros()).floor_div(1m.micros())
}

pub table Day | number: Int {
  mon         | 0
  tue         | 1
  wed         | 2
  thu         | 3
  fri         | 4
  sat         | 5
  sun         | 6
}

pub type Days = List<Day>
  where it.size >= 1 and every i in 0..it.size {
    every j in 0..i { it[i] != it[j] }
  }, "must list one or more days, each once"

pub type MinuteOfDay = Int where 0 <= it < minutes_in_day
pub data ClockTime { minute: MinuteOfDay }

pub ClockTime is Shown, FromText {
  misfit = "must be a time from 00:00 to 23:59"
  fn text(self) -> Text { "{(@minute / 60).zero_pad(2)}:{(@minute % 60).zero_pad(2)}" }
  fn read(text: Str) -> ClockTime? {
    if text.size != 5 or text[2] != ':' { return none }
    (hour, minute) = (try text.bytes[..2].parse_digits(10), try text.bytes[3..].parse_digits(10))
    if hour >= 24 or minute >= 60 { return none }
    ClockTime { minute: Int(hour) * 60 + Int(minute) }
  }
}

pub data Step {
  at: ClockTime,
  demand: Flow,
  days: Days = [:mon, :tue, :wed, :thu, :fri, :sat, :sun],
}

fn Step.clashes_with(self, other: Step) -> Bool {
  @at == other.at and @days.any(day => other.days.has(day))
}

pub type Steps = List<Step>
  where 1 <= it.size <= 48 and every i in 0..it.size {
    every j in 0..i { not it[i].clashes_with(it[j]) }
  }, "must be 1 to 48 steps, no two at the same minute of the week"

pub type LeadMinutes = Int where 0 <= it <= 60

pub data Schedule is Json { steps: Steps, lead_minutes: LeadMinutes = 5 }

fn Step.minute_of_week(self, day: Day) -> Int { day.number * minutes_in_day + @at.minute }

pub spec fn Step.begins_in(self, minute: Int) -> Bool {
  any day in @days { minute.floor_mod(10_080) == day.number * 1_440 + @at.minute }
}

// How long ago it last began, which is 0 if it begins in this minute.
fn Step.minutes_since(self, now: Minute) -> Int {
  claim 0 <= result < minutes_in_week and @begins_in(now - result)
  claim every minute: Int {
    if now - result < minute <= now { not @begins_in(minute) }
  }

  ages = @days.map(day => (now - @minute_of_week(day)).floor_mod(minutes_in_week))
  ages.min() else panic("it has a day")
}

// How soon it next begins on that day, after this minute.
fn Step.minutes_until_day(self, day: Day, now: Minute) -> Int {
  minutes_in_week - (now - @minute_of_week(day)).floor_mod(minutes_in_week)
}

pub fn Step.minutes_until(self, now: Minute) -> Int {
  claim 0 < result <= minutes_in_week and @begins_in(now + result)
  claim every minute: Int {
    if now < minute < now + result { not @begins_in(minute) }
  }

  @days.map(day => @minutes_until_day(day, now)).min() else panic("it has a day")
}

// Returns the minute in which the latest step began, and its demand.
pub fn Schedule.latest_step(self, now: Minute) -> (Minute, Flow) {
  claim result.0 <= now and any step in @steps { step.begins_in(result.0) }
  claim every step in @steps {
    if step.begins_in(result.0) { step.demand == result.1 }
  }

  claim every step in @steps {
    every minute: Int {
      if result.0 < minute <= now { not step.begins_in(minute) }
    }
  }

  step = @steps.min_by(step => step.minutes_since(now)) else panic("it has a step")
  (now - step.minutes_since(now), step.demand)
}

pub data NextStep { at: Moment, demand: Flow }

pub fn Schedule.next_step(self, now: Moment) -> NextStep {
  minute = minute_of(now)
  step = @steps.min_by(step => step.minutes_until(minute)) else panic("it has a step")
  NextStep { at: now.round_down(1m) + step.minutes_until(minute) * 1m, demand: step.demand }
}

// Whether the lead of one of its steps begins in the minute of `time`, and that's yet to come.
pub spec fn Schedule.is_coming_lead(self, step: Step, now: Moment, time: Moment) -> Bool {
  minute_of(time) > minute_of(now) and step.begins_in(minute_of(time) + @lead_minutes)
}

// Returns when the lead of one of its steps next begins, after `now`.
pub fn Schedule.next_lead(self, step: Step, now: Moment) -> Moment {
  claim result >= now
  claim every time: Moment {
    if @is_coming_lead(step, now, time) { result <= time }
  }

  minutes = step.minutes_until(minute_of(now) + @lead_minutes)
  into_minute = now.micros().floor_mod(1m.micros()) * 1us
  now + (minutes * 1m - into_minute)
}

// Returns each time that a step begins in the week after `start`, in no order.
pub fn Schedule.steps_in_week_after(self, start: Moment) -> List<Moment> {
  minute = minute_of(start)
  @steps.flat_map(step => {
    step.days.map(day => start.round_down(1m) + step.minutes_until_day(day, minute) * 1m)
  })
}
