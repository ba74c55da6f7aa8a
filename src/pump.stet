// One pump: what its controller has reported, what it's been told, and whether it may run.
//
// A controller doesn't say when a start or a stop happened, so each is dated by the report that
// reveals it. That's never earlier than the real event, so a wait can only come out too long.
import json { Json }
import server/store
import ./history
import ./units { Amount, Flow, Hours, Name }

part proofs/pump

// Claims write these numbers out again. proofs/pump.stet says why.
const highest_start_limit = 60
const silent_after = 5m
const time_to_obey = 2m
const time_to_settle = 2m
const full_run = 10m  // How long it takes to exercise a pump, test it, or clear it of suspicion.
const retry_start_after = 15m
const avoid_after_fault = 24h

pub type Capacity = Flow where it > 0
pub type RestSeconds = Int where 0 <= it <= 604_800
pub type StartLimit = Int where 1 <= it <= highest_start_limit
pub type StartCount = Int where 0 <= it <= 1_000_000_000_000
pub type IdleHours = Int where 1 <= it <= 100_000
pub type Fault = Text where it.size >= 1

pub data Settings is Json {
  capacity: Capacity,
  rest_seconds: RestSeconds,
  max_starts_per_hour: StartLimit,
  overhaul_at_hours: Hours,  // The meter reading at which its next overhaul is due.
  exercise_after_hours: IdleHours = 168,
}

// `hours` and `starts` are lifetime totals, so a report that's repeated or lost does no harm.
pub data Report is Json {
  running: Bool,
  hours: Hours,
  starts: StartCount,
  flow: Flow,
  fault: Fault?,
  starts_last_hour: StartCount? = none,  // Only needed in a first report.
}

pub type Role = running | standby | resting

// Why a pump may not be told to run.
pub type Hold = released | silent | faulted | stopping | rest_period | start_limit | failed_start

// What a controller has been told to do, and hasn't yet reported doing.
pub type Order = start(Moment) | stop(Moment)

pub type JobMinutes = Int where 1 <= it <= 43_200

// What a maintainer says about a job. One without `minutes` is taken never to end.
pub data Terms is Json { minutes: JobMinutes? = none, not_before: Moment? = none }

pub data ServiceRequest {
  made_by: Text,
  made_at: Moment,
  released_at: Moment? = none,
  is_stop_confirmed: Bool = false,  // By a person, since the pump's latest report.
  terms: Terms = Terms {},
}

pub fn ServiceRequest.due_back(self) -> Moment? { (try @released_at) + (try @terms.minutes) * 1m }

// The time and flow of the report that completed a test run.
pub data TestResult { at: Moment, flow: Flow }

pub data Pump {
  name: Name,
  settings: Settings,

  // Its latest report, and what its controller has been told.
  report: Report? = none,
  reported_at: Moment = Moment.epoch(),
  order: Order? = none,
  told_to_run_at: Moment? = none,  // The last time that it was answered `running`.

  // What can keep it from starting.
  rest_began_at: Moment = Moment.epoch(),  // The latest time at which it may have been turning.
  starts: List<Moment> = [],               // The newest ones, oldest first.
  start_failed_at: Moment? = none,

  // Its run is timed in two ways, which differ if it restarts between two reports of running. That
  // moves `last_start_at`, from which a full run is timed. It doesn't move `running_since`, the
  // first of those reports, from which the flow is given time to settle.
  last_start_at: Moment = Moment.epoch(),
  running_since: Moment = Moment.epoch(),

  // What its runs have shown.
  settled_flow: Flow? = none,  // What it last gave at full speed, or 0 if it failed to start.
  is_suspect: Bool = false,    // It has reported a fault, and hasn't had a full run since.
  faulted_at: Moment? = none,  // Its latest report of a fault, unless it's been returned since.

  // When it needs exercise.
  idle_since: Moment? = none,   // Its last report from 10 minutes into a run, or else its first.
  owes_exercise: Bool = false,  // It came back from service worn, and has had none since.

  // What staff have asked of it.
  service: ServiceRequest? = none,
  test_requested_at: Moment? = none,  // None unless a test run is still to be done.
  last_test: TestResult? = none,
}

pub Pump is store.Row {
  rest_began_at as "turned_at"
  last_start_at as "started_at"
  idle_since as "worked_at"
}

pub fn Pump.is_released(self) -> Bool { @service?.released_at is not none }

// Until its `not_before`, a request has no effect on the bank.
pub fn Pump.is_wanted_for_service(self, now: Moment) -> Bool {
  claim if @service?.terms.not_before is some(earliest) and now < earliest { not result }

  request = @service else return false
  now >= (request.terms.not_before else now)
}

pub fn Pump.is_silent(self, now: Moment) -> Bool {
  @report is none or (now - @reported_at).abs() >= silent_after
}

pub fn Pump.reported_running(self) -> Bool { @report is some(report) and report.running }

pub fn Pump.is_stop_confirmed(self) -> Bool { @service?.is_stop_confirmed == true }

// An answer can be lost, so a later one doesn't take back `running`. It takes a report from after
// the time to obey that to show that the pump hasn't started.
fn Pump.is_known_stopped(self) -> Bool {
  report = @report else return true
  may_have_started = @told_to_run_at is some(at) and @reported_at - at < time_to_obey
  @is_stop_confirmed() or (not report.running and @order is none and not may_have_started)
}

// Whether it may be running, or about to start.
pub fn Pump.is_at_work(self, now: Moment) -> Bool {
  claim if @told_to_run_at is some(at) and (now - at).abs() < 2m {
    result
  } else {
    result != @is_known_stopped()
  }

  // Time alone never shows that a pump has stopped.
  claim if not result and not @is_stop_confirmed() and @report is some(report) {
    not report.running
      and @order is none
      and not (@told_to_run_at is some(at) and @reported_at - at < 2m)
  }

  if @told_to_run_at is some(at) and (now - at).abs() < time_to_obey { return true }
  not @is_known_stopped()
}

pub fn Pump.needs_confirmation(self, now: Moment) -> Bool {
  not @is_released() and @is_silent(now) and not @is_known_stopped()
}

// A stopped pump adds nothing, whatever its flow meter reads.
pub fn Pump.reported_flow(self) -> Flow {
  if @report is some(report) and report.running { report.flow } else { 0 }
}

// What it gives now if it's up to speed, and otherwise what it gave when it last was.
fn Pump.latest_flow(self) -> Flow? {
  report = @report else return @settled_flow
  may_be_slowing = report.fault is not none or @order is some(:stop(_))
  is_up_to_speed = report.running and @reported_at - @running_since >= time_to_settle
  if is_up_to_speed and not may_be_slowing { report.flow } else { @settled_flow }
}

// The flow that it's counted on for when it runs. A worn or blocked pump gives less than its
// rating.
pub fn Pump.expected_flow(self) -> Flow {
  claim result == @dependable_flow()

  min(@latest_flow() else @settings.capacity, @settings.capacity)
}

// As much of its expected flow as it's known to be giving.
pub fn Pump.confirmed_flow(self) -> Flow { min(@reported_flow(), @expected_flow()) }

// The running hours until its overhaul, which aren't known until it has reported.
pub fn Pump.hours_left(self) -> Amount? {
  @report.map(report => @settings.overhaul_at_hours - report.hours)
}

pub fn Pump.is_due_for_overhaul(self) -> Bool { @hours_left() is some(left) and left <= 0 }

pub fn Pump.idle_time(self, now: Moment) -> Duration { now - (@idle_since else now) }

pub fn Pump.had_recent_fault(self, now: Moment) -> Bool {
  @faulted_at is some(at) and now - at < avoid_after_fault
}

pub fn Pump.needs_exercise(self, now: Moment) -> Bool {
  if @test_requested_at is not none { return true }
  if @had_recent_fault(now) { return false }
  @owes_exercise or @idle_time(now) >= @settings.exercise_after_hours * 1h
}

fn Pump.rest_period(self) -> Duration { Duration.from_seconds(@settings.rest_seconds) }

fn Pump.starts_in_last_hour(self, now: Moment) -> Int { @starts.count(start => now - start < 1h) }

pub fn Pump.hold(self, now: Moment) -> Hold? {
  claim (result is none) == @could_help(now)

  if @is_released() { return :released }
  if @is_silent(now) { return :silent }
  if @report?.fault is not none { return :faulted }
  if @order is some(:stop(_)) { return :stopping }
  if @reported_running() { none } else { @hold_on_start(@rest_began_at, now) }
}

// What would keep it from starting at `time`, after a stop at `stopped_at`.
fn Pump.hold_on_start(self, stopped_at: Moment, time: Moment) -> Hold? {
  if time - stopped_at < @rest_period() { return :rest_period }
  if @starts_in_last_hour(time) >= @settings.max_starts_per_hour { return :start_limit }
  if @start_failed_at is some(at) and at <= time < at + retry_start_after { return :failed_start }
  none
}

pub fn Pump.may_run(self, now: Moment) -> Bool { @hold(now) is none }

// Whether it could start at `later`, if it's told to stop now and takes all of its time to obey.
pub fn Pump.could_restart_at(self, now: Moment, later: Moment) -> Bool {
  claim every time: Moment {
    if result and time >= later { @is_free_to_start(now + 2m, time) }
  }

  @hold_on_start(now + time_to_obey, later) is none
}

// Whether it could run at `later`, if it isn't given a new order to stop.
pub fn Pump.could_run_at(self, now: Moment, later: Moment) -> Bool {
  claim every time: Moment {
    if result and not @is_suspect and now <= later <= time {
      @reserve_at(now, time) == @dependable_flow()
    }
  }

  match @hold(now) else return true {
    :released | :silent | :faulted => false
    :stopping => @could_restart_at(now, later)
    :rest_period | :start_limit | :failed_start => @hold_on_start(@rest_began_at, later) is none
  }
}

pub fn Pump.available_flow(self, now: Moment) -> Flow {
  claim result == @reserve(now)

  // Whatever else is on record, a pump that's up to speed isn't trusted for more than it reports.
  claim if @report is some(report) and report.running and @reported_at - @running_since >= 2m {
    result <= report.flow
  }

  if @may_run(now) { @expected_flow() } else { 0 }
}

// Returns the pump as it will be at `later`, if its controller has nothing new to report, except
// that one that's stopping does so now.
pub fn Pump.projected(self, now: Moment, later: Moment) -> Pump {
  if @is_silent(now) { return self }

  var pump = copy self
  if @order is some(:stop(_)) and @report is some(last) {
    pump.record(Report { ..last, running: false }, now)
  }

  pump.reported_at = later
  pump
}

// Returns when its hold ends, or none if it has no hold that waiting will end.
pub fn Pump.ready_at(self, now: Moment) -> Moment? {
  if @may_run(now) { return none }

  var ends = @starts.map(start => start + 1h)
  ends.push(@projected(now, now).rest_began_at + @rest_period())
  if @start_failed_at is some(at) { ends.push(at + retry_start_after) }
  ends.filter(end => end >= now and @projected(now, end).may_run(end)).min()
}

// Returns how many starts a report reveals. More than the highest limit would make no difference.
fn new_starts(previous: Report?, report: Report) -> Size {
  counted = match previous {
    // Unless it says otherwise, all of a new pump's starts may have been in the last hour.
    none => report.starts_last_hour else report.starts
    // A counter that was reset hides how many there were, so assume the worst.
    some(last) if report.starts < last.starts => highest_start_limit
    some(last) => report.starts - last.starts
  }

  seen = if report.running and previous?.running != true { 1 } else { 0 }
  min(max(counted, seen), highest_start_limit)
}

fn may_have_turned(previous: Report?, report: Report) -> Bool {
  last = previous else return true
  report.running or last.running or report.starts != last.starts or report.hours != last.hours
}

// A time in the future means that the clock was set back. The event can't really be later than now,
// and if its time were left, whatever is timed from it would wait for the clock to catch up. The
// times that aren't named here are compared in ways that allow for that.
fn Pump.allow_for_clock_set_back(edit self, now: Moment) {
  for edit start in @starts { start = min(start, now) }
  @rest_began_at = min(@rest_began_at, now)
  @last_start_at = min(@last_start_at, now)
  @running_since = min(@running_since, now)
  @told_to_run_at = @told_to_run_at.map(at => min(at, now))
  @faulted_at = @faulted_at.map(at => min(at, now))
  @idle_since = @idle_since.map(at => min(at, now))
  @test_requested_at = @test_requested_at.map(at => min(at, now))
}

fn Pump.add_starts(edit self, count: Size, now: Moment) {
  claim history.keeps_starts(old @starts, @starts, count, now)

  var starts = @starts.filter(start => now - start < 1h)
  starts.grow_by(count, now)
  starts.sort()  // so that only the oldest can be dropped, whatever order they were saved in
  proof history.newest_are_enough(@starts, starts, count, now)
  @starts = copy starts.last_items(highest_start_limit)
}

pub fn Pump.note_fault(edit self, now: Moment) {
  @is_suspect = true
  @faulted_at = now
}

// A test has to have lasted a full run since the asking too.
fn Pump.complete_test_if_due(edit self, report: Report, now: Moment) {
  if @test_requested_at is some(at) and now - at >= full_run {
    @test_requested_at = none
    @last_test = TestResult { at: now, flow: report.flow }
  }
}

// Times the pump's run, and notes what that has shown.
fn Pump.follow_run(edit self, report: Report, start_count: Size, now: Moment) {
  if start_count > 0 { @last_start_at = now }
  if not @reported_running() { @running_since = now }

  is_long_enough = report.running and now - @last_start_at >= full_run
  if is_long_enough or @idle_since is none { @idle_since = now }

  // A pump with a fault or an order to stop may be slowing down, so its run shows nothing more.
  if not report.running or @order is not none or report.fault is not none { return }
  if now - @running_since >= time_to_settle { @settled_flow = report.flow }
  if is_long_enough {
    @owes_exercise = false
    @is_suspect = false
    @complete_test_if_due(report, now)
  }
}

// An order stands until it's obeyed, or there has been time to obey it. Until then, a pump that
// was told to stop may be slowing down, and telling it to run would be a restart.
fn Pump.follow_up_order(edit self, report: Report, start_count: Size, now: Moment) {
  match @order else return {
    :start(told_at) => if start_count > 0 {
      @order = none
    } else if (now - told_at).abs() >= time_to_obey {
      @add_starts(1, now)  // The motor may have tried.
      @start_failed_at = now
      @settled_flow = 0
      @order = none
    }
    // It was last given in answer to the last report. In older data, its own time may be earlier.
    :stop(_) => if not report.running or (now - @reported_at).abs() >= time_to_obey {
      @order = none
    }
  }
}

pub fn Pump.record(edit self, report: Report, now: Moment) {
  claim @report == report and @reported_at == now
  claim history.takes_report(old self, self, now)

  // The rest period starts again whenever the pump has run, even unseen between two reports.
  claim if report.running
      or (old self).reported_running()
      or (old self).report?.starts != report.starts {
    @rest_began_at == now
  }

  // Every start that the counter shows is remembered, as far as any limit could matter.
  claim if (old self).report is some(last) {
    @starts.count(start => start == now)
      >= min(report.starts - last.starts, @settings.max_starts_per_hour)
  }

  // The flow of a steady run or a failed start is noted, and stays on record until there's another.
  claim if (old self).shows_steady_run(report, now) {
    @settled_flow == report.flow
  } else if (old self).shows_failed_start(report, now) {
    @settled_flow == 0 and @start_failed_at == now
  } else {
    @settled_flow == old @settled_flow
  }

  @allow_for_clock_set_back(now)
  count = new_starts(@report, report)
  @add_starts(count, now)
  if may_have_turned(@report, report) { @rest_began_at = now }
  @follow_run(report, count, now)
  @follow_up_order(report, count, now)
  if report.fault is not none { @note_fault(now) }
  if edit @service is some(request) { request.is_stop_confirmed = false }
  @report = report
  @reported_at = now
}

// Notes the role that its controller is given, in answer to its latest report.
pub fn Pump.tell(edit self, role: Role, now: Moment) {
  if role is :running { @told_to_run_at = now }
  match (role is :running, @reported_running()) {
    (true, false) => if @order is none { @order = :start(now) }
    (false, true) => @order = :stop(now)
    (true, true) | (false, false) => @order = none
  }
}

// Asking again keeps the first time, and so its place in the queue.
pub fn Pump.request_test(edit self, now: Moment) {
  @test_requested_at = @test_requested_at else now
}

pub fn Pump.confirm_stop(edit self) {
  if edit @service is some(request) { request.is_stop_confirmed = true }
}

pub fn Pump.release(edit self, now: Moment) {
  if edit @service is some(request) { request.released_at = request.released_at else now }
}

// `next_overhaul_at` is given if the service was an overhaul. Even then, a worn pump has to show
// that it's mended.
pub fn Pump.return_from_service(edit self, next_overhaul_at: Hours?) {
  if next_overhaul_at is some(hours) { @settings.overhaul_at_hours = hours }
  @service = none
  if @settled_flow is some(flow) and flow < @settings.capacity { @owes_exercise = true }
  @start_failed_at = none
  @faulted_at = none
}
