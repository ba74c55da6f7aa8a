// What staff are shown of a bank and its pumps.
import json { Json }
import time
import ./bank { Bank, Supply }
import ./pump { Hold, JobMinutes, Pump, Report, Role, Settings, TestResult }
import ./schedule { NextStep, Schedule }
import ./service { Outlook }
import ./units { Amount, Flow, Name }
import ./wear

pub data Overhaul { hours_left: Amount, earliest_week: time.Date, crowded_with: List<Name> }

// A pump that's `releasing` can be spared, but isn't the maintainer's until it's `released`.
pub type Stage = waiting | releasing | released

pub data ServiceView {
  stage: Stage,
  spare_at: Moment?,
  flow_lacking: Amount?,
  needs_confirmation: Bool,
  requested_by: Text,
  requested_at: Moment,
  minutes: JobMinutes?,
  not_before: Moment?,
  due_back: Moment?,
  overdue: Bool,
}

pub ServiceView is Json { writes_null = true }

pub data PumpView {
  name: Name,
  role: Role,
  hold: Hold?,
  ready_at: Moment?,
  expected_flow: Flow,
  overhaul: Overhaul?,
  service: ServiceView?,
  test_requested_at: Moment?,
  last_test: TestResult?,
  settings: Settings,
  report: Report?,
  reported_at: Moment?,
}

pub PumpView is Json { writes_null = true }

pub data BankView {
  name: Text,
  demand: Flow,
  schedule: Schedule?,
  next_step: NextStep?,
  planned: Supply,
  measured: Supply,
  can_lose_largest: Bool,
  exercising: Name?,
  pumps: List<PumpView>,
}

pub BankView is Json { writes_null = true }

pub fn of_service(bank: Bank, at: Size, now: Moment) -> ServiceView? {
  require at < bank.pumps.size
  claim (result?.stage is some(:released)) == bank.pumps[at].is_released()

  of_request(bank.pumps[at], service.outlooks(bank.pumps, bank.demand, now)[at], now)
}

fn of_request(pump: Pump, outlook: Outlook?, now: Moment) -> ServiceView? {
  claim (result?.stage is some(:released)) == pump.is_released()

  request = try pump.service
  var view = ServiceView {
    stage: if request.released_at is none { :waiting } else { :released },
    spare_at: request.released_at,
    flow_lacking: none,
    needs_confirmation: pump.needs_confirmation(now),
    requested_by: request.made_by,
    requested_at: request.made_at,
    minutes: request.terms.minutes,
    not_before: request.terms.not_before,
    due_back: request.due_back(),
    overdue: request.due_back() is some(due) and now > due,
  }

  if view.stage is :released { return view }
  match outlook else panic("every waiting pump has an outlook") {
    :releasing => {
      view.stage = :releasing
      view.spare_at = now
    }
    :spare_at(time) => view.spare_at = time
    :lacks(flow) => view.flow_lacking = flow
  }

  view
}

spec fn PumpView.is_true_to(self, pump: Pump, now: Moment) -> Bool {
  @name == pump.name
    and @report == pump.report
    and (@report is none or @reported_at == pump.reported_at)
    and @expected_flow == pump.dependable_flow()
    and @test_requested_at == pump.test_requested_at
    and @last_test == pump.last_test
    and (@hold is none) == pump.could_help(now)
    and (@role is :resting or @hold is none)
}

spec fn PumpView.measured_flow(self, now: Moment) -> Flow {
  is_fresh = @reported_at is some(at) and (now - at).abs() < 5m
  if is_fresh and @report is some(report) and report.running { report.flow } else { 0 }
}

fn of_pump(bank: Bank, at: Size, outlook: Outlook?, now: Moment) -> PumpView {
  require at < bank.pumps.size
  claim result.is_true_to(bank.pumps[at], now) and result.role == bank.role(bank.pumps[at], now)

  pump = bank.pumps[at]
  PumpView {
    name: pump.name,
    role: bank.role(pump, now),
    hold: pump.hold(now),
    ready_at: pump.ready_at(now),
    expected_flow: pump.expected_flow(),
    overhaul: pump.hours_left().map(hours_left => Overhaul {
      hours_left,
      earliest_week: wear.earliest_week(hours_left, now),
      crowded_with: wear.crowded_with(pump, bank.pumps),
    }),
    service: of_request(pump, outlook, now),
    test_requested_at: pump.test_requested_at,
    last_test: pump.last_test,
    settings: pump.settings,
    report: pump.report,
    reported_at: pump.report.map(_ => pump.reported_at),
  }
}

// Rests may have ended and pumps fallen silent since the bank was saved, so it's reviewed first.
pub fn of_bank(name: Str, take bank: Bank, now: Moment) -> BankView {
  claim result.planned.is_exact(result.demand) and result.measured.is_exact(result.demand)
  claim result.demand == (old bank).demand.at(now) and result.pumps.size == (old bank).pumps.size
  claim every at, shown in result.pumps { shown.is_true_to((old bank).pumps[at], now) }

  // Each flow is what a reader gets by adding up the pumps that are shown.
  claim result.planned.flow
    == result.pumps.sum(shown => if shown.role is :running { shown.expected_flow } else { 0 })
  claim result.measured.flow == result.pumps.sum(shown => shown.measured_flow(now))

  claim if result.planned.shortfall > 0 and (old bank).has_distinct_names() {
    every shown in result.pumps { shown.role is :running or shown.hold is not none }
  }

  claim if result.can_lose_largest {
    service.survives_any_loss((old bank).pumps, result.demand, now)
  }

  bank.review(now)
  outlooks = service.outlooks(bank.pumps, bank.demand, now)
  BankView {
    name,
    demand: bank.demand.at(now),
    schedule: bank.demand.schedule(),
    next_step: bank.demand.schedule()?.next_step(now),
    planned: bank.planned(now),
    measured: bank.measured(now),
    can_lose_largest: service.can_lose_largest(bank.pumps, bank.demand.at(now), now),
    exercising: bank.exercising,
    pumps: List.filled_by(bank.pumps.size, at => of_pump(bank, at, outlooks[at], now)),
  }
}
