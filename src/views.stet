// What staff are shown of a bank and its pumps.
import json { Json }
import time
import ./bank { Bank, Supply }
import ./pump { Hold, Pump, Report, Role, Settings }
import ./units { Amount, Flow, Name }
import ./wear

pub data Overhaul { hours_left: Amount, earliest_week: time.Date, crowded_with: List<Name> }

pub data PumpView {
  name: Name,
  role: Role,
  hold: Hold?,
  ready_at: Moment?,
  expected_flow: Flow,
  overhaul: Overhaul?,
  settings: Settings,
  report: Report?,
  reported_at: Moment?,
}

pub PumpView is Json { writes_null = true }

pub data BankView {
  name: Text,
  demand: Flow,
  planned: Supply,
  measured: Supply,
  exercising: Name?,
  pumps: List<PumpView>,
}

pub BankView is Json { writes_null = true }

fn of_pump(bank: Bank, pump: Pump, now: Moment) -> PumpView {
  PumpView {
    name: pump.name,
    role: bank.role(pump, now),
    hold: pump.hold(now),
    ready_at: pump.ready_at(now),
    expected_flow: pump.expected_flow(),
    overhaul: pump.hours_left().map(hours_left => Overhaul {
      hours_left,
      earliest_week: wear.earliest_week(hours_left, now),
      crowded_with: wear.crowded_with(pump, bank.pumps),
    }),
    settings: pump.settings,
    report: pump.report,
    reported_at: pump.report.map(_ => pump.reported_at),
  }
}

// Rests may have ended and pumps fallen silent since the bank was saved, so it's reviewed first.
pub fn of_bank(name: Str, take bank: Bank, now: Moment) -> BankView {
  claim result.planned.is_exact(result.demand) and result.measured.is_exact(result.demand)

  bank.review(now)
  BankView {
    name,
    demand: bank.demand,
    planned: bank.planned(now),
    measured: bank.measured(now),
    exercising: bank.exercising,
    pumps: bank.pumps.map(pump => of_pump(bank, pump, now)),
  }
}
