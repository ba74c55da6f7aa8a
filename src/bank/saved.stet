// How a bank is saved, and how the layouts of earlier builds are read.
part of bank

pub Bank is store.Row {
  version = 3
  overhaul_week as "sparing"

  fn upgrade(take old: BankV2) -> Bank {
    BankV2 { demand, pumps, duty, exercising, chosen_at, chosen_for } = take old
    var bank = Bank { demand, pumps, duty, exercising, chosen_at, chosen_for }
    for edit pump in bank.pumps {
      pump.running_since = pump.last_start_at
      if pump.report?.fault is not none { pump.note_fault(pump.reported_at) }
    }

    bank
  }
}

// A bank as it was saved before its pumps had `is_suspect`, `faulted_at` and `running_since`.
data BankV2 {
  demand: Demand,
  pumps: List<Pump> = [],
  duty: List<Name> = [],
  exercising: Name? = none,
  chosen_at: Moment? = none,
  chosen_for: Flow = 0,
} where pumps.size <= max_pumps

pub BankV2 is store.Row {
  version = 2
  fn upgrade(take old: BankV1) -> BankV2 {
    BankV1 { demand, pumps, duty, exercising, chosen_at } = take old
    BankV2 { demand: :steady(demand), pumps, duty, exercising, chosen_at, chosen_for: demand }
  }
}

// A bank as it was saved before there were schedules.
data BankV1 {
  demand: Flow,
  pumps: List<Pump> = [],
  duty: List<Name> = [],
  exercising: Name? = none,
  chosen_at: Moment? = none,
} where pumps.size <= max_pumps

pub BankV1 is store.Row
