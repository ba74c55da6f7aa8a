// What it takes to stop a working pump safely: others have taken over its flow, and can meet the
// coming steps without it. None of this runs.
part of bank

// Whether this answer to a report would stop a pump that has no hold.
spec fn Bank.stops_working_pump(self, at: Size, report: Report, role: Role) -> Bool {
  pump = @pumps.get(at) else return false
  has_hold = report.fault is not none or pump.is_released() or pump.order is some(:stop(_))
  report.running and not has_hold and role is not :running
}

// The flow that's reported by the other pumps which stay on duty and aren't suspect.
spec fn flow_from_others(pumps: [Pump], name: Name, duty: [Name], now: Moment) -> Int {
  pumps.sum(other => {
    stays = other.name != name and duty.has(other.name) and other.could_help(now)
    if not stays or other.is_suspect { return 0 }
    if other.report is some(report) and report.running { report.flow.units } else { 0 }
  })
}

// Whether the pump at `at` is off duty, and the others report the highest demand through the lead.
spec fn others_have_taken_over(bank: Bank, duty: [Name], at: Size, now: Moment) -> Bool {
  pump = bank.pumps.get(at) else return false
  not duty.has(pump.name)
    and flow_from_others(bank.pumps, pump.name, duty, now) >= bank.demand.for_duty(now).units
}

spec fn reserve_of_others(pumps: [Pump], name: Name, now: Moment, later: Moment) -> Int {
  pumps.sum(other => if other.name == name { 0 } else { other.reserve_at(now, later).units })
}

// Whether the others could meet each step whose lead begins before this pump could restart.
spec fn steps_are_met_without(pump: Pump, pumps: [Pump], demand: Demand, now: Moment) -> Bool {
  :scheduled(schedule, _) = demand else return true
  every step in schedule.steps {
    every time: Moment {
      not schedule.is_coming_lead(step, now, time)
        or pump.is_free_to_start(now + 2m, time)
        or reserve_of_others(pumps, pump.name, now, time) >= step.demand.units
    }
  }
}

spec fn Bank.has_fitting_job(self, name: Name, now: Moment) -> Bool {
  any at, pump in @pumps {
    pump.name == name and service.job_fits(@pumps, at, @demand, now)
  }
}

// The coming steps have to be met without the pump at `at`, unless its job fits. `told` is that
// pump after its answer.
spec fn steps_allow_stop(bank: Bank, told: Pump, at: Size, now: Moment) -> Bool {
  steps_are_met_without(told, bank.pumps, bank.demand, now)
    or service.job_fits(bank.pumps, at, bank.demand, now)
}

// Whether `bank` differs from `before` in its pump at `at`, but not in that one's name or terms.
spec fn differs_only_at(before: Bank, bank: Bank, at: Size) -> Bool {
  at < before.pumps.size
    and bank.pumps.size == before.pumps.size
    and identical(bank.demand, before.demand)
    and bank.pumps[at].name == before.pumps[at].name
    and bank.pumps[at].service?.terms == before.pumps[at].service?.terms
    and every i, pump in bank.pumps { i == at or identical(pump, before.pumps[i]) }
}

// A role is decided in `bank`, which has the pump's report, and the claims speak of the bank
// `before` that. What the others can cover doesn't depend on the report, or on what it's told.
proof fn stop_is_judged_as_before(before: Bank, bank: Bank, told: Pump, at: Size, now: Moment) {
  require differs_only_at(before, bank, at)
  require told.name == bank.pumps[at].name, told.settings == bank.pumps[at].settings
  require told.starts == bank.pumps[at].starts
  claim flow_from_others(bank.pumps, told.name, bank.duty, now)
    == flow_from_others(before.pumps, told.name, bank.duty, now)

  claim if before.has_distinct_names() and bank.has_fitting_job(told.name, now) {
    service.job_fits(before.pumps, at, bank.demand, now)
  }

  claim if steps_are_met_without(bank.pumps[at], bank.pumps, bank.demand, now) {
    steps_are_met_without(told, before.pumps, bank.demand, now)
  }

  prove if before.has_distinct_names() and bank.has_fitting_job(told.name, now) {
    service.job_fits(bank.pumps, at, bank.demand, now)
  }

  prove every lost in 0..bank.pumps.size {
    service.reserve_without(bank.pumps, at, lost, now)
      == service.reserve_without(before.pumps, at, lost, now)
  }

  prove every time: Moment {
    reserve_of_others(bank.pumps, told.name, now, time)
      == reserve_of_others(before.pumps, told.name, now, time)
  }
}
