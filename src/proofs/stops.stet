// What it takes to stop a working pump safely: others have taken over its flow, and can meet the
// coming steps without it. None of this runs.
part of bank

// Whether this answer to a report would stop a pump that has no hold.
spec fn Bank.stops_working_pump(self, at: Size, report: Report, role: Role) -> Bool {
  pump = @pumps.get(at) else return false
  has_hold = report.fault is not none or pump.is_released() or pump.order is some(:stop(_))
  report.running and not has_hold and role is not :running
}

// The flow that's reported by the other pumps which stay on duty and aren't suspect.
spec fn flow_from_others(pumps: [Pump], name: Name, duty: [Name], now: Moment) -> Int {
  pumps.sum(other => {
    stays = other.name != name and duty.has(other.name) and other.could_help(now)
    if not stays or other.is_suspect { return 0 }
    if other.report is some(report) and report.running { report.flow.units } else { 0 }
  })
}

spec fn reserve_of_others(pumps: [Pump], name: Name, now: Moment, later: Moment) -> Int {
  pumps.sum(other => if other.name == name { 0 } else { other.reserve_at(now, later).units })
}

// Whether the others could meet each step whose lead begins before this pump could restart.
spec fn steps_are_met_without(pump: Pump, pumps: [Pump], demand: Demand, now: Moment) -> Bool {
  :scheduled(schedule, _) = demand else return true
  every step in schedule.steps {
    every time: Moment {
      not schedule.is_coming_lead(step, now, time)
        or pump.is_free_to_start(now + 2m, time)
        or reserve_of_others(pumps, pump.name, now, time) >= step.demand.units
    }
  }
}

spec fn Bank.has_fitting_job(self, name: Name, now: Moment) -> Bool {
  any at, pump in @pumps {
    pump.name == name and service.job_fits(@pumps, at, @demand, now)
  }
}

// What the other pumps can cover doesn't depend on this one's report, or on what it's told.
proof fn judges_stop_as_before(before: Bank, bank: Bank, told: Pump, at: Size, now: Moment) {
  require at < before.pumps.size, bank.pumps.size == before.pumps.size
  require identical(bank.demand, before.demand), before.has_distinct_names()
  require every i, pump in bank.pumps { i == at or identical(pump, before.pumps[i]) }
  require bank.pumps[at].name == before.pumps[at].name
  require bank.pumps[at].service?.terms == before.pumps[at].service?.terms
  require told.name == bank.pumps[at].name, told.settings == bank.pumps[at].settings
  require told.starts == bank.pumps[at].starts
  claim if bank.has_fitting_job(told.name, now) {
    service.job_fits(before.pumps, at, bank.demand, now)
  }

  claim if steps_are_met_without(bank.pumps[at], bank.pumps, bank.demand, now) {
    steps_are_met_without(told, before.pumps, bank.demand, now)
  }

  prove if bank.has_fitting_job(told.name, now) {
    service.job_fits(bank.pumps, at, bank.demand, now)
  }

  prove every lost in 0..bank.pumps.size {
    service.reserve_without(bank.pumps, at, lost, now)
      == service.reserve_without(before.pumps, at, lost, now)
  }

  prove every time: Moment {
    reserve_of_others(bank.pumps, told.name, now, time)
      == reserve_of_others(before.pumps, told.name, now, time)
  }
}
