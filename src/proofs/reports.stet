// What a report may change, and what its answer has to be. `before` and `was` are from before the
// report, and the rest from after its answer. None of this runs.
part of bank

// The bank has the same demand, and the same pumps with the same settings.
spec fn keeps_settings(before: Bank, bank: Bank) -> Bool {
  bank.pumps.size == before.pumps.size
    and identical(bank.demand, before.demand)
    and every i, pump in bank.pumps {
      pump.name == before.pumps[i].name and pump.settings == before.pumps[i].settings
    }
}

// The pump at `at` has the report on record, and no other's record or test has changed.
spec fn takes_one_report(
  before: [Pump],
  pumps: [Pump],
  at: Size,
  report: Report,
  now: Moment,
) -> Bool {
  pumps.size == before.size and every i, pump in pumps {
    was = before[i]
    if i == at {
      pump.report == report and history.takes_report(was, pump, now)
    } else {
      history.is_untouched(was, pump) and pump.test_requested_at == was.test_requested_at
    }
  }
}

// A report can't make or cancel a request, or change one. It only ends its pump's confirmation.
spec fn keeps_requests(before: [Pump], pumps: [Pump], at: Size) -> Bool {
  pumps.size == before.size and every i, pump in pumps {
    was = before[i]
    pump.service?.made_by == was.service?.made_by
      and pump.service?.made_at == was.service?.made_at
      and pump.service?.terms == was.service?.terms
      and pump.is_stop_confirmed() == (was.is_stop_confirmed() and i != at)
  }
}

// It can't return a pump, and any release that it brings about is asked for and safe.
spec fn releases_only_what_is_due(
  before: [Pump],
  pumps: [Pump],
  demand: Demand,
  now: Moment,
) -> Bool {
  pumps.size == before.size and every i, pump in pumps {
    if pump.service?.released_at != before[i].service?.released_at {
      before[i].service is not none
        and pump.is_released()
        and not pump.is_at_work(now)
        and pump.is_wanted_for_service(now)
        and service.survives_any_loss(pumps, service.stretch_demand(pump, demand, now), now)
    }
  }
}

// Any answer but `resting` may start the motor. So it's never given to the report that reveals a
// stop, or in the 2 minutes that a pump may take to obey an order to stop.
spec fn is_safe_answer(was: Pump, pump: Pump, report: Report, role: Role, now: Moment) -> Bool {
  if role is :resting { return true }
  needs_rest = was.reported_running() and not report.running and was.settings.rest_seconds != 0
  may_be_stopping =
    report.running and was.order is some(:stop(_)) and (now - was.reported_at).abs() < 2m
  pump.is_safe_to_run(now) and report.fault is none and not needs_rest and not may_be_stopping
}

// A pump is on record as told to stop from the latest time that it was. One that's told to run is
// on record too, which keeps it from being released.
spec fn is_on_record(pump: Pump, report: Report, role: Role, now: Moment) -> Bool {
  if role is :running {
    pump.told_to_run_at == now and pump.is_at_work(now)
  } else {
    not report.running or pump.order == :stop(now)
  }
}
