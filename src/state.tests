import ./fixtures { day_and_night, noon, ready_bank, running, stopped, stopped_after_run }
import ./pump { Report, ServiceRequest, Terms }

// Returns whether the rules would let a route replace or remove a bank.
fn may_save(was: Bank, bank: Bank?) -> Bool {
  var before = State {}
  before.banks.put("ro", was)
  var after = copy before, tx = saved_state.fake_tx("ming", noon)
  if bank is some(row) { after.banks.put("ro", row) } else { after.banks.remove("ro") }
  saved_state.run_rules(before, after, edit tx)
  tx.broken_rule is none
}

// Returns whether the rules let a route release p0 without asking service.stet.
fn may_force_release(was: Bank, terms: Terms = Terms {}) -> Bool {
  var bank = copy was
  bank.pumps[0].service = ServiceRequest {
    made_by: "ming",
    made_at: noon,
    released_at: noon,
    terms,
  }

  may_save(was, bank)
}

test "a release that leaves no reserve isn't saved" {
  expect may_force_release(ready_bank(100, [100, 100, 100]))
  expect not may_force_release(ready_bank(100.01, [100, 100, 100]))
}

test "a release that leaves no reserve later in its stretch isn't saved, nor is a longer stretch" {
  var bank = ready_bank(0, [100, 100, 100])
  bank.demand = day_and_night(100, 100.01)  // It's 20:00 in Singapore.
  expect may_force_release(bank, Terms { minutes: 114 })
  expect not may_force_release(bank, Terms { minutes: 115 }) and not may_force_release(bank)

  bank.request_service(0, "ming", noon, Terms { minutes: 114 })
  expect bank.pumps[0].is_released() and not may_force_release(bank, Terms { minutes: 115 })
}

test "a release before its not_before isn't saved" {
  bank = ready_bank(0, [100])
  expect may_force_release(bank, Terms { not_before: noon })
  expect not may_force_release(bank, Terms { not_before: noon + 1us })
}

test "a release that counts on a silent, worn, faulted or resting pump isn't saved" {
  var bank = ready_bank(100, [100, 100, 100])
  edit other = bank.pumps[1]
  match each(0..4) {
    0 => other.reported_at = noon - 5m
    1 => other.settled_flow = 99.99
    2 => other.record(Report { ..stopped, fault: "no power" }, noon)
    else => other.record(stopped_after_run, noon)
  }

  expect not may_force_release(bank)
}

test "a release of a pump that's running or starting isn't saved" {
  var bank = ready_bank(100, [100, 100, 100])
  edit pump = bank.pumps[0]
  if each(true, false) { pump.record(running, noon) } else { pump.tell(:running, noon) }
  expect not may_force_release(bank)
}

test "a release of a pump that fell silent while running isn't saved" {
  var bank = ready_bank(100, [100, 100, 100])
  bank.pumps[0].record(running, noon - 1h)
  expect not may_force_release(bank)
}

test "a pump that's in use can't be removed, alone or with its bank" {
  bank = ready_bank(0, [100, 100])
  expect not may_save(bank, ready_bank(0, [100])) and not may_save(bank, none)
}

test "a second pump of the same name isn't saved" {
  was = ready_bank(0, [100])
  var bank = ready_bank(0, [100, 100])
  expect may_save(was, bank)
  bank.pumps[1].name = "p0"
  expect not may_save(was, bank)
}

test "a maintainer can't end, take over or confirm another's request" {
  maker = each("ming", "mala")
  var was = ready_bank(100, [100])
  was.request_service(0, maker, noon)
  var bank = copy was
  match each(0..3) {
    0 => bank.pumps[0].service = none
    1 => bank.pumps[0].service = ServiceRequest { made_by: "ming", made_at: noon }
    else => bank.pumps[0].confirm_stop()
  }

  expect may_save(was, bank) == (maker == "ming")
}
