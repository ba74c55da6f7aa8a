import ./fixtures { noon, ready_bank }
import ./pump { ServiceRequest }
import ./units { Flow }

// Returns whether the rules let a route release a pump without asking service.stet.
fn may_force_release(demand: Flow) -> Bool {
  var bank = ready_bank(demand, [100, 100, 100]), before = State {}
  before.banks.put("ro", bank)
  var after = copy before, tx = saved_state.fake_tx("ming", noon)
  bank.pumps[0].service = ServiceRequest { made_by: "ming", made_at: noon, released_at: noon }
  after.banks.put("ro", bank)
  saved_state.run_rules(before, after, edit tx)
  tx.broken_rule is none
}

test "a release that leaves no reserve isn't saved" {
  expect may_force_release(100) and not may_force_release(100.01)
}
