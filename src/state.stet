// The stored data, and the rules that every change to it has to pass.
import error
import server/saved_state { Tx }
import server/store
import ./access
import ./bank { Bank }
import ./history
import ./pump { Pump }
import ./service

pub data KeyIndexes { pub hash: store.Index<Text> }

KeyIndexes is store.Indexes<(Text, Text), Text> {
  fn add_keys(edit self, _pump: (Text, Text), hash: Text) { @hash.add_unique(hash) }
}

pub type State {
  // A bank is one row with all of its pumps, since every decision needs them together.
  pub banks: store.Table<Text, Bank> = store.Table(),

  // The hash of each controller's key, by bank and pump.
  pub keys: store.Table<(Text, Text), Text, store.InMemory, KeyIndexes> = store.Table(),
}

pub State is store.Tables

pub const database = saved_state.Database<State>.new()

const max_banks = 1_000

fn releases_safely(old_bank: Bank?, bank: Bank, now: Moment) -> Bool {
  bank.pumps.all(pump => {
    was_released = old_bank is some(was) and was.has_released(pump.name, pump.service?.terms)
    if not pump.is_released() or was_released { return true }
    not pump.is_at_work(now)
      and pump.is_wanted_for_service(now)
      and service.can_lose_largest(bank.pumps, service.stretch_demand(pump, bank.demand, now), now)
  })
}

// Removing any other pump would be a way around the rule for releases.
fn removes_safely(old_bank: Bank, bank: Bank?) -> Bool {
  old_bank.pumps.all(pump => {
    pump.is_released()
      or pump.report is none
      or (bank is some(kept) and kept.find(pump.name) is not none)
  })
}

// Whether each request that someone other than `user` made still stands, and isn't newly confirmed.
fn leaves_others_requests(old_bank: Bank, bank: Bank?, user: Str) -> Bool {
  old_bank.pumps.all(was => {
    request = was.service else return true
    request.made_by == user
      or (bank is some(kept) and kept.pumps.any(pump => {
        pump.name == was.name
          and pump.service?.made_by == request.made_by
          and (was.is_stop_confirmed() or not pump.is_stop_confirmed())
      }))
  })
}

// Whether a change does nothing but cancel one pump's test, and make any releases that are due.
spec fn only_cancels_test(was: Bank, bank: Bank, now: Moment) -> Bool {
  identical(bank.demand, was.demand)
    and bank.pumps.size == was.pumps.size
    and any at in 0..was.pumps.size {
      every i, pump in was.pumps {
        expected = if i == at { Pump { ..pump, test_requested_at: none } } else { pump }
        identical(bank.pumps[i], expected)
          or service.is_proper_release(expected, bank.pumps[i], now)
      }
    }
}

spec fn keeps_tests(before: State, after: State, now: Moment) -> Bool {
  every name: Text {
    if before.banks.row(name) is some(was) and after.banks.row(name) is some(bank) {
      history.keeps_tests(was.pumps, bank.pumps, now) or only_cancels_test(was, bank, now)
    }
  }
}

spec fn keeps_history(before: State, after: State, now: Moment) -> Bool {
  every name: Text {
    if before.banks.row(name) is some(was) and after.banks.row(name) is some(bank) {
      history.carries_on(was.pumps, bank.pumps, now)
    }
  }
}

pub State is saved_state.Stored {
  fn check_caller(self, user: saved_state.AppUser, _now: Moment) {
    hash = user.key_hash else return
    if @keys.find(it => it.hash, hash) is none { fail error.new(401, code: "key_revoked") }
  }

  fn rules(before: State, after: State, edit tx: Tx) {
    State { banks, keys: _ } = after
    is_safe = banks.all_changes(before.banks, (_, old_bank, new_bank) => {
      releases_safely(old_bank, new_bank else return true, tx.now)
    })

    kept_is_safe = tx.keeps_rule(
      "a release takes an idle pump, isn't early, and leaves a reserve for its stretch",
      is_safe,
    )
    proved require kept_is_safe

    keeps_pumps = banks.all_changes(before.banks, (_, old_bank, new_bank) => {
      removes_safely(old_bank else return true, new_bank)
    })

    kept_pumps =
      tx.keeps_rule("a pump that has reported is removed only once released", keeps_pumps)
    proved require kept_pumps

    respects_makers = banks.all_changes(before.banks, (_, old_bank, new_bank) => {
      tx.role >= access.operator_role
        or leaves_others_requests(old_bank else return true, new_bank, tx.user_id)
    })

    kept_requests =
      tx.keeps_rule("only its maker or an operator ends or confirms a request", respects_makers)
    proved require kept_requests

    names_differ = banks.all_changes(before.banks, (_, old_bank, new_bank) => {
      new_bank?.has_distinct_names() != false or old_bank?.has_distinct_names() == false
    })

    kept_names = tx.keeps_rule("no two pumps of a bank share a name", names_differ)
    proved require kept_names

    tx.guard_rule(
      "banks are limited",
      banks.size() <= max_banks,
      message: "There are too many banks.",
    )

    if not tx.skips_proof {
      proved require keeps_history(before, after, tx.now)
      proved require keeps_tests(before, after, tx.now)
    }
  }
}
