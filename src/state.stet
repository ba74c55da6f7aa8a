// The stored data, and the rules that every change to it has to pass.
import server/saved_state { Tx }
import server/store
import ./bank { Bank }

pub type State { pub banks: store.Table<Text, Bank> = store.Table() }
pub State is store.Tables

pub const database = saved_state.Database<State>.new()

const max_banks = 1_000

pub State is saved_state.Stored {
  fn rules(_before: State, after: State, edit tx: Tx) {
    State { banks } = after
    tx.guard_rule(
      "banks are limited",
      banks.size() <= max_banks,
      message: "There are too many banks.",
    )
  }
}
