// The stored data, and the rules that it follows. Rows are kept in memory, and each change is
// synced to a log on disk before its response is sent.
import server/saved_state { Tx }
import server/store

// One run of a tray through the sorter.
pub data Pass { opened_by: Text, opened_at: Moment }

pub type State {
  pub passes: store.Table<(Text, Int), Pass> = store.Table(),  // by tray and number, from 1
}

pub State is store.Tables

pub const database = saved_state.Database<State>.new()

pub State is saved_state.Stored {
  keeps_members = true

  // This runs after every change, whichever route made it. If a rule is broken, nothing is saved.
  fn rules(before: State, after: State, edit tx: Tx) {
    State { passes } = after  // A new table won't compile until it's listed here.

    passes_stay = passes.all_changes(before.passes, (_, _, pass) => pass is not none)
    tx.guard_rule("a pass is never removed", passes_stay)
  }
}
