// The stored data, and the rules that every change to it has to pass.
import server/saved_state { Tx }
import server/store
import ./filing { Filing }

pub type State { pub filings: store.Table<Text, Filing> = store.Table() }
pub State is store.Tables

pub const database = saved_state.Database<State>.new()

pub State is saved_state.Stored {
  keeps_members = true

  fn rules(before: State, after: State, edit tx: Tx) {
    State { filings } = after  // A new table won't compile until it's listed here.

    never_edited = filings.all_changes(before.filings, (_, was, now) => was is none or now is none)
    tx.guard_rule("a filing is never edited", never_edited)
  }
}
