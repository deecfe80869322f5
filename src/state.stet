// The stored data, and the rules that every change to it has to pass.
import server/saved_state { Tx }
import server/store
import ./docket { Docket, Signature }
import ./filing { Filing }

// A filing and its docket have the same id. They're apart because a filing may be large.
pub type State {
  pub filings: store.Table<Text, Filing> = store.Table(),
  pub dockets: store.Table<Text, Docket> = store.Table(),
}

pub State is store.Tables

pub const database = saved_state.Database<State>.new()

pub fn signature(tx: Tx) -> Signature {
  member = tx.members.get(tx.user_id) else panic("only members sign")
  Signature { member: tx.user_id, name: member.name, at: tx.now }
}

pub State is saved_state.Stored {
  keeps_members = true

  fn rules(before: State, after: State, edit tx: Tx) {
    State { filings, dockets } = after  // A new table won't compile until it's listed here.

    kept_as_sent =
      filings.all_changes(before.filings, (id, was, _) => was is none or not dockets.has(id))
    tx.guard_rule("a filing stays as it was sent until it's withdrawn", kept_as_sent)
  }
}
