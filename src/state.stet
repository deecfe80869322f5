// The stored data, and the rules that every change to it has to pass.
part rules

import error
import server/saved_state { Tx }
import server/store
import ./access { Role }
import ./docket { Docket, Signature, Status, max_corrections }
import ./earlier_releases
import ./filing { Filing }
import ./overtaken { has_overtaken }
import ./register { Register }

// A preview works on the whole register, within one request's time and memory.
const max_entries = 200_000
const max_staged_per_member = 100

pub data DocketIndexes {
  staged_by: store.Index<Text>,  // Only filings that are still staged are in this one.

  // The version before the one that the commit made. Only src/earlier_releases.stet needs this.
  committed_on: store.Index<Int>,
}

pub DocketIndexes is store.Indexes<Text, Docket> {
  fn add_keys(edit self, _id: Text, docket: Docket) {
    if docket.status() is :staged { @staged_by.add(docket.staged.member) }
    if docket.committed is some(commit) { @committed_on.add(commit.reviewed_version) }
  }
}

// A filing and its docket have the same id. They're apart because a filing may be large.
pub type State {
  pub filings: store.Table<Text, Filing> = store.Table(),
  pub dockets: store.Table<Text, Docket, store.InMemory, DocketIndexes> = store.Table(),
  pub register: Register = Register(),
  pub highest_withdrawn_id: Text = "",  // Each new filing's id has to be above this.
  pub removed_members: store.Table<Text, Text> = store.Table(),  // Their names, by their ids.
}

pub State is store.Tables

pub const database = saved_state.Database<State>.new()

pub proof fn new_register_is_valid() { claim State {}.register.is_valid() }

pub fn State.filing(self, id: Str) -> Filing { error.found(@filings.get(id)) }

// The version that was the latest when a filing was staged.
pub fn State.staged_on(self, id: Str, docket: Docket) -> Int {
  claim if docket.staged_on is some(recorded) { result == recorded }

  docket.staged_on else earlier_releases.infer_staged_on(self, id, docket)
}

pub fn State.check_register_quota(self) {
  if @register.entries > max_entries {
    fail error.conflict("The register would have too many companies, holdings and sales.")
  }
}

// The names of removed members, and some of current ones.
pub fn State.used_names(self) -> Set<Text> {
  var names = earlier_releases.signed_names(self)
  names.extend(@removed_members.all().values())
  names
}

pub fn signature(tx: Tx) -> Signature {
  member = tx.members.get(tx.user_id) else panic("only members sign")
  Signature { member: tx.user_id, name: member.name, at: tx.now }
}

pub State is saved_state.Stored {
  keeps_members = true

  fn rules(before: State, after: State, edit tx: Tx) {
    // A new table won't compile until it's listed here, as a reminder to give it rules.
    State { filings: _, dockets: _, register: _, highest_withdrawn_id: _, removed_members: _ } =
      after

    correction_rules(before, after, edit tx)
    staging_rules(before, after, edit tx)
    withdrawal_rules(before, after, edit tx)
    commit_rules(before, after, edit tx)
    scenario_rules(before, after, edit tx)
    record_rules(before, after, edit tx)
    member_rules(before, after, edit tx)
    quota_rules(after, edit tx)

    // This is about every row, so it isn't checked at run time. It has to stay in this function,
    // which only leaves the proofs above to the routes if it has a `proved require` of its own.
    if not tx.skips_proof {
      proved require if before.register.is_valid() { after.register.is_valid() }
    }
  }
}
