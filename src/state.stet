// The stored data, and the rules that every change to it has to pass.
import error
import server/saved_state { Tx }
import server/store
import ./access { Role }
import ./docket { Docket, Signature, Status, max_corrections }
import ./earlier_releases
import ./filing { Filing }
import ./overtaken { has_overtaken }
import ./register { Register }

// A preview works on the whole register, within one request's time and memory.
const max_entries = 200_000
const max_staged_per_member = 100

pub data DocketIndexes {
  staged_by: store.Index<Text>,  // Only filings that are still staged are in this one.

  // The version before the one that the commit made. Only src/earlier_releases.stet needs this.
  committed_on: store.Index<Int>,
}

pub DocketIndexes is store.Indexes<Text, Docket> {
  fn add_keys(edit self, _id: Text, docket: Docket) {
    if docket.status() is :staged { @staged_by.add(docket.staged.member) }
    if docket.committed is some(commit) { @committed_on.add(commit.reviewed_version) }
  }
}

// A filing and its docket have the same id. They're apart because a filing may be large.
pub type State {
  pub filings: store.Table<Text, Filing> = store.Table(),
  pub dockets: store.Table<Text, Docket, store.InMemory, DocketIndexes> = store.Table(),
  pub register: Register = Register(),
  pub highest_withdrawn_id: Text = "",  // Each new filing's id has to be above this.
  pub removed_members: store.Table<Text, Text> = store.Table(),  // Their names, by their ids.
}

pub State is store.Tables

pub const database = saved_state.Database<State>.new()

pub proof fn new_register_is_valid() { claim State {}.register.is_valid() }

pub fn State.filing(self, id: Str) -> Filing { error.found(@filings.get(id)) }

// The version that was the latest when a filing was staged.
pub fn State.staged_on(self, id: Str, docket: Docket) -> Int {
  claim if docket.staged_on is some(recorded) { result == recorded }

  docket.staged_on else earlier_releases.infer_staged_on(self, id, docket)
}

pub fn State.check_register_quota(self) {
  if @register.entries > max_entries {
    fail error.conflict("The register would have too many companies, holdings and sales.")
  }
}

// The names of removed members, and some of current ones.
pub fn State.used_names(self) -> Set<Text> {
  var names = earlier_releases.signed_names(self)
  names.extend(@removed_members.all().values())
  names
}

pub fn signature(tx: Tx) -> Signature {
  member = tx.members.get(tx.user_id) else panic("only members sign")
  Signature { member: tx.user_id, name: member.name, at: tx.now }
}

// A signature that a change adds has to be its caller's.
fn is_genuine(was: Signature?, now: Signature?, tx: Tx) -> Bool {
  by = now else return true
  was == now or (by.member == tx.user_id and by.at == tx.now)
}

fn corrections_added(was: Docket?, now: Docket?) -> Int {
  (now?.corrected.size else 0) - (was?.corrected.size else 0)
}

fn is_corrected(was: Docket?, now: Docket?) -> Bool { corrections_added(was, now) > 0 }

// A change adds at most one correction to a docket, and it has to be its caller's.
fn is_genuine_correction(was: Docket?, now: Docket?, tx: Tx) -> Bool {
  not is_corrected(was, now)
    or (corrections_added(was, now) == 1 and is_genuine(none, now?.corrected.last(), tx))
}

pub State is saved_state.Stored {
  keeps_members = true

  fn rules(before: State, after: State, edit tx: Tx) {
    // A new table won't compile until it's listed here.
    State { filings, dockets, register, highest_withdrawn_id, removed_members } = after

    as_sent = filings.all_changes(before.filings, (id, was, now) => {
      was is none or now is none or is_corrected(before.dockets.get(id), dockets.get(id))
    })

    kept_as_sent = tx.keeps_rule("a filing changes only by a correction on its docket", as_sent)
    proved require kept_as_sent

    // One that's decided on as it's corrected wouldn't be what was reviewed.
    corrected_by_right = dockets.all_changes(before.dockets, (_, was, now) => {
      not is_corrected(was, now)
        or (was is some(docket)
          and access.may_correct(tx, docket)
          and now?.status() == Status.staged)
    })

    kept_corrections = tx.keeps_rule(
      "only its author or a senior analyst corrects a filing, while it's staged",
      corrected_by_right,
    )
    proved require kept_corrections

    corrected_whole = dockets.all_changes(before.dockets, (id, was, now) => {
      not is_corrected(was, now) or now?.title == filings.get(id)?.title
    })

    kept_titles = tx.keeps_rule("a corrected docket has its filing's title", corrected_whole)
    proved require kept_titles

    not_emptied = filings.all_changes(before.filings, (_, was, now) => {
      not (was is not none and now is some(filing) and filing.is_empty())
    })

    kept_contents = tx.keeps_rule("no correction empties a filing", not_emptied)
    proved require kept_contents

    within_limit = dockets.all_changes(before.dockets, (_, was, now) => {
      not is_corrected(was, now)
        or (now is some(docket) and docket.corrected.size <= max_corrections)
    })

    kept_limit = tx.keeps_rule("a filing stays within its limit of corrections", within_limit)
    proved require kept_limit

    paired = filings.all_changes(before.filings, (id, _, _) => filings.has(id) == dockets.has(id))
      and dockets.all_changes(before.dockets, (id, was, now) => {
        (was is none) == (now is none) or filings.has(id) == dockets.has(id)
      })

    kept_paired = tx.keeps_rule("a filing and its docket come and go together", paired)
    proved require kept_paired

    withdrawn_by_right = dockets.all_changes(before.dockets, (_, was, now) => {
      now is not none or (was is some(docket) and access.may_withdraw(tx, docket))
    })

    kept_withdrawals =
      tx.keeps_rule("an analyst withdraws only their own staged filings", withdrawn_by_right)
    proved require kept_withdrawals

    ids_retired = highest_withdrawn_id >= before.highest_withdrawn_id
      and filings.all_changes(
        before.filings,
        (id, _, now) => now is not none or id <= highest_withdrawn_id,
      )
    kept_ids_retired = tx.keeps_rule("a withdrawn filing's id is retired for good", ids_retired)
    proved require kept_ids_retired

    // `tx.new_id()` gives rising ids. The prover doesn't know that, so this is only checked.
    tx.guard_rule(
      "no filing gets a retired id",
      filings.all_changes(
        before.filings,
        (id, was, _) => was is not none or id > before.highest_withdrawn_id,
      ),
    )

    commits_stand = dockets.all_old_rows(before.dockets, docket => docket.committed is none)
    kept_commits_stand = tx.keeps_rule("a commit is final", commits_stand)
    proved require kept_commits_stand

    same_history = register.keeps_history_of(before.register)
    kept_history = tx.keeps_rule("the register's history is never rewritten", same_history)
    proved require kept_history

    new_versions = register.version - before.register.version
    commits =
      dockets.total_change(before.dockets, docket => if docket.committed is none { 0 } else { 1 })
    kept_versions =
      tx.keeps_rule("each version of the register comes from one commit", commits == new_versions)
    proved require kept_versions

    kept_senior_commits =
      tx.keeps_rule("only a senior analyst commits", commits == 0 or access.may_decide(tx))
    proved require kept_senior_commits

    same_scenarios = dockets.all_changes(before.dockets, (_, was, now) => was?.kept == now?.kept)
    kept_senior_scenarios = tx.keeps_rule(
      "only a senior analyst keeps or drops a scenario",
      same_scenarios or access.may_decide(tx),
    )
    proved require kept_senior_scenarios

    as_reviewed = dockets.all_new_values(
      before.dockets,
      docket => docket.committed?.reviewed_version,
      version => { version is none or version == before.register.version },
    )
    kept_as_reviewed =
      tx.keeps_rule("a filing is committed on the version that was reviewed", as_reviewed)
    proved require kept_as_reviewed

    // The filing is read from `before`, since one that arrives with its commit wasn't reviewed.
    as_filed = dockets.all_changes(before.dockets, (id, _, now) => {
      now?.committed is none
        or (before.filings.get(id) is some(filing) and register.adds_just(before.register, filing))
    })

    kept_as_filed =
      tx.keeps_rule("a new version holds just the filing that was committed", as_filed)
    proved require kept_as_filed

    staged_on_latest = dockets.all_changes(before.dockets, (_, was, now) => {
      was is not none or now?.staged_on == before.register.version
    })

    kept_staged_on = tx.keeps_rule("a docket says which version it was staged on", staged_on_latest)
    proved require kept_staged_on

    overwrites_by_choice = dockets.all_changes(before.dockets, (id, was, now) => {
      if now?.committed is none { return true }
      (some(open), some(filing)) = (was, before.filings.get(id)) else return false
      now?.overwrote == has_overtaken(before, filing, before.staged_on(id, open))
    })

    kept_newer_filings = tx.keeps_rule(
      "a commit replaces what was committed since its staging only by choice",
      overwrites_by_choice,
    )
    proved require kept_newer_filings

    only_added_to = dockets.all_changes(before.dockets, (_, was, now) => match (was, now) {
      (some(earlier), some(later)) => later.adds_to(earlier)
      else => true
    })

    kept_record = tx.keeps_rule("nothing on a docket is rewritten", only_added_to)
    proved require kept_record

    signed_by_caller = dockets.all_changes(before.dockets, (_, was, now) => {
      is_genuine(was?.staged, now?.staged, tx)
        and is_genuine_correction(was, now, tx)
        and is_genuine(was?.kept?.by, now?.kept?.by, tx)
        and is_genuine(was?.committed?.by, now?.committed?.by, tx)
    })

    kept_signatures = tx.keeps_rule("a docket says who took each step, and when", signed_by_caller)
    proved require kept_signatures

    kept_on_latest = dockets.all_new_values(
      before.dockets,
      docket => docket.kept?.reviewed_version,
      version => { version is none or version == before.register.version },
    )
    kept_scenario_version =
      tx.keeps_rule("a scenario is kept on the version that was reviewed", kept_on_latest)
    proved require kept_scenario_version

    names_stand = removed_members.all_old_rows(before.removed_members, _ => false)
    kept_names = tx.keeps_rule("a removed member's name is never forgotten", names_stand)
    proved require kept_names

    if not tx.skips_proof {
      proved require if before.register.is_valid() { register.is_valid() }

      // No route stores a filing that fails its check. That's too much work to repeat at run time.
      proved require every id: Text {
        if filings.row(id) is some(filing) and before.filings.row(id) != filing {
          filing.is_sound(company => before.register.has_rows_of(company))
        }
      }
    }

    // Only an admin can get the permission to edit an admin, so other changes skip the search.
    tx.guard_rule(
      "an admin remains",
      tx.role < Role.admin.rank or tx.members.list().items.any(it => it.role == Role.admin.rank),
    )
    tx.guard_rule("the register stays within its quota", register.entries <= max_entries)

    // The routes leave this quota to the rule, so it can only be checked at run time.
    tx.guard_rule(
      "a member stays within their quota",
      dockets.count_by(it => it.staged_by, tx.user_id) <= max_staged_per_member,
      message: "You have too many staged filings. Withdraw some, or have them reviewed.",
    )
  }
}
