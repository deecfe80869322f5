// The rules that every change to the stored data has to pass, by subject. All of them are checked
// as the server runs, unless a comment says otherwise, and each `proved require` is also proved for
// every route.
part of state

fn correction_rules(before: State, after: State, edit tx: Tx) {
  State { filings, dockets, .. } = after

  as_sent = filings.all_changes(before.filings, (id, was, now) => {
    was is none or now is none or is_corrected(before.dockets.get(id), dockets.get(id))
  })

  as_sent_holds = tx.keeps_rule("a filing changes only by a correction on its docket", as_sent)
  proved require as_sent_holds

  // One that's decided on as it's corrected wouldn't be what was reviewed.
  by_right = dockets.all_changes(before.dockets, (_, was, now) => {
    not is_corrected(was, now)
      or (was is some(docket) and access.may_correct(tx, docket) and now?.status() == Status.staged)
  })

  by_right_holds = tx.keeps_rule(
    "only its author or a senior analyst corrects a filing, while it's staged",
    by_right,
  )
  proved require by_right_holds

  retitled = dockets.all_changes(before.dockets, (id, was, now) => {
    not is_corrected(was, now) or now?.title == filings.get(id)?.title
  })

  retitled_holds = tx.keeps_rule("a corrected docket has its filing's title", retitled)
  proved require retitled_holds

  not_emptied = filings.all_changes(before.filings, (_, was, now) => {
    not (was is not none and now is some(filing) and filing.is_empty())
  })

  not_emptied_holds = tx.keeps_rule("no correction empties a filing", not_emptied)
  proved require not_emptied_holds

  in_limit = dockets.all_changes(before.dockets, (_, was, now) => {
    not is_corrected(was, now) or (now is some(docket) and docket.corrected.size <= max_corrections)
  })

  in_limit_holds = tx.keeps_rule("a filing stays within its limit of corrections", in_limit)
  proved require in_limit_holds
}

fn corrections_added(was: Docket?, now: Docket?) -> Int {
  (now?.corrected.size else 0) - (was?.corrected.size else 0)
}

fn is_corrected(was: Docket?, now: Docket?) -> Bool { corrections_added(was, now) > 0 }

fn staging_rules(before: State, after: State, edit tx: Tx) {
  State { filings, dockets, .. } = after

  paired = filings.all_changes(before.filings, (id, _, _) => filings.has(id) == dockets.has(id))
    and dockets.all_changes(before.dockets, (id, was, now) => {
      (was is none) == (now is none) or filings.has(id) == dockets.has(id)
    })

  paired_holds = tx.keeps_rule("a filing and its docket come and go together", paired)
  proved require paired_holds

  on_latest = dockets.all_changes(before.dockets, (_, was, now) => {
    was is not none or now?.staged_on == before.register.version
  })

  on_latest_holds = tx.keeps_rule("a docket says which version it was staged on", on_latest)
  proved require on_latest_holds

  // No route stores a filing that fails its check. That's too much work to repeat at run time.
  if not tx.skips_proof {
    proved require every id: Text {
      if filings.row(id) is some(filing) and before.filings.row(id) != filing {
        filing.is_sound(company => before.register.has_rows_of(company))
      }
    }
  }
}

fn withdrawal_rules(before: State, after: State, edit tx: Tx) {
  State { filings, dockets, highest_withdrawn_id, .. } = after

  by_right = dockets.all_changes(before.dockets, (_, was, now) => {
    now is not none or (was is some(docket) and access.may_withdraw(tx, docket))
  })

  by_right_holds = tx.keeps_rule("an analyst withdraws only their own staged filings", by_right)
  proved require by_right_holds

  retired = highest_withdrawn_id >= before.highest_withdrawn_id
    and filings.all_changes(
      before.filings,
      (id, _, now) => now is not none or id <= highest_withdrawn_id,
    )
  retired_holds = tx.keeps_rule("a withdrawn filing's id is retired for good", retired)
  proved require retired_holds

  // `tx.new_id()` gives rising ids. The prover doesn't know that, so this is only checked.
  tx.guard_rule(
    "no filing gets a retired id",
    filings.all_changes(
      before.filings,
      (id, was, _) => was is not none or id > before.highest_withdrawn_id,
    ),
  )
}

fn commit_rules(before: State, after: State, edit tx: Tx) {
  State { dockets, register, .. } = after

  final = dockets.all_old_rows(before.dockets, docket => docket.committed is none)
  final_holds = tx.keeps_rule("a commit is final", final)
  proved require final_holds

  same_history = register.keeps_history_of(before.register)
  same_history_holds = tx.keeps_rule("the register's history is never rewritten", same_history)
  proved require same_history_holds

  commits =
    dockets.total_change(before.dockets, docket => if docket.committed is none { 0 } else { 1 })
  one_each = commits == register.version - before.register.version
  one_each_holds = tx.keeps_rule("each version of the register comes from one commit", one_each)
  proved require one_each_holds

  by_right = commits == 0 or access.may_decide(tx)
  by_right_holds = tx.keeps_rule("only a senior analyst commits", by_right)
  proved require by_right_holds

  on_latest = are_on_latest(before, after, docket => docket.committed?.reviewed_version)
  on_latest_holds =
    tx.keeps_rule("a filing is committed on the version that was reviewed", on_latest)
  proved require on_latest_holds

  // The filing is read from `before`, since one that arrives with its commit wasn't reviewed.
  as_filed = dockets.all_changes(before.dockets, (id, _, now) => {
    now?.committed is none
      or (before.filings.get(id) is some(filing) and register.adds_just(before.register, filing))
  })

  as_filed_holds = tx.keeps_rule("a new version holds just the filing that was committed", as_filed)
  proved require as_filed_holds

  by_choice = dockets.all_changes(before.dockets, (id, was, now) => {
    if now?.committed is none { return true }
    (some(open), some(filing)) = (was, before.filings.get(id)) else return false
    now?.overwrote == has_overtaken(before, filing, before.staged_on(id, open))
  })

  by_choice_holds = tx.keeps_rule(
    "a commit replaces what was committed since its staging only by choice",
    by_choice,
  )
  proved require by_choice_holds
}

fn scenario_rules(before: State, after: State, edit tx: Tx) {
  by_right = after.dockets.all_changes(before.dockets, (_, was, now) => was?.kept == now?.kept)
    or access.may_decide(tx)
  by_right_holds = tx.keeps_rule("only a senior analyst keeps or drops a scenario", by_right)
  proved require by_right_holds

  on_latest = are_on_latest(before, after, docket => docket.kept?.reviewed_version)
  on_latest_holds = tx.keeps_rule("a scenario is kept on the version that was reviewed", on_latest)
  proved require on_latest_holds
}

// Whether each new decision of one kind was reviewed on the version that was then the latest.
fn are_on_latest(before: State, after: State, reviewed_version: fn(Docket) -> Int?) -> Bool {
  after.dockets.all_new_values(before.dockets, reviewed_version, version => {
    version is none or version == before.register.version
  })
}

fn record_rules(before: State, after: State, edit tx: Tx) {
  only_added = after.dockets.all_changes(before.dockets, (_, was, now) => match (was, now) {
    (some(earlier), some(later)) => later.adds_to(earlier)
    else => true
  })

  only_added_holds = tx.keeps_rule("nothing on a docket is rewritten", only_added)
  proved require only_added_holds

  genuine = after.dockets.all_changes(before.dockets, (_, was, now) => {
    is_genuine(was?.staged, now?.staged, tx)
      and is_genuine_correction(was, now, tx)
      and is_genuine(was?.kept?.by, now?.kept?.by, tx)
      and is_genuine(was?.committed?.by, now?.committed?.by, tx)
  })

  genuine_holds = tx.keeps_rule("a docket says who took each step, and when", genuine)
  proved require genuine_holds
}

// A signature that a change adds has to be its caller's.
fn is_genuine(was: Signature?, now: Signature?, tx: Tx) -> Bool {
  by = now else return true
  was == now or (by.member == tx.user_id and by.at == tx.now)
}

// A change adds at most one correction to a docket, and it has to be its caller's.
fn is_genuine_correction(was: Docket?, now: Docket?, tx: Tx) -> Bool {
  not is_corrected(was, now)
    or (corrections_added(was, now) == 1 and is_genuine(none, now?.corrected.last(), tx))
}

fn member_rules(before: State, after: State, edit tx: Tx) {
  remembered = after.removed_members.all_old_rows(before.removed_members, _ => false)
  remembered_holds = tx.keeps_rule("a removed member's name is never forgotten", remembered)
  proved require remembered_holds

  // Only an admin can get the permission to edit an admin, so other changes skip the search.
  tx.guard_rule(
    "an admin remains",
    tx.role < Role.admin.rank or tx.members.list().items.any(it => it.role == Role.admin.rank),
  )
}

fn quota_rules(after: State, edit tx: Tx) {
  tx.guard_rule("the register stays within its quota", after.register.entries <= max_entries)

  // The routes leave this quota to the rule, so it can only be checked at run time.
  tx.guard_rule(
    "a member stays within their quota",
    after.dockets.count_by(it => it.staged_by, tx.user_id) <= max_staged_per_member,
    message: "You have too many staged filings. Withdraw some, or have them reviewed.",
  )
}
