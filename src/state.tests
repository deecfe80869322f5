// These break each rule in src/rules.stet on purpose. The routes never do, so nothing else would
// notice if one were weakened.
import server/members
import ./docket { Decision }
import ./fixtures { filing_with, sold }
import ./register { Tampering, forget_transfers, tamper }
import ./state_fixtures { commit, correct, keep, sign_off, signed, signed_at, stage, withdraw }
import ./transfer { Shortfall, Transfer }

const signed_by_bo = Signature { member: "bo", name: "Bo", at: Moment.epoch() }

// Returns the new member's id.
fn add_admin(edit tx: Tx) -> Text {
  member = members.add_account(edit tx, "root", members.no_password(), database)
  members.set_role(edit tx, member.id, Role.admin.rank, members.allowed_by_app(), database)
  member.id
}

// Starts from version 2, with "first" and "old" committed, and "new" and "rival" staged. "kept"
// is a scenario on version 1, and "overtaken" was staged on it. Ann staged all but "bo's", and it's
// she who makes the edit.
fn broken_rule(role: Role, make_edit: fn(edit State) fails Shortfall) -> Text? {
  var before = State {}
  stage(edit before, "first", filing_with(10))
  commit(edit before, "first", 0)

  for (id, votes) in [("old", 20), ("overtaken", 40)] { stage(edit before, id, filing_with(votes)) }
  stage(edit before, "kept", Filing { title: "Other sales", sales_returns: [sold("a", 40)] })
  keep(edit before, "kept", 1)
  commit(edit before, "old", 1)

  for (id, votes) in [("new", 60), ("rival", 30)] { stage(edit before, id, filing_with(votes)) }
  stage(edit before, "bo's", filing_with(50), signed_by_bo)
  broken_rule_from(before, role, make_edit)
}

fn broken_rule_from(before: State, role: Role, make_edit: fn(edit State) fails Shortfall) -> Text? {
  var after = copy before, tx = saved_state.fake_tx("ann", Moment.epoch(), role.rank)
  _ = add_admin(edit tx)
  make_edit(edit after)
  saved_state.run_rules(before, after, edit tx)
  tx.broken_rule.map(rule => "{rule}")
}

fn is_allowed(role: Role, make_edit: fn(edit State) fails Shortfall) -> Bool {
  broken_rule(role, make_edit) is none
}

// Corrections

test "only a staged filing is corrected, and by an analyst only if it's their own" {
  (role, id) = (each(Role.all), each("new", "bo's", "kept", "old"))
  expect is_allowed(role, state => correct(edit state, id))
    == (id == "new" or (id == "bo's" and role is not :analyst))
}

test "a filing isn't corrected in the change that stages, keeps or commits it" {
  step = each(Status.all)
  broken = broken_rule(:senior, state => {
    match step {
      :staged => stage(edit state, "next", filing_with(60))
      :scenario => keep(edit state, "new", 2)
      :committed => commit(edit state, "new", 2)
    }

    correct(edit state, if step is :staged { "next" } else { "new" })
  })

  expect broken == "only its author or a senior analyst corrects a filing, while it's staged"
}

test "a correction doesn't leave the old title, or change the register" {
  expect not is_allowed(:senior, state => {
    correct(edit state, "new")
    _ = state.dockets.update("new", docket => { docket.title = "A stake" })
  })

  expect not is_allowed(:senior, state => {
    correct(edit state, "new")
    state.register.commit(filing_with(70))
  })
}

test "no correction empties a filing" {
  broken = broken_rule(:senior, state => {
    correct(edit state, "new")
    state.filings.put("new", Filing { title: "Corrected" })
  })

  expect broken == "no correction empties a filing"
}

// "new" is Ann's, and Bo has corrected it this many times.
fn state_with_corrections(count: Int) -> State {
  var state = State {}
  stage(edit state, "new", filing_with(10))
  for _ in 0..count { correct(edit state, "new", signed_by_bo) }
  state
}

test "a correction adds just its caller's signature, after those that were there" {
  late = signed_at(1s)
  lists: List<List<Signature>> = [
    [signed_by_bo, signed],
    [],
    [signed],
    [signed_by_bo],
    [signed, signed],
    [signed, signed_by_bo],
    [signed_by_bo, late],
    [signed_by_bo, signed_by_bo],
    [signed_by_bo, signed_by_bo, signed],
  ]

  at = each(0..lists.size)
  broken = broken_rule_from(state_with_corrections(1), :analyst, state => {
    state.filings.put("new", Filing { ..filing_with(71), title: "Corrected" })
    _ = state.dockets.update("new", docket => { docket.corrected = lists[at] })
  })

  expect (broken is none) == (at == 0)
}

test "a filing has at most 50 corrections" {
  count = each(49, 50)
  broken =
    broken_rule_from(state_with_corrections(count), :analyst, state => correct(edit state, "new"))
  expect (broken is none) == (count == 49)
}

// Staging

// Otherwise a filing could be rewritten while its docket is away, after it has been reviewed.
test "a filing and its docket come and go together" {
  expect not is_allowed(:admin, state => state.dockets.remove("new"))
  expect broken_rule(:admin, state => state.filings.remove("new"))
    == "a filing and its docket come and go together"
  expect not is_allowed(:admin, state => state.filings.insert("lone", filing_with(70)))
  expect not is_allowed(:admin, state => state.dockets.insert("lone", Docket {
    title: "Lone",
    staged: signed,
    staged_on: 2,
  }))

  expect not is_allowed(:admin, state => {
    state.dockets.remove("new")
    state.filings.put("new", filing_with(70))
  })
}

test "nobody misstates or changes the version that a filing was staged on" {
  staged_on: Int? = each(none, some(1), some(2), some(3))
  is_staged = is_allowed(:admin, state => {
    stage(edit state, "next", filing_with(70))
    _ = state.dockets.update("next", docket => { docket.staged_on = staged_on })
  })

  is_edited = is_allowed(:admin, state => {
    _ = state.dockets.update("overtaken", docket => { docket.staged_on = staged_on })
  })

  expect is_staged == (staged_on == 2) and is_edited == (staged_on == 1)
}

// Withdrawals

test "an analyst withdraws only their own staged filings" {
  (role, id) = (each(Role.all), each("new", "bo's", "kept"))
  expect is_allowed(role, state => withdraw(edit state, id))
    == (role is not :analyst or id == "new")
}

test "a withdrawal has to retire its id" {
  mark = each("", "ne")
  broken = broken_rule(:senior, state => {
    withdraw(edit state, "new")
    state.highest_withdrawn_id = mark
  })

  expect broken == "a withdrawn filing's id is retired for good"
}

test "a retired id is neither given to a filing nor freed" {
  before = State { highest_withdrawn_id: "b" }
  id = each("a", "b", "c")
  staging = broken_rule_from(before, :senior, state => stage(edit state, id, filing_with(10)))
  expect (staging is none) == (id == "c")

  marking = broken_rule_from(before, :senior, state => { state.highest_withdrawn_id = id })
  expect (marking is none) == (id != "a")
}

// Commits

test "only a senior analyst's commit changes the register, at the version that was reviewed" {
  expect is_allowed(:senior, state => commit(edit state, "new", 2))
  expect not is_allowed(:analyst, state => commit(edit state, "new", 2))
  for wrong in [1, 3] {
    expect not is_allowed(:senior, state => commit(edit state, "new", wrong))
  }

  expect not is_allowed(:senior, state => state.register.commit(filing_with(60)))
}

test "nobody rewrites a filing, a commit or the register" {
  expect not is_allowed(:admin, state => state.filings.put("new", Filing { title: "Other" }))
  expect not is_allowed(:admin, state => state.filings.remove("old"))
  expect not is_allowed(:admin, state => state.dockets.remove("old"))
  expect not is_allowed(:admin, state => commit(edit state, "old", 2))

  // A version that has been made can't be edited, by itself or under cover of a fair commit.
  (tampering, version, also_commits) = (each(Tampering.all), each(1, 2), each(false, true))
  broken = broken_rule(:admin, state => {
    if also_commits { commit(edit state, "new", 2) }
    tamper(edit state.register, tampering, version)
  })

  expect broken == "the register's history is never rewritten"
}

test "nobody swaps the register for another of the same version" {
  expect not is_allowed(:admin, state => {
    state.register = Register()
    for votes in [10, 99] { state.register.commit(filing_with(votes)) }
  })
}

const not_as_filed = "a new version holds just the filing that was committed"

test "a commit adds no row to its filing, and changes or leaves out none" {
  tampering = each(Tampering.all)
  broken = broken_rule(:senior, state => {
    commit(edit state, "new", 2)
    tamper(edit state.register, tampering, 3)
  })

  expect broken == not_as_filed
}

test "a commit can't stand for another filing" {
  other = each(filing_with(61), Filing { title: "Nothing" })
  broken = broken_rule(:senior, state => {
    sign_off(edit state, "new", 2)
    state.register.commit(other)
  })

  expect broken == not_as_filed
}

// A filing that moves these numbers of b's votes from a to the small shareholders.
fn selling(amounts: [Int]) -> Filing {
  transfers = amounts.map(votes => Transfer { company: "b", from: "a", votes })
  Filing { title: "A sale", transfers }
}

test "a commit makes all of its transfers once, and none if one falls short" {
  sales: List<List<Int>> = [[], [5], [5, 6], [5, 6, 5, 6], [5, 26]]
  (staged, made) = (sales[each(2, 4)], sales[each(0..4)])
  var before = State {}
  stage(edit before, "first", filing_with(30))
  commit(edit before, "first", 0)
  stage(edit before, "sale", selling(staged))
  broken = broken_rule_from(before, :senior, state => {
    sign_off(edit state, "sale", 1)
    state.register.commit(selling(made))
  })

  expect broken == if made == staged { none } else { some(not_as_filed) }
}

test "nothing is committed that couldn't have been previewed" {
  unseen = broken_rule(:senior, state => {
    stage(edit state, "unseen", filing_with(70))
    commit(edit state, "unseen", 2)
  })

  // The second of these would land on a version that its reviewer never saw.
  two_at_once = broken_rule(:senior, state => {
    for id in ["new", "rival"] { commit(edit state, id, 2) }
  })

  expect unseen == not_as_filed and two_at_once == not_as_filed
}

test "an overtaken filing is committed only with the choice to overwrite on its docket" {
  (id, overwrote) = (each("new", "overtaken"), each(false, true))
  broken = broken_rule(:senior, state => {
    commit(edit state, id, 2)
    _ = state.dockets.update(id, docket => { docket.overwrote = overwrote })
  })

  if overwrote == (id == "overtaken") {
    expect broken is none
  } else {
    expect broken == "a commit replaces what was committed since its staging only by choice"
  }
}

test "a repeated transfer is committed only by choice, whichever release made it first" {
  var before = State {}
  stage(edit before, "first", filing_with(30))
  commit(edit before, "first", 0)
  for id in ["sale", "copy"] { stage(edit before, id, selling([5])) }
  commit(edit before, "sale", 1)
  if each(false, true) { forget_transfers(edit before.register) }

  expect broken_rule_from(before, :senior, state => commit(edit state, "copy", 2))
    == "a commit replaces what was committed since its staging only by choice"
}

// Scenarios

test "only a senior analyst keeps a scenario, on the version that was reviewed" {
  expect is_allowed(:senior, state => keep(edit state, "new", 2))
  expect not is_allowed(:analyst, state => keep(edit state, "new", 2))
  wrong = each(1, 3)
  expect not is_allowed(:senior, state => keep(edit state, "new", wrong))
}

test "a kept scenario isn't moved to another version, or erased by its commit" {
  expect is_allowed(:senior, state => commit(edit state, "kept", 2))
  expect not is_allowed(:senior, state => keep(edit state, "kept", 2))
  expect not is_allowed(:senior, state => {
    commit(edit state, "kept", 2)
    _ = state.dockets.update("kept", docket => { docket.kept = none })
  })
}

// Records

test "nobody takes over another's filing, or retitles one" {
  expect not is_allowed(:admin, state => state.dockets.put("bo's", Docket {
    title: "A stake",
    staged: signed,
    staged_on: 2,
  }))

  expect not is_allowed(:admin, state => state.dockets.put("new", Docket {
    title: "Other",
    staged: signed,
    staged_on: 2,
  }))
}

test "nobody signs for another member, or for another time" {
  by = each(signed, signed_by_bo, signed_at(1s))
  decision = Decision { by, reviewed_version: 2 }
  step = each(Status.all)
  allowed = is_allowed(:senior, state => match step {
    :staged => stage(edit state, "next", filing_with(70), by)
    :scenario => {
      _ = state.dockets.update("new", docket => { docket.kept = decision })
    }
    :committed => {
      commit(edit state, "new", 2)
      _ = state.dockets.update("new", docket => { docket.committed = decision })
    }
  })

  expect allowed == (by == signed)
}

// Members

test "a removed member's name is never forgotten" {
  var before = State {}
  before.removed_members.insert("bo", "Bo")
  broken = broken_rule_from(before, :admin, state => {
    if each(false, true) {
      state.removed_members.remove("bo")
    } else {
      state.removed_members.put("bo", "Bob")
    }
  })

  expect broken == "a removed member's name is never forgotten"
}

test "the last admin isn't demoted or removed" {
  var tx = saved_state.fake_tx("ann", Moment.epoch(), Role.admin.rank)
  id = add_admin(edit tx)
  if each(false, true) {
    members.remove_account(edit tx, id, members.allowed_by_app(), database)
  } else {
    members.set_role(edit tx, id, Role.senior.rank, members.allowed_by_app(), database)
  }

  saved_state.run_rules(State {}, State {}, edit tx)
  expect tx.broken_rule.map(rule => "{rule}") == "an admin remains"
}
