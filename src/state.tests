// These break each rule in `State.rules` on purpose. The routes never do, so nothing else would
// notice if one were weakened.
import ./access { Role }
import ./docket { Decision }

const empty_filing = Filing { title: "Nothing" }
const signed = Signature { member: "ann", name: "Ann", at: Moment.epoch() }

fn commit(edit state: State, id: Str, reviewed_version: Int) {
  _ = state.dockets.update(id, docket => {
    docket.committed = Decision { by: signed, reviewed_version }
  })

  state.register.commit(empty_filing)
}

// Starts from version 1, with the filing "old" committed and "new" staged.
fn is_allowed(role: Role, make_edit: fn(edit State)) -> Bool {
  var before = State {}
  for id in ["old", "new"] {
    before.filings.insert(id, empty_filing)
    before.dockets.insert(id, Docket { title: empty_filing.title, staged: signed })
  }

  commit(edit before, "old", 0)
  var after = copy before, tx = saved_state.fake_tx("ann", Moment.epoch(), role.rank)
  make_edit(edit after)
  saved_state.run_rules(before, after, edit tx)
  tx.broken_rule is none
}

test "only a senior analyst's commit changes the register, at the version that was reviewed" {
  expect is_allowed(:senior, state => commit(edit state, "new", 1))
  expect not is_allowed(:analyst, state => commit(edit state, "new", 1))
  expect not is_allowed(:senior, state => commit(edit state, "new", 0))
  expect not is_allowed(:senior, state => state.register.commit(empty_filing))
}

test "nobody rewrites a filing, a commit or the register" {
  expect not is_allowed(:admin, state => state.filings.put("new", Filing { title: "Other" }))
  expect not is_allowed(:admin, state => state.filings.remove("old"))
  expect not is_allowed(:admin, state => state.dockets.remove("old"))
  expect not is_allowed(:admin, state => commit(edit state, "old", 1))
}

fn keep(edit state: State) {
  decision = Decision { by: signed, reviewed_version: 1 }
  _ = state.dockets.update("new", docket => { docket.kept = decision })
}

test "only a senior analyst keeps a scenario" {
  expect is_allowed(:senior, keep) and not is_allowed(:analyst, keep)
}
