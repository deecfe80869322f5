import ./register { filing_with }

fn signed_at(time: Duration) -> Signature {
  Signature { member: "ann", name: "Ann", at: Moment.epoch() + time }
}

test "a filing that an earlier release stored is overtaken by a commit at the same time or later" {
  var state = State {}
  state.register.commit(filing_with(10))
  committed = Decision { by: signed_at(2s), reviewed_version: 0 }
  state.dockets.insert("1", Docket { title: "A stake", staged: signed_at(0s), committed })

  staged_at = each(1s, 2s, 3s)
  docket = Docket { title: "A stake", staged: signed_at(staged_at) }
  state.filings.insert("2", filing_with(20))
  state.dockets.insert("2", docket)
  expect preview_of(state, "2", docket, 1).overtaken_returns.is_empty() == (staged_at > 2s)
}

test "a preview counts its filing's corrections, if it has any" {
  count = each(0..3)
  var state = State {}
  state.filings.insert("1", filing_with(10))
  docket = Docket {
    title: "A stake",
    staged: signed_at(0s),
    corrected: List.filled(count, signed_at(1s)),
  }

  expect preview_of(state, "1", docket, 0).corrections
    == if count == 0 { none } else { some(count) }
}
