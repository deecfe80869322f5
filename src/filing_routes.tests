import random
import ./fixtures { companies_with, filing_with, similar_deal }
import ./model { ModelRegister }
import ./register { forget_transfers }
import ./state_fixtures { signed, signed_at }

test "a filing that an earlier release stored is overtaken by a commit at the same time or later" {
  var state = State {}
  state.register.commit(filing_with(10))
  committed = Decision { by: signed_at(2s), reviewed_version: 0 }
  state.dockets.insert("1", Docket { title: "A stake", staged: signed, committed })

  staged_at = each(1s, 2s, 3s)
  docket = Docket { title: "A stake", staged: signed_at(staged_at) }
  state.filings.insert("2", filing_with(20))
  state.dockets.insert("2", docket)
  expect preview_of(state, "2", docket, 1).overtaken_returns.is_empty() == (staged_at > 2s)
}

test "a repeated transfer is overtaken at each version, whichever release made it" (seed: u32) {
  var rng = random.new(seed), state = State {}, open = List<Text>()
  companies = companies_with([("a", 30, "d"), ("b", 30, "d"), ("b", 1, "c")]).values()
  first = Filing { title: "Holders", companies }
  state_fixtures.stage(edit state, "first", first)
  state_fixtures.commit(edit state, "first", 0)
  var versions: List<ModelRegister> = [ModelRegister {}, ModelRegister {}.after(first)]

  upgraded_on = 1 + rng.below(6)
  for version in 1..=6 {
    for number in 0..2 {
      open.push("{version}.{number}")
      state_fixtures.stage(edit state, "{version}.{number}", similar_deal(edit rng))
    }

    id = open.remove(rng.below(open.size))
    state_fixtures.commit(edit state, id, version)
    versions.push(versions[version].after(state.filing(id)))
    if version == upgraded_on { forget_transfers(edit state.register) }
  }

  for (id, docket) in state.dockets.all().to_list() {
    (filing, staged_on) = (state.filing(id), state.staged_on(id, docket))
    for register in versions[staged_on..] {
      (expected, _) = register.overtaken(filing, staged_on)
      expect preview_of(state, id, docket, register.version).overtaken_companies == expected
      if register.version == state.register.version {
        expect has_overtaken(state, filing, staged_on) == not expected.is_empty()
      }
    }
  }
}

test "a preview counts its filing's corrections, if it has any" {
  count = each(0..3)
  var state = State {}
  state.filings.insert("1", filing_with(10))
  docket = Docket { title: "A stake", staged: signed, corrected: List.filled(count, signed_at(1s)) }

  expect preview_of(state, "1", docket, 0).corrections
    == if count == 0 { none } else { some(count) }
}
