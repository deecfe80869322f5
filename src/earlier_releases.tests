import random
import ./docket { Decision, Signature }
import ./fixtures { companies_with, filing_with, similar_deal }
import ./model { ModelRegister }
import ./overtaken { has_overtaken }
import ./preview { Preview }
import ./register { forget_transfers }
import ./state_fixtures { commit, signed, signed_at, stage }

// Stages and commits filings as earlier releases did, while the clock moves by one of `ticks` at a
// time. Also returns the version that each was really staged on.
fn older_state(edit rng: random.Rng, ticks: [Duration]) -> (State, Map<Text, Int>) {
  var state = State {}, truth = Map<Text, Int>(), by = copy signed
  for step in 0..20 {
    by.at = by.at + ticks[rng.below(ticks.size)]
    open = truth.keys().filter(id => state.dockets.get(id)?.committed is none)
    if open.get(rng.below(2 * open.size + 1)) is some(id) {
      decision = Decision { by, reviewed_version: state.register.version }
      _ = state.dockets.update(id, docket => { docket.committed = decision })
      state.register.commit(filing_with(10))
    } else {
      state.dockets.insert(step.zero_pad(2), Docket { title: "Older", staged: by })
      truth[step.zero_pad(2)] = state.register.version
    }
  }

  (state, truth)
}

test "an older docket's version is exact if times differ, and never too late if they tie" (
  seed: u32,
) {
  var rng = random.new(seed)
  has_ties = each(false, true)
  (state, truth) = older_state(edit rng, [1ms, if has_ties { 0ms } else { 1h }])
  for (id, docket) in state.dockets.all().to_list() {
    found = state.staged_on(id, docket)
    expect found == truth[id] or (has_ties and 0 <= found < truth[id])
  }
}

test "a clock that was set back hides no commit that another record puts after an older docket" {
  (is_newer, was_kept_before, is_since_upgrade) =
    (each(false, true), each(false, true), each(false, true))
  var state = State {}
  state.register.commit(filing_with(10))
  decision = Decision { by: signed, reviewed_version: 0 }
  state.dockets.insert(if is_newer { "3" } else { "1" }, Docket {
    title: "Committed",
    staged: signed,
    committed: decision,
    overwrote: if is_since_upgrade { some(false) } else { none },
  })

  docket = Docket {
    title: "Older",
    staged: signed_at(1h),
    kept: if was_kept_before { some(decision) } else { none },
  }

  expect state.staged_on("2", docket)
    == if is_newer or was_kept_before or is_since_upgrade { 0 } else { 1 }
}

test "a filing that an earlier release stored is overtaken by a commit at the same time or later" {
  var state = State {}
  state.register.commit(filing_with(10))
  committed = Decision { by: signed_at(2s), reviewed_version: 0 }
  state.dockets.insert("1", Docket { title: "A stake", staged: signed, committed })

  staged_at = each(1s, 2s, 3s)
  docket = Docket { title: "A stake", staged: signed_at(staged_at) }
  state.filings.insert("2", filing_with(20))
  state.dockets.insert("2", docket)
  expect Preview(state, "2", docket, 1).overtaken_returns.is_empty() == (staged_at > 2s)
}

test "a repeated transfer is overtaken at each version, whichever release made it" (seed: u32) {
  var rng = random.new(seed), state = State {}, open = List<Text>()
  companies = companies_with([("a", 30, "d"), ("b", 30, "d"), ("b", 1, "c")]).values()
  first = Filing { title: "Holders", companies }
  stage(edit state, "first", first)
  commit(edit state, "first", 0)
  var versions: List<ModelRegister> = [ModelRegister {}, ModelRegister {}.after(first)]

  upgraded_on = 1 + rng.below(6)
  for version in 1..=6 {
    for number in 0..2 {
      open.push("{version}.{number}")
      stage(edit state, "{version}.{number}", similar_deal(edit rng))
    }

    id = open.remove(rng.below(open.size))
    commit(edit state, id, version)
    versions.push(versions[version].after(state.filing(id)))
    if version == upgraded_on { forget_transfers(edit state.register) }
  }

  for (id, docket) in state.dockets.all().to_list() {
    (filing, staged_on) = (state.filing(id), state.staged_on(id, docket))
    for register in versions[staged_on..] {
      (expected, _) = register.overtaken(filing, staged_on)
      expect Preview(state, id, docket, register.version).overtaken_companies == expected
      if register.version == state.register.version {
        expect has_overtaken(state, filing, staged_on) == not expected.is_empty()
      }
    }
  }
}

fn signed_as(name: Text) -> Signature { Signature { ..signed, name } }

test "a name that an earlier release removed is known from any of its signatures" {
  var state = State {}
  state.dockets.insert("older", Docket {
    title: "Older",
    staged: signed_as("A"),
    corrected: [signed_as("B"), signed_as("C")],
    kept: Decision { by: signed_as("D"), reviewed_version: 0 },
    committed: Decision { by: signed_as("E"), reviewed_version: 0 },
  })

  expect state.used_names().keys().sorted() == ["A", "B", "C", "D", "E"]
}
