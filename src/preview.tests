import error
import random
import ./company { Votes }
import ./filing { Filing }
import ./fixtures { companies_with, filing_with, sold, tangled_filing, transfer_of_d }
import ./model { ModelRegister, expect_preview, heads_in_model }
import ./state_fixtures { signed, signed_at }
import ./transfer { Transfer }

fn holding(rows: [(CompanyId, Votes, CompanyId)]) -> Filing {
  Filing { title: "Holdings", companies: companies_with(rows).values() }
}

// a has exactly half of b, which owns c. d sells only timber.
fn before_the_deal() -> Register {
  var register = Register()
  register.commit(Filing {
    ..holding([("a", 50, "b"), ("b", 100, "c"), ("a", 1, "d")]),
    sales_returns: [
      sold("a", 50),
      sold("b", 30),
      sold("c", 20, "a"),
      sold("d", 9, market: "timber"),
    ],
  })

  register
}

// Stores the filing as one that was staged on `staged_on`, and previews it.
fn preview_in(edit state: State, filing: Filing, staged_on: Int, version: Int) -> Preview {
  state.filings.put("1", filing)
  docket = Docket { title: filing.title, staged: signed, staged_on }
  Preview(state, "1", docket, version) catch error.Error(_) { panic("the filing is stored") }
}

fn effect_of(filing: Filing) -> Comparison {
  var state = State { register: before_the_deal() }
  preview_in(edit state, filing, 1, 1).comparison.value
}

test "one more vote regroups a company with its subsidiary, and makes their trade internal" {
  preview = effect_of(holding([("a", 51, "b")]))
  expect preview.regrouped == [
    Regrouping { company: "b", name: "A company", before: "b", after: "a" },
    Regrouping { company: "c", name: "A company", before: "b", after: "a" },
  ]

  expect preview.control_before is [Control { head: "b", controls: [Finding { company: "c", .. }] }]
  expect preview.control_after is [
    Control { head: "a", controls: [Finding { votes_held: 51, .. }, Finding { company: "c", .. }] },
  ]

  [cement] = preview.markets else panic("only cement changes")
  expect cement.before?.hhi == 5_000 and cement.hhi_change == 5_000
  expect cement.after.outside_sales == 80 and cement.after.internal_sales == 20
}

test "a stake that gives no control changes nothing" {
  preview = effect_of(holding([("a", 50, "d")]))
  expect preview.regrouped == [] and preview.control_after == [] and preview.markets == []
}

test "a preview lists the holdings that come, go or change, and not those that only move" {
  filing = holding([("c", 7, "d"), ("a", 1, "d"), ("d", 5, "b"), ("b", 99, "c")])
  expect effect_of(filing).holdings_changed == [
    HoldingChange { company: "b", holder: "a", before: 50, after: 0 },
    HoldingChange { company: "b", holder: "d", before: 0, after: 5 },
    HoldingChange { company: "c", holder: "b", before: 100, after: 99 },
    HoldingChange { company: "d", holder: "c", before: 0, after: 7 },
  ]
}

test "a new company and a new market have nothing before" {
  slate = sold("e", 1, market: "slate")
  filing = Filing { ..holding([("a", 60, "e")]), sales_returns: [slate] }
  preview = effect_of(filing)
  expect preview.regrouped is [Regrouping { company: "e", before: none, after: "a", .. }]
  expect preview.markets is [MarketChange { market: "slate", before: none, hhi_change: none, .. }]
}

test "a preview counts its filing's corrections, if it has any" {
  count = each(0..3)
  var state = State {}
  state.filings.insert("1", filing_with(10))
  docket = Docket { title: "A stake", staged: signed, corrected: List.filled(count, signed_at(1s)) }

  expect Preview(state, "1", docket, 0).corrections == if count == 0 { none } else { some(count) }
}

// Some filings only undo an earlier one's transfer, and make it again.
fn next_filing(edit rng: random.Rng, register: ModelRegister) -> Filing {
  if register.commits.get(rng.below(10)) is some(earlier)
      and earlier.all_transfers().last() is some(made) {
    undoing = Transfer { ..made, from: made.to, to: made.from }
    return Filing { title: "Again", transfers: [undoing, made] }
  }

  tangled_filing(edit rng, register.companies)
}

test "a preview is the model's, and a commit makes just the changes that it showed" {
  var rng = random.new(3), previews = List<Preview>(), relisted = 0, repeated = 0, added_up = 0
  for number in 0..300 {
    var state = State {}, before = ModelRegister {}
    while before.version < 6 {
      (filing, version) = (next_filing(edit rng, before), before.version)
      staged_on = number % (version + 1)
      if before.shortfall(filing) is some(short) {
        expect preview_in(edit state, filing, staged_on, version) fails short
        continue
      }

      after = before.after(filing)
      preview = preview_in(edit state, filing, staged_on, version)
      expect_preview(preview.comparison.value, before, after)
      expect (preview.overtaken_companies, preview.overtaken_returns)
        == before.overtaken(filing, staged_on)

      state.register.commit(filing)
      committed = Analysis(state.register.at(state.register.version))
      expect committed.ownership.companies == after.companies
      for id, head in heads_in_model(after.companies) {
        expect committed.groups.head_of(id) == head
      }

      expect committed.markets.keys().sorted() == after.markets()
      for market, figures in committed.markets { expect after.figures(market) == figures }
      expect preview_in(edit state, filing, staged_on, version) == preview

      for id in filing.only_transferred() {
        is_overtaken = preview.overtaken_companies.any(it => it.company == id)
        later = before.commits[staged_on..]
        if is_overtaken and later.any(other => other.companies.any(it => it.id == id)) {
          relisted += 1
        } else if is_overtaken {
          repeated += 1
        } else if later.any(it => it.only_transferred().has(id)) {
          added_up += 1
        }
      }

      previews.push(preview)
      before = after
    }
  }

  // The filings have to be varied enough to fill each part of a preview.
  shown = previews.map(preview => preview.comparison.value)
  expect shown.count(it => it.control_before.size > 1 and it.control_after.size > 1) >= 10
  expect shown.count(it => it.markets.count(change => change.hhi_change is not none) > 1) >= 10
  expect previews.count(it => it.overtaken_companies.size > 1 and it.overtaken_returns.size > 1)
    >= 10
  changes = shown.flat_map(it => it.companies_changed)
  expect changes.count(it => it.before?.name == it.after.name) >= 10
  expect changes.count(it => it.before?.total_votes == it.after.total_votes) >= 10
  expect relisted >= 10 and repeated >= 10 and added_up >= 10
}

// This takes about a second. If each preview passed over the rows that have been replaced, or those
// that came later, it would take minutes, which is far past a test's time limit.
test "a preview's work doesn't grow with the history before its version, or after it" {
  filings = List.filled_by(20_000, number => {
    Filing { ..holding([("a", 50 + number % 2, "b")]), sales_returns: [sold("b", 1 + number)] }
  })

  var state = State {}
  for filing in filings { state.register.commit(filing) }
  for version in 1..filings.size {
    preview = preview_in(edit state, filings[version], 0, version)
    expect preview.overtaken_returns[0].filed_in == version
    expect preview.comparison.value.regrouped is [Regrouping { company: "b", .. }]
    expect preview.comparison.value.markets[0].before?.outside_sales == version
  }
}

test "finding what last listed a company, or made a transfer, doesn't pass over those since" {
  deal = Filing {
    title: "A deal",
    transfers: [transfer_of_d(1, "a", "b"), transfer_of_d(1, "b", "a")],
  }

  other_deal = Filing { title: "Another deal", transfers: [transfer_of_d(2, "a", "b")] }
  var state = State {}
  state.register.commit(holding([("a", 50, "d"), ("b", 1, "d")]))
  for version in 1..20_000 {
    expect preview_in(edit state, other_deal, 0, version).overtaken_companies[0].filed_in == version
    expect preview_in(edit state, other_deal, 1, version).overtaken_companies == []
    expect has_overtaken(state, deal, 1) == (version > 1)
    expect not has_overtaken(state, deal, version)
    state.register.commit(deal)
  }
}
