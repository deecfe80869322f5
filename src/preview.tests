import random
import ./company { Votes }
import ./fixtures { companies_with, sold, tangled_companies }
import ./sales { SalesReturn }

fn holding(rows: [(CompanyId, Votes, CompanyId)]) -> Filing {
  Filing { title: "Holdings", companies: companies_with(rows).values() }
}

// a has exactly half of b, which owns c. d sells only timber.
fn before_the_deal() -> Register {
  var register = Register()
  register.commit(Filing {
    ..holding([("a", 50, "b"), ("b", 100, "c"), ("a", 1, "d")]),
    sales_returns: [
      sold("a", 50),
      sold("b", 30),
      sold("c", 20, "a"),
      SalesReturn { ..sold("d", 9), market: "timber" },
    ],
  })

  register
}

test "one more vote regroups a company with its subsidiary, and makes their trade internal" {
  preview = Preview(holding([("a", 51, "b")]), before_the_deal(), 1)
  expect preview.regrouped == [
    Regrouping { company: "b", name: "A company", before: "b", after: "a" },
    Regrouping { company: "c", name: "A company", before: "b", after: "a" },
  ]

  expect preview.control_before is [Control { head: "b", controls: [Finding { company: "c", .. }] }]
  expect preview.control_after is [
    Control { head: "a", controls: [Finding { votes_held: 51, .. }, Finding { company: "c", .. }] },
  ]

  [cement] = preview.markets else panic("only cement changes")
  expect cement.before?.hhi == 5_000 and cement.hhi_change == 5_000
  expect cement.after.outside_sales == 80 and cement.after.internal_sales == 20
}

test "a stake that gives no control changes nothing" {
  preview = Preview(holding([("a", 50, "d")]), before_the_deal(), 1)
  expect preview.regrouped == [] and preview.control_after == [] and preview.markets == []
}

test "a new company and a new market have nothing before" {
  slate = SalesReturn { ..sold("e", 1), market: "slate" }
  filing = Filing { ..holding([("a", 60, "e")]), sales_returns: [slate] }
  preview = Preview(filing, before_the_deal(), 1)
  expect preview.regrouped is [Regrouping { company: "e", before: none, after: "a", .. }]
  expect preview.markets is [MarketChange { market: "slate", before: none, hhi_change: none, .. }]
}

fn tangled_filing(edit rng: random.Rng) -> Filing {
  var filing = Filing { title: "A tangle", companies: tangled_companies(edit rng).values() }
  rng.shuffle(edit filing.companies)
  ids = filing.companies.map(company => company.id)
  for seller in ids {
    filing.sales_returns.push(sold(seller, rng.below(9), ids.get(rng.below(2 * ids.size))))
  }

  filing
}

test "a commit makes just the changes that its preview showed" {
  var rng = random.new(3)
  for _ in 0..300 {
    var register = Register()
    register.commit(tangled_filing(edit rng))
    filing = tangled_filing(edit rng)
    preview = Preview(filing, register, 1)
    register.commit(filing)

    (before, after) = (Analysis(register.at(1)), Analysis(register.at(2)))
    for id, _ in after.ownership.companies {
      moved = preview.regrouped.first_where(it => it.company == id)
      expect after.groups.head_of(id) == (moved?.after else before.groups.head_of(id))
    }

    expect after.markets["cement"] == (preview.markets.first()?.after else before.markets["cement"])
    expect Preview(filing, register, 1) == preview
  }
}
