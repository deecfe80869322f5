import random
import ./control { Ownership }
import ./fixtures { companies_with, sold, tangled_companies, tangled_returns }
import ./model { figures_in_model }
import ./sales { Amount }

// Takes rows of (seller, amount, buyer). a controls a1 and a2, and has exactly half of b.
fn figures(rows: [(CompanyId, Amount, CompanyId?)]) -> Figures {
  companies = companies_with([("a", 60, "a1"), ("a", 60, "a2"), ("a", 50, "b")])
  returns = rows.map(((seller, amount, buyer)) => sold(seller, amount, buyer))
  measure(returns, Groups(Ownership(companies)))
}

test "a group's outside sales are added up, and its sales within itself are excluded" {
  measured = figures([
    ("b", 40, "a"),
    ("a", 10, none),
    ("a1", 50, "b"),
    ("a1", 1, "a2"),
    ("a1", 2, "a"),
    ("a", 4, "a2"),
    ("b", 8, "b"),
  ])

  expect measured == Figures {
    outside_sales: 100,
    internal_sales: 15,
    hhi: 5_200,
    cr4: 100,
    shares: [
      Share { group: "a", sales: 60, percent: 60 },
      Share { group: "b", sales: 40, percent: 40 },
    ],
  }
}

test "a market with no outside sales has no concentration" {
  expect figures([("a", 5, "a1"), ("b", 0, none)])
    == Figures { outside_sales: 0, internal_sales: 5, hhi: none, cr4: none, shares: [] }
  expect figures([]).hhi is none
}

test "CR4 takes the four largest groups, and ties go by id" {
  measured =
    figures([("e", 10, none), ("d", 10, none), ("c", 30, none), ("b", 20, none), ("a", 30, none)])
  expect measured.shares.map(share => share.group) == ["a", "c", "b", "d", "e"]
  expect measured.cr4 == 90 and measured.hhi == 2_400
}

test "figures come from exact sales, and a half is rounded up" {
  thirds = figures([("a", 1, none), ("b", 1, none), ("c", 1, none)])
  expect thirds.shares[0].percent == 33.33 and thirds.hhi == 3_333.33 and thirds.cr4 == 100
  expect figures([("a", 1, none), ("b", 31, none)]).shares[1].percent == 3.13
}

test "the largest amounts don't overflow" {
  most = 10_000_000_000_000
  expect figures([("a", most, none), ("a1", most, none), ("a2", most, none), ("b", most, none)]).hhi
    == 6_250
}

test "a market's figures are the model's" {
  var rng = random.new(4), crowded = 0, tied = 0
  for _ in 0..1_000 {
    companies = tangled_companies(edit rng)
    sales_returns = tangled_returns(edit rng, "cement", companies.keys())
    measured = measure(sales_returns, Groups(Ownership(companies)))
    expect measured == figures_in_model(companies, sales_returns)

    if measured.shares.size > 4 { crowded += 1 }
    if Set.of(measured.shares.map(share => share.sales)).size < measured.shares.size { tied += 1 }
  }

  // Without such markets, this would say nothing about CR4 or the order of ties.
  expect crowded >= 10 and tied >= 10
}
