import ./fixtures { companies_with, sold }

fn filing_with(votes: Int) -> Filing {
  companies = companies_with([("a", votes, "b")]).values()
  Filing { title: "A stake", companies, sales_returns: [sold("b", votes)] }
}

test "a commit replaces what it names, and leaves earlier versions as they were" {
  var register = Register {}
  register.commit(filing_with(10))
  register.commit(filing_with(60))
  expect register.at(0) == Snapshot {}
  for (version, number) in [(1, 10), (2, 60)] {
    expect register.at(version).companies.values() == filing_with(number).companies
    expect register.at(version).sales_returns.values() == [sold("b", number)]
  }
}

test "history is kept by a commit, and by no edit of an earlier version" {
  var earlier = Register {}
  earlier.commit(filing_with(10))
  var later = copy earlier
  later.commit(filing_with(60))
  expect later.keeps_history_of(earlier)

  match each(0..3) {
    0 => later.companies.remove(("b", 1))
    1 => later.sales_returns.insert(("cement", "a", 1), sold("a", 5))
    else => later.version = 0
  }

  expect not later.keeps_history_of(earlier)
}

test "entries that have been replaced no longer count" {
  var register = Register {}
  for votes in [10, 60] {
    register.commit(filing_with(votes))
    expect register.entries == 5
  }

  register.commit(Filing {
    title: "Sold out",
    companies: [Company { id: "b", name: "B", total_votes: 100, holdings: [] }],
    sales_returns: [SalesReturn { seller: "b", market: "cement", total: 0, sales: [] }],
  })

  expect register.entries == 3
}
