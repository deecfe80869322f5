import random
import ./fixtures { filing_with, sold, tangled_filing }
import ./model { ModelRegister }
import ./transfer { Transfer }

test "a commit replaces what it names, and leaves earlier versions as they were" {
  var register = Register {}
  register.commit(filing_with(10))
  register.commit(filing_with(60))
  expect register.at(0) == Snapshot {}
  for (version, number) in [(1, 10), (2, 60)] {
    expect register.at(version).companies.values() == filing_with(number).companies
    expect register.at(version).sales_returns.values() == [sold("b", number)]
  }
}

// Leaves the register as an earlier release would have.
pub fn forget_transfers(edit register: Register) {
  register.transfers.clear()
  register.versions_since_upgrade = 0
}

// Ways to edit one version's rows without a commit, which no other module could do.
pub type Tampering =
  | add_company
  | edit_company
  | remove_company
  | add_return
  | edit_return
  | remove_return
  | unlist_company
  | add_transfer

// The version has to have come from `filing_with`.
pub fn tamper(edit register: Register, tampering: Tampering, version: Int) {
  unheld = Company { id: "b", name: "A company", total_votes: 100, holdings: [] }
  match tampering {
    :add_company => register.companies.insert(("c", version), Company { ..unheld, id: "c" })
    :edit_company => register.companies.put(("b", version), unheld)
    :remove_company => register.companies.remove(("b", version))
    :add_return => register.sales_returns.insert(("cement", "a", version), sold("a", 5))
    :edit_return => register.sales_returns.put(("cement", "b", version), sold("b", 5))
    :remove_return => register.sales_returns.remove(("cement", "b", version))
    :unlist_company => register.last_listed.insert(("b", version), 0)
    :add_transfer => register.transfers.insert(("b/a//1", version), ())
  }
}

test "history is kept by a commit, and by no edit of an earlier version" {
  var earlier = Register {}
  earlier.commit(filing_with(10))
  var later = copy earlier
  later.commit(filing_with(60))
  expect later.keeps_history_of(earlier)

  var rewound = copy later
  rewound.version = 0
  expect not rewound.keeps_history_of(earlier)

  var miscounted = copy later
  miscounted.versions_since_upgrade += 1
  expect not miscounted.keeps_history_of(earlier)

  tamper(edit later, each(Tampering.all), 1)
  expect not later.keeps_history_of(earlier)
}

test "a commit records exactly when each company that it only transfers was last listed" {
  var earlier = Register {}
  for votes in [10, 20] { earlier.commit(filing_with(votes)) }
  filing = Filing { title: "A deal", transfers: [Transfer { company: "b", to: "a", votes: 1 }] }
  var later = copy earlier
  later.commit(filing)
  expect later.adds_just(earlier, filing)

  if each(false, true) {
    later.last_listed.put(("b", 3), 1)
  } else {
    later.last_listed.remove(("b", 3))
  }

  expect not later.adds_just(earlier, filing)
}

test "a commit has to record each of its transfers" {
  var earlier = Register {}
  earlier.commit(filing_with(10))
  transfers = [1, 2].map(votes => Transfer { company: "b", to: "a", votes })
  filing = Filing { title: "A deal", transfers }
  var later = copy earlier
  later.commit(filing)
  later.transfers.remove((transfers[each(0, 1)].key(), 2))
  expect not later.adds_just(earlier, filing)
}

test "entries that have been replaced no longer count" {
  var register = Register {}
  for votes in [10, 60] {
    register.commit(filing_with(votes))
    expect register.entries == 5
  }

  register.commit(Filing {
    title: "Sold out",
    companies: [Company { id: "b", name: "B", total_votes: 100, holdings: [] }],
    sales_returns: [SalesReturn { seller: "b", market: "cement", total: 0, sales: [] }],
  })

  expect register.entries == 3
}

test "the quota counts the latest version's entries, and the register knows just its companies" {
  var rng = random.new(5)
  for _ in 0..100 {
    var register = Register {}, expected = ModelRegister {}
    for _ in 0..5 {
      filing = tangled_filing(edit rng, expected.companies)
      if expected.shortfall(filing) is some(short) {
        expect register.commit(filing) fails short
        continue
      }

      register.commit(filing)
      expected = expected.after(filing)

      (companies, sales_returns) = (expected.companies.values(), expected.sales_returns)
      lines = companies.sum(it => it.holdings.size) + sales_returns.sum(it => it.sales.size)
      expect register.entries == companies.size + sales_returns.size + lines

      // "c" is the start of every id here, and "c1" is the start of "c10".
      for id in ["c", "c1", "c10", "c8"] {
        expect register.has_company(id) == expected.companies.keys().any(it => it == id)
      }
    }
  }
}

// This takes under a second. If each read went through the history, it would take minutes, which
// is far past a test's time limit.
test "the latest version is quick to read after many commits" {
  var register = Register {}
  for _ in 0..20_000 { register.commit(filing_with(60)) }
  for _ in 0..20_000 { expect register.at(register.version).companies.size == 2 }
}
