import ./company { Holding, Votes }
import ./fixtures { companies_with, tangled_companies }
import ./model { controlled_in_model, heads_in_model }

// The heads of a, b, c and d, one letter each.
fn heads(rows: [(CompanyId, Votes, CompanyId)]) -> Text {
  groups = Groups(Ownership(companies_with(rows)))
  ["a", "b", "c", "d"].map(id => groups.head_of(id)).join("")
}

test "a group is named after the company at its top" {
  expect heads([("c", 51, "b"), ("b", 51, "a"), ("c", 49, "d")]) == "cccd"
}

test "an equal joint venture is a group of its own" {
  expect heads([("a", 50, "c"), ("b", 50, "c"), ("c", 100, "d")]) == "abcc"
}

test "a circle of control is one group, named after the first id in the circle" {
  expect heads([("d", 60, "c"), ("c", 60, "b"), ("b", 60, "d"), ("d", 60, "a")]) == "bbbb"
}

test "a company's head is the first of its controllers that nobody outranks" {
  var rng = random.new(2)
  for _ in 0..1_000 {
    companies = tangled_companies(edit rng)
    groups = Groups(Ownership(companies))
    for id, head in heads_in_model(companies) {
      expect groups.head_of(id) == head

      // Nobody is ever counted as a competitor of a company that they control.
      expect controlled_in_model(companies, id)
        .all(other => groups.head_of(other) == groups.head_of(id))
    }
  }
}

// Grouping this many takes under a second. Tracing each of them takes minutes, which is far past a
// test's time limit.
fn many_ids() -> List<CompanyId> { List.filled_by(20_000, number => "c{number.zero_pad(5)}") }

// Each company is controlled by the next. They're in the order of their ids, as in the register.
fn chain(bottom_up: [CompanyId]) -> Companies {
  var companies = List<Company>()
  for at, id in bottom_up {
    holdings = bottom_up[at + 1..].first_items(1).map(holder => Holding { holder, votes: 51 })
    companies.push(Company { id, name: "A company", total_votes: 100, holdings })
  }

  Map.of(companies.sorted_by(company => company.id[..]), company => (company.id, company))
}

test "a chain that climbs in the order of a known shuffle is grouped in time" {
  var ids = many_ids(), rng = random.new(0)
  rng.shuffle(edit ids)
  expect Groups(Ownership(chain(ids))).head_of(ids[0]) == ids.last()
}

// A filer can run this code, and lay a chain along the order that it gives for any other filing.
test "a filer who knows how the order is chosen can't make grouping slow" {
  var ids = many_ids()
  if each(false, true) { ids.reverse() }
  for _ in 0..each(0, 2) { ids = tracing_order(chain(ids)) }

  // The chain's top is a circle of one company, of half of them, or of them all.
  circle = ids.last_items(each(1, ids.size / 2, ids.size))
  var companies = chain(ids)
  top = ids[ids.size - 1]
  companies[top] = Company {
    ..companies[top],
    holdings: [Holding { holder: circle[0], votes: 51 }],
  }

  expect Groups(Ownership(companies)).head_of(ids[0]) == circle.min()
}
