import random
import ./fixtures { companies_with, tangled_companies }
import ./model { controlled_in_model }

fn controlled(controller: CompanyId, rows: [(CompanyId, Votes, CompanyId)]) -> List<CompanyId> {
  Ownership(companies_with(rows)).controlled_by(controller).map(finding => finding.company)
}

test "exactly half never gives control, alone or pooled" {
  expect controlled("a", [("a", 50, "b")]) == []
  expect controlled("a", [("a", 51, "b")]) == ["b"]
  expect controlled("a", [("a", 51, "b"), ("a", 25, "c"), ("b", 25, "c")]) == ["b"]
}

test "a subsidiary's votes count in full, and those of a mere investment don't count" {
  expect controlled("a", [("a", 51, "b"), ("b", 51, "c")]) == ["b", "c"]
  expect controlled("a", [("a", 50, "b"), ("a", 50, "c"), ("b", 50, "c")]) == []
}

test "a circle of holdings isn't its own evidence" {
  expect controlled("a", [("a", 30, "b"), ("c", 30, "b"), ("a", 30, "c"), ("b", 30, "c")]) == []
  expect controlled("a", [("a", 40, "b"), ("b", 60, "b")]) == []
}

test "companies can control each other, but not themselves" {
  expect controlled("a", [("a", 60, "b"), ("b", 60, "a")]) == ["b"]
  expect controlled("b", [("a", 60, "b"), ("b", 60, "a")]) == ["a"]
}

test "a finding lists the holdings that establish it, and no outsider's" {
  companies = companies_with([("a", 60, "b"), ("a", 30, "c"), ("x", 40, "c"), ("b", 21, "c")])
  expect Ownership(companies).controlled_by("a")[1] == Finding {
    company: "c",
    total_votes: 100,
    votes_held: 51,
    holdings: [Holding { holder: "a", votes: 30 }, Holding { holder: "b", votes: 21 }],
  }
}

test "a trace finds what the model finds" {
  var rng = random.new(1)
  for _ in 0..1_000 {
    ownership = Ownership(tangled_companies(edit rng))
    for id, _ in ownership.companies {
      found = ownership.controlled_by(id).map(finding => finding.company)
      expect found.sorted() == controlled_in_model(ownership.companies, id).keys().sorted()
    }
  }
}
