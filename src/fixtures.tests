// Companies and sales for the tests, and a slow model of control that's written from SPEC.md's
// words.
import random
import ./company { Company, CompanyId, Holding, Votes }
import ./control { Companies }
import ./sales { Amount, Sale, SalesReturn }

// Takes rows of (holder, votes, company held). Every company has 100 votes.
pub fn companies_with(rows: [(CompanyId, Votes, CompanyId)]) -> Companies {
  var companies = Companies()
  for (first, _, second) in rows {
    for id in [first, second] {
      held = rows.filter(row => row.2 == id)
      holdings = held.map(((holder, votes, _)) => Holding { holder, votes })
      companies[id] = Company { id, name: "A company", total_votes: 100, holdings }
    }
  }

  companies
}

// A return with one sale of cement.
pub fn sold(seller: CompanyId, amount: Amount, buyer: CompanyId? = none) -> SalesReturn {
  SalesReturn { seller, market: "cement", total: amount, sales: [Sale { buyer, amount }] }
}

pub fn controlled_in_model(companies: Companies, controller: CompanyId) -> Set<CompanyId> {
  var controlled = Set<CompanyId>()
  for _ in 0..companies.size {
    for id, company in companies {
      ours = company.holdings.filter(it => it.holder == controller or controlled.has(it.holder))
      held = ours.sum(holding => holding.votes)
      if id != controller and held > company.total_votes - held { controlled.add(id) }
    }
  }

  controlled
}

// Up to nine companies with few votes each, so that exact halves and circles are common.
pub fn tangled_companies(edit rng: random.Rng) -> Companies {
  count = 1 + rng.below(9)
  var companies = Companies()
  for number in 0..count {
    total_votes = 1 + rng.below(6)
    var held = Map<CompanyId, Int>()
    var buyer = rng.below(count)
    for _ in rng.below(2)..total_votes {
      if rng.below(2) == 0 { buyer = rng.below(count) }
      held.increment("c{buyer}")
    }

    holdings = held.map((holder, votes) => Holding { holder, votes })
    companies["c{number}"] = Company { id: "c{number}", name: "A company", total_votes, holdings }
  }

  companies
}
