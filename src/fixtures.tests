// Companies, sales and filings for the tests.
import random
import ./company { Company, CompanyId, Holding, Votes }
import ./control { Companies }
import ./filing { Filing }
import ./model { transfers_in_model }
import ./sales { Amount, MarketId, Sale, SalesReturn }
import ./transfer { Transfer }

// Takes rows of (holder, votes, company held). Every company has 100 votes.
pub fn companies_with(rows: [(CompanyId, Votes, CompanyId)]) -> Companies {
  var companies = Companies()
  for (first, _, second) in rows {
    for id in [first, second] {
      held = rows.filter(row => row.2 == id)
      holdings = held.map(((holder, votes, _)) => Holding { holder, votes })
      companies[id] = Company { id, name: "A company", total_votes: 100, holdings }
    }
  }

  companies
}

// A return with one sale.
pub fn sold(
  seller: CompanyId,
  amount: Amount,
  buyer: CompanyId? = none,
  market: MarketId = "cement",
) -> SalesReturn {
  SalesReturn { seller, market, total: amount, sales: [Sale { buyer, amount }] }
}

// a holds this many of b's votes, and b sells as much.
pub fn filing_with(votes: Int) -> Filing {
  companies = companies_with([("a", votes, "b")]).values()
  Filing { title: "A stake", companies, sales_returns: [sold("b", votes)] }
}

pub fn transfer_of_d(votes: Votes, from: CompanyId?, to: CompanyId?) -> Transfer {
  Transfer { company: "d", from, to, votes }
}

// Up to nine companies with few votes each, so that exact halves and circles are common.
pub fn tangled_companies(edit rng: random.Rng) -> Companies {
  count = 1 + rng.below(9)
  var companies = Companies()
  for number in 0..count {
    total_votes = 1 + rng.below(6)
    var held = Map<CompanyId, Int>()
    var buyer = rng.below(count)
    for _ in rng.below(2)..total_votes {
      if rng.below(2) == 0 { buyer = rng.below(count) }
      held.increment("c{buyer}")
    }

    holdings = held.map((holder, votes) => Holding { holder, votes })
    companies["c{number}"] = Company { id: "c{number}", name: "A company", total_votes, holdings }
  }

  companies
}

// Returns from some of the companies. Most amounts are small, so that ties, zeros and figures that
// end in a half are common, and in some markets they're as large as a return allows.
pub fn tangled_returns(
  edit rng: random.Rng,
  market: MarketId,
  ids: [CompanyId],
) -> List<SalesReturn> {
  largest = [1, 8, 1_000, 3_333_333_333_333][rng.below(4)]
  var sales_returns = List<SalesReturn>()
  for seller in ids {
    if rng.below(4) == 0 { continue }
    sales = List.filled_by(rng.below(4), _ => {
      Sale { buyer: ids.get(rng.below(2 * ids.size)), amount: rng.below(largest + 1) }
    })

    sales_returns.push(SalesReturn { seller, market, total: sales.sum(sale => sale.amount), sales })
  }

  rng.shuffle(edit sales_returns)
  sales_returns
}

// Transfers of a few companies' votes. Most that would fall short are left out, so that long runs
// get through, and holders sell out and come back.
pub fn tangled_transfers(edit rng: random.Rng, companies: Companies) -> List<Transfer> {
  ids = companies.keys()
  traded = List.filled_by(3, _ => ids[rng.below(ids.size)])
  var transfers = List<Transfer>(), now = copy companies
  for _ in 0..rng.below(60) {
    (from, to) = (ids.get(rng.below(ids.size + 1)), ids.get(rng.below(ids.size + 1)))
    if from == to { continue }
    transfer = Transfer { company: traded[rng.below(3)], from, to, votes: 1 + rng.below(2) }
    now = transfers_in_model(now, [transfer]) catch _ {
      if rng.below(80) == 0 { transfers.push(transfer) }
      continue
    }

    transfers.push(transfer)
  }

  transfers
}

const markets: List<MarketId> = ["timber", "cement", "slate"]

// A filing that could be staged once the `registered` companies are in the register. It leaves
// some of them as they are, and some markets too. Half have transfers, which may fall short.
pub fn tangled_filing(edit rng: random.Rng, registered: Companies) -> Filing {
  var companies = tangled_companies(edit rng).values()
  companies.retain(company => not registered.has(company.id) or rng.below(2) == 0)
  for edit company in companies { company.name = "Name {rng.below(100)}" }
  rng.shuffle(edit companies)

  var known = copy registered
  for company in companies { known[company.id] = company }

  var sales_returns = List<SalesReturn>()
  for market in markets {
    if rng.below(2) == 0 {
      sales_returns.append(tangled_returns(edit rng, market, known.keys()))
    }
  }

  rng.shuffle(edit sales_returns)
  transfers = if rng.below(2) == 0 { some(tangled_transfers(edit rng, known)) } else { none }
  Filing { title: "A tangle", companies, sales_returns, transfers }
}

// Each of the others differs from the first in one field, or is its reverse.
const similar_transfers: List<Transfer> = [
  Transfer { company: "d", to: "a", votes: 1 },
  Transfer { company: "c", to: "a", votes: 1 },
  Transfer { company: "d", from: "b", to: "a", votes: 1 },
  Transfer { company: "d", to: "b", votes: 1 },
  Transfer { company: "d", to: "a", votes: 2 },
  Transfer { company: "d", from: "a", votes: 1 },
]

pub fn similar_deal(edit rng: random.Rng) -> Filing {
  transfers =
    List.filled_by(1 + rng.below(2), _ => similar_transfers[rng.below(similar_transfers.size)])
  Filing { title: "A deal", transfers }
}
