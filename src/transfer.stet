// Moves a company's votes between its holders.
import json { Json }
import ./company { Company, CompanyId, Holding, Votes, votes_by_holder, votes_of }
import ./control { Companies }

// With no `from` or no `to`, that side is the small shareholders.
pub data Transfer {
  company: CompanyId,
  from: CompanyId? = none,
  to: CompanyId? = none,
  votes: Votes,
} where from != to, "must have a from or a to, and they can't be the same"

pub Transfer is Json

// The first transfer that falls short, counted from 0, and the votes that its giver had by then.
pub data Shortfall { transfer: Int, available: Int }

// The small shareholders have the votes that no holding accounts for.
spec fn held_by(holder: CompanyId?, company: Company) -> Int {
  match holder {
    some(id) => votes_of(id, company.holdings)
    none => company.total_votes - company.holdings.sum(holding => holding.votes)
  }
}

// What the holder started with, plus what it has been given, less what it has given up.
spec fn held_after(
  transfers: [Transfer],
  companies: Companies,
  id: CompanyId,
  holder: CompanyId?,
) -> Int {
  (if companies.get(id) is some(company) { held_by(holder, company) } else { 0 })
    + transfers.sum(it => if it.company == id and it.to == holder { it.votes } else { 0 })
    - transfers.sum(it => if it.company == id and it.from == holder { it.votes } else { 0 })
}

// Each giver has the votes when its turn comes.
pub spec fn are_covered(transfers: [Transfer], companies: Companies) -> Bool {
  every at, it in transfers {
    it.votes <= held_after(transfers[..at], companies, it.company, it.from)
  }
}

pub spec fn Shortfall.is_first_in(self, transfers: [Transfer], companies: Companies) -> Bool {
  transfers.get(@transfer) is some(short)
    and are_covered(transfers[..@transfer], companies)
    and @available == held_after(transfers[..@transfer], companies, short.company, short.from)
    and @available < short.votes
}

// Makes all of the transfers in order, or none of them. `companies` has to have their companies.
pub fn make_transfers(edit companies: Companies, transfers: [Transfer]) {
  claim succeeds == are_covered(transfers, old companies)
  claim if fails { identical(companies, old companies) }
  claim if fails Shortfall(short) { short.is_first_in(transfers, old companies) }

  var ledgers = Map<CompanyId, Ledger>()
  for turn, Transfer { company, from, to, votes } in transfers {
    edit ledger = ledgers.get_or_insert_by(company, () => Ledger(companies[company]))
    available = ledger.votes_of(from)
    if available < votes { fail Shortfall { transfer: turn, available } }
    if to is some(holder) and ledger.votes_of(to) == 0 { ledger.joined_at[holder] = turn }
    ledger.add(from, -votes)
    ledger.add(to, votes)
  }

  for id, ledger in ledgers {
    companies[id] = Company { ..companies[id], holdings: ledger.holdings() }
  }
}

// One company's votes during a filing's transfers, each of which takes no longer for there being
// many holders. A holder who has sold out stays in `votes`, with 0.
type Ledger {
  votes: Map<CompanyId, Int>,
  unheld: Int,
  joined_at: Map<CompanyId, Int> = Map(),  // The last transfer that made each one a new holder.
}

fn Ledger.new(company: Company) -> Ledger {
  unheld = company.total_votes - company.holdings.sum(holding => holding.votes)
  Ledger { votes: votes_by_holder(company.holdings), unheld }
}

fn Ledger.votes_of(self, holder: CompanyId?) -> Int {
  if holder is some(id) { @votes.get(id) else 0 } else { @unheld }
}

fn Ledger.add(edit self, holder: CompanyId?, votes: Int) {
  if holder is some(id) { @votes.get_or_insert(id, 0) += votes } else { @unheld += votes }
}

fn Ledger.holdings(self) -> List<Holding> {
  var holdings =
    @votes.filter_map((holder, votes) => if votes == 0 { none } else { Holding { holder, votes } })

  // The sort is stable, so those who have held votes all along keep their places.
  holdings.sort_by_int(holding => @joined_at.get(holding.holder) else -1)
  holdings
}
