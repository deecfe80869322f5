// Moves a company's votes between its holders.
part proofs/transfer

import json { Json }
import ./company { Company, CompanyId, Holding, Votes, votes_by_holder, votes_of }
import ./control { Companies }

// With no `from` or no `to`, that side is the small shareholders.
pub data Transfer {
  company: CompanyId,
  from: CompanyId? = none,
  to: CompanyId? = none,
  votes: Votes,
} where from != to, "must have a from or a to, and they can't be the same"

pub Transfer is Json

// A text that only equal transfers share, since no id is empty or has a slash. The register stores
// these, so their form can't change.
pub fn Transfer.key(self) -> Text { "{@company}/{side_key(@from)}/{side_key(@to)}/{@votes}" }

fn side_key(holder: CompanyId?) -> Text {
  if holder is some(id) { Text(id) } else { "" }
}

pub proof fn only_equal_transfers_share_a_key(one: Transfer, other: Transfer) {
  claim (one.key() == other.key()) == (one == other)
}

// The first transfer that falls short, counted from 0, and the votes that its giver had by then.
pub data Shortfall { transfer: Int, available: Int }

// The small shareholders have the votes that no holding accounts for.
spec fn held_by(holder: CompanyId?, company: Company) -> Int {
  match holder {
    some(id) => votes_of(id, company.holdings)
    none => company.total_votes - company.holdings.sum(holding => holding.votes)
  }
}

// What the holder started with, plus what it has been given, less what it has given up.
spec fn held_after(
  transfers: [Transfer],
  companies: Companies,
  id: CompanyId,
  holder: CompanyId?,
) -> Int {
  (if companies.get(id) is some(company) { held_by(holder, company) } else { 0 })
    + transfers.sum(it => if it.company == id and it.to == holder { it.votes } else { 0 })
    - transfers.sum(it => if it.company == id and it.from == holder { it.votes } else { 0 })
}

// Each giver has the votes when its turn comes.
pub spec fn are_covered(transfers: [Transfer], companies: Companies) -> Bool {
  every at, it in transfers {
    it.votes <= held_after(transfers[..at], companies, it.company, it.from)
  }
}

pub spec fn Shortfall.is_first_in(self, transfers: [Transfer], companies: Companies) -> Bool {
  transfers.get(@transfer) is some(short)
    and are_covered(transfers[..@transfer], companies)
    and @available == held_after(transfers[..@transfer], companies, short.company, short.from)
    and @available < short.votes
}

// Each company keeps its name and its total, and each holder ends with what the transfers leave it.
pub spec fn are_made(transfers: [Transfer], before: Companies, after: Companies) -> Bool {
  every id: CompanyId {
    if transfers.any(it => it.company == id) {
      before.get(id) is some(was)
        and after.get(id) is some(now)
        and is_traded(transfers, before, id, was, now)
    } else {
      after.get(id) == before.get(id)
    }
  }
}

spec fn is_traded(
  transfers: [Transfer],
  before: Companies,
  id: CompanyId,
  was: Company,
  now: Company,
) -> Bool {
  now.id == was.id
    and now.name == was.name
    and now.total_votes == was.total_votes
    and now.holdings.all_distinct(holding => holding.holder)
    and every holder: CompanyId? {
      held_by(holder, now) == held_after(transfers, before, id, holder)
    }
}

// Makes all of the transfers in order, or none of them. `companies` has to have their companies.
pub fn make_transfers(edit companies: Companies, transfers: [Transfer]) {
  claim succeeds == are_covered(transfers, old companies)
  claim if succeeds { are_made(transfers, old companies, companies) }
  claim if fails { identical(companies, old companies) }
  claim if fails Shortfall(short) { short.is_first_in(transfers, old companies) }

  ledgers = ledgers_after(transfers, companies)
  for id, ledger in ledgers {
    invariant every other: CompanyId {
      if ledgers.has(other) and not _rest.has(other) {
        (old companies).get(other) is some(was)
          and companies.get(other) is some(now)
          and is_traded(transfers, old companies, other, was, now)
      } else {
        companies.get(other) == (old companies).get(other)
      }
    }

    companies[id] = Company { ..companies[id], holdings: ledger.holdings() }
  }
}

fn ledgers_after(transfers: [Transfer], companies: Companies) -> Map<CompanyId, Ledger> {
  claim succeeds == are_covered(transfers, companies)
  claim if succeeds { are_ledgers_of(result, transfers, companies) }
  claim if fails Shortfall(short) { short.is_first_in(transfers, companies) }

  var ledgers = Map<CompanyId, Ledger>()
  for turn, transfer in transfers {
    invariant are_ledgers_of(ledgers, transfers[..turn], companies)

    proof one_more_transfer(transfers, turn, companies)
    edit ledger =
      ledgers.get_or_insert_by(transfer.company, () => Ledger(companies[transfer.company]))
    available = ledger.votes_of(transfer.from)
    prove available == held_after(transfers[..turn], companies, transfer.company, transfer.from)
    if available < transfer.votes { fail Shortfall { transfer: turn, available } }
    ledger.record(transfer, turn)
  }

  ledgers
}

spec fn Transfer.gain_of(self, holder: CompanyId?) -> Int {
  if holder == @to { @votes } else if holder == @from { -@votes } else { 0 }
}

// One company's votes during a filing's transfers, each of which takes no longer for there being
// many holders. A holder who has sold out stays in `votes`, with 0.
type Ledger {
  votes: Map<CompanyId, Int>,
  unheld: Int,
  joined_at: Map<CompanyId, Int> = Map(),  // The last transfer that made each one a new holder.
}

spec fn Ledger.total(self) -> Int { @votes.values().sum() + @unheld }

fn Ledger.new(company: Company) -> Ledger {
  claim every holder: CompanyId? { result.votes_of(holder) == held_by(holder, company) }
  claim result.total() == company.total_votes

  unheld = company.total_votes - company.holdings.sum(holding => holding.votes)
  Ledger { votes: votes_by_holder(company.holdings), unheld }
}

fn Ledger.votes_of(self, holder: CompanyId?) -> Int {
  if holder is some(id) { @votes.get(id) else 0 } else { @unheld }
}

fn Ledger.record(edit self, transfer: Transfer, turn: Int) {
  claim every holder: CompanyId? {
    @votes_of(holder) == (old self).votes_of(holder) + transfer.gain_of(holder)
  }

  claim @total() == (old self).total()

  Transfer { from, to, votes, .. } = transfer
  if to is some(holder) and @votes_of(to) == 0 { @joined_at[holder] = turn }
  @add(from, -votes)
  @add(to, votes)
}

fn Ledger.add(edit self, holder: CompanyId?, votes: Int) {
  if holder is some(id) { @votes.get_or_insert(id, 0) += votes } else { @unheld += votes }
}

fn Ledger.holdings(self) -> List<Holding> {
  claim every holder: CompanyId { votes_of(holder, result) == (@votes.get(holder) else 0) }
  claim result.sum(holding => holding.votes) == @votes.values().sum()
  claim result.all_distinct(holding => holding.holder)

  var holdings = List<Holding>()
  for holder, votes in @votes {
    invariant every other: CompanyId {
      votes_of(other, holdings) == if _rest.has(other) { 0 } else { @votes.get(other) else 0 }
    }

    invariant holdings.all_distinct(it => it.holder)
      and every it in holdings { not _rest.has(it.holder) }

    if votes != 0 { holdings.push(Holding { holder, votes }) }
  }

  // The sort is stable, so those who have held votes all along keep their places.
  holdings.sort_by_int(holding => @joined_at.get(holding.holder) else -1)
  holdings
}
