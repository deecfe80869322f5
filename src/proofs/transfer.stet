// Lemmas about transfers.
part of transfer

spec fn are_ledgers_of(
  ledgers: Map<CompanyId, Ledger>,
  transfers: [Transfer],
  companies: Companies,
) -> Bool {
  (every id: CompanyId { ledgers.has(id) == transfers.any(it => it.company == id) })
    and every id, ledger in ledgers {
      companies.get(id) is some(company)
        and ledger.total() == company.total_votes
        and every holder: CompanyId? {
          ledger.votes_of(holder) == held_after(transfers, companies, id, holder)
        }
    }
}

proof fn one_more_transfer(transfers: [Transfer], turn: Int, companies: Companies) {
  require 0 <= turn < transfers.size

  spec next = transfers[turn]
  claim every id: CompanyId, holder: CompanyId? {
    held_after(transfers[..turn + 1], companies, id, holder)
      == held_after(transfers[..turn], companies, id, holder)
        + if id == next.company { next.gain_of(holder) } else { 0 }
  }

  claim every id: CompanyId, holder: CompanyId? {
    if not transfers[..turn].any(it => it.company == id) and companies.get(id) is some(company) {
      held_after(transfers[..turn], companies, id, holder) == held_by(holder, company)
    }
  }

  claim are_covered(transfers[..turn + 1], companies)
    == (are_covered(transfers[..turn], companies)
      and next.votes <= held_after(transfers[..turn], companies, next.company, next.from))
}
