// What an analyst uploads. The types check each total, and `problems` checks the rest.
import json { Json }
import ./company { Company, CompanyId, Holding, Name }
import ./sales { MarketId, Sale, SalesReturn }
import ./transfer { Transfer }

// A commit saves all of a filing's rows in one change, which other writers wait for.
const max_rows = 10_000

// Each company replaces all that the register says of its votes and holders, and each sales return
// replaces the one for its seller and market. The transfers are then made, in order.
pub data Filing {
  title: Name,
  companies: List<Company> = [],
  sales_returns: List<SalesReturn> = [],
  transfers: List<Transfer>? = none,  // Optional, so that contents only show a list that was sent.
}
  where companies.size + sales_returns.size + (transfers?.size else 0) <= max_rows,
    "has over 10,000 companies, sales returns and transfers"

pub Filing is Json { null_is_none = false }

pub fn Filing.all_transfers(self) -> [Transfer] {
  if @transfers is some(sent) { sent } else { [] }
}

pub fn Filing.is_empty(self) -> Bool {
  @companies.is_empty() and @sales_returns.is_empty() and @all_transfers().is_empty()
}

// The companies whose votes it transfers, and which aren't in its `companies`. Each comes once.
pub fn Filing.only_transferred(self) -> List<CompanyId> {
  claim every id: CompanyId {
    result.has(id)
      == (@all_transfers().any(it => it.company == id) and not @companies.any(it => it.id == id))
  }

  listed = Set.of(@companies.map(company => company.id))
  Set.of(@all_transfers().map(transfer => transfer.company)).difference(listed).keys()
}

pub type Fault = listed_twice | unknown_company
pub data Problem is Json { field: Text, fault: Fault }

fn listed_twice(take field: Text) -> Problem { Problem { field, fault: :listed_twice } }
fn unknown_company(take field: Text) -> Problem { Problem { field, fault: :unknown_company } }

// An unknown holder or buyer would be in no group, so its control or its purchases would go unseen.
// A repeat would hide a row from the preview, or count a holder's votes twice.
pub spec fn Filing.is_sound(self, is_registered: fn(CompanyId) -> Bool) -> Bool {
  @companies.all_distinct(company => company.id)
    and @has_sound_parties(id => is_registered(id) or @companies.any(company => company.id == id))
}

spec fn Filing.has_sound_parties(self, is_known: fn(CompanyId) -> Bool) -> Bool {
  (every company in @companies { are_sound_holdings(company.holdings, is_known) })
    and are_sound_returns(@sales_returns, is_known)
    and every transfer in @all_transfers() { is_sound_transfer(transfer, is_known) }
}

spec fn are_sound_holdings(holdings: [Holding], is_known: fn(CompanyId) -> Bool) -> Bool {
  holdings.all_distinct(holding => holding.holder)
    and every holding in holdings { is_known(holding.holder) }
}

spec fn are_sound_returns(sales_returns: [SalesReturn], is_known: fn(CompanyId) -> Bool) -> Bool {
  sales_returns.all_distinct(sent => (sent.market, sent.seller)) and every sent in sales_returns {
    is_known(sent.seller) and are_sound_sales(sent.sales, is_known)
  }
}

spec fn are_sound_sales(sales: [Sale], is_known: fn(CompanyId) -> Bool) -> Bool {
  every sale in sales {
    if sale.buyer is some(buyer) { is_known(buyer) }
  }
}

spec fn is_sound_transfer(transfer: Transfer, is_known: fn(CompanyId) -> Bool) -> Bool {
  is_known(transfer.company)
    and (if transfer.from is some(giver) { is_known(giver) })
    and if transfer.to is some(receiver) { is_known(receiver) }
}

// Returns every reason why the filing can't be staged.
pub fn Filing.problems(self, is_registered: fn(CompanyId) -> Bool) -> List<Problem> {
  claim result.is_empty() == @is_sound(is_registered)

  var listed = Set<CompanyId>()
  var problems = company_problems(@companies, edit listed)
  problems.append(@party_problems(id => listed.has(id) or is_registered(id)))
  problems
}

// Also fills `listed` with the companies' ids, which the other checks need.
fn company_problems(companies: [Company], edit listed: Set<CompanyId>) -> List<Problem> {
  proved require listed.is_empty()
  claim result.is_empty() == companies.all_distinct(company => company.id)
  claim every id: CompanyId { listed.has(id) == companies.any(it => it.id == id) }

  var problems = List<Problem>()
  for at, company in companies {
    invariant every id: CompanyId { listed.has(id) == companies[..at].any(it => it.id == id) }
    invariant problems.is_empty() == companies[..at].all_distinct(it => it.id)

    if not listed.add(company.id) { problems.push(listed_twice("companies[{at}]")) }
  }

  problems
}

// The problems with the companies that it names as holders, sellers, buyers or in transfers.
fn Filing.party_problems(self, is_known: fn(CompanyId) -> Bool) -> List<Problem> {
  claim result.is_empty() == @has_sound_parties(is_known)

  var problems = holder_problems(@companies, is_known)
  problems.append(return_problems(@sales_returns, is_known))
  problems.append(transfer_problems(@all_transfers(), is_known))
  problems
}

fn holder_problems(companies: [Company], is_known: fn(CompanyId) -> Bool) -> List<Problem> {
  claim result.is_empty()
    == every company in companies { are_sound_holdings(company.holdings, is_known) }

  var problems = List<Problem>()
  for at, company in companies {
    problems.append(holder_problems_in(at, company.holdings, is_known))
  }

  problems
}

// `at` is the company's place in the filing.
fn holder_problems_in(
  at: Int,
  holdings: [Holding],
  is_known: fn(CompanyId) -> Bool,
) -> List<Problem> {
  claim result.is_empty() == are_sound_holdings(holdings, is_known)

  var problems = List<Problem>(), seen = Set<CompanyId>()
  for line, Holding { holder, .. } in holdings {
    invariant every id: CompanyId { seen.has(id) == holdings[..line].any(it => it.holder == id) }

    if not seen.add(holder) {
      problems.push(listed_twice("companies[{at}].holdings[{line}].holder"))
    } else if not is_known(holder) {
      problems.push(unknown_company("companies[{at}].holdings[{line}].holder"))
    }
  }

  problems
}

fn return_problems(sales_returns: [SalesReturn], is_known: fn(CompanyId) -> Bool) -> List<Problem> {
  claim result.is_empty() == are_sound_returns(sales_returns, is_known)

  var problems = List<Problem>(), seen = Set<(MarketId, CompanyId)>()
  for at, SalesReturn { seller, market, sales, .. } in sales_returns {
    invariant every key: (MarketId, CompanyId) {
      seen.has(key) == sales_returns[..at].any(it => (it.market, it.seller) == key)
    }

    invariant problems.is_empty() == are_sound_returns(sales_returns[..at], is_known)

    if not seen.add((market, seller)) {
      problems.push(listed_twice("sales_returns[{at}]"))
    } else if not is_known(seller) {
      problems.push(unknown_company("sales_returns[{at}].seller"))
    }

    problems.append(sale_problems(at, sales, is_known))
  }

  problems
}

// A misspelled buyer would turn a sale within a group into an outside one. `at` is the return's
// place in the filing.
fn sale_problems(at: Int, sales: [Sale], is_known: fn(CompanyId) -> Bool) -> List<Problem> {
  claim result.is_empty() == are_sound_sales(sales, is_known)

  var problems = List<Problem>()
  for line, sale in sales {
    if sale.buyer is some(buyer) and not is_known(buyer) {
      problems.push(unknown_company("sales_returns[{at}].sales[{line}].buyer"))
    }
  }

  problems
}

fn transfer_problems(transfers: [Transfer], is_known: fn(CompanyId) -> Bool) -> List<Problem> {
  claim result.is_empty() == every transfer in transfers { is_sound_transfer(transfer, is_known) }

  var problems = List<Problem>()
  for at, Transfer { company, from, to, .. } in transfers {
    for (name, named) in [("company", some(company)), ("from", from), ("to", to)] {
      if named is some(id) and not is_known(id) {
        problems.push(unknown_company("transfers[{at}].{name}"))
      }
    }
  }

  problems
}
