// What an analyst uploads. The types check each total, and `problems` checks the rest.
import json { Json }
import ./company { Company, CompanyId, Holding, Name }
import ./sales { MarketId, SalesReturn }
import ./transfer { Transfer }

// A commit saves all of a filing's rows in one change, which other writers wait for.
const max_rows = 10_000

// Each company replaces all that the register says of its votes and holders, and each sales return
// replaces the one for its seller and market. The transfers are then made, in order.
pub data Filing {
  title: Name,
  companies: List<Company> = [],
  sales_returns: List<SalesReturn> = [],
  transfers: List<Transfer>? = none,  // Optional, so that contents only show a list that was sent.
}
  where companies.size + sales_returns.size + (transfers?.size else 0) <= max_rows,
    "has over 10,000 companies, sales returns and transfers"

pub Filing is Json { null_is_none = false }

pub fn Filing.all_transfers(self) -> [Transfer] {
  if @transfers is some(sent) { sent } else { [] }
}

pub fn Filing.is_empty(self) -> Bool {
  @companies.is_empty() and @sales_returns.is_empty() and @all_transfers().is_empty()
}

// The companies whose votes it transfers, and which aren't in its `companies`. Each comes once.
pub fn Filing.only_transferred(self) -> List<CompanyId> {
  claim every id: CompanyId {
    result.has(id)
      == (@all_transfers().any(it => it.company == id) and not @companies.any(it => it.id == id))
  }

  listed = Set.of(@companies.map(company => company.id))
  Set.of(@all_transfers().map(transfer => transfer.company)).difference(listed).keys()
}

pub type Fault = listed_twice | unknown_company
pub data Problem is Json { field: Text, fault: Fault }

spec fn Filing.knows(self, id: CompanyId, is_registered: fn(CompanyId) -> Bool) -> Bool {
  is_registered(id) or @companies.any(company => company.id == id)
}

spec fn Filing.knows_parties(
  self,
  sent: SalesReturn,
  is_registered: fn(CompanyId) -> Bool,
) -> Bool {
  @knows(sent.seller, is_registered) and every sale in sent.sales {
    if sale.buyer is some(buyer) { @knows(buyer, is_registered) }
  }
}

spec fn Filing.knows_all_in(
  self,
  transfer: Transfer,
  is_registered: fn(CompanyId) -> Bool,
) -> Bool {
  @knows(transfer.company, is_registered)
    and (if transfer.from is some(giver) { @knows(giver, is_registered) })
    and if transfer.to is some(receiver) { @knows(receiver, is_registered) }
}

spec fn Filing.has_sound_holders(
  self,
  holdings: [Holding],
  is_registered: fn(CompanyId) -> Bool,
) -> Bool {
  holdings.all_distinct(holding => holding.holder)
    and every holding in holdings { @knows(holding.holder, is_registered) }
}

// An unknown holder or buyer would be in no group, so its control or its purchases would go unseen.
// A repeat would hide a row from the preview, or count a holder's votes twice.
pub spec fn Filing.is_sound(self, is_registered: fn(CompanyId) -> Bool) -> Bool {
  @companies.all_distinct(company => company.id)
    and (every company in @companies { @has_sound_holders(company.holdings, is_registered) })
    and @sales_returns.all_distinct(sent => (sent.market, sent.seller))
    and (every sent in @sales_returns { @knows_parties(sent, is_registered) })
    and every transfer in @all_transfers() { @knows_all_in(transfer, is_registered) }
}

// Returns every reason why the filing can't be staged.
pub fn Filing.problems(self, is_registered: fn(CompanyId) -> Bool) -> List<Problem> {
  claim result.is_empty() == @is_sound(is_registered)

  var problems = List<Problem>(), filed = Set<CompanyId>()
  for at, company in @companies {
    invariant every id: CompanyId { filed.has(id) == @companies[..at].any(it => it.id == id) }
    invariant problems.is_empty() == @companies[..at].all_distinct(it => it.id)

    if not filed.add(company.id) {
      problems.push(Problem { field: "companies[{at}]", fault: :listed_twice })
    }
  }

  spec has_distinct_companies = problems.is_empty()
  for at, company in @companies {
    invariant problems.is_empty()
      == (has_distinct_companies
        and every done in @companies[..at] { @has_sound_holders(done.holdings, is_registered) })

    spec was_sound = problems.is_empty()
    var holders = Set<CompanyId>()
    for line, Holding { holder, .. } in company.holdings {
      invariant every id: CompanyId {
        holders.has(id) == company.holdings[..line].any(it => it.holder == id)
      }

      invariant problems.is_empty()
        == (was_sound and @has_sound_holders(company.holdings[..line], is_registered))

      field = "companies[{at}].holdings[{line}].holder"
      if not holders.add(holder) {
        problems.push(Problem { field, fault: :listed_twice })
      } else if not filed.has(holder) and not is_registered(holder) {
        problems.push(Problem { field, fault: :unknown_company })
      }
    }
  }

  spec has_sound_companies = problems.is_empty()
  var reported = Set<(MarketId, CompanyId)>()
  for at, SalesReturn { seller, market, sales, .. } in @sales_returns {
    invariant every key: (MarketId, CompanyId) {
      reported.has(key) == @sales_returns[..at].any(it => (it.market, it.seller) == key)
    }

    invariant problems.is_empty()
      == (has_sound_companies
        and @sales_returns[..at].all_distinct(done => (done.market, done.seller))
        and every done in @sales_returns[..at] { @knows_parties(done, is_registered) })

    if not reported.add((market, seller)) {
      problems.push(Problem { field: "sales_returns[{at}]", fault: :listed_twice })
    } else if not filed.has(seller) and not is_registered(seller) {
      problems.push(Problem { field: "sales_returns[{at}].seller", fault: :unknown_company })
    }

    spec was_sound = problems.is_empty()

    // A misspelled buyer would turn a sale within a group into an outside one.
    for line, sale in sales {
      invariant problems.is_empty()
        == (was_sound and every done in sales[..line] {
          if done.buyer is some(buyer) { @knows(buyer, is_registered) }
        })

      if sale.buyer is some(buyer) and not filed.has(buyer) and not is_registered(buyer) {
        field = "sales_returns[{at}].sales[{line}].buyer"
        problems.push(Problem { field, fault: :unknown_company })
      }
    }
  }

  spec has_sound_rows = problems.is_empty()
  transfers = @all_transfers()
  for at, Transfer { company, from, to, .. } in transfers {
    invariant problems.is_empty()
      == (has_sound_rows and every done in transfers[..at] { @knows_all_in(done, is_registered) })

    for (name, named) in [("company", some(company)), ("from", from), ("to", to)] {
      if named is some(id) and not filed.has(id) and not is_registered(id) {
        problems.push(Problem { field: "transfers[{at}].{name}", fault: :unknown_company })
      }
    }
  }

  problems
}
