// What an analyst uploads. The types check each total, and `problems` checks the rest.
import json { Json }
import ./company { Company, CompanyId, Holding, Name }
import ./sales { MarketId, SalesReturn }

// A commit saves all of a filing's rows in one change, which other writers wait for.
const max_rows = 10_000

// Each company replaces all that the register says of its votes and holders, and each sales return
// replaces the one for its seller and market.
pub data Filing {
  title: Name,
  companies: List<Company> = [],
  sales_returns: List<SalesReturn> = [],
}
  where companies.size + sales_returns.size <= max_rows,
    "has over 10,000 companies and sales returns"

pub Filing is Json

pub type Fault = listed_twice | unknown_company
pub data Problem is Json { field: Text, fault: Fault }

// Returns every reason why the filing can't be staged.
pub fn Filing.problems(self, is_registered: fn(CompanyId) -> Bool) -> List<Problem> {
  var problems = List<Problem>(), filed = Set<CompanyId>()
  for at, company in @companies {
    if not filed.add(company.id) {
      problems.push(Problem { field: "companies[{at}]", fault: :listed_twice })
    }
  }

  for at, company in @companies {
    var holders = Set<CompanyId>()
    for line, Holding { holder, .. } in company.holdings {
      field = "companies[{at}].holdings[{line}].holder"
      if not holders.add(holder) {
        problems.push(Problem { field, fault: :listed_twice })
      } else if not filed.has(holder) and not is_registered(holder) {
        problems.push(Problem { field, fault: :unknown_company })
      }
    }
  }

  var reported = Set<(MarketId, CompanyId)>()
  for at, SalesReturn { seller, market, sales, .. } in @sales_returns {
    if not reported.add((market, seller)) {
      problems.push(Problem { field: "sales_returns[{at}]", fault: :listed_twice })
    } else if not filed.has(seller) and not is_registered(seller) {
      problems.push(Problem { field: "sales_returns[{at}].seller", fault: :unknown_company })
    }

    // A misspelled buyer would turn a sale within a group into an outside one.
    for line, sale in sales {
      if sale.buyer is some(buyer) and not filed.has(buyer) and not is_registered(buyer) {
        field = "sales_returns[{at}].sales[{line}].buyer"
        problems.push(Problem { field, fault: :unknown_company })
      }
    }
  }

  problems
}
