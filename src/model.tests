// A slow model, written from the words of SPEC.md and NOTES.md. It uses the service's types, and
// has to call none of its functions, or one slip would change both.
import ./company { Company, CompanyId, Holding }
import ./company_changes { CompanyChange, Particulars }
import ./control { Companies, Finding }
import ./filing { Filing }
import ./holding_changes { HoldingChange }
import ./market { Figure, Figures, Share }
import ./overtaken { OvertakenCompany, OvertakenReturn }
import ./preview { Control, Comparison, MarketChange, Regrouping }
import ./sales { MarketId, SalesReturn }
import ./transfer { Shortfall, Transfer }

pub fn controlled_in_model(companies: Companies, controller: CompanyId) -> Set<CompanyId> {
  var controlled = Set<CompanyId>()
  for _ in 0..companies.size {
    for id, company in companies {
      ours = company.holdings.filter(it => it.holder == controller or controlled.has(it.holder))
      held = ours.sum(holding => holding.votes)
      if id != controller and held > company.total_votes - held { controlled.add(id) }
    }
  }

  controlled
}

// A company's head is the first of its controllers that nobody outranks.
pub fn heads_in_model(companies: Companies) -> Map<CompanyId, CompanyId> {
  ids = companies.keys()
  below = Map.of(ids, id => (id, controlled_in_model(companies, id)))
  tops = ids.filter(top => ids.all(it => not below[it].has(top) or below[top].has(it)))
  Map.of(ids, id => {
    (id, tops.filter(top => top == id or below[top].has(id)).min() else panic("no head"))
  })
}

pub fn figures_in_model(companies: Companies, sales_returns: [SalesReturn]) -> Figures {
  heads = heads_in_model(companies)
  var outside = List<(CompanyId, Int)>(), internal_sales = 0
  for filed in sales_returns {
    for sale in filed.sales {
      if sale.buyer is some(buyer) and heads[buyer] == heads[filed.seller] {
        internal_sales += sale.amount
      } else {
        outside.push((heads[filed.seller], sale.amount))
      }
    }
  }

  whole = outside.sum(sale => sale.1)
  var shares = List<Share>(), squares: i128 = 0
  for group in companies.keys().sorted() {
    sales = outside.filter(sale => sale.0 == group).sum(sale => sale.1)
    if sales == 0 { continue }
    place = shares.count(share => share.sales >= sales)
    shares.insert(place, Share { group, sales, percent: rounded(100 * sales, whole) })
    squares += i128(100 * sales) * (100 * sales)
  }

  largest_four = shares.map(share => share.sales).sorted().last_items(4).sum()
  Figures {
    outside_sales: whole,
    internal_sales,
    hhi: if whole == 0 { none } else { rounded(squares, i128(whole) * whole) },
    cr4: if whole == 0 { none } else { rounded(100 * largest_four, whole) },
    shares,
  }
}

// As at school: divide to three places, and let the third decide.
fn rounded(numerator: i128, denominator: i128) -> Figure {
  thousandths = Int(1_000 * numerator / denominator)
  Figure.units(thousandths / 10 + if thousandths % 10 >= 5 { 1 } else { 0 })
}

// Rewrites a company's whole list of holders for each transfer.
pub fn transfers_in_model(before: Companies, transfers: [Transfer]) -> Companies {
  var companies = copy before
  for at, Transfer { company, from, to, votes } in transfers {
    Company { name, total_votes, holdings, .. } = companies[company]
    available = if from is none {
      total_votes - holdings.sum(it => it.votes)
    } else {
      holdings.first_where(it => it.holder == from)?.votes else 0
    }

    if available < votes { fail Shortfall { transfer: at, available } }

    var after = List<Holding>()
    for Holding { holder, votes: had } in holdings {
      has = if holder == from { had - votes } else if holder == to { had + votes } else { had }
      if has > 0 { after.push(Holding { holder, votes: has }) }
    }

    if to is some(holder) and not holdings.any(it => it.holder == holder) {
      after.push(Holding { holder, votes })
    }

    companies[company] = Company { id: company, name, total_votes, holdings: after }
  }

  companies
}

// The register at one version.
pub data ModelRegister {
  version: Int = 0,
  companies: Companies = Companies(),
  sales_returns: List<SalesReturn> = [],
  commits: List<Filing> = [],
}

pub fn ModelRegister.after(self, filing: Filing) -> ModelRegister {
  var companies = copy @companies
  for company in filing.companies { companies[company.id] = company }
  companies = transfers_in_model(companies, filing.transfers else [])

  standing = @sales_returns.filter(earlier => {
    not filing.sales_returns.any(it => it.market == earlier.market and it.seller == earlier.seller)
  })

  ModelRegister {
    version: @version + 1,
    companies,
    sales_returns: standing + filing.sales_returns,
    commits: @commits + [filing],
  }
}

pub fn ModelRegister.shortfall(self, filing: Filing) -> Shortfall? {
  _ = @after(filing) catch short { return short }
  none
}

pub fn ModelRegister.markets(self) -> List<MarketId> {
  Set.of(@sales_returns.map(filed => filed.market)).keys().sorted()
}

pub fn ModelRegister.figures(self, market: MarketId) -> Figures? {
  sales_returns = @sales_returns.filter(filed => filed.market == market)
  if sales_returns.is_empty() { none } else { figures_in_model(@companies, sales_returns) }
}

fn lists(filing: Filing, id: CompanyId) -> Bool { filing.companies.any(it => it.id == id) }

fn transfers(filing: Filing, id: CompanyId) -> Bool {
  (filing.transfers else []).any(it => it.company == id)
}

fn repeats(filing: Filing, other: Filing, id: CompanyId) -> Bool {
  (filing.transfers else []).any(it => it.company == id and (other.transfers else []).has(it))
}

// What has been overtaken by the filings that were committed after this one was staged.
pub fn ModelRegister.overtaken(
  self,
  filing: Filing,
  staged_on: Int,
) -> (List<OvertakenCompany>, List<OvertakenReturn>) {
  later = @commits[staged_on..]
  var companies = Map<CompanyId, OvertakenCompany>()
  var sales_returns = Map<(MarketId, CompanyId), OvertakenReturn>()
  for filed_in in staged_on + 1..=@version {
    other = @commits[filed_in - 1]
    for id, registered in @companies {
      is_exposed = lists(filing, id)
        or (transfers(filing, id) and later.any(it => lists(it, id)))
        or later.any(it => repeats(filing, it, id))
      if is_exposed and (lists(other, id) or transfers(other, id)) {
        companies[id] = OvertakenCompany { company: id, filed_in, registered }
      }
    }

    for registered in other.sales_returns {
      SalesReturn { market, seller, .. } = registered
      if filing.sales_returns.any(it => it.market == market and it.seller == seller) {
        sales_returns[(market, seller)] = OvertakenReturn { market, seller, filed_in, registered }
      }
    }
  }

  (
    companies.keys().sorted().map(id => companies[id]),
    sales_returns.keys().sorted().map(key => sales_returns[key]),
  )
}

// Findings may come in any order in which each rests on those before it.
pub fn expect_evidence(companies: Companies, controller: CompanyId, findings: [Finding]) {
  expect findings.map(finding => finding.company).sorted()
    == controlled_in_model(companies, controller).keys().sorted()

  var holders = Set.of([controller])
  for finding in findings {
    company = companies[finding.company]
    holdings = company.holdings.filter(holding => holders.has(holding.holder))
    votes_held = holdings.sum(holding => holding.votes)
    expect finding
      == Finding { company: company.id, total_votes: company.total_votes, votes_held, holdings }
    expect votes_held > company.total_votes - votes_held
    holders.add(company.id)
  }
}

fn expect_controls(companies: Companies, heads: [CompanyId], shown: [Control]) {
  with_members = companies.keys()
    .sorted()
    .filter(id => heads.has(id) and not controlled_in_model(companies, id).is_empty())
  expect shown.map(group => group.head) == with_members
  for group in shown { expect_evidence(companies, group.head, group.controls) }
}

fn ModelRegister.votes(self, id: CompanyId, holder: CompanyId) -> Int {
  company = @companies.get(id) else return 0
  company.holdings.first_where(it => it.holder == holder)?.votes else 0
}

fn changed_holdings(before: ModelRegister, after: ModelRegister) -> List<HoldingChange> {
  ids = after.companies.keys().sorted()
  var changes = List<HoldingChange>()
  for company in ids {
    for holder in ids {
      (was, now) = (before.votes(company, holder), after.votes(company, holder))
      if was != now {
        changes.push(HoldingChange { company, holder, before: was, after: now })
      }
    }
  }

  changes
}

fn changed_companies(before: ModelRegister, after: ModelRegister) -> List<CompanyChange> {
  after.companies.keys().sorted().filter_map(company => {
    Company { name, total_votes, .. } = after.companies[company]
    was = before.companies.get(company)
    if was?.name == name and was?.total_votes == total_votes { return none }
    CompanyChange {
      company,
      before: was.map(it => Particulars { name: it.name, total_votes: it.total_votes }),
      after: Particulars { name, total_votes },
    }
  })
}

pub fn expect_preview(preview: Comparison, before: ModelRegister, after: ModelRegister) {
  expect preview.version == before.version
  expect preview.holdings_changed == changed_holdings(before, after)
  expect preview.companies_changed == changed_companies(before, after)

  (old_heads, new_heads) = (heads_in_model(before.companies), heads_in_model(after.companies))
  moved = new_heads.keys().sorted().filter(id => old_heads.get(id) != new_heads[id])
  expect preview.regrouped == moved.map(id => {
    Regrouping {
      company: id,
      name: after.companies[id].name,
      before: old_heads.get(id),
      after: new_heads[id],
    }
  })

  left = moved.filter(id => old_heads.has(id)).map(id => old_heads[id])
  expect_controls(before.companies, left, preview.control_before)
  expect_controls(after.companies, moved.map(id => new_heads[id]), preview.control_after)

  var changes = List<MarketChange>()
  for market in after.markets() {
    (was, now) = (before.figures(market), after.figures(market) else panic("it has a return"))
    hhi_change = if (was?.hhi, now.hhi) is (some(from), some(to)) { some(to - from) } else { none }
    if was != now {
      changes.push(MarketChange { market, hhi_change, before: was, after: now })
    }
  }

  expect preview.markets == changes
}
