// A slow model, written from the words of SPEC.md and NOTES.md. It uses the service's types, and
// has to call none of its functions, or one slip would change both.
import ./company { CompanyId }
import ./control { Companies }
import ./market { Figure, Figures, Share }
import ./sales { SalesReturn }

pub fn controlled_in_model(companies: Companies, controller: CompanyId) -> Set<CompanyId> {
  var controlled = Set<CompanyId>()
  for _ in 0..companies.size {
    for id, company in companies {
      ours = company.holdings.filter(it => it.holder == controller or controlled.has(it.holder))
      held = ours.sum(holding => holding.votes)
      if id != controller and held > company.total_votes - held { controlled.add(id) }
    }
  }

  controlled
}

// A company's head is the first of its controllers that nobody outranks.
pub fn heads_in_model(companies: Companies) -> Map<CompanyId, CompanyId> {
  ids = companies.keys()
  below = Map.of(ids, id => (id, controlled_in_model(companies, id)))
  tops = ids.filter(top => ids.all(it => not below[it].has(top) or below[top].has(it)))
  Map.of(ids, id => {
    (id, tops.filter(top => top == id or below[top].has(id)).min() else panic("no head"))
  })
}

pub fn figures_in_model(companies: Companies, sales_returns: [SalesReturn]) -> Figures {
  heads = heads_in_model(companies)
  var outside = List<(CompanyId, Int)>(), internal_sales = 0
  for filed in sales_returns {
    for sale in filed.sales {
      if sale.buyer is some(buyer) and heads[buyer] == heads[filed.seller] {
        internal_sales += sale.amount
      } else {
        outside.push((heads[filed.seller], sale.amount))
      }
    }
  }

  whole = outside.sum(sale => sale.1)
  var shares = List<Share>(), squares: i128 = 0
  for group in companies.keys().sorted() {
    sales = outside.filter(sale => sale.0 == group).sum(sale => sale.1)
    if sales == 0 { continue }
    place = shares.count(share => share.sales >= sales)
    shares.insert(place, Share { group, sales, percent: rounded(100 * sales, whole) })
    squares += i128(100 * sales) * (100 * sales)
  }

  largest_four = shares.map(share => share.sales).sorted().last_items(4).sum()
  Figures {
    outside_sales: whole,
    internal_sales,
    hhi: if whole == 0 { none } else { rounded(squares, i128(whole) * whole) },
    cr4: if whole == 0 { none } else { rounded(100 * largest_four, whole) },
    shares,
  }
}

// As at school: divide to three places, and let the third decide.
fn rounded(numerator: i128, denominator: i128) -> Figure {
  thousandths = Int(1_000 * numerator / denominator)
  Figure.units(thousandths / 10 + if thousandths % 10 >= 5 { 1 } else { 0 })
}
