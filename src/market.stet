// Measures a market: each group's share of it, and how concentrated it is.
import json { Json }
import ./company { CompanyId }
import ./groups { Groups }
import ./sales { SalesReturn }

// A percentage, or points of the Herfindahl-Hirschman index (HHI).
pub type Figure = Decimal(2)

pub data Share is Json { group: CompanyId, sales: Int, percent: Figure }

// A market with no outside sales has no shares, and so no `hhi` or `cr4`.
pub data Figures {
  outside_sales: Int,
  internal_sales: Int,
  hhi: Figure?,         // The sum of the squared percentages, which is 10,000 for a monopoly.
  cr4: Figure?,         // The percentage that the four largest groups have between them.
  shares: List<Share>,  // The largest comes first, and ties are in the order of their ids.
}

pub Figures is Json { writes_null = true }

// Each figure is worked out from exact sales, and is rounded just once.
pub fn measure(sales_returns: [SalesReturn], groups: Groups) -> Figures {
  // No sale is lost or counted twice.
  claim result.shares.sum(share => share.sales) == result.outside_sales
  claim result.outside_sales + result.internal_sales == sales_returns.sum(filed => filed.total)

  // Each group is credited with exactly what it sold outside itself, all in one share.
  claim every share in result.shares {
    share.sales == sold_outside(sales_returns, groups, share.group)
  }

  claim every group: CompanyId {
    credited(result.shares, group) == sold_outside(sales_returns, groups, group)
  }

  Tally { by_group, internal_sales } = tally(sales_returns, groups)
  outside_sales = by_group.values().sum()
  shares = ranked_shares(by_group, outside_sales)
  if shares.is_empty() {
    return Figures { outside_sales, internal_sales, hhi: none, cr4: none, shares }
  }

  var squares: i128 = 0
  for share in shares { squares += i128(share.sales) * share.sales }

  hhi = scaled(squares, i128(outside_sales) * outside_sales, 10_000)
  cr4 = scaled(shares.first_items(4).sum(share => share.sales), outside_sales, 100)
  Figures { outside_sales, internal_sales, hhi, cr4, shares }
}

spec fn credited(shares: [Share], group: CompanyId) -> Int {
  shares.sum(share => if share.group == group { share.sales } else { 0 })
}

fn ranked_shares(by_group: Map<CompanyId, Int>, whole: Int) -> List<Share> {
  claim every group: CompanyId { credited(result, group) == (by_group.get(group) else 0) }
  claim every share in result { by_group.get(share.group) == share.sales }
  claim result.sum(share => share.sales) == by_group.values().sum()

  var shares = List<Share>()
  for group, sales in by_group {
    invariant every other: CompanyId {
      credited(shares, other) == if _rest.has(other) { 0 } else { by_group.get(other) else 0 }
    }

    shares.push(Share { group, sales, percent: scaled(sales, whole, 100) })
  }

  shares.sort_by(share => (-share.sales, share.group[..]))
  shares
}

// Returns `part / whole` of `full_scale`, to the nearest hundredth.
fn scaled(part: i128, whole: i128, full_scale: Figure) -> Figure {
  hundredths = part.mul_div(full_scale.units, whole, :half_up) else panic("a share of no sales")
  Figure.units(Int(hundredths))
}

// What the group's companies sold to anyone who isn't in it.
spec fn sold_outside(sales_returns: [SalesReturn], groups: Groups, group: CompanyId) -> Int {
  sales_returns.sum(filed => if groups.head_of(filed.seller) != group {
    0
  } else {
    filed.sales.sum(sale => match sale.buyer {
      some(buyer) if groups.head_of(buyer) == group => 0
      else => sale.amount
    })
  })
}

// A group with no outside sales has no entry.
data Tally { by_group: Map<CompanyId, Int>, internal_sales: Int }

fn tally(sales_returns: [SalesReturn], groups: Groups) -> Tally {
  claim result.by_group.values().sum() + result.internal_sales
    == sales_returns.sum(filed => filed.total)
  claim every group: CompanyId {
    (result.by_group.get(group) else 0) == sold_outside(sales_returns, groups, group)
  }

  var by_group = Map<CompanyId, Int>(), internal_sales = 0
  for at, filed in sales_returns {
    invariant by_group.values().sum() + internal_sales
      == sales_returns[..at].sum(done => done.total)
    invariant every group: CompanyId {
      (by_group.get(group) else 0) == sold_outside(sales_returns[..at], groups, group)
    }

    head = groups.head_of(filed.seller)
    within = filed.sales.sum(sale => {
      if sale.buyer is some(buyer) and groups.head_of(buyer) == head { sale.amount } else { 0 }
    })

    internal_sales += within
    if within != filed.total { by_group.get_or_insert(head, 0) += filed.total - within }
  }

  Tally { by_group, internal_sales }
}
