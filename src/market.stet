// Measures a market: each group's share of it, and how concentrated it is.
import json { Json }
import ./company { CompanyId }
import ./groups { Groups }
import ./sales { SalesReturn }

// A percentage, or points of the Herfindahl-Hirschman index (HHI).
pub type Figure = Decimal(2)

pub data Share is Json { group: CompanyId, sales: Int, percent: Figure }

// A market with no outside sales has no shares, and so no `hhi` or `cr4`.
pub data Figures {
  outside_sales: Int,
  internal_sales: Int,
  hhi: Figure?,         // The sum of the squared percentages, which is 10,000 for a monopoly.
  cr4: Figure?,         // The percentage that the four largest groups have between them.
  shares: List<Share>,  // The largest comes first, and ties are in the order of their ids.
}

pub Figures is Json { writes_null = true }

// Each figure is worked out from exact sales, and is rounded just once.
pub fn measure(sales_returns: [SalesReturn], groups: Groups) -> Figures {
  // No sale is lost or counted twice.
  claim result.shares.sum(share => share.sales) == result.outside_sales
  claim result.outside_sales + result.internal_sales == sales_returns.sum(filed => filed.total)

  // Each group is credited with exactly what it sold outside itself, all in one share.
  claim every share in result.shares {
    share.sales == sold_outside(sales_returns, groups, share.group)
  }

  claim every group: CompanyId {
    credited(result.shares, group) == sold_outside(sales_returns, groups, group)
  }

  // A group has one share if it has outside sales, and the largest comes first.
  claim every share in result.shares { share.sales > 0 }
  claim is_ranked(result.shares)

  claim every share in result.shares {
    is_rounded(share.percent, 100 * share.sales, result.outside_sales)
  }

  claim (result.hhi is none) == (result.outside_sales == 0)
    and (result.cr4 is none) == (result.outside_sales == 0)
  claim if result.hhi is some(hhi) {
    is_rounded(
      hhi,
      10_000 * result.shares.sum(share => share.sales * share.sales),
      result.outside_sales * result.outside_sales,
    )
  }

  claim if result.cr4 is some(cr4) {
    is_rounded(
      cr4,
      100 * result.shares[..min(4, result.shares.size)].sum(share => share.sales),
      result.outside_sales,
    )
  }

  // No figure is more than a monopoly's.
  claim every share in result.shares { 0 <= share.percent <= 100 }
  claim 0 <= (result.cr4 else 0) <= 100 and 0 <= (result.hhi else 0) <= 10_000

  Tally { by_group, internal_sales } = tally(sales_returns, groups)
  outside_sales = by_group.values().sum()
  shares = ranked_shares(by_group, outside_sales)
  if shares.is_empty() {
    return Figures { outside_sales, internal_sales, hhi: none, cr4: none, shares }
  }

  var squares: i128 = 0
  for share in shares { squares += i128(share.sales) * share.sales }

  proof squares_are_bounded(shares)
  hhi = scaled(squares, i128(outside_sales) * outside_sales, 10_000)
  cr4 = scaled(shares.first_items(4).sum(share => share.sales), outside_sales, 100)
  Figures { outside_sales, internal_sales, hhi, cr4, shares }
}

// `figure` is `numerator / denominator` to the nearest hundredth, with a half rounded up.
spec fn is_rounded(figure: Figure, numerator: Int, denominator: Int) -> Bool {
  (2 * figure.units - 1) * denominator <= 200 * numerator < (2 * figure.units + 1) * denominator
}

spec fn is_ranked(shares: [Share]) -> Bool {
  every at, later in shares {
    every earlier in shares[..at] {
      earlier.sales > later.sales or (earlier.sales == later.sales and earlier.group < later.group)
    }
  }
}

spec fn credited(shares: [Share], group: CompanyId) -> Int {
  shares.sum(share => if share.group == group { share.sales } else { 0 })
}

fn ranked_shares(by_group: Map<CompanyId, Int>, whole: Int) -> List<Share> {
  proved require whole == by_group.values().sum() and every _, sales in by_group { sales > 0 }

  claim is_ranked(result)
  claim every share in result { 0 <= share.percent <= 100 }
  claim every share in result { is_rounded(share.percent, 100 * share.sales, whole) }
  claim every group: CompanyId { credited(result, group) == (by_group.get(group) else 0) }
  claim every share in result { by_group.get(share.group) == share.sales }
  claim result.sum(share => share.sales) == by_group.values().sum()

  var shares = List<Share>()
  for group, sales in by_group {
    invariant every share in shares {
      not _rest.has(share.group) and is_rounded(share.percent, 100 * share.sales, whole)
    }

    invariant shares.all_distinct(share => share.group)
    invariant every other: CompanyId {
      credited(shares, other) == if _rest.has(other) { 0 } else { by_group.get(other) else 0 }
    }

    shares.push(Share { group, sales, percent: scaled(sales, whole, 100) })
  }

  shares.sort_by(share => (-share.sales, share.group[..]))
  prove shares.all_distinct(share => share.group)
  prove every i in 0..shares.size {
    every j in 0..i { shares[j].sales >= shares[i].sales }
  }

  prove every i in 0..shares.size {
    every j in 0..i {
      shares[j].sales > shares[i].sales or shares[j].group <= shares[i].group
    }
  }

  shares
}

// Returns `part / whole` of `full_scale`, to the nearest hundredth.
fn scaled(part: i128, whole: i128, full_scale: Figure) -> Figure {
  claim if 0 <= part <= whole and full_scale >= 0 { 0 <= result <= full_scale }
  claim if whole > 0 and part >= 0 and full_scale >= 0 {
    (2 * result.units - 1) * whole <= 2 * part * full_scale.units < (2 * result.units + 1) * whole
  }

  hundredths = part.mul_div(full_scale.units, whole, :half_up) else panic("a share of no sales")
  Figure.units(Int(hundredths))
}

// What the group's companies sold to anyone who isn't in it.
spec fn sold_outside(sales_returns: [SalesReturn], groups: Groups, group: CompanyId) -> Int {
  sales_returns.sum(filed => if groups.head_of(filed.seller) != group {
    0
  } else {
    filed.sales.sum(sale => match sale.buyer {
      some(buyer) if groups.head_of(buyer) == group => 0
      else => sale.amount
    })
  })
}

// A group with no outside sales has no entry.
data Tally { by_group: Map<CompanyId, Int>, internal_sales: Int }

fn tally(sales_returns: [SalesReturn], groups: Groups) -> Tally {
  claim every _, sales in result.by_group { sales > 0 }
  claim result.by_group.values().sum() + result.internal_sales
    == sales_returns.sum(filed => filed.total)
  claim every group: CompanyId {
    (result.by_group.get(group) else 0) == sold_outside(sales_returns, groups, group)
  }

  var by_group = Map<CompanyId, Int>(), internal_sales = 0
  for at, filed in sales_returns {
    invariant by_group.values().sum() + internal_sales
      == sales_returns[..at].sum(done => done.total)
    invariant every group: CompanyId {
      (by_group.get(group) else 0) == sold_outside(sales_returns[..at], groups, group)
    }

    head = groups.head_of(filed.seller)
    within = filed.sales.sum(sale => {
      if sale.buyer is some(buyer) and groups.head_of(buyer) == head { sale.amount } else { 0 }
    })

    internal_sales += within
    if within != filed.total { by_group.get_or_insert(head, 0) += filed.total - within }
  }

  Tally { by_group, internal_sales }
}

proof fn squares_are_bounded(shares: [Share]) {
  require every share in shares { share.sales > 0 }

  claim 0
    <= shares.sum(share => share.sales * share.sales)
    <= shares.sum(share => share.sales) * shares.sum(share => share.sales)
}
