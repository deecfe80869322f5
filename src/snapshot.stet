// The register's contents at one version, as plain values.
import ./company { CompanyId }
import ./control { Companies }
import ./groups { Groups }
import ./market { Figures, measure }
import ./sales { MarketId, SalesReturn }

pub data Snapshot {
  companies: Companies = Companies(),
  sales_returns: Map<(MarketId, CompanyId), SalesReturn> = Map(),
}

pub fn Snapshot.markets(self, groups: Groups) -> Map<MarketId, Figures> {
  // No caller can measure these sales with another version's groups.
  proved require groups.follow_control(@companies)

  // Each market that has a return is measured from all of its returns, and no others.
  claim every filed in @sales_returns.values() { result.has(filed.market) }
  claim every market, figures in result {
    figures == measure(@sales_returns.values().filter(filed => filed.market == market), groups)
  }

  by_market = @sales_returns.values().group_by(filed => filed.market)
  Map.of_pairs(by_market.map((id, sales_returns) => (id, measure(sales_returns, groups))))
}

// Makes the snapshot read as if these had been committed.
pub fn Snapshot.apply(edit self, companies: Companies, sales_returns: [SalesReturn]) {
  claim every id: CompanyId {
    @companies.get(id) == (companies.get(id) else (old @companies).get(id))
  }

  claim every market: MarketId, seller: CompanyId {
    @sales_returns.get((market, seller))
      == (filed_return(sales_returns, market, seller)
        else (old @sales_returns).get((market, seller)))
  }

  for id, company in companies { @companies[id] = company }
  for filed in sales_returns { @sales_returns[(filed.market, filed.seller)] = filed }
}

pub spec fn filed_return(
  sales_returns: [SalesReturn],
  market: MarketId,
  seller: CompanyId,
) -> SalesReturn? {
  sales_returns.last_where(filed => filed.market == market and filed.seller == seller)
}
