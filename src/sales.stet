// What a company reports having sold in one market.
import json { Json }
import ./company { CompanyId, is_id }

pub type MarketId = Text where is_id(it), "must be 1 to 64 of a-z, 0-9, - and _"
pub type Amount = Int where 0 <= it <= 10_000_000_000_000

// A sale with no buyer went to customers who aren't in the register.
pub data Sale is Json { buyer: CompanyId? = none, amount: Amount }

pub data SalesReturn { seller: CompanyId, market: MarketId, total: Amount, sales: List<Sale> }
  where sales.sum(sale => sale.amount) == total, "has sales that don't add up to its total"

pub SalesReturn is Json
