// What a filing would change, for a senior analyst to review.
import json { Json }
import ./company { CompanyId }
import ./control { Finding, Ownership }
import ./filing { Filing }
import ./groups { Groups }
import ./market { Figure, Figures }
import ./register { Register, Snapshot }
import ./sales { MarketId }

pub data Preview {
  version: Int,
  regrouped: List<Regrouping>,
  control_before: List<Control>,  // The evidence for each group that a company leaves,
  control_after: List<Control>,   // and for each that one joins.
  markets: List<MarketChange>,
}

pub Preview is Json

// A company that's new to the register was in no group before.
pub data Regrouping { company: CompanyId, name: Text, before: CompanyId?, after: CompanyId }
pub Regrouping is Json { writes_null = true }

pub data Control is Json { head: CompanyId, controls: List<Finding> }

pub data MarketChange { market: MarketId, hhi_change: Figure?, before: Figures?, after: Figures }
pub MarketChange is Json { writes_null = true }

pub fn Preview.new(filing: Filing, register: Register, version: Int) -> Preview {
  var snapshot = register.at(version)
  before = Analysis(snapshot)
  snapshot.apply(filing)
  after = Analysis(snapshot)

  regrouped = regroupings(before, after)
  Preview {
    version,
    control_before: before.control_by(regrouped.filter_map(moved => moved.before)),
    control_after: after.control_by(regrouped.map(moved => moved.after)),
    regrouped,
    markets: market_changes(before, after),
  }
}

data Analysis { ownership: Ownership, groups: Groups, markets: Map<MarketId, Figures> }

fn Analysis.new(snapshot: Snapshot) -> Analysis {
  ownership = Ownership(snapshot.companies)
  groups = Groups(ownership)
  Analysis { markets: snapshot.markets(groups), ownership, groups }
}

fn Analysis.control_by(self, heads: [CompanyId]) -> List<Control> {
  Set.of(heads).keys().sorted().filter_map(head => {
    controls = @ownership.controlled_by(head)
    if controls.is_empty() { none } else { Control { head, controls } }
  })
}

// A filing removes no company or market, so `after` has all of them.
fn regroupings(before: Analysis, after: Analysis) -> List<Regrouping> {
  var regrouped = List<Regrouping>()
  for id, company in after.ownership.companies {
    was = if before.ownership.companies.has(id) { some(before.groups.head_of(id)) } else { none }
    now = after.groups.head_of(id)
    if was != now {
      regrouped.push(Regrouping { company: id, name: company.name, before: was, after: now })
    }
  }

  regrouped.sort_by(moved => moved.company[..])
  regrouped
}

fn market_changes(before: Analysis, after: Analysis) -> List<MarketChange> {
  var changes = List<MarketChange>()
  for market, now in after.markets {
    was: read Figures? = before.markets.get(market)
    if was == now { continue }
    changes.push(MarketChange {
      market,
      hhi_change: rise(was?.hhi, now.hhi),
      before: was,
      after: now,
    })
  }

  changes.sort_by(change => change.market[..])
  changes
}

fn rise(before: Figure?, after: Figure?) -> Figure? { (try after) - (try before) }
