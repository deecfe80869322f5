// What a filing would change, for a senior analyst to review.
part proofs/preview

import format
import json { Json }
import ./company { CompanyId }
import ./company_changes { CompanyChange, are_company_changes, company_changes }
import ./control { Companies, Finding, Ownership }
import ./docket { Docket }
import ./groups { Groups }
import ./holding_changes { HoldingChange, are_holding_changes, holding_changes }
import ./market { Figure, Figures }
import ./overtaken {
  OvertakenCompany, OvertakenReturn, has_overtaken, overtaken_companies, overtaken_returns,
}
import ./register { Register }
import ./sales { MarketId }
import ./snapshot { Snapshot }
import ./state { State }

// How the register would differ from `version`, after one filing or several.
pub data Comparison {
  version: Int,
  regrouped: List<Regrouping>,
  control_before: List<Control>,  // The evidence for each group that a company leaves,
  control_after: List<Control>,   // and for each that one joins.
  markets: List<MarketChange>,
  holdings_changed: List<HoldingChange>,
  companies_changed: List<CompanyChange>,
}

pub Comparison is Json

// It has every change to a company's name, its total or a holder's votes, and no other.
spec fn Comparison.shows_changes(self, before: Companies, after: Companies) -> Bool {
  are_company_changes(@companies_changed, before, after)
    and are_holding_changes(@holdings_changed, before, after)
}

pub data Preview {
  comparison: format.Flat<Comparison>,
  overtaken_companies: List<OvertakenCompany>,
  overtaken_returns: List<OvertakenReturn>,
  corrections: Int? = none,  // How many the filing has had, if any. A decision has to send it back.
}

pub Preview is Json

// A company that's new to the register was in no group before.
pub data Regrouping { company: CompanyId, name: Text, before: CompanyId?, after: CompanyId }
pub Regrouping is Json { writes_null = true }

pub data Control is Json { head: CompanyId, controls: List<Finding> }

pub data MarketChange { market: MarketId, hhi_change: Figure?, before: Figures?, after: Figures }
pub MarketChange is Json { writes_null = true }

// Previews the filing that has this id and docket.
pub fn Preview.new(state: State, id: Str, docket: Docket, version: Int) -> Preview {
  spec since = state.staged_on(id, docket)
  claim succeeds
    == (state.filings.row(id) is some(sent)
      and state.register.companies_after(sent, version) succeeds)
  claim if succeeds { (result.corrections else 0) == docket.corrected.size }

  // A commit changes nothing in a company that its reviewer wasn't shown.
  claim if succeeds and state.filings.row(id) is some(sent) {
    result.comparison.value.shows_changes(
      state.register.at(version).companies,
      state.register.companies_after(sent, version),
    )
  }

  // A commit asks for the choice to overwrite exactly when the latest preview lists something.
  claim if succeeds and state.filings.row(id) is some(sent) and version == state.register.version {
    has_overtaken(state, sent, since)
      == (result.overtaken_companies.size + result.overtaken_returns.size > 0)
  }

  claim if succeeds and state.filings.row(id) is some(sent) {
    result.overtaken_companies == overtaken_companies(state, sent, since, version)
      and result.overtaken_returns == overtaken_returns(state, sent, since, version)
  }

  (filing, staged_on) = (state.filing(id), state.staged_on(id, docket))
  companies = state.register.companies_after(filing, version)
  var snapshot = state.register.at(version)
  before = Analysis(snapshot)
  snapshot.apply(companies, filing.sales_returns)
  comparison = compare(before, Analysis(snapshot), version)
  proof changes_are_filed(comparison, before.ownership.companies, companies, snapshot.companies)
  Preview {
    comparison: format.Flat(comparison),
    overtaken_companies: overtaken_companies(state, filing, staged_on, version),
    overtaken_returns: overtaken_returns(state, filing, staged_on, version),
    corrections: if docket.corrected.is_empty() { none } else { docket.corrected.size },
  }
}

// Compares the latest versions of two registers.
pub fn Comparison.new(before: Register, after: Register) -> Comparison {
  claim result.shows_changes(before.at(before.version).companies, after.at(after.version).companies)

  compare(Analysis(before.at(before.version)), Analysis(after.at(after.version)), before.version)
}

fn compare(before: Analysis, after: Analysis, version: Int) -> Comparison {
  claim are_regroupings(result.regrouped, before, after)
  claim are_market_changes(result.markets, before, after)
  claim result.shows_changes(before.ownership.companies, after.ownership.companies)

  // No reviewer is told that a company left or joined a group without the evidence for that group.
  claim every moved in result.regrouped {
    after.explains(result.control_after, moved.after)
      and if moved.before is some(head) { before.explains(result.control_before, head) }
  }

  regrouped = regroupings(before, after)
  Comparison {
    version,
    control_before: before.control_by(regrouped.filter_map(moved => moved.before)),
    control_after: after.control_by(regrouped.map(moved => moved.after)),
    regrouped,
    markets: market_changes(before, after),
    holdings_changed: holding_changes(before.ownership.companies, after.ownership.companies),
    companies_changed: company_changes(before.ownership.companies, after.ownership.companies),
  }
}

data Analysis { ownership: Ownership, groups: Groups, markets: Map<MarketId, Figures> }

fn Analysis.new(snapshot: Snapshot) -> Analysis {
  ownership = Ownership(snapshot.companies)
  groups = Groups(ownership)
  Analysis { markets: snapshot.markets(groups), ownership, groups }
}

spec fn Analysis.explains(self, shown: [Control], head: CompanyId) -> Bool {
  every id: CompanyId {
    if control.controls(@ownership.companies, head, id) {
      shown.any(
        group => group.head == head
          and group.controls.any(finding => finding.company == id)
          and control.is_established(@ownership.companies, head, group.controls)
      )
    }
  }
}

fn Analysis.control_by(self, heads: [CompanyId]) -> List<Control> {
  claim every head in heads { @explains(result, head) }

  Set.of(heads).keys().sorted().filter_map(head => {
    controls = @ownership.controlled_by(head)
    if controls.is_empty() { none } else { Control { head, controls } }
  })
}

spec fn Analysis.group_of(self, id: CompanyId) -> CompanyId? {
  if @ownership.companies.has(id) { some(@groups.head_of(id)) } else { none }
}

// These are just the companies that are new or have another head, each with its own two groups.
spec fn are_regroupings(shown: [Regrouping], before: Analysis, after: Analysis) -> Bool {
  (every moved in shown {
    moved.before == before.group_of(moved.company)
      and after.group_of(moved.company) == moved.after
      and moved.before != moved.after
  })
    and every id, _ in after.ownership.companies {
      before.group_of(id) == after.group_of(id) or shown.any(moved => moved.company == id)
    }
}

// A filing removes no company or market, so `after` has all of them.
fn regroupings(before: Analysis, after: Analysis) -> List<Regrouping> {
  claim are_regroupings(result, before, after)

  var regrouped = List<Regrouping>()
  for id, company in after.ownership.companies {
    was = if before.ownership.companies.has(id) { some(before.groups.head_of(id)) } else { none }
    now = after.groups.head_of(id)
    if was != now {
      regrouped.push(Regrouping { company: id, name: company.name, before: was, after: now })
    }
  }

  regrouped.sort_by(moved => moved.company[..])
  regrouped
}

// These are just the markets whose figures differ, each with its own figures.
spec fn are_market_changes(shown: [MarketChange], before: Analysis, after: Analysis) -> Bool {
  (every change in shown {
    change.before == before.markets.get(change.market)
      and after.markets.get(change.market) == change.after
      and change.before != change.after
      and change.has_true_rise()
  })
    and every market, now in after.markets {
      before.markets.get(market) == now or shown.any(change => change.market == market)
    }
}

spec fn MarketChange.has_true_rise(self) -> Bool {
  match (@before?.hhi, @after.hhi) {
    (some(was), some(now)) => @hhi_change is some(change) and was.units + change.units == now.units
    else => @hhi_change is none
  }
}

fn market_changes(before: Analysis, after: Analysis) -> List<MarketChange> {
  claim are_market_changes(result, before, after)

  var changes = List<MarketChange>()
  for market, now in after.markets {
    was: read Figures? = before.markets.get(market)
    if was == now { continue }
    changes.push(MarketChange {
      market,
      hhi_change: rise(was?.hhi, now.hhi),
      before: was,
      after: now,
    })
  }

  changes.sort_by(change => change.market[..])
  changes
}

fn rise(before: Figure?, after: Figure?) -> Figure? { (try after) - (try before) }
