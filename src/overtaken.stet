// Finds what has overtaken a filing since `staged_on`, the version that was the latest when it was
// staged.
import json { Json }
import ./company { Company, CompanyId }
import ./earlier_releases
import ./filing { Filing }
import ./register { Register }
import ./sales { MarketId, SalesReturn }
import ./state { State }

// `filed_in` is the latest version that listed it or transferred its votes, and `registered` is how
// that version left it.
pub data OvertakenCompany { company: CompanyId, filed_in: Int, registered: Company }
pub OvertakenCompany is Json

pub data OvertakenReturn {
  market: MarketId,
  seller: CompanyId,
  filed_in: Int,
  registered: SalesReturn,
}

pub OvertakenReturn is Json

// Whether version `v` overtakes the filing in this company, if it came after the staging. Any
// change overtakes a company that the filing lists. Transfers add up, so they're only overtaken by
// what may already include them, which is a listing or an equal transfer.
spec fn overtakes(register: Register, v: Int, filing: Filing, id: CompanyId) -> Bool {
  (filing.companies.any(company => company.id == id) and register.company_row(id, v) is not none)
    or (filing.all_transfers().any(transfer => transfer.company == id) and register.lists(id, v))
    or repeats(register, v, filing, id)
}

spec fn repeats(register: Register, v: Int, filing: Filing, id: CompanyId) -> Bool {
  filing.all_transfers().any(transfer => transfer.company == id and register.made(transfer, v))
}

// Whether any version since the staging overtakes it. An equal transfer that an earlier release
// made counts too, though the register has no record of it.
spec fn is_overtaken(
  state: State,
  filing: Filing,
  id: CompanyId,
  staged_on: Int,
  version: Int,
) -> Bool {
  has_older_repeat = earlier_releases.has_repeat(state, filing, id, staged_on, version)
  any v: Int {
    staged_on < v <= version
      and (overtakes(state.register, v, filing, id)
        or (has_older_repeat and state.register.company_row(id, v) is not none))
  }
}

// What the claims below assume of a filing that has transfers. Its search relies on the register's
// tables of listings and transfers, which are only right in a valid register. It also takes version
// 0 to mean "never listed", so that can't be after the staging. Other filings need neither.
spec fn can_trace(register: Register, filing: Filing, staged_on: Int) -> Bool {
  filing.transfers is none or (register.is_valid() and staged_on >= 0)
}

// Whether anything in the filing has been overtaken by now.
pub fn has_overtaken(state: State, filing: Filing, staged_on: Int) -> Bool {
  spec latest = state.register.version
  claim if can_trace(state.register, filing, staged_on) {
    result
      == ((any id: CompanyId { is_overtaken(state, filing, id, staged_on, latest) })
        or any filed in filing.sales_returns {
          any v: Int {
            staged_on < v <= latest
              and state.register.return_row(filed.market, filed.seller, v) is not none
          }
        })
  }

  version = state.register.version
  not overtaken_companies(state, filing, staged_on, version).is_empty()
    or not overtaken_returns(state, filing, staged_on, version).is_empty()
}

pub fn overtaken_companies(
  state: State,
  filing: Filing,
  staged_on: Int,
  version: Int,
) -> List<OvertakenCompany> {
  // Each was registered as it's shown, after the staging, and no later version has changed it.
  claim every shown in result { is_latest_change(state.register, shown, staged_on, version) }

  // They're just those that are overtaken.
  claim if can_trace(state.register, filing, staged_on) {
    every id: CompanyId {
      result.any(shown => shown.company == id)
        == is_overtaken(state, filing, id, staged_on, version)
    }
  }

  exposed = filing.companies.map(company => company.id)
    + relisted(state.register, filing, staged_on, version)
    + repeated(state.register, filing, staged_on, version)
    + earlier_releases.repeated(state, filing, staged_on, version)
  changed_since(state.register, exposed, staged_on, version)
}

// The companies that the filing only transfers, and that a version since its staging has listed.
fn relisted(register: Register, filing: Filing, staged_on: Int, version: Int) -> List<CompanyId> {
  claim if can_trace(register, filing, staged_on) {
    every id: CompanyId {
      result.has(id)
        == (filing.only_transferred().has(id)
          and any v: Int { staged_on < v <= version and register.lists(id, v) })
    }
  }

  filing.only_transferred().filter(id => register.listed_in(id, version) > staged_on)
}

// The companies in which a version since the filing's staging made one of its transfers.
fn repeated(register: Register, filing: Filing, staged_on: Int, version: Int) -> List<CompanyId> {
  claim every id: CompanyId {
    result.has(id) == any v: Int {
      staged_on < v <= version and repeats(register, v, filing, id)
    }
  }

  filing.all_transfers()
    .filter(it => register.has_made(it, staged_on, version))
    .map(it => it.company)
}

spec fn is_latest_change(
  register: Register,
  shown: OvertakenCompany,
  staged_on: Int,
  version: Int,
) -> Bool {
  staged_on < shown.filed_in <= version
    and register.company_row(shown.company, shown.filed_in) == shown.registered
    and every v: Int {
      if shown.filed_in < v <= version { register.company_row(shown.company, v) is none }
    }
}

// Those of the companies that a version since the staging has changed, once each and in order.
fn changed_since(
  register: Register,
  companies: [CompanyId],
  staged_on: Int,
  version: Int,
) -> List<OvertakenCompany> {
  claim every shown in result { is_latest_change(register, shown, staged_on, version) }
  claim every id: CompanyId {
    result.any(shown => shown.company == id)
      == (companies.has(id) and any v: Int {
        staged_on < v <= version and register.company_row(id, v) is not none
      })
  }

  ids = Set.of(companies).keys()
  prove every id: CompanyId { ids.has(id) == companies.has(id) }

  var changed = List<OvertakenCompany>()
  for at, id in ids {
    invariant every shown in changed { ids.has(shown.company) }
    invariant every done in ids[..at] {
      every v: Int {
        if staged_on < v <= version and register.company_row(done, v) is not none {
          changed.any(shown => shown.company == done)
        }
      }
    }

    if register.find_company(id, version) is some((filed_in, registered)) and filed_in > staged_on {
      changed.push(OvertakenCompany { company: id, filed_in, registered })
    }
  }

  changed.sort_by(shown => shown.company[..])
  changed
}

// A return is overtaken by any other for the same seller and market.
pub fn overtaken_returns(
  state: State,
  filing: Filing,
  staged_on: Int,
  version: Int,
) -> List<OvertakenReturn> {
  claim every shown in result {
    filing.sales_returns.any(filed => filed.market == shown.market and filed.seller == shown.seller)
      and staged_on < shown.filed_in <= version
      and state.register.return_row(shown.market, shown.seller, shown.filed_in) == shown.registered
  }

  claim every filed in filing.sales_returns {
    every v: Int {
      if staged_on < v <= version
          and state.register.return_row(filed.market, filed.seller, v) is not none {
        result.any(shown => {
          shown.market == filed.market and shown.seller == filed.seller and shown.filed_in >= v
        })
      }
    }
  }

  var overtaken = List<OvertakenReturn>()
  for SalesReturn { market, seller, .. } in filing.sales_returns {
    if state.register.find_return(market, seller, version) is some((filed_in, registered))
        and filed_in > staged_on {
      overtaken.push(OvertakenReturn { market, seller, filed_in, registered })
    }
  }

  overtaken.sort_by(shown => (shown.market[..], shown.seller[..]))
  overtaken
}
