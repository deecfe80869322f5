// Makes up for what earlier releases didn't record. Data that they never wrote needs none of this.
import ./company { CompanyId }
import ./docket { Docket }
import ./filing { Filing }
import ./state { State }
import ./transfer { Transfer }

// They didn't record which version a filing was staged on. So a commit counts as later than the
// staging, unless every record puts it earlier.
pub fn infer_staged_on(state: State, id: Str, docket: Docket) -> Int {
  var version = docket.kept?.reviewed_version else state.register.version
  for row in state.dockets.all() {
    other = row.value()
    commit = other.committed else continue

    // Times aren't enough, since a clock can be set back. Ids are always in order of staging.
    is_earlier = commit.by.at < docket.staged.at and row.key() < id and other.overwrote is none
    if not is_earlier { version = min(version, commit.reviewed_version) }
  }

  version
}

// They didn't record their transfers in the register, so this reads the filings that they
// committed. It returns the companies in which they made one of this filing's transfers, after its
// staging and up to `version`.
pub fn repeated(state: State, filing: Filing, staged_on: Int, version: Int) -> List<CompanyId> {
  claim every company: CompanyId {
    result.has(company) == has_repeat(state, filing, company, staged_on, version)
  }

  last = min(version, state.register.last_version_before_upgrade())
  if last <= staged_on or filing.all_transfers().is_empty() { return [] }

  (wanted, ids) = (Set.of(filing.all_transfers()), committed_between(state, staged_on, last))
  var made = Set<Transfer>()
  for at, id in ids {
    invariant every transfer: Transfer {
      made.has(transfer)
        == (wanted.has(transfer) and any done in ids[..at] { has_transfer(state, done, transfer) })
    }

    made.extend(transfers_among(state, id, wanted))
  }

  filing.all_transfers().filter(it => made.has(it)).map(it => it.company)
}

pub spec fn has_repeat(
  state: State,
  filing: Filing,
  company: CompanyId,
  staged_on: Int,
  version: Int,
) -> Bool {
  last = min(version, state.register.last_version_before_upgrade())
  any transfer in filing.all_transfers() {
    transfer.company == company and any id: Text {
      is_committed_between(state, id, staged_on, last) and has_transfer(state, id, transfer)
    }
  }
}

// The ids of the filings that made the versions after `first`, up to `last`.
fn committed_between(state: State, first: Int, last: Int) -> List<Text> {
  claim every id: Text {
    result.has(id) == is_committed_between(state, id, first, last)
  }

  state.dockets.all_by(it => it.committed_on).from(first).before(last).keys()
}

spec fn is_committed_between(state: State, id: Text, first: Int, last: Int) -> Bool {
  state.dockets.row(id)?.committed is some(commit) and first <= commit.reviewed_version < last
}

// Those of `wanted` that the filing with this id has.
fn transfers_among(state: State, id: Text, wanted: Set<Transfer>) -> List<Transfer> {
  claim every transfer: Transfer {
    result.has(transfer) == (wanted.has(transfer) and has_transfer(state, id, transfer))
  }

  state.filings.read(id, filing => filing.all_transfers().filter(it => wanted.has(it)))
    else panic("each docket has a filing")
}

spec fn has_transfer(state: State, id: Text, transfer: Transfer) -> Bool {
  state.filings.row(id) is some(filing) and filing.all_transfers().has(transfer)
}

// They didn't record the names that they removed, so a signature is the only trace of one.
pub fn signed_names(state: State) -> Set<Text> {
  var names = Set<Text>()
  for row in state.dockets.all() {
    for by in row.value().signatures() { names.add(by.name) }
  }

  names
}
