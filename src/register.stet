// The register: the companies and sales that have been committed. Each commit makes a new version,
// and the earlier ones can still be read.
part register/reading, register/history, register/commit, register/checks, proofs/register

import server/store
import ./company { Company, CompanyId }
import ./control { Companies }
import ./filing { Filing }
import ./sales { MarketId, SalesReturn }
import ./snapshot { Snapshot, filed_return }
import ./transfer { Shortfall, Transfer, are_covered, are_made, make_transfers }

// The last part of each key is the version that added the row. Version 0 is the empty register.
pub type Register {
  pub readonly version: Int = 0,
  pub readonly entries: Int = 0,  // Companies, holdings, returns and sales in the latest version.
  companies: store.Table<(Text, Int), Company> = store.Table(),
  sales_returns: store.Table<(Text, Text, Int), SalesReturn> = store.Table(),

  // For each row of `companies` that came only from transfers, the last version that listed it.
  last_listed: store.Table<(Text, Int), Int> = store.Table(),

  // The transfers that each version made, so that finding a repeat doesn't pass over the history.
  transfers: store.Table<(Text, Int), ()> = store.Table(),

  // How many versions have been made since the upgrade to a release that fills in `transfers`. It's
  // a count, and not a version, so that its default is right for an earlier release's register.
  versions_since_upgrade: Int = 0,
}

pub Register is store.Tables { versions_since_upgrade as "recorded_versions" }

pub fn Register.new() -> Register { Register {} }

// The last version that `transfers` doesn't cover, or 0 if it covers them all.
pub fn Register.last_version_before_upgrade(self) -> Int { @version - @versions_since_upgrade }

// Each row is under its own ids, and in a version that has been made. `last_listed` is right, and a
// version that made a transfer has a row of its company.
pub spec fn Register.is_valid(self) -> Bool {
  @version >= 0
    and (every key: (Text, Int) {
      if @companies.row(key) is some(company) { company.id == key.0 and 1 <= key.1 <= @version }
    })
    and (every key: (Text, Text, Int) {
      if @sales_returns.row(key) is some(filed) {
        filed.market == key.0 and filed.seller == key.1 and 1 <= key.2 <= @version
      }
    })
    and (every transfer: Transfer, v: Int {
      if @made(transfer, v) { @companies.row((transfer.company, v)) is not none }
    })
    and every key: (Text, Int) {
      if @last_listed.row(key) is some(listed_in) {
        key.1 <= @version and @is_last_listing(key.0, listed_in, key.1)
      }
    }
}
