// The register: the companies and sales that have been committed. Each commit makes a new version,
// and the earlier ones can still be read.
part overtaken, proofs/register

import json { Json }
import server/store
import ./company { Company, CompanyId }
import ./control { Companies }
import ./filing { Filing }
import ./groups { Groups }
import ./market { Figures, measure }
import ./sales { MarketId, SalesReturn }
import ./transfer { Shortfall, Transfer, are_covered, are_made, make_transfers }

// What the register says at one version.
pub data Snapshot {
  companies: Companies = Companies(),
  sales_returns: Map<(MarketId, CompanyId), SalesReturn> = Map(),
}

// The last part of each key is the version that added the row. Version 0 is the empty register.
pub type Register {
  pub readonly version: Int = 0,
  pub readonly entries: Int = 0,  // Companies, holdings, returns and sales in the latest version.
  companies: store.Table<(Text, Int), Company> = store.Table(),
  sales_returns: store.Table<(Text, Text, Int), SalesReturn> = store.Table(),

  // For each row of `companies` that came only from transfers, the last version that listed it.
  last_listed: store.Table<(Text, Int), Int> = store.Table(),

  // The transfers that each version made, so that finding a repeat doesn't pass over the history.
  // Earlier releases recorded none, so it only covers the last `recorded_versions` versions.
  transfers: store.Table<(Text, Int), ()> = store.Table(),
  recorded_versions: Int = 0,
}

pub Register is store.Tables

pub fn Register.new() -> Register { Register {} }

// The last version that an earlier release made, or 0 if there's none.
pub fn Register.last_unrecorded(self) -> Int { @version - @recorded_versions }

pub spec fn Register.has_rows_of(self, id: Str) -> Bool {
  any key: (Text, Int) { key.0 == id and @companies.row(key) is not none }
}

pub fn Register.has_company(self, id: Str) -> Bool {
  claim result == @has_rows_of(id)

  @companies.count_under(id) > 0
}

// The companies that a filing lists or transfers votes of, as its commit on `version` leaves them.
pub fn Register.companies_after(self, filing: Filing, version: Int) -> Companies {
  spec before = @companies_before_transfers(filing, version)
  claim succeeds == are_covered(filing.all_transfers(), before)
  claim if succeeds { are_made(filing.all_transfers(), before, result) }
  claim if fails Shortfall(short) { short.is_first_in(filing.all_transfers(), before) }
  claim if succeeds and @is_valid() {
    every id, company in result { company.id == id }
  }

  var companies = @companies_before_transfers(filing, version)
  make_transfers(edit companies, filing.all_transfers())
  companies
}

fn Register.companies_before_transfers(self, filing: Filing, version: Int) -> Companies {
  claim if @is_valid() {
    every id: CompanyId {
      result.get(id)
        == if filing.only_transferred().has(id) {
          @company_at(id, version)
        } else {
          filed_company(filing.companies, id)
        }
    }
  }

  claim if @is_valid() {
    every id, company in result { company.id == id }
  }

  var companies = Companies()
  for at, company in filing.companies {
    invariant every id: CompanyId {
      companies.get(id) == filed_company(filing.companies[..at], id)
    }

    companies[company.id] = company
  }

  transferred = filing.only_transferred()
  for at, id in transferred {
    invariant if @is_valid() {
      every other: CompanyId {
        companies.get(other)
          == if transferred[..at].has(other) {
            @company_at(other, version)
          } else {
            filed_company(filing.companies, other)
          }
      }
    }

    (_, registered) = @find_company(id, version) else panic("staging checked the company")
    companies[id] = registered
  }

  companies
}

pub fn Register.commit(edit self, filing: Filing) {
  claim if succeeds { @follows(old self, filing) and @is_edit_of(old self) }
  claim if fails { identical(self, old self) }
  claim if (old self).is_valid() { @is_valid() }
  claim succeeds == ((old self).companies_after(filing, old @version) succeeds)

  companies = @companies_after(filing, @version)
  listings = @last_listings(filing)
  @version += 1
  @recorded_versions += 1
  for id, company in companies {
    invariant @is_edit_of(old self) and every key: (Text, Int) {
      @companies.row(key) == (old @companies).row(key)
        or (key.1 == @version and any other, _ in companies { other == key.0 })
    }

    invariant every done, filed in companies {
      _rest.has(done) or @companies.row((done, @version)) == filed
    }

    replaced = @companies.all().under(id).reversed().limit(1).values()
    @entries += 1 + company.holdings.size - replaced.sum(it => 1 + it.holdings.size)
    @companies.insert((id, @version), company)
  }

  for id, listed_in in listings {
    invariant @is_edit_of(old self) and every key: (Text, Int) {
      @last_listed.row(key) == (old @last_listed).row(key)
        or (key.1 == @version and any other, _ in listings { other == key.0 })
    }

    invariant every done, listed in listings {
      _rest.has(done) or @last_listed.row((done, @version)) == listed
    }

    @last_listed.insert((id, @version), listed_in)
  }

  for at, filed in filing.sales_returns {
    invariant @adds_returns(old self, filing.sales_returns[..at]) and @is_edit_of(old self)

    replaced = @sales_returns.all().under((filed.market, filed.seller)).reversed().limit(1).values()
    @entries += 1 + filed.sales.size - replaced.sum(it => 1 + it.sales.size)
    @sales_returns.insert((filed.market, filed.seller, @version), filed)
  }

  transfers = filing.all_transfers()
  for at, transfer in transfers {
    invariant @adds_transfers(old self, transfers[..at]) and @is_edit_of(old self)

    @transfers.put((transfer.key(), @version), ())
  }

  proof commit_keeps_validity(old self, self, filing)
}

// This is `earlier` with one more version, which has exactly the filing's rows.
spec fn Register.follows(self, earlier: Register, filing: Filing) -> Bool {
  @version == earlier.version + 1
    and @recorded_versions == earlier.recorded_versions + 1
    and earlier.companies_after(filing, earlier.version) returns companies
    and @adds_companies(earlier, companies)
    and @adds_returns(earlier, filing.sales_returns)
    and @adds_listings(earlier, earlier.last_listings(filing))
    and @adds_transfers(earlier, filing.all_transfers())
}

spec fn Register.adds_transfers(self, earlier: Register, added: [Transfer]) -> Bool {
  (every transfer in added { @made(transfer, @version) }) and every key: (Text, Int) {
    @transfers.row(key) == earlier.transfers.row(key)
      or (key.1 == @version and added.any(transfer => transfer.key() == key.0))
  }
}

spec fn Register.adds_listings(self, earlier: Register, added: Map<CompanyId, Int>) -> Bool {
  (every id, listed_in in added { @last_listed.row((id, @version)) == listed_in })
    and every key: (Text, Int) {
      @last_listed.row(key) == earlier.last_listed.row(key)
        or (key.1 == @version and any id, _ in added { id == key.0 })
    }
}

spec fn Register.adds_companies(self, earlier: Register, added: Companies) -> Bool {
  (every id, company in added { @companies.row((id, @version)) == company })
    and every key: (Text, Int) {
      @companies.row(key) == earlier.companies.row(key)
        or (key.1 == @version and any id, _ in added { id == key.0 })
    }
}

spec fn Register.adds_returns(self, earlier: Register, added: [SalesReturn]) -> Bool {
  (every filed in added {
    @sales_returns.row((filed.market, filed.seller, @version)) == filed
  })
    and every key: (Text, Text, Int) {
      @sales_returns.row(key) == earlier.sales_returns.row(key)
        or (key.2 == @version
          and added.any(filed => filed.market == key.0 and filed.seller == key.1))
    }
}

// The store can only compare a table with a copy from earlier in the same change.
spec fn Register.is_edit_of(self, earlier: Register) -> Bool {
  @companies.has_same_origin(earlier.companies)
    and @sales_returns.has_same_origin(earlier.sales_returns)
    and @last_listed.has_same_origin(earlier.last_listed)
    and @transfers.has_same_origin(earlier.transfers)
}

// Each row is under its own ids, and in a version that has been made. `last_listed` is right, and a
// version that made a transfer has a row of its company.
pub spec fn Register.is_valid(self) -> Bool {
  @version >= 0
    and (every key: (Text, Int) {
      if @companies.row(key) is some(company) { company.id == key.0 and 1 <= key.1 <= @version }
    })
    and (every key: (Text, Text, Int) {
      if @sales_returns.row(key) is some(filed) {
        filed.market == key.0 and filed.seller == key.1 and 1 <= key.2 <= @version
      }
    })
    and (every transfer: Transfer, v: Int {
      if @made(transfer, v) { @companies.row((transfer.company, v)) is not none }
    })
    and every key: (Text, Int) {
      if @last_listed.row(key) is some(listed_in) {
        key.1 <= @version and @is_last_listing(key.0, listed_in, key.1)
      }
    }
}

// A company reads as it was last filed, in that version or before it.
spec fn Register.company_at(self, id: Text, version: Int) -> Company? {
  decreases version

  claim result is none or any v: Int { v <= version and @companies.row((id, v)) is not none }
  claim if @is_valid() and result is some(company) { company.id == id }

  if version <= 0 { return none }
  @companies.row((id, version)) else @company_at(id, version - 1)
}

spec fn Register.return_at(self, market: Text, seller: Text, version: Int) -> SalesReturn? {
  decreases version

  claim result is none or any v: Int {
    v <= version and @sales_returns.row((market, seller, v)) is not none
  }

  claim if @is_valid() and result is some(filed) {
    filed.market == market and filed.seller == seller
  }

  if version <= 0 { return none }
  @sales_returns.row((market, seller, version)) else @return_at(market, seller, version - 1)
}

pub fn Register.at(self, version: Int) -> Snapshot {
  claim if @is_valid() {
    every id: CompanyId { result.companies.get(id) == @company_at(id, version) }
  }

  claim if @is_valid() {
    every market: MarketId, seller: CompanyId {
      result.sales_returns.get((market, seller)) == @return_at(market, seller, version)
    }
  }

  Snapshot { companies: @companies_at(version), sales_returns: @returns_at(version) }
}

// This skips from one id to the next, since the quota doesn't limit how many versions each has.
fn Register.companies_at(self, version: Int) -> Companies {
  claim if @is_valid() {
    every id: CompanyId { result.get(id) == @company_at(id, version) }
  }

  var companies = Companies(), done = ""
  while @company_after(done) is some(next) {
    invariant if @is_valid() {
      every id: CompanyId {
        companies.get(id) == if id <= done { @company_at(id, version) } else { none }
      }
    }

    if @find_company(next, version) is some((_, company)) { companies[company.id] = company }
    done = next
  }

  companies
}

fn Register.company_after(self, done: Text) -> Text? {
  claim if result is some(next) { done < next }
  claim every id: Text, version: Int {
    if done < id and @company_at(id, version) is not none { result is some(next) and next <= id }
  }

  (id, _) = try @companies.all().after(done).first()?.key()
  id
}

// Returns the latest version up to `version` that listed the company or transferred its votes, and
// how that left it.
fn Register.find_company(self, id: Text, version: Int) -> (Int, Company)? {
  claim if @is_valid() { result?.1 == @company_at(id, version) }
  claim if result is some((filed_in, company)) {
    filed_in <= version and @companies.row((id, filed_in)) == company
  }

  claim every v: Int {
    if v <= version and @companies.row((id, v)) is not none {
      result is some((filed_in, _)) and v <= filed_in
    }
  }

  bound: store.Prefix<(Text, Int)> = (id, version)
  prove every v: Int { bound.follows((id, v)) == (v < version) }

  row = try @companies.all().under(id).through(bound).reversed().first()
  filed_in = row.key().1
  prove row.key() == (id, filed_in)
  prove filed_in <= version
  prove every v: Int {
    if filed_in < v <= version { @companies.row((id, v)) is none }
  }

  proof company_stays(self, id, filed_in, version)
  (filed_in, row.value())
}

fn Register.returns_at(self, version: Int) -> Map<(MarketId, CompanyId), SalesReturn> {
  claim if @is_valid() {
    every market: MarketId, seller: CompanyId {
      result.get((market, seller)) == @return_at(market, seller, version)
    }
  }

  var sales_returns = Map<(MarketId, CompanyId), SalesReturn>(), done: (Text, Text) = ("", "")
  while @return_after(done) is some(next) {
    invariant if @is_valid() {
      every market: MarketId, seller: CompanyId {
        sales_returns.get((market, seller)) == @return_at(market, seller, version)
          or (not sales_returns.has((market, seller)) and done < (Text(market), Text(seller)))
      }
    }

    if @find_return(next.0, next.1, version) is some((_, filed)) {
      sales_returns[(filed.market, filed.seller)] = filed
    }

    done = next
  }

  sales_returns
}

fn Register.return_after(self, done: (Text, Text)) -> (Text, Text)? {
  claim every key: (Text, Text, Int) {
    if done < (key.0, key.1) and @sales_returns.row(key) is not none {
      result is some(next) and next <= (key.0, key.1)
    }
  }

  // The prover doesn't know where the store puts a bound among keys with two texts and a number.
  bound: store.Prefix<(Text, Text, Int)> = done
  if @sales_returns.all().through(bound).reversed().first()?.key() is some(passed)
      and (passed.0, passed.1) > done {
    panic("the store's keys are out of order")
  }

  (market, seller, _) = try @sales_returns.all().after(bound).first()?.key()
  (market, seller)
}

fn Register.find_return(self, market: Text, seller: Text, version: Int) -> (Int, SalesReturn)? {
  claim if @is_valid() { result?.1 == @return_at(market, seller, version) }
  claim if result is some((filed_in, filed)) {
    filed_in <= version and @sales_returns.row((market, seller, filed_in)) == filed
  }

  claim every v: Int {
    if v <= version and @sales_returns.row((market, seller, v)) is not none {
      result is some((filed_in, _)) and v <= filed_in
    }
  }

  prove every v: Int {
    bound_at(market, seller, version).follows((market, seller, v)) == (v < version)
  } by {
    versions_are_in_order(market, seller, v, version)
  }

  versions = @sales_returns.all().under((market, seller))
  row = try versions.through(bound_at(market, seller, version)).reversed().first()
  filed_in = row.key().2
  prove row.key() == (market, seller, filed_in)
  prove filed_in <= version
  prove every v: Int {
    if filed_in < v <= version { @sales_returns.row((market, seller, v)) is none }
  }

  proof return_stays(self, market, seller, filed_in, version)
  (filed_in, row.value())
}

fn bound_at(market: Text, seller: Text, version: Int) -> store.Prefix<(Text, Text, Int)> {
  (market, seller, version)
}

// A commit leaves each earlier version as it was, and the new one differs from the last in the
// same way as `Snapshot.apply` does for a preview.
pub proof fn commit_reads_as_filed(before: Register, after: Register, filing: Filing) {
  require before.is_valid(), after.follows(before, filing)
  require before.companies_after(filing, before.version) returns _

  claim every id: CompanyId {
    after.company_at(id, after.version)
      == (before.companies_after(filing, before.version).get(id)
        else before.company_at(id, before.version))
  }

  claim every market: MarketId, seller: CompanyId {
    after.return_at(market, seller, after.version)
      == (filed_return(filing.sales_returns, market, seller)
        else before.return_at(market, seller, before.version))
  }

  claim every version in 0..=before.version { after.reads_like(before, version) }
}

spec fn Register.reads_like(self, other: Register, version: Int) -> Bool {
  (every id: CompanyId { @company_at(id, version) == other.company_at(id, version) })
    and every market: MarketId, seller: CompanyId {
      @return_at(market, seller, version) == other.return_at(market, seller, version)
    }
}

spec fn filed_company(companies: [Company], id: CompanyId) -> Company? {
  companies.last_where(company => company.id == id)
}

spec fn filed_return(
  sales_returns: [SalesReturn],
  market: MarketId,
  seller: CompanyId,
) -> SalesReturn? {
  sales_returns.last_where(filed => filed.market == market and filed.seller == seller)
}

pub fn Snapshot.markets(self, groups: Groups) -> Map<MarketId, Figures> {
  // No caller can measure these sales with another version's groups.
  proved require groups.follow_control(@companies)

  // Each market that has a return is measured from all of its returns, and no others.
  claim every filed in @sales_returns.values() { result.has(filed.market) }
  claim every market, figures in result {
    figures == measure(@sales_returns.values().filter(filed => filed.market == market), groups)
  }

  by_market = @sales_returns.values().group_by(filed => filed.market)
  Map.of_pairs(by_market.map((id, sales_returns) => (id, measure(sales_returns, groups))))
}

// Makes the snapshot read as if these had been committed.
pub fn Snapshot.apply(edit self, companies: Companies, sales_returns: [SalesReturn]) {
  claim every id: CompanyId {
    @companies.get(id) == (companies.get(id) else (old @companies).get(id))
  }

  claim every market: MarketId, seller: CompanyId {
    @sales_returns.get((market, seller))
      == (filed_return(sales_returns, market, seller)
        else (old @sales_returns).get((market, seller)))
  }

  for id, company in companies { @companies[id] = company }
  for filed in sales_returns { @sales_returns[(filed.market, filed.seller)] = filed }
}

// Whether every version that `earlier` had still reads the same.
pub fn Register.keeps_history_of(self, earlier: Register) -> Bool {
  @version >= earlier.version
    and @recorded_versions - earlier.recorded_versions == @version - earlier.version
    and @companies.all_changes(
      earlier.companies,
      (key, _, _) => earlier.version < key.1 <= @version,
    )
    and @sales_returns.all_changes(
      earlier.sales_returns,
      (key, _, _) => earlier.version < key.2 <= @version,
    )
    and @last_listed.all_changes(
      earlier.last_listed,
      (key, _, _) => earlier.version < key.1 <= @version,
    )
    and @transfers.all_changes(
      earlier.transfers,
      (key, _, _) => earlier.version < key.1 <= @version,
    )
}

// Whether this is `earlier` with one more version, which has exactly the filing's rows.
pub fn Register.adds_just(self, earlier: Register, filing: Filing) -> Bool {
  claim if @is_edit_of(earlier) { result == @follows(earlier, filing) }

  companies = earlier.companies_after(filing, earlier.version) catch _ { return false }
  ids = Set.of(companies.keys().map(id => Text(id)))
  listings = earlier.last_listings(filing)
  unlisted = Set.of(listings.keys().map(id => Text(id)))
  reported = Set.of(filing.sales_returns.map(filed => (Text(filed.market), Text(filed.seller))))
  made = Set.of(filing.all_transfers().map(transfer => transfer.key()))
  @version == earlier.version + 1
    and @recorded_versions == earlier.recorded_versions + 1
    and companies.all((id, company) => @companies.get((id, @version)) == company)
    and filing.sales_returns.all(
      filed => @sales_returns.get((filed.market, filed.seller, @version)) == filed
    )
    and @companies.all_changes(
      earlier.companies,
      (key, _, _) => key.1 == @version and ids.has(key.0),
    )
    and @sales_returns.all_changes(
      earlier.sales_returns,
      (key, _, _) => key.2 == @version and reported.has((key.0, key.1)),
    )
    and listings.all((id, listed_in) => @last_listed.get((id, @version)) == listed_in)
    and @last_listed.all_changes(
      earlier.last_listed,
      (key, _, _) => key.1 == @version and unlisted.has(key.0),
    )
    and filing.all_transfers().all(transfer => @transfers.has((transfer.key(), @version)))
    and @transfers.all_changes(
      earlier.transfers,
      (key, _, _) => key.1 == @version and made.has(key.0),
    )
}
