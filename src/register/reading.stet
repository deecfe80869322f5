// Reads the register as it was at any version.
part of register

pub spec fn Register.has_rows_of(self, id: Str) -> Bool {
  any key: (Text, Int) { key.0 == id and @companies.row(key) is not none }
}

pub fn Register.has_company(self, id: Str) -> Bool {
  claim result == @has_rows_of(id)

  @companies.count_under(id) > 0
}

// A company reads as it was last filed, in that version or before it.
spec fn Register.company_at(self, id: Text, version: Int) -> Company? {
  decreases version

  claim result is none or any v: Int { v <= version and @companies.row((id, v)) is not none }
  claim if @is_valid() and result is some(company) { company.id == id }

  if version <= 0 { return none }
  @companies.row((id, version)) else @company_at(id, version - 1)
}

spec fn Register.return_at(self, market: Text, seller: Text, version: Int) -> SalesReturn? {
  decreases version

  claim result is none or any v: Int {
    v <= version and @sales_returns.row((market, seller, v)) is not none
  }

  claim if @is_valid() and result is some(filed) {
    filed.market == market and filed.seller == seller
  }

  if version <= 0 { return none }
  @sales_returns.row((market, seller, version)) else @return_at(market, seller, version - 1)
}

pub fn Register.at(self, version: Int) -> Snapshot {
  claim if @is_valid() {
    every id: CompanyId { result.companies.get(id) == @company_at(id, version) }
  }

  claim if @is_valid() {
    every market: MarketId, seller: CompanyId {
      result.sales_returns.get((market, seller)) == @return_at(market, seller, version)
    }
  }

  Snapshot { companies: @companies_at(version), sales_returns: @returns_at(version) }
}

// This skips from one id to the next, since the quota doesn't limit how many versions each has.
fn Register.companies_at(self, version: Int) -> Companies {
  claim if @is_valid() {
    every id: CompanyId { result.get(id) == @company_at(id, version) }
  }

  var companies = Companies(), done = ""
  while @company_after(done) is some(next) {
    invariant if @is_valid() {
      every id: CompanyId {
        companies.get(id) == if id <= done { @company_at(id, version) } else { none }
      }
    }

    if @find_company(next, version) is some((_, company)) { companies[company.id] = company }
    done = next
  }

  companies
}

fn Register.company_after(self, done: Text) -> Text? {
  claim if result is some(next) { done < next }
  claim every id: Text, version: Int {
    if done < id and @company_at(id, version) is not none { result is some(next) and next <= id }
  }

  (id, _) = try @companies.all().after(done).first()?.key()
  id
}

// Returns the latest version up to `version` that listed the company or transferred its votes, and
// how that left it.
pub fn Register.find_company(self, id: Text, version: Int) -> (Int, Company)? {
  claim if @is_valid() { result?.1 == @company_at(id, version) }
  claim if result is some((filed_in, company)) {
    filed_in <= version and @companies.row((id, filed_in)) == company
  }

  claim every v: Int {
    if v <= version and @companies.row((id, v)) is not none {
      result is some((filed_in, _)) and v <= filed_in
    }
  }

  bound: store.Prefix<(Text, Int)> = (id, version)
  prove every v: Int { bound.follows((id, v)) == (v < version) }

  row = try @companies.all().under(id).through(bound).reversed().first()
  filed_in = row.key().1
  prove row.key() == (id, filed_in)
  prove filed_in <= version
  prove every v: Int {
    if filed_in < v <= version { @companies.row((id, v)) is none }
  }

  proof company_stays(self, id, filed_in, version)
  (filed_in, row.value())
}

fn Register.returns_at(self, version: Int) -> Map<(MarketId, CompanyId), SalesReturn> {
  claim if @is_valid() {
    every market: MarketId, seller: CompanyId {
      result.get((market, seller)) == @return_at(market, seller, version)
    }
  }

  var sales_returns = Map<(MarketId, CompanyId), SalesReturn>(), done: (Text, Text) = ("", "")
  while @return_after(done) is some(next) {
    invariant if @is_valid() {
      every market: MarketId, seller: CompanyId {
        sales_returns.get((market, seller)) == @return_at(market, seller, version)
          or (not sales_returns.has((market, seller)) and done < (Text(market), Text(seller)))
      }
    }

    if @find_return(next.0, next.1, version) is some((_, filed)) {
      sales_returns[(filed.market, filed.seller)] = filed
    }

    done = next
  }

  sales_returns
}

fn Register.return_after(self, done: (Text, Text)) -> (Text, Text)? {
  claim every key: (Text, Text, Int) {
    if done < (key.0, key.1) and @sales_returns.row(key) is not none {
      result is some(next) and next <= (key.0, key.1)
    }
  }

  // The prover doesn't know where the store puts a bound among keys with two texts and a number.
  bound: store.Prefix<(Text, Text, Int)> = done
  if @sales_returns.all().through(bound).reversed().first()?.key() is some(passed)
      and (passed.0, passed.1) > done {
    panic("the store's keys are out of order")
  }

  (market, seller, _) = try @sales_returns.all().after(bound).first()?.key()
  (market, seller)
}

pub fn Register.find_return(self, market: Text, seller: Text, version: Int) -> (Int, SalesReturn)? {
  claim if @is_valid() { result?.1 == @return_at(market, seller, version) }
  claim if result is some((filed_in, filed)) {
    filed_in <= version and @sales_returns.row((market, seller, filed_in)) == filed
  }

  claim every v: Int {
    if v <= version and @sales_returns.row((market, seller, v)) is not none {
      result is some((filed_in, _)) and v <= filed_in
    }
  }

  prove every v: Int {
    return_bound(market, seller, version).follows((market, seller, v)) == (v < version)
  } by {
    versions_are_in_order(market, seller, v, version)
  }

  versions = @sales_returns.all().under((market, seller))
  row = try versions.through(return_bound(market, seller, version)).reversed().first()
  filed_in = row.key().2
  prove row.key() == (market, seller, filed_in)
  prove filed_in <= version
  prove every v: Int {
    if filed_in < v <= version { @sales_returns.row((market, seller, v)) is none }
  }

  proof return_stays(self, market, seller, filed_in, version)
  (filed_in, row.value())
}

// A return's key, as a bound for a walk. A tuple only becomes a Prefix where one is expected, so
// the claim in `versions_are_in_order` needs a function to name the bound that `find_return` uses.
fn return_bound(market: Text, seller: Text, version: Int) -> store.Prefix<(Text, Text, Int)> {
  (market, seller, version)
}
