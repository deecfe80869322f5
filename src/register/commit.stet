// Stores a filing as the register's next version.
part of register

// The companies that a filing lists or transfers votes of, as its commit on `version` leaves them.
pub fn Register.companies_after(self, filing: Filing, version: Int) -> Companies {
  spec before = @companies_before_transfers(filing, version)
  claim succeeds == are_covered(filing.all_transfers(), before)
  claim if succeeds { are_made(filing.all_transfers(), before, result) }
  claim if fails Shortfall(short) { short.is_first_in(filing.all_transfers(), before) }
  claim if succeeds and @is_valid() {
    every id, company in result { company.id == id }
  }

  var companies = @companies_before_transfers(filing, version)
  make_transfers(edit companies, filing.all_transfers())
  companies
}

fn Register.companies_before_transfers(self, filing: Filing, version: Int) -> Companies {
  claim if @is_valid() {
    every id: CompanyId {
      result.get(id)
        == if filing.only_transferred().has(id) {
          @company_at(id, version)
        } else {
          filed_company(filing.companies, id)
        }
    }
  }

  claim if @is_valid() {
    every id, company in result { company.id == id }
  }

  var companies = Companies()
  for at, company in filing.companies {
    invariant every id: CompanyId {
      companies.get(id) == filed_company(filing.companies[..at], id)
    }

    companies[company.id] = company
  }

  transferred = filing.only_transferred()
  for at, id in transferred {
    invariant if @is_valid() {
      every other: CompanyId {
        companies.get(other)
          == if transferred[..at].has(other) {
            @company_at(other, version)
          } else {
            filed_company(filing.companies, other)
          }
      }
    }

    (_, registered) = @find_company(id, version) else panic("staging checked the company")
    companies[id] = registered
  }

  companies
}

spec fn filed_company(companies: [Company], id: CompanyId) -> Company? {
  companies.last_where(company => company.id == id)
}

// What committing the filing now adds to `last_listed`.
fn Register.last_listings(self, filing: Filing) -> Map<CompanyId, Int> {
  claim every id: CompanyId { result.has(id) == filing.only_transferred().has(id) }
  claim if @is_valid() {
    every id, listed_in in result { @is_last_listing(id, listed_in, @version) }
  }

  Map.of(filing.only_transferred(), id => (id, @listed_in(id, @version)))
}

pub fn Register.commit(edit self, filing: Filing) {
  claim if succeeds { @follows(old self, filing) and @is_edit_of(old self) }
  claim if fails { identical(self, old self) }
  claim if (old self).is_valid() { @is_valid() }
  claim succeeds == ((old self).companies_after(filing, old @version) succeeds)

  companies = @companies_after(filing, @version)
  listings = @last_listings(filing)
  @entries += @entries_gained(companies, filing.sales_returns)
  @version += 1
  @versions_since_upgrade += 1
  @store_companies(companies)
  @store_listings(listings)
  @store_returns(filing.sales_returns)
  @store_transfers(filing.all_transfers())
  proof commit_keeps_validity(old self, self, filing)
}

// The entries in these rows, less those in the rows that they would replace.
fn Register.entries_gained(self, companies: Companies, sales_returns: [SalesReturn]) -> Int {
  var gained = 0
  for id, company in companies {
    replaced = @companies.all().under(id).reversed().limit(1).values()
    gained += 1 + company.holdings.size - replaced.sum(it => 1 + it.holdings.size)
  }

  for filed in sales_returns {
    replaced = @sales_returns.all().under((filed.market, filed.seller)).reversed().limit(1).values()
    gained += 1 + filed.sales.size - replaced.sum(it => 1 + it.sales.size)
  }

  gained
}

fn Register.store_companies(edit self, companies: Companies) {
  claim @adds_companies(old self, companies) and @is_edit_of(old self)

  for id, company in companies {
    invariant @is_edit_of(old self) and every key: (Text, Int) {
      @companies.row(key) == (old @companies).row(key)
        or (key.1 == @version and any other, _ in companies { other == key.0 })
    }

    @companies.insert((id, @version), company)
  }
}

fn Register.store_listings(edit self, listings: Map<CompanyId, Int>) {
  claim @adds_listings(old self, listings) and @is_edit_of(old self)

  for id, listed_in in listings {
    invariant @is_edit_of(old self) and every key: (Text, Int) {
      @last_listed.row(key) == (old @last_listed).row(key)
        or (key.1 == @version and any other, _ in listings { other == key.0 })
    }

    @last_listed.insert((id, @version), listed_in)
  }
}

fn Register.store_returns(edit self, sales_returns: [SalesReturn]) {
  claim @adds_returns(old self, sales_returns) and @is_edit_of(old self)

  for filed in sales_returns {
    @sales_returns.insert((filed.market, filed.seller, @version), filed)
  }
}

fn Register.store_transfers(edit self, transfers: [Transfer]) {
  claim @adds_transfers(old self, transfers) and @is_edit_of(old self)

  for transfer in transfers { @transfers.put((transfer.key(), @version), ()) }
}

// This is `earlier` with one more version, which has exactly the filing's rows.
spec fn Register.follows(self, earlier: Register, filing: Filing) -> Bool {
  @version == earlier.version + 1
    and @versions_since_upgrade == earlier.versions_since_upgrade + 1
    and earlier.companies_after(filing, earlier.version) returns companies
    and @adds_companies(earlier, companies)
    and @adds_returns(earlier, filing.sales_returns)
    and @adds_listings(earlier, earlier.last_listings(filing))
    and @adds_transfers(earlier, filing.all_transfers())
}

spec fn Register.adds_companies(self, earlier: Register, added: Companies) -> Bool {
  (every id, company in added { @companies.row((id, @version)) == company })
    and every key: (Text, Int) {
      @companies.row(key) == earlier.companies.row(key)
        or (key.1 == @version and any id, _ in added { id == key.0 })
    }
}

spec fn Register.adds_listings(self, earlier: Register, added: Map<CompanyId, Int>) -> Bool {
  (every id, listed_in in added { @last_listed.row((id, @version)) == listed_in })
    and every key: (Text, Int) {
      @last_listed.row(key) == earlier.last_listed.row(key)
        or (key.1 == @version and any id, _ in added { id == key.0 })
    }
}

spec fn Register.adds_returns(self, earlier: Register, added: [SalesReturn]) -> Bool {
  (every filed in added {
    @sales_returns.row((filed.market, filed.seller, @version)) == filed
  })
    and every key: (Text, Text, Int) {
      @sales_returns.row(key) == earlier.sales_returns.row(key)
        or (key.2 == @version
          and added.any(filed => filed.market == key.0 and filed.seller == key.1))
    }
}

spec fn Register.adds_transfers(self, earlier: Register, added: [Transfer]) -> Bool {
  (every transfer in added { @made(transfer, @version) }) and every key: (Text, Int) {
    @transfers.row(key) == earlier.transfers.row(key)
      or (key.1 == @version and added.any(transfer => transfer.key() == key.0))
  }
}

// The store can only compare a table with a copy from earlier in the same change.
spec fn Register.is_edit_of(self, earlier: Register) -> Bool {
  @companies.has_same_origin(earlier.companies)
    and @sales_returns.has_same_origin(earlier.sales_returns)
    and @last_listed.has_same_origin(earlier.last_listed)
    and @transfers.has_same_origin(earlier.transfers)
}

// A commit leaves each earlier version as it was, and the new one differs from the last in the
// same way as `Snapshot.apply` does for a preview.
pub proof fn commit_reads_as_filed(before: Register, after: Register, filing: Filing) {
  require before.is_valid(), after.follows(before, filing)
  require before.companies_after(filing, before.version) returns _

  claim every id: CompanyId {
    after.company_at(id, after.version)
      == (before.companies_after(filing, before.version).get(id)
        else before.company_at(id, before.version))
  }

  claim every market: MarketId, seller: CompanyId {
    after.return_at(market, seller, after.version)
      == (filed_return(filing.sales_returns, market, seller)
        else before.return_at(market, seller, before.version))
  }

  claim every version in 0..=before.version { after.reads_like(before, version) }
}

spec fn Register.reads_like(self, other: Register, version: Int) -> Bool {
  (every id: CompanyId { @company_at(id, version) == other.company_at(id, version) })
    and every market: MarketId, seller: CompanyId {
      @return_at(market, seller, version) == other.return_at(market, seller, version)
    }
}
