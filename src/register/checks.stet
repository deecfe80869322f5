// The checks that the store's rules make on each change to the register.
part of register

// Whether every version that `earlier` had still reads the same.
pub fn Register.keeps_history_of(self, earlier: Register) -> Bool {
  @version >= earlier.version
    and @versions_since_upgrade - earlier.versions_since_upgrade == @version - earlier.version
    and @companies.all_changes(
      earlier.companies,
      (key, _, _) => earlier.version < key.1 <= @version,
    )
    and @sales_returns.all_changes(
      earlier.sales_returns,
      (key, _, _) => earlier.version < key.2 <= @version,
    )
    and @last_listed.all_changes(
      earlier.last_listed,
      (key, _, _) => earlier.version < key.1 <= @version,
    )
    and @transfers.all_changes(
      earlier.transfers,
      (key, _, _) => earlier.version < key.1 <= @version,
    )
}

// Whether this is `earlier` with one more version, which has exactly the filing's rows.
pub fn Register.adds_just(self, earlier: Register, filing: Filing) -> Bool {
  claim if @is_edit_of(earlier) { result == @follows(earlier, filing) }

  companies = earlier.companies_after(filing, earlier.version) catch _ { return false }
  ids = Set.of(companies.keys().map(id => Text(id)))
  listings = earlier.last_listings(filing)
  unlisted = Set.of(listings.keys().map(id => Text(id)))
  reported = Set.of(filing.sales_returns.map(filed => (Text(filed.market), Text(filed.seller))))
  made = Set.of(filing.all_transfers().map(transfer => transfer.key()))
  @version == earlier.version + 1
    and @versions_since_upgrade == earlier.versions_since_upgrade + 1
    and companies.all((id, company) => @companies.get((id, @version)) == company)
    and filing.sales_returns.all(
      filed => @sales_returns.get((filed.market, filed.seller, @version)) == filed
    )
    and @companies.all_changes(
      earlier.companies,
      (key, _, _) => key.1 == @version and ids.has(key.0),
    )
    and @sales_returns.all_changes(
      earlier.sales_returns,
      (key, _, _) => key.2 == @version and reported.has((key.0, key.1)),
    )
    and listings.all((id, listed_in) => @last_listed.get((id, @version)) == listed_in)
    and @last_listed.all_changes(
      earlier.last_listed,
      (key, _, _) => key.1 == @version and unlisted.has(key.0),
    )
    and filing.all_transfers().all(transfer => @transfers.has((transfer.key(), @version)))
    and @transfers.all_changes(
      earlier.transfers,
      (key, _, _) => key.1 == @version and made.has(key.0),
    )
}
