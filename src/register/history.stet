// What each version's filing did: which rows it stored, which companies it listed, and which
// transfers it made.
part of register

// The company as that version left it, if its filing listed it or transferred its votes.
pub spec fn Register.company_row(self, id: Text, version: Int) -> Company? {
  @companies.row((id, version))
}

pub spec fn Register.return_row(self, market: Text, seller: Text, version: Int) -> SalesReturn? {
  @sales_returns.row((market, seller, version))
}

// Whether that version's filing had the company in its `companies`.
pub spec fn Register.lists(self, id: Text, version: Int) -> Bool {
  @companies.row((id, version)) is not none and @last_listed.row((id, version)) is none
}

spec fn Register.is_last_listing(self, id: Text, listed_in: Int, version: Int) -> Bool {
  0 <= listed_in <= version and (listed_in == 0 or @lists(id, listed_in)) and every v: Int {
    if listed_in < v <= version { not @lists(id, v) }
  }
}

// The latest version up to `version` that listed the company, or 0 if none did.
pub fn Register.listed_in(self, id: Text, version: Int) -> Int {
  claim if @is_valid() and version >= 0 { @is_last_listing(id, result, version) }
  claim if @is_valid() and version < 0 { result == 0 }

  (filed_in, _) = @find_company(id, version) else return 0
  @last_listed.get((id, filed_in)) else filed_in
}

pub spec fn Register.made(self, transfer: Transfer, version: Int) -> Bool {
  @transfers.row((transfer.key(), version)) is not none
}

// Whether a version after `staged_on`, and up to `version`, made an equal transfer.
pub fn Register.has_made(self, transfer: Transfer, staged_on: Int, version: Int) -> Bool {
  claim result == any v: Int { staged_on < v <= version and @made(transfer, v) }

  key = transfer.key()
  bound: store.Prefix<(Text, Int)> = (key, version)
  prove every v: Int { bound.follows((key, v)) == (v < version) }

  latest = @transfers.all().under(key).through(bound).reversed().first() else return false
  made_in = latest.key().1
  prove latest.key() == (key, made_in)
  prove made_in <= version
  prove @made(transfer, made_in)
  made_in > staged_on
}
