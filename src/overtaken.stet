// A filing's company or return is overtaken if another filing, committed after this one was staged,
// also listed it, whatever it said, or transferred the company's votes. Transfers add up, so
// they're only overtaken by a listing or by an equal transfer. `staged_on` is the version that was
// the latest at the staging. The register doesn't know which transfers earlier releases made, so
// `older_repeats` has the companies in which the filing repeats one (see
// src/earlier_releases.stet).
part of register

// `filed_in` is the latest version that listed it or transferred its votes, and `registered` is how
// that version left it.
pub data OvertakenCompany { company: CompanyId, filed_in: Int, registered: Company }
pub OvertakenCompany is Json

pub data OvertakenReturn {
  market: MarketId,
  seller: CompanyId,
  filed_in: Int,
  registered: SalesReturn,
}

pub OvertakenReturn is Json

// Whether that version's filing had the company in its `companies`.
spec fn Register.lists(self, id: Text, version: Int) -> Bool {
  @companies.row((id, version)) is not none and @last_listed.row((id, version)) is none
}

spec fn Register.is_last_listing(self, id: Text, listed_in: Int, version: Int) -> Bool {
  0 <= listed_in <= version and (listed_in == 0 or @lists(id, listed_in)) and every v: Int {
    if listed_in < v <= version { not @lists(id, v) }
  }
}

// The latest version up to `version` that listed the company, or 0 if none did.
fn Register.listed_in(self, id: Text, version: Int) -> Int {
  claim if @is_valid() and version >= 0 { @is_last_listing(id, result, version) }
  claim if @is_valid() and version < 0 { result == 0 }

  (filed_in, _) = @find_company(id, version) else return 0
  @last_listed.get((id, filed_in)) else filed_in
}

// What committing the filing now adds to `last_listed`.
fn Register.last_listings(self, filing: Filing) -> Map<CompanyId, Int> {
  claim every id: CompanyId { result.has(id) == filing.only_transferred().has(id) }
  claim if @is_valid() {
    every id, listed_in in result { @is_last_listing(id, listed_in, @version) }
  }

  Map.of(filing.only_transferred(), id => (id, @listed_in(id, @version)))
}

// The companies that the filing only transfers, and that a version since its staging has listed.
fn Register.relisted(self, filing: Filing, staged_on: Int, version: Int) -> List<CompanyId> {
  claim if filing.transfers is none or (@is_valid() and staged_on >= 0) {
    every id: CompanyId {
      result.has(id)
        == (filing.only_transferred().has(id)
          and any v: Int { staged_on < v <= version and @lists(id, v) })
    }
  }

  filing.only_transferred().filter(id => @listed_in(id, version) > staged_on)
}

spec fn Register.made(self, transfer: Transfer, version: Int) -> Bool {
  @transfers.row((transfer.key(), version)) is not none
}

fn Register.has_made(self, transfer: Transfer, staged_on: Int, version: Int) -> Bool {
  claim result == any v: Int { staged_on < v <= version and @made(transfer, v) }

  key = transfer.key()
  bound: store.Prefix<(Text, Int)> = (key, version)
  prove every v: Int { bound.follows((key, v)) == (v < version) }

  latest = @transfers.all().under(key).through(bound).reversed().first() else return false
  made_in = latest.key().1
  prove latest.key() == (key, made_in)
  prove made_in <= version
  prove @made(transfer, made_in)
  made_in > staged_on
}

// The companies in which a version since the filing's staging made one of its transfers.
fn Register.repeated(self, filing: Filing, staged_on: Int, version: Int) -> List<CompanyId> {
  claim every id: CompanyId {
    result.has(id) == any v: Int { staged_on < v <= version and @repeats(v, filing, id) }
  }

  filing.all_transfers().filter(it => @has_made(it, staged_on, version)).map(it => it.company)
}

spec fn Register.repeats(self, v: Int, filing: Filing, id: CompanyId) -> Bool {
  filing.all_transfers().any(transfer => transfer.company == id and @made(transfer, v))
}

// Whether version `v` overtakes the filing in this company, if it came after the staging.
spec fn Register.overtakes(
  self,
  v: Int,
  filing: Filing,
  id: CompanyId,
  older_repeats: [CompanyId],
) -> Bool {
  (filing.companies.any(company => company.id == id) and @companies.row((id, v)) is not none)
    or (filing.all_transfers().any(transfer => transfer.company == id) and @lists(id, v))
    or @repeats(v, filing, id)
    or (older_repeats.has(id) and @companies.row((id, v)) is not none)
}

// Whether anything in the filing has been overtaken by now.
pub fn Register.has_overtaken(
  self,
  filing: Filing,
  staged_on: Int,
  older_repeats: [CompanyId],
) -> Bool {
  claim if filing.transfers is none or (@is_valid() and staged_on >= 0) {
    result == any v: Int {
      staged_on < v <= @version
        and ((any id: CompanyId { @overtakes(v, filing, id, older_repeats) })
          or any filed in filing.sales_returns {
            @sales_returns.row((filed.market, filed.seller, v)) is not none
          })
    }
  }

  not @overtaken_companies(filing, staged_on, @version, older_repeats).is_empty()
    or not @overtaken_returns(filing, staged_on, @version).is_empty()
}

pub fn Register.overtaken_companies(
  self,
  filing: Filing,
  staged_on: Int,
  version: Int,
  older_repeats: [CompanyId],
) -> List<OvertakenCompany> {
  // Each was registered as it's shown, after the staging, and no later version has changed it.
  claim every shown in result {
    staged_on < shown.filed_in <= version
      and @companies.row((shown.company, shown.filed_in)) == shown.registered
      and every v: Int {
        if shown.filed_in < v <= version { @companies.row((shown.company, v)) is none }
      }
  }

  // They're just those that are overtaken.
  claim if filing.transfers is none or (@is_valid() and staged_on >= 0) {
    every id: CompanyId {
      result.any(shown => shown.company == id) == any v: Int {
        staged_on < v <= version and @overtakes(v, filing, id, older_repeats)
      }
    }
  }

  exposed = filing.companies.map(company => company.id)
    + @relisted(filing, staged_on, version)
    + @repeated(filing, staged_on, version)
    + older_repeats
  ids = Set.of(exposed).keys()
  prove every id: CompanyId { ids.has(id) == exposed.has(id) }
  prove if filing.transfers is none or (@is_valid() and staged_on >= 0) {
    every id: CompanyId, v: Int {
      if staged_on < v <= version and @overtakes(v, filing, id, older_repeats) {
        exposed.has(id) and @companies.row((id, v)) is not none
      }
    }
  }

  var overtaken = List<OvertakenCompany>()
  for at, id in ids {
    invariant every shown in overtaken { ids.has(shown.company) }
    invariant every done in ids[..at] {
      every v: Int {
        if staged_on < v <= version and @companies.row((done, v)) is not none {
          overtaken.any(shown => shown.company == done)
        }
      }
    }

    if @find_company(id, version) is some((filed_in, registered)) and filed_in > staged_on {
      overtaken.push(OvertakenCompany { company: id, filed_in, registered })
    }
  }

  overtaken.sort_by(shown => shown.company[..])
  overtaken
}

pub fn Register.overtaken_returns(
  self,
  filing: Filing,
  staged_on: Int,
  version: Int,
) -> List<OvertakenReturn> {
  claim every shown in result {
    filing.sales_returns.any(filed => filed.market == shown.market and filed.seller == shown.seller)
      and staged_on < shown.filed_in <= version
      and @sales_returns.row((shown.market, shown.seller, shown.filed_in)) == shown.registered
  }

  claim every filed in filing.sales_returns {
    every v: Int {
      if staged_on < v <= version
          and @sales_returns.row((filed.market, filed.seller, v)) is not none {
        result.any(shown => {
          shown.market == filed.market and shown.seller == filed.seller and shown.filed_in >= v
        })
      }
    }
  }

  var overtaken = List<OvertakenReturn>()
  for SalesReturn { market, seller, .. } in filing.sales_returns {
    if @find_return(market, seller, version) is some((filed_in, registered))
        and filed_in > staged_on {
      overtaken.push(OvertakenReturn { market, seller, filed_in, registered })
    }
  }

  overtaken.sort_by(shown => (shown.market[..], shown.seller[..]))
  overtaken
}
