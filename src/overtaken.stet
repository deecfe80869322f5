// A filing's company or return is overtaken if another filing, committed after this one was staged,
// also listed it, whatever it said. `staged_on` is the version that was the latest at the staging.
part of register

// `filed_in` is the latest version that listed it, and `registered` is what that version says.
pub data OvertakenCompany { company: CompanyId, filed_in: Int, registered: Company }
pub OvertakenCompany is Json

pub data OvertakenReturn {
  market: MarketId,
  seller: CompanyId,
  filed_in: Int,
  registered: SalesReturn,
}

pub OvertakenReturn is Json

// Whether committing the filing now would replace anything that was committed since its staging.
pub fn Register.has_overtaken(self, filing: Filing, staged_on: Int) -> Bool {
  claim result == any v: Int {
    staged_on < v <= @version
      and ((any company in filing.companies { @companies.row((company.id, v)) is not none })
        or any filed in filing.sales_returns {
          @sales_returns.row((filed.market, filed.seller, v)) is not none
        })
  }

  not @overtaken_companies(filing, staged_on, @version).is_empty()
    or not @overtaken_returns(filing, staged_on, @version).is_empty()
}

pub fn Register.overtaken_companies(
  self,
  filing: Filing,
  staged_on: Int,
  version: Int,
) -> List<OvertakenCompany> {
  // Each is in the filing, and was registered as it's shown, after the staging.
  claim every shown in result {
    filing.companies.any(company => company.id == shown.company)
      and staged_on < shown.filed_in <= version
      and @companies.row((shown.company, shown.filed_in)) == shown.registered
  }

  // None is left out, or shown only as an earlier version had it.
  claim every company in filing.companies {
    every v: Int {
      if staged_on < v <= version and @companies.row((company.id, v)) is not none {
        result.any(shown => shown.company == company.id and shown.filed_in >= v)
      }
    }
  }

  var overtaken = List<OvertakenCompany>()
  for Company { id, .. } in filing.companies {
    if @find_company(id, version) is some((filed_in, registered)) and filed_in > staged_on {
      overtaken.push(OvertakenCompany { company: id, filed_in, registered })
    }
  }

  overtaken.sort_by(shown => shown.company[..])
  overtaken
}

pub fn Register.overtaken_returns(
  self,
  filing: Filing,
  staged_on: Int,
  version: Int,
) -> List<OvertakenReturn> {
  claim every shown in result {
    filing.sales_returns.any(filed => filed.market == shown.market and filed.seller == shown.seller)
      and staged_on < shown.filed_in <= version
      and @sales_returns.row((shown.market, shown.seller, shown.filed_in)) == shown.registered
  }

  claim every filed in filing.sales_returns {
    every v: Int {
      if staged_on < v <= version
          and @sales_returns.row((filed.market, filed.seller, v)) is not none {
        result.any(shown => {
          shown.market == filed.market and shown.seller == filed.seller and shown.filed_in >= v
        })
      }
    }
  }

  var overtaken = List<OvertakenReturn>()
  for SalesReturn { market, seller, .. } in filing.sales_returns {
    if @find_return(market, seller, version) is some((filed_in, registered))
        and filed_in > staged_on {
      overtaken.push(OvertakenReturn { market, seller, filed_in, registered })
    }
  }

  overtaken.sort_by(shown => (shown.market[..], shown.seller[..]))
  overtaken
}
