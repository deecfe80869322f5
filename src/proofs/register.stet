// Lemmas about the register.
part of register

// A walk has these rows left. It comes to a company's versions from the earliest to the latest.
spec fn Register.has_companies_left(self, left: SpecMap<(Text, Int), Company>) -> Bool {
  (every key: (Text, Int) {
    if left.get(key) is some(company) { @companies.row(key) == company }
  })
    and every id: Text, early: Int, late: Int {
      if early < late and left.has((id, early)) and @companies.row((id, late)) is not none {
        left.has((id, late))
      }
    }
}

// Each company is as it should be, unless the walk still has a row of it to read.
spec fn Register.has_read_companies(
  self,
  companies: Companies,
  left: SpecMap<(Text, Int), Company>,
  version: Int,
) -> Bool {
  every id: CompanyId {
    companies.get(id) == @company_at(id, version)
      or any v: Int { v <= version and left.has((id, v)) }
  }
}

proof fn unfiled_companies(register: Register, version: Int) {
  claim every id: CompanyId {
    register.company_at(id, version) is none
      or any v: Int { v <= version and register.companies.row((id, v)) is not none }
  }
}

proof fn company_stays(register: Register, id: CompanyId, from: Int, to: Int) {
  decreases to - from

  claim if from <= to
      and (every v: Int {
        if from < v <= to { register.companies.row((id, v)) is none }
      }) {
    register.company_at(id, to) == register.company_at(id, from)
  }

  if from < to { company_stays(register, id, from, to - 1) }
}

// The rest say the same of sales returns.
spec fn Register.has_returns_left(self, left: SpecMap<(Text, Text, Int), SalesReturn>) -> Bool {
  (every key: (Text, Text, Int) {
    if left.get(key) is some(filed) { @sales_returns.row(key) == filed }
  })
    and every market: Text, seller: Text, early: Int, late: Int {
      if early < late
          and left.has((market, seller, early))
          and @sales_returns.row((market, seller, late)) is not none {
        left.has((market, seller, late))
      }
    }
}

spec fn Register.has_read_returns(
  self,
  sales_returns: Map<(MarketId, CompanyId), SalesReturn>,
  left: SpecMap<(Text, Text, Int), SalesReturn>,
  version: Int,
) -> Bool {
  every market: MarketId, seller: CompanyId {
    sales_returns.get((market, seller)) == @return_at(market, seller, version)
      or any v: Int { v <= version and left.has((market, seller, v)) }
  }
}

proof fn unfiled_returns(register: Register, version: Int) {
  claim every market: MarketId, seller: CompanyId {
    register.return_at(market, seller, version) is none or any v: Int {
      v <= version and register.sales_returns.row((market, seller, v)) is not none
    }
  }
}

proof fn return_stays(register: Register, market: MarketId, seller: CompanyId, from: Int, to: Int) {
  decreases to - from

  claim if from <= to
      and (every v: Int {
        if from < v <= to { register.sales_returns.row((market, seller, v)) is none }
      }) {
    register.return_at(market, seller, to) == register.return_at(market, seller, from)
  }

  if from < to { return_stays(register, market, seller, from, to - 1) }
}
