// Lemmas about the register.
part of register

proof fn company_stays(register: Register, id: Text, from: Int, to: Int) {
  decreases to - from

  claim if from <= to
      and (every v: Int {
        if from < v <= to { register.companies.row((id, v)) is none }
      }) {
    register.company_at(id, to) == register.company_at(id, from)
  }

  if from < to { company_stays(register, id, from, to - 1) }
}

proof fn return_stays(register: Register, market: Text, seller: Text, from: Int, to: Int) {
  decreases to - from

  claim if from <= to
      and (every v: Int {
        if from < v <= to { register.sales_returns.row((market, seller, v)) is none }
      }) {
    register.return_at(market, seller, to) == register.return_at(market, seller, from)
  }

  if from < to { return_stays(register, market, seller, from, to - 1) }
}

// With a key of three parts, the prover only finds this for one version at a time.
proof fn versions_are_in_order(market: Text, seller: Text, version: Int, last: Int) {
  claim return_bound(market, seller, last).follows((market, seller, version)) == (version < last)
}

proof fn commit_keeps_validity(before: Register, after: Register, filing: Filing) {
  require after.follows(before, filing)
  require before.companies_after(filing, before.version) returns _
  require before.last_listings(filing) returns _

  claim if before.is_valid() { after.is_valid() }

  prove every one: Transfer, other: Transfer {
    if one.key() == other.key() { one.company == other.company }
  } by {
    transfer.only_equal_transfers_share_a_key(one, other)
  }
}
