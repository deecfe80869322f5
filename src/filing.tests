import ./fixtures { companies_with, sold, transfer_of_d }

fn faults(filing: Filing, registered: [Str]) -> List<Text> {
  filing.problems(id => registered.has(id)).map(problem => "{problem.field} {problem.fault}")
}

test "holders, sellers and buyers have to be in the filing or the register" {
  company = companies_with([("holder", 60, "a")])["a"]
  sales_returns: List<SalesReturn> = [sold("seller", 5, "a"), sold("a", 5, "buyer")]
  filing = Filing { title: "Strangers", companies: [company], sales_returns }
  expect faults(filing, ["holder", "seller", "buyer"]) == []
  expect faults(filing, []) == [
    "companies[0].holdings[0].holder unknown_company",
    "sales_returns[0].seller unknown_company",
    "sales_returns[1].sales[0].buyer unknown_company",
  ]
}

test "a transfer's company and holders have to be in the filing or the register, and it may repeat" {
  transfers: List<Transfer> = [transfer_of_d(5, "a", "b"), transfer_of_d(5, "a", "b")]
  companies = companies_with([("a", 60, "d")]).values()
  expect faults(Filing { title: "A deal", companies, transfers }, ["b"]) == []
  expect faults(Filing { title: "A deal", transfers }, ["a", "b", "d"]) == []
  expect faults(Filing { title: "A deal", transfers: copy transfers[..1] }, []) == [
    "transfers[0].company unknown_company",
    "transfers[0].from unknown_company",
    "transfers[0].to unknown_company",
  ]
}

test "a company, a holder or a sales return can't be listed twice" {
  company = companies_with([("a", 30, "a"), ("a", 30, "a")])["a"]
  companies: List<Company> = [company, Company { ..company, holdings: [] }]
  filing = Filing { title: "Twice", companies, sales_returns: [sold("a", 5), sold("a", 6)] }
  expect faults(filing, []) == [
    "companies[1] listed_twice",
    "companies[0].holdings[1].holder listed_twice",
    "sales_returns[1] listed_twice",
  ]
}

test "problems come in order of companies, holders, returns with their sales, and transfers" {
  company = companies_with([("x", 30, "a"), ("x", 30, "a")])["a"]
  filing = Filing {
    title: "All wrong",
    companies: [company, Company { ..company, holdings: [] }],
    sales_returns: [sold("x", 5, "y"), sold("x", 5, "y")],
    transfers: [transfer_of_d(5, none, "a")],
  }

  expect faults(filing, []) == [
    "companies[1] listed_twice",
    "companies[0].holdings[0].holder unknown_company",
    "companies[0].holdings[1].holder listed_twice",
    "sales_returns[0].seller unknown_company",
    "sales_returns[0].sales[0].buyer unknown_company",
    "sales_returns[1] listed_twice",
    "sales_returns[1].sales[0].buyer unknown_company",
    "transfers[0].company unknown_company",
  ]
}
