// What the tests in this folder share. They run the real server on a simulated network, disk and
// clock, and each file has one subject.
import json
import server/scenarios { Reply, TestClient, anonymous, as_user }
import ../access { Role }
import ../company { Company, CompanyId, Holding, Name, Votes }
import ../filing { Filing }
import ../fixtures { sold, transfer_of_d }
import ../holding_changes { HoldingChange }
import ../main
import ../sales { SalesReturn }
import ../transfer { Transfer }

pub fn with_server(scene: fn()) {
  scenarios.run(main.main, settings: ["ADMIN_NAME=root", "ADMIN_PASSWORD=root's password"], scene)
}

pub fn try_login(name: Str, password: Str) -> Reply {
  anonymous().post("/login", json.object().put("name", name).put("password", password).finish())
}

pub fn log_in(name: Str) -> TestClient {
  as_user(name).with_login(try_login(name, "{name}'s password"))
}

pub fn new_member(name: Str, role: Role) -> Text {
  json.object().put("name", name).put("password", "{name}'s password").put("role", role).finish()
}

pub fn hire(name: Str, role: Role) -> TestClient {
  expect log_in("root").post("/members", new_member(name, role)).status() == 201
  log_in(name)
}

pub fn member_path(admin: TestClient, name: Str) -> Text {
  listed = json.parse(admin.get("/members").body)
  for member in listed.at("members").items() {
    if member.at("name").text() == name { return "/members/{member.at("id").text()}" }
  }

  panic("no such member")
}

// One of three members, in a generated test.
pub type Seat = Int where 0 <= it < 3

pub const three_companies = `{"title":"Three companies","companies":[`
  + `{"id":"alder","name":"Alder","total_votes":100,"holdings":[]},`
  + `{"id":"birch","name":"Birch","total_votes":100,"holdings":[]},`
  + `{"id":"cedar","name":"Cedar","total_votes":100,"holdings":`
  + `[{"holder":"alder","votes":60},{"holder":"birch","votes":40}]}],"sales_returns":[`
  + `{"seller":"alder","market":"cement","total":500,"sales":[{"amount":500}]},`
  + `{"seller":"birch","market":"cement","total":300,"sales":[{"amount":300}]},`
  + `{"seller":"cedar","market":"cement","total":450,"sales":`
  + `[{"amount":200},{"buyer":"alder","amount":250}]}]}`

// Birch buys enough of Alder's stake to take Cedar over.
pub const takeover =
  `{"title":"Takeover","companies":[{"id":"cedar","name":"Cedar","total_votes":100,`
    + `"holdings":[{"holder":"alder","votes":49},{"holder":"birch","votes":51}]}]}`

pub fn company_of(id: CompanyId, holdings: [Holding] = []) -> Company {
  Company { id, name: "A company", total_votes: 100, holdings }
}

pub fn d_held(by_a: Votes, by_b: Votes) -> Company {
  company_of("d", [Holding { holder: "a", votes: by_a }, Holding { holder: "b", votes: by_b }])
}

pub fn deal(transfers: [Transfer], title: Name = "A deal") -> Text {
  json.encode(Filing { title, transfers: copy transfers })
}

pub fn a_takes_d() -> Text { deal([transfer_of_d(21, "b", "a")], "A takes D") }

pub fn round_trip() -> Text {
  deal([transfer_of_d(5, "b", "c"), transfer_of_d(5, "c", "b")])
}

// Leaves `open_duopoly`'s market with no sales.
pub const cleared_returns = `{"title":"No sales","sales_returns":[`
  + `{"seller":"a","market":"m","total":0,"sales":[]},`
  + `{"seller":"b","market":"m","total":0,"sales":[]}]}`

// Returns the new filing's path.
pub fn stage(client: TestClient, filing: Str) -> Text {
  "/filings/{client.post("/filings", filing).text_at("id")}"
}

pub fn stage_rows(
  client: TestClient,
  companies: [Company],
  sales_returns: [SalesReturn] = [],
) -> Text {
  stage(client, json.encode(Filing { title: "A filing", companies, sales_returns }))
}

pub fn id_of(path: Str) -> Str { path.trim_prefix("/filings/") }

pub fn together(client: TestClient, paths: [Text]) -> Reply {
  client.get("/previews?filings={paths.map(path => id_of(path)).join(",")}")
}

fn review_of(version: Int, corrections: Int) -> json.Writer {
  review = json.object().put("reviewed_version", version)
  if corrections == 0 { review } else { review.put("reviewed_corrections", corrections) }
}

pub fn reviewed(version: Int, corrections: Int = 0) -> Text {
  review_of(version, corrections).finish()
}

pub fn overwriting(version: Int, overwrite: Bool = true, corrections: Int = 0) -> Text {
  review_of(version, corrections).put("overwrite", overwrite).finish()
}

pub fn commit(senior: TestClient, path: Str, version: Int, overwrite: Bool = false) {
  review = if overwrite { overwriting(version) } else { reviewed(version) }
  expect senior.post("{path}/commit", review).status() == 200
}

pub fn keep(senior: TestClient, path: Str, version: Int) {
  expect senior.post("{path}/scenario", reviewed(version)).status() == 200
}

// Returns an analyst and a senior analyst, with `three_companies` committed as version 1.
pub fn open_office() -> (TestClient, TestClient) {
  (ann, sue) = (hire("ann", :analyst), hire("sue", :senior))
  commit(sue, stage(ann, three_companies), 0)
  (ann, sue)
}

const four_sellers: List<SalesReturn> = [
  sold("a", 400, market: "m"),
  sold("b", 300, market: "m"),
  sold("c", 100, market: "m"),
  sold("d", 200, market: "m"),
]

// Returns an analyst and a senior analyst, with a, b, c and d committed as version 1.
pub fn open_market(
  d: Company = d_held(30, 30),
  sales_returns: [SalesReturn] = four_sellers,
) -> (TestClient, TestClient) {
  (ann, sue) = (hire("ann", :analyst), hire("sue", :senior))
  companies = [company_of("a"), company_of("b"), company_of("c"), d]
  commit(sue, stage_rows(ann, companies, sales_returns), 0)
  (ann, sue)
}

// Here a controls d, and only a and b sell.
pub fn open_duopoly() -> (TestClient, TestClient) {
  open_market(d_held(60, 30), [sold("a", 600, market: "m"), sold("b", 400, "c", "m")])
}

// Goes on from `open_market` to version 3, in which a holds 55 of d's votes and b holds 20.
pub fn after_two_deals() -> (TestClient, TestClient) {
  (ann, sue) = open_market()
  commit(sue, stage(ann, deal([transfer_of_d(15, none, "a")])), 1)
  commit(sue, stage(ann, deal([transfer_of_d(10, "b", "a")])), 2)
  (ann, sue)
}

// Goes on to version 4, in which a holds 55 of d's votes and c holds 20.
pub fn after_three_deals() -> (TestClient, TestClient) {
  (ann, sue) = after_two_deals()
  commit(sue, stage(ann, deal([transfer_of_d(20, "b", "c")])), 3)
  (ann, sue)
}

pub fn changes_in(preview: Reply) -> Text {
  changes = json.decode<List<HoldingChange>>(preview.json_at("holdings_changed"))
  changes.map(it => "{it.holder} {it.before}→{it.after}").join(", ")
}

// The names of the preview's lists that have anything in them.
pub fn filled_lists_in(preview: Reply) -> List<Text> {
  lists: List<Text> = [
    "regrouped", "control_before", "control_after", "markets", "holdings_changed",
    "companies_changed", "overtaken_companies", "overtaken_returns",
  ]

  lists.filter(list => preview.json_at(list) != "[]")
}

pub fn companies_changed_in(preview: Reply) -> List<Text> {
  count = preview.int_at("companies_changed.size")
  List.filled_by(count, at => preview.text_at("companies_changed.{at}.company"))
}

pub fn hhi_in(preview: Reply) -> Text {
  "{preview.json_at("markets.0.before.hhi")}→{preview.json_at("markets.0.after.hhi")}"
}

pub fn holders_of(company: Company) -> Text {
  company.holdings.map(it => "{it.holder} {it.votes}").join(", ")
}

pub fn holders_in(reply: Reply, field: Str = "company") -> Text {
  holders_of(json.decode<Company>(reply.json_at(field)))
}

pub fn expect_conflict(reply: Reply, code: Str) {
  expect reply.status() == 409 and reply.text_at("error") == code
}

pub fn expect_short(reply: Reply, path: Str, transfer: Int, available: Int) {
  expect_conflict(reply, "short_of_votes")
  expect reply.text_at("filing") == id_of(path)
  expect reply.int_at("transfer") == transfer and reply.int_at("available") == available
}

pub fn expect_nothing_overtaken(preview: Reply) {
  for list in ["overtaken_companies", "overtaken_returns"] { expect preview.json_at(list) == "[]" }
}
