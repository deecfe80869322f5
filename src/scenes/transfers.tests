// Deals, which are filings that transfer votes.
import json
import tasks
import server/scenarios { TestClient, power_loss, start }
import ../company { Holding }
import ../filing { Filing }
import ../fixtures { sold, transfer_of_d }
import ../transfer { Transfer }
import ./office {
  after_three_deals, after_two_deals, changes_in, commit, company_of, d_held, deal, expect_conflict,
  expect_nothing_overtaken, expect_short, hire, holders_in, keep, open_market, overwriting,
  reviewed, stage, stage_rows, together, with_server,
}

with scenarios

test "a transfer needs votes, two sides and known companies, and counts toward a filing's size" {
  with_server(() => {
    (_, sue) = open_market()
    sound = deal([transfer_of_d(1, "a", "b")])
    for (good, bad) in [
      (`"votes":1`, `"votes":0`),
      (`"votes":1`, `"votes":1000000000000001`),
      (`"to":"b"`, `"to":"a"`),
      (`"from":"a","to":"b",`, ""),
    ] {
      expect sue.post("/filings", sound.replace(good, bad)).status() == 400
    }

    for (count, status) in [(9_999, 201), (10_000, 400)] {
      transfers = List.filled(count, transfer_of_d(1, "a", "b"))
      filing = json.object()
        .put("title", "Many")
        .put("companies", [company_of("e")])
        .put("transfers", transfers)
      expect sue.post("/filings", filing.finish()).status() == status
    }

    unknown = sue.post("/filings", deal([Transfer { company: "y", from: "a", to: "z", votes: 1 }]))
    expect unknown.status() == 422
    expect unknown.json_at("problems")
      == `[{"field":"transfers[0].company","fault":"unknown_company"},`
        + `{"field":"transfers[0].to","fault":"unknown_company"}]`
  })
}

test "a filing's contents show its transfers as they were sent" {
  with_server(() => {
    (_, sue) = open_market()
    for sent in ["", `{"company":"d","to":"a","votes":1},{"company":"d","from":"b","votes":999}`] {
      path = stage(sue, `{"title":"A deal","transfers":[` + sent + `]}`)
      expect sue.get("{path}/contents").json_at("transfers") == "[{sent}]"
    }
  })
}

test "two deals in one company add up, and overtake a list of its holders" {
  with_server(() => {
    (ann, sue) = open_market()
    x = stage(ann, deal([transfer_of_d(15, none, "a")]))
    y = stage(ann, deal([transfer_of_d(10, "b", "a")]))
    l = stage_rows(ann, [d_held(30, 25)])
    for (path, changes) in [(x, "a 30→45"), (y, "a 30→40, b 30→20"), (l, "b 30→25")] {
      preview = ann.get("{path}/preview")
      expect changes_in(preview) == changes
      expect preview.json_at("regrouped") == "[]" and preview.json_at("markets") == "[]"
    }

    x_on_one = ann.get("{x}/preview")
    commit(sue, x, 1)
    y_on_two = ann.get("{y}/preview")
    expect changes_in(y_on_two) == "a 45→55, b 30→20"
    expect y_on_two.text_at("regrouped.0.company") == "d"
    expect_nothing_overtaken(y_on_two)

    commit(sue, y, 2)
    expect holders_in(ann.get("/companies/d?version=3")) == "a 55, b 20"
    expect holders_in(ann.get("/companies/d?version=2")) == "a 45, b 30"
    expect ann.get("{x}/preview").body == x_on_one.body

    l_on_three = ann.get("{l}/preview")
    expect l_on_three.int_at("overtaken_companies.0.filed_in") == 3
    expect holders_in(l_on_three, "overtaken_companies.0.registered") == "a 55, b 20"
    expect_conflict(sue.post("{l}/commit", reviewed(3)), "overtaken")
  })
}

test "transfers apply after the filing's own companies" {
  with_server(() => {
    (ann, sue) = open_market()
    filing = json.encode(Filing {
      title: "Founded and sold",
      companies: [company_of("e", [Holding { holder: "b", votes: 60 }])],
      transfers: [Transfer { company: "e", from: "b", to: "c", votes: 51 }],
    })

    path = stage(ann, filing)
    preview = ann.get("{path}/preview")
    expect changes_in(preview) == "b 0→9, c 0→51"
    expect preview.json_at("regrouped")
      == `[{"company":"e","name":"A company","before":null,"after":"c"}]`

    commit(sue, path, 1)
    expect holders_in(ann.get("/companies/e")) == "b 9, c 51"
    expect ann.get("{path}/contents").body == filing
  })
}

test "a filing's transfers are made in order, and one that falls short stops all of the filing" {
  with_server(() => {
    (ann, sue) = after_three_deals()
    (buy, sell) = (transfer_of_d(10, "c", "b"), transfer_of_d(10, "b", none))
    expect changes_in(ann.get("{stage(ann, deal([buy, sell]))}/preview")) == "c 20→10"
    backwards = stage(ann, deal([sell, buy]))
    expect_short(ann.get("{backwards}/preview"), backwards, 0, 0)

    (sales, transfers) = (sold("a", 1, market: "m"), List.filled(2, transfer_of_d(15, "c", "b")))
    twice = stage(ann, json.encode(Filing { title: "Twice", sales_returns: [sales], transfers }))
    expect_short(sue.post("{twice}/commit", reviewed(4)), twice, 1, 5)
    m = ann.get("/markets/m")
    expect m.int_at("version") == 4 and m.int_at("figures.outside_sales") == 1_000
  })
}

test "a filing that's short of votes is staged, but not previewed, kept or committed" {
  with_server(() => {
    (ann, sue) = after_two_deals()
    p = stage(ann, deal([transfer_of_d(20, "b", "c")]))
    q = stage(ann, deal([transfer_of_d(5, "b", "a")]))
    r = stage(ann, deal([transfer_of_d(26, none, "c")]))
    expect_short(ann.get("{r}/preview"), r, 0, 25)
    expect_short(sue.post("{r}/scenario", reviewed(3)), r, 0, 25)
    expect ann.get(r).text_at("status") == "staged"

    keep(sue, q, 3)
    expect_short(together(ann, [p, q]), q, 0, 0)
    expect_short(together(ann, [q, p]), p, 0, 15)
    commit(sue, p, 3)
    start([])
    expect holders_in(ann.get("/companies/d?version=4")) == "a 55, c 20"

    // The other refusals come first.
    for step in ["commit", "scenario"] {
      expect ann.post("{q}/{step}", reviewed(4)).status() == 403
      expect_conflict(sue.post("{q}/{step}", reviewed(3)), "stale_review")
      expect_conflict(sue.post("{p}/{step}", reviewed(4)), "already_committed")
    }

    expect_conflict(sue.post("{q}/scenario", reviewed(4)), "already_kept")
    expect_short(sue.post("{q}/commit", overwriting(4)), q, 0, 0)
    expect_short(ann.get("{q}/preview"), q, 0, 0)
    expect changes_in(ann.get("{q}/scenario")) == "a 55→60, b 20→15"
  })
}

test "a deal that two senior analysts commit at once moves its votes once" {
  with_server(() => {
    (ann, sue) = open_market()
    seniors = [sue, hire("sam", :senior)]
    path = stage(ann, deal([transfer_of_d(10, "b", "a")]))
    statuses = simulate(only: [], () => tasks.map_index(4, i => {
      seniors[i % 2].post("{path}/commit", overwriting(1 + i / 2)).status()
    }))

    expect statuses.sorted() == [200, 409, 409, 409]
    expect holders_in(ann.get("/companies/d")) == "a 40, b 20"
  })
}

fn holders_of_c_and_d(client: TestClient) -> Text {
  ["c", "d"].map(id => holders_in(client.get("/companies/{id}"))).join("; ")
}

test "whatever fails, a deal's transfers are saved together and once" {
  with_server(() => {
    (ann, sue) = open_market()
    path =
      stage(ann, deal([transfer_of_d(10, "b", "a"), Transfer { company: "c", to: "b", votes: 5 }]))
    retrying = sue.with_header("idempotency-key", "once")
    _ = simulate(() => retrying.post("{path}/commit", reviewed(1)))

    is_saved = ann.get(path).text_at("status") == "committed"
    expect holders_of_c_and_d(ann) == if is_saved { "b 5; a 40, b 20" } else { "; a 30, b 30" }

    commit(retrying, path, 1)
    power_loss()
    start([])
    expect holders_of_c_and_d(ann) == "b 5; a 40, b 20"
  })
}
