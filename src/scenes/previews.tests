// Previews of one filing, and of several together.
import tasks
import server/scenarios { power_loss, start }
import ../company { Company, Holding }
import ../fixtures { sold, transfer_of_d }
import ./office {
  changes_in, cleared_returns, commit, companies_changed_in, company_of, d_held, deal,
  expect_conflict, filled_lists_in, hhi_in, hire, holders_in, keep, open_duopoly, open_market,
  open_office, reviewed, stage, stage_rows, takeover, together, with_server,
}

with scenarios

test "a preview changes nothing, and reads the same after its commit" {
  with_server(() => {
    (ann, sue) = open_office()
    path = stage(ann, takeover)
    preview = ann.get("{path}/preview")
    expect preview.json_at("regrouped")
      == `[{"company":"cedar","name":"Cedar","before":"alder","after":"birch"}]`

    // Cedar's sales to Alder become outside ones, so shares of 70% and 30% become 40% and 60%.
    expect preview.json_at("markets.0.hhi_change") == "-600.00"
    expect preview.json_at("markets.0.before") == ann.get("/markets/cement").json_at("figures")

    commit(sue, path, preview.int_at("version"))
    expect preview.json_at("markets.0.after") == ann.get("/markets/cement").json_at("figures")
    expect ann.get("{path}/preview").body == preview.body
  })
}

test "a new company's holdings are shown as rising from zero" {
  with_server(() => {
    (ann, _) = open_market()
    id = ann.get("/filings").text_at("filings.0.id")
    expect ann.get("/filings/{id}/preview").json_at("holdings_changed")
      == `[{"company":"d","holder":"a","before":0,"after":30},`
        + `{"company":"d","holder":"b","before":0,"after":30}]`
  })
}

test "a preview shows neither new control within a group, nor a buyer that changes no figure" {
  with_server(() => {
    (ann, _) = open_duopoly()
    circle = stage_rows(ann, [company_of("a", [Holding { holder: "d", votes: 51 }])])
    preview = ann.get("{circle}/preview")
    expect preview.json_at("holdings_changed")
      == `[{"company":"a","holder":"d","before":0,"after":51}]`
    expect filled_lists_in(preview) == ["holdings_changed"]

    new_buyer = stage_rows(ann, [], [sold("b", 400, "a", "m")])
    expect filled_lists_in(ann.get("{new_buyer}/preview")) == []
  })
}

test "a market whose returns are cleared is still listed, with no figures" {
  with_server(() => {
    (ann, sue) = open_duopoly()
    path = stage(ann, cleared_returns)
    preview = ann.get("{path}/preview")
    expect preview.text_at("markets.0.market") == "m"
    expect hhi_in(preview) == "5200.00→null" and preview.json_at("markets.0.hhi_change") == "null"

    commit(sue, path, 1)
    expect ann.get("/markets").body
      == `{"version":2,"markets":[{"market":"m","outside_sales":0,"hhi":null,"cr4":null}]}`
  })
}

// Gives a company its id in capitals as its name.
fn lettered(company: Company) -> Company { Company { ..company, name: company.id.upper_ascii() } }

test "previews and scenarios show each company that's new, or has another name or total" {
  with_server(() => {
    (ann, sue) = (hire("ann", :analyst), hire("sue", :senior))
    d = lettered(d_held(30, 30))
    first = stage_rows(ann, [d] + ["a", "b", "c"].map(id => lettered(company_of(id))))
    commit(sue, first, 0)
    founding = ann.get("{first}/preview")
    expect companies_changed_in(founding) == ["a", "b", "c", "d"]
    for at in 0..4 {
      expect founding.json_at("companies_changed.{at}.before") == "null"
    }

    t = stage_rows(ann, [Company { ..d, total_votes: 1_000 }])
    preview = ann.get("{t}/preview")
    expect preview.json_at("companies_changed")
      == `[{"company":"d","before":{"name":"D","total_votes":100},`
        + `"after":{"name":"D","total_votes":1000}}]`
    expect filled_lists_in(preview) == ["companies_changed"]

    n = stage_rows(ann, [d, Company { ..company_of("c"), name: "Cedar" }])
    expect companies_changed_in(ann.get("{n}/preview")) == ["c"]
    expect companies_changed_in(together(ann, [t, n])) == ["c"]
    expect companies_changed_in(together(ann, [n, t])) == ["c", "d"]

    keep(sue, t, 1)
    expect ann.get("{t}/scenario").body == preview.body
  })
}

test "two deals that are previewed together show the control that neither gives alone" {
  with_server(() => {
    (ann, sue) = open_market()
    x = stage(ann, deal([transfer_of_d(15, none, "a")]))
    y = stage(ann, deal([transfer_of_d(10, "b", "a")]))
    l = stage_rows(ann, [d_held(30, 25)])
    groups = ann.get("/groups")

    both = together(ann, [x, y])
    expect both.int_at("version") == 1 and changes_in(both) == "a 30→55, b 30→20"
    expect both.json_at("regrouped")
      == `[{"company":"d","name":"A company","before":"d","after":"a"}]`
    expect both.json_at("control_after.0.controls.0.holdings") == `[{"holder":"a","votes":55}]`
    expect ["before.hhi", "after.hhi", "hhi_change"].map(field => both.json_at("markets.0.{field}"))
      == ["3000.00", "4600.00", "1600.00"]
    expect not both.contains("overtaken")

    expect changes_in(together(ann, [x, l])) == "b 30→25"
    expect changes_in(together(ann, [l, x])) == "a 30→45, b 30→25"
    expect ann.get("/groups").body == groups.body

    for version, path in [x, y] { commit(sue, path, 1 + version) }
    start([])
    expect ann.get("/markets/m").json_at("figures") == both.json_at("markets.0.after")
    expect_conflict(together(ann, [l, x]), "already_committed")
  })
}

test "filings together are refused for their number, then an unknown id, and then a commit" {
  with_server(() => {
    (ann, sue) = open_market()
    paths = List.filled_by(11, _ => stage(ann, deal([transfer_of_d(1, none, "a")])))
    (x, unknown) = (paths[0], "/filings/{"z".repeat(each(1, 20_000))}")
    short = stage(ann, deal([transfer_of_d(1, "c", "a")]))
    expect changes_in(together(ann, paths[..10])) == "a 30→40"
    expect ann.get("/previews").status() == 400
    for wrong in [paths[..0], paths[..1], paths[..]] { expect together(ann, wrong).status() == 400 }
    expect together(ann, [x, x]).status() == 400
    expect together(ann, [x, unknown, x]).status() == 400
    expect together(ann, [x, unknown]).status() == 404

    commit(sue, x, 1)
    expect together(ann, [x, unknown]).status() == 404
    expect_conflict(together(ann, [short, x]), "already_committed")
  })
}

test "a preview of filings together that races a commit shows one version, and saves nothing" {
  with_server(() => {
    (ann, sue) = open_market()
    paths = List.filled_by(3, _ => stage(ann, deal([transfer_of_d(10, none, "a")])))
    replies = simulate(only: [], () => tasks.map_index(3, i => {
      if i == 1 { sue.post("{paths[2]}/commit", reviewed(1)) } else { together(ann, paths[..2]) }
    }))

    for reply in [replies[0], replies[2]] {
      expect (reply.int_at("version"), changes_in(reply)) is (1, "a 30→50") | (2, "a 40→60")
    }

    power_loss()
    start([])
    d = ann.get("/companies/d")
    expect d.int_at("version") == 2 and holders_in(d) == "a 40, b 30"
  })
}
