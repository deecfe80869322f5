// Uploading, listing and withdrawing filings.
import json
import server/scenarios { move_clock, power_loss, start, wait }
import ../company { Holding }
import ../filing { Filing }
import ../fixtures { sold }
import ./office {
  a_takes_d, commit, d_held, hire, keep, open_duopoly, open_market, open_office, reviewed, stage,
  stage_rows, takeover, three_companies, with_server,
}

with scenarios

test "holdings may reach a company's total votes, but not exceed them" {
  with_server(() => {
    ann = hire("ann", :analyst)
    expect ann.post("/filings", three_companies).status() == 201

    refused = ann.post("/filings", three_companies.replace("40", "41"))
    expect refused.status() == 400 and refused.text_at("field") == "companies[2]"
    expect refused.contains("exceed its total votes")
  })
}

test "votes and ids that are out of range are refused" {
  with_server(() => {
    ann = hire("ann", :analyst)
    for (good, bad) in [
      ("40", "-1"),
      ("40", "0"),
      ("40", "9223372036854775807"),
      ("birch", "Birch"),
    ] {
      expect ann.post("/filings", three_companies.replace(good, bad)).status() == 400
    }
  })
}

test "an id, a name, a total and a sale may reach their limits, but not pass them" {
  with_server(() => {
    (ann, _) = open_duopoly()
    for (id, name, total_votes, status) in [
      ("e".repeat(64), Text("E"), 100, 201),
      ("e".repeat(65), Text("E"), 100, 400),
      (Text("e"), "é".repeat(200), 100, 201),
      (Text("e"), "é".repeat(200) + "e", 100, 400),
      (Text("e"), Text("   "), 100, 400),
      (Text("e"), Text("E"), 0, 400),
    ] {
      company = json.object().put("id", id).put("name", name).put("total_votes", total_votes)
      row = company.put("holdings", List<Holding>()).finish()
      expect ann.post("/filings", `{"title":"E","companies":[` + row + `]}`).status() == status
    }

    most = 10_000_000_000_000
    filing = json.encode(Filing { title: "Sales", sales_returns: [sold("a", most, market: "m")] })
    expect ann.post("/filings", filing).status() == 201
    expect ann.post("/filings", filing.replace("{most}", "{most + 1}")).status() == 400
  })
}

test "sales have to add up to their total, and go to known buyers" {
  with_server(() => {
    ann = hire("ann", :analyst)
    for total in ["449", "451"] {
      refused = ann.post("/filings", three_companies.replace("450", total))
      expect refused.status() == 400 and refused.text_at("field") == "sales_returns[2]"
    }

    misspelled = ann.post("/filings", three_companies.replace(`"buyer":"alder"`, `"buyer":"adler"`))
    expect misspelled.status() == 422
    expect misspelled.text_at("problems.0.field") == "sales_returns[2].sales[1].buyer"
  })
}

test "a member has at most 100 staged filings" {
  with_server(() => {
    (ann, sue) = open_office()
    paths = List.filled_by(100, _ => stage(ann, takeover))
    expect ann.post("/filings", takeover).status() == 409
    keep(sue, paths[0], 1)
    expect ann.post("/filings", takeover).status() == 201
  })
}

test "an upload that's retried with its idempotency key is staged once, even after its commit" {
  with_server(() => {
    (ann, sue) = open_market()
    retrying = ann.with_header("idempotency-key", "once")
    path = stage(retrying, a_takes_d())
    commit(sue, path, 1)
    start([])
    wait(23h)
    expect stage(retrying, a_takes_d()) == path
    expect ann.get("/filings?status=staged").json_at("filings") == "[]"
  })
}

test "members can read each other's filings, newest first" {
  with_server(() => {
    (ann, bo) = (hire("ann", :analyst), hire("bo", :analyst))
    anns = stage(ann, three_companies)
    _ = stage(bo, three_companies)
    expect bo.get(anns).text_at("staged.name") == "ann"
    expect bo.get("{anns}/contents").body == three_companies

    page = ann.get("/filings?limit=1")
    expect page.int_at("filings.size") == 1 and page.text_at("filings.0.staged.name") == "bo"
    expect ann.get("/filings?from={page.text_at("next")}").text_at("filings.0.staged.name") == "ann"
  })
}

test "a page has 1 to 200 filings, and may be of one status" {
  with_server(() => {
    (ann, _) = open_duopoly()
    first = ann.get("/filings").json_at("filings.0")
    _ = stage(ann, a_takes_d())
    expect ann.get("/filings?limit=200").status() == 200
    for wrong in ["limit=0", "limit=201", "status=kept"] {
      expect ann.get("/filings?{wrong}").status() == 400
    }

    committed = ann.get("/filings?status=committed")
    expect committed.json_at("filings") == "[{first}]" and committed.json_at("next") == "null"
  })
}

test "a staged filing is withdrawn by its author or a senior analyst" {
  with_server(() => {
    (ann, bo, sue) = (hire("ann", :analyst), hire("bo", :analyst), hire("sue", :senior))
    for allowed in [ann, sue] {
      path = stage(ann, three_companies)
      expect bo.delete(path).status() == 403
      expect allowed.delete(path).status() == 204
      expect ann.get(path).status() == 404 and ann.get("{path}/contents").status() == 404
    }
  })
}

test "a withdrawn filing's id doesn't come to mean another, even after a restart in the past" {
  restarts = each(false, true)
  with_server(() => {
    (ann, sue) = open_market()
    previewed = stage_rows(ann, [d_held(31, 25)])
    expect sue.get("{previewed}/preview").int_at("version") == 1
    expect ann.delete(previewed).status() == 204
    if restarts {
      power_loss()
      move_clock(-1h)
      start([])
    }

    expect stage_rows(ann, [d_held(60, 25)]) != previewed
    expect sue.post("{previewed}/commit", reviewed(1)).status() == 404
    d = sue.get("/companies/d")
    expect d.int_at("version") == 1 and d.text_at("group") == "d"
  })
}
