// Committing a filing, and keeping one as a scenario.
import tasks
import server/scenarios { power_loss, start }
import ../fixtures { transfer_of_d }
import ./office {
  commit, deal, expect_conflict, hire, keep, open_duopoly, open_office, reviewed, stage, takeover,
  three_companies, with_server,
}

with scenarios

test "only a senior analyst's commit changes the register, and it's final" {
  with_server(() => {
    (ann, sue) = open_office()
    path = stage(ann, takeover)
    expect ann.post("{path}/commit", reviewed(1)).status() == 403
    for wrong in [0, 2] {
      expect_conflict(sue.post("{path}/commit", reviewed(wrong)), "stale_review")
    }

    expect ann.get("/companies/cedar").text_at("group") == "alder"
    expect sue.post("{path}/commit", reviewed(1)).text_at("committed.by.name") == "sue"
    expect ann.get("/companies/cedar").text_at("group") == "birch"
    expect ann.get("/companies/birch").json_at("controls.0.holdings")
      == `[{"holder":"birch","votes":51}]`
    expect ann.get("/companies/cedar?version=1").text_at("group") == "alder"
    for absent in [0, 3] {
      expect ann.get("/companies/cedar?version={absent}").status() == 404
    }

    expect_conflict(sue.post("{path}/commit", reviewed(2)), "already_committed")
    expect_conflict(sue.delete(path), "already_committed")
  })
}

test "a decision is refused for its first bad field, and only a commit takes overwrite" {
  with_server(() => {
    (ann, sue) = open_office()
    path = stage(ann, takeover)
    for (step, body, field) in [
      ("commit", `{"reviewed_version":-1,"overwrite":1}`, "reviewed_version"),
      ("commit", `{"overwrite":1,"reviewed_version":-1}`, "overwrite"),
      ("scenario", `{"reviewed_version":1,"overwrite":false}`, "overwrite"),
    ] {
      refused = sue.post("{path}/{step}", body)
      expect refused.status() == 400 and refused.text_at("field") == field
    }
  })
}

const more_sales = `{"title":"More sales","sales_returns":`
  + `[{"seller":"birch","market":"cement","total":700,"sales":[{"amount":700}]}]}`

test "of two commits on the same version, only one gets through" {
  with_server(() => {
    (ann, sue) = open_office()
    seniors = [sue, hire("sam", :senior)]
    paths = [stage(ann, takeover), stage(ann, more_sales)]
    statuses = simulate(only: [], () => {
      tasks.map_index(2, i => seniors[i].post("{paths[i]}/commit", reviewed(1)).status())
    })

    expect statuses.has(200) and statuses.has(409)
    expect ann.get("/groups").int_at("version") == 2
  })
}

test "a filing is never both withdrawn and committed" {
  with_server(() => {
    (ann, sue) = open_office()
    path = stage(ann, takeover)
    statuses = simulate(only: [], () => tasks.map_index(2, i => {
      if i == 0 {
        sue.post("{path}/commit", reviewed(1)).status()
      } else {
        ann.delete(path).status()
      }
    }))

    version = ann.get("/groups").int_at("version")
    expect (statuses[0], statuses[1], version) is (200, 409, 2) | (404, 204, 1)
  })
}

test "whatever fails, a commit is saved whole or not at all, and an acknowledged one is kept" {
  with_server(() => {
    sue = hire("sue", :senior)
    path = stage(sue, three_companies)
    retrying = sue.with_header("idempotency-key", "once")
    reply = simulate(() => retrying.post("{path}/commit", reviewed(0)))

    is_saved = sue.get(path).text_at("status") == "committed"
    expect is_saved or reply.end is not :status(200)
    expect sue.get("/groups").int_at("groups.size") == if is_saved { 2 } else { 0 }
    expect sue.get("/markets").int_at("markets.size") == if is_saved { 1 } else { 0 }

    commit(retrying, path, 0)
    power_loss()
    start([])
    cement = sue.get("/markets/cement")
    expect cement.int_at("version") == 1 and cement.int_at("figures.outside_sales") == 1_000
  })
}

test "a scenario leaves the register alone, and only a senior analyst keeps or drops one" {
  with_server(() => {
    (ann, sue) = open_office()
    (path, groups) = (stage(ann, takeover), ann.get("/groups"))
    expect ann.get("{path}/scenario").status() == 404
    expect ann.post("{path}/scenario", reviewed(1)).status() == 403
    expect_conflict(sue.post("{path}/scenario", reviewed(0)), "stale_review")
    expect sue.post("{path}/scenario", reviewed(1)).text_at("status") == "scenario"
    expect_conflict(sue.post("{path}/scenario", reviewed(1)), "already_kept")
    expect ann.get("/groups").body == groups.body

    listed = ann.get("/filings?status=scenario")
    expect listed.int_at("filings.size") == 1 and listed.text_at("filings.0.title") == "Takeover"
    expect ann.delete(path).status() == 403 and sue.delete(path).status() == 204
  })
}

test "a scenario keeps its figures, and needs a new review once the register has changed" {
  with_server(() => {
    (ann, sue) = open_office()
    path = stage(ann, takeover)
    preview = ann.get("{path}/preview")
    keep(sue, path, 1)
    commit(sue, stage(ann, more_sales), 1)

    expect ann.get("{path}/preview").json_at("markets.0.before.hhi") == "5000.00"
    expect_conflict(sue.post("{path}/commit", reviewed(1)), "stale_review")
    expect sue.post("{path}/commit", reviewed(2)).text_at("status") == "committed"
    expect ann.get("{path}/scenario").body == preview.body
  })
}

test "withdrawing a scenario erases it, and its record" {
  with_server(() => {
    (ann, sue) = open_duopoly()
    y = stage(ann, deal([transfer_of_d(12, "b", "c")]))
    keep(sue, y, 1)
    expect sue.delete(y).status() == 204
    expect sue.get(y).status() == 404 and sue.get("{y}/scenario").status() == 404
  })
}
