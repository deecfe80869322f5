// Correcting a staged filing.
import json
import tasks
import server/scenarios { Reply, TestClient, power_loss, start, wait }
import ../docket { Signature }
import ../filing { Filing }
import ../fixtures { sold, transfer_of_d }
import ../overtaken { OvertakenCompany }
import ../preview { Preview }
import ./office {
  Seat, a_takes_d, changes_in, cleared_returns, commit, company_of, d_held, deal, expect_conflict,
  expect_short, hhi_in, hire, holders_in, log_in, member_path, open_duopoly, open_market,
  overwriting, reviewed, round_trip, stage, stage_rows, together, with_server,
}

with scenarios

// Stages a deal of 12 votes, and corrects it to `a_takes_d`.
fn stage_and_correct(client: TestClient) -> Text {
  path = stage(client, deal([transfer_of_d(12, "b", "a")], "A buys in"))
  expect client.put(path, a_takes_d()).status() == 200
  path
}

// With no `builds_on`, this is the plain path.
fn building_on(path: Str, builds_on: Int?) -> Text {
  if builds_on is some(seen) { "{path}?builds_on={seen}" } else { Text(path) }
}

// What a senior analyst sends to decide on a corrected filing's preview.
fn review_from(preview: Reply) -> Text {
  reviewed(preview.int_at("version"), preview.int_at("corrections"))
}

fn correctors_in(record: Reply) -> List<Text> {
  json.decode_strict<List<Signature>>(record.json_at("corrected")).map(by => by.name)
}

test "a corrected filing keeps its id, its staging and its place, and leaves the register alone" {
  with_server(() => {
    (ann, _) = open_market()
    x = stage(ann, deal([transfer_of_d(12, "b", "a")], "A buys in"))
    y = stage(ann, deal([transfer_of_d(5, none, "c")]))
    (uncorrected, d) = (ann.get(x), ann.get("/companies/d"))
    wait(1h)

    record = ann.put(x, a_takes_d())
    expect record.status() == 200 and record.body == ann.get(x).body
    for field in ["id", "status", "staged"] {
      expect record.json_at(field) == uncorrected.json_at(field)
    }

    staged = json.decode<Signature>(record.json_at("staged"))
    correction = json.decode<Signature>(record.json_at("corrected.0"))
    expect correctors_in(record) == ["ann"] and correction.member == staged.member
    expect 1h <= correction.at - staged.at < 61m
    expect ann.get("{x}/contents").body == a_takes_d()

    preview = ann.get("{x}/preview")
    expect changes_in(preview) == "a 30→51, b 30→9" and hhi_in(preview) == "3000.00→4600.00"
    expect preview.json_at("regrouped")
      == `[{"company":"d","name":"A company","before":"d","after":"a"}]`

    expect ann.get("/filings?status=staged").json_at("filings")
      == "[{ann.get(y).body},{record.body}]"
    expect record.text_at("title") == "A takes D"
    expect ann.get("/companies/d").body == d.body and d.int_at("version") == 1
  })
}

test "a correction replaces all of the contents, and the record names everyone who made one" {
  with_server(() => {
    (ann, sue) = open_market()
    (x, y) = (stage_and_correct(ann), stage(ann, deal([transfer_of_d(5, none, "c")])))
    sales = sold("c", 600, market: "m")
    filing = json.encode(Filing { title: "C's sales", sales_returns: [sales] })
    expect sue.put(y, filing).text_at("staged.name") == "ann"
    expect not ann.get("{y}/contents").contains("transfers")

    record = ann.put(building_on(y, 1), filing)
    expect correctors_in(record) == ["sue", "ann"]
    expect log_in("root").delete(member_path(log_in("root"), "sue")).status() == 204
    power_loss()
    start([])
    expect ann.get(y).body == record.body and ann.get("{y}/contents").body == filing
    expect changes_in(ann.get("{y}/preview")) == ""
    expect hhi_in(together(ann, [x, y])) == "3000.00→3600.00"
  })
}

test "a correction may name a newer company, and filings together don't show that it was made" {
  with_server(() => {
    (ann, sue) = open_duopoly()
    commit(sue, stage(ann, cleared_returns), 1)
    commit(sue, stage(ann, round_trip()), 2)
    x = stage(ann, deal([transfer_of_d(12, "b", "c")]))
    commit(sue, stage_rows(ann, [company_of("e")]), 3)
    to_e = deal([transfer_of_d(12, "b", "e")])
    expect ann.put(x, to_e).status() == 200

    both = together(ann, [x, stage(ann, to_e)])
    expect both.int_at("version") == 4 and changes_in(both) == "b 30→6, e 0→24"
    expect not both.contains("corrections") and not both.contains("overtaken")
  })
}

test "a correction is refused for its form, its id, its sender and then its companies" {
  with_server(() => {
    ((ann, _), bob) = (open_market(), hire("bob", :analyst))
    (x, withdrawn) = (stage_and_correct(ann), stage(ann, a_takes_d()))
    expect ann.delete(withdrawn).status() == 204
    record = ann.get(x)

    for client in [ann, bob] {
      for path in [x, withdrawn] {
        expect client.put(path, a_takes_d().replace("21", "0")).status() == 400
      }
    }

    to_z = deal([transfer_of_d(21, "b", "z")], "Z takes D")
    unknown = ann.put(x, to_z)
    expect unknown.status() == 422 and unknown.body == ann.post("/filings", to_z).body
    expect unknown.json_at("problems") == `[{"field":"transfers[0].to","fault":"unknown_company"}]`

    for filing in [deal([transfer_of_d(21, "b", "c")], "C takes D"), to_z] {
      expect bob.put(x, filing).status() == 403
      for path in ["/filings/unknown", withdrawn] { expect ann.put(path, filing).status() == 404 }
    }

    expect ann.get(x).body == record.body and ann.get("{x}/contents").body == a_takes_d()
  })
}

test "a correction can't empty a filing, though an upload may be empty" {
  with_server(() => {
    (ann, _) = open_market()
    p = stage_and_correct(ann)
    record = ann.get(p)
    for empty in [
      `{"title":"T"}`,
      `{"title":"T","companies":[],"sales_returns":[],"transfers":[]}`,
    ] {
      for path in [building_on(p, 1), building_on(p, 0), "/filings/unknown"] {
        expect ann.put(path, empty).status() == 400
      }

      expect ann.post("/filings", empty).status() == 201
    }

    expect ann.get(p).body == record.body and ann.get("{p}/contents").body == a_takes_d()
  })
}

test "a filing that's short of votes can be corrected, and a scenario can't" {
  with_server(() => {
    ((ann, sue), bob) = (open_market(), hire("bob", :analyst))
    z = stage(bob, deal([transfer_of_d(31, "b", "c")]))
    expect_short(bob.get("{z}/preview"), z, 0, 30)
    expect bob.put(z, deal([transfer_of_d(32, "b", "c")], "Still short")).status() == 200
    expect bob.put(z, deal([transfer_of_d(13, "b", "c")], "C buys in")).status() == 200
    expect changes_in(bob.get("{z}/preview")) == "b 30→17, c 0→13"

    preview = sue.get("{z}/preview")
    expect sue.post("{z}/scenario", review_from(preview)).status() == 200
    for client in [bob, ann, sue] { expect_conflict(client.put(z, a_takes_d()), "already_kept") }
    expect sue.get("{z}/scenario").body == preview.body
  })
}

test "a committed filing can't be corrected, and a corrected one is overtaken from its staging" {
  with_server(() => {
    ((ann, sue), bob) = (open_market(), hire("bob", :analyst))
    (x, l) = (stage_and_correct(ann), stage_rows(bob, [d_held(30, 25)]))
    expect sue.post("{x}/commit", review_from(sue.get("{x}/preview"))).status() == 200
    expect holders_in(ann.get("/companies/d?version=2")) == "a 51, b 9"
    expect correctors_in(ann.get(x)) == ["ann"]
    for client in [ann, bob, sue] {
      expect_conflict(client.put(x, a_takes_d()), "already_committed")
    }

    filing = Filing { title: "D's holders", companies: [d_held(51, 4)] }
    expect bob.put(l, json.encode(filing)).status() == 200
    preview = bob.get("{l}/preview")
    expect changes_in(preview) == "b 9→4"
    expect json.decode<Preview>(preview.body).overtaken_companies
      is [OvertakenCompany { company: "d", filed_in: 2, .. }]
    expect_conflict(sue.post("{l}/commit", review_from(preview)), "overtaken")
  })
}

test "a filing is corrected up to 50 times, and stays in just its author's quota" {
  with_server(() => {
    ((ann, sue), bob) = (open_market(), hire("bob", :analyst))
    paths = List.filled_by(100, _ => stage(bob, a_takes_d()))
    for votes in 1..=50 {
      expect bob.put(paths[0], deal([transfer_of_d(votes, none, "a")])).status() == 200
    }

    for filing in [a_takes_d(), deal([transfer_of_d(21, "b", "z")], "Z takes D")] {
      for client in [bob, sue] {
        expect_conflict(client.put(paths[0], filing), "too_many_corrections")
      }

      expect ann.put(paths[0], filing).status() == 403
    }

    expect bob.get(paths[0]).int_at("corrected.size") == 50
    expect bob.get("{paths[0]}/contents").body == deal([transfer_of_d(50, none, "a")])

    for _ in 0..100 { _ = stage(sue, a_takes_d()) }
    expect sue.put(paths[1], a_takes_d()).status() == 200
    expect bob.post("/filings", a_takes_d()).status() == 409
  })
}

test "a correction replaces another member's only if it builds on it" {
  with_server(() => {
    ((ann, sue), bob) = (open_market(), hire("bob", :analyst))
    drafts = Map.of([12, 21, 22, 23, 24], votes => (votes, deal([transfer_of_d(votes, none, "b")])))
    p = stage(ann, drafts[12])
    record = sue.put(p, drafts[21])
    expect record.status() == 200 and correctors_in(record) == ["sue"]

    older_copy = deal([transfer_of_d(12, none, "b")], "A new title")
    for query in ["", "?builds_on=0", "?builds_on=2", "?builds_on=18446744073709551617"] {
      expect_conflict(ann.put(p + query, older_copy), "stale_correction")
    }

    for wrong in ["-1", "x", "", "1.0", "%2B1", "1&builds_on=0"] {
      for client in [ann, bob] {
        expect client.put("{p}?builds_on={wrong}", older_copy).status() == 400
      }
    }

    to_z = deal([transfer_of_d(21, "b", "z")], "Z takes D")
    expect_conflict(ann.put(p, to_z), "stale_correction")
    expect ann.put(building_on(p, 1), to_z).status() == 422
    expect bob.put(p, older_copy).status() == 403
    expect ann.get(p).body == record.body and ann.get("{p}/contents").body == drafts[21]

    expect ann.put(building_on(p, 1), drafts[22]).status() == 200
    expect ann.put(p, drafts[23]).status() == 200
    expect_conflict(ann.put(building_on(p, 2), drafts[24]), "stale_correction")
    expect_conflict(sue.put(p, drafts[24]), "stale_correction")
    expect ann.get("{p}/contents").body == drafts[23]
    expect correctors_in(ann.get(p)) == ["sue", "ann", "ann"]
  })
}

test "a correction isn't its own to a new member who has its sender's name" {
  with_server(() => {
    ((ann, sue), root) = (open_market(), log_in("root"))
    typed = deal([transfer_of_d(12, "b", "a")])
    p = stage(ann, typed)
    expect sue.put(p, a_takes_d()).status() == 200
    expect root.delete(member_path(root, "sue")).status() == 204
    expect_conflict(hire("sue", :senior).put(p, typed), "stale_correction")
  })
}

test "a filing isn't its own to a new member who has its author's name" {
  with_server(() => {
    ((ann, _), root) = (open_duopoly(), log_in("root"))
    x = stage_and_correct(ann)
    record = ann.get(x)
    expect root.delete(member_path(root, "ann")).status() == 204

    new_ann = hire("ann", :analyst)
    expect new_ann.put(building_on(x, 1), a_takes_d()).status() == 403
    expect new_ann.delete(x).status() == 403
    expect new_ann.get(x).body == record.body and record.text_at("staged.name") == "ann"
  })
}

// `behind` is how far its `builds_on` is below the true count. `rows` says which lists have a row.
data Attempt { by: Seat, behind: Lag?, rows: [Bool; 3] }

type Lag = Int where -1 <= it <= 1

fn Attempt.filing(self, number: Int) -> Filing {
  Filing {
    title: "Attempt {number}",
    companies: if @rows[0] { [company_of("e")] } else { [] },
    sales_returns: if @rows[1] { [sold("d", 1, market: "m")] } else { [] },
    transfers: if @rows[2] { [transfer_of_d(1, none, "a")] } else { [] },
  }
}

test "a correction gets through just if it has rows, and its sender knows what it replaces" (
  attempts: [Attempt; 12],
) {
  with_server(() => {
    (ann, sue) = open_market()
    people = [ann, sue, log_in("root")]
    var contents = a_takes_d(), correctors = List<Int>()
    path = stage(ann, contents)
    for number, attempt in attempts {
      seen = attempt.behind.map(lag => correctors.size - lag)
      filing = json.encode(attempt.filing(number))
      reply = people[attempt.by].put(building_on(path, seen), filing)
      replaces_another = correctors.last() is some(last) and last != attempt.by
      if seen == -1 or not attempt.rows.has(true) {
        expect reply.status() == 400
      } else if seen == correctors.size or (seen is none and not replaces_another) {
        contents = filing
        correctors.push(attempt.by)
        expect reply.int_at("corrected.size") == correctors.size
      } else {
        expect_conflict(reply, "stale_correction")
      }

      expect ann.get("{path}/contents").body == contents
    }
  })
}

test "a filing that was never corrected is reviewed and decided on without a count of corrections" {
  with_server(() => {
    (ann, sue) = open_market()
    path = stage(ann, deal([transfer_of_d(10, "b", "a")]))
    for step in ["scenario", "commit"] {
      expect not sue.get("{path}/preview").contains("correct")
      expect_conflict(sue.post("{path}/{step}", reviewed(1, corrections: 1)), "stale_review")
      decided = sue.post("{path}/{step}", reviewed(1))
      expect decided.status() == 200 and not decided.contains("correct")
    }
  })
}

test "a filing that's corrected after its review isn't kept or committed without another" {
  (step, earlier) = (each("commit", "scenario"), each(0, 1))
  with_server(() => {
    (ann, sue) = open_market()
    harmless = deal([transfer_of_d(12, "b", "a")], "A buys in")
    x = stage(ann, harmless)
    for _ in 0..earlier { expect ann.put(x, harmless).status() == 200 }
    expect sue.get("{x}/preview").json_at("regrouped") == "[]"
    expect ann.put(x, a_takes_d()).status() == 200
    start([])

    expect_conflict(sue.post("{x}/{step}", reviewed(1, earlier)), "stale_review")
    expect_conflict(sue.post("{x}/commit", overwriting(1, true, earlier)), "stale_review")
    expect ann.get(x).text_at("status") == "staged" and ann.get("/groups").int_at("version") == 1
    expect sue.post("{x}/{step}", review_from(sue.get("{x}/preview"))).status() == 200
  })
}

test "of a correction and a decision at once, only one gets through" {
  step = each("commit", "scenario")
  with_server(() => {
    (ann, sue) = open_market()
    x = stage(ann, deal([transfer_of_d(12, "b", "a")], "A buys in"))
    replies = simulate(only: [], () => tasks.map_index(2, i => {
      if i == 0 { sue.post("{x}/{step}", reviewed(1)) } else { ann.put(x, a_takes_d()) }
    }))

    is_decided = replies[0].status() == 200
    expect replies.map(reply => reply.status()) == if is_decided { [200, 409] } else { [409, 200] }
    expect changes_in(ann.get("{x}/preview"))
      == if is_decided { "a 30→42, b 30→18" } else { "a 30→51, b 30→9" }
    expect holders_in(ann.get("/companies/d"))
      == if is_decided and step == "commit" { "a 42, b 18" } else { "a 30, b 30" }
  })
}

test "of two members' corrections at once, only one gets through" {
  builds_on: Int? = each(none, some(0))
  with_server(() => {
    (ann, sue) = open_market()
    x = stage(ann, deal([transfer_of_d(1, none, "a")], "Typed"))
    filings = [
      deal([transfer_of_d(2, none, "a")], "ann"),
      deal([transfer_of_d(3, none, "a")], "sue"),
    ]
    senders = [ann, sue]
    replies = simulate(only: [], () => {
      tasks.map_index(2, i => senders[i].put(building_on(x, builds_on), filings[i]))
    })

    winner = if replies[0].status() == 200 { 0 } else { 1 }
    expect_conflict(replies[1 - winner], "stale_correction")
    expect ann.get(x).body == replies[winner].body
    expect correctors_in(replies[winner]) == [["ann", "sue"][winner]]
    expect ann.get("{x}/contents").body == filings[winner]
  })
}

test "one member's corrections at once are all recorded, and a preview counts those that it shows" {
  with_server(() => {
    (ann, sue) = open_market()
    x = stage(ann, deal([transfer_of_d(1, none, "a")], "Typed"))
    replies = simulate(only: [], () => tasks.map_index(3, i => match i {
      0 => ann.put(x, deal([transfer_of_d(2, none, "a")], "Two"))
      1 => ann.put(x, deal([transfer_of_d(3, none, "a")], "Three"))
      else => sue.get("{x}/preview")
    }))

    record = ann.get(x)
    order = [0, 1].sorted_by(i => replies[i].int_at("corrected.size"))
    expect correctors_in(record) == ["ann", "ann"]
    expect record.text_at("title") == ["Two", "Three"][order[1]]

    changes = ["a 30→31"] + order.map(i => "a 30→{32 + i}")
    shown = json.decode<Preview>(replies[2].body).corrections else 0
    expect changes_in(replies[2]) == changes[shown]
    expect changes_in(ann.get("{x}/preview")) == changes[2]
  })
}

test "whatever fails, a correction is saved whole and with its record, or not at all" {
  with_server(() => {
    (ann, _) = open_market()
    typed = deal([transfer_of_d(12, "b", "a")], "A buys in")
    x = stage(ann, typed)
    uncorrected = ann.get(x)
    retrying = ann.with_header("idempotency-key", "once")
    reply = simulate(() => retrying.put(x, a_takes_d()))

    is_saved = ann.get(x).body != uncorrected.body
    expect is_saved or reply.end is not :status(200)
    expect ann.get("{x}/contents").body == if is_saved { a_takes_d() } else { typed }

    expect retrying.put(x, a_takes_d()).status() == 200
    power_loss()
    start([])
    record = ann.get(x)
    expect correctors_in(record) == ["ann"] and record.text_at("title") == "A takes D"
    expect ann.get("{x}/contents").body == a_takes_d()
  })
}
