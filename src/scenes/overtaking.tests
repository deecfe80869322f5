// Filings that others have overtaken since they were staged.
import json
import random
import server/scenarios { Reply, move_clock, start }
import ../company { Holding }
import ../filing { Filing }
import ../fixtures { similar_deal, sold, transfer_of_d }
import ../overtaken { OvertakenCompany }
import ../preview { Preview }
import ../transfer { Transfer }
import ./office {
  after_three_deals, changes_in, cleared_returns, commit, companies_changed_in, company_of, d_held,
  deal, expect_conflict, expect_nothing_overtaken, expect_short, filled_lists_in, hire, holders_in,
  holders_of, keep, open_duopoly, open_market, overwriting, reviewed, round_trip, stage, stage_rows,
  with_server,
}

with scenarios

test "an older upload doesn't undo a newer one unasked" {
  with_server(() => {
    (_, sue) = open_market()
    older = stage_rows(sue, [d_held(30, 25)])
    commit(sue, stage_rows(sue, [d_held(45, 30)]), 1)

    expect_conflict(sue.post("{older}/commit", reviewed(2)), "overtaken")
    expect sue.get("/companies/d").json_at("company") == json.encode(d_held(45, 30))
  })
}

test "a preview lists what's overtaken as of its version, and a senior analyst may overwrite it" {
  with_server(() => {
    (ann, sue) = open_market()
    x = stage_rows(ann, [d_held(30, 25)], [sold("d", 600, market: "m")])
    y = stage_rows(ann, [d_held(45, 30)], [sold("d", 700, market: "m")])
    for path in [x, y] { expect_nothing_overtaken(ann.get("{path}/preview")) }

    commit(sue, y, 1)
    expect_nothing_overtaken(ann.get("{y}/preview"))
    on_two = ann.get("{x}/preview")
    expect on_two.int_at("version") == 2
    expect on_two.json_at("overtaken_companies")
      == `[{"company":"d","filed_in":2,"registered":` + json.encode(d_held(45, 30)) + `}]`
    expect on_two.json_at("overtaken_returns")
      == `[{"market":"m","seller":"d","filed_in":2,"registered":`
        + json.encode(sold("d", 700, market: "m"))
        + `}]`

    expect_conflict(sue.post("{x}/commit", overwriting(1)), "stale_review")
    expect_conflict(sue.post("{x}/commit", reviewed(1)), "stale_review")
    expect_conflict(sue.post("{x}/commit", reviewed(2)), "overtaken")
    expect_conflict(sue.post("{x}/commit", overwriting(2, false)), "overtaken")
    expect ann.post("{x}/commit", overwriting(2)).status() == 403
    expect ann.get("/groups").int_at("version") == 2 and ann.get(x).text_at("status") == "staged"
    keep(sue, x, 2)

    // Listing a company again overtakes, even with no change. A return in another market doesn't.
    z = stage_rows(ann, [d_held(45, 30)])
    w = stage_rows(ann, [], [sold("d", 10, market: "n")])
    commit(sue, z, 2)
    start([])
    expect_nothing_overtaken(ann.get("{w}/preview"))
    on_three = ann.get("{x}/preview")
    expect on_three.int_at("overtaken_companies.0.filed_in") == 3
    expect on_three.int_at("overtaken_returns.0.filed_in") == 2
    expect ann.get("{x}/scenario").body == on_two.body

    expect_conflict(sue.post("{x}/commit", reviewed(3)), "overtaken")
    commit(sue, x, 3, overwrite: true)

    // The other sellers in the market sell 800.
    for (version, d, sales) in [(4, d_held(30, 25), 1_400), (3, d_held(45, 30), 1_500)] {
      expect ann.get("/companies/d?version={version}").json_at("company") == json.encode(d)
      expect ann.get("/markets/m?version={version}").int_at("figures.outside_sales") == sales
    }

    expect ann.get("{x}/preview").body == on_three.body
  })
}

test "a new company is overtaken too, whichever was staged first and whatever the clock says" {
  (winner, clock_change) = (each(0, 1), each(0s, -1h))
  with_server(() => {
    sue = hire("sue", :senior)
    paths = List.filled_by(2, _ => stage_rows(sue, [company_of("e")]))
    move_clock(clock_change)
    commit(sue, paths[winner], 0)

    preview = json.decode<Preview>(sue.get("{paths[1 - winner]}/preview").body)
    expect preview.overtaken_companies is [OvertakenCompany { company: "e", filed_in: 1, .. }]
    expect_conflict(sue.post("{paths[1 - winner]}/commit", reviewed(1)), "overtaken")
  })
}

test "a later list of holders overtakes a transfer, which can then apply on top" {
  with_server(() => {
    (ann, sue) = after_three_deals()
    t = stage(ann, deal([transfer_of_d(5, "a", none)]))
    too_many = stage(ann, deal([transfer_of_d(55, "a", none)]))
    d = company_of("d", [Holding { holder: "a", votes: 50 }, Holding { holder: "c", votes: 20 }])
    commit(sue, stage_rows(ann, [d]), 4)
    commit(sue, stage(ann, deal([transfer_of_d(1, none, "b")])), 5)
    start([])

    preview = ann.get("{t}/preview")
    expect changes_in(preview) == "a 50→45"
    expect preview.int_at("overtaken_companies.size") == 1
    expect preview.text_at("overtaken_companies.0.company") == "d"
    expect preview.int_at("overtaken_companies.0.filed_in") == 6
    expect holders_in(preview, "overtaken_companies.0.registered") == "a 50, c 20, b 1"

    expect_short(sue.post("{too_many}/commit", reviewed(6)), too_many, 0, 50)
    expect_conflict(sue.post("{t}/commit", reviewed(6)), "overtaken")
    commit(sue, t, 6, overwrite: true)
    expect holders_in(ann.get("/companies/d?version=7")) == "a 45, c 20, b 1"
    expect ann.get("{t}/preview").body == preview.body
  })
}

fn overtaken_in(preview: Reply) -> Text {
  overtaken = json.decode<Preview>(preview.body).overtaken_companies
  overtaken.map(it => "{it.company} in {it.filed_in}: {holders_of(it.registered)}").join("; ")
}

test "a deal that's uploaded twice is made twice only by choice, or if it's staged after the first" {
  with_server(() => {
    (ann, sue) = open_market()
    x = stage(ann, deal([transfer_of_d(12, "b", "a")]))
    y = stage(ann, deal([transfer_of_d(12, "b", "a")]))
    z = stage(ann, deal([transfer_of_d(5, "b", "a")]))
    w = stage(ann, deal([transfer_of_d(12, none, "a")]))
    expect companies_changed_in(ann.get("{x}/preview")) == []

    commit(sue, x, 1)
    on_two = ann.get("{y}/preview")
    expect changes_in(on_two) == "a 42→54, b 18→6"
    expect overtaken_in(on_two) == "d in 2: a 42, b 18"
    expect_conflict(sue.post("{y}/commit", reviewed(2)), "overtaken")
    keep(sue, y, 2)
    for path in [x, z, w] { expect_nothing_overtaken(ann.get("{path}/preview")) }
    commit(sue, z, 2)

    start([])
    on_three = ann.get("{y}/preview")
    expect overtaken_in(on_three) == "d in 3: a 47, b 13"
    commit(sue, y, 3, overwrite: true)
    expect holders_in(ann.get("/companies/d?version=4")) == "a 59, b 1"
    expect ann.get("{y}/preview").body == on_three.body
    expect ann.get("{y}/scenario").body == on_two.body
    expect_nothing_overtaken(ann.get("{x}/preview"))

    commit(sue, w, 4)
    late_copy = ann.get("{stage(ann, deal([transfer_of_d(12, none, "a")]))}/preview")
    expect changes_in(late_copy) == "a 71→83"
    expect_nothing_overtaken(late_copy)
  })
}

test "transfers that cancel out change nothing, but overtake a list of holders" {
  with_server(() => {
    (ann, sue) = open_duopoly()
    commit(sue, stage(ann, cleared_returns), 1)
    (l, there_and_back) = (stage_rows(ann, [d_held(60, 30)]), stage(ann, round_trip()))
    expect filled_lists_in(ann.get("{there_and_back}/preview")) == []

    commit(sue, there_and_back, 2)
    expect overtaken_in(ann.get("{l}/preview")) == "d in 3: a 60, b 30"
    expect_conflict(sue.post("{l}/commit", reviewed(3)), "overtaken")
  })
}

data PendingDeal { path: Text, filing: Filing, made_since: List<Transfer> = [] }

test "no commit repeats a transfer made since its staging, unless it overwrites" (seed: u32) {
  with_server(() => {
    (ann, sue) = open_market()
    var rng = random.new(seed), pending = List<PendingDeal>()
    for version in 1..=8 {
      for _ in 0..2 {
        filing = similar_deal(edit rng)
        pending.push(PendingDeal { path: stage(ann, json.encode(filing)), filing })
      }

      var deal = pending.remove(rng.below(pending.size))
      corrections = rng.below(2)
      if corrections > 0 {
        deal.filing = similar_deal(edit rng)
        expect ann.put(deal.path, json.encode(deal.filing)).status() == 200
      }

      repeats = deal.filing.all_transfers().filter(transfer => deal.made_since.has(transfer))
      preview = json.decode<Preview>(sue.get("{deal.path}/preview").body)
      expect preview.overtaken_companies.map(it => it.company)
        == Set.of(repeats.map(it => it.company)).keys().sorted()

      var reply = sue.post("{deal.path}/commit", reviewed(version, corrections))
      if not repeats.is_empty() {
        expect_conflict(reply, "overtaken")
        reply = sue.post("{deal.path}/commit", overwriting(version, true, corrections))
      }

      expect reply.status() == 200
      for edit other in pending { other.made_since.extend(deal.filing.all_transfers()) }
    }
  })
}
