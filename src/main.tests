// These tests try every route. Those on one subject are in scenes/.
import server/access_test { Customer }
import server/request_search
import server/scenarios
import ./scenes/office { hire, log_in, reviewed, stage, three_companies, together, with_server }

with scenarios

// Two members, and a filing of each status.
fn set_up_office(name: Str) -> Customer {
  (senior, analyst) = (hire("{name}-senior", :senior), hire(name, :analyst))
  filing = three_companies.replace("Three", name)
  for step in ["commit", "scenario"] {
    version = senior.get("/groups").int_at("version")
    expect senior.post("{stage(analyst, filing)}/{step}", reviewed(version)).status() == 200
  }

  paths = List.filled_by(2, _ => stage(analyst, filing))
  expect analyst.put(paths[0], filing).status() == 200
  expect together(analyst, paths).status() == 200
  expect analyst.get("/companies/alder").status() == 200
  expect analyst.get("/markets/cement").status() == 200
  Customer {
    people: [log_in("root"), senior, analyst],
    refused: [
      (analyst, "POST /filings/:id/commit"),
      (analyst, "POST /filings/:id/scenario"),
      (analyst, "/members/*"),
      (senior, "/members/*"),
    ],
  }
}

test "each route refuses strangers, and roles that may not use it" {
  set_time_limit(5m)
  access_test.run(with_server, set_up_office, [:shared("/*")])
}

test "no sequence of requests breaks a rule" (seed: request_search.Seed) {
  set_time_limit(120s)
  request_search.run(with_server, seed, set_up_office)
}
