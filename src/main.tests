// These tests run the real server on a simulated network, disk and clock.
import server/scenarios { TestClient, anonymous, as_user }

with scenarios

fn with_server(scene: fn()) { scenarios.run(main, scene) }

fn sign_up(name: Str) -> TestClient {
  as_user(name).with_login(anonymous().post("/join", "name={name}&password={name}+password", :form))
}

const three_companies = `{"title":"Three companies","companies":[`
  + `{"id":"alder","name":"Alder","total_votes":100,"holdings":[]},`
  + `{"id":"birch","name":"Birch","total_votes":100,"holdings":[]},`
  + `{"id":"cedar","name":"Cedar","total_votes":100,"holdings":`
  + `[{"holder":"alder","votes":60},{"holder":"birch","votes":40}]}]}`

test "holdings may reach a company's total votes, but not exceed them" {
  with_server(() => {
    ann = sign_up("ann")
    expect ann.post("/filings", three_companies).status() == 201

    refused = ann.post("/filings", three_companies.replace("40", "41"))
    expect refused.status() == 400 and refused.text_at("field") == "companies[2]"
    expect refused.contains("exceed its total votes")
  })
}

test "votes and ids that are out of range are refused" {
  with_server(() => {
    ann = sign_up("ann")
    for (good, bad) in [
      ("40", "-1"),
      ("40", "0"),
      ("40", "9223372036854775807"),
      ("birch", "Birch"),
    ] {
      expect ann.post("/filings", three_companies.replace(good, bad)).status() == 400
    }
  })
}
