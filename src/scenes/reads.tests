// Reading companies, groups and markets.
import server/scenarios
import ./office { open_duopoly, open_office, with_server }

with scenarios

test "groups and markets can be read at any version" {
  with_server(() => {
    (ann, _) = open_office()
    expect ann.get("/groups").json_at("groups")
      == `[{"head":"alder","members":["alder","cedar"]},{"head":"birch","members":["birch"]}]`
    expect ann.get("/markets").json_at("markets")
      == `[{"market":"cement","outside_sales":1000,"hhi":5800.00,"cr4":100.00}]`

    cement = ann.get("/markets/cement")
    expect cement.int_at("figures.internal_sales") == 250
    expect cement.json_at("figures.shares.0") == `{"group":"alder","sales":700,"percent":70.00}`

    expect ann.get("/groups?version=0").body == `{"version":0,"groups":[]}`
    expect ann.get("/markets?version=0").body == `{"version":0,"markets":[]}`
    expect ann.get("/markets/cement?version=0").status() == 404
  })
}

test "a version has to be a number that the register has reached" {
  with_server(() => {
    (ann, _) = open_duopoly()
    for wrong in ["-1", "x"] { expect ann.get("/groups?version={wrong}").status() == 400 }
    expect ann.get("/markets?version=2").status() == 404
  })
}
