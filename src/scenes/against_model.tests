// Compares all that the server shows of generated filings with the slow model.
import json
import random
import server/scenarios { TestClient, power_loss, start }
import ../company { Company }
import ../control { Finding }
import ../filing { Filing }
import ../fixtures { tangled_filing }
import ../model { ModelRegister, expect_evidence, expect_preview, heads_in_model }
import ../preview { Comparison, Preview }
import ./office {
  expect_conflict, expect_short, hire, overwriting, reviewed, stage, together, with_server,
}

with scenarios

fn expect_groups(client: TestClient, register: ModelRegister) {
  heads = heads_in_model(register.companies)
  ids = heads.keys().sorted()
  groups = ids.filter(id => heads[id] == id).map(head => {
    json.object().put("head", head).put("members", ids.filter(id => heads[id] == head)).finish()
  })

  expect client.get("/groups?version={register.version}").json_at("groups")
    == "[{groups.join(",")}]"
  for id in ids {
    shown = client.get("/companies/{id}?version={register.version}")
    expect json.decode<Company>(shown.json_at("company")) == register.companies[id]
    expect shown.text_at("group") == heads[id]
    expect_evidence(register.companies, id, json.decode<List<Finding>>(shown.json_at("controls")))
  }
}

fn expect_markets(client: TestClient, register: ModelRegister) {
  listed = client.get("/markets?version={register.version}")
  expect listed.int_at("markets.size") == register.markets().size
  for at, market in register.markets() {
    shown = client.get("/markets/{market}?version={register.version}")
    expect shown.json_at("figures") == json.encode(register.figures(market))
    expect listed.text_at("markets.{at}.market") == market
    for field in ["outside_sales", "hhi", "cr4"] {
      expect listed.json_at("markets.{at}.{field}") == shown.json_at("figures.{field}")
    }
  }
}

// `kept` and `committed` are the versions that it was decided on.
data ModelFiling {
  path: Text,
  filing: Filing,
  staged_on: Int,
  corrections: Int = 0,
  kept: Int? = none,
  committed: Int? = none,
}

fn expect_previews(client: TestClient, sent: ModelFiling, versions: [ModelRegister]) {
  for (route, version) in [
    ("preview", some(sent.committed else versions.size - 1)),
    ("scenario", sent.kept),
  ] {
    reply = client.get("{sent.path}/{route}")
    if version is some(number) and versions[number].shortfall(sent.filing) is some(short) {
      expect_short(reply, sent.path, short.transfer, short.available)
    } else if version is some(number) {
      preview = json.decode<Preview>(reply.body)
      expect (preview.corrections else 0) == sent.corrections
      expect_preview(
        preview.comparison.value,
        versions[number],
        versions[number].after(sent.filing),
      )
      expect (preview.overtaken_companies, preview.overtaken_returns)
        == versions[number].overtaken(sent.filing, sent.staged_on)
    } else {
      expect reply.status() == 404
    }
  }
}

// Previews some of the filings that haven't been committed, in any order.
fn expect_together(
  client: TestClient,
  edit rng: random.Rng,
  filings: [ModelFiling],
  latest: ModelRegister,
) {
  var open = filings.filter(sent => sent.committed is none)
  if open.size < 2 { return }
  rng.shuffle(edit open)
  open.truncate(2 + rng.below(3))

  reply = together(client, open.map(sent => sent.path))
  var after = copy latest
  for sent in open {
    after = after.after(sent.filing) catch short {
      return expect_short(reply, sent.path, short.transfer, short.available)
    }
  }

  expect_preview(json.decode_strict<Comparison>(reply.body), latest, after)
}

// Sends new contents for one of the filings, whatever its status.
fn try_correction(
  client: TestClient,
  edit rng: random.Rng,
  edit filings: List<ModelFiling>,
  latest: ModelRegister,
) {
  edit chosen = filings[rng.below(filings.size)]
  filing = tangled_filing(edit rng, latest.companies)
  reply = client.put(chosen.path, json.encode(filing))
  if filing.companies == [] and filing.sales_returns == [] and (filing.transfers else []) == [] {
    expect reply.status() == 400
    return
  }

  if chosen.committed is not none { return expect_conflict(reply, "already_committed") }
  if chosen.kept is not none { return expect_conflict(reply, "already_kept") }

  chosen.filing = filing
  chosen.corrections += 1
  expect reply.int_at("corrected.size") == chosen.corrections
}

// Filings are corrected and decided out of order, so some land on versions that came after they
// were staged.
test "every version, preview and scenario that the server shows is the model's" (seed: u32) {
  with_server(() => {
    sue = hire("sue", :senior)
    var rng = random.new(seed), filings = List<ModelFiling>()
    var versions: List<ModelRegister> = [ModelRegister {}]
    for _ in 0..10 {
      latest = copy versions[versions.size - 1]
      filing = tangled_filing(edit rng, latest.companies)
      path = stage(sue, json.encode(filing))
      filings.push(ModelFiling { path, filing, staged_on: latest.version })
      if rng.below(2) == 0 { try_correction(sue, edit rng, edit filings, latest) }
      expect_together(sue, edit rng, filings, latest)

      edit chosen = filings[rng.below(filings.size)]
      review = reviewed(latest.version, chosen.corrections)
      keeps = rng.below(3) == 0
      is_open = chosen.committed is none and not (keeps and chosen.kept is not none)
      if is_open and latest.shortfall(chosen.filing) is some(short) {
        step = if keeps { "scenario" } else { "commit" }
        refusal = sue.post("{chosen.path}/{step}", review)
        expect_short(refusal, chosen.path, short.transfer, short.available)
        continue
      }

      is_overtaken = latest.overtaken(chosen.filing, chosen.staged_on) is not ([], [])
      if is_open and is_overtaken {
        expect_conflict(sue.post("{chosen.path}/commit", review), "overtaken")
      }

      overwrite = is_overtaken or rng.below(2) == 0
      reply = if keeps {
        sue.post("{chosen.path}/scenario", review)
      } else {
        sue.post("{chosen.path}/commit", overwriting(latest.version, overwrite, chosen.corrections))
      }

      expect reply.status() == if is_open { 200 } else { 409 }
      if is_open and keeps {
        chosen.kept = latest.version
      } else if is_open {
        chosen.committed = latest.version
        versions.push(latest.after(chosen.filing))
      }
    }

    power_loss()
    start([])
    for register in versions {
      expect_groups(sue, register)
      expect_markets(sue, register)
    }

    for sent in filings {
      expect sue.get("{sent.path}/contents").body == json.encode(sent.filing)
      expect_previews(sue, sent, versions)
    }
  })
}
