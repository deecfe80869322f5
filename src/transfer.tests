import random
import ./fixtures { companies_with, tangled_companies, tangled_transfers, transfer_of_d }
import ./model { transfers_in_model }

// Starts with a and b holding 30 each of d's 100 votes.
fn holders_after(transfers: [Transfer]) -> Text {
  var companies = companies_with([("a", 30, "d"), ("b", 30, "d")])
  make_transfers(edit companies, transfers)
  companies["d"].holdings.map(holding => "{holding.holder} {holding.votes}").join(", ")
}

test "a holding of zero goes, a new holder goes last, and others keep their places" {
  expect holders_after([transfer_of_d(10, "a", "b")]) == "a 20, b 40"
  expect holders_after([transfer_of_d(30, "a", "c")]) == "b 30, c 30"
  expect holders_after([transfer_of_d(40, none, "d")]) == "a 30, b 30, d 40"
  expect holders_after([
    transfer_of_d(30, "a", none),
    transfer_of_d(1, none, "c"),
    transfer_of_d(30, none, "a"),
    transfer_of_d(1, none, "c"),
  ]) == "b 30, c 2, a 30"
}

test "a giver has only the votes that have reached it by its turn" {
  (buy, sell) = (transfer_of_d(10, "a", "c"), transfer_of_d(10, "c", none))
  expect holders_after([buy, sell]) == "a 20, b 30"
  expect holders_after([sell, buy]) fails Shortfall { transfer: 0, available: 0 }
  expect holders_after([buy, sell, transfer_of_d(51, none, "a")]) fails Shortfall {
    transfer: 2,
    available: 50,
  }
}

test "transfers give the model's holdings, or fall short where it does and change nothing" {
  var rng = random.new(7), shortfalls = 0, long_runs = 0
  for _ in 0..3_000 {
    before = tangled_companies(edit rng)
    transfers = tangled_transfers(edit rng, before)
    var after = copy before
    make_transfers(edit after, transfers) catch short {
      expect transfers_in_model(before, transfers) fails short
      expect after == before
      shortfalls += 1
      continue
    }

    expect after == transfers_in_model(before, transfers)
    if transfers.size > 5 { long_runs += 1 }
  }

  expect shortfalls >= 300 and long_runs >= 300
}
