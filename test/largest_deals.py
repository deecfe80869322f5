#!/usr/bin/env python3
"""Previews and commits the costliest transfers on the built server, alone and together."""
import time

from harness import MAX_ROWS, MAX_VOTES, company, long_id, run


def transfer(number, giver, receiver, votes):
    sides = {"from": giver, "to": receiver}
    named = {side: long_id(it) for side, it in sides.items() if it is not None}
    return {"company": long_id(number), "votes": votes, **named}


def buyout(server):
    """A company with 50,000 holders, 10,000 of whom sell out to another in each filing."""
    count, stake = 50_000, MAX_VOTES // 50_000
    server.load("companies", [company(n, []) | {"name": "A holder"} for n in range(count + 1)])
    batches = [range(at, at + MAX_ROWS) for at in range(0, count, MAX_ROWS)]
    for batch in batches:
        server.load("transfers", [transfer(count, None, n, stake) for n in batch])

    last = count - 1
    sales = [[transfer(count, n, last, stake) for n in batch] for batch in batches[:3]]
    paths = [server.stage(transfers=it) for it in sales]
    assert server.together(paths)["regrouped"][0]["after"] == long_id(last)

    started = time.monotonic()
    assert len(server.call(paths[0] + "/preview")["holdings_changed"]) == MAX_ROWS + 1
    server.decide(paths[0] + "/commit")
    assert time.monotonic() - started < 10

    holdings = server.call("/companies/" + long_id(count))["company"]["holdings"]
    assert [it["holder"] for it in holdings] == [long_id(n) for n in range(MAX_ROWS, count)]
    assert holdings[-1]["votes"] == (MAX_ROWS + 1) * stake


def deals(server):
    """Ten filings, each of which transfers votes in nearly every company of a full register."""
    holders, held = range(19), range(19, MAX_ROWS + 18)
    server.load("companies", [company(n, []) for n in range(20)])
    server.load("companies", [company(n, holders) for n in held])

    # There's room for one more holding, and not for two, even if a later filing would free it.
    sides = [(None, 20), (None, 21), (20, None), (22, None)]
    small = [transfer(19, giver, receiver, 1) for giver, receiver in sides]
    grow, grow_more, shrink, short = [server.stage(transfers=[it]) for it in small]
    both = server.stage(transfers=small[:2])
    assert len(server.together([grow, shrink, grow_more])["holdings_changed"]) == 1
    refusal = server.decide(both + "/commit", 409)
    assert refusal["error"] == "conflict"
    assert server.together([grow, grow_more, shrink, short], 409) == refusal
    assert server.together([short, both], 409)["error"] == "short_of_votes"

    stake = MAX_VOTES // len(holders)
    paths = [server.stage(transfers=[transfer(n, it, 18, stake) for n in held]) for it in range(10)]
    preview = server.together(paths)
    assert len(preview["regrouped"]) == len(held)
    assert len(preview["holdings_changed"]) == 11 * len(held)

    server.load("companies", [company(n, holders) for n in held])
    assert len(server.call(paths[0] + "/preview")["overtaken_companies"]) == len(held)
    server.decide(paths[0] + "/scenario")
    server.decide(paths[0] + "/commit", overwrite=True)


def repeats(server):
    """A deal of the most transfers, each in another company, that's uploaded twice."""
    server.load("companies", [company(n, []) for n in range(MAX_ROWS)])
    deal = [transfer(n, None, 0, 1) for n in range(MAX_ROWS)]
    copy = server.stage(transfers=deal)
    server.load("transfers", deal)

    overtaken = server.call(copy + "/preview")["overtaken_companies"]
    assert [it["company"] for it in overtaken] == [it["company"] for it in deal]
    assert server.decide(copy + "/commit", 409)["error"] == "overtaken"
    server.decide(copy + "/commit", overwrite=True)


run(buyout, deals, repeats)
