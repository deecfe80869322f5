#!/usr/bin/env python3
"""Corrects the largest filings on the built server, as often as the limit allows."""
from harness import MAX_ROWS, company, long_id, run


def retyped(server):
    """A filing of the most rows and nearly the most bytes, all of which each correction changes."""

    def companies(turn):
        return [company(n, [0]) | {"name": f"{turn:02}" * 88} for n in range(MAX_ROWS)]

    path = server.stage(companies=companies(0))
    strangers = [{"buyer": "x", "amount": 0}] * 140_000
    filed = {"seller": long_id(0), "market": "cement", "total": 0, "sales": strangers}
    refusal = server.correct(path, 422, companies=[company(0, [])], sales_returns=[filed])
    assert len(refusal["problems"]) == len(strangers)

    for turn in range(1, 51):
        record = server.correct(path, companies=companies(turn))
    assert server.correct(path, 409, companies=companies(51))["error"] == "too_many_corrections"

    server.kill()
    server.start()
    assert server.call(path) == record
    assert server.call(path + "/contents")["companies"] == companies(50)
    assert server.call(path + "/preview")["corrections"] == 50
    server.decide(path + "/commit", reviewed_corrections=50)
    assert server.call("/companies/" + long_id(7))["company"] == companies(50)[7]


run(retyped)
