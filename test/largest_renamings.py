#!/usr/bin/env python3
"""Previews the most changes of names and totals on the built server."""
from harness import MAX_ROWS, MAX_VOTES, company, long_id, run


def renamed(server):
    """Ten filings of the most rows, each of which gives a company another name and total."""
    count = 10 * MAX_ROWS
    server.load("companies", [company(n, []) for n in range(count)])

    before, after = {"name": "n" * 400, "total_votes": MAX_VOTES}, {"name": "m" * 280, "total_votes": 1}
    batches = [range(at, at + MAX_ROWS) for at in range(0, count, MAX_ROWS)]
    paths = [server.stage(companies=[company(n, []) | after for n in batch]) for batch in batches]
    assert server.together(paths[::-1])["companies_changed"] == [
        {"company": long_id(n), "before": before, "after": after} for n in range(count)
    ]


run(renamed)
