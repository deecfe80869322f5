#!/usr/bin/env python3
"""Fills the built server's register to its quota in the costliest shapes, and reads it back."""
import json
import os
import subprocess
import time
import urllib.error
import urllib.request

MAX_BODY = 4 << 20
MAX_ROWS = 10_000
MAX_AMOUNT = 10**13
MAX_VOTES = 10**15
LOGIN = {"name": "root", "password": "a long password"}


class Server:
    def __init__(self, folder):
        self.folder, self.version, self.headers = folder, 0, {"content-type": "application/json"}

    def start(self):
        settings = {"DATA": self.folder, "ADMIN_NAME": "root", "ADMIN_PASSWORD": LOGIN["password"]}
        self.process = subprocess.Popen(
            [os.environ["PROGRAM"]], env=os.environ | settings, stdout=subprocess.PIPE
        )
        assert self.process.stdout.readline(), "the server didn't start"
        self.headers["authorization"] = "Bearer " + self.call("/login", LOGIN)["token"]

    def kill(self):
        self.process.kill()
        self.process.wait()

    def call(self, path, body=None, status=200):
        data = None if body is None else json.dumps(body).encode()
        started = time.monotonic()
        try:
            reply = urllib.request.urlopen(
                urllib.request.Request(os.environ["URL"] + path, data, self.headers), timeout=60
            )
        except urllib.error.HTTPError as refusal:
            reply = refusal
        text = reply.read()
        print(f"{self.folder} {path}: {len(text)} bytes in {time.monotonic() - started:.2f} s")
        assert reply.status == status, (path, reply.status, text[:300])
        return json.loads(text)

    def stage(self, **rows):
        return "/filings/" + self.call("/filings", {"title": "Large", **rows}, 201)["id"]

    def decide(self, path, status=200, **choices):
        return self.call(path, {"reviewed_version": self.version, **choices}, status)

    def together(self, paths, status=200):
        ids = ",".join(path.removeprefix("/filings/") for path in paths)
        return self.call("/previews?filings=" + ids, status=status)

    def load(self, kind, rows):
        """Commits the rows in filings that are as large as the limits allow."""
        longest = max(len(json.dumps(row)) + 2 for row in rows)
        step = min(MAX_ROWS, (MAX_BODY - 100) // longest)
        for at in range(0, len(rows), step):
            self.decide(self.stage(**{kind: rows[at : at + step]}) + "/commit")
            self.version += 1


def long_id(number):
    return f"{number:064}"


def company(number, holders):
    holdings = [{"holder": long_id(it), "votes": MAX_VOTES // len(holders)} for it in holders]
    return {"id": long_id(number), "name": "n" * 400, "total_votes": MAX_VOTES, "holdings": holdings}


def sales_return(seller, market):
    sales = [{"amount": MAX_AMOUNT}]
    return {"seller": long_id(seller), "market": market, "total": MAX_AMOUNT, "sales": sales}


def ring(server):
    """One circle of control, which a filing cuts into a chain with the last id at its top."""
    count = 100_000
    top = count - 1
    server.load("companies", [company(top, [])] + [company(n, [n + 1]) for n in range(top)][::-1])
    server.load("companies", [company(top, [0])])
    server.decide(server.stage(companies=[company(count, [])]) + "/commit", status=409)

    path = server.stage(companies=[company(top, [])])
    preview = server.call(path + "/preview")
    assert len(preview["regrouped"]) == count
    assert {(it["before"], it["after"]) for it in preview["regrouped"]} == {(long_id(0), long_id(top))}
    server.decide(path + "/scenario")

    server.kill()
    server.start()
    assert server.call(path + "/scenario") == preview
    assert len(server.call("/companies/" + long_id(5))["controls"]) == count - 1
    assert [len(group["members"]) for group in server.call("/groups")["groups"]] == [count]


def crowd(server):
    """One market of equal sellers, a tenth of which are bought by another."""
    count = 66_660
    server.load("companies", [company(n, []) for n in range(count)])
    server.load("sales_returns", [sales_return(n, "cement") for n in range(count)])
    assert server.call("/markets")["markets"][0]["outside_sales"] == count * MAX_AMOUNT
    assert len(server.call("/markets/cement")["figures"]["shares"]) == count

    bought = [company(n, [0]) | {"name": "Bought"} for n in range(1, count // 10)]
    path = server.stage(companies=bought)
    assert server.call(path + "/contents")["companies"] == bought
    after = server.call(path + "/preview")["markets"][0]["after"]
    assert (after["shares"][0]["percent"], after["hhi"]) == (10, 100.14)


def fan(server):
    """Companies that are held in tiny parts by one parent's subsidiaries, each with a market."""
    subsidiaries = range(1, 33_000)
    server.load("companies", [company(0, [])] + [company(n, [0]) for n in subsidiaries])
    server.load("sales_returns", [sales_return(n, long_id(n)) for n in subsidiaries])
    server.load("companies", [company(n, subsidiaries) for n in (40_000, 40_001)])
    assert server.call("/companies/" + long_id(40_000))["group"] == long_id(0)
    assert len(server.call("/markets")["markets"]) == len(subsidiaries)

    strangers = [{"buyer": "x", "amount": 0}] * 140_000
    filed = sales_return(0, "cement") | {"total": 0, "sales": strangers}
    refusal = server.call("/filings", {"title": "Strangers", "sales_returns": [filed]}, 422)
    assert len(refusal["problems"]) == len(strangers)


def overtaken(server):
    """A filing of the most rows, which between them would overwrite a whole, full register."""
    server.load("companies", [company(0, [])])

    def returns(sales, count=MAX_ROWS - 1):
        filed = {"total": sales, "sales": [{"amount": 1, "buyer": long_id(0)}] * sales}
        return [sales_return(0, long_id(n)) | filed for n in range(count)]

    path = server.stage(companies=[company(0, [])], sales_returns=returns(1)[::-1])
    too_large = server.stage(sales_returns=returns(100, count=200))
    server.load("companies", [company(0, [])])
    server.load("sales_returns", returns(19))

    preview = server.call(path + "/preview")
    assert [it["registered"] for it in preview["overtaken_returns"]] == returns(19)
    assert server.decide(path + "/commit", 409)["error"] == "overtaken"
    for overwrite in (False, True):
        assert server.decide(too_large + "/commit", 409, overwrite=overwrite) == {
            "error": "conflict",
            "message": "The register would have too many companies, holdings and sales.",
        }

    server.decide(path + "/commit", overwrite=True)
    assert server.call(path + "/preview") == preview


def transfer(number, giver, receiver, votes):
    sides = {"from": giver, "to": receiver}
    named = {side: long_id(it) for side, it in sides.items() if it is not None}
    return {"company": long_id(number), "votes": votes, **named}


def buyout(server):
    """A company with 50,000 holders, 10,000 of whom sell out to another in each filing."""
    count, stake = 50_000, MAX_VOTES // 50_000
    server.load("companies", [company(n, []) | {"name": "A holder"} for n in range(count + 1)])
    batches = [range(at, at + MAX_ROWS) for at in range(0, count, MAX_ROWS)]
    for batch in batches:
        server.load("transfers", [transfer(count, None, n, stake) for n in batch])

    last = count - 1
    sales = [[transfer(count, n, last, stake) for n in batch] for batch in batches[:3]]
    paths = [server.stage(transfers=it) for it in sales]
    assert server.together(paths)["regrouped"][0]["after"] == long_id(last)

    started = time.monotonic()
    assert len(server.call(paths[0] + "/preview")["holdings_changed"]) == MAX_ROWS + 1
    server.decide(paths[0] + "/commit")
    assert time.monotonic() - started < 10

    holdings = server.call("/companies/" + long_id(count))["company"]["holdings"]
    assert [it["holder"] for it in holdings] == [long_id(n) for n in range(MAX_ROWS, count)]
    assert holdings[-1]["votes"] == (MAX_ROWS + 1) * stake


def deals(server):
    """Ten filings, each of which transfers votes in nearly every company of a full register."""
    holders, held = range(19), range(19, MAX_ROWS + 18)
    server.load("companies", [company(n, []) for n in range(20)])
    server.load("companies", [company(n, holders) for n in held])

    # There's room for one more holding, and not for two, even if a later filing would free it.
    sides = [(None, 20), (None, 21), (20, None), (22, None)]
    small = [transfer(19, giver, receiver, 1) for giver, receiver in sides]
    grow, grow_more, shrink, short = [server.stage(transfers=[it]) for it in small]
    both = server.stage(transfers=small[:2])
    assert len(server.together([grow, shrink, grow_more])["holdings_changed"]) == 1
    refusal = server.decide(both + "/commit", 409)
    assert refusal["error"] == "conflict"
    assert server.together([grow, grow_more, shrink, short], 409) == refusal
    assert server.together([short, both], 409)["error"] == "short_of_votes"

    stake = MAX_VOTES // len(holders)
    paths = [server.stage(transfers=[transfer(n, it, 18, stake) for n in held]) for it in range(10)]
    preview = server.together(paths)
    assert len(preview["regrouped"]) == len(held)
    assert len(preview["holdings_changed"]) == 11 * len(held)

    server.load("companies", [company(n, holders) for n in held])
    assert len(server.call(paths[0] + "/preview")["overtaken_companies"]) == len(held)
    server.decide(paths[0] + "/scenario")
    server.decide(paths[0] + "/commit", overwrite=True)


for shape in (ring, crowd, fan, overtaken, buyout, deals):
    server = Server(shape.__name__)
    try:
        server.start()
        shape(server)
    finally:
        server.kill()
