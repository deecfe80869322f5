#!/usr/bin/env python3
"""Fills the built server's register to its quota in the costliest shapes, and reads it back."""
from harness import MAX_AMOUNT, MAX_ROWS, company, long_id, run


def sales_return(seller, market):
    sales = [{"amount": MAX_AMOUNT}]
    return {"seller": long_id(seller), "market": market, "total": MAX_AMOUNT, "sales": sales}


def ring(server):
    """One circle of control, which a filing cuts into a chain with the last id at its top."""
    count = 100_000
    top = count - 1
    server.load("companies", [company(top, [])] + [company(n, [n + 1]) for n in range(top)][::-1])
    server.load("companies", [company(top, [0])])
    server.decide(server.stage(companies=[company(count, [])]) + "/commit", status=409)

    path = server.stage(companies=[company(top, [])])
    preview = server.call(path + "/preview")
    assert len(preview["regrouped"]) == count
    assert {(it["before"], it["after"]) for it in preview["regrouped"]} == {(long_id(0), long_id(top))}
    server.decide(path + "/scenario")

    server.kill()
    server.start()
    assert server.call(path + "/scenario") == preview
    assert len(server.call("/companies/" + long_id(5))["controls"]) == count - 1
    assert [len(group["members"]) for group in server.call("/groups")["groups"]] == [count]


def crowd(server):
    """One market of equal sellers, a tenth of which are bought by another."""
    count = 66_660
    server.load("companies", [company(n, []) for n in range(count)])
    server.load("sales_returns", [sales_return(n, "cement") for n in range(count)])
    assert server.call("/markets")["markets"][0]["outside_sales"] == count * MAX_AMOUNT
    assert len(server.call("/markets/cement")["figures"]["shares"]) == count

    bought = [company(n, [0]) | {"name": "Bought"} for n in range(1, count // 10)]
    path = server.stage(companies=bought)
    assert server.call(path + "/contents")["companies"] == bought
    after = server.call(path + "/preview")["markets"][0]["after"]
    assert (after["shares"][0]["percent"], after["hhi"]) == (10, 100.14)


def fan(server):
    """Companies that are held in tiny parts by one parent's subsidiaries, each with a market."""
    subsidiaries = range(1, 33_000)
    server.load("companies", [company(0, [])] + [company(n, [0]) for n in subsidiaries])
    server.load("sales_returns", [sales_return(n, long_id(n)) for n in subsidiaries])
    server.load("companies", [company(n, subsidiaries) for n in (40_000, 40_001)])
    assert server.call("/companies/" + long_id(40_000))["group"] == long_id(0)
    assert len(server.call("/markets")["markets"]) == len(subsidiaries)

    strangers = [{"buyer": "x", "amount": 0}] * 140_000
    filed = sales_return(0, "cement") | {"total": 0, "sales": strangers}
    refusal = server.call("/filings", {"title": "Strangers", "sales_returns": [filed]}, 422)
    assert len(refusal["problems"]) == len(strangers)


def overtaken(server):
    """A filing of the most rows, which between them would overwrite a whole, full register."""
    server.load("companies", [company(0, [])])

    def returns(sales, count=MAX_ROWS - 1):
        filed = {"total": sales, "sales": [{"amount": 1, "buyer": long_id(0)}] * sales}
        return [sales_return(0, long_id(n)) | filed for n in range(count)]

    path = server.stage(companies=[company(0, [])], sales_returns=returns(1)[::-1])
    too_large = server.stage(sales_returns=returns(100, count=200))
    server.load("companies", [company(0, [])])
    server.load("sales_returns", returns(19))

    preview = server.call(path + "/preview")
    assert [it["registered"] for it in preview["overtaken_returns"]] == returns(19)
    assert server.decide(path + "/commit", 409)["error"] == "overtaken"
    for overwrite in (False, True):
        assert server.decide(too_large + "/commit", 409, overwrite=overwrite) == {
            "error": "conflict",
            "message": "The register would have too many companies, holdings and sales.",
        }

    server.decide(path + "/commit", overwrite=True)
    assert server.call(path + "/preview") == preview


run(ring, crowd, fan, overtaken)
