#!/usr/bin/env python3
"""Sends the largest load of each kind to two copies of the server at once, and then restarts."""
from concurrent.futures import ThreadPoolExecutor
from decimal import Decimal

from service import running

LARGEST = Decimal("9999999999.99")
CODE = "x" * 40
FILED = {"department": CODE, "category": CODE}
CATEGORIES = [CODE] + [f"{n:040}" for n in range(39)]


def text(number, size=100):
    """Returns `size` characters that differ from each other, and take 12 bytes each in JSON."""
    return "".join(chr(0x20000 + (number * 7919 + at * at * 31) % 40000) for at in range(size))


def document(n, **fields):
    return {**FILED, "amount": float(LARGEST), "description": text(n, 500), **fields}


numbers = range(1000)
loads = {
    "plans": [
        {**FILED, "category": CATEGORIES[n // 25], "year": 2027 - n % 25, "months": [float(LARGEST)] * 12}
        for n in numbers
    ],
    "revisions": [
        document(n, reference=text(n), month="2027-06", approved_on="2027-01-01", approved_by=text(n))
        for n in numbers
    ],
    "orders": [
        document(n, number=text(n), supplier=text(n), first_month="2027-06", ordered_on="2027-01-01")
        for n in numbers
    ],
    "invoices": [
        document(n, number=text(n), supplier=text(n), order=text(n), invoiced_on="2027-02-01")
        for n in numbers
    ],
    "closings": [{"order": text(n), "closed_on": "2027-03-01"} for n in numbers],
    "forecasts": [
        {**FILED, "reference": text(n), "first_month": "2027-01", "last_month": "2027-12",
         "per_month": float(LARGEST), "made_on": "2027-01-01", "description": text(n, 500)}
        for n in numbers
    ],
    # Fewer than a thousand months have ended since 2000.
    "month-ends": [{"month": f"{2000 + n // 12}-{1 + n % 12:02}", "closed_on": "2027-01-01"} for n in range(324)],
}

with running(0) as first, running(1) as second, ThreadPoolExecutor() as pool:
    first.set_up([CODE], CATEGORIES, name=text(0))
    for kind, items in loads.items():
        assert first.call("POST", f"/{kind}", {"items": items + items[:1]})[0] == 400
        added = pool.map(lambda server: server.load(kind, items), [first, second])
        assert sorted(added) == [0, len(items)], kind

with running() as server:
    report = server.ok("GET", "/reports/2027?as_of=2027-02-28")
    total = report["total"]
    assert (report["closed_through"], total["forecast"]) == ("2026-12", (1011 + 12 * 39) * LARGEST)
    assert (total["budget"], total["spent"], total["committed"]) == ((1000 + 12 * 40) * LARGEST, 1000 * LARGEST, 0)
    assert total["label"] == "timing"

    for kind in ["revisions", "orders", "invoices", "forecasts"]:
        path = f"/reports/2027/{CODE}/{CODE}/{kind}?as_of=2027-02-28"
        page = server.ok("GET", path)
        items = page["items"] + server.ok("GET", f"{path}&after={page['next']}")["items"]
        assert [item["description"] for item in items] == [text(n, 500) for n in numbers]

    # A manager of another department sends as large a load, with the very same references.
    other = "y" * 40
    server.set_up([other], name=text(1))
    manager = server.as_new_manager([other])
    theirs = [{**item, "department": other} for item in loads["forecasts"]]
    status, refusal = manager.call("POST", "/forecasts", {"items": theirs[:-1] + loads["forecasts"][-1:]})
    assert (status, refusal["field"]) == (403, "items[999]")
    assert manager.load("forecasts", theirs) == 1000
    assert server.load("forecasts", theirs + loads["forecasts"]) == 0
    assert manager.ok("GET", "/reports/2027?as_of=2027-01-01")["total"]["forecast"] == 12 * LARGEST
