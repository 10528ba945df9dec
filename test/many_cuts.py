#!/usr/bin/env python3
"""Cuts one month to zero, a cent at a time. The argument is how many cuts, up to 10,000."""
import datetime
import sys

from service import running, timed

count = int(sys.argv[1]) if len(sys.argv) > 1 else 10_000
FILED = {"department": "it", "category": "software"}


def cut(n):
    """Each is dated before the last, so that it changes the budget of all their days."""
    day = datetime.date(2027, 5, 31) - datetime.timedelta(days=n)
    return {**FILED, "reference": f"R-{n}", "month": "2027-06", "amount": -0.01,
            "approved_on": day.isoformat(), "approved_by": "The board"}


with running() as server:
    server.set_up(["it"], ["software"])
    server.load("plans", [{**FILED, "year": 2027, "months": [count / 100] * 12}])

    assert timed(f"{count} cuts", lambda: server.load("revisions", [cut(n) for n in range(count)])) == count

    status, refusal = server.call("POST", "/revisions", {"items": [cut(count)]})
    assert (status, refusal["code"]) == (409, "below_zero")
    assert server.ok("GET", "/reports/2027/it/software?as_of=2027-05-31")["months"][5]["budget"] == 0
