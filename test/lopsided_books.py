#!/usr/bin/env python3
"""Times every report and list of small, lopsided books, whatever Postgres believes about them."""
from service import analyze, running, timed

FILED = {"department": "it", "category": "software"}


def load_year(server, year, numbers, order_of):
    """Each number gets a document of each kind, all on one line. Every other order is closed."""
    day, month = f"{year}-01-06", f"{year}-01"
    server.load("orders", [
        {**FILED, "number": f"{year}-{n}", "supplier": "Acme", "amount": 100, "first_month": month, "ordered_on": day}
        for n in numbers
    ])
    server.load("invoices", [
        {**FILED, "number": f"{year}-{n}-{part}", "supplier": "Acme", "amount": 1, "invoiced_on": day,
         "order": f"{year}-{order_of(n)}"}
        for n in numbers for part in range(2)
    ])
    server.load("closings", [{"order": f"{year}-{n}", "closed_on": day} for n in numbers if n % 2])
    server.load("forecasts", [
        {**FILED, "reference": f"{year}-{n}", "per_month": 1, "first_month": month, "made_on": day} for n in numbers
    ])


def expect_quick(server, when, year, spent, committed):
    """Postgres may change a statement's plan once a connection has sent it five times."""
    line = "/it/software"
    for path in ["", "/it", line] + [f"{line}/{kind}" for kind in ["revisions", "orders", "invoices", "forecasts"]]:
        report = f"/reports/{year}{path}"
        reply = timed(f"{when}, {report}", lambda: server.ok("GET", report), limit=1, times=12)
        if "total" in reply:
            assert (reply["total"]["spent"], reply["total"]["committed"]) == (spent, committed)


with running() as server:
    server.set_up(["it"], ["software"])

    load_year(server, 2020, range(4), lambda n: 0)
    analyze()
    expect_quick(server, "a pilot", 2020, 8, 192)

    load_year(server, 2020, range(4, 4_000), lambda n: 0)
    expect_quick(server, "grown since the pilot", 2020, 8_000, 199_900)
    analyze()
    expect_quick(server, "all billed to one order", 2020, 8_000, 199_900)

    load_year(server, 2021, range(4_000), lambda n: n)
    expect_quick(server, "a year that's new", 2021, 8_000, 196_000)
    analyze()
    expect_quick(server, "two unlike years", 2020, 8_000, 199_900)
    expect_quick(server, "two unlike years", 2021, 8_000, 196_000)
