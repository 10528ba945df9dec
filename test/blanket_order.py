#!/usr/bin/env python3
"""Reports a small year whose invoices are all against one order, before and after Postgres notices.

With an argument, this waits that many seconds for Postgres to notice by itself.
"""
import sys
import time

from service import analyze, running, timed

YEAR = {"category": "software", "supplier": "Acme", "first_month": "2020-01", "last_month": "2020-12",
        "ordered_on": "2020-01-02"}


def expect_quick_reports(server):
    for path, expected in [("", (20_000, 1_980_000, 2_000_000)), ("/hr", (0, 1_000_000, 1_000_000))]:
        report = f"/reports/2020{path}"
        total = timed(report, lambda: server.ok("GET", report), limit=1)["total"]
        assert (total["spent"], total["committed"], total["outlook"]) == expected


with running() as server:
    server.set_up(["it", "hr"], ["software"])
    for code in ["it", "hr"]:
        server.load("plans", [{"department": code, "category": "software", "year": 2020, "annual": 1200}])

    server.load("orders", [{**YEAR, "department": "it", "number": "Blanket", "amount": 1_000_000}])
    server.load("invoices", [
        {"department": "it", "category": "software", "supplier": "Acme", "number": f"A-{n}",
         "order": "Blanket", "amount": 1, "invoiced_on": "2020-01-06"}
        for n in range(20_000)
    ])
    server.load("orders", [{**YEAR, "department": "hr", "number": f"PO-{n}", "amount": 100} for n in range(10_000)])

    expect_quick_reports(server)
    if len(sys.argv) > 1:
        time.sleep(int(sys.argv[1]))
    else:
        analyze()
    expect_quick_reports(server)
