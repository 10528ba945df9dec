#!/usr/bin/env python3
"""Gives lines a bill or a credit for all 78 runs of months. The argument is how many departments."""
import sys

from service import running, timed

department_count = int(sys.argv[1]) if len(sys.argv) > 1 else 10
departments = [f"department-{n}" for n in range(department_count)]
categories = [f"category-{n}" for n in range(50)]
lines = [{"department": d, "category": c} for d in departments for c in categories]
runs = [(first, last) for first in range(1, 13) for last in range(first, 13)]
LARGEST = 9_999_999_999.99

# 42 runs include June, and 39 of them are credited. That refunds the other 39 runs' bills.
credited = [(first, last) for first, last in runs if first <= 6 <= last][:39]


def invoice(n, first, last):
    return {**lines[n], "number": f"A-{n}-{first}-{last}", "supplier": "Acme",
            "amount": -LARGEST if (first, last) in credited else LARGEST,
            "first_month": f"2020-{first:02}", "last_month": f"2020-{last:02}",
            "invoiced_on": "2020-01-10"}


with running() as server:
    server.set_up(departments, categories)
    server.load("plans", [{**line, "year": 2020, "annual": 1200} for line in lines])
    server.load("invoices", [invoice(n, *run) for n in range(len(lines)) for run in runs])

    for beneath, count in [("", len(lines)), ("/department-0", 50), ("/department-0/category-0", 1)]:
        report = f"/reports/2020{beneath}"
        total = timed(report, lambda: server.ok("GET", f"{report}?as_of=2020-01-31"))["total"]
        assert (total["spent"], total["remaining_plan"]) == (0, 1100 * count), total
