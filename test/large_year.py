#!/usr/bin/env python3
"""Loads a large organization's year, and times its reports. The argument is how many orders."""
import sys

from service import running, timed

order_count = int(sys.argv[1]) if len(sys.argv) > 1 else 10_000

# Each code is as long as it can be, since a report holds both of them for each order.
departments = [f"department-{n:029}" for n in range(200)]
categories = [f"category-{n:031}" for n in range(50)]
lines = [{"department": d, "category": c} for d in departments for c in categories]


def order(n):
    month = f"2027-{1 + n // len(lines) % 12:02}"
    return {**lines[n % len(lines)], "number": f"PO-{n}", "supplier": "Acme", "amount": 100,
            "first_month": month, "ordered_on": "2027-01-05", "description": "Some goods " * 8}


def invoice(n):
    return {**lines[n // 2 % len(lines)], "number": f"A-{n}", "supplier": "Acme", "amount": 30,
            "order": f"PO-{n // 2}", "invoiced_on": "2027-02-10"}


def revision(n):
    return {**lines[n], "reference": f"R-{n}", "month": "2027-12", "amount": -1,
            "approved_on": "2027-01-20", "approved_by": "The board"}


def forecast(n):
    """Each line's first is for the whole year, and each of its next starts a month later."""
    month = 1 + n // len(lines) % 12
    return {**lines[n % len(lines)], "reference": f"F-{n}", "per_month": 1100,
            "first_month": f"2027-{month:02}", "last_month": "2027-12", "made_on": "2027-01-25"}


with running() as server:
    server.set_up(departments, categories)

    for kind, items in {
        "plans": [{**line, "year": 2027, "annual": 12_000} for line in lines],
        "revisions": [revision(n) for n in range(len(lines))],
        "orders": [order(n) for n in range(order_count)],
        "invoices": [invoice(n) for n in range(2 * order_count)],
        "closings": [{"order": f"PO-{n}", "closed_on": "2027-03-01"} for n in range(0, order_count, 2)],
        "forecasts": [forecast(n) for n in range(max(order_count, len(lines)))],
        "month-ends": [{"month": "2020-12", "closed_on": "2021-01-10"}],
    }.items():
        assert timed(f"{len(items)} {kind}", lambda: server.load(kind, items)) == len(items)

    def report(path):
        return timed(path, lambda: server.ok("GET", f"{path}?as_of=2027-03-31"))

    year = report("/reports/2027")
    total = year["total"]
    assert total["budget"] == 11_999 * len(lines)
    assert (total["spent"], total["committed"]) == (60 * order_count, 20 * order_count)
    assert (year["closed_through"], total["forecast"]) == ("2020-12", 13_200 * len(lines))
    for subtotals in [year["departments"], year["categories"]]:
        assert sum(each["total"]["outlook"] for each in subtotals) == total["outlook"]
        assert sum(each["at_risk_lines"] for each in subtotals) == len(lines)

    assert report(f"/reports/2027/{departments[0]}")["total"] == year["departments"][0]["total"]
    for beneath in ["", "/revisions", "/orders", "/invoices", "/forecasts"]:
        report(f"/reports/2027/{departments[0]}/{categories[0]}{beneath}")
