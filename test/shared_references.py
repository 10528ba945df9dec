#!/usr/bin/env python3
"""Has many managers use the same thousand references at once, and then has finance send some again."""
import sys
from concurrent.futures import ThreadPoolExecutor

from service import running, timed

department_count = int(sys.argv[1]) if len(sys.argv) > 1 else 20
departments = [f"department-{n}" for n in range(department_count)]


def forecast(department, n):
    return {"department": department, "category": "software", "reference": f"F-{n}", "per_month": n,
            "first_month": "2027-06", "made_on": "2027-01-01", "description": "x" * 500}


def load_own(manager, department):
    return manager.load("forecasts", [forecast(department, n) for n in range(1000)])


with running() as server, ThreadPoolExecutor(4) as pool:
    server.set_up(departments, ["software"])
    managers = [server.as_new_manager([code]) for code in departments]
    assert list(pool.map(load_own, managers, departments)) == [1000] * department_count

    again = [forecast(departments[n % department_count], n) for n in range(1000)]
    assert timed("finance's load", lambda: server.load("forecasts", again)) == 0
    assert server.ok("GET", "/reports/2027?as_of=2027-01-01")["total"]["forecast"] == 999 * department_count
