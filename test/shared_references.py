#!/usr/bin/env python3
"""Has many managers use the same thousand references at once, and then has finance send some again."""
import sys
import time
from concurrent.futures import ThreadPoolExecutor

from service import running

department_count = int(sys.argv[1]) if len(sys.argv) > 1 else 20
departments = [f"department-{n}" for n in range(department_count)]


def forecast(department, n):
    return {"department": department, "category": "software", "reference": f"F-{n}", "per_month": n,
            "first_month": "2027-06", "made_on": "2027-01-01", "description": "x" * 500}


def load_own(manager, department):
    return manager.load("forecasts", [forecast(department, n) for n in range(1000)])


with running() as server, ThreadPoolExecutor(4) as pool:
    server.ok("PUT", "/categories/software", {"name": "Software"})
    for code in departments:
        server.ok("PUT", f"/departments/{code}", {"name": code})

    managers = [server.as_new_manager([code]) for code in departments]
    assert list(pool.map(load_own, managers, departments)) == [1000] * department_count

    start = time.monotonic()
    assert server.load("forecasts", [forecast(departments[n % department_count], n) for n in range(1000)]) == 0
    print(f"finance's load: {time.monotonic() - start:.2f} s")
    assert server.ok("GET", "/reports/2027?as_of=2027-01-01")["total"]["forecast"] == 999 * department_count
