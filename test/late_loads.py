#!/usr/bin/env python3
"""Finance takes a manager's access away during their load, and then checks the books."""
import time
from concurrent.futures import ThreadPoolExecutor

from service import running

TRIES = 40


def forecasts(department):
    return [
        {"department": department, "category": "software", "reference": f"F-{n}", "per_month": 120,
         "first_month": "2020-07", "made_on": "2020-01-10"}
        for n in range(1000)
    ]


def has_forecasts(server, department):
    return server.ok("GET", f"/reports/2020/{department}/software/forecasts?limit=1")["items"] != []


with running() as server, ThreadPoolExecutor() as pool:
    server.set_up(categories=["software"])
    for way, method, path, refusal in [
        ("revoked", "DELETE", "/accounts/{account}/token", 401),
        ("replaced", "POST", "/accounts/{account}/token", 401),
        ("unassigned", "DELETE", "/departments/{department}/managers/{account}", 403),
    ]:
        for attempt in range(TRIES):
            department = f"{way}-{attempt}"
            server.set_up([department])
            manager = server.as_new_manager([department])

            load = pool.submit(manager.call, "POST", "/forecasts", {"items": forecasts(department)})
            time.sleep(0.08 * attempt / TRIES)
            server.ok(method, path.format(account=manager.account, department=department))
            is_listed = has_forecasts(server, department)

            status, _ = load.result()
            assert status == (200 if is_listed else refusal), (department, is_listed, status)
            assert has_forecasts(server, department) == is_listed, department
