#!/usr/bin/env python3
"""Finance and a manager send two servers rival forecasts at once, and one load has to win every tie."""
from concurrent.futures import ThreadPoolExecutor

from service import running

SIZE = 60


def forecasts(category, sender, count):
    """Each sender's amount is its number, and its references sort far from the other's."""
    return [
        {"department": "it", "category": category, "reference": f"{sender}-{category}-{n}",
         "first_month": f"2020-{1 + n % 12:02}", "per_month": sender, "made_on": "2020-01-01"}
        for n in range(count)
    ]


with running(0) as first, running(1) as second, ThreadPoolExecutor() as pool:
    filler, *contested = categories = [f"category-{n:02}" for n in range(41)]
    first.set_up(["it"], categories)
    senders = [first, second.as_new_manager(["it"])]

    # In a small table, any two loads would conflict, and so take turns anyway.
    first.load("forecasts", forecasts(filler, 1, 20_000) + forecasts(filler, 2, 20_000))

    for category in contested:
        rivals = [forecasts(category, sender, SIZE) for sender in [1, 2]]
        added = pool.map(lambda sender, items: sender.load("forecasts", items), senders, rivals)
        assert list(added) == [SIZE, SIZE]

        line = f"/reports/2020/it/{category}"
        listed = [item["per_month"] for item in first.ok("GET", f"{line}/forecasts")["items"]]
        assert listed in ([1] * SIZE + [2] * SIZE, [2] * SIZE + [1] * SIZE), listed
        assert [month["expected"] for month in first.ok("GET", line)["months"]] == [listed[-1]] * 12
