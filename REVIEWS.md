# Reviews

## 2027-01-07, at 1a6ff3b
I ran the built program on Postgres 15 and four cores. I found three bugs, and no wrong figure, lost
data, panic or leak between departments.

**Tried, and right:**
- 24 years of random books against a model that I wrote from README.md. About 12,000 totals agreed, as
  finance and as managers read them, with credits, closings, month-ends and tied forecasts.
- The edges of years, days and amounts, odd Unicode and the longest names, and paging one at a time.
- A stranger, repeats, and 32 callers at once on two servers, with the same and with rival loads.
- Killing a server during 40 loads. Each was saved whole or not at all, and counted once when resent.
- 700,000 each of orders, invoices and forecasts, in 200 departments with the longest codes and 70 runs
  of months on each line. Ten whole reports in a row took 13 to 16 s each.

### Bugs, worst first
**1. With many departments, asking for the year's report again can make it fail.**
- Input: 2,000 departments (`cost-centre-00000` and so on) and 5 categories, each line with a plan for
  2020. Spread evenly over them are 500,000 orders of 100, two invoices of 30 against each, and closings
  for half. Wait 70 s. Then finance sends `GET /reports/2020` ten times, with nothing else running.
- Right: the same report each time, in seconds. README.md gives 5 s for as many lines, orders and
  invoices, and NOTES.md allows 700,000 orders.
- Seen: the first seven took 7 to 8 s. The eighth and ninth got 504 after 30 s, and the tenth took 8 s.
  One of four more failed too. With 3,000 departments, 3 categories and 200,000 orders with an invoice
  each, the report took 2 s on eight calls and 14 to 16 s on the other four.

**2. If every invoice is against one blanket order, a small year can't be reported.**
- Input, on an empty service: `it` has one order of 1,000,000 for all of 2020, and 20,000 invoices of 1
  against it. `hr` has 10,000 orders of 100 that aren't billed yet. Send `GET /reports/2020` at once,
  and again after 75 s.
- Right: the same report both times, in well under a second. These books are far inside the limits.
- Seen: 0.1 s at once. After 75 s it got 504 after 30 s, and again two minutes later. `/reports/2020/hr`
  took 8 s. With 20,000 orders and 50,000 invoices all on one line, that line's report got 504 too.
- The case is narrow. It didn't happen with the invoices split between two orders, or with 20,000 others
  that named no order beside the 50,000.

**3. A load can be saved after its sender's revocation has been answered.** This one is minor.
- Input: a manager sends 1,000 forecasts. Up to 80 ms later, finance revokes their token or takes their
  department away, gets 204, and then lists the line's forecasts.
- Right: the load is in that list, or it's refused. Rule 10 in NOTES.md, and its line on losing a
  department, say that a request under way "either counts as having come first, or is refused".
- Seen: in 23 of 40 tries the list was empty, the load then got 200, and a second list had its forecasts.
  So finance can check the books after a revocation, and miss the last load.

### Gaps for the owner to decide
README.md or NOTES.md gives the rule behind each of these, and I saw each happen. The lines have a plan
of 100 a month for 2020.
- **A bill that leaves out its order counts twice.** An order of 100 for June, and its invoice for June
  with no `order`, give an outlook of 1,300 and `overspending`, with no warning. So does an early bill
  that names no month, once the month of its date is used up.
- **So does a bill whose supplier is spelled a little differently.** One number was added three times, for
  "Acme Ltd", "Acme Ltd." and "Acme Ltd" between U+202A and U+202C. The last looks just like the first.
- **A closing with a mistyped year can't be mended.** A `closed_on` of 2200-01-10 is accepted, and the
  right date then gets 409. The order stays committed, and its list shows no closing to explain the 409.
- **A manager can clear `at_risk`, even for past days, and nothing says who did.** Finance's 500 for June
  gave `at_risk`. A manager's 100 with the same `made_on` made the same day's report `on_track`.
- **A manager can block finance's load for another department.** After `it`'s manager used the reference
  "Q3", finance's whole load with "Q3" for `hr` got 409. This is the open question in NOTES.md.
- **Until the first month-end, an overrun can turn into `timing` overnight.** 150 billed for February is
  `overspending` as of 30 January, and `timing` on the 31st, because January's bill hasn't come yet.
- **A credit may give back another month's plan,** as in README.md's example, where April's frees June's.
- **A repeat under its `idempotency-key` gets the first 200,** even once the manager has lost the
  department, where NOTES.md says 403. Nothing more is saved, so perhaps only the note should change.
