# Reviews
Each describes the commit that it names. Of their bugs, the second review's first and third are still open.
The first review's first was tried again only with its 3,000 departments, whose report now takes 2 s each
time. The gaps about mistyped years outside README.md's range, and about shared references, are closed.

## 2027-01-07, at 1a6ff3b
I ran the built program on Postgres 15 and four cores. I found three bugs, and no wrong figure, lost
data, panic or leak between departments.

**Tried, and right:**
- 24 years of random books against a model that I wrote from README.md. About 12,000 totals agreed, as
  finance and as managers read them, with credits, closings, month-ends and tied forecasts.
- The edges of years, days and amounts, odd Unicode and the longest names, and paging one at a time.
- A stranger, repeats, and 32 callers at once on two servers, with the same and with rival loads.
- Killing a server during 40 loads. Each was saved whole or not at all, and counted once when resent.
- 700,000 each of orders, invoices and forecasts, in 200 departments with the longest codes and 70 runs
  of months on each line. Ten whole reports in a row took 13 to 16 s each.

### Bugs, worst first
**1. With many departments, asking for the year's report again can make it fail.**
- Input: 2,000 departments (`cost-centre-00000` and so on) and 5 categories, each line with a plan for
  2020. Spread evenly over them are 500,000 orders of 100, two invoices of 30 against each, and closings
  for half. Wait 70 s. Then finance sends `GET /reports/2020` ten times, with nothing else running.
- Right: the same report each time, in seconds. README.md gives 5 s for as many lines, orders and
  invoices, and NOTES.md allows 700,000 orders.
- Seen: the first seven took 7 to 8 s. The eighth and ninth got 504 after 30 s, and the tenth took 8 s.
  One of four more failed too. With 3,000 departments, 3 categories and 200,000 orders with an invoice
  each, the report took 2 s on eight calls and 14 to 16 s on the other four.

**2. If every invoice is against one blanket order, a small year can't be reported.**
- Input, on an empty service: `it` has one order of 1,000,000 for all of 2020, and 20,000 invoices of 1
  against it. `hr` has 10,000 orders of 100 that aren't billed yet. Send `GET /reports/2020` at once,
  and again after 75 s.
- Right: the same report both times, in well under a second. These books are far inside the limits.
- Seen: 0.1 s at once. After 75 s it got 504 after 30 s, and again two minutes later. `/reports/2020/hr`
  took 8 s. With 20,000 orders and 50,000 invoices all on one line, that line's report got 504 too.
- The case is narrow. It didn't happen with the invoices split between two orders, or with 20,000 others
  that named no order beside the 50,000.

**3. A load can be saved after its sender's revocation has been answered.** This one is minor.
- Input: a manager sends 1,000 forecasts. Up to 80 ms later, finance revokes their token or takes their
  department away, gets 204, and then lists the line's forecasts.
- Right: the load is in that list, or it's refused. Rule 10 in NOTES.md, and its line on losing a
  department, say that a request under way "either counts as having come first, or is refused".
- Seen: in 23 of 40 tries the list was empty, the load then got 200, and a second list had its forecasts.
  So finance can check the books after a revocation, and miss the last load.

### Gaps for the owner to decide
README.md or NOTES.md gives the rule behind each of these, and I saw each happen. The lines have a plan
of 100 a month for 2020.
- **A bill that leaves out its order counts twice.** An order of 100 for June, and its invoice for June
  with no `order`, give an outlook of 1,300 and `overspending`, with no warning. So does an early bill
  that names no month, once the month of its date is used up.
- **So does a bill whose supplier is spelled a little differently.** One number was added three times, for
  "Acme Ltd", "Acme Ltd." and "Acme Ltd" between U+202A and U+202C. The last looks just like the first.
- **A closing with a mistyped year can't be mended.** A `closed_on` of 2200-01-10 is accepted, and the
  right date then gets 409. The order stays committed, and its list shows no closing to explain the 409.
- **A manager can clear `at_risk`, even for past days, and nothing says who did.** Finance's 500 for June
  gave `at_risk`. A manager's 100 with the same `made_on` made the same day's report `on_track`.
- **A manager can block finance's load for another department.** After `it`'s manager used the reference
  "Q3", finance's whole load with "Q3" for `hr` got 409. This is the open question in NOTES.md.
- **Until the first month-end, an overrun can turn into `timing` overnight.** 150 billed for February is
  `overspending` as of 30 January, and `timing` on the 31st, because January's bill hasn't come yet.
- **A credit may give back another month's plan,** as in README.md's example, where April's frees June's.
- **A repeat under its `idempotency-key` gets the first 200,** even once the manager has lost the
  department, where NOTES.md says 403. Nothing more is saved, so perhaps only the note should change.

## 2027-01-07, at e714ce4
A second look at the same code, where the review above didn't go. I ran the built program on Postgres 15
and four cores. I found three more bugs, all narrow, and no lost data, panic or leak between departments.
I didn't try the first review's bugs again.

**Tried, and right:**
- Upgrading from a real build of 127ccb9. Its 3,300 oddly spelled documents gave the same reports, and
  were `unchanged` when resent. No respacing added one, and the old build wouldn't start again. With
  500,000 orders and a million invoices, the upgrade took 22 s.
- A dump restored into a database with another date style and time zone, a new `ADMIN_TOKEN`, and a
  dropped connection to the database.
- Misspelled, null and repeated fields, odd numbers, the names with the longest keys, and one
  `idempotency-key` from several accounts.
- 32 whole reports at once, 100 managers reading or loading at once, and reports during eight streams of
  loads. Only revisions suffered: 2 of 80 loads of 1,000 got 503, though no two streams shared a line.
- 200,000 lines, a second year on top of a large one, a bulk import after a small pilot, and 200,000
  orders on one line, whose pages added up to its report.

I didn't try a database that sorts text by a language's rules, as most in production do.

### Bugs, worst first
**1. One manager can stop finance's whole report for a year, and no route can undo it.**
- Input: `it` and `hr` have eight lines each. The manager of `it` sends 10,000 loads of 1,000 forecasts
  for its lines in 2020, each with a new reference. That took 13 minutes, three loads at a time, so it
  needs a runaway script or ill will. Finance then sends `GET /reports/2020`.
- Right: the report, or else a refusal of the loads at some limit. Fewer than 100 of those forecasts
  still count, and no page gives a limit on them. The ticket says that a manager's load changes nothing
  but their own departments' forecasts, and here it takes the organization's total from finance.
- Seen: every load got 200. The report took 7 s at a million forecasts, 16 s at five million, and got 504
  at ten million, six times out of six. The last three were after revoking the token, a restart and a
  `vacuum analyze`. `/reports/2020/it` got 504 too. `hr`'s report and 2021's still worked.

**2. A bill counts twice if its Turkish supplier is typed again in capitals.**
- Input: a line has a plan of 100 a month for 2020. Load invoice A-1 from "Işık Yazılım", for 100 on
  6 January. Load it again from "IŞIK YAZILIM", and ask for the line as of 10 January.
- Right: 409 `differs` and `spent` 100, as "Société" and "SOCIÉTÉ" get 409. README.md says that case is
  ignored, and names no exception. Rule 1 says that loading the same document again adds nothing.
- Seen: both were added. `spent` was 200, the outlook 1,300 and the label `overspending`, with no
  warning. "İpek" and "ipek" were both added too. German ß and Greek ς were right.

**3. After a few revisions of one line, a large import of revisions is six times as slow.** This one is
minor.
- Input: 200 lines have plans for 2020. Load 60 revisions for January on one line, and wait 65 s. Then
  load ten revisions for each month of each line, which is 24 loads of 1,000.
- Right: about 10 s, which is what it takes without those 60, or if they're spread over ten lines.
- Seen: about 60 s, in three runs of three. Single loads took up to 7 s, until they suddenly went back
  to 0.5 s. With the 60 spread over that line's twelve months, it took 33 s. The total was right.

### More gaps for the owner to decide
README.md or NOTES.md gives the rule behind each of these, and I saw each happen. The lines have a plan
of 100 a month for 2020.
- **A bill with a mistyped year vanishes, and keeps its number.** 500 for January, dated 2200-01-06, is
  added, but isn't in the line's report, which stays `on_track`. The same bill with the right date gets
  409, so it can only be loaded under a made-up number. A date of 0020-01-06 with no month does the same.
- **A manager can outrank finance by post-dating.** A manager loaded 100 for December, with a `made_on`
  of 1 November. Finance then loaded 500, made on 15 October. As of 31 October, the line's list had only
  finance's. On 1 November the manager's replaced it, though it was loaded first.
- **A rebate on a fully billed order doesn't clear `overspending`.** An order of 150 for January is
  billed in full, and 50 is credited against it. That 50 is committed again, so the outlook stays at
  1,250 until someone closes the order.
- **A credit that comes before its order's bill isn't committed again.** With an open order of 100 for
  January and only a credit of 40, `committed` is 100, and the outlook is 1,160 once January has ended.
  That follows README.md's cap, but NOTES.md says without exception that it's committed again.
- **A supplier who starts again from 001 each year gets 409** in the second year, and so does the rest
  of that load.
- **A first month-end with a mistyped year reopens every later month.** Closing 2002-12, meant as
  2020-12, took a finished 2020's outlook from 0 to 1,200. Closing the right month mended that.
