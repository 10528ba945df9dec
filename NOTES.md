# Notes

## Open questions about the spec
None.

## Rules that must always hold
1. No cent counts twice. An invoice against an order lowers the open commitment by what it bills, and a
   cost that was forecast isn't counted again when it's ordered or billed. A document that's loaded
   again adds nothing, even in other capitals, with other spacing, or with the unseen characters that
   README.md lists.
2. Every subtotal equals the lines beneath it, down to the orders and invoices.
3. A gap is called timing only when spending, commitments and the remaining plan still fit the year's
   budget. If they don't fit, it's called overspending. A bill that only came early never is.
4. A manager sees only their own departments, even in a total, a refusal or a page's `next`, and
   changes nothing but those departments' forecasts.
5. A load is saved whole or not at all, and what was loaded is never rewritten or lost.
6. Once a line has its plan, its budget changes only by an approved revision, and no month's budget
   is ever below zero.
7. Money that a credit note has refunded, under README.md's rule, no longer uses up any of the plan. A
   credit is used only once, and no month's remaining plan is ever more than its budget.
8. A token that's been revoked or replaced can do nothing more. Once finance is told that a token or a
   department has been taken away, nothing more is saved by that access.
9. No report takes a month's plan or forecast as saved before that month has really ended, or, from the
   first close on, while it's open.
10. A new bill never lowers another supplier's commitment.
11. A forecast never changes the budget or the outlook, and never hides an overrun. It gives the same
    figures, whoever loaded it.
12. No new document is saved with a year typed in it that's before 2000, or more than ten years
    after this one.
13. One department's forecasts never cause a load for another to be refused.
14. A small year's report takes under a second, whenever it's asked for.

## Other rules

### Reports
- The year begins on 1 January. There's one organization, and one currency.
- A document counts from its own date on, and not from when it was loaded. So a post-dated one isn't
  in today's report, and loading a back-dated one changes the reports of earlier days.
- A report is as of the end of its day, so by the calendar a month has ended on its last day. Today
  counts in the same way, so a month has really ended once its last day has begun in UTC.
- The plan and the forecast of a month that has ended don't carry forward. So a late bill for it with no
  order isn't foreseen until it's loaded.
- A line may have documents without a plan. Its plan is then zero until it's loaded.
- A subtotal is labeled by its own figures, so one line's savings can cover another's overrun.
- A report leaves out a line with no plan and no documents, and a department or category with no lines.
- A line's documents are listed in the order in which they were loaded. An `after` that names none of
  that department's documents is refused.

### Loads
- A revision is known by its reference, a forecast by its department and reference, an order by its
  number, and an invoice by its supplier and number, across all years. A forecast may have the same
  reference as a revision.
- A document, or a month-end's month, that comes twice in one load is refused, even if both items are
  the same. Two stored documents that now have one name may be sent again in one load, each just as
  it was.
- An item that's bad in itself is named before one that comes twice or differs from what's stored,
  wherever they are in the load.
- Only a new item's years are checked, and only a new invoice's supplier is compared with its order's.
  So a stored document that comes again with a mistyped year, or with another supplier's order, gets
  409, as for any other difference.
- Nothing is edited. Mend a plan by a revision, and a forecast by another with the same `made_on`. Mend
  an invoice by a credit note that names its order, or its months if it has none. Mend an order by
  closing it on its own date, and loading another for what's still unbilled.
- A code is 1 to 40 lower-case letters, digits, dashes or underscores. A name or a number has up to 100
  characters, and a description up to 500. None may have a zero byte. Unseen characters don't make
  `approved_by`, or the name of an account, a department or a category, blank.

### Orders and invoices
- An order or an invoice counts in the year of the months that it's for, whatever its date. One that
  spans two years, departments or categories is loaded as several, each with its own number.
- An invoice that names no month and no order is for the month of its date.
- An invoice against an order must have the order's department and category, and takes its months, even
  if their year is out of range. It may be dated before the order, and then only counts as spent until
  the order's date.
- An invoice that's more than its order, or that comes after the closing, is accepted as spending.
- A credit note has to name an order or a month. Against an open order it's committed again, but only
  up to the order's amount.
- An order is closed once, not before its own date, and can't be reopened. So a stored order that's
  dated after the range of years can't be closed.

### Revisions, month-ends and forecasts
- A cut is refused if the month would be below zero as of any day, so it can't use money that was
  approved after it. The refusal names the largest new cut that's approved by the first day on which
  its month is below zero.
- A month-end for a month that a later one has already closed is added, and may close it sooner.
- Of two loads of forecasts at the same moment, all of one counts as loaded later than the other.

### Access
- A manager's item for a department that doesn't exist gets 403, like one for someone else's. That
  comes before any other refusal of the load, unless its body can't be read or a field is malformed.
- Once a manager has lost a department, even a forecast that they did load gets 403 if they send it
  again. But a repeat under its `idempotency-key` still gets the first reply, and saves nothing. With a
  revoked token, that gets 401 too.
- Taking access away waits for that account's changes that are under way, and its later ones wait for
  that. It doesn't wait for a read, which may still be answered with what it could see when it began.
- `ADMIN_TOKEN` is the first account's only token, and can only be changed in the server's settings.
  A request to replace or revoke it gets 409.
