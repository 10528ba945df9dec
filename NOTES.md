# Notes

## Open questions about the spec
None.

## Rules that must always hold
1. No cent counts twice. An invoice against an order lowers the open commitment by what it bills,
   and loading the same document again adds nothing.
2. Every subtotal equals the lines beneath it, down to the orders and invoices.
3. A gap is called timing only when spending, commitments and the remaining plan still fit the
   year's budget. If they don't fit, I'm told that it's overspending.
4. A bill that only came early isn't called overspending.
5. A manager sees only their own departments, even in a total, a refusal or a page's `next`. Only
   finance loads anything but forecasts.
6. A load is saved whole or not at all, and what was loaded is never rewritten or lost.
7. Once a line has its plan, its budget changes only by an approved revision, and no month's budget
   is ever below zero.
8. Money that a credit note has refunded, under README.md's rule, no longer uses up any of the plan.
9. A credit is used only once, and no month's remaining plan is ever more than its budget.
10. A token that's been revoked or replaced can do nothing more. Once finance is told that a token or a
    department has been taken away, nothing more is saved by that access.
11. No report takes a month's plan as saved before that month has really ended.
12. A bill that's loaded never lowers another supplier's commitment. One that an earlier release
    stored counts as it did.
13. A document that comes again in other capitals, with other spacing, or with the unseen characters
    that README.md lists, adds nothing.
14. From the first close on, no report takes an open month's plan or forecast as saved.
15. A forecast never changes the budget or the outlook, and never hides an overrun.
16. A cost that was forecast isn't counted again when it's ordered or billed.
17. A manager's load changes nothing but the forecasts of the departments that they manage.
18. A forecast gives the same figures, whoever loaded it.
19. No new document is saved with a year typed in it that's before 2000, or more than ten years
    after this one.
20. One department's forecasts never cause a load for another to be refused.
21. A small year's report takes under a second, whenever it's asked for.

## Other rules
- Each order and invoice says which months of the plan it's for, and the remaining plan is the part
  of the months that haven't ended which no order or invoice has taken. An invoice that names no
  month and no order is for the month of its date, so it's never taken for an early one.
- Spending below the plan is shown as a negative gap, but it isn't called timing. It's `on_track`,
  unless the outlook is over the budget, which is always `overspending`, or the forecast is, which
  is `at_risk`.
- The plan and the forecast of a month that has ended don't carry forward. What nobody billed or
  ordered is taken as saved. So once its month has ended, a late bill with no order isn't foreseen
  until it's loaded.
- A month-end counts from its `closed_on`, like any document. So a report as of a day before the
  first close still ends months by the calendar, and from that day on only closed months have ended.
- A month-end for a month that a later one has already closed is added, and may close it sooner.
- A forecast can't be withdrawn. Mend it by another with the same `made_on`. Once a month has one, a
  revision no longer changes what that month expects.
- Of two loads of forecasts at the same moment, all of one counts as loaded later than the other.
- Who loaded a forecast isn't recorded.
- A manager's item for a department that doesn't exist gets 403, like one for someone else's. That
  comes before any other refusal of the load, unless its body can't be read or a field is malformed.
- Taking access away waits for that account's changes that are under way, and its later ones wait for
  that. It doesn't wait for a read, which may still be answered with what it could see when it began.
- Once a manager has lost a department, even a forecast that they did load gets 403 if they send it again.
- The year begins on 1 January. There's one organization, and one currency.
- A document counts from its own date on, and not from when it was loaded. So a post-dated one isn't
  in today's report, and loading a back-dated one changes the reports of earlier days.
- A report is as of the end of its day, so by the calendar a month has ended on its last day. Today
  counts in the same way, so a month has really ended once its last day has begun in UTC.
- An order or an invoice counts in the year of the months that it's for, whatever its date. One that
  spans two years, departments or categories is loaded as several, each with its own number.
- A revision is known by its reference, a forecast by its department and reference, an order by its
  number, and an invoice by its supplier and number, across all years. A forecast may have the same
  reference as a revision.
- A document, or a month-end's month, that comes twice in one load is refused, even if both items are
  the same. Two stored documents that now have one name may be sent again in one load, each just as
  it was.
- Only a new item's years are checked, so a stored document that comes again with a mistyped year gets
  409, as for any other difference. An invoice may name a stored order whose months are out of range.
  A stored order that's dated after the range can't be closed, and doesn't count until that date.
- A stored invoice that comes again with other details gets 409, even if it names another supplier's
  order.
- Only suppliers, numbers and references are blank for having just unseen characters. `approved_by`,
  and the name of an account, a department or a category, may be made of them.
- An invoice against an order must have the order's department and category, and takes its months.
  Its date isn't compared with the order's.
- An invoice that names no order is never matched to one. That money is both spent and committed
  until finance closes the order.
- A year of 700,000 orders is enough.
- An invoice that's more than its order, or that comes after the closing, is accepted as spending.
- A credit note has to name an order or a month. Against an open order, it's committed again.
- An order is closed once, not before its own date, and can't be reopened.
- Nothing is edited. Mend a plan by a revision, and an invoice by a credit note that names its order,
  or its months if it has none. Mend an order by closing it on its own date, and loading another for
  what's still unbilled.
- A cut is refused if the month would be below zero as of any day, so it can't use money that was
  approved after it. The refusal names the largest new cut that's approved by the first day on which
  its month is below zero.
- A line may have documents without a plan. Its plan is then zero until it's loaded.
- A subtotal is labeled by its own figures, so one line's savings can cover another's overrun. A line
  that's overspending isn't also counted in `at_risk_lines`.
- A report leaves out a line with no plan and no documents, and a department or category with no lines.
- A line's documents are listed in the order in which they were loaded. An `after` that names none of
  that department's documents is refused.
- A code is 1 to 40 lower-case letters, digits, dashes or underscores. A name or a number has up to 100
  characters, and a description up to 500. None may have a zero byte.
- `ADMIN_TOKEN` is the first account's only token, and can only be changed in the server's settings.
  A request to replace or revoke it gets 409.
