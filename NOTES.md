# Notes

## Open questions about the spec
1. **What is "the remaining plan"?** If it were the whole plan of the months to come, then spending
   above the plan to date could never fit the year, and no early bill would ever be timing. So each
   order and invoice says which months of the plan it's for, and the remaining plan is the part of
   the months that haven't ended which no order or invoice has taken. An invoice that names no
   month and no order is for the month of its date, so it's never taken for an early one.
2. **Is spending below the plan a gap?** It's shown as a negative gap, but it isn't called timing.
   It's `on_track`, unless the outlook is over the budget, which is always `overspending`.
3. **Does the plan of a month that has ended carry forward?** No. What nobody billed or ordered is
   taken as saved. So a late bill with no order isn't foreseen until it's loaded.
4. **When does the year begin?** On 1 January. There's one organization, and one currency.

## Rules that must always hold
1. No cent counts twice. An invoice against an order lowers the open commitment by what it bills,
   and loading the same document again adds nothing.
2. Every subtotal equals the lines beneath it, down to the orders and invoices.
3. A gap is called timing only when spending, commitments and the remaining plan still fit the
   year's budget. If they don't fit, I'm told that it's overspending.
4. A bill that only came early isn't called overspending.
5. A manager sees only their own departments, even in a total, and only finance loads anything.
6. A load is saved whole or not at all, and what was loaded is never rewritten or lost.
7. Once a line has its plan, its budget changes only by an approved revision, and no month's budget
   is ever below zero.
