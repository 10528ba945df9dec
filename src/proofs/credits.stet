// Why the claims about credits in phasing.stet hold.
part of phasing

// Either the credit was all used, or all that it could refund is gone.
proof fn refund_is_made(before: [Cost], after: [Cost], credit: Cost) {
  require before.has(credit), only_lowered(before, after)
  require every each in after { is_settled(after, each) }
  require needs(before) - needs(after) == surpluses(before) - surpluses(after)
  claim needs(before) - needs(after) >= min(surplus_of(credit), refundable(before, credit))

  parts_fall_no_more(before, after, credit)
}

// Since nothing grows, no part of a total falls by more than the total does.
proof fn parts_fall_no_more(before: [Cost], after: [Cost], credit: Cost) {
  require only_lowered(before, after)
  claim refundable(before, credit) - refundable(after, credit) <= needs(before) - needs(after)
  claim surpluses(after) <= surpluses(before)
  claim every at in 0..before.size {
    surplus_of(before[at]) - surplus_of(after[at]) <= surpluses(before) - surpluses(after)
  }

  if before.size > 0 {
    parts_fall_no_more(before[..before.size - 1], after[..after.size - 1], credit)
  }
}

// ## One refund

spec fn is_refund(before: [Cost], after: [Cost], credit: Int, cost: Int, amount: Int) -> Bool {
  0 <= credit < before.size
    and 0 <= cost < before.size
    and amount > 0
    and only_lowered(before, after)
    and share_a_month(before[cost], before[credit])
    and need_of(after[cost]) == need_of(before[cost]) - amount
    and surplus_of(after[credit]) == surplus_of(before[credit]) - amount
    and after == before.with_item_at(cost, after[cost]).with_item_at(credit, after[credit])
}

proof fn refund_in_months(
  before: [Cost],
  after: [Cost],
  credit: Int,
  cost: Int,
  amount: Int,
  months: Months,
) {
  require is_refund(before, after, credit, cost, amount)
  claim unrefundable(after, months) - unrefundable(before, months)
    == if touches(before[credit], months) and not is_within(before[cost], months) {
      amount
    } else {
      0
    }

  shared_index = max(before[cost].first_month, before[credit].first_month) - 1
  prove covers(before[cost], shared_index) and covers(before[credit], shared_index)
  sum_with(before, cost, after[cost], each => owed_in(each, months))
  sum_with(
    before.with_item_at(cost, after[cost]),
    credit,
    after[credit],
    each => owed_in(each, months),
  )
}
