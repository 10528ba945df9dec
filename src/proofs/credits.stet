// Why the claims about credits in phasing.stet hold.
part of phasing

// Either the credit was all used, or all that it could refund is gone.
proof fn refund_is_made(before: [Cost], after: [Cost], credit: Cost) {
  require before.has(credit), only_lowered(before, after)
  require every each in after { is_settled(after, each) }
  require needs(before) - needs(after) == surpluses(before) - surpluses(after)
  claim needs(before) - needs(after) >= min(surplus_of(credit), refundable(before, credit))

  parts_fall_no_more(before, after, credit)
}

// Since nothing grows, no part of a total falls by more than the total does.
proof fn parts_fall_no_more(before: [Cost], after: [Cost], credit: Cost) {
  require only_lowered(before, after)
  claim refundable(before, credit) - refundable(after, credit) <= needs(before) - needs(after)
  claim surpluses(after) <= surpluses(before)
  claim every at in 0..before.size {
    surplus_of(before[at]) - surplus_of(after[at]) <= surpluses(before) - surpluses(after)
  }

  if before.size > 0 {
    parts_fall_no_more(before[..before.size - 1], after[..after.size - 1], credit)
  }
}
