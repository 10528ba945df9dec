fn billed(first_month: Month, last_month: Month, spent: Money) -> Cost {
  Cost { first_month, last_month, spent, committed: 0 }
}

const flat: Monthly = [100; 12]

test "a bill takes its own month's budget, and no other's" {
  unused = unused_budget(flat, [billed(2, 2, 250), billed(4, 4, 30)])
  expect unused == [100, 0, 100, 70, 100, 100, 100, 100, 100, 100, 100, 100]
}

test "a bill for a whole year takes an uneven budget to the cent" {
  heating: Monthly = [300, 250.01, 100, 0, 0, 0, 0, 0, 0, 50, 100, 199.99]
  expect unused_budget(heating, [billed(1, 12, 1000)]) == [0; 12]
}

test "a long order leaves room for a bill that has only one month" {
  unused = unused_budget(flat, [billed(1, 12, 1000), billed(1, 1, 100)])
  expect unused == [0, 0, 0, 0, 0, 0, 0, 0, 0, 0, 0, 100]
}

test "a credit doesn't add to a month's budget" {
  expect unused_budget(flat, [billed(3, 3, -40)]) == flat
}

test "a surplus lowers what's only ordered too" {
  ordered = Cost { first_month: 4, last_month: 6, spent: 0, committed: 300 }
  expect unused_budget(flat, [ordered, billed(6, 6, -100)])[3..6] == [0, 0, 100]
}

test "the plan may come back in another month than the credit names" {
  expect unused_budget(flat, [billed(4, 6, 300), billed(4, 4, -100)])[3..6] == [0, 0, 100]
}

// If the longer credit went first, April's would find nothing left to lower.
test "the surplus that ends first goes first" {
  costs = [billed(4, 5, -100), billed(4, 4, -100), billed(3, 4, 100), billed(5, 5, 100)]
  expect unused_budget(flat, costs) == flat
}

data Piece { month: Month, before: Month, after: Month, cents: u8, spare: u8 }

// Each piece is planned in one month, and billed for a run of months that includes it.
test "costs that can all fit the budget are all taken from it, in any order" (pieces: List<Piece>) {
  var budget: Monthly = [0; 12], costs = List<Cost>()
  for piece in pieces {
    budget[piece.month - 1] += Money.units(Int(piece.cents) + piece.spare)
    (first, last) = (min(piece.before, piece.month), max(piece.after, piece.month))
    costs.push(billed(first, last, Money.units(piece.cents)))
  }

  unused = unused_budget(budget, costs)
  expect unused.sum(amount => amount.units) == pieces.sum(piece => Int(piece.spare))
  expect unused_budget(budget, costs.reversed()) == unused
}
