// The plan that comes back when a credit note is for other months than its bill. Each test has one
// line, which plans 100 a month for 2027.
import keys
import server/scenarios
import ./harness { Item, by_month, expect_totals, invoice, plan, save, test_keys, with_server }

with scenarios, Keys, keys.KeyChecks = test_keys()

// This is dated 10 January.
fn billed(amount: Str, first: Int, last: Int) -> Item {
  invoice("A-{first}-{last}", amount)
    .named("invoiced_on", "2027-01-10")
    .for_months(2027, first, last)
}

fn with_invoices(items: [Item], scene: fn()) {
  with_server(() => {
    save("plans", [plan("1200")])
    save("invoices", items)
    scene()
  })
}

const figures: Str = "spent remaining_plan outlook headroom label"

test "a credit for one month of a prepaid quarter doesn't hide an overrun" {
  with_invoices([billed("150", 1, 1), billed("300", 4, 6), billed("-100", 6, 6)], () => {
    expect_totals("2027-01-31", figures, "350.00 900.00 1250.00 -50.00 overspending", year: 2027)
  })
}

test "a credit gives plan back from its own date on" {
  credit = billed("-600", 7, 12).named("invoiced_on", "2027-01-20")
  with_invoices([billed("1200", 1, 12), credit], () => {
    expect_totals("2027-01-31", figures, "600.00 600.00 1200.00 0.00 timing", year: 2027)
    expect_totals("2027-01-19", figures, "1200.00 0.00 1200.00 0.00 timing", year: 2027)
  })
}

test "one credit for several bills lowers the one that ends first" {
  bills = [4, 5, 6].map(month => billed("100", month, month))
  with_invoices(bills + [billed("-150", 4, 6)], () => {
    expect_totals("2027-01-31", figures, "150.00 950.00 1100.00 100.00 timing", year: 2027)
    expect by_month("2027-01-31", "remaining_plan", 4, 6, year: 2027) == "100.00 50.00 0.00"
  })
}

test "of two bills that end together, a credit lowers the one that starts later" {
  var items: List<Item> = [billed("100", 4, 6)]
  items.insert(each(0..2), billed("100", 5, 6))
  items.insert(each(0..3), billed("-100", 6, 6))
  with_invoices(items, () => {
    expect_totals("2027-01-31", figures, "100.00 1000.00 1100.00 100.00 on_track", year: 2027)
    expect by_month("2027-01-31", "remaining_plan", 4, 6, year: 2027) == "0.00 100.00 100.00"
  })
}

test "a credit for what a bill had beyond the plan gives none back" {
  with_invoices([billed("1300", 1, 12), billed("-100", 6, 6)], () => {
    expect_totals("2027-01-31", figures, "1200.00 0.00 1200.00 0.00 timing", year: 2027)
  })
}

test "a credit that shares no month with a bill only lowers spending" {
  with_invoices([billed("300", 4, 6), billed("-100", 9, 9)], () => {
    expect_totals("2027-01-31", figures, "200.00 800.00 1000.00 200.00 timing", year: 2027)
  })
}

test "a credit lowers a bill no further than zero" {
  with_invoices([billed("200", 4, 5), billed("-300", 5, 6)], () => {
    expect_totals("2027-01-31", figures, "-100.00 1100.00 1000.00 200.00 on_track", year: 2027)
  })
}
