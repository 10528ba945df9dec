import keys
import server/scenarios
import ./harness { closing, differs, is_unchanged, load, order, save, test_keys, with_server }

with scenarios, Keys, keys.KeyChecks = test_keys()

test "an order is loaded once, even after it's closed" {
  with_server(() => {
    save("orders", [order("PO-1", "100")])
    save("closings", [closing("po-1", "2027-02-01")])
    expect is_unchanged("orders", [order("PO-1", "100").named("last_month", "2027-06")])
    expect differs(load("orders", [order("PO-1", "101")]))
    expect differs(load("orders", [order("po-1", "100")]))
  })
}

test "an order is for some money, and for months of one year" {
  with_server(() => {
    for bad in [
      order("PO-1", "0"),
      order("PO-1", "-5"),
      order("PO-1", "5").without("first_month"),
      order("PO-1", "5").named("last_month", "2027-05"),
      order("PO-1", "5").named("last_month", "2028-07"),
      order("PO-1", "5").named("department", "legal"),
    ] {
      expect load("orders", [bad]).status() == 400
    }
  })
}

test "an order is closed once, and not before it's placed" {
  with_server(() => {
    save("orders", [order("PO-1", "100")])
    expect load("closings", [closing("PO-2", "2027-02-01")]).status() == 400
    expect load("closings", [closing("PO-1", "2027-01-09")]).status() == 400
    save("closings", [closing("PO-1", "2027-01-10")])
    expect is_unchanged("closings", [closing("PO-1", "2027-01-10")])
    expect load("closings", [closing("PO-1", "2027-01-11")]).status() == 409
  })
}
