// What holds for every kind of load. years.tests has the years that one may have.
import keys
import server/scenarios
import server/test_db
import ./harness {
  Item, add_manager, closing, forecast, invoice, is_unchanged, load, month_end, order, plan,
  refusal, revision, save, test_keys, with_server, with_two_departments,
}

with scenarios, Keys, keys.KeyChecks = test_keys()

test "a load that's refused for a zero byte says where it is" {
  with_server(() => {
    padded = invoice("A-2", "1").set("description", `"Paper\u0000"`)
    expect refusal(load("invoices", [invoice("A-1", "1"), padded])) == "400 items[1].description"
  })
}

// Each is JSON that some field's type might let through, and that Postgres might not store.
const odd_values: List<Text> = [
  `"a\u0000"`,
  `"\ud800"`,
  `"\uffff"`,
  `"\u0001\\"`,
  `""`,
  `"0000-01-01"`,
  `"9999-12-31"`,
  `"0000-01"`,
  "null",
  "0",
  "-0.001",
  "10000000000",
  "[]",
]

// Returns a document of this kind that has all of its texts.
fn sample(kind: Str, serial: Int) -> Item {
  (name, year) = ("{serial}", "{2000 + serial / 2}")
  match kind {
    "plans" => plan("1").set("year", year).named("category", ["software", "travel"][serial % 2])
    "revisions" => revision(name, "1").named("description", "")
    "orders" => order(name, "1").named("description", "")
    "invoices" => invoice(name, "1").named("description", "").set("order", "null")
    "forecasts" => forecast(name, "1").named("description", "").set("last_month", "null")
    "month-ends" => month_end("{year}-0{1 + serial % 2}", "2027-02-01")
    else => {
      save("orders", [order(name, "1")])
      closing(name, "2027-02-01")
    }
  }
}

test "whatever is in any field, a load is saved or says which item is at fault" {
  set_time_limit(2m)
  with_server(() => {
    kind = each("plans", "revisions", "orders", "invoices", "closings", "month-ends", "forecasts")
    good = sample(kind, 1)
    var count = 1
    for field in good.fields.keys() {
      for value in odd_values {
        count += 1
        reply = load(kind, [good, sample(kind, count).set(field, value)])
        expect reply.status() == 200
          or (reply.status() == 400 and reply.text_at("field").starts_with("items[1]"))
      }
    }
  })
}

test "whatever fails, a load is saved whole or not at all, and can be sent again" {
  set_time_limit(5m)
  with_server(() => {
    items = [invoice("A-1", "10"), invoice("A-2", "20")]
    first = simulate(() => load("invoices", items))
    saved = test_db.rows("select * from invoice").size
    expect saved == 2 or (saved == 0 and first.end is not :status(200))

    expect load("invoices", items).status() == 200
    expect test_db.rows("select * from invoice").size == 2
  })
}

test "a load with no items adds nothing" {
  with_two_departments(() => {
    for kind in [
      "plans", "revisions", "orders", "closings", "invoices", "month-ends", "forecasts",
    ] {
      expect is_unchanged(kind, [])
    }

    expect is_unchanged("forecasts", [], add_manager("ann", []))
  })
}

// ## Which refusal comes first

// Returns a document of this kind, and the field that has its date.
fn named(kind: Str, name: Str, amount: Str) -> (Item, Str) {
  match kind {
    "revisions" => (revision(name, amount), "approved_on")
    "orders" => (order(name, amount), "ordered_on")
    "invoices" => (invoice(name, amount), "invoiced_on")
    else => (forecast(name, amount), "made_on")
  }
}

test "a bad item is named before an earlier one that differs from what's stored" {
  with_two_departments(() => {
    for kind in ["invoices", "revisions", "orders", "forecasts"] {
      save(kind, [named(kind, "X", "10").0])
      (changed, new) = (named(kind, "X", "11").0, named(kind, "Y", "10").0)
      expect refusal(load(kind, [changed, new.named("category", "rent")])) == "400 items[1]"
      expect refusal(load(kind, [changed, new])) == "409 items[0]"
    }
  })
}

test "a new item's year is refused before its category, but not before a closing's unknown order" {
  with_two_departments(() => {
    for kind in ["invoices", "revisions", "orders", "forecasts"] {
      (stored, dated) = named(kind, "X", "10")
      save(kind, [stored])
      new = named(kind, "Y", "10").0.named("category", "rent")
      expect refusal(load(kind, [new.named(dated, "2200-01-06")])) == "400 items[0].{dated}"
      expect refusal(load(kind, [stored.named(dated, "2200-01-06")])) == "409 items[0]"
    }

    expect refusal(load("closings", [closing("Y", "2200-01-06")])) == "400 items[0]"
  })
}
