import keys
import server/scenarios
import ./harness {
  Item, invoice, load, refusal, save, test_keys, with_server, with_two_departments,
}

with scenarios, Keys, keys.KeyChecks = test_keys()

test "a load that's refused for a zero byte says where it is" {
  with_server(() => {
    padded = invoice("A-2", "1").set("description", `"Paper\u0000"`)
    refused = load("invoices", [invoice("A-1", "1"), padded])
    expect refused.status() == 400 and refused.text_at("field") == "items[1].description"
  })
}

// Each is JSON that some field's type might let through, and that Postgres might not store.
const odd_values: List<Text> = [
  `"a\u0000"`,
  `"\ud800"`,
  `"\uffff"`,
  `"\u0001\\"`,
  `""`,
  `"0000-01-01"`,
  `"9999-12-31"`,
  `"0000-01"`,
  "null",
  "0",
  "-0.001",
  "10000000000",
  "[]",
]

// Returns a document of this kind that has all of its texts.
fn sample(kind: Str, serial: Int) -> harness.Item {
  (name, year) = ("{serial}", "{2000 + serial / 2}")
  match kind {
    "plans" =>
      harness.plan("1").set("year", year).named("category", ["software", "travel"][serial % 2])
    "revisions" => harness.revision(name, "1").named("description", "")
    "orders" => harness.order(name, "1").named("description", "")
    "invoices" => invoice(name, "1").named("description", "").set("order", "null")
    "forecasts" => harness.forecast(name, "1").named("description", "").set("last_month", "null")
    "month-ends" => harness.month_end("{year}-0{1 + serial % 2}", "2027-02-01")
    else => {
      harness.save("orders", [harness.order(name, "1")])
      harness.closing(name, "2027-02-01")
    }
  }
}

test "whatever is in any field, a load is saved or says which item is at fault" {
  set_time_limit(2m)
  with_server(() => {
    kind = each("plans", "revisions", "orders", "invoices", "closings", "month-ends", "forecasts")
    good = sample(kind, 1)
    var count = 1
    for field in good.fields.keys() {
      for value in odd_values {
        count += 1
        reply = load(kind, [good, sample(kind, count).set(field, value)])
        expect reply.status() == 200
          or (reply.status() == 400 and reply.text_at("field").starts_with("items[1]"))
      }
    }
  })
}

test "a load with no items adds nothing" {
  with_two_departments(() => {
    for kind in [
      "plans", "revisions", "orders", "closings", "invoices", "month-ends", "forecasts",
    ] {
      expect load(kind, []).body == `{"added":0,"unchanged":0}`
    }

    expect load("forecasts", [], harness.add_manager("ann", [])).body == `{"added":0,"unchanged":0}`
  })
}

// ## Which refusal comes first

// Returns a document of this kind, and the field that has its date.
fn named(kind: Str, name: Str, amount: Str) -> (Item, Str) {
  match kind {
    "revisions" => (harness.revision(name, amount), "approved_on")
    "orders" => (harness.order(name, amount), "ordered_on")
    "invoices" => (invoice(name, amount), "invoiced_on")
    else => (harness.forecast(name, amount), "made_on")
  }
}

test "a bad item is named before an earlier one that differs from what's stored" {
  with_two_departments(() => {
    for kind in ["invoices", "revisions", "orders", "forecasts"] {
      save(kind, [named(kind, "X", "10").0])
      (changed, new) = (named(kind, "X", "11").0, named(kind, "Y", "10").0)
      expect refusal(load(kind, [changed, new.named("category", "rent")])) == "400 items[1]"
      expect refusal(load(kind, [changed, new])) == "409 items[0]"
    }
  })
}

test "a new item's year is refused before its category, but not before a closing's unknown order" {
  with_two_departments(() => {
    for kind in ["invoices", "revisions", "orders", "forecasts"] {
      (stored, dated) = named(kind, "X", "10")
      save(kind, [stored])
      new = named(kind, "Y", "10").0.named("category", "rent")
      expect refusal(load(kind, [new.named(dated, "2200-01-06")])) == "400 items[0].{dated}"
      expect refusal(load(kind, [stored.named(dated, "2200-01-06")])) == "409 items[0]"
    }

    expect refusal(load("closings", [harness.closing("Y", "2200-01-06")])) == "400 items[0]"
  })
}
