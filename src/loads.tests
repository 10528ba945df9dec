import keys
import server/scenarios
import ./harness { invoice, load, test_keys, with_server }

with scenarios, Keys, keys.KeyChecks = test_keys()

test "a load that's refused for a zero byte says where it is" {
  with_server(() => {
    padded = invoice("A-2", "1").set("description", `"Paper\u0000"`)
    refused = load("invoices", [invoice("A-1", "1"), padded])
    expect refused.status() == 400 and refused.text_at("field") == "items[1].description"
  })
}

// Each is JSON that some field's type might let through, and that Postgres might not store.
const odd_values: List<Text> = [
  `"a\u0000"`,
  `"\ud800"`,
  `"\uffff"`,
  `"\u0001\\"`,
  `""`,
  `"0000-01-01"`,
  `"9999-12-31"`,
  `"0000-01"`,
  "null",
  "0",
  "-0.001",
  "10000000000",
  "[]",
]

// Returns a document of this kind that has all of its texts.
fn sample(kind: Str, serial: Int) -> harness.Item {
  (name, year) = ("{serial}", "{2000 + serial / 2}")
  match kind {
    "plans" =>
      harness.plan("1").set("year", year).named("category", ["software", "travel"][serial % 2])
    "revisions" => harness.revision(name, "1").named("description", "")
    "orders" => harness.order(name, "1").named("description", "")
    "invoices" => invoice(name, "1").named("description", "").set("order", "null")
    "forecasts" => harness.forecast(name, "1").named("description", "").set("last_month", "null")
    "month-ends" => harness.month_end("{year}-0{1 + serial % 2}", "2027-02-01")
    else => {
      harness.save("orders", [harness.order(name, "1")])
      harness.closing(name, "2027-02-01")
    }
  }
}

test "whatever is in any field, a load is saved or says which item is at fault" {
  set_time_limit(2m)
  with_server(() => {
    kind = each("plans", "revisions", "orders", "invoices", "closings", "month-ends", "forecasts")
    good = sample(kind, 1)
    var count = 1
    for field in good.fields.keys() {
      for value in odd_values {
        count += 1
        reply = load(kind, [good, sample(kind, count).set(field, value)])
        expect reply.status() == 200
          or (reply.status() == 400 and reply.text_at("field").starts_with("items[1]"))
      }
    }
  })
}
