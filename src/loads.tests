import keys
import server/scenarios
import ./harness { invoice, load, test_keys, with_server }

with scenarios, Keys, keys.KeyChecks = test_keys()

test "a load that's refused for a zero byte says where it is" {
  with_server(() => {
    padded = invoice("A-2", "1").set("description", `"Paper\u0000"`)
    refused = load("invoices", [invoice("A-1", "1"), padded])
    expect refused.status() == 400 and refused.text_at("field") == "items[1].description"
  })
}
