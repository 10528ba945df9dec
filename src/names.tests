// Which suppliers, numbers and references are the same name. random_names.tests tries that on every
// kind of load, and upgrade.tests on what earlier releases stored.
import keys
import unicode
import server/scenarios
import ./harness {
  closing, differs, expect_totals, finance, invoice, load, order, plan, refusal, revision, save,
  test_keys, total_of, with_plan_for_2020, with_server,
}
import ./ignored_characters { spaces, unseen }

with scenarios, Keys, keys.KeyChecks = test_keys()

fn spent() -> Text { total_of(finance().get("/reports/2027"), "spent") }

test "a stray space doesn't count a bill twice" {
  with_server(() => {
    bill = invoice("A-1", "100")
    save("invoices", [bill.named("supplier", "Acme Ltd")])
    for supplier in [
      "Acme  Ltd",
      "Acme\tLtd",
      "Acme\u{a0}Ltd",
      "Acme \u{200b} Ltd",
      "\u{feff}Acme Ltd",
      "Ac\u{ad}me Ltd",
    ] {
      expect differs(load("invoices", [bill.named("supplier", supplier)]))
    }

    expect spent() == "100.00"
    save("invoices", [bill.named("supplier", "AcmeLtd"), bill.named("supplier", "Acme Ltd.")])
    expect spent() == "300.00"
  })
}

test "a Turkish supplier in capitals doesn't count a bill twice" {
  with_plan_for_2020(() => {
    bill = invoice("A-1", "100").named("invoiced_on", "2020-01-06")
    save("invoices", [bill.named("supplier", "Işık Yazılım")])
    for supplier in ["IŞIK YAZILIM", "ışık yazılım"] {
      expect differs(load("invoices", [bill.named("supplier", supplier)]))
    }

    expect_totals("2020-01-10", "spent outlook label", "100.00 1200.00 on_track")

    other = bill.named("number", "B-1")
    save("invoices", [other.named("supplier", "İpek")])
    for supplier in ["ipek", "IPEK", "I\u{307}pek"] {
      expect load("invoices", [other.named("supplier", supplier)]).status() == 409
    }

    save("invoices", [bill.named("supplier", "Isik Yazilim")])
    save("orders", [order("PO-1", "100").named("supplier", "Işık Yazılım")])
    save("invoices", [invoice("A-2", "5").named("supplier", "IŞIK YAZILIM").named("order", "PO-1")])
  })
}

test "an order is found however its number and supplier are spaced" {
  with_server(() => {
    save("plans", [plan("1200").set("year", "2020")])
    placed = order("PO 7", "100").named("supplier", "Acme Ltd").named("first_month", "2020-06")
    save("orders", [placed.named("ordered_on", "2020-01-02")])
    bill = invoice("A-1", "60").named("supplier", "Acme\u{a0}Ltd").named("order", "PO\u{a0}7")
    save("invoices", [bill.named("invoiced_on", "2020-01-03")])
    expect finance().get("/reports/2020/it/software/invoices").text_at("items.0.supplier")
      == "Acme\u{a0}Ltd"

    report = "/reports/2020?as_of=2020-01-15"
    expect total_of(finance().get(report), "spent committed") == "60.00 40.00"
    save("closings", [closing("PO  7", "2020-01-10")])
    expect total_of(finance().get(report), "committed") == "0.00"
  })
}

test "two spacings of a reference in one load are refused" {
  with_server(() => {
    expect refusal(load("revisions", [revision("R 1", "5"), revision("R  1", "5")]))
      == "400 items[1]"
  })
}

test "a supplier, a number or a reference with nothing to see is blank" {
  with_server(() => {
    for (kind, item, field) in [
      ("invoices", invoice("A-1", "1"), "number"),
      ("invoices", invoice("A-1", "1"), "supplier"),
      ("invoices", invoice("A-1", "1"), "order"),
      ("orders", order("PO-1", "1"), "number"),
      ("orders", order("PO-1", "1"), "supplier"),
      ("closings", closing("PO-1", "2027-02-01"), "order"),
      ("revisions", revision("R-1", "1"), "reference"),
    ] {
      for blank in ["\u{200b}", "\u{ad} \u{200f}\u{a0}\u{2060}\u{feff}"] {
        expect refusal(load(kind, [item.named(field, blank)])) == "400 items[0].{field}"
      }
    }

    // No other name is compared with anything.
    save("revisions", [revision("R-1", "1").named("approved_by", "\u{200b}")])
  })
}

// ## Every character

test "any other character makes another name" {
  set_time_limit(2m)
  (ignored, left_out) = ((spaces + unseen).char_list(), unseen.char_list())
  (two_words, one_word) = (key("a b"), key("ab"))
  for code in 0..=0xffff {
    char = Char.of(u32(code)) else continue
    expect (key("a {char}b") == two_words) == ignored.has(char)
    expect (key("a{char}b") == one_word) == left_out.has(char)
  }
}

test "every letter makes the same name in capitals and in lower case" {
  set_time_limit(2m)
  for code in 0..=0x1ffff {
    char = Char.of(u32(code)) else continue
    name = "a{char}"
    for other in [unicode.upper(name), unicode.lower(name), unicode.lower_simple(name)] {
      expect other == "A{char}" or other == name or key(other) == key(name)
    }
  }
}

test "no other letter is taken for an i, and no other loses its dot" {
  set_time_limit(2m)
  for code in 0..=0xffff {
    char = Char.of(u32(code)) else continue
    is_an_i = char is 'I' | 'i' | 'İ' | 'ı'
    expect (key("{char}") == key("i")) == is_an_i

    // The ligature ﬁ has an i in it too, since its capitals are FI.
    if not unicode.nfd(unicode.upper("{char}")).contains("I") {
      expect key("a{char}\u{307}") != key("a{char}")
    }
  }
}
