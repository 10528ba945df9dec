// Helpers for tests that run the real server beside an empty database, on a simulated network and
// clock.
import json
import keys { FakeKeys }
import time { Date }
import server/db { Schema }
import server/scenarios { Reply, TestClient, as_user }
import server/test_db
import ./database
import ./main

// The clock starts on this day, just after 09:00 UTC.
pub const first_day = Date { year: 2027, month: 3, day: 1 }

const admin_token: Str = "the admin's token for tests"

// The test database accepts any client, so its password is empty.
pub fn test_keys() -> FakeKeys {
  FakeKeys.with_keys([("DATABASE_URL", "".bytes), ("ADMIN_TOKEN", admin_token.bytes)])
}

// The server starts with the departments it and sales, and the categories software and travel.
pub fn with_server(scene: fn()) {
  test_db.run(main.main, database.Migrations.steps, () => {
    for path in [
      "departments/it", "departments/sales", "categories/software", "categories/travel",
    ] {
      expect finance().put("/{path}", `{"name":"A name"}`).status() == 204
    }

    scene()
  })
}

pub fn with_token(name: Str, token: Str) -> TestClient {
  as_user(name).with_header("authorization", "Bearer {token}")
}

pub fn finance() -> TestClient { with_token("admin", admin_token) }

pub fn with_new_token(name: Str, id: Int) -> TestClient {
  with_token(name, finance().post("/accounts/{id}/token", "").text_at("token"))
}

// The first account that's added has the id 2.
pub fn add_manager(name: Str, departments: [Str]) -> TestClient {
  body = json.object().text("name", name).text("role", "manager").finish()
  id = finance().post("/accounts", body).int_at("id")
  for department in departments {
    expect finance().put("/departments/{department}/managers/{id}", "").status() == 204
  }

  with_new_token(name, id)
}

pub fn add_to_finance(name: Str) -> TestClient {
  body = json.object().text("name", name).text("role", "finance").finish()
  with_new_token(name, finance().post("/accounts", body).int_at("id"))
}

// Returns some of the total's fields, with spaces between them.
pub fn total_of(reply: Reply, fields: Str) -> Text {
  fields.words().map(field => reply.json_at("total.{field}").replace(`"`, "")).join(" ")
}

pub fn closed_through(report: Reply) -> Text? {
  json.parse(report.body).at("closed_through").opt_text()
}

// The line it/software plans 100 a month for 2020.
pub fn with_plan_for_2020(scene: fn()) {
  with_server(() => {
    save("plans", [plan("1200").set("year", "2020")])
    scene()
  })
}

// The department hr has the same line and plan as it.
pub fn with_two_departments(scene: fn()) {
  with_plan_for_2020(() => {
    expect finance().put("/departments/hr", `{"name":"People"}`).status() == 204
    save("plans", [plan("1200").set("year", "2020").named("department", "hr")])
    scene()
  })
}

// Returns the year's reports for the whole, for the department it, and for its line software.
pub fn reports_on(day: Str, year: Int = 2020) -> List<Reply> {
  ["", "/it", "/it/software"].map(level => finance().get("/reports/{year}{level}?as_of={day}"))
}

pub fn expect_totals(day: Str, fields: Str, expected: Str, year: Int = 2020) {
  for report in reports_on(day, year) { expect total_of(report, fields) == expected }
}

// Returns one field of some months of the line it/software, with spaces between them.
pub fn by_month(day: Str, field: Str, first: Int, last: Int, year: Int = 2020) -> Text {
  line = finance().get("/reports/{year}/it/software?as_of={day}")
  List.filled_by(last - first + 1, at => line.json_at("months.{first - 1 + at}.{field}")).join(" ")
}

// ## Documents
// Each is filed under it and software, unless the test says otherwise.

// An item of a load, as the JSON of each field.
pub type Item { pub readonly fields: Map<Text, Text> = Map() }

pub fn Item.set(self, name: Str, value_json: Str) -> Item {
  var item = self
  item.fields[name] = value_json
  item
}

pub fn Item.named(self, name: Str, text: Str) -> Item { @set(name, json.quote(text)) }

pub fn month_text(year: Int, month: Int) -> Text { "{year.zero_pad(4)}-{month.zero_pad(2)}" }

pub fn Item.for_months(self, year: Int, first: Int, last: Int) -> Item {
  @named("first_month", month_text(year, first)).named("last_month", month_text(year, last))
}

// Returns a field's value without its quotes.
pub fn Item.text(self, name: Str) -> Text? {
  value_json = try @fields.get(name)
  json.try_decode<Text>(value_json) else value_json
}

pub fn Item.without(self, name: Str) -> Item {
  var item = self
  item.fields.retain((key, _) => key != name)
  item
}

pub fn Item.json(self) -> Text {
  "\{" + @fields.map((name, value) => "{json.quote(name)}:{value}").join(",") + "}"
}

pub fn load(kind: Str, items: [Item], by: TestClient = finance()) -> Reply {
  by.post("/{kind}", `{"items":[` + items.map(item => item.json()).join(",") + "]}")
}

// Returns a refusal's status and field, as in "400 items[1]".
pub fn refusal(reply: Reply) -> Text { "{reply.status()} {reply.text_at("field")}" }

pub fn differs(reply: Reply) -> Bool {
  reply.status() == 409 and reply.text_at("code") == "differs"
}

// Sends the items, and returns whether all of them were stored already.
pub fn is_unchanged(kind: Str, items: [Item], by: TestClient = finance()) -> Bool {
  load(kind, items, by).body == `{"added":0,"unchanged":` + "{items.size}}"
}

pub fn save(kind: Str, items: [Item], by: TestClient = finance()) {
  expect load(kind, items, by).int_at("added") == items.size
}

fn filed() -> Item {
  Item {}.named("department", "it").named("category", "software")
}

pub fn plan(annual: Str) -> Item { filed().set("year", "2027").set("annual", annual) }

// This is for June.
pub fn revision(reference: Str, amount: Str) -> Item {
  filed()
    .named("reference", reference)
    .set("amount", amount)
    .named("month", "2027-06")
    .named("approved_on", "2027-02-01")
    .named("approved_by", "The board")
}

// This is placed on 10 January, for June.
pub fn order(number: Str, amount: Str) -> Item {
  filed()
    .named("number", number)
    .named("supplier", "Acme")
    .set("amount", amount)
    .named("first_month", "2027-06")
    .named("ordered_on", "2027-01-10")
}

pub fn closing(number: Str, day: Str) -> Item {
  Item {}.named("order", number).named("closed_on", day)
}

// This is dated 15 February.
pub fn invoice(number: Str, amount: Str) -> Item {
  filed()
    .named("number", number)
    .named("supplier", "Acme")
    .set("amount", amount)
    .named("invoiced_on", "2027-02-15")
}

// This is made on 1 February, for June.
pub fn forecast(reference: Str, per_month: Str) -> Item {
  filed()
    .named("reference", reference)
    .set("per_month", per_month)
    .named("first_month", "2027-06")
    .named("made_on", "2027-02-01")
}

pub fn month_end(month: Str, day: Str) -> Item {
  Item {}.named("month", month).named("closed_on", day)
}

// Returns an item of each kind, with each field that can hold a year, and this year in all of them.
pub fn dated_in(year: Int, name: Str) -> List<(Text, Item)> {
  (month, day) = ("{year.zero_pad(4)}-01", "{year.zero_pad(4)}-01-31")
  [
    ("plans", plan("1").set("year", "{year}")),
    ("revisions", revision(name, "1").named("month", month).named("approved_on", day)),
    ("orders", order(name, "1").for_months(year, 1, 1).named("ordered_on", day)),
    ("closings", closing(name, day)),
    ("invoices", invoice(name, "1").for_months(year, 1, 1).named("invoiced_on", day)),
    ("forecasts", forecast(name, "1").for_months(year, 1, 1).named("made_on", day)),
    ("month-ends", month_end(month, day)),
  ]
}
