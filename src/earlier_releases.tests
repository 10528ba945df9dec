// Stores documents as earlier releases did, and upgrades from there. This has its own version of
// their keys, and calls none of the program's code for them.
import json
import sql
import unicode
import server/db
import server/scenarios
import server/test_db
import ./database
import ./harness { Item, finance }
import ./ignored_characters { unseen }
import ./main

// Each has its number of migrations. Both took any year, and told ı and İ from i. The first also
// told names apart by their spacing, didn't compare an invoice's supplier with its order's, and had
// no forecasts or month-ends.
pub table Release | step_count: Size {
  first           | 23
  second          | 32
}

fn Release.key(self, name: Str) -> Text {
  match self {
    :first => unicode.name_key(name)
    :second => {
      seen = unicode.split_where(name, char => unseen.contains("{char}")).join("")
      unicode.name_key(unicode.words(seen).join(" "))
    }
  }
}

expect Release.first.key(" PO  8") == "po  8"
expect Release.first.key("\u{200b}") == "\u{200b}"
expect Release.second.key("Pı \u{200b} 1") == "pı 1"
expect Release.second.key("IŞIK YAZILIM") == "işik yazilim"
expect Release.second.key("İ-1") == "i\u{307}-1"

// Runs the scene once the server has migrated a database in which the release stored these items.
// Each comes with its kind. The database has the department it and the category software.
pub fn with_upgrade_from(release: Release, documents: [(Text, Item)], scene: fn()) {
  directory: List<Sql> = [
    "insert into department values ('it', 'IT')",
    "insert into category values ('software', 'Software')",
  ]

  steps = database.Migrations.steps[..release.step_count]
  test_db.run(main.main, steps, autostart: false, inserts: directory, () => {
    release.store(documents)
    scenarios.start([])
    expect scenarios.becomes_true(1m, () => finance().get("/healthz").end is :status(200))
    scene()
  })
}

pub fn of_kind(kind: Str, items: [Item]) -> List<(Text, Item)> { items.map(item => (kind, item)) }

// This goes past the routes and their checks.
pub fn Release.store(self, documents: [(Text, Item)]) {
  with db.Pool = db.new_pool(), db.Db = test_db.of_scene() {
    db.transaction(tx => {
      for (kind, item) in documents { @insert(edit tx, kind, item) }
    })
  }
}

fn Release.key_of(self, item: Item, field: Str) -> Text {
  @key(item.text(field) else panic("the item has that field"))
}

// Postgres reads each column from the item's field of the same name. So a plan needs its `months`,
// and an invoice against an order needs that order's.
fn Release.insert(self, edit tx: db.Tx, kind: Str, item: Item) {
  fields = item.json()
  match kind {
    "plans" => tx.execute("""
      insert into plan select * from json_populate_record(null::plan, {fields}::json)
      """)
    "revisions" => tx.execute("""
      insert into revision (key, reference, department, category, month, amount, approved_on,
        approved_by, description)
      select {@key_of(item, "reference")}, reference, department, category, month, amount,
        approved_on, approved_by, ''
      from json_populate_record(null::revision, {fields}::json)
      """)
    "orders" => tx.execute("""
      insert into purchase_order (key, number, supplier, department, category, first_month,
        last_month, amount, ordered_on, description)
      select {@key_of(item, "number")}, number, supplier, department, category, first_month,
        coalesce(last_month, first_month), amount, ordered_on, ''
      from json_populate_record(null::purchase_order, {fields}::json)
      """)
    "closings" => tx.execute("""
      insert into closing select {@key_of(item, "order")}, closed_on
      from json_populate_record(null::closing, {fields}::json)
      """)
    "invoices" => {
      key = json.encode([@key_of(item, "supplier"), @key_of(item, "number")])
      tx.execute("""
        insert into invoice (key, number, supplier, order_number, department, category,
          first_month, last_month, amount, invoiced_on, description)
        select {key}, number, supplier, {item.text("order")}, department, category,
          coalesce(first_month, to_char(invoiced_on, 'YYYY-MM')),
          coalesce(last_month, first_month, to_char(invoiced_on, 'YYYY-MM')), amount, invoiced_on, ''
        from json_populate_record(null::invoice, {fields}::json)
        """)
    }
    "forecasts" => tx.execute("""
      insert into forecast (key, reference, department, category, first_month, last_month,
        per_month, made_on, description)
      select {@key_of(item, "reference")}, reference, department, category, first_month,
        coalesce(last_month, first_month), per_month, made_on, ''
      from json_populate_record(null::forecast, {fields}::json)
      """)
    else => tx.execute("""
      insert into month_end select * from json_populate_record(null::month_end, {fields}::json)
      """)
  }
}
