// The service's tables, for tests that look at all that's saved. database.tests checks that none is
// missing.
import sql
import server/test_db

// These say who may do what.
const access_tables: List<Sql> = ["account", "manager"]

pub const book_tables: List<Sql> = [
  "department", "category", "plan", "revision", "purchase_order", "closing", "invoice", "forecast",
  "month_end", "earlier_key",
]

pub fn all_tables() -> List<Sql> { access_tables + book_tables }

// Selects each row's `table_name`, and its `fields` as JSON.
pub fn every_row() -> Sql {
  selects = all_tables().map(name => select_from(name))
  Sql.join(selects, " union all ")
}

fn select_from(name: Sql) -> Sql {
  "select tableoid::regclass::text as table_name, to_jsonb(kept) as fields from {name} kept"
}

pub fn everything_saved() -> List<List<Text?>> { test_db.rows("{every_row()} order by 1, 2") }
