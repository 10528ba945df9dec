// The departments and expense categories that everything is filed by, and who manages what.
import error
import json { Json }
import sql { Row }
import server/db { Page, Tx }
import server/http
import server/owned
import server/verbs { Verbs }
import ./access { Bearer, Finance, Viewer }
import ./loads
import ./names { Code, Name }

pub fn add_routes(edit router: http.Router<Bearer>) {
  router.query("GET /departments", list_departments)
  router.change("PUT /departments/:department", put_department)
  router.query("GET /categories", list_categories)
  router.change("PUT /categories/:category", put_category)
  router.query("GET /departments/:department/managers", list_managers)
  router.change("PUT /departments/:department/managers/:account", assign_manager)
  router.change("DELETE /departments/:department/managers/:account", unassign_manager)
}

// Reads a list's `after` and `limit` from the query string.
pub type Paging = owned.Wanted<500>

data Entry is Json, Row { code: Text, name: Text }
data Naming is Json { name: Name }

fn list_departments(viewer: Viewer, edit tx: Tx, paging: Paging) -> Page<Entry> {
  tx.page<Entry>(viewer.departments(), "code", paging.page())
}

// Adds the department, or renames it.
fn put_department(finance: Finance, edit tx: Tx, department: Code, naming: Naming) {
  tx.execute("""
    insert into {access.all_departments(finance)} (code, name) values ({department}, {naming.name})
    on conflict (code) do update set name = excluded.name
    """)
}

fn list_categories(_: Viewer, edit tx: Tx, paging: Paging) -> Page<Entry> {
  tx.page<Entry>(access.categories(), "code", paging.page())
}

// Adds the category, or renames it.
fn put_category(finance: Finance, edit tx: Tx, category: Code, naming: Naming) {
  tx.execute("""
    insert into {access.all_categories(finance)} (code, name) values ({category}, {naming.name})
    on conflict (code) do update set name = excluded.name
    """)
}

fn find_department(finance: Finance, edit tx: Tx, department: Code) -> Text {
  departments = access.all_departments(finance)
  error.found(tx.one<Text>("select code from {departments} where code = {department}"))
}

data Manager is Json, Row { id: Int, name: Text }

fn list_managers(finance: Finance, edit tx: Tx, department: Code, paging: Paging) -> Page<Manager> {
  code = find_department(finance, edit tx, department)
  managers: sql.Rows<Manager> = """
    select account.id, account.name
    from {access.all_accounts(finance)}
    join {access.all_managers(finance)} on manager.account_id = account.id
    where manager.department = {code}
    """
  tx.page<Manager>(managers, "id", paging.page())
}

fn assign_manager(finance: Finance, edit tx: Tx, department: Code, account: Int) {
  code = find_department(finance, edit tx, department)
  id = error.found(
    tx.one<Int>("select id from {access.all_accounts(finance)} where id = {account}")
  )
  tx.execute("""
    insert into {access.all_managers(finance)} (account_id, department) values ({id}, {code})
    on conflict do nothing
    """)
}

fn unassign_manager(finance: Finance, edit tx: Tx, department: Code, account: Int) {
  access.pause_changes_by(finance, edit tx, account)
  tx.must_change("""
    delete from {access.all_managers(finance)}
    where account_id = {account} and department = {department}
    """)
}

// The codes that a load's documents may be filed under.
pub type Filing { departments: Set<Text>, categories: Set<Text> }

pub fn Filing.read(finance: Finance, edit tx: Tx) -> Filing {
  Filing.within(access.all_departments(finance).read_only(), edit tx)
}

pub fn Filing.within(departments: sql.Rows<access.Departments>, edit tx: Tx) -> Filing {
  Filing {
    departments: Set.of(tx.all<Text>("select code from {departments}")),
    categories: Set.of(tx.all<Text>("select code from {access.categories()}")),
  }
}

pub fn Filing.check(self, index: Int, department: Str, category: Str) {
  if not @departments.has(department) { fail loads.bad_item(index, "has an unknown department") }
  if not @categories.has(category) { fail loads.bad_item(index, "has an unknown category") }
}
