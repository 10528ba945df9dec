// Who is calling, and which rows they may reach. A statement can't name a table. It takes each from
// one of these functions, so a handler can't forget the rule.

import error
import json { Json }
import keys
import sql { Row }
import server/auth
import server/db { Tx }
import server/http { MaybeStaff, SignedIn, Staff }
import server/tables
import server/verbs

// ## Callers

// In order of rank, since the library knows a role by its number. Finance is its `Staff`.
pub type Role = manager | finance
pub Role is Json
pub Role is Row

// The first migration adds this account, which is in finance.
pub const admin_id = 1

// Whose token a request came with. ADMIN_TOKEN has no hash.
pub type Bearer { account: Int, token_hash: [u8; 32]? }

fn Bearer.account_id(self) -> Text { "{@account}" }

data TokenOwner is Row { id: Int, role: Role }

// The admin's token is a setting. Every other is stored, as its hash.
pub fn sign_in(request: http.SignInRequest, admin_token: keys.Key) -> auth.SignIn<Bearer> {
  proof = auth.verify_key("ADMIN_TOKEN", request.bearer(), admin_token) catch e {
    return auth.key_unavailable(e)
  }

  if proof is not none {
    return auth.by_proof_lookup_with_id(
      proof,
      _ => :found(Bearer { account: admin_id, token_hash: none }, Int(Role.finance)),
      Bearer.account_id,
    )
  }

  auth.by_hash_with_id(request.bearer(), find_bearer, Bearer.account_id)
}

fn find_bearer(take hash: [u8; 32]) -> auth.LookupResult<Bearer> {
  owner = Accounts.whole().find_by_token<TokenOwner>("token_hash", hash) else return :unknown
  :found(Bearer { account: owner.id, token_hash: hash }, Int(owner.role))
}

// `sign_in` runs before the request's transaction, and the token may have been revoked since.
fn check_token(user: SignedIn<Bearer>, edit tx: Tx) {
  hash = user.id.token_hash else return
  own = Accounts.readable(user.owner())
  if tx.one<Int>("select id from {own} where token_hash = {hash}") is none {
    fail error.new(401, "sign in to do this")
  }
}

// A change keeps the rows that let its caller in locked until it commits, so whatever takes that
// access away has to wait for it. If that came first, locking them is a conflict, and the change is
// run again and refused. Being serializable isn't enough, since that doesn't order the replies.
fn hold_access(user: SignedIn<Bearer>, edit tx: Tx) {
  // ADMIN_TOKEN can't be taken away, and a transaction that only reads can't lock rows.
  if user.id.token_hash is none { return }
  if tx.one<Text>("select current_setting('transaction_read_only')") == "on" { return }

  _ = tx.one<Text>("""
    select pg_advisory_xact_lock_shared(hashtext(current_schema() || {queue_of(user.id.account)}))::text
    """)
  _ = tx.all<Int>("select id from {Accounts.writable(user.owner())} for share")
  _ = tx.all<Text>("select department from {Managers.writable(user.owner())} for share")
}

// Call this before taking access from an account. A row's shared locks are granted out of turn, so
// a stream of loads could keep finance waiting for ever. This has later ones wait for finance.
pub fn pause_changes_by(_: Finance, edit tx: Tx, account: Int) {
  tx.execute("select pg_advisory_xact_lock(hashtext(current_schema() || {queue_of(account)}))")
}

fn queue_of(account: Int) -> Text { ".account {account}" }

// Someone in finance, whose token still works.
pub check Finance { staff: Staff<Bearer> }

pub Finance is verbs.Caller<Bearer> {
  checks = ["current_token"]

  fn admit(take by: Staff<Bearer>, _: (), edit tx: Tx) -> Finance {
    hold_access(http.caller_of_staff(by), edit tx)
    check_token(http.caller_of_staff(by), edit tx)
    Finance { staff: by }
  }
}

// Someone who reads, and the departments that they may see. A manager's are read in the request's
// own transaction, so they lose a department as soon as it's taken from them.
pub check Viewer { codes: List<Text> }

pub fn Viewer.of(user: MaybeStaff<Bearer>, edit tx: Tx) -> Viewer {
  check_token(user.caller, edit tx)
  if user.staff is not none {
    return Viewer { codes: tx.all<Text>("select code from {Departments.rows()}") }
  }

  Viewer { codes: tx.all<Text>("select department from {Managers.readable(user.caller.owner())}") }
}

pub Viewer is verbs.Caller<Bearer> {
  checks = ["current_token", "own_departments"]
  may_write = false  // Nothing holds their access.

  fn admit(take by: MaybeStaff<Bearer>, _: (), edit tx: Tx) -> Viewer { Viewer.of(by, edit tx) }
}

// Narrows the view to one department. Someone else's gets 404, as if it didn't exist.
pub fn Viewer.only(self, department: Str) -> Viewer {
  claim succeeds == @codes.has(department)
  claim if succeeds { result.codes.size == 1 and result.codes[0] == department }

  if not @codes.has(department) { fail error.not_found() }
  Viewer { codes: [department] }
}

// Someone who loads forecasts, which they may do for the departments that they can see.
pub check Forecaster { pub readonly viewer: Viewer, is_finance: Bool }

pub Forecaster is verbs.Caller<Bearer> {
  checks = ["current_token", "own_departments"]

  fn admit(take by: MaybeStaff<Bearer>, _: (), edit tx: Tx) -> Forecaster {
    hold_access(by.caller, edit tx)
    Forecaster { viewer: Viewer.of(by, edit tx), is_finance: by.staff is not none }
  }
}

// To a manager, a department that doesn't exist is like someone else's. Finance is forbidden none.
pub fn Forecaster.is_forbidden(self, department: Str) -> Bool {
  claim if @is_finance { not result } else { result != @viewer.codes.has(department) }

  not @is_finance and not @viewer.codes.has(department)
}

// ## Tables

pub type Accounts {}

Accounts is tables.OfMember {
  name = "account"
  member_column = "id"
}

pub type Departments {}

Departments is tables.Shared {
  name = "department"
  fixed = ["code"]
}

pub type Categories {}

Categories is tables.Shared {
  name = "category"
  fixed = ["code"]
}

pub type Managers {}

Managers is tables.OfMember {
  name = "manager"
  member_column = "account_id"
}

pub type Plans {}
Plans is tables.Shared { name = "plan" }

pub type Revisions {}
Revisions is tables.Shared { name = "revision" }

pub type Orders {}
Orders is tables.Shared { name = "purchase_order" }

pub type Closings {}
Closings is tables.Shared { name = "closing" }

pub type Invoices {}
Invoices is tables.Shared { name = "invoice" }

pub type Forecasts {}
Forecasts is tables.Shared { name = "forecast" }

pub type MonthEnds {}
MonthEnds is tables.Shared { name = "month_end" }

pub type EarlierKeys {}
EarlierKeys is tables.Shared { name = "earlier_key" }

// ## What may be read

// Every department uses the same categories.
pub fn categories() -> sql.Rows<Categories> { Categories.rows().read_only() }

// A month is closed for every department at once.
pub fn month_ends() -> sql.Rows<MonthEnds> { MonthEnds.rows().read_only() }

pub fn Viewer.departments(self) -> sql.Rows<Departments> {
  Departments.rows().where("code = any({@codes})").read_only()
}

pub fn Viewer.plans(self) -> sql.Rows<Plans> {
  Plans.rows().where("department = any({@codes})").read_only()
}

pub fn Viewer.revisions(self) -> sql.Rows<Revisions> {
  Revisions.rows().where("department = any({@codes})").read_only()
}

pub fn Viewer.orders(self) -> sql.Rows<Orders> {
  Orders.rows().where("department = any({@codes})").read_only()
}

pub fn Viewer.invoices(self) -> sql.Rows<Invoices> {
  Invoices.rows().where("department = any({@codes})").read_only()
}

pub fn Viewer.forecasts(self) -> sql.Rows<Forecasts> {
  Forecasts.rows().where("department = any({@codes})").read_only()
}

pub fn Viewer.closings(self) -> sql.Rows<Closings> {
  Closings.rows()
    .where("exists (select 1 from {@orders()} where purchase_order.key = closing.key)")
    .read_only()
}

pub fn earlier_keys(_: Finance) -> sql.Rows<EarlierKeys> { EarlierKeys.rows().read_only() }

pub fn Viewer.earlier_forecast_keys(self) -> sql.Rows<EarlierKeys> {
  EarlierKeys.rows()
    .where("exists (select 1 from {@forecasts()} where forecast.key = earlier_key.stored_key)")
    .read_only()
}

// ## What may be changed

pub type Whole<T> = sql.Writable<T, sql.Everyone>

pub fn all_accounts(finance: Finance) -> Whole<Accounts> {
  Accounts.whole().for_staff(finance.staff)
}

pub fn all_departments(_: Finance) -> Whole<Departments> { Departments.rows() }
pub fn all_categories(_: Finance) -> Whole<Categories> { Categories.rows() }

pub fn all_managers(finance: Finance) -> Whole<Managers> {
  Managers.whole().for_staff(finance.staff)
}

pub fn all_plans(_: Finance) -> Whole<Plans> { Plans.rows() }
pub fn all_revisions(_: Finance) -> Whole<Revisions> { Revisions.rows() }
pub fn all_orders(_: Finance) -> Whole<Orders> { Orders.rows() }
pub fn all_closings(_: Finance) -> Whole<Closings> { Closings.rows() }
pub fn all_invoices(_: Finance) -> Whole<Invoices> { Invoices.rows() }
pub fn all_month_ends(_: Finance) -> Whole<MonthEnds> { MonthEnds.rows() }

// Writing any other row fails with 403.
pub fn Forecaster.forecasts(self) -> sql.Writable<Forecasts, sql.Everyone> {
  if @is_finance { return Forecasts.rows() }
  Forecasts.rows().restrict_to("department = any({@viewer.codes})")
}
