// The tables. The tests check every statement in the program against them.
import server/db
import server/db_rules
import server/idempotency_sql

pub type Migrations {}

// At startup the server runs any of these that it hasn't run before. To change a table, add a step
// at the end, and never edit one that has run.
pub Migrations is db.Schema {
  steps = [
    // Another app has another id, so neither starts on the other's database.
    db.app_id("fc8b9e7628daa72a"),
    idempotency_sql.create_table,
    db.step(
      "create_account",
      """
        create table account (
          id bigserial primary key,
          name text not null,
          role text not null,
          token_hash bytea unique);
        insert into account (name, role) values ('admin', 'finance')
        """,
    ),
    db.step(
      "create_department",
      "create table department (code text primary key, name text not null)",
    ),
    db.step("create_category", "create table category (code text primary key, name text not null)"),
    db.step(
      "create_manager",
      """
        create table manager (
          account_id bigint not null references account,
          department text not null references department,
          primary key (account_id, department))
        """,
    ),
    db.step(
      "create_plan",
      """
        create table plan (
          year integer not null,
          department text not null references department,
          category text not null references category,
          months numeric(12, 2)[] not null check (cardinality(months) = 12 and 0 <= all (months)),
          primary key (year, department, category))
        """,
    ),
    db_rules.on_update("plan_is_final", "plan", "false"),
    db_rules.on_delete("plan_is_kept", "plan", "false"),
    // A month is kept as text such as 2027-06, which sorts in order of time.
    db.step(
      "create_revision",
      """
        create table revision (
          id bigserial primary key,
          key text not null unique,
          reference text not null,
          department text not null references department,
          category text not null references category,
          month text not null,
          year integer not null generated always as (left(month, 4)::integer) stored,
          amount numeric(12, 2) not null,
          approved_on date not null,
          approved_by text not null,
          description text not null);
        create index revision_by_line on revision (year, department, category, id)
        """,
    ),
    db_rules.on_update("revision_is_final", "revision", "false"),
    db_rules.on_delete("revision_is_kept", "revision", "false"),
    db.step(
      "create_order",
      """
        create table purchase_order (
          id bigserial primary key,
          key text not null unique,
          number text not null,
          supplier text not null,
          department text not null references department,
          category text not null references category,
          first_month text not null,
          last_month text not null,
          year integer not null generated always as (left(first_month, 4)::integer) stored,
          amount numeric(12, 2) not null check (amount > 0),
          ordered_on date not null,
          description text not null,
          check (first_month <= last_month and left(first_month, 4) = left(last_month, 4)));
        create index order_by_line on purchase_order (year, department, category, id);
        create table closing (
          key text primary key references purchase_order (key),
          closed_on date not null)
        """,
    ),
    db_rules.on_update("order_is_final", "purchase_order", "false"),
    db_rules.on_delete("order_is_kept", "purchase_order", "false"),
    db_rules.on_update("closing_is_final", "closing", "false"),
    db_rules.on_delete("closing_is_kept", "closing", "false"),
    db.step(
      "create_invoice",
      """
        alter table purchase_order add unique (number, department, category, first_month, last_month);
        create table invoice (
          id bigserial primary key,
          key text not null unique,
          number text not null,
          supplier text not null,
          order_number text,
          department text not null references department,
          category text not null references category,
          first_month text not null,
          last_month text not null,
          year integer not null generated always as (left(first_month, 4)::integer) stored,
          amount numeric(12, 2) not null,
          invoiced_on date not null,
          description text not null,
          check (first_month <= last_month and left(first_month, 4) = left(last_month, 4)),
          constraint filed_with_its_order
            foreign key (order_number, department, category, first_month, last_month)
            references purchase_order (number, department, category, first_month, last_month));
        create index invoice_by_line on invoice (year, department, category, id);
        create index invoice_by_order on invoice (order_number)
        """,
    ),
    db_rules.on_update("invoice_is_final", "invoice", "false"),
    db_rules.on_delete("invoice_is_kept", "invoice", "false"),
    db.step(
      "index_revision_by_month",
      """
        create index concurrently if not exists revision_by_month
          on revision (department, category, month, id)
        """,
    ),
    // No month's budget is below zero as of any day. This is asked of each month's first revision
    // alone, so that a month with many is added up once. Finding that one by `exists`, and not by
    // `min`, made test/many_cuts.py 20 times as slow.
    db_rules.always(
      "budget_is_not_negative",
      "revision",
      """
        case when id > (
          select min(other.id) from revision other
          where other.department = revision.department and other.category = revision.category
            and other.month = revision.month)
        then true
        else coalesce((
          select -plan.months[right(revision.month, 2)::integer] from plan
          where plan.year = revision.year and plan.department = revision.department
            and plan.category = revision.category), 0)
          <= all (
            select sum(other.amount) over (order by other.approved_on) from revision other
            where other.department = revision.department and other.category = revision.category
              and other.month = revision.month)
        end
        """,
    ).ignorable(),
    // The admin's only token is ADMIN_TOKEN, and no route could revoke a stored one.
    db.step("clear_admin_token", "update account set token_hash = null where id = 1").ignorable(),
    // Until this step, keys kept a name's spacing and unseen characters. This lists each such key
    // under the one that `names.key` gives now. An older build would add a document with such a
    // name again.
    db.step(
      "create_earlier_key",
      """
        create table earlier_key (key text not null, stored_key text not null);
        create function tidy(key text) returns text language sql immutable as $$
          select normalize(btrim(regexp_replace(
            regexp_replace(key, '[\\u00ad\\u200b-\\u200f\\u2060\\ufeff]', '', 'g'),
            '[\\t-\\r \\u0085\\u00a0\\u1680\\u2000-\\u200a\\u2028\\u2029\\u202f\\u205f\\u3000]+', ' ', 'g')))
        $$;
        insert into earlier_key
        select * from (
          select tidy(key), key from revision
          union all select tidy(key), key from purchase_order
          union all
          select to_json(array[tidy(key::json ->> 0), tidy(key::json ->> 1)])::text, key from invoice
        ) as keys (key, stored_key)
        where key <> stored_key;
        drop function tidy;
        create index earlier_key_by_key on earlier_key (key);
        analyze earlier_key
        """,
    ).block_rollback(),
    // An older build would take an open month's plan as saved.
    db.step(
      "create_month_end",
      "create table month_end (month text primary key, closed_on date not null)",
    ).block_rollback(),
    db_rules.on_update("month_end_is_final", "month_end", "false"),
    db_rules.on_delete("month_end_is_kept", "month_end", "false"),
    db.step(
      "create_forecast",
      """
        create table forecast (
          id bigserial primary key,
          key text not null unique,
          reference text not null,
          department text not null references department,
          category text not null references category,
          first_month text not null,
          last_month text not null,
          year integer not null generated always as (left(first_month, 4)::integer) stored,
          per_month numeric(12, 2) not null check (per_month >= 0),
          made_on date not null,
          description text not null,
          check (first_month <= last_month and left(first_month, 4) = left(last_month, 4)));
        create index forecast_by_line on forecast (year, department, category, id)
        """,
    ),
    db_rules.on_update("forecast_is_final", "forecast", "false"),
    db_rules.on_delete("forecast_is_kept", "forecast", "false"),
    // Refusing a reference that another department has would tell a manager about its books.
    db.step(
      "index_forecast_by_key",
      "create unique index concurrently if not exists forecast_by_key on forecast (key, department)",
    ),
    db.step("share_forecast_keys", "alter table forecast drop constraint forecast_key_key"),
    // Until this step, keys told ı and İ from i. This lists each such key under the one that
    // `names.key` gives now, including those that kept their spacing. An older build would add a
    // document with such a name again.
    db.step(
      "list_dotted_keys",
      """
        create function tidy(key text) returns text language sql immutable as $$
          select btrim(regexp_replace(
            regexp_replace(key, '[\\u00ad\\u200b-\\u200f\\u2060\\ufeff]', '', 'g'),
            '[\\t-\\r \\u0085\\u00a0\\u1680\\u2000-\\u200a\\u2028\\u2029\\u202f\\u205f\\u3000]+', ' ', 'g'))
        $$;
        create function key_now(key text) returns text language sql immutable as $$
          select normalize(regexp_replace(
            normalize(replace(tidy(key), chr(305), 'i'), nfd),
            '(i[\\u0316-\\u033c]*)\\u0307+', '\\1', 'g'))
        $$;
        insert into earlier_key
        select * from (
          select key_now(key), key from (
            select key from revision
            union all select key from purchase_order
            union all select key from forecast
          ) as numbers
          where key ~ '[\\u0131\\u0307]'
          union all
          select to_json(array[key_now(key::json ->> 0), key_now(key::json ->> 1)])::text, key
          from invoice where key ~ '[\\u0131\\u0307]'
        ) as keys (key, stored_key)
        where key <> stored_key
        except select key, stored_key from earlier_key;
        drop function key_now, tidy;
        analyze earlier_key
        """,
    ).block_rollback(),
  ]
}
