// Approved changes to one month of a line's budget. To move money, load two in one request.
import error
import json { Json }
import sql { Row }
import time { Date, Year, YearMonth }
import server/db { Tx }
import server/http
import server/verbs { Verbs }
import ./access { Bearer, Finance }
import ./directory { Filing }
import ./identities { DocumentKey, Identified, Identity }
import ./loads { Dated, Keyed, Load, Loaded }
import ./lookup { Stored }
import ./money { Amount }
import ./names { Code, Day, Description, Identifier, Name }

pub fn add_routes(edit router: http.Router<Bearer>) {
  router.with(loads.limits(), group => group.change("POST /revisions", load_revisions))
}

// A reference that's sent has to be an `Identifier`. One that an earlier release stored may now be
// blank, so it's only a `Name`.
pub data Revision<Reference = Name> {
  reference: Reference,
  department: Code,
  category: Code,
  month: YearMonth,
  amount: Amount,
  approved_on: Day,
  approved_by: Name,
  description: Description = "",
}

pub Revision<Reference: Json> is Json
pub Revision<Reference: Row> is Row

type NewRevision = Revision<Identifier>

pub Revision<Reference: Shown> is Identified {
  fn identity(self) -> Identity { Identity { number: "{@reference}" } }
}

Revision<Reference> is Dated {
  fn years(self) -> List<(Str, Year?)> {
    [("month", @month.year), ("approved_on", @approved_on.year)]
  }
}

fn checked(new: NewRevision, index: Int, filing: Filing) -> Revision {
  filing.check(index, new.department, new.category)
  Revision {
    reference: new.reference,
    department: new.department,
    category: new.category,
    month: new.month,
    amount: new.amount,
    approved_on: new.approved_on,
    approved_by: new.approved_by,
    description: new.description,
  }
}

fn load_revisions(finance: Finance, edit tx: Tx, load: Load<NewRevision>) -> Loaded {
  filing = Filing.read(finance, edit tx)
  revisions = access.all_revisions(finance)
  wanted = load.items.map(item => item.identity())
  stored = lookup.read<Revision, access.Revisions>(finance, edit tx, revisions, wanted)
  added = loads.new_documents(
    load.items,
    stored.by_key,
    (item, _) => stored.key_for(item.identity()),
    (item, context) => checked(item, context.index, filing),
  )

  _ = tx.insert_all(revisions, lookup.rows(added))

  if worst_cut(finance, edit tx, added.map(new => new.key.text)) is some(key) {
    index = wanted.find_where(each => stored.key_for(each).text == key)
      else panic("what was added was sent")
    fail loads.about(index, error.conflict("takes a month's budget below zero", code: "below_zero"))
  }

  Loaded(load.items.size, added.size)
}

// If these new revisions take a month below zero, returns the key of the largest cut among them
// that's approved by the first such day. A report can be as of any day, so a cut can't rely on
// money that was approved after it. The database keeps the same rule, but it can't say which item
// is at fault.
fn worst_cut(finance: Finance, edit tx: Tx, keys: [Text]) -> Text? {
  revisions = access.all_revisions(finance)
  tx.one<Text>("""
    select key from (
      select id, key, amount, approved_on,
        min(approved_on) filter (where budget < 0)
          over (partition by department, category, month) as overdrawn_on
      from (
        select id, key, amount, approved_on, department, category, month,
          coalesce(plan.months[right(month, 2)::int], 0) + sum(amount)
            over (partition by department, category, month order by approved_on) as budget
        from {revisions} left join {access.all_plans(finance)} using (year, department, category)
        where (year, department, category) in (
          select year, department, category from {revisions} where key = any({keys}))
      ) as running
    ) as months
    where approved_on <= overdrawn_on and key = any({keys})
    order by amount, id limit 1
    """)
}
