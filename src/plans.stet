// The original plan: an amount for each month of a year, for one department's one category.
import json { Json }
import sql { Row }
import time { Date, Year }
import server/db { Tx }
import server/http
import server/verbs { Verbs }
import ./access { Bearer, Finance }
import ./directory { Filing }
import ./loads { Dated, Keyed, Load, Loaded }
import ./money { Money, PlanAmount }
import ./names { Code }

pub fn add_routes(edit router: http.Router<Bearer>) {
  router.with(loads.limits(), group => group.change("POST /plans", load_plans))
}

type Months = [PlanAmount; 12]

data NewPlan is Json {
  year: Year,
  department: Code,
  category: Code,
  months: Months?,
  annual: PlanAmount?,
}

pub data Plan is Row { year: Year, department: Text, category: Text, months: Months }

// Spreads a year's amount over its months. The first months get the odd cents.
fn spread(annual: PlanAmount) -> Months {
  claim result.sum(amount => amount.units) == annual.units
  claim every a in result {
    every b in result { a.units - b.units <= 1 }
  }

  var months: Months = [Money.units(annual.units / 12); 12]
  for index in 0..annual.units % 12 { months[index] += 0.01 }
  months
}

NewPlan is Dated {
  fn years(self) -> List<(Str, Year?)> { [("year", @year)] }
}

fn NewPlan.checked(self, index: Int, filing: Filing) -> Plan {
  filing.check(index, @department, @category)
  months = match (@months, @annual) {
    (some(given), none) => given
    (none, some(annual)) => spread(annual)
    else => fail loads.bad_item(index, "needs either months or annual, and not both")
  }

  Plan { year: @year, department: @department, category: @category, months }
}

fn load_plans(finance: Finance, edit tx: Tx, load: Load<NewPlan>) -> Loaded {
  filing = Filing.read(finance, edit tx)
  plans = access.all_plans(finance)
  found = tx.all<Plan>("""
    select * from {plans}
    where (year, department, category) in (
      select * from unnest(
        {load.items.map(item => item.year)}::bigint[],
        {load.items.map(item => item.department)}::text[],
        {load.items.map(item => item.category)}::text[]))
    """)

  stored = Map.of(found, plan => ((plan.year, plan.department, plan.category), plan))
  added = loads.new_documents(
    load.items,
    stored,
    (item, _) => (item.year, item.department, item.category),
    (item, context) => item.checked(context.index, filing),
  )

  _ = tx.insert_all(plans, added.map(new => new.document))
  Loaded(load.items.size, added.size)
}
