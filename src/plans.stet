// The original plan: an amount for each month of a year, for one department's one category.
import json { Json }
import sql { Row }
import time { Year }
import server/db { Tx }
import server/http
import server/verbs { Verbs }
import ./access { Bearer, Finance }
import ./directory { Filing }
import ./loads { Keyed, Load, Loaded }
import ./money { Money, PlanAmount }
import ./names { Code }

pub fn add_routes(edit router: http.Router<Bearer>) {
  router.with(loads.limits(), group => group.change("POST /plans", load_plans))
}

type Months = [PlanAmount; 12]

data NewPlan is Json {
  year: Year,
  department: Code,
  category: Code,
  months: Months?,
  annual: PlanAmount?,
}

pub data Plan is Row { year: Year, department: Text, category: Text, months: Months }

fn Plan.key(self) -> Text { "{@year}/{@department}/{@category}" }

// Spreads a year's amount over its months. The first months get the odd cents.
fn spread(annual: PlanAmount) -> Months {
  claim result.sum(amount => amount.units) == annual.units
  claim every a in result {
    every b in result { a.units - b.units <= 1 }
  }

  var months: Months = [Money.units(annual.units / 12); 12]
  for index in 0..annual.units % 12 { months[index] += 0.01 }
  months
}

fn NewPlan.checked(self, index: Int, filing: Filing) -> Keyed<Plan> {
  filing.check(index, @department, @category)
  months = match (@months, @annual) {
    (some(given), none) => given
    (none, some(annual)) => spread(annual)
    else => fail loads.bad_item(index, "needs either months or annual, and not both")
  }

  plan = Plan { year: @year, department: @department, category: @category, months }
  Keyed { key: plan.key(), document: plan }
}

fn load_plans(finance: Finance, edit tx: Tx, load: Load<NewPlan>) -> Loaded {
  filing = Filing.read(finance, edit tx)
  var sent = List<Keyed<Plan>>()
  for index, item in load.items { sent.push(item.checked(index, filing)) }

  plans = access.all_plans(finance)
  stored = tx.all<Plan>("""
    select * from {plans}
    where (year, department, category) in (
      select * from unnest(
        {load.items.map(item => item.year)}::bigint[],
        {load.items.map(item => item.department)}::text[],
        {load.items.map(item => item.category)}::text[]))
    """)

  added = loads.new_among(sent, Map.of(stored, plan => (plan.key(), plan)))
  _ = tx.insert_all(plans, added.map(new => new.document))
  Loaded(sent.size, added.size)
}
