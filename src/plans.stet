// The original plan: an amount for each month of a year, for one department's one category.
import json { Json }
import sql { Row }
import time { Date, Year }
import server/db { Tx }
import server/http
import server/verbs { Verbs }
import ./access { Bearer, Finance }
import ./directory { Filing }
import ./loads { Keyed, Load, Loaded }
import ./money { Money, PlanAmount }
import ./names { Code }

pub fn add_routes(edit router: http.Router<Bearer>) {
  router.with(loads.limits(), group => group.change("POST /plans", load_plans))
}

type Months = [PlanAmount; 12]

data NewPlan is Json {
  year: Year,
  department: Code,
  category: Code,
  months: Months?,
  annual: PlanAmount?,
}

pub data Plan is Row { year: Year, department: Text, category: Text, months: Months }

fn key_of(year: Year, department: Str, category: Str) -> Text { "{year}/{department}/{category}" }

// Spreads a year's amount over its months. The first months get the odd cents.
fn spread(annual: PlanAmount) -> Months {
  claim result.sum(amount => amount.units) == annual.units
  claim every a in result {
    every b in result { a.units - b.units <= 1 }
  }

  var months: Months = [Money.units(annual.units / 12); 12]
  for index in 0..annual.units % 12 { months[index] += 0.01 }
  months
}

fn NewPlan.checked(
  self,
  index: Int,
  today: Date,
  filing: Filing,
  stored: Map<Text, Plan>,
) -> Keyed<Text, Plan> {
  key = key_of(@year, @department, @category)
  if not stored.has(key) { loads.check_years(index, today, [("year", @year)]) }

  filing.check(index, @department, @category)
  months = match (@months, @annual) {
    (some(given), none) => given
    (none, some(annual)) => spread(annual)
    else => fail loads.bad_item(index, "needs either months or annual, and not both")
  }

  plan = Plan { year: @year, department: @department, category: @category, months }
  Keyed { key, document: plan }
}

fn load_plans(finance: Finance, edit tx: Tx, load: Load<NewPlan>) -> Loaded {
  filing = Filing.read(finance, edit tx)
  plans = access.all_plans(finance)
  found = tx.all<Plan>("""
    select * from {plans}
    where (year, department, category) in (
      select * from unnest(
        {load.items.map(item => item.year)}::bigint[],
        {load.items.map(item => item.department)}::text[],
        {load.items.map(item => item.category)}::text[]))
    """)

  stored = Map.of(found, plan => (key_of(plan.year, plan.department, plan.category), plan))

  today = time.date(Clock.now())
  var sent = List<Keyed<Text, Plan>>()
  for index, item in load.items { sent.push(item.checked(index, today, filing, stored)) }

  added = loads.new_among(sent, stored)
  _ = tx.insert_all(plans, added.map(new => new.document))
  Loaded(sent.size, added.size)
}
