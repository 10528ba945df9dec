import keys
import random
import tasks
import server/scenarios
import server/test_db
import ./harness {
  Item, differs, is_unchanged, load, plan, refusal, revision, save, test_keys, with_server,
}
import ./model

with scenarios, Keys, keys.KeyChecks = test_keys()

test "a revision is loaded once, however its reference is spelled" {
  with_server(() => {
    expect load("revisions", [revision("R-1", "50")]).body == `{"added":1,"unchanged":0}`
    expect is_unchanged("revisions", [revision("R-1", "50.00")])
    expect differs(load("revisions", [revision("R-1", "51")]))
    expect differs(load("revisions", [revision(" r-1", "50")]))
  })
}

test "a revision has to say who approved it, and when" {
  with_server(() => {
    expect load("revisions", [revision("R-1", "5").without("approved_by")]).status() == 400
    expect load("revisions", [revision("R-1", "5").without("approved_on")]).status() == 400
    expect load("revisions", [revision("R-1", "5").named("approved_on", "0000-01-01")]).status()
      == 400
  })
}

test "a transfer that overdraws a month saves neither of its halves" {
  with_server(() => {
    save("plans", [plan("1200")])
    to_travel = revision("R-1 to", "100.01").named("category", "travel")
    refused = load("revisions", [to_travel, revision("R-1 from", "-100.01")])
    expect refused.text_at("code") == "below_zero" and refused.text_at("field") == "items[1]"
    expect test_db.rows("select * from revision").is_empty()

    save("revisions", [revision("R-2", "-100")])
    expect load("revisions", [revision("R-3", "-0.01")]).status() == 409
  })
}

test "a cut can't take money that's approved later, or that a later cut has taken" {
  with_server(() => {
    save("revisions", [revision("up", "100").named("approved_on", "2027-02-10")])
    early = revision("down", "-100").named("approved_on", "2027-02-09")
    expect load("revisions", [early]).status() == 409

    save("revisions", [early.named("approved_on", "2027-02-20")])
    between = revision("between", "-1").named("approved_on", "2027-02-15")
    expect load("revisions", [between]).status() == 409
  })
}

test "of several cuts at once, only those that fit are saved" {
  with_server(() => {
    save("plans", [plan("1200")])
    statuses = tasks.map_index(4, i => load("revisions", [revision("R-{i}", "-40")]).status())
    expect statuses.sorted() == [200, 200, 409, 409]
  })
}

test "a refusal names the cut at fault, and not one that's stored or that fits" {
  with_server(() => {
    save("plans", [plan("1200")])
    (stored, too_much) = (revision("stored", "-70"), revision("too much", "-60"))
    save("revisions", [stored])
    expect refusal(load("revisions", [stored, too_much])) == "409 items[1]"

    small = revision("small", "-1").named("approved_on", "2027-01-01")
    expect refusal(load("revisions", [small, too_much])) == "409 items[1]"

    raise = revision("raise", "500").named("approved_on", "2027-02-10")
    covered = revision("covered", "-400").named("approved_on", "2027-02-20")
    expect refusal(load("revisions", [covered, raise, too_much])) == "409 items[2]"
  })
}

// ## Random loads

fn any_revision(edit rng: random.Rng) -> model.Revision {
  day = model.Day { year: 2027, month: 1 + rng.below(3), of_month: :first }
  model.Revision { month: 5 + rng.below(2), cents: rng.below(31) - 18, day }
}

fn as_item(number: Int, drawn: model.Revision) -> Item {
  revision("R-{number}", "{money.Money.units(drawn.cents)}")
    .named("month", "2027-0{drawn.month}")
    .named("approved_on", "2027-0{drawn.day.month}-01")
}

// Each load repeats all that's stored, as an export of the whole year would.
test "no other item does more to overdraw a month than the one that's named" (seed: u32) {
  set_time_limit(2m)
  with_server(() => {
    save("plans", [plan("1.20")])
    var rng = random.new(seed), line = model.Line { year: 2027, plan: List.filled(12, 10) }
    for _ in 0..10 {
      stored = line.revisions.size
      for _ in 0..5 { line.revisions.push(any_revision(edit rng)) }
      items = List.filled_by(line.revisions.size, at => as_item(at, line.revisions[at]))
      reply = load("revisions", items)
      if line.is_ever_below_zero() {
        expect_worst_named(reply.text_at("field"), line, stored)
        line.revisions.truncate(stored)
      } else {
        expect reply.int_at("added") == 5
      }
    }
  })
}

// Without the named item, its month's first day below zero is as good as without any other.
fn expect_worst_named(field: Str, line: model.Line, stored: Int) {
  named = field.trim_prefix("items[").trim_suffix("]").to_int() else panic("it names an item")
  expect named >= stored

  month = line.revisions[named].month
  short_days = line.revisions.map(each => each.day).filter(day => line.budget_of(month, day) < 0)
  first = short_days.min_by(day => day.month) else panic("its month is overdrawn")
  budgets_without = List.filled_by(line.revisions.size, at => {
    var rest = copy line
    _ = rest.revisions.remove(at)
    rest.budget_of(month, first)
  })

  expect budgets_without[stored..].all(budget => budget <= budgets_without[named])
}
