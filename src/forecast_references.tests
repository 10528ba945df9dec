// A forecast's reference belongs to its department.
import json
import keys
import random
import tasks
import server/scenarios { TestClient }
import ./earlier_releases { Release }
import ./forecast_helpers { for_june, forecast_count, with_ann }
import ./harness {
  Item, add_manager, differs, finance, forecast, is_unchanged, load, refusal, save, test_keys,
  total_of, with_server, with_two_departments,
}

with scenarios, Keys, keys.KeyChecks = test_keys()

fn for_july(department: Str, reference: Str, per_month: Str) -> Item {
  for_june(department, reference, per_month).for_months(2020, 7, 7)
}

test "a manager's reference doesn't block finance's load for another department" {
  with_ann(ann => {
    (ours, theirs) = (for_july("it", "Q3", "120"), for_july("hr", "Q3", "150"))
    save("forecasts", [ours], ann)
    save("forecasts", [theirs])
    for (department, expected) in [("it", "1220.00"), ("hr", "1250.00")] {
      report = finance().get("/reports/2020/{department}?as_of=2020-01-15")
      expect total_of(report, "forecast") == expected
    }

    expect is_unchanged("forecasts", [ours, theirs])
    expect differs(load("forecasts", [theirs.set("per_month", "151")]))

    save("forecasts", [for_july("it", "Q4", "5"), for_july("hr", "Q4", "5")])
    twice = load("forecasts", [for_july("hr", "Q5", "5"), for_july("hr", "Q5", "5")])
    expect refusal(twice) == "400 items[1]"
  })
}

// Each department's forecasts are a map of their own here, so none can get in another's way.
test "whoever sends it, an item is compared with its own department's forecasts alone" (seed: u32) {
  set_time_limit(2m)
  with_ann(ann => {
    senders: List<(TestClient, List<Text>)> = [
      (ann, ["it"]),
      (add_manager("bo", ["hr", "it"]), ["hr", "it"]),
      (finance(), ["hr", "it", "sales"]),
    ]

    var rng = random.new(seed), amounts = Map<Text, Map<Int, Int>>()
    for _ in 0..25 {
      (sender, theirs) = senders[rng.below(senders.size)]
      drawn = List.filled_by(1 + rng.below(3), _ => {
        (theirs[rng.below(theirs.size)], Int(rng.below(5)), Int(rng.below(5) / 4))
      })

      var after = amounts, added = 0, first_fault: Text? = none
      for at, (department, reference, amount) in drawn {
        edit own = after.get_or_insert(department, Map())
        if not own.has(reference) { added += 1 }
        if drawn[..at].any(other => (other.0, other.1) == (department, reference)) {
          first_fault = first_fault else "400 items[{at}]"
        } else if own.get_or_insert(reference, amount) != amount {
          first_fault = first_fault else "409 items[{at}]"
        }
      }

      items = drawn.map(item => for_july(item.0, "Q{item.1}", "{item.2}"))
      reply = load("forecasts", items, sender)
      if first_fault is some(expected) {
        expect refusal(reply) == expected
      } else {
        expect reply.status() == 200 and reply.int_at("added") == added
        amounts = after
      }
    }

    for department, own in amounts { expect forecast_count(department) == own.size }
  })
}

// Reads the references of a line's forecasts, one page for each.
fn paged_references(department: Str) -> Text {
  var references = List<Text>(), after = ""
  loop {
    page = finance().get("/reports/2020/{department}/software/forecasts?limit=1&after={after}")
    references.push(page.text_at("items.0.reference"))
    after = json.parse(page.body).at("next").opt_text() else return references.join(" ")
  }
}

test "each department's forecasts are paged in its own order, though they share references" {
  with_two_departments(() => {
    save("forecasts", ["Q1", "Q2", "Q3"].map(reference => for_july("it", reference, "5")))
    save("forecasts", ["Q3", "Q2", "Q1"].map(reference => for_july("hr", reference, "5")))
    expect paged_references("it") == "Q1 Q2 Q3"
    expect paged_references("hr") == "Q3 Q2 Q1"
  })
}

test "a reference that's stored for two departments can be sent again for each" {
  with_server(() => {
    ours = forecast("F-1", "120")
    theirs = ours.named("department", "sales")
    save("forecasts", [ours])
    Release.second.store([("forecasts", theirs)])
    for item in [ours, theirs] {
      expect is_unchanged("forecasts", [item])
      expect differs(load("forecasts", [item.set("per_month", "121")]))
      expect load("forecasts", [item, item]).status() == 400
    }

    expect is_unchanged("forecasts", [theirs, ours])
  })
}

test "when several send one reference at once, each department gets it once" {
  with_ann(ann => {
    senders = [(ann, "it"), (add_manager("bo", ["hr"]), "hr"), (add_manager("cy", ["it"]), "it")]
    added = tasks.map(senders, ((sender, department)) => {
      load("forecasts", [for_june(department, "F-1", "5")], sender).int_at("added")
    })

    expect added[1] == 1 and added[0] + added[2] == 1

    statuses = tasks.map(["it", "hr"], department => {
      load("forecasts", [for_june(department[..], "F-2", "5")]).status()
    })

    expect statuses == [200, 200]
    expect forecast_count("it") == 2 and forecast_count("hr") == 2
  })
}
