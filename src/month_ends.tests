import keys
import tasks
import server/scenarios
import server/test_db
import ./harness { add_manager, load, month_end, save, test_keys, with_server }

with scenarios, Keys, keys.KeyChecks = test_keys()

test "a month is closed once, from its last day to today, and only by finance" {
  with_server(() => {
    refused =
      load("month-ends", [month_end("2020-05", "2020-06-10"), month_end("2020-06", "2020-06-29")])
    expect refused.status() == 400 and refused.text_at("field") == "items[1]"
    expect load("month-ends", [month_end("2020-06", "2027-03-02")]).status() == 400

    june = month_end("2020-06", "2020-06-30")
    expect load("month-ends", [june, june]).text_at("field") == "items[1]"
    expect load("month-ends", [june], add_manager("ann", ["it"])).status() == 403
    expect test_db.rows("select * from month_end").is_empty()

    save("month-ends", [june])
    expect load("month-ends", [june]).body == `{"added":0,"unchanged":1}`
    later = load("month-ends", [month_end("2020-06", "2020-07-01")])
    expect later.status() == 409 and later.text_at("code") == "differs"
  })
}

test "this month can be closed once its last day has begun in UTC" {
  with_server(() => {
    march = month_end("2027-03", "2027-03-31")
    scenarios.move_clock(24h * 29 + 14h)
    expect load("month-ends", [march]).status() == 400

    scenarios.move_clock(1h)
    save("month-ends", [march])
  })
}

test "of several closes of one month at once, one is added" {
  with_server(() => {
    statuses = tasks.map_index(4, day => {
      load("month-ends", [month_end("2027-01", "2027-02-1{day}")]).status()
    })

    expect statuses.sorted() == [200, 409, 409, 409]
  })
}
