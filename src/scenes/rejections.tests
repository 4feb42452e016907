// Lines that aren't queued, because they're rejected or are duplicates.
import server/scenarios { write_file }
import ../samples { delay, drop_weight, setting_line, site_json, voltage }
import ./stage { outcomes, run_at_sea, with_sea }

with scenarios

test "a rejected setting holds back the actions after it, until it's set again" {
  with_sea("", sea => {
    printed = outcomes(run_at_sea([
      delay("a", "5"),
      delay("b", `"600"`),
      drop_weight("c"),
      voltage("v"),
      delay("d", "600"),
      drop_weight("e"),
    ]))

    expect printed[0].starts_with(`{"id":"b","status":"rejected","line":2,`)
    expect printed[1..] == [
      `{"id":"a","status":"done"}`,
      `{"id":"c","status":"not_run","reason":"setting_failed"}`,
      `{"id":"v","status":"done","result":1}`,
      `{"id":"d","status":"done"}`,
      `{"id":"e","status":"done","result":2}`,
    ]

    expect sea.stdout() == """
      address 2: set 1 to 5: done
      address 2: run 1 with 0: done
      address 2: set 1 to 600: done
      address 2: run 2 once with 0: done

      """
  })
}

test "a rejected setting spares the actions before it, outlasts the run, and leaves its id free" {
  with_sea("", _ => {
    first = run_at_sea([delay("a", "5"), drop_weight("b"), delay("c", `"600"`)])
    expect first.contains(`{"id":"b","status":"done","result":1}`) and first.count(`"c"`) == 1

    second = run_at_sea([drop_weight("d"), delay("c", "600"), drop_weight("e")])
    expect second.contains(`{"id":"c","status":"queued"}`)
    expect outcomes(second) == [
      `{"id":"d","status":"not_run","reason":"setting_failed"}`,
      `{"id":"c","status":"done"}`,
      `{"id":"e","status":"done","result":2}`,
    ]
  })
}

test "a misspelled setting holds nothing back" {
  with_sea("", _ => {
    printed = outcomes(run_at_sea([setting_line("a", "lander", "dealy", "600"), drop_weight("b")]))
    expect printed[0].starts_with(`{"id":"a","status":"rejected","line":1,`)
    expect printed[1..] == [`{"id":"b","status":"done","result":1}`]
  })
}

test "a duplicate repeats its outcome, and another command under its id is rejected" {
  with_sea("", sea => {
    expect outcomes(run_at_sea([drop_weight("a"), drop_weight("a")]))
      == [`{"id":"a","status":"duplicate"}`, `{"id":"a","status":"done","result":1}`]

    again = `{"id":"a","instrument":"lander","run":"drop_weight","argument":0}`
    expect run_at_sea([again, delay("a", "600"), drop_weight("b")]).lines() == [
      `{"id":"a","status":"duplicate","outcome":{"status":"done","result":1}}`,
      `{"id":"a","status":"rejected","line":2,"problem":"its id was used for a different command"}`,
      `{"id":"b","status":"queued"}`,
      `{"id":"b","status":"not_run","reason":"setting_failed"}`,
    ]

    expect sea.stdout() == "address 2: run 2 once with 0: done\n"
  })
}

test "a finished command is rejected while its action is out of the site file, and keeps its outcome" {
  with_sea("", sea => {
    expect outcomes(run_at_sea([voltage("v")])) == [`{"id":"v","status":"done","result":1}`]

    entry = `"voltage": { "code": 1, "safe_to_repeat": true, "depends_on": [] },`
    write_file("site.json", site_json.replace(entry, ""))
    expect run_at_sea([voltage("v")]).lines()
      == [`{"id":"v","status":"rejected","line":1,"problem":"no such action"}`]

    write_file("site.json", site_json.replace(entry, entry.replace("1", "9")))
    expect run_at_sea([voltage("v")]).lines()
      == [`{"id":"v","status":"duplicate","outcome":{"status":"done","result":1}}`]
    expect sea.stdout() == "address 2: run 1 with 0: done\n"
  })
}
