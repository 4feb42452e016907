// Changes to the site file between runs: safety, codes, dependencies and names.
import server/scenarios { run_command, start_command, wait, write_file }
import ../samples {
  action_line, cancel_line, delay, drop_weight, gain, interval, limited, sample, site_json, voltage,
}
import ../wire { Answer }
import ./stage {
  answer, finish_on_modem, held_back, next_request, outcomes, run_at_sea, run_line, start_at_sea,
  start_on_modem, type_lines, with_modem, with_sea, write_delay_code, write_lander,
}

with scenarios

test "an unanswered action that has since been marked unsafe isn't sent again" {
  with_sea("", sea => {
    // The worker is gone before the reply comes.
    first = start_command(run_line)
    for id in ["a", "b"] {
      first.type_text("{voltage(id)}\n")
      wait(1s)
    }

    first.signal(:kill)
    wait(1s)
    write_file("site.json", site_json.replace(`true, "depends_on": []`, `false, "depends_on": []`))
    expect outcomes(run_at_sea([])) == [
      `{"id":"a","status":"unknown","reason":"no_reply"}`,
      `{"id":"b","status":"done","result":2}`,
    ]

    expect sea.stdout() == "address 2: run 1 with 0: done\naddress 2: run 1 once with 0: done\n"
  })
}

test "a setting whose code has changed has failed until it's set again" {
  with_sea("", sea => {
    _ = run_at_sea([delay("d1", "600")])
    _ = run_at_sea(each([delay("d2", "-1")], [delay("d2", `"900"`)], List<Text>()))
    earlier = copy sea.stdout()

    write_delay_code(3)
    for id in ["w1", "w2"] {
      expect outcomes(run_at_sea([drop_weight(id)])) == [held_back(id)]
    }

    expect sea.stdout() == earlier
    expect outcomes(run_at_sea([delay("d3", "900")])) == [`{"id":"d3","status":"done"}`]
    expect outcomes(run_at_sea([drop_weight("w3")])) == [`{"id":"w3","status":"done","result":1}`]
  })
}

test "a setting whose code has changed isn't mended by a command that was waiting with the old code" {
  with_sea("", sea => {
    start_at_sea([delay("d", each("-1", "600"))]).signal(:kill)
    wait(1s)
    write_delay_code(3)
    expect run_at_sea([drop_weight("w")]).lines().last() == held_back("w")
    expect not sea.stdout().contains("once")
  })
}

test "a code doesn't count as changed if the run that had it couldn't reach the modem" {
  with_sea("", _ => {
    expect outcomes(run_at_sea([delay("d", "600")])) == [`{"id":"d","status":"done"}`]

    write_delay_code(3)
    unreachable = run_command(run_line.replace("7000", "7001"), input: drop_weight("w"))
    expect unreachable.exit_code == 1 and unreachable.stdout == ""

    write_delay_code(1)
    expect run_at_sea([drop_weight("w")]).lines()
      == [`{"id":"w","status":"queued"}`, `{"id":"w","status":"done","result":1}`]
  })
}

test "an action that's under way when its setting's code changes is asked about, and not sent again" {
  (reply, outcome): (Answer, Str) = each(
    (:done(1), `{"id":"d","status":"done","result":1}`),
    (:not_run, `{"id":"d","status":"not_run","reason":"site_changed"}`),
  )
  is_changed_back = each(false, true)
  with_modem(() => {
    _ = start_on_modem([drop_weight("d")])
    action = next_request() else panic("the action is sent")
    scenarios.kill()
    write_delay_code(3)
    if is_changed_back {
      _ = start_on_modem([])
      expect next_request(1s) is none
      scenarios.kill()
      write_file("site.json", site_json)
    }

    worker = start_on_modem([])
    query = next_request()
    expect query?.items == [:query(action.number)]
    answer(query, [reply])
    expect finish_on_modem(worker) == [outcome]
  })
}

test "a waiting action that gains a dependency is never transmitted" {
  with_modem(() => {
    write_file("site.json", site_json.replace(`["gain"]`, "[]"))
    first = start_on_modem([interval("i", "5")])
    expect next_request()?.items == [:set(2, 5)]
    type_lines(first, [gain("g", "1"), sample("s")])
    wait(100ms)
    expect first.stdout().count("queued") == 3
    scenarios.kill()

    write_file("site.json", site_json)
    second = start_on_modem([])
    settings = next_request()
    expect settings?.items == [:set(2, 5), :set(1, 1)]
    answer(settings, [:done(0), :done(0)])
    type_lines(second, [sample("t")])
    action = next_request()
    expect action?.items == [:run(1, 0)]
    answer(action, [:done(1)])
    expect finish_on_modem(second) == [
      `{"id":"s","status":"not_run","reason":"site_changed"}`,
      `{"id":"i","status":"done"}`,
      `{"id":"g","status":"done"}`,
      `{"id":"t","status":"done","result":1}`,
    ]
  })
}

test "an action that gains a dependency doesn't run behind a rejected setting, and may have expired" {
  (stop, reason) = each((1s, "site_changed"), (2m, "expired"))
  with_modem(() => {
    write_file("site.json", site_json.replace(`"code": 2`, `"code": 2, "depends_on": []`))
    first = start_on_modem([voltage("v")])
    _ = next_request()
    type_lines(first, [delay("x", `"600"`), limited(drop_weight("d"), 60)])
    wait(100ms)
    scenarios.kill()
    wait(stop)

    write_file("site.json", site_json)
    second = start_on_modem([])
    answer(next_request(), [:done(1)])
    expect finish_on_modem(second) == [
      `{"id":"d","status":"not_run","reason":"` + reason + `"}`,
      `{"id":"v","status":"done","result":1}`,
    ]
  })
}

test "a new setting withdraws a waiting action that has no depends_on, and that outcome is kept" {
  with_modem(() => {
    first = start_on_modem([voltage("v")])
    expect next_request()?.items == [:run(1, 0)]
    type_lines(first, [drop_weight("w")])
    wait(100ms)
    expect first.stdout().lines().last() == `{"id":"w","status":"queued"}`
    scenarios.kill()

    write_file("site.json", site_json.replace(`"delay": 1`, `"delay": 1, "depth": 2`))
    second = start_on_modem([cancel_line("w"), drop_weight("w")])
    retry = next_request()
    expect retry?.items == [:run(1, 0)]
    answer(retry, [:done(1)])
    type_lines(second, [drop_weight("x")])
    action = next_request()
    expect action?.items == [:run_once(2, 0)]
    answer(action, [:done(2)])
    expect finish_on_modem(second) == [
      `{"id":"w","status":"not_run","reason":"site_changed"}`,
      `{"id":"w","status":"finished","outcome":{"status":"not_run","reason":"site_changed"}}`,
      `{"id":"w","status":"duplicate","outcome":{"status":"not_run","reason":"site_changed"}}`,
      `{"id":"v","status":"done","result":1}`,
      `{"id":"x","status":"done","result":2}`,
    ]
  })
}

test "an unanswered action that gains a dependency ends as unknown after the restart's pause" {
  with_modem(() => {
    _ = start_on_modem([sample("s")])
    expect next_request()?.items == [:run(1, 0)]
    scenarios.kill()

    write_file("site.json", site_json.replace(`["gain"]`, `["gain", "interval"]`))
    worker = start_on_modem([])
    expect next_request(14s) is none and outcomes(worker.stdout()) == []
    expect finish_on_modem(worker) == [`{"id":"s","status":"unknown","reason":"site_changed"}`]
  })
}

test "spent energy follows an instrument to a new name, and back" {
  with_sea("", _ => {
    runs: List<(Str, Int, Str)> = [
      ("lander", 2000, `"status":"done","result":1`),
      ("lander-north", 2000, `"status":"not_run","reason":"battery"`),
      ("lander-north", 4000, `"status":"done","result":2`),
      ("lander", 4000, `"status":"not_run","reason":"battery"`),
    ]

    for id, (name, allowance_mj, outcome) in runs {
      write_lander(name, allowance_mj)
      expect outcomes(run_at_sea([action_line("{id}", name, "voltage")]))
        == ["\{\"id\":\"{id}\",{outcome}}"]
    }
  })
}

test "a failed setting follows an instrument to a new name" {
  with_sea("", _ => {
    expect outcomes(run_at_sea([delay("a", "-1")]))
      == [`{"id":"a","status":"refused","error":1,"may_have_run":false}`]

    write_lander("lander-north", 500_000)
    expect outcomes(run_at_sea([action_line("b", "lander-north", "drop_weight")]))
      == [`{"id":"b","status":"not_run","reason":"setting_failed"}`]
  })
}

test "a changed code is noticed when its instrument is renamed too" {
  with_sea("", _ => {
    _ = run_at_sea([delay("d", "600")])
    write_delay_code(3, "lander-north")
    lines = [
      action_line("v", "lander-north", "voltage"),
      action_line("w", "lander-north", "drop_weight"),
    ]
    expect outcomes(run_at_sea(lines)) == [`{"id":"v","status":"done","result":1}`, held_back("w")]
  })
}
