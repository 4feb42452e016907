// Settings with `if_changed`, and the values that the worker remembers for them.
import server/scenarios { start_command, wait, write_file }
import ../samples {
  action_line, cancel_line, delay, gain, if_changed, interval, sample, setting_line, site_json,
  with_field,
}
import ./stage {
  finish_at_sea, outcomes, run_at_sea, run_line, start_at_sea, type_lines, with_sea,
  write_delay_code, write_lander,
}

with scenarios

test "a setting is only left out if it has the field, and the instrument has its value" {
  with_sea("", sea => {
    worker = start_command(run_line)
    for line in [
      if_changed(gain("g1", "2")),
      if_changed(gain("g2", "2")),
      if_changed(gain("g3", "3")),
      with_field(gain("g4", "3"), "if_changed", "false"),
    ] {
      type_lines(worker, [line])
      wait(5s)
    }

    expect finish_at_sea(worker) == [
      `{"id":"g1","status":"done"}`,
      `{"id":"g2","status":"unchanged"}`,
      `{"id":"g3","status":"done"}`,
      `{"id":"g4","status":"done"}`,
    ]

    expect worker.stdout().lines()[2] == `{"id":"g2","status":"queued"}`
    expect sea.stdout() == """
      address 1: set 1 to 2: done
      address 1: set 1 to 3: done
      address 1: set 1 to 3: done

      """
  })
}

test "a value outlasts a renaming, and an unchanged setting keeps its outcome" {
  with_sea("", sea => {
    expect outcomes(run_at_sea([delay("d1", "600")])) == [`{"id":"d1","status":"done"}`]

    write_lander("lander-north", 500_000)
    d2 = setting_line("d2", "lander-north", "delay", "600")
    expect finish_at_sea(start_at_sea([
      if_changed(d2),
      action_line("w", "lander-north", "drop_weight"),
    ])) == [`{"id":"d2","status":"unchanged"}`, `{"id":"w","status":"done","result":1}`]
    expect run_at_sea([d2, cancel_line("d2")]).lines() == [
      `{"id":"d2","status":"duplicate","outcome":{"status":"unchanged"}}`,
      `{"id":"d2","status":"finished","outcome":{"status":"unchanged"}}`,
    ]

    expect sea.stdout() == "address 2: set 1 to 600: done\naddress 2: run 2 once with 0: done\n"
  })
}

test "a value isn't taken for another setting's, or another instrument's" {
  with_sea("", _ => {
    _ = run_at_sea([gain("g", "7")])
    expect outcomes(run_at_sea([if_changed(interval("i", "7")), if_changed(delay("d", "7"))]))
      == [`{"id":"i","status":"done"}`, `{"id":"d","status":"done"}`]
  })
}

test "an unchanged setting needs no energy" {
  with_sea("", sea => {
    write_lander("lander", 2000)
    expect outcomes(run_at_sea([delay("d1", "600")])) == [`{"id":"d1","status":"done"}`]
    expect outcomes(run_at_sea([if_changed(delay("d2", "600"))]))
      == [`{"id":"d2","status":"unchanged"}`]
    expect outcomes(run_at_sea([if_changed(delay("d3", "601"))]))
      == [`{"id":"d3","status":"not_run","reason":"battery"}`]
    expect sea.stdout() == "address 2: set 1 to 600: done\n"
  })
}

test "if_changed has to be true or false, and on a setting" {
  with_sea("", sea => {
    printed = run_at_sea([
      if_changed(sample("a")),
      with_field(gain("b", "2"), "if_changed", `"yes"`),
      with_field(gain("c", "2"), "if_changed", "null"),
    ])
    expect printed.lines().size == 3 and printed.count(`"status":"rejected"`) == 3
    expect sea.stdout() == ""
  })
}

test "a value isn't trusted once it has been asked for outright, even if that line is replaced" {
  with_sea("", sea => {
    _ = run_at_sea([if_changed(gain("a", "2"))])
    worker = start_at_sea([gain("b", "3"), if_changed(gain("c", "2")), sample("s")])
    expect sea.stdout().lines()[1..].join("\n")
      == "address 1: set 1 to 2: done\naddress 1: run 1 with 0: done"

    wait(5s)
    type_lines(worker, [if_changed(gain("d", "2"))])
    expect finish_at_sea(worker) == [
      `{"id":"b","status":"replaced","by":"c"}`,
      `{"id":"c","status":"done"}`,
      `{"id":"s","status":"done","result":1}`,
      `{"id":"d","status":"unchanged"}`,
    ]
  })
}

test "a value that's asked for outright is forgotten, even if that line fails or is cancelled" {
  (lines, allowance, ending): (List<Text>, Str, Str) = each(
    ([gain("b", "-1")], "500000", "refused"),
    ([gain("b", `"2"`)], "500000", "rejected"),
    ([gain("b", "2"), cancel_line("b")], "500000", "cancelled"),
    ([gain("b", "2")], "1000", "battery"),
  )
  with_sea("", sea => {
    _ = run_at_sea([if_changed(gain("a", "2"))])
    write_file("site.json", site_json.replace("500000", allowance))
    expect finish_at_sea(start_at_sea(lines)).any(line => line.contains(ending))

    write_file("site.json", site_json)
    expect outcomes(run_at_sea([if_changed(gain("c", "2"))])) == [`{"id":"c","status":"done"}`]
    expect sea.stdout().count("set 1 to 2: done") == 2
  })
}

test "a value is forgotten once its setting's code has changed, even if it's changed back" {
  with_sea("", _ => {
    _ = run_at_sea([delay("d1", "600")])
    write_delay_code(3)
    _ = run_at_sea([])
    write_delay_code(1)
    expect outcomes(run_at_sea([if_changed(delay("d2", "600"))])) == [`{"id":"d2","status":"done"}`]
  })
}
