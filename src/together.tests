// Runs the worker and the simulator side by side, as README.md does.
import net
import sim
import server/scenarios { HostProcess, run_command, start_command, wait, write_file }
import ./main
import ./samples { action_line, delay, demo_commands, demo_site, drop_weight, site_json, voltage }
import ./sea { Sea }
import ./simulator
import ./scenes/stage {
  held_back, outcomes, run_at_sea, run_line, start_at_sea, with_sea, write_delay_code, write_lander,
}

with scenarios

test "the near instrument's work is done while the far one's reply is on its way" {
  with_sea("", sea => {
    result = run_command(run_line, input: demo_commands)
    expect result.exit_code == 0 and result.stderr == ""
    expect outcomes(result.stdout) == [
      `{"id":"gain-1","status":"replaced","by":"gain-2"}`,
      `{"id":"gain-2","status":"done"}`,
      `{"id":"sample","status":"done","result":1}`,
      `{"id":"gain-3","status":"done"}`,
      `{"id":"volts","status":"done","result":1}`,
      `{"id":"drop","status":"done","result":2}`,
    ]

    expect sea.stdout() == """
      address 1: set 1 to 2: done
      address 1: run 1 with 0: done
      address 2: run 1 with 0: done
      address 1: set 1 to 3: done
      address 2: run 2 once with 0: done

      """
  })
}

test "in a noisy sea the weight is dropped once, and nothing collides" {
  with_sea("--loss 30 --seed {each(1..=6)}", sea => {
    // Half of the exchanges fail here, so the usual eight tries are sometimes too few.
    write_file("site.json", site_json.replace(`"modem"`, `"max_tries": 100, "modem"`))
    result = run_command(run_line, input: demo_commands)
    expect result.exit_code == 0 and result.stdout.count(`"done"`) == 5
    expect sea.stdout().count("once") == 1 and not sea.stdout().contains("collision")
  })
}

test "a slow disk delays frames, but none misses its slot or collides" {
  with_sea("", sea => {
    scenarios.set_disk_fault(:slow(700ms))
    result = run_command(run_line, input: demo_commands)
    expect result.exit_code == 0 and result.stderr == "" and result.stdout.count(`"done"`) == 5
    expect sea.stdout().lines().size == 5
  })
}

test "spent energy follows an instrument to a new name, and back" {
  with_sea("", _ => {
    runs: List<(Str, Int, Str)> = [
      ("lander", 2000, `"status":"done","result":1`),
      ("lander-north", 2000, `"status":"not_run","reason":"battery"`),
      ("lander-north", 4000, `"status":"done","result":2`),
      ("lander", 4000, `"status":"not_run","reason":"battery"`),
    ]

    for id, (name, allowance_mj, outcome) in runs {
      write_lander(name, allowance_mj)
      expect outcomes(run_at_sea([action_line("{id}", name, "voltage")]))
        == ["\{\"id\":\"{id}\",{outcome}}"]
    }
  })
}

test "a failed setting follows an instrument to a new name" {
  with_sea("", _ => {
    expect outcomes(run_at_sea([delay("a", "-1")]))
      == [`{"id":"a","status":"refused","error":1,"may_have_run":false}`]

    write_lander("lander-north", 500_000)
    expect outcomes(run_at_sea([action_line("b", "lander-north", "drop_weight")]))
      == [`{"id":"b","status":"not_run","reason":"setting_failed"}`]
  })
}

test "an unanswered action that has since been marked unsafe isn't sent again" {
  with_sea("", sea => {
    // The worker is gone before the reply comes.
    first = start_command(run_line)
    for id in ["a", "b"] {
      first.type_text("{voltage(id)}\n")
      wait(1s)
    }

    first.signal(:kill)
    wait(1s)
    write_file("site.json", site_json.replace(`true, "depends_on": []`, `false, "depends_on": []`))
    expect outcomes(run_at_sea([])) == [
      `{"id":"a","status":"unknown","reason":"no_reply"}`,
      `{"id":"b","status":"done","result":2}`,
    ]

    expect sea.stdout() == "address 2: run 1 with 0: done\naddress 2: run 1 once with 0: done\n"
  })
}

test "a setting whose code has changed has failed until it's set again" {
  with_sea("", sea => {
    _ = run_at_sea([delay("d1", "600")])
    _ = run_at_sea(each([delay("d2", "-1")], [delay("d2", `"900"`)], List<Text>()))
    earlier = copy sea.stdout()

    write_delay_code(3)
    for id in ["w1", "w2"] {
      expect outcomes(run_at_sea([drop_weight(id)])) == [held_back(id)]
    }

    expect sea.stdout() == earlier
    expect outcomes(run_at_sea([delay("d3", "900")])) == [`{"id":"d3","status":"done"}`]
    expect outcomes(run_at_sea([drop_weight("w3")])) == [`{"id":"w3","status":"done","result":1}`]
  })
}

test "that holds whatever comes of a command that was waiting with the old code" {
  with_sea("", sea => {
    start_at_sea([delay("d", each("-1", "600"))]).signal(:kill)
    wait(1s)
    write_delay_code(3)
    expect run_at_sea([drop_weight("w")]).lines().last() == held_back("w")
    expect not sea.stdout().contains("once")
  })
}

test "a changed code is noticed when its instrument is renamed too" {
  with_sea("", _ => {
    _ = run_at_sea([delay("d", "600")])
    write_delay_code(3, "lander-north")
    lines = [
      action_line("v", "lander-north", "voltage"),
      action_line("w", "lander-north", "drop_weight"),
    ]
    expect outcomes(run_at_sea(lines)) == [`{"id":"v","status":"done","result":1}`, held_back("w")]
  })
}

test "new commands are carried out, however often an older state folder is put back" {
  with_sea("", sea => {
    _ = run_at_sea([delay("d1", "600")])
    older = scenarios.read_file_bytes("state/snapshot") else panic("it was saved")
    expect outcomes(run_at_sea([drop_weight("w1")])) == [`{"id":"w1","status":"done","result":1}`]

    write_file("state/snapshot", older)
    expect outcomes(run_at_sea([delay("d2", "900"), drop_weight("w2")]))
      == [`{"id":"d2","status":"done"}`, `{"id":"w2","status":"done","result":2}`]

    write_file("state/snapshot", older)
    expect outcomes(run_at_sea([drop_weight("w3")])) == [`{"id":"w3","status":"done","result":3}`]
    expect sea.stdout() == """
      address 2: set 1 to 600: done
      address 2: run 2 once with 0: done
      address 2: set 1 to 900: done
      address 2: run 2 once with 0: done
      address 2: run 2 once with 0: done

      """
  })
}

const remote_run_line = "run --site site.json --modem seabed:7000 --state state"

// This sea is on a machine of its own, which outlasts the worker's.
fn with_remote_sea(scene: fn(HostProcess)) {
  sim.set_max_delay(5ms)
  scenarios.run(main.main, autostart: false, files: [("site.json", site_json)], () => {
    seabed = scenarios.host("seabed")
    seabed.write_file("site.json", site_json)
    sea = seabed.start_command("simulate --site site.json --listen 0.0.0.0:7000")
    wait(1s)
    scene(sea)
  })
}

test "whenever the worker is cut off, sending everything again finishes the job" {
  with_remote_sea(sea => {
    first = start_command(remote_run_line, piped_input: demo_commands)
    wait(Duration.from_ms(each(0, 10, 30, 60, 150, 400, 1400, 2000, 4800, 5000, 7000, 9500)))
    if each(true, false) { scenarios.kill() } else { scenarios.power_loss() }

    second = run_command(remote_run_line, input: demo_commands)
    expect second.exit_code == 0
    expect sea.stdout().count("once") == 1 and not sea.stdout().contains("collision")
    expect sea.stdout().lines().last_where(line => line.contains("set 1"))
      == "address 1: set 1 to 3: done"

    for id in ["volts", "gain-2", "sample", "gain-3", "drop"] {
      expect (first.stdout() + second.stdout).contains("\"{id}\",\"status\":\"done\"")
    }
  })
}

shared port SeaLog = Lines { add, count }

type Lines { text: Text = "" }

fn Lines.add(edit self, line: Str) { @text.add("{line}\n") }
fn Lines.count(self, word: Str) -> Int { @text.count(word) }

// A simulation would crash a sea that had a machine, so this one runs beside the scene.
fn steady_sea() {
  listener = net.listen("127.0.0.1", 7000) catch _ { panic("the port is free") }
  site = demo_site() catch _ { panic("the demo is valid") }
  simulator.serve(Sea.new(site, 0, 1), listener, line => SeaLog.add(line))
}

test "whichever disk operation or connection fails, the weight is dropped exactly once"
    with SeaLog = Lines {} {
  sim.set_max_delay(5ms)
  files: [(Str, [u8])] = [("site.json", site_json)]
  scenarios.run(main.main, autostart: false, files: files, beside: steady_sea, () => {
    // A link that goes silent rightly leaves the outcome unknown, and main.tests tries that.
    first = simulate(except: [:silence], () => run_command(run_line, input: drop_weight("drop")))
    second = run_command(run_line, input: drop_weight("drop"))
    expect second.exit_code == 0 and SeaLog.count("once") == 1
    expect (first.stdout + second.stdout).contains(`{"id":"drop","status":"done","result":1}`)
  })
}
