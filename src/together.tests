// Runs the worker and the simulator side by side, as README.md does.
import net
import sim
import server/scenarios { HostProcess, run_command, start_command, wait, write_file }
import ./main
import ./samples { delay, demo_commands, demo_site, drop_weight, site_json }
import ./sea { Sea }
import ./simulator
import ./scenes/stage { outcomes, run_at_sea, run_line, with_sea }

with scenarios

test "the near instrument's work is done while the far one's reply is on its way" {
  with_sea("", sea => {
    result = run_command(run_line, input: demo_commands)
    expect result.exit_code == 0 and result.stderr == ""
    expect outcomes(result.stdout) == [
      `{"id":"gain-1","status":"replaced","by":"gain-2"}`,
      `{"id":"gain-2","status":"done"}`,
      `{"id":"sample","status":"done","result":1}`,
      `{"id":"gain-3","status":"done"}`,
      `{"id":"volts","status":"done","result":1}`,
      `{"id":"drop","status":"done","result":2}`,
    ]

    expect sea.stdout() == """
      address 1: set 1 to 2: done
      address 1: run 1 with 0: done
      address 2: run 1 with 0: done
      address 1: set 1 to 3: done
      address 2: run 2 once with 0: done

      """
  })
}

test "in a noisy sea the weight is dropped once, and nothing collides" {
  with_sea("--loss 30 --seed {each(1..=6)}", sea => {
    // Half of the exchanges fail here, so the usual eight tries are sometimes too few.
    write_file("site.json", site_json.replace(`"modem"`, `"max_tries": 100, "modem"`))
    result = run_command(run_line, input: demo_commands)
    expect result.exit_code == 0 and result.stdout.count(`"done"`) == 5
    expect sea.stdout().count("once") == 1 and not sea.stdout().contains("collision")
  })
}

test "a slow disk delays frames, but none misses its slot or collides" {
  with_sea("", sea => {
    scenarios.set_disk_fault(:slow(700ms))
    result = run_command(run_line, input: demo_commands)
    expect result.exit_code == 0 and result.stderr == "" and result.stdout.count(`"done"`) == 5
    expect sea.stdout().lines().size == 5
  })
}

test "new commands are carried out, however often an older state folder is put back" {
  with_sea("", sea => {
    _ = run_at_sea([delay("d1", "600")])
    older = scenarios.read_file_bytes("state/snapshot") else panic("it was saved")
    expect outcomes(run_at_sea([drop_weight("w1")])) == [`{"id":"w1","status":"done","result":1}`]

    write_file("state/snapshot", older)
    expect outcomes(run_at_sea([delay("d2", "900"), drop_weight("w2")]))
      == [`{"id":"d2","status":"done"}`, `{"id":"w2","status":"done","result":2}`]

    write_file("state/snapshot", older)
    expect outcomes(run_at_sea([drop_weight("w3")])) == [`{"id":"w3","status":"done","result":3}`]
    expect sea.stdout() == """
      address 2: set 1 to 600: done
      address 2: run 2 once with 0: done
      address 2: set 1 to 900: done
      address 2: run 2 once with 0: done
      address 2: run 2 once with 0: done

      """
  })
}

const remote_run_line = "run --site site.json --modem seabed:7000 --state state"

// This sea is on a machine of its own, which outlasts the worker's.
fn with_remote_sea(scene: fn(HostProcess)) {
  sim.set_max_delay(5ms)
  scenarios.run(main.main, autostart: false, files: [("site.json", site_json)], () => {
    seabed = scenarios.host("seabed")
    seabed.write_file("site.json", site_json)
    sea = seabed.start_command("simulate --site site.json --listen 0.0.0.0:7000")
    wait(1s)
    scene(sea)
  })
}

test "whenever the worker is cut off, sending everything again finishes the job" {
  with_remote_sea(sea => {
    first = start_command(remote_run_line, piped_input: demo_commands)
    wait(Duration.from_ms(each(0, 10, 30, 60, 150, 400, 1400, 2000, 4800, 5000, 7000, 9500)))
    if each(true, false) { scenarios.kill() } else { scenarios.power_loss() }

    second = run_command(remote_run_line, input: demo_commands)
    expect second.exit_code == 0
    expect sea.stdout().count("once") == 1 and not sea.stdout().contains("collision")
    expect sea.stdout().lines().last_where(line => line.contains("set 1"))
      == "address 1: set 1 to 3: done"

    for id in ["volts", "gain-2", "sample", "gain-3", "drop"] {
      expect (first.stdout() + second.stdout).contains("\"{id}\",\"status\":\"done\"")
    }
  })
}

shared port SeaLog = Lines { add, count }

type Lines { text: Text = "" }

fn Lines.add(edit self, line: Str) { @text.add("{line}\n") }
fn Lines.count(self, word: Str) -> Int { @text.count(word) }

// A simulation would crash a sea that had a machine, so this one runs beside the scene.
fn steady_sea() {
  listener = net.listen("127.0.0.1", 7000) catch _ { panic("the port is free") }
  site = demo_site() catch _ { panic("the demo is valid") }
  simulator.serve(Sea.new(site, 0, 1), listener, line => SeaLog.add(line))
}

test "whichever disk operation or connection fails, the weight is dropped exactly once"
    with SeaLog = Lines {} {
  sim.set_max_delay(5ms)
  files: [(Str, [u8])] = [("site.json", site_json)]
  scenarios.run(main.main, autostart: false, files: files, beside: steady_sea, () => {
    // A link that goes silent rightly leaves the outcome unknown, and main.tests tries that.
    first = simulate(except: [:silence], () => run_command(run_line, input: drop_weight("drop")))
    second = run_command(run_line, input: drop_weight("drop"))
    expect second.exit_code == 0 and SeaLog.count("once") == 1
    expect (first.stdout + second.stdout).contains(`{"id":"drop","status":"done","result":1}`)
  })
}
