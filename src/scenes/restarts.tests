// Kills, power cuts, failing disks, and state folders that are damaged or put back.
import net
import sim
import server/scenarios { HostProcess, close, run_command, start_command, wait, write_file }
import ../main
import ../samples { delay, demo_commands, demo_site, drop_weight, site_json }
import ../sea { Sea }
import ../simulator
import ./stage {
  answer, next_request, outcomes, run_at_sea, run_line, start_on_modem, type_lines, with_modem,
  with_sea,
}

with scenarios

const remote_run_line = "run --site site.json --modem seabed:7000 --state state"

// This sea is on a machine of its own, which outlasts the worker's.
fn with_remote_sea(scene: fn(HostProcess)) {
  sim.set_max_delay(5ms)
  scenarios.run(main.main, autostart: false, files: [("site.json", site_json)], () => {
    seabed = scenarios.host("seabed")
    seabed.write_file("site.json", site_json)
    sea = seabed.start_command("simulate --site site.json --listen 0.0.0.0:7000")
    wait(1s)
    scene(sea)
  })
}

shared port SeaLog = Lines { add, count }

type Lines { text: Text = "" }

fn Lines.add(edit self, line: Str) { @text.add("{line}\n") }
fn Lines.count(self, word: Str) -> Int { @text.count(word) }

// A simulation would crash a sea that had a machine, so this one runs beside the scene.
fn steady_sea() {
  listener = net.listen("127.0.0.1", 7000) catch _ { panic("the port is free") }
  site = demo_site() catch _ { panic("the demo is valid") }
  simulator.serve(Sea.new(site, 0, 1), listener, line => SeaLog.add(line))
}

test "a killed worker's successor asks about its unsafe action, and won't take it again" {
  with_modem(() => {
    first = start_on_modem([drop_weight("d")])
    action = next_request() else panic("the action is sent")
    scenarios.power_loss()
    expect first.stdout() == `{"id":"d","status":"queued"}` + "\n"

    second = start_on_modem([drop_weight("d")])
    second.close_input()
    query = next_request()
    expect query?.items == [:query(action.number)]
    answer(query, [:done(5)])
    expect second.wait_for_exit(1s) == 0
    expect second.stdout().contains(`{"id":"d","status":"duplicate"}`)
    expect second.stdout().contains(`{"id":"d","status":"done","result":5}`)

    third = start_on_modem([])
    third.close_input()
    _ = next_request(1s)
    expect third.wait_for_exit(1s) == 0 and third.stdout() == ""
  })
}

test "however often the link breaks during a restart's pause, the action is still asked about" {
  with_modem(() => {
    var worker = start_on_modem([drop_weight("d")])
    action = next_request() else panic("the action is sent")
    for _ in 0..10 {
      close("modem")
      expect worker.wait_for_exit(1s) == 1
      worker = start_on_modem([])
      expect next_request(1s) is none
    }

    query = next_request()
    expect query?.items == [:query(action.number)]
    answer(query, [:done(5)])
    wait(1s)
    expect worker.stdout() == `{"id":"d","status":"done","result":5}` + "\n"
  })
}

test "whenever the worker is cut off, sending everything again finishes the job" {
  with_remote_sea(sea => {
    first = start_command(remote_run_line, piped_input: demo_commands)
    wait(Duration.from_ms(each(0, 10, 30, 60, 150, 400, 1400, 2000, 4800, 5000, 7000, 9500)))
    if each(true, false) { scenarios.kill() } else { scenarios.power_loss() }

    second = run_command(remote_run_line, input: demo_commands)
    expect second.exit_code == 0
    expect sea.stdout().count("once") == 1 and not sea.stdout().contains("collision")
    expect sea.stdout().lines().last_where(line => line.contains("set 1"))
      == "address 1: set 1 to 3: done"

    for id in ["volts", "gain-2", "sample", "gain-3", "drop"] {
      expect (first.stdout() + second.stdout).contains("\"{id}\",\"status\":\"done\"")
    }
  })
}

test "nothing is acknowledged or sent unless it's saved" {
  with_modem(() => {
    worker = start_on_modem([])
    expect next_request(1s) is none
    scenarios.set_disk_fault(:full)
    type_lines(worker, [drop_weight("d")])
    expect next_request() is none and worker.exit_code() == 1 and worker.stdout() == ""
  })
}

test "whichever disk operation or connection fails, the weight is dropped exactly once"
    with SeaLog = Lines {} {
  sim.set_max_delay(5ms)
  files: [(Str, [u8])] = [("site.json", site_json)]
  scenarios.run(main.main, autostart: false, files: files, beside: steady_sea, () => {
    // A link that goes silent rightly leaves the outcome unknown, and main.tests tries that.
    first = simulate(except: [:silence], () => run_command(run_line, input: drop_weight("drop")))
    second = run_command(run_line, input: drop_weight("drop"))
    expect second.exit_code == 0 and SeaLog.count("once") == 1
    expect (first.stdout + second.stdout).contains(`{"id":"drop","status":"done","result":1}`)
  })
}

test "a state that's in use, doesn't fit the site or is damaged is left alone" {
  with_modem(() => {
    worker = start_on_modem([drop_weight("d")])
    _ = next_request()
    expect run_command(run_line).stderr.contains("another worker is using")
    worker.signal(:kill)
    wait(1s)

    write_file("site.json", site_json.replace("lander", "crawler"))
    expect run_command(run_line).stderr.contains(`"lander" has commands waiting`)

    var saved = scenarios.read_file_bytes("state/snapshot") else panic("it was saved")
    saved[saved.size / 2] ^= 1
    write_file("state/snapshot", saved)
    damaged = run_command(run_line)
    expect damaged.exit_code == 1 and damaged.stderr.contains("is damaged")
    expect scenarios.read_file_bytes("state/snapshot") == saved
  })
}

test "new commands are carried out, however often an older state folder is put back" {
  with_sea("", sea => {
    _ = run_at_sea([delay("d1", "600")])
    older = scenarios.read_file_bytes("state/snapshot") else panic("it was saved")
    expect outcomes(run_at_sea([drop_weight("w1")])) == [`{"id":"w1","status":"done","result":1}`]

    write_file("state/snapshot", older)
    expect outcomes(run_at_sea([delay("d2", "900"), drop_weight("w2")]))
      == [`{"id":"d2","status":"done"}`, `{"id":"w2","status":"done","result":2}`]

    write_file("state/snapshot", older)
    expect outcomes(run_at_sea([drop_weight("w3")])) == [`{"id":"w3","status":"done","result":3}`]
    expect sea.stdout() == """
      address 2: set 1 to 600: done
      address 2: run 2 once with 0: done
      address 2: set 1 to 900: done
      address 2: run 2 once with 0: done
      address 2: run 2 once with 0: done

      """
  })
}
