// These tests run the real main on a simulated machine, and play the modem by hand.
import server/scenarios { close, run_command, wait, write_bytes, write_file }
import ./samples { drop_weight, sample, site_json }
import ./scenes/stage { answer, next_request, run_line, start_on_modem, type_lines, with_modem }

with scenarios

test "commands are taken as they arrive, and the worker ends after the last outcome" {
  with_modem(() => {
    worker = start_on_modem([sample("s")])
    near = next_request()
    expect near?.items == [:run(1, 0)]

    // The last line needs no newline.
    worker.type_text("oops\n{drop_weight("d")}")
    worker.close_input()
    far = next_request()
    expect far?.items == [:run_once(2, 0)]

    wait(700ms)
    answer(near, [:done(11)])
    expect worker.wait_for_exit(3s) is none
    answer(far, [:done(22)])
    expect worker.wait_for_exit(1s) == 0

    lines = worker.stdout().lines().map(line => copy line)
    expect lines.size == 5 and lines[1].starts_with(`{"status":"rejected","line":2,`)
    expect lines[3] == `{"id":"s","status":"done","result":11}`
    expect lines[4] == `{"id":"d","status":"done","result":22}`
  })
}

test "a silence after an unsafe action brings a query" {
  with_modem(() => {
    worker = start_on_modem([drop_weight("d")])
    first = next_request() else panic("the action is sent")
    expect next_request(7s) is none

    query = next_request(1s)
    expect query?.items == [:query(first.number)]
    answer(query, [:done(5)])
    wait(1s)
    expect worker.stdout().ends_with(`{"id":"d","status":"done","result":5}` + "\n")
  })
}

test "when nothing is ever heard, an unsafe action is sent once and its outcome is unknown" {
  with_modem(() => {
    worker = start_on_modem([drop_weight("d")])
    worker.close_input()
    expect next_request()?.items == [:run_once(2, 0)]
    for _ in 0..8 { expect next_request(5m)?.items is some([:query(_)]) }
    expect worker.wait_for_exit(5m) == 0
    expect worker.stdout().contains(`{"id":"d","status":"unknown","reason":"no_reply"}`)
  })
}

test "the modem's chatter is skipped" {
  with_modem(() => {
    worker = start_on_modem([sample("s")])
    worker.close_input()
    request = next_request()
    _ = write_bytes("modem", "OK\nRX zz\nRX 00\n\n{"x".repeat(5000)}\n", 1ms)
    answer(request, [:done(1)])
    expect worker.wait_for_exit(1s) == 0
  })
}

test "a frame whose slot passed during a stall waits for another" {
  with_modem(() => {
    worker = start_on_modem([sample("s"), drop_weight("d")])
    expect next_request()?.address == 1
    scenarios.main_host().pause(300ms)
    expect next_request()?.address == 2
    expect worker.stderr().contains("too late for a slot")
  })
}

test "a broken link or a closed output ends the worker with 1" {
  with_modem(() => {
    worker = start_on_modem([sample("s")])
    request = next_request()
    if each(true, false) {
      close("modem")
    } else {
      worker.close_output()
      answer(request, [:done(1)])
    }

    expect worker.wait_for_exit(1s) == 1
  })
}

test "a worker that can't start says why" {
  with_modem(() => {
    unreachable = run_command(run_line)
    expect unreachable.exit_code == 1 and unreachable.stderr.contains("127.0.0.1:7000")
    expect run_command("run").exit_code == 2

    write_file("site.json", site_json.replace("safe_to_repeat", "safe"))
    misspelled = run_command(run_line)
    expect misspelled.exit_code == 2 and misspelled.stderr.contains("safe")
  })
}

test "a killed worker's successor asks about its unsafe action, and won't take it again" {
  with_modem(() => {
    first = start_on_modem([drop_weight("d")])
    action = next_request() else panic("the action is sent")
    scenarios.power_loss()
    expect first.stdout() == `{"id":"d","status":"queued"}` + "\n"

    second = start_on_modem([drop_weight("d")])
    second.close_input()
    query = next_request()
    expect query?.items == [:query(action.number)]
    answer(query, [:done(5)])
    expect second.wait_for_exit(1s) == 0
    expect second.stdout().contains(`{"id":"d","status":"duplicate"}`)
    expect second.stdout().contains(`{"id":"d","status":"done","result":5}`)

    third = start_on_modem([])
    third.close_input()
    _ = next_request(1s)
    expect third.wait_for_exit(1s) == 0 and third.stdout() == ""
  })
}

test "however often the link breaks during a restart's pause, the action is still asked about" {
  with_modem(() => {
    var worker = start_on_modem([drop_weight("d")])
    action = next_request() else panic("the action is sent")
    for _ in 0..10 {
      close("modem")
      expect worker.wait_for_exit(1s) == 1
      worker = start_on_modem([])
      expect next_request(1s) is none
    }

    query = next_request()
    expect query?.items == [:query(action.number)]
    answer(query, [:done(5)])
    wait(1s)
    expect worker.stdout() == `{"id":"d","status":"done","result":5}` + "\n"
  })
}

test "nothing is acknowledged or sent unless it's saved" {
  with_modem(() => {
    worker = start_on_modem([])
    expect next_request(1s) is none
    scenarios.set_disk_fault(:full)
    type_lines(worker, [drop_weight("d")])
    expect next_request() is none and worker.exit_code() == 1 and worker.stdout() == ""
  })
}

test "a state that's in use, doesn't fit the site or is damaged is left alone" {
  with_modem(() => {
    worker = start_on_modem([drop_weight("d")])
    _ = next_request()
    expect run_command(run_line).stderr.contains("another worker is using")
    worker.signal(:kill)
    wait(1s)

    write_file("site.json", site_json.replace("lander", "crawler"))
    expect run_command(run_line).stderr.contains(`"lander" has commands waiting`)

    var saved = scenarios.read_file_bytes("state/snapshot") else panic("it was saved")
    saved[saved.size / 2] ^= 1
    write_file("state/snapshot", saved)
    damaged = run_command(run_line)
    expect damaged.exit_code == 1 and damaged.stderr.contains("is damaged")
    expect scenarios.read_file_bytes("state/snapshot") == saved
  })
}
