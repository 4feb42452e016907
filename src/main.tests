// The worker's input, output, modem link and exit codes. The tests of the whole program on other
// subjects are in scenes/.
import server/scenarios { close, run_command, wait, write_bytes, write_file }
import ./samples { drop_weight, sample, site_json }
import ./scenes/stage { answer, next_request, run_line, start_on_modem, with_modem }

with scenarios

test "commands are taken as they arrive, and the worker ends after the last outcome" {
  with_modem(() => {
    worker = start_on_modem([sample("s")])
    near = next_request()
    expect near?.items == [:run(1, 0)]

    // The last line needs no newline.
    worker.type_text("oops\n{drop_weight("d")}")
    worker.close_input()
    far = next_request()
    expect far?.items == [:run_once(2, 0)]

    wait(700ms)
    answer(near, [:done(11)])
    expect worker.wait_for_exit(3s) is none
    answer(far, [:done(22)])
    expect worker.wait_for_exit(1s) == 0

    lines = worker.stdout().lines().map(line => copy line)
    expect lines.size == 5 and lines[1].starts_with(`{"status":"rejected","line":2,`)
    expect lines[3] == `{"id":"s","status":"done","result":11}`
    expect lines[4] == `{"id":"d","status":"done","result":22}`
  })
}

test "the modem's chatter is skipped" {
  with_modem(() => {
    worker = start_on_modem([sample("s")])
    worker.close_input()
    request = next_request()
    _ = write_bytes("modem", "OK\nRX zz\nRX 00\n\n{"x".repeat(5000)}\n", 1ms)
    answer(request, [:done(1)])
    expect worker.wait_for_exit(1s) == 0
  })
}

test "a frame whose slot passed during a stall waits for another" {
  with_modem(() => {
    worker = start_on_modem([sample("s"), drop_weight("d")])
    expect next_request()?.address == 1
    scenarios.main_host().pause(300ms)
    expect next_request()?.address == 2
    expect worker.stderr().contains("too late for a slot")
  })
}

test "a broken link or a closed output ends the worker with 1" {
  with_modem(() => {
    worker = start_on_modem([sample("s")])
    request = next_request()
    if each(true, false) {
      close("modem")
    } else {
      worker.close_output()
      answer(request, [:done(1)])
    }

    expect worker.wait_for_exit(1s) == 1
  })
}

test "a worker that can't start says why" {
  with_modem(() => {
    unreachable = run_command(run_line)
    expect unreachable.exit_code == 1 and unreachable.stderr.contains("127.0.0.1:7000")
    expect run_command("run").exit_code == 2

    write_file("site.json", site_json.replace("safe_to_repeat", "safe"))
    misspelled = run_command(run_line)
    expect misspelled.exit_code == 2 and misspelled.stderr.contains("safe")
  })
}
