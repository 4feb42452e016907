// Cancellations and time limits.
import server/scenarios { wait }
import ../samples { cancel_line, delay, drop_weight, gain, limited, sample, urgent, voltage }
import ./stage {
  answer, finish_at_sea, finish_on_modem, held_back, next_request, outcomes, run_at_sea,
  start_at_sea, start_on_modem, type_lines, with_modem, with_sea,
}

with scenarios

type Fate = no_loss | reply_lost | request_lost | request_lost_and_killed

test "a waiting action is cancelled at once, and a finished command can't be" {
  with_sea("", sea => {
    expect finish_at_sea(start_at_sea([delay("d", "600"), drop_weight("w"), cancel_line("w")])) == [
      `{"id":"w","status":"cancelling"}`,
      `{"id":"w","status":"not_run","reason":"cancelled"}`,
      `{"id":"d","status":"done"}`,
    ]

    expect run_at_sea([cancel_line("d"), drop_weight("w"), cancel_line("x")]).lines() == [
      `{"id":"d","status":"finished","outcome":{"status":"done"}}`,
      `{"id":"w","status":"duplicate","outcome":{"status":"not_run","reason":"cancelled"}}`,
      `{"status":"rejected","line":3,"problem":"no command has that id"}`,
    ]

    expect sea.stdout() == "address 2: set 1 to 600: done\n"
  })
}

test "a cancelled setting holds back the actions from there to the next setting, and no others" {
  with_sea("", sea => {
    worker = start_at_sea([
      gain("g1", "1"),
      sample("s1"),
      gain("g2", "2"),
      sample("s2"),
      cancel_line("g2"),
      urgent(sample("s3")),
      gain("g3", "3"),
      sample("s4"),
    ])
    expect finish_at_sea(worker).sorted() == [
      `{"id":"g1","status":"done"}`,
      `{"id":"g2","status":"cancelling"}`,
      `{"id":"g2","status":"not_run","reason":"cancelled"}`,
      `{"id":"g3","status":"done"}`,
      `{"id":"s1","status":"done","result":1}`,
      `{"id":"s2","status":"not_run","reason":"setting_failed"}`,
      `{"id":"s3","status":"not_run","reason":"setting_failed"}`,
      `{"id":"s4","status":"done","result":2}`,
    ]

    expect sea.stdout() == """
      address 1: set 1 to 1: done
      address 1: run 1 with 0: done
      address 1: set 1 to 3: done
      address 1: run 1 with 0: done

      """
  })
}

test "cancelling a setting doesn't bring back the one that it replaced" {
  with_sea("", sea => {
    worker = start_at_sea([gain("a", "1"), gain("b", "2"), sample("s"), cancel_line("b")])
    expect finish_at_sea(worker) == [
      `{"id":"a","status":"replaced","by":"b"}`,
      `{"id":"b","status":"cancelling"}`,
      `{"id":"b","status":"not_run","reason":"cancelled"}`,
      held_back("s"),
    ]

    expect sea.stdout() == ""
  })
}

test "cancelling an urgent action leaves the setting that it took along in front" {
  with_modem(() => {
    worker =
      start_on_modem([voltage("v"), delay("d", "600"), urgent(drop_weight("w")), cancel_line("w")])
    request = next_request()
    expect request?.items == [:set(1, 600), :run(1, 0)]
    answer(request, [:done(0), :done(1)])
    expect finish_on_modem(worker) == [
      `{"id":"w","status":"cancelling"}`,
      `{"id":"w","status":"not_run","reason":"cancelled"}`,
      `{"id":"d","status":"done"}`,
      `{"id":"v","status":"done","result":1}`,
    ]
  })
}

test "an action that's cancelled on its way gets its true outcome, and isn't sent again" {
  fate = each(Fate.all)
  with_modem(() => {
    var worker = start_on_modem([drop_weight("d")])
    action = next_request() else panic("the action is sent")
    type_lines(worker, [cancel_line("d"), cancel_line("d")])
    wait(100ms)
    expect worker.stdout().lines()[1..].join("") == `{"id":"d","status":"cancelling"}`.repeat(2)
    if fate is :request_lost_and_killed {
      scenarios.kill()
      worker = start_on_modem([])
    }

    has_run = fate is :no_loss | :reply_lost
    if fate is :no_loss {
      answer(action, [:done(1)])
    } else {
      query = next_request()
      expect query?.items == [:query(action.number)]
      answer(query, [if has_run { :done(1) } else { :not_run }])
    }

    expect next_request(5m) is none
    expect worker.stdout().lines().last()
      == if has_run {
        `{"id":"d","status":"done","result":1}`
      } else {
        `{"id":"d","status":"not_run","reason":"cancelled"}`
      }
  })
}

test "a cancellation isn't acknowledged unless it's saved" {
  with_modem(() => {
    worker = start_on_modem([drop_weight("d")])
    _ = next_request()
    scenarios.set_disk_fault(:full)
    type_lines(worker, [cancel_line("d")])
    expect worker.wait_for_exit(1s) == 1 and not worker.stdout().contains("cancelling")
  })
}

test "a deaf instrument's commands expire with no more input, whatever the date is set to" {
  jump = each(0s, 1h, -1h)
  with_modem(() => {
    worker = start_on_modem([limited(voltage("v1"), 2)])
    expect next_request()?.items == [:run(1, 0)]
    type_lines(worker, [limited(voltage("v2"), 1)])
    wait(100ms)
    scenarios.move_clock(jump)
    wait(850ms)
    expect worker.stdout().lines().size == 2
    wait(100ms)
    expect worker.stdout().lines()[2..] == [`{"id":"v2","status":"not_run","reason":"expired"}`]

    // The first withdrawal gives the reason, and the retry is due after 7.2 s.
    wait(5s)
    type_lines(worker, [cancel_line("v1")])
    wait(1s)
    expect worker.stdout().lines()[3..] == [`{"id":"v1","status":"cancelling"}`]
    wait(300ms)
    expect worker.stdout().lines()[4..] == [`{"id":"v1","status":"unknown","reason":"expired"}`]
    expect next_request(5m) is none
  })
}

test "a command that expired on its way isn't retried, even if the clock is set back in a stop" {
  with_modem(() => {
    _ = start_on_modem([limited(voltage("v"), 2)])
    _ = next_request()
    wait(3s)
    scenarios.kill()
    scenarios.move_clock(-1h)

    second = start_on_modem([])
    expect next_request(5m) is none
    expect second.stdout() == `{"id":"v","status":"unknown","reason":"expired"}` + "\n"
  })
}

test "a time limit runs out while the worker is stopped" {
  with_sea("", sea => {
    first = start_at_sea([voltage("v")])
    type_lines(first, [limited(drop_weight("w"), 3)])
    wait(100ms)
    expect first.stdout().contains(`{"id":"w","status":"queued"}`)
    first.signal(:kill)
    wait(5s)

    expect outcomes(run_at_sea([cancel_line("w")])) == [
      `{"id":"w","status":"not_run","reason":"expired"}`,
      `{"id":"w","status":"finished","outcome":{"status":"not_run","reason":"expired"}}`,
      `{"id":"v","status":"done","result":2}`,
    ]

    expect not sea.stdout().contains("once")
  })
}
