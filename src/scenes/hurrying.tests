// Urgent commands, and the retry pauses that they cut short.
import server/scenarios { HostProcess, wait }
import ../samples {
  cancel_line, delay, drop_weight, gain, interval, limited, sample, urgent, voltage,
}
import ./stage {
  answer, finish_at_sea, finish_on_modem, next_request, outcomes, run_at_sea, start_at_sea,
  start_on_modem, type_lines, with_modem, with_sea,
}

with scenarios

// Returns a worker whose sixth try of `voltage` was lost 30 s ago.
fn worker_in_long_pause() -> HostProcess {
  worker = start_on_modem([voltage("v")])
  for _ in 0..6 { expect next_request(5m)?.items == [:run(1, 0)] }
  expect next_request(30s) is none
  worker
}

test "an urgent action goes first, with its setting" {
  with_sea("", _ => {
    worker =
      start_at_sea([voltage("v1"), voltage("v2"), delay("d", "600"), urgent(drop_weight("w"))])

    // An exchange with the lander takes about 4.5 s.
    wait(6s)
    expect outcomes(worker.stdout()).size == 2
    wait(4s)
    expect outcomes(worker.stdout()) == [
      `{"id":"d","status":"done"}`,
      `{"id":"w","status":"done","result":1}`,
      `{"id":"v1","status":"done","result":2}`,
      `{"id":"v2","status":"done","result":3}`,
    ]
  })
}

test "hurrying keeps each action's values, and a replacement stays urgent" {
  with_sea("", sea => {
    first = start_at_sea([
      interval("i", "9"),
      gain("g1", "1"),
      sample("s1"),
      gain("g2", "2"),
      urgent(sample("s2")),
    ])
    expect finish_at_sea(first).size == 5
    expect sea.stdout() == """
      address 1: set 1 to 1: done
      address 1: run 1 with 0: done
      address 1: set 1 to 2: done
      address 1: run 1 with 0: done
      address 1: set 2 to 9: done

      """

    worker = start_at_sea([sample("s3"), urgent(interval("i1", "1")), interval("i2", "2")])
    expect sea.stdout().lines()[5..]
      == ["address 1: set 2 to 2: done", "address 1: run 1 with 0: done"]
    expect finish_at_sea(worker) == [
      `{"id":"i1","status":"replaced","by":"i2"}`,
      `{"id":"i2","status":"done"}`,
      `{"id":"s3","status":"done","result":3}`,
    ]
  })
}

test "urgent commands wait for the one that's under way, and a duplicate may differ in urgency" {
  with_sea("", _ => {
    worker = start_at_sea([voltage("v1")])
    type_lines(worker, [voltage("v2"), urgent(drop_weight("w")), urgent(voltage("v3"))])
    expect finish_at_sea(worker) == [
      `{"id":"v1","status":"done","result":1}`,
      `{"id":"w","status":"done","result":2}`,
      `{"id":"v3","status":"done","result":3}`,
      `{"id":"v2","status":"done","result":4}`,
    ]

    expect run_at_sea([urgent(voltage("v2"))]).lines()
      == [`{"id":"v2","status":"duplicate","outcome":{"status":"done","result":4}}`]
  })
}

test "an urgent command cuts a long pause short" {
  is_cancelled = each(false, true)
  with_modem(() => {
    worker = worker_in_long_pause()
    if is_cancelled { type_lines(worker, [cancel_line("v")]) }
    queued = Clock.monotonic()
    type_lines(worker, [limited(urgent(drop_weight("d")), 60)])
    first = if is_cancelled { 2 } else { 1 }
    for result in first..=2 {
      request = next_request(20s)
      expect request?.items == [if result == 1 { :run(1, 0) } else { :run_once(2, 0) }]
      wait(4500ms)
      answer(request, [:done(i32(result))])
    }

    wait(100ms)
    expect Clock.monotonic() - queued < 20s
    expect worker.stdout().lines().last() == `{"id":"d","status":"done","result":2}`
    expect worker.stdout().contains(`{"id":"v","status":"done","result":1}`) != is_cancelled
  })
}

test "a setting that becomes urgent by replacing another cuts a pause short too" {
  is_urgent = each(true, false)
  with_modem(() => {
    worker = start_on_modem([drop_weight("w")])
    action = next_request() else panic("the action is sent")
    type_lines(worker, [if is_urgent { urgent(delay("d1", "1")) } else { delay("d1", "1") }])
    for _ in 0..3 { expect next_request(5m)?.items == [:query(action.number)] }
    expect next_request(12s) is none

    type_lines(worker, [delay("d2", "2")])
    if not is_urgent { expect next_request(20s) is none }
    query = next_request(if is_urgent { 1s } else { 5m })
    expect query?.items == [:query(action.number)]
    answer(query, [:not_run])

    retry = next_request()
    expect retry?.items == [:run_once(2, 0)]
    answer(retry, [:done(1)])
    setting = next_request()
    expect setting?.items == [:set(1, 2)]
    answer(setting, [:done(0)])
    expect finish_on_modem(worker) == [
      `{"id":"d1","status":"replaced","by":"d2"}`,
      `{"id":"w","status":"done","result":1}`,
      `{"id":"d2","status":"done"}`,
    ]
  })
}

test "no duplicate, cancellation, rejected line or ordinary command cuts a pause short" {
  with_modem(() => {
    worker = worker_in_long_pause()
    lines = [
      urgent(voltage("v")),
      cancel_line("v"),
      urgent(voltage("")),
      limited(drop_weight("d"), 60),
    ]
    type_lines(worker, lines)
    expect next_request(2m) is none
    expect worker.stdout().lines().last() == `{"id":"d","status":"not_run","reason":"expired"}`
  })
}
