// Every state folder that an earlier version saved has to open, with the same meaning. Each file in
// golden/ is a real snapshot, named after what its version didn't have yet.
import server/scenarios { wait, write_file }
import ./samples {
  cancel_line, delay, demo_site, drop_weight, gain, if_changed, interval, sample, urgent, voltage,
}
import ./scenes/stage { held_back, outcomes, run_at_sea, start_at_sea, with_sea, write_delay_code }
import ./wire { Reply }

with scenarios

// The first version of the worker saved this, and was killed. Nothing had been answered, and it had
// a batch open for the probe and a status query for the lander.
const before_outcomes: [u8] = embed "golden/before_outcomes.snapshot"

// The last version before commands could be hurried or withdrawn saved this. The probe's `s` was
// done, the lander's `v` was under way, and `d` and `w` were waiting behind it.
const before_withdrawals: [u8] = embed "golden/before_withdrawals.snapshot"

// The last version that remembered no values saved this, once it had set the probe's gain to 2.
const before_known_values: [u8] = embed "golden/before_known_values.snapshot"

// The last version that kept no codes saved this, once it had set the lander's delay to 600, and
// the probe's gain to 2 and its interval to 5.
const before_codes: [u8] = embed "golden/before_codes.snapshot"

// The last version that kept a value that was asked for outright saved this. The probe's gain was 2
// and its interval 5. Then its `sample` was lost, and `gain` 3 was queued without the field. The
// lander's delay was 600, and then a line for it was rejected.
const before_forgetting: [u8] = embed "golden/before_forgetting.snapshot"

// The last version before some saved fields and reports were renamed saved this, with its reports
// still to be printed. For the lander, `v` was under way, `b` had replaced `a`, and `a` was then
// cancelled. After that a line for `delay` was rejected, and `w` was queued to drop the weight.
const before_new_names: [u8] = embed "golden/before_new_names.snapshot"

test "the first version's open batch and open query are both sent again" {
  snapshot = decode(before_outcomes) else panic("it's whole")
  var scheduler = Scheduler.new(demo_site(), 1, snapshot)
  now = scheduler.deadline() else panic("open frames bring a pause")
  _ = scheduler.pack(now)
  [probe, lander] = scheduler.book(now) else panic("both have commands waiting")
  expect probe.request.items == [:set(1, 1), :run(1, 0)]
  expect lander.request.items == [:query(snapshot.instruments["lander"].dialogue.number -% 1)]
}

test "an id from before outcomes were kept gets a bare duplicate, whatever it's sent with" {
  var scheduler = Scheduler.new(demo_site(), 1, decode(before_outcomes) else panic("it's whole"))
  _ = scheduler.pack(1_000_000)
  request = scheduler.book(1_000_000)[0].request
  scheduler.note_sent(1, 1_000_000)
  reply = Reply { address: 1, number: request.number, answers: [:done(0), :done(7)] }
  scheduler.hear(1_001_000, reply.encode())
  :outcome(id, :done(7)) = scheduler.reports[scheduler.reports.size - 1] else panic("it's done")

  var next =
    Scheduler.new(demo_site(), 1, decode(encode(scheduler.snapshot())) else panic("it's whole"))
  next.note_printed()
  next.read_line(each(sample(id), voltage(id)))
  expect next.reports == [:duplicate(id)]
}

test "a command from before outcomes were kept can be cancelled, and is then finished without one" {
  snapshot = decode(before_outcomes) else panic("it's whole")
  id = snapshot.instruments["probe"].dialogue.backlog.entries[1].command.id
  var scheduler = Scheduler.new(demo_site(), 1, snapshot)
  scheduler.note_printed()
  scheduler.read_line(cancel_line(id))
  _ = scheduler.pack(1_000_000)
  scheduler.read_line(cancel_line(id))
  expect scheduler.reports
    == [:cancelling(id), :outcome(id, :unknown(:cancelled)), :already_finished(id, none)]
}

test "an urgent command passes those that an earlier version left waiting" {
  var scheduler = Scheduler.new(demo_site(), 1, decode(before_withdrawals) else panic("it's whole"))
  scheduler.read_line(urgent(voltage("u")))
  _ = scheduler.pack(1_000_000)
  expect scheduler.book(1_000_000)[0].request.items == [:run(1, 0), :run(1, 0), :set(1, 600)]
}

test "the commands that an earlier version left waiting can be cancelled" {
  var scheduler = Scheduler.new(demo_site(), 1, decode(before_withdrawals) else panic("it's whole"))
  scheduler.note_printed()
  for id in ["s", "v", "d"] { scheduler.read_line(cancel_line(id)) }
  expect not scheduler.pack(1_000_000)
    and scheduler.reports == [
      :already_finished("s", :done(1)),
      :cancelling("v"),
      :cancelling("d"),
      :outcome("d", :not_run(:cancelled)),
      :outcome("v", :unknown(:cancelled)),
      :outcome("w", :not_run(:setting_failed)),
    ]
}

test "an earlier version's state folder opens with no values known" {
  with_sea("", sea => {
    write_file("state/snapshot", before_known_values)
    expect outcomes(run_at_sea([gain("old", "2"), if_changed(gain("g", "2"))])) == [
      `{"id":"old","status":"duplicate","outcome":{"status":"done"}}`,
      `{"id":"g","status":"done"}`,
    ]

    expect outcomes(run_at_sea([if_changed(gain("h", "2"))])) == [`{"id":"h","status":"unchanged"}`]
    expect sea.stdout() == "address 1: set 1 to 2: done\n"
  })
}

test "an earlier version's state folder takes its codes from its next run, even an idle one" {
  with_sea("", _ => {
    write_file("state/snapshot", before_codes)
    write_delay_code(3)
    start_at_sea([]).signal(:kill)
    wait(1s)

    (code, outcome) = each((3, `{"id":"w","status":"done","result":1}` + ""), (1, held_back("w")))
    write_delay_code(code)
    expect outcomes(run_at_sea([drop_weight("w")])) == [outcome]
  })
}

test "an earlier version's values are trusted, apart from those that it should have forgotten" {
  with_sea("", _ => {
    write_file("state/snapshot", before_forgetting)
    lines = [gain("g", "2"), interval("i", "5"), delay("d", "600")].map(line => if_changed(line))
    expect outcomes(run_at_sea(lines)).sorted() == [
      `{"id":"d","status":"done"}`,
      `{"id":"g","status":"done"}`,
      `{"id":"i","status":"unchanged"}`,
      `{"id":"old-3","status":"replaced","by":"g"}`,
      `{"id":"old-s","status":"done","result":1}`,
    ]
  })
}

test "an earlier version's unprinted outcome and rejected setting mean what they did" {
  with_sea("", _ => {
    write_file("state/snapshot", before_new_names)
    expect outcomes(run_at_sea([drop_weight("x")])) == [
      `{"id":"a","status":"replaced","by":"b"}`,
      `{"id":"v","status":"done","result":1}`,
      `{"id":"b","status":"done"}`,
      held_back("w"),
      held_back("x"),
    ]
  })
}
