import ./samples { action_line, cancel_line, demo_site, urgent }
import ./wire { Reply }

// The first version of the worker saved this, and was killed. Nothing had been answered, and it had
// a batch open for the probe and a status query for the lander.
const first_snapshot: [u8] = embed "golden/first.snapshot"

test "a snapshot from before the dialogue had its claims is still read" {
  snapshot = decode(first_snapshot) else panic("it's whole")
  var scheduler = Scheduler.new(demo_site(), 1, snapshot)
  now = scheduler.deadline() else panic("open frames bring a pause")
  _ = scheduler.pack(now)
  [probe, lander] = scheduler.book(now) else panic("both have commands waiting")
  expect probe.request.items == [:set(1, 1), :run(1, 0)]
  expect lander.request.items == [:query(snapshot.instruments["lander"].dialogue.number -% 1)]
}

test "an id from before outcomes were kept gets a bare duplicate, whatever it's sent with" {
  var scheduler = Scheduler.new(demo_site(), 1, decode(first_snapshot) else panic("it's whole"))
  _ = scheduler.pack(1_000_000)
  request = scheduler.book(1_000_000)[0].request
  scheduler.note_sent(1, 1_000_000)
  reply = Reply { address: 1, number: request.number, answers: [:done(0), :done(7)] }
  scheduler.hear(1_001_000, reply.encode())
  :finished(id, :done(7)) = scheduler.reports[scheduler.reports.size - 1] else panic("it's done")

  var next =
    Scheduler.new(demo_site(), 1, decode(encode(scheduler.snapshot())) else panic("it's whole"))
  next.note_printed()
  next.read_line(each(action_line(id, "probe", "sample"), action_line(id, "lander", "voltage")))
  expect next.reports == [:duplicate(id)]
}

// The last version before commands could be hurried or withdrawn saved this. The probe's `s` was
// done, the lander's `v` was under way, and `d` and `w` were waiting behind it.
const second_snapshot: [u8] = embed "golden/second.snapshot"

test "an urgent command passes those that an earlier version left waiting" {
  var scheduler = Scheduler.new(demo_site(), 1, decode(second_snapshot) else panic("it's whole"))
  scheduler.read_line(urgent(action_line("u", "lander", "voltage")))
  _ = scheduler.pack(1_000_000)
  expect scheduler.book(1_000_000)[0].request.items == [:run(1, 0), :run(1, 0), :set(1, 600)]
}

test "the commands that an earlier version left waiting can be cancelled" {
  var scheduler = Scheduler.new(demo_site(), 1, decode(second_snapshot) else panic("it's whole"))
  scheduler.note_printed()
  for id in ["s", "v", "d"] { scheduler.read_line(cancel_line(id)) }
  expect not scheduler.pack(1_000_000)
    and scheduler.reports == [
      :too_late("s", :done(1)),
      :cancelling("v"),
      :cancelling("d"),
      :finished("d", :not_run(:cancelled)),
      :finished("v", :unknown(:cancelled)),
      :finished("w", :not_run(:setting_failed)),
    ]
}

test "so can those from before outcomes were kept, which are then finished without one" {
  snapshot = decode(first_snapshot) else panic("it's whole")
  id = snapshot.instruments["probe"].dialogue.backlog.entries[1].command.id
  var scheduler = Scheduler.new(demo_site(), 1, snapshot)
  scheduler.note_printed()
  scheduler.read_line(cancel_line(id))
  _ = scheduler.pack(1_000_000)
  scheduler.read_line(cancel_line(id))
  expect scheduler.reports
    == [:cancelling(id), :finished(id, :unknown(:cancelled)), :too_late(id, none)]
}
