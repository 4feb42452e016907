import ./samples { action_line, cancel_line, demo_site, if_changed, limited, setting_line }
import ./sea { Sea }
import ./site { Action }
import ./wire { Item, Reply, Request }

fn new_scheduler() -> Scheduler { Scheduler.new(demo_site(), 1) }

fn restarted(scheduler: Scheduler, site: Site = demo_site()) -> Scheduler {
  Scheduler.new(site, 2, scheduler.snapshot())
}

fn Scheduler.give(edit self, id: Str, instrument: Str, action: Str) {
  @read_line(action_line(id, instrument, action))
}

// Sends whatever is waiting, and has every instrument answer it. Returns what was sent.
fn Scheduler.complete_frames(edit self, now: Int) -> ignorable List<Request> {
  _ = @pack(now)
  booked = @book(now)
  for outgoing in booked {
    request = outgoing.request
    @note_sent(request.address, outgoing.slot.transmission.start)
    reply = Reply { address: request.address, number: request.number, answers: [:done(1)] }
    @hear(outgoing.slot.window.end, reply.encode())
  }

  booked.map(outgoing => outgoing.request)
}

test "a far instrument is called before a near one has answered" {
  var scheduler = new_scheduler()
  scheduler.give("a", "lander", "voltage")
  scheduler.give("b", "probe", "sample")
  _ = scheduler.pack(0)
  [near, far] = scheduler.book(0) else panic("both are ready")
  expect far.slot.transmission.end <= near.slot.window.start

  scheduler.note_sent(1, 0)
  scheduler.note_sent(2, 250)
  expect scheduler.deadline() == near.slot.window.end * 3 / 2
}

test "blank lines are skipped but counted, and a bad one doesn't stop the rest" {
  var scheduler = new_scheduler()
  for line in [" ", "?", `{"id":"a","instrument":"probe","run":"sample"}`] {
    scheduler.read_line(line)
  }

  expect scheduler.reports[..] is [:rejected(2, _), :queued("a")]
}

test "an id is only ever taken once" {
  var scheduler = new_scheduler()
  scheduler.give("a", "probe", "sample")
  scheduler.give("a", "lander", "voltage")
  scheduler.give("b", "lander", "drop_weight")
  expect scheduler.reports[..] is [:queued("a"), :rejected(2, _), :queued("b")]

  scheduler.complete_frames(0)
  expect not scheduler.is_finished()
  scheduler.note_printed()
  expect scheduler.is_finished()

  scheduler.give("a", "probe", "sample")
  scheduler.give("b", "lander", "drop_weight")
  expect scheduler.reports == [:repeated("a", :done(1)), :repeated("b", :done(1))]
}

test "a line is the same command after its action's entry in the site file has changed" {
  var first = new_scheduler(), site = demo_site()
  first.give("a", "lander", "voltage")
  first.complete_frames(0)
  first.note_printed()
  site.instruments["lander"].actions["voltage"] = Action { code: 9 }

  var second = restarted(first, site)
  second.give("a", "lander", "voltage")
  expect second.reports == [:repeated("a", :done(1))]
}

test "noise, and replies that nobody asked for, change nothing" (noise: List<u8>, reply: Reply) {
  var scheduler = new_scheduler()
  scheduler.give("a", "probe", "sample")
  _ = scheduler.pack(0)
  scheduler.hear(5, noise)
  scheduler.hear(5, reply.encode())
  expect scheduler.reports == [:queued("a")]
}

test "twelve rounds of the same gain and a sample take three frames" {
  var scheduler = new_scheduler(), sea = Sea.new(demo_site(), 0, 1), frames = List<List<Item>>()
  for round in 1..=12 {
    scheduler.read_line(if_changed(setting_line("g{round}", "probe", "gain", "2")))
    scheduler.give("s{round}", "probe", "sample")
  }

  var now = 0
  while scheduler.pack(now) {
    request = scheduler.book(now)[0].request
    frames.push(request.items)
    scheduler.note_sent(1, now)
    _ = sea.transmit(now, request.encode())
    now += 5000
    for reply in sea.receive(now) { scheduler.hear(now, reply) }
  }

  sample: Item = :run(1, 0)
  expect frames == [[:set(1, 2), sample], List.filled(9, sample), [sample, sample]]
  for round in 1..=12 {
    expect scheduler.reports.has(
      :outcome("g{round}", if round == 1 { :done(none) } else { :unchanged })
    )
    expect scheduler.reports.has(:outcome("s{round}", :done(i32(round))))
  }
}

test "a cancellation with anything else in it is rejected, and withdraws nothing" {
  var scheduler = new_scheduler()
  scheduler.give("a", "probe", "sample")
  scheduler.read_line(
    each(
      `{"cancel":"a","urgent":true}`,
      `{"cancel":"a","note":null}`,
      `{"cancel":"a","cancel":"a"}`,
      `{"cancel":["a"]}`,
      `{"cancel":null}`,
      `{"cancel":""}`,
      `{"id":"b","instrument":"probe","run":"sample","cancel":"a"}`,
      `{"id":"b","instrument":"probe","run":"sample","cancel":null}`,
    )
  )
  expect scheduler.reports[..] is [:queued("a"), :rejected(2, invalid)] and invalid.id != "a"
  expect scheduler.complete_frames(0).size == 1
}

test "a command that isn't under way is cancelled even during a restart's pause" {
  var first = new_scheduler()
  first.give("a", "lander", "voltage")
  _ = first.pack(0)
  first.give("b", "lander", "voltage")
  first.note_printed()

  var second = restarted(first)
  for id in ["a", "b"] { second.read_line(cancel_line(id)) }
  expect second.reports == [:cancelling("a"), :cancelling("b"), :outcome("b", :not_run(:cancelled))]
  expect restarted(second).reports == second.reports
}

test "a time limit doesn't pass to a replacement" {
  var scheduler = new_scheduler()
  scheduler.note_time(0, Moment.epoch())
  scheduler.read_line(limited(setting_line("a", "probe", "gain", "1"), 1))
  scheduler.read_line(setting_line("b", "probe", "gain", "2"))
  expect not scheduler.expire(5000, Moment.from_ms(5000)) and scheduler.next_expiry() is none
}

test "a stop counts by the machine's clock as it was last set, and never for less than nothing" {
  (stop, left_ms): (Duration, Int) = each((3s, 5000), (0s, 8000), (-1h, 8000))
  set_to = Moment.from_seconds(each(50, 1_800_000_000))
  var first = new_scheduler()
  first.note_time(500, Moment.from_seconds(1_000_000))
  first.read_line(limited(action_line("a", "probe", "sample"), 10))
  expect not first.expire(2500, set_to) and first.next_expiry() == 10_500

  var second = restarted(first)
  expect not second.expire(40, set_to + stop) and second.next_expiry() == 40 + left_ms
  expect not second.expire(39 + left_ms, set_to) and second.expire(40 + left_ms, set_to)
}
