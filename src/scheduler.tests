import ./samples { demo_site, reading, release }
import ./wire { Reply }

fn new_scheduler() -> Scheduler { Scheduler.new(demo_site(), 1) }

// Sends whatever is waiting, and has every instrument answer it.
fn Scheduler.complete_frames(edit self, now: Int) {
  @pack(now)
  for outgoing in @book(now) {
    request = outgoing.request
    @note_sent(request.address, outgoing.slot.transmission.start)
    reply = Reply { address: request.address, number: request.number, answers: [:done(1)] }
    @hear(outgoing.slot.window.end, reply.encode())
  }
}

test "a far instrument is called before a near one has answered" {
  var scheduler = new_scheduler()
  scheduler.submit("lander", reading("a"))
  scheduler.submit("probe", reading("b"))
  scheduler.pack(0)
  [near, far] = scheduler.book(0) else panic("both are ready")
  expect far.slot.transmission.end <= near.slot.window.start

  scheduler.note_sent(1, 0)
  scheduler.note_sent(2, 250)
  expect scheduler.deadline() == near.slot.window.end * 3 / 2
}

test "blank lines are skipped but counted, and a bad one doesn't stop the rest" {
  var scheduler = new_scheduler()
  for line in [" ", "?", `{"id":"a","instrument":"probe","run":"sample"}`] {
    scheduler.read_line(line)
  }

  expect scheduler.reports[..] is [:rejected(2, _), :queued("a")]
}

test "an id is free again once its outcome is printed, unless its action is unsafe to repeat" {
  var scheduler = new_scheduler()
  scheduler.submit("probe", reading("a"))
  scheduler.submit("lander", reading("a"))
  scheduler.submit("lander", release("b"))
  expect scheduler.reports == [:queued("a"), :duplicate("a"), :queued("b")]

  scheduler.complete_frames(0)
  expect not scheduler.is_finished()
  scheduler.note_printed()
  expect scheduler.is_finished()

  scheduler.submit("probe", reading("a"))
  scheduler.submit("lander", release("b"))
  expect scheduler.reports == [:queued("a"), :duplicate("b")]
}

test "noise, and replies that nobody asked for, change nothing" (noise: List<u8>, reply: Reply) {
  var scheduler = new_scheduler()
  scheduler.submit("probe", reading("a"))
  scheduler.pack(0)
  scheduler.hear(5, noise)
  scheduler.hear(5, reply.encode())
  expect scheduler.reports == [:queued("a")]
}
