import ./samples { demo_site, hurried, reading, setting }
import ./timeline { Span }

// The lander's round trip is 4000 ms, give or take 200, and its turnaround is 200 ms. A frame of
// one item takes 150 ms, and its reply 147 ms.
type Rig { lane: Lane, timeline: Timeline = Timeline.new(), reports: List<Report> = [] }

fn new_rig() -> Rig {
  site = demo_site()
  var rig = Rig { lane: Lane.new(site, site.instruments["lander"], Dialogue.new(0)) }
  rig.lane.add(reading("a"), edit rig.reports)
  rig.reports.clear()
  rig
}

fn Rig.next(edit self, now: Int) -> Outgoing? {
  _ = @lane.pack(now, edit @reports)
  @lane.book(edit @timeline, now)
}

fn Rig.send(edit self, now: Int) -> Slot {
  outgoing = @next(now) else panic("a frame is due")
  @lane.note_sent(outgoing.slot.transmission.start)
  outgoing.slot
}

fn Rig.answer(edit self, at: Int, number: u32) {
  @lane.hear(at, Reply { address: 2, number, answers: [:done(7)] }, edit @reports)
}

test "a slot covers the frame, the estimate and the guard" {
  var rig = new_rig()
  outgoing = rig.next(0) else panic("a frame is due")
  expect outgoing.latest_start == 50 and outgoing.slot.transmission == Span { start: 0, end: 250 }
  expect outgoing.slot.window == Span { start: 350 + 3800 - 100, end: 350 + 4200 + 147 + 100 }
  expect rig.next(0) is none
}

test "rounding doesn't leave the far end of a survey outside the first estimate" {
  var site = demo_site(), instrument = copy site.instruments["lander"]
  site.sound_speed_m_per_s = 1400
  (instrument.range_m, instrument.range_error_m) = (2, 1)
  expect Lane.new(site, instrument, Dialogue.new(0)).estimate.longest_ms() == 4  // 6 m take 4.3 ms.
}

test "a reply refines the estimate, and its echo doesn't" {
  var rig = new_rig()
  _ = rig.send(0)
  rig.answer(350 + 4100 + 147, 1)
  rig.answer(350 + 4900 + 147, 1)
  expect rig.lane.estimate.expected_ms == 4050 and rig.lane.deadline() is none
  expect rig.reports == [:outcome("a", :done(7))]
}

test "each silence brings a longer pause and a wider window" {
  var rig = new_rig()
  expect rig.send(0).window.end == 4797
  expect rig.lane.deadline() == 4797 + 4797 / 2 and rig.next(7194) is none
  expect rig.send(7195).window == Span { start: 7195 + 3750, end: 7195 + 5097 }
  expect rig.lane.deadline() == 7195 + 5097 + 5097
}

test "a reply counts until its retry is packed" {
  var rig = new_rig()
  _ = rig.send(0)
  rig.answer(7000, 1)
  expect rig.reports == [:outcome("a", :done(7))]
}

test "a reply that comes after its retry is packed only refines the estimate" {
  var rig = new_rig()
  _ = rig.send(0)
  _ = rig.send(7195)
  rig.answer(350 + 8000 + 147, 1)
  expect rig.reports == [] and rig.lane.estimate.expected_ms == 6000
}

test "a missed slot costs neither a try nor energy" {
  var rig = new_rig()
  first = rig.next(0)
  rig.lane.note_missed()
  second = rig.next(9000)
  expect second?.request == first?.request and second?.slot.transmission.start == 9000
  expect rig.lane.dialogue.spent_mj == 300 + 14 * 90
}

type Step = send | book | miss | answer | read(is_urgent: Bool) | set(is_urgent: Bool) | cancel
type Story = List<Step> where it.size <= 60

// A pause is half an exchange's length, doubled for each silence since the latest reply or urgent
// command. Each story begins after some silences, since a generated one seldom has many in a row.
test "every pause is as long as the silences since the last urgent command make it" (story: Story) {
  var rig = new_rig(), now = 0, silences = 0
  var booked: Slot? = none, sent: Slot? = none
  for id, step in List.filled(each(0, 2, 7), Step.send) + story {
    match step {
      :send | :book => {
        if rig.lane.deadline() is some(deadline) { (now, silences) = (deadline, silences + 1) }
        (booked, sent) = (booked else rig.next(now)?.slot, none)
        if step is :send and booked.take() is some(slot) {
          rig.lane.note_sent(slot.transmission.start)
          sent = slot
        }
      }
      :miss => if booked.take() is not none { rig.lane.note_missed() }
      :answer => if sent.take() is some(slot) {
        reply = Reply { address: 2, number: rig.lane.dialogue.number, answers: [:refused(1)] }
        rig.lane.hear(slot.window.end, reply, edit rig.reports)
        silences = 0
      }
      :read(is_urgent) | :set(is_urgent) => {
        command = if step is :read(_) { reading("{id}") } else { setting("{id}", 1, 5) }
        rig.lane.add(if is_urgent { hurried(command) } else { command }, edit rig.reports)

        // A setting that replaces an urgent one is urgent too.
        entries = rig.lane.dialogue.backlog.entries
        if entries.any(entry => entry.command.id == "{id}" and entry.command.is_urgent) {
          silences = 0
        }
      }
      :cancel => _ = rig.lane.cancel("{id - 1}", edit rig.reports)
    }

    expect rig.lane.deadline() == sent.map(slot => {
      exchange_ms = slot.window.end - slot.transmission.start
      slot.window.end + exchange_ms * [1, 2, 4, 8, 16, 32][min(silences, 5)] / 2
    })
  }
}
