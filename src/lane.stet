// The timing of one instrument's dialogue. Each frame is packed, booked, sent and listened for.
import ./commands { Command }
import ./dialogue { Dialogue, Limits }
import ./reports { Report }
import ./site { Instrument, Modem, Site }
import ./timeline { Shape, Slot, Timeline }
import ./travel { Estimate }
import ./wire { Reply, Request }

// The pause before a retry doubles with each silence in a row, this many times.
const max_doublings = 5

// A frame that has to start between the start of its slot and `latest_start`, or not at all.
pub data Outgoing { request: Request, slot: Slot, latest_start: Int }

type Stage = idle | packed(Request) | booked(Request, Slot) | listening(Slot, until: Int)

// `due` is when the reply would begin if sound took no time.
data Sent { number: u32, due: Int }

pub type Lane {
  modem: Modem,
  pub readonly instrument: Instrument,
  limits: Limits,
  pub readonly dialogue: Dialogue,
  estimate: Estimate,
  stage: Stage = :idle,
  silences: Size = 0,  // since the latest reply or urgent command
  // A reply that's too late to settle anything still shows how far away the instrument is.
  unanswered: List<Sent> = [],
}
  claim @limits.battery == @instrument.battery
  // Spent energy is never forgotten, and never grows past the allowance in the site file.
  claim every method {
    identical(@instrument, old @instrument)
      and @dialogue.spent_mj >= old @dialogue.spent_mj
      and (@dialogue.spent_mj == old @dialogue.spent_mj
        or @dialogue.spent_mj <= @instrument.battery.allowance_mj)
  }
  // The only frame that can go out is the one that the dialogue is waiting on.
  claim if @stage is :packed(request) | :booked(request, _) {
    request.address == @instrument.address
      and request.number == @dialogue.number
      and @dialogue.awaits_answers_to(request.items)
  }
  claim if @stage is :booked(_, slot) { slot.transmission.start < slot.window.end }
  // However a pause is shortened, no frame is taken as lost before its window has closed.
  claim if @stage is :listening(slot, until) { slot.transmission.start < slot.window.end <= until }
  // A frame can't go out again, unpaid for and unchecked, unless it's said to have missed its slot.
  claim every method except [pack, note_missed] {
    if @stage is :packed(_) { @stage == old @stage }
  }

pub fn Lane.new(site: Site, instrument: Instrument, dialogue: Dialogue) -> Lane {
  claim identical(result.instrument, instrument) and identical(result.dialogue, dialogue)
  claim result.modem == site.modem and result.limits.max_tries == site.max_tries
  claim result.is_idle()

  // The first estimate covers every range that the site file allows.
  claim every range_m: u32 {
    if (Int(range_m) - instrument.range_m).abs() <= instrument.range_error_m
        and range_m <= site.modem.reach_m {
      result.estimate.shortest_ms() <= site.round_trip_ms(range_m) <= result.estimate.longest_ms()
    }
  }

  Lane {
    modem: site.modem,
    instrument,
    limits: Limits {
      capacity: wire.capacity(site.modem.frame_bytes),
      max_tries: site.max_tries,
      battery: instrument.battery,
    },
    dialogue,
    estimate: Estimate.new(
      site.round_trip_ms(instrument.range_m),
      site.round_trip_error_ms(instrument.range_error_m),
      site.round_trip_ms(site.modem.reach_m) + site.modem.guard_ms,
    ),
  }
}

pub fn Lane.add(edit self, command: Command, edit reports: List<Report>) {
  // It goes on listening for the same window, and an urgent command leaves the shortest pause.
  claim if old @stage is :listening(slot, _) {
    spec shortest_end = slot.window.end + (slot.window.end - slot.transmission.start) / 2
    (@stage is :listening(same, until) and same == slot and until == shortest_end)
      or (@stage == old @stage and not command.is_urgent)
  }

  claim if command.is_urgent { @silences == 0 }

  @dialogue.add(command, edit reports)

  // It may have become urgent by replacing an urgent setting.
  if @dialogue.backlog.entries.last() is some(added) and added.command.is_urgent {
    @silences = 0
    if copy @stage is :listening(slot, _) { @stage = :listening(slot, end_of_pause(slot, 0)) }
  }

  @dialogue.hurry_last()
}

pub fn Lane.cancel(edit self, id: Str, edit reports: List<Report>) -> Bool {
  @dialogue.cancel(id, edit reports)
}

pub fn Lane.expire(edit self, now_ms: Int, edit reports: List<Report>) -> Bool {
  claim @heeds_time(now_ms)

  @dialogue.sweep(:time(now_ms), edit reports)
}

pub fn Lane.note_rejected(edit self, setting: u8) { @dialogue.note_missing(setting) }

pub spec fn Lane.is_idle(self) -> Bool { @stage is :idle }
pub spec fn Lane.is_packed(self) -> Bool { @stage is :packed(_) }

// Whether every waiting command whose time is up has been withdrawn.
pub spec fn Lane.heeds_time(self, now_ms: Int) -> Bool {
  every entry in @dialogue.backlog.waiting() {
    if entry.command.expires_at is some(due) and due <= now_ms { entry.withdrawal is not none }
  }
}

// Whether the last frame is answered or overdue.
pub spec fn Lane.is_ready(self, now: Int) -> Bool {
  @stage is :idle or (@stage is :listening(_, until) and until <= now)
}

// Returns when the open frame will be taken as lost.
pub fn Lane.deadline(self) -> Int? {
  if @stage is :listening(_, until) { until } else { none }
}

// Returns how long an exchange could take, wherever the instrument is.
pub fn Lane.longest_exchange_ms(self) -> Int {
  frame_ms = @modem.air_ms(@modem.frame_bytes) + @modem.guard_ms
  2 * frame_ms + @instrument.turnaround_ms + @estimate.limit_ms
}

// Packs the next frame, unless one is still on its way. Returns whether it did.
pub fn Lane.pack(edit self, now: Int, edit reports: List<Report>) -> Bool {
  claim result == (@dialogue.number != old @dialogue.number)

  // A frame is packed just when the lane is ready, and there's something to send.
  claim result == ((old self).is_ready(now) and not @dialogue.is_finished())
  claim if result {
    @stage is :packed(request)
      and @dialogue.spent_mj
        == old @dialogue.spent_mj + @instrument.battery.cost_mj(request.items.size)
  } else {
    @stage is :idle or @stage == old @stage
  }

  if @deadline() is some(until) and until <= now {
    @silences += 1
    @estimate.widen(@modem.guard_ms)
    @stage = :idle
  }

  if @stage is not :idle { return false }
  items = @dialogue.next_frame(@limits, edit reports) else return false
  @stage = :packed(Request { address: @instrument.address, number: @dialogue.number, items })
  true
}

// Books a slot for the packed frame, if there is one.
pub fn Lane.book(edit self, edit timeline: Timeline, from: Int) -> Outgoing? {
  // A packed frame is handed out, and not again unless it misses its slot.
  claim (result is not none) == old @is_packed() and not @is_packed()
  claim if result is some(outgoing) {
    old @stage == :packed(outgoing.request)
      and @stage is :booked(_, _)
      and outgoing.slot.transmission.start >= from
  } else {
    timeline.ever_booked == old timeline.ever_booked
  }

  // Every frame that's handed out has a booking of its own.
  claim if result is some(outgoing) {
    timeline.ever_booked
      == old timeline.ever_booked + [outgoing.slot.transmission, outgoing.slot.window]
  }

  // That booking is the right size for the frame and its reply.
  claim if result is some(outgoing) {
    spec needed = (old self).shape(outgoing.request.items.size)
    spec start = outgoing.slot.transmission.start
    outgoing.slot.transmission.end == start + needed.send_ms
      and outgoing.slot.window.start == start + needed.opens_ms
      and outgoing.slot.window.end == start + needed.closes_ms
  }

  // Even the latest start is within the guard once the link has added its half (PROTOCOL.md).
  claim if result is some(outgoing) {
    0 <= 2 * (outgoing.latest_start - outgoing.slot.transmission.start) <= @modem.guard_ms
  }

  :packed(request) = copy @stage else return none
  slot = timeline.book(from, @shape(request.items.size))
  @stage = :booked(request, slot)

  // Half of the guard is for the worker's own delay, and the rest for the link to the modem.
  Outgoing { request, slot, latest_start: slot.transmission.start + @modem.guard_ms / 2 }
}

fn Lane.shape(self, items: Size) -> Shape {
  spec send_air_ms = @modem.air_ms(wire.request_size(items))
  spec reply_air_ms = @modem.air_ms(wire.reply_size(items))

  // However late within the guard the frame starts, and wherever within the estimate the instrument
  // is, both the frame and its reply fall in time that's booked for them. The link's delays may
  // have made the estimate up to a guard too long.
  claim every late_ms in 0..=Int(@modem.guard_ms) { late_ms + send_air_ms <= result.send_ms }
  claim every late_ms in 0..=Int(@modem.guard_ms) {
    every trip_ms in @estimate.shortest_ms() - @modem.guard_ms..=@estimate.longest_ms() {
      spec begins = late_ms + send_air_ms + trip_ms + @instrument.turnaround_ms
      (result.opens_ms <= begins or result.opens_ms == result.send_ms)
        and begins + reply_air_ms <= result.closes_ms
    }
  }

  guard_ms = Int(@modem.guard_ms)
  send_ms = @modem.air_ms(wire.request_size(items)) + guard_ms
  due_ms = @reply_due_ms(items)
  Shape {
    send_ms,
    // Measurements include the link's delay, so a reply reaches the modem a little before they say.
    opens_ms: max(due_ms + @estimate.shortest_ms() - guard_ms, send_ms),
    closes_ms: due_ms + @estimate.longest_ms() + @modem.air_ms(wire.reply_size(items)) + guard_ms,
  }
}

fn Lane.reply_due_ms(self, items: Size) -> Int {
  @modem.air_ms(wire.request_size(items)) + @instrument.turnaround_ms
}

// Notes that the booked frame was handed to the modem.
pub fn Lane.note_sent(edit self, at: Int) {
  // It's taken as lost at some time, but not before its window has closed.
  claim old @stage is :booked(_, booked) and @deadline() is some(end) and end >= booked.window.end

  :booked(request, slot) = @stage else panic("only a booked frame is sent")
  longest_ms = @estimate.limit_ms + @modem.air_ms(@modem.frame_bytes)
  @unanswered.retain(sent => sent.due + longest_ms >= at)
  @unanswered.push(Sent { number: request.number, due: at + @reply_due_ms(request.items.size) })
  @stage = :listening(slot, end_of_pause(slot, @silences))
}

// The pause before a retry also lets a reply that missed its window count.
fn end_of_pause(slot: Slot, silences: Size) -> Int {
  exchange_ms = slot.window.end - slot.transmission.start
  slot.window.end + (exchange_ms << min(silences, max_doublings)) / 2
}

// Notes that the booked frame was held back because its slot had passed. It gets another.
pub fn Lane.note_missed(edit self) {
  :booked(request, _) = @stage else panic("only a booked frame is missed")
  @stage = :packed(request)
}

// Takes a reply that ended at `at`.
pub fn Lane.hear(edit self, at: Int, reply: Reply, edit reports: List<Report>) {
  position = @unanswered.find_where(sent => sent.number == reply.number) else return
  began = at - @modem.air_ms(wire.reply_size(reply.answers.size))

  // Only the first arrival counts, since an echo has come a longer way.
  @estimate.observe(began - @unanswered.remove(position).due)
  @silences = 0
  if @dialogue.hear(reply, edit reports) { @stage = :idle }
}
