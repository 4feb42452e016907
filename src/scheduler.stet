// All of the instruments, sharing one modem. This uses no ports: the caller says what happened and
// when, and is told what to transmit and what to report.
import random
import ./commands { Command }
import ./dialogue { Dialogue }
import ./lane { Lane, Outgoing }
import ./reports { Report }
import ./site { Site }
import ./timeline { Timeline }
import ./wire

pub type Scheduler {
  site: Site,
  lanes: Map<u8, Lane>,  // by address
  timeline: Timeline = Timeline.new(),
  pub readonly reports: List<Report> = [],  // Those that haven't been printed yet.
  open_ids: Set<Text> = Set(),
  // These are never forgotten, so a caller who repeats a line can't repeat such an action.
  unsafe_ids: Set<Text> = Set(),
  lines_read: Size = 0,
}

// Frame numbers start at random, so that an instrument's memory of an action from some earlier
// worker isn't taken for one of ours.
pub fn Scheduler.new(site: Site, seed: u64) -> Scheduler {
  var rng = random.new(seed), lanes = Map<u8, Lane>()
  for _, instrument in site.instruments {
    lanes[instrument.address] = Lane.new(site, instrument, Dialogue.new(u32.wrap(rng.next())))
  }

  Scheduler { site, lanes }
}

pub fn Scheduler.read_line(edit self, line: [u8]) {
  @lines_read += 1
  if line.trim().is_empty() { return }
  (instrument, command) = commands.parse(@site, line) catch invalid {
    @reports.push(:rejected(@lines_read, invalid))
    return
  }

  @submit(instrument, command)
}

pub fn Scheduler.submit(edit self, instrument: Str, command: Command) {
  if @unsafe_ids.has(command.id) or @open_ids.has(command.id) {
    @reports.push(:duplicate(command.id))
    return
  }

  @open_ids.add(command.id)
  if command.task.is_unsafe_to_repeat() { @unsafe_ids.add(command.id) }
  @lanes[@site.instruments[instrument].address].add(command, edit @reports)
}

// Takes overdue frames as lost, and packs a frame for each instrument that's ready for one.
pub fn Scheduler.pack(edit self, now: Int) {
  for _, edit lane in @lanes { lane.pack(now, edit @reports) }
}

// Books the packed frames. The caller has to follow each with `note_sent` or `note_missed`.
pub fn Scheduler.book(edit self, now: Int) -> List<Outgoing> {
  var booked = List<Outgoing>()
  for _, edit lane in @lanes {
    if lane.book(edit @timeline, now) is some(outgoing) { booked.push(outgoing) }
  }

  booked
}

pub fn Scheduler.note_sent(edit self, address: u8, at: Int) { @lanes[address].note_sent(at) }
pub fn Scheduler.note_missed(edit self, address: u8) { @lanes[address].note_missed() }

// Takes whatever the modem finished receiving at `at`, which may be noise or someone else's.
pub fn Scheduler.hear(edit self, at: Int, frame: [u8]) {
  reply = wire.decode_reply(frame) else return
  edit lane = @lanes.get(reply.address) else return
  lane.hear(at, reply, edit @reports)
}

// Forgets the reports, which frees the ids of the commands that they finished.
pub fn Scheduler.note_printed(edit self) {
  for report in @reports {
    if report is :finished(id, _) { @open_ids.swap_remove(id) }
  }

  @reports.clear()
}

// Returns when `pack` has to be called again, even if nothing else happens.
pub fn Scheduler.deadline(self) -> Int? { @lanes.filter_map((_, lane) => lane.deadline()).min() }

// Whether every command's outcome has been printed.
pub fn Scheduler.is_finished(self) -> Bool { @open_ids.is_empty() }
