// All of the instruments, sharing one modem. This uses no ports: the caller says what happened and
// when, and is told what to transmit and what to report.
part startup/starting

import random
import ./commands { Command, Invalid, Order }
import ./dialogue { Dialogue }
import ./lane { Lane, Outgoing }
import ./ledger { Ledger }
import ./limit_clock { LimitClock }
import ./reports { Report }
import ./site { Site }
import ./snapshot { SavedInstrument, Snapshot }
import ./startup/corrections { heeds_dependencies, heeds_unsafe_actions }
import ./startup/pasts { pasts_by_address, values_kept }
import ./timeline { Timeline }
import ./wire

pub type Scheduler {
  site: Site,
  lanes: Map<u8, Lane>,  // by address
  timeline: Timeline = Timeline.new(),
  pub readonly reports: List<Report> = [],  // Those that haven't been printed yet.
  ledger: Ledger,
  clock: LimitClock,
  lines_read: Size = 0,
  // Until then, replies to an earlier run's frames may still be on their way.
  quiet_until: Int? = none,
  // These have left the site. If one comes back, by its name or its address, its past still counts.
  retired: Map<Text, SavedInstrument> = Map(),
}
  // There's one timeline for the whole run, so a new booking is apart from every earlier one.
  claim every method {
    (old @timeline.ever_booked).is_prefix_of(@timeline.ever_booked)
  }
  claim every method {
    every id, _ in old @ledger.records { @ledger.records.has(id) }
  }
  // No frame is on its way during a restart's pause.
  claim every _, lane in @lanes { @quiet_until is none or lane.is_idle() }
  // No report is dropped or changed before it has been printed.
  claim every method except [note_printed] { (old @reports).is_prefix_of(@reports) }
  // The ledger hears of each new outcome, so a method can't leave out its call of `announce`.
  claim every method except [note_printed] {
    every at in (old @reports).size..@reports.size { @ledger.has_noted(@reports[at]) }
  }

pub fn Scheduler.snapshot(self) -> Snapshot {
  claim identical(result.ledger, @ledger) and result.reports == @reports

  // The next run is told to pause if any reply may still be on its way.
  claim @quiet_until is none or result.may_be_answered
  claim every _, lane in @lanes { not lane.dialogue.is_awaiting() or result.may_be_answered }

  var instruments = @retired
  for name, instrument in @site.instruments {
    address = instrument.address
    instruments[name] = SavedInstrument { address, dialogue: @lanes[address].dialogue }
  }

  is_awaiting = @lanes.any((_, lane) => lane.dialogue.is_awaiting())
  Snapshot {
    instruments,
    reports: @reports,
    ledger: @ledger,
    may_be_answered: is_awaiting or @quiet_until is not none,
    clock: @clock.latest,
  }
}

// The time limits of the lines that come next count from now. `date` is by the machine's clock.
pub fn Scheduler.note_time(edit self, now: Int, date: Moment) { @clock.note_time(now, date) }

// Notes the time, and withdraws the commands whose time is up. Returns whether there were any. If
// so, a snapshot has to be saved, even if there's nothing to report.
pub fn Scheduler.expire(edit self, now: Int, date: Moment) -> Bool {
  claim every _, lane in @lanes { lane.heeds_time(@clock.latest.ms) }

  @clock.note_time(now, date)
  var has_expired = false, news = List<Report>()
  for _, edit lane in @lanes {
    if lane.expire(@clock.latest.ms, edit news) { has_expired = true }
  }

  @announce(news)
  has_expired
}

pub fn Scheduler.read_line(edit self, line: [u8]) {
  @lines_read += 1
  if line.trim().is_empty() { return }
  input = commands.parse(@site, line, @clock.latest.ms) catch invalid {
    return @reject(line, invalid)
  }

  match take input {
    :command(order, command) => @submit(line, order, command)
    :cancellation(id) => @cancel(line, id)
  }
}

fn Scheduler.cancel(edit self, line: [u8], id: Str) {
  // An unused id is rejected, and a command that has an outcome only has it repeated.
  claim match (old @ledger.records).get(id) {
    none => @reports[old @reports.size..] is [:rejected(_, _)] and @has_same_commands(old self)
    some(record) => if record?.outcome is some(outcome) {
      identical(self, Scheduler { ..old self, reports: @reports })
        and @reports == old @reports + [:already_finished(id, outcome)]
    }
  }

  record = copy @ledger.records.get(id) else {
    @reject(line, Invalid { id: none, problem: "no command has that id" })
    return
  }

  if record?.outcome is none {
    var news = List<Report>()
    for name, instrument in @site.instruments {
      // An id that has no record may be waiting at any instrument.
      if record is some(kept) and kept.order.instrument != name { continue }
      if @lanes[instrument.address].cancel(id, edit news) {
        @announce(news)
        return
      }
    }
  }

  @reports.push(:already_finished(id, record?.outcome))
}

spec fn Scheduler.has_same_commands(self, other: Scheduler) -> Bool {
  every address, lane in @lanes {
    other.lanes.has(address)
      and lane.dialogue.backlog.waiting() == other.lanes[address].dialogue.backlog.waiting()
  }
}

fn Scheduler.reject(edit self, line: [u8], invalid: Invalid) {
  // The line gets one report, queues and drops nothing, and doesn't use up its id.
  claim @reports == old @reports + [:rejected(@lines_read, invalid)]
  claim @has_same_commands(old self) and identical(@ledger, old @ledger)

  @reports.push(:rejected(@lines_read, invalid))
  for (address, setting) in commands.settings_named(@site, line) {
    @lanes[address].note_rejected(setting)
  }
}

fn Scheduler.submit(edit self, line: [u8], take order: Order, take command: Command) {
  claim @ledger.records.has(command.id)

  // A used id queues nothing, and only repeats an outcome to the order that it belongs to.
  claim match (old @ledger.records).get(command.id) {
    none => (old @reports + [:queued(command.id)]).is_prefix_of(@reports)
    some(some(record)) if record.order != order =>
      @reports[old @reports.size..] is [:rejected(_, _)] and @has_same_commands(old self)
    some(record) => identical(@lanes, old @lanes)
      and @reports
        == old @reports + [
          if record?.outcome is some(outcome) {
            :repeated(command.id, outcome)
          } else {
            :duplicate(command.id)
          },
        ]
  }

  address = @site.instruments[order.instrument].address
  match @ledger.admit(command.id, order) {
    :duplicate(none) => @reports.push(:duplicate(command.id))
    :duplicate(some(outcome)) => @reports.push(:repeated(command.id, outcome))
    :different =>
      @reject(line, Invalid { id: command.id, problem: "its id was used for a different command" })
    :new => {
      var news = List<Report>()
      @lanes[address].add(command, edit news)
      @announce(news)
    }
  }
}

// Takes overdue frames as lost, and packs a frame for each instrument that's ready for one.
// Returns whether it packed any. If so, a snapshot has to be saved before they're booked.
pub fn Scheduler.pack(edit self, now: Int) -> Bool {
  claim result == any address, lane in @lanes {
    lane.dialogue.number != (old @lanes)[address].dialogue.number
  }

  // Nothing can be sent during a restart's pause, so no try or energy is spent in it.
  claim if old @quiet_until is some(end) and now < end { identical(self, old self) }

  // After that, no instrument that's ready for its commands is passed over.
  claim (@quiet_until is none) == ((old @quiet_until else now) <= now)
  claim every address, lane in @lanes {
    if @quiet_until is none and (old @lanes)[address].is_ready(now) {
      lane.is_packed() or lane.dialogue.is_finished()
    }
  }

  if @quiet_until is some(until) and now < until { return false }
  @quiet_until = none

  var has_packed = false, news = List<Report>()
  for _, edit lane in @lanes {
    invariant every address, earlier in old @lanes {
      if _rest.has(address) {
        identical(@lanes[address], earlier)
      } else if earlier.is_ready(now) {
        @lanes[address].is_packed() or @lanes[address].dialogue.is_finished()
      }
    }

    if lane.pack(now, edit news) { has_packed = true }
  }

  @announce(news)
  has_packed
}

// Books the packed frames. The caller has to follow each with `note_sent` or `note_missed`.
pub fn Scheduler.book(edit self, now: Int) -> List<Outgoing> {
  claim @quiet_until is none or result.is_empty()
  claim every _, lane in @lanes { not lane.is_packed() }

  // Each frame has its own two places on the timeline.
  spec earlier = (old @timeline.ever_booked).size
  claim @timeline.ever_booked.size == earlier + 2 * result.size
  claim every at, outgoing in result {
    @timeline.ever_booked[earlier + 2 * at] == outgoing.slot.transmission
      and @timeline.ever_booked[earlier + 2 * at + 1] == outgoing.slot.window
      and outgoing.slot.transmission.start >= now
  }

  var booked = List<Outgoing>()
  for _, edit lane in @lanes {
    if lane.book(edit @timeline, now) is some(outgoing) { booked.push(outgoing) }
  }

  booked
}

pub fn Scheduler.note_sent(edit self, address: u8, at: Int) { @lanes[address].note_sent(at) }
pub fn Scheduler.note_missed(edit self, address: u8) { @lanes[address].note_missed() }

// Takes whatever the modem finished receiving at `at`, which may be noise or someone else's.
pub fn Scheduler.hear(edit self, at: Int, frame: [u8]) {
  reply = wire.decode_reply(frame) else return
  edit lane = @lanes.get(reply.address) else return
  var news = List<Report>()
  lane.hear(at, reply, edit news)
  @announce(news)
}

// Takes the reports that the lanes have just made. They wait to be printed, and the ledger keeps
// their outcomes, for a later duplicate or cancellation to repeat.
fn Scheduler.announce(edit self, take news: List<Report>) {
  @ledger.note_outcomes(news)
  @reports.append(news)
}

pub fn Scheduler.note_printed(edit self) { @reports.clear() }

// Returns when `pack` has to be called again, even if nothing else happens.
pub fn Scheduler.deadline(self) -> Int? {
  claim if @quiet_until is not none { result == @quiet_until }
  claim every _, lane in @lanes {
    if lane.deadline() is some(due) { result is some(soonest) and soonest <= due }
  }

  @quiet_until else @lanes.filter_map((_, lane) => lane.deadline()).min()
}

// Returns when `expire` has to be called again.
pub fn Scheduler.next_expiry(self) -> Int? {
  claim every _, lane in @lanes {
    every entry in lane.dialogue.backlog.waiting() {
      if entry.expiry() is some(due) and @clock.time_of(due) returns time {
        result is some(soonest) and soonest <= time
      }
    }
  }

  @clock.time_of(try @lanes.filter_map((_, lane) => lane.dialogue.backlog.next_expiry).min())
}

// Whether every command's outcome has been printed.
pub fn Scheduler.is_finished(self) -> Bool {
  @reports.is_empty() and @lanes.all((_, lane) => lane.dialogue.is_finished())
}
