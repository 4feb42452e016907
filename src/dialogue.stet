// The conversation with one instrument: what to send next, and what its replies mean. It has one
// frame open at a time, and knows nothing about time.
import bytes { Bytes }
import ./backlog { Backlog, Entry, is_batch, is_on_its_way }
import ./commands { Command }
import ./reports { Outcome, Reason, Refusal, Report }
import ./site { Battery }
import ./wire { Answer, Item, Reply }

// `capacity` is how many items fit in a frame.
pub data Limits { capacity: Size, max_tries: Size, battery: Battery }

// A frame holds the first commands of the backlog, or asks about the action at a position in it.
type Frame = batch(size: Size) | query(at: Size)

pub type Dialogue {
  pub readonly backlog: Backlog = Backlog.new(),
  pub readonly spent_mj: Int = 0,
  pub readonly number: u32,  // of the latest frame
  awaited: Frame? = none,    // That frame, until it's answered or taken as lost.
  batch_number: u32 = 0,     // of the latest frame that held commands
  queries: Size = 0,         // How many have been sent since that one.
}
  // The positions in an open frame are still those of the commands that it was packed for.
  claim if @awaited is some(:batch(size)) {
    is_on_its_way(@backlog.entries, size) and @batch_number == @number
  }
  claim if @awaited is some(:query(at)) {
    at < @backlog.entries.size and @backlog.entries[at].is_in_doubt()
  }

pub Dialogue is Bytes

pub fn Dialogue.new(number: u32) -> Dialogue { Dialogue { number } }

pub fn Dialogue.is_finished(self) -> Bool { @backlog.entries.is_empty() }
pub fn Dialogue.is_awaiting(self) -> Bool { @awaited is not none }

pub fn Dialogue.add(edit self, command: Command, edit reports: List<Report>) {
  claim @spent_mj == old @spent_mj

  // The open frame, and every command that may be in it, are left as they were.
  claim identical(self, Dialogue { ..old self, backlog: @backlog })
  claim every at, entry in old @backlog.entries {
    if entry.open_tries > 0 { @backlog.entries[at] == entry }
  }

  // The command either lengthens the backlog, or replaces one that then gets a report.
  claim @backlog.entries.size + reports.size == old (@backlog.entries.size + reports.size) + 2

  reports.push(:queued(command.id))
  if @backlog.add(command) is some(older) {
    reports.push(:finished(older.id, :replaced(command.id)))
  }
}

// Takes any open frame as lost, and returns the items of the next. On the way it gives up on the
// commands that can't be sent.
pub fn Dialogue.next_frame(edit self, limits: Limits, edit reports: List<Report>) -> List<Item>? {
  // Every frame is paid for, since a silence doesn't show that the instrument slept through it.
  claim if result is some(items) {
    @spent_mj == old @spent_mj + limits.battery.cost_mj(items.size)
      and @spent_mj <= limits.battery.allowance_mj
  }

  claim if result is none { @spent_mj == old @spent_mj and @backlog.entries.is_empty() }

  // An action that isn't safe to repeat goes out only if no earlier try of it may have worked, and
  // from then on it's in doubt.
  claim if result is some(items) {
    every at, item in items {
      if item is :run_once(_, _) {
        @backlog.entries[at].is_in_doubt()
          and @backlog.entries[at].open_tries == 1
          and (old @backlog.entries)[reports.size - old reports.size + at].open_tries == 0
      }
    }
  }

  // While an action is in doubt, all that goes out is a query about the frame that held it.
  claim if result is some(items) {
    spec left = (old @backlog.entries)[reports.size - old reports.size..]
    if left.any(entry => entry.is_in_doubt()) {
      items == [:query(old @batch_number)]
        and @batch_number == old @batch_number
        and @awaited is some(:query(_))
    } else {
      @awaited is some(:batch(size)) and size == items.size
    }
  }

  // A reply to an earlier frame can't pass for the reply to this one.
  claim @number == if result is none { old @number } else { old @number +% 1 }

  // Silence never lifts a doubt.
  claim every at, entry in @backlog.entries {
    spec earlier = (old @backlog.entries)[reports.size - old reports.size + at]
    entry.command == earlier.command and entry.open_tries >= earlier.open_tries
  }

  // Each command that leaves the backlog gets a report.
  claim @backlog.entries.size + reports.size == old (@backlog.entries.size + reports.size)

  @awaited = none
  while not @backlog.entries.is_empty() {
    invariant @backlog.entries == (old @backlog.entries)[reports.size - old reports.size..]

    match @plan(limits) {
      :give_up(reason) => reports.push(@backlog.give_up(0, reason))
      :send(frame) => return @open(frame, limits.battery)
    }
  }

  none
}

type Plan = send(Frame) | give_up(Reason)

// Decides on a frame, or else why the first command has to be given up.
fn Dialogue.plan(self, limits: Limits) -> Plan {
  left_mj = limits.battery.allowance_mj - @spent_mj
  query_mj = limits.battery.cost_mj(1)
  if @backlog.find_doubt() is some(at) {
    if @queries >= limits.max_tries { return :give_up(:no_reply) }
    return if query_mj <= left_mj { :send(:query(at)) } else { :give_up(:battery) }
  }

  first = @backlog.entries[0]
  if first.tries >= limits.max_tries { return :give_up(:no_reply) }
  if @backlog.is_blocked(first.command.task) { return :give_up(:setting_failed) }

  for size in reverse 1..=@backlog.batch_size(limits.capacity) {
    // An unsafe action isn't started unless there would be energy left to ask about it.
    last = @backlog.entries[size - 1].command.task
    reserve_mj = if last.is_unsafe_to_repeat() { query_mj } else { 0 }
    if limits.battery.cost_mj(size) + reserve_mj <= left_mj { return :send(:batch(size)) }
  }

  :give_up(:battery)
}

inline fn Dialogue.open(edit self, frame: Frame, battery: Battery) -> List<Item> {
  proved require match frame {
    :batch(size) => is_batch(@backlog.entries, size)
    :query(at) => at < @backlog.entries.size and @backlog.entries[at].is_in_doubt()
  }

  @number +%= 1
  @awaited = frame
  items: List<Item> = match frame {
    :batch(size) => {
      (@batch_number, @queries) = (@number, 0)
      @backlog.send(size)
    }
    :query(_) => {
      @queries += 1
      [:query(@batch_number)]
    }
  }

  @spent_mj += battery.cost_mj(items.size)
  items
}

// Returns false, and changes nothing, unless the reply answers the open frame.
pub fn Dialogue.hear(edit self, reply: Reply, edit reports: List<Report>) -> Bool {
  claim @spent_mj == old @spent_mj
  claim if reply.number != old @number { not result }
  claim if not result { identical(self, old self) and reports == old reports }
  claim @backlog.entries.size + reports.size == old (@backlog.entries.size + reports.size)

  // A command that stays is as much in doubt as before, unless the instrument says that it didn't
  // run, or that it stopped at a refusal.
  claim if not reply.answers.any(answer => answer is :not_run | :refused(_)) {
    every entry in @backlog.entries { (old @backlog.entries).has(entry) }
  }

  // The reply to a batch closes one try of each command in that frame that it has no answer for,
  // since the instrument stopped at a refusal. It leaves the rest alone.
  claim if result and old @awaited is some(:batch(size)) {
    spec answered = reply.answers.size
    @backlog.entries.size == (old @backlog.entries).size - answered
      and (answered == size or (answered < size and reply.answers.last() is some(:refused(_))))
      and every at, entry in @backlog.entries {
        spec earlier = (old @backlog.entries)[answered + at]
        spec closed = if answered + at < size { 1 } else { 0 }
        entry.command == earlier.command and entry.open_tries == earlier.open_tries - closed
      }
  }

  // The reply to a query lifts the doubt of the action that was asked about, or ends it.
  claim if result and old @awaited is some(:query(at)) {
    spec earlier = old @backlog.entries
    @backlog.entries == match reply.answers[0] {
      :not_run => earlier.with_item_at(at, Entry { ..earlier[at], open_tries: 0 })
      :forgotten => earlier.without(at)
      :done(_) | :refused(_) => earlier[at + 1..]
    }
  }

  if reply.number != @number { return false }
  match (@awaited, reply.answers[..]) {
    (some(:batch(size)), answers) if answers_batch(answers, size) => {
      settle(edit @backlog, answers, edit reports)
      @backlog.take_back(size - answers.size)  // These came after a refusal.
    }
    (some(:query(at)), [:not_run]) => @backlog.close_try(at)
    (some(:query(at)), [:forgotten]) => reports.push(@backlog.give_up(at, :instrument_forgot))
    (some(:query(at)), [answer]) => {
      // The instrument only reaches the action once it has taken the settings before it.
      var answers = List.filled(at, Answer.done(0))
      answers.push(answer)
      settle(edit @backlog, answers, edit reports)
    }
    else => return false
  }

  @awaited = none
  true
}

// Whether there's an answer for each of `size` commands, or for each up to a refusal.
fn answers_batch(answers: [Answer], size: Size) -> Bool {
  last = answers.last() else return false
  answers[..answers.size - 1].all(answer => answer is :done(_)) and match last {
    :done(_) => answers.size == size
    :refused(_) => answers.size <= size
    :not_run | :forgotten => false
  }
}

// Gives the first commands of the backlog these answers.
fn settle(edit backlog: Backlog, answers: [Answer], edit reports: List<Report>) {
  claim reports.size == old reports.size + answers.size
  claim answers.size <= (old backlog.entries).size
  claim backlog.entries == (old backlog.entries)[answers.size..]

  for answer in answers {
    first = backlog.entries[0]
    outcome: Outcome = match answer {
      :done(value) => :done(if first.command.task is :run(_) { value } else { none })
      :refused(error) => :refused(Refusal { error, may_have_run: first.open_tries > 1 })
      :not_run | :forgotten => panic("that answer doesn't settle a command")
    }

    reports.push(backlog.finish(0, outcome))
  }
}
