// The conversation with one instrument: what to send next, and what its replies mean. It has one
// frame open at a time, and knows nothing about time.
import ./backlog { Backlog }
import ./commands { Command }
import ./reports { Outcome, Reason, Refusal, Report }
import ./site { Battery }
import ./wire { Answer, Item, Reply }

// `capacity` is how many items fit in a frame.
pub data Limits { capacity: Size, max_tries: Size, battery: Battery }

pub type Dialogue {
  pub readonly backlog: Backlog = Backlog.new(),
  pub readonly spent_mj: Int = 0,
  pub readonly number: u32,  // of the latest frame
  // How many commands that frame holds, until it's answered or given up on.
  awaited: Size? = none,
}

pub fn Dialogue.new(number: u32) -> Dialogue { Dialogue { number } }

pub fn Dialogue.add(edit self, command: Command, edit reports: List<Report>) {
  reports.push(:queued(command.id))
  if @backlog.add(command) is some(older) {
    reports.push(:finished(older.id, :replaced(command.id)))
  }
}

// Takes any open frame as lost, and returns the items of the next. On the way it gives up on the
// commands that can't be sent.
pub fn Dialogue.next_frame(edit self, limits: Limits, edit reports: List<Report>) -> List<Item>? {
  // Every frame is paid for, since a silence doesn't show that the instrument slept through it.
  claim if result is some(items) {
    @spent_mj == old @spent_mj + limits.battery.cost_mj(items.size)
      and @spent_mj <= limits.battery.allowance_mj
  }

  claim if result is none { @spent_mj == old @spent_mj and @backlog.entries.is_empty() }

  @awaited = none
  while not @backlog.entries.is_empty() {
    match @plan(limits) {
      :give_up(reason) => reports.push(@backlog.give_up(0, reason))
      :send(size) => {
        @number +%= 1
        @spent_mj += limits.battery.cost_mj(size)
        @awaited = size
        return @backlog.send(size)
      }
    }
  }

  none
}

type Plan = send(Size) | give_up(Reason)

fn Dialogue.plan(self, limits: Limits) -> Plan {
  first = @backlog.entries[0]
  if first.is_in_doubt() or first.tries >= limits.max_tries { return :give_up(:no_reply) }
  if @backlog.is_blocked(first.command.task) { return :give_up(:setting_failed) }

  left_mj = limits.battery.allowance_mj - @spent_mj
  for size in reverse 1..=@backlog.batch_size(limits.capacity) {
    if limits.battery.cost_mj(size) <= left_mj { return :send(size) }
  }

  :give_up(:battery)
}

// Returns false, and changes nothing, unless the reply answers the open frame.
pub fn Dialogue.hear(edit self, reply: Reply, edit reports: List<Report>) -> Bool {
  claim @spent_mj == old @spent_mj
  claim if reply.number != old @number { not result }
  claim if not result { identical(self, old self) and reports == old reports }

  size = @awaited else return false
  if reply.number != @number or not answers_batch(reply.answers, size) { return false }

  @awaited = none
  for answer in reply.answers { reports.push(settle_first(edit @backlog, answer)) }

  // The instrument stopped at a refusal, and didn't get to these.
  for at in 0..size - reply.answers.size { @backlog.close_try(at) }
  true
}

// Whether there's an answer for each of `size` commands, or for each up to a refusal.
fn answers_batch(answers: [Answer], size: Size) -> Bool {
  last = answers.last() else return false
  answers[..answers.size - 1].all(answer => answer is :done(_)) and match last {
    :done(_) => answers.size == size
    :refused(_) => answers.size <= size
    :not_run | :forgotten => false
  }
}

fn settle_first(edit backlog: Backlog, answer: Answer) -> Report {
  first = backlog.entries[0]
  outcome: Outcome = match answer {
    :done(value) => :done(if first.command.task is :run(_) { value } else { none })
    :refused(error) => :refused(Refusal { error, may_have_run: first.open_tries > 1 })
    :not_run | :forgotten => panic("that answer doesn't settle a command")
  }

  backlog.finish(0, outcome)
}
