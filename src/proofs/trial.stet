// A dialogue with a model of an instrument that follows PROTOCOL.md. The worker never runs this.
// Its claims are about the harm at the instrument, after any number of these steps in any order.
part of dialogue

type Memory = nothing | action(number: u32, Answer) | forgotten

// What becomes of a request that arrives. The instrument carries out one item for each of
// `results`, and refuses the next, if there is one, with `error`.
pub data Reception { results: List<i32>, error: i32 }

pub type Trial {
  dialogue: Dialogue,
  memory: Memory = :nothing,
  answers: List<Answer>? = none,   // to the latest frame, if it arrived
  done: Size = 0,                  // How many items of the latest batch were carried out.
  fired: Set<Text> = Set(),        // The unsafe actions that have been carried out.
  ran_as_safe: Set<Text> = Set(),  // The other actions that have been.
  has_fired_twice: Bool = false,

  // This may be any setting, so what's proved of its values holds for them all.
  setting: u8,
  held: i32?,                      // The value that the instrument has.
  wanted: i32?,                    // The value that was given last.
  settled: ProofOnly<i32?>,        // The last that has left the backlog without being replaced.
  given: Map<Text, i32?> = Map(),  // The value that was wanted when each id was given.
  has_found_wrong_value: Bool = false,
  is_rejected: Bool = false,  // Whether the latest line for the setting was rejected.
  given_while_rejected: Set<Text> = Set(),
  has_ignored_rejection: Bool = false,
  // Whether the last command for the setting has ended by being withdrawn.
  is_withdrawn: ProofOnly<Bool> = proof_only(false),
  withdrawn: Set<Text> = Set(),  // The commands that were cancelled or swept while they waited.
  has_packed_withdrawn: Bool = false,
  packed: Set<Text> = Set(),  // The commands that have been in a frame.
  has_packed_unchanged: Bool = false,
  has_left_wrong_value: Bool = false,
  // Whether the setting has been asked for outright or rejected since it was last done.
  is_distrusted: ProofOnly<Bool> = proof_only(false),
  // A query can mistake an old action for a new one if their frames have the same number.
  has_reused_number: Bool = false,
}
  // No unsafe action is carried out twice, even if it was safe the first time.
  claim not @has_fired_twice
  // Each run of an action that depends on the setting finds the last value given before that
  // action.
  claim @has_reused_number or not @has_found_wrong_value
  // No such action runs if the latest line before it for the setting was rejected.
  claim not @has_ignored_rejection
  // No command is packed once it has been cancelled, found to be out of time, or ruled out by a
  // change to the site file.
  claim not @has_packed_withdrawn
  // A setting that's reported as unchanged was never in a frame, and the instrument has its value.
  claim not @has_packed_unchanged
  claim @has_reused_number or not @has_left_wrong_value
  // While it's distrusted the instrument may be a new one, so no value can make it unchanged.
  claim if @is_distrusted { not @dialogue.backlog.known_values.has(@setting) }
  // Once the backlog is empty, the setting has the value that was given last, unless it has failed
  // or been withdrawn.
  claim if @dialogue.is_finished() and not @dialogue.backlog.failed_settings.has(@setting) {
    @has_reused_number or @is_withdrawn or @held == @wanted
  }
  // The rest say why. Ids are distinct, and an action that has fired is in doubt until it leaves.
  claim every id in @fired { @given.has(id) }
  claim every at, entry in @dialogue.backlog.waiting() {
    @given.has(entry.command.id) and every earlier in 0..at {
      @dialogue.backlog.waiting()[earlier].command.id != entry.command.id
    }
  }
  claim every at, entry in @dialogue.backlog.waiting() {
    if @fired.has(entry.command.id) { entry.is_in_doubt() and at < @done }
  }
  // The instrument never says that such an action didn't run.
  claim every at, entry in @dialogue.backlog.waiting() {
    if entry.is_in_doubt() and at < @done {
      (@memory is :forgotten
          or (@memory is :action(number, :done(_)) and number == @dialogue.batch_number))
        and not (@dialogue.awaited is some(:query(_)) and @answers is some([:not_run]))
    }
  }
  claim if @dialogue.awaited is some(:batch(size)) {
    @done <= size
      and if @answers is some(answers) {
        answers.size == min(@done + 1, size)
          and (answers.last() is some(:refused(_))) == (@done < size)
      }
  }
  // An action that has run as safe is still safe, and has an open try that no reply will close.
  claim every id in @ran_as_safe { @given.has(id) }
  claim every at, entry in @dialogue.backlog.waiting() {
    if @ran_as_safe.has(entry.command.id) {
      not entry.command.task.is_unsafe_to_repeat()
        and entry.open_tries
          > if @dialogue.awaited is some(:batch(size)) and @done <= at < size { 1 } else { 0 }
    }
  }
  // The backlog knows which commands were withdrawn or packed, and which actions came after a
  // rejected line.
  claim every id in @withdrawn { @given.has(id) }
  claim every entry in @dialogue.backlog.waiting() {
    if @withdrawn.has(entry.command.id) { entry.withdrawal is not none }
  }
  claim every id in @packed { @given.has(id) }
  claim every entry in @dialogue.backlog.waiting() {
    if @packed.has(entry.command.id) { entry.was_packed }
  }
  claim (@is_rejected or @is_withdrawn) == @dialogue.backlog.missing_settings.has(@setting)
  claim every id in @given_while_rejected { @given.has(id) }
  claim every entry in @dialogue.backlog.waiting() {
    if entry.command.task.depends_on(@setting) and @given_while_rejected.has(entry.command.id) {
      entry.follows_missing_setting
    }
  }
  // Carrying out the backlog in order would give each action its value, unless it's held back.
  claim @is_withdrawn
    or @wanted == value_after(
      @dialogue.backlog.waiting(),
      @dialogue.backlog.waiting().size,
      @setting,
      @settled,
    )
  claim every at, entry in @dialogue.backlog.waiting() {
    if entry.command.task.depends_on(@setting) and not entry.follows_missing_setting {
      @given.get(entry.command.id) is some(value)
        and value == value_after(@dialogue.backlog.waiting(), at, @setting, @settled)
    }
  }
  // The instrument has the value from the latest batch, if that set one. Otherwise it has the
  // settled value, unless the setting has failed or an earlier batch may have changed it.
  claim every at in 0..@done {
    at < @dialogue.backlog.waiting().size and @dialogue.backlog.waiting()[at].open_tries > 0
  }
  claim @has_reused_number
    or if is_set_by(@dialogue.backlog.waiting(), @done, @setting) {
      @held == value_after(@dialogue.backlog.waiting(), @done, @setting, @settled)
    } else {
      @held == @settled or @dialogue.may_have_changed(@setting)
    }
  // A known value is the settled one, unless the setting has failed since. Even then the instrument
  // has it, unless a command that's still waiting may have changed it.
  claim if @dialogue.backlog.known_values.get(@setting) is some(value) {
    @dialogue.backlog.failed_settings.has(@setting) or @settled == value
  }
  claim if @dialogue.backlog.known_values.get(@setting) is some(value) {
    @has_reused_number
      or @held == value
      or is_set_by(@dialogue.backlog.waiting(), @done, @setting)
      or @dialogue.has_older_try(@setting)
  }
  // It only tells a query that an action was reached if it was.
  claim every at, entry in @dialogue.backlog.waiting() {
    if entry.is_in_doubt() and not @has_reused_number {
      if @memory is :action(number, _) and number == @dialogue.batch_number {
        at <= @done <= at + 1
      }
    }
  }
  claim if @dialogue.awaited is some(:query(at)) and @answers is some([:done(_) | :refused(_)]) {
    @has_reused_number or at <= @done <= at + 1
  }

// Two backlogs that agree on a value go on agreeing for as long as they set the same values.
proof fn keep_agreeing(
  a: [Entry],
  a_start: Int,
  a_initial: i32?,
  b: [Entry],
  b_start: Int,
  b_initial: i32?,
  count: Int,
  setting: u8,
) {
  require 0 <= a_start <= a.size - count and 0 <= b_start <= b.size - count
  require value_after(a, a_start, setting, a_initial) == value_after(b, b_start, setting, b_initial)
  require every at in b_start..b_start + count {
    (first, second) = (a[at - b_start + a_start].command.task, b[at].command.task)
    first == second or (first is :run(_) and second is :run(_))
  }

  claim every at in b_start..=b_start + count {
    value_after(b, at, setting, b_initial)
      == value_after(a, at - b_start + a_start, setting, a_initial)
  }

  if count > 0 {
    keep_agreeing(a, a_start, a_initial, b, b_start, b_initial, count - 1, setting)
  }
}

// Once a command has set a value, the one that the setting began with no longer matters.
proof fn overwritten(entries: [Entry], count: Int, setting: u8, one: i32?, other: i32?) {
  require count <= entries.size and is_set_by(entries, count, setting)
  claim value_after(entries, count, setting, one) == value_after(entries, count, setting, other)
}

// Dropping a command changes no value before it, nor any after it unless it was for this setting.
proof fn dropped(before: [Entry], gone: Int, after: [Entry], setting: u8, initial: i32?) {
  require 0 <= gone < before.size and before.without(gone).is_prefix_of(after)
  claim every at in 0..=gone {
    value_after(after, at, setting, initial) == value_after(before, at, setting, initial)
  }

  claim before[gone].command.task.sets(setting) or every at in gone..before.size {
    value_after(after, at, setting, initial) == value_after(before, at + 1, setting, initial)
  }
}

// Whether `after` holds the commands from these positions in `before`, and none has passed one that
// it must follow.
spec fn is_reordering(before: [Entry], after: [Entry], origins: [Int]) -> Bool {
  origins.size == after.size
    and (every at, origin in origins {
      0 <= origin < before.size and after[at].command.task == before[origin].command.task
    })
    and every later in 0..origins.size {
      every earlier in 0..later {
        origins[earlier] < origins[later]
          or (origins[earlier] > origins[later]
            and not must_follow(after[earlier].command.task, after[later].command.task))
      }
    }
}

// Whether the command is still there that gave the setting its value after the first `count`.
spec fn keeps_source(before: [Entry], count: Int, origins: [Int], setting: u8) -> Bool {
  latest_set(before, count, setting) < 0 or origins.has(latest_set(before, count, setting))
}

// Two places have the same value if the same commands for the setting are before them.
proof fn keeps_value(
  before: [Entry],
  origin: Int,
  after: [Entry],
  at: Int,
  origins: [Int],
  setting: u8,
  initial: i32?,
) {
  require is_reordering(before, after, origins)
    and 0 <= origin <= before.size
    and 0 <= at <= after.size
  require every place, entry in after {
    if entry.command.task.sets(setting) { (place < at) == (origins[place] < origin) }
  }

  require keeps_source(before, origin, origins, setting)
  claim value_after(after, at, setting, initial) == value_after(before, origin, setting, initial)
}

// A reordering changes no value that an action finds, or that's left at the end, unless it leaves
// out the command that set that value.
proof fn reordered(before: [Entry], after: [Entry], origins: [Int], setting: u8, initial: i32?) {
  require is_reordering(before, after, origins)
  claim every at, origin in origins {
    if after[at].command.task.depends_on(setting)
        and keeps_source(before, origin, origins, setting) {
      value_after(after, at, setting, initial) == value_after(before, origin, setting, initial)
    }
  } by {
    keeps_value(before, origin, after, at, origins, setting, initial)
  }

  claim if keeps_source(before, before.size, origins, setting) {
    value_after(after, after.size, setting, initial)
      == value_after(before, before.size, setting, initial)
  } by {
    keeps_value(before, before.size, after, after.size, origins, setting, initial)
  }
}

// Withdrawing one command only changes the values that were to come from it.
proof fn lost(earlier: Backlog, gone: Int, backlog: Backlog, setting: u8, initial: i32?) {
  require backlog.has_lost(earlier, gone)

  spec before = earlier.waiting()
  spec after = backlog.waiting()
  claim every at, entry in after {
    if entry.command.task.depends_on(setting) and not entry.follows_missing_setting {
      value_after(after, at, setting, initial)
        == value_after(before, if at < gone { at } else { at + 1 }, setting, initial)
    }
  }

  claim latest_set(before, before.size, setting) == gone
    or value_after(after, after.size, setting, initial)
      == value_after(before, before.size, setting, initial)

  origins = range_list(0, before.size).without(gone)

  prove every origin in 0..before.size { origin == gone or origins.has(origin) }
  reordered(before, after, origins, setting, initial)
}

spec fn Dialogue.may_have_changed(self, setting: u8) -> Bool {
  @backlog.failed_settings.has(setting) or @has_older_try(setting)
}

// Whether the setting has an open try in some batch before the one that's awaited.
spec fn Dialogue.has_older_try(self, setting: u8) -> Bool {
  size = if @awaited is some(:batch(awaited)) { awaited } else { 0 }
  any at, entry in @backlog.waiting() {
    entry.command.task.sets(setting) and entry.open_tries > if at < size { 1 } else { 0 }
  }
}

pub fn Trial.new(number: u32, setting: u8, value: i32?) -> Trial {
  Trial {
    dialogue: Dialogue.new(number),
    setting,
    held: value,
    wanted: value,
    settled: proof_only(value),
  }
}

// Like the scheduler, this takes each id only once.
pub fn Trial.give(edit self, command: Command) {
  if @given.has(command.id) { return }
  @given[command.id] = @wanted
  if @is_rejected { @given_while_rejected.add(command.id) }
  if command.task is :set(code, value) and code == @setting {
    (@wanted, @is_rejected, @is_withdrawn) = (value, false, proof_only(false))
    @is_distrusted = proof_only(@is_distrusted or not command.if_changed)
  }

  var reports = List<Report>()
  spec before = @dialogue.backlog.waiting()
  spec added = @dialogue.backlog.entry_for(command)
  @dialogue.add(command, edit reports)
  spec after = @dialogue.backlog.waiting()

  // Either the command was only appended, or it took the place of the setting at `gone`.
  proof if after.size > before.size {
    keep_agreeing(before, 0, @settled, after, 0, @settled, before.size, @setting)
  } else if command.task is :set(code, _)
      and range_list(0, before.size).first_where(
        at => is_replaceable(before, at, code)
          and after == before.without(at) + [added.replacing(before[at])]
      ) is some(gone) {
    dropped(before, gone, after, @setting, @settled)
  }
}

pub fn Trial.reject(edit self, setting: u8) {
  if setting == @setting { (@is_rejected, @is_distrusted) = (true, proof_only(true)) }
  @dialogue.note_missing(setting)
}

pub fn Trial.hurry_last(edit self) {
  spec before = @dialogue.backlog.waiting()
  @dialogue.hurry_last()
  spec after = @dialogue.backlog.waiting()
  proof if after != before {
    spec origins = hurried_order(before)
    prove is_reordering(before, after, origins)
    prove every origin in 0..before.size { origins.has(origin) }
    reordered(before, after, origins, @setting, @settled)
    keep_agreeing(before, 0, @settled, after, 0, @settled, @done, @setting)
  }
}

pub fn Trial.cancel(edit self, id: Str) {
  var reports = List<Report>()
  spec earlier = @dialogue.backlog
  spec before = earlier.waiting()
  if not @dialogue.cancel(id, edit reports) { return }
  @withdrawn.add(id)

  spec after = @dialogue.backlog.waiting()
  spec gone = before.find_where(entry => entry.command.id == id) else 0
  spec has_ended = before[gone].open_tries == 0
  prove @dialogue.backlog.has_withdrawn(earlier, gone, :cancelled, reports.get(1))
  @is_withdrawn =
    proof_only(@is_withdrawn or (has_ended and latest_set(before, before.size, @setting) == gone))
  proof if not has_ended {
    keep_agreeing(before, 0, @settled, after, 0, @settled, before.size, @setting)
  } else {
    lost(earlier, gone, @dialogue.backlog, @setting, @settled)
    keep_agreeing(before, 0, @settled, after, 0, @settled, @done, @setting)
  }
}

pub fn Trial.sweep(edit self, cause: Cause) {
  var reports = List<Report>()
  spec before = @dialogue.backlog.waiting()
  for entry in @dialogue.backlog.entries {
    is_hit = match cause {
      :time(now_ms) => entry.command.expires_at is some(due) and due <= now_ms
      :site_change(ids) => ids.has(entry.command.id)
    }

    if is_hit { @withdrawn.add(entry.command.id) }
  }

  prove every entry in before {
    if @withdrawn.has(entry.command.id) { entry.withdrawal is not none or entry.is_swept_by(cause) }
  }

  _ = @dialogue.sweep(cause, edit reports)

  spec after = @dialogue.backlog.waiting()
  spec origins = positions(ending_marks(before, cause), 0, false)
  @is_withdrawn =
    proof_only(@is_withdrawn or not keeps_source(before, before.size, origins, @setting))
  proof reordered(before, after, origins, @setting, @settled)
  proof keep_agreeing(before, 0, @settled, after, 0, @settled, @done, @setting)
}

// A restart may go on from any frame number.
pub fn Trial.renumber(edit self, number: u32) {
  @dialogue.renumber(number)
  @answers = none
}

// A restart may find any waiting action marked as unsafe.
pub fn Trial.mark_unsafe(edit self, at: Size) {
  entry = @dialogue.backlog.entries.get(at) else return
  if not (entry.command.task is :run(action) and action.safe_to_repeat) { return }
  var reports = List<Report>()
  spec before = @dialogue.backlog.waiting()
  @dialogue.mark_unsafe_at(at, edit reports)
  spec after = @dialogue.backlog.waiting()
  if reports.is_empty() {
    proof keep_agreeing(before, 0, @settled, after, 0, @settled, before.size, @setting)
    return
  }

  proof dropped(before, at, after, @setting, @settled)
  if at < @done { @done -= 1 }
}

pub fn Trial.reset_instrument(edit self) { @memory = :forgotten }

// Carries on with a dialogue that has just reported this id as unchanged.
fn Trial.note_unchanged(edit self, take dialogue: Dialogue, limits: Limits, id: Str) {
  proved require dialogue.has_ended_one(@dialogue, limits, :outcome(id, :unchanged))

  spec before = @dialogue.backlog.waiting()
  spec after = dialogue.backlog.waiting()
  spec initial: i32? = @settled
  gone = @dialogue.backlog.find(id) else panic("it was waiting")
  prove dialogue.has_left_out(@dialogue, gone, :outcome(id, :unchanged))
  prove every at in gone..before.size { before[at].open_tries == 0 }
  prove every at in 0..after.size {
    after[at] == before[if at < gone { at } else { at + 1 }]
  }

  prove every at in 0..gone { after[at] == before[at] }
  if @packed.has(id) { @has_packed_unchanged = true }
  if @dialogue.backlog.entries[gone].command.task is :set(code, value) and code == @setting {
    if @held != value { @has_left_wrong_value = true }
    @settled = proof_only(value)
    prove every at in 0..=gone {
      value_after(after, at, @setting, @settled) == value
        and value_after(before, at, @setting, initial) == initial
    }

    proof keep_agreeing(
      before,
      gone + 1,
      initial,
      after,
      gone,
      @settled,
      after.size - gone,
      @setting,
    )
  } else {
    proof dropped(before, gone, after, @setting, initial)
  }

  (@dialogue, @answers, @done) = (dialogue, none, 0)
}

// Carries on with a dialogue that has just ended one of its commands in some other way.
fn Trial.note_ending(edit self, take dialogue: Dialogue, limits: Limits, report: Report) {
  proved require dialogue.has_ended_one(@dialogue, limits, report)
  proved require report is not :outcome(_, :unchanged)

  spec earlier = @dialogue.backlog
  spec before = earlier.waiting()
  spec after = dialogue.backlog.waiting()
  spec initial: i32? = @settled
  spec is_given_up = dialogue.has_given_up(@dialogue, limits, report)
  spec gone =
    range_list(0, before.size).first_where(at => dialogue.backlog.has_lost(earlier, at)) else 0
  doubt = @dialogue.backlog.find_doubt()
  prove if doubt is some(at) { before[at].is_in_doubt() and is_given_up }

  // What became of the latest batch only matters while a query may ask about it.
  @done = if doubt is not none { max(@done - 1, 0) } else { 0 }
  @dialogue = dialogue
  @answers = none
  @settled =
    proof_only(if is_given_up { value_after(before, 1, @setting, initial) } else { initial })
  @is_withdrawn = proof_only(
    @is_withdrawn or (not is_given_up and latest_set(before, before.size, @setting) == gone)
  )
  proof if is_given_up {
    keep_agreeing(before, 1, initial, after, 0, @settled, after.size, @setting)
    prove every at in 1..before.size { before[at] == after[at - 1] }
    prove every at in 0..after.size { after[at] == before[at + 1] }
    prove if is_set_by(after, @done, @setting) { is_set_by(before, @done + 1, @setting) }
  } else {
    lost(earlier, gone, @dialogue.backlog, @setting, initial)
    prove every at, entry in before {
      if at != gone {
        kept = after[if at < gone { at } else { at - 1 }]
        kept.command == entry.command and kept.open_tries == entry.open_tries
      }
    }
  }
}

// Carries on with a dialogue that has just packed a frame, which is lost if `reception` is none.
// Frames arrive in order, so the instrument can act at once.
fn Trial.note_frame(
  edit self,
  take dialogue: Dialogue,
  limits: Limits,
  items: [Item],
  reception: Reception?,
) {
  proved require dialogue.has_packed(@dialogue, limits, items)

  spec before = @dialogue.backlog.waiting()
  @dialogue = dialogue
  @answers = none
  proof keep_agreeing(
    before,
    0,
    @settled,
    @dialogue.backlog.waiting(),
    0,
    @settled,
    before.size,
    @setting,
  )
  if items[..] is [:query(number)] {
    if reception is not none { @answers = [@memory.recall(number)] }
    return
  }

  prove every at, entry in @dialogue.backlog.waiting() {
    if entry.is_in_doubt() { at == items.size - 1 and items[at] is :run_once(_, _) }
  }

  @done = 0
  for at in 0..items.size {
    invariant not @has_packed_withdrawn

    invariant every id in @packed { @given.has(id) }
    invariant every entry in @dialogue.backlog.waiting() {
      if @packed.has(entry.command.id) { entry.was_packed }
    }

    id = @dialogue.backlog.entries[at].command.id
    @packed.add(id)
    if @withdrawn.has(id) { @has_packed_withdrawn = true }
  }

  if @memory is :action(number, _) and number == @dialogue.number { @has_reused_number = true }
  prove @has_reused_number or @held == @settled or @dialogue.may_have_changed(@setting)
  Reception { results, error } = reception else return
  @done = min(results.size, items.size)
  var answers = results[..@done].map(value => Answer.done(value))
  if @done < items.size { answers.push(:refused(error)) }

  for at, answer in answers {
    invariant not @has_fired_twice
    invariant if at < answers.size or items[answers.size - 1] is not :run_once(_, _) {
      identical(@fired, old @fired) and @memory == old @memory
    } else {
      @memory == :action(@dialogue.number, answers[at - 1]) and every id: Text {
        @fired.has(id)
          == ((old @fired).has(id)
            or (at <= @done and id == @dialogue.backlog.waiting()[at - 1].command.id))
      }
    }

    if items[at] is :run_once(_, _) {
      @memory = :action(@dialogue.number, answer)
      id = @dialogue.backlog.entries[at].command.id
      if answer is :done(_) and (not @fired.add(id) or @ran_as_safe.has(id)) {
        @has_fired_twice = true
      }
    }
  }

  spec found = @held
  for at in 0..@done {
    invariant @has_reused_number or not @has_found_wrong_value
    invariant not @has_ignored_rejection

    invariant @held
      == if is_set_by(@dialogue.backlog.waiting(), at, @setting) {
        value_after(@dialogue.backlog.waiting(), at, @setting, @settled)
      } else {
        found
      }

    if items[at] is :set(code, value) and code == @setting { @held = value }
    Command { id, task, .. } = @dialogue.backlog.entries[at].command
    if items[at] is :run(_, _) { @ran_as_safe.add(id) }
    if task.depends_on(@setting) and @held != @given[id] { @has_found_wrong_value = true }
    if task.depends_on(@setting) and @given_while_rejected.has(id) { @has_ignored_rejection = true }
  }

  @answers = answers
}

// Takes any open frame as lost, and sends the next by the same call as the worker. The limits may
// change, as at a restart.
pub fn Trial.send(edit self, limits: Limits, reception: Reception?) {
  var dialogue = @dialogue, reports = List<Report>()
  frame = dialogue.next_frame(limits, edit reports)
  for at, report in reports {
    invariant identical(@dialogue, (old @dialogue).after_steps(at, limits))

    next = @dialogue.after_step(limits) else panic("a command ended")
    if report is :outcome(id, :unchanged) {
      @note_unchanged(next, limits, id)
    } else {
      @note_ending(next, limits, report)
    }
  }

  if frame is some(items) { return @note_frame(dialogue, limits, items, reception) }
  @dialogue = dialogue
}

fn Memory.recall(self, wanted: u32) -> Answer {
  match self {
    :action(number, answer) if number == wanted => answer
    :action(_, _) | :nothing => :not_run
    :forgotten => :forgotten
  }
}

// The worker may hear the reply to its latest frame at any time and any number of times, or
// anything at all that has another frame's number.
pub fn Trial.hear(edit self, reply: Reply) {
  if reply.number == @dialogue.number and @answers != reply.answers { return }
  var reports = List<Report>()
  spec before = @dialogue.backlog.waiting()
  spec initial: i32? = @settled
  spec frame = @dialogue.awaited
  spec done = @done
  spec known = @dialogue.backlog.known_values.get(@setting)
  if not @dialogue.hear(reply, edit reports) { return }

  @done = 0
  spec after = @dialogue.backlog.waiting()
  if reply.answers[..] is [:forgotten] {
    proof if frame is some(:query(at)) { dropped(before, at, after, @setting, initial) }
    return
  }

  spec taken = reports.size - if reply.answers.last() is some(:refused(_)) { 1 } else { 0 }
  @is_distrusted = proof_only(@is_distrusted and not is_set_by(before, taken, @setting))
  @settled = proof_only(value_after(before, reports.size, @setting, initial))
  prove if not @dialogue.backlog.failed_settings.has(@setting) {
    @dialogue.backlog.known_values.get(@setting)
      == value_after(before, reports.size, @setting, known)
  }

  proof if is_set_by(before, reports.size, @setting) {
    overwritten(before, reports.size, @setting, initial, known)
  }

  proof if is_set_by(before, done, @setting) { overwritten(before, done, @setting, initial, known) }
  prove if frame is some(:batch(size)) {
    every at in reports.size..before.size {
      after[at - reports.size].has_tried(before[at], if at < size { -1 } else { 0 })
    }
  }

  proof keep_agreeing(before, reports.size, initial, after, 0, @settled, after.size, @setting)
}
