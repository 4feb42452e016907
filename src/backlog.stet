// One instrument's commands that have no outcome yet, in the order that they'll be carried out.
import bytes { Bytes }
import ./commands { Action, Command, Task }
import ./reports { Outcome, Reason, Report }
import ./wire { Item }

pub data Entry {
  command: Command,
  tries: Size = 0,  // How many frames it has been in, apart from those that stopped short of it.
  open_tries: Size = 0,  // How many of those may have made the instrument carry it out.
  // Whether it's an action, and the latest line before it for a setting that it depends on was
  // rejected, or has ended by being withdrawn.
  follows_rejection: Bool = false,
  withdrawal: Reason? = none,  // Why it was first withdrawn, if that was while it was under way.
}

// Whether sending this again could do harm.
pub fn Entry.is_in_doubt(self) -> Bool {
  claim result == (@command.task is :run(action) and not action.safe_to_repeat and @open_tries > 0)

  @command.task.is_unsafe_to_repeat() and @open_tries > 0
}

pub fn Entry.is_under_way(self) -> Bool { @open_tries > 0 }

// Returns when it has to be withdrawn, unless it already has been.
pub fn Entry.expiry(self) -> Int? {
  if @withdrawal is none { @command.expires_at } else { none }
}

pub fn Entry.is_overdue(self, now_ms: Int) -> Bool { @expiry() is some(due) and due <= now_ms }

// Whether two entries differ in nothing but their tries.
pub spec fn Entry.is_for_same(self, other: Entry) -> Bool {
  @command == other.command
    and @follows_rejection == other.follows_rejection
    and @withdrawal == other.withdrawal
}

pub spec fn Entry.as_unsafe(self) -> Entry {
  :run(action) = @command.task else return self
  task: Task = :run(Action { ..action, safe_to_repeat: false })
  Entry { ..self, command: Command { ..@command, task } }
}

pub spec fn Entry.as_urgent(self) -> Entry {
  Entry { ..self, command: Command { ..@command, is_urgent: true } }
}

// The entry that this one becomes if it replaces that one.
pub spec fn Entry.replacing(self, older: Entry) -> Entry {
  if older.command.is_urgent { @as_urgent() } else { self }
}

pub type Backlog {
  pub readonly entries: Deque<Entry> = Deque(),
  // The settings whose latest command failed, so that the instrument may have the wrong value.
  pub readonly failed_settings: Set<u8> = Set(),
  // The settings whose latest line was rejected, or has ended by being withdrawn. These only affect
  // the actions that come next.
  pub readonly rejected_settings: Set<u8> = Set(),
  // No command expires before this, though the one that would have then may be gone.
  pub readonly next_expiry: Int? = none,
}
  // An action that isn't safe to repeat never has two tries that might both have worked.
  claim every entry in @entries {
    if entry.command.task is :run(action) and not action.safe_to_repeat { entry.open_tries <= 1 }
  }
  // The commands that may have been carried out are the first ones, and can be repeated together.
  // allow(slow-guard): The inner loop only runs for those, and they all fitted in one frame.
  claim every later in 0..@entries.size {
    if @entries[later].open_tries > 0 {
      every earlier in 0..later {
        @entries[earlier].open_tries >= @entries[later].open_tries
          and can_share(@entries[earlier].command.task, @entries[later].command.task)
      }
    }
  }
  claim every entry in @entries {
    if entry.expiry() is some(due) { @next_expiry is some(soonest) and soonest <= due }
  }

// The entries as a list, which a claim can slice and join.
pub spec fn Backlog.waiting(self) -> List<Entry> {
  claim result.size == @entries.size and every at in 0..result.size { result[at] == @entries[at] }

  @entries.items()
}

// Only settings come before an unsafe action in a frame, and nothing comes after it. No setting
// comes after an action that depends on it.
pub spec fn can_share(earlier: Task, later: Task) -> Bool {
  not earlier.is_unsafe_to_repeat()
    and not (earlier is :run(_) and later.is_unsafe_to_repeat())
    and not (later is :set(setting, _) and earlier.depends_on(setting))
}

// Whether the first `size` commands could go in a frame now.
pub spec fn is_batch(entries: [Entry], size: Int) -> Bool {
  0 <= size <= entries.size and every later in 0..size {
    not entries[later].is_in_doubt() and every earlier in 0..later {
      can_share(entries[earlier].command.task, entries[later].command.task)
    }
  }
}

// Whether each of the first `size` commands has an open try that none of the rest has.
pub spec fn is_on_its_way(entries: Deque<Entry>, size: Int) -> Bool {
  0 <= size <= entries.size and every at in 0..size {
    entries[at].open_tries > if size < entries.size { entries[size].open_tries } else { 0 }
  }
}

// Whether one of the first `count` commands is for this setting.
pub spec fn is_set_by(entries: [Entry], count: Int, setting: u8) -> Bool {
  any at in 0..min(count, entries.size) { entries[at].command.task.sets(setting) }
}

// Whether this item asks for exactly this task.
pub spec fn asks_for(item: Item, task: Task) -> Bool {
  match task {
    :set(setting, value) => item == :set(setting, value)
    :run(action) if action.safe_to_repeat => item == :run(action.code, action.argument)
    :run(action) => item == :run_once(action.code, action.argument)
  }
}

// Whether none of the first `size` commands depends on a setting that has failed or was rejected.
pub spec fn Backlog.is_clear(self, size: Int) -> Bool {
  every at in 0..min(size, @waiting().size) {
    not @waiting()[at].follows_rejection and every setting: u8 {
      not (@waiting()[at].command.task.depends_on(setting) and @failed_settings.has(setting))
    }
  }
}

pub Backlog is Bytes

pub fn Backlog.new() -> Backlog { Backlog {} }

// Whether a command for this setting, added at the end, may take the place of the one at `at`.
pub spec fn is_replaceable(entries: [Entry], at: Int, setting: u8) -> Bool {
  0 <= at < entries.size
    and entries[at].command.task is :set(code, _)
    and code == setting
    and entries[at].open_tries == 0
    and every later in at + 1..entries.size {
      not (entries[later].command.task is :run(action) and action.depends_on.has(setting))
    }
}

// The entry that a command gets if it's added now.
pub spec fn Backlog.entry_for(self, command: Command) -> Entry {
  follows_rejection = any setting in @rejected_settings { command.task.depends_on(setting) }
  Entry { command, follows_rejection }
}

// Adds a command at the end, and returns the older setting that it replaces, if any.
pub fn Backlog.add(edit self, command: Command) -> Command? {
  // Nothing else is dropped, changed or reordered.
  spec added = (old self).entry_for(command)
  claim if result is none { @waiting() == old @waiting() + [added] }
  claim if result is some(replaced) {
    command.task is :set(setting, _) and any at in 0..(old @waiting()).size {
      is_replaceable(old @waiting(), at, setting)
        and replaced == (old @waiting())[at].command
        and @waiting() == (old @waiting()).without(at) + [added.replacing((old @waiting())[at])]
    }
  }

  // A command that may have been carried out keeps its position, by which its frame knows it.
  claim every at, entry in old @waiting() {
    if entry.open_tries > 0 { @waiting()[at] == entry }
  }

  // A setting that's repeated at once always replaces the unsent one.
  claim if command.task is :set(setting, _) {
    if is_replaceable(old @waiting(), (old @waiting()).size - 1, setting) { result is not none }
  }

  var replaced: Command? = none
  if command.task is :set(setting, _) and find_replaceable(@entries, setting) is some(at) {
    replaced = @entries.remove(at).command
  }

  // From here on, this command's outcome decides whether its setting has failed.
  if command.task is :set(setting, _) { @rejected_settings.swap_remove(setting) }
  follows_rejection = @rejected_settings.any(setting => command.task.depends_on(setting))
  if command.expires_at is some(due) { @next_expiry = min(due, @next_expiry else due) }
  is_urgent = command.is_urgent or replaced?.is_urgent == true
  @entries.push_back(Entry { command: Command { ..command, is_urgent }, follows_rejection })
  replaced
}

// Whether a command has to stay behind one that came before it.
pub spec fn must_follow(later: Task, earlier: Task) -> Bool {
  match earlier {
    :set(setting, _) => later.sets(setting) or later.depends_on(setting)
    :run(_) => later is :set(setting, _) and earlier.depends_on(setting)
  }
}

// Returns the position of the last of the first `count` commands that's for this setting, or -1.
pub spec fn latest_set(entries: [Entry], count: Int, setting: u8) -> Int {
  claim result == -1
    or (0 <= result < min(count, entries.size) and entries[result].command.task.sets(setting))
  claim every at in result + 1..min(count, entries.size) {
    not entries[at].command.task.sets(setting)
  }

  if count <= 0 { return -1 }
  if count <= entries.size and entries[count - 1].command.task.sets(setting) { return count - 1 }
  latest_set(entries, count - 1, setting)
}

// Returns the positions from `start` on that have this mark, in order.
pub spec fn positions(marks: [Bool], start: Int, mark: Bool) -> [Int] {
  decreases marks.size - start
  claim result.size <= max(marks.size - start, 0)
  claim every at in result { 0 <= start <= at < marks.size and marks[at] == mark }
  claim every later in 0..result.size {
    every earlier in 0..later { result[earlier] < result[later] }
  }

  claim if start >= 0 {
    every at in start..marks.size { marks[at] != mark or result.has(at) }
  }

  if start < 0 or start >= marks.size { return [] }
  rest = positions(marks, start + 1, mark)
  if marks[start] == mark { [start] + rest } else { rest }
}

// Returns where the commands begin that an urgent one passes or takes along, if it's at `at`.
pub spec fn hurried_start(entries: [Entry], at: Int) -> Int {
  claim if 0 <= at <= entries.size {
    0 <= result <= at
      and (result == 0
        or entries[result - 1].command.is_urgent
        or entries[result - 1].open_tries > 0)
      and every between in result..at {
        not entries[between].command.is_urgent and entries[between].open_tries == 0
      }
  }

  if at <= 0 or at > entries.size { return 0 }
  if entries[at - 1].command.is_urgent or entries[at - 1].open_tries > 0 { return at }
  hurried_start(entries, at - 1)
}

// Whether this is the last command, or one that it must follow, directly or through others.
pub spec fn is_taken_along(entries: [Entry], at: Int) -> Bool {
  decreases entries.size - at

  0 <= at < entries.size
    and (at == entries.size - 1 or any later in at + 1..entries.size {
      must_follow(entries[later].command.task, entries[at].command.task)
        and is_taken_along(entries, later)
    })
}

pub spec fn taken_marks(entries: [Entry]) -> [Bool] {
  claim result.size == entries.size
    and every at in 0..entries.size { result[at] == is_taken_along(entries, at) }

  range_list(0, entries.size).map(at => is_taken_along(entries, at))
}

// Returns where each command was before the last one was hurried.
pub spec fn hurried_order(entries: [Entry]) -> [Int] {
  start = hurried_start(entries, entries.size - 1)
  marks = taken_marks(entries)
  range_list(0, start) + positions(marks, start, true) + positions(marks, start, false)
}

// Whether this is the earlier backlog with its last command hurried, if that's urgent.
pub spec fn Backlog.has_hurried(self, earlier: Backlog) -> Bool {
  before = earlier.waiting()
  if not identical(self, Backlog { ..earlier, entries: @entries }) { return false }
  if not (before.last() is some(last) and last.command.is_urgent and last.open_tries == 0) {
    return @waiting() == before
  }

  start = hurried_start(before, before.size - 1)
  order = hurried_order(before)
  @waiting().size == before.size and order.size == before.size and every at, origin in order {
    @waiting()[at]
      == if origin >= start and is_taken_along(before, origin) {
        before[origin].as_urgent()
      } else {
        before[origin]
      }
  }
}

// If the last command is urgent, moves it up to just behind the last other one that's urgent or
// under way. It takes along the commands that it must follow.
pub fn Backlog.hurry_last(edit self) {
  spec before = old @waiting()
  spec start = hurried_start(before, before.size - 1)
  claim @has_hurried(old self)

  last = @entries.last() else return
  if not last.command.is_urgent or last.is_under_way() { return }

  spec marks = taken_marks(before)
  var taken = Deque<Entry>(), passed = Deque<Entry>(), needs = Needs {}
  while @entries.last() is some(next)
      and (taken.is_empty() or not (next.command.is_urgent or next.is_under_way())) {
    invariant start <= @entries.size <= before.size and @entries.items() == before[..@entries.size]
    invariant @entries.size + taken.size + passed.size == before.size
    invariant taken.is_empty() == (@entries.size == before.size)
    invariant taken.size == positions(marks, @entries.size, true).size
      and every at in 0..taken.size {
        taken[at] == before[positions(marks, @entries.size, true)[at]].as_urgent()
      }

    invariant passed.size == positions(marks, @entries.size, false).size
      and every at in 0..passed.size {
        passed[at] == before[positions(marks, @entries.size, false)[at]]
      }

    invariant every earlier in 0..@entries.size {
      needs.must_follow(before[earlier].command.task) == any later in @entries.size..before.size {
        must_follow(before[later].command.task, before[earlier].command.task)
          and is_taken_along(before, later)
      }
    }

    var entry = @entries.remove(@entries.size - 1)
    prove marks[@entries.size] == (taken.is_empty() or needs.must_follow(entry.command.task))
    if taken.is_empty() or needs.must_follow(entry.command.task) {
      needs.add(entry.command.task)
      entry.command.is_urgent = true
      taken.push_front(entry)
    } else {
      passed.push_front(entry)
    }
  }

  prove @entries.size == start
  append(edit @entries, taken)
  append(edit @entries, passed)
}

fn append(edit entries: Deque<Entry>, take more: Deque<Entry>) {
  claim entries.items() == old entries.items() + old more.items()

  for entry in take more.into_list() { entries.push_back(entry) }
}

// The settings that some commands change, and those that they depend on.
type Needs { changed: Set<u8> = Set(), depended_on: Set<u8> = Set() }

fn Needs.add(edit self, task: Task) {
  claim every earlier: Task {
    @must_follow(earlier) == ((old self).must_follow(earlier) or must_follow(task, earlier))
  }

  match task {
    :set(setting, _) => @changed.add(setting)
    :run(action) => @depended_on.extend(action.depends_on)
  }
}

// Whether any of those commands must follow this earlier one.
fn Needs.must_follow(self, earlier: Task) -> Bool {
  match earlier {
    :set(setting, _) => @changed.has(setting) or @depended_on.has(setting)
    :run(action) => action.depends_on.any(setting => @changed.has(setting))
  }
}

pub fn Backlog.note_rejected(edit self, setting: u8) { @rejected_settings.add(setting) }

fn find_replaceable(entries: Deque<Entry>, setting: u8) -> Size? {
  claim if result is some(found) { is_replaceable(entries.items(), found, setting) }

  for at, entry in reverse entries {
    if entry.command.task.depends_on(setting) { return none }
    if entry.command.task.sets(setting) {
      return if entry.open_tries == 0 { at } else { none }
    }
  }

  none
}

pub fn Backlog.inherit(edit self, failed: Set<u8>, rejected: Set<u8>) {
  @failed_settings.add_all(failed)
  @rejected_settings.add_all(rejected)
}

// Returns how many of the first commands can share the next frame.
pub fn Backlog.batch_size(self, capacity: Size, max_tries: Size) -> Size {
  claim result <= capacity and result <= @waiting().size
  claim is_batch(@waiting(), result) and @is_clear(result)
  claim every at in 0..result { @waiting()[at].tries < max_tries }
  claim if capacity > 0 and @waiting().first() is some(first) {
    (result == 0) == (first.is_in_doubt() or @is_blocked(first) or first.tries >= max_tries)
  }

  for at, entry in @entries {
    if at == capacity or entry.is_in_doubt() or @is_blocked(entry) { return at }

    // An urgent command has passed it since its last try.
    if entry.tries >= max_tries { return at }
    for earlier in 0..at {
      if not may_follow(@entries[earlier].command.task, entry.command.task) { return at }
    }
  }

  @entries.size
}

// Whether two commands can go in one frame. When a reply is lost, its whole frame may be repeated
// or settled by one status query, and either has to be as good as hearing the reply.
fn may_follow(earlier: Task, later: Task) -> Bool {
  match later {
    // A query for the earlier one couldn't tell what came of this.
    _ if earlier.is_unsafe_to_repeat() => false
    // A repeat of the earlier action would find the new value.
    :set(setting, _) => not earlier.depends_on(setting)
    // A query for this one couldn't recover an earlier action's result.
    :run(action) => action.safe_to_repeat or earlier is :set(_, _)
  }
}

// Whether this is an action that would run with a setting that didn't take.
pub fn Backlog.is_blocked(self, entry: Entry) -> Bool {
  entry.follows_rejection
    or (entry.command.task is :run(action)
      and action.depends_on.any(setting => @failed_settings.has(setting)))
}

// Returns the position of the action that needs a status query. Only settings share a frame with
// such an action, so it can only be the first one.
pub fn Backlog.find_doubt(self) -> Size? {
  claim if result is some(found) { found < @waiting().size }
  claim every at, entry in @waiting() { entry.is_in_doubt() == (result == at) }

  for at, entry in @entries {
    if entry.command.task is :run(_) {
      return if entry.is_in_doubt() { at } else { none }
    }
  }

  none
}

// Whether all that has changed is that each of the first `count` commands has `extra` more tries.
spec fn has_more_tries(before: Deque<Entry>, after: Deque<Entry>, count: Int, extra: Int) -> Bool {
  after.size == before.size and every at in 0..after.size {
    if at >= count {
      after[at] == before[at]
    } else {
      after[at].is_for_same(before[at])
        and after[at].tries == before[at].tries + extra
        and after[at].open_tries == before[at].open_tries + extra
    }
  }
}

// Counts a try of the first `size` commands, and returns them as a frame's items.
pub fn Backlog.send(edit self, size: Size) -> List<Item> {
  require size <= @entries.size
  proved require is_batch(@waiting(), size)
  claim result.size == size and @waiting().size == (old @waiting()).size
  claim every at in 0..size {
    @waiting()[at].is_for_same((old @waiting())[at])
      and @waiting()[at].tries == (old @waiting())[at].tries + 1
      and @waiting()[at].open_tries == (old @waiting())[at].open_tries + 1
      and asks_for(result[at], @waiting()[at].command.task)
  }

  claim @waiting()[size..] == (old @waiting())[size..]

  var items = List<Item>()
  for at in 0..size {
    invariant has_more_tries(old @entries, @entries, at, 1)

    @entries[at].tries += 1
    @entries[at].open_tries += 1
    items.push(item_for(@entries[at].command.task))
  }

  items
}

fn item_for(task: Task) -> Item {
  match task {
    :set(setting, value) => :set(setting, value)
    :run(action) if action.safe_to_repeat => :run(action.code, action.argument)
    :run(action) => :run_once(action.code, action.argument)
  }
}

// Notes the instrument's word that the action that's in doubt didn't run.
pub fn Backlog.close_try(edit self, at: Size) {
  require at < @entries.size and @entries[at].open_tries > 0
  proved require @waiting()[at].is_in_doubt()

  @entries[at].open_tries -= 1
}

// Notes that the instrument stopped before it got to the first `count` commands. Nothing was lost,
// so that frame doesn't count as one of their tries.
pub fn Backlog.take_back(edit self, count: Size) {
  proved require is_on_its_way(@entries, count)
  claim @waiting().size == (old @waiting()).size
    and @waiting()[count..] == (old @waiting())[count..]
  claim every at in 0..count {
    @waiting()[at].is_for_same((old @waiting())[at])
      and @waiting()[at].tries == (old @waiting())[at].tries - 1
      and @waiting()[at].open_tries == (old @waiting())[at].open_tries - 1
  }

  for at in 0..count {
    invariant has_more_tries(old @entries, @entries, at, -1)

    @entries[at].tries -= 1
    @entries[at].open_tries -= 1
  }
}

pub fn Backlog.mark_unsafe(edit self, at: Size) {
  require at < @entries.size and @entries[at].open_tries == 0
  claim @waiting() == (old @waiting()).with_item_at(at, (old @waiting())[at].as_unsafe())

  if edit @entries[at].command.task is :run(action) { action.safe_to_repeat = false }
}

// Removes a command. This returns its report, so that none can leave without one.
pub fn Backlog.finish(edit self, at: Size, outcome: Outcome) -> Report {
  require at < @entries.size
  claim result == :finished((old @waiting())[at].command.id, outcome)
  claim @waiting() == (old @waiting())[..at] + (old @waiting())[at + 1..]

  // A setting has failed unless its latest command was done.
  claim every setting: u8 {
    @failed_settings.has(setting)
      == if (old @waiting())[at].command.task.sets(setting) {
        outcome is not :done(_)
      } else {
        (old @failed_settings).has(setting)
      }
  }

  Command { id, task, .. } = @entries.remove(at).command
  prove every kept in 0..@entries.size {
    @entries[kept] == (old @entries)[if kept < at { kept } else { kept + 1 }]
  }

  if task is :set(setting, _) {
    if outcome is :done(_) {
      @failed_settings.swap_remove(setting)
    } else {
      @failed_settings.add(setting)
    }
  }

  :finished(id, outcome)
}

pub fn Backlog.give_up(edit self, at: Size, reason: Reason) -> Report {
  require at < @entries.size

  // Nobody is told that a command didn't run while it may have.
  claim (result is :finished(_, :not_run(_))) == ((old @waiting())[at].open_tries == 0)

  @finish(at, if @entries[at].open_tries == 0 { :not_run(reason) } else { :unknown(reason) })
}

// This looks from both ends at once, so that it's quick to cancel a long queue from either.
pub fn Backlog.find(self, id: Str) -> Size? {
  claim match result {
    some(at) => at < @waiting().size and @waiting()[at].command.id == id
    none => every entry in @waiting() { entry.command.id != id }
  }

  for at in 0..(@entries.size + 1) / 2 {
    opposite = @entries.size - 1 - at
    if @entries[at].command.id == id { return at }
    if @entries[opposite].command.id == id { return opposite }
  }

  none
}

// Whether the command at `at` is an action that's meant to find the value of the one at `source`.
pub spec fn needs_value(entries: [Entry], at: Int, source: Int) -> Bool {
  0 <= source < at < entries.size
    and entries[source].command.task is :set(setting, _)
    and entries[at].command.task.depends_on(setting)
    and latest_set(entries, at, setting) == source
}

pub spec fn Entry.held_back_if(self, is_held_back: Bool) -> Entry {
  Entry { ..self, follows_rejection: @follows_rejection or is_held_back }
}

// Whether this is the earlier backlog without one command. If that was a setting, just the actions
// that were meant to find its value are held back, including those that are still to come.
pub spec fn Backlog.has_lost(self, earlier: Backlog, gone: Int) -> Bool {
  before = earlier.waiting()
  0 <= gone < before.size
    and @waiting().size == before.size - 1
    and (every at, entry in @waiting() {
      origin = if at < gone { at } else { at + 1 }
      entry == before[origin].held_back_if(needs_value(before, origin, gone))
    })
    and every setting: u8 {
      @rejected_settings.has(setting)
          == (earlier.rejected_settings.has(setting)
            or latest_set(before, before.size, setting) == gone)
        and @failed_settings.has(setting)
          == (earlier.failed_settings.has(setting)
            or (before[gone].open_tries > 0 and before[gone].command.task.sets(setting)))
    }
}

// Whether this is the earlier backlog with one command withdrawn, and `report` says how it ended.
pub spec fn Backlog.has_withdrawn(
  self,
  earlier: Backlog,
  at: Int,
  reason: Reason,
  report: Report?,
) -> Bool {
  entry = earlier.waiting().get(at) else return false
  first_reason = entry.withdrawal else reason
  if entry.open_tries == 0 {
    return report == :finished(entry.command.id, :not_run(first_reason)) and @has_lost(earlier, at)
  }

  report is none
    and @waiting()
      == earlier.waiting().with_item_at(at, Entry { ..entry, withdrawal: first_reason })
    and identical(@failed_settings, earlier.failed_settings)
    and identical(@rejected_settings, earlier.rejected_settings)
}

// Ends a command, unless it's under way. Then it's only marked, so that its answer still counts.
pub fn Backlog.withdraw(edit self, at: Size, reason: Reason) -> Report? {
  require at < @entries.size
  claim @has_withdrawn(old self, at, reason, result)

  first_reason = @entries[at].withdrawal else reason
  if not @entries[at].is_under_way() { return @end_withdrawn(at, first_reason) }
  @entries[at].withdrawal = first_reason
  none
}

// Says of each command whether it has to end at once, since its time is up and it isn't under way.
pub spec fn ending_marks(entries: [Entry], now_ms: Int) -> [Bool] {
  claim result.size == entries.size and every at, entry in entries {
    result[at]
      == (entry.open_tries == 0
        and entry.withdrawal is none
        and entry.command.expires_at is some(due)
        and due <= now_ms)
  }

  entries.map(
    entry => entry.open_tries == 0
      and entry.withdrawal is none
      and entry.command.expires_at is some(due)
      and due <= now_ms
  )
}

// What becomes of the command at `at` when those of the first `count` expire whose time is up.
pub spec fn after_expiry(entries: [Entry], at: Int, count: Int, now_ms: Int) -> Entry {
  require 0 <= at < entries.size and count <= entries.size

  entry = entries[at]
  if entry.open_tries > 0 {
    return if at < count and entry.is_overdue(now_ms) {
      Entry { ..entry, withdrawal: :expired }
    } else {
      entry
    }
  }

  entry.held_back_if(any source in 0..count {
    ending_marks(entries, now_ms)[source] and needs_value(entries, at, source)
  })
}

// Whether this is the earlier backlog with just those commands withdrawn whose time is up.
pub spec fn Backlog.has_expired(self, earlier: Backlog, now_ms: Int) -> Bool {
  before = earlier.waiting()
  marks = ending_marks(before, now_ms)
  kept = positions(marks, 0, false)
  @waiting().size == kept.size
    and (every at, origin in kept {
      @waiting()[at] == after_expiry(before, origin, before.size, now_ms)
    })
    and identical(@failed_settings, earlier.failed_settings)
    and every setting: u8 {
      source = latest_set(before, before.size, setting)
      @rejected_settings.has(setting)
        == (earlier.rejected_settings.has(setting) or (source >= 0 and marks[source]))
    }
}

// Returns the reports of the first `count` commands that end at once as expired.
pub spec fn expiry_reports(entries: [Entry], count: Int, now_ms: Int) -> [Report] {
  if count <= 0 or count > entries.size { return [] }
  earlier = expiry_reports(entries, count - 1, now_ms)
  if not ending_marks(entries, now_ms)[count - 1] { return earlier }
  earlier + [:finished(entries[count - 1].command.id, :not_run(:expired))]
}

// Withdraws the commands whose time is up, and returns whether there were any. Those that end are
// removed together, since one at a time would take minutes in a long queue.
pub fn Backlog.expire(edit self, now_ms: Int, edit reports: List<Report>) -> Bool {
  spec before = old @waiting()
  claim @has_expired(old self, now_ms)
  claim every entry in @waiting() { not entry.is_overdue(now_ms) }
  claim result == any entry in before { entry.is_overdue(now_ms) }
  claim reports == old reports + expiry_reports(before, before.size, now_ms)

  if not (@next_expiry is some(due) and due <= now_ms) {
    proof first_are_kept(ending_marks(before, now_ms), 0, before.size)
    return false
  }

  var has_expired = false
  for at in 0..@entries.size {
    invariant @entries.size == before.size and every other in 0..before.size {
      @entries[other] == after_expiry(before, other, at, now_ms)
    }

    invariant every setting: u8 {
      source = latest_set(before, before.size, setting)
      @rejected_settings.has(setting)
        == ((old @rejected_settings).has(setting)
          or (0 <= source < at and ending_marks(before, now_ms)[source]))
    }

    invariant identical(@failed_settings, old @failed_settings) and @next_expiry == old @next_expiry
    invariant has_expired == any other in 0..at { before[other].is_overdue(now_ms) }
    invariant reports == old reports + expiry_reports(before, at, now_ms)

    if not @entries[at].is_overdue(now_ms) { continue }
    has_expired = true
    if @entries[at].is_under_way() {
      @entries[at].withdrawal = :expired
    } else {
      @hold_back_after(at)
      reports.push(:finished(@entries[at].command.id, :not_run(:expired)))
    }
  }

  proof kept_in_order(@entries.items(), ending_marks(before, now_ms), 0, now_ms)
  @entries.retain(entry => not entry.is_overdue(now_ms))
  spec kept = positions(ending_marks(before, now_ms), 0, false)
  prove @entries.size == kept.size and every at, origin in kept {
    @entries[at].open_tries == before[origin].open_tries
      and @entries[at].command == before[origin].command
  }

  @next_expiry = @entries.filter_map(entry => entry.expiry()).min()
  has_expired
}

// The positions up to the first mark are all there, in their own places.
pub proof fn first_are_kept(marks: [Bool], start: Int, end: Int) {
  require 0 <= start <= end <= marks.size and every at in start..end { not marks[at] }
  decreases end - start
  claim positions(marks, start, false) == range_list(start, end) + positions(marks, end, false)

  if start < end { first_are_kept(marks, start + 1, end) }
}

// Returns how many commands come before the first that isn't under way.
pub spec fn under_way_count(entries: [Entry]) -> Int {
  entries.find_where(entry => entry.open_tries == 0) else entries.size
}

proof fn kept_in_order(entries: [Entry], marks: [Bool], start: Int, now_ms: Int) {
  require 0 <= start <= entries.size and marks.size == entries.size
  require every at, entry in entries { marks[at] == entry.is_overdue(now_ms) }
  decreases entries.size - start

  spec kept = entries[start..].filter(entry => not entry.is_overdue(now_ms))
  claim kept.size == positions(marks, start, false).size
    and every at, origin in positions(marks, start, false) { kept[at] == entries[origin] }

  if start < entries.size {
    kept_in_order(entries, marks, start + 1, now_ms)
    prove entries[start..] == [entries[start]] + entries[start + 1..]
  }
}

// Removes a command from wherever it stands.
pub fn Backlog.end_withdrawn(edit self, at: Size, reason: Reason) -> Report {
  require at < @entries.size
  spec entry = (old @waiting())[at]
  claim result == :finished(
    entry.command.id,
    if entry.open_tries == 0 { :not_run(reason) } else { :unknown(reason) },
  )
  claim @has_lost(old self, at)

  @hold_back_after(at)
  if @entries[at].is_under_way() { return @give_up(at, reason) }

  // The instrument still has the value that earlier actions need, so `failed_settings` mustn't
  // hold them back.
  :finished(@entries.remove(at).command.id, :not_run(reason))
}

// If this command is a setting, holds back the actions that were meant to find its value.
fn Backlog.hold_back_after(edit self, at: Size) {
  require at < @entries.size
  spec before = old @waiting()
  claim @waiting().size == before.size and every other, entry in @waiting() {
    entry == before[other].held_back_if(needs_value(before, other, at))
  }

  claim every setting: u8 {
    @rejected_settings.has(setting)
      == ((old @rejected_settings).has(setting) or latest_set(before, before.size, setting) == at)
  }

  claim identical(@failed_settings, old @failed_settings) and @next_expiry == old @next_expiry

  :set(setting, _) = copy @entries[at].command.task else return
  for later in at + 1..@entries.size {
    invariant latest_set(before, later, setting) == at
    invariant @entries.size == before.size and every other in 0..before.size {
      @entries[other]
        == before[other].held_back_if(other < later and needs_value(before, other, at))
    }

    if @entries[later].command.task.sets(setting) { return }
    if @entries[later].command.task.depends_on(setting) { @entries[later].follows_rejection = true }
  }

  @rejected_settings.add(setting)
}
