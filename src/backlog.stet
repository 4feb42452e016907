// One instrument's commands that have no outcome yet, in the order that they'll be carried out.
part hurrying, withdrawing, sweeping

import bytes { Bytes }
import ./commands { Action, Command, Task }
import ./reports { Outcome, Reason, Refusal, Report }
import ./wire { Item }

pub data Entry {
  command: Command,
  tries: Size = 0,  // How many frames it has been in, apart from those that stopped short of it.
  open_tries: Size = 0,  // How many of those may have made the instrument carry it out.
  // Whether it's an action, and a setting that it depends on is missing at its place in the queue.
  follows_missing_setting: Bool = false,
  withdrawal: Reason? = none,  // Why it was first withdrawn, if that was while it was under way.
  was_packed: Bool = false,  // Whether it has been in any frame, even one that stopped short of it.
}

// State folders have this field under its first name.
pub Entry is Bytes { follows_missing_setting as "follows_rejection" }

// Whether sending this again could do harm.
pub fn Entry.is_in_doubt(self) -> Bool {
  claim result == (@command.task is :run(action) and not action.safe_to_repeat and @open_tries > 0)

  @command.task.is_unsafe_to_repeat() and @is_under_way()
}

// Whether the instrument may have carried it out, or may be about to.
pub fn Entry.is_under_way(self) -> Bool { @open_tries > 0 }

// Returns when it has to be withdrawn, unless it already has been.
pub fn Entry.expiry(self) -> Int? {
  if @withdrawal is none { @command.expires_at } else { none }
}

// Whether two entries differ in nothing but their tries.
pub spec fn Entry.is_for_same(self, other: Entry) -> Bool {
  @command == other.command
    and @follows_missing_setting == other.follows_missing_setting
    and @withdrawal == other.withdrawal
}

// Whether this is the earlier entry with `extra` more tries, all of them open.
pub spec fn Entry.has_tried(self, earlier: Entry, extra: Int) -> Bool {
  @is_for_same(earlier)
    and @tries == earlier.tries + extra
    and @open_tries == earlier.open_tries + extra
    and @was_packed == (earlier.was_packed or extra > 0)
}

pub spec fn Entry.as_unsafe(self) -> Entry {
  :run(action) = @command.task else return self
  task: Task = :run(Action { ..action, safe_to_repeat: false })
  Entry { ..self, command: Command { ..@command, task } }
}

pub spec fn Entry.as_urgent(self) -> Entry {
  Entry { ..self, command: Command { ..@command, is_urgent: true } }
}

// The entry that this one becomes if it replaces that one.
pub spec fn Entry.replacing(self, older: Entry) -> Entry {
  is_urgent = @command.is_urgent or older.command.is_urgent
  Entry { ..self, command: Command { ..@command, is_urgent } }
}

pub type Backlog {
  pub readonly entries: Deque<Entry> = Deque(),
  // The settings whose latest command failed, so that the instrument may have the wrong value.
  // These hold back the actions that reach the front, until a command for the setting works.
  pub readonly failed_settings: Set<u8> = Set(),
  // The settings that no command will give the value that's wanted, since their latest line was
  // rejected or has ended by being withdrawn, or their code has changed. These hold back the
  // actions that are added at the end, until a command for the setting is added.
  pub readonly missing_settings: Set<u8> = Set(),
  // No command expires before this, though the one that would have then may be gone.
  pub readonly next_expiry: Int? = none,
  // The value of each setting's latest command that was done, unless one that has ended since may
  // have changed it, or the setting has since been asked for outright or rejected. A command that's
  // still waiting may have changed it too.
  pub readonly known_values: Map<u8, i32> = Map(),
}
  // An action that isn't safe to repeat never has two tries that might both have worked.
  claim every entry in @entries {
    if entry.command.task is :run(action) and not action.safe_to_repeat { entry.open_tries <= 1 }
  }
  // The commands that may have been carried out are the first ones, and can be repeated together.
  // allow(slow-guard): The inner loop only runs for those, and they all fitted in one frame.
  claim every later in 0..@entries.size {
    if @entries[later].open_tries > 0 {
      every earlier in 0..later {
        @entries[earlier].open_tries >= @entries[later].open_tries
          and can_share(@entries[earlier].command.task, @entries[later].command.task)
      }
    }
  }
  claim every entry in @entries {
    if entry.expiry() is some(due) { @next_expiry is some(soonest) and soonest <= due }
  }

// State folders have this field under its first name.
pub Backlog is Bytes { missing_settings as "rejected_settings" }

pub fn Backlog.new() -> Backlog { Backlog {} }

// The entries as a list, which a claim can slice and join.
pub spec fn Backlog.waiting(self) -> List<Entry> {
  claim result.size == @entries.size and every at in 0..result.size { result[at] == @entries[at] }

  @entries.items()
}

// Only settings come before an unsafe action in a frame, and nothing comes after it. No setting
// comes after an action that depends on it.
pub spec fn can_share(earlier: Task, later: Task) -> Bool {
  not earlier.is_unsafe_to_repeat()
    and not (earlier is :run(_) and later.is_unsafe_to_repeat())
    and not (later is :set(setting, _) and earlier.depends_on(setting))
}

// Whether the first `size` commands could go in a frame now.
pub spec fn is_batch(entries: [Entry], size: Int) -> Bool {
  0 <= size <= entries.size and every later in 0..size {
    not entries[later].is_in_doubt() and every earlier in 0..later {
      can_share(entries[earlier].command.task, entries[later].command.task)
    }
  }
}

// Whether each of the first `size` commands has an open try that none of the rest has.
pub spec fn is_on_its_way(entries: Deque<Entry>, size: Int) -> Bool {
  0 <= size <= entries.size and every at in 0..size {
    entries[at].open_tries > if size < entries.size { entries[size].open_tries } else { 0 }
  }
}

// Whether one of the first `count` commands is for this setting.
pub spec fn is_set_by(entries: [Entry], count: Int, setting: u8) -> Bool {
  any at in 0..min(count, entries.size) { entries[at].command.task.sets(setting) }
}

// Returns the position of the last of the first `count` commands that's for this setting, or -1.
pub spec fn latest_set(entries: [Entry], count: Int, setting: u8) -> Int {
  claim result == -1
    or (0 <= result < min(count, entries.size) and entries[result].command.task.sets(setting))
  claim every at in result + 1..min(count, entries.size) {
    not entries[at].command.task.sets(setting)
  }

  if count <= 0 { return -1 }
  if count <= entries.size and entries[count - 1].command.task.sets(setting) { return count - 1 }
  latest_set(entries, count - 1, setting)
}

// Returns the value that a setting would have after the first `count` commands.
pub spec fn value_after(entries: [Entry], count: Int, setting: u8, initial: i32?) -> i32? {
  claim is_set_by(entries, count, setting) or result == initial

  if count <= 0 or count > entries.size { return initial }
  if entries[count - 1].command.task is :set(code, value) and code == setting { return value }
  value_after(entries, count - 1, setting, initial)
}

// Returns the positions from `start` on that have this mark, in order.
pub spec fn positions(marks: [Bool], start: Int, mark: Bool) -> [Int] {
  decreases marks.size - start
  claim result.size <= max(marks.size - start, 0)
  claim every at in result { 0 <= start <= at < marks.size and marks[at] == mark }
  claim every later in 0..result.size {
    every earlier in 0..later { result[earlier] < result[later] }
  }

  claim if start >= 0 {
    every at in start..marks.size { marks[at] != mark or result.has(at) }
  }

  if start < 0 or start >= marks.size { return [] }
  rest = positions(marks, start + 1, mark)
  if marks[start] == mark { [start] + rest } else { rest }
}

// Whether this item asks for exactly this task.
pub spec fn asks_for(item: Item, task: Task) -> Bool {
  match task {
    :set(setting, value) => item == :set(setting, value)
    :run(action) if action.safe_to_repeat => item == :run(action.code, action.argument)
    :run(action) => item == :run_once(action.code, action.argument)
  }
}

// Whether none of the first `size` commands depends on a setting that has failed or is missing.
pub spec fn Backlog.is_clear(self, size: Int) -> Bool {
  every at in 0..min(size, @waiting().size) {
    not @waiting()[at].follows_missing_setting and every setting: u8 {
      not (@waiting()[at].command.task.depends_on(setting) and @failed_settings.has(setting))
    }
  }
}

// Whether a command for this setting, added at the end, may take the place of the one at `at`.
pub spec fn is_replaceable(entries: [Entry], at: Int, setting: u8) -> Bool {
  0 <= at < entries.size
    and entries[at].command.task is :set(code, _)
    and code == setting
    and entries[at].open_tries == 0
    and every later in at + 1..entries.size {
      not (entries[later].command.task is :run(action) and action.depends_on.has(setting))
    }
}

// The entry that a command gets if it's added now.
pub spec fn Backlog.entry_for(self, command: Command) -> Entry {
  follows_missing_setting = any setting in @missing_settings { command.task.depends_on(setting) }
  Entry { command, follows_missing_setting }
}

// Whether the same values are known as before, apart from one that the command asks for outright.
pub spec fn Backlog.has_values_after_queuing(self, earlier: Backlog, command: Command) -> Bool {
  every setting: u8 {
    @known_values.get(setting)
      == if command.task.sets(setting) and not command.if_changed {
        none
      } else {
        earlier.known_values.get(setting)
      }
  }
}

// Adds a command at the end, and returns the older setting that it replaces, if any.
pub fn Backlog.add(edit self, command: Command) -> Command? {
  // Nothing else is dropped, changed or reordered.
  spec added = (old self).entry_for(command)
  claim if result is none { @waiting() == old @waiting() + [added] }
  claim if result is some(replaced) {
    command.task is :set(setting, _) and any at in 0..(old @waiting()).size {
      is_replaceable(old @waiting(), at, setting)
        and replaced == (old @waiting())[at].command
        and @waiting() == (old @waiting()).without(at) + [added.replacing((old @waiting())[at])]
    }
  }

  // A command that may have been carried out keeps its position, by which its frame knows it.
  claim every at, entry in old @waiting() {
    if entry.open_tries > 0 { @waiting()[at] == entry }
  }

  claim @has_values_after_queuing(old self, command)

  // A setting that's repeated at once always replaces the unsent one.
  claim if command.task is :set(setting, _) {
    if is_replaceable(old @waiting(), (old @waiting()).size - 1, setting) { result is not none }
  }

  var replaced: Command? = none
  if command.task is :set(setting, _) and find_replaceable(@entries, setting) is some(at) {
    replaced = @entries.remove(at).command
  }

  if command.task is :set(setting, _) {
    // From here on, this command's outcome decides whether its setting has failed.
    @missing_settings.swap_remove(setting)

    // The instrument may be a new one, whatever becomes of this command.
    if not command.if_changed { _ = @known_values.swap_remove(setting) }
  }

  follows_missing_setting = @missing_settings.any(setting => command.task.depends_on(setting))
  if command.expires_at is some(due) { @next_expiry = min(due, @next_expiry else due) }
  is_urgent = command.is_urgent or replaced?.is_urgent == true
  @entries.push_back(Entry { command: Command { ..command, is_urgent }, follows_missing_setting })
  replaced
}

pub fn Backlog.note_missing(edit self, setting: u8) {
  @missing_settings.add(setting)
  _ = @known_values.swap_remove(setting)
}

fn find_replaceable(entries: Deque<Entry>, setting: u8) -> Size? {
  claim if result is some(found) { is_replaceable(entries.items(), found, setting) }

  for at, entry in reverse entries {
    if entry.command.task.depends_on(setting) { return none }
    if entry.command.task.sets(setting) {
      return if entry.is_under_way() { none } else { at }
    }
  }

  none
}

pub fn Backlog.inherit(edit self, failed: Set<u8>, rejected: Set<u8>) {
  @failed_settings.add_all(failed)
  @missing_settings.add_all(rejected)
}

pub fn Backlog.assume_values(edit self, values: Map<u8, i32>) { @known_values = values }

// Returns how many of the first commands can share the next frame.
pub fn Backlog.batch_size(self, capacity: Size, max_tries: Size) -> Size {
  claim result <= capacity and result <= @waiting().size
  claim is_batch(@waiting(), result) and @is_clear(result)
  claim every at in 0..result { @waiting()[at].tries < max_tries }
  claim if capacity > 0 and @waiting().first() is some(first) {
    (result == 0) == (first.is_in_doubt() or @is_blocked(first) or first.tries >= max_tries)
  }

  for at, entry in @entries {
    if at == capacity or entry.is_in_doubt() or @is_blocked(entry) { return at }

    // An urgent command has passed it since its last try.
    if entry.tries >= max_tries { return at }
    for earlier in 0..at {
      if not may_follow(@entries[earlier].command.task, entry.command.task) { return at }
    }
  }

  @entries.size
}

// Whether two commands can go in one frame. When a reply is lost, its whole frame may be repeated
// or settled by one status query, and either has to be as good as hearing the reply.
fn may_follow(earlier: Task, later: Task) -> Bool {
  match later {
    // A query for the earlier one couldn't tell what came of this.
    _ if earlier.is_unsafe_to_repeat() => false
    // A repeat of the earlier action would find the new value.
    :set(setting, _) => not earlier.depends_on(setting)
    // A query for this one couldn't recover an earlier action's result.
    :run(action) => action.safe_to_repeat or earlier is :set(_, _)
  }
}

// Whether this is an action that would run with a setting that didn't take.
pub fn Backlog.is_blocked(self, entry: Entry) -> Bool {
  entry.follows_missing_setting
    or (entry.command.task is :run(action)
      and action.depends_on.any(setting => @failed_settings.has(setting)))
}

// Whether the command at `at` is a setting that needn't be sent. It mustn't have been packed, and
// no command before it may change the value that the instrument is known to have.
pub spec fn Backlog.is_unchanged(self, at: Int) -> Bool {
  entry = @waiting().get(at) else return false
  :set(setting, value) = entry.command.task else return false
  entry.command.if_changed
    and not entry.was_packed
    and entry.open_tries == 0
    and @known_values.get(setting) == value
    and not is_set_by(@waiting(), at, setting)
}

// Returns the first such setting in a batch of `size` commands, or just after it, where it may be
// all that keeps the batch from growing.
pub fn Backlog.find_unchanged(self, size: Size) -> Size? {
  claim if result is some(found) { found <= size and @is_unchanged(found) }
  claim every at in 0..(result else size + 1) { not @is_unchanged(at) }

  for at in 0..min(size + 1, @entries.size) {
    entry = @entries[at]
    if not entry.command.if_changed or entry.was_packed or entry.is_under_way() { continue }
    :set(setting, value) = entry.command.task else continue
    is_preceded = any earlier in 0..at { @entries[earlier].command.task.sets(setting) }
    if @known_values.get(setting) == value and not is_preceded { return at }
  }

  none
}

// Returns the position of the action that needs a status query. Only settings share a frame with
// such an action, so it can only be the first one.
pub fn Backlog.find_doubt(self) -> Size? {
  claim if result is some(found) { found < @waiting().size }
  claim every at, entry in @waiting() { entry.is_in_doubt() == (result == at) }

  for at, entry in @entries {
    if entry.command.task is :run(_) {
      return if entry.is_in_doubt() { at } else { none }
    }
  }

  none
}

// Whether all that has changed is that each of the first `count` commands has `extra` more tries.
spec fn has_more_tries(before: Deque<Entry>, after: Deque<Entry>, count: Int, extra: Int) -> Bool {
  after.size == before.size and every at in 0..after.size {
    if at >= count { after[at] == before[at] } else { after[at].has_tried(before[at], extra) }
  }
}

// Counts a try of the first `size` commands, and returns them as a frame's items.
pub fn Backlog.send(edit self, size: Size) -> List<Item> {
  require size <= @entries.size
  proved require is_batch(@waiting(), size)
  claim result.size == size and @waiting().size == (old @waiting()).size
  claim every at in 0..size {
    @waiting()[at].has_tried((old @waiting())[at], 1)
      and asks_for(result[at], @waiting()[at].command.task)
  }

  claim @waiting()[size..] == (old @waiting())[size..]

  var items = List<Item>()
  for at in 0..size {
    invariant has_more_tries(old @entries, @entries, at, 1)

    @entries[at].tries += 1
    @entries[at].open_tries += 1
    @entries[at].was_packed = true
    items.push(item_for(@entries[at].command.task))
  }

  items
}

fn item_for(task: Task) -> Item {
  match task {
    :set(setting, value) => :set(setting, value)
    :run(action) if action.safe_to_repeat => :run(action.code, action.argument)
    :run(action) => :run_once(action.code, action.argument)
  }
}

// Notes the instrument's word that the action that's in doubt didn't run.
pub fn Backlog.close_try(edit self, at: Size) {
  require at < @entries.size and @entries[at].is_under_way()
  proved require @waiting()[at].is_in_doubt()

  @entries[at].open_tries -= 1
}

// Notes that the instrument stopped before it got to the first `count` commands. Nothing was lost,
// so that frame doesn't count as one of their tries.
pub fn Backlog.take_back(edit self, count: Size) {
  proved require is_on_its_way(@entries, count)
  claim @waiting().size == (old @waiting()).size
    and @waiting()[count..] == (old @waiting())[count..]
  claim every at in 0..count { @waiting()[at].has_tried((old @waiting())[at], -1) }

  for at in 0..count {
    invariant has_more_tries(old @entries, @entries, at, -1)

    @entries[at].tries -= 1
    @entries[at].open_tries -= 1
  }
}

pub fn Backlog.mark_unsafe(edit self, at: Size) {
  require at < @entries.size and not @entries[at].is_under_way()
  claim @waiting() == (old @waiting()).with_item_at(at, (old @waiting())[at].as_unsafe())

  if edit @entries[at].command.task is :run(action) { action.safe_to_repeat = false }
}

// Removes a command. This returns its report, so that none can leave without one.
pub fn Backlog.finish(edit self, at: Size, outcome: Outcome) -> Report {
  require at < @entries.size
  claim result == :outcome((old @waiting())[at].command.id, outcome)
  claim @waiting() == (old @waiting())[..at] + (old @waiting())[at + 1..]

  // A setting has failed unless its latest command was done or unchanged.
  claim every setting: u8 {
    @failed_settings.has(setting)
      == if (old @waiting())[at].command.task.sets(setting) {
        outcome is not :done(_) | :unchanged
      } else {
        (old @failed_settings).has(setting)
      }
  }

  // A value is known once it's done, and until a command ends that may have changed it.
  claim every setting: u8 {
    @known_values.get(setting) == match ((old @waiting())[at].command.task, outcome) {
      (:set(code, value), :done(_) | :unchanged) if code == setting => some(value)
      (:set(code, _), :unknown(_) | :refused(Refusal { may_have_run: true, .. }))
        if code == setting => none
      else => (old @known_values).get(setting)
    }
  }

  Command { id, task, .. } = @entries.remove(at).command
  prove every kept in 0..@entries.size {
    @entries[kept] == (old @entries)[if kept < at { kept } else { kept + 1 }]
  }

  if task is :set(setting, value) {
    if outcome is :done(_) | :unchanged {
      @failed_settings.swap_remove(setting)
      @known_values[setting] = value
    } else {
      @failed_settings.add(setting)
      if outcome.is_uncertain() { _ = @known_values.swap_remove(setting) }
    }
  }

  :outcome(id, outcome)
}

pub fn Backlog.give_up(edit self, at: Size, reason: Reason) -> Report {
  require at < @entries.size

  // Nobody is told that a command didn't run while it may have.
  claim (result is :outcome(_, :not_run(_))) == ((old @waiting())[at].open_tries == 0)

  @finish(at, if @entries[at].is_under_way() { :unknown(reason) } else { :not_run(reason) })
}
