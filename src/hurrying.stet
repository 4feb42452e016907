// How an urgent command moves up its queue.
part of backlog

// Whether a command has to stay behind one that came before it.
pub spec fn must_follow(later: Task, earlier: Task) -> Bool {
  match earlier {
    :set(setting, _) => later.sets(setting) or later.depends_on(setting)
    :run(_) => later is :set(setting, _) and earlier.depends_on(setting)
  }
}

// Returns where the commands begin that an urgent one passes or takes along, if it's at `at`.
pub spec fn hurried_start(entries: [Entry], at: Int) -> Int {
  claim if 0 <= at <= entries.size {
    0 <= result <= at
      and (result == 0
        or entries[result - 1].command.is_urgent
        or entries[result - 1].open_tries > 0)
      and every between in result..at {
        not entries[between].command.is_urgent and entries[between].open_tries == 0
      }
  }

  if at <= 0 or at > entries.size { return 0 }
  if entries[at - 1].command.is_urgent or entries[at - 1].open_tries > 0 { return at }
  hurried_start(entries, at - 1)
}

// Whether this is the last command, or one that it must follow, directly or through others.
pub spec fn is_taken_along(entries: [Entry], at: Int) -> Bool {
  decreases entries.size - at

  0 <= at < entries.size
    and (at == entries.size - 1 or any later in at + 1..entries.size {
      must_follow(entries[later].command.task, entries[at].command.task)
        and is_taken_along(entries, later)
    })
}

pub spec fn taken_marks(entries: [Entry]) -> [Bool] {
  claim result.size == entries.size
    and every at in 0..entries.size { result[at] == is_taken_along(entries, at) }

  range_list(0, entries.size).map(at => is_taken_along(entries, at))
}

// Returns where each command was before the last one was hurried.
pub spec fn hurried_order(entries: [Entry]) -> [Int] {
  start = hurried_start(entries, entries.size - 1)
  marks = taken_marks(entries)
  range_list(0, start) + positions(marks, start, true) + positions(marks, start, false)
}

// Whether this is the earlier backlog with its last command hurried, if that's urgent.
pub spec fn Backlog.has_hurried(self, earlier: Backlog) -> Bool {
  before = earlier.waiting()
  if not identical(self, Backlog { ..earlier, entries: @entries }) { return false }
  if not (before.last() is some(last) and last.command.is_urgent and last.open_tries == 0) {
    return @waiting() == before
  }

  start = hurried_start(before, before.size - 1)
  order = hurried_order(before)
  @waiting().size == before.size and order.size == before.size and every at, origin in order {
    @waiting()[at]
      == if origin >= start and is_taken_along(before, origin) {
        before[origin].as_urgent()
      } else {
        before[origin]
      }
  }
}

// If the last command is urgent, moves it up to just behind the last other one that's urgent or
// under way. It takes along the commands that it must follow.
pub fn Backlog.hurry_last(edit self) {
  spec before = old @waiting()
  spec start = hurried_start(before, before.size - 1)
  claim @has_hurried(old self)

  last = @entries.last() else return
  if not last.command.is_urgent or last.is_under_way() { return }

  spec marks = taken_marks(before)
  var taken = Deque<Entry>(), passed = Deque<Entry>(), used = SettingsUsed {}
  while @entries.last() is some(next)
      and (taken.is_empty() or not (next.command.is_urgent or next.is_under_way())) {
    invariant start <= @entries.size <= before.size and @entries.items() == before[..@entries.size]
    invariant @entries.size + taken.size + passed.size == before.size
    invariant taken.is_empty() == (@entries.size == before.size)
    invariant taken.size == positions(marks, @entries.size, true).size
      and every at in 0..taken.size {
        taken[at] == before[positions(marks, @entries.size, true)[at]].as_urgent()
      }

    invariant passed.size == positions(marks, @entries.size, false).size
      and every at in 0..passed.size {
        passed[at] == before[positions(marks, @entries.size, false)[at]]
      }

    invariant every earlier in 0..@entries.size {
      used.must_follow(before[earlier].command.task) == any later in @entries.size..before.size {
        must_follow(before[later].command.task, before[earlier].command.task)
          and is_taken_along(before, later)
      }
    }

    var entry = @entries.remove(@entries.size - 1)
    prove marks[@entries.size] == (taken.is_empty() or used.must_follow(entry.command.task))
    if taken.is_empty() or used.must_follow(entry.command.task) {
      used.add(entry.command.task)
      entry.command.is_urgent = true
      taken.push_front(entry)
    } else {
      passed.push_front(entry)
    }
  }

  prove @entries.size == start
  append(edit @entries, taken)
  append(edit @entries, passed)
}

fn append(edit entries: Deque<Entry>, take more: Deque<Entry>) {
  claim entries.items() == old entries.items() + old more.items()

  for entry in take more.into_list() { entries.push_back(entry) }
}

// The settings that some commands change, and those that they depend on.
type SettingsUsed { changed: Set<u8> = Set(), depended_on: Set<u8> = Set() }

fn SettingsUsed.add(edit self, task: Task) {
  claim every earlier: Task {
    @must_follow(earlier) == ((old self).must_follow(earlier) or must_follow(task, earlier))
  }

  match task {
    :set(setting, _) => @changed.add(setting)
    :run(action) => @depended_on.extend(action.depends_on)
  }
}

// Whether any of those commands must follow this earlier one.
fn SettingsUsed.must_follow(self, earlier: Task) -> Bool {
  match earlier {
    :set(setting, _) => @changed.has(setting) or @depended_on.has(setting)
    :run(action) => action.depends_on.any(setting => @changed.has(setting))
  }
}
