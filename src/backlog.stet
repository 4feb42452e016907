// One instrument's commands that have no outcome yet, in the order that they'll be carried out.
import ./commands { Command }

// `open_tries` counts the frames that may have made the instrument carry the command out.
pub data Entry { command: Command, open_tries: Size = 0 }

pub type Backlog { pub readonly entries: List<Entry> = [] }

pub fn Backlog.new() -> Backlog { Backlog {} }

// Whether a command for this setting, added at the end, may take the place of the one at `at`.
spec fn is_replaceable(entries: [Entry], at: Int, setting: u8) -> Bool {
  0 <= at < entries.size
    and entries[at].command.task is :set(code, _)
    and code == setting
    and entries[at].open_tries == 0
    and every later in at + 1..entries.size {
      not (entries[later].command.task is :run(action) and action.depends_on.has(setting))
    }
}

// Adds a command at the end, and returns the older setting that it replaces, if any.
pub fn Backlog.add(edit self, command: Command) -> Command? {
  // Nothing else is dropped, changed or reordered.
  claim if result is none { @entries == old @entries + [Entry { command }] }
  claim if result is some(replaced) {
    command.task is :set(setting, _) and any at in 0..(old @entries).size {
      is_replaceable(old @entries, at, setting)
        and replaced == (old @entries)[at].command
        and @entries == (old @entries)[..at] + (old @entries)[at + 1..] + [Entry { command }]
    }
  }

  // A setting that's repeated at once always replaces the unsent one.
  claim if command.task is :set(setting, _) {
    if is_replaceable(old @entries, (old @entries).size - 1, setting) { result is not none }
  }

  var replaced: Command? = none
  if command.task is :set(setting, _) and find_replaceable(@entries, setting) is some(at) {
    replaced = @entries.remove(at).command
  }

  @entries.push(Entry { command })
  replaced
}

fn find_replaceable(entries: [Entry], setting: u8) -> Size? {
  claim if result is some(found) { is_replaceable(entries, found, setting) }

  at = try entries.find_last_where(entry => {
    entry.command.task.sets(setting) or entry.command.task.depends_on(setting)
  })

  if entries[at].command.task.sets(setting) and entries[at].open_tries == 0 { at } else { none }
}
