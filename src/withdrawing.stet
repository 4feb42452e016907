// How a command is taken back, and what that means for the actions after it.
part of backlog

// This looks from both ends at once, so that it's quick to cancel a long queue from either.
pub fn Backlog.find(self, id: Str) -> Size? {
  claim match result {
    some(at) => at < @waiting().size and @waiting()[at].command.id == id
    none => every entry in @waiting() { entry.command.id != id }
  }

  for at in 0..(@entries.size + 1) / 2 {
    opposite = @entries.size - 1 - at
    if @entries[at].command.id == id { return at }
    if @entries[opposite].command.id == id { return opposite }
  }

  none
}

// Whether the command at `at` is an action that's meant to find the value of the one at `source`.
pub spec fn needs_value(entries: [Entry], at: Int, source: Int) -> Bool {
  0 <= source < at < entries.size
    and entries[source].command.task is :set(setting, _)
    and entries[at].command.task.depends_on(setting)
    and latest_set(entries, at, setting) == source
}

pub spec fn Entry.held_back_if(self, is_held_back: Bool) -> Entry {
  Entry { ..self, follows_missing_setting: @follows_missing_setting or is_held_back }
}

// Whether the same values are known as before, apart from one that the unanswered command at `gone`
// may have changed.
pub spec fn Backlog.has_values_left_by(self, earlier: Backlog, gone: Int) -> Bool {
  entry = earlier.waiting().get(gone) else return false
  every setting: u8 {
    @known_values.get(setting)
      == if entry.open_tries > 0 and entry.command.task.sets(setting) {
        none
      } else {
        earlier.known_values.get(setting)
      }
  }
}

// Whether this is the earlier backlog without one command. If that was a setting, just the actions
// that were meant to find its value are held back, including those that are still to come.
pub spec fn Backlog.has_lost(self, earlier: Backlog, gone: Int) -> Bool {
  before = earlier.waiting()
  0 <= gone < before.size
    and @waiting().size == before.size - 1
    and (every at, entry in @waiting() {
      origin = if at < gone { at } else { at + 1 }
      entry == before[origin].held_back_if(needs_value(before, origin, gone))
    })
    and every setting: u8 {
      @missing_settings.has(setting)
          == (earlier.missing_settings.has(setting)
            or latest_set(before, before.size, setting) == gone)
        and @failed_settings.has(setting)
          == (earlier.failed_settings.has(setting)
            or (before[gone].open_tries > 0 and before[gone].command.task.sets(setting)))
    }
    and @has_values_left_by(earlier, gone)
}

// Whether this is the earlier backlog with one command withdrawn, and `report` says how it ended.
pub spec fn Backlog.has_withdrawn(
  self,
  earlier: Backlog,
  at: Int,
  reason: Reason,
  report: Report?,
) -> Bool {
  entry = earlier.waiting().get(at) else return false
  first_reason = entry.withdrawal else reason
  if entry.open_tries == 0 {
    return report == :outcome(entry.command.id, :not_run(first_reason)) and @has_lost(earlier, at)
  }

  report is none
    and @waiting()
      == earlier.waiting().with_item_at(at, Entry { ..entry, withdrawal: first_reason })
    and identical(@failed_settings, earlier.failed_settings)
    and identical(@missing_settings, earlier.missing_settings)
    and identical(@known_values, earlier.known_values)
}

// Ends a command, unless it's under way. Then it's only marked, so that its answer still counts.
pub fn Backlog.withdraw(edit self, at: Size, reason: Reason) -> Report? {
  require at < @entries.size
  claim @has_withdrawn(old self, at, reason, result)

  first_reason = @entries[at].withdrawal else reason
  if not @entries[at].is_under_way() { return @end_withdrawn(at, first_reason) }
  @entries[at].withdrawal = first_reason
  none
}

// Removes a command from wherever it stands.
pub fn Backlog.end_withdrawn(edit self, at: Size, reason: Reason) -> Report {
  require at < @entries.size
  spec entry = (old @waiting())[at]
  claim result == :outcome(
    entry.command.id,
    if entry.open_tries == 0 { :not_run(reason) } else { :unknown(reason) },
  )
  claim @has_lost(old self, at)

  @hold_back_after(at)
  if @entries[at].is_under_way() { return @give_up(at, reason) }

  // The instrument still has the value that earlier actions need, so `failed_settings` mustn't
  // hold them back.
  :outcome(@entries.remove(at).command.id, :not_run(reason))
}

// If this command is a setting, holds back the actions that were meant to find its value.
fn Backlog.hold_back_after(edit self, at: Size) {
  require at < @entries.size
  spec before = old @waiting()
  claim @waiting().size == before.size and every other, entry in @waiting() {
    entry == before[other].held_back_if(needs_value(before, other, at))
  }

  claim every setting: u8 {
    @missing_settings.has(setting)
      == ((old @missing_settings).has(setting) or latest_set(before, before.size, setting) == at)
  }

  claim identical(@failed_settings, old @failed_settings) and @next_expiry == old @next_expiry
  claim identical(@known_values, old @known_values)

  :set(setting, _) = copy @entries[at].command.task else return
  for later in at + 1..@entries.size {
    invariant latest_set(before, later, setting) == at
    invariant @entries.size == before.size and every other in 0..before.size {
      @entries[other]
        == before[other].held_back_if(other < later and needs_value(before, other, at))
    }

    if @entries[later].command.task.sets(setting) { return }
    if @entries[later].command.task.depends_on(setting) {
      @entries[later].follows_missing_setting = true
    }
  }

  @missing_settings.add(setting)
}
