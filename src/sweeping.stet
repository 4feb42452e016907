// Withdraws all the commands that are out of time or ruled out, in one pass over the queue.
part of backlog

// Either their time is up, or a change to the site file rules out those with these ids.
pub type Cause = time(now_ms: Int) | site_change(ids: Set<Text>)

pub fn Cause.reason(self) -> Reason {
  claim result == if self is :time(_) { :expired } else { :site_changed }

  match self {
    :time(_) => :expired
    :site_change(_) => :site_changed
  }
}

// Whether this cause withdraws the command, which nothing has yet.
pub fn Entry.is_swept_by(self, cause: Cause) -> Bool {
  claim result
    == (@withdrawal is none and match cause {
      :time(now_ms) => @command.expires_at is some(due) and due <= now_ms
      :site_change(ids) => ids.has(@command.id)
    })

  match cause {
    :time(now_ms) => @expiry() is some(due) and due <= now_ms
    :site_change(ids) => @withdrawal is none and ids.has(@command.id)
  }
}

// Says of each command whether it has to end at once, since it's swept and isn't under way.
pub spec fn ending_marks(entries: [Entry], cause: Cause) -> [Bool] {
  claim result.size == entries.size and every at, entry in entries {
    result[at] == (entry.open_tries == 0 and entry.is_swept_by(cause))
  }

  entries.map(entry => entry.open_tries == 0 and entry.is_swept_by(cause))
}

// What becomes of the command at `at` when the first `count` are swept.
pub spec fn after_sweep(entries: [Entry], at: Int, count: Int, cause: Cause) -> Entry {
  require 0 <= at < entries.size and count <= entries.size

  entry = entries[at]
  if entry.open_tries > 0 {
    return if at < count and entry.is_swept_by(cause) {
      Entry { ..entry, withdrawal: cause.reason() }
    } else {
      entry
    }
  }

  entry.held_back_if(any source in 0..count {
    ending_marks(entries, cause)[source] and needs_value(entries, at, source)
  })
}

// Whether this is the earlier backlog with just those commands withdrawn that the cause sweeps.
pub spec fn Backlog.has_swept(self, earlier: Backlog, cause: Cause) -> Bool {
  before = earlier.waiting()
  marks = ending_marks(before, cause)
  kept = positions(marks, 0, false)
  @waiting().size == kept.size
    and (every at, origin in kept {
      @waiting()[at] == after_sweep(before, origin, before.size, cause)
    })
    and identical(@failed_settings, earlier.failed_settings)
    and identical(@known_values, earlier.known_values)
    and every setting: u8 {
      source = latest_set(before, before.size, setting)
      @missing_settings.has(setting)
        == (earlier.missing_settings.has(setting) or (source >= 0 and marks[source]))
    }
}

// Returns the reports of the first `count` commands that end at once.
pub spec fn sweep_reports(entries: [Entry], count: Int, cause: Cause) -> [Report] {
  if count <= 0 or count > entries.size { return [] }
  earlier = sweep_reports(entries, count - 1, cause)
  if not ending_marks(entries, cause)[count - 1] { return earlier }
  earlier + [:outcome(entries[count - 1].command.id, :not_run(cause.reason()))]
}

// Withdraws the commands that the cause sweeps, and returns whether there were any. Those that end
// are removed together, since one at a time would take minutes in a long queue.
pub fn Backlog.sweep(edit self, cause: Cause, edit reports: List<Report>) -> Bool {
  spec before = old @waiting()
  claim @has_swept(old self, cause)
  claim every entry in @waiting() { not entry.is_swept_by(cause) }
  claim result == any entry in before { entry.is_swept_by(cause) }
  claim reports == old reports + sweep_reports(before, before.size, cause)

  may_sweep = match cause {
    :time(now_ms) => @next_expiry is some(due) and due <= now_ms
    :site_change(ids) => not ids.is_empty()
  }

  if not may_sweep {
    proof first_are_kept(ending_marks(before, cause), 0, before.size)
    return false
  }

  var has_swept = false
  for at in 0..@entries.size {
    invariant @entries.size == before.size
      and every other in 0..before.size { @entries[other] == after_sweep(before, other, at, cause) }

    invariant every setting: u8 {
      source = latest_set(before, before.size, setting)
      @missing_settings.has(setting)
        == ((old @missing_settings).has(setting)
          or (0 <= source < at and ending_marks(before, cause)[source]))
    }

    invariant identical(@failed_settings, old @failed_settings) and @next_expiry == old @next_expiry
    invariant identical(@known_values, old @known_values)
    invariant has_swept == any other in 0..at { before[other].is_swept_by(cause) }
    invariant reports == old reports + sweep_reports(before, at, cause)

    if not @entries[at].is_swept_by(cause) { continue }
    has_swept = true
    if @entries[at].is_under_way() {
      @entries[at].withdrawal = cause.reason()
    } else {
      spec current = @waiting()
      prove every other in 0..before.size { current[other].command == before[other].command }
      prove every other in at..before.size { before[other].open_tries == 0 }
      prove ending_marks(before, cause)[at]
      prove every other in 0..before.size {
        needs_value(current, other, at) == needs_value(before, other, at)
      }

      prove every setting: u8 {
        latest_set(current, before.size, setting) == latest_set(before, before.size, setting)
      }

      @hold_back_after(at)
      prove every other in 0..before.size {
        @entries[other] == current[other].held_back_if(needs_value(before, other, at))
      }

      proof ends_one_more(before, at, cause)
      reports.push(:outcome(@entries[at].command.id, :not_run(cause.reason())))
    }
  }

  proof kept_in_order(@entries.items(), ending_marks(before, cause), 0, cause)
  @entries.retain(entry => not entry.is_swept_by(cause))
  spec kept = positions(ending_marks(before, cause), 0, false)
  prove @entries.size == kept.size and every at, origin in kept {
    @entries[at].open_tries == before[origin].open_tries
      and @entries[at].command == before[origin].command
  }

  @next_expiry = @entries.filter_map(entry => entry.expiry()).min()
  has_swept
}

proof fn ends_one_more(entries: [Entry], at: Int, cause: Cause) {
  require 0 <= at < entries.size and ending_marks(entries, cause)[at]
  require every other in at..entries.size { entries[other].open_tries == 0 }
  claim every other in 0..entries.size {
    after_sweep(entries, other, at + 1, cause)
      == after_sweep(entries, other, at, cause).held_back_if(needs_value(entries, other, at))
  }
}

// The positions up to the first mark are all there, in their own places.
pub proof fn first_are_kept(marks: [Bool], start: Int, end: Int) {
  require 0 <= start <= end <= marks.size and every at in start..end { not marks[at] }
  decreases end - start
  claim positions(marks, start, false) == range_list(start, end) + positions(marks, end, false)

  if start < end { first_are_kept(marks, start + 1, end) }
}

// Returns how many commands come before the first that isn't under way.
pub spec fn under_way_count(entries: [Entry]) -> Int {
  entries.find_where(entry => entry.open_tries == 0) else entries.size
}

proof fn kept_in_order(entries: [Entry], marks: [Bool], start: Int, cause: Cause) {
  require 0 <= start <= entries.size and marks.size == entries.size
  require every at, entry in entries { marks[at] == entry.is_swept_by(cause) }
  decreases entries.size - start

  spec kept = entries[start..].filter(entry => not entry.is_swept_by(cause))
  claim kept.size == positions(marks, start, false).size
    and every at, origin in positions(marks, start, false) { kept[at] == entries[origin] }

  if start < entries.size { kept_in_order(entries, marks, start + 1, cause) }
}
