// How the commands whose time is up are withdrawn.
part of backlog

// Says of each command whether it has to end at once, since its time is up and it isn't under way.
pub spec fn ending_marks(entries: [Entry], now_ms: Int) -> [Bool] {
  claim result.size == entries.size and every at, entry in entries {
    result[at]
      == (entry.open_tries == 0
        and entry.withdrawal is none
        and entry.command.expires_at is some(due)
        and due <= now_ms)
  }

  entries.map(
    entry => entry.open_tries == 0
      and entry.withdrawal is none
      and entry.command.expires_at is some(due)
      and due <= now_ms
  )
}

// What becomes of the command at `at` when those of the first `count` expire whose time is up.
pub spec fn after_expiry(entries: [Entry], at: Int, count: Int, now_ms: Int) -> Entry {
  require 0 <= at < entries.size and count <= entries.size

  entry = entries[at]
  if entry.open_tries > 0 {
    return if at < count and entry.is_overdue(now_ms) {
      Entry { ..entry, withdrawal: :expired }
    } else {
      entry
    }
  }

  entry.held_back_if(any source in 0..count {
    ending_marks(entries, now_ms)[source] and needs_value(entries, at, source)
  })
}

// Whether this is the earlier backlog with just those commands withdrawn whose time is up.
pub spec fn Backlog.has_expired(self, earlier: Backlog, now_ms: Int) -> Bool {
  before = earlier.waiting()
  marks = ending_marks(before, now_ms)
  kept = positions(marks, 0, false)
  @waiting().size == kept.size
    and (every at, origin in kept {
      @waiting()[at] == after_expiry(before, origin, before.size, now_ms)
    })
    and identical(@failed_settings, earlier.failed_settings)
    and identical(@known_values, earlier.known_values)
    and every setting: u8 {
      source = latest_set(before, before.size, setting)
      @rejected_settings.has(setting)
        == (earlier.rejected_settings.has(setting) or (source >= 0 and marks[source]))
    }
}

// Returns the reports of the first `count` commands that end at once as expired.
pub spec fn expiry_reports(entries: [Entry], count: Int, now_ms: Int) -> [Report] {
  if count <= 0 or count > entries.size { return [] }
  earlier = expiry_reports(entries, count - 1, now_ms)
  if not ending_marks(entries, now_ms)[count - 1] { return earlier }
  earlier + [:finished(entries[count - 1].command.id, :not_run(:expired))]
}

// Withdraws the commands whose time is up, and returns whether there were any. Those that end are
// removed together, since one at a time would take minutes in a long queue.
pub fn Backlog.expire(edit self, now_ms: Int, edit reports: List<Report>) -> Bool {
  spec before = old @waiting()
  claim @has_expired(old self, now_ms)
  claim every entry in @waiting() { not entry.is_overdue(now_ms) }
  claim result == any entry in before { entry.is_overdue(now_ms) }
  claim reports == old reports + expiry_reports(before, before.size, now_ms)

  if not (@next_expiry is some(due) and due <= now_ms) {
    proof first_are_kept(ending_marks(before, now_ms), 0, before.size)
    return false
  }

  var has_expired = false
  for at in 0..@entries.size {
    invariant @entries.size == before.size and every other in 0..before.size {
      @entries[other] == after_expiry(before, other, at, now_ms)
    }

    invariant every setting: u8 {
      source = latest_set(before, before.size, setting)
      @rejected_settings.has(setting)
        == ((old @rejected_settings).has(setting)
          or (0 <= source < at and ending_marks(before, now_ms)[source]))
    }

    invariant identical(@failed_settings, old @failed_settings) and @next_expiry == old @next_expiry
    invariant identical(@known_values, old @known_values)
    invariant has_expired == any other in 0..at { before[other].is_overdue(now_ms) }
    invariant reports == old reports + expiry_reports(before, at, now_ms)

    if not @entries[at].is_overdue(now_ms) { continue }
    has_expired = true
    if @entries[at].is_under_way() {
      @entries[at].withdrawal = :expired
    } else {
      @hold_back_after(at)
      reports.push(:finished(@entries[at].command.id, :not_run(:expired)))
    }
  }

  proof kept_in_order(@entries.items(), ending_marks(before, now_ms), 0, now_ms)
  @entries.retain(entry => not entry.is_overdue(now_ms))
  spec kept = positions(ending_marks(before, now_ms), 0, false)
  prove @entries.size == kept.size and every at, origin in kept {
    @entries[at].open_tries == before[origin].open_tries
      and @entries[at].command == before[origin].command
  }

  @next_expiry = @entries.filter_map(entry => entry.expiry()).min()
  has_expired
}

// The positions up to the first mark are all there, in their own places.
pub proof fn first_are_kept(marks: [Bool], start: Int, end: Int) {
  require 0 <= start <= end <= marks.size and every at in start..end { not marks[at] }
  decreases end - start
  claim positions(marks, start, false) == range_list(start, end) + positions(marks, end, false)

  if start < end { first_are_kept(marks, start + 1, end) }
}

// Returns how many commands come before the first that isn't under way.
pub spec fn under_way_count(entries: [Entry]) -> Int {
  entries.find_where(entry => entry.open_tries == 0) else entries.size
}

proof fn kept_in_order(entries: [Entry], marks: [Bool], start: Int, now_ms: Int) {
  require 0 <= start <= entries.size and marks.size == entries.size
  require every at, entry in entries { marks[at] == entry.is_overdue(now_ms) }
  decreases entries.size - start

  spec kept = entries[start..].filter(entry => not entry.is_overdue(now_ms))
  claim kept.size == positions(marks, start, false).size
    and every at, origin in positions(marks, start, false) { kept[at] == entries[origin] }

  if start < entries.size { kept_in_order(entries, marks, start + 1, now_ms) }
}
