// How commands join a dialogue, move up in it and are withdrawn, while a frame may be open.
part of dialogue

pub fn Dialogue.add(edit self, command: Command, edit reports: List<Report>) {
  claim identical(@backlog.failed_settings, old @backlog.failed_settings)
  claim @backlog.has_values_after_queuing(old @backlog, command)

  // A setting is missing until its next command.
  claim every setting: u8 {
    @backlog.missing_settings.has(setting)
      == ((old @backlog.missing_settings).has(setting) and not command.task.sets(setting))
  }

  // The open frame, and every command that may be in it, are left as they were.
  claim identical(self, Dialogue { ..old self, backlog: @backlog })
  claim every at, entry in old @backlog.waiting() {
    if entry.open_tries > 0 { @backlog.waiting()[at] == entry }
  }

  // It's acknowledged under its own id. It either lengthens the backlog, or replaces a command that
  // then gets a report.
  claim (old reports + [:queued(command.id)]).is_prefix_of(reports)
  spec added = (old @backlog).entry_for(command)
  claim if reports.size == old reports.size + 1 {
    @backlog.waiting() == old @backlog.waiting() + [added]
  } else {
    command.task is :set(setting, _) and any at, older in old @backlog.waiting() {
      is_replaceable(old @backlog.waiting(), at, setting)
        and reports[old reports.size + 1..] == [:outcome(older.command.id, :replaced(command.id))]
        and @backlog.waiting() == (old @backlog.waiting()).without(at) + [added.replacing(older)]
    }
  }

  reports.push(:queued(command.id))
  if @backlog.add(command) is some(older) {
    reports.push(:outcome(older.id, :replaced(command.id)))
  }
}

// Whether only the backlog has changed, and the commands that are under way still have their places
// in it.
pub spec fn Dialogue.keeps_frame_of(self, earlier: Dialogue) -> Bool {
  before = earlier.backlog.waiting()
  identical(self, Dialogue { ..earlier, backlog: @backlog })
    and (every at, entry in before {
      if entry.open_tries > 0 {
        at < @backlog.waiting().size
          and @backlog.waiting()[at].command == entry.command
          and @backlog.waiting()[at].open_tries == entry.open_tries
      }
    })
    and every at, entry in @backlog.waiting() {
      at < before.size and entry.open_tries == before[at].open_tries
    }
}

pub fn Dialogue.hurry_last(edit self) {
  claim @keeps_frame_of(old self) and @backlog.has_hurried(old @backlog)

  @backlog.hurry_last()
}

// Returns false, and changes nothing, unless a command with this id is waiting.
pub fn Dialogue.cancel(edit self, id: Str, edit reports: List<Report>) -> Bool {
  claim @keeps_frame_of(old self)
  claim result == any entry in old @backlog.waiting() { entry.command.id == id }
  claim if not result { identical(self, old self) and reports == old reports }
  claim if result {
    (old reports + [:cancelling(id)]).is_prefix_of(reports)
      and reports.size <= old reports.size + 2
      and any at, entry in old @backlog.waiting() {
        entry.command.id == id
          and @backlog.has_withdrawn(
            old @backlog,
            at,
            :cancelled,
            reports.get(old reports.size + 1),
          )
      }
  }

  at = @backlog.find(id) else return false
  reports.push(:cancelling(id))
  if @backlog.withdraw(at, :cancelled) is some(report) { reports.push(report) }
  true
}

pub fn Dialogue.sweep(edit self, cause: Cause, edit reports: List<Report>) -> Bool {
  claim @keeps_frame_of(old self) and @backlog.has_swept(old @backlog, cause)
  claim every entry in @backlog.waiting() { not entry.is_swept_by(cause) }
  spec before = old @backlog.waiting()
  claim every entry in @backlog.waiting() {
    any earlier in before { earlier.command == entry.command }
  }

  claim reports == old reports + sweep_reports(before, before.size, cause)

  proof first_are_kept(
    ending_marks(@backlog.waiting(), cause),
    0,
    under_way_count(@backlog.waiting()),
  )
  @backlog.sweep(cause, edit reports)
}

pub fn Dialogue.note_missing(edit self, setting: u8) {
  // The commands that are already waiting aren't affected.
  claim @backlog.waiting() == old @backlog.waiting()
  claim identical(@backlog.failed_settings, old @backlog.failed_settings)
  claim identical(self, Dialogue { ..old self, backlog: @backlog })
  claim every other: u8 {
    @backlog.known_values.get(other)
      == if other == setting { none } else { (old @backlog.known_values).get(other) }
  }

  claim every other: u8 {
    @backlog.missing_settings.has(other)
      == (other == setting or (old @backlog.missing_settings).has(other))
  }

  @backlog.note_missing(setting)
}
