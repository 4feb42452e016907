// The changes that are only made to a dialogue at the start of a run.
part of dialogue

// Takes any open frame as lost, and numbers the next ones from here. A query still asks about the
// number that its action was sent with.
pub fn Dialogue.renumber(edit self, number: u32) {
  claim identical(self, Dialogue { ..old self, number, awaited: none })

  @awaited = none
  @number = number
}

pub fn Dialogue.past(self) -> Past {
  Past {
    spent_mj: @spent_mj,
    failed_settings: @backlog.failed_settings,
    missing_settings: @backlog.missing_settings,
    codes: @codes,
  }
}

// Takes the worse of its own past and this one, which may already include it.
pub fn Dialogue.inherit(edit self, past: Past) {
  claim @past().covers(past) and @past().covers(old @past())
  claim @past().has_codes_of(past) and @past().has_codes_of(old @past())

  @spent_mj = max(@spent_mj, past.spent_mj)
  @backlog.inherit(past.failed_settings, past.missing_settings)
  @codes.add_all(past.codes)
}

// Takes the codes that the site file gives the settings now, and returns those that a setting has
// moved from or to. Such a setting is missing, since none of its commands has gone to the new code.
pub fn Dialogue.adopt_codes(edit self, settings: Map<Text, u8>) -> Set<u8> {
  claim @past().covers(old @past()) and @past().heeds_new_codes(old @past(), settings)
  claim @backlog.waiting() == old @backlog.waiting()

  // These codes are remembered in place of their settings' old ones, and no other is forgotten.
  claim every name, code in settings { @codes.has((name, code)) }
  claim every pair in old @codes {
    @codes.has(pair) == ((settings.get(pair.0) else pair.1) == pair.1)
  }

  var changed = Set<u8>()
  for (name, last) in @codes {
    code = settings.get(name) else continue
    if code == last { continue }
    @backlog.note_missing(code)
    changed.add(code)

    // While this name was out of the site file, another may have settled at its code.
    is_kept = settings.any((other, kept) => kept == last and @codes.has((copy other, last)))
    if not is_kept { changed.add(last) }
  }

  @codes.retain(((name, last)) => (settings.get(name) else last) == last)
  for name, code in settings { @codes.add((name, code)) }
  changed
}

pub fn Dialogue.assume_values(edit self, values: Map<u8, i32>) {
  claim identical(@past(), old @past()) and identical(@backlog.known_values, values)

  @backlog.assume_values(values)
}

// Makes the waiting actions that have these codes unsafe to repeat. This is for the start of a run,
// when any open frame is as good as lost.
pub fn Dialogue.mark_unsafe(edit self, codes: Set<u8>, edit reports: List<Report>) {
  claim identical(@past(), old @past())
  claim every entry in @backlog.waiting() {
    if entry.command.task is :run(action) and codes.has(action.code) { not action.safe_to_repeat }
  }

  // Each command that leaves the backlog gets a report.
  claim (old reports).is_prefix_of(reports)
  claim @backlog.waiting().size + reports.size == old (@backlog.waiting().size + reports.size)

  var at = 0
  while at < @backlog.entries.size {
    if @backlog.entries[at].command.task is :run(action)
        and action.safe_to_repeat
        and codes.has(action.code) {
      @mark_unsafe_at(at, edit reports)
    } else {
      at += 1
    }
  }
}

// An instrument only remembers an action that was sent as unsafe, so it can't be asked about one
// that has gone out as safe.
fn Dialogue.mark_unsafe_at(edit self, at: Size, edit reports: List<Report>) {
  require at < @backlog.entries.size
  proved require @backlog.waiting()[at].command.task is :run(action) and action.safe_to_repeat
  claim identical(@past(), old @past())
  claim identical(@backlog.known_values, old @backlog.known_values)
  claim identical(self, Dialogue { ..old self, backlog: @backlog, awaited: none })

  spec earlier = old @backlog.waiting()
  claim if earlier[at].open_tries > 0 {
    @backlog.waiting() == earlier.without(at)
      and reports == old reports + [:outcome(earlier[at].command.id, :unknown(:no_reply))]
  } else {
    @backlog.waiting() == earlier.with_item_at(at, earlier[at].as_unsafe())
      and reports == old reports
  }

  @awaited = none
  if @backlog.entries[at].is_under_way() {
    reports.push(@backlog.give_up(at, :no_reply))
  } else {
    @backlog.mark_unsafe(at)
  }
}
