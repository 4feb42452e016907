// What a reply means for the commands of the open frame.
part of dialogue

// Whether these answers are what PROTOCOL.md allows for this frame.
spec fn Frame.is_answered_by(self, answers: [Answer]) -> Bool {
  :batch(size) = self else return answers.size == 1
  1 <= answers.size <= size and every at, answer in answers {
    match answer {
      :done(_) => at < answers.size - 1 or answers.size == size
      :refused(_) => at == answers.size - 1
      :not_run | :forgotten => false
    }
  }
}

// Whether this report passes on the instrument's answer to this command.
spec fn passes_on(report: Report, entry: Entry, answer: Answer) -> Bool {
  report is :outcome(id, outcome) and id == entry.command.id and match answer {
    :done(value) if entry.command.task is :run(_) => outcome == :done(value)
    :done(_) => outcome == :done(none)
    :refused(error) => outcome == :refused(Refusal { error, may_have_run: entry.open_tries > 1 })
    :forgotten => outcome == :unknown(:instrument_forgot)
    :not_run => false
  }
}

// Whether the failed settings and the known values are what the first `count` commands have left.
// They were all done, unless the last was refused.
spec fn has_settled(backlog: Backlog, earlier: Backlog, count: Int, is_refused: Bool) -> Bool {
  has_failures_after(backlog, earlier, count, is_refused)
    and has_values_after(backlog, earlier, count, is_refused)
}

// A setting has failed if it was refused, and has recovered if it was done.
spec fn has_failures_after(
  backlog: Backlog,
  earlier: Backlog,
  count: Int,
  is_refused: Bool,
) -> Bool {
  before = earlier.waiting()
  every setting: u8 {
    backlog.failed_settings.has(setting)
      == if is_set_by(before, count, setting) {
        is_refused and before.get(count - 1) is some(last) and last.command.task.sets(setting)
      } else {
        earlier.failed_settings.has(setting)
      }
  }
}

// A refused setting has changed nothing, unless it had an earlier try.
spec fn has_values_after(backlog: Backlog, earlier: Backlog, count: Int, is_refused: Bool) -> Bool {
  before = earlier.waiting()
  refused = if is_refused { before.get(count - 1) } else { none }
  every setting: u8 {
    backlog.known_values.get(setting)
      == if refused is some(entry) and entry.open_tries > 1 and entry.command.task.sets(setting) {
        none
      } else {
        value_after(
          before,
          if is_refused { count - 1 } else { count },
          setting,
          earlier.known_values.get(setting),
        )
      }
  }
}

// Returns false, and changes nothing, unless the reply answers the open frame.
pub fn Dialogue.hear(edit self, reply: Reply, edit reports: List<Report>) -> Bool {
  claim @spent_mj == old @spent_mj
  claim identical(@backlog.missing_settings, old @backlog.missing_settings)
  claim result
    == (reply.number == old @number
      and old @awaited is some(frame)
      and frame.is_answered_by(reply.answers))
  claim if result {
    @awaited is none and @number == old @number and @batch_number == old @batch_number
  }

  claim if not result { identical(self, old self) and reports == old reports }
  claim @backlog.waiting().size + reports.size == old (@backlog.waiting().size + reports.size)

  // A command that stays is as much in doubt as before, unless the instrument says that it didn't
  // run, or that it stopped at a refusal.
  claim if not reply.answers.any(answer => answer is :not_run | :refused(_)) {
    every entry in @backlog.waiting() { (old @backlog.waiting()).has(entry) }
  }

  // The reply to a batch closes one try of each command in that frame that it has no answer for,
  // since the instrument stopped at a refusal. It leaves the rest alone.
  claim if result and old @awaited is some(:batch(size)) {
    spec answered = reply.answers.size
    @backlog.waiting().size == (old @backlog.waiting()).size - answered
      and (answered == size or (answered < size and reply.answers.last() is some(:refused(_))))
      and every at, entry in @backlog.waiting() {
        spec earlier = (old @backlog.waiting())[answered + at]
        spec closed = if answered + at < size { 1 } else { 0 }
        entry.has_tried(earlier, -closed)
      }
  }

  // The reply to a query lifts the doubt of the action that was asked about, or ends it.
  claim if result and old @awaited is some(:query(at)) {
    spec earlier = old @backlog.waiting()
    @backlog.waiting() == match reply.answers[0] {
      :not_run => earlier.with_item_at(at, Entry { ..earlier[at], open_tries: 0 })
      :forgotten => earlier.without(at)
      :done(_) | :refused(_) => earlier[at + 1..]
    }
  }

  // The failed settings and the known values follow from the commands that it settles. An action
  // that the instrument has forgotten ends without settling any.
  claim if result {
    spec is_forgotten = reply.answers[..] is [:forgotten]
    spec settled = if is_forgotten { 0 } else { reports.size - old reports.size }
    has_settled(@backlog, old @backlog, settled, reply.answers.last() is some(:refused(_)))
  }

  // Each command that leaves is reported under its own id, with the answer that was given to it.
  claim (old reports).is_prefix_of(reports)
  claim if result {
    spec earlier = old @backlog.waiting()
    spec added = reports[old reports.size..]
    match old @awaited {
      some(:query(at)) => every place, report in added {
        if place < added.size - 1 {
          earlier[place].command.task is :set(_, _) and passes_on(report, earlier[place], :done(0))
        } else {
          passes_on(report, earlier[at], reply.answers[0])
        }
      }
      else => every at, report in added { passes_on(report, earlier[at], reply.answers[at]) }
    }
  }

  if reply.number != @number { return false }
  match (@awaited, reply.answers[..]) {
    (some(:batch(size)), answers) if answers_batch(answers, size) => {
      settle(edit @backlog, answers, edit reports)
      @backlog.take_back(size - answers.size)  // These came after a refusal.
    }
    (some(:query(at)), [:not_run]) => @backlog.close_try(at)
    (some(:query(at)), [:forgotten]) => reports.push(@backlog.give_up(at, :instrument_forgot))
    (some(:query(at)), [answer]) => {
      // The instrument only reaches the action once it has taken the settings before it.
      var answers = List.filled(at, Answer.done(0))
      answers.push(answer)
      settle(edit @backlog, answers, edit reports)
    }
    else => return false
  }

  @awaited = none
  true
}

// Whether there's an answer for each of `size` commands, or for each up to a refusal.
fn answers_batch(answers: [Answer], size: Size) -> Bool {
  last = answers.last() else return false
  answers[..answers.size - 1].all(answer => answer is :done(_)) and match last {
    :done(_) => answers.size == size
    :refused(_) => answers.size <= size
    :not_run | :forgotten => false
  }
}

// Gives the first commands of the backlog these answers.
fn settle(edit backlog: Backlog, answers: [Answer], edit reports: List<Report>) {
  proved require every at in 0..answers.size - 1 { answers[at] is :done(_) }
  claim reports.size == old reports.size + answers.size
  claim answers.size <= (old backlog.waiting()).size
  claim backlog.waiting() == (old backlog.waiting())[answers.size..]
  claim (old reports).is_prefix_of(reports)
  claim every at, answer in answers {
    passes_on(reports[old reports.size + at], (old backlog.waiting())[at], answer)
  }

  claim has_settled(backlog, old backlog, answers.size, answers.last() is some(:refused(_)))

  for answer in answers {
    first = backlog.entries[0]
    outcome: Outcome = match answer {
      :done(value) => :done(if first.command.task is :run(_) { value } else { none })
      :refused(error) => :refused(Refusal { error, may_have_run: first.open_tries > 1 })
      :not_run | :forgotten => panic("that answer doesn't settle a command")
    }

    reports.push(backlog.finish(0, outcome))
  }
}
