// What goes in the next frame, and which commands have to end first.
part of dialogue

// `capacity` is how many items fit in a frame.
pub data Limits { capacity: Size, max_tries: Size, battery: Battery } where capacity >= 1

// Whether this is a true reason to give up on the first command.
spec fn Dialogue.has_reason(self, limits: Limits, reason: Reason) -> Bool {
  entry = @backlog.waiting().first() else return false
  task = entry.command.task
  match reason {
    :no_reply if @has_doubt() => @queries >= limits.max_tries
    :no_reply => entry.tries >= limits.max_tries
    :battery => {
      price_mj = limits.battery.cost_mj(1)
      query_mj = if task.is_unsafe_to_repeat() and entry.open_tries == 0 { price_mj } else { 0 }
      @spent_mj + price_mj + query_mj > limits.battery.allowance_mj
    }
    :setting_failed if entry.follows_missing_setting => true
    :setting_failed => task is :run(action)
      and any setting in action.depends_on { @backlog.failed_settings.has(setting) }
    :instrument_forgot | :cancelled | :expired | :site_changed => false
  }
}

spec fn Dialogue.has_doubt(self) -> Bool {
  any entry in @backlog.waiting() { entry.is_in_doubt() }
}

spec fn Dialogue.may_query(self, limits: Limits) -> Bool {
  @queries < limits.max_tries
    and @spent_mj + limits.battery.cost_mj(1) <= limits.battery.allowance_mj
}

// Whether this is a true report of ending that command unanswered.
spec fn is_ending(report: Report, entry: Entry, reason: Reason) -> Bool {
  report == :outcome(
    entry.command.id,
    if entry.open_tries > 0 { :unknown(reason) } else { :not_run(reason) },
  )
}

// Whether this is the earlier dialogue with its first command given up, for a true reason.
spec fn Dialogue.has_given_up(self, earlier: Dialogue, limits: Limits, report: Report) -> Bool {
  first = earlier.backlog.waiting().first() else return false
  :outcome(_, :not_run(reason) | :unknown(reason)) = report else return false
  is_ending(report, first, reason)
    and earlier.has_reason(limits, reason)
    and not earlier.backlog.is_unchanged(0)
    and @backlog.has_values_left_by(earlier.backlog, 0)
    and @backlog.waiting() == earlier.backlog.waiting()[1..]
    and identical(@backlog.missing_settings, earlier.backlog.missing_settings)
    and every setting: u8 {
      @backlog.failed_settings.has(setting)
        == (earlier.backlog.failed_settings.has(setting) or first.command.task.sets(setting))
    }
}

// Whether the next frame could hold the command at `at`, if that hadn't been withdrawn.
spec fn Dialogue.could_pack(self, at: Int, limits: Limits) -> Bool {
  0 <= at < limits.capacity
    and not @has_doubt()
    and is_batch(@backlog.waiting(), at + 1)
    and @backlog.is_clear(at + 1)
    and @backlog.waiting()[at].tries < limits.max_tries
}

// Whether this is the earlier dialogue without an unchanged setting, which no longer counts as
// failed. No action before it was held back by that failure.
spec fn Dialogue.has_left_out(self, earlier: Dialogue, at: Int, report: Report) -> Bool {
  entry = earlier.backlog.waiting().get(at) else return false
  report == :outcome(entry.command.id, :unchanged)
    and earlier.backlog.is_unchanged(at)
    and earlier.backlog.is_clear(at)
    and not earlier.has_doubt()
    and @backlog.waiting() == earlier.backlog.waiting().without(at)
    and identical(@backlog.missing_settings, earlier.backlog.missing_settings)
    and every setting: u8 {
      @backlog.known_values.get(setting) == earlier.backlog.known_values.get(setting)
        and @backlog.failed_settings.has(setting)
          == (earlier.backlog.failed_settings.has(setting) and not entry.command.task.sets(setting))
    }
}

// Whether this is the earlier dialogue with one command ended, at no cost. It's an unchanged
// setting, or is given up, or is withdrawn and would otherwise have been packed.
spec fn Dialogue.has_ended_one(self, earlier: Dialogue, limits: Limits, report: Report) -> Bool {
  identical(self, Dialogue { ..earlier, backlog: @backlog, awaited: none })
    and @backlog.waiting().size == earlier.backlog.waiting().size - 1
    and if report is :outcome(_, :unchanged) {
      any at in 0..earlier.backlog.waiting().size { @has_left_out(earlier, at, report) }
    } else {
      @has_given_up(earlier, limits, report) or any at, entry in earlier.backlog.waiting() {
        entry.withdrawal is some(reason)
          and is_ending(report, entry, reason)
          and earlier.could_pack(at, limits)
          and @backlog.has_lost(earlier.backlog, at)
      }
    }
}

// Whether this is the earlier dialogue with a frame of these items packed and paid for.
spec fn Dialogue.has_packed(self, earlier: Dialogue, limits: Limits, items: [Item]) -> Bool {
  1 <= items.size <= limits.capacity
    and @number == earlier.number +% 1
    and @spent_mj == earlier.spent_mj + limits.battery.cost_mj(items.size)
    and @spent_mj <= limits.battery.allowance_mj
    and identical(@backlog.failed_settings, earlier.backlog.failed_settings)
    and identical(@backlog.missing_settings, earlier.backlog.missing_settings)
    and identical(@backlog.known_values, earlier.backlog.known_values)
    and if earlier.has_doubt() {
      @has_packed_query(earlier, limits, items)
    } else {
      @has_packed_batch(earlier, limits, items)
    }
}

// While an action is in doubt, all that goes out is a query about the frame that held it. That
// counts as a try of no command, so silence never lifts a doubt.
spec fn Dialogue.has_packed_query(self, earlier: Dialogue, limits: Limits, items: [Item]) -> Bool {
  earlier.may_query(limits)
    and items == [:query(earlier.batch_number)]
    and @batch_number == earlier.batch_number
    and @awaited is some(:query(_))
    and @queries == earlier.queries + 1
    and @backlog.waiting() == earlier.backlog.waiting()
}

// A batch is the first commands, in order and as they were given, and counts as one try of each.
// None of them is withdrawn, is out of tries, or depends on a setting that has failed. Neither they
// nor the next is an unchanged setting.
spec fn Dialogue.has_packed_batch(self, earlier: Dialogue, limits: Limits, items: [Item]) -> Bool {
  (before, after) = (earlier.backlog.waiting(), @backlog.waiting())
  (@awaited is some(:batch(size)) and size == items.size)
    and @queries == 0
    and items.size <= after.size == before.size
    and @backlog.is_clear(items.size)
    and (every at in 0..=items.size { not earlier.backlog.is_unchanged(at) })
    and (every at, item in items {
      asks_for(item, after[at].command.task)
        and after[at].withdrawal is none
        and after[at].tries <= limits.max_tries
    })
    and every at, entry in after {
      entry.has_tried(before[at], if at < items.size { 1 } else { 0 })
    }
}

// Takes any open frame as lost, and returns the items of the next. On the way it ends the commands
// that can't or mustn't be sent.
pub fn Dialogue.next_frame(edit self, limits: Limits, edit reports: List<Report>) -> List<Item>? {
  spec start = old self

  // The rule has three parts.
  //
  // 1. All that it does is to end commands one by one, each with a report that has its id and a
  // true reason, and then to pack a frame from the rest. So a command is retried until there is
  // such a reason, or it has been withdrawn.
  claim (old reports).is_prefix_of(reports)
  claim start.has_ended_in_turn(limits, reports[old reports.size..])
  claim if result is some(items) {
    @has_packed(start.after_steps(reports.size - old reports.size, limits), limits, items)
  } else {
    spec rest = start.after_steps(reports.size - old reports.size, limits)
    identical(self, Dialogue { ..rest, awaited: none })
  }

  // 2. There's a frame unless no command is left.
  claim if result is none { @backlog.waiting().is_empty() }

  // 3. While an action is in doubt, all that goes out is a query about the frame that held it. Once
  // no more can be sent, the action ends as unknown.
  claim if start.has_doubt() and start.may_query(limits) {
    result is some(items) and @has_packed_query(start, limits, items)
  } else {
    @awaited is not some(:query(_)) and every entry in start.backlog.waiting() {
      if entry.is_in_doubt() { ends_unknown(reports[old reports.size..], entry.command.id) }
    }
  }

  // The remaining claims only follow from that rule. They compare the dialogue before and after the
  // whole call, so that a caller needn't reason about each step.
  //
  // Every frame is paid for, since a silence doesn't show that the instrument slept through it.
  claim if result is some(items) {
    @spent_mj == old @spent_mj + limits.battery.cost_mj(items.size)
      and @spent_mj <= limits.battery.allowance_mj
  }

  claim if result is some(items) {
    1 <= items.size <= limits.capacity and @awaits_answers_to(items)
  }

  claim if result is none { @awaited is none and @spent_mj == old @spent_mj }

  // A reply to an earlier frame can't pass for the reply to this one.
  claim @number == if result is none { old @number } else { old @number +% 1 }

  // Each command that leaves the backlog gets a report, and none leaves before a query.
  claim @backlog.waiting().size + reports.size == old (@backlog.waiting().size + reports.size)
  claim if @awaited is some(:query(_)) { reports.size == old reports.size }

  // An action that isn't safe to repeat goes out only if no earlier try of it may have worked, and
  // from then on it's in doubt.
  claim if result is some(items) {
    every at, item in items {
      if item is :run_once(_, _) {
        @backlog.waiting()[at].is_in_doubt()
          and @backlog.waiting()[at].open_tries == 1
          and any earlier in start.backlog.waiting() {
            earlier.command == @backlog.waiting()[at].command and earlier.open_tries == 0
          }
      }
    }
  }

  // A frame holds no withdrawn command, none that has had all of its tries, and none that depends
  // on a setting that has failed.
  claim if @awaited is some(:batch(size)) {
    @backlog.is_clear(size) and every at in 0..size {
      @backlog.waiting()[at].withdrawal is none and @backlog.waiting()[at].tries <= limits.max_tries
    }
  }

  while not @is_finished() {
    invariant identical(self, start.after_steps(reports.size - old reports.size, limits))
    invariant every entry in @backlog.waiting() {
      any earlier in start.backlog.waiting() {
        earlier.command == entry.command and earlier.open_tries == entry.open_tries
      }
    }

    // Once it starts to give up on a frame that's in doubt, it goes on until the doubt has left.
    invariant if reports.size > old reports.size and (@has_doubt() or start.has_doubt()) {
      not start.may_query(limits)
    }

    invariant @queries == start.queries and @spent_mj == start.spent_mj
    invariant every entry in start.backlog.waiting() {
      if entry.is_in_doubt() {
        @backlog.waiting().has(entry) or ends_unknown(reports[old reports.size..], entry.command.id)
      }
    }

    match take @advance(limits) {
      :ended(report) => reports.push(report)
      :packed(items) => return items
    }
  }

  @awaited = none
  none
}

spec fn ends_unknown(reports: [Report], id: Str) -> Bool {
  any report in reports { report is :outcome(ended, :unknown(_)) and ended == id }
}

// Whether each of these reports is true of one step from this dialogue, in order.
spec fn Dialogue.has_ended_in_turn(self, limits: Limits, reports: [Report]) -> Bool {
  every at, report in reports {
    @after_steps(at + 1, limits).has_ended_one(@after_steps(at, limits), limits, report)
  }
}

// These two only give claims a name for each dialogue on the way to a frame.
spec fn Dialogue.after_steps(self, count: Int, limits: Limits) -> Dialogue {
  if count <= 0 { return self }
  earlier = @after_steps(count - 1, limits)
  earlier.after_step(limits) else earlier
}

fn Dialogue.after_step(self, limits: Limits) -> Dialogue? {
  if @is_finished() { return none }
  var next = self
  _ = next.advance(limits)
  next
}

type Step = packed(List<Item>) | ended(Report)

// Takes any open frame as lost. Then it either packs the next, or ends one command.
fn Dialogue.advance(edit self, limits: Limits) -> Step {
  require not @is_finished()
  claim match result {
    :packed(items) => @has_packed(old self, limits, items)
    :ended(report) => @has_ended_one(old self, limits, report)
  }

  claim if (old self).has_doubt() { (result is :packed(_)) == (old self).may_query(limits) }
  claim if result is :ended(_) and @has_doubt() { (old self).has_doubt() }

  @awaited = none
  match @plan(limits) {
    :give_up(reason) => :ended(@backlog.give_up(0, reason))
    :end_withdrawn(at, reason) => :ended(@backlog.end_withdrawn(at, reason))
    :end_unchanged(at) => :ended(@backlog.finish(at, :unchanged))
    :send(frame) => :packed(@open(frame, limits.battery))
  }
}

type Plan =
  | send(Frame)
  | give_up(Reason)
  | end_withdrawn(at: Size, Reason)
  | end_unchanged(at: Size)

// Decides on a frame, or else why the first command has to be given up. If the frame would hold a
// withdrawn command or an unchanged setting, or stop at such a setting, that has to end first.
fn Dialogue.plan(self, limits: Limits) -> Plan {
  claim if result is :give_up(reason) {
    @has_reason(limits, reason) and not @backlog.is_unchanged(0)
  }

  claim if result is :end_unchanged(at) {
    @backlog.is_unchanged(at) and @backlog.is_clear(at) and not @has_doubt()
  }

  claim if result is :end_withdrawn(at, reason) {
    @could_pack(at, limits) and @backlog.waiting()[at].withdrawal == reason
  }

  claim if result is :send(:batch(size)) {
    (every at in 0..size { @backlog.waiting()[at].withdrawal is none })
      and every at in 0..=size { not @backlog.is_unchanged(at) }
  }

  claim if result is :send(frame) {
    spec items = if frame is :batch(size) { size } else { 1 }
    @spent_mj + limits.battery.cost_mj(items) <= limits.battery.allowance_mj
  }

  left_mj = limits.battery.allowance_mj - @spent_mj
  query_mj = limits.battery.cost_mj(1)
  if @backlog.find_doubt() is some(at) {
    if @queries >= limits.max_tries { return :give_up(:no_reply) }
    return if query_mj <= left_mj { :send(:query(at)) } else { :give_up(:battery) }
  }

  full_size = @backlog.batch_size(limits.capacity, limits.max_tries)
  if @backlog.find_unchanged(full_size) is some(at) { return :end_unchanged(at) }

  first = @backlog.entries[0]
  if first.tries >= limits.max_tries { return :give_up(:no_reply) }
  if @backlog.is_blocked(first) { return :give_up(:setting_failed) }

  for size in reverse 1..=full_size {
    // An unsafe action isn't started unless there would be energy left to ask about it.
    last = @backlog.entries[size - 1].command.task
    reserve_mj = if last.is_unsafe_to_repeat() { query_mj } else { 0 }
    if limits.battery.cost_mj(size) + reserve_mj > left_mj { continue }
    for at in 0..size {
      if @backlog.entries[at].withdrawal is some(reason) { return :end_withdrawn(at, reason) }
    }

    return :send(:batch(size))
  }

  :give_up(:battery)
}

inline fn Dialogue.open(edit self, frame: Frame, battery: Battery) -> List<Item> {
  proved require match frame {
    :batch(size) => is_batch(@backlog.waiting(), size)
    :query(at) => at < @backlog.waiting().size and @backlog.waiting()[at].is_in_doubt()
  }

  @number +%= 1
  @awaited = frame
  items: List<Item> = match frame {
    :batch(size) => {
      (@batch_number, @queries) = (@number, 0)
      @backlog.send(size)
    }
    :query(_) => {
      @queries += 1
      [:query(@batch_number)]
    }
  }

  @spent_mj += battery.cost_mj(items.size)
  items
}
