// The conversation with one instrument: what to send next, and what its replies mean. It has one
// frame open at a time, and knows nothing about time.
part queuing, packing, hearing, proofs/trial

import bytes { Bytes }
import ./backlog {
  Backlog, Cause, Entry, asks_for, ending_marks, sweep_reports, first_are_kept, hurried_order,
  latest_set, must_follow, positions, under_way_count, is_batch, is_on_its_way, is_replaceable,
  is_set_by, value_after,
}
import ./commands { Command }
import ./reports { Outcome, Reason, Refusal, Report }
import ./site { Battery }
import ./wire { Answer, Item, Reply }

// A frame holds the first commands of the backlog, or asks about the action at a position in it.
type Frame = batch(size: Size) | query(at: Size)

pub type Dialogue {
  pub readonly backlog: Backlog = Backlog.new(),
  pub readonly spent_mj: Int = 0,
  pub readonly number: u32,  // of this run's latest frame
  awaited: Frame? = none,    // That frame, until it's answered or taken as lost.
  batch_number: u32 = 0,     // of the latest frame that held commands
  queries: Size = 0,         // How many have been sent since that one.
  // The name and last code of every setting that the instrument has had, even one that has left the
  // site file. A name has several if the instrument has inherited pasts that disagree.
  pub readonly codes: Set<(Text, u8)> = Set(),
}
  // The positions in an open frame are still those of the commands that it was packed for.
  claim if @awaited is some(:batch(size)) {
    is_on_its_way(@backlog.entries, size) and @batch_number == @number
  }
  claim if @awaited is some(:query(at)) {
    at < @backlog.entries.size and @backlog.entries[at].is_in_doubt()
  }

pub Dialogue is Bytes

pub fn Dialogue.new(number: u32) -> Dialogue { Dialogue { number } }

// Takes any open frame as lost, and numbers the next ones from here. A query still asks about the
// number that its action was sent with.
pub fn Dialogue.renumber(edit self, number: u32) {
  claim identical(self, Dialogue { ..old self, number, awaited: none })

  @awaited = none
  @number = number
}

pub fn Dialogue.is_finished(self) -> Bool { @backlog.entries.is_empty() }
pub fn Dialogue.is_awaiting(self) -> Bool { @awaited is not none }

// Whether these are the items of the open frame, so that its reply is read as an answer to them.
pub spec fn Dialogue.awaits_answers_to(self, items: [Item]) -> Bool {
  match @awaited {
    some(:batch(size)) => items.size == size and every at, item in items {
      @backlog.waiting().get(at) is some(entry) and asks_for(item, entry.command.task)
    }
    some(:query(_)) => items == [:query(@batch_number)]
    none => false
  }
}

// What still counts against an instrument once its commands have finished.
pub data Past {
  spent_mj: Int = 0,
  failed_settings: Set<u8> = Set(),
  missing_settings: Set<u8> = Set(),
  codes: Set<(Text, u8)> = Set(),
}

pub fn Dialogue.past(self) -> Past {
  Past {
    spent_mj: @spent_mj,
    failed_settings: @backlog.failed_settings,
    missing_settings: @backlog.missing_settings,
    codes: @codes,
  }
}

// Whether all that counts in the other past counts in this one too.
pub spec fn Past.covers(self, other: Past) -> Bool {
  @spent_mj >= other.spent_mj
    and (every setting in other.failed_settings { @failed_settings.has(setting) })
    and (every setting in other.missing_settings { @missing_settings.has(setting) })
}

pub spec fn Past.has_codes_of(self, other: Past) -> Bool {
  every pair in other.codes { @codes.has(pair) }
}

// Whether each of these settings counts as rejected that had another code in the earlier past.
pub spec fn Past.heeds_new_codes(self, earlier: Past, settings: Map<Text, u8>) -> Bool {
  every pair in earlier.codes {
    if settings.get(pair.0) is some(code) and code != pair.1 { @missing_settings.has(code) }
  }
}

pub fn Past.add(edit self, other: Past) {
  require @spent_mj >= 0 and other.spent_mj >= 0
  claim @covers(old self) and @covers(other)
  claim @has_codes_of(old self) and @has_codes_of(other)

  @spent_mj += other.spent_mj
  @failed_settings.add_all(other.failed_settings)
  @missing_settings.add_all(other.missing_settings)
  @codes.add_all(other.codes)
}

// Takes the worse of its own past and this one, which may already include it.
pub fn Dialogue.inherit(edit self, past: Past) {
  claim @past().covers(past) and @past().covers(old @past())
  claim @past().has_codes_of(past) and @past().has_codes_of(old @past())

  @spent_mj = max(@spent_mj, past.spent_mj)
  @backlog.inherit(past.failed_settings, past.missing_settings)
  @codes.add_all(past.codes)
}

// Takes the codes that the site file gives the settings now. A setting whose code has changed
// counts as rejected, since none of its commands so far has gone to the new one.
pub fn Dialogue.adopt_codes(edit self, settings: Map<Text, u8>) {
  claim @past().covers(old @past()) and @past().heeds_new_codes(old @past(), settings)
  claim @backlog.waiting() == old @backlog.waiting()

  // These codes are remembered in place of their settings' old ones, and no other is forgotten.
  claim every name, code in settings { @codes.has((name, code)) }
  claim every pair in old @codes {
    @codes.has(pair) == ((settings.get(pair.0) else pair.1) == pair.1)
  }

  for (name, last) in @codes {
    if settings.get(name) is some(code) and code != last { @backlog.note_missing(code) }
  }

  @codes.retain(((name, last)) => (settings.get(name) else last) == last)
  for name, code in settings { @codes.add((name, code)) }
}

pub fn Dialogue.assume_values(edit self, values: Map<u8, i32>) {
  claim identical(@past(), old @past()) and identical(@backlog.known_values, values)

  @backlog.assume_values(values)
}

// Makes the waiting actions that have these codes unsafe to repeat. This is for the start of a run,
// when any open frame is as good as lost.
pub fn Dialogue.mark_unsafe(edit self, codes: Set<u8>, edit reports: List<Report>) {
  claim identical(@past(), old @past())
  claim every entry in @backlog.waiting() {
    if entry.command.task is :run(action) and codes.has(action.code) { not action.safe_to_repeat }
  }

  // Each command that leaves the backlog gets a report.
  claim (old reports).is_prefix_of(reports)
  claim @backlog.waiting().size + reports.size == old (@backlog.waiting().size + reports.size)

  var at = 0
  while at < @backlog.entries.size {
    if @backlog.entries[at].command.task is :run(action)
        and action.safe_to_repeat
        and codes.has(action.code) {
      @mark_unsafe_at(at, edit reports)
    } else {
      at += 1
    }
  }
}

// An instrument only remembers an action that was sent as unsafe, so it can't be asked about one
// that has gone out as safe.
fn Dialogue.mark_unsafe_at(edit self, at: Size, edit reports: List<Report>) {
  require at < @backlog.entries.size
  proved require @backlog.waiting()[at].command.task is :run(action) and action.safe_to_repeat
  claim identical(@past(), old @past())
  claim identical(@backlog.known_values, old @backlog.known_values)
  claim identical(self, Dialogue { ..old self, backlog: @backlog, awaited: none })

  spec earlier = old @backlog.waiting()
  claim if earlier[at].open_tries > 0 {
    @backlog.waiting() == earlier.without(at)
      and reports == old reports + [:outcome(earlier[at].command.id, :unknown(:no_reply))]
  } else {
    @backlog.waiting() == earlier.with_item_at(at, earlier[at].as_unsafe())
      and reports == old reports
  }

  @awaited = none
  if @backlog.entries[at].is_under_way() {
    reports.push(@backlog.give_up(at, :no_reply))
  } else {
    @backlog.mark_unsafe(at)
  }
}
