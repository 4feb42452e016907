// The conversation with one instrument: what to send next, and what its replies mean. It has one
// frame open at a time, and knows nothing about time.
part queuing, packing, hearing, startup/resuming, proofs/trial

import bytes { Bytes }
import ./backlog {
  Backlog, Cause, Entry, asks_for, ending_marks, sweep_reports, first_are_kept, hurried_order,
  latest_set, must_follow, positions, under_way_count, is_batch, is_on_its_way, is_replaceable,
  is_set_by, value_after,
}
import ./commands { Command }
import ./reports { Outcome, Reason, Refusal, Report }
import ./site { Battery }
import ./startup/pasts { Past }
import ./wire { Answer, Item, Reply }

// A frame holds the first commands of the backlog, or asks about the action at a position in it.
type Frame = batch(size: Size) | query(at: Size)

pub type Dialogue {
  pub readonly backlog: Backlog = Backlog.new(),
  pub readonly spent_mj: Int = 0,
  pub readonly number: u32,  // of this run's latest frame
  awaited: Frame? = none,    // That frame, until it's answered or taken as lost.
  batch_number: u32 = 0,     // of the latest frame that held commands
  queries: Size = 0,         // How many have been sent since that one.
  // The name and last code of every setting that the instrument has had, even one that has left the
  // site file. A name has several if the instrument has inherited pasts that disagree.
  pub readonly codes: Set<(Text, u8)> = Set(),
}
  // The positions in an open frame are still those of the commands that it was packed for.
  claim if @awaited is some(:batch(size)) {
    is_on_its_way(@backlog.entries, size) and @batch_number == @number
  }
  claim if @awaited is some(:query(at)) {
    at < @backlog.entries.size and @backlog.entries[at].is_in_doubt()
  }

pub Dialogue is Bytes

pub fn Dialogue.new(number: u32) -> Dialogue { Dialogue { number } }

pub fn Dialogue.is_finished(self) -> Bool { @backlog.entries.is_empty() }
pub fn Dialogue.is_awaiting(self) -> Bool { @awaited is not none }

// Whether these are the items of the open frame, so that its reply is read as an answer to them.
pub spec fn Dialogue.awaits_answers_to(self, items: [Item]) -> Bool {
  match @awaited {
    some(:batch(size)) => items.size == size and every at, item in items {
      @backlog.waiting().get(at) is some(entry) and asks_for(item, entry.command.task)
    }
    some(:query(_)) => items == [:query(@batch_number)]
    none => false
  }
}
