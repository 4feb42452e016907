// What the worker says about each command, one line of JSON each.
import bytes { Bytes }
import json
import ./commands { Invalid }

pub type Reason =
  | battery
  | no_reply
  | setting_failed
  | instrument_forgot
  | cancelled
  | expired
  | site_changed

// `may_have_run` says that an earlier try went unanswered, and perhaps wasn't refused.
pub data Refusal { error: i32, may_have_run: Bool = false }

pub type Outcome =
  | done(i32?)  // with an action's result
  | refused(Refusal)
  | replaced(Text)   // by the newer setting with this id
  | not_run(Reason)  // It certainly wasn't carried out.
  | unknown(Reason)  // It may have been.
  | unchanged        // It's a setting that wasn't sent, since the instrument had that value.

// Whether the command may have been carried out, though it isn't known to have been.
pub fn Outcome.is_uncertain(self) -> Bool {
  self is :unknown(_) or (self is :refused(refusal) and refusal.may_have_run)
}

pub type Report =
  | queued(id: Text)
  | outcome(id: Text, Outcome)
  | duplicate(id: Text)
  | repeated(id: Text, Outcome)  // a duplicate of a command that has this outcome
  | rejected(line_number: Int, Invalid)
  | cancelling(id: Text)
  // It's too late to cancel this command. An old id may have no outcome on record.
  | already_finished(id: Text, Outcome?)

// State folders have these two under their first names.
pub Report is Bytes {
  outcome as "finished"
  already_finished as "too_late"
}

// Whether this tells of a change to a command, and doesn't only answer a line.
pub fn Report.is_news(self) -> Bool { self is :queued(_) | :cancelling(_) | :outcome(_, _) }

pub fn Report.line(self) -> Text {
  fields = match self {
    :queued(id) => begin(id, "queued")
    :outcome(id, outcome) => outcome.fields(id)
    :duplicate(id) => begin(id, "duplicate")
    :repeated(id, outcome) => begin(id, "duplicate").object("outcome", outcome.fields(none))
    :cancelling(id) => begin(id, "cancelling")
    :already_finished(id, none) => begin(id, "finished")
    :already_finished(id, some(outcome)) =>
      begin(id, "finished").object("outcome", outcome.fields(none))
    :rejected(line_number, invalid) =>
      begin(invalid.id, "rejected").put("line", line_number).put("problem", invalid.problem)
  }

  "{fields.finish()}\n"
}

fn Outcome.fields(self, id: Str?) -> json.Writer {
  match self {
    :done(none) => begin(id, "done")
    :done(some(value)) => begin(id, "done").put("result", value)
    :refused(refusal) =>
      begin(id, "refused").put("error", refusal.error).put("may_have_run", refusal.may_have_run)
    :replaced(newer) => begin(id, "replaced").put("by", newer)
    :not_run(reason) => begin(id, "not_run").put("reason", reason.name)
    :unknown(reason) => begin(id, "unknown").put("reason", reason.name)
    :unchanged => begin(id, "unchanged")
  }
}

fn begin(id: Str?, status: Str) -> json.Writer {
  fields = if id is some(known) { json.object().put("id", known) } else { json.object() }
  fields.put("status", status)
}
