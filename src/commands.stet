// The commands that arrive, one line of JSON each.
import json { Json }
import ./site { Instrument, Site }

pub data Action { code: u8, argument: i32, safe_to_repeat: Bool, depends_on: List<u8> }
pub type Task = set(code: u8, value: i32) | run(Action)

pub data Command {
  id: Text,
  task: Task,
  is_urgent: Bool = false,
  expires_at: Int? = none,   // by the LimitClock
  if_changed: Bool = false,  // Whether it's a setting that needn't be sent if it has that value.
}

// What a line asks for, in its own words. Two lines are the same command if these are equal,
// whatever the site file said about those names each time.
pub data Order { instrument: Text, subject: Subject, number: i32 }
pub type Subject = setting(Text) | action(Text)

// Claims use these three as well as code does, so each has a claim that pins its meaning.
pub fn Task.sets(self, setting: u8) -> Bool {
  claim result == match self {
    :set(code, _) => code == setting
    :run(_) => false
  }

  self is :set(code, _) and code == setting
}

pub fn Task.depends_on(self, setting: u8) -> Bool {
  claim result == match self {
    :set(_, _) => false
    :run(action) => action.depends_on.has(setting)
  }

  self is :run(action) and action.depends_on.has(setting)
}

pub fn Task.is_unsafe_to_repeat(self) -> Bool {
  claim result == match self {
    :set(_, _) => false
    :run(action) => not action.safe_to_repeat
  }

  self is :run(action) and not action.safe_to_repeat
}

type Id = Text where not it.is_empty(), "can't be empty"

type Seconds = Int where 1 <= it <= 100_000_000

data Line {
  id: Id,
  instrument: Text,
  set: Text?,
  value: i32?,
  run: Text?,
  argument: i32?,
  urgent: Bool = false,
  expires_in_s: Seconds??,  // This tells a null, which is a bad value, from a missing field.
  if_changed: Bool??,
}

Line is Json

pub data Invalid { id: Text?, problem: Text }

pub type Input = command(Order, Command) | cancellation(id: Text)

// A line is a cancellation if it has a `cancel` field, and otherwise it has to be a command.
pub fn parse(site: Site, text: [u8], now_ms: Int) -> Input {
  if has_cancel_field(text) { return :cancellation(parse_cancellation(text)) }
  (order, command) = parse_command(site, text, now_ms)
  :command(order, command)
}

// Returns what the line asks for, and the command with its names looked up. Its time limit counts
// from `now_ms`.
fn parse_command(site: Site, text: [u8], now_ms: Int) -> (Order, Command) {
  line = json.decode_strict<Line>(text) catch e {
    fail Invalid { id: find_id(text), problem: "{e}" }
  }

  instrument = site.instruments.get(line.instrument) else fail line.invalid("no such instrument")
  (subject, number) = line.subject_and_number()
  task = line.task_for(subject, number, instrument)
  (expires_at, if_changed) = (line.expiry(now_ms), line.is_only_if_changed())
  order = Order { instrument: line.instrument, subject, number }
  (order, Command { id: line.id, task, is_urgent: line.urgent, expires_at, if_changed })
}

fn Line.is_only_if_changed(self) -> Bool {
  given = @if_changed else return false
  if @set is none { fail @invalid("if_changed is only for a setting") }
  given else fail @invalid("if_changed can't be null")
}

fn Line.expiry(self, now_ms: Int) -> Int? {
  given = try @expires_in_s
  seconds = given else fail @invalid("expires_in_s can't be null")
  now_ms + 1000 * seconds
}

fn Line.subject_and_number(self) -> (Subject, i32) {
  match (@set, @value, @run, @argument) {
    (some(name), some(value), none, none) => (:setting(name), value)
    (none, none, some(name), argument) => (:action(name), argument else 0)
    else => fail @invalid("expected either set and value, or run and an optional argument")
  }
}

fn Line.task_for(self, subject: Subject, number: i32, instrument: Instrument) -> Task {
  match subject {
    :setting(name) => {
      code = instrument.settings.get(name) else fail @invalid("no such setting")
      :set(code, number)
    }
    :action(name) => {
      action = instrument.actions.get(name) else fail @invalid("no such action")
      :run(Action {
        code: action.code,
        argument: number,
        safe_to_repeat: action.safe_to_repeat,
        depends_on: instrument.dependencies(action),
      })
    }
  }
}

fn Line.invalid(self, problem: Str) -> Invalid { Invalid { id: @id, problem } }

data Cancellation { cancel: Text }
data JustCancel { cancel: json.RawJson }

Cancellation is Json
JustCancel is Json

fn has_cancel_field(text: [u8]) -> Bool {
  // This spares a command a second decoding. JSON can also spell each of those letters as \u006X.
  if not text.contains(`"cancel"`) and not text.contains(`\u006`) { return false }

  text.utf8() is some(line) and json.try_decode<JustCancel>(line) is not none
}

// Returns the id that the line cancels.
fn parse_cancellation(text: [u8]) -> Text {
  cancellation = json.decode_strict<Cancellation>(text) catch e {
    fail Invalid { id: find_id(text), problem: "{e}" }
  }

  cancellation.cancel
}

// Returns the settings that a rejected line was meant to change, by address and code. There's one
// at most, unless the line has `instrument` or `set` more than once.
pub fn settings_named(site: Site, text: [u8]) -> List<(u8, u8)> {
  options = json.Options { allow_duplicates: true, keep_deeper_raw: true }
  line = json.parse_with(text, options) catch _ { return [] }
  names = texts_at(line, "set")
  var settings = List<(u8, u8)>()
  for instrument_name in texts_at(line, "instrument") {
    instrument = site.instruments.get(instrument_name) else continue
    for name, code in instrument.settings {
      if names.has(name) { settings.push((instrument.address, code)) }
    }
  }

  settings
}

fn texts_at(line: json.Doc, field: Str) -> Set<Text> {
  var texts = Set<Text>()
  for member in line.root().as_object() else json.no_members {
    if member.name == field and member.value.as_text() is some(text) { texts.add(text) }
  }

  texts
}

data JustId { id: Text }

JustId is Json

// A line that's wrong in some other way may still say which command it was meant to be.
fn find_id(text: [u8]) -> Text? { json.try_decode<JustId>(try text.utf8())?.id }
