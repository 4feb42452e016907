// Runs the scheduler against the simulated sea, and judges it by what the instruments went through.
// A witness checks each frame and outcome on the way.
// A command's value or argument is its position in the story, so each item can be traced to it.
// Only a setting that repeats an earlier value is traced by its place in its frame.
import bytes
import json
import random
import ./commands { Action, Task }
import ./lane { Outgoing }
import ./reports { Reason, Report }
import ./samples { cancel_line, if_changed, limited, urgent }
import ./scheduler { Scheduler, Stranded }
import ./sea { Happening, Percent, Sea }
import ./site { Battery, Instrument, Modem, Site }
import ./snapshot { Snapshot }
import ./timeline { Slot, Span }
import ./wire { Answer }
import ./witness { Case, Witness }

// Every instrument has settings 0 and 1, and an action for each choice of them to depend on, once
// as safe to repeat and once as not. Both kinds are named after their codes, so some share a name.
fn action_code(is_safe: Bool, depends_on: [u8]) -> u8 {
  u8((if is_safe { 0 } else { 4 }) + Set.of(depends_on).keys().sum(code => 1 << Int(code)))
}

fn equipped(take instrument: Instrument) -> Instrument {
  instrument.settings = Map.of_pairs([("code-0", u8(0)), ("code-1", 1)])
  choices: List<List<u8>> = [[], [0], [1], [0, 1]]
  for safe_to_repeat in [true, false] {
    for codes in choices {
      code = action_code(safe_to_repeat, codes)
      depends_on = codes.map(setting => "code-{setting}")
      instrument.actions["code-{code}"] = site.Action { code, safe_to_repeat, depends_on }
    }
  }

  instrument
}

// Instrument "0" has address 0, and so on.
fn site_at(ranges_m: [u32], allowance_mj: Size = 1_000_000_000) -> Site {
  var instruments = Map<Text, Instrument>()
  for address, range_m in ranges_m {
    battery = Battery { allowance_mj, wake_mj: 100, reply_byte_mj: 1 }
    instruments["{address}"] =
      equipped(Instrument { address: u8(address), range_m, turnaround_ms: 50, battery })
  }

  Site { modem: Modem { bits_per_second: 2400, preamble_ms: 100, frame_bytes: 33 }, instruments }
}

// How often a reply is held up or heard again, and how often the modem hears its own request.
data Weather { late: Percent = 0, repeated: Percent = 0, echoed: Percent = 0 }

// A frame on its way from the modem to the worker.
data Arrival { at: Int, frame: List<u8> }

type Voyage {
  site: Site,
  scheduler: Scheduler,
  saved: Snapshot = Snapshot {},  // This is saved when the worker would, and a restart has no more.
  sea: Sea,
  witness: Witness,
  rng: random.Rng,
  weather: Weather = Weather {},
  arrivals: List<Arrival> = [],
  now: Int = 0,
  started: Int = 0,  // When the scheduler's own clock was at 0.
  late_ms: Int = 0,  // How long after the start of its slot a frame is sent.
  link_ms: Int = 0,  // How long the link to the modem takes, in each direction.
  waiting: List<Outgoing> = [],
  // Of the frames sent since the restart, by address and number.
  slots: Map<(u8, u32), Slot> = Map(),
  strays: Int = 0,  // How many frames and replies fell outside the time that was booked for them.
  happenings: List<Happening> = [],
  repeats: Map<Int, Int> = Map(),  // The position of such a setting, by its place in `happenings`.
  held: Map<(u8, u8), i32> = Map(),  // The values that the instruments have, by address and code.
  planned: List<Span> = [],
}

fn voyage_to(site: Site, loss: Percent = 0, seed: u64 = 1) -> Voyage {
  Voyage {
    site,
    scheduler: Scheduler.new(site, seed),
    sea: Sea.new(site, loss, seed),
    witness: Witness.new(site),
    rng: random.new(seed +% 1),
  }
}

type Limit = Int where 1 <= it <= 30  // in seconds
type Code = u8 where it <= 1
type Kind = set(Code) | read(depends_on: List<Code>) | release(depends_on: List<Code>)
type LinesBack = Int where 0 <= it <= 2

data Repeat { lines_back: LinesBack, has_field: Bool, is_urgent: Bool, limit: Limit? }

fn Voyage.give(
  edit self,
  address: u8,
  kind: Kind,
  is_refused: Bool = false,
  is_urgent: Bool = false,
  limit: Limit? = none,
) {
  position = @witness.cases.size
  value = i32(if is_refused { -1 - position } else { position })
  task: Task = match kind {
    :set(code) => :set(code, value)
    :read(codes) | :release(codes) => {
      code = action_code(kind is :read(_), codes.map(setting => u8(setting)))
      action = @site.instruments[@name_at(address)].actions["code-{code}"]
      names = action.depends_on else panic("each action here has a list")
      depends_on = [u8(0), 1].filter(setting => names.has("code-{setting}"))
      :run(Action { code, argument: value, safe_to_repeat: action.safe_to_repeat, depends_on })
    }
  }

  @give_task(address, task, is_urgent, limit)
}

// Sets the value of a recent line for this setting again, or a new one if there's no such line.
fn Voyage.repeat(edit self, address: u8, code: u8, repeat: Repeat) {
  lines = @witness.cases.filter(
    case => case.address == address and case.task is :set(set, _) and set == code
  )
  task =
    lines.get(lines.size - 1 - repeat.lines_back)?.task else :set(code, i32(@witness.cases.size))
  @give_task(address, task, repeat.is_urgent, repeat.limit, repeat.has_field)
}

fn Voyage.give_task(
  edit self,
  address: u8,
  task: Task,
  is_urgent: Bool,
  limit: Limit?,
  has_field: Bool = false,
) {
  position = @witness.cases.size
  var line = line_for(position, @name_at(address), task)
  if has_field { line = if_changed(line) }
  if is_urgent { line = urgent(line) }
  if limit is some(seconds) { line = limited(line, seconds) }
  @witness.see_command(
    address,
    task,
    is_urgent,
    limit.map(seconds => @now + 1000 * seconds),
    has_field,
  )
  @scheduler.read_line(line)
  expect @scheduler.reports.first() == :queued("{position}")
  @save_and_print()
  @witness.place_latest()
}

// The ways to spoil a line. Those that leave it naming its setting have to hold back later actions.
table Flaw            | names_setting: Bool | good: Str        | bad: Str {
  quoted_value        | true                | `"value":VALUE`  | `"value":"VALUE"`
  huge_value          | true                | `"value":VALUE`  | `"value":1e999`
  no_value            | true                | `,"value":VALUE` | ""
  two_values          | true                | `"value":`       | `"value":1,"value":`
  no_id               | true                | `"id":"ID",`     | ""
  two_ids             | true                | `"id":`          | `"id":"x","id":`
  numeric_id          | true                | `"id":"ID"`      | `"id":ID`
  half_a_character    | true                | `"id":"ID"`      | `"id":"\ud800","note":1`
  unknown_field       | true                | `"value":`       | `"vaule":`
  bad_urgency         | true                | `"value":`       | `"urgent":"yes","value":`
  no_time             | true                | `"value":`       | `"expires_in_s":0,"value":`
  bad_if_changed      | true                | `"value":`       | `"if_changed":1,"value":`
  also_a_cancellation | true                | `"value":`       | `"cancel":"0","value":`
  also_an_action      | true                | `"value":`       | `"run":"code-0","value":`
  unknown_setting     | false               | `"set":"`        | `"set":"no-`
  unknown_instrument  | false               | `"instrument":"` | `"instrument":"no-`
  run_for_set         | false               | `"set":`         | `"run":`
  cut_short           | false               | `VALUE}`         | "VALUE"
}

// The line has the id that the next command will get, since it mustn't use that up.
fn Voyage.give_flawed(edit self, address: u8, code: u8, flaw: Flaw) {
  position = @witness.cases.size
  id = if flaw.names_setting { position + 1 } else { position }
  task: Task = :set(code, i32(position))
  good = flaw.good.replace("ID", "{id}").replace("VALUE", "{position}")
  bad = flaw.bad.replace("ID", "{id}").replace("VALUE", "{position}")

  if flaw.names_setting { @witness.see_rejected(address, task) }
  @scheduler.read_line(line_for(id, @name_at(address), task).replace(good, bad))
  expect @scheduler.reports[..] is [:rejected(_, _)]
  @save_and_print()
}

// Returns the position of a command that has been queued, if any has.
fn Voyage.pick(self, choice: u8) -> Int? {
  var queued = List<Int>()
  for position, case in @witness.cases {
    if not case.is_rejected { queued.push(position) }
  }

  if queued.is_empty() { none } else { queued[choice % queued.size] }
}

// The answer holds the outcome that was printed for this very command, if one has been.
fn Voyage.send_again(edit self, position: Int) {
  case = copy @witness.cases[position]
  id_field = `"id":"` + "{position}" + `",`
  printed = case.outcome.map(outcome => Report.outcome("{position}", outcome).line())
  outcome = printed.map(text => `,"outcome":` + text.trim().replace(id_field, "")) else ""

  // The witness isn't told, since a duplicate mustn't change its command.
  var line = line_for(position, @name_at(case.address), case.task)
  if case.task is :set(_, _) and @rng.below(2) == 0 { line = if_changed(line) }
  @scheduler.read_line(if @rng.below(2) == 0 { line } else { limited(urgent(line), 1) })
  expect @scheduler.reports.map(report => report.line())
    == ["\{{id_field}\"status\":\"duplicate\"{outcome}}\n"]
  @save_and_print()
}

// A command that has an outcome keeps it. Any other is withdrawn, and ends unless it's under way.
fn Voyage.cancel(edit self, position: Int) {
  case = copy @witness.cases[position]
  @scheduler.read_line(cancel_line("{position}"))
  if case.outcome is some(outcome) {
    expect @scheduler.reports == [:already_finished("{position}", outcome)]
  } else {
    @witness.see_withdrawal(position, :cancelled)
    expect @scheduler.reports.first() == :cancelling("{position}")
    expect @scheduler.reports.size == if case.open > 0 { 1 } else { 2 }
  }

  @save_and_print()
}

// Cancels one of the commands that an instrument has waiting, if it has any.
fn Voyage.cancel_waiting(edit self, address: u8, choice: u8) {
  waiting = @witness.waiting(address)
  if not waiting.is_empty() { @cancel(waiting[choice % waiting.size]) }
}

type Difference = instrument | kind | name | number

// Sends a line that has a command's id, and differs from it in just one way.
fn Voyage.reuse_id(edit self, position: Int, difference: Difference) {
  case = copy @witness.cases[position]
  address = if difference is :instrument { (case.address + 1) % 3 } else { case.address }
  fresh = i32(@witness.cases.size)
  task: Task = match (difference, case.task) {
    (:instrument, same) => same
    (:kind, :set(code, argument)) =>
      :run(Action { code, argument, safe_to_repeat: true, depends_on: [] })
    (:kind, :run(action)) => :set(action.code % 2, action.argument)
    (:name, :set(code, value)) => :set(code ^ 1, value)
    (:name, :run(action)) => :run(Action { ..action, code: action.code ^ 1 })
    (:number, :set(code, _)) => :set(code, fresh)
    (:number, :run(action)) => :run(Action { ..action, argument: fresh })
  }

  if task is :set(_, _) { @witness.see_rejected(address, task) }
  @scheduler.read_line(line_for(position, @name_at(address), task))
  expect @scheduler.reports[..] is [:rejected(_, invalid)] and invalid.id == "{position}"
  @save_and_print()
}

fn Voyage.name_at(self, address: u8) -> Text {
  @site.instruments.keys().first_where(name => @site.instruments[name].address == address)
    else panic("no instrument leaves")
}

fn line_for(id: Int, instrument: Str, task: Task) -> Text {
  line = json.object().put("id", "{id}").put("instrument", instrument)
  match task {
    :set(code, value) => line.put("set", "code-{code}").put("value", value).finish()
    :run(action) => line.put("run", "code-{action.code}").put("argument", action.argument).finish()
  }
}

// The witness has already seen the first `seen` reports.
fn Voyage.save_and_print(edit self, has_changed: Bool = false, seen: Size = 0) {
  if has_changed or not @scheduler.reports.is_empty() { @saved = @scheduler.snapshot() }
  for report in @scheduler.reports[seen..] {
    :outcome(id, outcome) = report else continue
    @witness.see_outcome(id, outcome)
    if outcome is :unchanged {
      case = @witness.cases[id.to_int() else panic("an id is a position")]
      expect case.task is :set(code, value) and @held.get((case.address, code)) == value
    }
  }

  @scheduler.note_printed()
}

// Like the worker, a story does this before it reads a line or packs a frame.
fn Voyage.expire(edit self) {
  ending = @witness.see_time(@now)
  @save_and_print(@scheduler.expire(@now - @started, Moment.from_ms(@now)))
  expect ending.all(position => @witness.cases[position].outcome == :not_run(:expired))
}

fn Voyage.hear(edit self, frame: [u8]) {
  if wire.decode_reply(frame) is some(reply) { @witness.see_reply(reply) }
  @scheduler.hear(@now - @started, frame)
  @save_and_print()
}

// With this chance, has the frame heard later: a moment later, or several retries later.
fn Voyage.may_delay(edit self, chance: Percent, frame: [u8]) -> Bool {
  if @rng.below(100) >= chance { return false }
  longest_ms = [1, 500, 10_000, 100_000][@rng.below(4)]
  @arrivals.push(Arrival { at: @now + @rng.below(longest_ms), frame })
  true
}

fn Voyage.note_sound(edit self, start: Int, end: Int, booked: Span) {
  if start - @started < booked.start or end - @started > booked.end { @strays += 1 }
}

fn Voyage.time_reply(edit self, frame: [u8]) {
  reply = wire.decode_reply(frame) else panic("the sea damages nothing")
  Slot { transmission, window } = @slots.get((reply.address, reply.number)) else return

  // A close instrument may begin to answer during the guard after its own request.
  start = if window.start == transmission.end { transmission.start } else { window.start }
  @note_sound(@now - sea.duration_ms(@site.modem, frame), @now, Span { start, end: window.end })
}

fn Voyage.transmit(edit self, outgoing: Outgoing) {
  Outgoing { request, slot, .. } = outgoing
  frame = request.encode()
  start = @now + @link_ms
  @note_happenings(request.address, @sea.transmit(start, frame))
  @note_sound(start, start + sea.duration_ms(@site.modem, frame), slot.transmission)
  @slots[(request.address, request.number)] = slot
  @scheduler.note_sent(request.address, @now - @started)
  _ = @may_delay(@weather.echoed, frame)
}

fn Voyage.note_happenings(edit self, address: u8, happenings: [Happening]) {
  var at = 0
  for happening in happenings {
    if happening is :carried_out(_, :set(code, value), answer) {
      position = @witness.batch(address)[at]
      if position != position_for(value) { @repeats[@happenings.size] = position }
      if answer is :done(_) { @held[(address, code)] = value }
    }

    if happening is :carried_out(_, _, _) { at += 1 }
    @happenings.push(happening)
  }
}

fn position_for(value: i32) -> Int {
  if value < 0 { -1 - value } else { Int(value) }
}

// Returns whether the worker heard anything.
fn Voyage.listen(edit self) -> Bool {
  for frame in @sea.receive(@now) {
    @time_reply(frame)
    _ = @may_delay(@weather.repeated, frame)
    if not @may_delay(@weather.late, frame) {
      @arrivals.push(Arrival { at: @now + @link_ms, frame })
    }
  }

  pending = @arrivals.size
  while @arrivals.find_where(each => each.at <= @now) is some(at) {
    @hear(@arrivals.remove(at).frame)
  }

  @arrivals.size < pending
}

fn Voyage.step(edit self) {
  @expire()
  now = @now - @started
  var missed = Set<u8>()
  while @waiting.find_where(each => each.slot.transmission.start + @late_ms <= now) is some(at) {
    outgoing = @waiting.remove(at)
    if now > outgoing.slot.transmission.start + @late_ms {
      missed.add(outgoing.request.address)
      @scheduler.note_missed(outgoing.request.address)
    } else {
      @transmit(outgoing)
    }
  }

  @save_and_print(@scheduler.pack(now))
  for outgoing in @scheduler.book(now) {
    if not missed.has(outgoing.request.address) { @witness.see_request(outgoing.request) }
    @planned.extend([outgoing.slot.transmission, outgoing.slot.window])
    @waiting.push(outgoing)
  }
}

// Runs until `end`, or until nothing more will happen.
fn Voyage.run(edit self, end: Int = Int.max_value(), stops_at_reply: Bool = false) {
  loop {
    if @listen() and stops_at_reply { return }
    @step()
    var times = @waiting.map(outgoing => @started + outgoing.slot.transmission.start + @late_ms)
    if @scheduler.deadline() is some(deadline) { times.push(@started + deadline) }
    if @scheduler.next_expiry() is some(deadline) { times.push(@started + deadline) }
    if @sea.deadline() is some(deadline) { times.push(deadline) }
    times.extend(@arrivals.map(arrival => arrival.at))

    next = times.min() else return
    if next > end { return }
    @now = max(@now, next)
  }
}

fn Voyage.judge_plan(self) {
  spans = @planned.sorted_by(span => span.start)
  for at in 1..spans.size { expect spans[at - 1].end <= spans[at].start }
}

fn Voyage.restart(edit self) {
  @judge_plan()
  ending = @witness.see_restart(@site)
  saved = bytes.try_decode<Snapshot>(bytes.encode(@saved))
  @scheduler = Scheduler.new(
    @site,
    @rng.next(),
    saved else panic("a snapshot reads back"),
    Moment.from_ms(@now),
  )

  // It prints the last saved reports on commands again, unchanged.
  repeated = @saved.reports.filter(report => report is :queued(_) | :cancelling(_) | :outcome(_, _))
  expect @scheduler.reports.first_items(repeated.size) == repeated
  @save_and_print(has_changed: true, seen: repeated.size)
  expect ending.all(position => @witness.cases[position].outcome == :not_run(:site_changed))
  (@started, @waiting, @planned, @slots) = (@now, [], [], Map())
}

// The sea and the witness know an instrument by its address, so to them this is a plain restart.
fn Voyage.rename(edit self, address: u8, name: Str) {
  earlier = @name_at(address)
  if name == earlier { return }
  var site = @site
  site.instruments[name] = site.instruments.swap_remove(earlier) else panic("it was there")
  if @witness.waiting(address).is_empty() {
    @site = site
    @restart()
  } else {
    expect Scheduler.new(site, 0, @saved) fails Stranded(e) and e.instrument == earlier
  }
}

// Restarts with an action marked as unsafe if it began as safe, and as safe if it began as unsafe.
fn Voyage.correct(edit self, address: u8, code: u8) {
  @site.instruments[@name_at(address)].actions["code-{code}"].safe_to_repeat = code >= 4
  @restart()
}

// Restarts with an action depending on these settings, whichever it began with.
fn Voyage.redefine(edit self, address: u8, code: u8, settings: [Code]) {
  @site.instruments[@name_at(address)].actions["code-{code}"].depends_on =
    settings.map(setting => "code-{setting}")
  @restart()
}

fn value_of(case: Case?) -> i32? {
  if case?.task is some(:set(_, value)) { value } else { none }
}

// What the instruments did: every answer that they gave to each command, and the values that their
// settings were left with, by address and code.
type Replay { answers: List<List<Answer>>, settings: Map<(u8, u8), i32> = Map() }

fn Voyage.replay(self) -> Replay {
  cases = @witness.cases
  var replay = Replay { answers: List.filled(cases.size, List<Answer>()) }
  var newest = Map<u8, Int>()
  for at, happening in @happenings {
    :carried_out(address, item, answer) = happening else continue
    :set(code, value) | :run(code, value) | :run_once(code, value) = item else continue
    position = @repeats.get(at) else position_for(value)
    expect cases[position].address == address

    // Apart from repeats, only an urgent command reaches its instrument before an older one.
    if replay.answers[position].is_empty() {
      expect position > (newest.get(address) else -1)
      if not cases[position].is_urgent { newest[address] = position }
    }

    replay.answers[position].push(answer)
    if answer is not :done(_) { continue }
    match cases[position].task {
      :set(_, _) => replay.settings[(address, code)] = value
      :run(action) => for setting in action.depends_on {
        intended = value_of(@witness.last_setting(address, setting, position))
        expect replay.settings.get((address, setting)) == intended
      }
    }
  }

  replay
}

fn judge_outcome(case: Case, answers: [Answer]) {
  if case.is_rejected {
    expect answers.is_empty()
    return
  }

  runs = answers.count(answer => answer is :done(_))
  if case.task is :run(action) and not action.safe_to_repeat { expect answers.size <= 1 }
  match case.outcome else panic("every command gets an outcome") {
    :done(result) => expect answers.last() == :done(result else 0)
    :refused(refusal) =>
      expect answers.last() == :refused(refusal.error) and (runs == 0 or refusal.may_have_run)
    :replaced(_) | :not_run(_) | :unchanged => expect answers.is_empty()
    :unknown(_) => expect answers.size <= case.open
  }
}

// A setting is left with the last value that was reported as done or unchanged, or else with a
// later one that the operator was told may have been carried out.
fn Voyage.judge_setting(self, address: u8, setting: u8, found: i32?) {
  var possible: List<i32?> = [none]
  for case in @witness.cases {
    :set(code, value) = case.task else continue
    if case.address != address or code != setting { continue }
    match case.outcome {
      some(:done(_) | :unchanged) => possible = [value]
      some(:refused(refusal)) if refusal.may_have_run => possible.push(value)
      some(:unknown(_)) => possible.push(value)
      else => {}
    }
  }

  expect possible.has(found)
}

fn Voyage.finish_and_judge(edit self) {
  @run()
  expect @scheduler.is_finished()
  @judge_plan()

  replay = @replay()
  for position, case in @witness.cases { judge_outcome(case, replay.answers[position]) }
  for _, instrument in @site.instruments {
    address = instrument.address
    expect @sea.spent_mj(address) <= instrument.battery.allowance_mj
    for code in [u8(0), 1] {
      @judge_setting(address, code, replay.settings.get((address, code)))
    }
  }
}

fn Voyage.count_done(self) -> Int { @witness.cases.count(case => case.outcome is some(:done(_))) }

type Address = u8 where it <= 2
type Pause = Int where 0 <= it <= 20_000
type Lateness = Int where 0 <= it <= 100

table Suffix | text: Str {
  plain      | ""
  north      | "-north"
  south      | "-south"
}

type ActionCode = u8 where it <= 7

// A line may be read between a reply and the next frame, when a command has just stopped being
// under way.
type Timing = at_once | at_reply

fn Voyage.act(edit self, timing: Timing, action: fn(edit Voyage)) {
  if timing is :at_reply { @run(stops_at_reply: true) }
  @expire()
  action(edit self)
  if timing is :at_reply { @step() }
}

type Step =
  | give(Address, Kind)
  | give_bad(Address, Kind)
  | give_flawed(Address, Code, Flaw)
  | hurry(Address, Kind, Timing)
  | give_limited(Address, Kind, Limit, is_urgent: Bool)
  | repeat(Address, Code, Repeat)
  | cancel(choice: u8)
  | cancel_waiting(Address, choice: u8, Timing)
  | send_again(choice: u8)
  | reuse_id(choice: u8, Difference)
  | wait(Pause)
  | reset(Address)
  | restart
  | correct(Address, ActionCode)
  | redefine(Address, ActionCode, List<Code>)
  | rename(Address, Suffix)

type Story = List<Step> where it.size <= 60

fn Voyage.take_step(edit self, step: Step) {
  @expire()
  match step {
    :give(address, kind) => @give(address, kind)
    :give_bad(address, kind) => @give(address, kind, is_refused: true)
    :give_flawed(address, code, flaw) => @give_flawed(address, code, flaw)
    :hurry(address, kind, timing) =>
      @act(timing, voyage => voyage.give(address, kind, is_urgent: true))
    :give_limited(address, kind, limit, is_urgent) =>
      @give(address, kind, is_urgent: is_urgent, limit: limit)
    :repeat(address, code, repeat) => @repeat(address, code, repeat)
    :cancel(choice) => if @pick(choice) is some(position) { @cancel(position) }
    :cancel_waiting(address, choice, timing) =>
      @act(timing, voyage => voyage.cancel_waiting(address, choice))
    :send_again(choice) => if @pick(choice) is some(position) { @send_again(position) }
    :reuse_id(choice, how) => if @pick(choice) is some(position) { @reuse_id(position, how) }
    :reset(address) => @sea.reset(address)
    :restart => @restart()
    :correct(address, code) => @correct(address, code)
    :redefine(address, code, settings) => @redefine(address, code, settings)
    :rename(address, suffix) => @rename(address, "{address}{suffix.text}")
    :wait(ms) => {
      end = @now + ms
      @run(end)
      @now = end
    }
  }
}

// Returns the energy that the next run would take to have been spent, on all of the instruments.
fn Voyage.charged_mj(self) -> Int {
  @saved.instruments.values().sum(saved => saved.dialogue.spent_mj)
}

type Lifetimes = List<Pause> where it.size <= 20

type Range = u32 where it <= 10_000
type Rate = u32 where 20 <= it <= 100_000
type Guard = u32 where 1 <= it <= 300
type FrameBytes = u8 where it >= 15
type Speed = u32 where 1400 <= it <= 1600
type Small = u32 where it <= 500

data Survey { range_m: Range, range_error_m: Small, turnaround_ms: Small, battery: Battery }

data Plan {
  bits_per_second: Rate,
  preamble_ms: Small,
  frame_bytes: FrameBytes,
  guard_ms: Guard,
  sound_speed_m_per_s: Speed,
  surveys: [Survey; 3],
}

fn site_for(plan: Plan) -> Site {
  Plan { bits_per_second, preamble_ms, frame_bytes, guard_ms, sound_speed_m_per_s, surveys } = plan
  var instruments = Map<Text, Instrument>()
  for at, survey in surveys {
    Survey { range_m, range_error_m, turnaround_ms, battery } = survey
    instruments["{at}"] =
      equipped(Instrument { address: u8(at), range_m, range_error_m, turnaround_ms, battery })
  }

  modem = Modem { bits_per_second, preamble_ms, frame_bytes, guard_ms }
  Site { modem, sound_speed_m_per_s, instruments }
}

// During a stall the worker does nothing, so it hears replies late and misses slots.
type RoughStep = plain(Step) | move(Address, Range) | stall(Pause)

type RoughStory = List<RoughStep> where it.size <= 60
type Tries = u32 where 1 <= it <= 8

data Conditions {
  loss: Percent,
  fickleness: Percent,
  weather: Weather,
  max_tries: Tries,
  seed: u64,
}

fn rough_voyage(conditions: Conditions, allowance_mj: Size) -> Voyage {
  var site = site_at([0, 900, 6000], allowance_mj)
  site.max_tries = conditions.max_tries
  var voyage = voyage_to(site, conditions.loss, conditions.seed)
  voyage.weather = conditions.weather
  voyage.sea.set_fickleness(conditions.fickleness)
  voyage
}

fn Voyage.take_rough_step(edit self, step: RoughStep) {
  match step {
    :plain(plain) => @take_step(plain)
    :move(address, range_m) => @sea.move(address, range_m)
    :stall(ms) => @now += ms
  }
}

// Returns one of the choices, each with a chance that's in proportion to its weight.
fn pick_by_weight(edit rng: random.Rng, choices: [(Int, RoughStep)]) -> RoughStep {
  var left = rng.below(choices.sum(((weight, _)) => weight))
  for (weight, step) in choices {
    if left < weight { return step }
    left -= weight
  }

  panic("the draw is below the total")
}

fn random_step(edit rng: random.Rng) -> RoughStep {
  address = Address(rng.below(3))
  code = Code(rng.below(2))
  codes = [Code(0), 1].filter(_ => rng.below(2) == 0)
  kind = [Kind.set(code), :read(codes), :release(codes)][rng.below(3)]
  action = ActionCode(rng.below(8))
  timing = Timing.all[rng.below(2)]
  limit = Limit(rng.between(1, 30))
  choice = u8(rng.below(256))
  repeat = Repeat {
    lines_back: LinesBack(rng.below(3)),
    has_field: rng.below(5) > 0,
    is_urgent: rng.below(5) == 0,
    limit: if rng.below(5) == 0 { limit } else { none },
  }

  choices: List<(Int, RoughStep)> = [
    (30, :plain(:give(address, :set(code)))),
    (30, :plain(:repeat(address, code, repeat))),
    (21, :plain(:wait(Pause(rng.below(20_001))))),
    (20, :plain(:give(address, :read(codes)))),
    (15, :plain(:give(address, :release(codes)))),
    (12, :plain(:hurry(address, kind, timing))),
    (10, :plain(:give_limited(address, kind, limit, rng.below(3) == 0))),
    (8, :plain(:cancel_waiting(address, choice % 8, timing))),
    (6, :plain(:redefine(address, action, codes))),
    (4, :plain(:correct(address, action))),
    (3, :plain(:give_bad(address, :set(code)))),
    (3, :plain(:give_flawed(address, code, Flaw.all[rng.below(Flaw.all.size)]))),
    (3, :plain(:send_again(choice))),
    (3, :plain(:reset(address))),
    (2, :plain(:cancel(choice))),
    (2, :stall(Pause(rng.below(2000)))),
    (1, :plain(:reuse_id(choice, Difference.all[rng.below(4)]))),
    (1, :plain(:rename(address, Suffix.all[rng.below(3)]))),
    (1, :plain(:restart)),
    (1, :move(address, Range(rng.below(10_001)))),
  ]

  pick_by_weight(edit rng, choices)
}

// Generated stories are short, and mostly extreme. This one keeps several commands in each frame.
fn long_rough_voyage(seed: u64) -> Voyage {
  weather = Weather { late: 15, repeated: 15, echoed: 15 }
  conditions = Conditions { loss: 20, fickleness: 10, weather, max_tries: 3, seed }
  var voyage = rough_voyage(conditions, 6500), rng = random.new(seed +% 2)
  for _ in 0..300 { voyage.take_rough_step(random_step(edit rng)) }
  voyage.finish_and_judge()
  voyage
}

fn Voyage.give_routine(edit self, rounds: Int) {
  for _ in 0..rounds {
    for address in 0..@site.instruments.size {
      for kind in [Kind.set(0), :read([0]), :set(1), :release([0, 1])] { @give(u8(address), kind) }
    }
  }
}

test "the rules hold whatever is lost" (story: Story, loss: Percent, late_ms: Lateness, seed: u64) {
  allowance_mj = each(900, 1_000_000_000)
  var voyage = voyage_to(site_at([0, 900, 6000], allowance_mj), loss, seed)
  voyage.late_ms = late_ms
  for step in story { voyage.take_step(step) }
  voyage.finish_and_judge()
  expect not voyage.happenings.has(:collision) and voyage.strays == 0
}

// Every try and query is charged for, so a run that's charged nothing has used up none.
test "a run that transmits nothing costs nothing" (
  story: Story,
  lifetimes: Lifetimes,
  loss: Percent,
  seed: u64,
) {
  var voyage = voyage_to(site_at([0, 900, 6000]), loss, seed)
  for step in story { voyage.take_step(step) }
  for lifetime in lifetimes {
    voyage.restart()
    before_mj = voyage.charged_mj()
    voyage.take_step(:wait(lifetime))
    expect voyage.slots.is_empty() == (voyage.charged_mj() == before_mj)
  }

  voyage.finish_and_judge()
}

// A slow modem or a thin guard leaves no room for a slip in a frame's duration, and an odd battery
// leaves none for one in its cost.
test "on any site, every sound keeps to its booking" (
  plan: Plan,
  story: Story,
  loss: Percent,
  seed: u64,
) {
  var voyage = voyage_to(site_for(plan), loss, seed)
  voyage.late_ms = each(0, plan.guard_ms / 2)
  voyage.link_ms = each(0, plan.guard_ms / 2)
  voyage.give_routine(2)
  for step in story { voyage.take_step(step) }
  voyage.finish_and_judge()
  expect not voyage.happenings.has(:collision) and voyage.strays == 0
}

// Replies may collide here, since they stray from their windows. The plan still mustn't overlap.
test "the rules hold in a rough sea" (story: RoughStory, conditions: Conditions) {
  var voyage = rough_voyage(conditions, each(900, 1_000_000_000))
  for step in story { voyage.take_rough_step(step) }
  voyage.finish_and_judge()
}

test "the rules hold on a long voyage in a rough sea" (seed: u64) { _ = long_rough_voyage(seed) }

// If the stories stopped reaching a case, the judge would pass it without a word.
test "a rough sea brings every kind of outcome" {
  // A battery only runs out once, so it takes several voyages to see that in the middle of a retry.
  voyages = List.filled_by(20, seed => long_rough_voyage(u64(seed)))
  cases = voyages.flat_map(voyage => voyage.witness.cases)
  for reason in Reason.all {
    expect cases.any(case => case.outcome == :unknown(reason))
    expect reason is :instrument_forgot or cases.any(case => case.outcome == :not_run(reason))
  }

  expect cases.any(case => case.outcome is some(:replaced(_)))
  expect cases.any(case => case.outcome == :unchanged)
  expect cases.any(case => case.if_changed and case.outcome is some(:done(_)))
  expect cases.any(case => case.is_outlawed)
  histories = voyages.flat_map(voyage => voyage.replay().answers)
  expect histories.any(answers => answers[..] is [:done(_), :refused(_)])
  expect histories.any(answers => answers[..] is [:refused(_), :done(_)])
  expect voyages.any(voyage => voyage.happenings.has(:collision))
}

test "a long, lossy voyage gets nearly everything done" {
  var voyage = voyage_to(site_at([300, 2000, 4500, 9000]), 20, u64(each(1..=5)))
  voyage.give_routine(25)
  voyage.finish_and_judge()
  expect voyage.count_done() >= 390 and not voyage.happenings.has(:collision)
}

test "overlapping is several times as fast as waiting for each reply" {
  ranges_m: List<u32> = [3000, 3500, 4000, 4500, 5000, 5500, 6000, 6500]
  var voyage = voyage_to(site_at(ranges_m))
  voyage.give_routine(10)
  voyage.finish_and_judge()

  // Each round takes two frames, and the sound alone takes this long for one frame at a time.
  one_by_one_ms = 20 * ranges_m.sum(range_m => Int(range_m) * 2000 / 1500)
  expect voyage.count_done() == 320 and voyage.now * 4 < one_by_one_ms
}

test "instruments that are far from their surveyed ranges are found" {
  var voyage = voyage_to(site_at([300, 2000, 9000]))
  voyage.sea.move(0, 9500)
  voyage.sea.move(2, 100)
  voyage.give_routine(10)
  voyage.finish_and_judge()
  expect voyage.count_done() == 120

  // By now they're known well enough that nothing collides.
  learning = voyage.happenings.count(happening => happening is :collision)
  voyage.give_routine(10)
  voyage.finish_and_judge()
  expect voyage.happenings.count(happening => happening is :collision) == learning
}

// Only a command at the front of the queue could have used up its tries, until one could be passed.
test "a command that's passed after its last try gets no more" {
  var site = site_at([900])
  site.max_tries = 1
  var voyage = voyage_to(site)
  voyage.give(0, :release([]))

  // The frame is packed and never sent, so a status query finds that the action didn't run.
  _ = voyage.scheduler.pack(0)
  voyage.witness.see_request(voyage.scheduler.book(0)[0].request)
  voyage.save_and_print(has_changed: true)
  voyage.restart()
  voyage.take_step(:hurry(0, :set(0), :at_reply))
  voyage.finish_and_judge()
  expect voyage.witness.cases.map(case => case.outcome) == [:not_run(:no_reply), :done(none)]
}
