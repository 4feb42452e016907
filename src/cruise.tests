// Stories of one instrument whose operator keeps correcting the site file, or putting back copies
// of the state folder. Unlike a voyage, they're judged by the operator's names for things, since
// the codes don't stay put.
// A command's id is its position in the story, and so is its value or argument.
import bytes
import random
import ./reports { Outcome }
import ./samples { action_line, cancel_line, demo_site, setting_line, urgent, with_field }
import ./scheduler { Scheduler }
import ./sea { Sea }
import ./site { Action, Instrument, Site }
import ./snapshot { Snapshot }
import ./wire { Answer, Item }

type Setting = gain | delay | depth
type Job = read | release
type Code = u8 where it <= 3

// A setting has no value if its line was rejected, or if this stands for a change of its code.
type Line = set(name: Text, code: u8, value: i32?) | run(Job)

type Cruise {
  name: Text = "lander",
  instrument: Instrument,
  scheduler: Scheduler,
  sea: Sea,
  rng: random.Rng,
  now: Int = 0,
  lines: List<Line> = [],
  outcomes: Map<Int, Outcome> = Map(),
  codes: Map<Text, u8>,            // The code that each setting last had.
  held: Map<u8, i32> = Map(),      // The values that the instrument has.
  results: List<(i32, i32)> = [],  // Each value or argument that it has taken, and its answer.
  numbers: Set<u32> = Set(),       // Those of all the frames so far.
  has_gone_back: Bool = false,     // After that, the worker can't know which values are outdated.
}

fn site_with(name: Str, instrument: Instrument) -> Site {
  Site { ..demo_site(), instruments: Map.of_pairs([(copy name, instrument)]) }
}

fn new_cruise(seed: u64) -> Cruise {
  var instrument = copy demo_site().instruments["lander"]
  instrument.battery.allowance_mj = 1_000_000_000
  instrument.settings = Map.of_pairs([("gain", u8(0)), ("delay", 1)])
  instrument.actions = Map.of_pairs([
    ("read", Action { code: 1, safe_to_repeat: true }),
    ("release", Action { code: 2 }),
  ])
  site = site_with("lander", instrument)
  Cruise {
    instrument,
    scheduler: Scheduler.new(site, seed),
    sea: Sea.new(site, 0, seed),
    rng: random.new(seed +% 1),
    codes: instrument.settings,
  }
}

fn Cruise.print(edit self) {
  for report in @scheduler.reports {
    :outcome(id, outcome) = report else continue
    position = id.to_int() else panic("an id is a position")
    if outcome is :done(result) { expect @results.has((i32(position), result else 0)) }
    @outcomes[position] = outcome
  }

  @scheduler.note_printed()
}

fn Cruise.read(edit self, line: Str) {
  @scheduler.read_line(line)
  @print()
}

type Manner = plainly | urgently | to_be_refused | to_be_rejected | to_be_cancelled

fn Cruise.set(edit self, setting: Setting, manner: Manner) {
  code = copy @instrument.settings.get(setting.name) else return
  position = @lines.size
  value = i32(if manner is :to_be_refused { -1 - position } else { position })
  line = setting_line("{position}", @name, setting.name, "{value}")
  @lines.push(:set(setting.name, code, if manner is :to_be_rejected { none } else { value }))
  @read(match manner {
    :urgently => urgent(line)
    :to_be_rejected => with_field(line, "note", "1")
    :plainly | :to_be_refused | :to_be_cancelled => line
  })

  if manner is :to_be_cancelled { @read(cancel_line("{position}")) }
}

fn Cruise.run(edit self, job: Job, is_urgent: Bool) {
  line = with_field(action_line("{@lines.size}", @name, job.name), "argument", "{@lines.size}")
  @lines.push(:run(job))
  @read(if is_urgent { urgent(line) } else { line })
}

// An action has to find each setting that the site file says it needs now, as the latest line
// before it left that setting. A name that takes over a code also takes over that code's lines.
fn Cruise.judge_run(self, position: Int) {
  :run(job) = @lines[position] else panic("an argument is a position")
  for setting in @instrument.actions[job.name].depends_on else @instrument.settings.keys() {
    code = @instrument.settings[setting]
    latest = @lines[..position].last_where(
      line => line is :set(name, other, _) and (name == setting or other == code)
    )
    :set(_, given_code, value) = latest else continue
    expect given_code == code and value is not none and @held.get(code) == value
  }
}

fn Cruise.note_carried_out(edit self, item: Item, answer: Answer) {
  :done(result) = answer else return
  :set(code, value) | :run(code, value) | :run_once(code, value) = item else return
  @results.push((value, result))
  if item is :set(_, _) { @held[code] = value } else if not @has_gone_back { @judge_run(value) }
}

type Fate = answered | request_lost | reply_lost

// Waits until the worker is ready for its next frame, and carries that if there is one.
fn Cruise.exchange(edit self, fate: Fate) {
  @now += 1_000_000
  _ = @scheduler.pack(@now)
  for outgoing in @scheduler.book(@now) {
    expect @numbers.add(outgoing.request.number)
    @scheduler.note_sent(outgoing.request.address, @now)
    if fate is :request_lost { continue }
    for happening in @sea.transmit(@now, outgoing.request.encode()) {
      if happening is :carried_out(_, item, answer) { @note_carried_out(item, answer) }
    }

    end = @now + 5000  // An exchange with the lander takes about 4.5 s.
    for reply in @sea.receive(end) {
      if fate is :answered { @scheduler.hear(end, reply) }
    }
  }

  @print()
}

fn Cruise.finish_queue(edit self) {
  while not @scheduler.is_finished() { @exchange(:answered) }
}

fn Cruise.start_from(edit self, saved: [u8]) {
  for name, code in @instrument.settings {
    if @codes.get(name) is some(last) and last != code { @lines.push(:set(name, code, none)) }
    @codes[name] = code
  }

  snapshot = bytes.try_decode<Snapshot>(saved) else panic("a snapshot reads back")
  @scheduler = Scheduler.new(site_with(@name, @instrument), @rng.next(), snapshot)
  @print()
}

type Correction =
  // This adds the setting if it's missing. One that has the code gets the other's, or else leaves.
  | give_code(Setting, Code)
  | remove(Setting)
  | depend(Job, List<Setting>?)
  | move(Job)  // to another code
  | rename_instrument

fn Cruise.correct(edit self, correction: Correction) {
  var settings = @instrument.settings, actions = @instrument.actions
  match correction {
    :give_code(setting, code) => {
      freed = settings.swap_remove(setting.name)
      if settings.keys().first_where(name => settings[name] == code) is some(holder) {
        if freed is some(other) {
          settings[holder] = other
        } else {
          _ = settings.swap_remove(holder)
        }
      }

      settings[setting.name] = code
    }
    :remove(setting) => _ = settings.swap_remove(setting.name)
    :depend(job, needs) =>
      actions[job.name].depends_on = needs.map(some_of => some_of.map(each => copy each.name))
    :move(job) => actions[job.name].code ^= 4
    :rename_instrument => @name = if @name == "lander" { "north" } else { "lander" }
  }

  for _, edit action in actions {
    if edit action.depends_on is some(names) { names.retain(name => settings.has(name)) }
  }

  @instrument = Instrument { ..@instrument, settings, actions }
}

fn Cruise.restart(edit self, corrections: [Correction]) {
  // The worker won't start if an instrument with commands waiting has lost its name.
  if corrections.has(:rename_instrument) { @finish_queue() }
  for correction in corrections { @correct(correction) }
  @start_from(bytes.encode(@scheduler.snapshot()))
}

type Corrections = List<Correction> where it.size <= 3
type Step = set(Setting, Manner) | run(Job, is_urgent: Bool) | exchange(Fate) | restart(Corrections)
type Story = List<Step> where it.size <= 60

fn Cruise.take_step(edit self, step: Step) {
  match step {
    :set(setting, manner) => @set(setting, manner)
    :run(job, is_urgent) => @run(job, is_urgent)
    :exchange(fate) => @exchange(fate)
    :restart(corrections) => @restart(corrections)
  }
}

// Whatever has gone before, an action runs once its settings have been sent again.
fn Cruise.finish(edit self) {
  for job in Job.all { @run(job, false) }
  for setting in Setting.all { @set(setting, :plainly) }
  @run(:release, false)
  @finish_queue()
  expect @outcomes[@lines.size - 1] is :done(_)
}

test "no correction lets an action run with a failed or outdated setting" (
  story: Story,
  seed: u64,
) {
  var cruise = new_cruise(seed)
  for step in story { cruise.take_step(step) }

  cruise.finish()
}

type Relapse = set(Setting) | run(Job) | exchange(Fate) | restart | make_copy | put_back(choice: u8)
type Relapses = List<Relapse> where it.size <= 60

test "whichever copies are put back, a command that's done was itself carried out" (
  story: Relapses,
  seed: u64,
) {
  var cruise = new_cruise(seed)
  var copies: List<List<u8>> = [bytes.encode(cruise.scheduler.snapshot())]
  for step in story {
    match step {
      :set(setting) => cruise.set(setting, :plainly)
      :run(job) => cruise.run(job, false)
      :exchange(fate) => cruise.exchange(fate)
      :restart => cruise.restart([])
      :make_copy => copies.push(bytes.encode(cruise.scheduler.snapshot()))
      :put_back(choice) => {
        cruise.has_gone_back = true
        cruise.start_from(copies[choice % copies.size])
      }
    }
  }

  cruise.finish()
}
