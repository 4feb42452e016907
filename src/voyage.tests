// Runs the scheduler against the simulated sea, and judges it by what the instruments went through.
// A witness checks each frame and outcome on the way.
// A command's value or argument is its position in the story, so each item can be traced to it.
import ./commands { Action, Command, Task }
import ./lane { Outgoing }
import ./scheduler { Scheduler }
import ./sea { Happening, Percent, Sea }
import ./site { Battery, Instrument, Modem, Site }
import ./timeline { Span }
import ./wire { Answer }
import ./witness { Case, Witness }

// Instrument "0" has address 0, and so on.
fn site_at(ranges_m: [u32], allowance_mj: Size = 1_000_000_000) -> Site {
  var instruments = Map<Text, Instrument>()
  for address, range_m in ranges_m {
    battery = Battery { allowance_mj, wake_mj: 100, reply_byte_mj: 1 }
    instruments["{address}"] = Instrument {
      address: u8(address),
      range_m,
      turnaround_ms: 50,
      battery,
    }
  }

  Site { modem: Modem { bits_per_second: 2400, preamble_ms: 100, frame_bytes: 33 }, instruments }
}

type Voyage {
  site: Site,
  scheduler: Scheduler,
  sea: Sea,
  witness: Witness,
  now: Int = 0,
  started: Int = 0,  // When the scheduler's own clock was at 0.
  late_ms: Int = 0,  // How long after the start of its slot a frame is sent.
  waiting: List<Outgoing> = [],
  happenings: List<Happening> = [],
  planned: List<Span> = [],
}

fn voyage_to(site: Site, loss: Percent = 0, seed: u64 = 1) -> Voyage {
  Voyage {
    site,
    scheduler: Scheduler.new(site, seed),
    sea: Sea.new(site, loss, seed),
    witness: Witness.new(site),
  }
}

type Code = u8 where it <= 1
type Kind = set(Code) | read(depends_on: List<Code>) | release(depends_on: List<Code>)

fn Voyage.give(edit self, address: u8, kind: Kind, is_refused: Bool = false) {
  position = @witness.cases.size
  value = i32(if is_refused { -1 - position } else { position })
  task: Task = match kind {
    :set(code) => :set(code, value)
    :read(codes) | :release(codes) => :run(Action {
      code: 1,
      argument: value,
      safe_to_repeat: kind is :read(_),
      depends_on: codes.map(code => u8(code)),
    })
  }

  @witness.see_command(address, task)
  @scheduler.submit("{address}", Command { id: "{position}", task })
  @print_reports()
}

fn Voyage.print_reports(edit self) {
  for report in @scheduler.reports {
    if report is :finished(id, outcome) { @witness.see_outcome(id, outcome) }
  }

  @scheduler.note_printed()
}

fn Voyage.hear(edit self, frame: [u8]) {
  if wire.decode_reply(frame) is some(reply) { @witness.see_reply(reply) }
  @scheduler.hear(@now - @started, frame)
  @print_reports()
}

fn Voyage.step(edit self) {
  now = @now - @started
  for frame in @sea.receive(@now) { @hear(frame) }
  while @waiting.find_where(each => each.slot.transmission.start + @late_ms <= now) is some(at) {
    request = @waiting.remove(at).request
    @happenings.append(@sea.transmit(@now, request.encode()))
    @scheduler.note_sent(request.address, now)
  }

  _ = @scheduler.pack(now)
  @print_reports()
  for outgoing in @scheduler.book(now) {
    @witness.see_request(outgoing.request)
    @planned.extend([outgoing.slot.transmission, outgoing.slot.window])
    @waiting.push(outgoing)
  }
}

// Runs until `end`, or until nothing more will happen.
fn Voyage.run(edit self, end: Int = Int.max_value()) {
  loop {
    @step()
    var times = @waiting.map(outgoing => @started + outgoing.slot.transmission.start + @late_ms)
    if @scheduler.deadline() is some(deadline) { times.push(@started + deadline) }
    if @sea.deadline() is some(deadline) { times.push(deadline) }

    next = times.min() else return
    if next > end { return }
    @now = max(@now, next)
  }
}

fn Voyage.judge_plan(self) {
  spans = @planned.sorted_by(span => span.start)
  for at in 1..spans.size { expect spans[at - 1].end <= spans[at].start }
}

fn Voyage.restart(edit self) {
  @judge_plan()
  @witness.see_restart()
  @scheduler = Scheduler.new(@site, 0, @scheduler.snapshot())
  (@started, @waiting, @planned) = (@now, [], [])
}

fn value_of(case: Case?) -> i32? {
  if case?.task is some(:set(_, value)) { value } else { none }
}

// What the instruments did: every answer that they gave to each command, and the values that their
// settings were left with, by address and code.
type Replay { answers: List<List<Answer>>, settings: Map<(u8, u8), i32> = Map() }

fn Voyage.replay(self) -> Replay {
  cases = @witness.cases
  var replay = Replay { answers: List.filled(cases.size, List<Answer>()) }
  var newest = Map<u8, Int>()
  for happening in @happenings {
    :carried_out(address, item, answer) = happening else continue
    :set(code, value) | :run(code, value) | :run_once(code, value) = item else continue
    position = if value < 0 { -1 - value } else { Int(value) }
    expect cases[position].address == address

    // Apart from repeats, an instrument gets its commands in the order that they came.
    if replay.answers[position].is_empty() {
      expect position > (newest.get(address) else -1)
      newest[address] = position
    }

    replay.answers[position].push(answer)
    if answer is not :done(_) { continue }
    match cases[position].task {
      :set(_, _) => replay.settings[(address, code)] = value
      :run(action) => for setting in action.depends_on {
        intended = value_of(@witness.last_setting(address, setting, position))
        expect replay.settings.get((address, setting)) == intended
      }
    }
  }

  replay
}

fn judge_outcome(case: Case, answers: [Answer]) {
  runs = answers.count(answer => answer is :done(_))
  if case.task is :run(action) and not action.safe_to_repeat { expect answers.size <= 1 }
  match case.outcome else panic("every command gets an outcome") {
    :done(result) => expect answers.last() == :done(result else 0)
    :refused(refusal) =>
      expect answers.last() == :refused(refusal.error) and (runs == 0 or refusal.may_have_run)
    :replaced(_) | :not_run(_) => expect answers.is_empty()
    :unknown(_) => expect answers.size <= case.open
  }
}

// A setting is left with the last value that was reported as done, or else with a later one that
// the operator was told may have been carried out.
fn Voyage.judge_setting(self, address: u8, setting: u8, found: i32?) {
  var possible: List<i32?> = [none]
  for case in @witness.cases {
    :set(code, value) = case.task else continue
    if case.address != address or code != setting { continue }
    match case.outcome {
      some(:done(_)) => possible = [value]
      some(:refused(refusal)) if refusal.may_have_run => possible.push(value)
      some(:unknown(_)) => possible.push(value)
      else => {}
    }
  }

  expect possible.has(found)
}

fn Voyage.finish_and_judge(edit self) {
  @run()
  expect @scheduler.is_finished()
  @judge_plan()

  replay = @replay()
  for position, case in @witness.cases { judge_outcome(case, replay.answers[position]) }
  for _, instrument in @site.instruments {
    address = instrument.address
    expect @sea.spent_mj(address) <= instrument.battery.allowance_mj
    for code in [u8(0), 1] {
      @judge_setting(address, code, replay.settings.get((address, code)))
    }
  }
}

fn Voyage.count_done(self) -> Int { @witness.cases.count(case => case.outcome is some(:done(_))) }

type Address = u8 where it <= 2
type Pause = Int where 0 <= it <= 20_000
type Lateness = Int where 0 <= it <= 100

type Step = give(Address, Kind) | give_bad(Address, Kind) | wait(Pause) | reset(Address) | restart

type Story = List<Step> where it.size <= 60

test "the rules hold whatever is lost" (story: Story, loss: Percent, late_ms: Lateness, seed: u64) {
  allowance_mj = each(900, 1_000_000_000)
  var voyage = voyage_to(site_at([0, 900, 6000], allowance_mj), loss, seed)
  voyage.late_ms = late_ms
  for step in story {
    match step {
      :give(address, kind) => voyage.give(address, kind)
      :give_bad(address, kind) => voyage.give(address, kind, is_refused: true)
      :reset(address) => voyage.sea.reset(address)
      :restart => voyage.restart()
      :wait(ms) => {
        end = voyage.now + ms
        voyage.run(end)
        voyage.now = end
      }
    }
  }

  voyage.finish_and_judge()
  expect not voyage.happenings.has(:collision)
}

fn Voyage.give_routine(edit self, rounds: Int) {
  for _ in 0..rounds {
    for address in 0..@site.instruments.size {
      for kind in [Kind.set(0), :read([0]), :set(1), :release([0, 1])] { @give(u8(address), kind) }
    }
  }
}

test "a long, lossy voyage gets nearly everything done" {
  var voyage = voyage_to(site_at([300, 2000, 4500, 9000]), 20, u64(each(1..=5)))
  voyage.give_routine(25)
  voyage.finish_and_judge()
  expect voyage.count_done() >= 390 and not voyage.happenings.has(:collision)
}

test "overlapping is several times as fast as waiting for each reply" {
  ranges_m: List<u32> = [3000, 3500, 4000, 4500, 5000, 5500, 6000, 6500]
  var voyage = voyage_to(site_at(ranges_m))
  voyage.give_routine(10)
  voyage.finish_and_judge()

  // Each round takes two frames, and the sound alone takes this long for one frame at a time.
  one_by_one_ms = 20 * ranges_m.sum(range_m => Int(range_m) * 2000 / 1500)
  expect voyage.count_done() == 320 and voyage.now * 4 < one_by_one_ms
}

test "instruments that are far from their surveyed ranges are found" {
  var voyage = voyage_to(site_at([300, 2000, 9000]))
  voyage.sea.move(0, 9500)
  voyage.sea.move(2, 100)
  voyage.give_routine(10)
  voyage.finish_and_judge()
  expect voyage.count_done() == 120

  // By now they're known well enough that nothing collides.
  learning = voyage.happenings.count(happening => happening is :collision)
  voyage.give_routine(10)
  voyage.finish_and_judge()
  expect voyage.happenings.count(happening => happening is :collision) == learning
}
