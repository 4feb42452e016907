// Runs the scheduler against the simulated sea, and judges it by what the instruments went through.
// A command's value or argument is its position in the story, so each item can be traced to it.
import ./commands { Action, Command }
import ./lane { Outgoing }
import ./reports { Outcome }
import ./scheduler { Scheduler }
import ./sea { Happening, Percent, Sea }
import ./site { Battery, Instrument, Modem, Site }
import ./timeline { Span }

// Instrument "0" has address 0, and so on.
fn site_at(ranges_m: [u32], allowance_mj: Size = 1_000_000_000) -> Site {
  var instruments = Map<Text, Instrument>()
  for address, range_m in ranges_m {
    battery = Battery { allowance_mj, wake_mj: 100, reply_byte_mj: 1 }
    instruments["{address}"] = Instrument {
      address: u8(address),
      range_m,
      turnaround_ms: 50,
      battery,
    }
  }

  Site { modem: Modem { bits_per_second: 2400, preamble_ms: 100, frame_bytes: 33 }, instruments }
}

type Voyage {
  site: Site,
  scheduler: Scheduler,
  sea: Sea,
  now: Int = 0,
  started: Int = 0,  // When the scheduler's own clock was at 0.
  late_ms: Int = 0,  // How long after the start of its slot a frame is sent.
  waiting: List<Outgoing> = [],
  given: List<(u8, Command)> = [],
  outcomes: Map<Text, Outcome> = Map(),
  happenings: List<Happening> = [],
  planned: List<Span> = [],
}

fn voyage_to(site: Site, loss: Percent = 0, seed: u64 = 1) -> Voyage {
  Voyage { site, scheduler: Scheduler.new(site, seed), sea: Sea.new(site, loss, seed) }
}

type Code = u8 where it <= 1
type Kind = set(Code) | read(depends_on: List<Code>) | release(depends_on: List<Code>)

fn Voyage.give(edit self, address: u8, kind: Kind, is_refused: Bool = false) {
  value = i32(if is_refused { -1 - @given.size } else { @given.size })
  command = Command {
    id: "{@given.size}",
    task: match kind {
      :set(code) => :set(code, value)
      :read(codes) | :release(codes) => :run(Action {
        code: 1,
        argument: value,
        safe_to_repeat: kind is :read(_),
        depends_on: codes.map(code => u8(code)),
      })
    },
  }

  @scheduler.submit("{address}", command)
  @given.push((address, command))
}

fn Voyage.step(edit self) {
  now = @now - @started
  for frame in @sea.receive(@now) { @scheduler.hear(now, frame) }
  while @waiting.find_where(each => each.slot.transmission.start + @late_ms <= now) is some(at) {
    request = @waiting.remove(at).request
    @happenings.append(@sea.transmit(@now, request.encode()))
    @scheduler.note_sent(request.address, now)
  }

  _ = @scheduler.pack(now)
  for outgoing in @scheduler.book(now) {
    @planned.extend([outgoing.slot.transmission, outgoing.slot.window])
    @waiting.push(outgoing)
  }

  for report in @scheduler.reports {
    if report is :finished(id, outcome) {
      expect not @outcomes.has(id)
      @outcomes[id] = outcome
    }
  }

  @scheduler.note_printed()
}

// Runs until `end`, or until nothing more will happen.
fn Voyage.run(edit self, end: Int = Int.max_value()) {
  loop {
    @step()
    var times = @waiting.map(outgoing => @started + outgoing.slot.transmission.start + @late_ms)
    if @scheduler.deadline() is some(deadline) { times.push(@started + deadline) }
    if @sea.deadline() is some(deadline) { times.push(deadline) }

    next = times.min() else return
    if next > end { return }
    @now = max(@now, next)
  }
}

fn Voyage.judge_plan(self) {
  spans = @planned.sorted_by(span => span.start)
  for at in 1..spans.size { expect spans[at - 1].end <= spans[at].start }
}

fn Voyage.restart(edit self) {
  @judge_plan()
  @scheduler = Scheduler.new(@site, 0, @scheduler.snapshot())
  (@started, @waiting, @planned) = (@now, [], [])
}

// Returns the value that an action was meant to find: that of the last such setting before it.
fn Voyage.intended(self, position: Int, setting: u8) -> i32? {
  for (address, command) in reverse @given[..position] {
    if address == @given[position].0 and command.task is :set(code, value) and code == setting {
      return value
    }
  }

  none
}

// Replays what the instruments did, and returns the results that each command gave.
fn Voyage.replay(self) -> List<List<i32>> {
  var results = List.filled(@given.size, List<i32>()), settings = Map<(u8, u8), i32>()
  for happening in @happenings {
    :carried_out(address, item, :done(result)) = happening else continue
    match item {
      :query(_) => {}
      :set(code, value) => {
        settings[(address, code)] = value
        results[value].push(result)
      }
      :run(_, position) | :run_once(_, position) => {
        for code in [u8(0), 1] {
          if @given[position].1.task.depends_on(code) {
            expect settings.get((address, code)) == @intended(position, code)
          }
        }

        results[position].push(result)
      }
    }
  }

  results
}

fn Voyage.finish_and_judge(edit self) {
  @run()
  expect @scheduler.is_finished() and @outcomes.size == @given.size
  @judge_plan()

  for _, instrument in @site.instruments {
    expect @sea.spent_mj(instrument.address) <= instrument.battery.allowance_mj
  }

  for position, results in @replay() {
    command = @given[position].1
    if command.task.is_unsafe_to_repeat() { expect results.size <= 1 }
    match @outcomes[command.id] {
      :done(some(result)) => expect results.last() == result
      :done(none) => expect not results.is_empty()
      :refused(_) | :replaced(_) | :not_run(_) => expect results.is_empty()
      :unknown(_) => {}
    }
  }
}

fn Voyage.count_done(self) -> Int { @outcomes.count((_, outcome) => outcome is :done(_)) }

type Address = u8 where it <= 2
type Pause = Int where 0 <= it <= 20_000
type Lateness = Int where 0 <= it <= 100

type Step = give(Address, Kind) | give_bad(Address, Kind) | wait(Pause) | reset(Address) | restart

type Story = List<Step> where it.size <= 60

test "the rules hold whatever is lost" (story: Story, loss: Percent, late_ms: Lateness, seed: u64) {
  allowance_mj = each(900, 1_000_000_000)
  var voyage = voyage_to(site_at([0, 900, 6000], allowance_mj), loss, seed)
  voyage.late_ms = late_ms
  for step in story {
    match step {
      :give(address, kind) => voyage.give(address, kind)
      :give_bad(address, kind) => voyage.give(address, kind, is_refused: true)
      :reset(address) => voyage.sea.reset(address)
      :restart => voyage.restart()
      :wait(ms) => {
        end = voyage.now + ms
        voyage.run(end)
        voyage.now = end
      }
    }
  }

  voyage.finish_and_judge()
  expect not voyage.happenings.has(:collision)
}

fn Voyage.give_routine(edit self, rounds: Int) {
  for _ in 0..rounds {
    for address in 0..@site.instruments.size {
      for kind in [Kind.set(0), :read([0]), :set(1), :release([0, 1])] { @give(u8(address), kind) }
    }
  }
}

test "a long, lossy voyage gets nearly everything done" {
  var voyage = voyage_to(site_at([300, 2000, 4500, 9000]), 20, u64(each(1..=5)))
  voyage.give_routine(25)
  voyage.finish_and_judge()
  expect voyage.count_done() >= 390 and not voyage.happenings.has(:collision)
}

test "overlapping is several times as fast as waiting for each reply" {
  ranges_m: List<u32> = [3000, 3500, 4000, 4500, 5000, 5500, 6000, 6500]
  var voyage = voyage_to(site_at(ranges_m))
  voyage.give_routine(10)
  voyage.finish_and_judge()

  // Each round takes two frames, and the sound alone takes this long for one frame at a time.
  one_by_one_ms = 20 * ranges_m.sum(range_m => Int(range_m) * 2000 / 1500)
  expect voyage.count_done() == 320 and voyage.now * 4 < one_by_one_ms
}

test "instruments that are far from their surveyed ranges are found" {
  var voyage = voyage_to(site_at([300, 2000, 9000]))
  voyage.sea.move(0, 9500)
  voyage.sea.move(2, 100)
  voyage.give_routine(10)
  voyage.finish_and_judge()
  expect voyage.count_done() == 120

  // By now they're known well enough that nothing collides.
  learning = voyage.happenings.count(happening => happening is :collision)
  voyage.give_routine(10)
  voyage.finish_and_judge()
  expect voyage.happenings.count(happening => happening is :collision) == learning
}
