import ./samples { reading, release, setting, unless_known }

// A frame of n items costs 100 + 9 + 5 * n.
fn limits_with(allowance_mj: Size) -> Limits {
  Limits {
    capacity: 3,
    max_tries: 3,
    battery: Battery { allowance_mj, wake_mj: 100, reply_byte_mj: 1 },
  }
}

type Rig { dialogue: Dialogue, limits: Limits, reports: List<Report> = [] }

fn rig_with(given: [Command], allowance_mj: Size = 100_000) -> Rig {
  var dialogue = Dialogue.new(0), acknowledgments = List<Report>()
  for command in given { dialogue.add(command, edit acknowledgments) }
  Rig { dialogue, limits: limits_with(allowance_mj) }
}

fn Rig.send(edit self) -> List<Item> { @dialogue.next_frame(@limits, edit @reports) else [] }

fn Rig.answer(edit self, answers: [Answer]) -> Bool {
  @dialogue.hear(Reply { address: 1, number: @dialogue.number, answers }, edit @reports)
}

fn Rig.give(edit self, command: Command) {
  var acknowledgments = List<Report>()
  @dialogue.add(command, edit acknowledgments)
}

fn Rig.cancel(edit self, id: Str) {
  var reports = List<Report>()
  expect @dialogue.cancel(id, edit reports) and reports == [:cancelling(id)]
}

fn Rig.known(self, code: u8) -> i32? { @dialogue.backlog.known_values.get(code) }

// Sends a setting and an unsafe action in frame 1, hears nothing, and asks about it.
fn rig_in_doubt(allowance_mj: Size = 100_000) -> Rig {
  var rig = rig_with([setting("a", 1, 5), release("b", [1])], allowance_mj)
  expect rig.send() == [:set(1, 5), :run_once(2, 0)]
  expect rig.send() == [:query(1)]
  rig
}

// Setting 1 is known to be 5.
fn rig_knowing(given: [Command]) -> Rig {
  var rig = rig_with([setting("first", 1, 5)])
  expect rig.send().size == 1 and rig.answer([:done(0)])
  rig.reports.clear()
  for command in given { rig.give(command) }
  rig
}

// Asks for the value that `rig_knowing` knows, only if it has changed.
fn again(id: Str) -> Command { unless_known(setting(id, 1, 5)) }

test "a replaced setting is reported at once" {
  var dialogue = Dialogue.new(0), reports = List<Report>()
  for id in ["a", "b"] { dialogue.add(setting(id, 1, 5), edit reports) }
  expect reports == [:queued("a"), :queued("b"), :outcome("a", :replaced("b"))]
}

test "one reply settles each command of its frame" {
  var rig = rig_with([setting("a", 1, 5), reading("b", [1])])
  expect rig.send() == [:set(1, 5), :run(1, 0)]
  expect rig.answer([:done(0), :done(42)])
  expect rig.reports == [:outcome("a", :done(none)), :outcome("b", :done(42))]
  expect rig.send() == [] and rig.dialogue.spent_mj == 119
}

test "after a refused setting, only the actions that don't need it run" {
  var rig = rig_with([setting("a", 1, -5), reading("b", [1]), reading("c")])
  _ = rig.send()
  expect rig.answer([:refused(7)])
  expect rig.send() == [:run(1, 0)]
  expect rig.reports
    == [:outcome("a", :refused(Refusal { error: 7 })), :outcome("b", :not_run(:setting_failed))]
}

test "a refused retry admits that the first try may have run" {
  var rig = rig_with([reading("a")])
  expect rig.send() == rig.send()
  expect rig.answer([:refused(7)])
  expect rig.reports == [:outcome("a", :refused(Refusal { error: 7, may_have_run: true }))]
}

test "a reply that doesn't fit the open frame is ignored" {
  var rig = rig_with([reading("a"), reading("b")])
  _ = rig.send()
  expect not rig.answer([]) and not rig.answer([:done(1)])
  expect not rig.answer([:done(1), :done(1), :refused(1)])
  expect not rig.answer([:refused(1), :done(1)]) and not rig.answer([:done(1), :not_run])

  stale = Reply { address: 1, number: rig.dialogue.number, answers: [:done(1), :done(2)] }
  _ = rig.send()
  expect not rig.dialogue.hear(stale, edit rig.reports)
  expect rig.answer(stale.answers) and not rig.answer(stale.answers)
}

test "each command gets its own tries" {
  var rig = rig_with([reading("a")])
  expect rig.send() == [:run(1, 0)] and rig.send() == [:run(1, 0)]
  rig.dialogue.add(setting("b", 1, 5), edit rig.reports)
  expect rig.send() == [:run(1, 0), :set(1, 5)]
  expect rig.send() == [:set(1, 5)]
  expect rig.reports == [:queued("b"), :outcome("a", :unknown(:no_reply))]
}

test "a command isn't charged a try when the instrument stops short of it" {
  var rig =
    rig_with([reading("a"), reading("b"), reading("c"), each(reading("d"), setting("d", 1, 5))])
  rig.limits.capacity = 4
  for _ in 0..3 { expect rig.send().size > 1 and rig.answer([:refused(7)]) }

  // Every frame was answered, so it still has all three tries.
  for _ in 0..3 { expect rig.send().size == 1 }
  expect rig.send() == [] and rig.reports[3] == :outcome("d", :unknown(:no_reply))
}

test "retries stop at the battery allowance, which may be spent exactly" {
  var rig = rig_with([reading("a"), reading("b"), reading("c"), reading("d")], 124 + 114)
  expect rig.send().size == 3
  expect rig.send().size == 1
  expect rig.send() == [] and rig.dialogue.spent_mj == 238
  expect rig.reports == [
    :outcome("a", :unknown(:battery)),
    :outcome("b", :unknown(:battery)),
    :outcome("c", :unknown(:battery)),
    :outcome("d", :not_run(:battery)),
  ]
}

test "frame numbers wrap around" {
  var rig = Rig { dialogue: Dialogue.new(0xffff_ffff), limits: limits_with(1000) }
  rig.dialogue.add(release("a"), edit rig.reports)
  _ = rig.send()
  expect rig.dialogue.number == 0 and rig.answer([:done(1)])
}

test "a query that finds the action done settles its whole frame" {
  var rig = rig_in_doubt()
  expect rig.answer([:done(9)]) and rig.send() == []
  expect rig.reports == [:outcome("a", :done(none)), :outcome("b", :done(9))]
}

test "a query can recover a refusal" {
  var rig = rig_in_doubt()
  expect rig.answer([:refused(4)]) and rig.send() == []
  expect rig.reports[1] == :outcome("b", :refused(Refusal { error: 4 }))
}

test "an action is retried once it's known not to have run, and then asked about afresh" {
  var rig = rig_in_doubt()
  expect rig.answer([:not_run])
  expect rig.send() == [:set(1, 5), :run_once(2, 0)]
  expect rig.send() == [:query(3)] and rig.reports == []
}

test "an action that the instrument has forgotten is never retried" {
  var rig = rig_in_doubt()
  expect rig.answer([:forgotten]) and rig.send() == [:set(1, 5)]
  expect rig.reports == [:outcome("b", :unknown(:instrument_forgot))]
}

test "unanswered queries leave the outcome unknown" {
  var rig = rig_in_doubt()
  expect rig.send() == [:query(1)] and rig.send() == [:query(1)] and rig.send() == []
  expect rig.reports == [:outcome("a", :unknown(:no_reply)), :outcome("b", :unknown(:no_reply))]
}

test "even an unsafe action's last try is asked about" {
  var rig = rig_with([release("a")])
  for _ in 0..3 {
    expect rig.send() == [:run_once(2, 0)] and rig.send() is [:query(_)] and rig.answer([:not_run])
  }

  expect rig.send() == [] and rig.reports == [:outcome("a", :not_run(:no_reply))]
}

test "an unsafe action needs enough energy for one query" {
  var short = rig_with([release("a")], 2 * 114 - 1)
  expect short.send() == [] and short.reports == [:outcome("a", :not_run(:battery))]

  var enough = rig_in_doubt(119 + 114)
  expect enough.send() == [] and enough.reports[1] == :outcome("b", :unknown(:battery))
}

test "an unsafe action behind a refusal needs no query" {
  var rig = rig_with([setting("a", 1, -5), release("b")])
  _ = rig.send()
  expect rig.answer([:refused(1)]) and rig.send() == [:run_once(2, 0)]
}

test "a retry closes up over a cancelled command, and has room for another" {
  var rig = rig_with([setting("a", 1, 5), reading("b"), setting("c", 2, 6), setting("d", 3, 7)])
  _ = rig.send()
  rig.cancel("b")
  expect rig.send() == [:set(1, 5), :set(2, 6), :set(3, 7)]
  expect rig.reports == [:outcome("b", :unknown(:cancelled))]
}

test "a cancelled setting that turns out to be done holds nothing back" {
  var rig = rig_in_doubt()
  rig.dialogue.add(reading("c", [1]), edit rig.reports)
  rig.cancel("a")
  expect rig.send() == [:query(1)] and rig.answer([:done(9)]) and rig.send() == [:run(1, 0)]
}

test "an action isn't retried without its cancelled setting" {
  var rig = rig_in_doubt()
  rig.cancel("a")
  expect rig.answer([:not_run]) and rig.send() == []
  expect rig.reports
    == [:outcome("a", :unknown(:cancelled)), :outcome("b", :not_run(:setting_failed))]
}

test "the retry of an older value doesn't make up for a cancelled one" {
  var rig = rig_with([setting("a", 1, 5)])
  _ = rig.send()
  for command in [setting("b", 1, 6), reading("c", [1])] {
    rig.dialogue.add(command, edit rig.reports)
  }

  expect rig.send().size == 3
  rig.cancel("b")
  expect rig.send() == [:set(1, 5)] and rig.answer([:done(0)]) and rig.send() == []
  expect rig.reports.last() == :outcome("c", :unknown(:setting_failed))
}

test "a cancelled command that wouldn't have been packed again ends as any other would" {
  (allowance_mj, max_tries, reason): (Size, Size, Reason) =
    each((114, 3, :battery), (1000, 1, :no_reply), (1000, 3, :cancelled))
  var rig = rig_with([reading("a")], allowance_mj)
  rig.limits.max_tries = max_tries
  _ = rig.send()
  rig.cancel("a")
  expect rig.send() == [] and rig.reports == [:outcome("a", :unknown(reason))]
}

test "a value is known from the latest command that was done, even if a query told of that" {
  var rig = rig_knowing([unless_known(setting("a", 1, 6)), release("b")])
  expect rig.send().size == 2 and rig.send() is [:query(_)] and rig.known(1) == 5
  expect rig.answer([:done(9)]) and rig.known(1) == 6 and rig.known(2) is none
}

test "a refusal leaves a value known, unless an earlier try went unanswered" {
  (tries, known): (Int, i32?) = each((1, 5), (2, none))
  var rig = rig_knowing([unless_known(setting("a", 1, 6))])
  for _ in 0..tries { _ = rig.send() }
  expect rig.answer([:refused(7)]) and rig.known(1) == known
}

test "a setting that's given up or cancelled leaves a value known, unless it was sent" {
  (tries, known): (Int, i32?) = each((0, 5), (1, none))
  var rig = rig_knowing([unless_known(setting("a", 1, 6))])
  for _ in 0..tries { _ = rig.send() }
  if each(true, false) {
    rig.limits = limits_with(0)
  } else {
    expect rig.dialogue.cancel("a", edit rig.reports)
  }

  expect rig.send() == [] and rig.known(1) == known
}

test "the commands on either side of an unchanged setting share a frame, even a retry" {
  var rig = rig_knowing([reading("a", [1])])
  if each(true, false) { _ = rig.send() }
  for command in [again("b"), reading("c", [1]), again("d"), setting("e", 2, 6)] {
    rig.give(command)
  }

  expect rig.send() == [:run(1, 0), :run(1, 0), :set(2, 6)]
  expect rig.reports == [:outcome("b", :unchanged), :outcome("d", :unchanged)]
}

test "a setting is sent if one that's waiting before it changes the value" {
  var rig = rig_knowing([setting("a", 1, 6), reading("b", [1]), again("c")])
  expect rig.send().size == 2 and rig.answer([:done(0), :done(1)]) and rig.send() == [:set(1, 5)]
}

test "an unchanged setting makes up for a failed one, but only for the actions after it" {
  var rig = rig_knowing([
    unless_known(setting("a", 1, 6)),
    reading("b", [1]),
    again("c"),
    release("d", [1]),
  ])
  expect rig.send().size == 2 and rig.answer([:refused(7)]) and rig.send() == [:run_once(2, 0)]
  expect rig.reports[1..] == [:outcome("b", :not_run(:setting_failed)), :outcome("c", :unchanged)]
}

test "a setting that has been transmitted isn't unchanged, even if it was never reached" {
  var rig = rig_with([setting("a", 1, 5), reading("b")])
  _ = rig.send()
  rig.give(again("c"))
  expect rig.send() == [:set(1, 5), :run(1, 0), :set(1, 5)] and rig.answer([:done(0), :refused(7)])
  expect rig.known(1) == 5 and rig.send() == [:set(1, 5)]
}

test "a replacement is sent if any value was asked for outright, and can be unchanged otherwise" {
  (older, sent): (Command, List<Item>) =
    each((setting("a", 1, 5), [:set(1, 5)]), (setting("a", 1, 6), [:set(1, 5)]), (again("a"), []))
  var rig = rig_knowing([older, again("b"), again("c")])
  expect rig.send() == sent
}

test "a value that was forgotten is known again once any command for it is done" {
  var rig = rig_with([setting("a", 1, 5)])
  _ = rig.send()
  if each(true, false) { rig.give(setting("b", 1, 5)) } else { rig.dialogue.note_missing(1) }
  rig.give(again("c"))
  expect rig.answer([:done(0)]) and rig.send() == []
  expect rig.reports.last() == :outcome("c", :unchanged)
}
