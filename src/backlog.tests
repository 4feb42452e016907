import ./samples { hurried, reading, release, setting }

fn backlog_of(given: [Command]) -> Backlog {
  var backlog = Backlog.new()
  for command in given { backlog.give(command) }
  backlog
}

fn Backlog.give(edit self, command: Command) {
  _ = @add(command)
  @hurry_last()
}

fn Backlog.ids(self) -> Text { @entries.map(entry => entry.command.id).join(" ") }

test "a newer setting replaces an older one across commands that don't need it" {
  var backlog = backlog_of([setting("a", 1, 10), reading("b", [2]), setting("c", 2, 5)])
  expect backlog.add(setting("d", 1, 20))?.id == "a"
  expect backlog.ids() == "b c d"
}

test "an action keeps the setting that it depends on" {
  action = each(reading("b", [1]), release("b", [2, 1]))
  backlog = backlog_of([setting("a", 1, 10), action, setting("c", 1, 20), setting("d", 1, 30)])
  expect backlog.ids() == "a b d"
}

test "a setting that has been sent isn't replaced" {
  var backlog = backlog_of([setting("a", 1, 10)])
  expect backlog.send(1) == [:set(1, 10)]
  expect backlog.add(setting("b", 1, 20)) is none
  expect backlog.add(setting("c", 1, 30))?.id == "b"
}

test "a frame takes commands in order, as many as fit" {
  var backlog = backlog_of([setting("a", 1, 10), reading("b", [1]), setting("c", 2, 5)])
  expect backlog.batch_size(9, 8) == 3 and backlog.batch_size(2, 8) == 2
  expect backlog.send(2) == [:set(1, 10), :run(1, 0)]
}

test "a frame ends before a setting that would spoil a repeat of it" {
  expect backlog_of([reading("a", [1]), setting("b", 2, 5), setting("c", 1, 5)]).batch_size(9, 8)
    == 2
}

test "an unsafe action ends its frame, and shares it only with settings" {
  expect backlog_of([setting("a", 1, 5), release("b"), setting("c", 2, 5)]).batch_size(9, 8) == 2
  expect backlog_of([reading("a"), release("b")]).batch_size(9, 8) == 1
  expect backlog_of([release("a"), release("b")]).batch_size(9, 8) == 1
}

test "an unsafe action isn't packed again until its try is closed" {
  var backlog = backlog_of([release("a")])
  expect backlog.send(1) == [:run_once(2, 0)]
  expect backlog.batch_size(9, 8) == 0
  backlog.close_try(0)
  expect backlog.batch_size(9, 8) == 1
}

test "a failed setting blocks the actions that need it, until it's set again" {
  var backlog = backlog_of([setting("a", 1, 5)])
  expect backlog.give_up(0, :battery) == :outcome("a", :not_run(:battery))
  for command in [reading("b", [2]), reading("c", [1])] { _ = backlog.add(command) }
  expect backlog.batch_size(9, 8) == 1

  _ = backlog.add(setting("d", 1, 6))
  _ = backlog.finish(2, :done(none))
  expect backlog.batch_size(9, 8) == 2
}

test "an urgent command takes along what it must follow, and what that must follow" {
  var backlog = backlog_of([
    setting("a", 3, 1),
    setting("b", 2, 1),
    release("c"),
    reading("d", [1, 2]),
    reading("e", [2]),
    hurried(setting("f", 1, 1)),
  ])
  expect backlog.ids() == "b d f a c e"
  expect backlog.entries.map(entry => entry.command.is_urgent).count(is_urgent => is_urgent) == 3
}

test "an urgent command stays behind the last that's under way or urgent" {
  var backlog = backlog_of([reading("a"), reading("b")])
  _ = backlog.send(1)
  backlog.give(hurried(reading("c")))
  expect backlog.ids() == "a c b"

  backlog.take_back(1)
  backlog.give(hurried(reading("d")))
  expect backlog.ids() == "a c d b"
}

type Code = u8 where it <= 2
type Step = set(Code) | run(List<Code>)

// Carries out the commands, and says which settings each action found, and which are left.
fn effects(given: [Command]) -> List<(Text, List<i32>)> {
  var values: List<i32> = [-1, -1, -1], found = List<(Text, List<i32>)>()
  for command in given {
    match command.task {
      :set(code, value) => values[code] = value
      :run(action) => found.push((command.id, action.depends_on.map(code => values[code])))
    }
  }

  found.push(("end", values))
  found
}

test "replacing changes nothing that an action or the operator can see" (steps: List<Step>) {
  var given = List<Command>()
  for at, step in steps {
    given.push(match step {
      :set(code) => setting("{at}", code, i32(at))
      :run(codes) => reading("{at}", codes.map(code => u8(code)))
    })
  }

  expect effects(backlog_of(given).entries.map(entry => entry.command)) == effects(given)
}
