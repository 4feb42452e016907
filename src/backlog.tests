import ./samples { reading, release, setting }

fn backlog_of(given: [Command]) -> Backlog {
  var backlog = Backlog.new()
  for command in given { _ = backlog.add(command) }
  backlog
}

fn Backlog.ids(self) -> Text { @entries.map(entry => entry.command.id).join(" ") }

test "a newer setting replaces an older one across commands that don't need it" {
  var backlog = backlog_of([setting("a", 1, 10), reading("b", [2]), setting("c", 2, 5)])
  expect backlog.add(setting("d", 1, 20))?.id == "a"
  expect backlog.ids() == "b c d"
}

test "an action keeps the setting that it depends on" {
  action = each(reading("b", [1]), release("b", [2, 1]))
  backlog = backlog_of([setting("a", 1, 10), action, setting("c", 1, 20), setting("d", 1, 30)])
  expect backlog.ids() == "a b d"
}

test "a setting that has been sent isn't replaced" {
  var backlog = backlog_of([setting("a", 1, 10)])
  expect backlog.send(1) == [:set(1, 10)]
  expect backlog.add(setting("b", 1, 20)) is none
  expect backlog.add(setting("c", 1, 30))?.id == "b"
}

test "a frame takes commands in order, as many as fit" {
  var backlog = backlog_of([setting("a", 1, 10), reading("b", [1]), setting("c", 2, 5)])
  expect backlog.batch_size(9) == 3 and backlog.batch_size(2) == 2
  expect backlog.send(2) == [:set(1, 10), :run(1, 0)]
}

test "a frame ends before a setting that would spoil a repeat of it" {
  expect backlog_of([reading("a", [1]), setting("b", 2, 5), setting("c", 1, 5)]).batch_size(9) == 2
}

test "an unsafe action ends its frame, and shares it only with settings" {
  expect backlog_of([setting("a", 1, 5), release("b"), setting("c", 2, 5)]).batch_size(9) == 2
  expect backlog_of([reading("a"), release("b")]).batch_size(9) == 1
  expect backlog_of([release("a"), release("b")]).batch_size(9) == 1
}

test "an unsafe action isn't packed again until its try is closed" {
  var backlog = backlog_of([release("a")])
  expect backlog.send(1) == [:run_once(2, 0)]
  expect backlog.batch_size(9) == 0
  backlog.close_try(0)
  expect backlog.batch_size(9) == 1
}

test "a failed setting blocks the actions that need it, until it's set again" {
  var backlog = backlog_of([setting("a", 1, 5)])
  expect backlog.give_up(0, :battery) == :finished("a", :not_run(:battery))
  for command in [reading("b", [2]), reading("c", [1])] { _ = backlog.add(command) }
  expect backlog.batch_size(9) == 1

  _ = backlog.add(setting("d", 1, 6))
  _ = backlog.finish(2, :done(none))
  expect backlog.batch_size(9) == 2
}

type Code = u8 where it <= 2
type Step = set(Code) | run(List<Code>)

// Carries out the commands, and says which settings each action found, and which are left.
fn effects(given: [Command]) -> List<(Text, List<i32>)> {
  var values: List<i32> = [-1, -1, -1], found = List<(Text, List<i32>)>()
  for command in given {
    match command.task {
      :set(code, value) => values[code] = value
      :run(action) => found.push((command.id, action.depends_on.map(code => values[code])))
    }
  }

  found.push(("end", values))
  found
}

test "replacing changes nothing that an action or the operator can see" (steps: List<Step>) {
  var given = List<Command>()
  for at, step in steps {
    given.push(match step {
      :set(code) => setting("{at}", code, i32(at))
      :run(codes) => reading("{at}", codes.map(code => u8(code)))
    })
  }

  expect effects(backlog_of(given).entries.map(entry => entry.command)) == effects(given)
}
