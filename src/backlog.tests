import ./samples { reading, release, setting }

fn backlog_of(given: [Command]) -> Backlog {
  var backlog = Backlog.new()
  for command in given { _ = backlog.add(command) }
  backlog
}

fn Backlog.ids(self) -> Text { @entries.map(entry => entry.command.id).join(" ") }

test "a newer setting replaces an older one across commands that don't need it" {
  var backlog = backlog_of([setting("a", 1, 10), reading("b", [2]), setting("c", 2, 5)])
  expect backlog.add(setting("d", 1, 20))?.id == "a"
  expect backlog.ids() == "b c d"
}

test "an action keeps the setting that it depends on" {
  action = each(reading("b", [1]), release("b", [2, 1]))
  backlog = backlog_of([setting("a", 1, 10), action, setting("c", 1, 20), setting("d", 1, 30)])
  expect backlog.ids() == "a b d"
}

type Code = u8 where it <= 2
type Step = set(Code) | run(List<Code>)

// Carries out the commands, and says which settings each action found, and which are left.
fn effects(given: [Command]) -> List<(Text, List<i32>)> {
  var values: List<i32> = [-1, -1, -1], found = List<(Text, List<i32>)>()
  for command in given {
    match command.task {
      :set(code, value) => values[code] = value
      :run(action) => found.push((command.id, action.depends_on.map(code => values[code])))
    }
  }

  found.push(("end", values))
  found
}

test "replacing changes nothing that an action or the operator can see" (steps: List<Step>) {
  var given = List<Command>()
  for at, step in steps {
    given.push(match step {
      :set(code) => setting("{at}", code, i32(at))
      :run(codes) => reading("{at}", codes.map(code => u8(code)))
    })
  }

  expect effects(backlog_of(given).entries.map(entry => entry.command)) == effects(given)
}
