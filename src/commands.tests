import ./samples { action_line, demo_site, limited }

fn task_of(line: Str) -> Task { parse_command(demo_site(), line, 0).1.task }

test "names become the instrument's codes" {
  expect parse_command(
    demo_site(),
    `{"id":"a","instrument":"probe","set":"interval","value":-5}`,
    0,
  )
    == (
      Order { instrument: "probe", subject: :setting("interval"), number: -5 },
      Command { id: "a", task: :set(2, -5) },
    )
  expect task_of(`{"id":"a","instrument":"probe","run":"sample","argument":4}`)
    == :run(Action { code: 1, argument: 4, safe_to_repeat: true, depends_on: [1] })
}

test "an action depends on every setting unless the site lists some, or none" {
  expect task_of(`{"id":"a","instrument":"lander","run":"drop_weight"}`)
    == :run(Action { code: 2, argument: 0, safe_to_repeat: false, depends_on: [1] })
  expect not task_of(`{"id":"a","instrument":"lander","run":"voltage"}`).depends_on(1)
}

test "a wrong command says what's wrong, and which command it was" {
  (fields, problem) = each(
    (`"instrument":"whale","run":"sample"`, "no such instrument"),
    (`"instrument":"probe","run":"drop_weight"`, "no such action"),
    (`"instrument":"probe","set":"delay","value":1`, "no such setting"),
    (`"instrument":"probe","set":"gain"`, "expected either"),
    (`"instrument":"probe","set":"gain","value":1,"run":"sample"`, "expected either"),
    (`"instrument":"probe","run":"sample","value":1`, "expected either"),
    (`"instrument":"probe","set":"gain","value":2147483648`, "value"),
    (`"instrument":"probe","run":"sample","argumnet":1`, "argumnet"),
    (`"instrument":"probe","run":"sample","urgent":"yes"`, "urgent"),
    (`"instrument":"probe","run":"sample","urgent":1`, "urgent"),
    (`"instrument":"probe","run":"sample","urgent":null`, "urgent"),
    (`"instrument":"probe","run":"sample","expires_in_s":0`, "expires_in_s"),
    (`"instrument":"probe","run":"sample","expires_in_s":-1`, "expires_in_s"),
    (`"instrument":"probe","run":"sample","expires_in_s":100000001`, "expires_in_s"),
    (`"instrument":"probe","run":"sample","expires_in_s":1.5`, "expires_in_s"),
    (`"instrument":"probe","run":"sample","expires_in_s":"5"`, "expires_in_s"),
    (`"instrument":"probe","run":"sample","expires_in_s":true`, "expires_in_s"),
    (`"instrument":"probe","run":"sample","expires_in_s":null`, "expires_in_s"),
    (`"instrument":"probe","run":"sample","if_changed":true`, "if_changed"),
    (`"instrument":"probe","run":"sample","if_changed":false`, "if_changed"),
    (`"instrument":"probe","run":"sample","if_changed":null`, "if_changed"),
    (`"instrument":"probe","set":"gain","value":1,"if_changed":1`, "if_changed"),
    (`"instrument":"probe","set":"gain","value":1,"if_changed":null`, "if_changed"),
  )

  expect task_of("\{\"id\":\"a\",{fields}}") fails Invalid(e)
    and e.id == "a"
    and e.problem.contains(problem)
}

test "a time limit counts from when its line is read" {
  seconds = each(1, 100_000_000)
  line = limited(action_line("a", "probe", "sample"), seconds)
  expect parse_command(demo_site(), line, 7).1.expires_at == 7 + 1000 * seconds
}

test "a command needs an id" {
  expect task_of("hello") fails Invalid { id: none, .. }
  expect task_of(`{"instrument":"probe","run":"sample"}`) fails Invalid { id: none, .. }
  expect task_of(`{"id":"","instrument":"probe","run":"sample"}`) fails Invalid { .. }
}

test "a rejected line names a setting if it's a JSON object, however odd the rest of it is" {
  value = each(`"5"`, "[".repeat(20_000) + "]".repeat(20_000), "9".repeat(400), `{"a":1,"a":2}`)
  line = `{"instrument":"probe","s\u0065t":"interval","value":` + value + "}"
  expect settings_named(demo_site(), line) == [(1, 2)]
  expect settings_named(demo_site(), each("[{line}]", "{line},", line[1..])) == []
}

test "a line that repeats its instrument or its setting names each that it could mean" {
  line = `{"instrument":"probe","set":"gain","set":"delay","set":7,"instrument":"lander"}`
  expect settings_named(demo_site(), line) == [(1, 1), (2, 1)]
}

test "a line is a cancellation just if it has that field, however it's spelled" {
  name = each("cancel", `\u0063ancel`, `cance\u006C`, `\u0063\u0061\u006e\u0063\u0065\u006c`)
  expect parse(demo_site(), `{"` + name + `":"a"}`, 0) == :cancellation("a")

  command = `{"id":"` + name + `","instrument":"probe","run":"sample"}`
  expect parse(demo_site(), command, 0) is :command(_, Command { id: "cancel", .. })
}
