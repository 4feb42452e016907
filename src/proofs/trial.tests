// A model that did nothing would keep its claims too, so these show that it acts.
import ../samples { hurried, reading, release, setting }

fn carrying_out(results: [i32]) -> Reception { Reception { results, error: 7 } }

fn Trial.hear_latest(edit self) {
  @hear(Reply { address: 1, number: @dialogue.number, answers: @answers else [] })
}

test "the model instrument fires on a retry, and a query then settles the action" {
  var trial = Trial.new(0, 1, none)
  limits = limits_with(100_000)
  trial.give(release("a"))
  trial.send(limits, none)
  trial.send(limits, carrying_out([]))
  expect trial.answers == [:not_run] and trial.fired.is_empty()
  trial.hear_latest()

  trial.send(limits, carrying_out([9]))
  trial.send(limits, carrying_out([]))
  expect trial.answers == [:done(9)] and trial.fired.has("a")
  trial.hear_latest()
  expect trial.dialogue.is_finished()
}

test "the model instrument takes a setting, and later refuses its repeat" {
  var trial = Trial.new(0, 1, none)
  limits = limits_with(100_000)
  for command in [setting("a", 1, 5), reading("b", [1]), setting("c", 1, 6)] { trial.give(command) }
  trial.send(limits, carrying_out([0, 9]))
  expect trial.done == 2 and trial.held == 5 and trial.given["b"] == 5

  trial.send(limits, carrying_out([]))
  trial.hear_latest()
  trial.send(limits, carrying_out([0]))
  trial.hear_latest()
  expect trial.dialogue.is_finished() and trial.held == 6 and not trial.has_reused_number
}

test "the model knows which actions follow a rejected line, and which have run as safe" {
  var trial = Trial.new(0, 1, none)
  limits = limits_with(100_000)
  trial.give(reading("a", [1]))
  trial.reject(1)
  trial.give(reading("b", [1]))
  trial.send(limits, carrying_out([9, 9]))
  expect trial.ran_as_safe.keys() == ["a"] and trial.given_while_rejected.keys() == ["b"]

  trial.mark_unsafe(0)
  trial.send(limits, carrying_out([9]))
  expect trial.dialogue.is_finished() and trial.answers is none
}

test "the model hurries, cancels and expires" {
  var trial = Trial.new(0, 1, none)
  limits = limits_with(100_000)
  stale = Command { ..setting("c", 1, 6), expires_at: 10 }
  for command in [reading("a"), setting("b", 1, 5), hurried(reading("u", [1])), stale] {
    trial.give(command)
    trial.hurry_last()
  }

  trial.sweep(:time(10))
  trial.send(limits, carrying_out([0, 9]))
  expect trial.held == 5 and trial.ran_as_safe.keys() == ["u"]

  trial.cancel("u")
  trial.send(limits, carrying_out([0, 9]))
  expect trial.withdrawn.keys() == ["c", "u"] and trial.ran_as_safe.keys() == ["u", "a"]
}

test "the model leaves out a setting that its instrument has" {
  var trial = Trial.new(0, 1, none)
  limits = limits_with(100_000)
  for command in [again("a"), reading("b", [1]), again("c"), reading("d", [1])] {
    trial.give(command)
  }

  for _ in 0..2 {
    trial.send(limits, carrying_out([0, 9]))
    trial.hear_latest()
  }

  expect trial.dialogue.is_finished() and trial.held == 5 and trial.packed.keys() == ["a", "b", "d"]
}
