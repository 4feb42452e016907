// A dialogue with a model of an instrument that follows PROTOCOL.md. The worker never runs this.
// Its claims are about the harm at the instrument, after any number of these steps in any order.
part of dialogue

type Memory = nothing | action(number: u32, Answer) | forgotten

// What becomes of a request that arrives. The instrument carries out one item for each of
// `results`, and refuses the next, if there is one, with `error`.
pub data Reception { results: List<i32>, error: i32 }

pub type Trial {
  dialogue: Dialogue,
  given: Set<Text> = Set(),
  memory: Memory = :nothing,
  answers: List<Answer>? = none,  // to the latest frame, if it arrived
  done: Size = 0,                 // How many items of the latest batch were carried out.
  fired: Set<Text> = Set(),       // The unsafe actions that have been carried out.
  has_fired_twice: Bool = false,
}
  // No unsafe action is carried out twice.
  claim not @has_fired_twice
  // The rest say why. Ids are distinct, and an action that has fired is in doubt until it leaves.
  claim every id in @fired { @given.has(id) }
  claim every at, entry in @dialogue.backlog.entries {
    @given.has(entry.command.id) and every earlier in 0..at {
      @dialogue.backlog.entries[earlier].command.id != entry.command.id
    }
  }
  claim every at, entry in @dialogue.backlog.entries {
    if @fired.has(entry.command.id) { entry.is_in_doubt() and at < @done }
  }
  // The instrument never says that such an action didn't run.
  claim every at, entry in @dialogue.backlog.entries {
    if entry.is_in_doubt() and at < @done {
      (@memory is :forgotten
          or (@memory is :action(number, :done(_)) and number == @dialogue.batch_number))
        and not (@dialogue.awaited is some(:query(_)) and @answers is some([:not_run]))
    }
  }
  claim if @dialogue.awaited is some(:batch(size)) {
    @done <= size
      and if @answers is some(answers) {
        answers.size == min(@done + 1, size)
          and (answers.last() is some(:refused(_))) == (@done < size)
      }
  }

pub fn Trial.new(number: u32) -> Trial { Trial { dialogue: Dialogue.new(number) } }

// Like the scheduler, this takes each id only once.
pub fn Trial.give(edit self, command: Command) {
  if not @given.add(command.id) { return }
  var reports = List<Report>()
  @dialogue.add(command, edit reports)
}

pub fn Trial.reset_instrument(edit self) { @memory = :forgotten }

// Takes any open frame as lost and sends the next, which is lost too if `reception` is none. Frames
// arrive in order, so the instrument can act at once. The limits may change, as at a restart.
pub fn Trial.send(edit self, limits: Limits, reception: Reception?) {
  var reports = List<Report>()
  frame = @dialogue.next_frame(limits, edit reports)
  @answers = none
  items = frame else return
  if items[..] is [:query(number)] {
    if reception is not none { @answers = [@memory.recall(number)] }
    return
  }

  @done = 0
  Reception { results, error } = reception else return
  @done = min(results.size, items.size)
  var answers = results[..@done].map(value => Answer.done(value))
  if @done < items.size { answers.push(:refused(error)) }

  for at, answer in answers {
    invariant not @has_fired_twice
    invariant if at < answers.size or items[answers.size - 1] is not :run_once(_, _) {
      identical(@fired, old @fired) and @memory == old @memory
    } else {
      @memory == :action(@dialogue.number, answers[at - 1]) and every id: Text {
        @fired.has(id)
          == ((old @fired).has(id)
            or (at <= @done and id == @dialogue.backlog.entries[at - 1].command.id))
      }
    }

    if items[at] is :run_once(_, _) {
      @memory = :action(@dialogue.number, answer)
      id = @dialogue.backlog.entries[at].command.id
      if answer is :done(_) and not @fired.add(id) { @has_fired_twice = true }
    }
  }

  @answers = answers
}

fn Memory.recall(self, wanted: u32) -> Answer {
  match self {
    :action(number, answer) if number == wanted => answer
    :action(_, _) | :nothing => :not_run
    :forgotten => :forgotten
  }
}

// The worker may hear the reply to its latest frame at any time and any number of times, or
// anything at all that has another frame's number.
pub fn Trial.hear(edit self, reply: Reply) {
  if reply.number == @dialogue.number and @answers != reply.answers { return }
  var reports = List<Report>()
  if @dialogue.hear(reply, edit reports) { @done = 0 }
}
