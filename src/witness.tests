// Watches a worker from outside, and checks each frame and outcome against what the worker had been
// given and had heard by then. It's written from NOTES.md and PROTOCOL.md, and calls none of the
// worker's logic. A command's id is its position in the story.
import ./commands { Action, Task }
import ./reports { Outcome, Reason, Refusal }
import ./site { Site }
import ./wire { Answer, Item, Reply, Request }

// What's known about one command, or about a rejected line that was meant to change a setting.
pub data Case {
  address: u8,
  task: Task,
  is_rejected: Bool = false,
  is_urgent: Bool = false,
  expires_at: Int? = none,
  if_changed: Bool = false,
  was_packed: Bool = false,
  unanswered: Int = 0,        // How many frames held it, and got no reply that counts.
  open: Int = 0,              // How many frames may have made the instrument carry it out.
  is_outlawed: Bool = false,  // It may have worked as a safe action, and is now an unsafe one.
  withdrawal: Reason? = none,
  is_due_to_end: Bool = false,  // It was withdrawn while it wasn't under way.
  answer: Answer? = none,
  outcome: Outcome? = none,
}

type Account {
  left_mj: Int,
  wake_mj: Int,
  byte_mj: Int,
  queue: List<Int> = [],  // The commands that have no outcome, in the order that they should go.
  numbers: Set<u32> = Set(),
  values: Map<u8, i32> = Map(),  // Those that the outcomes so far show the instrument to have.
  awaited: Request? = none,
  // These describe the latest frame that held commands.
  batch_number: u32? = none,
  batch: List<Int> = [],
  queries: Int = 0,
}

fn Account.price_mj(self, items: Int) -> Int { @wake_mj + @byte_mj * (9 + 5 * items) }

pub type Witness { site: Site, accounts: Map<u8, Account>, pub readonly cases: List<Case> = [] }

pub fn Witness.new(site: Site) -> Witness {
  var accounts = Map<u8, Account>()
  for _, instrument in site.instruments {
    battery = instrument.battery
    accounts[instrument.address] = Account {
      left_mj: battery.allowance_mj,
      wake_mj: battery.wake_mj,
      byte_mj: battery.reply_byte_mj,
    }
  }

  Witness { site, accounts }
}

pub fn Witness.see_command(
  edit self,
  address: u8,
  task: Task,
  is_urgent: Bool,
  expires_at: Int?,
  if_changed: Bool,
) {
  if task is :set(setting, _) and not if_changed { @forget(address, setting) }
  @accounts[address].queue.push(@cases.size)
  @cases.push(Case { address, task, is_urgent, expires_at, if_changed })
}

fn Witness.forget(edit self, address: u8, setting: u8) {
  _ = @accounts[address].values.swap_remove(setting)
}

fn must_follow(later: Task, earlier: Task) -> Bool {
  match (later, earlier) {
    (:run(action), :set(setting, _)) | (:set(setting, _), :run(action)) =>
      action.depends_on.has(setting)
    (:set(one, _), :set(other, _)) => one == other
    (:run(_), :run(_)) => false
  }
}

// Puts the latest command in its place, once anything that it replaces has been reported.
pub fn Witness.place_latest(edit self) {
  latest = @cases.size - 1
  if not @cases[latest].is_urgent { return }
  address = @cases[latest].address
  others = @waiting(address).filter(position => position != latest)
  last_ahead = others.find_last_where(other => @cases[other].is_urgent or @cases[other].open > 0)
  start = last_ahead.map(at => at + 1) else 0

  var taken: List<Int> = [latest]
  for other in reverse others[start..] {
    if taken.any(later => must_follow(@cases[later].task, @cases[other].task)) {
      taken.insert(0, other)
      @cases[other].is_urgent = true
    }
  }

  passed = others[start..].filter(other => not taken.has(other))
  @accounts[address].queue = others[..start] + taken + passed
}

pub fn Witness.see_withdrawal(edit self, position: Int, reason: Reason) {
  edit case = @cases[position]
  case.withdrawal = case.withdrawal else reason
  case.is_due_to_end = case.open == 0
}

// Withdraws the commands whose time is up, and returns those that have to end at once.
pub fn Witness.see_time(edit self, now: Int) -> List<Int> {
  var ending = List<Int>()
  for position in @accounts.values().flat_map(account => account.queue) {
    case = copy @cases[position]
    if case.withdrawal is none and case.expires_at is some(due) and due <= now {
      @see_withdrawal(position, :expired)
      if case.open == 0 { ending.push(position) }
    }
  }

  ending
}

pub fn Witness.see_rejected(edit self, address: u8, task: Task) {
  if task is :set(setting, _) { @forget(address, setting) }
  @cases.push(Case { address, task, is_rejected: true })
}

// Returns the actions that have to end at once, since they've gained a dependency.
pub fn Witness.see_restart(edit self, site: Site) -> List<Int> {
  var ending = List<Int>()
  for _, edit account in @accounts { account.awaited = none }
  for _, instrument in site.instruments {
    for position in @waiting(instrument.address) {
      :run(action) = copy @cases[position].task else continue
      needs = instrument.actions["code-{action.code}"].depends_on else instrument.settings.keys()
      has_gained = needs.any(name => not action.depends_on.has(instrument.settings[name]))
      if has_gained and @cases[position].withdrawal is none {
        @see_withdrawal(position, :site_changed)
        if @cases[position].open == 0 { ending.push(position) }
      }

      edit case = @cases[position]
      is_unsafe_now =
        instrument.actions.any((_, now) => now.code == action.code and not now.safe_to_repeat)
      if not action.safe_to_repeat or not is_unsafe_now { continue }
      if case.open > 0 {
        case.is_outlawed = true
      } else {
        case.task = :run(Action { ..action, safe_to_repeat: false })
      }
    }
  }

  ending
}

fn Case.item(self) -> Item {
  match @task {
    :set(code, value) => :set(code, value)
    :run(action) if action.safe_to_repeat => :run(action.code, action.argument)
    :run(action) => :run_once(action.code, action.argument)
  }
}

fn Case.is_waiting(self) -> Bool { not @is_rejected and @outcome is none }

fn Case.has_failed(self) -> Bool {
  @is_rejected or @outcome is some(:refused(_) | :not_run(_) | :unknown(_))
}

fn Case.is_unsafe(self) -> Bool { @item() is :run_once(_, _) }
fn Case.is_in_doubt(self) -> Bool { @is_unsafe() and @open > 0 and @outcome is none }

// Returns the positions of an instrument's commands that have no outcome.
pub fn Witness.waiting(self, address: u8) -> List<Int> { @accounts[address].queue }

// Returns the positions of the commands in the latest frame that held any.
pub fn Witness.batch(self, address: u8) -> List<Int> { @accounts[address].batch }

// Whether a waiting command is a setting that needn't be sent.
fn Witness.is_needless(self, position: Int) -> Bool {
  case = @cases[position]
  :set(setting, value) = case.task else return false
  first = @waiting(case.address)
    .first_where(other => @cases[other].task is :set(code, _) and code == setting)
  case.if_changed
    and not case.was_packed
    and first == position
    and @accounts[case.address].values.get(setting) == value
}

// Takes a frame that has just been packed.
pub fn Witness.see_request(edit self, request: Request) {
  waiting = @waiting(request.address)

  // A frame doesn't hold a needless setting, or stop at one.
  if request.items[..] is not [:query(_)] {
    expect not waiting.first_items(request.items.size + 1).any(position => @is_needless(position))
  }

  edit account = @accounts[request.address]
  expect account.numbers.add(request.number)
  expect 9 + 6 * request.items.size <= @site.modem.frame_bytes
  account.awaited = request
  account.left_mj -= account.price_mj(request.items.size)
  expect account.left_mj >= 0

  if request.items[..] is [:query(number)] {
    account.queries += 1
    expect number == account.batch_number and account.queries <= @site.max_tries
    expect @cases[account.batch[account.batch.size - 1]].is_in_doubt()
    return
  }

  // A frame holds the first commands. None is sent while a status query is owed, so an unsafe
  // action is only retried once the instrument has said that it didn't run.
  expect not waiting.any(position => @cases[position].is_in_doubt())
  (account.batch_number, account.queries) = (request.number, 0)
  account.batch = copy waiting[..request.items.size]
  for at, position in account.batch {
    edit case = @cases[position]
    expect not case.is_outlawed and case.withdrawal is none
    case.unanswered += 1
    case.open += 1
    case.was_packed = true
    expect request.items[at] == case.item() and case.unanswered <= @site.max_tries
    if case.is_unsafe() { expect account.left_mj >= account.price_mj(1) }
  }
}

// Takes a reply as the worker hears it. Only the first reply to the latest frame counts.
pub fn Witness.see_reply(edit self, reply: Reply) {
  edit account = @accounts[reply.address]
  if account.awaited?.number != reply.number { return }
  is_query = account.awaited.take()?.items is some([:query(_)])

  for at, position in account.batch {
    edit case = @cases[position]
    if not is_query {
      case.unanswered -= 1
      case.answer = reply.answers.get(at)
      if case.answer is none { case.open -= 1 }
    } else if at < account.batch.size - 1 {
      if reply.answers[0] is :done(_) | :refused(_) { case.answer = :done(0) }
    } else if reply.answers[0] is :not_run {
      case.open -= 1
    } else {
      case.answer = reply.answers[0]
    }
  }
}

pub fn Witness.see_outcome(edit self, id: Str, outcome: Outcome) {
  position = id.to_int() else panic("an id is a position")
  case = copy @cases[position]
  expect case.is_waiting()

  // An answer is passed on as it was given, and nothing else is reported in its place.
  match case.answer {
    some(:done(result)) => expect outcome == :done(if case.task is :run(_) { result } else { none })
    some(:refused(error)) =>
      expect outcome == :refused(Refusal { error, may_have_run: case.open > 1 })
    some(:forgotten) => expect outcome == :unknown(:instrument_forgot)
    some(:not_run) | none => match outcome {
      :replaced(newer) => {
        expect case.open == 0 and @may_replace(position, newer)
        if case.is_urgent { @cases[@cases.size - 1].is_urgent = true }
      }
      :unchanged => {
        expect @is_needless(position)
        @accounts[case.address].awaited = none
      }
      :not_run(reason) | :unknown(reason) => {
        expect (outcome is :unknown(_)) == (case.open > 0)
        expect @justifies(position, reason)
        if not case.is_due_to_end { @accounts[case.address].awaited = none }
      }
      :done(_) | :refused(_) => panic("command {id} was never answered")
    }
  }

  if case.task is :set(setting, value) {
    match outcome {
      :done(_) => @accounts[case.address].values[setting] = value
      :unknown(_) | :refused(Refusal { may_have_run: true, .. }) => @forget(case.address, setting)
      else => {}
    }
  }

  @cases[position].outcome = outcome
  @accounts[case.address].queue.retain(other => other != position)
}

fn Witness.may_replace(self, position: Int, newer_id: Str) -> Bool {
  newer = newer_id.to_int() else return false
  older = @cases[position]
  :set(setting, _) = older.task else return false
  position < newer
    and @cases[newer].address == older.address
    and (@cases[newer].task is :set(code, _) and code == setting)
    and not @cases[position..newer].any(case => {
      case.address == older.address
        and case.is_waiting()
        and (case.task is :run(action) and action.depends_on.has(setting))
    })
}

// Whether a command has a try left, and is near enough to the front for a frame to hold it.
fn Witness.could_pack(self, position: Int) -> Bool {
  case = @cases[position]
  items = 1 + (@waiting(case.address).find(position) else panic("it's waiting"))
  case.unanswered < @site.max_tries
    and 9 + 6 * items <= @site.modem.frame_bytes
    and @accounts[case.address].price_mj(items) <= @accounts[case.address].left_mj
    and not @justifies(position, :setting_failed)
}

// Whether this is a true reason to give up on a command that has no answer.
fn Witness.justifies(self, position: Int, reason: Reason) -> Bool {
  case = @cases[position]
  account = @accounts[case.address]
  is_query_owed = account.batch.any(other => @cases[other].is_in_doubt())
  match reason {
    _ if case.is_outlawed => reason is :no_reply
    _ if case.is_due_to_end => reason == case.withdrawal
    _ if @is_needless(position) => false
    :cancelled | :expired | :site_changed =>
      reason == case.withdrawal and not is_query_owed and @could_pack(position)
    :no_reply if is_query_owed => account.batch.has(position) and account.queries == @site.max_tries
    :no_reply => case.unanswered == @site.max_tries
    :battery if case.is_unsafe() and not is_query_owed => account.left_mj < 2 * account.price_mj(1)
    :battery => account.left_mj < account.price_mj(1)
    :setting_failed => case.task is :run(action) and action.depends_on.any(setting => {
      @last_setting(case.address, setting, position) is some(last) and last.has_failed()
    })
    :instrument_forgot => false
  }
}

// Returns the last line for this setting that was given before `end`.
pub fn Witness.last_setting(self, address: u8, setting: u8, end: Int) -> Case? {
  @cases[..end].last_where(case => {
    case.address == address and case.task is :set(code, _) and code == setting
  })
}
