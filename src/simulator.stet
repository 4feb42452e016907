// Plays the modem for a worker, with the simulated sea behind it, and prints what happens there.
import net
import tasks
import ./modem
import ./sea { Happening, Sea }
import ./wire { Answer, Item }

// Serves one worker at a time. The instruments keep their state from one to the next.
pub fn serve(take sea: Sea, listener: net.Conn, print: fn(Str)) {
  started = Clock.monotonic()
  while listener.next_client() is :ok(link) {
    serve_worker(edit sea, link, started, print) catch e { Log.line("lost the worker: {e}") }
  }
}

fn serve_worker(edit sea: Sea, link: net.Conn, started: MonotonicTime, print: fn(Str)) {
  var frames = modem.FrameReader.new(:transmit)
  _ = sea.receive(ms_since(started))  // These came while nobody was connected.

  while not tasks.is_canceled() {
    now = ms_since(started)
    for reply in sea.receive(now) { modem.write_frame(link, :receive, reply) }

    wait = sea.deadline().map(deadline => Duration.from_ms(deadline - now)) else forever
    next = tasks.limit_waits(wait, () => frames.next(link)) catch e {
      if e.cause is :timed_out | :stopped { continue }
      fail e
    }

    frame = next else return
    for happening in sea.transmit(ms_since(started), frame) { print(describe(happening)) }
  }
}

fn ms_since(started: MonotonicTime) -> Int { (Clock.monotonic() - started).ms() }

fn describe(happening: Happening) -> Text {
  match happening {
    :carried_out(address, item, answer) => "address {address}: {name_of(item)}: {text_of(answer)}"
    :request_lost(address) => "address {address}: request lost"
    :reply_lost(address) => "address {address}: reply lost"
    :collision => "collision"
  }
}

fn name_of(item: Item) -> Text {
  match item {
    :set(code, value) => "set {code} to {value}"
    :run(code, argument) => "run {code} with {argument}"
    :run_once(code, argument) => "run {code} once with {argument}"
    :query(_) => "status query"
  }
}

fn text_of(answer: Answer) -> Str {
  match answer {
    :done(_) => "done"
    :refused(_) => "refused"
    :not_run => "not run"
    :forgotten => "forgotten"
  }
}
