// Runs the scheduler in real time. One task reads commands, one listens to the modem, and each
// booked frame has one that waits for its slot. They all report to the planner, which owns the
// scheduler. So frames go out, and replies are timed, even while it waits for the disk or a reader.
import error
import io
import net
import queue
import streams
import system
import tasks
import ./lane { Outgoing }
import ./modem
import ./scheduler { Scheduler }
import ./store { Store }

type Event =
  | input(List<u8>)
  | input_ended
  | sent(address: u8, at: Int)
  | missed(address: u8)
  | heard(at: Int, frame: List<u8>)
  | broke(problem: LogLine)

shared port Events = queue.Queue<Event> { handle }
shared port Booked = queue.Queue<Outgoing> { handle }

fn events(take request: queue.Request<Event>) -> queue.Response<Event> { Events.handle(request) }

fn booked(take request: queue.Request<Outgoing>) -> queue.Response<Outgoing> {
  Booked.handle(request)
}

// The queues have no limit, so this only fails once the worker is stopping and nobody is listening.
fn announce(take event: Event) { _ = queue.put(events, event) }

type Stopwatch { started: MonotonicTime }

fn Stopwatch.now(self) -> Int { (Clock.monotonic() - @started).ms() }

fn Stopwatch.time_until(self, at: Int) -> Duration {
  @started + Duration.from_ms(at) - Clock.monotonic()
}

// Returns false if the worker is stopping.
fn Stopwatch.sleep_until(self, at: Int) -> Bool { tasks.sleep(@time_until(at)) is :woke }

// Returns once the input has ended and every command has its outcome.
pub fn run(take scheduler: Scheduler, store: Store, link: net.Conn) {
  // These are the only ways out, so the claims on `transmit` and `Planner.run` cover it all.
  claim never uses modem.write_frame except [transmit]
  claim never uses net.Net.write except [modem.write_frame]
  claim never uses Stdout except [Planner.print_reports]

  watch = Stopwatch { started: Clock.monotonic() }
  var planner = Planner { scheduler, watch }
  with Events = queue.Queue<Event>.new(system.no_limit),
      Booked = queue.Queue<Outgoing>.new(system.no_limit) {
    tasks.cancel_when(
      () => planner.run(store),
      () => {
        _ = tasks.all(
          () => tasks.workers(() => queue.pop(booked), outgoing => transmit(link, watch, outgoing)),
          () => listen(link, watch),
          read_input,
        )
      },
    )
  }
}

fn read_input() {
  {
    while io.read_stdin_chunk() is some(chunk) { announce(:input(chunk)) }
    announce(:input_ended)
  } catch e {
    announce(:broke("can't read commands: {e}"))
  }
}

fn listen(link: net.Conn, watch: Stopwatch) {
  {
    var frames = modem.FrameReader.new(:receive)
    while frames.next(link) is some(frame) { announce(:heard(watch.now(), frame)) }
    announce(:broke("the modem closed its link"))
  } catch e {
    announce(:broke("can't read from the modem: {e}"))
  }
}

fn transmit(link: net.Conn, watch: Stopwatch, outgoing: Outgoing) {
  // A frame is written at most once, after waiting for its slot, and only if it's still in time.
  claim modem.write_frame.calls.size <= 1
  claim before modem.write_frame(_, _, _) {
    Stopwatch.sleep_until(_, outgoing.slot.transmission.start) returned true
      and last Stopwatch.now(_) returned time
      and time <= outgoing.latest_start
  }

  // A frame that's said to be missed is sent again, so none of it may have been written.
  claim before announce(event) { event is not :missed(_) or modem.write_frame never called }

  if not watch.sleep_until(outgoing.slot.transmission.start) { return }

  address = outgoing.request.address
  now = watch.now()
  if now > outgoing.latest_start {
    announce(:missed(address))
    return
  }

  modem.write_frame(link, :transmit, outgoing.request.encode()) catch e {
    announce(:broke("can't write to the modem: {e}"))
    return
  }

  announce(:sent(address, now))
}

type Planner {
  scheduler: Scheduler,
  watch: Stopwatch,
  lines: streams.LineReader = streams.LineReader.new(system.no_limit),
  is_input_open: Bool = true,
  problem: LogLine? = none,
}

fn Planner.run(edit self, store: Store) {
  // Nothing is transmitted or printed that a restart wouldn't know about.
  claim before Scheduler.book(_, _) { Store.save returned _ }
  claim before Scheduler.book(_, _) {
    after Scheduler.pack(_, _) returned true { Store.save returned _ }
  }

  claim before Scheduler.book(_, _) {
    after Scheduler.expire(_, _, _) returned true { Store.save returned _ }
  }

  // Nothing is packed without a look at the time limits, after the latest line has been read.
  claim before Scheduler.pack(_, _) {
    Scheduler.expire returned _
      and after Planner.handle(_, _) returned _ { Scheduler.expire returned _ }
  }

  claim before Planner.print_reports(planner) {
    planner.scheduler.reports.is_empty()
      or (last Store.save(_, saved) returned _ and identical(saved, planner.scheduler))
  }

  // The next run has to know what this one made of the site file, even if nothing else happens.
  var is_first_pass = true
  while not tasks.is_canceled() {
    // The time is read first, so that no frame is taken as lost while its reply is in the queue.
    now = @watch.now()

    // A command whose time is up mustn't be cancelled or replaced instead. Nor may it be packed, if
    // its time runs out while a flood of lines is read.
    var has_expired = @scheduler.expire(now, Clock.now())
    for event in take queue.drain(events) { @handle(event) }
    if @scheduler.expire(@watch.now(), Clock.now()) { has_expired = true }

    has_packed = @problem is none and @scheduler.pack(now)
    if is_first_pass or has_packed or has_expired or not @scheduler.reports.is_empty() {
      store.save(@scheduler)
    }

    is_first_pass = false
    @print_reports()

    if @problem is not none or (not @is_input_open and @scheduler.is_finished()) {
      store.save(@scheduler)  // Without this, the next run would print the last reports again.
      if @problem is some(problem) { fail error.other(problem) }
      return
    }

    for outgoing in take @scheduler.book(@watch.now()) { _ = queue.put(booked, outgoing) }
    soonest = [@scheduler.deadline(), @scheduler.next_expiry()].filter_map(time => time).min()
    wait = soonest.map(deadline => @watch.time_until(deadline)) else forever
    if wait > 0s {
      _ = tasks.limit_waits(wait, () => queue.wait_for_item(events))
    }
  }
}

fn Planner.handle(edit self, take event: Event) {
  match take event {
    :input(chunk) => @read_lines(chunk)
    :input_ended => {
      @is_input_open = false
      @read_lines([])
    }
    :sent(address, at) => @scheduler.note_sent(address, at)
    :missed(address) => {
      Log.line("too late for a slot, so the frame for address {address} waits for another")
      @scheduler.note_missed(address)
    }
    :heard(at, frame) => @scheduler.hear(at, frame)
    :broke(problem) => if @problem is none { @problem = problem }
  }
}

fn Planner.read_lines(edit self, take chunk: List<u8>) {
  @scheduler.note_time(@watch.now(), Clock.now())
  while @lines.next_from_buffer(edit chunk, not @is_input_open) {
    @scheduler.read_line(@lines.line())
    _ = tasks.yield_now()  // A flood of commands mustn't make a frame miss its slot.
  }
}

fn Planner.print_reports(edit self) {
  for reports in @scheduler.reports.chunks(1000) {
    io.write_stdout(reports.map(report => report.line()).join(""))
    _ = tasks.yield_now()
  }

  @scheduler.note_printed()
}
