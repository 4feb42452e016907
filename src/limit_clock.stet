// The clock that time limits go by, which carries on from one run to the next. During a run it
// keeps step with the scheduler's time, so setting the machine's clock doesn't move it.

// What it said, in milliseconds, and what the machine's clock said at the same time.
pub data Reading { ms: Int = 0, date: Moment = Moment.epoch() }

pub type LimitClock {
  pub readonly latest: Reading,
  started_ms: Int? = none,  // What it said when this run's time was 0, once that's known.
}

pub fn LimitClock.new(saved: Reading) -> LimitClock { LimitClock { latest: saved } }

// Returns what the clock says after a stop that lasted from this reading until `date`. If the
// machine's clock has gone back, there's no telling how long that was.
pub fn Reading.ms_after_stop(self, date: Moment) -> Int { @ms + max((date - @date).ms(), 0) }

pub fn LimitClock.note_time(edit self, now: Int, date: Moment) {
  started_ms = @started_ms else (@latest.ms_after_stop(date) - now)
  self = LimitClock { latest: Reading { ms: started_ms + now, date }, started_ms }
}

// Returns the time in this run at which it will say `ms`. Until it has been set, that may be now.
pub fn LimitClock.time_of(self, ms: Int) -> Int {
  if @started_ms is some(started_ms) { ms - started_ms } else { 0 }
}
