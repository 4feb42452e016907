// An estimate of how long sound takes to reach an instrument and come back.

// The round trip is thought to be within `error_ms` of `expected_ms`. The modem can't hear an
// instrument whose round trip is longer than `limit_ms`.
pub type Estimate { pub readonly expected_ms: Size, error_ms: Size, pub readonly limit_ms: Size }
  claim @expected_ms <= @limit_ms

pub fn Estimate.new(expected_ms: Size, error_ms: Size, limit_ms: Size) -> Estimate {
  require expected_ms <= limit_ms

  Estimate { expected_ms, error_ms, limit_ms }
}

pub fn Estimate.shortest_ms(self) -> Size { max(@expected_ms - @error_ms, 0) }
pub fn Estimate.longest_ms(self) -> Size { min(@expected_ms + @error_ms, @limit_ms) }

// Learns from a reply. The estimate moves halfway to the measurement, so one echo can't throw it
// far off, and narrows as measurements agree.
pub fn Estimate.observe(edit self, measured_ms: Int) {
  // If the next reply takes as long as this one did, it's expected.
  claim if 0 <= measured_ms <= @limit_ms { @shortest_ms() <= measured_ms <= @longest_ms() }
  claim (@expected_ms - measured_ms).abs() <= (old @expected_ms - measured_ms).abs()

  // Sound can't have taken this long, so the reply was held up on our side of the modem.
  if measured_ms > @limit_ms { return }

  // A close instrument that answers sooner than its stated turnaround measures below zero.
  trip_ms = max(measured_ms, 0)
  @error_ms = max(@error_ms / 2, (trip_ms - @expected_ms).abs())
  @expected_ms = (@expected_ms + trip_ms) / 2
}

// Learns from a silence. The reply may have missed its window and been drowned out, so the next
// window is about twice as wide.
pub fn Estimate.widen(edit self, step_ms: Size) {
  // So enough silences cover all that the modem can reach.
  claim @shortest_ms() <= max(old @shortest_ms() - step_ms, 0)
  claim @longest_ms() >= min(old @longest_ms() + step_ms, old @limit_ms)

  @error_ms = min(@error_ms * 2 + step_ms, @limit_ms)
}
