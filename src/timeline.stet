// The modem's diary: when it will transmit, and when it has to stay quiet for a reply.
//
// Times here and in the rest of the scheduler are milliseconds since the worker started.

// The time from `start` up to, but not including, `end`.
pub data Span { start: Int, end: Int }

// What one exchange needs, counted from the start of its transmission. The gap between `send_ms`
// and `opens_ms` is when the sound is on its way, and other exchanges can use it.
pub data Shape { send_ms: Int, opens_ms: Int, closes_ms: Int }
  where 0 < send_ms <= opens_ms < closes_ms

pub data Slot { transmission: Span, window: Span }

pub spec fn are_apart(a: Span, b: Span) -> Bool { a.end <= b.start or b.end <= a.start }

pub type Timeline {
  now: Int = 0,
  upcoming: List<Span> = [],
  pub readonly ever_booked: ProofOnly<List<Span>> = proof_only([]),
}
  // No two transmissions or windows overlap, even if one of them has been forgotten since.
  claim every i in 0..@ever_booked.size {
    every j in 0..i { are_apart(@ever_booked[i], @ever_booked[j]) }
  }
  claim every span in @ever_booked { span.end <= @now or @upcoming.has(span) }

pub fn Timeline.new() -> Timeline { Timeline {} }

// Books the earliest slot that starts at `from` or later. A booking never moves, so an exchange
// that needs a long gap can't be put off forever by short ones.
pub fn Timeline.book(edit self, from: Int, shape: Shape) -> Slot {
  claim @ever_booked == old @ever_booked + [result.transmission, result.window]
  claim result.transmission.start >= from
  claim result.transmission.end == result.transmission.start + shape.send_ms
  claim result.window.start == result.transmission.start + shape.opens_ms
  claim result.window.end == result.transmission.start + shape.closes_ms

  now = max(@now, from)
  upcoming = @upcoming.filter(span => span.end > now)
  slot = earliest_slot(upcoming, now, shape)
  self = Timeline {
    now,
    upcoming: upcoming + [slot.transmission, slot.window],
    ever_booked: proof_only(@ever_booked + [slot.transmission, slot.window]),
  }

  slot
}

fn earliest_slot(taken: [Span], from: Int, shape: Shape) -> Slot {
  claim every span in taken {
    are_apart(span, result.transmission) and are_apart(span, result.window)
  }

  var start = from
  loop {
    invariant start >= from

    tried = start
    for span in taken {
      invariant start >= tried

      if overlaps(span, start, start + shape.send_ms) { start = span.end }
      if overlaps(span, start + shape.opens_ms, start + shape.closes_ms) {
        start = span.end - shape.opens_ms
      }
    }

    if start == tried {
      return Slot {
        transmission: Span { start, end: start + shape.send_ms },
        window: Span { start: start + shape.opens_ms, end: start + shape.closes_ms },
      }
    }
  }
}

fn overlaps(span: Span, start: Int, end: Int) -> Bool { span.start < end and start < span.end }
