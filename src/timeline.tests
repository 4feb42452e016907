const far = Shape { send_ms: 300, opens_ms: 6000, closes_ms: 6500 }
const near = Shape { send_ms: 300, opens_ms: 1000, closes_ms: 1500 }

test "a near exchange fits inside a far one's travel time" {
  var timeline = Timeline.new()
  expect timeline.book(0, far).window == Span { start: 6000, end: 6500 }
  expect timeline.book(0, near)
    == Slot { transmission: Span { start: 300, end: 600 }, window: Span { start: 1300, end: 1800 } }
}

test "a transmission is put off so that its reply comes after another's" {
  var timeline = Timeline.new()
  _ = timeline.book(0, far)
  expect timeline.book(0, far).transmission.start == 500
}

test "a clock that goes back can't book time that has been forgotten" {
  var timeline = Timeline.new()
  _ = timeline.book(0, near)
  _ = timeline.book(9000, near)
  expect timeline.book(0, near).transmission.start == 9500
}

type Few = Int where 0 <= it <= 12
data Wish { wait: Few, send: Few, gap: Few, listen: Few }
type Wishes = List<Wish> where it.size <= 20

test "each slot is the first whose milliseconds are all free" (wishes: Wishes) {
  var timeline = Timeline.new(), busy = Set<Int>(), now = 0
  for wish in wishes {
    now += wish.wait
    send_ms = wish.send + 1
    opens_ms = send_ms + wish.gap
    closes_ms = opens_ms + wish.listen + 1

    var needed = List<Int>(), start = now
    for ms in 0..closes_ms {
      if ms < send_ms or ms >= opens_ms { needed.push(ms) }
    }

    while needed.any(ms => busy.has(start + ms)) { start += 1 }
    for ms in needed { busy.add(start + ms) }

    expect timeline.book(now, Shape { send_ms, opens_ms, closes_ms }).transmission.start == start
  }
}
