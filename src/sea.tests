import ./samples { demo_site }

// The probe's reply to one item takes from 1150 to 1297 ms, and the lander's from 4350 to 4497.
fn calm_sea() -> Sea {
  var sea = Sea.new(demo_site(), 0, 1)
  sea.move(1, 600)
  sea.move(2, 3000)
  sea
}

fn Sea.send(edit self, now: Int, address: u8, number: u32, items: [Item]) -> List<Happening> {
  @transmit(now, Request { address, number, items }.encode())
}

fn Sea.answers(edit self, now: Int) -> List<Answer> {
  @receive(now).flat_map(frame => (wire.decode_reply(frame) else panic("it's whole")).answers)
}

test "a reply arrives after the round trip" {
  var sea = calm_sea()
  expect sea.send(0, 1, 1, [:run(1, 0)]) == [:carried_out(1, :run(1, 0), :done(1))]
  expect sea.answers(1296) == [] and sea.deadline() == 1297
  expect sea.answers(1297) == [:done(1)] and sea.spent_mj(1) == 860
}

test "the modem can't listen while it transmits" {
  var sea = calm_sea()
  _ = sea.send(0, 1, 1, [:run(1, 0)])
  expect sea.send(1296, 2, 1, [:run(1, 0)]).has(:collision)
  expect sea.answers(2000) == []
}

test "replies that overlap are both lost" {
  var sea = calm_sea()
  _ = sea.send(0, 2, 1, [:run(1, 0)])
  expect sea.send(3100, 1, 1, [:run(1, 0)]).has(:collision)
  expect sea.answers(9000) == []
}

test "an instrument stops at a refusal" {
  var sea = calm_sea()
  _ = sea.send(0, 1, 1, [:set(1, 5), :set(2, -5), :run(1, 0)])
  expect sea.answers(9000) == [:done(0), :refused(1)]
}

test "a fickle instrument refuses what it did before, but still answers a query" {
  var sea = calm_sea()
  _ = sea.send(0, 1, 1, [:set(1, 5), :run_once(2, 0)])
  sea.set_fickleness(100)
  _ = sea.send(2000, 1, 2, [:query(1), :set(1, 5)])
  expect sea.answers(9000) == [:done(0), :done(1), :done(1), :refused(2)]
}

test "an instrument remembers its latest unsafe action until it's reset" {
  var sea = calm_sea()
  _ = sea.send(0, 1, 1, [:run_once(2, 0)])
  _ = sea.send(2000, 1, 2, [:query(1), :query(7)])
  sea.reset(1)
  _ = sea.send(4000, 1, 3, [:query(1)])
  expect sea.answers(9000) == [:done(1), :done(1), :not_run, :forgotten]
}

test "an echo of a request is ignored" {
  var sea = calm_sea()
  expect sea.send(0, 2, 7, [:run_once(2, 0)]) == [:carried_out(2, :run_once(2, 0), :done(1))]
  expect sea.send(1000, 2, 7, [:run_once(2, 0)]) == []
  expect sea.answers(9000) == [:done(1)]

  _ = sea.send(9000, 2, 8, [:query(7)])
  expect sea.answers(18_000) == [:done(1)]
}

type Address = u8 where 1 <= it <= 2
type Items = List<Item> where 1 <= it.size <= 9

// An echo is of the latest frame to its instrument, though others may have been called since.
type Event = request(Address, Items) | echo(Address) | reset(Address)

test "echoes change nothing that an instrument does, says or spends" (
  events: List<Event>,
  first: u32,
) {
  var echoing = calm_sea(), quiet = calm_sea(), latest = Map<u8, Request>()
  for at, event in events {
    now = 10_000 * at
    match event {
      :request(address, items) => {
        // Both instruments count from the same number, which mustn't make one ignore its frames.
        number = (latest.get(address)?.number else first) +% 1
        latest[address] = Request { address, number, items }
        happenings = quiet.send(now, address, number, items)
        expect not happenings.is_empty() and echoing.send(now, address, number, items) == happenings
      }
      :echo(address) => if latest.get(address) is some(request) {
        expect echoing.transmit(now, request.encode()) == []
      }
      :reset(address) => {
        echoing.reset(address)
        quiet.reset(address)
      }
    }

    expect echoing.receive(now + 9000) == quiet.receive(now + 9000)
    expect echoing.spent_mj(1) == quiet.spent_mj(1) and echoing.spent_mj(2) == quiet.spent_mj(2)
  }
}
