import ./samples { demo_site }

// The first version of the worker saved this, and was killed. Nothing had been answered, and it had
// a batch open for the probe and a status query for the lander.
const first_snapshot: [u8] = embed "golden/first.snapshot"

test "a snapshot from before the dialogue had its claims is still read" {
  var scheduler = Scheduler.new(demo_site(), 1, decode(first_snapshot) else panic("it's whole"))
  now = scheduler.deadline() else panic("open frames bring a pause")
  _ = scheduler.pack(now)
  [probe, lander] = scheduler.book(now) else panic("both have commands waiting")
  expect probe.request.items == [:set(1, 1), :run(1, 0)]
  expect lander.request.items == [:query(lander.request.number -% 2)]
}
