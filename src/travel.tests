fn bounds(estimate: Estimate) -> (Int, Int) { (estimate.shortest_ms(), estimate.longest_ms()) }

type Trip = Int where 0 <= it <= 14_000

test "steady measurements narrow any estimate down to them" (surveyed: Trip, actual: Trip) {
  var estimate = Estimate.new(surveyed, 400, 14_000)
  for _ in 0..20 { estimate.observe(actual) }
  expect actual - 2 <= estimate.shortest_ms() and estimate.longest_ms() <= actual + 2
}

test "the estimate keeps up with a ship that drifts" {
  var estimate = Estimate.new(2000, 100, 14_000)
  for step in 1..=100 {
    actual = 2000 + 30 * step
    expect estimate.shortest_ms() <= actual <= estimate.longest_ms() + 30
    estimate.observe(actual)
  }
}

test "silences widen the estimate, as far as the modem can hear" {
  var estimate = Estimate.new(2000, 100, 14_000)
  estimate.widen(50)
  expect bounds(estimate) == (1750, 2250)
  for _ in 0..100 { estimate.widen(50) }
  expect bounds(estimate) == (0, 14_000)
}

test "a measurement from beyond the modem's reach is ignored" {
  var estimate = Estimate.new(2000, 100, 14_000)
  estimate.observe(3_600_000)
  expect bounds(estimate) == (1900, 2100)
}

test "a measurement below zero counts as zero" {
  var estimate = Estimate.new(40, 0, 14_000)
  estimate.observe(-500)
  expect bounds(estimate) == (0, 60)
}
