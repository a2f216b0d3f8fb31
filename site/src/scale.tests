test "a scale has round ends, and room above the highest peak" {
  scale = Scale.covering([81, 99, 86, 100], 80, 80)
  expect scale == Scale { low: 80, high: 105, tick: 5, step: 0.1 }
  expect scale.ticks() == [80, 85, 90, 95, 100, 105]
  expect scale.height_of(85) == 20.0
}

test "one huge spike doesn't flatten the rest" {
  scale = Scale.covering([810, 850, 900, 1000, 30_000], 800, 800)
  expect scale.high == 1600 and scale.height_of(30_000) == 100.0
}

test "any scale holds both thresholds, in a few ticks" (
  peaks: List<Reading>,
  a: Reading,
  b: Reading,
) {
  scale = Scale.covering(peaks, min(a, b), max(a, b))
  expect scale.low <= min(a, b) and max(a, b) < scale.high
  expect 2 <= scale.ticks().size <= 10
}

test "a scale with no alarms leaves room to slide" {
  expect Scale.covering([], 80, 80) == Scale { low: 80, high: 105, tick: 5, step: 0.1 }
}
