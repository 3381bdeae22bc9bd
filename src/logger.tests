test "a span is known to within the drift and one tick" {
  logger = Logger { from: 0, until: 1, hz: 1_000, drift_ppm: 100 }
  expect logger.shortest(1_000_000) == 999_897 and logger.longest(1_000_000) == 1_000_103
}

test "two lines on the same tick may be up to a tick apart" {
  logger = Logger { from: 0, until: 1, hz: 1, drift_ppm: 0 }
  expect logger.shortest(0) == 0 and logger.longest(0) == 1_001
}
