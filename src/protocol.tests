const header = "LOGGER from=1970-01-01T00:00:01Z until=1970-01-01T03:00:00+02:00"

fn refusal(line: Str) -> Text {
  _ = parse_logger(line) catch e { return e.reason }
  "accepted"
}

test "only from and until are required" {
  expect parse_logger(header) == Logger { from: 1_000, until: 3_600_000 }
  expect refusal("LOGGER") == "from is required"
  expect refusal("LOGGER from=2026-03-01T00:00:00Z") == "until is required"
}

test "each setting is read into its own field" {
  expect parse_logger("{header} hold=6 bits=16 hz=2 gap_s=3 drift_ppm=4 fix_ms=5") == Logger {
    from: 1_000,
    until: 3_600_000,
    bits: 16,
    hz: 2,
    gap_s: 3,
    drift_ppm: 4,
    fix_ms: 5,
    hold: 6,
  }
}

test "a bad setting is refused, with the reason" {
  expect refusal("{header} hold=0") == "hold is out of range"
  expect refusal("{header} bits=63") == "bits is out of range"
  expect refusal("{header} hz=fast") == "a setting must be a whole number"
  expect refusal("{header} hz") == "a setting must be NAME=VALUE"
  expect refusal("{header} hz=1 hz=2") == "a setting is given twice"
  expect refusal("{header} color=1") == "unknown setting"
  expect refusal("LOGGER from=1969-12-31T23:59:59Z until=2026-03-01T00:00:00Z")
    == "from must be an RFC 3339 time in 1970 to 2999"
  expect refusal("LOGGER from=2026-03-01T00:00:00Z until=2026-03-01T00:00:00Z")
    == "until must be after from"
}

test "the gap may be a quarter of the counter's period, and no more" {
  expect refusal("{header} bits=8 gap_s=64") == "accepted"
  expect refusal("{header} bits=8 gap_s=65")
    == "gap_s must be at most a quarter of the counter's period"
}
