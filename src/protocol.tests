import ./holding { Record }

const header = "LOGGER from=1970-01-01T00:00:01Z until=1970-01-01T03:00:00+02:00"

fn refusal(line: Str) -> Text {
  _ = parse_logger(line) catch e { return e.reason }
  "accepted"
}

test "only from and until are required" {
  expect parse_logger(header) == Logger { from: 1_000, until: 3_600_000 }
  expect refusal("LOGGER") == "from is required"
  expect refusal("LOGGER from=2026-03-01T00:00:00Z") == "until is required"
}

test "each setting is read into its own field" {
  settings = "hold=6 bits=16 hz=2 gap_s=3 drift_ppm=4 fix_ms=5 salvage=7 learn_s=8"
  expect parse_logger("{header} {settings}") == Logger {
    from: 1_000,
    until: 3_600_000,
    bits: 16,
    hz: 2,
    gap_s: 3,
    drift_ppm: 4,
    fix_ms: 5,
    hold: 6,
    salvage: 7,
    learn_s: 8,
  }
}

test "a bad setting is refused, with the reason" {
  expect refusal("{header} hold=0") == "hold is out of range"
  expect refusal("{header} salvage=-1") == "salvage is out of range"
  expect refusal("{header} salvage=1000") == "accepted"
  expect refusal("{header} learn_s=-1") == "learn_s is out of range"
  expect refusal("{header} learn_s=100000000") == "accepted"
  expect refusal("{header} bits=63") == "bits is out of range"
  expect refusal("{header} hz=fast") == "a setting must be a whole number"
  expect refusal("{header} hz") == "a setting must be NAME=VALUE"
  expect refusal("{header} hz=1 hz=2") == "a setting is given twice"
  expect refusal("{header} color=1") == "unknown setting"
  expect refusal("LOGGER from=1969-12-31T23:59:59Z until=2026-03-01T00:00:00Z")
    == "from must be an RFC 3339 time in 1970 to 2999"
  expect refusal("LOGGER from=2026-03-01T00:00:00Z until=2026-03-01T00:00:00Z")
    == "until must be after from"
}

test "the gap may be a quarter of the counter's period, and no more" {
  expect refusal("{header} bits=8 gap_s=64") == "accepted"
  expect refusal("{header} bits=8 gap_s=65")
    == "gap_s must be at most a quarter of the counter's period"
}

test "a record's values are whatever follows its counter" (values: List<u8>) {
  expect parse_request(concat(["REC 17 ", values])) == :entry(:record(17, values))
}

test "each kind of line is read" {
  expect parse_request("REC 17") == :entry(:record(17, []))
  expect parse_request("FIX 17 1970-01-01T00:00:02.5Z") == :entry(:fix(17, 2_500))
  expect parse_request("RESTART") == :entry(:restart)
  expect parse_request("END") == :end
  expect parse_request(" ") == :blank
  expect parse_request(each("REC", "REC x 1", "FIX", "END now", "rec 1")) fails BadLine { .. }
}

test "a garbled time spoils only that fix" {
  expect parse_request(each("FIX 17", "FIX 17 0000-00-00T00:00:00Z")) == :entry(:fix(17, none))
  expect parse_request("FIX 17 {each("20REC", "rec 6", "NO RECEPTION")}") == :entry(:fix(17, none))
}

test "wherever a line that isn't a record is torn, a record that's joined to it isn't lost" (
  reading: u32,
  values: List<u8>,
) {
  line = each("FIX 5600 2026-04-01T00:10:00Z ", "FIX -1 no lock", "RESTART ", "END ")
  for size in 1..=line.size {
    expect parse_request(concat([line[..size], "REC {reading} ", values])) fails BadLine { .. }
  }
}

test "a released record is written with its values last" {
  record = Record { line: 4, reading: 17, values: [' ', 0xff] }
  expect record_line(Released { record, when: :time(2_500, 1_020), basis: :interpolated })
    == concat(["TIME 4 17 1970-01-01T00:00:02.500Z 1.020 interpolated ", record.values, "\n"])

  empty = Record { ..record, values: [] }
  expect record_line(Released { record: empty, when: :range(0, 60_000), basis: :enclosed })
    == "RANGE 4 17 1970-01-01T00:00:00.000Z 1970-01-01T00:01:00.000Z enclosed\n"
}

test "each notice names its line" {
  expect notice_line(9, :rollover) == "ROLLOVER 9\n"
  expect notice_line(9, :restart) == "RESTART 9\n"
  expect notice_line(9, :leap) == "LEAP 9\n"
  expect notice_line(9, :rejected(:late)) == "REJECTED 9 late\n"
  expect notice_line(9, :withdrawn(3)) == "WITHDRAWN 3\n"
  expect notice_line(9, :reinstated(5, :conflict)) == "REINSTATED 5 conflict\nACCEPTED 9\n"
}
