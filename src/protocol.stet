// Reads the lines that a client sends.
import time
import ./logger { Bits, Capacity, DriftPpm, FixErrorMs, GapSeconds, Hertz, Logger, Time }

pub data BadLine { reason: Text }

// Reads the first line, such as `LOGGER from=2026-03-01T00:00:00Z until=… bits=16`.
pub fn parse_logger(line: [u8]) -> Logger fails BadLine {
  (command, rest) = line.cut(' ')
  if command != "LOGGER" { fail BadLine { reason: "the first line must be LOGGER" } }

  settings = split_settings((rest else []).utf8_lossy())
  var logger = Logger {
    from: time_setting(settings, "from"),
    until: time_setting(settings, "until"),
  }

  for name, value in settings {
    if name is not "from" | "until" { set_number(edit logger, name, value) }
  }

  if logger.until <= logger.from { fail BadLine { reason: "until must be after from" } }

  // With a longer gap, too many restarts would look like rollovers.
  if logger.gap_ticks() > logger.period() / 4 {
    fail BadLine { reason: "gap_s must be at most a quarter of the counter's period" }
  }

  logger
}

fn split_settings(text: Str) -> Map<Text, Text> {
  var settings = Map<Text, Text>()
  for word in text.words() {
    (name, rest) = word.cut('=')
    value = rest else fail BadLine { reason: "a setting must be NAME=VALUE" }
    if settings.has(name) { fail BadLine { reason: "a setting is given twice" } }
    settings.put(name, value)
  }

  settings
}

fn time_setting(settings: Map<Text, Text>, name: Str) -> Time {
  value = settings.get(name) else fail BadLine { reason: "{name} is required" }
  parse_time(value) else fail BadLine { reason: "{name} must be an RFC 3339 time in 1970 to 2999" }
}

fn set_number(edit logger: Logger, name: Str, value: Str) {
  number = value.to_int() else fail BadLine { reason: "a setting must be a whole number" }
  out_of_range = BadLine { reason: "{name} is out of range" }
  match name {
    "bits" => logger.bits = Bits.of(number) else fail out_of_range
    "hz" => logger.hz = Hertz.of(number) else fail out_of_range
    "gap_s" => logger.gap_s = GapSeconds.of(number) else fail out_of_range
    "drift_ppm" => logger.drift_ppm = DriftPpm.of(number) else fail out_of_range
    "fix_ms" => logger.fix_ms = FixErrorMs.of(number) else fail out_of_range
    "hold" => logger.hold = Capacity.of(number) else fail out_of_range
    else => fail BadLine { reason: "unknown setting" }
  }
}

fn parse_time(text: [u8]) -> Time? { Time.of((try time.parse(text)).ms()) }
