// Reads the lines that a client sends, and writes those that it gets back.
import time
import ./dating { FixTime, Writable }
import ./holding { Released }
import ./logger {
  Allowance, Bits, Capacity, DriftPpm, FixErrorMs, GapSeconds, Hertz, LearnSeconds, Logger, Time,
}
import ./mender { Entry, Notice }
import ./salvage { Salvaged }

pub data BadLine { reason: Text }

pub type Request = entry(Entry) | blank | end

// ## The first line

// Reads a line such as `LOGGER from=2026-03-01T00:00:00Z until=… bits=16`.
pub fn parse_logger(line: [u8]) -> Logger fails BadLine {
  claim never panics
  claim terminates
  claim if succeeds { result.from < result.until }

  (command, rest) = line.cut(' ')
  if command != "LOGGER" { fail BadLine { reason: "the first line must be LOGGER" } }

  settings = split_settings((rest else []).utf8_lossy())
  var logger = Logger {
    from: time_setting(settings, "from"),
    until: time_setting(settings, "until"),
  }

  for name, value in settings {
    if name is not "from" | "until" { set_number(edit logger, name, value) }
  }

  if logger.until <= logger.from { fail BadLine { reason: "until must be after from" } }

  // With a longer gap, too many restarts would look like rollovers.
  if logger.gap_ticks() > logger.period() / 4 {
    fail BadLine { reason: "gap_s must be at most a quarter of the counter's period" }
  }

  logger
}

fn split_settings(text: Str) -> Map<Text, Text> {
  var settings = Map<Text, Text>()
  for word in text.words() {
    (name, rest) = word.cut('=')
    value = rest else fail BadLine { reason: "a setting must be NAME=VALUE" }
    if settings.has(name) { fail BadLine { reason: "a setting is given twice" } }
    settings.put(name, value)
  }

  settings
}

fn time_setting(settings: Map<Text, Text>, name: Str) -> Time {
  value = settings.get(name) else fail BadLine { reason: "{name} is required" }
  parse_time(value) else fail BadLine { reason: "{name} must be an RFC 3339 time in 1970 to 2999" }
}

fn set_number(edit logger: Logger, name: Str, value: Str) {
  number = value.to_int() else fail BadLine { reason: "a setting must be a whole number" }
  out_of_range = BadLine { reason: "{name} is out of range" }
  match name {
    "bits" => logger.bits = Bits.of(number) else fail out_of_range
    "hz" => logger.hz = Hertz.of(number) else fail out_of_range
    "gap_s" => logger.gap_s = GapSeconds.of(number) else fail out_of_range
    "drift_ppm" => logger.drift_ppm = DriftPpm.of(number) else fail out_of_range
    "fix_ms" => logger.fix_ms = FixErrorMs.of(number) else fail out_of_range
    "hold" => logger.hold = Capacity.of(number) else fail out_of_range
    "salvage" => logger.salvage = Allowance.of(number) else fail out_of_range
    "learn_s" => logger.learn_s = LearnSeconds.of(number) else fail out_of_range
    else => fail BadLine { reason: "unknown setting" }
  }
}

fn parse_time(text: [u8]) -> Time? { Time.of((try time.parse(text)).ms()) }

// ## The lines after it

pub fn parse_request(line: [u8]) -> Request fails BadLine {
  claim never panics
  claim terminates

  // A record's values are all that follows the space after its counter.
  claim if succeeds and result is :entry(:record(reading, values)) {
    (counter, rest) = line[4..].cut(' ')
    line.starts_with("REC ") and counter.to_int() == reading and values == (rest else [])
  }

  claim if line.starts_with("REC ") and line[4..].cut(' ').0.to_int() is not none {
    succeeds and result is :entry(:record(_, _))
  }

  // A fix with a sound counter may have any time, except one that would swallow a record.
  claim if line.starts_with("FIX ") and line[4..].cut(' ').0.to_int() is not none {
    has_record = (line[4..].cut(' ').1 else []).contains("REC ")
    if has_record { fails } else { succeeds and result is :entry(:fix(_, _)) }
  }

  (command, arguments) = line.cut(' ')
  (counter, rest) = (arguments else []).cut(' ')
  if command == "REC" {
    :entry(:record(parse_reading(counter), copy (rest else [])))
  } else if command == "FIX" {
    :entry(:fix(parse_reading(counter), parse_fix_time(rest else [])))
  } else if line.trim() == "RESTART" {
    :entry(:restart)
  } else if line.trim() == "END" {
    :end
  } else if line.trim().is_empty() {
    :blank
  } else {
    fail BadLine { reason: "expected REC, FIX, RESTART or END" }
  }
}

fn parse_reading(text: [u8]) -> Int {
  text.to_int() else fail BadLine { reason: "the counter must be a whole number" }
}

// A garbled time spoils only its fix, unless the line was torn and a record was written after it.
fn parse_fix_time(text: [u8]) -> FixTime? {
  if text.contains("REC ") { fail BadLine { reason: "a record is joined to the fix" } }
  FixTime.of((try time.parse(text.trim())).ms())
}

// ## Replies

pub fn notice_line(line: Size, notice: Notice) -> Text {
  claim never panics
  claim terminates

  match notice {
    :rollover => "ROLLOVER {line}\n"
    :restart => "RESTART {line}\n"
    :leap => "LEAP {line}\n"
    :accepted => "ACCEPTED {line}\n"
    :rejected(objection) => "REJECTED {line} {objection.name}\n"
    :withdrawn(earlier) => "WITHDRAWN {earlier}\n"
    :reinstated(earlier, cause) => "REINSTATED {earlier} {cause.name}\nACCEPTED {line}\n"
  }
}

pub fn notice_lines(line: Size, notices: [Notice]) -> Text {
  claim never panics
  claim terminates

  var lines = ""
  for notice in notices { lines.add(notice_line(line, notice)) }
  lines
}

pub fn record_line(released: Released) -> List<u8> {
  claim never panics
  claim terminates
  claim result.ends_with(released.record.values + ['\n'])

  record = released.record
  (word, when) = match released.when {
    :time(ms, uncertainty) => ("TIME", "{format_time(ms)} {format_seconds(uncertainty)}")
    :range(earliest, latest) => ("RANGE", "{format_time(earliest)} {format_time(latest)}")
  }

  start = "{word} {record.line} {record.reading} {when} {released.basis.name}"
  concat([start, if record.values.is_empty() { "" } else { " " }, record.values, "\n"])
}

pub fn damaged_line(salvaged: Salvaged) -> List<u8> {
  claim never panics
  claim terminates
  claim result.ends_with(salvaged.damaged.text + ['\n'])

  damaged = salvaged.damaged
  when = "{format_time(salvaged.earliest)} {format_time(salvaged.latest)}"
  concat(["DAMAGED {damaged.line} {when} {damaged.reason.name} ", damaged.text, "\n"])
}

fn format_time(ms: Writable) -> Text { time.format(Moment.from_ms(ms)) }

fn format_seconds(ms: Size) -> Text { "{ms / 1_000}.{(ms % 1_000).zero_pad(3)}" }
