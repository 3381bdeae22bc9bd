// A check of the built server, for what a simulation can't show: real sockets, speed and memory.
import net
import tasks
import time
import ./link { Server, header }

const first_fix = "FIX 0 2026-06-01T00:00:00Z"
const default_hold = 100_000

fn main() {
  server = link.start_server()
  check_several_loggers(server.port)
  check_longest_lines(server.port)
  check_rejected_fixes(server.port)
  check_trial(server.port)
  check_unended_last_line(server.port)
  check_salvage(server.port)
  check_rate(server.port)
  check_flipped_bit(server.port)
  check_shutdown(server)
}

// Several loggers at once overflow their buffers. The last line has no line ending.
fn check_several_loggers(port: net.Port) {
  _ = tasks.map_index(4, i => {
    values = "{i}".repeat(80)
    input = "{stream(250_000, values)}FIX 250000 2026-06-03T21:26:50Z"
    output = exchange(net.connect("127.0.0.1", port), input)
    check(output, values, estimated: 250_000 - default_hold, interpolated: default_hold, "DONE")
  })
}

// The longest lines fill the buffer's 8 MiB long before they reach its count.
fn check_longest_lines(port: net.Port) {
  values = longest_values()
  fitting = (8 << 20) / values.size
  input = "{stream(10_000, values)}FIX 10000 2026-06-01T02:46:41Z\nEND\n"
  output = exchange(net.connect("127.0.0.1", port), input)
  check(output, values, estimated: 10_000 - fitting, interpolated: fitting, "DONE")
}

// Each record in a full buffer has to allow for as many rejected fixes as can be remembered.
fn check_rejected_fixes(port: net.Port) {
  var doubted = stream(default_hold, "doubted")
  for i in 0..64 {
    doubted.add(
      "FIX 200000 2026-07-01T{(23 - i / 60).zero_pad(2)}:{(59 - i % 60).zero_pad(2)}:00Z\n"
    )
  }

  widened = exchange(net.connect("127.0.0.1", port), doubted)
  check(widened, "doubted", estimated: default_hold, interpolated: 0, "DONE")
}

// A full buffer waits on a fix that's on trial. It's dated from that fix if one more record makes
// it stand, and from the two that outvote it otherwise.
fn check_trial(port: net.Port) {
  var tried = "{header}\n"
  for reading in 0..default_hold { tried.add("REC {reading} tried\n") }
  tried.add("FIX 100000 2026-09-02T03:46:40Z\n")
  outvoting = "FIX 100000 2026-04-02T03:46:40Z\nFIX 103600 2026-04-02T04:46:40Z\n"
  for (more, month) in [("REC 100000 one more\n", "09"), ("", "04")] {
    replies = exchange(net.connect("127.0.0.1", port), "{tried}{more}{outvoting}")
    dated = replies.lines()
      .count(line => line.contains(" 2026-{month}-") and line.ends_with("extrapolated tried"))
    if dated != default_hold { panic("{dated} records were dated from the right fix") }
  }
}

// A last line with no line ending has the same limit as any other.
fn check_unended_last_line(port: net.Port) {
  values = longest_values()
  longest = "{stream(1, values)}REC 0001 {values}"
  if not exchange(net.connect("127.0.0.1", port), longest).ends_with("{values}\nDONE\n") {
    panic("the longest last line was refused")
  }

  too_long = exchange(net.connect("127.0.0.1", port), "{longest}x")
  check(too_long, values, estimated: 1, interpolated: 0, "ERROR 4 the line is too long")
}

// As many of the longest lines as may be set aside wait among a full buffer's records. The first is
// 64 MiB long, and the last has no line ending.
fn check_salvage(port: net.Port) {
  values = "v".repeat(80)
  filler = "x".repeat(4_000)
  var input = "{header} salvage=1000\n{first_fix}\n{"x".repeat(64 << 20)}\n"
  for reading in 0..default_hold {
    input.add("REC {reading} {values}\n")
    if reading % 100 != 0 or not 0 < reading < 99_900 { continue }
    counter = ["torn", "-1", "{reading + (1 << 20)}"][reading % 3]
    input.add("REC {counter} {filler}\n")
  }

  output = exchange(net.connect("127.0.0.1", port), "{input}{filler}{filler}")
  check(output, values, estimated: default_hold, interpolated: 0, "DONE")

  var next_line = 3, reasons = Map<Text, Int>()
  for reply in output.lines() {
    [word, line, _, _, reason, ..] = reply.words().list() else continue
    if line != "{next_line}" { panic("line {next_line} didn't come back in its place") }
    if word == "DAMAGED" { reasons.increment(reason) }
    next_line += 1
  }

  if reasons != Map.of_pairs([("long", 2), ("torn", 332), ("impossible", 333), ("stray", 333)]) {
    panic("the wrong lines were set aside: {reasons}")
  }
}

// The fixes show a clock that loses 10 seconds in the day before a rollover. They then stop for a
// buffer and a half.
fn check_rate(port: net.Port) {
  values = "r".repeat(80)
  var input = "{header} gap_s=86400 learn_s=86400\n"
  input.add("FIX 4294880896 2026-05-30T23:59:50Z\n{first_fix}\n")
  for reading in 0..150_000 { input.add("REC {reading} {values}\n") }

  output = exchange(net.connect("127.0.0.1", port), input)
  check(output, values, estimated: 150_000, interpolated: 0, "DONE")
  if not output.contains(" 129600 2026-06-02T12:00:15.000Z ") { panic("the rate wasn't used") }
}

// A winter of 271 days has a fix each day, and one flipped bit on day 100.
fn check_flipped_bit(port: net.Port) {
  start = time.parse("2026-03-02T00:00:00Z") else panic("that's a time")
  var lines = ""
  for n in 0..39_000 * 600 by 600 {
    if n % 86_400 == 0 {
      lines.add("FIX {n} {time.format(start + Duration.from_seconds(n))}\n")
    } else {
      lines.add("REC {if n == 8_643_000 { 8_645_048 } else { n }} temp=-41.5\n")
    }
  }

  ending = "\nTIME 39001 23399400 2026-11-27T19:50:00.000Z 16.285 estimated temp=-41.5\nDONE\n"
  for setting in ["salvage=1000", ""] {
    output = exchange(net.connect("127.0.0.1", port), "{header} {setting}\n{lines}END\n")
    counts = ["interpolated", "disputed", "estimated", "DAMAGED"].map(word => output.count(word))
    if counts != [38_467, 143, 119, 0] { panic("the winter came back as {counts}") }
    if not output.ends_with(ending) { panic("the winter didn't end as it should") }
  }
}

// A shutdown sends a full buffer, though the client is partway through a line.
fn check_shutdown(server: Server) {
  client = net.connect("127.0.0.1", server.port)
  client.add("{stream(default_hold, "held")}FIX 100000 garbled\nREC 1".bytes)
  var replies = List<u8>()
  while not replies.ends_with("unreadable\n") {
    replies.extend(client.next() else panic("the connection closed early"))
  }

  (_, rest) = tasks.all(() => server.stop(), () => read_to_end(client))
  last_line = "ERROR 100004 the server is shutting down"
  check(rest, "held", estimated: default_hold, interpolated: 0, last_line)
}

// These fill a line whose counter has four digits.
fn longest_values() -> Text { "x".repeat(4_096 - "REC 9999 ".size) }

// One record a second, after a fix.
fn stream(count: Int, values: Str) -> Text {
  var text = "{header}\n{first_fix}\n"
  for reading in 0..count { text.add("REC {reading} {values}\n") }
  text
}

// Reads while it writes, as a client has to.
fn exchange(client: net.Conn, input: Str) -> Text {
  (_, output) = tasks.all(
    () => {
      client.add(input.bytes)
      Net.shutdown(client)
    },
    () => read_to_end(client),
  )
  output
}

fn read_to_end(client: net.Conn) -> Text {
  var bytes = List<u8>()
  while client.next() is some(piece) { bytes.extend(piece) }
  bytes.utf8_lossy()
}

// The estimates have to come first, and then the interpolated records.
fn check(output: Str, values: Str, estimated: Int, interpolated: Int, last_line: Str) {
  var count = 0, last_time = ""
  for line in output.lines() {
    ["TIME", _, reading, time, _, basis, returned] = line.words().list() else continue
    if reading != "{count}" or returned != values { panic("record {count} is wrong") }
    if time < last_time { panic("time ran backward at record {count}") }
    if basis != (if count < estimated { "estimated" } else { "interpolated" }) {
      panic("record {count} has the wrong basis")
    }

    count += 1
    last_time = time
  }

  if count != estimated + interpolated { panic("{count} records came back") }
  if not output.ends_with("\n{last_line}\n") { panic("the stream didn't end as it should") }
}
