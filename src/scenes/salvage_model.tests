// Drawn streams with damage in them, against a plain model of salvage.
import random
import time
import server/scenarios
import ./client { dated, send, with_server }

with scenarios

// Its counter has 1,024 readings, and can count 3,601 ticks in the deployment.
const brief = "LOGGER from=2026-03-01T00:00:00Z until=2026-03-01T01:00:00Z"
const brief_settings = "bits=10 gap_s=60 drift_ppm=0"
const brief_from = 1_772_323_200_000
const brief_until = brief_from + 3_600_000

// A logger that restarts now and then. About `damage` in 100 of its lines are spoiled or lost.
fn damaged_stream(seed: u64, damage: Int) -> List<Text> {
  var rng = random.new(seed), lines = List<Text>(), reading = rng.below(1_024), seconds = 0
  for _ in 0..rng.below(60) {
    pause = [0, 60, rng.below(61), rng.below(61)][rng.below(4)]
    has_restarted = rng.below(12) == 0
    if has_restarted and rng.below(3) == 0 { lines.push("RESTART") }
    if rng.below(10) == 0 { lines.push(" ") }
    reading = if has_restarted { pause } else { (reading + pause) % 1_024 }
    seconds += pause

    harm = if rng.below(100) < damage { some(rng.below(10)) } else { none }
    counter = if harm is some(0..=5) { reading ^ (1 << rng.below(11)) } else { reading }
    fixed = time.format(Moment.from_ms(brief_from + 1_000 * seconds))
    line = if rng.below(4) == 0 { "FIX {counter} {fixed}" } else { "REC {counter} v{lines.size}" }
    match harm {
      some(6) => {}
      some(7) => lines.push(line.first_bytes(rng.below(line.size)))
      some(8) => lines.push("{["REC 7", "FIX 7 ", "FIX 7 2026-03-"][rng.below(3)]}{line}")
      some(9) => lines.push(line.pad_end(4_090 + rng.below(20), '.'))
      else => lines.push(line)
    }
  }

  lines
}

fn counter_in(line: Str) -> Int? {
  ["REC" | "FIX", counter, ..] = line.split(' ').list() else return none
  is_joined = line.starts_with("FIX") and line.contains("REC ")
  if line.size > 4_096 or is_joined { none } else { counter.to_int() }
}

// What's known of the counter after the lines that are believed.
data Count { last: Int? = none, is_noted: Bool = false, total: Int = 0 }
data Counted { ticks: Int, is_restart: Bool, is_possible: Bool, after: Count }

fn Count.to(self, counter: Int) -> Counted {
  ahead = (counter - (@last else counter)).floor_mod(1_024)
  is_restart = @is_noted or (counter < (@last else counter) and ahead > 60)
  ticks = if is_restart and @last is not none { counter } else { ahead }
  after = Count { last: counter, total: @total + ticks }
  Counted { ticks, is_restart, is_possible: 0 <= counter < 1_024 and after.total <= 3_601, after }
}

// Why the first of these lines is damaged, if it is.
fn Count.damage_in(self, lines: [Text]) -> Str? {
  if lines[0].size > 4_096 { return "long" }
  if lines[0].is_blank() or lines[0] == "RESTART" { return none }
  counter = counter_in(lines[0]) else return "torn"
  own = @to(counter)
  if not own.is_possible { return "impossible" }
  if not own.is_restart and own.ticks <= 60 { return none }

  next = try counter_in(try lines[1..].first_where(line => not line.is_blank()))
  without = @to(next)
  if not without.is_possible or without.is_restart or without.ticks > 120 { return none }
  for tick in 0..=without.ticks {
    if ((try @last) + tick) % 1_024 == counter { return none }
  }

  if own.ticks > 60 or own.after.to(next).ticks > 60 { "stray" } else { none }
}

data Aside { line: Int, reason: Text, text: Text }

// The line of the fix that the one on `line` got reinstated in a conflict, if it did.
fn conflict_ended_by(line: Int, replies: [Text]) -> Int? {
  at = try replies.find("ACCEPTED {line}")
  ["REINSTATED", earlier, "conflict"] = replies[at - 1].words().list() else return none
  earlier.to_int()
}

// `replies` only show which counts have been overruled.
fn lines_set_aside(lines: [Text], allowance: Int, replies: [Text] = []) -> List<Aside> {
  var count = Count {}, aside = List<Aside>(), totals = List<Int>()
  for at, line in lines {
    if aside.size == allowance { break }
    if count.damage_in(lines[at..]) is some(reason) {
      aside.push(Aside { line: at + 2, reason, text: line.first_bytes(4_096) })
    } else if counter_in(line) is some(counter) {
      count = count.to(counter).after
    } else if line == "RESTART" {
      count.is_noted = true
    }

    if conflict_ended_by(at + 2, replies) is some(fix) { count.total -= totals[fix - 2] }
    totals.push(count.total)
  }

  aside
}

// Adds the DAMAGED lines to the replies that the stream got with those lines blank.
fn with_damaged(replies: [Text], aside: [Aside]) -> List<Text> {
  records = replies.filter_map(reply => dated(reply))
  var all = copy replies
  for each in aside {
    above = records.last_where(record => record.line < each.line)
    below = records.first_where(record => record.line > each.line)
    earliest = above?.earliest else brief_from
    latest = below?.latest else max(brief_until, above?.latest else brief_until)
    expect earliest <= latest

    when = [earliest, latest].map(ms => time.format(Moment.from_ms(ms))).join(" ")
    at = all.find_where(reply => dated(reply) is some(record) and record.line > each.line)
    all.insert(at else (all.size - 1), "DAMAGED {each.line} {when} {each.reason} {each.text}")
  }

  all
}

fn replies_to(connection: Str, settings: Str, lines: [Text]) -> List<Text> {
  send(connection, "{brief} {brief_settings} {settings}\n{lines.join("\n")}\nEND\n")
    .lines()
    .map(line => "{line}")
}

type Few = Int where 1 <= it <= 12

test "a damaged stream is answered as if the lines set aside were blank, and those come back" (
  seed: u64,
  allowance: Few,
  hold: Few,
) {
  lines = damaged_stream(seed, damage: 20)
  with_server(() => {
    replies = replies_to("a", "hold={hold} salvage={allowance}", lines)
    aside = lines_set_aside(lines, allowance, replies)
    var blanked = copy lines
    for each in aside { blanked[each.line - 2] = "" }

    expect replies == with_damaged(replies_to("b", "hold={hold}", blanked), aside)
  })
}

test "the streams drawn for the model of salvage have every kind of damage" {
  aside = List.filled_by(100, seed => lines_set_aside(damaged_stream(u64(seed), 20), 12)).join([])
  reason = each("torn", "long", "impossible", "stray")
  expect aside.count(each => each.reason == reason) >= 15
}

test "salvage changes nothing in a stream with no leap and no error" (seed: u64, hold: Few) {
  lines = damaged_stream(seed, damage: each(0, 3))
  with_server(() => {
    plain = replies_to("a", "hold={hold}", lines)
    if not plain.any(reply => reply.starts_with("LEAP") or reply.starts_with("ERROR")) {
      expect replies_to("b", "hold={hold} salvage=1000", lines) == plain
    }
  })
}

// Leaves out a reply's times, which are its fourth and fifth words, or a damaged line's third and
// fourth.
fn without_times(reply: Str) -> Text {
  words = reply.split(' ').list()
  if dated(reply) is not none { return (words[..3] + words[5..]).join(" ") }
  if words[0] == "DAMAGED" { (words[..2] + words[4..]).join(" ") } else { reply }
}

test "learn_s changes nothing but times, even in a damaged stream" (
  seed: u64,
  hold: Few,
  learn_s: Few,
) {
  lines = damaged_stream(seed, damage: 20)
  settings = "hold={hold} salvage=12"
  with_server(() => {
    expect replies_to("a", "{settings} learn_s={10 * learn_s}", lines).map(without_times)
      == replies_to("b", settings, lines).map(without_times)
  })
}
