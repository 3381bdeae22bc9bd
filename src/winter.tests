// Runs simulated loggers through a winter, and checks the mended times against the true ones.
import random
import ./counter { Counter, Place }
import ./dating { Basis }
import ./holding { Released }
import ./logger { Logger }
import ./mender { Entry, Mender }
import ./protocol

const day = 86_400_000
const cold: Logger = Logger { from: day, until: 400 * day, bits: 12, gap_s: 200, drift_ppm: 5_000 }

// The same, with a watch crystal's rate, and with a clock that's good to the millisecond.
const crystal: Logger = Logger { ..cold, bits: 25, hz: 32_768, fix_ms: 20 }
const exact: Logger = Logger { ..cold, bits: 20, hz: 1_000, drift_ppm: 0, fix_ms: 0 }

// An oscillator that's as bad as any may be.
const crude: Logger = Logger { ..cold, drift_ppm: 100_000 }

// A line, with what really happened. `boots` counts the logger's restarts.
data Written { entry: Entry, true_ms: Int, boots: Int }

fn entries_of(lines: [Written]) -> List<Entry> { lines.map(line => line.entry) }

type Instrument {
  logger: Logger,
  rng: random.Rng,
  true_us: Int,
  clock_us: Int,  // how long its own clock thinks that it has run
  ppm: Int = 0,
  boots: Int = 0,
  has_fix_in_run: Bool = false,
  lines: List<Written> = [],
}

// Either end of the range comes up often, since that's where a bound would be too tight.
fn Instrument.up_to(edit self, limit: Int) -> Int {
  if @rng.below(2) == 0 {
    limit * (2 * @rng.below(2) - 1)
  } else {
    @rng.below(2 * limit + 1) - limit
  }
}

fn Instrument.reading(self) -> Int { (@clock_us * @logger.hz / 1_000_000) % (1 << @logger.bits) }

fn Instrument.write(edit self, take entry: Entry) {
  @lines.push(Written { entry, true_ms: @true_us / 1_000, boots: @boots })
}

fn Instrument.pause(edit self) {
  if @rng.below(20) == 0 { @ppm = @up_to(@logger.drift_ppm) }  // The weather changes.
  pause_us = @rng.below(@logger.gap_s * 1_000) * 1_000
  @clock_us += pause_us

  // A slow clock loses a share of each true second, and a fast one gains a share of each of its
  // own. Those are the furthest that a rating can be stretched.
  @true_us += pause_us + pause_us * @ppm / (1_000_000 - max(@ppm, 0))
}

fn Instrument.write_record(edit self) { @write(:record(@reading(), copy "v{@lines.size}".bytes)) }

fn Instrument.write_fix(edit self) {
  @write(:fix(@reading(), @true_us / 1_000 + @up_to(@logger.fix_ms)))
  @has_fix_in_run = true
}

// Returns whether the counter looks as if nothing had happened.
fn Instrument.lose_power(edit self, outage_ms: Int) -> Bool {
  last = @reading()
  @true_us += outage_ms * 1_000
  @clock_us = 0
  @boots += 1
  @has_fix_in_run = false
  @pause()
  @reading() >= last or (1 << @logger.bits) - last + @reading() <= @logger.gap_s * @logger.hz
}

// A restart that the counter hides is noted by the logger. With `may_hide`, it's left for the fixes
// to find if they can: it took hours, and there's a fix in the run on each side of it.
fn winter(logger: Logger, seed: u64, may_hide: Bool) -> List<Written> {
  var it = Instrument { logger, rng: random.new(seed), true_us: 2 * day * 1_000, clock_us: 0 }
  var owes_fix = false
  it.write_record()
  while it.lines.size < 400 or owes_fix {
    if it.rng.below(15) == 0 and not owes_fix {
      outage_ms = if it.rng.below(3) == 0 { 0 } else { it.rng.below(day) }
      can_be_found = may_hide and it.has_fix_in_run and outage_ms > day / 12
      if it.lose_power(outage_ms) {
        if can_be_found { owes_fix = true } else { it.write(:restart) }
      }
    } else {
      it.pause()
    }

    if it.rng.below(8) == 0 {
      it.write_fix()
      owes_fix = false
    } else {
      it.write_record()
    }
  }

  it.lines
}

fn mend(logger: Logger, entries: [Entry]) -> List<Released> {
  var mender = Mender(logger), released = List<Released>()
  for line, entry in entries {
    _ = mender.feed(line, entry)
    released.append(mender.take_released())
  }

  mender.finish()
  released + mender.take_released()
}

// Returns the lines of the fixes that the technician is told were accepted or reinstated, and
// weren't withdrawn.
fn believed_lines(logger: Logger, entries: [Entry]) -> List<Int> {
  var mender = Mender(logger), believed = List<Int>()
  for line, entry in entries {
    for notice in mender.feed(line, entry) {
      if notice is :accepted { believed.push(line) }
      if notice is :withdrawn(earlier) { expect believed.pop() == earlier }
      if notice is :reinstated(earlier, _) { believed.extend([earlier, line]) }
    }
  }

  believed
}

fn reinstated_lines(logger: Logger, entries: [Entry]) -> List<Int> {
  var mender = Mender(logger), reinstated = List<Int>()
  for line, entry in entries {
    if mender.feed(line, entry).last() is some(:reinstated(earlier, _)) { reinstated.push(earlier) }
  }

  reinstated
}

// Where the counter alone puts each line, counting from the first.
fn likely_places(logger: Logger, lines: [Written]) -> List<Place> {
  var counter = Counter()
  lines.map(line => {
    if line.entry.reading() is some(reading) {
      _ = counter.advance(logger, reading, line.entry is :record(_, _))
    } else {
      counter.note_restart()
    }

    counter.places().likely
  })
}

fn expect_all_back_in_order(entries: [Entry], released: [Released]) {
  expect released.map(each => Entry.record(each.record.reading, each.record.values))
    == entries.filter(entry => entry is :record(_, _))

  var floor = 0
  for each in released {
    expect each.when.end() >= floor
    floor = max(floor, each.when.start())
  }
}

fn expect_true(lines: [Written], released: [Released]) {
  for each in released {
    truth = lines[each.record.line].true_ms
    match each.when {
      :time(ms, uncertainty) => expect (ms - truth).abs() <= uncertainty
      :range(earliest, latest) => expect earliest <= truth <= latest
    }
  }
}

// Every record has to come back in order, with its true time in reach. Returns them.
fn expect_mended(logger: Logger, lines: [Written]) -> List<Released> {
  entries = entries_of(lines)
  released = mend(logger, entries)
  expect_all_back_in_order(entries, released)
  expect_true(lines, released)
  released
}

// The fixes on both sides of an interpolated record have to be from the same boot as it is.
fn expect_no_interpolation_across_restarts(lines: [Written], released: [Released]) {
  for each in released.filter(each => each.basis is :interpolated) {
    at = each.record.line
    expect lines[..at].last_where(line => line.entry is :fix(_, _))?.boots == lines[at].boots
    expect lines[at..].first_where(line => line.entry is :fix(_, _))?.boots == lines[at].boots
  }
}

type Hold = Int where 1 <= it <= 40

test "every record comes back with its true time in reach, whatever the buffer's size" (
  seed: u64,
  hold: Hold,
) {
  logger = Logger { ..each(cold, crystal, exact, crude), hold }
  lines = winter(logger, seed, may_hide: false)
  released = expect_mended(logger, lines)
  expect_no_interpolation_across_restarts(lines, released)
}

test "every record comes back with its true time in reach, though restarts hide" (seed: u64) {
  logger = each(cold, crystal, exact)
  lines = winter(logger, seed, may_hide: true)
  released = expect_mended(logger, lines)
  expect_no_interpolation_across_restarts(lines, released)
}

// The lines from the first boot after `start`, with that boot noted above them.
fn from_next_boot(lines: [Written], start: Int) -> List<Written> {
  rest = lines.filter(line => line.boots > lines[start].boots)
  first = rest.first() else return []
  if first.entry is :restart { rest } else { [Written { ..first, entry: :restart }] + rest }
}

test "a stream may start anywhere, with dates that only just hold it" (seed: u64, start: u8) {
  rated = each(cold, crystal, exact)
  whole = winter(rated, seed, may_hide: false)
  lines = if each(false, true) { from_next_boot(whole, start) } else { copy whole[Int(start)..] }
  [first, .., last] = lines else return
  logger = Logger { ..rated, from: first.true_ms, until: last.true_ms + 1 }
  entries = entries_of(lines)
  expect_true(lines, mend(logger, entries))
  expect believed_lines(logger, entries).size == entries.count(entry => entry is :fix(_, _))
}

fn times_of(released: [Released]) -> List<Int?> {
  released.map(each => if each.when is :time(ms, _) { some(ms) } else { none })
}

test "a glitch after each good fix moves no time" (seed: u64, hold: Hold, error_minutes: i8) {
  logger = Logger { ..cold, hold }
  error_ms = Int(error_minutes) * 60_000 + 30_000
  entries = winter(logger, seed, may_hide: false).map(line => line.entry)
  var glitched = List<Entry>()
  for entry in entries {
    glitched.push(entry)
    if entry is :fix(reading, some(ms)) { glitched.push(:fix(reading, ms + error_ms)) }
  }

  expect times_of(mend(logger, glitched)) == times_of(mend(logger, entries))
}

// Puts fixes that are days or months off among a winter's lines. Their times fall, so that no two
// agree. A late one needs a fix before it in its run, or an outage would account for it.
fn with_glitches(logger: Logger, lines: [Written], seed: u64) -> List<Written> {
  var rng = random.new(seed), glitched = List<Written>(), last_fix_boots: Int? = none
  for at, line in lines {
    glitched.push(line)
    if line.entry is :fix(_, _) { last_fix_boots = line.boots }
    reading = line.entry.reading() else continue
    if last_fix_boots is none or rng.below(3) != 0 { continue }
    is_late = last_fix_boots == line.boots and rng.below(2) == 0
    time = (if is_late { logger.until } else { logger.from + day / 2 }) - at * 60_000
    glitched.push(Written { ..line, entry: :fix(reading, time) })
  }

  glitched
}

fn Written.is_wrong_fix(self, logger: Logger) -> Bool {
  @entry is :fix(_, some(ms)) and (ms - @true_ms).abs() > logger.fix_ms
}

// Makes the wrong fixes' times unreadable, which leaves only their counters.
fn garbled(logger: Logger, lines: [Written]) -> List<Entry> {
  lines.map(line => match line.entry {
    :fix(reading, _) if line.is_wrong_fix(logger) => Entry.fix(reading, none)
    else => line.entry
  })
}

test "glitches anywhere move no time, even while a hidden restart is being found" (
  seed: u64,
  hold: Hold,
) {
  logger = Logger { ..each(cold, exact), hold }
  lines = with_glitches(logger, winter(logger, seed, may_hide: true), seed)
  expect times_of(mend(logger, entries_of(lines))) == times_of(mend(logger, garbled(logger, lines)))
}

test "glitches leave the true time in reach" (seed: u64) {
  logger = each(cold, exact)
  lines = with_glitches(logger, winter(logger, seed, may_hide: true), seed)
  expect_true(lines, mend(logger, entries_of(lines)))
}

// The receiver has spells of being wrong by up to two days, either way. Its fixes agree with each
// other within a spell, so they get believed after a restart, and reinstated against good ones.
fn with_wrong_spells(lines: [Written], seed: u64) -> List<Written> {
  var rng = random.new(seed), spoiled = copy lines, error_ms = 0
  for edit line in spoiled {
    :fix(reading, some(ms)) = line.entry else continue
    if rng.below(3) == 0 {
      error_ms = if error_ms == 0 { (rng.below(577) - 288) * 600_000 } else { 0 }
    }

    line.entry = :fix(reading, ms + error_ms)
  }

  spoiled
}

// A disputed range has to hold the truth if the believed fix after it is good. Any other record
// needs the one before it to be good too. Returns the records that were checked.
fn expect_true_beside_good_fixes(logger: Logger, seed: u64) -> List<Released> {
  lines = with_wrong_spells(winter(logger, seed, may_hide: false), seed)
  entries = entries_of(lines)
  released = mend(logger, entries)
  expect_all_back_in_order(entries, released)

  believed = believed_lines(logger, entries)
  checked = released.filter(each => {
    before = believed.last_where(line => line < each.record.line)
    after = believed.first_where(line => line > each.record.line)
    is_before_wrong = before is some(line) and lines[line].is_wrong_fix(logger)
    is_after_wrong = after is some(line) and lines[line].is_wrong_fix(logger)
    not is_after_wrong and (each.basis is :disputed or not is_before_wrong)
  })

  expect_true(lines, checked)
  checked
}

test "a wrong fix that's believed spoils only the records beside it" (seed: u64) {
  _ = expect_true_beside_good_fixes(each(cold, crystal, exact), seed)
}

test "wrong spells lead to many disputes, and leave many records with good fixes" {
  checked = List.filled_by(30, seed => expect_true_beside_good_fixes(cold, u64(seed))).join([])
  expect checked.count(each => each.basis is :disputed) >= 100
  expect checked.count(each => each.basis is :interpolated) >= 100
}

// Puts a run's first fix out by hours or months, wherever later ones in that run can outvote it.
// It's made early only if no restart could hide before the next, since that would explain it.
fn with_wrong_first_fixes(logger: Logger, lines: [Written], seed: u64) -> List<Written> {
  var rng = random.new(seed), spoiled = copy lines
  fix_lines = List.filled_by(lines.size, at => at).filter(at => lines[at].entry is :fix(_, _))
  for run in fix_lines.chunks_by(at => lines[at].boots) {
    [first, second, .., last] = run else continue
    if lines[last].true_ms - lines[second].true_ms < 2 * logger.gap_s * 1_000 { continue }
    could_hide = lines[first + 1..second + 1].any(line => {
      reading = line.entry.reading() else return true
      reading <= logger.gap_ticks()
    })

    is_late = could_hide or rng.below(2) == 0
    error_ms = if is_late { day / 4 + rng.below(200 * day) } else { -day / 4 - rng.below(day / 2) }
    :fix(reading, some(ms)) = lines[first].entry else continue
    spoiled[first].entry = :fix(reading, ms + error_ms)
  }

  spoiled
}

test "a wrong first fix that's outvoted leaves every answer as the good fixes alone give it" (
  seed: u64,
) {
  logger = each(cold, crystal, exact, crude)
  lines = with_wrong_first_fixes(logger, winter(logger, seed, may_hide: false), seed)
  entries = entries_of(lines)

  // A good fix that was rejected on the wrong one's word stays rejected.
  believed = believed_lines(logger, entries)
  var good_only = garbled(logger, lines)
  for line, entry in entries {
    if entry is :fix(reading, _) and not believed.has(line) {
      good_only[line] = :fix(reading, none)
    }
  }

  released = mend(logger, entries)
  expect_true(lines, released)
  for at, wanted in mend(logger, good_only) { expect released[at] == wanted }
}

// A weak battery lasts for one record, so the logger may boot several times before it keeps going.
// It writes at the same count each time, and notes none of the boots after the first.
fn with_false_starts(logger: Logger, lines: [Written], seed: u64) -> List<Written> {
  var rng = random.new(seed), spread = List<Written>(), delay_ms = 0, last_boots = -1
  for line in lines {
    if line.entry is :record(reading, _) and line.boots != last_boots {
      for _ in 0..rng.below(4) {
        false_start = Written { ..line, true_ms: line.true_ms + delay_ms }
        spread.push(false_start)
        if rng.below(4) == 0 {
          spread.push(Written { ..false_start, entry: :fix(reading, none) })
        }

        delay_ms += 2 * logger.gap_s * 1_000 + rng.below(day)
      }
    }

    if line.entry is not :restart { last_boots = line.boots }
    entry = match line.entry {
      :fix(reading, some(ms)) => Entry.fix(reading, ms + delay_ms)
      else => line.entry
    }

    spread.push(Written { ..line, entry, true_ms: line.true_ms + delay_ms })
  }

  spread
}

test "boots of one record each leave the true time in reach" (seed: u64, hold: Hold) {
  logger = Logger { ..each(cold, crystal, exact), hold }
  lines = with_false_starts(logger, winter(logger, seed, may_hide: false), seed)
  _ = expect_mended(logger, lines)
}

test "boots of one record each leave the true time in reach, above a withdrawn fix" (seed: u64) {
  spoiled = with_wrong_first_fixes(cold, winter(cold, seed, may_hide: false), seed)
  lines = with_false_starts(cold, spoiled, seed)
  expect_true(lines, mend(cold, entries_of(lines)))
}

test "in a stream of nonsense, records still keep their order and times don't run backward" (
  seed: u64,
  hold: Hold,
) {
  logger = Logger { from: 0, until: day, bits: 8, gap_s: 20, drift_ppm: 100_000, hold }
  var rng = random.new(seed), entries = List<Entry>(), reading = 0, offset = 0
  for line in 0..200 {
    reading = (reading + (if rng.below(10) == 0 { rng.below(256) } else { rng.below(20) })) % 256
    if rng.below(10) == 0 { offset = rng.below(day / 2) }
    entries.push(match rng.below(20) {
      0 => :restart
      1..=7 => :fix(reading, offset + line * 10_000)
      else => :record(reading, [u8(line)])
    })
  }

  expect_all_back_in_order(entries, mend(logger, entries))
}

// Loses some of a winter's lines, and flips a bit in some of the counters that are left.
fn damaged(logger: Logger, lines: [Written], seed: u64) -> List<Entry> {
  var rng = random.new(seed), entries = List<Entry>()
  for line in lines {
    if rng.below(5) == 0 { continue }
    flip = if rng.below(10) == 0 { 1 << rng.below(logger.bits) } else { 0 }
    entries.push(match line.entry {
      :record(reading, values) => :record(reading ^ flip, values)
      :fix(reading, time) => :fix(reading ^ flip, time)
      :restart => :restart
    })
  }

  entries
}

test "the technician is told of every step that's longer than the gap, and of no other" (
  seed: u64,
) {
  logger = each(cold, crystal, exact)
  var mender = Mender(logger), previous: Int? = none
  for line, entry in damaged(logger, winter(logger, seed, may_hide: true), seed) {
    replies = mender.feed(line, entry).map(notice => protocol.notice_line(line, notice))
    reading = entry.reading() else continue
    has_restarted = replies.has("RESTART {line}\n")
    step = if previous is some(last) {
      reading - (if has_restarted { 0 } else { last })
    } else {
      0
    }

    previous = reading

    // It follows the line's RESTART, and precedes its other replies.
    position = if has_restarted { 1 } else { 0 }
    expect replies.find("LEAP {line}\n")
      == if step > logger.gap_s * logger.hz { some(position) } else { none }
  }
}

// A perfect clock writes 400 lines in the whole of its deployment, with a wrong counter in some.
fn miscounted(logger: Logger, seed: u64) -> List<Entry> {
  var rng = random.new(seed)
  List.filled_by(400, line => {
    reading = (if rng.below(20) == 0 { rng.below(500) } else { line }) * logger.gap_ticks()
    if rng.below(2) == 0 {
      Entry.fix(reading, line * logger.gap_s * 1_000)
    } else {
      Entry.record(reading, [])
    }
  })
}

// The longer deployment is 1,000 years, and the counts that are overruled in it add up to far more.
test "a line is refused only for a count that the fixes haven't overruled" (seed: u64) {
  gap_s = each(600, 80_000_000)
  hz = each(1, 32_768, 1_000_000)
  logger = Logger { from: 0, until: 400 * gap_s * 1_000, bits: 62, hz, gap_s, drift_ppm: 0 }
  var mender = Mender(logger), last: Int? = none, counts = List<Int>(), overruled = 0
  for line, entry in miscounted(logger, seed) {
    reading = entry.reading() else panic("no restart is noted")
    rise = reading - (last else reading)
    count = if rise < 0 { reading } else { rise }
    if counts[overruled..].sum() + count > 400 * logger.gap_ticks() {
      expect mender.feed(line, entry) fails :outlasts_deployment
      counts.push(0)
      continue
    }

    if mender.feed(line, entry).last() is some(:reinstated(fix, :conflict)) { overruled = fix + 1 }
    counts.push(count)
    last = reading
  }
}

data Heard { clock_ms: Int, time: Int }

// The receiver gives a fix every second or so. Its time has spells of moving `pace` tenths of a
// second each second, so it may stand still, run backward or race, without ever jumping far.
fn wandering_fixes(logger: Logger, seed: u64) -> List<Heard> {
  var rng = random.new(seed), fixes = List<Heard>(), clock_ms = 500_000, time = 2 * day, pace = 10
  for _ in 0..150 {
    if rng.below(20) == 0 { pace = [0, 10, rng.below(41) - 10][rng.below(3)] }
    pause_ms = 1_000 * (1 + rng.below(min(logger.gap_s, 3)))
    clock_ms += pause_ms
    time += pause_ms * pace / 10
    fixes.push(Heard { clock_ms, time })
  }

  fixes
}

// Besides its drift, a count may be off by a tick, and by a few milliseconds of rounding.
fn could_both_be_good(logger: Logger, first: Heard, second: Heard) -> Bool {
  counted = second.clock_ms - first.clock_ms
  drift = (counted + 1_000) * logger.drift_ppm / (1_000_000 - logger.drift_ppm)
  (second.time - first.time - counted).abs() <= drift + 2 * logger.fix_ms + 1_005
}

test "fixes that can't both be good aren't both believed, unless a reinstatement parts them" (
  seed: u64,
) {
  logger = Logger { ..each(cold, crude), gap_s: each(2, 200), fix_ms: each(0, 1_000, 60_000) }
  fixes = wandering_fixes(logger, seed)
  var mender = Mender(logger), believed = List<Heard>()
  for line, fix in fixes {
    verdict = mender.feed(line, :fix(fix.clock_ms / 1_000, fix.time)).last()
    if verdict is some(:rejected(_)) { continue }
    if verdict is some(:reinstated(earlier, cause)) {
      expect fixes[earlier].time < fix.time  // A time that's only repeated is no second opinion.
      expect cause is :conflict  // The counter is too far from both its ends to hide a restart.
      believed = [fixes[earlier]]
    }

    for other in believed { expect could_both_be_good(logger, other, fix) }
    believed.push(fix)
  }
}

// ## Outages that only a rejected fix shows

// Its counter is never far from its top or its bottom, so many of its restarts hide.
const narrow: Logger = Logger { ..cold, bits: 8, gap_s: 64, fix_ms: 200 }

// A loose contact restarts the logger often, for days or for no time at all, and none is noted.
fn flickering(seed: u64) -> List<Written> {
  var it = Instrument {
    logger: narrow,
    rng: random.new(seed),
    true_us: 2 * day * 1_000,
    clock_us: 0,
  }

  for _ in 0..1_000 {
    if it.rng.below(5) == 0 {
      outage_ms = if it.rng.below(2) == 0 { 0 } else { it.rng.below(2 * day) }
      _ = it.lose_power(outage_ms)
    } else {
      it.pause()
    }

    if it.rng.below(3) == 0 { it.write_fix() } else { it.write_record() }
  }

  it.lines
}

data Story { lines: List<Written>, places: List<Place>, believed: List<Int> }

fn Story.hides_restart(self, first: Int, last: Int) -> Bool {
  @lines[last].boots - @lines[first].boots > @places[last].run - @places[first].run
}

// Whether the time between two lines is too far from their count for drift and errors to explain.
fn Story.shows_restart(self, first: Int?, last: Int?) -> Bool {
  (some(from), some(to)) = (first, last) else return false
  excess = @lines[to].true_ms - @lines[from].true_ms - (@places[to].uptime - @places[from].uptime)
  margin = 3_000 + (@places[to].uptime - @places[from].uptime) / 100
  excess < -margin or (excess > margin and @places[from].run == @places[to].run)
}

// Whether good fixes show a restart on the record's own stretch of lines, or show one next to a
// stretch that hides none. The believed fixes on either side have to be good.
fn Story.is_shown(self, record: Int) -> Bool {
  above = @believed.last_where(line => line < record)
  below = @believed.first_where(line => line > record)
  if [above, below].any(fix => fix is some(line) and @lines[line].is_wrong_fix(narrow)) {
    return false
  }

  first = above else 0
  last = below else (@lines.size - 1)
  good = List
    .filled_by(last - first + 1, i => first + i)
    .filter(line => @lines[line].entry is :fix(_, _) and not @lines[line].is_wrong_fix(narrow))
  good.any(fix => if fix < record {
    good.any(later => later > record and @shows_restart(fix, later))
      or (@shows_restart(above, fix) and not @hides_restart(fix, last))
  } else {
    @shows_restart(fix, below) and not @hides_restart(first, fix)
  })
}

fn expect_true_where_shown(lines: [Written]) {
  entries = entries_of(lines)
  story = Story {
    lines,
    places: likely_places(narrow, lines),
    believed: believed_lines(narrow, entries),
  }

  expect_true(lines, mend(narrow, entries).filter(each => story.is_shown(each.record.line)))
}

test "an outage that a good fix shows is allowed for, whatever restarts hide around it" (
  seed: u64,
) {
  expect_true_where_shown(flickering(seed))
}

// Lines 712 and 715 are rejected fixes that agree, with a restart of a second or two between them.
test "an outage is allowed for when only the later of two fixes that agree reaches the truth" {
  expect_true_where_shown(flickering(15_971_533_037_695_653_590))
}

// Makes some fixes late, by minutes or days, wherever one may go on trial.
fn with_late_fixes(lines: [Written], seed: u64) -> List<Written> {
  places = likely_places(narrow, lines)
  var rng = random.new(seed), spoiled = copy lines, last_run = 0
  for at, line in lines {
    :fix(reading, some(ms)) = line.entry else continue
    if places[at].run != last_run and rng.below(2) == 0 {
      most = [600_000, 9 * day][rng.below(2)]
      spoiled[at].entry = :fix(reading, ms + 30_000 + rng.below(most))
    }

    last_run = places[at].run
  }

  spoiled
}

test "an outage that a good fix shows is allowed for, though the fix above is withdrawn" (
  seed: u64,
) {
  expect_true_where_shown(with_late_fixes(flickering(seed), seed))
}

// Turns some records into fixes that agree with the good fix on the next line, though there may be
// an outage between them.
fn with_forerunners(lines: [Written], seed: u64) -> List<Written> {
  places = likely_places(narrow, lines)
  var rng = random.new(seed), spoiled = copy lines
  for at in 1..lines.size {
    (:record(reading, _), :fix(_, some(ms))) = (lines[at - 1].entry, lines[at].entry) else continue
    counted_back = ms - (places[at].uptime - places[at - 1].uptime)
    if rng.below(2) == 0 {
      spoiled[at - 1].entry = :fix(reading, counted_back - rng.below(1_400))
    }
  }

  spoiled
}

test "an outage that a good fix shows is allowed for, though a wrong fix agrees with that one" (
  seed: u64,
) {
  expect_true_where_shown(with_forerunners(flickering(seed), seed))
}

// ## The clock's measured rate

// A winter's fixes are about 800 seconds apart.
type Learning = Int where 1 <= it <= 3_000

test "a measured rate leaves the true time in reach, and time running forward" (
  seed: u64,
  hold: Hold,
  learn_s: Learning,
) {
  logger = Logger { ..each(cold, crystal, exact, crude), hold, learn_s }
  lines = winter(logger, seed, may_hide: false)
  _ = expect_mended(logger, lines)
}

test "glitches move no time that's counted on at a rate" (
  seed: u64,
  hold: Hold,
  learn_s: Learning,
) {
  logger = Logger { ..cold, hold, learn_s }
  lines = with_glitches(logger, winter(logger, seed, may_hide: true), seed)
  expect times_of(mend(logger, entries_of(lines))) == times_of(mend(logger, garbled(logger, lines)))
}

fn without_times(released: [Released]) -> List<(Int, Basis, Bool)> {
  released.map(each => (each.record.line, each.basis, each.when is :range(_, _)))
}

test "learn_s changes no fix's fate, no record's basis and no reply's place" (
  seed: u64,
  hold: Hold,
  learn_s: Learning,
) {
  logger = Logger { ..each(cold, crystal), hold }
  var plain = Mender(logger), learning = Mender(Logger { ..logger, learn_s })
  for at, line in with_wrong_spells(winter(logger, seed, may_hide: true), seed) {
    expect learning.feed(at, line.entry) == plain.feed(at, line.entry)
    expect without_times(learning.take_released()) == without_times(plain.take_released())
  }

  plain.finish()
  learning.finish()
  expect without_times(learning.take_released()) == without_times(plain.take_released())
}

// A believed fix, and the latest rate as of that fix, which is `passed` over `counted`.
data Paced { line: Int, time: Int, uptime: Int, is_reinstated: Bool, passed: Int, counted: Int }

// A plain model of the mark, which knows when the logger really restarted.
fn paced_fixes(logger: Logger, lines: [Written]) -> List<Paced> {
  places = likely_places(logger, lines)
  reinstated = reinstated_lines(logger, entries_of(lines))
  var paced = List<Paced>(), mark: Paced? = none, passed = 1, counted = 1
  for line in believed_lines(logger, entries_of(lines)) {
    :fix(_, some(time)) = lines[line].entry else panic("only a fix is believed")
    is_reinstated = reinstated.has(line)
    var is_mark = true
    if mark is some(from) and lines[from.line].boots == lines[line].boots and not is_reinstated {
      is_mark = places[line].uptime - from.uptime >= logger.learn_s * 1_000
      if is_mark {
        passed = time - from.time
        counted = places[line].uptime - from.uptime
      }
    }

    fix = Paced { line, time, uptime: places[line].uptime, is_reinstated, passed, counted }
    if is_mark { mark = fix }
    paced.push(fix)
  }

  paced
}

fn Paced.count_on(self, logger: Logger, uptime: Int, below: Paced?) -> Int {
  since = uptime - @uptime
  whole = (since * @passed).floor_div(@counted)
  twice_left = 2 * (since * @passed - whole * @counted)
  rounds_up = twice_left > @counted or (twice_left == @counted and whole % 2 != 0)
  var time = @time + whole + if rounds_up { 1 } else { 0 }
  time = max(time, @time - logger.fix_ms + logger.shortest(since))
  time = min(time, @time + logger.fix_ms + logger.longest(since))
  next = below else return time
  min(time, next.time + logger.fix_ms - logger.shortest(next.uptime - uptime))
}

// Returns the records that were counted on at a rate other than 1.
fn expect_modeled_rates(logger: Logger, lines: [Written]) -> List<Released> {
  places = likely_places(logger, lines)
  fixes = paced_fixes(logger, lines)
  var floor = 0, rated = List<Released>()
  for each in mend(logger, entries_of(lines)) {
    at = each.record.line

    // An estimate left before a later fix could reinstate the one above it.
    is_estimate = each.basis is :estimated
    known = fixes.last_where(fix => fix.line < at and not (is_estimate and fix.is_reinstated))
    if each.when is :time(ms, _) and known is some(above) {
      is_extrapolated = each.basis is :extrapolated and lines[above.line].boots == lines[at].boots
      if is_extrapolated or is_estimate {
        below = if is_extrapolated { fixes.first_where(fix => fix.line > at) } else { none }
        expect ms == max(floor, above.count_on(logger, places[at].uptime, below))
        if above.passed != above.counted { rated.push(each) }
      }
    }

    floor = max(floor, each.when.start())
  }

  rated
}

test "records are counted on as a plain model has it, while restarts hide" (
  seed: u64,
  hold: Hold,
  learn_s: Learning,
) {
  logger = Logger { ..each(cold, exact), hold, learn_s }
  _ = expect_modeled_rates(logger, winter(logger, seed, may_hide: true))
}

test "records are counted on as a plain model has it, while fixes are withdrawn" (
  seed: u64,
  learn_s: Learning,
) {
  logger = Logger { ..each(cold, crystal, crude), learn_s }
  lines = with_wrong_first_fixes(logger, winter(logger, seed, may_hide: false), seed)
  _ = expect_modeled_rates(logger, lines)
}

test "the winters drawn for the model of rates count many records on at a rate" {
  logger = Logger { ..cold, hold: 10, learn_s: 1_000 }
  rated = List.filled_by(10, seed => expect_modeled_rates(logger, winter(logger, u64(seed), true)))
  basis = each(Basis.estimated, Basis.extrapolated)
  expect rated.join([]).count(each => each.basis == basis) >= 100
}
