// Follows a logger's counter from line to line, through rollovers and restarts.
import ./logger { Logger, Uptime }

// Where a line falls in the logger's life. A run lasts from one restart to the next, and `uptime`
// adds up what the counter has counted in all of them since the first line, or the latest fix that
// was reinstated in a conflict. Outages aren't in it. `repeats` counts the records so far that
// repeated the counter of their run's first record, each of which may have been a boot of its own.
pub data Place { run: Int, uptime: Uptime, repeats: Int = 0 }

// A restart can hide. One that's near the top of the counter looks like a rollover, and one that's
// near the bottom, or in a long silence, may not make it fall. The likely view assumes that none
// did. The wary view begins a new run wherever one could have, so it has no repeats.
pub type View = likely | wary

pub data Places { likely: Place, wary: Place }

pub fn Places.in_view(self, view: View) -> Place {
  match view {
    :likely => @likely
    :wary => @wary
  }
}

// The same places, with their uptimes counted from `origin`.
pub fn Places.recounted_from(self, origin: Places) -> Places {
  proved require origin.precedes(self)

  Places {
    likely: Place { ..@likely, uptime: @likely.uptime - origin.likely.uptime },
    wary: Place { ..@wary, uptime: @wary.uptime - origin.wary.uptime },
  }
}

pub spec fn Place.precedes(self, later: Place) -> Bool {
  @run <= later.run and @uptime <= later.uptime and @repeats <= later.repeats
}

// The wary view sees every restart that the likely one does, and one at every repeat.
pub spec fn Places.precedes(self, later: Places) -> Bool {
  @likely.precedes(later.likely)
    and @wary.precedes(later.wary)
    and later.likely.run - @likely.run + later.likely.repeats - @likely.repeats
      <= later.wary.run - @wary.run
}

pub type Step = onward | rollover | restart

// How the counter got to a line. It leaps if it counts more than a gap on the way.
pub data Move { step: Step, is_leap: Bool }

// A reading that this logger can't have written.
pub type BadReading = too_wide | outlasts_deployment

// The counter of the run's first record. After a rollover, the same reading is no repeat of it.
type Opening = awaited | at(Int) | rolled_over

pub type Counter {
  last_reading: Int? = none,
  is_restart_noted: Bool = false,
  opening: Opening = :awaited,
  likely: Tally = Tally {},
  wary: Tally = Tally {},
}

// Ticks are added up before they're rounded to milliseconds, so that the rounding doesn't add up.
// They're kept in thousandths, so that any number of milliseconds can be taken off exactly.
data Tally { milliticks: i128 = 0, place: Place = Place { run: 1, uptime: 0 } }

pub fn Counter.new() -> Counter { Counter {} }

// Whether this is the logger that the counter has been following. The wary view is never ahead, but
// for a millisecond that an origin's rounding may give it.
pub spec fn Counter.follows(self, logger: Logger) -> Bool {
  (if @last_reading is some(last) { 0 <= last < logger.period() })
    and @likely.milliticks >= 0
    and 0 <= @wary.milliticks <= @likely.milliticks + logger.hz
    and @likely.place.run >= 1
    and 0 <= @likely.place.repeats <= @wary.place.run - @likely.place.run
    and @likely.place.uptime == @likely.milliticks / logger.hz
    and @wary.place.uptime == @wary.milliticks / logger.hz
}

pub fn Counter.places(self) -> Places { Places { likely: @likely.place, wary: @wary.place } }

// Whether these could be the places of a line that it has read.
pub spec fn Counter.has_passed(self, logger: Logger, places: Places) -> Bool {
  places.precedes(@places())
    and @wary.milliticks - places.wary.uptime * logger.hz
      <= @likely.milliticks - places.likely.uptime * logger.hz + logger.hz
}

// The same counter, without what it had counted by `origin`.
pub fn Counter.recounted_from(self, logger: Logger, origin: Places) -> Counter {
  proved require @follows(logger) and @has_passed(logger, origin)

  claim never panics
  claim result.follows(logger) and result.places() == @places().recounted_from(origin)
  claim result.likely.milliticks == @likely.milliticks - origin.likely.uptime * logger.hz
  claim result == Counter { ..self, likely: result.likely, wary: result.wary }

  Counter {
    ..self,
    likely: @likely.minus(logger, origin.likely.uptime),
    wary: @wary.minus(logger, origin.wary.uptime),
  }
}

// The logger itself says that it restarted, so the next reading begins a run, whatever it is.
pub fn Counter.note_restart(edit self) {
  claim self == Counter { ..old self, is_restart_noted: true }

  @is_restart_noted = true
}

// Moves on to the next line's reading, and returns how the counter got there.
pub fn Counter.advance(edit self, logger: Logger, reading: Int, is_record: Bool) -> Move
    fails BadReading {
  proved require @follows(logger) and @wary.place.run < Int.max_value()

  claim never panics
  claim @wary.place.run <= old @wary.place.run + 1

  spec previous = (old @last_reading) else reading
  spec is_noted = old @is_restart_noted
  spec ticks_on = reading - previous + if reading < previous { logger.period() } else { 0 }

  // **A restart is one that's noted, or a fall that a gap is too short to explain.** The counter
  // then reads what the new run has counted. Counting begins at the first line.
  spec is_restart = is_noted or (reading < previous and ticks_on > logger.gap_ticks())
  spec is_first = (old @last_reading) is none
  spec ticks = if is_first { 0 } else if is_restart { reading } else { ticks_on }
  spec milliticks = old @likely.milliticks + ticks * 1_000

  claim if succeeds {
    (result.step is :restart) == is_restart
      and (result.step is :rollover) == (not is_restart and reading < previous)
      and @likely.place.run == old @likely.place.run + (if is_restart { 1 } else { 0 })
      and @likely.milliticks == milliticks
  }

  // **Whatever is counted beyond a gap is a leap.**
  claim if succeeds { result.is_leap == (ticks > logger.gap_ticks()) }

  // A logger that runs on within its gap is never taken to restart or leap, and is counted exactly.
  claim if succeeds and not is_noted {
    every passed in 0..=logger.gap_ticks() {
      if passed < logger.period() and (previous + passed) % logger.period() == reading {
        result.step is not :restart
          and not result.is_leap
          and @likely.milliticks == old @likely.milliticks + passed * 1_000
      }
    }
  }

  // No restart gets past the wary view, since the line after one comes within a gap. Whether or not
  // there was one, that view counts no more than the logger did.
  claim if succeeds and reading <= logger.gap_ticks() { @wary.place.run > old @wary.place.run }
  claim if succeeds {
    @wary.milliticks == old @wary.milliticks + min(reading, ticks) * 1_000
  }

  // A repeat is a record with the counter of its run's first one, within a gap of a boot.
  spec is_repeated = is_record
    and not is_restart
    and previous <= reading <= logger.gap_ticks()
    and old @opening == :at(reading)

  claim if succeeds {
    @likely.place.repeats == old @likely.place.repeats + (if is_repeated { 1 } else { 0 })
  }

  // A reading is refused only if it's too wide, or the deployment was too short for it.
  claim if 0 <= reading < logger.period()
      and logger.is_long_enough(logger.until - logger.from, milliticks / logger.hz) {
    succeeds
  }

  claim if succeeds { @last_reading == reading and not @is_restart_noted } else { self == old self }
  claim @follows(logger) and (old self).places().precedes(@places())

  if not 0 <= reading < logger.period() { fail BadReading.too_wide }
  last = @last_reading else reading
  step = if @is_restart_noted { Step.restart } else { classify(logger, last, reading) }
  counted = match step {
    :onward => reading - last
    :rollover => ticks_by_rollover(logger, last, reading)
    // What was counted before the first line may have been before the deployment.
    :restart => if @last_reading is none { 0 } else { reading }
  }

  is_leap = counted > logger.gap_ticks()
  may_have_restarted = step is :restart or reading <= logger.gap_ticks() or is_leap
  if not @likely.has_time_for(logger, counted) { fail BadReading.outlasts_deployment }
  @likely = @likely.plus(logger, counted, step is :restart)
  @wary = @wary.plus(logger, min(counted, reading), may_have_restarted)
  if is_record and step is :onward and @opening == :at(reading) and reading <= logger.gap_ticks() {
    @likely.place.repeats += 1
  }

  if step is :restart { @opening = :awaited }
  if step is :rollover { @opening = :rolled_over }
  if is_record and @opening is :awaited { @opening = :at(reading) }
  @last_reading = reading
  @is_restart_noted = false
  Move { step, is_leap }
}

// Whether it has been following this logger, and has room to count another run.
pub spec fn Counter.can_advance(self, logger: Logger) -> Bool {
  @follows(logger) and @wary.place.run < Int.max_value()
}

// What `advance` would make of this reading, or none if it would refuse it.
pub fn Counter.preview(self, logger: Logger, reading: Int) -> Move? {
  proved require @can_advance(logger)

  claim never panics
  claim if result is not none { 0 <= reading < logger.period() }

  var moved = self
  moved.advance(logger, reading, is_record: false) catch _ { return none }
}

// Whether `doubted`, which would be the next reading, is out of line with the last one and `next`.
pub fn Counter.is_stray(self, logger: Logger, doubted: Int, next: Int) -> Bool {
  proved require @can_advance(logger)
  proved require 0 <= doubted < logger.period()

  claim never panics

  spec previous = @last_reading else next
  spec ticks_on = (next - previous).floor_mod(logger.period())
  spec would_leap =
    counts_over_gap(logger, previous, doubted) or counts_over_gap(logger, doubted, next)

  // **A stray's neighbors follow each other without it, and it's not on the way between them.**
  claim result
    == (@preview(logger, next) is some(move)
      and move.step is not :restart
      and @last_reading is not none
      and ticks_on <= 2 * logger.gap_ticks()
      and (doubted - previous).floor_mod(logger.period()) > ticks_on
      and would_leap)

  last = @last_reading else return false
  without = @preview(logger, next) else return false
  if without.step is :restart { return false }

  counted = ticks_between(logger, last, next)
  gap = logger.gap_ticks()
  counted <= 2 * gap
    and (doubted - last).floor_mod(logger.period()) > counted
    and (ticks_between(logger, last, doubted) > gap or ticks_between(logger, doubted, next) > gap)
}

// Whether a reading is over a gap from the last. If it fell, it must be over a gap from a boot too.
spec fn counts_over_gap(logger: Logger, last: Int, reading: Int) -> Bool {
  (reading - last).floor_mod(logger.period()) > logger.gap_ticks() and reading > logger.gap_ticks()
}

// What's counted from one reading to the next, if no restart is noted between them.
fn ticks_between(logger: Logger, last: Int, reading: Int) -> Int {
  match classify(logger, last, reading) {
    :onward => reading - last
    :rollover => ticks_by_rollover(logger, last, reading)
    :restart => reading
  }
}

// A counter that has fallen rolled over if it could have gone past its top within one gap.
fn classify(logger: Logger, last: Int, reading: Int) -> Step {
  if reading >= last {
    :onward
  } else if ticks_by_rollover(logger, last, reading) <= logger.gap_ticks() {
    :rollover
  } else {
    :restart
  }
}

fn ticks_by_rollover(logger: Logger, last: Int, reading: Int) -> Int {
  logger.period() - last + reading
}

// Whether the deployment was long enough for the logger to count that many more ticks.
fn Tally.has_time_for(self, logger: Logger, ticks: Int) -> Bool {
  counted = Int.of((@milliticks + i128(ticks) * 1_000) / logger.hz) else return false
  Uptime.of(counted) is some(uptime) and logger.shortest(uptime) <= logger.until - logger.from
}

fn Tally.plus(self, logger: Logger, ticks: Int, is_new_run: Bool) -> Tally {
  milliticks = @milliticks + i128(ticks) * 1_000
  run = if is_new_run { @place.run + 1 } else { @place.run }
  Tally { milliticks, place: Place { ..@place, run, uptime: Int(milliticks / logger.hz) } }
}

fn Tally.minus(self, logger: Logger, uptime: Uptime) -> Tally {
  Tally {
    milliticks: @milliticks - i128(uptime) * logger.hz,
    place: Place { ..@place, uptime: @place.uptime - uptime },
  }
}
