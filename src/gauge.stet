// Measures the clock's rate from the fixes that are believed.
import ./counter { Places }
import ./dating { Rate }
import ./fixes { Sighting }
import ./logger { Logger }

// The next rate is measured from the mark, and `rate` is the latest that was.
pub data Gauge { mark: Sighting? = none, rate: Rate? = none }

pub fn Gauge.after_accepting(self, logger: Logger, fix: Sighting) -> Gauge {
  claim never panics

  // **A fix that's `learn_s` past the mark in its own run measures a rate,** and becomes the mark.
  // One that's sooner changes nothing. The first in its run only becomes the mark.
  claim if @mark is some(from) and from.places.likely.run == fix.places.likely.run {
    since = fix.places.likely.uptime - from.places.likely.uptime
    if logger.learn_s > 0 and since >= logger.learn_s * 1_000 {
      result.mark == fix
        and result.rate is some(rate)
        and rate.passed == fix.time - from.time
        and rate.counted == since
    } else {
      result == self
    }
  } else {
    result.mark == fix and result.rate == @rate
  }

  mark = @mark else return @marked_at(fix)

  // The time across a restart includes an outage, which would be taken for drift.
  if mark.places.likely.run != fix.places.likely.run { return @marked_at(fix) }

  counted = fix.places.likely.uptime - mark.places.likely.uptime
  if logger.learn_s == 0 or counted < logger.learn_s * 1_000 { return self }
  Gauge { mark: fix, rate: Rate { passed: fix.time - mark.time, counted } }
}

// Makes `fix` the mark without measuring anything.
pub fn Gauge.marked_at(self, fix: Sighting) -> Gauge {
  claim result.mark == fix and result.rate == @rate

  Gauge { ..self, mark: fix }
}

pub fn Gauge.recounted_from(self, origin: Places) -> Gauge {
  proved require if @mark is some(mark) { origin.precedes(mark.places) }

  Gauge { ..self, mark: @mark?.recounted_from(origin) }
}
