// Works out when a record was written, from the fixes on either side of it.
import ./counter { Place }
import ./logger { Logger, Uptime }

const start_of_year_0 = -62_167_219_200_000
const end_of_year_9999 = 253_402_300_799_999

// Whatever a receiver can write as a time, however wrong, in milliseconds since the start of 1970.
pub type FixTime = Int where -end_of_year_9999 <= it <= end_of_year_9999

// A time that RFC 3339 can write.
pub type Writable = Int where start_of_year_0 <= it <= end_of_year_9999

pub fn nearest_writable(ms: Int) -> Writable { ms.clamp(start_of_year_0, end_of_year_9999) }

// The true time at a place, to within the logger's `fix_ms`.
pub data Fix { place: Place, time: FixTime }

// How much true time passed while the logger counted so much, both in milliseconds.
pub data Rate { passed: Int, counted: Uptime } where counted > 0

pub data Bounds { earliest: Writable, latest: Writable } where earliest <= latest

// Returns the smallest bounds that hold both.
pub fn Bounds.union(self, other: Bounds) -> Bounds {
  Bounds { earliest: min(@earliest, other.earliest), latest: max(@latest, other.latest) }
}

fn Bounds.nearest(self, time: i128) -> Writable {
  claim result == max(@earliest, min(time, @latest))

  Int(time.clamp(@earliest, @latest))
}

pub type Basis =
  | interpolated  // between two fixes in the record's own run
  | extrapolated  // from one fix, since a restart cuts the record off from the other
  | enclosed      // no fix in the record's run, or only one past a repeat
  | disputed      // between fixes that contradict each other
  | estimated     // released before the next fix came

// There's no `best` time for a record that only has a range.
pub data Dating { best: Writable?, bounds: Bounds, basis: Basis }

// Whether the logger could have been at one place at `from_time`, and at a later one at `to_time`.
pub spec fn could_happen(
  logger: Logger,
  from: Place,
  from_time: Int,
  to: Place,
  to_time: Int,
) -> Bool {
  passed = to_time - from_time
  counted = to.uptime - from.uptime
  logger.is_long_enough(passed, counted)
    and (from.run != to.run or logger.is_short_enough(passed, counted))
}

// The same, from a record to the fix below it. If that's the first fix in its run, there may have
// been an outage at any repeat on the way.
pub spec fn could_lead_to(
  logger: Logger,
  before: Fix,
  place: Place,
  truth: Int,
  after: Fix,
  true_after: Int,
) -> Bool {
  if before.place.run != place.run and place.repeats != after.place.repeats {
    logger.is_long_enough(true_after - truth, after.place.uptime - place.uptime)
  } else {
    could_happen(logger, place, truth, after.place, true_after)
  }
}

pub spec fn Fix.is_good(self, logger: Logger, true_time: Int) -> Bool {
  true_time - logger.fix_ms <= @time <= true_time + logger.fix_ms
}

pub spec fn Fix.is_in_deployment(self, logger: Logger) -> Bool {
  logger.from - logger.fix_ms <= @time <= logger.until + logger.fix_ms
}

// Whether the counter accounts for the time between two fixes. If it didn't, the bounds from one
// wouldn't meet those from the other.
pub spec fn can_follow(logger: Logger, before: Fix, after: Fix) -> Bool {
  counted = after.place.uptime - before.place.uptime
  passed = after.time - before.time
  counted >= 0
    and passed >= logger.shortest(counted) - 2 * logger.fix_ms
    and (before.place.run != after.place.run
      or passed <= logger.longest(counted) + 2 * logger.fix_ms)
}

// Whether `place` is between two fixes that can both be right, or after one with none to follow.
pub spec fn is_datable(logger: Logger, place: Place, before: Fix, after: Fix?) -> Bool {
  before.place.uptime <= place.uptime
    and before.is_in_deployment(logger)
    and if after is some(fix) {
      place.uptime <= fix.place.uptime and can_follow(logger, before, fix)
    }
}

// Stands in for a fix until there is one. It's in no line's run, so it only says how early they
// can be.
pub fn start_of_deployment(logger: Logger) -> Fix {
  Fix { place: Place { run: 0, uptime: 0 }, time: logger.from + logger.fix_ms }
}

// `after` is none if the record can't wait for the next fix. `rate` is for counting on from
// `before`.
pub fn date(logger: Logger, place: Place, before: Fix, after: Fix?, rate: Rate? = none) -> Dating {
  require before.place.uptime <= place.uptime
  require if after is some(fix) { place.uptime <= fix.place.uptime }
  proved require is_datable(logger, place, before, after)

  claim never panics

  spec is_with_both =
    before.place.run == place.run and after is some(fix) and fix.place.run == place.run
  spec is_with_after =
    after is some(fix) and fix.place.run == place.run and fix.place.repeats == place.repeats
  spec is_with_neither = before.place.run != place.run and not is_with_after

  // **No drift crosses a restart.** It's spread only between fixes in the record's own run. With a
  // fix on just one side, the time is counted on at the rate, or back at a second for each second,
  // as far as the bounds allow.
  claim (result.basis is :interpolated) == is_with_both
  claim if not is_with_both and before.place.run == place.run {
    passed = at_rate(place.uptime - before.place.uptime, rate)
    result.best == result.bounds.nearest(before.time + passed)
  }

  claim if not is_with_both and is_with_after and after is some(fix) {
    result.best == result.bounds.nearest(fix.time + place.uptime - fix.place.uptime)
  }

  // **An interpolated time is on the straight line between the fixes,** as far as the bounds allow.
  claim if is_with_both and after is some(fix) {
    result.best == result.bounds.nearest(interpolate(place, before, fix))
  }

  claim (result.basis is :estimated) == (after is none) and result.basis is not :disputed

  // A record gets only a range exactly when neither fix is in its run, or a repeat parts it from
  // the only one that is.
  claim (result.best is none) == is_with_neither

  bounds = bounds_between(logger, place, before, after)
  counted_on = bounds.nearest(before.time + at_rate(place.uptime - before.place.uptime, rate))
  is_with_before = before.place.run == place.run
  next = after else {
    best = if is_with_before { some(counted_on) } else { none }
    return Dating { best, bounds, basis: :estimated }
  }

  counted_back = bounds.nearest(next.time - (next.place.uptime - place.uptime))
  match (is_with_before, is_unbroken(place, before, next)) {
    (true, true) => Dating {
      best: bounds.nearest(interpolate(place, before, next)),
      bounds,
      basis: :interpolated,
    }
    (true, false) => Dating { best: counted_on, bounds, basis: :extrapolated }
    (false, true) => Dating { best: counted_back, bounds, basis: :extrapolated }
    (false, false) => Dating { best: none, bounds, basis: :enclosed }
  }
}

// The true time that a count is taken for.
pub fn at_rate(counted: Uptime, rate: Rate?) -> i128 {
  // **With no rate, a second counts as a second.**
  claim if rate is none { result == counted }

  // **Otherwise the count is multiplied by the rate,** to the nearest millisecond with ties to
  // even.
  claim if rate is some(known) {
    twice_off = (2 * (result * known.counted - counted * known.passed)).abs()
    twice_off < known.counted or (twice_off == known.counted and result % 2 == 0)
  }

  measured = rate else return counted
  (i128(counted) * measured.passed).div_round(measured.counted, :half_even)
    else panic("a rate's count is positive")
}

// Whether the logger is taken to have run on from `place` to `after`. A repeat between them may
// have been a boot, unless there's an earlier fix in the run to show that no time was lost.
fn is_unbroken(place: Place, before: Fix, after: Fix) -> Bool {
  after.place.run == place.run
    and (after.place.repeats == place.repeats or before.place.run == place.run)
}

// **An interpolated time is never outside its two fixes,** beyond their own errors.
pub proof fn stays_between_fixes(logger: Logger, place: Place, before: Fix, after: Fix) {
  require is_datable(logger, place, before, after)
  require before.place.run == place.run and after.place.run == place.run

  claim date(logger, place, before, after).best is some(time)
    and before.time - logger.fix_ms <= time <= after.time + logger.fix_ms
}

// **The truth is within the bounds,** whatever the drift did and however long the outages were.
pub proof fn truth_is_within_bounds(
  logger: Logger,
  place: Place,
  before: Fix,
  after: Fix?,
  true_before: Int,
  truth: Int,
  true_after: Int,
) {
  require is_datable(logger, place, before, after)
  require truth <= logger.until
  require before.is_good(logger, true_before)
  require could_happen(logger, before.place, true_before, place, truth)
  require if after is some(fix) {
    fix.is_good(logger, true_after) and could_lead_to(logger, before, place, truth, fix, true_after)
  }

  claim date(logger, place, before, after).bounds.earliest <= truth
  claim truth <= date(logger, place, before, after).bounds.latest
}

// Dates a record between two fixes that can't both be right by the counter. Either `before` was
// wrong or the counter was, so the range allows for both.
pub fn date_in_dispute(logger: Logger, place: Place, before: Fix, after: Fix) -> Dating {
  require place.uptime <= after.place.uptime
  proved require after.is_in_deployment(logger)

  claim never panics

  counted_back = if after.place.run == place.run {
    after.time - logger.fix_ms - logger.longest(after.place.uptime - place.uptime)
  } else {
    logger.from
  }

  earliest = max(min(before.time - logger.fix_ms, counted_back), logger.from)
  bounds = Bounds { earliest, latest: after.time + logger.fix_ms }
  Dating { best: none, bounds, basis: :disputed }
}

// **A disputed range holds the truth** if the later fix is good, and so is either the counter or
// the earlier fix. The other one may be wrong by any amount.
pub proof fn truth_is_within_dispute(
  logger: Logger,
  place: Place,
  before: Fix,
  after: Fix,
  true_before: Int,
  truth: Int,
  true_after: Int,
) {
  require place.uptime <= after.place.uptime and after.is_in_deployment(logger)
  require logger.from <= truth <= true_after and after.is_good(logger, true_after)
  require could_happen(logger, place, truth, after.place, true_after)
    or (before.is_good(logger, true_before) and true_before <= truth)

  claim date_in_dispute(logger, place, before, after).bounds.earliest <= truth
  claim truth <= date_in_dispute(logger, place, before, after).bounds.latest
}

// Spreads the drift between two fixes evenly.
pub fn interpolate(place: Place, before: Fix, after: Fix) -> Int {
  require before.place.run == after.place.run
  require before.place.uptime <= place.uptime <= after.place.uptime

  spec counted = after.place.uptime - before.place.uptime
  spec exact_share = (after.time - before.time) * (place.uptime - before.place.uptime)

  // The record is as far along in true time as it is by the counter, to the nearest millisecond.
  claim -counted <= 2 * ((result - before.time) * counted - exact_share) <= counted
  claim min(before.time, after.time) <= result <= max(before.time, after.time)

  whole = after.place.uptime - before.place.uptime
  if whole == 0 { return before.time }
  part = place.uptime - before.place.uptime
  share = (after.time - before.time).mul_div(part, whole, :half_even)
    else panic("a part is no more than the whole")
  before.time + share
}

// The cold changes a clock's rate from hour to hour, so these allow for the worst drift all the
// way from each fix. An outage can be of any length, so a fix in another run bounds just one end.
fn bounds_between(logger: Logger, place: Place, before: Fix, after: Fix?) -> Bounds {
  since = place.uptime - before.place.uptime
  var earliest = before.time - logger.fix_ms + logger.shortest(since)
  var latest = end_of_year_9999
  if before.place.run == place.run {
    latest = before.time + logger.fix_ms + logger.longest(since)
  } else if after is none and earliest <= logger.until {
    latest = logger.until
  }

  if after is some(next) {
    left = next.place.uptime - place.uptime
    latest = min(latest, next.time + logger.fix_ms - logger.shortest(left))
    proof logger.longest_adds_up(since, left, next.place.uptime - before.place.uptime)
    if is_unbroken(place, before, next) {
      earliest = max(earliest, next.time - logger.fix_ms - logger.longest(left))
    }
  }

  Bounds { earliest, latest }
}
