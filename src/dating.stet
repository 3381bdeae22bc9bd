// Works out when a record was written, from the fixes on either side of it.
import ./counter { Place }
import ./logger { Logger }

const end_of_year_9999 = 253_402_300_799_999

// The true time at a place, to within the logger's `fix_ms`.
pub data Fix { place: Place, time: Int }

pub data Bounds { earliest: Int, latest: Int } where earliest <= latest

// Returns the smallest bounds that hold both.
pub fn Bounds.union(self, other: Bounds) -> Bounds {
  Bounds { earliest: min(@earliest, other.earliest), latest: max(@latest, other.latest) }
}

fn Bounds.nearest(self, time: Int) -> Int { time.clamp(@earliest, @latest) }

pub type Basis =
  | interpolated  // between two fixes in the record's own run
  | extrapolated  // from one fix, since a restart cuts the record off from the other
  | enclosed      // no fix in the record's run
  | disputed      // between fixes that contradict each other
  | estimated     // released before the next fix came

// There's no `best` time for a record that only has a range.
pub data Dating { best: Int?, bounds: Bounds, basis: Basis }

// Stands in for a fix until there is one. It's in no line's run, so it only says how early they
// can be.
pub fn start_of_deployment(logger: Logger) -> Fix {
  Fix { place: Place { run: 0, uptime: 0 }, time: logger.from + logger.fix_ms }
}

// `after` is none if the record can't wait for the next fix.
pub fn date(logger: Logger, place: Place, before: Fix, after: Fix?) -> Dating {
  require before.place.uptime <= place.uptime
  require if after is some(fix) { place.uptime <= fix.place.uptime }

  bounds = bounds_between(logger, place, before, after)
  counted_on = bounds.nearest(before.time + (place.uptime - before.place.uptime))
  is_with_before = before.place.run == place.run
  next = after else {
    best = if is_with_before { some(counted_on) } else { none }
    return Dating { best, bounds, basis: :estimated }
  }

  counted_back = bounds.nearest(next.time - (next.place.uptime - place.uptime))
  match (is_with_before, next.place.run == place.run) {
    (true, true) => Dating {
      best: bounds.nearest(interpolate(place, before, next)),
      bounds,
      basis: :interpolated,
    }
    (true, false) => Dating { best: counted_on, bounds, basis: :extrapolated }
    (false, true) => Dating { best: counted_back, bounds, basis: :extrapolated }
    (false, false) => Dating { best: none, bounds, basis: :enclosed }
  }
}

// Dates a record between two fixes that can't both be right by the counter. Either `before` was
// wrong or the counter was, so the range allows for both.
pub fn date_in_dispute(logger: Logger, place: Place, before: Fix, after: Fix) -> Dating {
  require place.uptime <= after.place.uptime

  counted_back = if after.place.run == place.run {
    after.time - logger.fix_ms - logger.longest(after.place.uptime - place.uptime)
  } else {
    logger.from
  }

  earliest = max(min(before.time - logger.fix_ms, counted_back), logger.from)
  bounds = Bounds { earliest, latest: after.time + logger.fix_ms }
  Dating { best: none, bounds, basis: :disputed }
}

// Spreads the drift between two fixes evenly.
fn interpolate(place: Place, before: Fix, after: Fix) -> Int {
  require before.place.run == after.place.run
  require before.place.uptime <= place.uptime <= after.place.uptime

  whole = after.place.uptime - before.place.uptime
  if whole == 0 { return before.time }
  part = place.uptime - before.place.uptime
  share = (after.time - before.time).mul_div(part, whole, :half_even)
    else panic("a part is no more than the whole")
  before.time + share
}

// The cold changes a clock's rate from hour to hour, so these allow for the worst drift all the
// way from each fix. An outage can be of any length, so a fix in another run bounds just one end.
fn bounds_between(logger: Logger, place: Place, before: Fix, after: Fix?) -> Bounds {
  since = place.uptime - before.place.uptime
  var earliest = before.time - logger.fix_ms + logger.shortest(since)
  var latest = end_of_year_9999
  if before.place.run == place.run {
    latest = before.time + logger.fix_ms + logger.longest(since)
  } else if after is none and earliest <= logger.until {
    latest = logger.until
  }

  if after is some(next) {
    left = next.place.uptime - place.uptime
    latest = min(latest, next.time + logger.fix_ms - logger.shortest(left))
    if next.place.run == place.run {
      earliest = max(earliest, next.time - logger.fix_ms - logger.longest(left))
    }
  }

  Bounds { earliest, latest }
}
