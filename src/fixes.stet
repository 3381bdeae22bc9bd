// Satellite fixes, and whether the logger's clock can get from one to another.
import ./counter { Places, View }
import ./dating { Fix, FixTime }
import ./logger { Logger }

pub type Objection =
  | unreadable  // It isn't a time.
  | outside     // It's outside the deployment.
  | early       // The logger has counted more time than that since a believed fix.
  | late        // The logger has counted less, and hasn't restarted.

// A fix as it came in the stream, before a view of the counter has been chosen.
pub data Sighting { line: Size, places: Places, time: FixTime }

pub fn Sighting.in_view(self, view: View) -> Fix {
  Fix { place: @places.in_view(view), time: @time }
}

pub fn Sighting.recounted_from(self, origin: Places) -> Sighting {
  proved require origin.precedes(@places)

  Sighting { ..self, places: @places.recounted_from(origin) }
}

pub spec fn Sighting.precedes(self, later: Sighting) -> Bool {
  @line < later.line and @places.precedes(later.places)
}

// Whether their places are in the order of their lines.
pub spec fn are_in_step(sightings: [Sighting]) -> Bool {
  every first in sightings {
    every second in sightings {
      if first.line < second.line { first.precedes(second) }
    }
  }
}

// Whether it takes a hidden restart to get from one fix to the other.
pub fn show_restart(logger: Logger, first: Sighting, second: Sighting) -> Bool {
  proved require first.places.precedes(second.places)

  claim never panics
  claim result
    == (accounts_for(:wary, logger, first, second)
      and not accounts_for(:likely, logger, first, second))

  objection_in(:likely, logger, first, second) is not none
    and objection_in(:wary, logger, first, second) is none
}

// Whether the logger's clock, in that view of its counter, can get from one fix to the other.
pub spec fn accounts_for(view: View, logger: Logger, first: Sighting, second: Sighting) -> Bool {
  second.in_view(view).is_in_deployment(logger)
    and dating.can_follow(logger, first.in_view(view), second.in_view(view))
}

pub spec fn is_in_agreement(logger: Logger, first: Sighting, second: Sighting) -> Bool {
  first.places.likely.run == second.places.likely.run
    and accounts_for(:likely, logger, first, second)
}

pub spec fn is_borne_out(logger: Logger, suspect: Sighting, fix: Sighting) -> Bool {
  is_in_agreement(logger, suspect, fix)
    and suspect.places.likely.uptime + logger.gap_s * 1_000 <= fix.places.likely.uptime
    and suspect.time < fix.time
}

// Fixes that are close together may come from one glitch, and so may a time that hasn't moved on.
pub fn bears_out(logger: Logger, suspect: Sighting, fix: Sighting) -> Bool {
  fix.places.likely.uptime - suspect.places.likely.uptime >= logger.gap_s * 1_000
    and fix.time > suspect.time
    and agree(logger, suspect, fix)
}

pub fn agree(logger: Logger, first: Sighting, second: Sighting) -> Bool {
  first.places.likely.run == second.places.likely.run
    and objection_in(:likely, logger, first, second) is none
}

pub fn objection_in(view: View, logger: Logger, anchor: Sighting, fix: Sighting) -> Objection? {
  objection(logger, anchor.in_view(view), fix.in_view(view))
}

// Returns none if `fix` can follow `anchor`, which is an earlier one.
fn objection(logger: Logger, anchor: Fix, fix: Fix) -> Objection? {
  if not is_in_deployment(logger, fix.time) { return :outside }

  counted = fix.place.uptime - anchor.place.uptime
  passed = fix.time - anchor.time
  slack = 2 * logger.fix_ms  // Both fixes may be off.
  if passed < logger.shortest(counted) - slack { return :early }
  if fix.place.run == anchor.place.run and passed > logger.longest(counted) + slack { return :late }
  none
}

// **A good fix is never objected to,** if the one before it was good too.
pub proof fn good_fixes_pass(logger: Logger, anchor: Fix, fix: Fix, true_anchor: Int, truth: Int) {
  require anchor.place.uptime <= fix.place.uptime
  require logger.from <= truth <= logger.until
  require anchor.is_good(logger, true_anchor) and fix.is_good(logger, truth)
  require dating.could_happen(logger, anchor.place, true_anchor, fix.place, truth)

  claim objection(logger, anchor, fix) is none
  claim fix.is_in_deployment(logger) and dating.can_follow(logger, anchor, fix)
}

pub fn is_in_deployment(logger: Logger, time: Int) -> Bool {
  logger.from - logger.fix_ms <= time <= logger.until + logger.fix_ms
}
