// Decides which satellite fixes to believe.
import ./dating { Fix }
import ./logger { Logger }

pub type Objection =
  | unreadable  // It isn't a time.
  | outside     // It's outside the deployment.
  | early       // The logger has counted more time than that since the last good fix.
  | late        // The logger has counted less, and hasn't restarted.

// Returns none if `fix` can follow `anchor`, which is an earlier one.
pub fn objection(logger: Logger, anchor: Fix, fix: Fix) -> Objection? {
  if not logger.from - logger.fix_ms <= fix.time <= logger.until + logger.fix_ms { return :outside }

  counted = fix.place.uptime - anchor.place.uptime
  passed = fix.time - anchor.time
  slack = 2 * logger.fix_ms  // Both fixes may be off.
  if passed < logger.shortest(counted) - slack { return :early }
  if fix.place.run == anchor.place.run and passed > logger.longest(counted) + slack { return :late }
  none
}
