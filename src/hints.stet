// A rejected fix never moves a time. But while hidden restarts could make it right, the bounds of
// the records around it have to allow for that. `gather` picks those fixes, and `allow_for` widens
// each record's bounds.
import ./counter { View }
import ./dating { Bounds }
import ./evidence { Evidence, date_in, is_between }
import ./fixes { Sighting }
import ./holding { Held }
import ./logger { Logger }
import ./referee { Referee }

// A rejected fix that shows a hidden restart, if it's right. `below` is the view in which the next
// believed fix can follow it.
pub data Hint { fix: Sighting, above: RestartAbove, below: View }

// Where a restart is hidden above a rejected fix. The count can't be trusted from there down to it.
pub type RestartAbove =
  | nowhere
  | after_anchor                // It doesn't fit the believed fixes above it.
  | after_rejected(line: Size)  // It fits those, but not the rejected fix on that line.

// ## Picking the hints

// Returns the hints for the records that are dated from `evidence`. If the referee's anchor is on
// trial, those records are dated by `before_trial`, which is the referee as it was before that fix.
pub fn gather(
  logger: Logger,
  referee: Referee,
  before_trial: Referee?,
  evidence: Evidence,
) -> List<Hint> {
  proved require is_in_order(referee, before_trial)
  proved require if evidence is :next_fix(fix) { leads_up_to(referee, fix) }

  claim never panics
  claim terminates
  claim every hint in result {
    was_rejected(referee, before_trial, hint.fix)
      and hint.fits(logger, before_trial?.anchor else referee.anchor, evidence.fix())
  }

  settled = if before_trial is some(earlier) { earlier } else { referee }
  match evidence {
    :nothing => among(logger, settled, settled.rejected.list(), none)
    :next_fix(fix) => among(logger, settled, rejected_above(referee, before_trial, fix), fix)
    // These bounds don't rely on the count, so they hold the truth if the two fixes are good.
    :reinstated_fix(_, _) => []
  }
}

// Returns the fixes that were rejected between the last one that stood and `fix`. If that has
// outvoted one on trial, they include those that were rejected on that one's word.
fn rejected_above(referee: Referee, before_trial: Referee?, fix: Sighting) -> List<Sighting> {
  proved require is_in_order(referee, before_trial) and leads_up_to(referee, fix)

  claim never panics
  claim terminates
  claim are_between(before_trial?.anchor else referee.anchor, result, fix)
  claim every each in result { was_rejected(referee, before_trial, each) }

  var rejected = referee.rejected.list().filter(each => each.line < fix.line)
  if before_trial is some(earlier) { rejected.extend(earlier.rejected.list()) }
  rejected
}

// `rejected` came between the referee's anchor and `next`, which is the believed fix below them.
fn among(logger: Logger, referee: Referee, rejected: [Sighting], next: Sighting?) -> List<Hint> {
  proved require are_between(referee.anchor, rejected, next)

  claim never panics
  claim terminates
  claim every hint in result {
    rejected.has(hint.fix) and hint.fits(logger, referee.anchor, next)
  }

  rejected.filter_map(fix => hint_from(logger, referee, rejected, fix, next))
}

fn hint_from(
  logger: Logger,
  referee: Referee,
  rejected: [Sighting],
  fix: Sighting,
  next: Sighting?,
) -> Hint? {
  proved require are_between(referee.anchor, rejected, next) and rejected.has(fix)

  spec is_explained = referee.reconciles(:wary, logger, fix, next)

  claim never panics
  claim terminates

  // **A fix that it takes hidden restarts to explain is a hint,** and one that none could isn't.
  claim if is_explained and not referee.reconciles(:likely, logger, fix, next) {
    result is not none
  }

  claim if result is some(hint) {
    is_explained and hint.fix == fix and hint.fits(logger, referee.anchor, next)
  }

  if not referee.may_be_right(logger, fix, next) { return none }

  above = restart_above(logger, referee, rejected, fix, next)
  below = view_below(logger, fix, next)
  if above is :nowhere and below is :likely { none } else { Hint { fix, above, below } }
}

fn restart_above(
  logger: Logger,
  referee: Referee,
  rejected: [Sighting],
  fix: Sighting,
  next: Sighting?,
) -> RestartAbove {
  proved require are_between(referee.anchor, rejected, next) and rejected.has(fix)

  claim never panics
  claim terminates
  claim (result is :after_anchor) == (not referee.admits(:likely, logger, fix))

  if not referee.would_accept(logger, fix) { return :after_anchor }

  // Two rejected fixes may each fit the believed ones, and yet show a restart between themselves.
  var first_at_odds = fix.line
  for earlier in rejected {
    invariant first_at_odds <= fix.line

    is_at_odds = earlier.line < first_at_odds
      and referee.may_be_right(logger, earlier, next)
      and view_below(logger, earlier, next) is :likely
      and fixes.show_restart(logger, earlier, fix)
    if is_at_odds { first_at_odds = earlier.line }
  }

  if first_at_odds < fix.line { :after_rejected(first_at_odds) } else { :nowhere }
}

fn view_below(logger: Logger, fix: Sighting, next: Sighting?) -> View {
  proved require is_above(fix, next)

  if next is some(later) and fixes.show_restart(logger, fix, later) { :wary } else { :likely }
}

// ## Allowing for them

// Widens a record's bounds to hold those that it would have if any of these fixes were right.
// `anchor` and `evidence` are what it was dated from.
pub fn allow_for(
  logger: Logger,
  hinted: [Hint],
  bounds: Bounds,
  held: Held,
  anchor: Sighting,
  evidence: Evidence,
) -> Bounds {
  proved require is_between(logger, held.places, anchor, evidence)
  proved require every hint in hinted {
    hint.fits(logger, anchor, evidence.fix()) and is_in_step(held, hint.fix)
  }

  claim never panics

  var widened = bounds
  for hint in hinted {
    if_right = if held.record.line < hint.fix.line {
      date_in(hint.above.view_at(held.record.line), logger, held.places, anchor, hint.fix)
    } else {
      date_in(hint.below, logger, held.places, hint.fix, evidence.fix())
    }

    widened = widened.union(if_right.bounds)
  }

  widened
}

// The view to date the record on that line in, which is above the rejected fix.
fn RestartAbove.view_at(self, line: Size) -> View {
  match self {
    :nowhere => :likely
    :after_anchor => :wary
    :after_rejected(start) => if line >= start { :wary } else { :likely }
  }
}

// ## The terms of the claims

// Whether the clock, in the hint's views, can get to its fix from `anchor`, and on to `next`.
pub spec fn Hint.fits(self, logger: Logger, anchor: Sighting, next: Sighting?) -> Bool {
  fixes.accounts_for(:wary, logger, anchor, @fix)
    and (@above is :after_anchor or fixes.accounts_for(:likely, logger, anchor, @fix))
    and if next is some(later) { fixes.accounts_for(@below, logger, @fix, later) }
}

// Whether their places are in the order of their lines.
pub spec fn is_in_step(held: Held, fix: Sighting) -> Bool {
  if held.record.line < fix.line {
    held.places.precedes(fix.places)
  } else {
    fix.places.precedes(held.places)
  }
}

// Whether a fix on trial is below all that came before the trial, and above all that came since.
spec fn is_in_order(referee: Referee, before_trial: Referee?) -> Bool {
  earlier = before_trial else return true
  earlier.anchor.places.precedes(referee.anchor.places)
    and (every fix in earlier.rejected.items() { fix.precedes(referee.anchor) })
    and every fix in referee.rejected.items() { referee.anchor.line < fix.line }
}

// Whether the referee's anchor precedes `fix`, as do the fixes that it rejected on the lines above.
pub spec fn leads_up_to(referee: Referee, fix: Sighting) -> Bool {
  referee.anchor.places.precedes(fix.places) and every each in referee.rejected.items() {
    if each.line < fix.line { each.precedes(fix) }
  }
}

spec fn was_rejected(referee: Referee, before_trial: Referee?, fix: Sighting) -> Bool {
  referee.rejected.items().has(fix)
    or (before_trial is some(earlier) and earlier.rejected.items().has(fix))
}

spec fn are_between(anchor: Sighting, rejected: [Sighting], next: Sighting?) -> Bool {
  fixes.are_in_step(rejected)
    and every fix in rejected { anchor.places.precedes(fix.places) and is_above(fix, next) }
}

spec fn is_above(fix: Sighting, next: Sighting?) -> Bool {
  if next is some(later) { fix.places.precedes(later.places) }
}
