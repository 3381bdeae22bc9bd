// A rejected fix never moves a time. But while hidden restarts could make it right, the bounds of
// the records around it have to allow for that.
import ./counter { View }
import ./fixes { Sighting }
import ./logger { Logger }
import ./referee { Referee }

// A rejected fix that shows a hidden restart, if it's right. The count can't be trusted from line
// `wary_from` down to it, and `below` is the view in which the next believed fix can follow it.
pub data Hint { fix: Sighting, wary_from: Size, below: View }

// The view to date the record on that line in, if the fix is right.
pub fn Hint.view_at(self, line: Size) -> View {
  if line >= @fix.line { @below } else if line >= @wary_from { :wary } else { :likely }
}

// Whether the clock, in the hint's views, can get to its fix from `anchor`, and on to `next`.
pub spec fn Hint.fits(self, logger: Logger, anchor: Sighting, next: Sighting?) -> Bool {
  fixes.accounts_for(:wary, logger, anchor, @fix)
    and (@wary_from == 0 or fixes.accounts_for(:likely, logger, anchor, @fix))
    and if next is some(later) { fixes.accounts_for(@below, logger, @fix, later) }
}

// `rejected` came between the referee's anchor and `next`, which is the believed fix below them.
pub fn among(
  logger: Logger,
  referee: Referee,
  rejected: [Sighting],
  next: Sighting?,
) -> List<Hint> {
  proved require are_between(referee.anchor, rejected, next)

  claim never panics
  claim terminates
  claim every hint in result {
    rejected.has(hint.fix) and hint.fits(logger, referee.anchor, next)
  }

  rejected.filter_map(fix => hint_from(logger, referee, rejected, fix, next))
}

fn hint_from(
  logger: Logger,
  referee: Referee,
  rejected: [Sighting],
  fix: Sighting,
  next: Sighting?,
) -> Hint? {
  proved require are_between(referee.anchor, rejected, next) and rejected.has(fix)

  spec is_explained = referee.reconciles(:wary, logger, fix, next)

  claim never panics
  claim terminates

  // **A fix that it takes hidden restarts to explain is a hint,** and one that none could isn't.
  claim if is_explained and not referee.reconciles(:likely, logger, fix, next) {
    result is not none
  }

  claim if result is some(hint) {
    is_explained and hint.fix == fix and hint.fits(logger, referee.anchor, next)
  }

  if not referee.may_be_right(logger, fix, next) { return none }

  below = view_below(logger, fix, next)
  if referee.disagreement_with(logger, fix) is not none { return Hint { fix, wary_from: 0, below } }

  // Two rejected fixes may each fit the believed ones, and yet show a restart between themselves.
  var wary_from = fix.line
  for earlier in rejected {
    invariant wary_from <= fix.line

    is_at_odds = earlier.line < wary_from
      and referee.may_be_right(logger, earlier, next)
      and view_below(logger, earlier, next) is :likely
      and fixes.show_restart(logger, earlier, fix)
    if is_at_odds { wary_from = earlier.line }
  }

  if wary_from < fix.line or below is :wary { Hint { fix, wary_from, below } } else { none }
}

fn view_below(logger: Logger, fix: Sighting, next: Sighting?) -> View {
  proved require is_above(fix, next)

  if next is some(later) and fixes.show_restart(logger, fix, later) { :wary } else { :likely }
}

pub spec fn are_between(anchor: Sighting, rejected: [Sighting], next: Sighting?) -> Bool {
  fixes.are_in_step(rejected)
    and every fix in rejected { anchor.places.precedes(fix.places) and is_above(fix, next) }
}

spec fn is_above(fix: Sighting, next: Sighting?) -> Bool {
  if next is some(later) { fix.places.precedes(later.places) }
}
