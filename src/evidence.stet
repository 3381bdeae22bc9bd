// What the fix below a record shows, and how the record is dated from that.
import ./counter { Places, View }
import ./dating { Dating, Rate }
import ./fixes { Sighting }
import ./logger { Logger }
import ./referee { Cause, Referee }

// What there is to go on, besides the anchor, when a record is released.
pub type Evidence = nothing | next_fix(Sighting) | reinstated_fix(Sighting, Cause)

pub fn Evidence.fix(self) -> Sighting? {
  match self {
    :nothing => none
    :next_fix(fix) | :reinstated_fix(fix, _) => fix
  }
}

// What a reinstated fix shows to a referee that hasn't judged it.
pub fn weigh(logger: Logger, referee: Referee, fix: Sighting) -> Evidence {
  proved require referee.anchor.places.precedes(fix.places)

  claim never panics
  claim result.fix() == fix and (result is :next_fix(_)) == referee.admits(:likely, logger, fix)
  claim if result is :reinstated_fix(_, cause) {
    (cause is :restart) == referee.admits(:wary, logger, fix)
  }

  if referee.disagreement_with(logger, fix) is some(cause) {
    :reinstated_fix(fix, cause)
  } else {
    :next_fix(fix)
  }
}

// Dates a record from the fixes that are believed and the rate that they measured, and nothing
// else.
pub fn Evidence.date(
  self,
  logger: Logger,
  places: Places,
  anchor: Sighting,
  rate: Rate?,
) -> Dating {
  proved require is_between(logger, places, anchor, self)

  claim never panics

  match self {
    :nothing => date_in(:likely, logger, places, anchor, none, rate)
    :next_fix(fix) => date_in(:likely, logger, places, anchor, fix, rate)
    :reinstated_fix(fix, :restart) => date_in(:wary, logger, places, anchor, fix, rate)
    :reinstated_fix(fix, :conflict) =>
      dating.date_in_dispute(logger, places.likely, anchor.in_view(:likely), fix.in_view(:likely))
  }
}

// Dates a record from any two fixes, in one view of the counter. It's inline for speed, since it
// runs for every hint of every record.
pub inline fn date_in(
  view: View,
  logger: Logger,
  places: Places,
  before: Sighting,
  after: Sighting?,
  rate: Rate? = none,
) -> Dating {
  proved require dating.is_datable(
    logger,
    places.in_view(view),
    before.in_view(view),
    after?.in_view(view),
  )

  dating.date(logger, places.in_view(view), before.in_view(view), after?.in_view(view), rate)
}

// ## The terms of the claims

// The view of the counter that a record is dated in.
pub spec fn Evidence.view(self) -> View {
  if self is :reinstated_fix(_, :restart) { :wary } else { :likely }
}

pub spec fn Evidence.can_follow(self, logger: Logger, anchor: Sighting) -> Bool {
  match self {
    :nothing => true
    :next_fix(fix) => fixes.accounts_for(:likely, logger, anchor, fix)
    :reinstated_fix(fix, :restart) => fixes.accounts_for(:wary, logger, anchor, fix)
    :reinstated_fix(fix, :conflict) => fix.in_view(:likely).is_in_deployment(logger)
  }
}

// Whether a record's place is between the anchor and the evidence, which can follow that anchor.
pub spec fn is_between(
  logger: Logger,
  places: Places,
  anchor: Sighting,
  evidence: Evidence,
) -> Bool {
  anchor.in_view(:likely).is_in_deployment(logger)
    and anchor.places.precedes(places)
    and evidence.can_follow(logger, anchor)
    and if evidence.fix() is some(fix) { places.precedes(fix.places) }
}
