// Decides which satellite fixes to believe.
import ./counter { Places, View }
import ./dating
import ./fixes { Objection, Sighting }
import ./logger { Logger }
import ./rejected { Rejected }

// Each fix may be a little off, so a receiver whose time crept away could pass for ever if it were
// only checked against the last one. Of the believed fixes since the last reinstatement, these two
// leave a later one the least room to be early, and to be late.
pub data Witnesses { early: Sighting, late: Sighting }

pub fn Witnesses.new(fix: Sighting) -> Witnesses { Witnesses { early: fix, late: fix } }

pub fn Witnesses.recounted_from(self, origin: Places) -> Witnesses {
  proved require origin.precedes(@early.places) and origin.precedes(@late.places)

  Witnesses { early: @early.recounted_from(origin), late: @late.recounted_from(origin) }
}

pub spec fn Witnesses.precede(self, fix: Sighting) -> Bool {
  @early.places.precedes(fix.places) and @late.places.precedes(fix.places)
}

// A newly believed fix replaces a witness, unless it came sooner or later after it than the drift
// alone explains. It always replaces the late one after a restart, since an outage can be any
// length.
pub fn Witnesses.joined_by(self, logger: Logger, fix: Sighting) -> Witnesses {
  claim never panics
  claim result.early == @early or result.early == fix
  claim result.late == @late or result.late == fix

  million: i128 = 1_000_000
  slowest = million - logger.drift_ppm
  is_soon = time_between(@early, fix) * million < count_between(@early, fix) * slowest
  is_overdue = fix.places.likely.run == @late.places.likely.run
    and time_between(@late, fix) * slowest > count_between(@late, fix) * million
  Witnesses {
    early: if is_soon { @early } else { fix },
    late: if is_overdue { @late } else { fix },
  }
}

fn time_between(first: Sighting, second: Sighting) -> i128 { second.time - first.time }

fn count_between(first: Sighting, second: Sighting) -> i128 {
  second.places.likely.uptime - first.places.likely.uptime
}

// Why a good fix had been rejected.
pub type Cause =
  | restart   // The logger had restarted where the counter didn't show it.
  | conflict  // The fix before it was wrong, or the counter was.

// A fix that `confirms` a rejected one is accepted along with it.
pub type Verdict = accepted | rejected(Objection) | confirms(Sighting, Cause)

// One fix that disagrees with the anchor or a witness is taken for a glitch. It's remembered,
// though, since a second one that agrees with it outvotes them.
pub type Referee {
  pub readonly anchor: Sighting,  // the latest fix that's believed
  pub readonly witnesses: Witnesses,
  pub readonly rejected: Rejected = Rejected(),
}
  claim @witnesses.precede(@anchor)
  claim every fix in @rejected.items() { @anchor.places.precedes(fix.places) }

// Whether all that the referee has seen is in the deployment, and came before this line and place.
pub spec fn Referee.is_ready_for(self, logger: Logger, line: Int, places: Places) -> Bool {
  @anchor.in_view(:likely).is_in_deployment(logger)
    and @anchor.places.precedes(places)
    and every fix in @rejected.items() {
      fix.in_view(:likely).is_in_deployment(logger)
        and fix.line < line
        and fix.places.precedes(places)
    }
}

pub fn Referee.new(logger: Logger) -> Referee {
  start = dating.start_of_deployment(logger)
  places = Places { likely: start.place, wary: start.place }
  anchor = Sighting { line: 0, places, time: start.time }
  Referee { anchor, witnesses: Witnesses(anchor) }
}

// Whether the clock, in that view of its counter, can get to `fix` from the anchor and the
// witnesses.
pub spec fn Referee.admits(self, view: View, logger: Logger, fix: Sighting) -> Bool {
  fixes.accounts_for(view, logger, @anchor, fix)
    and fixes.accounts_for(view, logger, @witnesses.early, fix)
    and fixes.accounts_for(view, logger, @witnesses.late, fix)
}

pub fn Referee.judge(self, logger: Logger, fix: Sighting) -> Verdict {
  proved require @is_ready_for(logger, fix.line, fix.places)

  claim never panics
  claim (result is :accepted) == @admits(:likely, logger, fix)
  claim if result is :confirms(suspect, cause) {
    @rejected.suspects.has(suspect)
      and fixes.accounts_for(:likely, logger, suspect, fix)
      and (cause is :restart) == @admits(:wary, logger, suspect)
  }

  // **A fix that isn't admitted is believed only if it bears out a suspect,** and then it always
  // is. The suspect is the first in its run that's a gap before it, is earlier and accounts for it.
  claim if result is not :accepted {
    match @rejected.suspects.first_where(each => fixes.is_borne_out(logger, each, fix)) {
      some(first) => result is :confirms(suspect, _) and suspect == first
      none => result is :rejected(_)
    }
  }

  complaint = @objection_to(:likely, logger, fix) else return :accepted
  suspect = @rejected.suspects.first_where(each => fixes.bears_out(logger, each, fix))
    else return :rejected(complaint)
  :confirms(suspect, if @restart_explains(logger, suspect) { :restart } else { :conflict })
}

// Whether `fix` fits the believed fixes with no hidden restart.
pub fn Referee.would_accept(self, logger: Logger, fix: Sighting) -> Bool {
  proved require @anchor.places.precedes(fix.places)

  @objection_to(:likely, logger, fix) is none
}

// Returns none if `fix` fits the believed fixes, and otherwise why it wouldn't if it were right.
pub fn Referee.disagreement_with(self, logger: Logger, fix: Sighting) -> Cause? {
  proved require @anchor.places.precedes(fix.places)

  claim never panics
  claim (result is none) == @admits(:likely, logger, fix)
  claim if result is some(cause) { (cause is :restart) == @admits(:wary, logger, fix) }

  if @would_accept(logger, fix) { return none }
  if @restart_explains(logger, fix) { :restart } else { :conflict }
}

// Makes `fix` the anchor, which settles the rejected fixes up to it.
pub fn Referee.believe(edit self, fix: Sighting, witnesses: Witnesses) {
  proved require witnesses.precede(fix)
  proved require every other in @rejected.items() {
    if other.line > fix.line { fix.places.precedes(other.places) }
  }

  claim @anchor == fix and @witnesses == witnesses and @rejected.is_rest_of(old @rejected, fix)

  @anchor = fix
  @witnesses = witnesses
  @rejected.forget_through(fix)
}

pub fn Referee.reject(edit self, logger: Logger, fix: Sighting) {
  proved require @is_ready_for(logger, fix.line, fix.places)

  claim never panics
  claim @anchor == old @anchor and @witnesses == old @witnesses
  claim @is_ready_for(logger, fix.line + 1, fix.places)
  claim every kept in @rejected.items() { kept == fix or (old @rejected).items().has(kept) }
  claim @rejected.has_remembered(old @rejected, logger, fix)

  @rejected.remember(logger, fix)
}

// The same referee, with the uptimes of its believed fixes counted from `origin`.
pub fn Referee.recounted_from(take self, origin: Places) -> Referee {
  proved require @rejected.items().size == 0
  proved require origin.precedes(@witnesses.early.places)
    and origin.precedes(@witnesses.late.places)

  Referee {
    ..self,
    anchor: @anchor.recounted_from(origin),
    witnesses: @witnesses.recounted_from(origin),
  }
}

// Whether a rejected fix may yet be right: hidden restarts would reconcile it with the believed
// fixes above it, and with `next`, which is the one below.
pub fn Referee.may_be_right(self, logger: Logger, fix: Sighting, next: Sighting?) -> Bool {
  proved require @anchor.places.precedes(fix.places)
  proved require if next is some(later) { fix.places.precedes(later.places) }

  claim never panics
  claim result == @reconciles(:wary, logger, fix, next)

  if next is some(later) and fixes.objection_in(:wary, logger, fix, later) is not none {
    return false
  }

  @restart_explains(logger, fix)
}

// Whether the clock, in that view of its counter, can get to `fix` and then on to `next`.
pub spec fn Referee.reconciles(
  self,
  view: View,
  logger: Logger,
  fix: Sighting,
  next: Sighting?,
) -> Bool {
  @admits(view, logger, fix)
    and if next is some(later) { fixes.accounts_for(view, logger, fix, later) }
}

fn Referee.restart_explains(self, logger: Logger, fix: Sighting) -> Bool {
  @objection_to(:wary, logger, fix) is none
}

fn Referee.objection_to(self, view: View, logger: Logger, fix: Sighting) -> Objection? {
  fixes.objection_in(view, logger, @anchor, fix)
    else fixes.objection_in(view, logger, @witnesses.early, fix)
    else fixes.objection_in(view, logger, @witnesses.late, fix)
}
