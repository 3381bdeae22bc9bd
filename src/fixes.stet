// Decides which satellite fixes to believe.
import ./counter { Places, View }
import ./dating { Fix, FixTime }
import ./logger { Logger }

// Every record that's released is checked against each suspect, so there has to be a limit.
const max_suspects = 64

pub type Objection =
  | unreadable  // It isn't a time.
  | outside     // It's outside the deployment.
  | early       // The logger has counted more time than that since a believed fix.
  | late        // The logger has counted less, and hasn't restarted.

// A fix as it came in the stream, before a view of the counter has been chosen.
pub data Sighting { line: Size, places: Places, time: FixTime }

pub fn Sighting.in_view(self, view: View) -> Fix {
  Fix { place: @places.in_view(view), time: @time }
}

pub fn Sighting.since(self, origin: Places) -> Sighting {
  proved require origin.precedes(@places)

  Sighting { ..self, places: @places.since(origin) }
}

pub spec fn Sighting.precedes(self, later: Sighting) -> Bool {
  @line < later.line and @places.precedes(later.places)
}

// Whether their places are in the order of their lines.
pub spec fn are_in_step(sightings: [Sighting]) -> Bool {
  every first in sightings {
    every second in sightings {
      if first.line < second.line { first.precedes(second) }
    }
  }
}

// Each fix may be a little off, so a receiver whose time crept away could pass for ever if it were
// only checked against the last one. Of the believed fixes since the last reinstatement, these two
// leave a later one the least room to be early, and to be late.
pub data Witnesses { early: Sighting, late: Sighting }

pub fn Witnesses.new(fix: Sighting) -> Witnesses { Witnesses { early: fix, late: fix } }

pub fn Witnesses.since(self, origin: Places) -> Witnesses {
  proved require origin.precedes(@early.places) and origin.precedes(@late.places)

  Witnesses { early: @early.since(origin), late: @late.since(origin) }
}

pub spec fn Witnesses.precede(self, fix: Sighting) -> Bool {
  @early.places.precedes(fix.places) and @late.places.precedes(fix.places)
}

// A newly believed fix replaces a witness, unless it came sooner or later after it than the drift
// alone explains. It always replaces the late one after a restart, since an outage can be any
// length.
pub fn Witnesses.joined_by(self, logger: Logger, fix: Sighting) -> Witnesses {
  claim never panics
  claim result.early == @early or result.early == fix
  claim result.late == @late or result.late == fix

  million: i128 = 1_000_000
  slowest = million - logger.drift_ppm
  is_soon = time_between(@early, fix) * million < count_between(@early, fix) * slowest
  is_overdue = fix.places.likely.run == @late.places.likely.run
    and time_between(@late, fix) * slowest > count_between(@late, fix) * million
  Witnesses {
    early: if is_soon { @early } else { fix },
    late: if is_overdue { @late } else { fix },
  }
}

fn time_between(first: Sighting, second: Sighting) -> i128 { second.time - first.time }

fn count_between(first: Sighting, second: Sighting) -> i128 {
  second.places.likely.uptime - first.places.likely.uptime
}

// Why a good fix had been rejected.
pub type Cause =
  | restart   // The logger had restarted where the counter didn't show it.
  | conflict  // The fix before it was wrong, or the counter was.

// A fix that `confirms` a rejected one is accepted along with it.
pub type Verdict = accepted | rejected(Objection) | confirms(Sighting, Cause)

// One fix that disagrees with the anchor or a witness is taken for a glitch. It's kept as a
// suspect, though, since a second one that agrees with it outvotes them. One that agrees but can't
// bear it out is kept as an echo, which has no say in any verdict. Both lists are oldest first.
pub type Referee {
  pub readonly anchor: Sighting,
  pub readonly witnesses: Witnesses,
  pub readonly suspects: List<Sighting> = [],
  pub readonly echoes: List<Sighting> = [],
}
  claim @witnesses.precede(@anchor)
  claim @suspects.size <= max_suspects and @echoes.size <= max_suspects
  claim every fix in @rejected() { @anchor.places.precedes(fix.places) }
  claim are_in_step(@rejected())
  claim every later in 0..@suspects.size {
    every earlier in 0..later { @suspects[earlier].precedes(@suspects[later]) }
  }

pub spec fn Referee.rejected(self) -> [Sighting] { @suspects + @echoes }

// Whether all that the referee has seen is in the deployment, and came before this line and place.
pub spec fn Referee.is_ready_for(self, logger: Logger, line: Int, places: Places) -> Bool {
  @anchor.in_view(:likely).is_in_deployment(logger)
    and @anchor.places.precedes(places)
    and every fix in @rejected() {
      fix.in_view(:likely).is_in_deployment(logger)
        and fix.line < line
        and fix.places.precedes(places)
    }
}

pub fn Referee.new(logger: Logger) -> Referee {
  start = dating.start_of_deployment(logger)
  places = Places { likely: start.place, wary: start.place }
  anchor = Sighting { line: 0, places, time: start.time }
  Referee { anchor, witnesses: Witnesses(anchor) }
}

// Whether the clock, in that view of its counter, can get to `fix` from the anchor and the
// witnesses.
pub spec fn Referee.admits(self, view: View, logger: Logger, fix: Sighting) -> Bool {
  accounts_for(view, logger, @anchor, fix)
    and accounts_for(view, logger, @witnesses.early, fix)
    and accounts_for(view, logger, @witnesses.late, fix)
}

pub fn Referee.judge(self, logger: Logger, fix: Sighting) -> Verdict {
  proved require @is_ready_for(logger, fix.line, fix.places)

  claim never panics
  claim (result is :accepted) == @admits(:likely, logger, fix)
  claim if result is :confirms(suspect, cause) {
    @suspects.has(suspect)
      and accounts_for(:likely, logger, suspect, fix)
      and (cause is :restart) == @admits(:wary, logger, suspect)
  }

  // **A fix that isn't admitted is believed only if it bears out a suspect,** and then it always
  // is. The suspect is the first in its run that's a gap before it, is earlier and accounts for it.
  claim if result is not :accepted {
    match @suspects.first_where(each => is_borne_out(logger, each, fix)) {
      some(first) => result is :confirms(suspect, _) and suspect == first
      none => result is :rejected(_)
    }
  }

  complaint = @objection_to(:likely, logger, fix) else return :accepted
  suspect =
    @suspects.first_where(each => bears_out(logger, each, fix)) else return :rejected(complaint)
  :confirms(suspect, if @restart_explains(logger, suspect) { :restart } else { :conflict })
}

// Returns none if `fix` fits the believed fixes, and otherwise why it wouldn't if it were right.
pub fn Referee.disagreement_with(self, logger: Logger, fix: Sighting) -> Cause? {
  proved require @anchor.places.precedes(fix.places)

  claim never panics
  claim (result is none) == @admits(:likely, logger, fix)
  claim if result is some(cause) { (cause is :restart) == @admits(:wary, logger, fix) }

  if @objection_to(:likely, logger, fix) is none { return none }
  if @restart_explains(logger, fix) { :restart } else { :conflict }
}

// Makes `fix` the anchor, which settles the rejected fixes up to it.
pub fn Referee.believe(edit self, fix: Sighting, witnesses: Witnesses) {
  proved require witnesses.precede(fix)
  proved require every other in @rejected() {
    if other.line > fix.line { fix.places.precedes(other.places) }
  }

  claim @anchor == fix and @suspects == (old @suspects).filter(suspect => suspect.line > fix.line)
  claim @witnesses == witnesses and @echoes == (old @echoes).filter(echo => echo.line > fix.line)

  @anchor = fix
  @witnesses = witnesses
  @suspects.retain(suspect => suspect.line > fix.line)
  @echoes.retain(echo => echo.line > fix.line)
}

// Of rejected fixes that agree, the first is the suspect, so that frequent ones get to be
// independent. The rest are echoes, since one of those may be right though the first is wrong. One
// that agrees with no suspect joins them, since it may be the glitch and they may be right.
pub fn Referee.remember_rejected(edit self, logger: Logger, fix: Sighting) {
  proved require @is_ready_for(logger, fix.line, fix.places)

  claim never panics
  claim @anchor == old @anchor and @witnesses == old @witnesses
  claim @is_ready_for(logger, fix.line + 1, fix.places)
  claim every kept in @rejected() { kept == fix or (old self).rejected().has(kept) }
  claim @suspects == (old self).suspects_with(logger, fix)
  claim @echoes == (old self).echoes_with(logger, fix)

  if not is_in_deployment(logger, fix.time) { return }
  if @suspects.any(suspect => agree(logger, suspect, fix)) {
    if @echoes.size == max_suspects { @echoes.remove(0) }
    return @echoes.push(fix)
  }

  if @suspects.size == max_suspects {
    @suspects.remove(0)
    oldest = @suspects[0].line
    @echoes.retain(echo => echo.line > oldest)
  }

  @suspects.push(fix)
}

// **A rejected fix never takes another's place,** until there are too many to remember.
pub spec fn Referee.suspects_with(self, logger: Logger, fix: Sighting) -> [Sighting] {
  is_new = fix.in_view(:likely).is_in_deployment(logger)
    and every suspect in @suspects { not is_in_agreement(logger, suspect, fix) }
  if not is_new { return @suspects }
  (if @has_room() { @suspects[..] } else { @suspects[1..] }) + [fix]
}

// **An echo is forgotten only once there are 64 later echoes, or 64 later suspects.**
pub spec fn Referee.echoes_with(self, logger: Logger, fix: Sighting) -> [Sighting] {
  if not fix.in_view(:likely).is_in_deployment(logger) { return @echoes }
  if any suspect in @suspects { is_in_agreement(logger, suspect, fix) } {
    return (if @echoes.size < 64 { @echoes[..] } else { @echoes[1..] }) + [fix]
  }

  if @has_room() { @echoes } else { @echoes.filter(echo => echo.line > @suspects[1].line) }
}

pub spec fn Referee.has_room(self) -> Bool { @suspects.size < 64 }

// Whether a rejected fix may yet be right: hidden restarts would reconcile it with the believed
// fixes above it, and with `next`, which is the one below.
pub fn Referee.may_be_right(self, logger: Logger, suspect: Sighting, next: Sighting?) -> Bool {
  proved require @anchor.places.precedes(suspect.places)
  proved require if next is some(fix) { suspect.places.precedes(fix.places) }

  claim never panics
  claim result == @reconciles(:wary, logger, suspect, next)

  if next is some(fix) and objection_in(:wary, logger, suspect, fix) is not none { return false }
  @restart_explains(logger, suspect)
}

// Whether the clock, in that view of its counter, can get to `fix` and then on to `next`.
pub spec fn Referee.reconciles(
  self,
  view: View,
  logger: Logger,
  fix: Sighting,
  next: Sighting?,
) -> Bool {
  @admits(view, logger, fix) and if next is some(later) { accounts_for(view, logger, fix, later) }
}

// Whether it takes a hidden restart to get from one fix to the other.
pub fn show_restart(logger: Logger, first: Sighting, second: Sighting) -> Bool {
  proved require first.places.precedes(second.places)

  claim never panics
  claim result
    == (accounts_for(:wary, logger, first, second)
      and not accounts_for(:likely, logger, first, second))

  objection_in(:likely, logger, first, second) is not none
    and objection_in(:wary, logger, first, second) is none
}

// Whether the logger's clock, in that view of its counter, can get from one fix to the other.
pub spec fn accounts_for(view: View, logger: Logger, first: Sighting, second: Sighting) -> Bool {
  second.in_view(view).is_in_deployment(logger)
    and dating.can_follow(logger, first.in_view(view), second.in_view(view))
}

pub spec fn is_in_agreement(logger: Logger, first: Sighting, second: Sighting) -> Bool {
  first.places.likely.run == second.places.likely.run
    and accounts_for(:likely, logger, first, second)
}

pub spec fn is_borne_out(logger: Logger, suspect: Sighting, fix: Sighting) -> Bool {
  is_in_agreement(logger, suspect, fix)
    and suspect.places.likely.uptime + logger.gap_s * 1_000 <= fix.places.likely.uptime
    and suspect.time < fix.time
}

fn Referee.restart_explains(self, logger: Logger, suspect: Sighting) -> Bool {
  @objection_to(:wary, logger, suspect) is none
}

fn Referee.objection_to(self, view: View, logger: Logger, fix: Sighting) -> Objection? {
  objection_in(view, logger, @anchor, fix)
    else objection_in(view, logger, @witnesses.early, fix)
    else objection_in(view, logger, @witnesses.late, fix)
}

// Fixes that are close together may come from one glitch, and so may a time that hasn't moved on.
fn bears_out(logger: Logger, suspect: Sighting, fix: Sighting) -> Bool {
  fix.places.likely.uptime - suspect.places.likely.uptime >= logger.gap_s * 1_000
    and fix.time > suspect.time
    and agree(logger, suspect, fix)
}

fn agree(logger: Logger, first: Sighting, second: Sighting) -> Bool {
  first.places.likely.run == second.places.likely.run
    and objection_in(:likely, logger, first, second) is none
}

fn objection_in(view: View, logger: Logger, anchor: Sighting, fix: Sighting) -> Objection? {
  objection(logger, anchor.in_view(view), fix.in_view(view))
}

// Returns none if `fix` can follow `anchor`, which is an earlier one.
fn objection(logger: Logger, anchor: Fix, fix: Fix) -> Objection? {
  if not is_in_deployment(logger, fix.time) { return :outside }

  counted = fix.place.uptime - anchor.place.uptime
  passed = fix.time - anchor.time
  slack = 2 * logger.fix_ms  // Both fixes may be off.
  if passed < logger.shortest(counted) - slack { return :early }
  if fix.place.run == anchor.place.run and passed > logger.longest(counted) + slack { return :late }
  none
}

// **A good fix is never objected to,** if the one before it was good too.
pub proof fn good_fixes_pass(logger: Logger, anchor: Fix, fix: Fix, true_anchor: Int, truth: Int) {
  require anchor.place.uptime <= fix.place.uptime
  require logger.from <= truth <= logger.until
  require anchor.is_good(logger, true_anchor) and fix.is_good(logger, truth)
  require dating.could_happen(logger, anchor.place, true_anchor, fix.place, truth)

  claim objection(logger, anchor, fix) is none
  claim fix.is_in_deployment(logger) and dating.can_follow(logger, anchor, fix)
}

fn is_in_deployment(logger: Logger, time: Int) -> Bool {
  logger.from - logger.fix_ms <= time <= logger.until + logger.fix_ms
}
