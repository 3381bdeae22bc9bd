// What the mender's helpers rely on, and what follows from its claims.
part of mender

spec fn Source.gives(self, logger: Logger, dating: Dating) -> Bool {
  is_between(logger, @held.places, @anchor, @evidence)
    and dating == @evidence.date(logger, @held.places, @anchor, @rate)
}

// Whether the counter is at this line, and nothing else has taken it in yet.
spec fn Mender.has_just_read(self, line: Int) -> Bool {
  @next_line == line + 1
    and (every held in @holding.waiting { held.record.line < line })
    and (every fix in @referee.rejected.items() { fix.line < line })
    and if @before_trial is not none { @referee.anchor.line < line }
}

spec fn Mender.is_at_same_line(self, earlier: Mender) -> Bool {
  @logger == earlier.logger and @counter == earlier.counter and @next_line == earlier.next_line
}

// Whether nothing has changed, but that records may have left the buffer.
spec fn Mender.has_only_released(self, earlier: Mender) -> Bool {
  @is_at_same_line(earlier)
    and @referee == earlier.referee
    and @before_trial == earlier.before_trial
    and @gauge == earlier.gauge
    and @holding.added == earlier.holding.added
}

// Whether `fix` is on the line that was just read, and can follow an anchor that isn't on trial.
spec fn Mender.can_accept(self, fix: Sighting) -> Bool {
  @before_trial is none
    and @has_just_read(fix.line)
    and fix.places == @counter.places()
    and fixes.accounts_for(:likely, @logger, @referee.anchor, fix)
}

spec fn Mender.has_accepted(self, earlier: Mender, fix: Sighting) -> Bool {
  @is_at_same_line(earlier)
    and @holding.added == earlier.holding.added
    and @referee.anchor == fix
    and @referee.witnesses == earlier.referee.witnesses.joined_by(@logger, fix)
    and @referee.rejected.items().size == 0
    and @gauge == earlier.gauge.after_accepting(@logger, fix)
}

// Whether nothing waits, and no fix that's kept is from before `origin`.
spec fn Mender.can_recount_from(self, origin: Places) -> Bool {
  @holding.waiting.size == 0
    and @before_trial is none
    and @referee.rejected.items().size == 0
    and @counter.has_passed(@logger, origin)
    and origin.precedes(@referee.witnesses.early.places)
    and origin.precedes(@referee.witnesses.late.places)
    and if @gauge.mark is some(mark) { origin.precedes(mark.places) }
}

// Whether `fix` is the first in its run, and the referee would accept it.
spec fn can_try(logger: Logger, referee: Referee, fix: Sighting) -> Bool {
  referee.is_ready_for(logger, fix.line, fix.places)
    and referee.anchor.places.likely.run < fix.places.likely.run
    and fixes.accounts_for(:likely, logger, referee.anchor, fix)
}

// Whether the waiting records above this evidence can be dated from it.
spec fn Mender.can_use(self, evidence: Evidence) -> Bool {
  fix = evidence.fix() else return true
  evidence.can_follow(@logger, @settled().anchor)
    and (every held in @holding.waiting { is_in_step(held, fix) })
    and if evidence is :next_fix(_) { hints.leads_up_to(@referee, fix) }
}

// Whether those records can be dated from each hint's fix too.
spec fn Mender.can_allow_for(self, hinted: [Hint], evidence: Evidence) -> Bool {
  every hint in hinted {
    hint.fits(@logger, @settled().anchor, evidence.fix())
      and every held in @holding.waiting { is_in_step(held, hint.fix) }
  }
}

proof fn below_both(records: [Held], first: Sighting, second: Sighting) {
  claim if first.line < second.line {
    below(below(records, first), second) == below(records, second)
  }

  if records.size > 0 { below_both(records[1..], first, second) }
}

// A claim can't call a method that edits, so these call the counter's and the mender's on a copy.
fn counted_on(counter: Counter, logger: Logger, reading: Int, is_record: Bool) -> (Counter, Move)? {
  proved require counter.follows(logger) and counter.places().wary.run < Int.max_value()

  var moved = counter
  move = moved.advance(logger, reading, is_record) catch _ { return none }
  (moved, move)
}

fn with_restart_noted(counter: Counter) -> Counter {
  var noted = counter
  noted.note_restart()
  noted
}

fn fed(mender: Mender, line: Size, entry: Entry) -> (Mender, List<Notice>)? {
  proved require mender.is_ready_for(line)

  var next = mender
  notices = next.feed(line, entry) catch _ { return none }
  (next, notices)
}

// The fix on a line as the referee would see it, if it has a time and a counter that's possible.
fn sighted(mender: Mender, line: Size, entry: Entry) -> Sighting? {
  proved require mender.is_ready_for(line)

  :fix(reading, some(time)) = entry else return none
  (moved, _) = try counted_on(mender.counter, mender.logger, reading, false)
  Sighting { line, places: moved.places(), time }
}

fn finished(mender: Mender) -> Mender {
  var next = mender
  next.finish()
  next
}

// ## What holds of every record that has been released

// **No drift crosses a restart,** in whichever view of the counter the record was dated.
pub proof fn basis_fits_source(mender: Mender, at: Size) {
  require at < mender.holding.released().size

  spec released = mender.holding.released()[at]
  spec source = mender.sources[at]
  spec run = source.held.places.likely.run
  spec is_in_one_run = source.evidence.fix() is some(fix)
    and source.anchor.places.likely.run == run
    and fix.places.likely.run == run

  claim at < mender.sources.size and released.record == source.held.record
  claim if released.basis is :interpolated { is_in_one_run }
  claim if is_in_one_run and source.evidence is :next_fix(_) { released.basis is :interpolated }
  claim (released.basis is :estimated) == (source.evidence is :nothing)
  claim (released.basis is :disputed) == (source.evidence is :reinstated_fix(_, :conflict))
}

// **No record is extrapolated back across a repeat,** in either view. One that's extrapolated is in
// the run of the fix above it, or has no restart or repeat before the fix below.
pub proof fn no_time_crosses_a_repeat(mender: Mender, at: Size) {
  require at < mender.sources.size and mender.holding.released()[at].basis is :extrapolated

  spec source = mender.sources[at]
  spec view = source.evidence.view()
  spec place = source.held.places.likely

  claim source.anchor.in_view(view).place.run == source.held.places.in_view(view).run
    or (source.evidence.fix() is some(fix)
      and fix.places.likely.run == place.run
      and fix.places.likely.repeats == place.repeats)
}

// Whether these could be the true times of a source's anchor, record and later fix, given its view
// of the counter. In a dispute, either the anchor or the counter may be wrong.
spec fn Source.could_be(
  self,
  logger: Logger,
  true_before: Int,
  truth: Int,
  true_after: Int,
) -> Bool {
  view = @evidence.view()
  place = @held.places.in_view(view)
  before = @anchor.in_view(view)
  fits_before = before.is_good(logger, true_before)
    and dating.could_happen(logger, before.place, true_before, place, truth)
  fix = @evidence.fix() else return fits_before
  after = fix.in_view(view)
  after.is_good(logger, true_after)
    and if @evidence is :reinstated_fix(_, :conflict) {
      truth <= true_after
        and (dating.could_happen(logger, place, truth, after.place, true_after)
          or (before.is_good(logger, true_before) and true_before <= truth))
    } else {
      fits_before and dating.could_lead_to(logger, before, place, truth, after, true_after)
    }
}

// **The true time is within the uncertainty or the range that's released.**
pub proof fn truth_is_in_reach(
  mender: Mender,
  at: Size,
  true_before: Int,
  truth: Int,
  true_after: Int,
) {
  require at < mender.sources.size
  require mender.logger.from <= truth <= mender.logger.until
  require mender.sources[at].could_be(mender.logger, true_before, truth, true_after)

  claim match mender.holding.released()[at].when {
    :time(ms, uncertainty) => ms - uncertainty <= truth <= ms + uncertainty
    :range(earliest, latest) => earliest <= truth <= latest
  }

  logger = mender.logger
  Source { held, anchor, evidence, .. } = mender.sources[at]
  view = evidence.view()
  place = held.places.in_view(view)
  before = anchor.in_view(view)
  if evidence is :reinstated_fix(fix, :conflict) {
    // What's released covers its dating's bounds, and each kind of dating has its own lemma.
    dating.truth_is_within_dispute(
      logger,
      place,
      before,
      fix.in_view(view),
      true_before,
      truth,
      true_after,
    )
  } else {
    dating.truth_is_within_bounds(
      logger,
      place,
      before,
      evidence.fix()?.in_view(view),
      true_before,
      truth,
      true_after,
    )
  }
}

// **A record between two fixes in its run gets the time on the line between them,** unless the
// bounds or an earlier record's time are past that.
pub proof fn time_is_interpolated(mender: Mender, at: Size, fix: Sighting) {
  require at < mender.sources.size and mender.sources[at].evidence == :next_fix(fix)
  require mender.sources[at].anchor.places.likely.run == fix.places.likely.run

  spec source = mender.sources[at]
  spec on_line = dating.interpolate(
    source.held.places.likely,
    source.anchor.in_view(:likely),
    fix.in_view(:likely),
  )
  spec bounds = mender.holding.datings[at].bounds
  spec floor = holding.floor_after(mender.holding.datings[..at])

  claim mender.holding.released()[at].when is :time(ms, _)
    and ms == max(floor, max(bounds.earliest, min(on_line, bounds.latest)))
}

// **A record that's counted on from the fix above it gets that fix's time, plus its count at the
// rate,** unless the bounds or an earlier record's time are past that.
pub proof fn time_is_counted_on(mender: Mender, at: Size) {
  require at < mender.sources.size

  spec source = mender.sources[at]
  spec released = mender.holding.released()[at]
  spec view = source.evidence.view()
  spec place = source.held.places.in_view(view)
  spec before = source.anchor.in_view(view)
  spec bounds = mender.holding.datings[at].bounds
  spec floor = holding.floor_after(mender.holding.datings[..at])

  claim if released.basis is :extrapolated | :estimated and before.place.run == place.run {
    counted_on = before.time + dating.at_rate(place.uptime - before.place.uptime, source.rate)
    released.when is :time(ms, _)
      and ms == max(floor, max(bounds.earliest, min(counted_on, bounds.latest)))
  }
}
