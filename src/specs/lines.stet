// What each line does to the mender, which is what `feed` and `finish` claim.
part of mender

// ## Sources

// What a released record was dated from.
data Source { held: Held, anchor: Sighting, rate: Rate?, evidence: Evidence }

spec fn Source.gives(self, logger: Logger, dating: Dating) -> Bool {
  is_between(logger, @held.places, @anchor, @evidence)
    and dating == @evidence.date(logger, @held.places, @anchor, @rate)
}

// Whether these could be the true times of a source's anchor, record and later fix, given its view
// of the counter. In a dispute, either the anchor or the counter may be wrong.
spec fn Source.could_be(
  self,
  logger: Logger,
  true_before: Int,
  truth: Int,
  true_after: Int,
) -> Bool {
  view = @evidence.view()
  place = @held.places.in_view(view)
  before = @anchor.in_view(view)
  fits_before = before.is_good(logger, true_before)
    and dating.could_happen(logger, before.place, true_before, place, truth)
  fix = @evidence.fix() else return fits_before
  after = fix.in_view(view)
  after.is_good(logger, true_after)
    and if @evidence is :reinstated_fix(_, :conflict) {
      truth <= true_after
        and (dating.could_happen(logger, place, truth, after.place, true_after)
          or (before.is_good(logger, true_before) and true_before <= truth))
    } else {
      fits_before and dating.could_lead_to(logger, before, place, truth, after, true_after)
    }
}

// ## What a line does

// What the technician is told of a line, after what its counter did.
spec fn Mender.ruling_on(self, line: Size, places: Places, entry: Entry) -> [Notice] {
  match entry {
    :fix(_, some(time)) => @notices_for(@referee.judge(@logger, Sighting { line, places, time }))
    :fix(_, none) => [:rejected(:unreadable)]
    :record(_, _) | :restart => []
  }
}

// The sources that there would be if the fix on trial stood now, and the records left waiting.
// **A trial changes when a record leaves, and not what it's dated from,** since the rules below are
// given in terms of these two, unless a fix is withdrawn.
spec fn Mender.promised(self) -> [Source] {
  earlier = @before_trial else return @sources
  fix = @referee.anchor
  @sources + @sources_of(above(@holding.waiting.items(), fix), earlier.anchor, :next_fix(fix))
}

spec fn Mender.undecided(self) -> [Held] {
  waiting = @holding.waiting.items()
  if @before_trial is none { waiting } else { below(waiting, @referee.anchor) }
}

// **A record frees others only if it overfills the buffer.** A fix on trial then stands, and the
// rest leave as estimates, only while the buffer is still too full.
spec fn Mender.took_record(self, earlier: Mender, record: Record) -> Bool {
  held = Held { record, places: @counter.places() }
  if @gauge != earlier.gauge { return false }
  if not holding.is_too_much(earlier.holding.waiting.items() + [held], @logger.hold) {
    return @holding.waiting.items() == earlier.holding.waiting.items() + [held]
      and @sources == earlier.sources
      and @referee == earlier.referee
      and @before_trial == earlier.before_trial
  }

  queue = earlier.undecided() + [held]
  freed = queue.size - @holding.waiting.size
  freed >= 0
    and (every first in 0..freed { holding.is_too_much(queue[first..], @logger.hold) })
    and @holding.waiting.items() == queue[freed..]
    and @sources
      == earlier.promised() + earlier.sources_of(queue[..freed], @referee.anchor, :nothing)
    and @referee == earlier.referee
    and @before_trial is none
}

// **A fix that's believed decides every record, each dated from the believed fix on either side of
// it,** and frees them unless it goes on trial. One that's rejected frees none, and is only
// remembered among the referee's rejected fixes.
spec fn Mender.took_fix(self, earlier: Mender, fix: Sighting, verdict: Verdict) -> Bool {
  anchor = earlier.referee.anchor
  if verdict is :rejected(_) {
    return @referee.rejected.has_remembered(earlier.referee.rejected, @logger, fix)
      and @referee.anchor == anchor
      and @referee.witnesses == earlier.referee.witnesses
      and @before_trial == earlier.before_trial
      and @gauge == earlier.gauge
      and @holding == earlier.holding
      and @sources == earlier.sources
  }

  witnesses = if verdict is :confirms(suspect, _) {
    Witnesses(suspect)
  } else {
    earlier.referee.witnesses
  }

  gauge = if verdict is :confirms(suspect, _) {
    earlier.gauge.marked_at(suspect)
  } else {
    earlier.gauge
  }

  joined = witnesses.joined_by(@logger, fix)
  measured = gauge.after_accepting(@logger, fix)
  is_on_trial = verdict is :accepted and fix.places.likely.run != anchor.places.likely.run
  @promised() == earlier.sources_given(fix, verdict)
    and @undecided().size == 0
    and @before_trial == (if is_on_trial { some(earlier.referee) } else { none })
    and (if is_on_trial { @sources == earlier.promised() })
    and (if is_on_trial { @holding.waiting.items() == earlier.undecided() })
    and @referee.rejected.items().size == 0
    and if verdict is :confirms(suspect, :conflict) {
      suspect.places.precedes(fix.places)
        and @referee.anchor == fix.recounted_from(suspect.places)
        and @referee.witnesses == joined.recounted_from(suspect.places)
        and @gauge == measured.recounted_from(suspect.places)
    } else {
      @referee.anchor == fix and @referee.witnesses == joined and @gauge == measured
    }
}

// **A conflict drops what was counted before the reinstated fix,** and no other verdict drops any.
// `moved` is the counter as the fix's line left it.
spec fn Mender.has_recounted(self, moved: Counter, verdict: Verdict) -> Bool {
  if verdict is :confirms(suspect, :conflict) {
    @counter == moved.recounted_from(@logger, suspect.places)
  } else {
    @counter == moved
  }
}

// What every record so far is dated from, once `fix` is believed.
spec fn Mender.sources_given(self, fix: Sighting, verdict: Verdict) -> [Source] {
  if verdict is :confirms(suspect, cause) {
    @sources_above(suspect, cause)
      + @sources_of(below(@holding.waiting.items(), suspect), suspect, :next_fix(fix))
  } else {
    @promised() + @sources_of(@undecided(), @referee.anchor, :next_fix(fix))
  }
}

// **A conflict withdraws a fix on trial,** so the records are dated from the fix before it.
spec fn Mender.sources_above(self, suspect: Sighting, cause: Cause) -> [Source] {
  if cause is :conflict and @before_trial is some(earlier) {
    evidence = weigh(@logger, earlier, suspect)
    @sources + @sources_of(above(@holding.waiting.items(), suspect), earlier.anchor, evidence)
  } else {
    @promised()
      + @sources_of(above(@undecided(), suspect), @referee.anchor, :reinstated_fix(suspect, cause))
  }
}

// A record has the rate as of the fix above it, since it leaves before a later fix measures one.
spec fn Mender.sources_of(self, records: [Held], anchor: Sighting, evidence: Evidence) -> [Source] {
  records.map(held => Source { held, anchor, rate: @gauge.rate, evidence })
}

// The records on the lines above a fix, and those below it.
spec fn above(records: [Held], fix: Sighting) -> [Held] {
  records.filter(held => held.record.line < fix.line)
}

spec fn below(records: [Held], fix: Sighting) -> [Held] {
  records.filter(held => held.record.line >= fix.line)
}

// ## Calls on a copy

// A claim can't call a method that edits, so these call the counter's and the mender's on a copy.
fn counted_on(counter: Counter, logger: Logger, reading: Int, is_record: Bool) -> (Counter, Move)? {
  proved require counter.follows(logger) and counter.places().wary.run < Int.max_value()

  var moved = counter
  move = moved.advance(logger, reading, is_record) catch _ { return none }
  (moved, move)
}

fn with_restart_noted(counter: Counter) -> Counter {
  var noted = counter
  noted.note_restart()
  noted
}

fn fed(mender: Mender, line: Size, entry: Entry) -> (Mender, List<Notice>)? {
  proved require mender.is_ready_for(line)

  var next = mender
  notices = next.feed(line, entry) catch _ { return none }
  (next, notices)
}

// The fix on a line as the referee would see it, if it has a time and a counter that's possible.
fn sighted(mender: Mender, line: Size, entry: Entry) -> Sighting? {
  proved require mender.is_ready_for(line)

  :fix(reading, some(time)) = entry else return none
  (moved, _) = try counted_on(mender.counter, mender.logger, reading, false)
  Sighting { line, places: moved.places(), time }
}

fn finished(mender: Mender) -> Mender {
  var next = mender
  next.finish()
  next
}
