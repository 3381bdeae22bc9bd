// **No record is dated from a fix that's withdrawn,** before that or afterward.
//
// A fix that's on trial has never been used, so a mender that withdraws it is rid of it, and stays
// so until the stream has ended. It's then never the mark, so no rate is measured from it either.
part of mender

// Whether the released records were all dated from runs before that of any fix on trial.
spec fn Mender.has_trial_unused(self) -> Bool {
  run = @settled().anchor.places.likely.run
  every source in @sources {
    source.anchor.places.likely.run <= run
      and if source.evidence.fix() is some(fix) { fix.places.likely.run <= run }
  }
}

spec fn Mender.has_dated_nothing_from(self, fix: Sighting) -> Bool {
  every source in @sources { source.anchor != fix and source.evidence.fix() != fix }
}

spec fn Mender.is_rid_of(self, fix: Sighting) -> Bool {
  @has_dated_nothing_from(fix)
    and fix.line < @next_line
    and fix.line < @settled().anchor.line
    and fix.line < @referee.anchor.line
    and (if @gauge.mark is some(mark) { fix.line < mark.line })
    and every suspect in @referee.rejected.suspects { fix.line < suspect.line }
}

pub proof fn a_trial_starts_unused(logger: Logger) {
  require logger.from < logger.until

  claim Mender(logger).has_trial_unused()
}

pub proof fn a_trial_stays_unused(mender: Mender, line: Size, entry: Entry) {
  require mender.is_ready_for(line) and mender.has_trial_unused()

  claim if fed(mender, line, entry) is some((next, _)) { next.has_trial_unused() }

  follow_a_line(mender, line, entry, mender.referee.anchor)
}

// **A fix on trial has measured no rate.** A line that does so leaves no fix on trial.
pub proof fn a_trial_measures_nothing(mender: Mender, line: Size, entry: Entry) {
  require mender.is_ready_for(line)

  claim if fed(mender, line, entry) is some((next, _)) and next.before_trial is not none {
    next.gauge.rate == mender.gauge.rate
  }
}

pub proof fn a_withdrawal_leaves_no_trace(mender: Mender, line: Size, entry: Entry, named: Size) {
  require mender.is_ready_for(line) and mender.has_trial_unused()

  claim if fed(mender, line, entry) is some((next, notices)) and notices.has(:withdrawn(named)) {
    named == mender.referee.anchor.line and next.is_rid_of(mender.referee.anchor)
  }

  some((after, said)) = fed(mender, line, entry) else return
  fix = sighted(mender, line, entry) else return
  verdict = mender.referee.judge(mender.logger, fix)
  prove said.has(:withdrawn(named)) == mender.notices_for(verdict).has(:withdrawn(named))
  follow_a_fix(mender, after, fix, verdict, fix)
}

pub proof fn a_withdrawn_fix_stays_out(mender: Mender, fix: Sighting, line: Size, entry: Entry) {
  require mender.is_ready_for(line) and mender.is_rid_of(fix)

  claim if fed(mender, line, entry) is some((next, _)) { next.is_rid_of(fix) }
  claim finished(mender).has_dated_nothing_from(fix)

  follow_a_line(mender, line, entry, fix)
}

// ## What a line keeps true, for each kind of line

spec fn Mender.keeps_up(self, earlier: Mender, unwanted: Sighting) -> Bool {
  (if earlier.has_trial_unused() { @has_trial_unused() })
    and if earlier.is_rid_of(unwanted) { @is_rid_of(unwanted) }
}

proof fn follow_a_line(mender: Mender, line: Size, entry: Entry, unwanted: Sighting) {
  require mender.is_ready_for(line)

  claim if fed(mender, line, entry) is some((next, _)) { next.keeps_up(mender, unwanted) }

  some((after, _)) = fed(mender, line, entry) else return
  match entry {
    :record(reading, values) =>
      follow_a_record(mender, after, Record { line, reading, values }, unwanted)
    :fix(_, some(_)) => {
      fix = sighted(mender, line, entry) else return
      follow_a_fix(mender, after, fix, mender.referee.judge(mender.logger, fix), unwanted)
    }
    else => prove after.keeps_up(mender, unwanted)
  }
}

proof fn follow_a_record(mender: Mender, after: Mender, record: Record, unwanted: Sighting) {
  require after.took_record(mender, record) and mender.next_line <= after.next_line

  claim after.keeps_up(mender, unwanted)
}

proof fn follow_a_fix(
  mender: Mender,
  after: Mender,
  fix: Sighting,
  verdict: Verdict,
  unwanted: Sighting,
) {
  require mender.next_line <= fix.line < after.next_line and after.logger == mender.logger
  require mender.counter.places().precedes(fix.places)
  require if verdict is :confirms(suspect, _) { mender.referee.rejected.suspects.has(suspect) }
  require after.took_fix(mender, fix, verdict)

  claim after.keeps_up(mender, unwanted)
  claim if mender.has_trial_unused()
      and mender.before_trial is not none
      and verdict is :confirms(_, :conflict) {
    after.is_rid_of(mender.referee.anchor)
  }
}
