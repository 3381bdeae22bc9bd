// Mends one logger's stream, a line at a time. The terms that its claims use are defined in specs/,
// and what follows from those claims is in proofs/.
part specs/lines, specs/steps
part proofs/released, proofs/lone_fix, proofs/withdrawal, proofs/strays, proofs/learning

import ./counter { BadReading, Counter, Move, Places }
import ./dating { Dating, FixTime, Rate }
import ./evidence { Evidence, is_between, weigh }
import ./fixes { Objection, Sighting }
import ./gauge { Gauge }
import ./hints { Hint, is_in_step }
import ./holding { Held, Holding, Record, Released }
import ./logger { Logger }
import ./referee { Cause, Referee, Verdict, Witnesses }

// A line of the logger's. A fix has no time if the receiver wrote something that isn't one.
pub type Entry =
  | record(reading: Int, values: List<u8>)
  | fix(reading: Int, time: FixTime?)
  | restart

pub fn Entry.reading(self) -> Int? {
  match self {
    :record(reading, _) | :fix(reading, _) => reading
    :restart => none
  }
}

// What the technician is told about a line.
pub type Notice =
  | rollover
  | restart
  | leap
  | accepted
  | rejected(Objection)
  // The fix on that line was on trial, and is no longer believed.
  | withdrawn(line: Size)
  // This fix is accepted, and so is the rejected one on that line.
  | reinstated(line: Size, cause: Cause)

pub type Mender {
  pub readonly logger: Logger,
  pub readonly counter: Counter = Counter(),
  referee: Referee,
  // A run's first fix can't be checked closely, so it's on trial, and dates nothing until it
  // stands. It's the referee's anchor meanwhile, and this is the referee as it was before that fix.
  before_trial: Referee? = none,
  // A fix on trial measures nothing, so this has the rate for the records on both sides of one.
  gauge: Gauge = Gauge {},
  holding: Holding = Holding(),
  next_line: ProofOnly<Int> = proof_only(0),
  sources: ProofOnly<List<Source>> = proof_only([]),  // one for each released record
}
  // **Each released record lies between the fixes in its source, and was dated from those and
  // its rate alone.**
  claim @holding.added
    == @sources.map(source => source.held.record) + @holding.waiting.map(held => held.record)
  claim @holding.datings.size == @sources.size
  claim every at, source in @sources { source.gives(@logger, @holding.datings[at]) }

  // **Without `learn_s`, no record is dated at a rate.**
  claim if @logger.learn_s == 0 {
    @gauge.rate is none and every source in @sources { source.rate is none }
  }

  claim if @gauge.mark is some(mark) { mark.places.likely.run == @referee.anchor.places.likely.run }

  // All that it keeps is in the order of the lines, so no uptime is counted backward.
  claim @counter.follows(@logger) and @counter.places().wary.run <= @next_line + 1
  claim @referee.is_ready_for(@logger, @next_line, @counter.places())
  claim every suspect in @referee.rejected.suspects { @counter.has_passed(@logger, suspect.places) }
  claim every held in @holding.waiting {
    (@before_trial?.anchor else @referee.anchor).places.precedes(held.places)
      and held.places.precedes(@counter.places())
      and held.record.line < @next_line
  }

  claim every held in @holding.waiting {
    every fix in @referee.rejected.items() { is_in_step(held, fix) }
  }

  claim if @before_trial is some(earlier) {
    can_try(@logger, earlier, @referee.anchor)
      and @referee.anchor.line < @next_line
      and (every fix in @referee.rejected.items() { @referee.anchor.line < fix.line })
      and (every held in @holding.waiting { is_in_step(held, @referee.anchor) })
      and every held in @holding.waiting {
        every fix in earlier.rejected.items() { is_in_step(held, fix) }
      }
  }

// The referee that the oldest waiting record is dated by, whose anchor isn't on trial.
fn Mender.settled(self) -> read Referee {
  if @before_trial is some(earlier) { earlier } else { @referee }
}

pub fn Mender.new(logger: Logger) -> Mender {
  proved require logger.from < logger.until

  claim result.is_ready_for(0) and result.logger == logger

  Mender { logger, referee: Referee(logger) }
}

// Takes the entry on a line. Call `take_released` for any records that it frees.
pub fn Mender.feed(edit self, line: Size, take entry: Entry) -> List<Notice> fails BadReading {
  proved require @is_ready_for(line)

  claim never panics
  claim terminates
  claim @is_ready_for(line + 1) and @logger == old @logger

  // A record is always taken into the buffer, unless its counter is refused.
  claim if succeeds and entry is :record(counter, sent) {
    @holding.added == old @holding.added + [Record { line, reading: counter, values: sent }]
  } else {
    @holding.added == old @holding.added
  }

  // The counter sees every line, and the technician is told what it made of it.
  claim match entry {
    :record(counter, _) | :fix(counter, _) => if succeeds {
      counted_on(old @counter, @logger, counter, entry is :record(_, _)) is some((moved, how))
        and @next_line == line + 1
        and result == notices_of(how) + (old self).ruling_on(line, moved.places(), entry)
        and (entry is :fix(_, some(_)) or @counter == moved)
    } else {
      counted_on(old @counter, @logger, counter, entry is :record(_, _)) is none
        and self == old self
    }
    :restart => succeeds
      and self == Mender { ..old self, counter: with_restart_noted(old @counter) }
  }

  // The counter's preview of a line is what then happens to it.
  claim if entry.reading() is some(counter) {
    succeeds == ((old @counter).preview(@logger, counter) is not none)
  }

  // Which records each line releases, and which fixes they're dated from.
  claim if succeeds and entry is :record(counter, sent) {
    @took_record(old self, Record { line, reading: counter, values: sent })
  }

  claim if entry is :fix(counter, some(time))
      and counted_on(old @counter, @logger, counter, false) is some((moved, _)) {
    fix = Sighting { line, places: moved.places(), time }
    verdict = (old @referee).judge(@logger, fix)
    @took_fix(old self, fix, verdict) and @has_recounted(moved, verdict)
  }

  claim if fails or entry is :restart | :fix(_, none) {
    self == Mender { ..old self, counter: @counter, next_line: @next_line }
  }

  match take entry {
    :record(reading, values) => {
      notices = @advance(line, reading, is_record: true)
      @take_record(Record { line, reading, values })
      notices
    }
    :fix(reading, time) => {
      var notices = @advance(line, reading, is_record: false)
      if time is some(ms) {
        notices.append(@take_fix(line, ms))
      } else {
        notices.push(:rejected(:unreadable))
      }

      notices
    }
    :restart => {
      @counter.note_restart()
      []
    }
  }
}

// No more fixes are coming, so one on trial stands, and the records after it leave as estimates.
pub fn Mender.finish(edit self) {
  spec all_sources = (old self).promised()
    + (old self).sources_of((old self).undecided(), old @referee.anchor, :nothing)

  claim never panics
  claim terminates
  claim @holding.waiting.size == 0 and @holding.added == old @holding.added
  claim @sources == all_sources and @before_trial is none and @gauge == old @gauge

  @let_fix_stand()
  hinted = @hints_for(:nothing)
  while not @holding.waiting.is_empty() {
    invariant @sources + @sources_of(@holding.waiting.items(), @referee.anchor, :nothing)
      == all_sources
    decreases @holding.waiting.size

    @release_oldest(:nothing, hinted)
  }
}

pub fn Mender.take_released(edit self) -> List<Released> {
  claim @holding.handed_back == old @holding.handed_back + result and @holding.outbox.is_empty()

  @holding.take_released()
}

fn Mender.advance(edit self, line: Size, reading: Int, is_record: Bool) -> List<Notice>
    fails BadReading {
  proved require line >= @next_line

  claim never panics
  claim self == Mender { ..old self, counter: @counter, next_line: @next_line }
  claim if succeeds {
    counted_on(old @counter, @logger, reading, is_record) is some((moved, how))
      and @counter == moved
      and result == notices_of(how)
      and @has_just_read(line)
  } else {
    counted_on(old @counter, @logger, reading, is_record) is none and self == old self
  }

  move = @counter.advance(@logger, reading, is_record)
  @next_line = proof_only(line + 1)
  notices_of(move)
}

fn notices_of(move: Move) -> List<Notice> {
  claim result.has(:leap) == move.is_leap and result.has(:restart) == (move.step is :restart)
  claim every notice in result { notice is :rollover | :restart | :leap }

  var notices: List<Notice> = match move.step {
    :onward => []
    :rollover => [:rollover]
    :restart => [:restart]
  }

  if move.is_leap { notices.push(:leap) }
  notices
}

fn Mender.take_record(edit self, take record: Record) {
  proved require @has_just_read(record.line) and not @holding.is_overfull(@logger.hold)

  claim never panics
  claim terminates
  claim @is_at_same_line(old self) and not @holding.is_overfull(@logger.hold)
  claim @took_record(old self, record) and @holding.added == old @holding.added + [record]

  @holding.add(Held { record, places: @counter.places() })
  if not @holding.is_overfull(@logger.hold) { return }

  @let_fix_stand()
  hinted = @hints_for(:nothing)
  while @holding.is_overfull(@logger.hold) {
    decreases @holding.waiting.size

    @release_oldest(:nothing, hinted)
  }
}

fn Mender.take_fix(edit self, line: Size, time: FixTime) -> List<Notice> {
  proved require @has_just_read(line)

  spec seen = Sighting { line, places: (old @counter).places(), time }
  spec ruling = (old @referee).judge(old @logger, seen)

  claim never panics
  claim terminates
  claim @logger == old @logger and @next_line == old @next_line
  claim @has_recounted(old @counter, ruling) and @holding.added == old @holding.added
  claim @took_fix(old self, seen, ruling) and result == (old self).notices_for(ruling)

  fix = Sighting { line, places: @counter.places(), time }
  verdict = @referee.judge(@logger, fix)
  notices = @notices_for(verdict)
  match verdict {
    :accepted => {
      @let_fix_stand()
      is_first_in_run = fix.places.likely.run != @referee.anchor.places.likely.run
      if is_first_in_run { @put_on_trial(fix) } else { @accept(fix) }
    }
    :rejected(_) => @referee.reject(@logger, fix)
    :confirms(suspect, cause) => {
      @reinstate(suspect, cause)
      @accept(fix)
      if cause is :conflict { @recount_from(suspect.places) }
    }
  }

  notices
}

fn Mender.notices_for(self, verdict: Verdict) -> List<Notice> {
  claim (result.last() is some(:rejected(_))) == (verdict is :rejected(_)) and result.size > 0
  claim not result.has(:restart) and not result.has(:leap)
  claim every named: Size {
    result.has(:withdrawn(named))
      == (verdict is :confirms(_, :conflict)
        and @before_trial is not none
        and named == @referee.anchor.line)
  }

  match verdict {
    :accepted => [:accepted]
    :rejected(objection) => [:rejected(objection)]
    :confirms(suspect, :conflict) if @before_trial is not none => [
      :withdrawn(@referee.anchor.line),
      :reinstated(suspect.line, :conflict),
    ]
    :confirms(suspect, cause) => [:reinstated(suspect.line, cause)]
  }
}

// Releases the records that wait, and makes this line's fix the anchor for those after it.
fn Mender.accept(edit self, fix: Sighting) {
  proved require @can_accept(fix)

  spec waited = (old @holding.waiting).items()

  claim never panics
  claim terminates
  claim @has_accepted(old self, fix) and @before_trial is none and @holding.waiting.size == 0
  claim @sources
    == old @sources + (old self).sources_of(waited, old @referee.anchor, :next_fix(fix))

  @release_above(fix, :next_fix(fix))
  @referee.believe(fix, @referee.witnesses.joined_by(@logger, fix))
  @gauge = @gauge.after_accepting(@logger, fix)
}

// Makes this line's fix the anchor that later ones are judged against, but releases nothing.
fn Mender.put_on_trial(edit self, fix: Sighting) {
  proved require @can_accept(fix) and fix.places.likely.run != @referee.anchor.places.likely.run

  spec waited = (old @holding.waiting).items()

  claim never panics
  claim @has_accepted(old self, fix) and @before_trial == old @referee
  claim @sources == old @sources and @holding == old @holding and @gauge.rate == old @gauge.rate
  claim above(waited, fix) == waited and @undecided().size == 0

  @before_trial = @referee
  @referee.believe(fix, @referee.witnesses.joined_by(@logger, fix))
  @gauge = @gauge.after_accepting(@logger, fix)
}

// Releases the records above the fix on trial, if there is one.
fn Mender.let_fix_stand(edit self) {
  claim never panics
  claim terminates
  claim @is_at_same_line(old self) and @holding.added == old @holding.added
  claim @referee == old @referee and @gauge == old @gauge and @before_trial is none
  claim @sources == (old self).promised() and @holding.waiting.items() == (old self).undecided()

  if @before_trial is none { return }

  fix = @referee.anchor
  @release_above(fix, :next_fix(fix))
  @before_trial = none
}

// Releases the records above a rejected fix that has been borne out, and makes it the anchor. It
// has outvoted the witnesses. If it conflicts with a fix on trial, that one is withdrawn, and the
// records are dated by the referee that never saw it.
fn Mender.reinstate(edit self, suspect: Sighting, cause: Cause) {
  proved require @referee.rejected.suspects.has(suspect)
  proved require Evidence.reinstated_fix(suspect, cause).can_follow(@logger, @referee.anchor)

  claim never panics
  claim terminates
  claim @is_at_same_line(old self) and @holding.added == old @holding.added
  claim @sources == (old self).sources_above(suspect, cause) and @before_trial is none
  claim @holding.waiting.items() == below((old @holding.waiting).items(), suspect)
  claim @referee.anchor == suspect and @referee.witnesses == Witnesses(suspect)
  claim @referee.rejected.is_rest_of(old @referee.rejected, suspect)
  claim @gauge == (old @gauge).marked_at(suspect)

  proof below_both(@holding.waiting.items(), @referee.anchor, suspect)
  if cause is :restart { @let_fix_stand() }

  evidence = if @before_trial is some(earlier) {
    weigh(@logger, earlier, suspect)
  } else {
    :reinstated_fix(suspect, cause)
  }

  @release_above(suspect, evidence)
  @before_trial = none
  @referee.believe(suspect, Witnesses(suspect))
  @gauge = @gauge.marked_at(suspect)
}

// The count up to `origin` has been overruled, so it mustn't use up the deployment. It's dropped
// from every place that's kept, since overruled counts could add up to more than an Uptime holds.
fn Mender.recount_from(edit self, origin: Places) {
  proved require @can_recount_from(origin)

  claim never panics

  @counter = @counter.recounted_from(@logger, origin)
  @referee = @referee.recounted_from(origin)
  @gauge = @gauge.recounted_from(origin)
}

fn Mender.release_above(edit self, fix: Sighting, evidence: Evidence) {
  proved require evidence.fix() == fix and @can_use(evidence)

  spec waited = (old @holding.waiting).items()
  spec anchor = (old self).settled().anchor

  claim never panics
  claim terminates
  claim @has_only_released(old self)
  claim @sources == old @sources + @sources_of(above(waited, fix), anchor, evidence)
  claim @holding.waiting.items() == below(waited, fix)

  hinted = @hints_for(evidence)
  while @holding.waiting.first() is some(held) and held.record.line < fix.line {
    invariant @has_only_released(old self) and @can_use(evidence)
    invariant below(@holding.waiting.items(), fix) == below(waited, fix)
    invariant @sources + @sources_of(above(@holding.waiting.items(), fix), anchor, evidence)
      == old @sources + @sources_of(above(waited, fix), anchor, evidence)
    decreases @holding.waiting.size

    @release_oldest(evidence, hinted)
  }
}

fn Mender.release_oldest(edit self, evidence: Evidence, hinted: [Hint]) {
  proved require @holding.waiting.size > 0 and @can_use(evidence)
  proved require @can_allow_for(hinted, evidence)
  proved require if evidence.fix() is some(fix) { @holding.waiting[0].record.line < fix.line }

  spec waited = (old @holding.waiting).items()

  claim never panics
  claim @has_only_released(old self) and @holding.waiting.items() == waited[1..]
  claim @sources
    == old @sources
      + [Source { held: waited[0], anchor: @settled().anchor, rate: @gauge.rate, evidence }]

  held = @holding.waiting[0]
  anchor = @settled().anchor
  dated = evidence.date(@logger, held.places, anchor, @gauge.rate)
  possible = hints.allow_for(@logger, hinted, dated.bounds, held, anchor, evidence)
  @sources = proof_only(@sources + [Source { held, anchor, rate: @gauge.rate, evidence }])
  @holding.release_oldest(dated, possible)
}

// The rejected fixes that the records dated from this evidence have to allow for.
fn Mender.hints_for(self, evidence: Evidence) -> List<Hint> {
  proved require @can_use(evidence)

  claim never panics
  claim terminates
  claim @can_allow_for(result, evidence)

  hints.gather(@logger, @referee, @before_trial, evidence)
}
