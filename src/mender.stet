// Mends one logger's stream, a line at a time.
part proofs/mender, proofs/lone_fix

import ./counter { BadReading, Counter, Places, Step, View }
import ./dating { Bounds, Dating, FixTime }
import ./fixes { Cause, Objection, Referee, Sighting, Verdict, Witnesses }
import ./holding { Held, Holding, Record, Released }
import ./logger { Logger }

// A line of the logger's. A fix has no time if the receiver wrote something that isn't one.
pub type Entry =
  | record(reading: Int, values: List<u8>)
  | fix(reading: Int, time: FixTime?)
  | restart

// What the technician is told about a line.
pub type Notice =
  | rollover
  | restart
  | accepted
  | rejected(Objection)
  // This fix is accepted, and so is the rejected one on that line.
  | reinstated(line: Size, cause: Cause)

// What there is to go on, besides the anchor, when a record is released.
type Evidence = nothing | next_fix(Sighting) | reinstated_fix(Sighting, Cause)

// What a released record was dated from.
data Source { held: Held, anchor: Sighting, evidence: Evidence }

pub type Mender {
  logger: Logger,
  counter: Counter = Counter(),
  referee: Referee,
  holding: Holding = Holding(),
  next_line: ProofOnly<Int> = proof_only(0),
  sources: ProofOnly<List<Source>> = proof_only([]),  // one for each released record
}
  // **Each released record lies between the fixes in its source, and was dated from those alone.**
  claim @holding.added
    == @sources.map(source => source.held.record) + @holding.waiting.map(held => held.record)
  claim @holding.datings.size == @sources.size
  claim every at, source in @sources { source.gives(@logger, @holding.datings[at]) }

  // All that it keeps is in the order of the lines, so no uptime is counted backward.
  claim @counter.follows(@logger) and @counter.places().wary.run <= @next_line + 1
  claim @referee.is_ready_for(@logger, @next_line, @counter.places())
  claim every held in @holding.waiting {
    @referee.anchor.places.precedes(held.places)
      and held.places.precedes(@counter.places())
      and held.record.line < @next_line
  }

  claim every held in @holding.waiting {
    every suspect in @referee.suspects { is_in_step(held, suspect) }
  }

pub spec fn Mender.is_ready_for(self, line: Int) -> Bool {
  line >= @next_line and not @holding.is_overfull(@logger.hold)
}

pub fn Mender.new(logger: Logger) -> Mender {
  proved require logger.from < logger.until

  claim result.is_ready_for(0)

  Mender { logger, referee: Referee(logger) }
}

// Takes the entry on a line. Call `take_released` for any records that it frees.
pub fn Mender.feed(edit self, line: Size, take entry: Entry) -> List<Notice> fails BadReading {
  proved require @is_ready_for(line)

  claim never panics
  claim terminates
  claim @is_ready_for(line + 1) and @logger == old @logger

  // A record is always taken into the buffer, unless its counter is refused.
  claim if succeeds and entry is :record(counter, sent) {
    @holding.added == old @holding.added + [Record { line, reading: counter, values: sent }]
  } else {
    @holding.added == old @holding.added
  }

  // The counter sees every line, and the technician is told what it made of it.
  claim match entry {
    :record(counter, _) | :fix(counter, _) => if succeeds {
      counted_on(old @counter, @logger, counter) is some((moved, step))
        and @counter == moved
        and @next_line == line + 1
        and result.size == notices_of(step).size + (if entry is :fix(_, _) { 1 } else { 0 })
        and notices_of(step).is_prefix_of(result)
    } else {
      counted_on(old @counter, @logger, counter) is none and self == old self
    }
    :restart => succeeds
      and self == Mender { ..old self, counter: with_restart_noted(old @counter) }
  }

  // Which records each line releases, and which fixes they're dated from.
  claim if succeeds and entry is :record(counter, sent) {
    @took_record(old self, Record { line, reading: counter, values: sent })
  }

  claim if succeeds and entry is :fix(_, some(time)) {
    fix = Sighting { line, places: @counter.places(), time }
    verdict = (old @referee).judge(@logger, fix)
    @took_fix(old self, fix, verdict) and result.last() == notice_of(verdict)
  }

  claim if fails or entry is :restart | :fix(_, none) {
    @referee == old @referee and @holding == old @holding and @sources == old @sources
  }

  match take entry {
    :record(reading, values) => {
      notices = @advance(line, reading)
      @take_record(Record { line, reading, values })
      notices
    }
    :fix(reading, time) => {
      var notices = @advance(line, reading)
      notices.push(if time is some(ms) { @take_fix(line, ms) } else { :rejected(:unreadable) })
      notices
    }
    :restart => {
      @counter.note_restart()
      []
    }
  }
}

// **A record frees others only as estimates, and only while the buffer is too full.**
spec fn Mender.took_record(self, earlier: Mender, record: Record) -> Bool {
  queue = earlier.holding.waiting.items() + [Held { record, places: @counter.places() }]
  freed = queue.size - @holding.waiting.size
  freed >= 0
    and (every first in 0..freed { holding.is_too_much(queue[first..], @logger.hold) })
    and @holding.waiting.items() == queue[freed..]
    and @sources == earlier.sources + sources_of(queue[..freed], earlier.referee.anchor, :nothing)
    and @referee == earlier.referee
}

// **A fix that's believed frees every record, each dated from the believed fix on either side of
// it.** One that's rejected frees none, and only the referee's suspects know of it.
spec fn Mender.took_fix(self, earlier: Mender, fix: Sighting, verdict: Verdict) -> Bool {
  waited = earlier.holding.waiting.items()
  anchor = earlier.referee.anchor
  if verdict is :rejected(_) {
    return @referee.suspects == earlier.referee.suspects_with(@logger, fix)
      and @referee.anchor == anchor
      and @referee.witnesses == earlier.referee.witnesses
      and @holding == earlier.holding
      and @sources == earlier.sources
  }

  freed = if verdict is :confirms(suspect, cause) {
    sources_of(above(waited, suspect), anchor, :reinstated_fix(suspect, cause))
      + sources_of(below(waited, suspect), suspect, :next_fix(fix))
  } else {
    sources_of(waited, anchor, :next_fix(fix))
  }

  witnesses = if verdict is :confirms(suspect, _) {
    Witnesses(suspect)
  } else {
    earlier.referee.witnesses
  }

  @sources == earlier.sources + freed
    and @holding.waiting.size == 0
    and @referee.anchor == fix
    and @referee.witnesses == witnesses.joined_by(@logger, fix)
    and @referee.suspects.size == 0
}

spec fn sources_of(records: [Held], anchor: Sighting, evidence: Evidence) -> [Source] {
  records.map(held => Source { held, anchor, evidence })
}

// The records on the lines above a fix, and those below it.
spec fn above(records: [Held], fix: Sighting) -> [Held] {
  records.filter(held => held.record.line < fix.line)
}

spec fn below(records: [Held], fix: Sighting) -> [Held] {
  records.filter(held => held.record.line >= fix.line)
}

// No more fixes are coming, so the records that still wait are released as estimates.
pub fn Mender.finish(edit self) {
  spec waited = (old @holding.waiting).items()

  claim never panics
  claim terminates
  claim @holding.waiting.size == 0 and @holding.added == old @holding.added
  claim @sources == old @sources + sources_of(waited, old @referee.anchor, :nothing)

  while not @holding.waiting.is_empty() {
    invariant @sources + sources_of(@holding.waiting.items(), @referee.anchor, :nothing)
      == old @sources + sources_of(waited, @referee.anchor, :nothing)
    decreases @holding.waiting.size

    @release_oldest(:nothing)
  }
}

pub fn Mender.take_released(edit self) -> List<Released> {
  claim @holding.handed_back == old @holding.handed_back + result and @holding.outbox.is_empty()

  @holding.take_released()
}

fn Mender.advance(edit self, line: Size, reading: Int) -> List<Notice> fails BadReading {
  proved require line >= @next_line

  claim never panics
  claim self == Mender { ..old self, counter: @counter, next_line: @next_line }
  claim if succeeds {
    counted_on(old @counter, @logger, reading) is some((moved, how))
      and @counter == moved
      and result == notices_of(how)
      and @has_just_read(line)
  } else {
    counted_on(old @counter, @logger, reading) is none and self == old self
  }

  step = @counter.advance(@logger, reading)
  @next_line = proof_only(line + 1)
  notices_of(step)
}

fn notices_of(step: Step) -> List<Notice> {
  match step {
    :onward => []
    :rollover => [:rollover]
    :restart => [:restart]
  }
}

fn Mender.take_record(edit self, take record: Record) {
  proved require @has_just_read(record.line) and not @holding.is_overfull(@logger.hold)

  claim never panics
  claim terminates
  claim @is_at_same_line(old self) and not @holding.is_overfull(@logger.hold)
  claim @took_record(old self, record) and @holding.added == old @holding.added + [record]

  @holding.add(Held { record, places: @counter.places() })
  while @holding.is_overfull(@logger.hold) {
    decreases @holding.waiting.size

    @release_oldest(:nothing)
  }
}

fn Mender.take_fix(edit self, line: Size, time: FixTime) -> Notice {
  proved require @has_just_read(line)

  spec seen = Sighting { line, places: (old @counter).places(), time }
  spec ruling = (old @referee).judge(old @logger, seen)

  claim never panics
  claim terminates
  claim @is_at_same_line(old self) and @holding.added == old @holding.added
  claim @took_fix(old self, seen, ruling) and result == notice_of(ruling)

  fix = Sighting { line, places: @counter.places(), time }
  verdict = @referee.judge(@logger, fix)
  match verdict {
    :accepted => @settle_up_to(fix, :next_fix(fix))
    :rejected(_) => @referee.remember_rejected(@logger, fix)
    :confirms(suspect, cause) => {
      @settle_up_to(suspect, :reinstated_fix(suspect, cause))
      @settle_up_to(fix, :next_fix(fix))
    }
  }

  notice_of(verdict)
}

fn notice_of(verdict: Verdict) -> Notice {
  match verdict {
    :accepted => :accepted
    :rejected(objection) => :rejected(objection)
    :confirms(suspect, cause) => :reinstated(suspect.line, cause)
  }
}

// Releases the records that came before a fix, and makes it the anchor for those after it.
fn Mender.settle_up_to(edit self, fix: Sighting, evidence: Evidence) {
  proved require evidence.fix() == fix and @can_use(evidence)

  spec waited = (old @holding.waiting).items()

  claim never panics
  claim terminates
  claim @is_at_same_line(old self) and @holding.added == old @holding.added
  claim @sources == old @sources + sources_of(above(waited, fix), old @referee.anchor, evidence)
  claim @holding.waiting.items() == below(waited, fix) and @referee.anchor == fix
  claim @referee.suspects == (old @referee.suspects).filter(suspect => suspect.line > fix.line)
  claim @referee.witnesses == witnesses_after(@logger, old @referee.witnesses, fix, evidence)
  claim if evidence is :next_fix(_) {
    above(waited, fix) == waited and @holding.waiting.size == 0 and @referee.suspects.size == 0
  }

  while @holding.waiting.first() is some(held) and held.record.line < fix.line {
    invariant @is_at_same_line(old self) and @holding.added == old @holding.added
    invariant @referee == old @referee and @can_use(evidence)
    invariant below(@holding.waiting.items(), fix) == below(waited, fix)
    invariant @sources + sources_of(above(@holding.waiting.items(), fix), @referee.anchor, evidence)
      == old @sources + sources_of(above(waited, fix), @referee.anchor, evidence)
    decreases @holding.waiting.size

    @release_oldest(evidence)
  }

  @referee.believe(fix, witnesses_after(@logger, @referee.witnesses, fix, evidence))
}

// A reinstated fix has outvoted the witnesses.
fn witnesses_after(
  logger: Logger,
  earlier: Witnesses,
  fix: Sighting,
  evidence: Evidence,
) -> Witnesses {
  if evidence is :reinstated_fix(_, _) { Witnesses(fix) } else { earlier.joined_by(logger, fix) }
}

fn Mender.release_oldest(edit self, evidence: Evidence) {
  proved require @holding.waiting.size > 0 and @can_use(evidence)
  proved require if evidence.fix() is some(fix) { @holding.waiting[0].record.line < fix.line }

  spec waited = (old @holding.waiting).items()

  claim never panics
  claim @is_at_same_line(old self) and @referee == old @referee
  claim @holding.added == old @holding.added and @holding.waiting.items() == waited[1..]
  claim @sources == old @sources + [Source { held: waited[0], anchor: @referee.anchor, evidence }]

  held = @holding.waiting[0]
  dated = date(@logger, held.places, @referee.anchor, evidence)
  possible = match evidence {
    :nothing => @allow_for_suspects(dated.bounds, held, none)
    :next_fix(fix) => @allow_for_suspects(dated.bounds, held, fix)
    :reinstated_fix(_, _) => dated.bounds
  }

  @sources = proof_only(@sources + [Source { held, anchor: @referee.anchor, evidence }])
  @holding.release_oldest(dated, possible)
}

// A rejected fix never moves a time. But while it may be right, the bounds have to allow for that.
fn Mender.allow_for_suspects(self, bounds: Bounds, held: Held, next: Sighting?) -> Bounds {
  proved require @holding.waiting.has(held)
  proved require if next is some(fix) { fix.places == @counter.places() }

  claim never panics

  var widened = bounds
  for suspect in @referee.suspects {
    if not @referee.may_be_right(@logger, suspect, next) { continue }
    if_right = if held.record.line < suspect.line {
      date_in(:wary, @logger, held.places, @referee.anchor, suspect)
    } else {
      date_in(:likely, @logger, held.places, suspect, next)
    }

    widened = widened.union(if_right.bounds)
  }

  widened
}

// Dates a record from the fixes that are believed, and from nothing else.
fn date(logger: Logger, places: Places, anchor: Sighting, evidence: Evidence) -> Dating {
  proved require is_between(logger, places, anchor, evidence)

  claim never panics

  match evidence {
    :nothing => date_in(:likely, logger, places, anchor, none)
    :next_fix(fix) => date_in(:likely, logger, places, anchor, fix)
    :reinstated_fix(fix, :restart) => date_in(:wary, logger, places, anchor, fix)
    :reinstated_fix(fix, :conflict) =>
      dating.date_in_dispute(logger, places.likely, anchor.in_view(:likely), fix.in_view(:likely))
  }
}

fn date_in(
  view: View,
  logger: Logger,
  places: Places,
  before: Sighting,
  after: Sighting?,
) -> Dating {
  proved require dating.is_datable(
    logger,
    places.in_view(view),
    before.in_view(view),
    after?.in_view(view),
  )

  dating.date(logger, places.in_view(view), before.in_view(view), after?.in_view(view))
}
