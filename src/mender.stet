// Mends one logger's stream, a line at a time.
import ./counter { BadReading, Counter, Places, Step, View }
import ./dating { Bounds, Dating, FixTime }
import ./fixes { Cause, Objection, Referee, Sighting }
import ./holding { Held, Holding, Record, Released }
import ./logger { Logger }

// A line of the logger's. A fix has no time if the receiver wrote something that isn't one.
pub type Entry =
  | record(reading: Int, values: List<u8>)
  | fix(reading: Int, time: FixTime?)
  | restart

// What the technician is told about a line.
pub type Notice =
  | rollover
  | restart
  | accepted
  | rejected(Objection)
  // This fix is accepted, and so is the rejected one on that line.
  | reinstated(line: Size, cause: Cause)

// What there is to go on, besides the anchor, when a record is released.
type Evidence = nothing | next_fix(Sighting) | reinstated_fix(Sighting, Cause)

spec fn Evidence.fix(self) -> Sighting? {
  match self {
    :nothing => none
    :next_fix(fix) | :reinstated_fix(fix, _) => fix
  }
}

spec fn Evidence.can_follow(self, logger: Logger, anchor: Sighting) -> Bool {
  match self {
    :nothing => true
    :next_fix(fix) => fixes.accounts_for(:likely, logger, anchor, fix)
    :reinstated_fix(fix, :restart) => fixes.accounts_for(:wary, logger, anchor, fix)
    :reinstated_fix(fix, :conflict) => fix.in_view(:likely).is_in_deployment(logger)
  }
}

// Whether a record's place is between the anchor and the evidence, which can follow that anchor.
spec fn is_between(logger: Logger, places: Places, anchor: Sighting, evidence: Evidence) -> Bool {
  anchor.in_view(:likely).is_in_deployment(logger)
    and anchor.places.precedes(places)
    and evidence.can_follow(logger, anchor)
    and if evidence.fix() is some(fix) { places.precedes(fix.places) }
}

pub type Mender {
  logger: Logger,
  counter: Counter = Counter(),
  referee: Referee,
  holding: Holding = Holding(),
  next_line: ProofOnly<Int> = proof_only(0),
}
  claim @counter.follows(@logger) and @counter.places().wary.run <= @next_line + 1
  claim @referee.is_ready_for(@logger, @next_line, @counter.places())

  // The records that wait come after the anchor, and are in step with the suspects.
  claim every held in @holding.waiting {
    @referee.anchor.places.precedes(held.places)
      and held.places.precedes(@counter.places())
      and held.record.line < @next_line
  }

  claim every held in @holding.waiting {
    every suspect in @referee.suspects { is_in_step(held, suspect) }
  }

spec fn is_in_step(held: Held, fix: Sighting) -> Bool {
  if held.record.line < fix.line {
    held.places.precedes(fix.places)
  } else {
    fix.places.precedes(held.places)
  }
}

pub spec fn Mender.is_ready_for(self, line: Int) -> Bool {
  line >= @next_line and not @holding.is_overfull(@logger.hold)
}

// Whether the referee has found for this evidence, so that the records before it can be released.
spec fn Mender.can_use(self, evidence: Evidence) -> Bool {
  evidence.can_follow(@logger, @referee.anchor) and match evidence {
    :nothing => true
    :next_fix(fix) => fix.places == @counter.places()
      and (every held in @holding.waiting { held.record.line < fix.line })
      and every suspect in @referee.suspects { suspect.line < fix.line }
    :reinstated_fix(fix, _) => @referee.suspects.has(fix)
  }
}

pub fn Mender.new(logger: Logger) -> Mender {
  proved require logger.from < logger.until

  claim result.is_ready_for(0)

  Mender { logger, referee: Referee(logger) }
}

// Takes the entry on a line. Call `take_released` for any records that it frees.
pub fn Mender.feed(edit self, line: Size, take entry: Entry) -> List<Notice> fails BadReading {
  proved require @is_ready_for(line)

  claim never panics
  claim terminates
  claim @is_ready_for(line + 1)

  // A record is always taken into the buffer, unless its counter is refused.
  claim if succeeds and entry is :record(counter, sent) {
    @holding.added == old @holding.added + [Record { line, reading: counter, values: sent }]
  } else {
    @holding.added == old @holding.added
  }

  match take entry {
    :record(reading, values) => @take_record(Record { line, reading, values })
    :fix(reading, time) => @take_fix(line, reading, time)
    :restart => {
      @counter.note_restart()
      []
    }
  }
}

// No more fixes are coming, so the records that still wait are released as estimates.
pub fn Mender.finish(edit self) {
  claim never panics
  claim terminates
  claim @holding.waiting.size == 0 and @holding.added == old @holding.added

  while not @holding.waiting.is_empty() {
    decreases @holding.waiting.size

    @release_oldest(:nothing)
  }
}

pub fn Mender.take_released(edit self) -> List<Released> {
  claim @holding.handed_back == old @holding.handed_back + result and @holding.outbox.is_empty()

  @holding.take_released()
}

fn Mender.take_record(edit self, take record: Record) -> List<Notice> fails BadReading {
  proved require @is_ready_for(record.line)

  step = @counter.advance(@logger, record.reading)
  @next_line = proof_only(record.line + 1)
  @holding.add(Held { record, places: @counter.places() })
  while @holding.is_overfull(@logger.hold) {
    decreases @holding.waiting.size

    @release_oldest(:nothing)
  }

  notices_of(step)
}

fn Mender.take_fix(edit self, line: Size, reading: Int, time: FixTime?) -> List<Notice>
    fails BadReading {
  proved require @is_ready_for(line)

  var notices = notices_of(@counter.advance(@logger, reading))
  @next_line = proof_only(line + 1)
  ms = time else return notices + [:rejected(:unreadable)]
  fix = Sighting { line, places: @counter.places(), time: ms }
  notices.push(match @referee.judge(@logger, fix) {
    :accepted => {
      @settle_up_to(fix, :next_fix(fix))
      :accepted
    }
    :rejected(objection) => {
      @referee.remember_rejected(@logger, fix)
      :rejected(objection)
    }
    :confirms(suspect, cause) => {
      @settle_up_to(suspect, :reinstated_fix(suspect, cause))
      @settle_up_to(fix, :next_fix(fix))
      :reinstated(suspect.line, cause)
    }
  })

  notices
}

fn notices_of(step: Step) -> List<Notice> {
  match step {
    :onward => []
    :rollover => [:rollover]
    :restart => [:restart]
  }
}

// Releases the records that came before a fix, and makes it the anchor for those after it.
fn Mender.settle_up_to(edit self, fix: Sighting, evidence: Evidence) {
  proved require evidence.fix() == fix and @can_use(evidence)

  claim never panics
  claim terminates
  claim @referee.anchor == fix
    and @counter == old @counter
    and @logger == old @logger
    and @next_line == old @next_line
  claim @holding.added == old @holding.added
  claim @holding.waiting.size <= old @holding.waiting.size
    and @holding.waiting_bytes <= old @holding.waiting_bytes

  while @holding.waiting.first() is some(held) and held.record.line < fix.line {
    decreases @holding.waiting.size

    @release_oldest(evidence)
  }

  @referee.believe(fix)
}

fn Mender.release_oldest(edit self, evidence: Evidence) {
  proved require @holding.waiting.size > 0 and @can_use(evidence)
  proved require if evidence.fix() is some(fix) { @holding.waiting[0].record.line < fix.line }

  claim never panics
  claim self == Mender { ..old self, holding: @holding }
  claim @holding.added == old @holding.added
  claim @holding.waiting.items() == (old @holding.waiting).items()[1..]
  claim @holding.waiting_bytes <= old @holding.waiting_bytes

  held = @holding.waiting[0]
  dated = date(@logger, held.places, @referee.anchor, evidence)
  possible = match evidence {
    :nothing => @allow_for_suspects(dated.bounds, held, none)
    :next_fix(fix) => @allow_for_suspects(dated.bounds, held, fix)
    :reinstated_fix(_, _) => dated.bounds
  }

  @holding.release_oldest(dated, possible)
}

// A rejected fix never moves a time. But while it may be right, the bounds have to allow for that.
fn Mender.allow_for_suspects(self, bounds: Bounds, held: Held, next: Sighting?) -> Bounds {
  proved require @holding.waiting.has(held)
  proved require if next is some(fix) { fix.places == @counter.places() }

  claim never panics

  var widened = bounds
  for suspect in @referee.suspects {
    if not @referee.may_be_right(@logger, suspect, next) { continue }
    if_right = if held.record.line < suspect.line {
      date_in(:wary, @logger, held.places, @referee.anchor, suspect)
    } else {
      date_in(:likely, @logger, held.places, suspect, next)
    }

    widened = widened.union(if_right.bounds)
  }

  widened
}

// Dates a record from the fixes that are believed, and from nothing else.
fn date(logger: Logger, places: Places, anchor: Sighting, evidence: Evidence) -> Dating {
  proved require is_between(logger, places, anchor, evidence)

  claim never panics

  match evidence {
    :nothing => date_in(:likely, logger, places, anchor, none)
    :next_fix(fix) => date_in(:likely, logger, places, anchor, fix)
    :reinstated_fix(fix, :restart) => date_in(:wary, logger, places, anchor, fix)
    :reinstated_fix(fix, :conflict) =>
      dating.date_in_dispute(logger, places.likely, anchor.in_view(:likely), fix.in_view(:likely))
  }
}

fn date_in(
  view: View,
  logger: Logger,
  places: Places,
  before: Sighting,
  after: Sighting?,
) -> Dating {
  proved require dating.is_datable(
    logger,
    places.in_view(view),
    before.in_view(view),
    after?.in_view(view),
  )

  dating.date(logger, places.in_view(view), before.in_view(view), after?.in_view(view))
}
