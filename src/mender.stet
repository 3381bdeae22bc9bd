// Mends one logger's stream, a line at a time.
import ./counter { BadReading, Counter, Places, View }
import ./dating { Bounds, Dating, FixTime }
import ./fixes { Cause, Objection, Referee, Sighting }
import ./holding { Held, Holding, Record, Released }
import ./logger { Logger }

// A line of the logger's. A fix has no time if the receiver wrote something that isn't one.
pub type Entry =
  | record(reading: Int, values: List<u8>)
  | fix(reading: Int, time: FixTime?)
  | restart

// What the technician is told about a line.
pub type Notice =
  | rollover
  | restart
  | accepted
  | rejected(Objection)
  // This fix is accepted, and so is the rejected one on that line.
  | reinstated(line: Size, cause: Cause)

// What there is to go on, besides the anchor, when a record is released.
type Evidence = nothing | next_fix(Sighting) | reinstated_fix(Sighting, Cause)

pub type Mender {
  logger: Logger,
  counter: Counter = Counter(),
  referee: Referee,
  holding: Holding = Holding(),
}
  claim @counter.follows(@logger)

pub fn Mender.new(logger: Logger) -> Mender { Mender { logger, referee: Referee(logger) } }

// Takes the entry on a line. Call `take_released` for any records that it frees.
pub fn Mender.feed(edit self, line: Size, take entry: Entry) -> List<Notice> fails BadReading {
  // A record is always taken into the buffer, unless its counter is refused.
  claim if succeeds and entry is :record(counter, sent) {
    @holding.added == old @holding.added + [Record { line, reading: counter, values: sent }]
  } else {
    @holding.added == old @holding.added
  }

  match take entry {
    :record(reading, values) => {
      notices = @advance(reading)
      @holding.add(Held { record: Record { line, reading, values }, places: @counter.places() })
      while @holding.is_overfull(@logger.hold) { @release_oldest(:nothing) }
      notices
    }
    :fix(reading, time) => {
      var notices = @advance(reading)
      notices.push(if time is some(ms) { @take_fix(line, ms) } else { :rejected(:unreadable) })
      notices
    }
    :restart => {
      @counter.note_restart()
      []
    }
  }
}

// No more fixes are coming, so the records that still wait are released as estimates.
pub fn Mender.finish(edit self) {
  claim @holding.waiting.size == 0 and @holding.added == old @holding.added

  while not @holding.waiting.is_empty() { @release_oldest(:nothing) }
}

pub fn Mender.take_released(edit self) -> List<Released> {
  claim @holding.handed_back == old @holding.handed_back + result and @holding.outbox.is_empty()

  @holding.take_released()
}

fn Mender.advance(edit self, reading: Int) -> List<Notice> fails BadReading {
  match @counter.advance(@logger, reading) {
    :onward => []
    :rollover => [:rollover]
    :restart => [:restart]
  }
}

fn Mender.take_fix(edit self, line: Size, time: FixTime) -> Notice {
  fix = Sighting { line, places: @counter.places(), time }
  match @referee.judge(@logger, fix) {
    :accepted => {
      @settle_up_to(fix, :next_fix(fix))
      :accepted
    }
    :rejected(objection) => {
      @referee.remember_rejected(@logger, fix)
      :rejected(objection)
    }
    :confirms(suspect, cause) => {
      @settle_up_to(suspect, :reinstated_fix(suspect, cause))
      @settle_up_to(fix, :next_fix(fix))
      :reinstated(suspect.line, cause)
    }
  }
}

// Releases the records that came before a fix, and makes it the anchor for those after it.
fn Mender.settle_up_to(edit self, fix: Sighting, evidence: Evidence) {
  while @holding.waiting.first() is some(held) and held.record.line < fix.line {
    @release_oldest(evidence)
  }

  @referee.believe(fix)
}

fn Mender.release_oldest(edit self, evidence: Evidence) {
  held = @holding.waiting[0]
  dated = date(@logger, held.places, @referee.anchor, evidence)
  possible = match evidence {
    :nothing => @allow_for_suspects(dated.bounds, held, none)
    :next_fix(fix) => @allow_for_suspects(dated.bounds, held, fix)
    :reinstated_fix(_, _) => dated.bounds
  }

  @holding.release_oldest(dated, possible)
}

// A rejected fix never moves a time. But while it may be right, the bounds have to allow for that.
fn Mender.allow_for_suspects(self, bounds: Bounds, held: Held, next: Sighting?) -> Bounds {
  var widened = bounds
  for suspect in @referee.suspects {
    if not @referee.may_be_right(@logger, suspect, next) { continue }
    if_right = if held.record.line < suspect.line {
      date_in(:wary, @logger, held.places, @referee.anchor, suspect)
    } else {
      date_in(:likely, @logger, held.places, suspect, next)
    }

    widened = widened.union(if_right.bounds)
  }

  widened
}

// Dates a record from the fixes that are believed, and from nothing else.
fn date(logger: Logger, places: Places, anchor: Sighting, evidence: Evidence) -> Dating {
  match evidence {
    :nothing => date_in(:likely, logger, places, anchor, none)
    :next_fix(fix) => date_in(:likely, logger, places, anchor, fix)
    :reinstated_fix(fix, :restart) => date_in(:wary, logger, places, anchor, fix)
    :reinstated_fix(fix, :conflict) =>
      dating.date_in_dispute(logger, places.likely, anchor.in_view(:likely), fix.in_view(:likely))
  }
}

fn date_in(
  view: View,
  logger: Logger,
  places: Places,
  before: Sighting,
  after: Sighting?,
) -> Dating {
  dating.date(logger, places.in_view(view), before.in_view(view), after?.in_view(view))
}
