// Mends one logger's stream, a line at a time.
import ./counter { BadReading, Counter }
import ./dating { Dating }
import ./fixes { Cause, Objection, Referee, Sighting }
import ./holding { Held, Holding, Record, Released }
import ./logger { Logger }

// A line of the logger's. A fix has no time if the receiver wrote something that isn't one.
pub type Entry = record(reading: Int, values: List<u8>) | fix(reading: Int, time: Int?) | restart

// What the technician is told about a line.
pub type Notice =
  | rollover
  | restart
  | accepted
  | rejected(Objection)
  // This fix is accepted, and so is the rejected one on that line.
  | reinstated(line: Size, cause: Cause)

// What there is to go on, besides the anchor, when a record is released.
type Evidence = nothing | next_fix(Sighting) | reinstated_fix(Sighting, Cause)

pub type Mender {
  logger: Logger,
  counter: Counter = Counter(),
  referee: Referee,
  holding: Holding = Holding(),
}

pub fn Mender.new(logger: Logger) -> Mender { Mender { logger, referee: Referee(logger) } }

// Takes the entry on a line. Call `take_released` for any records that it frees.
pub fn Mender.feed(edit self, line: Size, take entry: Entry) -> List<Notice> fails BadReading {
  match take entry {
    :record(reading, values) => {
      notices = @advance(reading)
      @holding.add(Held { record: Record { line, reading, values }, places: @counter.places() })
      while @holding.is_overfull(@logger.hold) { @release_oldest(:nothing) }
      notices
    }
    :fix(reading, time) => {
      var notices = @advance(reading)
      notices.push(if time is some(ms) { @take_fix(line, ms) } else { :rejected(:unreadable) })
      notices
    }
    :restart => {
      @counter.note_restart()
      []
    }
  }
}

// No more fixes are coming, so the records that still wait are released as estimates.
pub fn Mender.finish(edit self) {
  while not @holding.waiting.is_empty() { @release_oldest(:nothing) }
}

pub fn Mender.take_released(edit self) -> List<Released> { @holding.take_released() }

fn Mender.advance(edit self, reading: Int) -> List<Notice> fails BadReading {
  match @counter.advance(@logger, reading) {
    :onward => []
    :rollover => [:rollover]
    :restart => [:restart]
  }
}

fn Mender.take_fix(edit self, line: Size, time: Int) -> Notice {
  fix = Sighting { line, places: @counter.places(), time }
  match @referee.judge(@logger, fix) {
    :accepted => {
      @settle_up_to(fix, :next_fix(fix))
      :accepted
    }
    :rejected(objection) => {
      @referee.remember_rejected(@logger, fix)
      :rejected(objection)
    }
    :confirms(suspect, cause) => {
      @settle_up_to(suspect, :reinstated_fix(suspect, cause))
      @settle_up_to(fix, :next_fix(fix))
      :reinstated(suspect.line, cause)
    }
  }
}

// Releases the records that came before a fix, and makes it the anchor for those after it.
fn Mender.settle_up_to(edit self, fix: Sighting, evidence: Evidence) {
  while @holding.waiting.first() is some(held) and held.record.line < fix.line {
    @release_oldest(evidence)
  }

  @referee.believe(fix)
}

fn Mender.release_oldest(edit self, evidence: Evidence) {
  @holding.release_oldest(date(@logger, @holding.waiting[0], @referee.anchor, evidence))
}

fn date(logger: Logger, held: Held, anchor: Sighting, evidence: Evidence) -> Dating {
  place = held.places.likely
  before = anchor.in_view(:likely)
  match evidence {
    :nothing => dating.date(logger, place, before, none)
    :next_fix(fix) => dating.date(logger, place, before, fix.in_view(:likely))
    :reinstated_fix(fix, :restart) =>
      dating.date(logger, held.places.wary, anchor.in_view(:wary), fix.in_view(:wary))
    :reinstated_fix(fix, :conflict) =>
      dating.date_in_dispute(logger, place, before, fix.in_view(:likely))
  }
}
