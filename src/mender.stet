// Mends one logger's stream, a line at a time.
import ./counter { BadReading, Counter, View }
import ./dating
import ./fixes { Objection, Referee, Sighting }
import ./holding { Held, Holding, Record, Released }
import ./logger { Logger }

// A line of the logger's. A fix has no time if the receiver wrote something that isn't one.
pub type Entry = record(reading: Int, values: List<u8>) | fix(reading: Int, time: Int?) | restart

// What the technician is told about a line.
pub type Notice =
  | rollover
  | restart
  | accepted
  | rejected(Objection)
  | reinstated(line: Size)  // This fix is accepted, and so is the rejected one on that line.

pub type Mender {
  logger: Logger,
  counter: Counter = Counter(),
  referee: Referee,
  holding: Holding = Holding(),
}

pub fn Mender.new(logger: Logger) -> Mender { Mender { logger, referee: Referee(logger) } }

// Takes the entry on a line. Call `take_released` for any records that it frees.
pub fn Mender.feed(edit self, line: Size, take entry: Entry) -> List<Notice> fails BadReading {
  match take entry {
    :record(reading, values) => {
      notices = @advance(reading)
      @holding.add(Held { record: Record { line, reading, values }, places: @counter.places() })
      while @holding.is_overfull(@logger.hold) { @release_oldest(:likely, none) }
      notices
    }
    :fix(reading, time) => {
      var notices = @advance(reading)
      notices.push(if time is some(ms) { @take_fix(line, ms) } else { :rejected(:unreadable) })
      notices
    }
    :restart => {
      @counter.note_restart()
      []
    }
  }
}

// No more fixes are coming, so the records that still wait are released as estimates.
pub fn Mender.finish(edit self) {
  while not @holding.waiting.is_empty() { @release_oldest(:likely, none) }
}

pub fn Mender.take_released(edit self) -> List<Released> { @holding.take_released() }

fn Mender.advance(edit self, reading: Int) -> List<Notice> fails BadReading {
  match @counter.advance(@logger, reading) {
    :onward => []
    :rollover => [:rollover]
    :restart => [:restart]
  }
}

fn Mender.take_fix(edit self, line: Size, time: Int) -> Notice {
  fix = Sighting { line, places: @counter.places(), time }
  match @referee.judge(@logger, fix) {
    :accepted => {
      @settle_up_to(fix, :likely)
      :accepted
    }
    :rejected(objection) => {
      @referee.remember_rejected(@logger, fix)
      :rejected(objection)
    }
    :confirms(suspect) => {
      @settle_up_to(suspect, :wary)
      @settle_up_to(fix, :likely)
      :reinstated(suspect.line)
    }
  }
}

// Releases the records that came before a fix, and makes it the anchor for those after it.
fn Mender.settle_up_to(edit self, fix: Sighting, view: View) {
  while @holding.waiting.first() is some(held) and held.record.line < fix.line {
    @release_oldest(view, fix)
  }

  @referee.believe(fix)
}

fn Mender.release_oldest(edit self, view: View, after: Sighting?) {
  place = @holding.waiting[0].places.in_view(view)
  before = @referee.anchor.in_view(view)
  @holding.release_oldest(dating.date(@logger, place, before, after?.in_view(view)))
}
