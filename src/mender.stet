// Mends one logger's stream, a line at a time.
import ./counter { BadReading, Counter }
import ./dating { Fix }
import ./fixes { Objection }
import ./holding { Held, Holding, Record, Released }
import ./logger { Logger }

// A line of the logger's. A fix has no time if the receiver wrote something that isn't one.
pub type Entry = record(reading: Int, values: List<u8>) | fix(reading: Int, time: Int?) | restart

// What the technician is told about a line.
pub type Notice = rollover | restart | accepted | rejected(Objection)

pub type Mender {
  logger: Logger,
  counter: Counter = Counter(),
  anchor: Fix,  // the last fix that was believed
  holding: Holding = Holding(),
}

pub fn Mender.new(logger: Logger) -> Mender {
  Mender { logger, anchor: dating.start_of_deployment(logger) }
}

// Takes the entry on a line. Call `take_released` for any records that it frees.
pub fn Mender.feed(edit self, line: Size, take entry: Entry) -> List<Notice> fails BadReading {
  match take entry {
    :record(reading, values) => {
      notices = @advance(reading)
      @holding.add(Held { record: Record { line, reading, values }, place: @counter.place })
      while @holding.is_overfull(@logger.hold) { @release_oldest(none) }
      notices
    }
    :fix(reading, time) => {
      var notices = @advance(reading)
      notices.push(if time is some(ms) { @take_fix(ms) } else { :rejected(:unreadable) })
      notices
    }
    :restart => {
      @counter.note_restart()
      []
    }
  }
}

// No more fixes are coming, so the records that still wait are released as estimates.
pub fn Mender.finish(edit self) { @release_all(none) }

pub fn Mender.take_released(edit self) -> List<Released> { @holding.take_released() }

fn Mender.advance(edit self, reading: Int) -> List<Notice> fails BadReading {
  match @counter.advance(@logger, reading) {
    :onward => []
    :rollover => [:rollover]
    :restart => [:restart]
  }
}

fn Mender.take_fix(edit self, time: Int) -> Notice {
  fix = Fix { place: @counter.place, time }
  if fixes.objection(@logger, @anchor, fix) is some(objection) { return :rejected(objection) }
  @release_all(fix)
  @anchor = fix
  :accepted
}

fn Mender.release_all(edit self, after: Fix?) {
  while not @holding.waiting.is_empty() { @release_oldest(after) }
}

fn Mender.release_oldest(edit self, after: Fix?) {
  @holding.release_oldest(dating.date(@logger, @holding.waiting[0].place, @anchor, after))
}
