// Keeps damaged lines from the mender, and hands them back among the records that it releases.
import ./dating { Writable }
import ./holding { Released, When }
import ./logger { Allowance, Logger }

pub type Reason = torn | long | impossible

// `text` is the line as it was sent, without its ending.
pub data Damaged { line: Size, reason: Reason, text: List<u8> }

// A damaged line, with the times that the records on either side of it allow.
pub data Salvaged { damaged: Damaged, earliest: Writable, latest: Writable }

pub type Salvage {
  logger: Logger,
  room: Allowance,  // how many more lines may be set aside
  waiting: Deque<Damaged> = Deque(),
  last_released: When? = none,
}

pub fn Salvage.new(logger: Logger) -> Salvage { Salvage { logger, room: logger.salvage } }

pub fn Salvage.has_room(self) -> Bool { @room > 0 }

pub fn Salvage.set_aside(edit self, take damaged: Damaged) {
  require @has_room()

  @room -= 1
  @waiting.push_back(damaged)
}

// Returns the lines that go directly before this record. Call it for each one that's released.
pub fn Salvage.take_above(edit self, released: Released) -> List<Salvaged> {
  var above = List<Salvaged>()
  while @waiting.first() is some(first) and first.line < released.record.line {
    above.push(@take_first(released.when.latest()))
  }

  @last_released = released.when
  above
}

// Returns the lines that have no record below them, once the last one has been released.
pub fn Salvage.take_rest(edit self) -> List<Salvaged> {
  latest = if @last_released is some(when) {
    max(@logger.until, when.latest())
  } else {
    @logger.until
  }

  var rest = List<Salvaged>()
  while not @waiting.is_empty() { rest.push(@take_first(latest)) }
  rest
}

fn Salvage.take_first(edit self, latest: Writable) -> Salvaged {
  damaged = @waiting.pop_front() else panic("a line is waiting")
  Salvaged { damaged, earliest: @last_released?.earliest() else @logger.from, latest }
}
