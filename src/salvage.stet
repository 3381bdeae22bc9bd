// Keeps damaged lines from the mender, and hands them back among the records that it releases.
import ./counter { Counter }
import ./dating { Writable }
import ./holding { Released, When }
import ./logger { Allowance, Logger }
import ./mender { Entry }

pub type Reason = torn | long | impossible | stray

// `text` is the line as it was sent, without its ending.
pub data Damaged { line: Size, reason: Reason, text: List<u8> }

// A damaged line, with the times that the records on either side of it allow.
pub data Salvaged { damaged: Damaged, earliest: Writable, latest: Writable }

// A record or a fix that would get a RESTART or a LEAP, and may turn out to be stray.
pub data Doubted { line: Size, text: List<u8>, reading: Int, entry: Entry }

pub type Salvage {
  logger: Logger,
  room: Allowance,  // how many more lines may be set aside
  doubted: Doubted? = none,
  waiting: Deque<Damaged> = Deque(),
  last_released: When? = none,
}

pub fn Salvage.new(logger: Logger) -> Salvage { Salvage { logger, room: logger.salvage } }

pub fn Salvage.has_room(self) -> Bool { @room > 0 }

pub fn Salvage.set_aside(edit self, take damaged: Damaged) {
  require @has_room()

  @room -= 1
  @waiting.push_back(damaged)
}

// Returns the entry if the mender should have it now. Otherwise it's set aside, or left in doubt.
// `counter` is the mender's.
pub fn Salvage.screen(
  edit self,
  counter: Counter,
  line: Size,
  take text: List<u8>,
  take entry: Entry,
) -> Entry? {
  if not @has_room() { return entry }
  reading = entry.reading() else return entry
  move = counter.preview(@logger, reading) else {
    @set_aside(Damaged { line, reason: :impossible, text })
    return none
  }

  if move.step is not :restart and not move.is_leap { return entry }
  @doubted = Doubted { line, text, reading, entry }
  none
}

// Returns the line in doubt, if there is one and it's believed. `next` is the counter of the next
// line that isn't blank, or none if that's no record or fix, or the stream has ended.
pub fn Salvage.settle(edit self, counter: Counter, next: Int?) -> Doubted? {
  doubted = try @doubted.take()
  is_stray = next is some(reading) and counter.is_stray(@logger, doubted.reading, reading)
  if not is_stray { return doubted }
  @set_aside(Damaged { line: doubted.line, reason: :stray, text: doubted.text })
  none
}

// Returns the lines that go directly before this record. Call it for each one that's released.
pub fn Salvage.take_above(edit self, released: Released) -> List<Salvaged> {
  var above = List<Salvaged>()
  while @waiting.first() is some(first) and first.line < released.record.line {
    above.push(@take_first(released.when.latest()))
  }

  @last_released = released.when
  above
}

// Returns the lines that have no record below them, once the last one has been released.
pub fn Salvage.take_rest(edit self) -> List<Salvaged> {
  latest = if @last_released is some(when) {
    max(@logger.until, when.latest())
  } else {
    @logger.until
  }

  var rest = List<Salvaged>()
  while not @waiting.is_empty() { rest.push(@take_first(latest)) }
  rest
}

fn Salvage.take_first(edit self, latest: Writable) -> Salvaged {
  damaged = @waiting.pop_front() else panic("a line is waiting")
  Salvaged { damaged, earliest: @last_released?.earliest() else @logger.from, latest }
}
