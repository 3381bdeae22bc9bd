// Keeps damaged lines from the mender, and hands them back among the records that it releases.
import ./counter { Counter }
import ./dating { Writable }
import ./holding { Released, When }
import ./logger { Allowance, Logger }
import ./mender { Entry }

pub type Reason = torn | long | impossible | stray

// `text` is the line as it was sent, without its ending.
pub data Damaged { line: Size, reason: Reason, text: List<u8> }

// A damaged line, with the times that the records on either side of it allow.
pub data Salvaged { damaged: Damaged, earliest: Writable, latest: Writable }

// A record or a fix that would get a RESTART or a LEAP, and may turn out to be stray.
pub data Doubted { line: Size, text: List<u8>, reading: Int, entry: Entry }

pub type Salvage {
  pub readonly logger: Logger,
  room: Allowance,  // how many more lines may be set aside
  pub readonly doubted: Doubted? = none,
  waiting: Deque<Damaged> = Deque(),
  last_released: When? = none,
  aside: ProofOnly<List<Damaged>> = proof_only([]),
  handed_back: ProofOnly<List<Damaged>> = proof_only([]),
}
  // **Each line that was set aside has been handed back or is waiting,** unchanged and in order.
  claim @aside == @handed_back + @waiting.items()
  claim every later in 0..@aside.size {
    every earlier in 0..later { @aside[earlier].line < @aside[later].line }
  }

  claim @room == @logger.salvage - @aside.size
  claim if @doubted is some(doubted) {
    @room > 0
      and doubted.entry.reading() == doubted.reading
      and every damaged in @aside { damaged.line < doubted.line }
  }

// Whether every line that it has seen is above this one, and `counter` can take any that's in
// doubt.
pub spec fn Salvage.is_ready_for(self, counter: Counter, line: Int) -> Bool {
  counter.can_advance(@logger)
    and (every damaged in @aside { damaged.line < line })
    and if @doubted is some(doubted) {
      doubted.line < line and counter.preview(@logger, doubted.reading) is not none
    }
}

pub fn Salvage.new(logger: Logger) -> Salvage { Salvage { logger, room: logger.salvage } }

pub fn Salvage.has_room(self) -> Bool {
  claim result == (@aside.size < @logger.salvage)

  @room > 0
}

pub fn Salvage.set_aside(edit self, take damaged: Damaged) {
  proved require @has_room() and @doubted is none
  proved require every earlier in @aside { earlier.line < damaged.line }

  claim never panics
  claim @aside == old @aside + [damaged]

  @aside = proof_only(@aside + [damaged])
  @room -= 1
  @waiting.push_back(damaged)
}

// Returns the entry if the mender should have it now. Otherwise it's set aside, or left in doubt.
// `counter` is the mender's.
pub fn Salvage.screen(
  edit self,
  counter: Counter,
  line: Size,
  take text: List<u8>,
  take entry: Entry,
) -> Entry? {
  proved require @is_ready_for(counter, line) and @doubted is none

  spec may_keep = (old self).has_room() and (old entry) is not :restart
  spec seen = counter.preview(old @logger, (old entry).reading() else 0)
  spec is_impossible = may_keep and seen is none
  spec is_in_doubt = may_keep and seen is some(how) and (how.step is :restart or how.is_leap)

  claim never panics
  claim terminates
  claim @is_ready_for(counter, line + 1)

  // **A line is passed on as it came, set aside or left in doubt,** and only one of those.
  claim result == (if is_impossible or is_in_doubt { none } else { some(entry) })
  claim if is_impossible {
    @aside == old @aside + [Damaged { line, reason: :impossible, text }]
  } else {
    @aside == old @aside
  }

  claim if is_in_doubt {
    @doubted is some(doubted)
      and doubted.line == line
      and doubted.text == text
      and doubted.entry == entry
  } else {
    @doubted is none
  }

  if not @has_room() { return entry }
  reading = entry.reading() else return entry
  move = counter.preview(@logger, reading) else {
    @set_aside(Damaged { line, reason: :impossible, text })
    return none
  }

  if move.step is not :restart and not move.is_leap { return entry }
  @doubted = Doubted { line, text, reading, entry }
  none
}

// Returns the line in doubt, if there is one and it's believed. `next` is the counter of the next
// line that isn't blank, or none if that's no record or fix, or the stream has ended.
pub fn Salvage.settle(edit self, counter: Counter, next: Int?) -> Doubted? {
  proved require counter.can_advance(@logger)
  proved require if @doubted is some(held) { counter.preview(@logger, held.reading) is not none }

  claim never panics
  claim terminates
  claim @doubted is none

  // **A line in doubt is set aside if it's stray, and is otherwise passed on as it came.**
  claim if old @doubted is some(held)
      and next is some(reading)
      and counter.is_stray(@logger, held.reading, reading) {
    result is none
      and @aside == old @aside + [Damaged { line: held.line, reason: :stray, text: held.text }]
  } else {
    result == old @doubted and @aside == old @aside
  }

  doubted = try @doubted.take()
  is_stray = next is some(reading) and counter.is_stray(@logger, doubted.reading, reading)
  if not is_stray { return doubted }
  @set_aside(Damaged { line: doubted.line, reason: :stray, text: doubted.text })
  none
}

// Returns the lines that go directly before this record. Call it for each one that's released.
pub fn Salvage.take_above(edit self, released: Released) -> List<Salvaged> {
  claim never panics
  claim terminates
  claim @aside == old @aside and @last_released == released.when
  claim @handed_back == old @handed_back + result.map(each => each.damaged)

  // **They're all the waiting lines above the record, with the times of the records around them.**
  claim every damaged in @waiting { damaged.line >= released.record.line }
  claim every each in result {
    each.damaged.line < released.record.line
      and each.earliest == ((old @last_released)?.earliest() else @logger.from)
      and each.latest == released.when.latest()
  }

  var above = List<Salvaged>()
  while @waiting.first() is some(first) and first.line < released.record.line {
    decreases @waiting.size

    above.push(@take_first(released.when.latest()))
  }

  @last_released = released.when
  above
}

// Returns the lines that have no record below them, once the last one has been released.
pub fn Salvage.take_rest(edit self) -> List<Salvaged> {
  proved require @doubted is none

  claim never panics
  claim terminates

  // **None is left behind.**
  claim @aside == old @aside and @handed_back == @aside
  claim @handed_back == old @handed_back + result.map(each => each.damaged)
  claim every each in result {
    each.earliest == (@last_released?.earliest() else @logger.from)
      and each.latest == max(@logger.until, @last_released?.latest() else @logger.until)
  }

  latest = if @last_released is some(when) {
    max(@logger.until, when.latest())
  } else {
    @logger.until
  }

  var rest = List<Salvaged>()
  while not @waiting.is_empty() {
    decreases @waiting.size

    rest.push(@take_first(latest))
  }

  rest
}

fn Salvage.take_first(edit self, latest: Writable) -> Salvaged {
  damaged = @waiting.pop_front() else panic("a line is waiting")
  @handed_back = proof_only(@handed_back + [damaged])
  Salvaged { damaged, earliest: @last_released?.earliest() else @logger.from, latest }
}
