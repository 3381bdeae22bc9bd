// The holding buffer. Records go in at one end and leave, with their times, at the other.
import ./counter { Places }
import ./dating { Basis, Bounds, Dating, Writable }

// However many records a logger may hold, their values get no more than this.
const max_held_bytes = 8 << 20

// `line` is its number in the client's stream, and `reading` is the counter as the logger wrote it.
pub data Record { line: Size, reading: Int, values: List<u8> }

pub data Held { record: Record, places: Places }

pub type When = time(ms: Writable, uncertainty: Size) | range(earliest: Writable, latest: Writable)

pub data Released { record: Record, when: When, basis: Basis }

// A record's corrected time, or the start of its range.
pub fn When.start(self) -> Int {
  match self {
    :time(ms, _) => ms
    :range(earliest, _) => earliest
  }
}

// A record's corrected time, or the end of its range.
pub fn When.end(self) -> Int {
  match self {
    :time(ms, _) => ms
    :range(_, latest) => latest
  }
}

spec fn When.allows(self, time: Int) -> Bool {
  match self {
    :time(ms, uncertainty) => (time - ms).abs() <= uncertainty
    :range(earliest, latest) => earliest <= time <= latest
  }
}

// The earliest time that a record's reply allows.
pub fn When.earliest(self) -> Writable {
  claim every time: Writable {
    if @allows(time) { result <= time and @allows(result) }
  }

  match self {
    :time(ms, uncertainty) => dating.nearest_writable(ms - uncertainty)
    :range(earliest, _) => earliest
  }
}

// The latest time that it allows.
pub fn When.latest(self) -> Writable {
  claim every time: Writable {
    if @allows(time) { time <= result and @allows(result) }
  }

  match self {
    :time(ms, uncertainty) => dating.nearest_writable(ms + uncertainty)
    :range(_, latest) => latest
  }
}

pub spec fn When.covers(self, bounds: Bounds) -> Bool {
  match self {
    :time(ms, uncertainty) =>
      ms - uncertainty <= bounds.earliest and bounds.latest <= ms + uncertainty
    :range(earliest, latest) => earliest <= bounds.earliest and bounds.latest <= latest
  }
}

pub type Holding {
  pub readonly waiting: Deque<Held> = Deque(),
  pub readonly waiting_bytes: Size = 0,
  pub readonly outbox: List<Released> = [],
  floor: Writable = 0,  // No record that's released from now on may be earlier.
  pub readonly added: ProofOnly<List<Record>> = proof_only([]),
  pub readonly handed_back: ProofOnly<List<Released>> = proof_only([]),
  pub readonly datings: ProofOnly<List<Dating>> = proof_only([]),  // of the released records
}
  // **Nothing is lost.** Each record that was added has been handed back, is about to be, or is
  // still waiting. They're all as they were, and in the same order.
  claim @added
    == @handed_back.map(each => each.record)
      + @outbox.map(each => each.record)
      + @waiting.map(each => each.record)

  claim is_in_line_order(@waiting.items())
  claim @waiting_bytes == @waiting.items().sum(each => each.record.values.size)

  // **Time never runs backward.**
  claim runs_forward(@handed_back + @outbox)
  claim every each in @handed_back + @outbox { each.when.start() <= @floor }

  // **A record's time comes from its dating,** and is moved only to keep up with those before it.
  claim @floor == floor_after(@datings) and @datings.size == @released().size
  claim every at, each in @released() { each.follows(@datings[at], floor_after(@datings[..at])) }

pub spec fn Holding.released(self) -> [Released] { @handed_back + @outbox }

// The latest of these times, and of the starts of these ranges.
pub spec fn floor_after(datings: [Dating]) -> Int {
  last = datings.last() else return 0
  max(floor_after(datings[..datings.size - 1]), last.best else last.bounds.earliest)
}

pub spec fn Released.follows(self, dating: Dating, floor: Int) -> Bool {
  @basis == dating.basis and @when.covers(dating.bounds) and match @when {
    :time(ms, _) => dating.best is some(best) and ms == max(best, floor)
    :range(_, _) => dating.best is none
  }
}

// No record is dated wholly before an earlier one.
spec fn runs_forward(released: [Released]) -> Bool {
  every later in 0..released.size {
    every earlier in 0..later { released[earlier].when.start() <= released[later].when.end() }
  }
}

spec fn is_in_line_order(waiting: [Held]) -> Bool {
  every later in 0..waiting.size {
    every earlier in 0..later { waiting[earlier].record.line < waiting[later].record.line }
  }
}

pub fn Holding.new() -> Holding { Holding {} }

pub fn Holding.add(edit self, take held: Held) {
  proved require every each in @waiting { each.record.line < held.record.line }
  proved require @waiting_bytes <= max_held_bytes

  claim never panics
  claim @added == old @added + [held.record]
  claim @waiting.items() == old @waiting.items() + [held]

  @added = proof_only(@added + [held.record])
  @waiting_bytes += held.record.values.size
  @waiting.push_back(held)
}

pub spec fn is_too_much(waiting: [Held], capacity: Int) -> Bool {
  waiting.size > capacity or waiting.sum(each => each.record.values.size) > 8 * 1_024 * 1_024
}

pub fn Holding.is_overfull(self, capacity: Size) -> Bool {
  claim result == is_too_much(@waiting.items(), capacity)

  @waiting.size > capacity or @waiting_bytes > max_held_bytes
}

// `dating` is that of the first record in `waiting`. Its uncertainty or range also takes in
// `possible`, which has no say in this record's time or a later one's.
pub fn Holding.release_oldest(edit self, dating: Dating, possible: Bounds) {
  require @waiting.size > 0

  claim never panics
  claim @added == old @added and @waiting.items() == (old @waiting).items()[1..]
  claim @datings == old @datings + [dating]

  // Even if its time is moved, every time that the record could have is still allowed for.
  claim @outbox.last() is some(released)
    and released.when.covers(dating.bounds)
    and released.when.covers(possible)
    and released.basis == dating.basis
    and (released.when is :range(_, _)) == (dating.best is none)

  Held { record, .. } = @waiting.pop_front() else panic("a record is waiting")
  when = no_earlier_than(@floor, dating.best, dating.bounds.union(possible))
  @floor = max(@floor, dating.best else dating.bounds.earliest)
  @datings = proof_only(@datings + [dating])
  @waiting_bytes -= record.values.size
  @outbox.push(Released { record, when, basis: dating.basis })
}

// Returns the records that have been released since the last call.
pub fn Holding.take_released(edit self) -> List<Released> {
  claim never panics
  claim @handed_back == old @handed_back + result and @outbox.is_empty()
  claim result == old @outbox

  @handed_back = proof_only(@handed_back + @outbox)
  replace(edit @outbox, [])
}

// An estimate can turn out to have been late, and it can't be taken back. The times after it then
// stand still until they catch up, and their uncertainty grows by as much as they were moved.
fn no_earlier_than(floor: Writable, best: Writable?, bounds: Bounds) -> When {
  Bounds { earliest, latest } = bounds
  wanted = best else return :range(earliest, max(latest, floor))
  ms = max(wanted, floor)
  :time(ms, max(ms - earliest, latest - ms))
}
