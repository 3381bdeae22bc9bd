// What the technician tells us about one logger and its deployment.

const start_of_year_3000 = 32_503_680_000_000

// A true time, in milliseconds since the start of 1970 (UTC).
pub type Time = Int where 0 <= it < start_of_year_3000

// Milliseconds by the logger's own clock, which may run fast or slow.
pub type Uptime = Int where 0 <= it < 2 * start_of_year_3000

pub type Bits = Int where 8 <= it <= 62
pub type Hertz = Int where 1 <= it <= 1_000_000
pub type GapSeconds = Int where 1 <= it <= 100_000_000
pub type DriftPpm = Int where 0 <= it <= 100_000
pub type FixErrorMs = Int where 0 <= it <= 3_600_000
pub type Capacity = Int where 1 <= it <= 100_000
pub type Allowance = Int where 0 <= it <= 1_000
pub type LearnSeconds = Int where 0 <= it <= 100_000_000

pub data Logger {
  from: Time,                  // No line was written before this,
  until: Time,                 // or after this.
  bits: Bits = 32,             // the width of the counter
  hz: Hertz = 1,               // how many times a second it should tick
  gap_s: GapSeconds = 3_600,   // the longest silence after a line or a restart, by the counter
  drift_ppm: DriftPpm = 200,   // how far its rate can be off, either way
  fix_ms: FixErrorMs = 1_000,  // how far a good fix can be off, either way
  hold: Capacity = 100_000,    // how many records may wait for a fix
  salvage: Allowance = 0,      // how many damaged lines may be set aside
  learn_s: LearnSeconds = 0,   // the least count that a rate is measured over, or 0 for no rates
}

// Whether the two differ in nothing but `learn_s`.
pub spec fn Logger.is_like(self, other: Logger) -> Bool {
  other == Logger { ..self, learn_s: other.learn_s }
}

// The counter reads 0 again after this many ticks.
pub fn Logger.period(self) -> Int {
  claim result == 1 << @bits and 256 <= result <= 1 << 62

  1 << @bits
}

pub fn Logger.gap_ticks(self) -> Int { @gap_s * @hz }

// Whether `passed` true milliseconds are enough for this logger to count `counted`. Each count is
// good to a tick and a millisecond, and the clock's rate is good to `drift_ppm`.
pub spec fn Logger.is_long_enough(self, passed: Int, counted: Int) -> Bool {
  passed >= 0
    and passed * 1_000_000 >= (counted - 1_000.ceil_div(@hz) - 1) * (1_000_000 - @drift_ppm)
}

// Whether it could count as little as `counted` in that time, without restarting.
pub spec fn Logger.is_short_enough(self, passed: Int, counted: Int) -> Bool {
  passed * (1_000_000 - @drift_ppm) <= (counted + 1_000.ceil_div(@hz) + 1) * 1_000_000
}

// **A clock that keeps to its rating is allowed for.** In `passed` true milliseconds it runs for
// `ticked` of its own, which the counter shows as `counted`.
pub proof fn a_rated_clock_fits(logger: Logger, passed: Int, ticked: Int, counted: Uptime) {
  require passed >= 0 and (ticked - passed).abs() * 1_000_000 <= passed * logger.drift_ppm
  require (counted - ticked).abs() <= 1_000.ceil_div(logger.hz) + 1

  claim logger.is_long_enough(passed, counted) and logger.is_short_enough(passed, counted)
  claim logger.shortest(counted) <= passed <= logger.longest(counted)
}

// The least true time that can pass between two lines that are `counted` apart, in milliseconds.
pub fn Logger.shortest(self, counted: Uptime) -> Int {
  claim every passed: Int {
    if @is_long_enough(passed, counted) { result <= passed }
  }

  max(counted - @grain() - ((counted + @grain()) * @drift_ppm).ceil_div(1_000_000), 0)
}

// The most true time that can pass between them, if the logger didn't restart.
pub fn Logger.longest(self, counted: Uptime) -> Int {
  claim every passed: Int {
    if @is_short_enough(passed, counted) { passed <= result }
  }

  // A slow clock loses a share of the true time, which is a larger share of what it counted.
  most = counted + @grain()
  most + (most * @drift_ppm).ceil_div(1_000_000 - @drift_ppm)
}

// Counting a span in two parts never makes it shorter at its longest.
pub proof fn Logger.longest_adds_up(self, first: Uptime, second: Uptime, whole: Uptime) {
  require whole == first + second

  claim @longest(whole) <= @longest(first) + @longest(second)
}

// A reading hides up to a tick, and turning it into milliseconds drops up to one more of those.
fn Logger.grain(self) -> Int { 1_000.ceil_div(@hz) + 1 }
