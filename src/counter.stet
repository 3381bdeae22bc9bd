// Follows a logger's counter from line to line, through rollovers and restarts.
import ./logger { Logger, Uptime }

// Where a line falls in the logger's life. A run lasts from one restart to the next, and `uptime`
// adds up what the counter has counted in all of them since the first line. Outages aren't in it.
pub data Place { run: Size, uptime: Uptime }

pub type Step = onward | rollover | restart

// A reading that this logger can't have written.
pub type BadReading = too_wide | outlasts_deployment

pub type Counter {
  last_reading: Int? = none,
  is_restart_noted: Bool = false,
  ticks: Size = 0,
  pub readonly place: Place = Place { run: 1, uptime: 0 },
}

pub fn Counter.new() -> Counter { Counter {} }

// The logger itself says that it restarted, so the next reading begins a run, whatever it is.
pub fn Counter.note_restart(edit self) { @is_restart_noted = true }

// Moves on to the next line's reading, and returns how the counter got there.
pub fn Counter.advance(edit self, logger: Logger, reading: Int) -> Step fails BadReading {
  claim if succeeds {
    @place.run == old @place.run + (if result is :restart { 1 } else { 0 })
  }

  claim @place.run >= old @place.run

  if not 0 <= reading < logger.period() { fail BadReading.too_wide }
  last = @last_reading else reading
  step = if @is_restart_noted { Step.restart } else { classify(logger, last, reading) }
  counted = match step {
    :onward => reading - last
    :rollover => ticks_by_rollover(logger, last, reading)
    :restart => reading
  }

  uptime = uptime_after(logger, i128(@ticks) + counted) else fail BadReading.outlasts_deployment
  @place = Place { run: if step is :restart { @place.run + 1 } else { @place.run }, uptime }
  @ticks += counted
  @last_reading = reading
  @is_restart_noted = false
  step
}

// A counter that has fallen rolled over if it could have gone past its top within one gap.
fn classify(logger: Logger, last: Int, reading: Int) -> Step {
  if reading >= last {
    :onward
  } else if ticks_by_rollover(logger, last, reading) <= logger.gap_ticks() {
    :rollover
  } else {
    :restart
  }
}

fn ticks_by_rollover(logger: Logger, last: Int, reading: Int) -> Int {
  logger.period() - last + reading
}

// Returns none if the deployment was too short for the logger to count that many ticks.
fn uptime_after(logger: Logger, ticks: i128) -> Uptime? {
  uptime = try Uptime.of(try Int.of(ticks * 1_000 / logger.hz))
  if logger.shortest(uptime) <= logger.until - logger.from { uptime } else { none }
}
