const day = 86_400_000
const small: Logger = Logger { from: 0, until: day, bits: 8, gap_s: 10 }

// Returns the last step, and where it led.
fn follow(logger: Logger, readings: [Int]) -> (Step, Place) {
  var counter = Counter(), step = Step.onward
  for reading in readings {
    step = counter.advance(logger, reading, is_record: true).step
  }

  (step, counter.places().likely)
}

test "uptime starts at the first line, and a repeated reading isn't a restart" {
  expect follow(small, [200]) == (:onward, Place { run: 1, uptime: 0 })
  expect follow(small, [200, 207, 207]) == (:onward, Place { run: 1, uptime: 7_000 })
}

test "a fall is a rollover if it fits in one gap, and otherwise a restart" {
  expect follow(small, [255, 0]) == (:rollover, Place { run: 1, uptime: 1_000 })
  expect follow(small, [250, 4]) == (:rollover, Place { run: 1, uptime: 10_000 })
  expect follow(small, [250, 5]) == (:restart, Place { run: 2, uptime: 5_000 })
  expect follow(small, [100, 99]) == (:restart, Place { run: 2, uptime: 99_000 })
}

test "a restart that the logger notes is believed, once" {
  var counter = Counter()
  _ = counter.advance(small, 3, is_record: true)
  counter.note_restart()
  expect counter.advance(small, 3, is_record: true).step == :restart
  expect counter.advance(small, 4, is_record: true).step == :onward
  expect counter.places().likely == Place { run: 2, uptime: 4_000 }
}

test "ticks that aren't whole milliseconds don't add up to an error" {
  crystal = Logger { from: 0, until: day, hz: 32_768 }
  expect follow(crystal, List.filled_by(1_025, i => i * 32)).1.uptime == 1_000
}

test "an impossible reading is refused" {
  expect follow(small, [256]) fails :too_wide
  expect follow(small, [-1]) fails :too_wide

  wide = Logger { from: 0, until: day, bits: 62 }
  expect follow(wide, [0, 86_410]).0 == :onward  // The clock may have run fast.
  expect follow(wide, [0, 86_420]) fails :outlasts_deployment
  expect follow(wide, [0, (1 << 62) - 1]) fails :outlasts_deployment
}

// Returns how far one step moves the wary place, in runs and in milliseconds.
fn wary_step(last: Int, reading: Int) -> (Int, Int) {
  var counter = Counter()
  _ = counter.advance(small, last, is_record: true)
  before = counter.places().wary
  _ = counter.advance(small, reading, is_record: true)
  after = counter.places().wary
  (after.run - before.run, after.uptime - before.uptime)
}

test "the wary view begins a run wherever a restart could hide, and counts only what's certain" {
  expect wary_step(250, 4) == (1, 4_000)
  expect wary_step(4, 10) == (1, 6_000)
  expect wary_step(4, 11) == (0, 7_000)
  expect wary_step(100, 110) == (0, 10_000)
  expect wary_step(100, 111) == (1, 11_000)
}

type Line = rec(Int) | fix(Int) | boot

fn repeats_in(lines: [Line]) -> Int {
  var counter = Counter()
  for line in lines {
    match line {
      :rec(reading) | :fix(reading) => _ = counter.advance(small, reading, line is :rec(_))
      :boot => counter.note_restart()
    }
  }

  counter.places().likely.repeats
}

test "a repeat is one of a run's first records, within a gap of the boot" {
  expect repeats_in([:rec(10), :rec(10), :rec(10)]) == 2
  expect repeats_in([:rec(11), :rec(11)]) == 0
  expect repeats_in([:rec(4), :rec(5), :rec(5)]) == 0
  expect repeats_in([:rec(100), :rec(5), :rec(5)]) == 1
  expect repeats_in([:rec(4), :boot, :rec(5), :rec(5)]) == 1
  expect repeats_in([:rec(5), :boot, :rec(5)]) == 0
}

test "a fix is no repeat, and doesn't stop one" {
  expect repeats_in([:rec(5), :fix(5)]) == 0
  expect repeats_in([:fix(5), :rec(5)]) == 0
  expect repeats_in([:fix(3), :rec(5), :fix(5), :rec(5)]) == 1
}

test "there are no repeats after a rollover, until a restart" {
  expect repeats_in([:fix(255), :rec(5), :rec(5)]) == 0
  expect repeats_in([:rec(5), :fix(255), :fix(2), :rec(5), :rec(5)]) == 0
  expect repeats_in([:fix(255), :rec(5), :rec(4), :rec(4)]) == 1
}

fn is_stray(last: Int, doubted: Int, next: Int, logger: Logger = small) -> Bool {
  var counter = Counter()
  _ = counter.advance(logger, last, is_record: true)
  counter.is_stray(logger, doubted, next)
}

test "a stray's neighbors are at most two gaps apart, with no restart between them" {
  expect is_stray(100, 200, 120) and not is_stray(100, 200, 121)
  expect is_stray(100, 200, 100) and not is_stray(100, 200, 99)
  expect is_stray(250, 100, 4) and not is_stray(250, 100, 5)
  expect not is_stray(250, 100, 256)
}

test "a counter that its neighbors' count passes through isn't stray" {
  expect not is_stray(100, each(100, 111, 115), 115)
  expect is_stray(100, each(99, 116), 115)
  expect not is_stray(250, each(255, 0), 4) and is_stray(250, 249, 4)
}

test "a restart is stray only if it or the next line would leap" {
  expect not is_stray(12, 2, 12) and is_stray(12, 2, 13)
  expect not is_stray(12, 10, 13) and is_stray(12, 11, 13)
}

test "a stray is found though the next line would outlast the deployment with it" {
  brief = Logger { ..small, until: 20_000 }
  expect is_stray(100, 5, 105, brief)
  expect not is_stray(100, 5, 120, Logger { ..brief, until: 10_000 })
}
