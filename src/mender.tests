import random

// A clock that may be 1% off, and that rolls over every 4,096 seconds.
const cold: Logger = Logger { from: 0, until: 99_000_000, bits: 12, gap_s: 200, drift_ppm: 10_000 }

fn rec(reading: Int) -> Entry { :record(reading, copy "at {reading}".bytes) }
fn fix(reading: Int, seconds: Int) -> Entry { :fix(reading, seconds * 1_000) }

// Returns the notices, and each record's reading, seconds and basis, without ending the stream.
fn transcript(logger: Logger, entries: [Entry]) -> List<Text> {
  var mender = Mender(logger), said = List<Text>()
  for line, entry in entries {
    for notice in mender.feed(line, entry) {
      said.push(if notice is :rejected(objection) { objection.name } else { notice_word(notice) })
    }

    for released in mender.take_released() { said.push(summary(released)) }
  }

  said
}

fn notice_word(notice: Notice) -> Text { "{notice}".trim_prefix(":") }

fn summary(released: Released) -> Text {
  when = match released.when {
    :time(ms, _) => "{ms / 1_000}"
    :range(earliest, latest) => "{earliest / 1_000}..{latest / 1_000}"
  }

  "{released.record.reading}: {when} {released.basis.name}"
}

test "records wait for the next fix, and for one more if that's the first in its run" {
  entries = [rec(1_000), fix(1_100, 5_000), rec(1_200), rec(1_300)]
  expect transcript(cold, entries) == ["accepted"]
  expect transcript(cold, entries + [fix(1_400, 5_300), rec(1_500)]) == [
    "accepted",
    "accepted",
    "1000: 4900 extrapolated",
    "1200: 5100 interpolated",
    "1300: 5200 interpolated",
  ]
}

test "drift is spread across a rollover" {
  expect transcript(cold, [fix(3_896, 5_000), rec(3_996), rec(0), rec(100), fix(200, 5_404)]) == [
    "accepted",
    "rollover",
    "accepted",
    "3996: 5101 interpolated",
    "0: 5202 interpolated",
    "100: 5303 interpolated",
  ]
}

test "drift isn't spread across a restart, even one with no outage to speak of" {
  entries = [fix(1_000, 5_000), rec(1_200), rec(100), fix(200, 5_404), fix(300, 5_504)]
  expect transcript(cold, entries) == [
    "accepted",
    "restart",
    "accepted",
    "accepted",
    "1200: 5200 extrapolated",
    "100: 5304 extrapolated",
  ]
}

test "records between two restarts get a range" {
  expect transcript(cold, [fix(1_000, 5_000), rec(100), :restart, fix(200, 9_000), fix(300, 9_100)])
    == ["accepted", "restart", "restart", "accepted", "accepted", "100: 5096..8804 enclosed"]
}

test "only a repeat above the fix cuts a record off from it" {
  entries = [rec(100), rec(100), fix(100, 5_000), rec(100), rec(100), fix(200, 5_100)]
  expect transcript(cold, entries).last_items(4) == [
    "100: 0..5001 enclosed",
    "100: 5000 extrapolated",
    "100: 5000 interpolated",
    "100: 5000 interpolated",
  ]
}

test "a leap is a count of more than the gap, which the first line never has" {
  expect transcript(cold, [:restart, rec(1_000), rec(1_200), rec(200)]) == ["restart", "restart"]
  expect transcript(cold, [rec(1_000), :fix(1_201, none)]) == ["leap", "unreadable"]
  expect transcript(cold, [rec(200), :restart, fix(201, 5_000)]) == ["restart", "leap", "accepted"]
}

test "an implausible fix is passed over, and the records go on waiting" {
  entries = [
    fix(1_000, 5_000),
    rec(1_100),
    fix(1_110, 5_000),
    fix(1_120, 6_000),
    fix(1_130, 100_000),
    :fix(1_140, none),
    fix(1_200, 5_202),
  ]
  expect transcript(cold, entries)
    == ["accepted", "early", "late", "outside", "unreadable", "accepted", "1100: 5101 interpolated"]
}

test "a full buffer releases its oldest record as an estimate" {
  entries = [fix(1_000, 5_000), rec(1_100), rec(1_200), rec(1_300), fix(1_400, 5_404)]
  expect transcript(Logger { ..cold, hold: 2 }, entries) == [
    "accepted",
    "1100: 5100 estimated",
    "accepted",
    "1200: 5202 interpolated",
    "1300: 5303 interpolated",
  ]
}

test "the end of the stream releases what's left" {
  var mender = Mender(cold)
  for line, entry in [fix(1_000, 5_000), rec(1_100), rec(100)] { _ = mender.feed(line, entry) }
  mender.finish()
  expect mender.take_released().map(summary)
    == ["1100: 5100 estimated", "100: 5195..99000 estimated"]
}

// The battery fails just after 4,000, so the restart looks like a rollover.
fn hidden_restart() -> List<Entry> {
  [fix(3_800, 5_000), rec(4_000), rec(50), rec(250), fix(400, 9_000), rec(500)]
}

test "two fixes that agree reveal a restart that looked like a rollover" {
  expect transcript(cold, hidden_restart() + [fix(600, 9_202)]) == [
    "accepted",
    "rollover",
    "late",
    "reinstated(4, restart)",
    "4000: 5200 extrapolated",
    "50: 8650 extrapolated",
    "250: 8850 extrapolated",
    "500: 9101 interpolated",
  ]
}

test "a record that could be on either side of a hidden restart gets a range" {
  entries = [fix(3_900, 5_000), rec(0), rec(100), fix(300, 9_000), fix(500, 9_200)]
  expect transcript(cold, entries).last_items(2)
    == ["0: 4999..8705 enclosed", "100: 8800 extrapolated"]
}

test "fixes that come close together count as one" {
  burst = [fix(500, 9_100), fix(599, 9_199)]
  expect transcript(cold, hidden_restart() + burst)
    == ["accepted", "rollover", "late", "late", "late"]
  expect transcript(cold, hidden_restart() + burst + [fix(600, 9_200)])
    .has("reinstated(4, restart)")
}

test "a fix that agrees with the anchor shows that the rollover was one" {
  expect transcript(cold, hidden_restart() + [fix(600, 5_896)]).last_items(5) == [
    "accepted",
    "4000: 5200 interpolated",
    "50: 5346 interpolated",
    "250: 5546 interpolated",
    "500: 5796 interpolated",
  ]
}

test "two fixes that agree outvote a first one that was early" {
  entries = [fix(1_000, 2_000), rec(1_100), fix(1_200, 5_200), rec(1_300), fix(1_400, 5_400)]
  expect transcript(cold, entries) == [
    "accepted",
    "late",
    "withdrawn(0)",
    "reinstated(2, conflict)",
    "1100: 5100 extrapolated",
    "1300: 5300 interpolated",
  ]

  // Once it has stood, it can only be disputed.
  expect transcript(cold, [fix(900, 1_900)] + entries) == [
    "accepted",
    "accepted",
    "late",
    "reinstated(3, conflict)",
    "1100: 1999..5201 disputed",
    "1300: 5300 interpolated",
  ]
}

test "after a late fix has stood, times stand still until the truth catches up" {
  entries = [
    rec(900),
    fix(1_000, 5_500),
    fix(1_100, 5_600),
    fix(1_200, 5_200),
    rec(1_300),
    rec(1_500),
    fix(1_500, 5_500),
  ]
  expect transcript(cold, entries) == [
    "accepted",
    "accepted",
    "900: 5400 extrapolated",
    "early",
    "reinstated(3, conflict)",
    "1300: 5400 interpolated",
    "1500: 5500 interpolated",
  ]
}

test "a first fix that comes with a reinstatement isn't on trial" {
  entries = [fix(1_000, 5_000), rec(100), fix(200, 2_000), fix(400, 2_200), fix(600, 900)]
  expect transcript(cold, entries + [fix(800, 1_100)]) == [
    "accepted",
    "restart",
    "early",
    "withdrawn(0)",
    "reinstated(2, conflict)",
    "100: 1900 extrapolated",
    "early",
    "reinstated(4, conflict)",
  ]
}

test "after a withdrawal, records are disputed if the fix before it conflicts too" {
  entries = [fix(1_000, 5_000), rec(100), fix(200, 9_000), fix(300, 2_000), fix(500, 2_200)]
  expect transcript(cold, entries).last_items(3)
    == ["withdrawn(2)", "reinstated(3, conflict)", "100: 1795..2001 disputed"]
}

// The counter has run for 1,100 seconds by the first of the two fixes, so it can't be 500.
test "after a withdrawal, records are disputed if the start of the deployment conflicts" {
  entries = [rec(100), fix(1_000, 9_000), fix(1_200, 500), fix(1_400, 700)]
  expect transcript(cold, entries).last_items(3)
    == ["withdrawn(1)", "reinstated(2, conflict)", "100: 0..501 disputed"]
}

// The two good fixes are too early if the counter rolled over, but not if the logger restarted.
test "after a withdrawal, a hidden restart may reconcile the fixes on either side" {
  entries = [fix(3_950, 5_000), rec(50), :restart, fix(300, 9_000), rec(350), fix(400, 5_460)]
  expect transcript(cold, entries + [fix(600, 5_660)]).last_items(4) == [
    "withdrawn(3)",
    "reinstated(5, conflict)",
    "50: 5047..5066 enclosed",
    "350: 5410 extrapolated",
  ]
}

test "fixes outside the deployment never outvote anything" {
  entries = [fix(1_000, 5_000), fix(1_200, 100_200), fix(1_400, 100_400)]
  expect transcript(cold, entries) == ["accepted", "outside", "outside"]
}

// Returns the records' times when the stream has ended.
fn final_times(entries: [Entry]) -> List<holding.When> {
  var mender = Mender(cold)
  for line, entry in entries { _ = mender.feed(line, entry) }
  mender.finish()
  mender.take_released().map(released => released.when)
}

test "a lone fix that hints at a hidden restart widens the uncertainty after it could have been" {
  expect final_times(hidden_restart()) == [
    :time(5_200_000, 4_032),
    :time(5_346_000, 3_309_512),
    :time(5_546_000, 3_307_512),
    :time(5_796_000, 3_307_022),
  ]
}

test "a rejected fix that no restart explains widens nothing" {
  expect final_times([fix(1_000, 5_000), fix(1_100, 9_000), rec(1_200)])
    == [:time(5_200_000, 4_032)]
}

test "a glitch doesn't narrow what an earlier rejected fix widened" {
  // No restart explains the first of these, and a shorter outage explains the second.
  glitch = each(fix(510, 1_000), fix(510, 7_000))
  expect final_times(hidden_restart() + [glitch]) == final_times(hidden_restart())
}

test "of two rejected fixes that a third bears out, the first is reinstated" {
  expect transcript(cold, hidden_restart() + [fix(500, 9_110), fix(2_000, 10_605)])
    .has("reinstated(4, restart)")
}

test "a rejected fix after the reinstated one still widens the uncertainty" {
  // A second restart could hide in the long silence before 800.
  start = hidden_restart() + [rec(800)]
  end = [fix(4_000, 12_615)]
  expect final_times(start + [:fix(800, none)] + end).last() == :time(9_401_667, 7_679)
  expect final_times(start + [fix(800, 9_420)] + end).last() == :time(9_401_667, 19_333)
}

test "a rejected fix above a withdrawn one still widens the uncertainty" {
  start = hidden_restart() + [:restart]
  end = [rec(400), fix(500, 20_000), fix(700, 20_200)]
  expect final_times(start + [fix(300, 90_000)] + end)
    == final_times(start + [:fix(300, none)] + end)
  expect final_times(start + [fix(300, 90_000)] + end)[1] == :time(5_346_000, 3_309_512)
}

test "a fix below a withdrawn one widens nothing if no restart explains it, or none is needed" {
  (start, rejected, rest) = each(
    ([fix(1_000, 90_000), rec(1_100)], fix(1_200, 7_000), rec(1_300)),
    ([fix(4_000, 90_000), rec(100)], fix(1_200, 7_000), Entry.restart),
  )
  end = [rest, fix(1_400, 20_000), fix(1_600, 20_200)]
  expect transcript(cold, start + [rejected] + end).has("withdrawn(0)")
  expect final_times(start + [rejected] + end) == final_times(start + [:fix(1_200, none)] + end)
}

// The logger restarted at once after 4,000, and was down for an hour before 150. The count has the
// record 96 seconds too late, and only the two rejected fixes show that it can't be trusted.
test "two fixes below a withdrawn one may show a restart between them" {
  start = [fix(1_000, 5_000), :restart, fix(3_900, 90_000)]
  outage = [fix(4_000, 9_000), rec(50), fix(150, 12_800), :restart]
  [when] = final_times(start[..] + outage + [fix(100, 20_000), fix(300, 20_200)])
    else panic("there's one record")
  expect when.earliest() <= 9_050_000 <= when.latest()
}

test "a rejected fix is remembered through 63 glitches, and no more" {
  count = each(63, 64)
  glitches = List.filled_by(count, i => fix(500, 1_000 - 10 * i))
  said = transcript(cold, hidden_restart() + glitches + [fix(600, 9_202), fix(800, 9_404)])
  expect said.has("reinstated(4, restart)") == (count == 63)
  expect said.has("reinstated(70, restart)") == (count == 64)
}

test "a fix that agrees with a rejected one is allowed for through 63 glitches, and no more" {
  count = each(63, 64)
  glitches = List.filled_by(count, i => fix(500, 1_000 - 10 * i))
  when = final_times(hidden_restart() + [fix(500, 9_100)] + glitches)[3]
  expect (when.latest() >= 9_100_000) == (count == 63)
}

test "a fix that agrees with the believed ones on either side widens nothing" {
  end = [rec(550), fix(600, 9_200)]
  expect final_times(hidden_restart() + [fix(500, each(9_097, 9_103))] + end)
    == final_times(hidden_restart() + [:fix(500, none)] + end)
}

// The last fix is so early that the record after it waits for the start of the range above it.
test "a rejected fix that widens a range doesn't move the time after it" {
  rest = [:restart, rec(100), :restart, Entry.fix(0, 5_290_100), rec(0)]
  expect final_times([fix(4_000, 5_000), :fix(100, none)] + rest)
    == [:range(5_291_028, 5_291_100), :time(5_291_028, 1_928)]
  expect final_times([fix(4_000, 5_000), fix(100, 5_100)] + rest)
    == [:range(5_196_988, 5_291_100), :time(5_291_028, 1_928)]
}

// In 100,000 true seconds, a clock that's 9.5% slow counts 90,500.
test "a clock that's nearly as slow as it may be has its good fixes accepted" {
  sluggish = Logger { from: 0, until: 999_000_000, gap_s: 50_000, drift_ppm: 100_000 }
  expect transcript(sluggish, [fix(60_000, 5_000), rec(105_250), fix(150_500, 105_000)])
    == ["accepted", "accepted", "105250: 55000 interpolated"]
}

// It was switched on 150 seconds before its first line, which came as the deployment began.
test "a boot that's noted above the first line may have come before the deployment" {
  expect transcript(cold, [:restart, rec(150), fix(200, 50), fix(300, 150)])
    == ["restart", "accepted", "accepted", "150: 0 extrapolated"]
}

// The receiver has lost its lock, and gives its last time again each second.
fn stuck_receiver() -> List<Entry> { List.filled_by(101, i => fix(1_000 + i, 5_000)) }

test "a receiver that's stuck is believed only while the fixes' errors could explain it" {
  logger = Logger { ..cold, gap_s: each(200, 2) }
  expect transcript(logger, stuck_receiver())
    == List<Text>.filled(4, "accepted") + List<Text>.filled(97, "early")
}

test "a receiver that's stuck doesn't drag a record back to its time" {
  entries = stuck_receiver() + [rec(1_100), fix(1_200, 5_200)]
  expect transcript(cold, entries).last_items(2) == ["accepted", "1100: 5098 interpolated"]
}

test "a fix stands when the values that wait go over their limit" {
  large = Entry.record(1_000, List.filled(8 << 20, u8('x')))
  expect transcript(cold, [large, fix(1_100, 5_000)]) == ["accepted"]
  expect transcript(cold, [large, fix(1_100, 5_000), rec(1_200)])
    == ["accepted", "1000: 4900 extrapolated"]
}

// Short runs and hidden restarts, with a receiver whose time often jumps.
fn unsteady_lines(seed: u64) -> List<Entry> {
  var rng = random.new(seed), reading = 3_500, seconds = 5_000
  List.filled_by(40, _ => {
    pause = rng.below(3) * 100
    reading = if rng.below(8) == 0 {
      [pause, 3_900][rng.below(2)]
    } else {
      (reading + pause) % 4_096
    }

    seconds += pause + if rng.below(8) == 0 { rng.below(9_000) - 1_000 } else { 0 }
    if rng.below(3) == 0 { fix(reading, seconds) } else { rec(reading) }
  })
}

test "until a fix is withdrawn, trials change when records come back, and never their answers" (
  seed: u64,
) {
  logger = Logger { ..cold, until: 999_000_000, hold: each(1, 3, 100), learn_s: each(0, 200) }
  var patient = Mender(logger), hasty = Mender(logger)
  for line, entry in unsteady_lines(seed) {
    var next = copy patient
    notices = next.feed(line, entry)
    if notices.any(notice => notice is :withdrawn(_)) { break }
    patient = next
    expect hasty.feed(line, entry) == notices
    hasty.let_fix_stand()
  }

  patient.finish()
  hasty.finish()
  expect patient.take_released() == hasty.take_released()
}
