// A count of 100,000 ms took 98,997 to 101,013, and one of 300,000 took 296,997 to 303,033.
const cold: Logger = Logger { from: 0, until: 9_000_000, hz: 1_000, drift_ppm: 10_000, fix_ms: 10 }

const first: Fix = Fix { place: Place { run: 1, uptime: 0 }, time: 1_000_000 }

fn at(run: Size, uptime: Int) -> Place { Place { run, uptime } }

fn dated(best: Int?, earliest: Int, latest: Int, basis: Basis) -> Dating {
  Dating { best, bounds: Bounds { earliest, latest }, basis }
}

test "drift is spread evenly between two fixes" {
  next = Fix { place: at(1, 400_000), time: 1_400_800 }
  expect date(cold, at(1, 100_000), first, next)
    == dated(1_100_200, 1_098_987, 1_101_023, :interpolated)
  expect date(cold, at(1, 300_000), first, next)
    == dated(1_300_600, 1_299_777, 1_301_813, :interpolated)
}

test "two fixes on one tick leave nothing to spread" {
  expect date(cold, first.place, first, Fix { ..first, time: 1_000_005 }).best == 1_000_000
}

test "beside a restart, a record is counted from the fix on its own side" {
  next = Fix { place: at(2, 400_000), time: 5_000_000 }
  expect date(cold, at(1, 100_000), first, next)
    == dated(1_100_000, 1_098_987, 1_101_023, :extrapolated)
  expect date(cold, at(2, 300_000), first, next)
    == dated(4_900_000, 4_898_977, 4_901_013, :extrapolated)
}

test "between two restarts there's only a range, which leaves room for what the logger counted" {
  next = Fix { place: at(3, 400_000), time: 5_000_000 }
  expect date(cold, at(2, 100_000), first, next) == dated(none, 1_098_987, 4_703_013, :enclosed)
}

test "a record isn't counted back across a repeat, but it's interpolated across one" {
  after_repeat = Fix { place: Place { ..at(2, 400_000), repeats: 1 }, time: 5_000_000 }
  expect date(cold, at(2, 100_000), first, after_repeat)
    == dated(none, 1_098_987, 4_703_013, :enclosed)

  in_one_run = Fix { place: Place { ..at(1, 400_000), repeats: 1 }, time: 1_400_800 }
  expect date(cold, at(1, 300_000), first, in_one_run)
    == dated(1_300_600, 1_299_777, 1_301_813, :interpolated)
}

test "with no later fix, a record is an estimate" {
  expect date(cold, at(1, 100_000), first, none)
    == dated(1_100_000, 1_098_987, 1_101_023, :estimated)
  expect date(cold, at(2, 100_000), first, none) == dated(none, 1_098_987, 9_000_000, :estimated)
}

test "with no fix at all, the deployment is the range" {
  expect date(cold, at(1, 0), start_of_deployment(cold), none)
    == dated(none, 0, 9_000_000, :estimated)
}

test "a range that begins after the deployment has no known end" {
  expect date(cold, at(2, 8_900_000), first, none).bounds.latest == end_of_year_9999
}

test "a time isn't counted on past what a fix after the restart allows" {
  next = Fix { place: at(2, 100_000), time: 1_099_000 }
  expect date(cold, at(1, 100_000), first, next).best == 1_099_010
}

test "a disputed range reaches back to the earlier fix, or as far as the later one counts" {
  place = at(1, 100_000)
  expect date_in_dispute(cold, place, first, Fix { place: at(1, 200_000), time: 5_000_000 })
    == dated(none, 999_990, 5_000_010, :disputed)
  expect date_in_dispute(cold, place, first, Fix { place: at(1, 200_000), time: 500_000 })
    == dated(none, 398_977, 500_010, :disputed)
  expect date_in_dispute(cold, place, first, Fix { place: at(2, 200_000), time: 500_000 })
    == dated(none, 0, 500_010, :disputed)
}

// The clock loses half a percent.
const slow: Rate = Rate { passed: 201_000, counted: 200_000 }

test "a record is counted on at the rate, within the same bounds" {
  expect date(cold, at(1, 100_000), first, none, slow)
    == dated(1_100_500, 1_098_987, 1_101_023, :estimated)
  expect date(cold, at(1, 100_000), first, Fix { place: at(2, 400_000), time: 5_000_000 }, slow)
    == dated(1_100_500, 1_098_987, 1_101_023, :extrapolated)
}

test "a rate has no say in a time that's interpolated or counted back, or in a range" {
  (place, run) = each((at(1, 100_000), 1), (at(2, 100_000), 2), (at(2, 100_000), 3))
  next = Fix { place: at(run, 400_000), time: 1_400_800 }
  expect date(cold, place, first, next, slow) == date(cold, place, first, next)
}

test "a tie is rounded to even before it's added to the fix's time" {
  odd = Fix { ..first, time: 1_000_001 }
  expect date(cold, at(1, 100), odd, none, slow).best == 1_000_101
  expect date(cold, at(1, 300), odd, none, slow).best == 1_000_303
  expect at_rate(each(3, 5), Rate { passed: -1, counted: 2 }) == -2
}

test "however wild a rate is, the time stays within its bounds" {
  (passed, bound) =
    each((Int.min_value(), 1_098_987), (0, 1_098_987), (2, 1_101_023), (Int.max_value(), 1_101_023))
  expect date(cold, at(1, 100_000), first, none, Rate { passed, counted: 1 }).best == bound
}
