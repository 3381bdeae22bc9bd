import ./counter { Place }

// A count of 100,000 ms took 98,997 to 101,013.
const cold: Logger = Logger {
  from: 500,
  until: 9_000_000,
  hz: 1_000,
  drift_ppm: 10_000,
  fix_ms: 10,
}

const first: Fix = Fix { place: Place { run: 1, uptime: 0 }, time: 1_000_000 }

fn objection_to(run: Size, time: Int) -> Objection? {
  objection(cold, first, Fix { place: Place { run, uptime: 100_000 }, time })
}

test "in one run, a fix has to be within the drift and both fixes' errors" {
  expect objection_to(1, 1_098_976) == :early
  expect objection_to(1, 1_098_977) is none
  expect objection_to(1, 1_101_033) is none
  expect objection_to(1, 1_101_034) == :late
}

test "after a restart, a fix can be late but not early" {
  expect objection_to(2, 1_098_976) == :early
  expect objection_to(2, 9_000_010) is none
}

test "no fix is outside the deployment" {
  expect objection_to(2, 9_000_011) == :outside
  expect objection_to(2, 489) == :outside
}
