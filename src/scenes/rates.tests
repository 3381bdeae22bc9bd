// Counting on at the clock's measured rate.
import server/scenarios
import ./client { expect_refused, expect_replies }

with scenarios

const daily = "gap_s=100000 learn_s=86400"

test "records are counted on at the rate that the fixes measured" {
  lines = """
    FIX 1000 2026-04-01T00:00:00Z
    REC 44200 a
    FIX 87400 2026-04-02T00:00:10Z
    REC 130600 b
    REC 173800 c
    """
  replies = """
    ACCEPTED 2
    ACCEPTED 4
    TIME 3 44200 2026-04-01T12:00:05.000Z 5.643 interpolated a
    TIME 5 130600 2026-04-02T12:00:15.000Z 15.642 estimated b
    TIME 6 173800 2026-04-03T00:00:20.000Z 29.282 estimated c
    """
  expect_replies(daily, lines, replies)
}

test "with learn_s=0, nothing is measured" {
  lines = """
    FIX 1000 2026-04-01T00:00:00Z
    FIX 87400 2026-04-02T00:00:10Z
    REC 130600 b
    """
  replies = """
    ACCEPTED 2
    ACCEPTED 3
    TIME 4 130600 2026-04-02T12:00:10.000Z 10.643 estimated b
    """
  expect_replies("gap_s=100000 learn_s=0", lines, replies)
}

test "a record is counted on to a restart at the rate, and back to one without it" {
  lines = """
    FIX 200000 2026-04-01T00:00:00Z
    FIX 286400 2026-04-02T00:00:10Z
    REC 329600 a
    REC 600 b
    FIX 22200 2026-04-09T06:00:00Z
    """
  replies = """
    ACCEPTED 2
    ACCEPTED 3
    RESTART 5
    ACCEPTED 6
    TIME 4 329600 2026-04-02T12:00:15.000Z 15.642 extrapolated a
    TIME 5 600 2026-04-09T00:00:00.000Z 6.323 extrapolated b
    """
  expect_replies(daily, lines, replies)
}

test "a fix that's too soon or rejected measures nothing" {
  lines = """
    FIX 1000 2026-04-01T00:00:00Z
    FIX 87399 2026-04-02T00:00:09Z
    REC 109000 a
    REC 130600 b
    FIX 173800 2026-04-03T00:00:16Z
    FIX 217000 2026-04-03T12:00:14Z
    FIX 260200 2026-04-04T03:00:00Z
    REC 303400 c
    """
  replies = """
    ACCEPTED 2
    ACCEPTED 3
    TIME 4 109000 2026-04-02T06:00:10.000Z 6.323 estimated a
    ACCEPTED 6
    TIME 5 130600 2026-04-02T12:00:13.000Z 7.644 interpolated b
    ACCEPTED 7
    REJECTED 8 late
    TIME 9 303400 2026-04-04T12:00:22.000Z 27.282 estimated c
    """
  expect_replies("{daily} hold=1", lines, replies)
}

test "the latest rate is used, and a tie is rounded to even" {
  lines = """
    FIX 1000 2026-04-01T00:00:00Z
    FIX 87400 2026-04-02T00:00:10Z
    FIX 173800 2026-04-03T00:00:10.001Z
    REC 217000 a
    REC 303400 b
    """
  replies = """
    ACCEPTED 2
    ACCEPTED 3
    ACCEPTED 4
    TIME 5 217000 2026-04-03T12:00:10.001Z 10.643 estimated a
    TIME 6 303400 2026-04-04T12:00:10.003Z 27.925 estimated b
    """
  expect_replies(daily, lines, replies)
}

test "a rate beyond drift_ppm moves a time no further than its bounds" {
  lines = """
    FIX 1000 2026-04-01T00:00:00Z
    FIX 1600 2026-04-01T00:10:02Z
    REC 1900 a
    REC 7600 b
    """
  replies = """
    ACCEPTED 2
    ACCEPTED 3
    TIME 4 1900 2026-04-01T00:15:03.000Z 3.062 estimated a
    TIME 5 7600 2026-04-01T01:50:05.202Z 6.404 estimated b
    """
  expect_replies("gap_s=100000 learn_s=600", lines, replies)
}

test "a reinstated fix becomes the mark, and measures nothing" {
  lines = """
    FIX 100000 2026-04-01T00:00:00Z
    FIX 143200 2026-04-01T12:00:05Z
    FIX 186400 2026-04-02T00:00:10Z
    REC 229600 a
    FIX 272800 2026-04-03T01:00:00Z
    FIX 316000 2026-04-03T13:00:00Z
    REC 359200 b
    """
  replies = """
    ACCEPTED 2
    ACCEPTED 3
    ACCEPTED 4
    REJECTED 6 late
    REINSTATED 6 conflict
    ACCEPTED 7
    RANGE 5 229600 2026-04-02T00:00:09.000Z 2026-04-03T01:00:01.000Z disputed a
    TIME 8 359200 2026-04-04T01:00:05.000Z 15.642 estimated b
    """
  expect_replies("gap_s=43200 learn_s=86400", lines, replies)
}

test "learn_s may be no more than 100,000,000" {
  expect_refused("gap_s=100000 learn_s=100000001", "ERROR 1 learn_s is out of range")
}

// Line 7 is a day past line 3, but the outage isn't measured. Line 10 measures 4 seconds a day.
test "a rate outlasts a restart, and the next is measured from the new run's first fix" {
  lines = """
    FIX 200000 2026-04-01T00:00:00Z
    FIX 286400 2026-04-02T00:00:10Z
    FIX 43200 2026-04-09T00:00:00Z
    REC 64800 a
    REC 86400 b
    FIX 86400 2026-04-09T12:00:02Z
    REC 108000 c
    REC 129600 d
    FIX 129600 2026-04-10T00:00:04Z
    REC 172800 e
    """
  replies = """
    ACCEPTED 2
    ACCEPTED 3
    RESTART 4
    ACCEPTED 4
    TIME 5 64800 2026-04-09T06:00:02.500Z 8.822 estimated a
    ACCEPTED 7
    TIME 6 86400 2026-04-09T12:00:02.000Z 2.002 interpolated b
    TIME 8 108000 2026-04-09T18:00:04.500Z 8.822 estimated c
    ACCEPTED 10
    TIME 9 129600 2026-04-10T00:00:04.000Z 2.002 interpolated d
    TIME 11 172800 2026-04-10T12:00:06.000Z 12.642 estimated e
    """
  expect_replies("{daily} hold=1", lines, replies)
}

test "a withdrawn fix leaves no rate behind" {
  lines = """
    FIX 200000 2026-04-01T00:00:00Z
    FIX 286400 2026-04-02T00:00:10Z
    REC 329600 a
    FIX 43200 2026-09-01T00:00:00Z
    FIX 86400 2026-04-09T00:00:00Z
    FIX 129600 2026-04-09T12:00:00Z
    REC 172800 b
    """
  replies = """
    ACCEPTED 2
    LEAP 3
    ACCEPTED 3
    RESTART 5
    ACCEPTED 5
    REJECTED 6 early
    WITHDRAWN 5
    REINSTATED 6 conflict
    ACCEPTED 7
    TIME 4 329600 2026-04-02T12:00:15.000Z 15.642 extrapolated a
    TIME 8 172800 2026-04-10T00:00:05.000Z 15.642 estimated b
    """
  expect_replies("gap_s=43200 learn_s=86400", lines, replies)
}

// Line 6 measures 4 seconds a day from line 5, which is too late for record a.
test "a hidden restart isn't measured, and the fix that reveals it measures from the new mark" {
  lines = """
    FIX 100000 2026-04-01T00:00:00Z
    FIX 186400 2026-04-02T00:00:10Z
    REC 229600 a
    FIX 400000 2026-04-20T00:00:00Z
    FIX 486400 2026-04-21T00:00:04Z
    REC 529600 b
    """
  replies = """
    ACCEPTED 2
    ACCEPTED 3
    LEAP 5
    REJECTED 5 late
    REINSTATED 5 restart
    ACCEPTED 6
    TIME 4 229600 2026-04-02T12:00:15.000Z 15.642 extrapolated a
    TIME 7 529600 2026-04-21T12:00:06.000Z 12.642 estimated b
    """
  expect_replies("gap_s=86400 learn_s=86400", lines, replies)
}

test "after a conflict, a fix exactly learn_s past the reinstated one measures a rate" {
  lines = """
    FIX 300001 2026-04-01T00:00:00Z
    FIX 559201 2026-04-02T00:00:00Z
    REC 688801 a
    FIX 818402 2026-04-03T01:00:00Z
    FIX 1077602 2026-04-04T01:00:05Z
    FIX 1336802 2026-04-05T01:00:16Z
    REC 1466402 b
    """
  replies = """
    ACCEPTED 2
    ACCEPTED 3
    REJECTED 5 late
    REINSTATED 5 conflict
    ACCEPTED 6
    RANGE 4 688801 2026-04-01T23:59:59.000Z 2026-04-03T01:00:01.000Z disputed a
    ACCEPTED 7
    TIME 8 1466402 2026-04-05T13:00:20.000Z 13.976 estimated b
    """
  expect_replies("hz=3 gap_s=86400 learn_s=172800", lines, replies)
}
