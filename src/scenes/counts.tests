// What is counted across repeats, rollovers and leaps, and after the fixes overrule a count.
import server/scenarios
import ./client { expect_replies }

with scenarios

test "boots of one record each get ranges, unlike a repeat that doesn't open its run" {
  lines = """
    FIX 5000 2026-04-01T00:00:00Z
    REC 600 a
    REC 600 b
    REC 600 c
    REC 1200 d
    REC 1200 e
    FIX 1800 2026-04-04T00:00:00Z
    """
  replies = """
    ACCEPTED 2
    RESTART 3
    ACCEPTED 8
    RANGE 3 600 2026-04-01T00:09:57.878Z 2026-04-03T23:40:02.242Z enclosed a
    RANGE 4 600 2026-04-01T00:09:57.878Z 2026-04-03T23:40:02.242Z enclosed b
    TIME 5 600 2026-04-03T23:40:00.000Z 2.242 extrapolated c
    TIME 6 1200 2026-04-03T23:50:00.000Z 2.122 extrapolated d
    TIME 7 1200 2026-04-03T23:50:00.000Z 2.122 extrapolated e
    """
  expect_replies("gap_s=1200", lines, replies)
}

test "a watch crystal's counter rolls over, and then rises across a noted restart" {
  lines = """
    FIX 4275306496 2026-04-01T00:00:00Z
    REC 16384 a
    FIX 19660800 2026-04-01T00:20:00.120Z
    RESTART
    REC 29491200 b
    FIX 39321600 2026-04-05T00:00:00Z
    """
  replies = """
    ACCEPTED 2
    ROLLOVER 3
    ACCEPTED 4
    TIME 3 16384 2026-04-01T00:10:00.560Z 0.083 interpolated a
    RESTART 6
    ACCEPTED 7
    TIME 6 29491200 2026-04-04T23:55:00.000Z 0.083 extrapolated b
    """
  expect_replies("hz=32768 gap_s=1200 fix_ms=20", lines, replies)
}

test "a counter that leaps is believed, and pointed out" {
  lines = """
    FIX 5000 2026-04-01T00:00:00Z
    REC 6200 a
    REC 268944 b
    REC 7400 c
    REC 1200 d
    """
  replies = """
    ACCEPTED 2
    LEAP 4
    RESTART 5
    LEAP 5
    RESTART 6
    TIME 3 6200 2026-04-01T00:20:00.000Z 2.242 estimated a
    TIME 4 268944 2026-04-04T01:19:04.000Z 54.801 estimated b
    RANGE 5 7400 2026-04-04T03:21:27.729Z 2026-12-01T00:00:00.000Z estimated c
    RANGE 6 1200 2026-04-04T03:41:27.489Z 2026-12-01T00:00:00.000Z estimated d
    """
  expect_replies("gap_s=1200", lines, replies)
}

// ## Overruled counts

// Line 4 should have read 8643000, so line 5 seems to add a run of 100 days.
test "a count that the fixes have overruled makes no later line impossible" {
  lines = """
    FIX 0 2026-03-02T00:00:00Z
    FIX 8642400 2026-06-10T00:40:00Z
    REC 8645048 a
    REC 8643600 b
    REC 8644200 c
    FIX 8726400 2026-06-11T00:00:00Z
    FIX 8812800 2026-06-12T00:00:00Z
    FIX 15120000 2026-08-24T00:00:00Z
    REC 15120600 d
    REC 40000000 e
    """
  replies = """
    ACCEPTED 2
    LEAP 3
    ACCEPTED 3
    RESTART 5
    LEAP 5
    LEAP 7
    REJECTED 7 early
    LEAP 8
    REINSTATED 7 conflict
    ACCEPTED 8
    RANGE 4 8645048 2026-03-01T00:00:00.000Z 2026-06-11T00:00:01.000Z disputed a
    RANGE 5 8643600 2026-06-10T00:39:59.000Z 2026-06-11T00:00:01.000Z disputed b
    RANGE 6 8644200 2026-06-10T00:39:59.000Z 2026-06-11T00:00:01.000Z disputed c
    LEAP 9
    ACCEPTED 9
    TIME 10 15120600 2026-08-24T00:10:00.000Z 2.122 estimated d
    DAMAGED 11 2026-08-24T00:09:57.878Z 2026-12-01T00:00:00.000Z impossible REC 40000000 e
    """
  expect_replies("salvage=10", lines, replies)
}

// Record b has the last counter that fits.
test "after a withdrawal, the deployment's length is counted from the reinstated fix" {
  lines = """
    FIX 20000000 2026-03-02T00:00:00Z
    FIX 28640000 2026-03-03T00:00:00Z
    FIX 37280000 2026-06-11T00:00:00Z
    REC 45920000 a
    REC 52404753 b
    REC 52404754 c
    """
  replies = """
    ACCEPTED 2
    REJECTED 3 early
    WITHDRAWN 2
    REINSTATED 3 conflict
    ACCEPTED 4
    TIME 5 45920000 2026-09-19T00:00:00.000Z 1730.347 estimated a
    TIME 6 52404753 2026-12-03T01:19:13.000Z 3027.557 estimated b
    """
  error = "ERROR 7 the counter has run for longer than the deployment"
  expect_replies("gap_s=8640000", lines, replies, last_reply: error)
}
