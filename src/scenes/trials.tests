// A run's first fix, which is on trial until it stands or is withdrawn.
import server/scenarios
import ./client { expect_replies }

with scenarios

const wrong_first_fix = """
  REC 5000 a
  FIX 5600 2026-09-01T00:00:00Z
  REC 6200 b
  FIX 6800 2026-04-01T00:20:00Z
  REC 7400 c
  FIX 8000 2026-04-01T00:40:00Z
  """

test "a wrong first fix is withdrawn, and dates nothing" {
  replies = """
    ACCEPTED 3
    REJECTED 5 early
    WITHDRAWN 3
    REINSTATED 5 conflict
    ACCEPTED 7
    TIME 2 5000 2026-03-31T23:50:00.000Z 2.362 extrapolated a
    TIME 4 6200 2026-04-01T00:10:00.000Z 2.122 extrapolated b
    TIME 6 7400 2026-04-01T00:30:00.000Z 2.122 interpolated c
    """
  expect_replies("gap_s=1200", wrong_first_fix, replies)
}

test "a run's only fix is outvoted from the next run" {
  lines = """
    FIX 5000 2026-04-01T00:00:00Z
    REC 5600 a
    FIX 6200 2026-04-01T00:20:00Z
    REC 600 b
    FIX 1200 2026-09-01T00:00:00Z
    REC 1800 c
    REC 600 d
    FIX 1200 2026-04-10T00:00:00Z
    FIX 2400 2026-04-10T00:20:00Z
    """
  replies = """
    ACCEPTED 2
    ACCEPTED 4
    TIME 3 5600 2026-04-01T00:10:00.000Z 2.122 interpolated a
    RESTART 5
    ACCEPTED 6
    RESTART 8
    REJECTED 9 early
    WITHDRAWN 6
    REINSTATED 9 conflict
    ACCEPTED 10
    RANGE 5 600 2026-04-01T00:29:57.878Z 2026-04-09T23:20:02.482Z enclosed b
    RANGE 7 1800 2026-04-01T00:49:57.638Z 2026-04-09T23:40:02.242Z enclosed c
    TIME 8 600 2026-04-09T23:50:00.000Z 2.122 extrapolated d
    """
  expect_replies("gap_s=1200", lines, replies)
}

test "one fix stands by the next run's, and that one by the end of the stream" {
  lines = """
    REC 5000 a
    FIX 5600 2026-04-01T00:00:00Z
    REC 600 b
    FIX 1200 2026-04-05T00:00:00Z
    REC 1800 c
    FIX 2400 2026-01-01T00:00:00Z
    """
  replies = """
    ACCEPTED 3
    RESTART 4
    ACCEPTED 5
    TIME 2 5000 2026-03-31T23:50:00.000Z 2.122 extrapolated a
    REJECTED 7 outside
    TIME 4 600 2026-04-04T23:50:00.000Z 2.122 extrapolated b
    TIME 6 1800 2026-04-05T00:10:00.000Z 2.122 estimated c
    """
  expect_replies("gap_s=1200", lines, replies)
}

test "a full buffer makes a fix stand" {
  replies = """
    ACCEPTED 3
    TIME 2 5000 2026-08-31T23:50:00.000Z 2.122 extrapolated a
    REJECTED 5 early
    TIME 4 6200 2026-09-01T00:10:00.000Z 2.122 estimated b
    REINSTATED 5 conflict
    ACCEPTED 7
    TIME 6 7400 2026-09-01T00:10:00.000Z 13218002.122 interpolated c
    """
  expect_replies("gap_s=1200 hold=1", wrong_first_fix, replies)
}

test "a hidden restart withdraws nothing" {
  lines = """
    FIX 600 2026-04-01T00:00:00Z
    REC 1200 a
    REC 1800 b
    FIX 2400 2026-04-05T00:00:00Z
    FIX 3600 2026-04-05T00:20:00Z
    """
  replies = """
    ACCEPTED 2
    REJECTED 5 late
    REINSTATED 5 restart
    ACCEPTED 6
    TIME 3 1200 2026-04-04T23:40:00.000Z 2.242 extrapolated a
    TIME 4 1800 2026-04-04T23:50:00.000Z 2.122 extrapolated b
    """
  expect_replies("gap_s=1200", lines, replies)
}
