// Rejected fixes that may be right, and the outages that only they show.
import time
import server/scenarios
import ./client { dated, expect_replies, header, send, with_server }

with scenarios

test "a glitch doesn't stop a rejected fix from being borne out" {
  (glitch, rejection) = each(("", ""), ("FIX 5000 2026-04-01T00:00:00Z", "REJECTED 6 early\n"))
  lines = """
    FIX 60000 2026-06-01T00:00:00Z
    REC 600 a
    FIX 1200 2026-06-09T00:00:00Z
    REC 4800 b
    {glitch}
    FIX 8400 2026-06-09T02:00:00Z
    """
  replies = """
    ACCEPTED 2
    ROLLOVER 3
    REJECTED 4 late
    {rejection}REINSTATED 4 restart
    ACCEPTED 7
    RANGE 3 600 2026-06-01T00:09:57.878Z 2026-06-08T23:50:02.122Z enclosed a
    TIME 5 4800 2026-06-09T01:00:00.000Z 2.722 interpolated b
    """
  expect_replies("bits=16 gap_s=7200", lines, replies)
}

// `replies` has each record's true time in place of its uncertainty, which has to reach that time
// and be under four days.
fn expect_truths_in_reach(settings: Str, lines: Str, replies: Str) {
  with_server(() => {
    got = send("a", "{header} {settings}\n{lines}\nEND\n")
    wanted = "READY\n{replies}\nDONE\n"
    expect got.lines().size == wanted.lines().size
    for at, reply in got.lines() {
      var words = wanted.lines()[at].words().list()
      if dated(reply) is some(record) {
        truth = time.parse(words[4]) else panic("that's a time")
        expect record.earliest <= truth.ms() <= record.latest
        expect (record.latest - record.earliest) / 2 < 96h.ms()
        words[4] = reply.words().list()[4]
      }

      expect reply == words.join(" ")
    }
  })
}

test "a rejected fix is allowed for, though it takes a hidden restart on each side of it" {
  lines = """
    FIX 30 2026-04-01T00:00:00Z
    REC 600 a
    FIX 1200 2026-04-04T00:20:00Z
    REC 2200 b
    REC 3200 c
    REC 60 d
    FIX 30 2026-04-04T00:56:50Z
    """
  replies = """
    ACCEPTED 2
    REJECTED 4 late
    ROLLOVER 7
    RESTART 8
    ACCEPTED 8
    TIME 3 600 2026-04-01T00:09:30.000Z 2026-04-04T00:10:00Z extrapolated a
    TIME 5 2200 2026-04-01T00:36:10.000Z 2026-04-04T00:36:40Z extrapolated b
    TIME 6 3200 2026-04-01T00:52:50.000Z 2026-04-04T00:53:20Z extrapolated c
    TIME 7 60 2026-04-01T01:08:46.000Z 2026-04-04T00:55:20Z extrapolated d
    """
  expect_truths_in_reach("bits=12 gap_s=1024", lines, replies)
}

test "a fix that was rejected on a withdrawn one's word is allowed for" {
  lines = """
    FIX 52800 2026-09-01T00:00:00Z
    REC 56400 a
    FIX 60000 2026-04-01T02:00:00Z
    REC 63600 b
    REC 3600 c
    FIX 3660 2026-04-05T00:01:00Z
    FIX 10860 2026-04-05T02:01:00Z
    """
  replies = """
    ACCEPTED 2
    REJECTED 4 early
    ROLLOVER 6
    REJECTED 7 early
    WITHDRAWN 2
    REINSTATED 7 conflict
    ACCEPTED 8
    TIME 3 56400 2026-04-04T20:27:44.000Z 2026-04-01T01:00:00Z extrapolated a
    TIME 5 63600 2026-04-04T22:27:44.000Z 2026-04-01T03:00:00Z extrapolated b
    TIME 6 3600 2026-04-05T00:00:00.000Z 2026-04-05T00:00:00Z extrapolated c
    """
  expect_truths_in_reach("bits=16 gap_s=7200", lines, replies)
}

// Line 3 is wrong, and no restart could hide above it. Line 5 is too soon to bear it out.
test "a rejected fix is allowed for, though it agrees with one that can't be right" {
  lines = """
    FIX 60000 2026-04-01T00:00:00Z
    FIX 64936 2026-04-03T23:50:00Z
    REC 600 a
    FIX 1200 2026-04-04T00:20:00Z
    """
  replies = """
    ACCEPTED 2
    REJECTED 3 late
    ROLLOVER 4
    REJECTED 5 late
    TIME 4 600 2026-04-01T01:42:16.000Z 2026-04-04T00:10:00Z estimated a
    """
  expect_truths_in_reach("bits=16 gap_s=7200", lines, replies)
}

// Line 6 adds about two seconds to the uncertainties of b and c.
test "a rejected fix that's too soon to bear another out is allowed for too" {
  lines = """
    FIX 60000 2026-04-01T00:00:00Z
    REC 63600 a
    REC 600 b
    FIX 1200 2026-04-04T00:20:00Z
    FIX 1260 2026-04-04T00:21:02Z
    REC 1800 c
    """
  replies = """
    ACCEPTED 2
    ROLLOVER 4
    REJECTED 5 late
    REJECTED 6 late
    TIME 3 63600 2026-04-01T01:00:00.000Z 2.722 estimated a
    TIME 4 600 2026-04-01T01:42:16.000Z 253668.134 estimated b
    TIME 7 1800 2026-04-01T02:02:16.000Z 253668.110 estimated c
    """
  expect_replies("bits=16 gap_s=7200", lines, replies)
}

// Lines 6 and 8 each fit the fixes that end up believed, so only b's range is widened.
test "a restart between two rejected fixes widens only the records between them" {
  lines = """
    FIX 20000 2026-04-01T00:00:00Z
    RESTART
    FIX 60000 2026-09-01T00:00:00Z
    REC 60600 a
    FIX 61200 2026-04-03T00:00:00Z
    REC 600 b
    FIX 1200 2026-04-05T00:00:00Z
    RESTART
    FIX 600 2026-04-09T00:00:00Z
    FIX 7800 2026-04-09T02:00:00Z
    """
  replies = """
    ACCEPTED 2
    RESTART 4
    LEAP 4
    ACCEPTED 4
    REJECTED 6 early
    ROLLOVER 7
    REJECTED 8 early
    RESTART 10
    REJECTED 10 early
    WITHDRAWN 4
    REINSTATED 10 conflict
    ACCEPTED 11
    RANGE 5 60600 2026-04-01T16:49:45.878Z 2026-04-08T22:07:47.349Z enclosed a
    RANGE 7 600 2026-04-01T17:09:45.638Z 2026-04-08T23:40:02.242Z enclosed b
    """
  expect_replies("bits=16 gap_s=7200", lines, replies)
}
