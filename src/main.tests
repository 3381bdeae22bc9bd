// These tests run the real main on a simulated network and clock.
import random
import tasks
import time
import server/scenarios { checkpoint, send_sigterm, wait, write_bytes }

with scenarios

const header = "LOGGER from=2026-03-01T00:00:00Z until=2026-12-01T00:00:00Z"

fn with_server(scenario: fn()) {
  scenarios.run(main, settings: ["--listen", "127.0.0.1:8090"], scenario)
}

// Sends text on the named connection, which stays open, and returns what arrives within a second.
fn send(connection: Str, text: Str) -> Text {
  write_bytes(connection, text, 1s).bytes().utf8_lossy()
}

fn shut_down() {
  since = checkpoint()
  send_sigterm()
  expect since.exit_codes() == [0]
  expect checkpoint().at - since.at < 1_000
}

// Sends a whole stream. `replies` are those between READY and the last.
fn expect_replies(settings: Str, lines: Str, replies: Str, last_reply: Str = "DONE") {
  with_server(() => {
    expect send("a", "{header} {settings}\n{lines}\nEND\n") == "READY\n{replies}\n{last_reply}\n"
  })
}

// Sends a stream whose settings get an error in place of READY.
fn expect_refused(settings: Str, error: Str) {
  with_server(() => {
    expect send("a", "{header} {settings}\nEND\n") == "{error}\n"
  })
}

// A record's line, and the times that its reply allows.
data Dated { line: Int, earliest: Int, latest: Int }

fn dated(reply: Str) -> Dated? {
  [("TIME" | "RANGE"), number, _, first, second, ..] = reply.words().list() else return none
  line = try number.to_int()
  ms = (try time.parse(first)).ms()
  if time.parse(second) is some(end) { return Dated { line, earliest: ms, latest: end.ms() } }
  uncertainty = try second.replace(".", "").to_int()
  Dated { line, earliest: ms - uncertainty, latest: ms + uncertainty }
}

test "a connection begins by describing its logger" {
  with_server(() => {
    expect send("a", "{header}\n") == "READY\n"
    expect send("spaced", "{header} gap_s=1200 \n") == "READY\n"

    reply = write_bytes("b", "HELLO\n{header}\n", 1s)
    expect reply.bytes() == "ERROR 1 the first line must be LOGGER\n"
    expect reply.is_closed()
  })
}

const one_record = "{header}\nFIX 5000 2026-06-01T00:00:00Z\nREC 6000 -41.5\n"
const its_estimate = "TIME 3 6000 2026-06-01T00:16:40.000Z 2.202 estimated -41.5\n"

test "a record is held until the next fix" {
  with_server(() => {
    expect send("a", one_record) == "READY\nACCEPTED 2\n"
    expect send("a", "\nFIX 7000 2026-06-01T00:33:22Z\r\n")
      == "ACCEPTED 5\nTIME 3 6000 2026-06-01T00:16:41.000Z 1.202 interpolated -41.5\n"
  })
}

test "END releases what's held, and closes the connection" {
  with_server(() => {
    reply = write_bytes("a", "{one_record}END\nREC 7000 more\n", 1s)
    expect reply.bytes() == "READY\nACCEPTED 2\n{its_estimate}DONE\n"
    expect reply.is_closed()
  })
}

test "a bad line ends the stream, but the records before it still come back" {
  (line, reason) = each(
    ("HELLO", "expected REC, FIX, RESTART or END"),
    ("REC 4294967296 x", "the counter doesn't fit in its bits"),
    ("REC 4294967295 x", "the counter has run for longer than the deployment"),
    ("REC 7000 {"x".repeat(4_088)}", "the line is too long"),
  )
  with_server(() => {
    reply = write_bytes("a", "{one_record}{line}\nEND\n", 1s)
    expect reply.bytes() == "READY\nACCEPTED 2\n{its_estimate}ERROR 4 {reason}\n"
    expect reply.is_closed()
  })
}

test "loggers that are streamed at the same time don't mix" {
  with_server(() => {
    replies = simulate(only: [], () => tasks.map_index(3, i => {
      _ = send("{i}", "{header}\nFIX 5000 2026-06-0{i + 1}T00:00:00Z\nREC 6000 from {i}\n")
      send("{i}", "END\n")
    }))

    for i, reply in replies {
      expect reply == "TIME 3 6000 2026-06-0{i + 1}T00:16:40.000Z 2.202 estimated from {i}\nDONE\n"
    }
  })
}

test "a shutdown releases what's held, even partway through a line" {
  unfinished = each("", "REC 70")
  with_server(() => {
    expect send("a", "{one_record}{unfinished}") == "READY\nACCEPTED 2\n"
    shut_down()
    expect send("a", "") == "{its_estimate}ERROR 4 the server is shutting down\n"
  })
}

test "a shutdown doesn't wait for a client that has all of its replies" {
  with_server(() => {
    expect send("a", "{one_record}END\nmore") == "READY\nACCEPTED 2\n{its_estimate}DONE\n"
    shut_down()
  })
}

test "a client that goes silent for a day gets what's held" {
  unfinished = each("", "REC 70")
  with_server(() => {
    expect send("a", "{one_record}{unfinished}") == "READY\nACCEPTED 2\n"
    wait(23h)
    expect send("a", "") == ""
    wait(2h)
    expect send("a", "") == "{its_estimate}ERROR 4 nothing came for too long\n"
  })
}

test "a client that never describes a logger is let go" {
  with_server(() => {
    expect send("a", "LOG") == ""
    wait(2m)
    expect send("a", "") == "ERROR 1 nothing came for too long\n"
  })
}

test "a glitch doesn't stop a rejected fix from being borne out" {
  (glitch, rejection) = each(("", ""), ("FIX 5000 2026-04-01T00:00:00Z", "REJECTED 6 early\n"))
  lines = """
    FIX 60000 2026-06-01T00:00:00Z
    REC 600 a
    FIX 1200 2026-06-09T00:00:00Z
    REC 4800 b
    {glitch}
    FIX 8400 2026-06-09T02:00:00Z
    """
  replies = """
    ACCEPTED 2
    ROLLOVER 3
    REJECTED 4 late
    {rejection}REINSTATED 4 restart
    ACCEPTED 7
    RANGE 3 600 2026-06-01T00:09:57.878Z 2026-06-08T23:50:02.122Z enclosed a
    TIME 5 4800 2026-06-09T01:00:00.000Z 2.722 interpolated b
    """
  expect_replies("bits=16 gap_s=7200", lines, replies)
}

test "the README's example" {
  winter = """
    LOGGER from=2026-03-01T00:00:00Z until=2026-12-01T00:00:00Z bits=16 gap_s=7200 drift_ppm=500
    FIX 60000 2026-06-01T00:00:00Z
    REC 63600 temp=-41.5
    REC 1664 temp=-42.0
    FIX 2000 1980-01-06T00:00:00Z
    FIX 5264 2026-06-01T03:00:03Z
    REC 8864 temp=-44.1
    REC 3600 temp=-51.3
    REC 60 temp=-38.0
    FIX 3660 2026-06-09T12:00:00Z
    REC 7260 temp=-37.2
    END
    """
  mended = """
    READY
    ACCEPTED 2
    ROLLOVER 4
    REJECTED 5 outside
    ACCEPTED 6
    TIME 3 63600 2026-06-01T01:00:01.000Z 3.604 interpolated temp=-41.5
    TIME 4 1664 2026-06-01T02:00:02.000Z 3.604 interpolated temp=-42.0
    RESTART 8
    RESTART 9
    ACCEPTED 10
    TIME 7 8864 2026-06-01T04:00:03.000Z 3.803 extrapolated temp=-44.1
    RANGE 8 3600 2026-06-01T04:59:57.398Z 2026-06-09T10:59:03.832Z enclosed temp=-51.3
    TIME 9 60 2026-06-09T11:00:00.000Z 3.803 extrapolated temp=-38.0
    TIME 11 7260 2026-06-09T13:00:00.000Z 3.803 estimated temp=-37.2
    DONE
    """
  with_server(() => { expect send("a", "{winter}\n") == "{mended}\n" })
}

const wrong_first_fix = """
  REC 5000 a
  FIX 5600 2026-09-01T00:00:00Z
  REC 6200 b
  FIX 6800 2026-04-01T00:20:00Z
  REC 7400 c
  FIX 8000 2026-04-01T00:40:00Z
  """

test "a wrong first fix is withdrawn, and dates nothing" {
  replies = """
    ACCEPTED 3
    REJECTED 5 early
    WITHDRAWN 3
    REINSTATED 5 conflict
    ACCEPTED 7
    TIME 2 5000 2026-03-31T23:50:00.000Z 2.362 extrapolated a
    TIME 4 6200 2026-04-01T00:10:00.000Z 2.122 extrapolated b
    TIME 6 7400 2026-04-01T00:30:00.000Z 2.122 interpolated c
    """
  expect_replies("gap_s=1200", wrong_first_fix, replies)
}

test "a run's only fix is outvoted from the next run" {
  lines = """
    FIX 5000 2026-04-01T00:00:00Z
    REC 5600 a
    FIX 6200 2026-04-01T00:20:00Z
    REC 600 b
    FIX 1200 2026-09-01T00:00:00Z
    REC 1800 c
    REC 600 d
    FIX 1200 2026-04-10T00:00:00Z
    FIX 2400 2026-04-10T00:20:00Z
    """
  replies = """
    ACCEPTED 2
    ACCEPTED 4
    TIME 3 5600 2026-04-01T00:10:00.000Z 2.122 interpolated a
    RESTART 5
    ACCEPTED 6
    RESTART 8
    REJECTED 9 early
    WITHDRAWN 6
    REINSTATED 9 conflict
    ACCEPTED 10
    RANGE 5 600 2026-04-01T00:29:57.878Z 2026-04-09T23:20:02.482Z enclosed b
    RANGE 7 1800 2026-04-01T00:49:57.638Z 2026-04-09T23:40:02.242Z enclosed c
    TIME 8 600 2026-04-09T23:50:00.000Z 2.122 extrapolated d
    """
  expect_replies("gap_s=1200", lines, replies)
}

test "one fix stands by the next run's, and that one by the end of the stream" {
  lines = """
    REC 5000 a
    FIX 5600 2026-04-01T00:00:00Z
    REC 600 b
    FIX 1200 2026-04-05T00:00:00Z
    REC 1800 c
    FIX 2400 2026-01-01T00:00:00Z
    """
  replies = """
    ACCEPTED 3
    RESTART 4
    ACCEPTED 5
    TIME 2 5000 2026-03-31T23:50:00.000Z 2.122 extrapolated a
    REJECTED 7 outside
    TIME 4 600 2026-04-04T23:50:00.000Z 2.122 extrapolated b
    TIME 6 1800 2026-04-05T00:10:00.000Z 2.122 estimated c
    """
  expect_replies("gap_s=1200", lines, replies)
}

test "a full buffer makes a fix stand" {
  replies = """
    ACCEPTED 3
    TIME 2 5000 2026-08-31T23:50:00.000Z 2.122 extrapolated a
    REJECTED 5 early
    TIME 4 6200 2026-09-01T00:10:00.000Z 2.122 estimated b
    REINSTATED 5 conflict
    ACCEPTED 7
    TIME 6 7400 2026-09-01T00:10:00.000Z 13218002.122 interpolated c
    """
  expect_replies("gap_s=1200 hold=1", wrong_first_fix, replies)
}

test "a hidden restart withdraws nothing" {
  lines = """
    FIX 600 2026-04-01T00:00:00Z
    REC 1200 a
    REC 1800 b
    FIX 2400 2026-04-05T00:00:00Z
    FIX 3600 2026-04-05T00:20:00Z
    """
  replies = """
    ACCEPTED 2
    REJECTED 5 late
    REINSTATED 5 restart
    ACCEPTED 6
    TIME 3 1200 2026-04-04T23:40:00.000Z 2.242 extrapolated a
    TIME 4 1800 2026-04-04T23:50:00.000Z 2.122 extrapolated b
    """
  expect_replies("gap_s=1200", lines, replies)
}

test "boots of one record each get ranges, unlike a repeat that doesn't open its run" {
  lines = """
    FIX 5000 2026-04-01T00:00:00Z
    REC 600 a
    REC 600 b
    REC 600 c
    REC 1200 d
    REC 1200 e
    FIX 1800 2026-04-04T00:00:00Z
    """
  replies = """
    ACCEPTED 2
    RESTART 3
    ACCEPTED 8
    RANGE 3 600 2026-04-01T00:09:57.878Z 2026-04-03T23:40:02.242Z enclosed a
    RANGE 4 600 2026-04-01T00:09:57.878Z 2026-04-03T23:40:02.242Z enclosed b
    TIME 5 600 2026-04-03T23:40:00.000Z 2.242 extrapolated c
    TIME 6 1200 2026-04-03T23:50:00.000Z 2.122 extrapolated d
    TIME 7 1200 2026-04-03T23:50:00.000Z 2.122 extrapolated e
    """
  expect_replies("gap_s=1200", lines, replies)
}

test "a watch crystal's counter rolls over, and then rises across a noted restart" {
  lines = """
    FIX 4275306496 2026-04-01T00:00:00Z
    REC 16384 a
    FIX 19660800 2026-04-01T00:20:00.120Z
    RESTART
    REC 29491200 b
    FIX 39321600 2026-04-05T00:00:00Z
    """
  replies = """
    ACCEPTED 2
    ROLLOVER 3
    ACCEPTED 4
    TIME 3 16384 2026-04-01T00:10:00.560Z 0.083 interpolated a
    RESTART 6
    ACCEPTED 7
    TIME 6 29491200 2026-04-04T23:55:00.000Z 0.083 extrapolated b
    """
  expect_replies("hz=32768 gap_s=1200 fix_ms=20", lines, replies)
}

test "a counter that leaps is believed, and pointed out" {
  lines = """
    FIX 5000 2026-04-01T00:00:00Z
    REC 6200 a
    REC 268944 b
    REC 7400 c
    REC 1200 d
    """
  replies = """
    ACCEPTED 2
    LEAP 4
    RESTART 5
    LEAP 5
    RESTART 6
    TIME 3 6200 2026-04-01T00:20:00.000Z 2.242 estimated a
    TIME 4 268944 2026-04-04T01:19:04.000Z 54.801 estimated b
    RANGE 5 7400 2026-04-04T03:21:27.729Z 2026-12-01T00:00:00.000Z estimated c
    RANGE 6 1200 2026-04-04T03:41:27.489Z 2026-12-01T00:00:00.000Z estimated d
    """
  expect_replies("gap_s=1200", lines, replies)
}

// ## Outages that only a rejected fix shows

// `replies` has each record's true time in place of its uncertainty, which has to reach that time
// and be under four days.
fn expect_truths_in_reach(settings: Str, lines: Str, replies: Str) {
  with_server(() => {
    got = send("a", "{header} {settings}\n{lines}\nEND\n")
    wanted = "READY\n{replies}\nDONE\n"
    expect got.lines().size == wanted.lines().size
    for at, reply in got.lines() {
      var words = wanted.lines()[at].words().list()
      if dated(reply) is some(record) {
        truth = time.parse(words[4]) else panic("that's a time")
        expect record.earliest <= truth.ms() <= record.latest
        expect (record.latest - record.earliest) / 2 < 96h.ms()
        words[4] = reply.words().list()[4]
      }

      expect reply == words.join(" ")
    }
  })
}

test "a rejected fix is allowed for, though it takes a hidden restart on each side of it" {
  lines = """
    FIX 30 2026-04-01T00:00:00Z
    REC 600 a
    FIX 1200 2026-04-04T00:20:00Z
    REC 2200 b
    REC 3200 c
    REC 60 d
    FIX 30 2026-04-04T00:56:50Z
    """
  replies = """
    ACCEPTED 2
    REJECTED 4 late
    ROLLOVER 7
    RESTART 8
    ACCEPTED 8
    TIME 3 600 2026-04-01T00:09:30.000Z 2026-04-04T00:10:00Z extrapolated a
    TIME 5 2200 2026-04-01T00:36:10.000Z 2026-04-04T00:36:40Z extrapolated b
    TIME 6 3200 2026-04-01T00:52:50.000Z 2026-04-04T00:53:20Z extrapolated c
    TIME 7 60 2026-04-01T01:08:46.000Z 2026-04-04T00:55:20Z extrapolated d
    """
  expect_truths_in_reach("bits=12 gap_s=1024", lines, replies)
}

test "a fix that was rejected on a withdrawn one's word is allowed for" {
  lines = """
    FIX 52800 2026-09-01T00:00:00Z
    REC 56400 a
    FIX 60000 2026-04-01T02:00:00Z
    REC 63600 b
    REC 3600 c
    FIX 3660 2026-04-05T00:01:00Z
    FIX 10860 2026-04-05T02:01:00Z
    """
  replies = """
    ACCEPTED 2
    REJECTED 4 early
    ROLLOVER 6
    REJECTED 7 early
    WITHDRAWN 2
    REINSTATED 7 conflict
    ACCEPTED 8
    TIME 3 56400 2026-04-04T20:27:44.000Z 2026-04-01T01:00:00Z extrapolated a
    TIME 5 63600 2026-04-04T22:27:44.000Z 2026-04-01T03:00:00Z extrapolated b
    TIME 6 3600 2026-04-05T00:00:00.000Z 2026-04-05T00:00:00Z extrapolated c
    """
  expect_truths_in_reach("bits=16 gap_s=7200", lines, replies)
}

// Line 3 is wrong, and no restart could hide above it. Line 5 is too soon to bear it out.
test "a rejected fix is allowed for, though it agrees with one that can't be right" {
  lines = """
    FIX 60000 2026-04-01T00:00:00Z
    FIX 64936 2026-04-03T23:50:00Z
    REC 600 a
    FIX 1200 2026-04-04T00:20:00Z
    """
  replies = """
    ACCEPTED 2
    REJECTED 3 late
    ROLLOVER 4
    REJECTED 5 late
    TIME 4 600 2026-04-01T01:42:16.000Z 2026-04-04T00:10:00Z estimated a
    """
  expect_truths_in_reach("bits=16 gap_s=7200", lines, replies)
}

// Line 6 adds about two seconds to the uncertainties of b and c.
test "a rejected fix that's too soon to bear another out is allowed for too" {
  lines = """
    FIX 60000 2026-04-01T00:00:00Z
    REC 63600 a
    REC 600 b
    FIX 1200 2026-04-04T00:20:00Z
    FIX 1260 2026-04-04T00:21:02Z
    REC 1800 c
    """
  replies = """
    ACCEPTED 2
    ROLLOVER 4
    REJECTED 5 late
    REJECTED 6 late
    TIME 3 63600 2026-04-01T01:00:00.000Z 2.722 estimated a
    TIME 4 600 2026-04-01T01:42:16.000Z 253668.134 estimated b
    TIME 7 1800 2026-04-01T02:02:16.000Z 253668.110 estimated c
    """
  expect_replies("bits=16 gap_s=7200", lines, replies)
}

// Lines 6 and 8 each fit the fixes that end up believed, so only b's range is widened.
test "a restart between two rejected fixes widens only the records between them" {
  lines = """
    FIX 20000 2026-04-01T00:00:00Z
    RESTART
    FIX 60000 2026-09-01T00:00:00Z
    REC 60600 a
    FIX 61200 2026-04-03T00:00:00Z
    REC 600 b
    FIX 1200 2026-04-05T00:00:00Z
    RESTART
    FIX 600 2026-04-09T00:00:00Z
    FIX 7800 2026-04-09T02:00:00Z
    """
  replies = """
    ACCEPTED 2
    RESTART 4
    LEAP 4
    ACCEPTED 4
    REJECTED 6 early
    ROLLOVER 7
    REJECTED 8 early
    RESTART 10
    REJECTED 10 early
    WITHDRAWN 4
    REINSTATED 10 conflict
    ACCEPTED 11
    RANGE 5 60600 2026-04-01T16:49:45.878Z 2026-04-08T22:07:47.349Z enclosed a
    RANGE 7 600 2026-04-01T17:09:45.638Z 2026-04-08T23:40:02.242Z enclosed b
    """
  expect_replies("bits=16 gap_s=7200", lines, replies)
}

// ## The clock's measured rate

const daily = "gap_s=100000 learn_s=86400"

test "records are counted on at the rate that the fixes measured" {
  lines = """
    FIX 1000 2026-04-01T00:00:00Z
    REC 44200 a
    FIX 87400 2026-04-02T00:00:10Z
    REC 130600 b
    REC 173800 c
    """
  replies = """
    ACCEPTED 2
    ACCEPTED 4
    TIME 3 44200 2026-04-01T12:00:05.000Z 5.643 interpolated a
    TIME 5 130600 2026-04-02T12:00:15.000Z 15.642 estimated b
    TIME 6 173800 2026-04-03T00:00:20.000Z 29.282 estimated c
    """
  expect_replies(daily, lines, replies)
}

test "with learn_s=0, nothing is measured" {
  lines = """
    FIX 1000 2026-04-01T00:00:00Z
    FIX 87400 2026-04-02T00:00:10Z
    REC 130600 b
    """
  replies = """
    ACCEPTED 2
    ACCEPTED 3
    TIME 4 130600 2026-04-02T12:00:10.000Z 10.643 estimated b
    """
  expect_replies("gap_s=100000 learn_s=0", lines, replies)
}

test "a record is counted on to a restart at the rate, and back to one without it" {
  lines = """
    FIX 200000 2026-04-01T00:00:00Z
    FIX 286400 2026-04-02T00:00:10Z
    REC 329600 a
    REC 600 b
    FIX 22200 2026-04-09T06:00:00Z
    """
  replies = """
    ACCEPTED 2
    ACCEPTED 3
    RESTART 5
    ACCEPTED 6
    TIME 4 329600 2026-04-02T12:00:15.000Z 15.642 extrapolated a
    TIME 5 600 2026-04-09T00:00:00.000Z 6.323 extrapolated b
    """
  expect_replies(daily, lines, replies)
}

test "a fix that's too soon or rejected measures nothing" {
  lines = """
    FIX 1000 2026-04-01T00:00:00Z
    FIX 87399 2026-04-02T00:00:09Z
    REC 109000 a
    REC 130600 b
    FIX 173800 2026-04-03T00:00:16Z
    FIX 217000 2026-04-03T12:00:14Z
    FIX 260200 2026-04-04T03:00:00Z
    REC 303400 c
    """
  replies = """
    ACCEPTED 2
    ACCEPTED 3
    TIME 4 109000 2026-04-02T06:00:10.000Z 6.323 estimated a
    ACCEPTED 6
    TIME 5 130600 2026-04-02T12:00:13.000Z 7.644 interpolated b
    ACCEPTED 7
    REJECTED 8 late
    TIME 9 303400 2026-04-04T12:00:22.000Z 27.282 estimated c
    """
  expect_replies("{daily} hold=1", lines, replies)
}

test "the latest rate is used, and a tie is rounded to even" {
  lines = """
    FIX 1000 2026-04-01T00:00:00Z
    FIX 87400 2026-04-02T00:00:10Z
    FIX 173800 2026-04-03T00:00:10.001Z
    REC 217000 a
    REC 303400 b
    """
  replies = """
    ACCEPTED 2
    ACCEPTED 3
    ACCEPTED 4
    TIME 5 217000 2026-04-03T12:00:10.001Z 10.643 estimated a
    TIME 6 303400 2026-04-04T12:00:10.003Z 27.925 estimated b
    """
  expect_replies(daily, lines, replies)
}

test "a rate beyond drift_ppm moves a time no further than its bounds" {
  lines = """
    FIX 1000 2026-04-01T00:00:00Z
    FIX 1600 2026-04-01T00:10:02Z
    REC 1900 a
    REC 7600 b
    """
  replies = """
    ACCEPTED 2
    ACCEPTED 3
    TIME 4 1900 2026-04-01T00:15:03.000Z 3.062 estimated a
    TIME 5 7600 2026-04-01T01:50:05.202Z 6.404 estimated b
    """
  expect_replies("gap_s=100000 learn_s=600", lines, replies)
}

test "a reinstated fix becomes the mark, and measures nothing" {
  lines = """
    FIX 100000 2026-04-01T00:00:00Z
    FIX 143200 2026-04-01T12:00:05Z
    FIX 186400 2026-04-02T00:00:10Z
    REC 229600 a
    FIX 272800 2026-04-03T01:00:00Z
    FIX 316000 2026-04-03T13:00:00Z
    REC 359200 b
    """
  replies = """
    ACCEPTED 2
    ACCEPTED 3
    ACCEPTED 4
    REJECTED 6 late
    REINSTATED 6 conflict
    ACCEPTED 7
    RANGE 5 229600 2026-04-02T00:00:09.000Z 2026-04-03T01:00:01.000Z disputed a
    TIME 8 359200 2026-04-04T01:00:05.000Z 15.642 estimated b
    """
  expect_replies("gap_s=43200 learn_s=86400", lines, replies)
}

test "learn_s may be no more than 100,000,000" {
  expect_refused("gap_s=100000 learn_s=100000001", "ERROR 1 learn_s is out of range")
}

// Line 7 is a day past line 3, but the outage isn't measured. Line 10 measures 4 seconds a day.
test "a rate outlasts a restart, and the next is measured from the new run's first fix" {
  lines = """
    FIX 200000 2026-04-01T00:00:00Z
    FIX 286400 2026-04-02T00:00:10Z
    FIX 43200 2026-04-09T00:00:00Z
    REC 64800 a
    REC 86400 b
    FIX 86400 2026-04-09T12:00:02Z
    REC 108000 c
    REC 129600 d
    FIX 129600 2026-04-10T00:00:04Z
    REC 172800 e
    """
  replies = """
    ACCEPTED 2
    ACCEPTED 3
    RESTART 4
    ACCEPTED 4
    TIME 5 64800 2026-04-09T06:00:02.500Z 8.822 estimated a
    ACCEPTED 7
    TIME 6 86400 2026-04-09T12:00:02.000Z 2.002 interpolated b
    TIME 8 108000 2026-04-09T18:00:04.500Z 8.822 estimated c
    ACCEPTED 10
    TIME 9 129600 2026-04-10T00:00:04.000Z 2.002 interpolated d
    TIME 11 172800 2026-04-10T12:00:06.000Z 12.642 estimated e
    """
  expect_replies("{daily} hold=1", lines, replies)
}

test "a withdrawn fix leaves no rate behind" {
  lines = """
    FIX 200000 2026-04-01T00:00:00Z
    FIX 286400 2026-04-02T00:00:10Z
    REC 329600 a
    FIX 43200 2026-09-01T00:00:00Z
    FIX 86400 2026-04-09T00:00:00Z
    FIX 129600 2026-04-09T12:00:00Z
    REC 172800 b
    """
  replies = """
    ACCEPTED 2
    LEAP 3
    ACCEPTED 3
    RESTART 5
    ACCEPTED 5
    REJECTED 6 early
    WITHDRAWN 5
    REINSTATED 6 conflict
    ACCEPTED 7
    TIME 4 329600 2026-04-02T12:00:15.000Z 15.642 extrapolated a
    TIME 8 172800 2026-04-10T00:00:05.000Z 15.642 estimated b
    """
  expect_replies("gap_s=43200 learn_s=86400", lines, replies)
}

// Line 6 measures 4 seconds a day from line 5, which is too late for record a.
test "a hidden restart isn't measured, and the fix that reveals it measures from the new mark" {
  lines = """
    FIX 100000 2026-04-01T00:00:00Z
    FIX 186400 2026-04-02T00:00:10Z
    REC 229600 a
    FIX 400000 2026-04-20T00:00:00Z
    FIX 486400 2026-04-21T00:00:04Z
    REC 529600 b
    """
  replies = """
    ACCEPTED 2
    ACCEPTED 3
    LEAP 5
    REJECTED 5 late
    REINSTATED 5 restart
    ACCEPTED 6
    TIME 4 229600 2026-04-02T12:00:15.000Z 15.642 extrapolated a
    TIME 7 529600 2026-04-21T12:00:06.000Z 12.642 estimated b
    """
  expect_replies("gap_s=86400 learn_s=86400", lines, replies)
}

test "after a conflict, a fix exactly learn_s past the reinstated one measures a rate" {
  lines = """
    FIX 300001 2026-04-01T00:00:00Z
    FIX 559201 2026-04-02T00:00:00Z
    REC 688801 a
    FIX 818402 2026-04-03T01:00:00Z
    FIX 1077602 2026-04-04T01:00:05Z
    FIX 1336802 2026-04-05T01:00:16Z
    REC 1466402 b
    """
  replies = """
    ACCEPTED 2
    ACCEPTED 3
    REJECTED 5 late
    REINSTATED 5 conflict
    ACCEPTED 6
    RANGE 4 688801 2026-04-01T23:59:59.000Z 2026-04-03T01:00:01.000Z disputed a
    ACCEPTED 7
    TIME 8 1466402 2026-04-05T13:00:20.000Z 13.976 estimated b
    """
  expect_replies("hz=3 gap_s=86400 learn_s=172800", lines, replies)
}

// ## Salvage

test "no more than 1,000 lines may be set aside" {
  expect_refused("gap_s=1200 salvage=1001", "ERROR 1 salvage is out of range")
}

test "a torn line comes back between the records on either side of it" {
  lines = """
    FIX 5000 2026-04-01T00:00:00Z
    REC 5600 a
    FIX 6200 2026-04-01T00:20:00Z
    REC 6800 b
    REC 74REC 600 c
    REC 1200 d
    FIX 1800 2026-04-05T00:00:00Z
    """
  replies = """
    ACCEPTED 2
    ACCEPTED 4
    TIME 3 5600 2026-04-01T00:10:00.000Z 2.122 interpolated a
    RESTART 7
    ACCEPTED 8
    TIME 5 6800 2026-04-01T00:30:00.000Z 2.122 extrapolated b
    DAMAGED 6 2026-04-01T00:29:57.878Z 2026-04-04T23:50:02.122Z torn REC 74REC 600 c
    TIME 7 1200 2026-04-04T23:50:00.000Z 2.122 extrapolated d
    """
  expect_replies("gap_s=1200 salvage=10", lines, replies)
}

test "a fix with a record joined to it is torn, and one that's cut short is only rejected" {
  lines = """
    FIX 5000 2026-04-01T00:00:00Z
    FIX 5600 2026-04-01T00:REC 600 temp=-51.3
    REC 1200 b
    FIX 1500 2026-04-04T23:
    FIX 1800 2026-04-05T00:00:00Z
    """
  replies = """
    ACCEPTED 2
    RESTART 4
    REJECTED 5 unreadable
    ACCEPTED 6
    DAMAGED 3 2026-03-01T00:00:00.000Z 2026-04-04T23:50:02.122Z torn {lines.lines()[1]}
    TIME 4 1200 2026-04-04T23:50:00.000Z 2.122 extrapolated b
    """
  expect_replies("gap_s=1200 salvage=10", lines, replies)
}

test "without salvage, a record that's joined to a fix ends the stream" {
  lines = """
    FIX 5000 2026-04-01T00:00:00Z
    REC 5600 mode=REC 2
    FIX 6200 2026-04-01T00:20:00ZREC 600 temp=-51.3
    REC 1200 b
    """
  replies = """
    ACCEPTED 2
    TIME 3 5600 2026-04-01T00:10:00.000Z 2.122 estimated mode=REC 2
    """
  error = "ERROR 4 a record is joined to the fix"
  expect_replies("gap_s=1200", lines, replies, last_reply: error)
}

test "once the allowance is used up, lines are treated as without it" {
  lines = """
    FIX 5000 2026-04-01T00:00:00Z
    REC 5600 a
    RE
    REC 6800 b
    REC 269544 c
    REC 8000 d
    RESTA
    """
  replies = """
    ACCEPTED 2
    LEAP 6
    RESTART 7
    LEAP 7
    TIME 3 5600 2026-04-01T00:10:00.000Z 2.122 estimated a
    DAMAGED 4 2026-04-01T00:09:57.878Z 2026-04-01T00:30:02.362Z torn RE
    TIME 5 6800 2026-04-01T00:30:00.000Z 2.362 estimated b
    TIME 6 269544 2026-04-04T01:29:04.000Z 54.921 estimated c
    RANGE 7 8000 2026-04-04T03:41:27.489Z 2026-12-01T00:00:00.000Z estimated d
    """
  error = "ERROR 8 expected REC, FIX, RESTART or END"
  expect_replies("gap_s=1200 salvage=1", lines, replies, last_reply: error)
}

const whole_deployment = "2026-03-01T00:00:00.000Z 2026-12-01T00:00:00.000Z"

test "with no records, damaged lines come back in order, with the deployment's dates" {
  replies = "DAMAGED 2 {whole_deployment} torn  RE \nDAMAGED 4 {whole_deployment} torn FIX"
  expect_replies("gap_s=1200 salvage=2", " RE \r\n\nFIX", replies)
}

test "a damaged line's range goes past until if the last record's does" {
  replies = """
    ACCEPTED 2
    TIME 3 5600 2026-12-01T00:09:00.000Z 2.122 estimated a
    DAMAGED 4 2026-12-01T00:08:57.878Z 2026-12-01T00:09:02.122Z torn RE
    """
  expect_replies("gap_s=1200 salvage=1", "FIX 5000 2026-11-30T23:59:00Z\nREC 5600 a\nRE", replies)
}

test "the first line is never set aside" {
  with_server(() => {
    expect send("a", "LOG{header} salvage=10\n") == "ERROR 1 the first line must be LOGGER\n"
  })
}

test "damage at both ends, and a counter that outlasts the deployment, take no room in the buffer" {
  lines = """
    REC 5000 {"x".repeat(5_000)}
    FIX 5600 2026-04-01T00:00:00Z
    REC 6200 a
    REC 1073748624 b
    REC 7400 c
    FIX
    """
  replies = """
    ACCEPTED 3
    DAMAGED 2 2026-03-01T00:00:00.000Z 2026-04-01T00:10:02.122Z long REC 5000 {"x".repeat(4_087)}
    TIME 4 6200 2026-04-01T00:10:00.000Z 2.122 estimated a
    DAMAGED 5 2026-04-01T00:09:57.878Z 2026-04-01T00:30:02.362Z impossible REC 1073748624 b
    TIME 6 7400 2026-04-01T00:30:00.000Z 2.362 estimated c
    DAMAGED 7 2026-04-01T00:29:57.638Z 2026-12-01T00:00:00.000Z torn FIX
    """
  expect_replies("gap_s=1200 salvage=10 hold=1", lines, replies)
}

test "each reason uses up the allowance, and then ends the stream" {
  (line, reason, error) = each(
    ("REC 9223372036854775808 x", "torn", "the counter must be a whole number"),
    ("REC -1 x", "impossible", "the counter doesn't fit in its bits"),
    ("FIX 4294967296 garbled", "impossible", "the counter doesn't fit in its bits"),
    ("x".repeat(4_097)[..], "long", "the line is too long"),
  )
  damaged = "DAMAGED 2 {whole_deployment} {reason} {line.first_bytes(4_096)}"
  with_server(() => {
    expect send("a", "{header} salvage=1\n{line}\n{line}\n")
      == "READY\n{damaged}\nERROR 3 {error}\n"
  })
}

test "the line after a long one begins at its ending, however that arrives" {
  size = each(4_096, 4_097, 8_191, 8_192, 8_193, 100_000)
  (ending, rest) = each(("\n", ""), ("\r\n", ""), ("\r", "\n"), ("", "\r\n"))
  damaged = "DAMAGED 2 {whole_deployment} {if size > 4_096 { "long" } else { "torn" }}"
  with_server(() => {
    expect send("a", "{header} salvage=1\n{"x".repeat(size)}{ending}") == "READY\n"
    expect send("a", "{rest}FIX 1 garbled\nEND\n")
      == "REJECTED 3 unreadable\n{damaged} {"x".repeat(4_096)}\nDONE\n"
  })
}

test "a long line comes back though a shutdown or a silence cuts it short" {
  (is_shutdown, error) =
    each((true, "the server is shutting down"), (false, "nothing came for too long"))

  // One byte over could be the CR of a line ending, so that's an unfinished line like any other.
  damaged = "DAMAGED 2 {whole_deployment} long {"x".repeat(4_096)}\n"
  size = each(4_097, 4_098, 8_192, 10_000)
  with_server(() => {
    expect send("a", "{header} salvage=1\n{"x".repeat(size)}") == "READY\n"
    if is_shutdown { shut_down() } else { wait(25h) }
    expect send("a", "") == "{if size == 4_097 { "" } else { damaged }}ERROR 2 {error}\n"
  })
}

test "a record's counter that's too high is stray, and so is a fix's that's too low" {
  lines = """
    FIX 5000 2026-04-01T00:00:00Z
    REC 5600 a
    REC 268344 b
    REC 6800 c
    FIX 74 2026-04-01T00:40:00Z
    REC 8000 d
    FIX 8600 2026-04-01T01:00:00Z
    """
  replies = """
    ACCEPTED 2
    ACCEPTED 8
    TIME 3 5600 2026-04-01T00:10:00.000Z 2.122 interpolated a
    DAMAGED 4 2026-04-01T00:09:57.878Z 2026-04-01T00:30:02.362Z stray REC 268344 b
    TIME 5 6800 2026-04-01T00:30:00.000Z 2.362 interpolated c
    DAMAGED 6 2026-04-01T00:29:57.638Z 2026-04-01T00:50:02.122Z stray FIX 74 2026-04-01T00:40:00Z
    TIME 7 8000 2026-04-01T00:50:00.000Z 2.122 interpolated d
    """
  expect_replies("gap_s=1200 salvage=10", lines, replies)
}

test "a real restart and a real leap are believed" {
  lines = """
    REC 1200 a
    REC 600 b
    REC 1200 c
    REC 2500 d
    REC 3100 e
    FIX 3700 2026-04-01T00:00:00Z
    """
  replies = """
    RESTART 3
    LEAP 5
    ACCEPTED 7
    RANGE 2 1200 2026-03-01T00:00:00.000Z 2026-03-31T22:58:22.742Z enclosed a
    TIME 3 600 2026-03-31T23:08:20.000Z 2.622 extrapolated b
    TIME 4 1200 2026-03-31T23:18:20.000Z 2.502 extrapolated c
    TIME 5 2500 2026-03-31T23:40:00.000Z 2.242 extrapolated d
    TIME 6 3100 2026-03-31T23:50:00.000Z 2.122 extrapolated e
    """
  expect_replies(each("gap_s=1200 salvage=10", "gap_s=1200"), lines, replies)
}

test "a stray at a rollover, and a counter that's too wide and leaves a leap behind" {
  lines = """
    FIX 64400 2026-04-01T00:00:00Z
    REC 65000 a
    REC 32832 b
    REC 664 c
    REC 65536 d
    REC 2464 e
    FIX 3064 2026-04-01T01:10:00Z
    """
  replies = """
    ACCEPTED 2
    ROLLOVER 5
    LEAP 7
    ACCEPTED 8
    TIME 3 65000 2026-04-01T00:10:00.000Z 2.122 interpolated a
    DAMAGED 4 2026-04-01T00:09:57.878Z 2026-04-01T00:30:02.362Z stray REC 32832 b
    TIME 5 664 2026-04-01T00:30:00.000Z 2.362 interpolated c
    DAMAGED 6 2026-04-01T00:29:57.638Z 2026-04-01T01:00:02.122Z impossible REC 65536 d
    TIME 7 2464 2026-04-01T01:00:00.000Z 2.122 interpolated e
    """
  expect_replies("gap_s=1200 salvage=10 bits=16", lines, replies)
}

test "a wrong counter is believed if the line after it is torn" {
  replies = """
    ACCEPTED 2
    LEAP 3
    RESTART 5
    LEAP 5
    TIME 3 267744 2026-04-04T00:59:04.000Z 54.561 estimated a
    DAMAGED 4 2026-04-04T00:58:09.439Z 2026-12-01T00:00:00.000Z torn RE
    RANGE 5 6800 2026-04-04T02:51:28.089Z 2026-12-01T00:00:00.000Z estimated b
    """
  lines = "FIX 5000 2026-04-01T00:00:00Z\nREC 267744 a\nRE\nREC 6800 b"
  expect_replies("gap_s=1200 salvage=10", lines, replies)
}

const leaping = "FIX 5000 2026-04-01T00:00:00Z\nREC 267744 a\n"

test "a line in doubt gets no replies until one comes that isn't blank" {
  next = each("RESTART\n", "REC 268000 b\n", "REC -1\n", "RE\n", "x".repeat(5_000)[..])
  with_server(() => {
    expect send("a", "{header} salvage=1\n{leaping}\n \n") == "READY\nACCEPTED 2\n"
    expect send("a", next) == "LEAP 3\n"
  })
}

test "a fix with a record joined to it settles the line in doubt, and uses up the allowance" {
  lines = """
    FIX 5000 2026-04-01T00:00:00Z
    REC 600 a
    FIX 1200 2026-04-REC 1800 b
    FIX 2400 2026-04-05T00:00:00Z
    FIX 30REC 3600 c
    """
  replies = """
    ACCEPTED 2
    RESTART 3
    LEAP 5
    ACCEPTED 5
    TIME 3 600 2026-04-04T23:30:00.000Z 2.362 extrapolated a
    DAMAGED 4 2026-04-04T23:29:57.638Z 2026-12-01T00:00:00.000Z torn FIX 1200 2026-04-REC 1800 b
    """
  error = "ERROR 6 the counter must be a whole number"
  expect_replies("gap_s=1200 salvage=1", lines, replies, last_reply: error)
}

test "no line is in doubt without room to set it aside" {
  with_server(() => {
    expect send("a", "{header}\n{leaping}") == "READY\nACCEPTED 2\nLEAP 3\n"
    expect send("b", "{header} salvage=1\nRE\n{leaping}") == "READY\nACCEPTED 3\nLEAP 4\n"
  })
}

test "a line in doubt is believed, and those set aside come back, however the stream ends" {
  replies = """
    LEAP 4
    DAMAGED 2 2026-03-01T00:00:00.000Z 2026-04-04T00:59:58.561Z torn RE
    TIME 4 267744 2026-04-04T00:59:04.000Z 54.561 estimated a
    """
  last_line =
    each("DONE", "ERROR 5 the server is shutting down", "ERROR 5 nothing came for too long")
  with_server(() => {
    expect send("a", "{header} salvage=2\nRE\n{leaping}EN") == "READY\nACCEPTED 3\n"
    if last_line.ends_with("down") { shut_down() }
    if last_line.ends_with("long") { wait(25h) }
    expect send("a", if last_line == "DONE" { "D\n" } else { "" }) == "{replies}\n{last_line}\n"
  })
}

test "the README's salvage" {
  lines = """
    FIX 5000 2026-04-01T00:00:00Z
    REC 5600 temp=-41.5
    REC 268344 temp=-42.0
    REC 6800 temp=-42.3
    FIX 7400 2026-04-01T00:40:00Z
    REC 80REC 600 temp=-51.3
    REC 1200 temp=-50.9
    FIX 1800 2026-04-05T00:00:00Z
    """
  replies = """
    ACCEPTED 2
    ACCEPTED 6
    TIME 3 5600 2026-04-01T00:10:00.000Z 2.122 interpolated temp=-41.5
    DAMAGED 4 2026-04-01T00:09:57.878Z 2026-04-01T00:30:02.122Z stray REC 268344 temp=-42.0
    TIME 5 6800 2026-04-01T00:30:00.000Z 2.122 interpolated temp=-42.3
    RESTART 8
    ACCEPTED 9
    DAMAGED 7 2026-04-01T00:29:57.878Z 2026-04-04T23:50:02.122Z torn REC 80REC 600 temp=-51.3
    TIME 8 1200 2026-04-04T23:50:00.000Z 2.122 extrapolated temp=-50.9
    """
  expect_replies("gap_s=1200 salvage=10", lines, replies)
}

// Line 4 should have read 8643000, so line 5 seems to add a run of 100 days.
test "a count that the fixes have overruled makes no later line impossible" {
  lines = """
    FIX 0 2026-03-02T00:00:00Z
    FIX 8642400 2026-06-10T00:40:00Z
    REC 8645048 a
    REC 8643600 b
    REC 8644200 c
    FIX 8726400 2026-06-11T00:00:00Z
    FIX 8812800 2026-06-12T00:00:00Z
    FIX 15120000 2026-08-24T00:00:00Z
    REC 15120600 d
    REC 40000000 e
    """
  replies = """
    ACCEPTED 2
    LEAP 3
    ACCEPTED 3
    RESTART 5
    LEAP 5
    LEAP 7
    REJECTED 7 early
    LEAP 8
    REINSTATED 7 conflict
    ACCEPTED 8
    RANGE 4 8645048 2026-03-01T00:00:00.000Z 2026-06-11T00:00:01.000Z disputed a
    RANGE 5 8643600 2026-06-10T00:39:59.000Z 2026-06-11T00:00:01.000Z disputed b
    RANGE 6 8644200 2026-06-10T00:39:59.000Z 2026-06-11T00:00:01.000Z disputed c
    LEAP 9
    ACCEPTED 9
    TIME 10 15120600 2026-08-24T00:10:00.000Z 2.122 estimated d
    DAMAGED 11 2026-08-24T00:09:57.878Z 2026-12-01T00:00:00.000Z impossible REC 40000000 e
    """
  expect_replies("salvage=10", lines, replies)
}

// Record b has the last counter that fits.
test "after a withdrawal, the deployment's length is counted from the reinstated fix" {
  lines = """
    FIX 20000000 2026-03-02T00:00:00Z
    FIX 28640000 2026-03-03T00:00:00Z
    FIX 37280000 2026-06-11T00:00:00Z
    REC 45920000 a
    REC 52404753 b
    REC 52404754 c
    """
  replies = """
    ACCEPTED 2
    REJECTED 3 early
    WITHDRAWN 2
    REINSTATED 3 conflict
    ACCEPTED 4
    TIME 5 45920000 2026-09-19T00:00:00.000Z 1730.347 estimated a
    TIME 6 52404753 2026-12-03T01:19:13.000Z 3027.557 estimated b
    """
  error = "ERROR 7 the counter has run for longer than the deployment"
  expect_replies("gap_s=8640000", lines, replies, last_reply: error)
}

// ## Damaged streams, against a plain model of salvage

// Its counter has 1,024 readings, and can count 3,601 ticks in the deployment.
const brief = "LOGGER from=2026-03-01T00:00:00Z until=2026-03-01T01:00:00Z"
const brief_settings = "bits=10 gap_s=60 drift_ppm=0"
const brief_from = 1_772_323_200_000
const brief_until = brief_from + 3_600_000

// A logger that restarts now and then. About `damage` in 100 of its lines are spoiled or lost.
fn damaged_stream(seed: u64, damage: Int) -> List<Text> {
  var rng = random.new(seed), lines = List<Text>(), reading = rng.below(1_024), seconds = 0
  for _ in 0..rng.below(60) {
    pause = [0, 60, rng.below(61), rng.below(61)][rng.below(4)]
    has_restarted = rng.below(12) == 0
    if has_restarted and rng.below(3) == 0 { lines.push("RESTART") }
    if rng.below(10) == 0 { lines.push(" ") }
    reading = if has_restarted { pause } else { (reading + pause) % 1_024 }
    seconds += pause

    harm = if rng.below(100) < damage { some(rng.below(10)) } else { none }
    counter = if harm is some(0..=5) { reading ^ (1 << rng.below(11)) } else { reading }
    fixed = time.format(Moment.from_ms(brief_from + 1_000 * seconds))
    line = if rng.below(4) == 0 { "FIX {counter} {fixed}" } else { "REC {counter} v{lines.size}" }
    match harm {
      some(6) => {}
      some(7) => lines.push(line.first_bytes(rng.below(line.size)))
      some(8) => lines.push("{["REC 7", "FIX 7 ", "FIX 7 2026-03-"][rng.below(3)]}{line}")
      some(9) => lines.push(line.pad_end(4_090 + rng.below(20), '.'))
      else => lines.push(line)
    }
  }

  lines
}

fn counter_in(line: Str) -> Int? {
  ["REC" | "FIX", counter, ..] = line.split(' ').list() else return none
  is_joined = line.starts_with("FIX") and line.contains("REC ")
  if line.size > 4_096 or is_joined { none } else { counter.to_int() }
}

// What's known of the counter after the lines that are believed.
data Count { last: Int? = none, is_noted: Bool = false, total: Int = 0 }
data Counted { ticks: Int, is_restart: Bool, is_possible: Bool, after: Count }

fn Count.to(self, counter: Int) -> Counted {
  ahead = (counter - (@last else counter)).floor_mod(1_024)
  is_restart = @is_noted or (counter < (@last else counter) and ahead > 60)
  ticks = if is_restart and @last is not none { counter } else { ahead }
  after = Count { last: counter, total: @total + ticks }
  Counted { ticks, is_restart, is_possible: 0 <= counter < 1_024 and after.total <= 3_601, after }
}

// Why the first of these lines is damaged, if it is.
fn Count.damage_in(self, lines: [Text]) -> Str? {
  if lines[0].size > 4_096 { return "long" }
  if lines[0].is_blank() or lines[0] == "RESTART" { return none }
  counter = counter_in(lines[0]) else return "torn"
  own = @to(counter)
  if not own.is_possible { return "impossible" }
  if not own.is_restart and own.ticks <= 60 { return none }

  next = try counter_in(try lines[1..].first_where(line => not line.is_blank()))
  without = @to(next)
  if not without.is_possible or without.is_restart or without.ticks > 120 { return none }
  for tick in 0..=without.ticks {
    if ((try @last) + tick) % 1_024 == counter { return none }
  }

  if own.ticks > 60 or own.after.to(next).ticks > 60 { "stray" } else { none }
}

data Aside { line: Int, reason: Text, text: Text }

// The line of the fix that the one on `line` got reinstated in a conflict, if it did.
fn conflict_ended_by(line: Int, replies: [Text]) -> Int? {
  at = try replies.find("ACCEPTED {line}")
  ["REINSTATED", earlier, "conflict"] = replies[at - 1].words().list() else return none
  earlier.to_int()
}

// `replies` only show which counts have been overruled.
fn lines_set_aside(lines: [Text], allowance: Int, replies: [Text] = []) -> List<Aside> {
  var count = Count {}, aside = List<Aside>(), totals = List<Int>()
  for at, line in lines {
    if aside.size == allowance { break }
    if count.damage_in(lines[at..]) is some(reason) {
      aside.push(Aside { line: at + 2, reason, text: line.first_bytes(4_096) })
    } else if counter_in(line) is some(counter) {
      count = count.to(counter).after
    } else if line == "RESTART" {
      count.is_noted = true
    }

    if conflict_ended_by(at + 2, replies) is some(fix) { count.total -= totals[fix - 2] }
    totals.push(count.total)
  }

  aside
}

// Adds the DAMAGED lines to the replies that the stream got with those lines blank.
fn with_damaged(replies: [Text], aside: [Aside]) -> List<Text> {
  records = replies.filter_map(reply => dated(reply))
  var all = copy replies
  for each in aside {
    above = records.last_where(record => record.line < each.line)
    below = records.first_where(record => record.line > each.line)
    earliest = above?.earliest else brief_from
    latest = below?.latest else max(brief_until, above?.latest else brief_until)
    expect earliest <= latest

    when = [earliest, latest].map(ms => time.format(Moment.from_ms(ms))).join(" ")
    at = all.find_where(reply => dated(reply) is some(record) and record.line > each.line)
    all.insert(at else (all.size - 1), "DAMAGED {each.line} {when} {each.reason} {each.text}")
  }

  all
}

fn replies_to(connection: Str, settings: Str, lines: [Text]) -> List<Text> {
  send(connection, "{brief} {brief_settings} {settings}\n{lines.join("\n")}\nEND\n")
    .lines()
    .map(line => "{line}")
}

type Few = Int where 1 <= it <= 12

test "a damaged stream is answered as if the lines set aside were blank, and those come back" (
  seed: u64,
  allowance: Few,
  hold: Few,
) {
  lines = damaged_stream(seed, damage: 20)
  with_server(() => {
    replies = replies_to("a", "hold={hold} salvage={allowance}", lines)
    aside = lines_set_aside(lines, allowance, replies)
    var blanked = copy lines
    for each in aside { blanked[each.line - 2] = "" }

    expect replies == with_damaged(replies_to("b", "hold={hold}", blanked), aside)
  })
}

test "those streams have every kind of damage" {
  aside = List.filled_by(100, seed => lines_set_aside(damaged_stream(u64(seed), 20), 12)).join([])
  reason = each("torn", "long", "impossible", "stray")
  expect aside.count(each => each.reason == reason) >= 15
}

test "salvage changes nothing in a stream with no leap and no error" (seed: u64, hold: Few) {
  lines = damaged_stream(seed, damage: each(0, 3))
  with_server(() => {
    plain = replies_to("a", "hold={hold}", lines)
    if not plain.any(reply => reply.starts_with("LEAP") or reply.starts_with("ERROR")) {
      expect replies_to("b", "hold={hold} salvage=1000", lines) == plain
    }
  })
}

// Leaves out a reply's times, which are its fourth and fifth words, or a damaged line's third and
// fourth.
fn without_times(reply: Str) -> Text {
  words = reply.split(' ').list()
  if dated(reply) is not none { return (words[..3] + words[5..]).join(" ") }
  if words[0] == "DAMAGED" { (words[..2] + words[4..]).join(" ") } else { reply }
}

test "learn_s changes nothing but times, even in a damaged stream" (
  seed: u64,
  hold: Few,
  learn_s: Few,
) {
  lines = damaged_stream(seed, damage: 20)
  settings = "hold={hold} salvage=12"
  with_server(() => {
    expect replies_to("a", "{settings} learn_s={10 * learn_s}", lines).map(without_times)
      == replies_to("b", settings, lines).map(without_times)
  })
}
