// Damaged lines: which are set aside, and how they come back.
import server/scenarios { wait }
import ./client { expect_refused, expect_replies, header, send, shut_down, with_server }

with scenarios

test "no more than 1,000 lines may be set aside" {
  expect_refused("gap_s=1200 salvage=1001", "ERROR 1 salvage is out of range")
}

test "a torn line comes back between the records on either side of it" {
  lines = """
    FIX 5000 2026-04-01T00:00:00Z
    REC 5600 a
    FIX 6200 2026-04-01T00:20:00Z
    REC 6800 b
    REC 74REC 600 c
    REC 1200 d
    FIX 1800 2026-04-05T00:00:00Z
    """
  replies = """
    ACCEPTED 2
    ACCEPTED 4
    TIME 3 5600 2026-04-01T00:10:00.000Z 2.122 interpolated a
    RESTART 7
    ACCEPTED 8
    TIME 5 6800 2026-04-01T00:30:00.000Z 2.122 extrapolated b
    DAMAGED 6 2026-04-01T00:29:57.878Z 2026-04-04T23:50:02.122Z torn REC 74REC 600 c
    TIME 7 1200 2026-04-04T23:50:00.000Z 2.122 extrapolated d
    """
  expect_replies("gap_s=1200 salvage=10", lines, replies)
}

test "a fix with a record joined to it is torn, and one that's cut short is only rejected" {
  lines = """
    FIX 5000 2026-04-01T00:00:00Z
    FIX 5600 2026-04-01T00:REC 600 temp=-51.3
    REC 1200 b
    FIX 1500 2026-04-04T23:
    FIX 1800 2026-04-05T00:00:00Z
    """
  replies = """
    ACCEPTED 2
    RESTART 4
    REJECTED 5 unreadable
    ACCEPTED 6
    DAMAGED 3 2026-03-01T00:00:00.000Z 2026-04-04T23:50:02.122Z torn {lines.lines()[1]}
    TIME 4 1200 2026-04-04T23:50:00.000Z 2.122 extrapolated b
    """
  expect_replies("gap_s=1200 salvage=10", lines, replies)
}

test "without salvage, a record that's joined to a fix ends the stream" {
  lines = """
    FIX 5000 2026-04-01T00:00:00Z
    REC 5600 mode=REC 2
    FIX 6200 2026-04-01T00:20:00ZREC 600 temp=-51.3
    REC 1200 b
    """
  replies = """
    ACCEPTED 2
    TIME 3 5600 2026-04-01T00:10:00.000Z 2.122 estimated mode=REC 2
    """
  error = "ERROR 4 a record is joined to the fix"
  expect_replies("gap_s=1200", lines, replies, last_reply: error)
}

test "once the allowance is used up, lines are treated as without it" {
  lines = """
    FIX 5000 2026-04-01T00:00:00Z
    REC 5600 a
    RE
    REC 6800 b
    REC 269544 c
    REC 8000 d
    RESTA
    """
  replies = """
    ACCEPTED 2
    LEAP 6
    RESTART 7
    LEAP 7
    TIME 3 5600 2026-04-01T00:10:00.000Z 2.122 estimated a
    DAMAGED 4 2026-04-01T00:09:57.878Z 2026-04-01T00:30:02.362Z torn RE
    TIME 5 6800 2026-04-01T00:30:00.000Z 2.362 estimated b
    TIME 6 269544 2026-04-04T01:29:04.000Z 54.921 estimated c
    RANGE 7 8000 2026-04-04T03:41:27.489Z 2026-12-01T00:00:00.000Z estimated d
    """
  error = "ERROR 8 expected REC, FIX, RESTART or END"
  expect_replies("gap_s=1200 salvage=1", lines, replies, last_reply: error)
}

const whole_deployment = "2026-03-01T00:00:00.000Z 2026-12-01T00:00:00.000Z"

test "with no records, damaged lines come back in order, with the deployment's dates" {
  replies = "DAMAGED 2 {whole_deployment} torn  RE \nDAMAGED 4 {whole_deployment} torn FIX"
  expect_replies("gap_s=1200 salvage=2", " RE \r\n\nFIX", replies)
}

test "a damaged line's range goes past until if the last record's does" {
  replies = """
    ACCEPTED 2
    TIME 3 5600 2026-12-01T00:09:00.000Z 2.122 estimated a
    DAMAGED 4 2026-12-01T00:08:57.878Z 2026-12-01T00:09:02.122Z torn RE
    """
  expect_replies("gap_s=1200 salvage=1", "FIX 5000 2026-11-30T23:59:00Z\nREC 5600 a\nRE", replies)
}

test "the first line is never set aside" {
  with_server(() => {
    expect send("a", "LOG{header} salvage=10\n") == "ERROR 1 the first line must be LOGGER\n"
  })
}

test "damage at both ends, and a counter that outlasts the deployment, take no room in the buffer" {
  lines = """
    REC 5000 {"x".repeat(5_000)}
    FIX 5600 2026-04-01T00:00:00Z
    REC 6200 a
    REC 1073748624 b
    REC 7400 c
    FIX
    """
  replies = """
    ACCEPTED 3
    DAMAGED 2 2026-03-01T00:00:00.000Z 2026-04-01T00:10:02.122Z long REC 5000 {"x".repeat(4_087)}
    TIME 4 6200 2026-04-01T00:10:00.000Z 2.122 estimated a
    DAMAGED 5 2026-04-01T00:09:57.878Z 2026-04-01T00:30:02.362Z impossible REC 1073748624 b
    TIME 6 7400 2026-04-01T00:30:00.000Z 2.362 estimated c
    DAMAGED 7 2026-04-01T00:29:57.638Z 2026-12-01T00:00:00.000Z torn FIX
    """
  expect_replies("gap_s=1200 salvage=10 hold=1", lines, replies)
}

test "each reason uses up the allowance, and then ends the stream" {
  (line, reason, error) = each(
    ("REC 9223372036854775808 x", "torn", "the counter must be a whole number"),
    ("REC -1 x", "impossible", "the counter doesn't fit in its bits"),
    ("FIX 4294967296 garbled", "impossible", "the counter doesn't fit in its bits"),
    ("x".repeat(4_097)[..], "long", "the line is too long"),
  )
  damaged = "DAMAGED 2 {whole_deployment} {reason} {line.first_bytes(4_096)}"
  with_server(() => {
    expect send("a", "{header} salvage=1\n{line}\n{line}\n")
      == "READY\n{damaged}\nERROR 3 {error}\n"
  })
}

test "the line after a long one begins at its ending, however that arrives" {
  size = each(4_096, 4_097, 8_191, 8_192, 8_193, 100_000)
  (ending, rest) = each(("\n", ""), ("\r\n", ""), ("\r", "\n"), ("", "\r\n"))
  damaged = "DAMAGED 2 {whole_deployment} {if size > 4_096 { "long" } else { "torn" }}"
  with_server(() => {
    expect send("a", "{header} salvage=1\n{"x".repeat(size)}{ending}") == "READY\n"
    expect send("a", "{rest}FIX 1 garbled\nEND\n")
      == "REJECTED 3 unreadable\n{damaged} {"x".repeat(4_096)}\nDONE\n"
  })
}

test "a long line comes back though a shutdown or a silence cuts it short" {
  (is_shutdown, error) =
    each((true, "the server is shutting down"), (false, "nothing came for too long"))

  // One byte over could be the CR of a line ending, so that's an unfinished line like any other.
  damaged = "DAMAGED 2 {whole_deployment} long {"x".repeat(4_096)}\n"
  size = each(4_097, 4_098, 8_192, 10_000)
  with_server(() => {
    expect send("a", "{header} salvage=1\n{"x".repeat(size)}") == "READY\n"
    if is_shutdown { shut_down() } else { wait(25h) }
    expect send("a", "") == "{if size == 4_097 { "" } else { damaged }}ERROR 2 {error}\n"
  })
}

test "a record's counter that's too high is stray, and so is a fix's that's too low" {
  lines = """
    FIX 5000 2026-04-01T00:00:00Z
    REC 5600 a
    REC 268344 b
    REC 6800 c
    FIX 74 2026-04-01T00:40:00Z
    REC 8000 d
    FIX 8600 2026-04-01T01:00:00Z
    """
  replies = """
    ACCEPTED 2
    ACCEPTED 8
    TIME 3 5600 2026-04-01T00:10:00.000Z 2.122 interpolated a
    DAMAGED 4 2026-04-01T00:09:57.878Z 2026-04-01T00:30:02.362Z stray REC 268344 b
    TIME 5 6800 2026-04-01T00:30:00.000Z 2.362 interpolated c
    DAMAGED 6 2026-04-01T00:29:57.638Z 2026-04-01T00:50:02.122Z stray FIX 74 2026-04-01T00:40:00Z
    TIME 7 8000 2026-04-01T00:50:00.000Z 2.122 interpolated d
    """
  expect_replies("gap_s=1200 salvage=10", lines, replies)
}

test "a real restart and a real leap are believed" {
  lines = """
    REC 1200 a
    REC 600 b
    REC 1200 c
    REC 2500 d
    REC 3100 e
    FIX 3700 2026-04-01T00:00:00Z
    """
  replies = """
    RESTART 3
    LEAP 5
    ACCEPTED 7
    RANGE 2 1200 2026-03-01T00:00:00.000Z 2026-03-31T22:58:22.742Z enclosed a
    TIME 3 600 2026-03-31T23:08:20.000Z 2.622 extrapolated b
    TIME 4 1200 2026-03-31T23:18:20.000Z 2.502 extrapolated c
    TIME 5 2500 2026-03-31T23:40:00.000Z 2.242 extrapolated d
    TIME 6 3100 2026-03-31T23:50:00.000Z 2.122 extrapolated e
    """
  expect_replies(each("gap_s=1200 salvage=10", "gap_s=1200"), lines, replies)
}

test "a stray at a rollover, and a counter that's too wide and leaves a leap behind" {
  lines = """
    FIX 64400 2026-04-01T00:00:00Z
    REC 65000 a
    REC 32832 b
    REC 664 c
    REC 65536 d
    REC 2464 e
    FIX 3064 2026-04-01T01:10:00Z
    """
  replies = """
    ACCEPTED 2
    ROLLOVER 5
    LEAP 7
    ACCEPTED 8
    TIME 3 65000 2026-04-01T00:10:00.000Z 2.122 interpolated a
    DAMAGED 4 2026-04-01T00:09:57.878Z 2026-04-01T00:30:02.362Z stray REC 32832 b
    TIME 5 664 2026-04-01T00:30:00.000Z 2.362 interpolated c
    DAMAGED 6 2026-04-01T00:29:57.638Z 2026-04-01T01:00:02.122Z impossible REC 65536 d
    TIME 7 2464 2026-04-01T01:00:00.000Z 2.122 interpolated e
    """
  expect_replies("gap_s=1200 salvage=10 bits=16", lines, replies)
}

test "a wrong counter is believed if the line after it is torn" {
  replies = """
    ACCEPTED 2
    LEAP 3
    RESTART 5
    LEAP 5
    TIME 3 267744 2026-04-04T00:59:04.000Z 54.561 estimated a
    DAMAGED 4 2026-04-04T00:58:09.439Z 2026-12-01T00:00:00.000Z torn RE
    RANGE 5 6800 2026-04-04T02:51:28.089Z 2026-12-01T00:00:00.000Z estimated b
    """
  lines = "FIX 5000 2026-04-01T00:00:00Z\nREC 267744 a\nRE\nREC 6800 b"
  expect_replies("gap_s=1200 salvage=10", lines, replies)
}

const leaping = "FIX 5000 2026-04-01T00:00:00Z\nREC 267744 a\n"

test "a line in doubt gets no replies until one comes that isn't blank" {
  next = each("RESTART\n", "REC 268000 b\n", "REC -1\n", "RE\n", "x".repeat(5_000)[..])
  with_server(() => {
    expect send("a", "{header} salvage=1\n{leaping}\n \n") == "READY\nACCEPTED 2\n"
    expect send("a", next) == "LEAP 3\n"
  })
}

test "a fix with a record joined to it settles the line in doubt, and uses up the allowance" {
  lines = """
    FIX 5000 2026-04-01T00:00:00Z
    REC 600 a
    FIX 1200 2026-04-REC 1800 b
    FIX 2400 2026-04-05T00:00:00Z
    FIX 30REC 3600 c
    """
  replies = """
    ACCEPTED 2
    RESTART 3
    LEAP 5
    ACCEPTED 5
    TIME 3 600 2026-04-04T23:30:00.000Z 2.362 extrapolated a
    DAMAGED 4 2026-04-04T23:29:57.638Z 2026-12-01T00:00:00.000Z torn FIX 1200 2026-04-REC 1800 b
    """
  error = "ERROR 6 the counter must be a whole number"
  expect_replies("gap_s=1200 salvage=1", lines, replies, last_reply: error)
}

test "no line is in doubt without room to set it aside" {
  with_server(() => {
    expect send("a", "{header}\n{leaping}") == "READY\nACCEPTED 2\nLEAP 3\n"
    expect send("b", "{header} salvage=1\nRE\n{leaping}") == "READY\nACCEPTED 3\nLEAP 4\n"
  })
}

test "a line in doubt is believed, and those set aside come back, however the stream ends" {
  replies = """
    LEAP 4
    DAMAGED 2 2026-03-01T00:00:00.000Z 2026-04-04T00:59:58.561Z torn RE
    TIME 4 267744 2026-04-04T00:59:04.000Z 54.561 estimated a
    """
  last_line =
    each("DONE", "ERROR 5 the server is shutting down", "ERROR 5 nothing came for too long")
  with_server(() => {
    expect send("a", "{header} salvage=2\nRE\n{leaping}EN") == "READY\nACCEPTED 3\n"
    if last_line.ends_with("down") { shut_down() }
    if last_line.ends_with("long") { wait(25h) }
    expect send("a", if last_line == "DONE" { "D\n" } else { "" }) == "{replies}\n{last_line}\n"
  })
}

test "the README's salvage" {
  lines = """
    FIX 5000 2026-04-01T00:00:00Z
    REC 5600 temp=-41.5
    REC 268344 temp=-42.0
    REC 6800 temp=-42.3
    FIX 7400 2026-04-01T00:40:00Z
    REC 80REC 600 temp=-51.3
    REC 1200 temp=-50.9
    FIX 1800 2026-04-05T00:00:00Z
    """
  replies = """
    ACCEPTED 2
    ACCEPTED 6
    TIME 3 5600 2026-04-01T00:10:00.000Z 2.122 interpolated temp=-41.5
    DAMAGED 4 2026-04-01T00:09:57.878Z 2026-04-01T00:30:02.122Z stray REC 268344 temp=-42.0
    TIME 5 6800 2026-04-01T00:30:00.000Z 2.122 interpolated temp=-42.3
    RESTART 8
    ACCEPTED 9
    DAMAGED 7 2026-04-01T00:29:57.878Z 2026-04-04T23:50:02.122Z torn REC 80REC 600 temp=-51.3
    TIME 8 1200 2026-04-04T23:50:00.000Z 2.122 extrapolated temp=-50.9
    """
  expect_replies("gap_s=1200 salvage=10", lines, replies)
}
