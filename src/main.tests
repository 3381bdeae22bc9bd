// How a connection begins and ends, and the README's example. scenes/ has the other tests that run
// the real main, by topic.
import tasks
import server/scenarios { wait, write_bytes }
import ./scenes/client { header, send, shut_down, with_server }

with scenarios

test "a connection begins by describing its logger" {
  with_server(() => {
    expect send("a", "{header}\n") == "READY\n"
    expect send("spaced", "{header} gap_s=1200 \n") == "READY\n"

    reply = write_bytes("b", "HELLO\n{header}\n", 1s)
    expect reply.bytes() == "ERROR 1 the first line must be LOGGER\n"
    expect reply.is_closed()
  })
}

const one_record = "{header}\nFIX 5000 2026-06-01T00:00:00Z\nREC 6000 -41.5\n"
const its_estimate = "TIME 3 6000 2026-06-01T00:16:40.000Z 2.202 estimated -41.5\n"

test "a record is held until the next fix" {
  with_server(() => {
    expect send("a", one_record) == "READY\nACCEPTED 2\n"
    expect send("a", "\nFIX 7000 2026-06-01T00:33:22Z\r\n")
      == "ACCEPTED 5\nTIME 3 6000 2026-06-01T00:16:41.000Z 1.202 interpolated -41.5\n"
  })
}

test "END releases what's held, and closes the connection" {
  with_server(() => {
    reply = write_bytes("a", "{one_record}END\nREC 7000 more\n", 1s)
    expect reply.bytes() == "READY\nACCEPTED 2\n{its_estimate}DONE\n"
    expect reply.is_closed()
  })
}

test "a bad line ends the stream, but the records before it still come back" {
  (line, reason) = each(
    ("HELLO", "expected REC, FIX, RESTART or END"),
    ("REC 4294967296 x", "the counter doesn't fit in its bits"),
    ("REC 4294967295 x", "the counter has run for longer than the deployment"),
    ("REC 7000 {"x".repeat(4_088)}", "the line is too long"),
  )
  with_server(() => {
    reply = write_bytes("a", "{one_record}{line}\nEND\n", 1s)
    expect reply.bytes() == "READY\nACCEPTED 2\n{its_estimate}ERROR 4 {reason}\n"
    expect reply.is_closed()
  })
}

test "loggers that are streamed at the same time don't mix" {
  with_server(() => {
    replies = simulate(only: [], () => tasks.map_index(3, i => {
      _ = send("{i}", "{header}\nFIX 5000 2026-06-0{i + 1}T00:00:00Z\nREC 6000 from {i}\n")
      send("{i}", "END\n")
    }))

    for i, reply in replies {
      expect reply == "TIME 3 6000 2026-06-0{i + 1}T00:16:40.000Z 2.202 estimated from {i}\nDONE\n"
    }
  })
}

test "a shutdown releases what's held, even partway through a line" {
  unfinished = each("", "REC 70")
  with_server(() => {
    expect send("a", "{one_record}{unfinished}") == "READY\nACCEPTED 2\n"
    shut_down()
    expect send("a", "") == "{its_estimate}ERROR 4 the server is shutting down\n"
  })
}

test "a shutdown doesn't wait for a client that has all of its replies" {
  with_server(() => {
    expect send("a", "{one_record}END\nmore") == "READY\nACCEPTED 2\n{its_estimate}DONE\n"
    shut_down()
  })
}

test "a client that goes silent for a day gets what's held" {
  unfinished = each("", "REC 70")
  with_server(() => {
    expect send("a", "{one_record}{unfinished}") == "READY\nACCEPTED 2\n"
    wait(23h)
    expect send("a", "") == ""
    wait(2h)
    expect send("a", "") == "{its_estimate}ERROR 4 nothing came for too long\n"
  })
}

test "a client that never describes a logger is let go" {
  with_server(() => {
    expect send("a", "LOG") == ""
    wait(2m)
    expect send("a", "") == "ERROR 1 nothing came for too long\n"
  })
}

test "the README's example" {
  winter = """
    LOGGER from=2026-03-01T00:00:00Z until=2026-12-01T00:00:00Z bits=16 gap_s=7200 drift_ppm=500
    FIX 60000 2026-06-01T00:00:00Z
    REC 63600 temp=-41.5
    REC 1664 temp=-42.0
    FIX 2000 1980-01-06T00:00:00Z
    FIX 5264 2026-06-01T03:00:03Z
    REC 8864 temp=-44.1
    REC 3600 temp=-51.3
    REC 60 temp=-38.0
    FIX 3660 2026-06-09T12:00:00Z
    REC 7260 temp=-37.2
    END
    """
  mended = """
    READY
    ACCEPTED 2
    ROLLOVER 4
    REJECTED 5 outside
    ACCEPTED 6
    TIME 3 63600 2026-06-01T01:00:01.000Z 3.604 interpolated temp=-41.5
    TIME 4 1664 2026-06-01T02:00:02.000Z 3.604 interpolated temp=-42.0
    RESTART 8
    RESTART 9
    ACCEPTED 10
    TIME 7 8864 2026-06-01T04:00:03.000Z 3.803 extrapolated temp=-44.1
    RANGE 8 3600 2026-06-01T04:59:57.398Z 2026-06-09T10:59:03.832Z enclosed temp=-51.3
    TIME 9 60 2026-06-09T11:00:00.000Z 3.803 extrapolated temp=-38.0
    TIME 11 7260 2026-06-09T13:00:00.000Z 3.803 estimated temp=-37.2
    DONE
    """
  with_server(() => { expect send("a", "{winter}\n") == "{mended}\n" })
}
