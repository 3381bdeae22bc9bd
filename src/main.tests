// These tests run the real main on a simulated network and clock.
import server/scenarios { write_bytes }

with scenarios

const header = "LOGGER from=2026-03-01T00:00:00Z until=2026-12-01T00:00:00Z"

fn with_server(scenario: fn()) {
  scenarios.run(main, settings: ["--listen", "127.0.0.1:8090"], scenario)
}

// Sends text on the named connection, which stays open, and returns what arrives within a second.
fn send(connection: Str, text: Str) -> Text {
  write_bytes(connection, text, 1s).bytes().utf8_lossy()
}

test "a connection begins by describing its logger" {
  with_server(() => {
    expect send("a", "{header}\n") == "READY\n"

    reply = write_bytes("b", "HELLO\n{header}\n", 1s)
    expect reply.bytes() == "ERROR 1 the first line must be LOGGER\n"
    expect reply.is_closed()
  })
}
