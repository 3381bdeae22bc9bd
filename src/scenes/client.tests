// What every scene uses to run the real main, on a simulated network and clock, and talk to it.
import time
import server/scenarios { checkpoint, send_sigterm, write_bytes }
import ../main

pub const header = "LOGGER from=2026-03-01T00:00:00Z until=2026-12-01T00:00:00Z"

pub fn with_server(scenario: fn()) {
  scenarios.run(main.main, settings: ["--listen", "127.0.0.1:8090"], scenario)
}

// Sends text on the named connection, which stays open, and returns what arrives within a second.
pub fn send(connection: Str, text: Str) -> Text {
  write_bytes(connection, text, 1s).bytes().utf8_lossy()
}

pub fn shut_down() {
  since = checkpoint()
  send_sigterm()
  expect since.exit_codes() == [0]
  expect checkpoint().at - since.at < 1_000
}

// Sends a whole stream. `replies` are those between READY and the last.
pub fn expect_replies(settings: Str, lines: Str, replies: Str, last_reply: Str = "DONE") {
  with_server(() => {
    expect send("a", "{header} {settings}\n{lines}\nEND\n") == "READY\n{replies}\n{last_reply}\n"
  })
}

// Sends a stream whose settings get an error in place of READY.
pub fn expect_refused(settings: Str, error: Str) {
  with_server(() => {
    expect send("a", "{header} {settings}\nEND\n") == "{error}\n"
  })
}

// A record's line, and the times that its reply allows.
pub data Dated { line: Int, earliest: Int, latest: Int }

pub fn dated(reply: Str) -> Dated? {
  [("TIME" | "RANGE"), number, _, first, second, ..] = reply.words().list() else return none
  line = try number.to_int()
  ms = (try time.parse(first)).ms()
  if time.parse(second) is some(end) { return Dated { line, earliest: ms, latest: end.ms() } }
  uncertainty = try second.replace(".", "").to_int()
  Dated { line, earliest: ms - uncertainty, latest: ms + uncertainty }
}
