// What the scripts share: the built server, and a client on a 115,200 baud link.
import exec
import net
import settings
import tasks

pub const header = "LOGGER from=2026-03-01T00:00:00Z until=2026-12-01T00:00:00Z"

const piece_size = 576
const piece_time = 50ms

// Starts the built server, and stops it when `check` returns.
pub fn with_server<E>(check: fn(net.Port) fails E) {
  server = start_server()
  check(server.port)
  server.stop()
}

pub type Server { pub readonly port: net.Port, process: exec.Child }

// Starts the built server, and waits until it's listening.
pub fn start_server() -> Server {
  program = Env.get("PROGRAM") else panic("PROGRAM isn't set")
  port = settings.port("PORT") else panic("PORT isn't set")
  command = exec.any_program(program, ["--listen", "127.0.0.1:{port}"])
  :started(process) = exec.start(command, exec.Start { output: :pipe, error: :inherit })
    else panic("the server didn't start")
  if Exec.stream(process, :output)?.next() is none { panic("the server didn't start") }

  Server { port, process }
}

pub fn Server.stop(self) {
  if exec.stop(@process, :term, 10s) is not :exited(0) { panic("the server didn't stop cleanly") }
}

// A fix, and then `count` records that are `step` seconds apart.
pub fn winter(count: Int, step: Int) -> List<Text> {
  start: List<Text> = ["{header}\n", "FIX 5000 2026-04-01T00:00:00Z\n"]
  start + List.filled_by(count, i => "REC {5_000 + (i + 1) * step} temp=-41.5\n")
}

// What the unused part of a memory card holds.
pub fn padding(size: Int) -> List<u8> { List.filled(size, u8(0xff)) }

// Returns the replies that are read while `write` runs. Like many clients, it gives up if a write
// fails.
pub fn replies_while<E>(client: net.Conn, write: concurrent fn() fails E) -> Text {
  tasks.cancel_when(
    () => read_slowly(client),
    () => {
      write() catch _ { return }
      _ = tasks.sleep(5m)
    },
  )
}

pub fn write_slowly(client: net.Conn, bytes: [u8]) {
  for piece in bytes.chunks(piece_size) {
    client.add(piece)
    _ = tasks.sleep(piece_time)
  }
}

fn read_slowly(client: net.Conn) -> Text {
  var bytes = List<u8>()
  while Net.read(client, edit bytes, piece_size) is :ok(_) { _ = tasks.sleep(piece_time) }
  bytes.utf8_lossy()
}

pub fn expect_replies(replies: Str, records: Int, last_line: Str) {
  count = replies.count(" temp=-41.5\n")
  if count != records or not replies.ends_with("{last_line}\n") {
    panic("{count} of {records} records came back, and the end was {replies.last_bytes(60)}")
  }
}
