// Handles one connection, which carries one logger's lines. Connections share nothing.
import net
import tasks
import server/listener { Connection, EndReason }
import ./counter { BadReading }
import ./mender { Mender }
import ./protocol { BadLine }

const max_line_size = 4_096

// This is room for a full holding buffer, all of it being released at once.
const memory_per_connection = 64 << 20

pub const options: listener.Options = listener.Options {
  shutdown_timeout: 4s,
  files_per_connection: 0,
  memory_per_connection,
  limits: tasks.Limits { cpu: :per_slice(10s), memory: 2 * memory_per_connection },
}

pub fn handle_connection(edit connection: Connection) {
  connection.mark_idle()  // A shutdown doesn't wait for a connection that is between lines.
  logger = protocol.parse_logger(connection.read_line(max_line_size)) catch BadLine(bad) {
    return connection.send("ERROR 1 {bad.reason}\n")
  }

  connection.send("READY\n")
  var mender = Mender(logger)
  last_line = mend_stream(edit connection, edit mender)
  mender.finish()
  send_released(edit connection, edit mender)
  connection.send("{last_line}\n")
}

// Returns the line that tells the client why its stream ended.
fn mend_stream(edit connection: Connection, edit mender: Mender) -> Text fails EndReason {
  var line = 1
  loop {
    line += 1
    connection.mark_idle()
    request = protocol.parse_request(connection.read_line(max_line_size)) catch BadLine(bad) {
      return "ERROR {line} {bad.reason}"
    }

    match take request {
      :entry(entry) => {
        notices = mender.feed(line, entry) catch bad { return "ERROR {line} {explain(bad)}" }
        for notice in notices { connection.send(protocol.notice_line(line, notice)) }
        send_released(edit connection, edit mender)
      }
      :blank => {}
      :end => return "DONE"
    }
  }
}

table explain(bad: BadReading) -> Str {
  :too_wide            => "the counter doesn't fit in its bits"
  :outlasts_deployment => "the counter has run for longer than the deployment"
}

fn send_released(edit connection: Connection, edit mender: Mender) {
  for released in mender.take_released() { connection.send(protocol.record_line(released)) }
}

// The listener calls this whenever a connection ends, unless handle_connection returned normally.
pub fn send_goodbye(socket: net.Conn, reason: EndReason) {
  match reason {
    :full => _ = Net.write(socket, "ERROR 1 the server is full\n")
    :draining | :idle | :too_long | :stopped(_) | :closed | :aborted => {}
  }
}
