// Handles one connection, which carries one logger's lines. Connections share nothing.
import net
import server/listener
import ./protocol

const max_line_size = 4_096

pub const options: listener.Options = listener.Options {
  shutdown_timeout: 4s,
  files_per_connection: 0,
}

pub fn handle_connection(edit connection: listener.Connection) {
  connection.mark_idle()  // A shutdown doesn't wait for a connection that is between lines.
  _ = protocol.parse_logger(connection.read_line(max_line_size)) catch protocol.BadLine(bad) {
    return connection.send("ERROR 1 {bad.reason}\n")
  }

  connection.send("READY\n")
}

// The listener calls this whenever a connection ends, unless handle_connection returned normally.
pub fn send_goodbye(socket: net.Conn, reason: listener.EndReason) {
  match reason {
    :full => _ = Net.write(socket, "ERROR 1 the server is full\n")
    :draining | :idle | :too_long | :stopped(_) | :closed | :aborted => {}
  }
}
