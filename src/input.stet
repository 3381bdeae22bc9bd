// Reads a connection's lines, and stops for a shutdown.
import tasks
import server/listener { Connection, EndReason }

const max_line_size = 4_096

pub const shutdown_began: tasks.Notify = tasks.Notify.new()

// A shutdown stops the input at once, even partway through a line or while lines keep coming, so
// that all of its time is left for sending the records that are held.
pub fn next_line(edit connection: Connection) -> List<u8> fails EndReason {
  connection.mark_idle()
  if listener.is_draining() { fail EndReason.draining }
  text = connection.read_line_or(
    max_line_size, shutdown_began, listener.is_draining,
  ) catch :closed {
    size = connection.buffered_size()
    if size == 0 { fail EndReason.closed }
    if size > max_line_size { fail EndReason.too_long }
    return connection.read_some(size)  // A last line needs no line ending.
  }

  text else fail EndReason.draining
}

// Returns as much as is kept of a line that `next_line` found too long. Call it before skipping
// that.
pub fn start_of_long_line(connection: Connection) -> List<u8> {
  connection.buffered().first_items(max_line_size)
}

// Unlike the connection's own `skip_line`, this stops for a shutdown, and needs no line ending.
pub fn skip_long_line(edit connection: Connection) fails EndReason {
  loop {
    connection.skip(max_line_size)
    _ = next_line(edit connection) catch :too_long { continue }
    return
  }
}

// Runs beside the connections, and wakes those that are waiting for the rest of a line.
pub fn announce_shutdown() {
  while not listener.is_draining() {
    if tasks.sleep(100ms) is not :woke { return }
  }

  shutdown_began.wake_all()
}
