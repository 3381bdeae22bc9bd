// Closes a connection so that the client gets every reply, even if it's still sending.
import net
import tasks
import server/listener { Connection, EndReason }
import ./input

const discard_size = 32 << 10  // Input that's thrown away is read this many bytes at a time.

// A client may not get on with reading until the rest of its file has been taken, so that's thrown
// away while `send` runs.
pub fn discarding_input(socket: net.ConnId, send: fn() fails EndReason) fails EndReason {
  tasks.cancel_when(send, () => {
    var unwanted = List<u8>()
    while Net.read(socket, edit unwanted, discard_size) is :ok(_) { unwanted.clear() }
    _ = tasks.sleep(forever)  // Returning would cancel `send`.
  })
}

// Input that reaches a closed socket resets it, which loses the replies that haven't been read. So
// this closes only the sending side, and throws input away until the client closes its own. In a
// shutdown, the listener does the waiting.
pub fn hang_up(edit connection: Connection, stall_timeout: Duration) fails EndReason {
  connection.flush()
  Net.shutdown(connection.socket)
  {
    if not wait_for_delivery(edit connection, stall_timeout) { return }

    // The client's system has every reply now, so a full server may have this place back.
    connection.evict_when_full = :any_idle
    while not listener.is_draining() {
      connection.mark_idle()
      _ = connection.read_some(discard_size)
    }
  } catch :closed | :idle | :draining | :full {}
}

// Throws input away until the client's system has all that was sent. Returns false if the client
// reads nothing for `stall_timeout`, or a shutdown begins.
fn wait_for_delivery(edit connection: Connection, stall_timeout: Duration) -> Bool fails EndReason {
  var undelivered = Net.unacked_bytes(connection.socket), last_progress = Clock.monotonic()
  while undelivered > 0 {
    has_stalled = Clock.monotonic() - last_progress > stall_timeout
    if has_stalled or listener.is_draining() { return false }
    connection.skip(connection.buffered_size())
    connection.mark_idle()
    _ = connection.wait_for_input_or(input.shutdown_began, 1s, listener.is_draining)

    left = Net.unacked_bytes(connection.socket)
    if left < undelivered { last_progress = Clock.monotonic() }
    undelivered = left
  }

  true
}
