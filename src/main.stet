// server --listen HOST:PORT
//
// Corrects the timestamps on a field logger's records. README.md describes the protocol.

must only panic explicitly

import cli
import net
import tasks
import server/listener
import ./input
import ./talk

data Options is cli.Cli {
  listen: net.Address,  // where clients connect
}

// The exit code is 2 for a bad option, and 1 for any other failure.
fn main() {
  Options { listen: address } = cli.read<Options>("server")
  has_listened = listener.serve(
    address.host,
    address.port,
    talk.options,
    port => Console.line("listening on {address.line_with_port(port)}"),
    connection => talk.handle_connection(edit connection),
    talk.send_goodbye,
    background: input.announce_shutdown,
  )
  if not has_listened { tasks.quit(1) }
}
