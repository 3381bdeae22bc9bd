// Checks of the built server that take over a minute. README.md says how to run them.
import net
import tasks
import /test/link

fn main() {
  link.with_server(port => {
    _ = tasks.all(
      () => check_torn_line(port),
      () => check_padding(port),
      () => check_deaf_client(port),
    )
  })
}

fn check_torn_line(port: net.Port) {
  var lines = link.winter(32_000, step: 600)
  lines[9_002] = "REC 80REC 600 temp=-51.3\n"
  client = net.connect("127.0.0.1", port)
  replies = link.replies_while(client, () => link.write_slowly(client, "{lines.join("")}END\n"))
  link.expect_replies(replies, 9_000, "ERROR 9003 the counter must be a whole number")
}

fn check_padding(port: net.Port) {
  file = concat([link.winter(9_000, step: 60).join(""), "END\n", link.padding(2_000_000)])
  client = net.connect("127.0.0.1", port)
  replies = link.replies_while(client, () => link.write_slowly(client, file))
  link.expect_replies(replies, 9_000, "DONE")
}

// A client that has stopped reading can't keep its connection by sending more, whether or not the
// server has written its last reply.
fn check_deaf_client(port: net.Port) {
  _ = tasks.map([2_500, 100_000], records => {
    client = net.connect("127.0.0.1", port)
    client.add("{link.winter(records, step: 60).join("")}END\n")
    start = Clock.monotonic()
    link.write_slowly(client, link.padding(1_000_000)) catch _ {}
    lasted = Clock.monotonic() - start
    if not 60s <= lasted <= 80s { panic("a client that read nothing was kept for {lasted}") }
  })
}
