// Checks that nothing a client sends after its stream has ended costs it a reply. That depends on
// what the system does with a closed socket, so it takes the built server.
import net
import tasks
import ./link

// These take 12 seconds to read, which is longer than the listener would wait by itself.
const records = 2_000

// How the client sends the rest of its file.
type Pace = steadily | after_a_pause | before_reading

data Ending { text: Text, reply: Text, is_first_line: Bool = false }

fn endings(line: Int) -> List<Ending> {
  long = "x".repeat(5_000)
  [
    Ending { text: "END", reply: "DONE" },
    Ending { text: "REC 80REC 600", reply: "ERROR {line} the counter must be a whole number" },
    Ending { text: "REC -1", reply: "ERROR {line} the counter doesn't fit in its bits" },
    Ending { text: long, reply: "ERROR {line} the line is too long" },
    Ending { text: "LOGGER", reply: "ERROR 1 from is required", is_first_line: true },
    Ending { text: long, reply: "ERROR 1 the line is too long", is_first_line: true },
  ]
}

fn main() {
  link.with_server(port => {
    _ = tasks.map(endings(records + 3), ending => {
      _ = tasks.map(Pace.all, pace => check_ending(port, ending, pace))
    })

    check_full_buffer(port)
  })
}

fn check_ending(port: net.Port, ending: Ending, pace: Pace) {
  client = net.connect("127.0.0.1", port)
  if not ending.is_first_line { client.add(link.winter(records, step: 60).join("")) }
  client.add("{ending.text}\n")
  rest = "REC 1 temp=-41.5\n".repeat(8_000)
  if pace is :before_reading { link.write_slowly(client, rest) }

  replies = link.replies_while(client, () => {
    if pace is :after_a_pause { _ = tasks.sleep(5s) }
    if pace is not :before_reading { link.write_slowly(client, rest) }
  })

  link.expect_replies(replies, if ending.is_first_line { 0 } else { records }, ending.reply)
}

// Neither the replies nor the padding fit in the system's buffers, and the client is busy with the
// padding first. It never closes its sending side, but the replies still have to end promptly.
fn check_full_buffer(port: net.Port) {
  client = net.connect("127.0.0.1", port)
  client.add(concat([link.winter(100_000, step: 60).join(""), "END\n", link.padding(64 << 20)]))
  var replies = List<u8>()
  tasks.limit_waits(20s, () => {
    while client.next() is some(piece) { replies.extend(piece) }
  })

  link.expect_replies(replies.utf8_lossy(), 100_000, "DONE")
}
