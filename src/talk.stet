// Handles one connection, which carries one logger's lines. Connections share nothing.
import net
import tasks
import server/listener { Connection, EndReason }
import ./closing
import ./counter { BadReading }
import ./input
import ./logger { Logger }
import ./mender { Mender }
import ./protocol { BadLine }
import ./salvage { Damaged, Doubted, Salvage }

const batch_size = 32 << 10  // Released records are written about this many bytes at a time.

// A line's number is a Size, which is at most 2^56, so this is past the end of any stream.
const past_every_line = (1 << 56) + 1

// A full holding buffer that is released all at once was measured at 31 MB, and at 35 MB with as
// many lines set aside as there can be.
const memory_per_connection = 36 << 20

pub const options: listener.Options = listener.Options {
  shutdown_timeout: 4s,
  files_per_connection: 0,
  memory_per_connection,
  limits: tasks.Limits { cpu: :per_slice(10s), memory: 4 * memory_per_connection },
}

pub fn handle_connection(edit connection: Connection) {
  // The records that wait are given up on when the stream has ended, and never before.
  claim before Mender.finish(_) { mend_stream returned _ }
  claim after mend_stream(_, _, _) returned _ { Mender.finish called and send_replies called }
  claim before Mender.feed(_, _, _) { Mender.finish never called }

  // However a stream ends, the listener isn't left to close on a client that's still sending.
  claim if succeeds { closing.hang_up returned _ }

  logger = read_logger(edit connection) catch BadLine(bad) {
    connection.send("ERROR 1 {bad.reason}\n")
    return closing.hang_up(edit connection, options.write_timeout)
  }

  connection.send("READY\n")
  connection.idle_timeout = 24h  // A live logger may have little to say.
  var mender = Mender(logger), salvage = Salvage(logger)
  last_line = mend_stream(edit connection, edit mender, edit salvage)

  // The end settles a line in doubt too. This can't be `answer_doubt`, since a shutdown may have
  // canceled the connection, and then only the cleanup below can send.
  notices = settle_doubt(edit mender, edit salvage, none) else ""
  mender.finish()

  // A shutdown cancels a connection that's between lines, but this one still owes its records.
  socket = connection.socket
  as_cleanup(() => closing.discarding_input(socket, () => {
    send_replies(edit connection, notices, edit mender, edit salvage)
    for salvaged in salvage.take_rest() { connection.send(protocol.damaged_line(salvaged)) }
    connection.send("{last_line}\n")
    connection.flush()
    connection.mark_idle()
  }))

  closing.hang_up(edit connection, options.write_timeout)
}

fn read_logger(edit connection: Connection) -> Logger {
  line = input.next_line(edit connection) catch :too_long {
    fail BadLine { reason: explain_end(:too_long) }
  }

  protocol.parse_logger(line)
}

// Returns, however the input stops, so that the records that are held can still be sent. The result
// is the line that tells the client why its stream ended.
fn mend_stream(edit connection: Connection, edit mender: Mender, edit salvage: Salvage) -> Text
    fails EndReason {
  proved require are_ready_for(mender, salvage, 2)

  claim if succeeds { are_ready_for(mender, salvage, past_every_line) }
  claim Mender.finish never called
  claim before Mender.feed(_, _, _) { Mender.finish never called }

  var line: Size = 1
  loop {
    invariant are_ready_for(mender, salvage, line + 1)

    line += 1
    text = input.next_line(edit connection) catch reason {
      if reason is not :too_long or not salvage.has_room() { return last_reply(line, reason) }
      long = Damaged { line, reason: :long, text: input.start_of_long_line(connection) }
      set_aside(edit connection, edit mender, edit salvage, long)
      input.skip_long_line(edit connection) catch ending { return last_reply(line, ending) }
      continue
    }

    request = protocol.parse_request(text) catch bad {
      if not salvage.has_room() { return "ERROR {line} {bad.reason}" }
      set_aside(edit connection, edit mender, edit salvage, Damaged { line, reason: :torn, text })
      continue
    }

    match take request {
      :entry(entry) => {
        answer_doubt(edit connection, edit mender, edit salvage, entry.reading())
        passed = salvage.screen(mender.counter, line, text, entry) else continue
        notices = mender.feed(line, passed) catch bad {
          return "ERROR {line} {explain_reading(bad)}"
        }

        send_replies(
          edit connection,
          protocol.notice_lines(line, notices),
          edit mender,
          edit salvage,
        )
      }
      :blank => {}
      :end => return "DONE"
    }
  }
}

// The mender hasn't had the line in doubt, if there is one.
spec fn are_ready_for(mender: Mender, salvage: Salvage, line: Int) -> Bool {
  salvage.logger == mender.logger
    and salvage.is_ready_for(mender.counter, line)
    and mender.is_ready_for(salvage.doubted?.line else line)
}

// Sets aside a line that's long or torn, which has no counter to hold against the one in doubt.
// This and the next two are inline so that they're proved with what their caller knows of the line.
inline fn set_aside(
  edit connection: Connection,
  edit mender: Mender,
  edit salvage: Salvage,
  take damaged: Damaged,
) {
  answer_doubt(edit connection, edit mender, edit salvage, none)
  salvage.set_aside(damaged)
}

// Any line that isn't blank settles the one in doubt, whose replies come before its own.
inline fn answer_doubt(
  edit connection: Connection,
  edit mender: Mender,
  edit salvage: Salvage,
  next: Int?,
) {
  notices = settle_doubt(edit mender, edit salvage, next) else return
  send_replies(edit connection, notices, edit mender, edit salvage)
}

// Gives the mender the line in doubt, if there is one and it isn't stray, and returns its notices.
inline fn settle_doubt(edit mender: Mender, edit salvage: Salvage, next: Int?) -> Text? {
  doubted = try salvage.settle(mender.counter, next)
  feed_doubted(edit mender, doubted)
}

fn feed_doubted(edit mender: Mender, take doubted: Doubted) -> Text {
  proved require mender.is_ready_for(doubted.line)
  proved require doubted.entry.reading() is some(reading)
    and mender.counter.preview(mender.logger, reading) is not none

  claim never panics
  claim Mender.finish never called
  claim before Mender.feed(_, _, _) { Mender.finish never called }

  Doubted { line, entry, .. } = take doubted
  notices = mender.feed(line, entry) catch _ { panic("a counter in doubt is possible") }
  protocol.notice_lines(line, notices)
}

fn last_reply(line: Size, reason: EndReason) -> Text {
  if reason is :closed { "DONE" } else { "ERROR {line} {explain_end(reason)}" }
}

table explain_end(reason: EndReason) -> Str {
  :too_long                          => "the line is too long"
  :idle                              => "nothing came for too long"
  :draining                          => "the server is shutting down"
  :full                              => "the server is full"
  :closed or :aborted or :stopped(_) => "the connection broke"
}

table explain_reading(bad: BadReading) -> Str {
  :too_wide            => "the counter doesn't fit in its bits"
  :outlasts_deployment => "the counter has run for longer than the deployment"
}

// Sends a line's notices, and then the records that have been released.
fn send_replies(
  edit connection: Connection,
  take notices: Text,
  edit mender: Mender,
  edit salvage: Salvage,
) {
  var batch = notices.into_bytes()
  for released in mender.take_released() {
    for salvaged in salvage.take_above(released) {
      batch.extend(protocol.damaged_line(salvaged))
      if batch.size >= batch_size { connection.send(replace(edit batch, [])) }
    }

    batch.extend(protocol.record_line(released))
    if batch.size >= batch_size { connection.send(replace(edit batch, [])) }
  }

  if not batch.is_empty() { connection.send(batch) }
}

// The listener calls this if a connection ends before its first line was read, or if it broke.
pub fn send_goodbye(socket: net.Conn, reason: EndReason) {
  match reason {
    :full | :draining | :idle | :too_long =>
      _ = Net.write(socket, "ERROR 1 {explain_end(reason)}\n")
    :stopped(_) | :closed | :aborted => {}
  }
}
