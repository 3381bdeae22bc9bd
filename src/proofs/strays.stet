// What `salvage` asks of the counter, in terms of the replies that the mender would give.
part of mender

// **A line is in doubt exactly when it would get a RESTART or a LEAP.**
pub proof fn a_preview_foretells_the_notices(mender: Mender, line: Size, entry: Entry) {
  require mender.is_ready_for(line)

  claim if entry.reading() is some(reading) and fed(mender, line, entry) is some((_, notices)) {
    mender.counter.preview(mender.logger, reading) is some(move)
      and notices.has(:restart) == (move.step is :restart)
      and notices.has(:leap) == move.is_leap
  }
}

// **A stream with no LEAP and no ERROR has no stray.** If the mender were given the stray, one of
// the two lines would leap, or the second would be refused.
pub proof fn a_stray_would_show(
  mender: Mender,
  line: Size,
  entry: Entry,
  next_line: Size,
  next_entry: Entry,
) {
  require mender.is_ready_for(line) and line < next_line

  claim if entry.reading() is some(doubted)
      and next_entry.reading() is some(next)
      and fed(mender, line, entry) is some((after, notices))
      and mender.counter.is_stray(mender.logger, doubted, next)
      and fed(after, next_line, next_entry) is some((_, next_notices)) {
    notices.has(:leap) or next_notices.has(:leap)
  }
}
