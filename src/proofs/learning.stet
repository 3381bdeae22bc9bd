// **`learn_s` changes no fix's fate, no record's basis and no reply's place.**
//
// Two menders get the same stream, and their settings differ only in `learn_s`. They stay alike:
// each line gets the same notices, and releases the same records, dated from the same fixes.
part of mender

spec fn are_alike(first: Mender, second: Mender) -> Bool {
  first.logger.is_like(second.logger)
    and first.counter == second.counter
    and first.next_line == second.next_line
    and first.referee == second.referee
    and first.before_trial == second.before_trial
    and first.holding.waiting.items() == second.holding.waiting.items()
    and without_rates(first.sources) == without_rates(second.sources)
}

spec fn without_rates(sources: [Source]) -> [Source] {
  sources.map(source => Source { ..source, rate: none })
}

pub proof fn menders_start_alike(first: Logger, second: Logger) {
  require first.is_like(second) and first.from < first.until

  claim are_alike(Mender(first), Mender(second))
}

pub proof fn menders_stay_alike(first: Mender, second: Mender, line: Size, entry: Entry) {
  require are_alike(first, second) and first.is_ready_for(line) and second.is_ready_for(line)

  claim (fed(first, line, entry) is none) == (fed(second, line, entry) is none)
  claim if fed(first, line, entry) is some((next_first, notices))
      and fed(second, line, entry) is some((next_second, same)) {
    notices == same and are_alike(next_first, next_second)
  }

  some((after_first, _)) = fed(first, line, entry) else return
  some((after_second, _)) = fed(second, line, entry) else return
  match entry {
    :record(reading, values) =>
      both_take_a_record(first, second, after_first, after_second, Record { line, reading, values })
    :fix(reading, some(_)) => {
      fix = sighted(first, line, entry) else return
      verdict = first.referee.judge(first.logger, fix)
      prove verdict == second.referee.judge(second.logger, fix)
      (moved, _) = counted_on(first.counter, first.logger, reading, false) else return
      prove after_first.has_recounted(moved, verdict) and after_second.has_recounted(moved, verdict)
      both_take_a_fix(first, second, after_first, after_second, fix, verdict)
    }
    else => prove are_alike(after_first, after_second)
  }
}

proof fn both_take_a_record(
  first: Mender,
  second: Mender,
  after_first: Mender,
  after_second: Mender,
  record: Record,
) {
  require are_alike(first, second) and after_first.logger.is_like(after_second.logger)
  require after_first.counter == after_second.counter
  require after_first.next_line == after_second.next_line
  require after_first.took_record(first, record) and after_second.took_record(second, record)
  require not after_first.holding.is_overfull(after_first.logger.hold)
  require not after_second.holding.is_overfull(after_second.logger.hold)

  claim are_alike(after_first, after_second)

  prove first.undecided() == second.undecided()
  prove without_rates(first.promised()) == without_rates(second.promised())
  prove after_first.holding.waiting.size == after_second.holding.waiting.size
}

proof fn both_take_a_fix(
  first: Mender,
  second: Mender,
  after_first: Mender,
  after_second: Mender,
  fix: Sighting,
  verdict: Verdict,
) {
  require are_alike(first, second)
  require after_first.logger == first.logger and after_second.logger == second.logger
  require after_first.counter == after_second.counter
  require after_first.next_line == after_second.next_line
  require if verdict is :confirms(suspect, _) { first.referee.rejected.suspects.has(suspect) }
  require after_first.took_fix(first, fix, verdict) and after_second.took_fix(second, fix, verdict)

  claim are_alike(after_first, after_second)

  prove first.undecided() == second.undecided()
  prove without_rates(first.promised()) == without_rates(second.promised())

  if verdict is :confirms(suspect, cause) {
    prove without_rates(first.sources_above(suspect, cause))
      == without_rates(second.sources_above(suspect, cause))
  }

  prove without_rates(first.sources_given(fix, verdict))
    == without_rates(second.sources_given(fix, verdict))
  prove after_first.referee == after_second.referee
}

pub proof fn menders_finish_alike(first: Mender, second: Mender) {
  require are_alike(first, second)

  claim are_alike(finished(first), finished(second))
}

// The bounds are the same too, so only a time and its uncertainty may differ, or the end of a range
// that has to keep up with one.
pub proof fn alike_menders_give_the_same_bases(first: Mender, second: Mender, at: Size) {
  require are_alike(first, second) and at < first.sources.size

  spec one = first.holding.released()[at]
  spec other = second.holding.released()[at]

  claim first.holding.released().size == second.holding.released().size
  claim one.record == other.record and one.basis == other.basis
  claim (one.when is :range(_, _)) == (other.when is :range(_, _))
  claim first.holding.datings[at].bounds == second.holding.datings[at].bounds
}
