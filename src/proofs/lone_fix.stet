// **A lone fix that the clock can't account for moves no record's time.**
//
// Two menders get the same stream, but for one fix. `shown` is given its time and rejects it, and
// `spared` can't read it. They're then twins, which they stay for as long as no other fix agrees
// with that glitch, and twins have given the same times.
part of mender

spec fn are_twins(shown: Mender, spared: Mender, glitch: Sighting) -> Bool {
  shown.is_at_same_line(spared)
    and glitch.line < shown.next_line
    and shown.sources == spared.sources
    and shown.gauge == spared.gauge
    and shown.holding.waiting.items() == spared.holding.waiting.items()
    and shown.referee.anchor == spared.referee.anchor
    and shown.referee.witnesses == spared.referee.witnesses
    and shown.referee.rejected.suspects.filter(suspect => suspect != glitch)
      == spared.referee.rejected.suspects
    and shown.before_trial?.anchor == spared.before_trial?.anchor
    and shown.before_trial?.witnesses == spared.before_trial?.witnesses
}

pub proof fn a_glitch_makes_twins(mender: Mender, line: Size, reading: Int, time: FixTime) {
  require mender.is_ready_for(line) and mender.referee.rejected.has_room()

  claim if fed(mender, line, :fix(reading, time)) is some((shown, notices))
      and notices.last() is some(:rejected(_)) {
    fed(mender, line, :fix(reading, none)) is some((spared, _))
      and are_twins(shown, spared, Sighting { line, places: shown.counter.places(), time })
  }
}

pub proof fn twins_stay_twins(
  shown: Mender,
  spared: Mender,
  glitch: Sighting,
  line: Size,
  entry: Entry,
) {
  require are_twins(shown, spared, glitch) and shown.referee.rejected.has_room()
  require shown.is_ready_for(line) and spared.is_ready_for(line)

  claim (fed(shown, line, entry) is none) == (fed(spared, line, entry) is none)
  claim if fed(shown, line, entry) is some((next_shown, _))
      and fed(spared, line, entry) is some((next_spared, _)) {
    backs_glitch = sighted(shown, line, entry) is some(fix)
      and shown.referee.rejected.suspects.has(glitch)
      and fixes.is_in_agreement(shown.logger, glitch, fix)

    backs_glitch or are_twins(next_shown, next_spared, glitch)
  }

  some((after_shown, _)) = fed(shown, line, entry) else return
  some((after_spared, _)) = fed(spared, line, entry) else return
  match entry {
    :record(reading, values) => twins_take_a_record(
      shown,
      spared,
      after_shown,
      after_spared,
      glitch,
      Record { line, reading, values },
    )
    :fix(reading, some(_)) => {
      fix = sighted(shown, line, entry) else return
      if shown.referee.rejected.suspects.has(glitch)
          and fixes.is_in_agreement(shown.logger, glitch, fix) {
        return
      }

      twins_judge_alike(shown.logger, shown.referee, spared.referee, glitch, fix)
      verdict = shown.referee.judge(shown.logger, fix)
      (moved, _) = counted_on(shown.counter, shown.logger, reading, false) else return
      prove after_shown.has_recounted(moved, verdict) and after_spared.has_recounted(moved, verdict)
      twins_take_a_fix(shown, spared, after_shown, after_spared, glitch, fix, verdict)
    }
    else => prove are_twins(after_shown, after_spared, glitch)
  }
}

proof fn twins_take_a_record(
  shown: Mender,
  spared: Mender,
  after_shown: Mender,
  after_spared: Mender,
  glitch: Sighting,
  record: Record,
) {
  require are_twins(shown, spared, glitch)
  require after_shown.is_at_same_line(after_spared) and glitch.line < after_shown.next_line
  require after_shown.took_record(shown, record) and after_spared.took_record(spared, record)
  require not after_shown.holding.is_overfull(after_shown.logger.hold)
  require not after_spared.holding.is_overfull(after_spared.logger.hold)

  claim are_twins(after_shown, after_spared, glitch)
}

proof fn twins_take_a_fix(
  shown: Mender,
  spared: Mender,
  after_shown: Mender,
  after_spared: Mender,
  glitch: Sighting,
  fix: Sighting,
  verdict: Verdict,
) {
  require are_twins(shown, spared, glitch) and after_shown.logger == shown.logger
  require after_shown.is_at_same_line(after_spared) and glitch.line < after_shown.next_line
  require if verdict is :confirms(suspect, _) { shown.referee.rejected.suspects.has(suspect) }
  require after_shown.took_fix(shown, fix, verdict) and after_spared.took_fix(spared, fix, verdict)

  claim after_shown.sources == after_spared.sources
  claim after_shown.holding.waiting.items() == after_spared.holding.waiting.items()

  prove shown.promised() == spared.promised() and shown.undecided() == spared.undecided()

  if verdict is :confirms(suspect, cause) {
    prove shown.sources_above(suspect, cause) == spared.sources_above(suspect, cause)
  }
}

proof fn twins_judge_alike(
  logger: Logger,
  shown: Referee,
  spared: Referee,
  glitch: Sighting,
  fix: Sighting,
) {
  require shown.anchor == spared.anchor and shown.witnesses == spared.witnesses
  require shown.rejected.has_room() and glitch.line < fix.line
  require shown.rejected.suspects.filter(suspect => suspect != glitch) == spared.rejected.suspects
  require shown.is_ready_for(logger, fix.line, fix.places)
  require spared.is_ready_for(logger, fix.line, fix.places)
  require not (shown.rejected.suspects.has(glitch) and fixes.is_in_agreement(logger, glitch, fix))

  claim shown.judge(logger, fix) == spared.judge(logger, fix)
  claim shown.rejected.suspects_with(logger, fix).filter(suspect => suspect != glitch)
    == spared.rejected.suspects_with(logger, fix)
}

pub proof fn twins_finish_alike(shown: Mender, spared: Mender, glitch: Sighting) {
  require are_twins(shown, spared, glitch)

  claim are_twins(finished(shown), finished(spared), glitch)
}

// Only the uncertainties and the ends of the ranges may differ.
pub proof fn twins_give_the_same_times(shown: Mender, spared: Mender, glitch: Sighting, at: Size) {
  require are_twins(shown, spared, glitch) and at < shown.sources.size

  spec first = shown.holding.released()[at]
  spec second = spared.holding.released()[at]

  claim first.record == second.record and first.basis == second.basis
  claim match first.when {
    :time(ms, _) => second.when is :time(same, _) and same == ms
    :range(_, _) => second.when is :range(_, _)
  }

  prove shown.holding.datings == spared.holding.datings
}
