// What holds of every record that has been released.
part of mender

// **No drift crosses a restart,** in whichever view of the counter the record was dated.
pub proof fn basis_fits_source(mender: Mender, at: Size) {
  require at < mender.holding.released().size

  spec released = mender.holding.released()[at]
  spec source = mender.sources[at]
  spec run = source.held.places.likely.run
  spec is_in_one_run = source.evidence.fix() is some(fix)
    and source.anchor.places.likely.run == run
    and fix.places.likely.run == run

  claim at < mender.sources.size and released.record == source.held.record
  claim if released.basis is :interpolated { is_in_one_run }
  claim if is_in_one_run and source.evidence is :next_fix(_) { released.basis is :interpolated }
  claim (released.basis is :estimated) == (source.evidence is :nothing)
  claim (released.basis is :disputed) == (source.evidence is :reinstated_fix(_, :conflict))
}

// **No record is extrapolated back across a repeat,** in either view. One that's extrapolated is in
// the run of the fix above it, or has no restart or repeat before the fix below.
pub proof fn no_time_crosses_a_repeat(mender: Mender, at: Size) {
  require at < mender.sources.size and mender.holding.released()[at].basis is :extrapolated

  spec source = mender.sources[at]
  spec view = source.evidence.view()
  spec place = source.held.places.likely

  claim source.anchor.in_view(view).place.run == source.held.places.in_view(view).run
    or (source.evidence.fix() is some(fix)
      and fix.places.likely.run == place.run
      and fix.places.likely.repeats == place.repeats)
}

// **The true time is within the uncertainty or the range that's released.**
pub proof fn truth_is_in_reach(
  mender: Mender,
  at: Size,
  true_before: Int,
  truth: Int,
  true_after: Int,
) {
  require at < mender.sources.size
  require mender.logger.from <= truth <= mender.logger.until
  require mender.sources[at].could_be(mender.logger, true_before, truth, true_after)

  claim match mender.holding.released()[at].when {
    :time(ms, uncertainty) => ms - uncertainty <= truth <= ms + uncertainty
    :range(earliest, latest) => earliest <= truth <= latest
  }

  logger = mender.logger
  Source { held, anchor, evidence, .. } = mender.sources[at]
  view = evidence.view()
  place = held.places.in_view(view)
  before = anchor.in_view(view)
  if evidence is :reinstated_fix(fix, :conflict) {
    // What's released covers its dating's bounds, and each kind of dating has its own lemma.
    dating.truth_is_within_dispute(
      logger,
      place,
      before,
      fix.in_view(view),
      true_before,
      truth,
      true_after,
    )
  } else {
    dating.truth_is_within_bounds(
      logger,
      place,
      before,
      evidence.fix()?.in_view(view),
      true_before,
      truth,
      true_after,
    )
  }
}

// **A record between two fixes in its run gets the time on the line between them,** unless the
// bounds or an earlier record's time are past that.
pub proof fn time_is_interpolated(mender: Mender, at: Size, fix: Sighting) {
  require at < mender.sources.size and mender.sources[at].evidence == :next_fix(fix)
  require mender.sources[at].anchor.places.likely.run == fix.places.likely.run

  spec source = mender.sources[at]
  spec on_line = dating.interpolate(
    source.held.places.likely,
    source.anchor.in_view(:likely),
    fix.in_view(:likely),
  )
  spec bounds = mender.holding.datings[at].bounds
  spec floor = holding.floor_after(mender.holding.datings[..at])

  claim mender.holding.released()[at].when is :time(ms, _)
    and ms == max(floor, max(bounds.earliest, min(on_line, bounds.latest)))
}

// **A record that's counted on from the fix above it gets that fix's time, plus its count at the
// rate,** unless the bounds or an earlier record's time are past that.
pub proof fn time_is_counted_on(mender: Mender, at: Size) {
  require at < mender.sources.size

  spec source = mender.sources[at]
  spec released = mender.holding.released()[at]
  spec view = source.evidence.view()
  spec place = source.held.places.in_view(view)
  spec before = source.anchor.in_view(view)
  spec bounds = mender.holding.datings[at].bounds
  spec floor = holding.floor_after(mender.holding.datings[..at])

  claim if released.basis is :extrapolated | :estimated and before.place.run == place.run {
    counted_on = before.time + dating.at_rate(place.uptime - before.place.uptime, source.rate)
    released.when is :time(ms, _)
      and ms == max(floor, max(bounds.earliest, min(counted_on, bounds.latest)))
  }
}

// Releasing the records above one fix, and then above a later one, leaves those below the later.
proof fn below_both(records: [Held], first: Sighting, second: Sighting) {
  claim if first.line < second.line {
    below(below(records, first), second) == below(records, second)
  }

  if records.size > 0 { below_both(records[1..], first, second) }
}
