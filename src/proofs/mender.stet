// What the mender's helpers rely on, and what follows from its claims.
part of mender

spec fn Evidence.fix(self) -> Sighting? {
  match self {
    :nothing => none
    :next_fix(fix) | :reinstated_fix(fix, _) => fix
  }
}

spec fn Evidence.can_follow(self, logger: Logger, anchor: Sighting) -> Bool {
  match self {
    :nothing => true
    :next_fix(fix) => fixes.accounts_for(:likely, logger, anchor, fix)
    :reinstated_fix(fix, :restart) => fixes.accounts_for(:wary, logger, anchor, fix)
    :reinstated_fix(fix, :conflict) => fix.in_view(:likely).is_in_deployment(logger)
  }
}

// Whether a record's place is between the anchor and the evidence, which can follow that anchor.
spec fn is_between(logger: Logger, places: Places, anchor: Sighting, evidence: Evidence) -> Bool {
  anchor.in_view(:likely).is_in_deployment(logger)
    and anchor.places.precedes(places)
    and evidence.can_follow(logger, anchor)
    and if evidence.fix() is some(fix) { places.precedes(fix.places) }
}

spec fn Source.gives(self, logger: Logger, dating: Dating) -> Bool {
  is_between(logger, @held.places, @anchor, @evidence)
    and dating == date(logger, @held.places, @anchor, @evidence)
}

spec fn is_in_step(held: Held, fix: Sighting) -> Bool {
  if held.record.line < fix.line {
    held.places.precedes(fix.places)
  } else {
    fix.places.precedes(held.places)
  }
}

// Whether the counter is at this line, and nothing else has taken it in yet.
spec fn Mender.has_just_read(self, line: Int) -> Bool {
  @next_line == line + 1
    and (every held in @holding.waiting { held.record.line < line })
    and every suspect in @referee.suspects { suspect.line < line }
}

spec fn Mender.is_at_same_line(self, earlier: Mender) -> Bool {
  @logger == earlier.logger and @counter == earlier.counter and @next_line == earlier.next_line
}

// Whether the referee has found for this evidence, so that the records before it can be released.
spec fn Mender.can_use(self, evidence: Evidence) -> Bool {
  evidence.can_follow(@logger, @referee.anchor) and match evidence {
    :nothing => true
    :next_fix(fix) => fix.places == @counter.places() and @has_just_read(fix.line)
    :reinstated_fix(fix, _) => @referee.suspects.has(fix)
  }
}
