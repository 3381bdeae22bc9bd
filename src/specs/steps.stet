// What the mender's methods need before they run, and what they leave unchanged.
part of mender

pub spec fn Mender.is_ready_for(self, line: Int) -> Bool {
  line >= @next_line and not @holding.is_overfull(@logger.hold)
}

// Whether the counter is at this line, and nothing else has taken it in yet.
spec fn Mender.has_just_read(self, line: Int) -> Bool {
  @next_line == line + 1
    and (every held in @holding.waiting { held.record.line < line })
    and (every fix in @referee.rejected.items() { fix.line < line })
    and if @before_trial is not none { @referee.anchor.line < line }
}

spec fn Mender.is_at_same_line(self, earlier: Mender) -> Bool {
  @logger == earlier.logger and @counter == earlier.counter and @next_line == earlier.next_line
}

// Whether nothing has changed, but that records may have left the buffer.
spec fn Mender.has_only_released(self, earlier: Mender) -> Bool {
  @is_at_same_line(earlier)
    and @referee == earlier.referee
    and @before_trial == earlier.before_trial
    and @gauge == earlier.gauge
    and @holding.added == earlier.holding.added
}

// Whether `fix` is on the line that was just read, and can follow an anchor that isn't on trial.
spec fn Mender.can_accept(self, fix: Sighting) -> Bool {
  @before_trial is none
    and @has_just_read(fix.line)
    and fix.places == @counter.places()
    and fixes.accounts_for(:likely, @logger, @referee.anchor, fix)
}

spec fn Mender.has_accepted(self, earlier: Mender, fix: Sighting) -> Bool {
  @is_at_same_line(earlier)
    and @holding.added == earlier.holding.added
    and @referee.anchor == fix
    and @referee.witnesses == earlier.referee.witnesses.joined_by(@logger, fix)
    and @referee.rejected.items().size == 0
    and @gauge == earlier.gauge.after_accepting(@logger, fix)
}

// Whether nothing waits, and no fix that's kept is from before `origin`.
spec fn Mender.can_recount_from(self, origin: Places) -> Bool {
  @holding.waiting.size == 0
    and @before_trial is none
    and @referee.rejected.items().size == 0
    and @counter.has_passed(@logger, origin)
    and origin.precedes(@referee.witnesses.early.places)
    and origin.precedes(@referee.witnesses.late.places)
    and if @gauge.mark is some(mark) { origin.precedes(mark.places) }
}

// Whether `fix` is the first in its run, and the referee would accept it.
spec fn can_try(logger: Logger, referee: Referee, fix: Sighting) -> Bool {
  referee.is_ready_for(logger, fix.line, fix.places)
    and referee.anchor.places.likely.run < fix.places.likely.run
    and fixes.accounts_for(:likely, logger, referee.anchor, fix)
}

// Whether the waiting records above this evidence can be dated from it.
spec fn Mender.can_use(self, evidence: Evidence) -> Bool {
  fix = evidence.fix() else return true
  evidence.can_follow(@logger, @settled().anchor)
    and (every held in @holding.waiting { is_in_step(held, fix) })
    and if evidence is :next_fix(_) { hints.leads_up_to(@referee, fix) }
}

// Whether those records can be dated from each hint's fix too.
spec fn Mender.can_allow_for(self, hinted: [Hint], evidence: Evidence) -> Bool {
  every hint in hinted {
    hint.fits(@logger, @settled().anchor, evidence.fix())
      and every held in @holding.waiting { is_in_step(held, hint.fix) }
  }
}
