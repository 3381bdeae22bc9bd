// Remembers the fixes that have been rejected since the last one that's believed.
import ./fixes { Sighting }
import ./logger { Logger }

// Every record that's released is checked against each suspect and each echo, so both need a limit.
const max_suspects = 64
const max_echoes = 64

// Any of these may be right, so the records' bounds allow for them all. A suspect can also be borne
// out by a later fix. An echo agreed with a suspect but couldn't bear it out, and has no say in any
// verdict. Both lists are oldest first.
pub type Rejected { pub readonly suspects: List<Sighting> = [], echoes: List<Sighting> = [] }
  claim @suspects.size <= max_suspects and @echoes.size <= max_echoes
  claim fixes.are_in_step(@items())
  claim every later in 0..@suspects.size {
    every earlier in 0..later { @suspects[earlier].precedes(@suspects[later]) }
  }

pub fn Rejected.new() -> Rejected { Rejected {} }

// The fixes of both kinds, which aren't in the order of their lines.
pub fn Rejected.list(self) -> List<Sighting> {
  claim result == @items()

  @suspects + @echoes
}

// Of rejected fixes that agree, the first is the suspect, so that frequent ones get to be
// independent. The rest are echoes, since one of those may be right though the first is wrong. One
// that agrees with no suspect joins them, since it may be the glitch and they may be right.
pub fn Rejected.remember(edit self, logger: Logger, fix: Sighting) {
  proved require every earlier in @items() { earlier.precedes(fix) }

  claim never panics
  claim @has_remembered(old self, logger, fix)
  claim every kept in @items() {
    (old self).items().has(kept) or (kept == fix and fix.in_view(:likely).is_in_deployment(logger))
  }

  if not fixes.is_in_deployment(logger, fix.time) { return }
  if @suspects.any(suspect => fixes.agree(logger, suspect, fix)) {
    if @echoes.size == max_echoes { @echoes.remove(0) }
    return @echoes.push(fix)
  }

  if @suspects.size == max_suspects {
    @suspects.remove(0)
    oldest = @suspects[0].line
    @echoes.retain(echo => echo.line > oldest)
  }

  @suspects.push(fix)
}

// Forgets `fix`, if it's one of these, and all those above it.
pub fn Rejected.forget_through(edit self, fix: Sighting) {
  claim @is_rest_of(old self, fix)

  @suspects.retain(suspect => suspect.line > fix.line)
  @echoes.retain(echo => echo.line > fix.line)
}

// ## The terms of the claims

pub spec fn Rejected.items(self) -> [Sighting] { @suspects + @echoes }

// Whether these are just those of `earlier` that are below `fix`.
pub spec fn Rejected.is_rest_of(self, earlier: Rejected, fix: Sighting) -> Bool {
  @suspects == earlier.suspects.filter(suspect => suspect.line > fix.line)
    and @echoes == earlier.echoes.filter(echo => echo.line > fix.line)
}

pub spec fn Rejected.has_remembered(
  self,
  earlier: Rejected,
  logger: Logger,
  fix: Sighting,
) -> Bool {
  @suspects == earlier.suspects_with(logger, fix) and @echoes == earlier.echoes_with(logger, fix)
}

// **A rejected fix never takes another's place,** until there are too many to remember.
pub spec fn Rejected.suspects_with(self, logger: Logger, fix: Sighting) -> [Sighting] {
  is_new = fix.in_view(:likely).is_in_deployment(logger)
    and every suspect in @suspects { not fixes.is_in_agreement(logger, suspect, fix) }
  if not is_new { return @suspects }
  (if @has_room() { @suspects[..] } else { @suspects[1..] }) + [fix]
}

// **An echo is forgotten only once there are 64 later echoes, or 64 later suspects.**
spec fn Rejected.echoes_with(self, logger: Logger, fix: Sighting) -> [Sighting] {
  if not fix.in_view(:likely).is_in_deployment(logger) { return @echoes }
  if any suspect in @suspects { fixes.is_in_agreement(logger, suspect, fix) } {
    return (if @echoes.size < 64 { @echoes[..] } else { @echoes[1..] }) + [fix]
  }

  if @has_room() { @echoes } else { @echoes.filter(echo => echo.line > @suspects[1].line) }
}

pub spec fn Rejected.has_room(self) -> Bool { @suspects.size < 64 }
