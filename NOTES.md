# Notes

README.md defines the words that are used here, and refers to the numbered rules.

## Rules that must always hold

1. Every record that I send comes back once, in the order I sent it, with its values untouched, even
   when the holding buffer fills. Every line that's set aside comes back once too, in its place among
   the records, however the stream ends.
2. Corrected times never run backward.
3. Drift is never interpolated across a restart.
4. If my logger and its fixes are as good as I said, the true time is within the uncertainty or the
   range that I'm given, even if the only fix that shows an outage is rejected. The only exceptions are
   in README.md's limits: the restarts that can be missed, and rejected fixes too many to remember.
5. A lone fix that my logger's clock can't account for doesn't move any record's time.
6. No record is dated from a fix that's withdrawn. A trial that withdraws nothing changes when a record
   comes back, and never its answer.
7. No record is extrapolated back across a repeat of its run's opening counter.
8. Apart from the `DAMAGED` lines, the replies are exactly those that I'd get without `salvage` if the
   lines set aside were blank. None is set aside in a stream that gets no `LEAP` and no `ERROR` without it.
9. `learn_s` never changes a fix's fate, a record's basis or the order of the replies.
10. A count that the fixes have overruled, by a `REINSTATED … conflict`, never gets a later line refused.
11. What I send after my stream has ended never costs me a reply.

## Other rules

### Counters

- A fix above or among a run's first records neither counts as a repeat nor stops one.
- A boot that's noted above the first record or fix may have come before `from`.

### Rejected fixes

- A fix is rejected unless it fits all the fixes believed since the last reinstatement, and not just the
  last one, or gets a rejected one reinstated. Its counter still counts, since rule 5 is about its time.
- A rejected fix is reinstated when a later one agrees with it and not with the believed ones. They
  must be at least `gap_s` apart, with no restart between, and the second must give a later time. One
  outside the deployment never is. If the later one agrees with several, the first is reinstated.
- Once a later fix is accepted, a rejected one can't be reinstated, even if that later one is withdrawn.
- Whether or not it can still be reinstated, a rejected fix is allowed for in the uncertainties and ranges
  between the believed fixes on either side, if hidden restarts above or below it could reconcile it with
  them. That goes for fixes that were rejected above or below a withdrawn one, too.
- A rejected fix widens nothing if no hidden restart could explain it, or if it fits the believed fixes
  and the other rejected ones without any. Nor does it widen a `disputed` range, since no restart
  reconciles the fixes around that.
- After a withdrawal, the reinstated fix is checked against what was believed before the trial. If only
  a hidden restart reconciles them, the records are dated as for one. If it's too early even for
  `from`, they're `disputed`.

### Times and rates

- An uncertainty is a worst case, and not a standard deviation.
- If a time that was already released proves late, the times after it stand still until the truth
  catches up, and their uncertainty grows to match.
- A range with no later fix ends at `until`, or in the year 9999 if it begins after `until`.
- The time counted for a rate is in whole milliseconds, as it is for interpolation. A rate is measured
  across a rollover, a leap or a repeat, and is used even if it's zero or negative.
- The fix that bears out a reinstated one measures a rate from it, if it's `learn_s` past it.

### Lines and damage

- Blank lines after the first line are skipped but numbered. The last line needs no line ending, if the
  client then closes its sending side.
- The `ERROR` for a fix whose time contains `REC ` is `a record is joined to the fix`, if its counter is
  a whole number.
- A negative counter is `impossible`. One that doesn't fit in a signed 64-bit number is `torn`.
- A long line is set aside once 4,098 bytes of it have come, without waiting for its ending. If a
  shutdown or a silence then cuts it short, it still comes back, and the `ERROR` names that line.
- In the third test for a stray, the next line's count is used even if it would outlast the deployment.

### Connections

- A shutdown, or a day of silence after `READY`, ends the stream with its estimates and an `ERROR`. In a
  shutdown, a client has about three seconds to read them.
- A client that has all of its replies and doesn't close is let go after a day of silence, or a minute if
  it never got `READY`. A full server takes its place after five seconds.
