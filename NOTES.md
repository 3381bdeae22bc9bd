# Notes

## Open questions about the spec

None.

## Rules that must always hold

1. Every record that I send comes back once, in the order I sent it, with its values untouched, even
   when the holding buffer fills. One that's set aside comes back as rule 10 says.
2. Corrected times never run backward.
3. Drift is never interpolated across a restart.
4. If my logger and its fixes are as good as I said, the true time is within the uncertainty or the
   range that I'm given. The only exceptions are the restarts that README.md says can be missed.
5. A lone fix that my logger's clock can't account for doesn't move any record's time.
6. No record is dated from a fix that's withdrawn.
7. Unless a fix is withdrawn, a trial changes when a record comes back, and never its answer.
8. No record is extrapolated back across a repeat of its run's opening counter.
9. Apart from the `DAMAGED` lines, the replies are exactly those that I'd get without `salvage` if the
   lines set aside were blank.
10. Every line that's set aside comes back once, in its place among the records, however the stream
    ends.
11. A stream that gets no `LEAP` and no `ERROR` without `salvage` gets the same replies with it.
12. Without `learn_s`, no rate is measured, and a second counts as a second.
13. `learn_s` never changes a fix's fate, a record's basis or the order of the replies.
14. A count that the fixes have overruled never gets a later line refused.
15. What I send after my stream has ended never costs me a reply.
16. If a good fix shows an outage, its rejection never puts the truth beyond my uncertainties and
    ranges, within the limits that README.md gives.

## Other rules

- A counter that falls has rolled over if it could have passed its top within `gap_s`. Otherwise the
  logger restarted. One that stays the same or rises has run on, however far it rose.
- Only records repeat a run's opening counter. A fix above or among them neither counts as a repeat nor
  stops one.
- A fix has to fit all the fixes believed since the last reinstatement, and not just the last one.
- A rejected fix is reinstated when a later one agrees with it and not with the believed ones. They
  must be at least `gap_s` apart, with no restart between, and the second must give a later time. One
  outside the deployment never is. If it agrees with several, the first is reinstated.
- After a withdrawal, the reinstated fix is checked against what was believed before the trial. If only
  a hidden restart reconciles them, the records are dated as for one. If it's too early even for
  `from`, they're `disputed`. Uncertainties still allow for fixes that were rejected above or
  below the withdrawn one, unless they fit the believed fixes and each other with no hidden restart.
- A boot that's noted above the first record or fix may have come before `from`.
- A rejected fix is forgotten once a later one is accepted, even if that one is then withdrawn. It can't
  be reinstated after that.
- A rejected fix's counter still counts, as any line's does. Rule 5 is about its time.
- When a hidden restart is found, a record that could be on either side of it gets an `enclosed` range.
- While hidden restarts, above or below a rejected fix, could reconcile it with the believed fixes on
  either side, uncertainties and ranges allow for it. A fix that none could explain widens nothing.
- A `disputed` range isn't widened for a rejected fix, since no restart reconciles the fixes around it.
- An uncertainty is a worst case, and not a standard deviation.
- The time counted for a rate is in whole milliseconds, as it is for interpolation. A rate is measured
  across a rollover, a leap or a repeat, and is used even if it's zero or negative.
- The fix that bears out a reinstated one measures a rate from it, if it's `learn_s` past it.
- If a time that was already released proves late, the times after it stand still until the truth
  catches up, and their uncertainty grows to match.
- A range with no later fix ends at `until`, or in the year 9999 if it begins after `until`.
- A line that's malformed or too long ends the stream, as does a counter that's too wide or has run for
  longer than the deployment, unless `salvage` has room to set it aside. A fix whose time is garbled is
  only rejected, unless that time contains `REC `. The `ERROR` is then `a record is joined to the fix`,
  if the counter is a whole number.
- Only a `REINSTATED … conflict` overrules a count. What's been counted since the latest fix so
  reinstated is then all that counts toward the deployment's length.
- A negative counter is `impossible`. One that doesn't fit in a signed 64-bit number is `torn`.
- A long line is set aside once 4,098 bytes of it have come, without waiting for its ending. If a
  shutdown or a silence then cuts it short, it still comes back, and the `ERROR` names that line.
- In the third test for a stray, the next line's count is used even if it would outlast the deployment.
- A line is in doubt only while `salvage` has room. Otherwise its replies don't wait.
- Blank lines after the first line are skipped but numbered. The last line needs no line ending.
- A shutdown, or a day of silence after `READY`, ends the stream with its estimates and an `ERROR`. In a
  shutdown, a client has about three seconds to read them.
- A client that reads nothing for a minute while replies wait is disconnected.
- A client that has all of its replies and doesn't close is let go after a day of silence, or a minute if
  it never got `READY`. A full server takes its place after five seconds.
