# Mending a logger's clock

A data logger that's left out through an Antarctic winter keeps poor time. Its clock drifts in the cold,
and starts again from zero whenever the battery fails. This program is a TCP server that works out when
each of the logger's records was really written, from the occasional satellite times among them. You send
it the logger's lines, and each record comes back with a corrected time and an uncertainty, or with a
range of possible times.

## Mending a file

Build the server and start it. It saves nothing and has no sign-in, so keep it on the station's own
network.

    stet build
    tmp/main --listen 127.0.0.1:9000

Put these lines in winter.txt. The first describes the logger. Each `REC` is a *record*, which has the
reading of the logger's clock, called its *counter*, and then the values that were measured. Each `FIX`
is a satellite *fix*, which has the counter and the true time.

    LOGGER from=2026-03-01T00:00:00Z until=2026-12-01T00:00:00Z bits=16 gap_s=7200 drift_ppm=500
    FIX 60000 2026-06-01T00:00:00Z
    REC 63600 temp=-41.5
    REC 1664 temp=-42.0
    FIX 2000 1980-01-06T00:00:00Z
    FIX 5264 2026-06-01T03:00:03Z
    REC 8864 temp=-44.1
    REC 3600 temp=-51.3
    REC 60 temp=-38.0
    FIX 3660 2026-06-09T12:00:00Z
    REC 7260 temp=-37.2
    END

From another terminal, send it with any client that reads while it writes, such as netcat or this:

    bash -c 'exec 3<>/dev/tcp/127.0.0.1/9000; cat winter.txt >&3 & cat <&3'

The reply is:

    READY
    ACCEPTED 2
    ROLLOVER 4
    REJECTED 5 outside
    ACCEPTED 6
    TIME 3 63600 2026-06-01T01:00:01.000Z 3.604 interpolated temp=-41.5
    TIME 4 1664 2026-06-01T02:00:02.000Z 3.604 interpolated temp=-42.0
    RESTART 8
    RESTART 9
    ACCEPTED 10
    TIME 7 8864 2026-06-01T04:00:03.000Z 3.803 extrapolated temp=-44.1
    RANGE 8 3600 2026-06-01T04:59:57.398Z 2026-06-09T10:59:03.832Z enclosed temp=-51.3
    TIME 9 60 2026-06-09T11:00:00.000Z 3.803 extrapolated temp=-38.0
    TIME 11 7260 2026-06-09T13:00:00.000Z 3.803 estimated temp=-37.2
    DONE

### Reading the reply

The first number in a reply is that of a line in your file. So the first `TIME` says that the record on
line 3, whose counter read 63600, was written at 01:00:01 UTC on June 1, give or take 3.604 seconds. Then
come its *basis*, which says how that time was found, and its values.

- The fixes on lines 2 and 6 are accepted, and show that the clock lost three seconds in three hours.
  Lines 3 and 4 are `interpolated` between them. The counter passed its top before line 4.
- The fix on line 5 is rejected, since 1980 is outside the dates on line 1.
- The logger restarted before line 8, and again before line 9. Nothing shows how long it was off each
  time, so line 8 is `enclosed`, and gets only a `RANGE` with its earliest and latest possible times.
  Lines 7 and 9 are `extrapolated`, each from the one fix on its own side of the restarts.
- No fix follows line 11, so its time is `estimated` from the last one.
- `DONE` says that every record has come back.

## Words used here

- A *stream* is the lines that are sent on one connection. Earlier lines are *above* later ones. The
  *deployment* is the time from `from` to `until`.
- A *rollover* is the counter passing its top and going on from zero. A *restart*, or *boot*, is the
  logger starting again after an *outage* of unknown length. A counter that falls has rolled over if it
  could have passed its top within the setting `gap_s`, and otherwise the logger restarted. One that
  stays the same or rises has run on, however far it rose.
- A restart is *hidden* if you don't note it, and the counter then rises, stays the same or seems to roll
  over. Only the fixes can show it.
- A *run* is the lines from the start of the stream, or from a `RESTART` reply, to the next such reply.
- A *repeat* is a record with the same counter as its run's first record, if that's at most `gap_s` in
  ticks and there has been no rollover. It may have been a boot of its own.
- A fix is *accepted* if the counter can account for its time, and otherwise it's *rejected*. A rejected
  fix is *reinstated* if a later one bears it out, and that one is then accepted. A run's first accepted
  fix can be *withdrawn*, if two later ones outvote it.
- A fix is *believed* if it has been accepted or reinstated, and not withdrawn. Times come only from
  believed fixes. A counter is believed if it's taken as written.
- Records are *held* in a *buffer* until a fix below them is believed. If the buffer fills, the oldest are
  released early, as estimates.

## The protocol

A connection carries one logger's lines, of up to 4,096 bytes each, which end in LF or CR LF. Times
are RFC 3339. The first line is `LOGGER` and its settings:

| Setting | Default | Meaning |
|-|-|-|
| `from`, `until` | required | Every line was written between these times. Be generous |
| `bits` | 32 | The counter's width, from 8 to 62 |
| `hz` | 1 | Its ticks a second, up to 1,000,000 |
| `gap_s` | 3600 | The longest that the logger goes without a line after a boot or another line, by its own clock, up to a quarter of the counter's period. The tighter it is, the fewer restarts can look like rollovers |
| `drift_ppm` | 200 | How far the clock's rate can be off in the cold, up to 100,000 |
| `fix_ms` | 1000 | How far a good fix can be off, up to 3,600,000 |
| `hold` | 100000 | How many records may wait, up to the default. Their values may take 8 MiB |
| `salvage` | 0 | How many damaged lines may be set aside, up to 1,000 |
| `learn_s` | 0 | The least time, by the logger's clock, that its rate is measured over, up to 100,000,000. With 0, nothing is measured |

| Then send | For |
|-|-|
| `REC counter values` | A record. Its values are any bytes up to the end of the line |
| `FIX counter time` | A satellite fix |
| `RESTART` | A restart that you know of. Most are found without it |
| `END` | The end. Closing your sending side does the same |

| Reply | Meaning (`line` is the number of a line that you sent) |
|-|-|
| `TIME line counter time seconds basis values` | A record, which was written within that many seconds of that time |
| `RANGE line counter earliest latest basis values` | A record that no fix can date more closely |
| `ROLLOVER line`, `RESTART line` | What the counter seems to have done just before that line |
| `LEAP line` | The counter has risen by more than `gap_s` since the record or fix before, or reads more than that just after a restart. It's believed, since lines may be missing, but check it for a flipped bit. This follows the line's `RESTART`, and precedes its other replies. The first record or fix never gets one |
| `ACCEPTED line`, `REJECTED line why` | A fix's fate. It's `unreadable`, `outside` the deployment, or too `early` or `late` for the counter |
| `REINSTATED line why` | A later fix bore out that rejected one. There was a hidden `restart`, or a `conflict` with the fixes before it |
| `WITHDRAWN line` | That fix was on trial, as described below, and the two fixes in the `REINSTATED … conflict` that follows have outvoted it |
| `DAMAGED line earliest latest reason text` | A line that `salvage` set aside |
| `DONE`, `ERROR line message` | The last reply. Every record on an earlier line has come back before it |

| Basis | The record |
|-|-|
| `interpolated` | lies between two fixes, with no restart between them |
| `extrapolated` | is counted from the one fix on its side of a restart |
| `enclosed` | has a restart on each side, or a restart and the start of the stream, with no fix between. A repeat may stand for the later restart. A record that could be on either side of a hidden restart that's found is `enclosed` too |
| `disputed` | lies between fixes that conflict |
| `estimated` | couldn't wait for a fix, since the buffer filled or the stream ended. It has only a range if there was no fix since the last restart |

A line that's malformed or too long ends the stream with an `ERROR`, unless `salvage` sets it aside. So
does a counter that's too wide, or has run for longer than the deployment.

After the last reply, the server closes its sending side. Whatever else you send is read and thrown
away, so the rest of a file can go on arriving while you read.

### A run's first fix is on trial

Nothing can check a run's first accepted fix closely, so that one is *on trial*, unless it came with a
reinstatement. Later fixes are judged against it, but the records above it go on waiting, and count
toward the buffer's limits.

- It **stands** when a later fix is accepted in any run, alone or with `REINSTATED … restart`, when the
  buffer goes over its limits, or when the stream ends. The records above it then come back.
- It's **withdrawn** if a `REINSTATED … conflict` comes first. It then counts for nothing but its
  counter. The waiting records are dated from the believed fix before it, if any, and the two that
  outvoted it, and are `disputed` only if those conflict too. Other rejected fixes stay rejected.

So a withdrawn fix leaves the answers that the good fixes alone would give, so long as every good fix
that was rejected during its trial ends up believed, and no other wrong fix came then. A good one that
stays rejected moves no time, so a record may get a different time or basis. But if it shows an outage,
uncertainties and ranges allow for that.

### Boots of one record each

A weak battery may last for just one record, so a logger can boot several times and write the same counter
each time. That's why a record that would be `extrapolated` back across a repeat gets an `enclosed` range
instead. The range begins as early as the believed fix above it, or `from`, allows, and ends as late as
the fix below allows. A repeat gets no `RESTART` and adds nothing to the count, and records are still
interpolated across it.

### Counting on at the measured rate

Without `learn_s`, records are counted on from the last fix as if the clock kept perfect time. Here the
fixes show that it loses 10 seconds a day:

    LOGGER from=2026-03-01T00:00:00Z until=2026-12-01T00:00:00Z gap_s=100000 learn_s=86400
    FIX 1000 2026-04-01T00:00:00Z
    REC 44200 a
    FIX 87400 2026-04-02T00:00:10Z
    REC 130600 b
    REC 173800 c
    END

So b and c are put 5 and 10 seconds later than they would be:

    READY
    ACCEPTED 2
    ACCEPTED 4
    TIME 3 44200 2026-04-01T12:00:05.000Z 5.643 interpolated a
    TIME 5 130600 2026-04-02T12:00:15.000Z 15.642 estimated b
    TIME 6 173800 2026-04-03T00:00:20.000Z 29.282 estimated c
    DONE

- A run's first accepted fix is the *mark*. It measures nothing, since an outage isn't drift.
- A later accepted fix that's at least `learn_s` past the mark measures a *rate*, which is the time
  between the two divided by the time counted between them. It then becomes the mark.
- A reinstated fix becomes the mark, but measures nothing.

An `extrapolated` or `estimated` time that's counted on from the fix above uses the latest rate measured
by that fix or an earlier one, even in an earlier run. The count is multiplied by it, and rounded to the
nearest millisecond with ties to even. A time outside the bounds that the fixes, `drift_ppm` and
`fix_ms` allow is moved to the nearer one. Those bounds don't change, so the uncertainty may grow. No
rate is used to interpolate, or to count back from a fix below.

### Salvaging a damaged file

Without `salvage`, a torn line ends the stream, and a flipped bit in a counter ends it or is believed.
Here line 4 has a flipped bit, and the battery failed partway through line 7:

    LOGGER from=2026-03-01T00:00:00Z until=2026-12-01T00:00:00Z gap_s=1200 salvage=10
    FIX 5000 2026-04-01T00:00:00Z
    REC 5600 temp=-41.5
    REC 268344 temp=-42.0
    REC 6800 temp=-42.3
    FIX 7400 2026-04-01T00:40:00Z
    REC 80REC 600 temp=-51.3
    REC 1200 temp=-50.9
    FIX 1800 2026-04-05T00:00:00Z
    END

The reply is:

    READY
    ACCEPTED 2
    ACCEPTED 6
    TIME 3 5600 2026-04-01T00:10:00.000Z 2.122 interpolated temp=-41.5
    DAMAGED 4 2026-04-01T00:09:57.878Z 2026-04-01T00:30:02.122Z stray REC 268344 temp=-42.0
    TIME 5 6800 2026-04-01T00:30:00.000Z 2.122 interpolated temp=-42.3
    RESTART 8
    ACCEPTED 9
    DAMAGED 7 2026-04-01T00:29:57.878Z 2026-04-04T23:50:02.122Z torn REC 80REC 600 temp=-51.3
    TIME 8 1200 2026-04-04T23:50:00.000Z 2.122 extrapolated temp=-50.9
    DONE

A line that's set aside is treated as blank, and gets none of its usual replies. Line 1 never is, and
once `salvage` lines have been, the rest are treated as without it.

| Reason | The line |
|-|-|
| `torn` | is malformed. A fix with a sound counter and a garbled time is only `REJECTED`, unless that time contains `REC `, which shows that a record is joined to it |
| `long` | is over 4,096 bytes. The next one begins after its line ending |
| `impossible` | has a counter that's too wide, or would have run for longer than the deployment |
| `stray` | has a counter that's out of line with its neighbors |

While `salvage` has room, a record or fix that would get `RESTART` or `LEAP` is *in doubt*, and its replies
wait for the next line that isn't blank. Its counter is believed unless that line is a record or fix, and
all three of these tests make it stray:

1. Without it, the next line's counter would be possible, get no `RESTART`, and count at most twice
   `gap_s`.
2. That count wouldn't pass through its counter, ends included.
3. With it, at least one of the two would count more than `gap_s`.

`DAMAGED` comes directly before the nearest record below the line, or before `DONE` or `ERROR` if
there's none. `text` is the line as sent, or a long one's first 4,096 bytes. `earliest` is the earliest
that the reply for the nearest record above allows, or `from`. `latest` is the latest that the reply for
the one below allows. With none below, it's `until`, or the latest for the one above if that's later.

## What's proved, and what's only tested

What's proved holds for every stream, and `stet prove --thorough` checks it. What's only tested has been
tried on examples, on simulated loggers whose true times are known, or on the built server, by
`stet test --thorough --scripts`. The rule numbers are those in NOTES.md. A restart is *known* if it gets
a `RESTART` or a `REINSTATED … restart` before the record comes back.

### Five promises that are proved

**No record is lost (rule 1).** Each record that's taken in is handed back once, in order and with its
values unchanged, and none is left when the stream ends. A record is refused only if its line is bad, or
its counter is too wide or has outlasted the deployment, and it's set aside only by `salvage`. Getting
lines from the socket, and replies back to it, is only tested.

**Time never runs backward (rule 2).** No time is before an earlier record's, and no range ends before one.

**Drift is never spread across a known restart (rule 3).** Unless it's released as an estimate, a record
is dated from the nearest believed fix on either side. It's interpolated only if no known restart is
between them. That no restart is missed, other than those under Limits, is only tested.

**The true time is within the uncertainty or the range (rule 4),** on these conditions:

- The record was written between `from` and `until`.
- The clock, and the fixes that date the record, are as good as the settings say. A `disputed` range needs
  the later fix to be good, and either the count or the earlier fix.
- Every restart between the record and those fixes is known. An outage at a repeat is allowed for too, if
  the record's run has a believed fix below the repeat and none above the record.

It's only tested that this still holds when just a rejected fix shows a hidden restart, that rounding a
real clock's ticks loses no more than the proof allows, and that `from` can stand in for a good fix until
the first one comes.

**A lone rejected fix moves no time (rule 5),** if no later fix agrees with it, and fewer than 64 rejected
fixes are waiting at once. Every record gets the time and the basis that it would if that fix were
unreadable. Only uncertainties and ranges may differ.

### The finer rules

**Counters (rules 7 and 10).** It's proved that `ROLLOVER`, `RESTART` and `LEAP` are given exactly as
described, so a logger that runs on and keeps to `gap_s` is counted exactly. It's also proved that every
`REINSTATED … conflict`, and no other reply, drops all that was counted before the reinstated fix, and
that no record is extrapolated back across a repeat that was found. Finding the repeats is only tested.

**Fixes (rule 4).** It's proved that a good fix is accepted, if those believed before it were good and
the count between them is right, and that one which the count can't reach from the last believed fix is
believed only along with a second that agrees. It's also proved that a rejected fix, once it's weighed
against the believed ones on either side, is picked to be allowed for if it takes hidden restarts to
reconcile them, and never if none could. It's only tested that each one is weighed, that a rejection
gives the right reason, and that a receiver whose time sticks or creeps is found out.

**Trials (rule 6).** It's proved that a fix goes on trial, stands and is withdrawn as described, that no
record is ever dated from a withdrawn fix, and that a trial doesn't otherwise change which fixes date a
record. It's only tested that a trial leaves the allowance for rejected fixes as it was, and that a
withdrawn fix leaves the answers that the good fixes alone would give, when none of them stays rejected.

**Times.** It's proved that a believed fix releases every waiting record, at once or when its trial
ends, that the buffer is within its limits after every line, and that a record is estimated only while
the buffer is over them or once the stream has ended. It's also proved that an interpolated time is on
the straight line between its fixes, to the nearest millisecond, and is moved only to stay within what
the fixes, `drift_ppm` and `fix_ms` allow, or to keep time from running backward. That uncertainties and
ranges are no wider than they need to be is only tested.

**Rates (rule 9).** It's proved that rates are measured and used as described, so never without
`learn_s`, across a known restart, or by or from a withdrawn fix, and that a time that's counted on is
moved only for the same reasons as an interpolated one. It's also proved that `learn_s` doesn't change a
fix's fate, a record's basis or which records are released by a line that isn't set aside. It may change
times, uncertainties and ranges, even for an `interpolated` record that has to keep up with an estimate
above it. That it doesn't change which lines are set aside, or the order in which replies are sent, is
only tested.

**Salvage (rules 1 and 8).** It's proved that a record or fix is `impossible`, in doubt or `stray`
exactly as described, that any other is taken in unchanged, and that a stream with no `LEAP` and no
`ERROR` without `salvage` has no stray. It's also proved that no more lines are set aside than `salvage`
allows, and that each is handed back once, in order and unchanged, with the place and the times
described. It's only tested, against a plain model, that torn and long lines are set aside, that the
right line settles a doubt, and that the replies are then sent in the right order.

**Lines and connections (rules 1 and 11).** It's proved that no line causes a panic or an endless loop,
that a fix with a sound counter is malformed exactly when its time contains `REC `, and that RFC 3339
can write every time that's released. The rest of the wire format, including times and the `LOGGER`
settings, is only tested. It's also only tested that what's sent after a stream's end costs no reply.

The proofs don't cover the listener library, or running out of memory or processor time. Any of those
ending a connection would cost its held records. The one guard that's only checked at run time is that
a connection has fewer than 2^56 lines.

## Limits

**Restarts that can be missed.** The times that are counted across a missed restart can be wrong by the
whole outage, while their uncertainty is a few seconds. A hidden restart is missed only if:

- **Its run has no believed fix above it,** and it isn't a repeat. So boots whose counters read 600 and
  then 601 are missed, as are two alike later in the run, and a boot whose first line is a fix.
- **Its run has no fix below it,** or the record left a full buffer before that fix came. This goes for
  a repeat too, since those records are counted on from the fix above.
- **The fixes on both sides don't show it,** since the drift and their errors could hide the outage.

Send `RESTART` if the logger notes its boots.

**Wrong fixes that are believed.** A wrong fix is still believed once it has stood, or if a hidden
restart explains the fixes that disagree with it. If it's far too late, the times after it stand still
until the truth catches up. A `REINSTATED … conflict` with no `WITHDRAWN` is the sign of that. Remove
the wrong fix and send the file again.

A run's wrong first fix isn't withdrawn if each later boot has only one fix, or if the wrong fix comes
twice. In the first case, the only sign is that the good fixes after it are rejected. A stale first fix,
with a time from before the outage, can pass for a hidden restart, so check the fix above a
`REINSTATED … restart` too. In each case, remove the wrong fix and send the file again.

Two fixes that agree are trusted even if both are wrong. They can get a good fix withdrawn, and the
times and `disputed` ranges that they give may then miss the truth.

**Wrong counters that are believed.** A line is refused if the counter has run for longer than the
deployment. After a `REINSTATED … conflict`, that's counted only from the latest fix so reinstated. Until
that reply, a wrong counter can still get sound lines refused, even the fixes that would overrule it.

A counter that's just one tick behind the line above looks like a restart, and can get a good fix
withdrawn. A `RESTART` with a `LEAP` is the sign of that. Use `salvage`, or correct the line.

**Rejected fixes.** The last 64 that disagree with each other are remembered. A good one that's older
than those can't be reinstated, and uncertainties no longer allow for it. They also allow for the last
64 that agreed with an earlier one, back as far as the oldest that's remembered.

**Rates.** A rate is only a guess, since the cold changes it, and a short `learn_s` mostly measures the
fixes' own errors. A day suits daily fixes. A rate stays in use until another is measured, even after a
restart or a conflict.

**Torn lines.** A line that's torn in its values hides the record that's joined to it, even with
`salvage`. The two come back as one record, with the first one's time. A long line can hide a record too,
since only its first 4,096 bytes come back. Look for `REC ` in the middle of a line, and split it there.

**Joined files.** All that follows `END` is dropped, and the reply is still `DONE`. If there's no `END`
between two files, `salvage` takes the second `LOGGER` for a torn line, and dates its records as the first
logger's. Send each file on a connection of its own.

**Clients that wait.** The bash client above never closes its sending side, so it waits if `END` has no
line ending. End the file with a newline.

**Broken connections and stopping the server.** Held records and lines set aside don't outlive their
connection. SIGTERM and Ctrl-C send them first, but a shutdown with many full buffers and rejected fixes
can run out of time. SIGHUP, as from closing the server's terminal, sends nothing. Start the server with
`nohup`, and let streams end before you stop it. If a reply has no `DONE` or `ERROR`, send the file again.

**Slow readers.** A client that reads nothing for a minute while replies wait is disconnected. The server
sees reading only in large steps, so a client as slow as 9,600 baud may be taken for one.

**Salvage.** The input can't always show which line is wrong.

- A counter that's only a little off may be believed, or get a sound neighbor set aside in its place.
  A tight `gap_s` helps.
- A wrong counter that's possible is believed at either end of the stream, and may be beside a restart
  or other damage.
- Damaged values aren't noticed.
- A line that's set aside is as good as missing, so its neighbors may be more than `gap_s` apart. That
  can give a `LEAP`, make a rollover look like a restart, or hide a restart, as a torn `RESTART` can.

**Ranges.** A range may begin before the time of the record above it. That time is itself uncertain,
and a range that was cut to fit could leave out the truth.

## The code

In src/, `talk` runs a connection. It gets lines from `input`, has `protocol` parse them and word the
replies, and ends with `closing`. `salvage` keeps damaged lines from the mender, and hands them back.
`logger` has the settings.

`mender` takes each line through `counter`, which finds rollovers and restarts, and keeps its records in
`holding`. `referee` decides which fixes to believe, by the comparisons in `fixes`, and `rejected`
remembers the others. `evidence` and `dating` give a record its time and bounds, at the rate that `gauge`
measured, and `hints` widens those bounds for the rejected fixes.

src/specs/ defines the terms of the mender's claims. src/proofs/ has its lemmas, which prove rules 5, 6 and
9 a line at a time.

src/main.tests and src/scenes/ run the whole server on a simulated network, and src/winter.tests runs
simulated loggers whose true times are known. The scripts in test/ try the built server at full size.
slow/slow_link.stet takes over a minute, so run it by hand, after `stet build`:

    PROGRAM=tmp/main PORT=9000 stet run slow/slow_link.stet
