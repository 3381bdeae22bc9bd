# Reviews

Bugs 1 to 3 below have since been fixed, and so have two of the gaps: a torn fix that swallowed a record,
and a withdrawal that threw away a good fix. The other gaps remain.

## 2027-01-07, at 8761a6d

Two bugs were found, and neither is in `learn_s`. Line 1 below is always
`LOGGER from=2026-03-01T00:00:00Z until=2026-12-01T00:00:00Z`, with the settings given.

### Bug 1. Records come back three days early, give or take two seconds, though a fix showed the outage

With `bits=12 gap_s=1024`, send:

    FIX 30 2026-04-01T00:00:00Z
    REC 600 a
    FIX 1200 2026-04-04T00:20:00Z
    REC 2200 b
    REC 3200 c
    REC 60 d
    FIX 30 2026-04-04T00:56:50Z
    END

The clock and all three fixes are perfect. The logger died after line 2, and booted on April 4 at
00:00:00. It booted again at 00:54:20 and at 00:56:20. So a, b and c were written on April 4, at
00:10:00, 00:36:40 and 00:53:20.

**The right answer** has those times within the uncertainties or ranges of a, b and c, by rule 4 in
NOTES.md. The three-day outage isn't one that README.md says can be missed: its run has a believed fix
above it, and line 4 below it shows it. The boot before d may be missed, but it comes after a, b and c,
and puts the count out by only 15 minutes.

**The program** replied:

    READY
    ACCEPTED 2
    REJECTED 4 late
    ROLLOVER 7
    RESTART 8
    ACCEPTED 8
    TIME 3 600 2026-04-01T00:09:30.000Z 2.116 extrapolated a
    TIME 5 2200 2026-04-01T00:36:10.000Z 2.436 extrapolated b
    TIME 6 3200 2026-04-01T00:52:50.000Z 2.636 extrapolated c
    TIME 7 60 2026-04-01T01:08:46.000Z 2.827 extrapolated d
    DONE

Without line 8, or with its time an hour later, a's uncertainty is 259232.122 and holds the truth. A
longer stream did the same with `bits=16 gap_s=7200`. It's rare, since it takes quick reboots near the
counter's top, after a hidden restart with one fix below it.

### Bug 2. On a slow link, a torn line loses records above it, and its `ERROR`

With no more settings, send `FIX 5000 2026-04-01T00:00:00Z`, then 32,000 lines `REC n temp=-41.5` for
n = 5600, 6200 and so on, then `END`. Replace line 9003 with `REC 80REC 600 temp=-51.3`. The client
reads while it writes, as README.md asks, at the speed of a 115,200 baud link: one thread writes 576
bytes every 50 ms, and another reads as many.

**The right answer** is 9,000 records, and then `ERROR 9003 the counter must be a whole number`.
README.md says that a torn line gets an `ERROR` that names it, after every record on an earlier line.
The client never stalled, and the server wasn't shutting down.

**The program** ended the connection partway through a reply, with no `ERROR`. In four runs of five, the
last that came was `TIME 5802 3485000 2026-05-11T06:40:00.000Z 698.141 estimat`, so 3,200 records never
did. The fifth stopped in the reply for line 7125. Sending the file again doesn't help, and nothing
names the line to mend.

At the same speed, every reply comes if the file stops at the torn line, or has none. They all came at
25,000 bytes a second, too.

### Gaps for the owner to decide

These follow from the rules and limits as written, but each could hurt. They were seen with
`gap_s=1200`, unless another is given.

- **A wrong first fix is never outvoted if each later boot has only one fix.** After
  `FIX 5000 2026-09-01T00:00:00Z`, three boots' good April fixes are all `REJECTED … early`, and their
  records get ranges that begin in September. There's no `REINSTATED … conflict` as a sign.
- **Two wrong fixes outvote a good one.** With two that are an hour late, the good one is `WITHDRAWN`,
  and records are an hour late, give or take 2.122 s.
- **A torn fix swallows the record that's joined to it,** even with `salvage`.
  `FIX 5600 2026-04-01T00:REC 600 temp=-51.3` gets only `REJECTED 3 unreadable`, and the values never
  come back.
- **One fix below a hidden restart corrects nothing.** In bug 1 without line 8, a, b and c are still
  three days early. Their uncertainty does say so.
- **A short outage is spread as drift, though two fixes agree on it.** With `gap_s=86400`, send
  `FIX 30 2026-04-01T00:00:30Z`, `REC 600 a`, `FIX 1200 2026-04-01T00:20:31Z`, `REC 87000 b` and
  `FIX 173000 2026-04-03T00:03:51Z`. Record a is `interpolated`, 31 s early, within its uncertainty.
- **Missed restarts leave no sign.** `REC 600 a` and `REC 601 b` above a run's first fix are put a second
  apart. Three of `REC 600` below its last fix all get one time, give or take 2.116 s.
- **A stuck receiver soon uses up the 64 rejected fixes.** At a fix a minute, it takes about an hour to
  forget a good one. An uncertainty of three days then becomes 2.116 s.
- **Files that are joined.** All that follows an `END` is dropped, and the reply is `DONE`. With
  `salvage` and no `END`, a second `LOGGER` line is `torn`, and its records are dated as the first
  logger's.
- **`learn_s` can move an `interpolated` time,** by rule 2, when an estimate from a full buffer was
  counted on too far. With `gap_s=100000 learn_s=86400 hold=1`, one moved by 10 s, within its
  uncertainty.

### Tried, with nothing wrong

- The ticket's eight cases, and `learn_s` at its limits and with a negative rate.
- 40,000 short drawn streams with known true times, rollovers and hidden restarts, each with and without
  `learn_s` and `salvage`. None lost a record or ran backward, and none missed the truth unless a
  restart hid. 44,612 estimates matched a separate model of the rate.
- Leap seconds, offsets and times cut short. Odd counters, and values with NUL, CR or bad UTF-8.
- Lines around 4,096 and 8,192 bytes, with each ending or none, and split across packets.
- The same lines twice, a file cut short, a pause of 130 s in mid-line, and slow or stalled readers.
- A shutdown with eight clients that each had 90,000 records waiting. A million lines took about 1 s.

## 2027-01-07, a second review, at 1212494

One more bug was found. Bugs 1 and 2 are still open, and line 1 is as above.

### Bug 3. After one flipped bit, sound lines are `impossible`, and the last third of the winter is lost

With `salvage=1000`, send 39,000 lines with the counters n = 0, 600, 1200 and so on, then `END`. Each is
`REC n temp=-41.5`, except that when n is a multiple of 86,400 it's a perfect fix, n seconds after
2026-03-02T00:00:00Z. Flip one bit on line 14407, so that its counter is 8645048 and not 8643000.

**The right answer** has all 38,729 records, and then `DONE`. README.md allows the flipped counter to be
believed, and that day's records to be `disputed`. But a line is `impossible` only if its counter is too
wide or would have run for longer than the deployment. No counter here runs for more than 271 of its 275
days, as the fixes that are believed from June 11 on show.

**The program** replied `RESTART 14408`, `LEAP 14408` and `REINSTATED 14546 conflict`, and dated the next
ten weeks' records. It accepted `FIX 15033600 2026-08-23T00:00:00.000Z`. Then it set aside the next day's
fix and the 999 sound lines after it as `impossible`, and ended with
`ERROR 26202 the counter has run for longer than the deployment`. So 993 records came back undated, and
12,711 never came. The lines that it blames have nothing to mend, and are over 10,000 below the bad one.

Without `salvage`, the `ERROR` names line 25202. With `gap_s=1200`, this flip is set aside as `stray`, and
all is well. In short, with `salvage=10`:

    FIX 0 2026-03-02T00:00:00Z
    FIX 8642400 2026-06-10T00:40:00Z
    REC 8645048 a
    REC 8643600 b
    REC 8644200 c
    FIX 8726400 2026-06-11T00:00:00Z
    FIX 8812800 2026-06-12T00:00:00Z
    FIX 15120000 2026-08-24T00:00:00Z
    REC 15120600 d
    END

Line 8 is accepted, and lines 9 and 10 are `impossible`. With 8643000 on line 4, line 9 is accepted, and d
gets 2026-08-24T00:10:00.000Z.

### Bug 2 doesn't need a torn line

Send `FIX 5000 2026-04-01T00:00:00Z`, 9,000 lines `REC n temp=-41.5` for n = 5060, 5120 and so on, `END`,
and 2,000,000 bytes of 0xFF, as in an image of a card. At bug 2's speed, the replies stopped partway
through the one for line 5963, with no `DONE`, in four runs of four. With 300,000 such bytes, they all came.

### More gaps for the owner to decide

- **A withdrawal throws away a good fix that showed an outage.** With `bits=16 gap_s=7200`, only line 2 is
  wrong here, and the logger was down for almost four days before c:

      FIX 52800 2026-09-01T00:00:00Z
      REC 56400 a
      FIX 60000 2026-04-01T02:00:00Z
      REC 63600 b
      REC 3600 c
      FIX 3660 2026-04-05T00:01:00Z
      FIX 10860 2026-04-05T02:01:00Z

  Line 2 is withdrawn, and a gets 2026-04-04T20:27:44.000Z, give or take 4.561 s. It was written on April 1
  at 01:00, which is what it gets if line 2's time is unreadable. This follows from "Other rejected fixes
  stay rejected", but README.md also says that a withdrawn fix leaves the answers that the good fixes
  alone would give.
- **A counter that's one tick behind gets a good fix withdrawn.** With `gap_s=1200`, send
  `FIX 8000000 2026-06-15T00:00:00Z`, `REC 8000600 a`, `FIX 8000599 2026-06-15T00:09:59Z`, `REC 8001200 b`
  and `FIX 8001800 2026-06-15T00:30:00Z`, as a logger would that writes a fix a moment late. Record a gets
  an `enclosed` range of March 1 to 14, three months early. A flipped bit can do the same. There's a `LEAP`
  as a sign, and `salvage` mends it.
- **A client that reads steadily at 9,600 baud is cut off.** With a sound file of 9,000 or 32,000 records
  sent at once, one that read 48 bytes every 50 ms got 1,865 of them, and then a reset. NOTES.md says that
  it takes a minute of reading nothing, but the listener sees reading only in large steps. Nothing was cut
  off in nearly five minutes at twice the speed, or with a 16 KiB receive buffer and 1,460-byte packets.
- **A line that's torn in its values hides the next record,** even with `salvage`.
  `REC 5600 temp=-4REC 600 temp=-51.3` comes back as one record with no sign, so a value from after an
  outage has a time from before it, give or take 2.122 s. A record that follows 4,096 NULs on one line is
  cut off the `long` reply, and never comes back.
- **The same wrong fix twice ends its own trial.** With `gap_s=1200`, two of
  `FIX 5600 2026-09-01T00:00:00Z` stand, and later records stay at August 31 though two April fixes
  outvote them.
- **A stale first fix passes for a hidden restart.** After an eight-day outage, `REC 20 b` and
  `FIX 30 2026-04-01T00:10:40Z`, a time from before it, put b eight days early, give or take 2.004 s. The
  good fixes that follow get `REINSTATED … restart`, so there's no `conflict` as a sign.
- **README.md's bash client waits if `END` has no line ending,** since it never closes its sending side.
  The held records don't come, and nothing says why.
- **Two ways to stop lose held records.** SIGHUP, as from closing the server's terminal, sends nothing.
  A shutdown with 32 full buffers, each with 64 rejected fixes, had time for only 19 of them.

### Tried, with nothing else wrong

- 400,000 drawn streams with known true times, over `hz`, `bits`, `drift_ppm`, `fix_ms`, `hold` and
  `learn_s`, with noted and hidden restarts and wrong fixes. None lost a record. Unless a wrong fix was
  believed, each miss of the truth was checked against README.md's restarts that can be missed. One was
  bug 1 again, and the list allows the rest.
- A winter at a record a second, which is 23 million lines, in 10 s and 23 MB. A full buffer of records with
  4,000-digit counters. A busy client beside a small one, which waited 2 ms at most.
- A full server, which turns new clients away and keeps the idle ones' records. SIGINT and SIGTERM with
  lines in doubt and set aside, and a shutdown with 64 full buffers and no rejected fixes.
- Lines and values that look like HTTP, TLS, `END` or replies. Odd first lines, and the widest settings.
