# Reviews

## 2027-01-07, at 8761a6d

Two bugs were found, and neither is in `learn_s`. Line 1 below is always
`LOGGER from=2026-03-01T00:00:00Z until=2026-12-01T00:00:00Z`, with the settings given.

### Bug 1. Records come back three days early, give or take two seconds, though a fix showed the outage

With `bits=12 gap_s=1024`, send:

    FIX 30 2026-04-01T00:00:00Z
    REC 600 a
    FIX 1200 2026-04-04T00:20:00Z
    REC 2200 b
    REC 3200 c
    REC 60 d
    FIX 30 2026-04-04T00:56:50Z
    END

The clock and all three fixes are perfect. The logger died after line 2, and booted on April 4 at
00:00:00. It booted again at 00:54:20 and at 00:56:20. So a, b and c were written on April 4, at
00:10:00, 00:36:40 and 00:53:20.

**The right answer** has those times within the uncertainties or ranges of a, b and c, by rule 4 in
NOTES.md. The three-day outage isn't one that README.md says can be missed: its run has a believed fix
above it, and line 4 below it shows it. The boot before d may be missed, but it comes after a, b and c,
and puts the count out by only 15 minutes.

**The program** replied:

    READY
    ACCEPTED 2
    REJECTED 4 late
    ROLLOVER 7
    RESTART 8
    ACCEPTED 8
    TIME 3 600 2026-04-01T00:09:30.000Z 2.116 extrapolated a
    TIME 5 2200 2026-04-01T00:36:10.000Z 2.436 extrapolated b
    TIME 6 3200 2026-04-01T00:52:50.000Z 2.636 extrapolated c
    TIME 7 60 2026-04-01T01:08:46.000Z 2.827 extrapolated d
    DONE

Without line 8, or with its time an hour later, a's uncertainty is 259232.122 and holds the truth. A
longer stream did the same with `bits=16 gap_s=7200`. It's rare, since it takes quick reboots near the
counter's top, after a hidden restart with one fix below it.

### Bug 2. On a slow link, a torn line loses records above it, and its `ERROR`

With no more settings, send `FIX 5000 2026-04-01T00:00:00Z`, then 32,000 lines `REC n temp=-41.5` for
n = 5600, 6200 and so on, then `END`. Replace line 9003 with `REC 80REC 600 temp=-51.3`. The client
reads while it writes, as README.md asks, at the speed of a 115,200 baud link: one thread writes 576
bytes every 50 ms, and another reads as many.

**The right answer** is 9,000 records, and then `ERROR 9003 the counter must be a whole number`.
README.md says that a torn line gets an `ERROR` that names it, after every record on an earlier line.
The client never stalled, and the server wasn't shutting down.

**The program** ended the connection partway through a reply, with no `ERROR`. In four runs of five, the
last that came was `TIME 5802 3485000 2026-05-11T06:40:00.000Z 698.141 estimat`, so 3,200 records never
did. The fifth stopped in the reply for line 7125. Sending the file again doesn't help, and nothing
names the line to mend.

At the same speed, every reply comes if the file stops at the torn line, or has none. They all came at
25,000 bytes a second, too.

### Gaps for the owner to decide

These follow from the rules and limits as written, but each could hurt. They were seen with
`gap_s=1200`, unless another is given.

- **A wrong first fix is never outvoted if each later boot has only one fix.** After
  `FIX 5000 2026-09-01T00:00:00Z`, three boots' good April fixes are all `REJECTED … early`, and their
  records get ranges that begin in September. There's no `REINSTATED … conflict` as a sign.
- **Two wrong fixes outvote a good one.** With two that are an hour late, the good one is `WITHDRAWN`,
  and records are an hour late, give or take 2.122 s.
- **A torn fix swallows the record that's joined to it,** even with `salvage`.
  `FIX 5600 2026-04-01T00:REC 600 temp=-51.3` gets only `REJECTED 3 unreadable`, and the values never
  come back.
- **One fix below a hidden restart corrects nothing.** In bug 1 without line 8, a, b and c are still
  three days early. Their uncertainty does say so.
- **A short outage is spread as drift, though two fixes agree on it.** With `gap_s=86400`, send
  `FIX 30 2026-04-01T00:00:30Z`, `REC 600 a`, `FIX 1200 2026-04-01T00:20:31Z`, `REC 87000 b` and
  `FIX 173000 2026-04-03T00:03:51Z`. Record a is `interpolated`, 31 s early, within its uncertainty.
- **Missed restarts leave no sign.** `REC 600 a` and `REC 601 b` above a run's first fix are put a second
  apart. Three of `REC 600` below its last fix all get one time, give or take 2.116 s.
- **A stuck receiver soon uses up the 64 rejected fixes.** At a fix a minute, it takes about an hour to
  forget a good one. An uncertainty of three days then becomes 2.116 s.
- **Files that are joined.** All that follows an `END` is dropped, and the reply is `DONE`. With
  `salvage` and no `END`, a second `LOGGER` line is `torn`, and its records are dated as the first
  logger's.
- **`learn_s` can move an `interpolated` time,** by rule 2, when an estimate from a full buffer was
  counted on too far. With `gap_s=100000 learn_s=86400 hold=1`, one moved by 10 s, within its
  uncertainty.

### Tried, with nothing wrong

- The ticket's eight cases, and `learn_s` at its limits and with a negative rate.
- 40,000 short drawn streams with known true times, rollovers and hidden restarts, each with and without
  `learn_s` and `salvage`. None lost a record or ran backward, and none missed the truth unless a
  restart hid. 44,612 estimates matched a separate model of the rate.
- Leap seconds, offsets and times cut short. Odd counters, and values with NUL, CR or bad UTF-8.
- Lines around 4,096 and 8,192 bytes, with each ending or none, and split across packets.
- The same lines twice, a file cut short, a pause of 130 s in mid-line, and slow or stalled readers.
- A shutdown with eight clients that each had 90,000 records waiting. A million lines took about 1 s.
