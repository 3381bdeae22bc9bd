# Mending a logger's clock

A TCP server that corrects the timestamps on a field logger's records, from the satellite fixes among
them. It holds records until the next fix, tells rollovers from restarts, rejects implausible fixes
and spreads the drift between good ones. It saves nothing and has no sign-in, so keep it on the
station's own network.

    stet build
    tmp/main --listen 127.0.0.1:9000

## An example

Put this in winter.txt:

    LOGGER from=2026-03-01T00:00:00Z until=2026-12-01T00:00:00Z bits=16 gap_s=7200 drift_ppm=500
    FIX 60000 2026-06-01T00:00:00Z
    REC 63600 temp=-41.5
    REC 1664 temp=-42.0
    FIX 2000 1980-01-06T00:00:00Z
    FIX 5264 2026-06-01T03:00:03Z
    REC 8864 temp=-44.1
    REC 3600 temp=-51.3
    REC 60 temp=-38.0
    FIX 3660 2026-06-09T12:00:00Z
    REC 7260 temp=-37.2
    END

Send it with any client that reads while it writes, such as netcat or this:

    bash -c 'exec 3<>/dev/tcp/127.0.0.1/9000; cat winter.txt >&3 & cat <&3'

The reply is:

    READY
    ACCEPTED 2
    ROLLOVER 4
    REJECTED 5 outside
    ACCEPTED 6
    TIME 3 63600 2026-06-01T01:00:01.000Z 3.602 interpolated temp=-41.5
    TIME 4 1664 2026-06-01T02:00:02.000Z 3.602 interpolated temp=-42.0
    RESTART 8
    RESTART 9
    ACCEPTED 10
    TIME 7 8864 2026-06-01T04:00:03.000Z 3.802 extrapolated temp=-44.1
    RANGE 8 3600 2026-06-01T04:59:57.398Z 2026-06-09T10:59:03.832Z enclosed temp=-51.3
    TIME 9 60 2026-06-09T11:00:00.000Z 3.802 extrapolated temp=-38.0
    TIME 11 7260 2026-06-09T13:00:00.000Z 3.802 estimated temp=-37.2
    DONE

## The protocol

A connection carries one logger's lines, of up to 4,096 bytes each. Times are RFC 3339. The first
line is `LOGGER` and its settings:

| Setting | Default | Meaning |
|-|-|-|
| `from`, `until` | required | Every line was written between these times. Be generous |
| `bits` | 32 | The counter's width, from 8 to 62 |
| `hz` | 1 | Its ticks a second, up to 1,000,000 |
| `gap_s` | 3600 | The longest that a running logger goes without a line, up to a quarter of the counter's period. The tighter it is, the fewer restarts can look like rollovers |
| `drift_ppm` | 200 | How far the clock's rate can be off in the cold, up to 100,000 |
| `fix_ms` | 1000 | How far a good fix can be off, up to 3,600,000 |
| `hold` | 100000 | How many records may wait, up to the default. Their values may take 8 MiB |

| Then send | For |
|-|-|
| `REC counter values` | A record. Its values are any bytes up to the end of the line |
| `FIX counter time` | A satellite fix |
| `RESTART` | A restart that you know of. Most are found without it |
| `END` | The end. Closing your sending side does the same |

| Reply | Meaning (`line` is the number of a line that you sent) |
|-|-|
| `TIME line counter time seconds basis values` | A record, which was written within that many seconds of that time |
| `RANGE line counter earliest latest basis values` | A record that no fix can date more closely |
| `ROLLOVER line`, `RESTART line` | What the counter seems to have done just before that line |
| `ACCEPTED line`, `REJECTED line why` | A fix's fate. It's `unreadable`, `outside` the deployment, or too `early` or `late` for the counter |
| `REINSTATED line why` | A later fix bore out that rejected one. There was a hidden `restart`, or a `conflict` with the fix before it |
| `DONE`, `ERROR line message` | The last reply. Every record on an earlier line has come back before it |

| Basis | The record |
|-|-|
| `interpolated` | lies between two fixes, with no restart between them |
| `extrapolated` | is counted from the one fix on its side of a restart |
| `enclosed` | has a restart on each side, or a restart and the start of the stream, with no fix between |
| `disputed` | lies between fixes that conflict |
| `estimated` | couldn't wait for a fix, since the buffer filled or the stream ended. It has only a range if there was no fix since the last restart |

## What's proved, and what's only tested

Proved, for calls that return:
- Each record that's taken in is handed back by the holding buffer once, in order and unchanged, and
  none is left in it when the stream ends.
- No corrected time is before an earlier record's time, and no range ends before one.
- A record is interpolated exactly when both of the fixes that it's dated from have no known restart
  between them and it. It has only a range exactly when neither does, apart from disputes.
- If those fixes and the clock are as good as the settings say, the bounds worked out from them hold
  the true time. The uncertainty or range that's released covers the bounds that it's made from.
- A good fix that follows a good one draws no objection.

The last three take it as given that the counter was read rightly. Telling rollovers from restarts,
choosing the fixes to date a record from, rejecting bad fixes and reinstating good ones are only
tested, by examples and against simulated loggers whose true times are known (src/winter.tests). The
wire format, the buffer's limits and the ways a connection ends are only tested too, and
test/run.stet tries them at full size.

**What can't be known.** A restart can leave the counter looking as if it ran on. The server finds one
only from fixes on both sides of it, and only if the outage was longer than the drift could hide.
Otherwise it's missed, and the times around it can be wrong. Send `RESTART` if the logger notes its boots.

## The code

In src/, `talk` runs a connection and `protocol` reads and writes its lines. `mender` takes each line
through `counter` (rollovers and restarts), `fixes` (which to believe), `dating` (times and bounds) and
`holding` (the buffer). `logger` has the settings.
