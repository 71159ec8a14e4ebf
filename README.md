# Wave Arrival Questions

This is a server for tsunami drills. In a training exercise, a warning center needs arrival times for
the nearest shores before the whole ocean has been calculated.

The center's program, called a *console*, sends a grid of depths, a source area and coastal queries over
one TCP connection. The server spreads one wave from the source, and answers each query as soon as the
wave reaches it. If the source is revised, the open queries move to a new calculation. A console can also
watch stretches of coast, and read the travel times row by row to draw a map.

## Running a drill

Build the server and start it:

    stet build
    tmp/main --listen 127.0.0.1:9000

There's no sign-in, so **run it on a trusted network**. Anyone who can reach the port can fill the
server with drills, and keep other consoles out.

Then run this from bash in another terminal. It sends a small grid, asks about three places and starts
a wave at the left edge.

    exec 3<>/dev/tcp/127.0.0.1/9000
    cat >&3 <<END
    grid 5 3 10000
    4000 4000 3000  200   20
    4000 4000 1000   50    0
    4000 2000  100    0    5
    ask harbor 4 0
    ask cape 2 2
    ask lagoon 4 2
    source 0 0 0 1
    END
    head -5 <&3

It prints:

    ready
    revision 1 3
    arrival cape 1 281.510
    arrival harbor 1 716.736
    unreachable lagoon 1

The source is revision 1, and it takes over the three queries. Its wave reaches the cape after 281.510
seconds. It never reaches the lagoon, which touches the sea only between two corners of land. Nothing is
saved, so the drill ends when its connection does.

The wave moves at √(9.81 × depth) meters a second, from a cell to any of the eight around it. It may
round one corner of land, but not pass between two. Since it has only eight directions, **a time in open
water can be up to 8.3% later than a straight line's.** The grid is flat, and doesn't wrap around.

## The protocol

Each message is a line of words, which ends in LF or CR LF. Numbers in commands are whole. A console
needn't wait for a reply before it sends more.

A console starts with `grid COLUMNS ROWS CELL_METERS`, and then sends a line of depths for each row.
Cells are square, and columns and rows count from 0. A depth is in meters below sea level, so **0 or less
is land**. The server replies `ready`, and then takes these commands in any order:

| Command | Reply |
|-|-|
| `source COLUMN ROW COLUMN ROW` | `revision N OPEN`. A new wave starts from the water in the rectangle with those opposite corners, and takes over the OPEN queries. Revisions count from 1. |
| `ask NAME COLUMN ROW` | `arrival NAME REVISION SECONDS` or `unreachable NAME REVISION`. The query is open until it gets this one answer. |
| `watch NAME COLUMN ROW COLUMN ROW` | `watching NAME`. The rectangle with those opposite corners becomes a [zone](#zones). |
| `unwatch NAME` | `unwatched NAME`. The zone gets no more forecasts, its name and quota are freed, and its history is forgotten. |
| `times ROW` | `times ROW REVISION`, followed by a word for each cell in that row of the [map](#maps). |
| `status` | `status REVISION OPEN`. The revision is 0 before the first source, and OPEN counts only queries. |

SECONDS is the travel time from the source. Answers come as the wave reaches them, so a query that it has
already passed is answered at once. `unreachable` means that no water leads there, and comes only when
the wave has nowhere left to go. After a `revision` line, no answer names an earlier revision.

A refused command changes nothing, and the drill goes on. WHY is the first of its reasons that applies:

| Refusal | Reasons |
|-|-|
| `refused source WHY` | `off-grid`, `on-land` (the whole source) |
| `refused ask NAME WHY` | `off-grid`, `on-land`, `too-many` (open queries) |
| `refused watch NAME WHY` | `off-grid`, `name-taken`, `too-many` (zones or their cells), `no-shore` |
| `refused unwatch NAME WHY` | `unknown` |
| `refused times WHY` | `off-grid`, `no-source` (before the first source), `revised` |

### Zones

A zone's shore is every water cell, inside or outside its rectangle, that shares a side with a land cell
in it. The grid's edge isn't land. Zones may overlap. No two zones may share a name, but a zone and a
query may.

A zone waits from its `watching` line, and again from every `revision` line, until it gets one forecast.
If its shore has been reached already, that comes straight after `watching`. A zone that's still waiting
at a revision gets no forecast for the old one.

- `landfall NAME REVISION SECONDS COLUMN ROW CHANGE` comes as soon as the wave reaches the shore. SECONDS
  is the earliest time of any shore cell, and COLUMN ROW is a cell with that time. CHANGE is SECONDS less
  that of the zone's last forecast, as in `-71.392` (earlier) or `+0.000`. It's `new` if there was no such
  forecast, or it was `no-landfall`.
- `no-landfall NAME REVISION` comes once the wave has nowhere left to go, and has reached none of the shore.
- `complete REVISION` comes straight after the last waiting zone's forecast or `unwatched`, though never
  before the first source. It doesn't wait for open queries. A zone that's added later can bring another.

### Maps

A `times` line names the latest revision, and its words start at column 0. Each is `land`, the cell's
SECONDS, or `unreachable` if no water leads there. After the drill above, `times 2` gets:

    times 2 1 50.481 86.177 281.510 land unreachable

A `times` isn't a query, so OPEN doesn't count it, it uses no quota, and `complete` doesn't wait for it.
A console may send one for every row in one go.

**A row is sent only once it's calculated, no query is open and no zone is waiting.** If it has
unreachable water, it isn't calculated until the wave has nowhere left to go. Replies come in order, so
the commands behind it wait too. Send an urgent `ask` or `watch` before a map, and not after it.

**A revision cuts a map short, so read the old map before revising if you want it.** Once the server has
received a `source` that it will accept, every earlier `times` with no reply yet gets
`refused times revised`, without waiting for the wave. The commands between them still run. A source
that's refused, or behind a bad line, cuts nothing. Rows that are already on their way arrive whole, ahead
of the revision, and the network's buffers can hold several MB of them.

### How a drill ends

A console may close its sending side once it has no more commands. Those that it sent are served just as
promptly, and it still gets its answers, forecasts and rows.

`error REASON` ends the connection. **Open queries and waiting zones then get no answer, which doesn't
mean that they're safe.** After a line that can't be read, REASON says what was wrong with it. These are
the other reasons:

| Reason | When it's sent |
|-|-|
| `unfinished line` | The console stopped sending in mid-line. That line isn't run. |
| `unfinished grid` | It stopped after a whole line, but in mid-grid. |
| `no source` | It stopped after a whole line, with a query open or a zone watched and no source accepted. |
| `line too long`, `timed out` | It went past a limit below. |
| `the server is full` | The grid waited 5 s for memory, or the server can take no more connections. |
| `the grid is too large for this server's memory` | The grid could never fit. |
| `the server is shutting down` | The server got SIGTERM. Whatever was waiting for the wave has had up to about 9 s to be answered. |

A console that reads slowly, or has stopped reading, may miss the line at shutdown. **A console must
discard a last line with no line ending.**

### Limits

| What | Limit |
|-|-|
| Grid | It may have 4,096 cells a side, and 4,194,304 in all, which take 0.5 to 4 s to calculate in full. It has ten minutes to arrive. |
| Cell | It's 1 to 100,000 m wide, and -12,000 to 12,000 m deep. |
| Queries | 100,000 may be open. |
| Zones | There may be 10,000, with 1,000,000 cells in their rectangles, counting overlaps each time. |
| Name | It's at most 64 bytes of printable UTF-8, with no spaces (not even a no-break one). |
| Line | A command may have 256 bytes, and a row of depths 64 KiB. |
| Cutting a map short | A source cuts every `times` in the 16,000 commands before it. An earlier one may still wait for its row. |
| Unread output | A console may send 16 MiB before it reads. If it leaves its output unread for ten minutes, it's reset with no `error` line. |
| Reading | The lowest speed that's supported is 1 KB/s, since the server sees only what the console's system takes. |
| Silence | A console may be silent for an hour with nothing to calculate, or for a minute before `ready` or within a line. |
| Memory | A drill reserves 64 MiB and 64 bytes a cell, which covers its zones too. All drills get three quarters of `STET_MEMORY` (by default, the machine's; 0 is no limit), and one address gets half. |

## What you can rely on

### What's proved

These hold for every grid, and for any order of commands. They're about the wave as it's described
above, and a real one can be sooner.

- **The wave never crosses land,** nor passes between two corners of it. A straight or diagonal wall across
  the grid stops it, even one that's a single cell thick.
- **Every time is right for the source that it names,** which is the latest one. It's the time of the
  quickest way through the water, rounded down, and deeper water is never slower. No part of a zone's shore
  is reached sooner than its landfall says. A row has every cell, and agrees with `ask` about the water.
- **No place is called safe by mistake.** `unreachable` and `no-landfall` are said only if no water leads
  there, however little has been calculated. A query on land, a source with no water and a zone with no
  shore are refused.
- **Nothing is lost or repeated.** A query stays open until its one answer, through any revision. At
  `complete`, every watched zone has had just one forecast for that revision, and CHANGE is measured from
  its last. A `times` gets one reply before any later command is run.
- **An answer doesn't wait for the rest of the ocean.** A query's answer, or a zone's landfall, is ready
  as soon as the wave reaches its cell. No row is sent while a query is open or a zone is waiting.
- **A calculation ends.** Unless the source is revised, a bounded amount of work leaves no query, zone or
  `times` waiting.
- **A map doesn't hold up a revision.** Once the server has read a source that it will accept behind a
  `times`, the old wave goes no further. A `times` is refused as `revised` only then.
- **Commands aren't left unread.** Between short spells of calculating, the server reads the commands that
  have arrived, as far as its limits allow, even if the console has closed its sending side.
- **The server does what the console wrote.** It understands a line just when its form and values are
  allowed above, and uses them as written. It refuses a command just when one of its reasons applies, and
  then changes nothing. Its replies, answers, forecasts and rows say what happened, and are passed to the
  connection once and in order.

It's also proved that no index or arithmetic in this project's code can fail, apart from three counters.
Those and two other assumptions are checked as the server runs, and a failure would end just that drill.

The proofs rely on Stet's library for the network, for words and numbers, and for which characters are
printable. Their exact terms are in src/routes.stet, src/lines.stet, src/drill_spec.stet and
src/cutting.stet.

### What's only tested

**The proofs cover the order of events, and not how long they take.** Nor do they show that a connection
stays open, or that the server keeps working on it. The wave stands still while its console is slow to
read. So these are only tested:

- A console receives its answers, forecasts and rows, with the nearest shores first. Random drills are
  sent through the whole server, and compared with a separate model.
- Commands are served in mid-calculation, and as promptly after the sending side is closed as before. A
  source is seen from 16,000 commands before it.
- The wave doesn't wait for more input, and each console gets its share of the processor.
- The `ready` and `error` lines are sent as described, including at shutdown.
- The limits on open queries, a line's length, time, unread output and memory are as given above.

`stet prove` checks the proofs, and `stet test --scripts` runs the tests. The scripts in test/ need Linux,
and run the built server at its largest sizes. slow/links.py plays slow consoles on the real clock. It
takes 11 minutes, so it's run by hand.
