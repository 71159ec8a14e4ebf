# Wave Arrival Questions

A tsunami drill server. A console sends a depth grid, a source area and coastal queries over one TCP
connection. The queries share one wavefront, and each is answered as soon as the front reaches it,
before the rest of the ocean is calculated. A revised source moves the open queries to a new
calculation. A console can also watch stretches of coast, which get a forecast for every revision,
and read the travel times row by row, to draw a map.

## Running it

    stet build
    tmp/main --listen 127.0.0.1:9000

There's no sign-in, so **run it on a trusted network**. Anyone who can reach the port can fill the
server with drills, and keep other consoles out.

Nothing is saved, and a drill lasts as long as its connection. Here's one, from bash in another
terminal. The lagoon touches the sea only between two corners of land.

    exec 3<>/dev/tcp/127.0.0.1/9000
    cat >&3 <<END
    grid 5 3 10000
    4000 4000 3000  200   20
    4000 4000 1000   50    0
    4000 2000  100    0    5
    ask harbor 4 0
    ask cape 2 2
    ask lagoon 4 2
    source 0 0 0 1
    END
    head -5 <&3

It prints:

    ready
    revision 1 3
    arrival cape 1 281.510
    arrival harbor 1 716.736
    unreachable lagoon 1

## The protocol

Each message is a line of words, which ends in LF or CR LF. Numbers in commands are whole. A console
needn't wait for a reply before it sends more.

It starts with `grid COLUMNS ROWS CELL_METERS`, and then a line of depths for each row. Cells are
square. A depth is in meters below sea level, so **0 or less is land**. Columns and rows count from
0. The server replies `ready`, and then takes these commands in any order:

| Command | Reply |
|-|-|
| `source COLUMN ROW COLUMN ROW` | `revision N OPEN`. A new wave starts from the water in the rectangle with those opposite corners, and takes over the OPEN queries. Revisions count from 1. |
| `ask NAME COLUMN ROW` | One answer, once it's known: `arrival NAME REVISION SECONDS` or `unreachable NAME REVISION`. Until then the query is open. |
| `watch NAME COLUMN ROW COLUMN ROW` | `watching NAME`. The rectangle with those opposite corners becomes a [zone](#zones). |
| `unwatch NAME` | `unwatched NAME`. The zone gets no more forecasts, its name and quota are freed, and its history is forgotten. |
| `times ROW` | `times ROW REVISION` and a word for each cell of that row of the [map](#maps). |
| `status` | `status REVISION OPEN`. The revision is 0 before the first source. OPEN counts only queries. |

- SECONDS is the travel time from the source. `unreachable` means that no water leads there, and
  comes only when the wave has nowhere left to go.
- Answers come as the wave reaches them, and not in the order asked. A query behind the front is
  answered at once. After a `revision` line, no answer names an earlier revision.
- `refused source WHY` and `refused ask NAME WHY` change nothing, and the drill goes on. WHY is
  `off-grid`, `on-land` (the query's cell, or the whole source) or `too-many` (open queries).
- `error REASON` ends the connection, as after a line that can't be read. Open queries and waiting
  zones then get no answer, which doesn't mean that they're safe.
- Closing the sending side only says that no more commands are coming. Those already sent are served
  just as promptly, and the console still gets its answers, forecasts and times. If it stopped short,
  any replies are followed by one error. That's `unfinished line` in mid-line, or else
  `unfinished grid` in mid-grid, or else `no source` if a query is open or a zone is watched and no
  source was accepted.
- At shutdown the last line is `error the server is shutting down`. A console that reads slowly, or has
  stopped reading, may miss it. **A console must discard a last line with no line ending.**

The wave moves at √(9.81 × depth) meters a second, from a cell to any of the eight around it. It may
round one corner of land, but not pass between two. Since it has only eight directions, a time in
open water can be up to 8.3% later than a straight line's. The grid is flat, and doesn't wrap around.

### Zones

A zone's shore is every water cell, inside or outside its rectangle, that shares a side with a land
cell in it. The grid's edge isn't land. Zones may overlap. A name is unique among the watched zones,
but a query may share it.

A zone waits from its `watching` line, and again from every `revision` line, until it gets one
forecast:

| Line | When it's sent |
|-|-|
| `landfall NAME REVISION SECONDS COLUMN ROW CHANGE` | As soon as the wave first reaches the shore. SECONDS is the earliest time of any shore cell, and COLUMN ROW is a cell with that time. |
| `no-landfall NAME REVISION` | Once the wave has nowhere left to go, and has reached none of the shore. |

- CHANGE is SECONDS less that of the zone's last forecast, as in `-71.392` (earlier) or `+0.000`. It's
  `new` if there was no such forecast, or it was `no-landfall`.
- A zone whose shore has been reached gets its forecast straight after `watching`. One that's still
  waiting at a revision gets none for the old one.
- `complete REVISION` follows straight after the last waiting zone's forecast or `unwatched`, though
  never before the first source. It doesn't wait for open queries. A zone that's added later can bring
  another for the same revision.
- `refused watch NAME WHY` and `refused unwatch NAME unknown` change nothing. WHY is the first that
  applies of `off-grid`, `name-taken`, `too-many` (zones or their cells) and `no-shore`.

### Maps

A `times` line names the latest revision, and its words start at column 0. Each is `land`, the cell's
SECONDS, or `unreachable` if no water leads there. After the drill above, `times 2` gets:

    times 2 1 50.481 86.177 281.510 land unreachable

- **A row is sent only once it's calculated, no query is open and no zone is waiting.** So it follows
  the answers, forecasts and `complete` for everything that was asked before it. The wave runs on
  meanwhile. For a row with unreachable water, that's until it has nowhere left to go.
- The reply comes in order with the others, so the commands behind it wait too. Send an urgent `ask`
  or `watch` before a map, and not after it.
- **A revision cuts a map short, so a console that wants the old map reads it before revising.** Once
  the server has received a `source` that it will accept, every earlier `times` with no reply yet gets
  `refused times revised`, without waiting for the wave. The commands between them still run. A source
  that's refused, or behind a bad line, cuts nothing.
- Rows that are already on their way arrive whole, ahead of the revision. The network's buffers can
  hold several MB of them.
- It isn't a query. OPEN doesn't count it, it uses no quota, and `complete` doesn't wait for it. A
  console may send one for every row in one go.
- `refused times WHY` changes nothing. WHY is the first that applies of `off-grid`, `no-source`
  (before the first source) and `revised`.

### Limits

| Limit | |
|-|-|
| Grid | 4,096 cells a side, and 4,194,304 in all. That takes 0.5 to 4 s to calculate in full |
| Cell and depth | 1 to 100,000 m wide, and -12,000 to 12,000 m deep |
| Open queries | 100,000 |
| Zones | 10,000, with 1,000,000 cells in their rectangles, counting overlaps each time |
| Name, command and row | 64 bytes of printable UTF-8 with no spaces (not even a no-break one), 256 bytes and 64 KiB |
| Cutting a map short | A source cuts every `times` in the 16,000 commands before it. An earlier one may still wait for its row |
| Unread output | Ten minutes, and the console is then disconnected. It may send 16 MiB before it reads |
| Reading | 1 KB/s is the lowest speed that's supported. The server sees only what the console's system takes, which has to be something every ten minutes |
| Silence | An hour with nothing to calculate, or a minute before `ready` or within a line |
| Memory | A drill reserves 64 MiB and 64 bytes a cell, which covers its zones too. All drills get three quarters of `STET_MEMORY` (by default, the machine's; 0 is no limit), and one address gets half |

## What's proved, and what's tested

These are proved for every grid, and for any order of commands and calculation. A *route* goes through
the water from a cell to one of the eight around it, and so on, so a real wave can be sooner than the
quickest one. A *step* is one small piece of the calculation, which reaches one cell at most. The exact
terms are in src/routes.stet and src/lines.stet.

The wave:

- It never crosses land, nor passes between two corners of it. No route gets through a straight or
  diagonal wall across the grid, even one that's a single cell thick.
- A depth of 0 or less is land. In water, a meter takes 1 / √(9.81 × depth) seconds, rounded down to
  the nanosecond, so deeper water is never slower.
- An arrival time is exactly that of the quickest route.
- A location is called unreachable only if no route leads there, however little has been calculated.
- A calculation ends with no query open and no zone or `times` waiting, unless it gets a new source.
  It takes at most ten steps for each cell, and one for each query, zone or `times`.

Queries and sources:

- Every answer names the latest revision, and is right for that revision's source.
- A query stays open until it's answered, and is then closed. A revision loses none and repeats none.
- A query is answered in the step that reaches its cell.
- A query on land is refused, so it's never called unreachable. A query or a source is refused just
  when one of the protocol's three reasons applies, and the reply names it. A refusal changes nothing.

Zones:

- A landfall names the latest revision and a cell of the zone's shore. The wave gets there in just
  that time, and no route gets to any part of that shore sooner.
- `no-landfall` comes only when the wave has nowhere left to go, and no route leads to that shore.
- A zone gets a forecast only while it waits, and then stops waiting until the next revision. It gets
  it in the step that first reaches its shore, or with `watching` if that's past.
- At `complete`, every watched zone has had just one forecast for that revision. It comes just when the
  last waiting zone gets its forecast or is unwatched, and never before the first source.
- CHANGE is the difference between the printed times of this forecast and the zone's last. A revision
  keeps that history, and a zone that's watched anew has none.
- A `watch` or an `unwatch` is refused just when one of its reasons applies, and the reply names the
  first. Neither changes the queries, the wave or another zone.

Maps:

- A `times` line has the row that was asked for, the latest revision and a word for every cell. It
  says `land` just for land, and for water what `ask` would.
- No row is sent while a query is open or a zone is waiting.
- A `times` gets one reply, and no later command is run until then. Unless it's refused, that's its
  row, once all of it is calculated and nothing else waits, and before the wave goes any further.
- A `times` changes no query or zone. While it waits, they're answered under the rules above, so none
  is lost or repeated.
- It's refused just when one of its three reasons applies, and the reply names the first. For `revised`,
  that's when the server has read a later source that it will accept. A row that was waiting is then
  refused in the next turn, and the wave takes no step until that source has run. How far ahead the
  server reads is only tested.

The lines:

- A `grid` line, a row or a command parses just when it has the form and the values that are allowed
  above. The drill runs on the size, width and depths that were read, and on the commands as written.
- A reply says what its command did. An answer has one line for each of its queries, with the time
  rounded down to the millisecond. A forecast has one line, and any `complete` comes straight after.
- The server works in turns, of some commands and then some steps. Each turn hands all of its replies,
  answers, forecasts and times to the connection, once and in order. It takes a step if there's one to
  take, unless a source is cutting a map short.
- Before each turn, the server reads commands until it has no room for more, or no whole line is left
  in the socket, whether or not the console has closed its sending side. It looks 64 KiB ahead for the
  end of a line. How much room it has is only tested.

No index or arithmetic in this project's code can fail. That leaves out two things, which are checked
at run time and would end just that connection: the count of revisions, and that the memory limit is
a valid size.

**The proofs cover the order of events, and not how long they take.** A command counts from when the
server runs it, though a source cuts a map short from when it's read. The wave stands still while a
console is slow to read.

The proofs stop at the calls that read a line from the connection and write bytes to it. They rely
on Stet's library for those, for words and numbers, and for which characters are printable. They
don't show that the connection stays open, or that turns keep coming. So these are only tested:

- That a console gets its answers, forecasts and times. Small random drills are sent through the whole
  server on a simulated network, and what comes back is compared with a separate model.
- That the nearest shores are answered first, and that a turn doesn't wait for input while the wave
  has work.
- That commands are served in mid-calculation, as promptly after the sending side is closed as before,
  and that other consoles get their share of the core.
- That a source is seen from 16,000 commands before it.
- The `ready` and `error` lines, that the quota of open queries is 100,000, the limits on a line's
  length, on silence, on unread output and on memory, and shutting down.

The scripts in test/, which need Linux, run the built server with the largest grid and map, full
quotas, batches that end in a close, a crowded core and full memory. slow/links.py plays slow consoles
on the real clock. It takes 11 minutes, so it's run by hand.
