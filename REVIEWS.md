# Reviews

## 2027-01-07, after `times`

**No bug found.** Three things that could hurt a user are listed for the owner below.

### What was tried
All of it was on the built server, over real sockets.

- 3,000 random drills, six at a time, against a separate model with exact arithmetic. They mixed every
  command, sent it all in pieces without waiting, and then half-closed. Every line agreed.
- Whole maps of the largest grids: random depths, stripes, a maze of the slowest cells, and a source
  that covers everything. The slowest took 1.4 s. Also 10,000 overlapping zones, 200,000 revisions,
  two million `times`, and ten consoles reading the largest map at once.
- Odd input: rows at the ends of 64 bits and beyond, `+1`, `-0`, tabs, CR LF, lines at their limits,
  names with invisible characters, a grid cut short, a second grid, and an HTTP request.
- Consoles that read as slowly as 3 KB/s, that leave in mid-map, or that sit idle beside a busy one.
  Full quotas at nearly the least memory that admits them, and the memory limits on several cores.
- A drill's share of a core beside floods of dense zones, and SIGTERM in mid-map followed by a restart.

### For the owner to decide
Each uses the grid of the ticket's case 6. "The map" is `times 0` to `times 2047`, sent in one go.

1. **A revised source waits behind `times`, and the old source answers the open queries meanwhile.**
   Send `ask far 2000 2000` and `source 0 0 0 0`. On reading `revision 1 1`, send `times 2047` and
   `source 1990 1990 1990 1990`. The console gets `arrival far 1 14278.292`, the row, and
   `revision 2 0`. Without the `times`, it gets `revision 2 1` and `arrival far 2 71.391`. So the only
   estimate for that shore is four hours late, though it does name revision 1. NOTES.md asks about
   this wait, and puts it at up to one calculation. But a source behind the map also waits for the
   whole map to be sent, which took 31 s at 10 Mbit/s, and a map can't be canceled. Should a source
   be able to overtake a map, or cut it short?
2. **On a slow link, a map delays the answers and forecasts that were asked for before it.** Send
   `watch cape 2047 2046 2047 2046`, `source 0 0 0 0` and the map, and read at 10 Mbit/s. The landfall
   and `complete 1` come after 31 s, behind 2,007 rows. Without the map they take 0.35 s. An `ask` is
   held up in the same way. The ticket says that `complete` doesn't wait for `times`, and README.md's
   advice is to send what's urgent before a map, as this console did. Is it enough to tell consoles to
   ask for the map only once they have their answers?
3. **At SIGTERM, a console that's still reading a map can be reset without a reason.** Send
   `source 0 0 0 0` and the map, read steadily at 100 KB/s, and send SIGTERM after 2 s. In eight runs
   of ten, the output ended in mid-row, as in `7237.845 7242.893 72`, with a reset and no `error` line.
   At 500 KB/s that was one run of nine, and at 10 Mbit/s none of nine. It's the server library's
   deadline for stopping, so it isn't counted as a bug. But NOTES.md says that the line may be missed
   by a console that has *stopped* reading. Should a slow one be told too, or should the note say so?

The owner has already accepted two other gaps that were tried, and they're as described: a time in
open water can be late (8.24% at 100 columns and 41 rows from the source), and a bad line, even a blank
one, ends the drill with its open queries.

## 2027-01-07, a second look

**No bug found.** This looked where the review above didn't. Its three questions are still open, and
there are two more below.

### What was tried
All of it was on the built server, over real sockets, and most of it on four cores.

- The time limits, on the real clock. Queries that got no reply for nearly 12 minutes, with every packet
  ending in mid-line. Long silences before and after a split line. A grid that took nine minutes, and
  one that would have taken eleven, which got `error timed out`. A server that was frozen for 70 s.
- The end of a connection. Consoles that read at 10 KB/s got all 4.6 MB of their rows after a
  half-close, and the `error` line too after a bad command.
- Leaks. After 24,000 drills that ended in seven ways, by a close or a reset, the server held 7 MiB and
  admitted as many drills as at first. It also did beside 80 rejected consoles that stayed connected.
- A full server with every drill at all of its limits, on grids of just over a power of two cells, where
  a growing list wastes most. It stayed under half of its memory. An address that was waiting for room
  didn't hold up another, and room that was freed went to a waiting grid.
- Crowds: 50 of the largest drills at once, 5,000 small ones, 8,000 silent connections, and a newcomer
  beside 40 busy drills.
- 300 drills of 6,000 commands, on strips 4,096 cells long and on rugged coasts, against a separate
  model. Commands arrived in mid-calculation. Every answer, forecast, `complete` and row agreed.
- 17 s of calculating with no pause for input, and unwatching 10,000 zones of one coast (2 s).
- Names in Japanese, Thai, Sinhala and Persian, with their joiners. Numbers like `1_0` and `0x1`.
- SIGINT, and SIGTERM beside a console that had stopped reading and a grid that was waiting for room.
  The others were all told why. Also IPv6, port 0, a second copy on one port, and odd `STET_MEMORY`s.

### For the owner to decide
Both follow from the rule that a console is disconnected if it leaves output unread for a minute, which
NOTES.md gives. So neither is counted as a bug. Each ends in a reset, with no `error` line.

1. **On a slow link, a console can't send its 16 MiB before it reads.** On the grid of the ticket's
   case 1, send `source 0 0 0 0` and then 150,000 lines of `ask NAME 3 0`, with names of 64 bytes. That's
   11 MB. Read only after sending. At 10 Mbit/s every query is answered. At 1 Mbit/s the console is
   reset after 63 s and 7.9 MB, while it's still sending, and gets only 1,500 answers. README.md says
   that a console needn't wait for a reply before it sends more, and its limits leave out this minute.
   Should the minute start only when the console stops sending, or should README.md give it?
2. **A console that's still reading, but very slowly, counts as not reading.** On the grid of case 6,
   send `source 0 0 0 0` and the map. A console that read steadily at 1 KB/s was reset in mid-row after
   130 s. So was one that read 20 MB quickly and then 5 KB/s, after 333 s and 1,208 whole rows, though
   it never paused for more than a quarter of a second. At 20 KB/s one was still being served after
   11 minutes. The server library sees a console's progress only in large steps. Should README.md give
   a lowest speed?
