# Reviews

## 2027-01-07, after `times`

**No bug found.** Three things that could hurt a user are listed for the owner below.

### What was tried
All of it was on the built server, over real sockets.

- 3,000 random drills, six at a time, against a separate model with exact arithmetic. They mixed every
  command, sent it all in pieces without waiting, and then half-closed. Every line agreed.
- Whole maps of the largest grids: random depths, stripes, a maze of the slowest cells, and a source
  that covers everything. The slowest took 1.4 s. Also 10,000 overlapping zones, 200,000 revisions,
  two million `times`, and ten consoles reading the largest map at once.
- Odd input: rows at the ends of 64 bits and beyond, `+1`, `-0`, tabs, CR LF, lines at their limits,
  names with invisible characters, a grid cut short, a second grid, and an HTTP request.
- Consoles that read as slowly as 3 KB/s, that leave in mid-map, or that sit idle beside a busy one.
  Full quotas at nearly the least memory that admits them, and the memory limits on several cores.
- A drill's share of a core beside floods of dense zones, and SIGTERM in mid-map followed by a restart.

### For the owner to decide
Each uses the grid of the ticket's case 6. "The map" is `times 0` to `times 2047`, sent in one go.

1. **A revised source waits behind `times`, and the old source answers the open queries meanwhile.**
   Send `ask far 2000 2000` and `source 0 0 0 0`. On reading `revision 1 1`, send `times 2047` and
   `source 1990 1990 1990 1990`. The console gets `arrival far 1 14278.292`, the row, and
   `revision 2 0`. Without the `times`, it gets `revision 2 1` and `arrival far 2 71.391`. So the only
   estimate for that shore is four hours late, though it does name revision 1. NOTES.md asks about
   this wait, and puts it at up to one calculation. But a source behind the map also waits for the
   whole map to be sent, which took 31 s at 10 Mbit/s, and a map can't be canceled. Should a source
   be able to overtake a map, or cut it short?
2. **On a slow link, a map delays the answers and forecasts that were asked for before it.** Send
   `watch cape 2047 2046 2047 2046`, `source 0 0 0 0` and the map, and read at 10 Mbit/s. The landfall
   and `complete 1` come after 31 s, behind 2,007 rows. Without the map they take 0.35 s. An `ask` is
   held up in the same way. The ticket says that `complete` doesn't wait for `times`, and README.md's
   advice is to send what's urgent before a map, as this console did. Is it enough to tell consoles to
   ask for the map only once they have their answers?
3. **At SIGTERM, a console that's still reading a map can be reset without a reason.** Send
   `source 0 0 0 0` and the map, read steadily at 100 KB/s, and send SIGTERM after 2 s. In eight runs
   of ten, the output ended in mid-row, as in `7237.845 7242.893 72`, with a reset and no `error` line.
   At 500 KB/s that was one run of nine, and at 10 Mbit/s none of nine. It's the server library's
   deadline for stopping, so it isn't counted as a bug. But NOTES.md says that the line may be missed
   by a console that has *stopped* reading. Should a slow one be told too, or should the note say so?

The owner has already accepted two other gaps that were tried, and they're as described: a time in
open water can be late (8.24% at 100 columns and 41 rows from the source), and a bad line, even a blank
one, ends the drill with its open queries.
