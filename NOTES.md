# Notes

## Open questions about the spec
- **What does a query on a land cell mean?** A coastal town may fall on one. The server refuses it
  as `on-land`, and the console has to name a water cell off that shore. Guessing the shore could
  pick the wrong side of a peninsula, and `unreachable` would read as "safe".
- **Is "as soon as the wave reaches it" calculation time or drill time?** Calculation time. The front
  spreads as fast as it can be worked out, and an answer carries the simulated travel time.
- **Does a revised source reopen answered queries?** No, the spec moves only the open ones. A console
  that wants a new estimate asks again.
- **Who may connect?** The spec has no sign-in, so anyone who can reach the port. A connection sees
  only its own drill. But a stranger with two addresses can keep every console out: a grid of one
  cell holds 64 MiB for an hour, so 23 of them fill a server of 2 GiB. The alternative is a token.
- **Should a grid wrap around?** It doesn't. On a grid of the whole globe, a shore just across the
  seam from the source gets a late time, or even `unreachable`. The alternative is a flag on `grid`.
- **Is an estimate that's up to 8.3% late good enough?** That's what eight directions give in open
  water, and it's 49 minutes in a crossing of ten hours. More directions would narrow it, and
  slow the calculation.
- **Should a bad name end the drill?** It does, as any line that can't be read does, and the open
  queries are lost. The alternative is to refuse just that query.

## Rules that must always hold
1. The wave never crosses land, not even between two land cells that touch at a corner.
2. A location that hasn't been calculated yet is never reported as unreachable.
3. Every answer names the source revision that it used, and is right for that source.
4. An arrival time is that of the quickest way through the water, and deeper water is faster.
5. Every accepted query is answered once. A revised source loses none and repeats none.
6. A query is answered as soon as the wave reaches it, without waiting for the rest of the ocean.
7. A query on land is refused, and is never reported as unreachable.
8. A calculation ends, so once there's a source that isn't revised, every open query gets its answer.
9. An answer is worked out from the grid and the commands just as the console sent them.

## Other rules that a user would notice
- A connection has one grid. Another grid needs another connection.
- A name is only a label. Queries may share one, and each gets its own answer.
- Every accepted `source` is a new revision, even if it repeats the last one.
- The wave pauses while no query is open, and a later query resumes it.
- Times are rounded down: a meter's to the nanosecond, each step's to the microsecond and an answer's
  to the millisecond.
- A last line with no line ending isn't run. It gets `error unfinished line`.
- A grid has ten minutes to arrive. It waits up to 5 s for memory, and then gets
  `error the server is full`.
- A console may send 16 MiB before it reads, and is disconnected if it leaves output unread for a
  minute.
- At SIGTERM, open queries get about 9 s to be answered, and the console is then sent
  `error the server is shutting down`. One that has stopped reading may miss that line.
- A console whose grid or command is rejected has up to ten minutes to finish sending, and can then
  read the reason.
- Busy drills on one core get about equal shares of it, whatever commands they send.
