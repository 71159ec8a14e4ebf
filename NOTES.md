# Notes

## Open questions about the spec
None.

## Rules that must always hold
1. The wave never crosses land, not even between two land cells that touch at a corner.
2. No place is called safe by mistake. A location or a shore that hasn't been calculated yet is never
   reported as `unreachable` or `no-landfall`, and a query on land is refused instead.
3. Every answer, forecast and row names the source revision that it used, and is right for that
   source, with the grid and the commands just as the console sent them. So the wave reaches no part
   of a shore before its forecast says, and a time in a row is the one that `ask` gives for that cell.
4. An arrival time is that of the quickest way through the water, and deeper water is faster.
5. Nothing that a console is owed is lost, repeated or sent out of order, even if it revises the source,
   reads a map or closes its sending side. Every accepted query is answered once, and every `times`
   gets one reply. When `complete N` is sent, every watched zone has had one forecast for revision N.
6. A query is answered as soon as the wave reaches it, without waiting for the rest of the ocean.
7. A calculation ends, so once there's a source that isn't revised, every open query gets its answer.
8. No row goes ahead of an answer or forecast that was asked for before it.
9. Within 16,000 commands, a `times` never keeps a received source waiting for the old wave or for
   further rows. It's refused as `revised` only for a later source that's accepted.
10. No command waits longer for the wave because the console has closed its sending side.

## Other rules that a user would notice
- A connection has one grid. Another grid needs another connection.
- A query's name is only a label. Queries may share one, and each gets its own answer.
- Answers and forecasts come as fast as they can be calculated, and carry the simulated travel time.
- A bad name ends the connection, as any line that can't be read does.
- Every accepted `source` is a new revision, even if it repeats the last one.
- The wave pauses while no query, zone or `times` waits for it, and a later one resumes it.
- A query or a zone between a `times` and the source that cuts it short gets the old source's answer
  only if that's known already.
- When the wave reaches a cell, its queries are answered before its zones get their forecasts.
- Once the wave has nowhere left to go, the waiting zones get `no-landfall` before the open queries
  get `unreachable`. A zone that's watched after that gets its forecast straight after `watching`.
- Unwatching the last zone brings `complete` if it was waiting, though no zone is then left.
- Times are rounded down: a meter's to the nanosecond, each step's to the microsecond and an answer's
  to the millisecond.
- A console whose grid or command is rejected has up to ten minutes to finish sending, and can then
  read the reason.
- Busy drills on one core get about equal shares of it, whatever commands they send.
