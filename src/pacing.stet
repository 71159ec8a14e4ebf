// How long a turn may be, and how the drills on one core share it.
import runtime
import tasks
import ./protocol { Command }

pub const commands_per_turn = 256

// Most turns take well under a millisecond, so answers leave promptly and a revision isn't kept
// waiting. One with a source on a large grid takes tens.
pub const advances_per_turn = 1024

// A `watch`, an `unwatch` or a `times` takes anything from a microsecond to several milliseconds.
const command_time_per_turn = 1ms

pub fn ends_turn(command: Command, started: MonotonicTime) -> Bool {
  match command {
    :source(_, _) => true  // Starting a wave on a large grid is a turn's work by itself.
    :watch(_, _, _) | :unwatch(_) | :times(_) =>
      Clock.monotonic() - started >= command_time_per_turn
    :ask(_, _) | :status => false
  }
}

// It stands still on a runtime that doesn't measure it.
pub fn cpu_time() -> Duration { 1us * (runtime.read(:cpu_micros) else 0) }

// A yield gives each of the core's other drills a millisecond, however long this one has run. So
// after a long turn, they get one for each that it took.
pub fn give_way(turn: Duration) {
  // A sleep of 0s would return before a drill that has just yielded gets to run.
  for _ in 0..turn.ms() { _ = tasks.sleep(1us) }
}
