// A turn runs some commands, spreads the wave a little, and sends what they led to.
import server/listener { Connection }
import ./backlog { Backlog }
import ./drill { Bulletin, Drill }
import ./lines
import ./pacing { advances_per_turn, commands_per_turn, ends_turn }
import ./protocol
import ./sending { send }

// The refusal of the `times` that was waiting, if it has been cut short.
spec fn cut_so_far() -> [u8] {
  Backlog.cut_owed_times.calls.flat_map(call => if call.result is some(reply) {
    reply.bytes
  } else {
    []
  })
}

// The replies to the commands that have been run so far.
spec fn replies_so_far() -> [u8] {
  Backlog.reply_or_cut.calls.flat_map(call => if call.result is some(reply) {
    reply.bytes
  } else {
    []
  })
}

// The lines for the answers, forecasts and times that the wave has led to so far.
spec fn answers_so_far() -> [u8] {
  Drill.advance.calls.flat_map(call => if call.result is some(progress) {
    lines.progress_text(progress)
  } else {
    []
  })
}

// Commands and the wave take turns, so that neither can hold up the other.
pub fn take_turn(edit connection: Connection, edit backlog: Backlog, edit drill: Drill) {
  proved require backlog.agrees_with(drill)
  claim if succeeds { backlog.agrees_with(drill) }
  claim drill.grid == old drill.grid

  // A turn sends each of its replies and answers once, in the order that they were made.
  claim send.calls.size == 1
  claim before send(_, text) {
    text.bytes == cut_so_far() + replies_so_far() + answers_so_far()
  }

  claim before Backlog.cut_owed_times(_, _) {
    Backlog.reply_or_cut never called and Drill.advance never called and send never called
  }

  claim before Backlog.reply_or_cut(_, _, _) { Drill.advance never called and send never called }
  claim before Drill.advance(_) { send never called }

  // Nothing else is sent, and the drill isn't replaced. `run_drill` rules out other changes to it.
  claim never uses Connection.send_while_reading except [send]
  claim never uses Connection.send except [send]
  claim never uses Drill.new

  // A `times` never keeps an accepted source waiting for the wave.
  claim if succeeds and drill.owes_times() { not backlog.has_revision(drill) }
  claim if succeeds and backlog.cuts_map() { Drill.advance never called }

  // No other commands can keep the wave from moving.
  claim if succeeds and drill.has_work() and not backlog.cuts_map() { Drill.advance called }

  var output = backlog.cut_owed_times(edit drill)
  run_commands(edit backlog, edit drill, edit output) catch e {
    send(edit connection, output)
    fail e
  }

  // It can take many turns to refuse a map, in which the old source would answer the open queries.
  if not backlog.cuts_map() { spread_wave(edit drill, edit output) }
  send(edit connection, output)
}

// The commands behind a `times` that's owed stay in the backlog, which keeps the replies in order.
fn run_commands(edit backlog: Backlog, edit drill: Drill, edit output: Text) {
  proved require backlog.agrees_with(drill), not (backlog.cuts_map() and drill.owes_times())
  claim if succeeds {
    backlog.agrees_with(drill) and not (backlog.cuts_map() and drill.owes_times())
  }

  // Each command that's taken from the backlog is run once.
  claim before Backlog.reply_or_cut(_, command, _) {
    Backlog.reply_or_cut.calls.size + 1 == Backlog.next.calls.size
      and last Backlog.next returned taken
      and taken == command
  }

  claim if succeeds { Backlog.reply_or_cut.calls.size == Backlog.next.calls.size }

  // Only a `times` that's owed keeps a command waiting.
  claim if (old backlog).has_next() and not (old drill).owes_times() { Backlog.next called }

  claim output.bytes == (old output).bytes + replies_so_far()
  claim drill.grid == old drill.grid

  started = Clock.monotonic()
  for _ in 0..commands_per_turn {
    invariant backlog.agrees_with(drill) and not (backlog.cuts_map() and drill.owes_times())

    if not backlog.has_next() or drill.owes_times() { return }
    command = backlog.next()
    output.add(backlog.reply_or_cut(command, edit drill))
    if ends_turn(command, started) { return }
  }
}

fn spread_wave(edit drill: Drill, edit output: Text) {
  claim output.bytes == (old output).bytes + answers_so_far()
  claim if drill.has_work() { Drill.advance called }
  claim drill.grid == old drill.grid

  for _ in 0..advances_per_turn {
    if not drill.has_work() { break }
    progress = drill.advance()
    if progress.answer is some(answer) { output.add(protocol.answer_lines(answer)) }
    if progress.bulletin != Bulletin {} { output.add(protocol.bulletin_lines(progress.bulletin)) }
    if progress.times is some(times) { output.add(protocol.times_line(times)) }
  }
}
