// A turn runs some commands, spreads the wave a little, and sends what they led to.
import server/listener { Connection }
import ./backlog { Backlog }
import ./drill { Bulletin, Drill }
import ./lines
import ./pacing { advances_per_turn, commands_per_turn, ends_turn }
import ./protocol { Command }
import ./sending { send }

// The refusal of the `times` that was waiting, if it has been cut short.
spec fn cut_so_far() -> [u8] {
  protocol.cut_times.calls.flat_map(call => if call.result is some(reply) {
    reply.bytes
  } else {
    []
  })
}

// The replies to the commands that have been run so far.
spec fn replies_so_far() -> [u8] {
  protocol.reply_to.calls.flat_map(call => if call.result is some(reply) {
    reply.bytes
  } else {
    []
  })
}

// The lines for the answers, forecasts and times that the wave has led to so far.
spec fn answers_so_far() -> [u8] {
  Drill.advance.calls.flat_map(call => if call.result is some(progress) {
    lines.progress_text(progress)
  } else {
    []
  })
}

// Commands and the wave take turns, so that neither can hold up the other.
pub fn take_turn(edit connection: Connection, edit backlog: Backlog, edit drill: Drill) {
  proved require backlog.agrees_with(drill)
  claim if succeeds { backlog.agrees_with(drill) }
  claim drill.grid == old drill.grid

  // A turn sends each of its replies and answers once, in the order that they were made.
  claim send.calls.size == 1
  claim before send(_, text) {
    text.bytes == cut_so_far() + replies_so_far() + answers_so_far()
  }

  claim before protocol.cut_times(_) {
    protocol.reply_to never called and Drill.advance never called and send never called
  }

  claim before protocol.reply_to(_, _, _) { Drill.advance never called and send never called }
  claim before Drill.advance(_) { send never called }

  // Nothing else is sent, and the drill isn't replaced. `run_drill` rules out other changes to it.
  claim never uses Connection.send_while_reading except [send]
  claim never uses Connection.send except [send]
  claim never uses Drill.new

  // A waiting `times` is cut short only for an accepted source, and never keeps one waiting for the
  // wave.
  claim before protocol.cut_times(_) { (old backlog).has_revision(old drill) }
  claim if succeeds and drill.owes_times() { not backlog.has_revision(drill) }
  claim if succeeds and backlog.cuts_map() { Drill.advance never called }

  // No other commands can keep the wave from moving.
  claim if succeeds and drill.has_work() and not backlog.cuts_map() { Drill.advance called }

  var output = ""
  if backlog.cuts_map() and drill.owes_times() { output.add(protocol.cut_times(edit drill)) }
  run_commands(edit backlog, edit drill, edit output) catch e {
    send(edit connection, output)
    fail e
  }

  // It can take many turns to refuse a map, in which the old source would answer the open queries.
  if not backlog.cuts_map() { spread_wave(edit drill, edit output) }
  send(edit connection, output)
}

// The commands behind a `times` that's owed stay in the backlog, which keeps the replies in order.
pub fn run_commands(edit backlog: Backlog, edit drill: Drill, edit output: Text) {
  proved require backlog.agrees_with(drill), not (backlog.cuts_map() and drill.owes_times())
  claim if succeeds {
    backlog.agrees_with(drill) and not (backlog.cuts_map() and drill.owes_times())
  }

  // Each command that's taken from the backlog is run once.
  claim before protocol.reply_to(command, _, _) {
    protocol.reply_to.calls.size + 1 == Backlog.next.calls.size
      and last Backlog.next returned taken
      and taken == command
  }

  claim if succeeds { protocol.reply_to.calls.size == Backlog.next.calls.size }

  // Only a `times` that's owed keeps a command waiting.
  claim if not (old backlog).is_empty() and not (old drill).owes_times() { Backlog.next called }

  claim output.bytes == (old output).bytes + replies_so_far()
  claim drill.grid == old drill.grid

  started = Clock.monotonic()
  for _ in 0..commands_per_turn {
    invariant backlog.agrees_with(drill) and not (backlog.cuts_map() and drill.owes_times())

    if backlog.is_empty() or drill.owes_times() { return }
    command = backlog.next()
    output.add(run_command(command, backlog, edit drill))
    if ends_turn(command, started) { return }
  }
}

fn run_command(command: Command, behind: Backlog, edit drill: Drill) -> Text {
  proved require not drill.owes_times()
  proved require if command is :times(_) { behind.cuts_map() == behind.has_revision(drill) }

  // A `times` is revised just when an accepted source is behind it.
  claim before protocol.reply_to(_, before, is_revised) {
    if command is :times(_) { is_revised == behind.has_revision(before) }
  }

  protocol.reply_to(command, edit drill, is_revised: behind.cuts_map())
}

fn spread_wave(edit drill: Drill, edit output: Text) {
  claim output.bytes == (old output).bytes + answers_so_far()
  claim if drill.has_work() { Drill.advance called }
  claim drill.grid == old drill.grid

  for _ in 0..advances_per_turn {
    if not drill.has_work() { break }
    progress = drill.advance()
    if progress.answer is some(answer) { output.add(protocol.answer_lines(answer)) }
    if progress.bulletin != Bulletin {} { output.add(protocol.bulletin_lines(progress.bulletin)) }
    if progress.times is some(times) { output.add(protocol.times_line(times)) }
  }
}
