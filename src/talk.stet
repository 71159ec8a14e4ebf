// One console's connection, from its grid to its last turn.
import tasks
import server/listener { Connection, EndReason }
import ./admission
import ./backlog { Backlog }
import ./command_reader { check_for_reset, read_commands, wait_if_idle }
import ./drill { Drill }
import ./goodbye { StoppedShort, too_long_reason }
import ./grid { Shape }
import ./grid_reader { read_grid }
import ./lines
import ./pacing { cpu_time, give_way }
import ./protocol { BadInput, error_line, max_command_size }
import ./sending { finish_output, send }
import ./timeouts { idle_drill_timeout, is_out_of_time }
import ./turn { take_turn }

pub fn handle_connection(edit connection: Connection) fails EndReason {
  // A write that doesn't read while it waits can deadlock with a console that's still sending. That
  // includes `send_goodbye`'s, so a bad line isn't left to it.
  claim never uses Connection.send except [send]
  claim never fails :too_long

  serve_console(edit connection) catch e {
    message: Text = match e {
      BadInput(bad) => bad.reason
      EndReason(:too_long) => too_long_reason

      // A line that's cut off comes before any other reason. It may end in the middle of a number,
      // so it isn't run.
      EndReason(:closed) | StoppedShort(_) if connection.buffered_size() > 0 => "unfinished line"
      StoppedShort(short) => short.reason
      EndReason(:closed) => return finish_output(connection.socket)
      EndReason(reason) => fail reason
    }

    send(edit connection, error_line(message))
    finish_output(connection.socket)
  }
}

fn serve_console(edit connection: Connection) {
  claim before run_drill(_, shape) {
    Connection.read_line.calls.size == 1
      and last Connection.read_line returned line
      and lines.gives_shape(line, shape)
  }

  connection.mark_idle()
  shape = protocol.parse_shape(connection.read_line(max_command_size))
  admission.admit(shape, () => run_drill(edit connection, shape)) catch admission.Rejection(why) {
    match why {
      :too_large => fail BadInput { reason: "the grid is too large for this server's memory" }
      :full => fail EndReason.full
    }
  }
}

fn run_drill(edit connection: Connection, shape: Shape) {
  // Every turn works on the grid that the console sent.
  claim before read_grid(_, read_shape) { read_shape == shape and read_grid never called }
  claim before take_turn(_, _, drill) { last read_grid returned grid and drill.grid == grid }

  // Every turn first reads the commands that have arrived.
  claim before take_turn(_, _, _) { read_commands.calls.size == take_turn.calls.size + 1 }

  // There's one drill, and it changes only in a turn, by the three calls whose lines a turn is
  // proved to send. So no command or step of the wave goes unreported.
  claim Drill.new.calls.size <= 1
  claim never uses Drill.advance except [take_turn]
  claim never uses Backlog.cut_owed_times except [take_turn]
  claim never uses Backlog.reply_or_cut except [take_turn]
  claim never uses protocol.reply_to except [Backlog.reply_or_cut]
  claim never uses Drill.ask except [protocol.reply_to]
  claim never uses Drill.revise except [protocol.reply_to]
  claim never uses Drill.watch except [protocol.reply_to]
  claim never uses Drill.unwatch except [protocol.reply_to]
  claim never uses Drill.read_times except [protocol.reply_to]
  claim never uses Drill.drop_times except [Backlog.cut_owed_times]

  // Every line is read as a row or as a command, so none is read and then dropped.
  claim never uses Connection.read_line except [read_grid, command_reader.read_command]
  claim Backlog.new.calls.size <= 1
  claim never uses Backlog.add except [command_reader.read_command]
  claim never uses Backlog.add_bad_line except [command_reader.read_command]
  claim never uses Backlog.next except [turn.run_commands]

  var drill = Drill(read_grid(edit connection, shape)), backlog = Backlog()
  send(edit connection, "ready\n")
  connection.idle_timeout = idle_drill_timeout

  // The time is checked after the other drills have run, so that none starts a turn past it.
  while tasks.yield_now() and not is_out_of_time() {
    started = cpu_time()
    {
      check_for_reset(connection, backlog, drill)
      wait_if_idle(edit connection, edit backlog, drill)
      read_commands(edit connection, edit backlog, drill)
      take_turn(edit connection, edit backlog, edit drill)
    } catch e {
      connection.mark_idle()  // Otherwise the listener resets the connection, and gives no reason.
      fail e
    }

    give_way(cpu_time() - started)
  }

  connection.mark_idle()
  fail EndReason.draining
}
