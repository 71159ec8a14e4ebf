// Reads commands from the connection into the backlog, ahead of the turns that run them.
import net
import server/listener { Connection, EndReason }
import ./backlog { Backlog }
import ./drill { Drill }
import ./goodbye { StoppedShort, too_long_reason }
import ./protocol { BadInput, max_command_size }

// In mid-calculation, the server looks this far for the end of a line.
const max_partial_line = 64 << 10

// Waits for a command only if there's nothing else to do. So whatever waits for the wave is still
// answered after the console has closed its sending side, or after SIGTERM.
pub inline fn wait_if_idle(edit connection: Connection, edit backlog: Backlog, drill: Drill) {
  proved require backlog.agrees_with(drill)
  claim backlog.agrees_with(drill)

  if backlog.has_next() or drill.has_work() { return }
  connection.mark_idle()
  read_command(edit connection, edit backlog, drill) catch :closed {
    // If there were a source, these would have been work for the wave.
    if drill.owes_answers_or_forecasts() { fail StoppedShort.before_source }
    fail EndReason.closed
  }
}

// While the backlog takes no more commands, no read would show that the console has left.
pub fn check_for_reset(connection: Connection, backlog: Backlog, drill: Drill) {
  if not backlog.wants_more(drill) and Net.peek(connection.socket) is :broken {
    fail EndReason.aborted
  }
}

// No line is left to read. The socket has nothing more for now, or has been read to its end, or the
// next line is far too long.
spec fn has_caught_up(connection: Connection) -> Bool {
  not has_line(connection)
    and (last Net.peek returned :quiet
      or Connection.fill_buffer failed :closed
      or connection.buffered_size() >= max_partial_line)
}

// Reads the commands that have arrived, and never waits. This and `wait_if_idle` are inline so that
// `read_command` is too, which saves a call for each command.
pub inline fn read_commands(edit connection: Connection, edit backlog: Backlog, drill: Drill) {
  proved require backlog.agrees_with(drill)
  claim backlog.agrees_with(drill)

  // The wave or a `times` goes ahead only once the lines that have arrived are read, as far as the
  // limit.
  claim if succeeds and backlog.wants_more(drill) { has_caught_up(connection) }

  while backlog.wants_more(drill) and collect_line(edit connection) {
    read_command(edit connection, edit backlog, drill)
  }
}

fn read_command(edit connection: Connection, edit backlog: Backlog, drill: Drill) {
  proved require backlog.wants_more(drill), backlog.agrees_with(drill)
  claim backlog.agrees_with(drill)

  // The line that's read joins the backlog, once.
  claim Connection.read_line.calls.size == 1 and Backlog.add.calls.size <= 1
  claim before Backlog.add(_, added, _) {
    last Connection.read_line returned line and added == line
  }

  claim after Connection.read_line(_, _) returned _ { Backlog.add called }

  line = connection.read_line(max_command_size) catch :too_long {
    return backlog.add_bad_line(BadInput { reason: too_long_reason })
  }

  backlog.add(line, drill)
}

// Buffers the next line if all of it has arrived, and never waits. `Connection.wait_for` won't do,
// since it stops reading once the console has closed its sending side, whatever is left unread.
fn collect_line(edit connection: Connection) -> Bool {
  claim if succeeds {
    if result { has_line(connection) } else { has_caught_up(connection) }
  }

  while not has_line(connection) {
    if connection.buffered_size() >= max_partial_line { return false }
    match Net.peek(connection.socket) {
      :has_input => connection.fill_buffer() catch e {
        match e {
          :closed => return has_line(connection)

          // To the listener, all the input since the last output is one request, with a time limit.
          // A long calculation can use that up, which isn't the console's fault.
          :idle => connection.mark_idle()
          else => fail e
        }
      }
      :quiet => return false
      :broken => fail EndReason.aborted
    }
  }

  true
}

fn has_line(connection: Connection) -> Bool { connection.buffered().has('\n') }
