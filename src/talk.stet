// Handles one console's connection.
import net
import runtime
import tasks
import server/listener { Connection, EndReason }
import ./admission
import ./backlog { Backlog, commands_per_turn }
import ./drill { Bulletin, Drill }
import ./grid { Grid, Shape, Terrain }
import ./lines
import ./protocol { BadInput, Command, error_line, max_command_size, max_row_size }

// Most turns take well under a millisecond, so answers leave promptly and a revision isn't kept
// waiting. One with a source on a large grid takes tens.
const advances_per_turn = 1024

// A `watch`, an `unwatch` or a `times` takes anything from a microsecond to several milliseconds.
const command_time_per_turn = 1ms

// A console may send this much before it reads any answers, which covers a full quota of queries.
const max_unread_input = 16 << 20

// In mid-calculation, the server looks this far for the end of a line.
const max_partial_line = 64 << 10

// A console's system can report its reading in steps of 360 KB, which take six minutes at 1 KB/s.
const unread_output_timeout = 10m
const delivery_check_interval = 100ms

const idle_drill_timeout = 1h

// After SIGTERM, a drill ends itself by then. The listener stops a busy one 0.6 s before
// `shutdown_timeout`, and may reset its connection without a reason.
const shutdown_grace = 9s

const too_long_reason = "line too long"
const cut_off_reason = "unfinished line"

pub const options: listener.Options = listener.Options {
  files_per_connection: 0,
  read_timeout: 60s,
  write_timeout: unread_output_timeout,
  request_read_timeout: 10m,  // A grid that trickles in can't keep its room in memory forever.
  // After an error, the listener drops input for up to four times this long. So a console that's
  // sending a grid has its ten minutes to finish, and can then read the reason.
  close_wait: 150s,
  shutdown_timeout: 10s,
  limits: tasks.Limits { cpu: :per_slice(10s), memory: 512 << 20 },
}

pub fn handle_connection(edit connection: Connection) fails EndReason {
  // A write that doesn't read while it waits can deadlock with a console that's still sending. That
  // includes `send_goodbye`'s, so a bad line isn't left to it.
  claim never uses Connection.send except [send]
  claim never fails :too_long

  serve_console(edit connection) catch e {
    message: Text = match e {
      BadInput(bad) => bad.reason
      EndReason(:too_long) => too_long_reason

      // The line may have been cut off in the middle of a number, so it isn't run.
      EndReason(:closed) if connection.buffered_size() > 0 => cut_off_reason
      EndReason(:closed) => return finish_output(connection.socket)
      EndReason(reason) => fail reason
    }

    send(edit connection, error_line(message))
    finish_output(connection.socket)
  }
}

// The system drops a closed socket's output after a few minutes, so this keeps the socket open
// until the console has all of it.
fn finish_output(socket: net.Conn) fails EndReason {
  Net.shutdown(socket)
  var unread = Net.unacked_bytes(socket), last_read = Clock.monotonic()
  while unread > 0 and not listener.is_draining() and not tasks.is_canceled() {
    if Net.peek(socket) is :broken or Clock.monotonic() - last_read >= unread_output_timeout {
      fail EndReason.aborted
    }

    drop_input(socket)
    left = Net.unacked_bytes(socket)
    if left < unread { last_read = Clock.monotonic() }
    unread = left
  }
}

// Waits briefly for input and drops it, since a console may not read until it has finished sending.
fn drop_input(socket: net.Conn) {
  var input = List<u8>()
  outcome = tasks.limit_waits(delivery_check_interval, () => Net.read(socket, edit input, 64 << 10))
  if outcome is :closed | :malformed { _ = tasks.sleep(delivery_check_interval) }
}

fn serve_console(edit connection: Connection) {
  claim before run_drill(_, shape) {
    Connection.read_line.calls.size == 1
      and last Connection.read_line returned line
      and lines.gives_shape(line, shape)
  }

  connection.mark_idle()
  shape = protocol.parse_shape(connection.read_line(max_command_size))
  admission.admit(shape, () => run_drill(edit connection, shape)) catch admission.Rejection(why) {
    match why {
      :too_large => fail BadInput { reason: "the grid is too large for this server's memory" }
      :full => fail EndReason.full
    }
  }
}

fn run_drill(edit connection: Connection, shape: Shape) {
  // Every turn works on the grid that the console sent.
  claim before read_grid(_, read_shape) { read_shape == shape and read_grid never called }
  claim before take_turn(_, _, drill) { last read_grid returned grid and drill.grid == grid }

  // Every turn first reads the commands that have arrived.
  claim before take_turn(_, _, _) { read_commands.calls.size == take_turn.calls.size + 1 }

  // There's one drill, and only a turn changes it.
  claim Drill.new.calls.size <= 1
  claim never uses Drill.advance except [take_turn]
  claim never uses Drill.ask except [take_turn]
  claim never uses Drill.revise except [take_turn]
  claim never uses Drill.watch except [take_turn]
  claim never uses Drill.unwatch except [take_turn]
  claim never uses Drill.read_times except [take_turn]
  claim never uses Drill.drop_row except [take_turn]

  // Every line is read as a row or as a command, so none is read and then dropped.
  claim never uses Connection.read_line except [read_grid, read_command]
  claim Backlog.new.calls.size <= 1
  claim never uses Backlog.add except [read_command]
  claim never uses Backlog.add_bad_line except [read_command]
  claim never uses Backlog.next except [run_commands]

  var drill = Drill(read_grid(edit connection, shape)), backlog = Backlog()
  send(edit connection, "ready\n")
  connection.idle_timeout = idle_drill_timeout

  // The time is checked after the other drills have run, so that none starts a turn past it.
  while tasks.yield_now() and not is_out_of_time() {
    started = cpu_time()
    {
      read_commands(edit connection, edit backlog, drill)
      take_turn(edit connection, edit backlog, edit drill)
    } catch e {
      connection.mark_idle()  // Otherwise the listener resets the connection, and gives no reason.
      fail e
    }

    give_way(cpu_time() - started)
  }

  connection.mark_idle()
  fail EndReason.draining
}

// It stands still on a runtime that doesn't measure it.
fn cpu_time() -> Duration { 1us * (runtime.read(:cpu_micros) else 0) }

// A yield gives each of the core's other drills a millisecond, however long this one has run. So
// after a long turn, they get one for each that it took.
fn give_way(turn: Duration) {
  // A sleep of 0s would return before a drill that has just yielded gets to run.
  for _ in 0..turn.ms() { _ = tasks.sleep(1us) }
}

fn is_out_of_time() -> Bool {
  runtime.read(:since_sigterm_ms) is some(ms) and Duration.from_ms(ms) >= shutdown_grace
}

fn read_grid(edit connection: Connection, shape: Shape) -> Grid {
  claim if succeeds {
    result.shape == shape
      and Connection.read_line.calls.size == shape.rows
      and every row, call in Connection.read_line.calls {
        call.result is some(line) and lines.gives_row(line, result.terrain[row])
      }
  }

  var terrain = List<List<Terrain>>()
  for row in 0..shape.rows {
    line = connection.read_line(max_row_size) catch :closed {
      fail stopped_short(connection, "unfinished grid")
    }

    terrain.push(protocol.parse_row(line, shape.columns) catch bad {
      fail BadInput { reason: "row {row}: {bad.reason}" }
    })
  }

  Grid { shape, terrain }
}

// The error for a console that closed its sending side too soon. A line that's cut off comes first.
fn stopped_short(connection: Connection, reason: Str) -> BadInput {
  BadInput { reason: if connection.buffered_size() > 0 { cut_off_reason } else { reason } }
}

// No line is left to read. The socket has nothing more for now, or has been read to its end, or the
// next line is far too long.
spec fn has_caught_up(connection: Connection) -> Bool {
  not has_line(connection)
    and (last Net.peek returned :quiet
      or Connection.fill_buffer failed :closed
      or connection.buffered_size() >= max_partial_line)
}

// Reads commands that have arrived, and waits for one only if there's nothing else to do. So
// whatever waits for the wave is still answered after the console has closed its sending side, or
// after SIGTERM.
fn read_commands(edit connection: Connection, edit backlog: Backlog, drill: Drill) {
  proved require backlog.agrees_with(drill)
  claim backlog.agrees_with(drill)

  // The wave or a `times` goes ahead only once the lines that have arrived are read, as far as the
  // limit.
  claim if succeeds and backlog.wants_more(drill) { has_caught_up(connection) }

  if backlog.is_empty() and not drill.has_work() {
    connection.mark_idle()
    read_command(edit connection, edit backlog, drill) catch :closed {
      // If there were a source, these would have been work for the wave.
      if drill.owes_warnings() { fail stopped_short(connection, "no source") }
      fail EndReason.closed
    }
  } else if not backlog.wants_more(drill) and Net.peek(connection.socket) is :broken {
    fail EndReason.aborted  // No read would show that the console has left.
  }

  while backlog.wants_more(drill) and collect_line(edit connection) {
    read_command(edit connection, edit backlog, drill)
  }
}

fn read_command(edit connection: Connection, edit backlog: Backlog, drill: Drill) {
  proved require backlog.wants_more(drill), backlog.agrees_with(drill)
  claim backlog.agrees_with(drill)

  // The line that's read joins the backlog, once.
  claim Connection.read_line.calls.size == 1 and Backlog.add.calls.size <= 1
  claim before Backlog.add(_, added, _) {
    last Connection.read_line returned line and added == line
  }

  claim after Connection.read_line(_, _) returned _ { Backlog.add called }

  line = connection.read_line(max_command_size) catch :too_long {
    return backlog.add_bad_line(BadInput { reason: too_long_reason })
  }

  backlog.add(line, drill)
}

// Buffers the next line if all of it has arrived, and never waits. `Connection.wait_for` won't do,
// since it stops reading once the console has closed its sending side, whatever is left unread.
fn collect_line(edit connection: Connection) -> Bool {
  claim if succeeds {
    if result { has_line(connection) } else { has_caught_up(connection) }
  }

  while not has_line(connection) {
    if connection.buffered_size() >= max_partial_line { return false }
    match Net.peek(connection.socket) {
      :has_input => connection.fill_buffer() catch e {
        match e {
          :closed => return has_line(connection)

          // To the listener, all the input since the last output is one request, with a time limit.
          // A long calculation can use that up, which isn't the console's fault.
          :idle => connection.mark_idle()
          else => fail e
        }
      }
      :quiet => return false
      :broken => fail EndReason.aborted
    }
  }

  true
}

// The refusal of the `times` that was waiting, if it has been cut short.
spec fn cut_so_far() -> [u8] {
  protocol.cut_row.calls.flat_map(call => if call.result is some(reply) { reply.bytes } else { [] })
}

// The replies to the commands that have been run so far.
spec fn replies_so_far() -> [u8] {
  protocol.reply_to.calls.flat_map(call => if call.result is some(reply) {
    reply.bytes
  } else {
    []
  })
}

// The lines for the answers, forecasts and times that the wave has led to so far.
spec fn answers_so_far() -> [u8] {
  Drill.advance.calls.flat_map(call => if call.result is some(progress) {
    lines.progress_text(progress)
  } else {
    []
  })
}

// Commands and the wave take turns, so that neither can hold up the other.
fn take_turn(edit connection: Connection, edit backlog: Backlog, edit drill: Drill) {
  proved require backlog.agrees_with(drill)
  claim if succeeds { backlog.agrees_with(drill) }
  claim drill.grid == old drill.grid

  // A turn sends each of its replies and answers once, in the order that they were made.
  claim send.calls.size == 1
  claim before send(_, text) {
    text.bytes == cut_so_far() + replies_so_far() + answers_so_far()
  }

  claim before protocol.cut_row(_) {
    protocol.reply_to never called and Drill.advance never called and send never called
  }

  claim before protocol.reply_to(_, _, _) { Drill.advance never called and send never called }
  claim before Drill.advance(_) { send never called }

  // Nothing else is sent, and nothing else changes the drill.
  claim never uses Connection.send_while_reading except [send]
  claim never uses Connection.send except [send]
  claim never uses Drill.ask except [protocol.reply_to]
  claim never uses Drill.revise except [protocol.reply_to]
  claim never uses Drill.watch except [protocol.reply_to]
  claim never uses Drill.unwatch except [protocol.reply_to]
  claim never uses Drill.read_times except [protocol.reply_to]
  claim never uses Drill.drop_row except [protocol.cut_row]
  claim never uses Drill.new

  // A waiting row is cut short only for an accepted source, and never keeps one waiting for the
  // wave.
  claim before protocol.cut_row(_) { (old backlog).has_revision(old drill) }
  claim if succeeds and drill.owes_times() { not backlog.has_revision(drill) }
  claim if succeeds and backlog.cuts_map() { Drill.advance never called }

  // No other commands can keep the wave from moving.
  claim if succeeds and drill.has_work() and not backlog.cuts_map() { Drill.advance called }

  var output = ""
  if backlog.cuts_map() and drill.owes_times() { output.add(protocol.cut_row(edit drill)) }
  run_commands(edit backlog, edit drill, edit output) catch e {
    send(edit connection, output)
    fail e
  }

  // It can take many turns to refuse a map, in which the old source would answer the open queries.
  if not backlog.cuts_map() { spread_wave(edit drill, edit output) }
  send(edit connection, output)
}

// The commands behind a `times` that's owed stay in the backlog, which keeps the replies in order.
fn run_commands(edit backlog: Backlog, edit drill: Drill, edit output: Text) {
  proved require backlog.agrees_with(drill), not (backlog.cuts_map() and drill.owes_times())
  claim if succeeds {
    backlog.agrees_with(drill) and not (backlog.cuts_map() and drill.owes_times())
  }

  // Each command that's taken from the backlog is run once.
  claim before protocol.reply_to(command, _, _) {
    protocol.reply_to.calls.size + 1 == Backlog.next.calls.size
      and last Backlog.next returned taken
      and taken == command
  }

  claim if succeeds { protocol.reply_to.calls.size == Backlog.next.calls.size }

  // Only a row that's owed keeps a command waiting.
  claim if not (old backlog).is_empty() and not (old drill).owes_times() { Backlog.next called }

  claim output.bytes == (old output).bytes + replies_so_far()
  claim drill.grid == old drill.grid

  started = Clock.monotonic()
  for _ in 0..commands_per_turn {
    invariant backlog.agrees_with(drill) and not (backlog.cuts_map() and drill.owes_times())

    if backlog.is_empty() or drill.owes_times() { return }
    command = backlog.next()
    output.add(run_command(command, backlog, edit drill))
    if ends_turn(command, started) { return }
  }
}

fn run_command(command: Command, behind: Backlog, edit drill: Drill) -> Text {
  proved require not drill.owes_times()
  proved require if command is :times(_) { behind.cuts_map() == behind.has_revision(drill) }

  // A `times` is revised just when an accepted source is behind it.
  claim before protocol.reply_to(_, before, is_revised) {
    if command is :times(_) { is_revised == behind.has_revision(before) }
  }

  protocol.reply_to(command, edit drill, is_revised: behind.cuts_map())
}

fn ends_turn(command: Command, started: MonotonicTime) -> Bool {
  match command {
    :source(_, _) => true  // Starting a wave on a large grid is a turn's work by itself.
    :watch(_, _, _) | :unwatch(_) | :times(_) =>
      Clock.monotonic() - started >= command_time_per_turn
    :ask(_, _) | :status => false
  }
}

fn spread_wave(edit drill: Drill, edit output: Text) {
  claim output.bytes == (old output).bytes + answers_so_far()
  claim if drill.has_work() { Drill.advance called }
  claim drill.grid == old drill.grid

  for _ in 0..advances_per_turn {
    if not drill.has_work() { break }
    progress = drill.advance()
    if progress.answer is some(answer) { output.add(protocol.answer_lines(answer)) }
    if progress.bulletin != Bulletin {} { output.add(protocol.bulletin_lines(progress.bulletin)) }
    if progress.times is some(times) { output.add(protocol.times_line(times)) }
  }
}

fn has_line(connection: Connection) -> Bool { connection.buffered().has('\n') }

fn send(edit connection: Connection, text: Str) {
  claim Connection.send_while_reading.calls.size == Int(text != "")
  claim before Connection.send_while_reading(_, bytes, _) { bytes == text.bytes }

  if not text.is_empty() { connection.send_while_reading(text, max_unread_input) }
}

// The listener calls this whenever a connection ends, unless handle_connection returned normally.
pub fn send_goodbye(socket: net.Conn, reason: EndReason) {
  message = match reason {
    :full => "the server is full"
    :draining => "the server is shutting down"
    :idle => "timed out"
    :too_long | :stopped(_) | :closed | :aborted => return
  }

  _ = Net.write(socket, error_line(message))
}
