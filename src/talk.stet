// Handles one console's connection.
import net
import runtime
import tasks
import server/listener { Connection, EndReason }
import ./admission
import ./drill { Bulletin, Drill }
import ./grid { Grid, Shape, Terrain }
import ./lines
import ./protocol { BadInput, Command, error_line, max_command_size, max_row_size }

// Most turns take well under a millisecond, so answers leave promptly and a revision isn't kept
// waiting. One with a source on a large grid takes tens.
const commands_per_turn = 256
const advances_per_turn = 1024

// A `watch`, an `unwatch` or a `times` takes anything from a microsecond to several milliseconds.
const command_time_per_turn = 1ms

// A console may send this much before it reads any answers, which covers a full quota of queries.
const max_unread_input = 16 << 20

const idle_drill_timeout = 1h

// After SIGTERM, a drill ends itself by then. The listener stops a busy one 0.6 s before
// `shutdown_timeout`, and may reset its connection without a reason.
const shutdown_grace = 9s

const never_woken = tasks.Notify.new()

pub const options: listener.Options = listener.Options {
  files_per_connection: 0,
  read_timeout: 60s,
  request_read_timeout: 10m,  // A grid that trickles in can't keep its room in memory forever.
  // After an error, the listener drops input for up to four times this long. So a console that's
  // sending a grid has its ten minutes to finish, and can then read the reason.
  close_wait: 150s,
  shutdown_timeout: 10s,
  limits: tasks.Limits { cpu: :per_slice(10s), memory: 512 << 20 },
}

pub fn handle_connection(edit connection: Connection) fails EndReason {
  // A write that doesn't read while it waits can deadlock with a console that's still sending. That
  // includes `send_goodbye`'s, so a bad line isn't left to it.
  claim never uses Connection.send except [send]
  claim never fails :too_long

  serve_console(edit connection) catch e {
    message: Text = match e {
      BadInput(bad) => bad.reason
      EndReason(:too_long) => "line too long"

      // The line may have been cut off in the middle of a number, so it isn't run.
      EndReason(:closed) if connection.buffered_size() > 0 => "unfinished line"
      EndReason(reason) => fail reason
    }

    send(edit connection, error_line(message))
  }
}

fn serve_console(edit connection: Connection) {
  claim before run_drill(_, shape) {
    Connection.read_line.calls.size == 1
      and last Connection.read_line returned line
      and lines.gives_shape(line, shape)
  }

  connection.mark_idle()
  shape = protocol.parse_shape(connection.read_line(max_command_size))
  admission.admit(shape, () => run_drill(edit connection, shape)) catch admission.Rejection(why) {
    match why {
      :too_large => fail BadInput { reason: "the grid is too large for this server's memory" }
      :full => fail EndReason.full
    }
  }
}

fn run_drill(edit connection: Connection, shape: Shape) {
  // Every turn works on the grid that the console sent.
  claim before read_grid(_, read_shape) { read_shape == shape and read_grid never called }
  claim before take_turn(_, drill) { last read_grid returned grid and drill.grid == grid }

  // There's one drill, and only a turn changes it.
  claim Drill.new.calls.size <= 1
  claim never uses Drill.advance except [take_turn]
  claim never uses Drill.ask except [take_turn]
  claim never uses Drill.revise except [take_turn]
  claim never uses Drill.watch except [take_turn]
  claim never uses Drill.unwatch except [take_turn]
  claim never uses Drill.read_times except [take_turn]

  // Every line is read as a row or as a command, so none is read and then dropped.
  claim never uses Connection.read_line except [read_grid, run_commands]

  var drill = Drill(read_grid(edit connection, shape))
  send(edit connection, "ready\n")
  connection.idle_timeout = idle_drill_timeout

  // The time is checked after the other drills have run, so that none starts a turn past it.
  while tasks.yield_now() and not is_out_of_time() {
    started = cpu_time()
    take_turn(edit connection, edit drill)
    give_way(cpu_time() - started)
  }

  connection.mark_idle()
  fail EndReason.draining
}

// It stands still on a runtime that doesn't measure it.
fn cpu_time() -> Duration { 1us * (runtime.read(:cpu_micros) else 0) }

// A yield gives each of the core's other drills a millisecond, however long this one has run. So
// after a long turn, they get one for each that it took.
fn give_way(turn: Duration) {
  // A sleep of 0s would return before a drill that has just yielded gets to run.
  for _ in 0..turn.ms() { _ = tasks.sleep(1us) }
}

fn is_out_of_time() -> Bool {
  runtime.read(:since_sigterm_ms) is some(ms) and Duration.from_ms(ms) >= shutdown_grace
}

fn read_grid(edit connection: Connection, shape: Shape) -> Grid {
  claim if succeeds {
    result.shape == shape
      and Connection.read_line.calls.size == shape.rows
      and every row, call in Connection.read_line.calls {
        call.result is some(line) and lines.gives_row(line, result.terrain[row])
      }
  }

  var terrain = List<List<Terrain>>()
  for row in 0..shape.rows {
    invariant terrain.size == row and Connection.read_line.calls.size == row

    line = connection.read_line(max_row_size)
    terrain.push(protocol.parse_row(line, shape.columns) catch bad {
      fail BadInput { reason: "row {row}: {bad.reason}" }
    })
  }

  Grid { shape, terrain }
}

// The replies to the commands that have been run so far.
spec fn replies_so_far() -> [u8] {
  protocol.reply_to.calls.flat_map(call => if call.result is some(reply) {
    reply.bytes
  } else {
    []
  })
}

// The lines for the answers, forecasts and times that the wave has led to so far.
spec fn answers_so_far() -> [u8] {
  Drill.advance.calls.flat_map(call => if call.result is some(progress) {
    lines.progress_text(progress)
  } else {
    []
  })
}

// Commands and the wave take turns, so that neither can hold up the other.
fn take_turn(edit connection: Connection, edit drill: Drill) {
  claim drill.grid == old drill.grid

  // A turn sends each of its replies and answers once, in the order that they were made.
  claim send.calls.size == 1
  claim before send(_, text) { text.bytes == replies_so_far() + answers_so_far() }
  claim before protocol.reply_to(_, _) { Drill.advance never called and send never called }
  claim before Drill.advance(_) { send never called }

  // Nothing else is sent, and nothing else changes the drill.
  claim never uses Connection.send_while_reading except [send]
  claim never uses Connection.send except [send]
  claim never uses Drill.ask except [protocol.reply_to]
  claim never uses Drill.revise except [protocol.reply_to]
  claim never uses Drill.watch except [protocol.reply_to]
  claim never uses Drill.unwatch except [protocol.reply_to]
  claim never uses Drill.read_times except [protocol.reply_to]
  claim never uses Drill.new

  // No number of commands can keep the wave from moving.
  claim if succeeds and drill.has_work() { Drill.advance called }

  var output = ""
  run_commands(edit connection, edit drill, edit output) catch e {
    send(edit connection, output)
    connection.mark_idle()  // Otherwise the listener resets the connection, and gives no reason.
    fail e
  }

  spread_wave(edit drill, edit output)
  send(edit connection, output)
}

// Runs commands that have arrived, and waits for one only if the wave has nothing to do. So
// whatever waits for the wave is still answered after the console has closed its sending side, or
// after SIGTERM. The commands behind a `times` that's owed stay unread, which keeps the replies in
// order.
fn run_commands(edit connection: Connection, edit drill: Drill, edit output: Text) {
  // Each line that's read is run once, as the command that it spells.
  claim before protocol.reply_to(command, _) {
    protocol.reply_to.calls.size + 1 == Connection.read_line.calls.size
      and last Connection.read_line returned line
      and lines.gives_command(line, command)
  }

  claim if succeeds {
    protocol.reply_to.calls.size == Connection.read_line.calls.size
  }

  claim output.bytes == (old output).bytes + replies_so_far()
  claim drill.grid == old drill.grid

  if drill.has_work() {
    _ = connection.wait_for(never_woken, 0s, () => false)  // This collects input without waiting.
    if drill.owes_times() or not has_line(connection) { return }
  } else {
    connection.mark_idle()
  }

  started = Clock.monotonic()
  for _ in 0..commands_per_turn {
    invariant protocol.reply_to.calls.size == Connection.read_line.calls.size
    invariant output.bytes == (old output).bytes + replies_so_far()

    command = protocol.parse_command(connection.read_line(max_command_size))
    output.add(protocol.reply_to(command, edit drill))

    if ends_turn(command, started) or drill.owes_times() or not has_line(connection) { return }
  }
}

fn ends_turn(command: Command, started: MonotonicTime) -> Bool {
  match command {
    :source(_, _) => true  // Starting a wave on a large grid is a turn's work by itself.
    :watch(_, _, _) | :unwatch(_) | :times(_) =>
      Clock.monotonic() - started >= command_time_per_turn
    :ask(_, _) | :status => false
  }
}

fn spread_wave(edit drill: Drill, edit output: Text) {
  claim output.bytes == (old output).bytes + answers_so_far()
  claim if drill.has_work() { Drill.advance called }
  claim drill.grid == old drill.grid

  for _ in 0..advances_per_turn {
    if not drill.has_work() { break }
    progress = drill.advance()
    if progress.answer is some(answer) { output.add(protocol.answer_lines(answer)) }
    if progress.bulletin != Bulletin {} { output.add(protocol.bulletin_lines(progress.bulletin)) }
    if progress.times is some(times) { output.add(protocol.times_line(times)) }
  }
}

fn has_line(connection: Connection) -> Bool { connection.buffered().has('\n') }

fn send(edit connection: Connection, text: Str) {
  claim Connection.send_while_reading.calls.size == Int(text != "")
  claim before Connection.send_while_reading(_, bytes, _) { bytes == text.bytes }

  if not text.is_empty() { connection.send_while_reading(text, max_unread_input) }
}

// The listener calls this whenever a connection ends, unless handle_connection returned normally.
pub fn send_goodbye(socket: net.Conn, reason: EndReason) {
  message = match reason {
    :full => "the server is full"
    :draining => "the server is shutting down"
    :idle => "timed out"
    :too_long | :stopped(_) | :closed | :aborted => return
  }

  _ = Net.write(socket, error_line(message))
}
