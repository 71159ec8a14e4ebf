// Handles one console's connection.
import net
import tasks
import server/listener { Connection, EndReason }
import ./grid { Grid, Shape, Terrain }
import ./protocol { BadInput, error_line, max_command_size, max_row_size }

pub const options: listener.Options = listener.Options {
  files_per_connection: 0,
  shutdown_timeout: 4s,
  limits: tasks.Limits { cpu: :per_slice(10s), memory: 512 << 20 },
}

pub fn handle_connection(edit connection: Connection) fails EndReason {
  serve_console(edit connection) catch BadInput(bad) { connection.send(error_line(bad.reason)) }
}

fn serve_console(edit connection: Connection) {
  connection.mark_idle()
  shape = protocol.parse_shape(connection.read_line(max_command_size))
  _ = read_grid(edit connection, shape)
  connection.send("ready\n")
}

fn read_grid(edit connection: Connection, shape: Shape) -> Grid {
  var terrain = List<List<Terrain>>()
  for row in 0..shape.rows {
    line = connection.read_line(max_row_size)
    terrain.push(protocol.parse_row(line, shape.columns) catch bad {
      fail BadInput { reason: "row {row}: {bad.reason}" }
    })
  }

  Grid { shape, terrain }
}

// The listener calls this whenever a connection ends, unless handle_connection returned normally.
pub fn send_goodbye(socket: net.Conn, reason: EndReason) {
  message = match reason {
    :full => "the server is full"
    :draining => "the server is shutting down"
    :idle => "timed out"
    :too_long => "line too long"
    :stopped(_) | :closed | :aborted => return
  }

  _ = Net.write(socket, error_line(message))
}
