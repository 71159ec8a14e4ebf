// A calculation takes no time in a scene, so here sleeps stand for a long one.
import tasks
import server/scenarios { minute, wait }
import ./goodbye { send_goodbye }
import ./scenes/consoles { connect, receive, write }
import ./sending { send }
import ./timeouts { options }

with scenarios

// Collects lines for half an hour after the first, and only then echoes them.
fn echo_late(edit connection: Connection) {
  _ = connection.read_line(max_command_size)
  var output = ""
  for _ in 0..30 {
    _ = tasks.sleep(1m)
    while collect_line(edit connection) {
      output.add("{connection.read_line(max_command_size).utf8_lossy()}\n")
    }
  }

  send(edit connection, output)
}

fn serve_echo() -> u8 {
  _ = listener.serve("127.0.0.1", 8090, options, _ => {}, c => echo_late(edit c), send_goodbye)
  0
}

test "a console isn't timed out by a calculation that sends it nothing for over ten minutes" {
  scenarios.run(serve_echo, () => {
    socket = connect("")
    for piece in ["start\nsta", "tus\nsta", "tus\nsta", "tus\n"] {
      write(socket, piece)
      wait(6 * minute, jumps: 10)
    }

    Net.shutdown(socket)
    wait(7 * minute, jumps: 10)
    expect receive(socket) == "status\n".repeat(3)
  })
}
