// What a console is told when its connection ends.
import net
import server/listener { Connection, EndReason }
import ./protocol { BadInput, error_line }

pub const too_long_reason = "line too long"
pub const cut_off_reason = "unfinished line"

// The error for a console that closed its sending side too soon. A line that's cut off comes first.
pub fn stopped_short(connection: Connection, reason: Str) -> BadInput {
  BadInput { reason: if connection.buffered_size() > 0 { cut_off_reason } else { reason } }
}

// The listener calls this whenever a connection ends, unless handle_connection returned normally.
pub fn send_goodbye(socket: net.Conn, reason: EndReason) {
  message = match reason {
    :full => "the server is full"
    :draining => "the server is shutting down"
    :idle => "timed out"
    :too_long | :stopped(_) | :closed | :aborted => return
  }

  _ = Net.write(socket, error_line(message))
}
