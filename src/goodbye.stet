// What a console is told when its connection ends.
import net
import server/listener { EndReason }
import ./protocol { error_line }

pub const too_long_reason = "line too long"

// The console closed its sending side too soon.
pub table StoppedShort | reason: Str {
  in_mid_grid          | "unfinished grid"
  before_source        | "no source"
}

// The listener calls this whenever a connection ends, unless handle_connection returned normally.
pub fn send_goodbye(socket: net.Conn, reason: EndReason) {
  message = match reason {
    :full => "the server is full"
    :draining => "the server is shutting down"
    :idle => "timed out"
    :too_long | :stopped(_) | :closed | :aborted => return
  }

  _ = Net.write(socket, error_line(message))
}
