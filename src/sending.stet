// Gets output to a console that may still be sending, or slow to read, and closes its socket.
import net
import tasks
import server/listener { Connection, EndReason }
import ./timeouts { unread_output_timeout }

// A console may send this much before it reads any answers, which covers a full quota of queries.
const max_unread_input = 16 << 20

const delivery_check_interval = 100ms

pub fn send(edit connection: Connection, text: Str) {
  claim Connection.send_while_reading.calls.size == Int(text != "")
  claim before Connection.send_while_reading(_, bytes, _) { bytes == text.bytes }

  if not text.is_empty() { connection.send_while_reading(text, max_unread_input) }
}

// The system drops a closed socket's output after a few minutes, so this keeps the socket open
// until the console has all of it.
pub fn finish_output(socket: net.Conn) fails EndReason {
  Net.shutdown(socket)
  var unread = Net.unacked_bytes(socket), last_read = Clock.monotonic()
  while unread > 0 and not listener.is_draining() and not tasks.is_canceled() {
    if Net.peek(socket) is :broken or Clock.monotonic() - last_read >= unread_output_timeout {
      fail EndReason.aborted
    }

    drop_input(socket)
    left = Net.unacked_bytes(socket)
    if left < unread { last_read = Clock.monotonic() }
    unread = left
  }
}

// Waits briefly for input and drops it, since a console may not read until it has finished sending.
fn drop_input(socket: net.Conn) {
  var input = List<u8>()
  outcome = tasks.limit_waits(delivery_check_interval, () => Net.read(socket, edit input, 64 << 10))
  if outcome is :closed | :malformed { _ = tasks.sleep(delivery_check_interval) }
}
