// The two ways for a test to be a console.
//
// - `send` and `last_words` name a connection, and read whatever arrives. Use them unless the test
//   needs the other way.
// - `connect`, `write`, `receive` and `finish` hold a socket, which reads only when it's told to.
//   Use them to close the sending side, or to write while leaving output unread.
import net
import server/scenarios { write_bytes }

// Sends text on the named connection, which stays open, and returns what arrives within a second.
pub fn send(connection: Str, text: Str) -> Text {
  write_bytes(connection, text, 1s).bytes().utf8_lossy()
}

// Sends text, and returns what arrives before the server closes the connection.
pub fn last_words(connection: Str, text: Str) -> Text {
  reply = write_bytes(connection, text, 1s)
  expect reply.is_closed()
  reply.bytes().utf8_lossy()
}

// Opens a connection that reads only when it's told to, and sends text on it.
pub fn connect(text: Str) -> net.Conn {
  socket = net.connect("127.0.0.1", 8090) catch e { panic("{e}") }
  write(socket, text)
  socket
}

pub fn write(socket: net.Conn, text: Str) { expect Net.write(socket, text) is :sent }

// Waits for some output, or returns none once the server has closed the connection.
pub fn receive(socket: net.Conn) -> Text? {
  (socket.next() catch e { panic("{e}") }).map(bytes => bytes.utf8_lossy())
}

// Closes the sending side, and returns the rest of the output.
pub fn finish(socket: net.Conn) -> Text {
  Net.shutdown(socket)
  var output = ""
  while receive(socket) is some(text) { output.add(text) }
  output
}
