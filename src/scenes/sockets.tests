// Plain sockets, for scenes in which it matters just when bytes are sent or read.
import net
import ./client { server_port }

// Unlike a named connection, this one can leave its replies unread, or close just its sending side.
pub fn connect() -> net.Conn { net.connect("127.0.0.1", server_port) }

// Returns all that arrives until the server closes the connection. A reset fails the test.
pub fn read_to_end(socket: net.Conn) -> Text {
  var replies = List<u8>()
  while socket.next() is some(bytes) { replies.extend(bytes) }
  replies.utf8_lossy()
}

// Sends the text and closes the sending side, as piping in a file does. Returns the replies.
pub fn pipe_in(text: Str) -> Text {
  socket = connect()
  socket.add(text)
  Net.shutdown(socket)
  read_to_end(socket)
}

// Sends the text, and returns the next `size` bytes of replies, or all that there are.
pub fn exchange(socket: net.Conn, text: Str, size: Int) -> Text {
  socket.add(text)
  var replies = List<u8>()
  while replies.size < size and socket.next() is some(bytes) { replies.extend(bytes) }
  replies.utf8_lossy()
}

pub fn expect_replies(socket: net.Conn, text: Str, replies: Str) {
  expect exchange(socket, text, replies.size) == replies
}
