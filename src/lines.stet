// Gathers a connection's input into lines.
import server/listener

const max_line_size = 256 << 10  // This is about twice what the longest melody needs.

// Reads up to and including a newline. If it fails, `line` has what had arrived.
//
// When memory is short, the listener ends connections that pause within a request. So unlike
// `connection.read_line`, this takes each piece as it comes, and always waits as an idle
// connection.
pub fn read_line(edit connection: listener.Connection, edit line: List<u8>) {
  while not line.ends_with("\n") {
    connection.mark_idle()  // A shutdown doesn't wait for it either.

    // This only waits until there's a byte, which stays in the buffer. `fill_buffer` would wait for
    // more even if the next line had already arrived.
    _ = connection.peek(1)
    arrived = connection.buffered().first_items(max_line_size)
    piece = arrived.first_items(arrived.find_or_end('\n') + 1)
    line.extend(piece)
    connection.skip(piece.size)

    text = line.strip_suffix("\n") else line
    if (text.strip_suffix("\r") else text).size > max_line_size { fail listener.EndReason.too_long }
  }
}
