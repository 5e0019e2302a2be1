// Ends a connection without losing the replies that its client has yet to read. The system keeps a
// closed socket's output for only a few minutes, and drops it at once if the client sends more.
import net
import tasks
import server/listener
import ./rejection { Rejection }
import ./replies

// Sessions end with their connection, and choosing examples takes a while.
pub const max_pause = 2h

// The listener calls this when it's the one that ends a connection.
pub fn send_goodbye(socket: net.Conn, reason: listener.EndReason) {
  match reason {
    :full => _ = Net.write(socket, "{replies.rejected(:full)}\n")
    :too_long => hang_up(socket, :line_too_long)
    :idle => hang_up(socket, :idle)
    :stopped(:memory) => hang_up(socket, :out_of_memory)
    :draining | :stopped(_) | :closed | :aborted => {}
  }
}

// Sends the reason, if there is one, and returns once the client's system has all that was sent. It
// gives up if the client leaves, or takes nothing for `max_pause`, or the server is stopping.
pub fn hang_up(socket: net.Conn, reason: Rejection?) {
  last_words = reason.map(it => "{replies.rejected(it)}\n") else ""

  // This doesn't wait, so it works even if a shutdown has canceled the task.
  :sent(count) = Net.write_some(socket, last_words) else return
  rest = last_words.bytes[count..]
  tasks.cancel_when(
    () => {
      :sent = tasks.idle_write_timeout(max_pause, () => Net.write(socket, rest)) else return
      Net.shutdown(socket)
      wait_until_received(socket)
    },
    () => discard_input(socket),
  )
}

// The system has no way to announce this, so it's polled, quickly at first.
fn wait_until_received(socket: net.Conn) {
  var in_transit = Net.unacked_bytes(socket), last_progress = Clock.monotonic()
  while in_transit > 0 and Net.peek(socket) is not :broken and not listener.is_draining() {
    pause = Clock.monotonic() - last_progress
    if pause >= max_pause or tasks.sleep(min(pause + 1ms, 100ms)) is not :woke { return }

    left = Net.unacked_bytes(socket)
    if left < in_transit { (in_transit, last_progress) = (left, Clock.monotonic()) }
  }
}

// A script may not read until it has sent everything. This runs until it's canceled.
fn discard_input(socket: net.Conn) {
  var input = List<u8>()
  while Net.read(socket, edit input, 64 << 10) is :ok(_) { input.clear() }
  _ = tasks.sleep(forever)
}
