// Handles one connection: it reads each line, runs it, and sends the reply.
import error
import net
import tasks
import server/listener
import ./commands
import ./controls { NoControls }
import ./desk { Desk }
import ./exclusions { RuledOut }
import ./parting
import ./protocol
import ./rejection { Rejection }
import ./replies

const max_line_size = 256 << 10  // This is about twice what the longest melody needs.

// A script may send a whole corpus before it reads a reply, and the largest takes 74 MB.
const max_sent_ahead = 80 << 20

// Sessions end with their connection, and choosing examples takes a while.
const max_pause = 2h

pub const options: listener.Options = listener.Options {
  idle_timeout: max_pause,
  write_timeout: max_pause,
  evict_when_full: :never,  // A client keeps its place, even if it hasn't sent anything yet.
  on_end_timeout: forever,  // `hang_up` has its own limit.
  drain_timeout: 3400ms,  // It stops within 4 s. `shutdown_timeout` would also cut `hang_up` short.
  files_per_connection: 0,
  memory_per_connection: 16 << 20,  // A session of the largest corpus holds up to 2 MB.
  limits: tasks.Limits { cpu: :per_slice(commands.max_work_time * 2) },
}

pub fn handle_connection(edit connection: listener.Connection) {
  // An unfinished line may have been cut short, so it never runs.
  claim before protocol.parse(line) { line.ends_with("\n") }

  var desk = Desk()
  loop {
    var line = List<u8>()
    read_line(edit connection, edit line) catch :closed | :draining {
      if line.trim().is_empty() { return hang_up(connection.socket, none) }
      return hang_up(connection.socket, :unfinished_line)
    }

    if line.trim().is_empty() { continue }

    reply = commands.run(edit desk, protocol.parse(line)) catch e {
      match e {
        // The client may be speaking another protocol, so its later lines mustn't run as commands.
        Rejection(:unknown_command) => return hang_up(connection.socket, :unknown_command)
        Rejection(reason) => replies.rejected(reason)
        NoControls(left) => replies.no_controls(left)
        RuledOut(barred) => replies.ruled_out(barred)
        error.Error(failure) => {
          Log.line("can't save a change: {failure}")
          replies.rejected(if failure.had_no_effect() { :not_saved } else { :maybe_saved })
        }
      }
    }

    connection.send_while_reading("{reply}\n", max_sent_ahead)
  }
}

// Reads up to and including a newline. If it fails, `line` has what had arrived.
//
// When memory is short, the listener ends connections that pause within a request. So unlike
// `connection.read_line`, this takes each piece as it comes, and always waits as an idle
// connection.
fn read_line(edit connection: listener.Connection, edit line: List<u8>) {
  while not line.ends_with("\n") {
    connection.mark_idle()  // A shutdown doesn't wait for it either.
    _ = connection.peek(1)
    arrived = connection.buffered().first_items(max_line_size)
    piece = arrived.first_items(arrived.find_or_end('\n') + 1)
    line.extend(piece)
    connection.skip(piece.size)

    text = line.strip_suffix("\n") else line
    if (text.strip_suffix("\r") else text).size > max_line_size { fail listener.EndReason.too_long }
  }
}

pub fn send_goodbye(socket: net.Conn, reason: listener.EndReason) {
  match reason {
    :full => _ = Net.write(socket, "{replies.rejected(:full)}\n")
    :too_long => hang_up(socket, :line_too_long)
    :idle => hang_up(socket, :idle)
    :stopped(:memory) => hang_up(socket, :out_of_memory)
    :draining | :stopped(_) | :closed | :aborted => {}
  }
}

fn hang_up(socket: net.Conn, reason: Rejection?) {
  parting.hang_up(socket, reason.map(it => "{replies.rejected(it)}\n") else "", max_pause)
}
