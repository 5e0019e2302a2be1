// Answers each line of one connection.
import error
import tasks
import server/listener
import ./commands
import ./controls { NoControls }
import ./desk { Desk }
import ./exclusions { RuledOut }
import ./lines
import ./parting
import ./protocol
import ./rejection { Rejection }
import ./replies

// A script may send a whole corpus before it reads a reply, and the largest takes 74 MB.
const max_sent_ahead = 80 << 20

pub const options: listener.Options = listener.Options {
  idle_timeout: parting.max_pause,
  write_timeout: parting.max_pause,
  evict_when_full: :never,  // A client keeps its place, even if it hasn't sent anything yet.
  on_end_timeout: forever,  // `parting.hang_up` has its own limit.

  // The server stops within 4 s. `shutdown_timeout` would also cut `parting.hang_up` short.
  drain_timeout: 3400ms,
  files_per_connection: 0,

  // This is for 8 sessions, which each hold up to 2 MB of the largest corpus. The listener shares
  // out only half of the memory, so it admits one connection for each 32 MB.
  memory_per_connection: 16 << 20,

  // This limit covers a search too, and going over it ends the connection with its sessions. So
  // it's well above `max_work_time`, which comes first and only rejects the request as `busy`.
  limits: tasks.Limits { cpu: :per_slice(commands.max_work_time * 2) },
}

pub fn handle_connection(edit connection: listener.Connection) {
  // An unfinished line may have been cut short, so it never runs.
  claim before protocol.parse(line) { line.ends_with("\n") }

  var desk = Desk()
  loop {
    var line = List<u8>()
    lines.read_line(edit connection, edit line) catch :closed | :draining {
      if line.trim().is_empty() { return parting.hang_up(connection.socket, none) }
      return parting.hang_up(connection.socket, :unfinished_line)
    }

    if line.trim().is_empty() { continue }

    // The client may be speaking another protocol, so its later lines mustn't run as commands.
    reply = answer(edit desk, line) else return parting.hang_up(connection.socket, :unknown_command)
    connection.send_while_reading("{reply}\n", max_sent_ahead)
  }
}

// Runs the line, and returns its reply, or none if it isn't a command.
fn answer(edit desk: Desk, line: [u8]) -> Text? {
  commands.run(edit desk, protocol.parse(line)) catch e {
    match e {
      Rejection(:unknown_command) => return none
      Rejection(reason) => replies.rejected(reason)
      NoControls(left) => replies.no_controls(left)
      RuledOut(barred) => replies.ruled_out(barred)
      error.Error(failure) => {
        Log.line("can't save a change: {failure}")
        replies.rejected(if failure.had_no_effect() { :not_saved } else { :maybe_saved })
      }
    }
  }
}
