// Work takes no time in a test, so these get `busy` by giving a request a deadline that has already
// passed. slow/busy.py makes the built server overrun its own.
import system { FakeDisk }
import ./protocol

with Fs, Disk, FileInfo, FileControl = FakeDisk.new()

fn ask(edit desk: Desk, line: Str) -> Text {
  run(edit desk, protocol.parse(line)) catch e {
    if e is Rejection(reason) { "ERR {reason.name}" } else { "ERR other" }
  }
}

fn ask_too_late(edit desk: Desk, line: Str) -> Text {
  tasks.limit_waits(0s, () => ask(edit desk, line))
}

const search_step = "SEARCH interval 0 60:1 62:1"

// Session 1 has passed the first of its two matches, and has a control for it.
fn desk_midway() -> Desk {
  var desk = Desk()
  for line in [
    "LOAD first 60:1 62:1",
    "LOAD second 70:1 72:1",
    "LOAD falling 62:1 60:1",
    search_step,
    "NEXT 1 1",
    "SELECT 1 first",
    "CONTROLS 1 0 0",
  ] {
    expect not ask(edit desk, line).starts_with("ERR")
  }

  desk
}

test "a request that's rejected as busy leaves the cursor and the controls, and opens no session" {
  request = each("NEXT 1 1", "CONTROLS 1 50 5", search_step)
  with saved_state.Store = database.open_in("data") {
    var desk = desk_midway()
    expect ask_too_late(edit desk, request) == "ERR busy"

    expect ask(edit desk, "NEXT 1 9")
      == "MATCH second distance=0 passage=1-2 1=70:1 2=72:1\nOK remaining=0"
    expect ask(edit desk, "COMMIT 1 study") == "OK version=3 pairs=1"
    expect ask(edit desk, "SET study").contains("\nLIKENESS 0 0\nPAIR first falling ")
    expect ask(edit desk, search_step) == "OK session=2 version=3 matches=2"
  }
}
