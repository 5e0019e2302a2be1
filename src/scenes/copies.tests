// A tune and its copies count as one control.
import server/scenarios
import ./client { pairs_from, rejection, send, send_all, with_server }
import ./tunes { search_rise }

with scenarios

// Loads versions 1 to 4. `e1` and `e2` rise, and `a` is only `z`, higher and slower.
fn load_copies(connection: Str) {
  send_all(connection, [
    "LOAD e1 60:1 62:1 64:1",
    "LOAD e2 65:2 67:2 69:1",
    "LOAD z 64:2 62:2 60:4",
    "LOAD a 69:3 67:3 65:6",
  ])
}

// Loads versions 1 to 6. `wide` has a wider range than `z`, and `held` has `z`'s pitches.
fn load_copies_and_others(connection: Str) {
  load_copies(connection)
  send_all(connection, ["LOAD wide 65:1 62:1 60:1", "LOAD held 64:2 62:2 60:5"])
}

test "a tune that's loaded twice is one control, under the name that came first" {
  with_server(() => {
    load_copies("ann")
    send_all("ann", [search_rise, "SELECT 1 e1 e2"])
    expect rejection("ann", "CONTROLS 1 0 0") == "no_controls: e1"
    expect rejection("ann", "COMMIT 1 first") == "controls_needed"
    send_all("ann", ["DROP 1 e2"])
    expect send("ann", "CONTROLS 1 0 0")
      == "PAIR e1 z distance=0 lengths=3,3 ranges=4,4\nOK pairs=1"
  })
}

test "a tune that's further away is taken instead of a copy" {
  with_server(() => {
    load_copies("ann")
    send_all("ann", ["LOAD wide 65:1 62:1 60:1", search_rise, "SELECT 1 e1 e2"])
    expect pairs_from("ann", "CONTROLS 1 0 1") == "e1=z e2=wide"
  })
}

test "the same pitches in another rhythm are another tune" {
  with_server(() => {
    load_copies_and_others("ann")
    send_all("ann", [search_rise, "SELECT 1 e1 e2"])
    expect pairs_from("ann", "CONTROLS 1 0 0") == "e1=held e2=z"
  })
}

test "a control has the name of the first copy in the session's version" {
  with_server(() => {
    load_copies_and_others("ann")
    send_all("ann", [search_rise, "SELECT 1 e1 e2", "REMOVE z", search_rise, "SELECT 2 e1 e2"])
    expect pairs_from("ann", "CONTROLS 2 0 0") == "e1=held e2=a"
    expect pairs_from("ann", "CONTROLS 1 0 0") == "e1=held e2=z"
  })
}

test "examples may be copies" {
  with_server(() => {
    load_copies_and_others("ann")
    send_all("ann", ["REMOVE z", "LOAD e3 72:5 74:5 76:5"])
    expect send("ann", search_rise) == "OK session=1 version=8 matches=3"
    expect send("ann", "SELECT 1 e1 e3") == "OK examples=2"
    expect pairs_from("ann", "CONTROLS 1 0 0") == "e1=held e3=a"
  })
}

test "two sets may share a control" {
  with_server(() => {
    load_copies_and_others("ann")
    send_all("ann", ["REMOVE z", search_rise, "SELECT 1 e1 e2"])
    send_all("ann", ["LOAD e3 72:5 74:5 76:5", search_rise, "SELECT 2 e1 e3"])
    expect pairs_from("ann", "CONTROLS 1 0 0") == "e1=held e2=a"
    expect pairs_from("ann", "CONTROLS 2 0 0") == "e1=held e3=a"
    expect send("ann", "COMMIT 1 one") == "OK version=7 pairs=2"
    expect send("ann", "COMMIT 2 two") == "OK version=8 pairs=2"
  })
}

test "nearly the same rhythm isn't the same" {
  with_server(() => {
    load_copies_and_others("ann")
    send_all("ann", [
      "REMOVE z",
      "LOAD e3 72:5 74:5 76:5",
      "LOAD n1 64:999999 62:1000000 60:1000000",
      "LOAD n2 64:999998 62:999999 60:999999",
      "LOAD e4 50:1 52:3 54:1",
      search_rise,
      "SELECT 1 e1 e2 e3 e4",
    ])
    expect pairs_from("ann", "CONTROLS 1 0 0") == "e1=n2 e2=a e3=n1 e4=held"
  })
}

test "a name that's loaded again counts as loaded later" {
  (version, control) = each(("", "a"), ("@3", "z"))
  with_server(() => {
    send_all("ann", [
      "LOAD e 60:1 62:1 64:1",
      "LOAD z 64:2 62:2 60:4",
      "LOAD a 69:3 67:3 65:6",
      "REMOVE z",
      "LOAD z 64:2 62:2 60:4",
      "SEARCH {version} interval 0 60:1 62:1 64:1",
      "SELECT 1 e",
    ])
    expect send("ann", "CONTROLS 1 0 0")
      == "PAIR e {control} distance=0 lengths=3,3 ranges=4,4\nOK pairs=1"
  })
}

test "melodies of one note are copies" {
  with_server(() => {
    send_all("ann", [
      "LOAD e 60:1 62:1",
      "LOAD f 70:1 72:3",
      "LOAD low 40:1",
      "LOAD high 90:7",
      "SEARCH interval 0 60:1 62:1",
      "SELECT 1 e",
    ])
    expect send("ann", "CONTROLS 1 50 2")
      == "PAIR e low distance=0 lengths=2,1 ranges=2,0\nOK pairs=1"
    send_all("ann", ["SELECT 1 f"])
    expect rejection("ann", "CONTROLS 1 50 2") is "no_controls: e" | "no_controls: f"
  })
}
