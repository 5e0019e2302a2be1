// Vetoes, avoided sets and pins.
import tasks
import server/scenarios { power_loss, start }
import ./client { pairs_from, rejection, send, send_all, with_server }
import ./tunes { scale, search_rise }

with scenarios

// Session 1 has the examples e1 and e2. `e1b` is a copy of `e1`, and `a` is a copy of `z`.
fn start_pilot(connection: Str) {
  send_all(connection, [
    "LOAD e1 60:1 62:1 64:1",
    "LOAD e2 60:1 62:1 64:1 64:1",
    "LOAD e1b 65:2 67:2 69:2",
    "LOAD e3 60:1 62:1 64:2",
    "LOAD z 64:2 62:2 60:4",
    "LOAD a 69:3 67:3 65:6",
    "LOAD four 64:1 62:1 60:1 60:1",
    "LOAD wide 65:1 62:1 60:1",
    "LOAD wider 67:1 62:1 60:1",
    search_rise,
    "SELECT 1 e1 e2",
  ])
}

fn commit_pilot(connection: Str) {
  start_pilot(connection)
  expect send(connection, "PIN 1 e2 a") == "OK pins=1"
  expect send(connection, "VETO 1 wider four") == "OK vetoes=2"
  expect pairs_from(connection, "CONTROLS 1 25 3") == "e1=wide e2=a"

  // Repeating a choice keeps the controls.
  expect send(connection, "PIN 1 e2 a") == "OK pins=1"
  expect send(connection, "VETO 1 four") == "OK vetoes=2"
  expect send(connection, "COMMIT 1 pilot") == "OK version=9 pairs=2"
}

const pilot_set = """
  SEARCH @9 interval 0 60:1 62:1 64:1
  LIKENESS 25 3
  VETO four
  VETO wider
  PIN e2 a
  PAIR e1 wide distance=0 lengths=3,3 ranges=4,5
  PAIR e2 a distance=0 lengths=4,3 ranges=4,4
  OK version=9 pairs=2
  """

// `wide` becomes another tune, and `moved` is a copy of the one that the pilot had.
fn commit_main_study(connection: Str) {
  commit_pilot(connection)
  send_all(connection, ["REMOVE wide", "LOAD wide 66:1 62:1 60:1", "LOAD moved 70:2 67:2 65:2"])
  expect send(connection, search_rise) == "OK session=2 version=12 matches=4"
  expect rejection(connection, "AVOID 2 nothing") == "no_set"
  expect send(connection, "AVOID 2 pilot") == "OK avoided=1"
  expect rejection(connection, "SELECT 2 e1b e3 e2") == "ruled_out: e1b e2"
  expect send(connection, "SELECT 2 e3") == "OK examples=1"
  expect rejection(connection, "PIN 2 e3 moved") == "ruled_out: moved"
  expect pairs_from(connection, "CONTROLS 2 0 3") == "e3=wide"
  expect send(connection, "COMMIT 2 main") == "OK version=12 pairs=1"
}

const main_set = """
  SEARCH @12 interval 0 60:1 62:1 64:1
  LIKENESS 0 3
  AVOID pilot
  PAIR e3 wide distance=0 lengths=3,3 ranges=4,6
  OK version=12 pairs=1
  """

test "a veto rules out a tune and its copies, until no veto covers it" {
  with_server(() => {
    start_pilot("ann")
    expect pairs_from("ann", "CONTROLS 1 0 3") == "e1=z e2=four"
    expect send("ann", "VETO 1 a") == "OK vetoes=1"
    expect rejection("ann", "COMMIT 1 pilot") == "controls_needed"
    expect pairs_from("ann", "CONTROLS 1 0 3") == "e1=wide e2=four"
    expect rejection("ann", "VETO 1 wider nobody") == "no_melody"
    expect rejection("ann", "VETO 1 wider e1b") == "in_use"

    expect send("ann", "VETO 1 z a z") == "OK vetoes=2"
    expect send("ann", "UNVETO 1 a") == "OK vetoes=1"
    expect pairs_from("ann", "CONTROLS 1 0 3") == "e1=wide e2=four"
    expect rejection("ann", "UNVETO 1 a") == "not_chosen"
    expect send("ann", "UNVETO 1 z") == "OK vetoes=0"
    expect pairs_from("ann", "CONTROLS 1 0 3") == "e1=z e2=four"
  })
}

test "a transcription whose durations were rounded differently needs its own veto" {
  with_server(() => {
    send_all("ann", [
      "LOAD exact {scale}",
      "LOAD fine 67:160 65:160 64:160 62:480 60:480",
      "LOAD coarse 67:33 65:33 64:33 62:100 60:100",
      "SEARCH interval 0 {scale}",
      "SELECT 1 exact",
      "VETO 1 fine",
    ])
    expect pairs_from("ann", "CONTROLS 1 0 0") == "exact=coarse"
    send_all("ann", ["VETO 1 coarse"])
    expect rejection("ann", "CONTROLS 1 0 0") == "no_controls: exact"
  })
}

test "a vetoed match is still shown, but can't be selected" {
  with_server(() => {
    start_pilot("ann")
    send_all("ann", [search_rise, "VETO 2 e1 e2"])
    expect send("ann", "NEXT 2 9") == send("ann", "NEXT 1 9")
    expect rejection("ann", "SELECT 2 e1 z") == "not_a_match"
    expect rejection("ann", "SELECT 2 e1b e3 e2 e1b e1") == "ruled_out: e1b e2 e1"
    expect rejection("ann", "DROP 2 e3") == "not_selected"
  })
}

test "a set shows its vetoes in ASCII order, and has to be committed again with the same ones" {
  with_server(() => {
    start_pilot("ann")
    send_all("ann", ["LOAD Z 60:1", search_rise, "SELECT 2 e1", "VETO 2 wider", "VETO 2 Z four"])
    expect pairs_from("ann", "CONTROLS 2 0 3") == "e1=z"
    expect send("ann", "COMMIT 2 pilot") == "OK version=10 pairs=1"
    expect send("ann", "SET pilot").contains("LIKENESS 0 3\nVETO Z\nVETO four\nVETO wider\nPAIR ")

    send_all("ann", ["UNVETO 2 wider"])
    expect pairs_from("ann", "CONTROLS 2 0 3") == "e1=z"
    expect rejection("ann", "COMMIT 2 pilot") == "name_taken"
  })
}

test "a pin fixes an example's control, under the name that was given" {
  with_server(() => {
    start_pilot("ann")
    expect rejection("ann", "PIN 1 e3 z") == "not_selected"
    expect rejection("ann", "PIN 1 e1 e3") == "has_phrase"
    expect send("ann", "PIN 1 e2 z") == "OK pins=1"
    expect send("ann", "PIN 1 e2 a") == "OK pins=1"
    expect rejection("ann", "PIN 1 e1 z") == "in_use"
    expect rejection("ann", "VETO 1 z") == "in_use"
    expect rejection("ann", "CONTROLS 1 0 3") == "no_controls: e2"
    expect pairs_from("ann", "CONTROLS 1 25 3") == "e1=wide e2=a"
  })
}

test "a pin is refused for the first reason that applies" {
  with_server(() => {
    start_pilot("ann")
    send_all("ann", ["LOAD late 60:1 60:1 60:1", "VETO 1 e3 z"])
    expect rejection("ann", "PIN 1 e3 nobody") == "not_selected"
    expect rejection("ann", "PIN 1 e1 late") == "no_melody"
    expect rejection("ann", "PIN 1 e1 e3") == "has_phrase"
    expect rejection("ann", "PIN 1 e1 a") == "ruled_out: a"
  })
}

test "a pin that's outside the likeness still keeps its tune from the other examples" {
  with_server(() => {
    start_pilot("ann")
    send_all("ann", ["PIN 1 e2 a"])
    expect rejection("ann", "CONTROLS 1 0 0") == "no_controls: e1 e2"
  })
}

test "a set shows its pins, and dropping an example drops its pin" {
  with_server(() => {
    commit_pilot("ann")
    expect send("ann", "SET pilot") == pilot_set
    expect rejection("ann", "AVOID 1 pilot") == "in_use"
    expect send("ann", "DROP 1 e2") == "OK examples=1"
    expect rejection("ann", "UNPIN 1 e2") == "not_chosen"
  })
}

test "pinning the control that an example had anyway makes a different set" {
  with_server(() => {
    commit_pilot("ann")
    expect send("ann", "PIN 1 e1 wide") == "OK pins=2"
    expect rejection("ann", "COMMIT 1 pilot") == "controls_needed"
    expect pairs_from("ann", "CONTROLS 1 25 3") == "e1=wide e2=a"
    expect rejection("ann", "COMMIT 1 pilot") == "name_taken"
    send_all("ann", ["COMMIT 1 both"])
    expect send("ann", "SET both").contains("\nPIN e1 wide\nPIN e2 a\nPAIR ")
  })
}

test "avoiding a set rules out its tunes as they were, whatever has become of their names" {
  with_server(() => {
    commit_main_study("ann")
    expect send("ann", "SET main") == main_set
  })
}

test "a later set can be avoided, and its own choices don't carry over" {
  with_server(() => {
    commit_main_study("ann")
    expect send("ann", pilot_set.lines()[0]) == "OK session=3 version=9 matches=4"
    expect send("ann", "AVOID 3 main") == "OK avoided=1"
    expect rejection("ann", "SELECT 3 e3") == "ruled_out: e3"
    expect send("ann", "SELECT 3 e1") == "OK examples=1"
    expect send("ann", "PIN 3 e1 wide") == "OK pins=1"
    expect send("ann", "UNAVOID 3 main") == "OK avoided=0"
    expect rejection("ann", "UNAVOID 3 main") == "not_chosen"
    expect send("ann", "SELECT 3 e3") == "OK examples=2"
    expect pairs_from("ann", "CONTROLS 3 0 3") == "e1=wide e3=z"
    expect send("ann", "UNPIN 3 e1") == "OK pins=0"
  })
}

test "choices survive a restart, and make the same set in another order" {
  with_server(() => {
    commit_main_study("ann")
    power_loss()
    start([])
    expect send("bo", "SET pilot") == pilot_set
    expect send("bo", "SET main") == main_set

    send_all("bo", [pilot_set.lines()[0], "VETO 1 four", "SELECT 1 e2 e1", "PIN 1 e2 a"])
    send_all("bo", ["VETO 1 wider"])
    pairs = send("bo", "CONTROLS 1 25 3")
    expect send("bo", "COMMIT 1 pilot") == "OK version=9 pairs=2"
    send_all("bo", ["UNVETO 1 wider"])
    expect send("bo", "CONTROLS 1 25 3") == pairs
    expect rejection("bo", "COMMIT 1 pilot") == "name_taken"
  })
}

test "a set that's avoided while it's committed and its tunes are removed is avoided whole or not" {
  with_server(() => {
    start_pilot("ann")
    expect pairs_from("ann", "CONTROLS 1 0 3") == "e1=z e2=four"
    send_all("bo", [search_rise])
    requests = [("ann", "COMMIT 1 pilot"), ("bo", "AVOID 1 pilot"), ("cy", "REMOVE z")]
    replies = simulate(only: [], () => tasks.map(requests, ((who, request)) => send(who, request)))

    is_avoided = replies[1] == "OK avoided=1"
    expect is_avoided or replies[1].starts_with("ERR no_set")
    send_all("bo", ["SELECT 1 e3"])
    expect send("bo", "CONTROLS 1 0 3")
      .starts_with("PAIR e3 {if is_avoided { "wide" } else { "z" }} ")
  })
}
