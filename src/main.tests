// These tests run the real main on a simulated network, disk and clock.
import tasks
import server/scenarios { power_loss, send_sigterm, set_disk_fault, start, wait, write_bytes }
import ./scenes/client {
  matches_from, pairs_from, rejection, send, send_all, server_port, with_server,
}
import ./scenes/tunes { load_tunes, scale, search_jacques, search_rise }

with scenarios

// ## Choices

// Session 1 has the examples e1 and e2. `e1b` is a copy of `e1`, and `a` is a copy of `z`.
fn start_pilot(connection: Str) {
  send_all(connection, [
    "LOAD e1 60:1 62:1 64:1",
    "LOAD e2 60:1 62:1 64:1 64:1",
    "LOAD e1b 65:2 67:2 69:2",
    "LOAD e3 60:1 62:1 64:2",
    "LOAD z 64:2 62:2 60:4",
    "LOAD a 69:3 67:3 65:6",
    "LOAD four 64:1 62:1 60:1 60:1",
    "LOAD wide 65:1 62:1 60:1",
    "LOAD wider 67:1 62:1 60:1",
    search_rise,
    "SELECT 1 e1 e2",
  ])
}

test "a veto rules out a tune and its copies, until no veto covers it" {
  with_server(() => {
    start_pilot("ann")
    expect pairs_from("ann", "CONTROLS 1 0 3") == "e1=z e2=four"
    expect send("ann", "VETO 1 a") == "OK vetoes=1"
    expect rejection("ann", "COMMIT 1 pilot") == "controls_needed"
    expect pairs_from("ann", "CONTROLS 1 0 3") == "e1=wide e2=four"
    expect rejection("ann", "VETO 1 wider nobody") == "no_melody"
    expect rejection("ann", "VETO 1 wider e1b") == "in_use"

    expect send("ann", "VETO 1 z a z") == "OK vetoes=2"
    expect send("ann", "UNVETO 1 a") == "OK vetoes=1"
    expect pairs_from("ann", "CONTROLS 1 0 3") == "e1=wide e2=four"
    expect rejection("ann", "UNVETO 1 a") == "not_chosen"
    expect send("ann", "UNVETO 1 z") == "OK vetoes=0"
    expect pairs_from("ann", "CONTROLS 1 0 3") == "e1=z e2=four"
  })
}

test "a transcription whose durations were rounded differently needs its own veto" {
  with_server(() => {
    send_all("ann", [
      "LOAD exact {scale}",
      "LOAD fine 67:160 65:160 64:160 62:480 60:480",
      "LOAD coarse 67:33 65:33 64:33 62:100 60:100",
      "SEARCH interval 0 {scale}",
      "SELECT 1 exact",
      "VETO 1 fine",
    ])
    expect pairs_from("ann", "CONTROLS 1 0 0") == "exact=coarse"
    send_all("ann", ["VETO 1 coarse"])
    expect rejection("ann", "CONTROLS 1 0 0") == "no_controls: exact"
  })
}

test "a vetoed match is still shown, but can't be selected" {
  with_server(() => {
    start_pilot("ann")
    send_all("ann", [search_rise, "VETO 2 e1 e2"])
    expect send("ann", "NEXT 2 9") == send("ann", "NEXT 1 9")
    expect rejection("ann", "SELECT 2 e1 z") == "not_a_match"
    expect rejection("ann", "SELECT 2 e1b e3 e2 e1b e1") == "ruled_out: e1b e2 e1"
    expect rejection("ann", "DROP 2 e3") == "not_selected"
  })
}

test "a set shows its vetoes in ASCII order, and has to be committed again with the same ones" {
  with_server(() => {
    start_pilot("ann")
    send_all("ann", ["LOAD Z 60:1", search_rise, "SELECT 2 e1", "VETO 2 wider", "VETO 2 Z four"])
    expect pairs_from("ann", "CONTROLS 2 0 3") == "e1=z"
    expect send("ann", "COMMIT 2 pilot") == "OK version=10 pairs=1"
    expect send("ann", "SET pilot").contains("LIKENESS 0 3\nVETO Z\nVETO four\nVETO wider\nPAIR ")

    send_all("ann", ["UNVETO 2 wider"])
    expect pairs_from("ann", "CONTROLS 2 0 3") == "e1=z"
    expect rejection("ann", "COMMIT 2 pilot") == "name_taken"
  })
}

test "a pin fixes an example's control, under the name that was given" {
  with_server(() => {
    start_pilot("ann")
    expect rejection("ann", "PIN 1 e3 z") == "not_selected"
    expect rejection("ann", "PIN 1 e1 e3") == "has_phrase"
    expect send("ann", "PIN 1 e2 z") == "OK pins=1"
    expect send("ann", "PIN 1 e2 a") == "OK pins=1"
    expect rejection("ann", "PIN 1 e1 z") == "in_use"
    expect rejection("ann", "VETO 1 z") == "in_use"
    expect rejection("ann", "CONTROLS 1 0 3") == "no_controls: e2"
    expect pairs_from("ann", "CONTROLS 1 25 3") == "e1=wide e2=a"
  })
}

test "a pin is refused for the first reason that applies" {
  with_server(() => {
    start_pilot("ann")
    send_all("ann", ["LOAD late 60:1 60:1 60:1", "VETO 1 e3 z"])
    expect rejection("ann", "PIN 1 e3 nobody") == "not_selected"
    expect rejection("ann", "PIN 1 e1 late") == "no_melody"
    expect rejection("ann", "PIN 1 e1 e3") == "has_phrase"
    expect rejection("ann", "PIN 1 e1 a") == "ruled_out: a"
  })
}

test "a pin that's outside the likeness still keeps its tune from the other examples" {
  with_server(() => {
    start_pilot("ann")
    send_all("ann", ["PIN 1 e2 a"])
    expect rejection("ann", "CONTROLS 1 0 0") == "no_controls: e1 e2"
  })
}

const pilot_set = """
  SEARCH @9 interval 0 60:1 62:1 64:1
  LIKENESS 25 3
  VETO four
  VETO wider
  PIN e2 a
  PAIR e1 wide distance=0 lengths=3,3 ranges=4,5
  PAIR e2 a distance=0 lengths=4,3 ranges=4,4
  OK version=9 pairs=2
  """

fn commit_pilot(connection: Str) {
  start_pilot(connection)
  expect send(connection, "PIN 1 e2 a") == "OK pins=1"
  expect send(connection, "VETO 1 wider four") == "OK vetoes=2"
  expect pairs_from(connection, "CONTROLS 1 25 3") == "e1=wide e2=a"

  // Repeating a choice keeps the controls.
  expect send(connection, "PIN 1 e2 a") == "OK pins=1"
  expect send(connection, "VETO 1 four") == "OK vetoes=2"
  expect send(connection, "COMMIT 1 pilot") == "OK version=9 pairs=2"
}

test "a set shows its pins, and dropping an example drops its pin" {
  with_server(() => {
    commit_pilot("ann")
    expect send("ann", "SET pilot") == pilot_set
    expect rejection("ann", "AVOID 1 pilot") == "in_use"
    expect send("ann", "DROP 1 e2") == "OK examples=1"
    expect rejection("ann", "UNPIN 1 e2") == "not_chosen"
  })
}

test "pinning the control that an example had anyway makes a different set" {
  with_server(() => {
    commit_pilot("ann")
    expect send("ann", "PIN 1 e1 wide") == "OK pins=2"
    expect rejection("ann", "COMMIT 1 pilot") == "controls_needed"
    expect pairs_from("ann", "CONTROLS 1 25 3") == "e1=wide e2=a"
    expect rejection("ann", "COMMIT 1 pilot") == "name_taken"
    send_all("ann", ["COMMIT 1 both"])
    expect send("ann", "SET both").contains("\nPIN e1 wide\nPIN e2 a\nPAIR ")
  })
}

const main_set = """
  SEARCH @12 interval 0 60:1 62:1 64:1
  LIKENESS 0 3
  AVOID pilot
  PAIR e3 wide distance=0 lengths=3,3 ranges=4,6
  OK version=12 pairs=1
  """

// `wide` becomes another tune, and `moved` is a copy of the one that the pilot had.
fn commit_main_study(connection: Str) {
  commit_pilot(connection)
  send_all(connection, ["REMOVE wide", "LOAD wide 66:1 62:1 60:1", "LOAD moved 70:2 67:2 65:2"])
  expect send(connection, search_rise) == "OK session=2 version=12 matches=4"
  expect rejection(connection, "AVOID 2 nothing") == "no_set"
  expect send(connection, "AVOID 2 pilot") == "OK avoided=1"
  expect rejection(connection, "SELECT 2 e1b e3 e2") == "ruled_out: e1b e2"
  expect send(connection, "SELECT 2 e3") == "OK examples=1"
  expect rejection(connection, "PIN 2 e3 moved") == "ruled_out: moved"
  expect pairs_from(connection, "CONTROLS 2 0 3") == "e3=wide"
  expect send(connection, "COMMIT 2 main") == "OK version=12 pairs=1"
}

test "avoiding a set rules out its tunes as they were, whatever has become of their names" {
  with_server(() => {
    commit_main_study("ann")
    expect send("ann", "SET main") == main_set
  })
}

test "a later set can be avoided, and its own choices don't carry over" {
  with_server(() => {
    commit_main_study("ann")
    expect send("ann", pilot_set.lines()[0]) == "OK session=3 version=9 matches=4"
    expect send("ann", "AVOID 3 main") == "OK avoided=1"
    expect rejection("ann", "SELECT 3 e3") == "ruled_out: e3"
    expect send("ann", "SELECT 3 e1") == "OK examples=1"
    expect send("ann", "PIN 3 e1 wide") == "OK pins=1"
    expect send("ann", "UNAVOID 3 main") == "OK avoided=0"
    expect rejection("ann", "UNAVOID 3 main") == "not_chosen"
    expect send("ann", "SELECT 3 e3") == "OK examples=2"
    expect pairs_from("ann", "CONTROLS 3 0 3") == "e1=wide e3=z"
    expect send("ann", "UNPIN 3 e1") == "OK pins=0"
  })
}

test "choices survive a restart, and make the same set in another order" {
  with_server(() => {
    commit_main_study("ann")
    power_loss()
    start([])
    expect send("bo", "SET pilot") == pilot_set
    expect send("bo", "SET main") == main_set

    send_all("bo", [pilot_set.lines()[0], "VETO 1 four", "SELECT 1 e2 e1", "PIN 1 e2 a"])
    send_all("bo", ["VETO 1 wider"])
    pairs = send("bo", "CONTROLS 1 25 3")
    expect send("bo", "COMMIT 1 pilot") == "OK version=9 pairs=2"
    send_all("bo", ["UNVETO 1 wider"])
    expect send("bo", "CONTROLS 1 25 3") == pairs
    expect rejection("bo", "COMMIT 1 pilot") == "name_taken"
  })
}

test "a set that's avoided while it's committed and its tunes are removed is avoided whole or not" {
  with_server(() => {
    start_pilot("ann")
    expect pairs_from("ann", "CONTROLS 1 0 3") == "e1=z e2=four"
    send_all("bo", [search_rise])
    requests = [("ann", "COMMIT 1 pilot"), ("bo", "AVOID 1 pilot"), ("cy", "REMOVE z")]
    replies = simulate(only: [], () => tasks.map(requests, ((who, request)) => send(who, request)))

    is_avoided = replies[1] == "OK avoided=1"
    expect is_avoided or replies[1].starts_with("ERR no_set")
    send_all("bo", ["SELECT 1 e3"])
    expect send("bo", "CONTROLS 1 0 3")
      .starts_with("PAIR e3 {if is_avoided { "wide" } else { "z" }} ")
  })
}

// ## Trying another tolerance

// Loads versions 1 to 7. `exact` is at distance 0 from the scale, `near` at 1, and `loose` at 2.
fn load_scales(connection: Str) {
  send_all(connection, [
    "LOAD exact 60:1 62:1 64:1 65:1 67:1",
    "LOAD near 60:1 62:1 63:1 65:1 67:1 67:1",
    "LOAD loose 60:1 61:1 63:1 65:1 67:1 67:1 67:1",
    "LOAD famous 67:1 65:1 64:1 62:1 60:1",
    "LOAD down 68:1 65:1 64:1 62:1 60:1",
    "LOAD fall 69:1 67:1 64:1 62:1 60:1 60:1",
    "LOAD sigh 67:1 64:1 62:1 60:1 60:1 60:1 60:1",
  ])
}

fn scale_set(tolerance: Int) -> Text {
  """
    SEARCH @7 interval {tolerance} 60:1 62:1 64:1 65:1 67:1
    LIKENESS 0 2
    VETO famous
    PIN near fall
    PAIR exact down distance=0 lengths=5,5 ranges=7,8
    PAIR near fall distance=1 lengths=6,6 ranges=7,9
    OK version=7 pairs=2
    """
}

test "a study goes on at other tolerances, and each session goes its own way" {
  with_server(() => {
    load_scales("ann")
    send_all("ann", ["SEARCH interval 1 {scale}"])
    expect matches_from("ann", "NEXT 1 1") == "exact"
    send_all("ann", ["SELECT 1 exact near", "VETO 1 famous", "PIN 1 near fall"])
    expect pairs_from("ann", "CONTROLS 1 0 2") == "exact=down near=fall"
    send_all("ann", ["REMOVE loose"])

    // A looser search has the old version's matches, and its set can be committed at once.
    expect send("ann", "RETRY 1 2") == "OK session=2 version=7 matches=3 examples=2 pins=1 pairs=2"
    expect matches_from("ann", "NEXT 2 10") == "exact near loose"
    expect matches_from("ann", "NEXT 1 10") == "near"
    expect send("ann", "COMMIT 2 wide") == "OK version=7 pairs=2"
    expect send("ann", "SET wide") == scale_set(2)

    // Changing the new session leaves the old one alone.
    expect send("ann", "SELECT 2 loose") == "OK examples=3"
    expect rejection("ann", "COMMIT 2 more") == "controls_needed"
    expect send("ann", "UNVETO 2 famous") == "OK vetoes=0"
    expect send("ann", "COMMIT 1 first") == "OK version=7 pairs=2"
    expect send("ann", "SET first") == scale_set(1)

    // A stricter search drops an example, with its pin and the controls.
    expect send("ann", "RETRY 1 0")
      == "DROPPED near\nOK session=3 version=7 matches=1 examples=1 pins=0 pairs=0"
    expect rejection("ann", "COMMIT 3 strict") == "controls_needed"
    expect rejection("ann", "UNPIN 3 near") == "not_chosen"
    expect pairs_from("ann", "CONTROLS 3 0 2") == "exact=down"

    // An avoided set is carried over, and is taken back in one session only.
    expect send("ann", "SEARCH @7 interval 2 {scale}") == "OK session=4 version=7 matches=3"
    send_all("ann", ["AVOID 4 first"])
    expect send("ann", "RETRY 4 1") == "OK session=5 version=7 matches=2 examples=0 pins=0 pairs=0"
    expect rejection("ann", "SELECT 5 near") == "ruled_out: near"
    send_all("ann", ["UNAVOID 5 first"])
    expect send("ann", "SELECT 5 near") == "OK examples=1"
    expect rejection("ann", "SELECT 4 near") == "ruled_out: near"

    // A refusal opens nothing, and the same tolerance gives the very same set.
    expect rejection("ann", "RETRY 9 1") == "no_session"
    expect rejection("ann", "RETRY 1 4") == "bad_tolerance"
    for number in 6..=8 {
      expect send("ann", "RETRY 1 1")
        == "OK session={number} version=7 matches=2 examples=2 pins=1 pairs=2"
      expect send("ann", "COMMIT {number} first") == "OK version=7 pairs=2"
    }

    expect rejection("ann", "RETRY 1 1") == "too_many_sessions"
    expect rejection("ann", "RETRY 9 1") == "no_session"
    expect rejection("ann", "RETRY 1 4") == "bad_tolerance"
  })
}

test "a retry discards the controls if one has the phrase now, whether or not another would do" {
  has_another = each(true, false)
  with_server(() => {
    load_scales("ann")
    send_all("ann", ["SEARCH interval 1 {scale}", "SELECT 1 near", "VETO 1 famous sigh"])
    if not has_another { send_all("ann", ["VETO 1 down fall"]) }
    expect pairs_from("ann", "CONTROLS 1 20 1") == "near=loose"
    expect send("ann", "RETRY 1 2") == "OK session=2 version=7 matches=3 examples=1 pins=0 pairs=0"
    expect rejection("ann", "COMMIT 2 wide") == "controls_needed"
    expect send("ann", "CONTROLS 2 20 1")
      .starts_with(if has_another { "PAIR near down " } else { "ERR no_controls " })
  })
}

test "a stricter retry keeps the controls only if a former match isn't a nearer one" {
  with_server(() => {
    load_scales("ann")
    send_all("ann", ["SEARCH interval 2 {scale}", "SELECT 1 near", "VETO 1 famous sigh"])
    expect pairs_from("ann", "CONTROLS 1 20 2") is "near=down" | "near=fall"
    expect send("ann", "RETRY 1 1") == "OK session=2 version=7 matches=2 examples=1 pins=0 pairs=0"
    expect rejection("ann", "COMMIT 2 strict") == "controls_needed"
    expect pairs_from("ann", "CONTROLS 2 20 2") == "near=loose"

    // `loose` is too long for this likeness.
    expect pairs_from("ann", "CONTROLS 1 0 2") == "near=fall"
    expect send("ann", "RETRY 1 1") == "OK session=3 version=7 matches=2 examples=1 pins=0 pairs=1"
  })
}

test "a retry names the examples that it leaves behind in their order, and drops their pins" {
  with_server(() => {
    load_scales("ann")
    send_all("ann", ["SEARCH interval 2 {scale}", "SELECT 1 loose exact near", "VETO 1 famous"])
    send_all("ann", ["PIN 1 loose sigh", "PIN 1 exact down"])
    expect send("ann", "RETRY 1 0")
      == "DROPPED near\nDROPPED loose\nOK session=2 version=7 matches=1 examples=1 pins=1 pairs=0"
    expect rejection("ann", "UNPIN 2 loose") == "not_chosen"
    expect rejection("ann", "PIN 2 exact famous") == "ruled_out: famous"
    expect pairs_from("ann", "CONTROLS 2 0 2") == "exact=down"
    expect pairs_from("ann", "CONTROLS 1 0 2") == "exact=down near=fall loose=sigh"
  })
}

test "a pin is left behind if its control has the phrase at the new tolerance" {
  with_server(() => {
    load_scales("ann")
    send_all("ann", ["SEARCH interval 1 {scale}", "SELECT 1 exact near", "VETO 1 famous"])
    send_all("ann", ["PIN 1 exact down", "PIN 1 near loose"])
    expect pairs_from("ann", "CONTROLS 1 20 2") == "exact=down near=loose"
    expect send("ann", "RETRY 1 2")
      == "UNPINNED near loose\nOK session=2 version=7 matches=3 examples=2 pins=1 pairs=0"
    expect rejection("ann", "COMMIT 2 wide") == "controls_needed"
    expect pairs_from("ann", "CONTROLS 2 20 2") == "exact=down near=sigh"
    expect send("ann", "COMMIT 1 first") == "OK version=7 pairs=2"
  })
}

test "a retry names each pin that it leaves behind, unless it drops the pin's example" {
  with_server(() => {
    send_all("ann", [
      "LOAD exact 60:1 62:1 64:1 65:1 67:1",
      "LOAD long 62:1 64:1 66:1 67:1 69:1 69:1",
      "LOAD near 60:1 62:1 63:1 65:1 67:1",
      "LOAD loose 60:1 61:1 63:1 65:1 67:1 67:1",
      "LOAD down 67:1 65:1 64:1 62:1 60:1",
      "SEARCH interval 0 {scale}",
      "SELECT 1 long exact",
      "PIN 1 long loose",
      "PIN 1 exact near",
    ])
    expect pairs_from("ann", "CONTROLS 1 0 0") == "exact=near long=loose"
    expect send("ann", "RETRY 1 1")
      == "UNPINNED exact near\nOK session=2 version=5 matches=3 examples=2 pins=1 pairs=0"
    expect send("ann", "RETRY 1 2") == """
      UNPINNED exact near
      UNPINNED long loose
      OK session=3 version=5 matches=4 examples=2 pins=0 pairs=0
      """
    expect send("ann", "RETRY 1 0") == "OK session=4 version=5 matches=2 examples=2 pins=2 pairs=2"

    send_all("ann", ["SELECT 2 near", "PIN 2 near down"])
    expect send("ann", "RETRY 2 0")
      == "DROPPED near\nOK session=5 version=5 matches=2 examples=2 pins=1 pairs=0"
  })
}

test "a veto goes with a retry, whether its melody becomes a match or stops being one" {
  with_server(() => {
    load_scales("ann")
    send_all("ann", ["SEARCH interval 1 {scale}", "SELECT 1 exact", "VETO 1 near loose"])
    send_all("ann", ["RETRY 1 2", "RETRY 1 0"])
    expect rejection("ann", "SELECT 2 loose") == "ruled_out: loose"
    expect rejection("ann", "PIN 3 exact near") == "ruled_out: near"
  })
}

test "a retry keeps its mode and version while others change the corpus" {
  with_server(() => {
    load_scales("ann")
    send_all("ann", ["SEARCH contour 0 {scale}", "SELECT 1 near", "VETO 1 famous"])
    requests = [("ann", "RETRY 1 1"), ("bo", "REMOVE near"), ("cy", "LOAD late {scale}")]
    replies = simulate(only: [], () => tasks.map(requests, ((who, request)) => send(who, request)))

    expect replies[0] == "OK session=2 version=7 matches=3 examples=1 pins=0 pairs=0"
    send_all("ann", ["SEARCH @7 contour 1 {scale}"])
    expect send("ann", "NEXT 2 9") == send("ann", "NEXT 3 9")
    expect rejection("bo", "RETRY 1 1") == "no_session"
  })
}
