// Trying another tolerance with RETRY.
import tasks
import server/scenarios
import ./client { matches_from, pairs_from, rejection, send, send_all, with_server }
import ./tunes { scale }

with scenarios

// Loads versions 1 to 7. `exact` is at distance 0 from the scale, `near` at 1, and `loose` at 2.
fn load_scales(connection: Str) {
  send_all(connection, [
    "LOAD exact 60:1 62:1 64:1 65:1 67:1",
    "LOAD near 60:1 62:1 63:1 65:1 67:1 67:1",
    "LOAD loose 60:1 61:1 63:1 65:1 67:1 67:1 67:1",
    "LOAD famous 67:1 65:1 64:1 62:1 60:1",
    "LOAD down 68:1 65:1 64:1 62:1 60:1",
    "LOAD fall 69:1 67:1 64:1 62:1 60:1 60:1",
    "LOAD sigh 67:1 64:1 62:1 60:1 60:1 60:1 60:1",
  ])
}

fn scale_set(tolerance: Int) -> Text {
  """
    SEARCH @7 interval {tolerance} 60:1 62:1 64:1 65:1 67:1
    LIKENESS 0 2
    VETO famous
    PIN near fall
    PAIR exact down distance=0 lengths=5,5 ranges=7,8
    PAIR near fall distance=1 lengths=6,6 ranges=7,9
    OK version=7 pairs=2
    """
}

// Session 1 is at tolerance 1, has passed one match, and is ready to commit as `scale_set(1)`.
// `loose` has been removed since its search.
fn start_study(connection: Str) {
  load_scales(connection)
  send_all(connection, ["SEARCH interval 1 {scale}"])
  expect matches_from(connection, "NEXT 1 1") == "exact"
  send_all(connection, ["SELECT 1 exact near", "VETO 1 famous", "PIN 1 near fall"])
  expect pairs_from(connection, "CONTROLS 1 0 2") == "exact=down near=fall"
  send_all(connection, ["REMOVE loose"])
}

test "a looser retry has the old version's matches, and a cursor of its own" {
  with_server(() => {
    start_study("ann")
    expect send("ann", "RETRY 1 2") == "OK session=2 version=7 matches=3 examples=2 pins=1 pairs=2"
    expect matches_from("ann", "NEXT 2 10") == "exact near loose"
    expect matches_from("ann", "NEXT 1 10") == "near"
  })
}

test "a retry that keeps the controls can be committed at once" {
  with_server(() => {
    start_study("ann")
    send_all("ann", ["RETRY 1 2"])
    expect send("ann", "COMMIT 2 wide") == "OK version=7 pairs=2"
    expect send("ann", "SET wide") == scale_set(2)
  })
}

test "changing the new session leaves the old one alone" {
  with_server(() => {
    start_study("ann")
    send_all("ann", ["RETRY 1 2", "COMMIT 2 wide"])
    expect send("ann", "SELECT 2 loose") == "OK examples=3"
    expect rejection("ann", "COMMIT 2 more") == "controls_needed"
    expect send("ann", "UNVETO 2 famous") == "OK vetoes=0"
    expect send("ann", "COMMIT 1 first") == "OK version=7 pairs=2"
    expect send("ann", "SET first") == scale_set(1)
  })
}

test "a stricter retry drops an example, with its pin and the controls" {
  with_server(() => {
    start_study("ann")
    expect send("ann", "RETRY 1 0")
      == "DROPPED near\nOK session=2 version=7 matches=1 examples=1 pins=0 pairs=0"
    expect rejection("ann", "COMMIT 2 strict") == "controls_needed"
    expect rejection("ann", "UNPIN 2 near") == "not_chosen"
    expect pairs_from("ann", "CONTROLS 2 0 2") == "exact=down"
  })
}

test "an avoided set is carried over, and is taken back in one session only" {
  with_server(() => {
    start_study("ann")
    send_all("ann", ["COMMIT 1 first"])
    expect send("ann", "SEARCH @7 interval 2 {scale}") == "OK session=2 version=7 matches=3"
    send_all("ann", ["AVOID 2 first"])
    expect send("ann", "RETRY 2 1") == "OK session=3 version=7 matches=2 examples=0 pins=0 pairs=0"
    expect rejection("ann", "SELECT 3 near") == "ruled_out: near"
    send_all("ann", ["UNAVOID 3 first"])
    expect send("ann", "SELECT 3 near") == "OK examples=1"
    expect rejection("ann", "SELECT 2 near") == "ruled_out: near"
  })
}

test "a retry at the same tolerance gives the very same set, whatever retries came before" {
  with_server(() => {
    start_study("ann")
    send_all("ann", ["COMMIT 1 first", "RETRY 1 2"])
    expect send("ann", "RETRY 1 0").starts_with("DROPPED near\nOK session=3 ")
    for number in 4..=8 {
      expect send("ann", "RETRY 1 1")
        == "OK session={number} version=7 matches=2 examples=2 pins=1 pairs=2"
      expect send("ann", "COMMIT {number} first") == "OK version=7 pairs=2"
    }
  })
}

test "a refused retry opens nothing, and too many sessions is the last reason to refuse one" {
  with_server(() => {
    start_study("ann")
    expect rejection("ann", "RETRY 9 1") == "no_session"
    expect rejection("ann", "RETRY 1 4") == "bad_tolerance"
    for number in 2..=8 {
      expect send("ann", "RETRY 1 1").starts_with("OK session={number} ")
    }

    expect rejection("ann", "RETRY 1 1") == "too_many_sessions"
    expect rejection("ann", "RETRY 9 1") == "no_session"
    expect rejection("ann", "RETRY 1 4") == "bad_tolerance"
  })
}

test "a retry discards the controls if one has the phrase now, whether or not another would do" {
  has_another = each(true, false)
  with_server(() => {
    load_scales("ann")
    send_all("ann", ["SEARCH interval 1 {scale}", "SELECT 1 near", "VETO 1 famous sigh"])
    if not has_another { send_all("ann", ["VETO 1 down fall"]) }
    expect pairs_from("ann", "CONTROLS 1 20 1") == "near=loose"
    expect send("ann", "RETRY 1 2") == "OK session=2 version=7 matches=3 examples=1 pins=0 pairs=0"
    expect rejection("ann", "COMMIT 2 wide") == "controls_needed"
    expect send("ann", "CONTROLS 2 20 1")
      .starts_with(if has_another { "PAIR near down " } else { "ERR no_controls " })
  })
}

test "a stricter retry keeps the controls only if a former match isn't a nearer one" {
  with_server(() => {
    load_scales("ann")
    send_all("ann", ["SEARCH interval 2 {scale}", "SELECT 1 near", "VETO 1 famous sigh"])
    expect pairs_from("ann", "CONTROLS 1 20 2") is "near=down" | "near=fall"
    expect send("ann", "RETRY 1 1") == "OK session=2 version=7 matches=2 examples=1 pins=0 pairs=0"
    expect rejection("ann", "COMMIT 2 strict") == "controls_needed"
    expect pairs_from("ann", "CONTROLS 2 20 2") == "near=loose"

    // `loose` is too long for this likeness.
    expect pairs_from("ann", "CONTROLS 1 0 2") == "near=fall"
    expect send("ann", "RETRY 1 1") == "OK session=3 version=7 matches=2 examples=1 pins=0 pairs=1"
  })
}

test "a retry names the examples that it leaves behind in their order, and drops their pins" {
  with_server(() => {
    load_scales("ann")
    send_all("ann", ["SEARCH interval 2 {scale}", "SELECT 1 loose exact near", "VETO 1 famous"])
    send_all("ann", ["PIN 1 loose sigh", "PIN 1 exact down"])
    expect send("ann", "RETRY 1 0")
      == "DROPPED near\nDROPPED loose\nOK session=2 version=7 matches=1 examples=1 pins=1 pairs=0"
    expect rejection("ann", "UNPIN 2 loose") == "not_chosen"
    expect rejection("ann", "PIN 2 exact famous") == "ruled_out: famous"
    expect pairs_from("ann", "CONTROLS 2 0 2") == "exact=down"
    expect pairs_from("ann", "CONTROLS 1 0 2") == "exact=down near=fall loose=sigh"
  })
}

test "a pin is left behind if its control has the phrase at the new tolerance" {
  with_server(() => {
    load_scales("ann")
    send_all("ann", ["SEARCH interval 1 {scale}", "SELECT 1 exact near", "VETO 1 famous"])
    send_all("ann", ["PIN 1 exact down", "PIN 1 near loose"])
    expect pairs_from("ann", "CONTROLS 1 20 2") == "exact=down near=loose"
    expect send("ann", "RETRY 1 2")
      == "UNPINNED near loose\nOK session=2 version=7 matches=3 examples=2 pins=1 pairs=0"
    expect rejection("ann", "COMMIT 2 wide") == "controls_needed"
    expect pairs_from("ann", "CONTROLS 2 20 2") == "exact=down near=sigh"
    expect send("ann", "COMMIT 1 first") == "OK version=7 pairs=2"
  })
}

test "a retry names each pin that it leaves behind, unless it drops the pin's example" {
  with_server(() => {
    send_all("ann", [
      "LOAD exact 60:1 62:1 64:1 65:1 67:1",
      "LOAD long 62:1 64:1 66:1 67:1 69:1 69:1",
      "LOAD near 60:1 62:1 63:1 65:1 67:1",
      "LOAD loose 60:1 61:1 63:1 65:1 67:1 67:1",
      "LOAD down 67:1 65:1 64:1 62:1 60:1",
      "SEARCH interval 0 {scale}",
      "SELECT 1 long exact",
      "PIN 1 long loose",
      "PIN 1 exact near",
    ])
    expect pairs_from("ann", "CONTROLS 1 0 0") == "exact=near long=loose"
    expect send("ann", "RETRY 1 1")
      == "UNPINNED exact near\nOK session=2 version=5 matches=3 examples=2 pins=1 pairs=0"
    expect send("ann", "RETRY 1 2") == """
      UNPINNED exact near
      UNPINNED long loose
      OK session=3 version=5 matches=4 examples=2 pins=0 pairs=0
      """
    expect send("ann", "RETRY 1 0") == "OK session=4 version=5 matches=2 examples=2 pins=2 pairs=2"

    send_all("ann", ["SELECT 2 near", "PIN 2 near down"])
    expect send("ann", "RETRY 2 0")
      == "DROPPED near\nOK session=5 version=5 matches=2 examples=2 pins=1 pairs=0"
  })
}

test "a veto goes with a retry, whether its melody becomes a match or stops being one" {
  with_server(() => {
    load_scales("ann")
    send_all("ann", ["SEARCH interval 1 {scale}", "SELECT 1 exact", "VETO 1 near loose"])
    send_all("ann", ["RETRY 1 2", "RETRY 1 0"])
    expect rejection("ann", "SELECT 2 loose") == "ruled_out: loose"
    expect rejection("ann", "PIN 3 exact near") == "ruled_out: near"
  })
}

test "a retry keeps its mode and version while others change the corpus" {
  with_server(() => {
    load_scales("ann")
    send_all("ann", ["SEARCH contour 0 {scale}", "SELECT 1 near", "VETO 1 famous"])
    requests = [("ann", "RETRY 1 1"), ("bo", "REMOVE near"), ("cy", "LOAD late {scale}")]
    replies = simulate(only: [], () => tasks.map(requests, ((who, request)) => send(who, request)))

    expect replies[0] == "OK session=2 version=7 matches=3 examples=1 pins=0 pairs=0"
    send_all("ann", ["SEARCH @7 contour 1 {scale}"])
    expect send("ann", "NEXT 2 9") == send("ann", "NEXT 3 9")
    expect rejection("bo", "RETRY 1 1") == "no_session"
  })
}
