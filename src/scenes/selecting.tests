// Selecting examples, and asking for their controls.
import server/scenarios
import ./client { pairs_from, rejection, send, send_all, with_server }
import ./tunes { load_tunes, search_jacques, search_rise }

with scenarios

test "only matches can be selected, and a rejected selection changes nothing" {
  with_server(() => {
    load_tunes("loader")
    _ = send("ann", search_jacques)
    expect rejection("ann", "SELECT 1 minor drone") == "not_a_match"
    expect rejection("ann", "SELECT 1 nobody") == "not_a_match"
    expect rejection("ann", "DROP 1 minor") == "not_selected"

    expect send("ann", "SELECT 1 minor minor") == "OK examples=1"
    expect send("ann", "SELECT 1 jacques minor") == "OK examples=2"
    expect send("ann", "DROP 1 minor") == "OK examples=1"
  })
}

test "each example gets a control, or the reply names those that can't" {
  with_server(() => {
    load_tunes("loader")
    _ = send("ann", search_jacques)
    expect rejection("ann", "CONTROLS 1 0 0") == "no_examples"
    _ = send("ann", "SELECT 1 jacques minor")

    expect rejection("ann", "CONTROLS 1 0 2") == "no_controls: jacques"
    expect send("ann", "CONTROLS 1 0 2").ends_with("without a control: jacques")
    expect send("ann", "CONTROLS 1 0 3") == """
      PAIR jacques bugle distance=0 lengths=5,5 ranges=16,19
      PAIR minor drone distance=1 lengths=5,5 ranges=3,3
      OK pairs=2
      """
  })
}

test "a match that wasn't selected, or a melody loaded since, is never a control" {
  with_server(() => {
    for tune in ["a 60:1 62:1 64:1 60:1", "b 60:1 62:1 63:1 60:1"] { _ = send("bo", "LOAD {tune}") }
    _ = send("ann", search_jacques)
    expect send("bo", "LOAD late 60:1 60:1 60:1 64:1") == "OK version=3"
    _ = send("ann", "SELECT 1 a")
    expect rejection("ann", "CONTROLS 1 100 127") == "no_controls: a"
  })
}

test "a melody that's one changed note from having a contour isn't its control" {
  with_server(() => {
    _ = send("ann", "LOAD exact 60:1 60:1 62:1 55:1 55:1")
    _ = send("ann", "LOAD slip 60:1 60:1 57:1 55:1 55:1")
    _ = send("ann", "SEARCH contour 1 60:1 60:1 67:1 65:1 65:1")
    expect send("ann", "SELECT 1 exact") == "OK examples=1"
    expect rejection("ann", "CONTROLS 1 0 5") == "no_controls: exact"
    expect send("ann", "NEXT 1 9") == """
      MATCH exact distance=0 passage=1-5 1=60:1 2=60:1 3=62:1 4=55:1 5=55:1
      MATCH slip distance=1 passage=1-5 1=60:1 2=60:1 3~57:1 4=55:1 5=55:1
      OK remaining=0
      """
  })
}

test "a refusal keeps the earlier controls" {
  with_server(() => {
    send_all("ann", [
      "LOAD e 60:1 62:1 64:1",
      "LOAD wide 65:1 62:1 60:1",
      search_rise,
      "SELECT 1 e",
    ])
    expect pairs_from("ann", "CONTROLS 1 0 1") == "e=wide"
    expect rejection("ann", "CONTROLS 1 0 0") == "no_controls: e"
    send_all("ann", ["COMMIT 1 kept"])
    expect send("ann", "SET kept") == """
      SEARCH @2 interval 0 60:1 62:1 64:1
      LIKENESS 0 1
      PAIR e wide distance=0 lengths=3,3 ranges=4,5
      OK version=2 pairs=1
      """
  })
}

// Any two of the three would do, but a saved set can be made again only if the choice stays the
// same.
test "of equally near controls, it's always the same ones that are given" {
  with_server(() => {
    send_all("ann", [
      "LOAD e1 60:1 62:1 64:1",
      "LOAD e2 60:1 62:1 64:2",
      "LOAD z 64:1 62:1 60:1",
      "LOAD y 64:1 62:1 60:2",
      "LOAD x 64:1 62:1 60:3",
      search_rise,
      "SELECT 1 e2 e1",
    ])
    expect send("ann", "CONTROLS 1 0 0") == """
      PAIR e1 y distance=0 lengths=3,3 ranges=4,4
      PAIR e2 z distance=0 lengths=3,3 ranges=4,4
      OK pairs=2
      """
  })
}
