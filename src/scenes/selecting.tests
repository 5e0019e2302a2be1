// Selecting examples, and asking for their controls.
import server/scenarios
import ./client { rejection, send, with_server }
import ./tunes { load_tunes, search_jacques }

with scenarios

test "only matches can be selected, and a rejected selection changes nothing" {
  with_server(() => {
    load_tunes("loader")
    _ = send("ann", search_jacques)
    expect rejection("ann", "SELECT 1 minor drone") == "not_a_match"
    expect rejection("ann", "SELECT 1 nobody") == "not_a_match"
    expect rejection("ann", "DROP 1 minor") == "not_selected"

    expect send("ann", "SELECT 1 minor minor") == "OK examples=1"
    expect send("ann", "SELECT 1 jacques minor") == "OK examples=2"
    expect send("ann", "DROP 1 minor") == "OK examples=1"
  })
}

test "each example gets a control, or the reply names those that can't" {
  with_server(() => {
    load_tunes("loader")
    _ = send("ann", search_jacques)
    expect rejection("ann", "CONTROLS 1 0 0") == "no_examples"
    _ = send("ann", "SELECT 1 jacques minor")

    expect rejection("ann", "CONTROLS 1 0 2") == "no_controls: jacques"
    expect send("ann", "CONTROLS 1 0 2").ends_with("without a control: jacques")
    expect send("ann", "CONTROLS 1 0 3") == """
      PAIR jacques bugle distance=0 lengths=5,5 ranges=16,19
      PAIR minor drone distance=1 lengths=5,5 ranges=3,3
      OK pairs=2
      """
  })
}

test "a match that wasn't selected, or a melody loaded since, is never a control" {
  with_server(() => {
    for tune in ["a 60:1 62:1 64:1 60:1", "b 60:1 62:1 63:1 60:1"] { _ = send("bo", "LOAD {tune}") }
    _ = send("ann", search_jacques)
    expect send("bo", "LOAD late 60:1 60:1 60:1 64:1") == "OK version=3"
    _ = send("ann", "SELECT 1 a")
    expect rejection("ann", "CONTROLS 1 100 127") == "no_controls: a"
  })
}

test "a melody that's one changed note from having a contour isn't its control" {
  with_server(() => {
    _ = send("ann", "LOAD exact 60:1 60:1 62:1 55:1 55:1")
    _ = send("ann", "LOAD slip 60:1 60:1 57:1 55:1 55:1")
    _ = send("ann", "SEARCH contour 1 60:1 60:1 67:1 65:1 65:1")
    expect send("ann", "SELECT 1 exact") == "OK examples=1"
    expect rejection("ann", "CONTROLS 1 0 5") == "no_controls: exact"
    expect send("ann", "NEXT 1 9") == """
      MATCH exact distance=0 passage=1-5 1=60:1 2=60:1 3=62:1 4=55:1 5=55:1
      MATCH slip distance=1 passage=1-5 1=60:1 2=60:1 3~57:1 4=55:1 5=55:1
      OK remaining=0
      """
  })
}
