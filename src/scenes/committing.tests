// Committing sets, and showing them again.
import tasks
import server/scenarios { power_loss, start }
import ./client { pairs_from, rejection, send, send_all, with_server }
import ./tunes { load_tunes, search_jacques }

with scenarios

const jacques_set = """
  SEARCH @5 interval 1 60:2 62:2 64:2 60:2
  LIKENESS 0 3
  PAIR jacques bugle distance=0 lengths=5,5 ranges=16,19
  PAIR minor drone distance=1 lengths=5,5 ranges=3,3
  OK version=5 pairs=2
  """

// Takes a new connection as far as being able to commit session 1.
fn assemble(connection: Str, search: Str, examples: Str) {
  send_all(connection, [search, "SELECT 1 {examples}"])
  expect pairs_from(connection, "CONTROLS 1 0 3") != ""
}

test "a set records the version that produced it, and can be made again from it" {
  with_server(() => {
    load_tunes("loader")
    assemble("ann", search_jacques, "jacques minor")
    expect send("bo", "REMOVE drone") == "OK version=6"
    expect send("bo", "LOAD drone 60:1 62:1 64:1 60:1 60:1") == "OK version=7"
    expect send("ann", "COMMIT 1 study") == "OK version=5 pairs=2"

    power_loss()
    start([])
    expect send("cy", "SETS") == "SET study\nOK sets=1"
    expect send("cy", "SET study") == jacques_set
    expect send("cy", "MELODY drone @5") == "OK 48:2 48:2 48:2 48:2 51:2"

    assemble("cy", jacques_set.lines()[0], "minor jacques")
    expect send("cy", "COMMIT 1 study") == "OK version=5 pairs=2"
  })
}

test "a set needs current controls, and can't replace another" {
  with_server(() => {
    load_tunes("loader")
    assemble("ann", search_jacques, "jacques minor")
    expect send("ann", "COMMIT 1 study") == "OK version=5 pairs=2"
    _ = send("ann", "DROP 1 minor")
    expect rejection("ann", "COMMIT 1 smaller") == "controls_needed"
    expect rejection("ann", "SET smaller") == "no_set"

    _ = send("ann", "CONTROLS 1 0 3")
    expect rejection("ann", "COMMIT 1 study") == "name_taken"
    expect send("ann", "SET study") == jacques_set
  })
}

test "when two clients commit under one name at once, only one succeeds" {
  with_server(() => {
    load_tunes("loader")
    examples = ["jacques", "minor"]
    for name in examples { assemble(name, search_jacques, name) }

    replies = simulate(only: [], () => tasks.map(examples, name => send(name, "COMMIT 1 study")))
    winner = replies.find("OK version=5 pairs=1") else panic("nobody succeeded")
    expect replies[1 - winner].starts_with("ERR name_taken")
    expect send("cy", "SET study").contains("PAIR {examples[winner]} ")
  })
}

// This runs many times, with a crash, a power loss or a bad disk at each write and sync in turn.
test "whatever fails, a set is saved whole or not at all, and a confirmed one is kept" {
  with_server(() => {
    load_tunes("loader")
    assemble("ann", search_jacques, "jacques minor")
    reply = simulate(() => send("ann", "COMMIT 1 study"))

    saved = send("cy", "SET study")
    if reply.starts_with("OK") { expect saved == jacques_set }
    if reply.starts_with("ERR not_saved") { expect saved.starts_with("ERR no_set") }
    expect saved == jacques_set or saved.starts_with("ERR no_set")
  })
}

test "a study by rhythm is committed under several names, which are listed in ASCII order" {
  with_server(() => {
    expect send("ann", "SETS") == "OK sets=0"
    send_all("ann", [
      "LOAD dotted 60:3 62:1 64:2 65:2",
      "LOAD slow 72:4 70:6 69:2 67:4 65:4",
      "LOAD even 60:2 62:2 64:2 65:2",
      "LOAD halting 67:1 65:2 64:4 62:8 60:16",
    ])
    expect send("ann", "SEARCH rhythm 0 50:9 50:3 50:6 50:6") == "OK session=1 version=4 matches=2"
    expect send("ann", "NEXT 1 9") == """
      MATCH dotted distance=0 passage=1-4 1=60:3 2=62:1 3=64:2 4=65:2
      MATCH slow distance=0 passage=2-5 1=70:6 2=69:2 3=67:4 4=65:4
      OK remaining=0
      """

    send_all("ann", ["SELECT 1 slow dotted"])
    expect send("ann", "CONTROLS 1 0 0") == """
      PAIR dotted even distance=0 lengths=4,4 ranges=5,5
      PAIR slow halting distance=0 lengths=5,5 ranges=7,7
      OK pairs=2
      """

    for name in ["slow", "Main", "b"] {
      expect send("ann", "COMMIT 1 {name}") == "OK version=4 pairs=2"
    }

    expect send("ann", "SETS") == "SET Main\nSET b\nSET slow\nOK sets=3"
  })
}
