// Loading and removing melodies, and the versions that those make.
import tasks
import server/scenarios { power_loss, set_disk_fault, start }
import ./client { rejection, send, with_server }

with scenarios

test "a load makes a new version, unless it repeats one" {
  with_server(() => {
    expect send("ann", "LOAD a 60:1 62:2") == "OK version=1"
    expect send("ann", "LOAD a 60:1 62:2") == "OK version=1"
    expect rejection("ann", "LOAD a 60:1 62:3") == "name_taken"
    expect send("ann", "LOAD b 0:1 127:1000000") == "OK version=2"
  })
}

test "a melody can be removed and corrected, and earlier versions still have it" {
  with_server(() => {
    expect send("ann", "LOAD a 60:1 62:2") == "OK version=1"
    expect send("ann", "REMOVE a") == "OK version=2"
    expect rejection("ann", "REMOVE a") == "no_melody"
    expect send("ann", "LOAD a 60:1 62:3") == "OK version=3"

    expect send("ann", "MELODY a") == "OK 60:1 62:3"
    expect send("ann", "MELODY a @1") == "OK 60:1 62:2"
    expect rejection("ann", "MELODY a @2") == "no_melody"
    expect send("ann", "CORPUS") == "OK version=3 melodies=1"
    expect send("ann", "CORPUS @2") == "OK version=2 melodies=0"
    expect rejection("ann", "CORPUS @4") == "no_version"
  })
}

test "clients that load at once each get a version of their own" {
  with_server(() => {
    replies = simulate(only: [], () => tasks.map_index(3, i => send("c{i}", "LOAD m{i} 60:1")))
    expect replies.sorted() == ["OK version=1", "OK version=2", "OK version=3"]
  })
}

test "a confirmed load survives a power failure, and one that wasn't saved says so" {
  with_server(() => {
    expect send("ann", "LOAD a 60:1") == "OK version=1"
    set_disk_fault(:full)
    expect rejection("ann", "LOAD b 60:1") == "not_saved"
    set_disk_fault(:ok)

    power_loss()
    start([])
    expect rejection("bo", "LOAD a 61:1") == "name_taken"
    expect send("bo", "LOAD b 61:1") == "OK version=2"
  })
}

test "whatever fails, a confirmed load or removal is kept, and so are the versions before it" {
  (request, count) = each(("LOAD b 62:1", 2), ("REMOVE a", 0))
  with_server(() => {
    expect send("ann", "LOAD a 60:1") == "OK version=1"
    reply = simulate(() => send("ann", request))

    (unchanged, changed) = ("OK version=1 melodies=1", "OK version=2 melodies={count}")
    latest = send("cy", "CORPUS")
    if reply.starts_with("OK") { expect latest == changed }
    if reply.starts_with("ERR not_saved") { expect latest == unchanged }
    expect latest == changed or latest == unchanged
    expect send("cy", "MELODY a @1") == "OK 60:1"
  })
}

test "a number may have leading zeros" {
  with_server(() => {
    expect send("ann", "LOAD a 060:01") == "OK version=1"
    expect send("ann", "MELODY a @01") == "OK 60:1"
  })
}
