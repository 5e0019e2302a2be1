// Opening sessions, and paging through their matches.
import tasks
import server/scenarios
import ./client { rejection, send, with_server }
import ./tunes { load_tunes, search_jacques }

with scenarios

test "a cursor pages through the matches, closest first" {
  with_server(() => {
    load_tunes("loader")
    expect send("ann", search_jacques) == "OK session=1 version=5 matches=2"
    expect send("ann", "NEXT 1 1")
      == "MATCH jacques distance=0 passage=2-5 1=67:1 2=69:1 3=71:1 4=67:1\nOK remaining=1"
    expect send("ann", "NEXT 1 9")
      == "MATCH minor distance=1 passage=1-4 1=57:1 2=59:1 3~60:1 4=57:1\nOK remaining=0"
    expect send("ann", "NEXT 1 9") == "OK remaining=0"
  })
}

test "a session keeps to its version, which can be searched again" {
  with_server(() => {
    load_tunes("loader")
    expect send("ann", search_jacques) == "OK session=1 version=5 matches=2"
    expect send("bo", "REMOVE minor") == "OK version=6"
    expect send("bo", "LOAD late 1:1 3:1 5:1 1:1") == "OK version=7"
    page = send("ann", "NEXT 1 9")
    expect page.contains("MATCH minor") and not page.contains("MATCH late")

    expect send("bo", "SEARCH @5 interval 1 70:3 72:3 74:3 70:3")
      == "OK session=1 version=5 matches=2"
    expect send("bo", "NEXT 1 9") == page
    expect rejection("bo", "SEARCH @8 interval 0 60:1 62:1") == "no_version"
  })
}

test "a connection has up to eight sessions, which others can't reach" {
  with_server(() => {
    for number in 1..=8 {
      expect send("ann", search_jacques) == "OK session={number} version=0 matches=0"
    }

    expect rejection("ann", search_jacques) == "too_many_sessions"
    expect rejection("bo", "NEXT 1 1") == "no_session"
    expect send("ann", "CLOSE 1") == "OK"
    expect send("ann", search_jacques) == "OK session=9 version=0 matches=0"
    expect rejection("ann", "CLOSE 1") == "no_session"
  })
}

test "a search during a load sees just the melodies of the version that it reports" {
  with_server(() => {
    (found, _) = simulate(only: [], () => {
      tasks.all(() => send("ann", search_jacques), () => send("bo", "LOAD a 1:1 3:1 5:1 1:1"))
    })

    expect found is "OK session=1 version=0 matches=0" | "OK session=1 version=1 matches=1"
  })
}
