// How a connection reads lines, waits through pauses and ends.
import net
import server/scenarios { send_sigterm, set_disk_fault, start, wait, write_bytes }
import ./client { rejection, send, with_server }
import ./sockets { connect, exchange, expect_replies, pipe_in, read_to_end }
import ./tunes { search_jacques }

with scenarios

const unfinished_line = "ERR unfinished_line the last line had no newline, so it wasn't run\n"

const big = " 127:1000000".repeat(10_000)

// Loads `a` and `big`. The connection that's returned has session 1, whose only match is `a`.
fn connect_with_session() -> net.Conn {
  socket = connect()
  expect_replies(socket, "LOAD a 60:1 62:1\n", "OK version=1\n")
  expect_replies(socket, "SEARCH interval 0 60:1 62:1\n", "OK session=1 version=1 matches=1\n")
  expect_replies(socket, "LOAD big{big}\n", "OK version=2\n")
  socket
}

// ## Lines

test "a line that isn't a command closes the connection, and the lines after it aren't run" {
  with_server(() => {
    reply = write_bytes("stranger", "HELLO\nLOAD a 60:1\n", 1s)
    expect reply.bytes() == "ERR unknown_command that isn't a command\n"
    expect reply.is_closed()
    expect send("ann", "\r\n  LOAD  b  60:1 \r") == "OK version=1"
  })
}

test "wrong arguments leave the connection open, but a command in lower case closes it" {
  with_server(() => {
    expect send("ann", search_jacques) == "OK session=1 version=0 matches=0"
    expect rejection("ann", "CORPUS 1") == "bad_arguments"
    expect send("ann", "NEXT 1 1") == "OK remaining=0"
    reply = write_bytes("ann", "corpus\n", 1s)
    expect reply.bytes() == "ERR unknown_command that isn't a command\n"
    expect reply.is_closed()
  })
}

test "a line that's too long is rejected" {
  with_server(() => {
    expect rejection("ann", "LOAD a{" 60:1".repeat(60_000)}") == "line_too_long"
  })
}

test "a line may have 256 KiB without its ending, however it's split" {
  (ending, excess, held_back) = (each("\n", "\r\n"), each(0, 1), each(0..4))
  line = "CORPUS".pad_end((256 << 10) + excess) + ending
  with_server(() => {
    ann = connect()
    ann.add(line[..line.size - held_back])
    wait(1s)
    ann.add(line[line.size - held_back..])
    expect exchange(ann, "", 1)
      .starts_with(if excess == 0 { "OK version=0 " } else { "ERR line_too_long " })
  })
}

test "a name that isn't UTF-8 is only a bad name, and the sessions stay open" {
  with_server(() => {
    expect send("ann", search_jacques) == "OK session=1 version=0 matches=0"
    latin1 = concat(["SELECT 1 fr", [0xe8], "re\n"])
    expect write_bytes("ann", latin1, 1s).bytes().starts_with("ERR bad_name ")
    expect send("ann", "NEXT 1 1") == "OK remaining=0"
  })
}

// A search takes no time in a test, so a slow disk stands in for one.
test "a reply doesn't wait for a slow request that was sent after its own" {
  with_server(() => {
    expect send("ann", "LOAD a 60:1") == "OK version=1"
    set_disk_fault(:slow(2s))
    expect write_bytes("ann", "MELODY a\nLOAD b 60:1\n", 1s).bytes() == "OK 60:1\n"
    expect write_bytes("ann", "", 10s).bytes() == "OK version=2\n"
    set_disk_fault(:ok)
  })
}

// ## Unfinished lines

test "a last line without a newline isn't run, and gets an error unless it's blank" {
  with_server(() => {
    expect pipe_in("LOAD a 60:1 62:1\nLOAD b 60:1 64:1") == "OK version=1\n{unfinished_line}"
    expect send("bo", "CORPUS") == "OK version=1 melodies=1"
    expect pipe_in("CORPUS\n  ") == "OK version=1 melodies=1\n"
  })
}

test "a line that's unfinished when the server stops isn't run, and gets an error" {
  with_server(() => {
    ann = connect()
    ann.add("LOAD a 60:1 62:1")
    wait(1s)
    send_sigterm()
    expect read_to_end(ann) == unfinished_line
    start([])
    expect send("bo", "CORPUS") == "OK version=0 melodies=0"
  })
}

type Line = load | corpus | blank
type Script = List<(Line, Bool)> where it.size <= 5  // The Bool is whether the line ends in CR LF.

test "wherever a script is cut, its finished lines run, and the rest is refused or blank" (
  script: Script,
  cut: u8,
) {
  var whole = ""
  for i, (line, has_cr) in script {
    whole.add(match line {
      :load => "LOAD m{i} 60:1 62:10"
      :corpus => " CORPUS"
      :blank => " \t"
    })

    whole.add(if has_cr { "\r\n" } else { "\n" })
  }

  sent = whole.first_bytes(whole.size - cut % (whole.size + 1))
  var expected = "", loads = 0
  for (line, _) in script[..sent.count("\n")] {
    if line is :load { loads += 1 }
    expected.add(match line {
      :load => "OK version={loads}\n"
      :corpus => "OK version={loads} melodies={loads}\n"
      :blank => ""
    })
  }

  if sent.split('\n').last() is some(rest) and not rest.is_blank() { expected.add(unfinished_line) }
  with_server(() => {
    expect pipe_in(sent) == expected
    expect send("bo", "CORPUS") == "OK version={loads} melodies={loads}"
  })
}

// ## Pauses

test "a pause within a line costs no session" {
  with_server(() => {
    ann = connect_with_session()
    ann.add("SELECT 1 ")
    wait(100s)
    expect_replies(ann, "a\n", "OK examples=1\n")
  })
}

test "a pause with replies unread costs none of them, and holds up nobody else" {
  with_server(() => {
    ann = connect_with_session()
    expect_replies(ann, "SELECT 1 a\n", "OK examples=1\n")
    ann.add("MELODY big\n".repeat(300) + "DROP 1 a\n")
    wait(50s)
    expect write_bytes("bo", "CORPUS\n", 100ms).bytes() == "OK version=2 melodies=2\n"
    wait(50s)
    expect_replies(ann, "", "OK{big}\n".repeat(300) + "OK examples=0\n")
  })
}

// After `many_replies` the server is still writing, and after `few_replies` it has finished.
type Place = between_requests | within_line | few_replies | many_replies
type Seconds = Int where 0 < it < 7200
type Pauses = List<(Place, Seconds)> where it.size <= 4

fn check_pauses(pauses: [(Place, Seconds)]) {
  with_server(() => {
    ann = connect_with_session()
    for (place, seconds) in pauses {
      (text, replies) = match place {
        :between_requests => ("", "")
        :within_line => ("CORPUS", "OK version=2 melodies=2\n")
        :few_replies => ("CORPUS\n", "OK version=2 melodies=2\n")
        :many_replies => ("MELODY big\n".repeat(3), "OK{big}\n".repeat(3))
      }

      expect_replies(ann, "CORPUS\n", "OK version=2 melodies=2\n")
      ann.add(text)
      wait(Duration.from_seconds(seconds), jumps: 10)
      expect pipe_in("CORPUS\n") == "OK version=2 melodies=2\n"
      expect_replies(ann, if place is :within_line { "\n" } else { "" }, replies)
    }

    expect_replies(ann, "SELECT 1 a\n", "OK examples=1\n")
  })
}

test "no pauses of under 2 hours cost a session or a reply, wherever they come" (pauses: Pauses) {
  check_pauses(pauses)
}

test "the longest pause may come twice running, in any two places" {
  check_pauses([(each(Place.all), 7199), (each(Place.all), 7199)])
}

// The simulated network holds 64 KB, so some of these replies leave no room for the error.
test "a connection that ends with an error waits for its replies to be read" {
  count = each(2729..2733)
  (ending, error) = each(
    ("CORPUS", unfinished_line),
    ("HELLO\n", "ERR unknown_command that isn't a command\n"),
    ("x".repeat(500_000), "ERR line_too_long a line has at most 256 KiB\n"),
  )
  with_server(() => {
    ann = connect()
    ann.add("CORPUS\n".repeat(count) + ending)
    Net.shutdown(ann)
    wait(2h - 1s, jumps: 10)
    expect read_to_end(ann) == "OK version=0 melodies=0\n".repeat(count) + error
  })
}

test "the server stops within 4 s, wherever a client has paused" {
  text =
    each("", "SELECT 1 ", "CORPUS\n", "MELODY big\n".repeat(3), "CORPUS\n".repeat(2730) + "HELLO\n")
  with_server(() => {
    ann = connect_with_session()
    ann.add(text)
    wait(10s)
    began = Clock.monotonic()
    send_sigterm()
    expect Clock.monotonic() - began <= 4s
  })
}

test "2 hours of silence end a connection with an error, and its unfinished line doesn't run" {
  unfinished = each("", "LOAD a 60:1")
  with_server(() => {
    ann = connect()
    ann.add(unfinished)
    began = Clock.monotonic()
    expect read_to_end(ann) == "ERR idle the connection was silent for 2 hours\n"
    expect 2h <= Clock.monotonic() - began < 2h + 1m
    expect send("bo", "CORPUS") == "OK version=0 melodies=0"
  })
}
