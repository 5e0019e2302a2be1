// Runs the real main on a simulated network, disk and clock, and talks to it as a client would.
import server/scenarios { write_bytes }
import ../main

pub const server_port = 8090

pub fn with_server(scenario: fn()) {
  scenarios.run(main.main, settings: ["--listen", "127.0.0.1:{server_port}"], scenario)
}

// Sends a request on the named connection, which stays open. Returns the reply, which is empty if
// there wasn't one.
pub fn send(connection: Str, request: Str) -> Text {
  write_bytes(connection, "{request}\n", 10s).bytes().utf8_lossy().trim_end()
}

// Sends requests that should each get just an OK line.
pub fn send_all(connection: Str, requests: [Str]) {
  for request in requests { expect send(connection, request).starts_with("OK") }
}

// Sends a request that should be rejected. Returns the reason and any names that the reply lists,
// as in "no_set" or "ruled_out: e1 e2".
pub fn rejection(connection: Str, request: Str) -> Text {
  reply = send(connection, request)
  ["ERR", reason, ..] = reply.words().list() else return "not rejected: {reply}"
  if reply.cut_text(": ").1 is some(names) { "{reason}: {names}" } else { reason }
}

// Returns the examples and controls that a reply lists, as in "e1=z e2=four".
pub fn pairs_from(connection: Str, request: Str) -> Text {
  reply = send(connection, request)
  var pairs = List<Text>()
  for line in reply.lines() {
    if line.words().list() is ["PAIR", example, control, ..] { pairs.push("{example}={control}") }
  }

  expect reply.ends_with("OK pairs={pairs.size}")
  pairs.join(" ")
}

// Returns the names of the matches that a reply lists.
pub fn matches_from(connection: Str, request: Str) -> Text {
  lines = send(connection, request).lines()
  lines.filter_map(line => line.strip_prefix("MATCH ").map(rest => rest.cut(' ').0)).join(" ")
}
