import ./samples { melody_of, numbered_tune, pitched }

// Searches for a rising tone, which the melodies named `hit-N` have and those named `other-N` lack.
fn session_of(hits: Size, others: Size) -> Session {
  melodies = List.filled_by(hits, i => melody_of("hit-{i}", [60, 62]))
    + List.filled_by(others, i => numbered_tune("other-{i}", [62, 60], i))
  query = Query { mode: :interval, tolerance: 0, phrase: pitched([50, 52]) }
  Session(query, 7, melodies.map(it => Frozen.of(it)))
}

fn hit_names(count: Size) -> List<Name> { List.filled_by(count, i => Name("hit-{i}")) }

test "examples are kept in the order of the hits, however they were selected" {
  var session = session_of(3, 0)
  session.select(["hit-2"])
  session.select(["hit-0"])
  expect session.examples.map(it => "{it.melody.name}") == ["hit-0", "hit-2"]
}

test "a session may have 256 examples" {
  var session = session_of(257, 0)
  session.select(hit_names(256))
  expect session.select(["hit-256"]) fails :too_many_examples
  expect session.examples.size == 256
}

const alike = Likeness { length_percent: 0, range_semitones: 0 }

test "controls last until the examples change" {
  var session = session_of(2, 2)
  session.select(["hit-0"])
  session = session.with_controls(alike)
  session.select(["hit-0"])
  expect session.controls is not none

  if each(true, false) { session.select(["hit-1"]) } else { session.drop("hit-0") }
  expect session.controls is none
}

test "the most examples can use up every candidate" {
  var session = session_of(256, 256)
  session.select(hit_names(256))
  expect session.with_controls(alike).to_set().pairs.size == 256
}

test "a ruled-out name is reported before there being too many examples" {
  var session = session_of(257, 0)
  session.veto(["hit-0"])
  expect session.select(hit_names(257)) fails RuledOut { .. }
}

test "a session may have 500 vetoes, and that's the last reason to refuse one" {
  var session = session_of(2, 501)
  names = List.filled_by(501, i => Name("other-{i}"))
  session.select(["hit-0"])
  expect session.veto(names) fails :too_many_choices
  session.veto(names[..500] + names[..500])
  session.veto(["other-0"])
  expect session.veto(["other-0", "other-500"]) fails :too_many_choices
  expect session.veto(["other-500", "hit-1"]) fails :in_use
  expect session.veto(["other-500", "hit-1", "nobody"]) fails :no_melody
  expect session.exclusions.vetoes.size == 500
}

test "a session may avoid 50 sets, and that's the last reason to refuse one" {
  var session = session_of(1, 0)
  session.select(["hit-0"])
  heard = [Frozen.of(melody_of("heard", [60, 61]))]
  for i in 0..50 { session.avoid("set-{i}", heard) }
  session.avoid("set-0", heard)
  expect session.avoid("another", heard) fails :too_many_choices
  expect session.avoid("another", [Frozen.of(melody_of("copy", [70, 72]))]) fails :in_use
  expect session.exclusions.avoided.size == 50
}
