import ./pattern { Mode }
import ./samples { corpus_of, melody_of, notes_of, pattern_of, pitched, SmallMelody, SmallPhrase }

test "hits come closest first, and ties keep the corpus's order" {
  melodies = [
    melody_of("near", [60, 62, 70, 65]),
    melody_of("unlike", [60, 60, 60, 60]),
    melody_of("exact", [50, 52, 54, 55]),
    melody_of("also-near", [60, 62, 64]),
  ].map(it => Frozen.of(it))
  results = search(pattern_of(:interval, 1, pitched([60, 62, 64, 65])), melodies)

  expect results.hits.map(hit => "{hit.melody.name} {hit.distance}")
    == ["exact 0", "near 1", "also-near 1"]
  expect results.others.map(other => "{other.name}") == ["unlike"]
}

test "a phrase in another key and at another tempo has the same hits and alignments" (
  mode: Mode,
  phrase: SmallPhrase,
  tunes: List<SmallMelody>,
) {
  tolerance = (phrase.size - 1) / 2
  slow = notes_of(phrase).map(note => Note { ..note, ticks: note.ticks * 7 })
  high = notes_of(phrase).map(note => Note { pitch: note.pitch + 63, ticks: note.ticks * 250_000 })
  first = search(pattern_of(mode, tolerance, slow), corpus_of(tunes))
  second = search(pattern_of(mode, tolerance, high), corpus_of(tunes))

  expect first.hits == second.hits
  for rank in 0..first.hits.size { expect first.passage(rank) == second.passage(rank) }
}
