import ./model
import ./samples { corpus_of, melody_of, notes_of, pitched, SmallMelody }

test "a TuneSet has just the copies of its melodies" (
  members: List<SmallMelody>,
  other: SmallMelody,
) {
  melodies = corpus_of(members)
  tunes = TuneSet(melodies.map(melody => Fingerprinted(melody)))
  notes = notes_of(other)
  expect tunes.has(notes) == melodies.any(melody => model.are_copies(melody.notes, notes))
  for melody in melodies {
    expect tunes.has(melody.notes.map(it => Note { pitch: it.pitch - 7, ticks: it.ticks * 3 }))
  }
}

// No two tunes are known to collide, so this gives one the fingerprint of another.
test "tunes that share a fingerprint are still told apart" {
  rising = Fingerprinted(Frozen.of(melody_of("rising", [60, 62])))
  falling = Frozen.of(melody_of("falling", [62, 60]))
  var tunes = TuneSet([Fingerprinted { ..rising, melody: falling }])
  expect not tunes.has(pitched([70, 72]))
  tunes.add(rising)
  expect tunes.has(pitched([70, 72]))
}
