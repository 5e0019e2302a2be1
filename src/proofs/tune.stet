// Why melodies have the same Tune exactly when they're copies.
part of tune

proof fn tunes_are_exact(notes: Notes, others: Notes) {
  claim are_copies(notes, others) == (tune_of(notes) == tune_of(others))

  if notes.size != others.size { return }

  // If any shift and ratio will do, they're those of the first notes.
  spec (first, other) = (notes[0], others[0])
  spec shift = other.pitch - first.pitch
  prove every i, note in notes {
    (tune_of(notes)[i] == tune_of(others)[i])
      == is_restated(note, others[i], shift, other.ticks, first.ticks)
  } by {
    motions_are_exact(notes, 0, i, others, 0, i)
  }
}

proof fn copies_are_covered_alike(tunes: TuneSet, one: Notes, other: Notes) {
  claim if are_copies(one, other) and tunes.covers(one) { tunes.covers(other) }

  tunes_are_exact(one, other)
}
