// Why melodies have the same Tune exactly when they're copies.
part of tune

proof fn tunes_are_exact(notes: Notes, others: Notes) {
  claim are_copies(notes, others) == (tune_of(notes) == tune_of(others))

  if notes.size != others.size { return }
  spec (first, other) = (notes[0], others[0])
  spec shift = other.pitch - first.pitch
  prove every i, note in notes {
    (tune_of(notes)[i] == tune_of(others)[i])
      == is_restated(note, others[i], shift, other.ticks, first.ticks)
  } by {
    motions_are_exact(notes, 0, i, others, 0, i)
  }

  prove every any_shift: Int {
    every up: Int {
      every down: Int {
        every i, note in notes {
          if is_restated(first, other, any_shift, up, down)
              and is_restated(note, others[i], any_shift, up, down) {
            is_restated(note, others[i], shift, other.ticks, first.ticks)
          }
        }
      }
    }
  } by {
    prove note.ticks * other.ticks == others[i].ticks * first.ticks
  }
}
