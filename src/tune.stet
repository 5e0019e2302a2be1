// A tune is what a melody and its copies have in common, whatever their names, keys and tempos.
import ./melody { Melody, Note }
import ./pattern { is_restated }

// ## What the claims mean

// Whether one is the other transposed, or with all its durations scaled alike, or both, or neither.
pub spec fn are_copies(notes: [Note], others: [Note]) -> Bool {
  notes.size == others.size and any shift: Int {
    any up: Int {
      any down: Int {
        every i, note in notes { is_restated(note, others[i], shift, up, down) }
      }
    }
  }
}

pub spec fn has_distinct_tunes(melodies: [Frozen<Melody>]) -> Bool {
  every i in 0..melodies.size {
    every j in 0..i { not are_copies(melodies[j].notes, melodies[i].notes) }
  }
}

// Whether `melody` is among these, and no copy of it comes earlier.
pub spec fn is_first_copy(melodies: [Frozen<Melody>], melody: Frozen<Melody>) -> Bool {
  any i in 0..melodies.size {
    melodies[i] == melody and every j in 0..i { not are_copies(melodies[j].notes, melody.notes) }
  }
}
