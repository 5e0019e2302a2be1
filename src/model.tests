// A slow, plain definition of distance, which shares nothing with the search.
import ./melody { Note }
import ./pattern { Mode }

// Returns the fewest notes that have to be changed, removed or added to make some passage of the
// melody agree with the phrase.
pub fn distance(mode: Mode, phrase: [Note], melody: [Note]) -> Int {
  if mode is :contour { return contour_distance(phrase, melody) }

  // Try each key or tempo that makes some note of the phrase agree with some note of the melody.
  var best = phrase.size
  for a in phrase {
    for b in melody {
      best = min(best, edit_distance(phrase, melody, (p, m) => {
        if mode is :interval {
          p.pitch - a.pitch + b.pitch == m.pitch
        } else {
          p.ticks * b.ticks == m.ticks * a.ticks
        }
      }))
    }
  }

  best
}

// A whole melody with no note altered, in pitch or in rhythm, is a copy.
pub fn are_copies(one: [Note], other: [Note]) -> Bool {
  one.size == other.size
    and distance(:interval, one, other) == 0
    and distance(:rhythm, one, other) == 0
}

// This is the textbook edit distance from a pattern to its closest substring of a text.
fn edit_distance(phrase: [Note], melody: [Note], agree: fn(Note, Note) -> Bool) -> Int {
  var above = List.filled(melody.size + 1, 0)
  for i, wanted in phrase {
    var row: List<Int> = [i + 1]
    for j, found in melody {
      row.push(min(above[j] + Int(not agree(wanted, found)), min(above[j + 1], row[j]) + 1))
    }

    above = row
  }

  above.min() else panic("a row is never empty")
}

fn contour_distance(phrase: [Note], melody: [Note]) -> Int {
  var best = phrase.size
  for i in 0..phrase.size {
    for j in 0..melody.size {
      best = min(best, i + edits_after_first(phrase[i..], melody[j..]))
    }
  }

  best
}

// The first note of each is unaltered. This tries every pair of notes as the next that is.
fn edits_after_first(phrase: [Note], melody: [Note]) -> Int {
  var best = phrase.size - 1
  for i in 1..phrase.size {
    for j in 1..melody.size {
      edits = max(i, j) - 1
      if edits < best and moves_alike(:contour, phrase[..i + 1], melody[..j + 1]) {
        best = min(best, edits + edits_after_first(phrase[i..], melody[j..]))
      }
    }
  }

  best
}

// Whether the first and last notes of each can be left unaltered, if those between them aren't.
pub fn moves_alike(mode: Mode, phrase: [Note], melody: [Note]) -> Bool {
  if mode is :contour { return endings(phrase).has_any(endings(melody)) }
  distance(mode, [phrase[0], phrase[phrase.size - 1]], [melody[0], melody[melody.size - 1]]) == 0
}

// Returns whether a tune of this contour can end below its first note (-1), on it or above it.
fn endings(notes: [Note]) -> Set<Int> {
  var sides = Set.of([0])
  for i in 1..notes.size {
    step = (notes[i].pitch - notes[i - 1].pitch).sign()
    if step != 0 {
      sides = if sides.has(-step) { Set.of([-1, 0, 1]) } else { Set.of([step]) }
    }
  }

  sides
}
