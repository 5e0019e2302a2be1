// A slow, plain definition of distance, which shares nothing with the search.
import ./melody { Note }
import ./pattern { Mode }

// Returns the fewest notes that have to be changed, removed or added to make some passage of the
// melody agree with the phrase.
pub fn distance(mode: Mode, phrase: [Note], melody: [Note]) -> Int {
  if mode is :contour { return contour_distance(phrase, melody) }

  // Try each key or tempo that makes some note of the phrase agree with some note of the melody.
  var best = phrase.size
  for a in phrase {
    for b in melody {
      best = min(best, edit_distance(phrase, melody, (p, m) => {
        if mode is :interval {
          p.pitch - a.pitch + b.pitch == m.pitch
        } else {
          p.ticks * b.ticks == m.ticks * a.ticks
        }
      }))
    }
  }

  best
}

// This is the textbook edit distance from a pattern to its closest substring of a text.
fn edit_distance(phrase: [Note], melody: [Note], agree: fn(Note, Note) -> Bool) -> Int {
  var above = List.filled(melody.size + 1, 0)
  for i, wanted in phrase {
    var row: List<Int> = [i + 1]
    for j, found in melody {
      row.push(min(above[j] + Int(not agree(wanted, found)), min(above[j + 1], row[j]) + 1))
    }

    above = row
  }

  above.min() else panic("a row is never empty")
}

fn contour_distance(phrase: [Note], melody: [Note]) -> Int {
  var best = phrase.size
  for start in 0..melody.size {
    best = min(best, try_every_edit(phrase, melody[start..], none, best))
  }

  best
}

// `last` is the pitches of the latest unaltered note, in the phrase and in the melody. It gives up
// at `limit` edits.
fn try_every_edit(phrase: [Note], melody: [Note], last: (Int, Int)?, limit: Int) -> Int {
  if phrase.is_empty() or melody.is_empty() or limit == 0 { return min(phrase.size, limit) }

  var best = 1
    + [
      try_every_edit(phrase[1..], melody[1..], last, limit - 1),
      try_every_edit(phrase[1..], melody, last, limit - 1),
      try_every_edit(phrase, melody[1..], last, limit - 1),
    ].sorted()[0]
  (p, m) = (Int(phrase[0].pitch), Int(melody[0].pitch))
  if last is none or (last is some((p0, m0)) and (p - p0).sign() == (m - m0).sign()) {
    best = min(best, try_every_edit(phrase[1..], melody[1..], (p, m), limit))
  }

  best
}
