import ./model
import ./pattern { Mode, Tolerance }
import ./samples { notes_of, pattern_of, pitched, SmallMelody, SmallPhrase, timed }

// Returns the positions in the melody of the kept notes, of which there are none if it doesn't
// match.
fn kept_notes(mode: Mode, tolerance: Tolerance, phrase: [Note], notes: [Note]) -> List<Int> {
  kept = closest_match(pattern_of(mode, tolerance, phrase), notes) else return []
  kept.map(pair => Int(pair.melody))
}

test "a phrase is found in another key, at another tempo or with other leaps" {
  expect kept_notes(:interval, 0, pitched([60, 64, 67]), pitched([50, 55, 59, 62])) == [1, 2, 3]
  expect kept_notes(:rhythm, 0, timed([2, 4, 6]), timed([3, 3, 6, 9])) == [1, 2, 3]
  expect kept_notes(:contour, 0, pitched([60, 72, 72, 0]), pitched([5, 6, 6, 4])) == [0, 1, 2, 3]
  expect kept_notes(:interval, 0, pitched([60, 64, 67]), pitched([60, 63, 67])) == []
}

test "one wrong note counts once, wherever it is" {
  wrong = each(0..5)
  phrase = pitched([60, 62, 60, 65, 64]).map(note => Note { ..note, ticks: note.pitch - 59 })
  var notes = copy phrase
  notes[wrong] = Note { pitch: if wrong is 0 | 2 | 4 { 90 } else { 30 }, ticks: 77 }

  mode = each(Mode.all)
  expect kept_notes(mode, 0, phrase, notes) == []
  expect kept_notes(mode, 1, phrase, notes).size == 4
}

test "the closest passage wins, and then the earliest" {
  phrase = pitched([60, 62, 64])
  expect kept_notes(:interval, 1, phrase, pitched([60, 62, 90, 10, 12, 14, 20, 22, 24]))
    == [3, 4, 5]
}

test "the largest tolerance can be spent on one gap" {
  phrase = pitched(List.filled_by(64, i => i * i % 127))
  with_gap = phrase[..30] + pitched(List.filled(8, 127)) + phrase[30..]
  expect kept_notes(:interval, 8, phrase, with_gap).size == 64
  expect kept_notes(:interval, 7, phrase, with_gap) == []
  expect kept_notes(:interval, 8, phrase, phrase[..30] + phrase[38..]).size == 56
}

test "a melody matches exactly when the model's distance is within the tolerance" (
  mode: Mode,
  phrase: SmallPhrase,
  melody: SmallMelody,
) {
  (wanted, notes) = (notes_of(phrase), notes_of(melody))
  distance = model.distance(mode, wanted, notes)
  for tolerance in 0..phrase.size - 1 {
    expect kept_notes(mode, tolerance, wanted, notes).is_empty() == (distance > tolerance)
  }
}
