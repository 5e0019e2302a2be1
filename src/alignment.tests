import ./matcher { Matcher }
import ./matching { closest_match }
import ./melody { Pitch }
import ./model
import ./pattern { Mode }
import ./samples { notes_of, pattern_of, pitched, SmallMelody, SmallPhrase }

// Returns where the passage starts, and a character for each step.
fn sketch(phrase: [Pitch], melody: [Pitch]) -> Text {
  (pattern, notes) = (pattern_of(:interval, 2, pitched(phrase)), pitched(melody))
  alignment = align(pattern, notes, closest_match(Matcher(pattern), notes) else return "no match")
  signs = alignment.steps.map(step => match step {
    :same(_) => "="
    :changed(_) => "~"
    :missing(_) => "-"
    :extra(_) => "+"
  })

  "{alignment.start} {signs.join("")}"
}

test "a note is the same, changed, missing or extra" {
  phrase: List<Pitch> = [10, 11, 13, 17, 25, 41]
  expect sketch(phrase, [0, 10, 11, 13, 17, 25, 41, 0]) == "1 ======"
  expect sketch(phrase, [10, 11, 99, 17, 25, 41]) == "0 ==~==="
  expect sketch(phrase, [10, 11, 13, 25, 41]) == "0 ===-=="
  expect sketch(phrase, [10, 11, 13, 99, 17, 25, 41]) == "0 ===+==="
}

test "a phrase may hang over either end of a melody" {
  phrase: List<Pitch> = [10, 11, 13, 17, 25, 41]
  expect sketch(phrase, [99, 13, 17, 25, 41]) == "0 -~===="
  expect sketch(phrase, [10, 11, 13, 17, 99]) == "0 ====~-"
  expect sketch(phrase, [11, 13, 17, 25]) == "0 -====-"
}

test "an alignment's distance is the model's" (
  mode: Mode,
  phrase: SmallPhrase,
  melody: SmallMelody,
) {
  (wanted, notes) = (notes_of(phrase), notes_of(melody))
  pattern = pattern_of(mode, phrase.size - 2, wanted)
  if closest_match(Matcher(pattern), notes) is some(kept) {
    expect align(pattern, notes, kept).distance() == model.distance(mode, wanted, notes)
  }
}
