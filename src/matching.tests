import sim
import ./model
import ./pattern { Mode, Tolerance }
import ./samples { notes_of, pattern_of, pitched, SmallMelody, SmallNote, SmallPhrase, timed }

// Returns the positions in the melody of the kept notes, of which there are none if it doesn't
// match.
fn kept_notes(mode: Mode, tolerance: Tolerance, phrase: [Note], notes: [Note]) -> List<Int> {
  kept = closest_match(Matcher(pattern_of(mode, tolerance, phrase)), notes) else return []
  kept.map(link => Int(link.melody))
}

test "a phrase is found in another key, at another tempo or with other leaps" {
  expect kept_notes(:interval, 0, pitched([60, 64, 67]), pitched([50, 55, 59, 62])) == [1, 2, 3]
  expect kept_notes(:rhythm, 0, timed([2, 4, 6]), timed([3, 3, 6, 9])) == [1, 2, 3]
  expect kept_notes(:contour, 0, pitched([60, 72, 72, 0]), pitched([5, 6, 6, 4])) == [0, 1, 2, 3]
  expect kept_notes(:interval, 0, pitched([60, 64, 67]), pitched([60, 63, 67])) == []
}

test "one wrong note counts once, wherever it is" {
  wrong = each(0..5)
  phrase = pitched([60, 62, 60, 65, 64]).map(note => Note { ..note, ticks: note.pitch - 59 })
  var notes = copy phrase
  notes[wrong] = Note { pitch: if wrong is 0 | 2 | 4 { 90 } else { 30 }, ticks: 77 }

  mode = each(Mode.all)
  expect kept_notes(mode, 0, phrase, notes) == []
  expect kept_notes(mode, 1, phrase, notes).size == 4
}

test "the closest passage wins, and then the earliest" {
  phrase = pitched([60, 62, 64])
  expect kept_notes(:interval, 1, phrase, pitched([60, 62, 90, 10, 12, 14, 20, 22, 24]))
    == [3, 4, 5]
}

test "the largest tolerance can be spent on one gap" {
  phrase = pitched(List.filled_by(64, i => i * i % 127))
  with_gap = phrase[..30] + pitched(List.filled(8, 127)) + phrase[30..]
  expect kept_notes(:interval, 8, phrase, with_gap).size == 64
  expect kept_notes(:interval, 7, phrase, with_gap) == []
  expect kept_notes(:interval, 8, phrase, phrase[..30] + phrase[38..]).size == 56
}

test "a melody matches exactly when the model's distance is within the tolerance" (
  mode: Mode,
  phrase: SmallPhrase,
  melody: SmallMelody,
) {
  (wanted, notes) = (notes_of(phrase), notes_of(melody))
  distance = model.distance(mode, wanted, notes)
  for tolerance in 0..phrase.size - 1 {
    expect kept_notes(mode, tolerance, wanted, notes).is_empty() == (distance > tolerance)
  }
}

// ## Tunes that are known to have the phrase

// Returns other notes that have the same intervals, contour or rhythm.
fn restated(mode: Mode, notes: [Note]) -> List<Note> {
  var pitch = 64, others = List<Note>()
  for i, note in notes {
    if i > 0 {
      step = note.pitch - notes[i - 1].pitch
      pitch += if mode is :interval { step } else { step.sign() * (1 + Sim.below(5)) }
    }

    others.push(Note {
      pitch,
      ticks: if mode is :rhythm { note.ticks * 2 } else { 1 + Sim.below(4) },
    })
  }

  others
}

type Alteration = change(at: u8, to: SmallNote) | remove(at: u8) | add(at: u8, note: SmallNote)
type Alterations = List<Alteration> where it.size <= 3
type LongerPhrase = List<SmallNote> where 8 <= it.size <= 9

fn altered(take notes: List<Note>, alterations: [Alteration]) -> List<Note> {
  for alteration in alterations {
    match alteration {
      :change(at, note) => notes[at % notes.size] = notes_of([note])[0]
      :remove(at) => _ = notes.remove(at % notes.size)
      :add(at, note) => notes.insert(at % notes.size, notes_of([note])[0])
    }
  }

  notes
}

// This knows nothing of how notes are compared, so it checks the rule as well as the search.
test "a tune and one with a few notes altered find each other, however they're restated" (
  phrase: LongerPhrase,
  alterations: Alterations,
) {
  for mode in Mode.all {
    original = restated(mode, notes_of(phrase))
    variant = restated(mode, altered(notes_of(phrase), alterations))
    expect kept_notes(mode, alterations.size, original, variant) != []
    expect kept_notes(mode, alterations.size, variant, original) != []
  }
}
