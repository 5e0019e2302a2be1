// Notes and queries for tests.
import ./melody { Melody, Note, Pitch, Ticks }
import ./pattern { Mode, Pattern, Query, Tolerance }

// With so few pitches and durations, generated melodies often come close to generated phrases.
pub type SmallPitch = Int where 60 <= it <= 64
pub type SmallTicks = Int where 1 <= it <= 4
pub data SmallNote { pitch: SmallPitch, ticks: SmallTicks }
pub type SmallMelody = List<SmallNote> where 1 <= it.size <= 9
pub type SmallPhrase = List<SmallNote> where 2 <= it.size <= 6

pub fn notes_of(small: [SmallNote]) -> List<Note> {
  small.map(note => Note { pitch: note.pitch, ticks: note.ticks })
}

pub fn pitched(pitches: [Pitch]) -> List<Note> { pitches.map(pitch => Note { pitch, ticks: 1 }) }

pub fn timed(durations: [Ticks]) -> List<Note> { durations.map(ticks => Note { pitch: 60, ticks }) }

pub fn pattern_of(mode: Mode, tolerance: Tolerance, phrase: [Note]) -> Pattern {
  Pattern(Query { mode, tolerance, phrase })
}

pub fn melody_of(name: Str, pitches: [Pitch]) -> Melody { Melody { name, notes: pitched(pitches) } }

// The last note's duration depends on `number`, so that each number gives a different tune.
pub fn numbered_tune(name: Str, pitches: [Pitch], number: Size) -> Melody {
  var notes = pitched(pitches)
  notes[notes.size - 1].ticks += number
  Melody { name, notes }
}

// Names the melodies m0, m1 and so on.
pub fn corpus_of(tunes: [SmallMelody]) -> List<Frozen<Melody>> {
  List.filled_by(tunes.size, i => Frozen.of(Melody { name: "m{i}", notes: notes_of(tunes[i]) }))
}
