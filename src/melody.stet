// Notes and melodies. Each range is part of a type, so it's checked once, where a value is read
// from a request or from the disk.

pub const max_ticks = 1_000_000
pub const max_notes = 10_000

pub type Pitch = Int where 0 <= it <= 127  // A MIDI note number, in which 60 is middle C.

// A duration. Each melody may have its own unit, since only ratios are ever compared.
pub type Ticks = Int where 1 <= it <= max_ticks

pub data Note { pitch: Pitch, ticks: Ticks }

pub type Notes = List<Note> where 1 <= it.size <= max_notes

// The name of a melody or of a committed set.
pub type Name = Text where is_name(it)

pub data Melody { name: Name, notes: Notes }

fn is_name(text: Str) -> Bool {
  1 <= text.size <= 128
    and text.bytes.all(c => c is 'a'..='z' | 'A'..='Z' | '0'..='9' | '-' | '_' | '.' | '/')
}

// This is for a `require`, which runs, and so can't call a spec function.
pub fn are_named_apart(melodies: [Frozen<Melody>]) -> Bool {
  claim result == has_distinct_names(melodies)

  var seen = Set<Name>()
  for melody in melodies {
    if not seen.add(melody.name) { return false }
  }

  true
}

pub spec fn has_distinct_names(melodies: [Frozen<Melody>]) -> Bool {
  every i in 0..melodies.size {
    every j in 0..i { melodies[i].name != melodies[j].name }
  }
}
