// A query, and the form of it that a search uses, from which its key and tempo are gone.
part proofs/pattern

import ./melody { max_ticks, Note, Ticks }
import ./rejection { Rejection }

pub const max_phrase_notes = 64
pub const max_tolerance = 8

pub type Mode = interval | contour | rhythm
pub type Phrase = List<Note> where 2 <= it.size <= max_phrase_notes
pub type Tolerance = Int where 0 <= it <= max_tolerance  // How many notes may be altered.

// Two notes have to be left unaltered, since a single note has no shape and would match anything.
pub data Query { mode: Mode, tolerance: Tolerance, phrase: Phrase }
  where tolerance <= phrase.size - 2

pub fn Query.new(mode: Mode, tolerance: Tolerance, phrase: Phrase) -> Query {
  if tolerance > phrase.size - 2 { fail Rejection.bad_tolerance }
  Query { mode, tolerance, phrase }
}

// Two different ratios of durations are at least 1 / ratio_scale apart. So when they're multiplied
// by this and rounded down, they're still different.
const ratio_scale = max_ticks * max_ticks

// The motion of a contour that both rises and falls. With other leaps it could end higher, lower or
// level, so it agrees with every motion. No interval, direction or ratio has this value.
pub const turn = -128

// Returns the step from one note to a later one, as a number that has only what the mode compares.
pub fn motion(mode: Mode, notes: [Note], from: Size, to: Size) -> Int {
  require max(from, to) < notes.size
  claim never panics

  match mode {
    :interval => notes[to].pitch - notes[from].pitch
    :contour => direction(notes, from, to)
    :rhythm => notes[to].ticks * ratio_scale / notes[from].ticks
  }
}

fn direction(notes: [Note], from: Size, to: Size) -> Int {
  require max(from, to) < notes.size
  spec up = rises(notes, from, to)
  spec down = falls(notes, from, to)
  claim result == if up and down { turn } else { Int(up) - Int(down) }

  var has_risen = false, has_fallen = false
  for i in from..to {
    if notes[i].pitch < notes[i + 1].pitch { has_risen = true }
    if notes[i].pitch > notes[i + 1].pitch { has_fallen = true }
  }

  if has_risen and has_fallen { turn } else { Int(has_risen) - Int(has_fallen) }
}

pub fn agree(one: Int, other: Int) -> Bool { one == other or one == turn or other == turn }

// `motions[a][b]` is the motion from the phrase's note a to its note b. A search is given only a
// Pattern, so it can't depend on anything else about the query.
pub type Pattern {
  pub readonly mode: Mode,
  pub readonly tolerance: Tolerance,
  pub readonly motions: List<List<Int>>,
}
  claim @tolerance + 2 <= @motions.size <= max_phrase_notes
  claim every row in @motions { row.size == @motions.size }

pub fn Pattern.new(query: Query) -> Pattern {
  claim result.mode == query.mode and result.tolerance == query.tolerance
  claim result.size() == query.phrase.size
  claim every a in 0..query.phrase.size {
    every b in 0..query.phrase.size {
      result.motions[a][b] == motion(query.mode, query.phrase, a, b)
    }
  }

  Query { mode, tolerance, phrase } = query
  motions = List.filled_by(
    phrase.size,
    from => List.filled_by(phrase.size, to => motion(mode, phrase, from, to)),
  )
  Pattern { mode, tolerance, motions }
}

// Returns the number of notes in the phrase.
pub fn Pattern.size(self) -> Size { @motions.size }

// ## What's proved

// Two motions agree exactly when a musician would say so.
pub proof fn motions_are_exact(notes: [Note], a: Size, b: Size, others: [Note], c: Size, d: Size) {
  require max(a, b) < notes.size and max(c, d) < others.size

  claim agree(motion(:interval, notes, a, b), motion(:interval, others, c, d))
    == (others[c].pitch - notes[a].pitch == others[d].pitch - notes[b].pitch)
  claim agree(motion(:rhythm, notes, a, b), motion(:rhythm, others, c, d))
    == (notes[b].ticks * others[c].ticks == others[d].ticks * notes[a].ticks)

  spec one = (rises(notes, a, b), falls(notes, a, b))
  spec other = (rises(others, c, d), falls(others, c, d))
  claim agree(motion(:contour, notes, a, b), motion(:contour, others, c, d))
    == (one == other or one == (true, true) or other == (true, true))

  ratios_keep_their_order(notes[b].ticks, notes[a].ticks, others[d].ticks, others[c].ticks)
  ratios_keep_their_order(others[d].ticks, others[c].ticks, notes[b].ticks, notes[a].ticks)
}

spec fn rises(notes: [Note], from: Int, to: Int) -> Bool {
  any i in from..to { notes[i].pitch < notes[i + 1].pitch }
}

spec fn falls(notes: [Note], from: Int, to: Int) -> Bool {
  any i in from..to { notes[i].pitch > notes[i + 1].pitch }
}

// Whether `other` is `note` raised by `shift` semitones, with its duration scaled by `up / down`.
pub spec fn is_restated(note: Note, other: Note, shift: Int, up: Int, down: Int) -> Bool {
  up > 0
    and down > 0
    and other.pitch == note.pitch + shift
    and other.ticks * down == note.ticks * up
}

// Transposing a query or scaling its durations, or both, gives the very same Pattern.
pub proof fn key_and_tempo_are_ignored(query: Query, other: Query, shift: Int, up: Int, down: Int) {
  require other.mode == query.mode and other.tolerance == query.tolerance
  require other.phrase.size == query.phrase.size
  require every i, note in query.phrase { is_restated(note, other.phrase[i], shift, up, down) }

  claim identical(Pattern(other), Pattern(query))

  spec (mode, notes, others) = (query.mode, query.phrase, other.phrase)
  prove every a in 0..notes.size {
    every b in 0..notes.size { motion(mode, others, a, b) == motion(mode, notes, a, b) }
  } by {
    restating_keeps_ratio(notes[a], notes[b], others[a], others[b], shift, up, down)
  }
}

// Whether the two go up, go down and repeat a pitch at the same places.
pub spec fn is_same_contour(notes: [Note], others: [Note]) -> Bool {
  notes.size == others.size and every i in 0..notes.size - 1 {
    (notes[i].pitch < notes[i + 1].pitch) == (others[i].pitch < others[i + 1].pitch)
      and (notes[i].pitch > notes[i + 1].pitch) == (others[i].pitch > others[i + 1].pitch)
  }
}
