// Finds the passage of a melody that's closest to a phrase.
//
// A match pairs some of the phrase's notes with some of the melody's, in order. These are the kept
// notes, and from each to the next, the phrase's motion has to agree with the melody's. The
// rest are altered. Since a motion reaches over the altered notes, one wrong note counts just once.
part proofs/matching

import ./melody { Note }
import ./pattern { agree, is_same_contour, motion, Pattern, Query }

// A note of the phrase and a note of the melody, by their positions from 0.
pub data Pair { phrase: Size, melody: Size }

// ## What a match is

pub spec fn is_inside(pattern: Pattern, notes: [Note], pair: Pair) -> Bool {
  pair.phrase < pattern.motions.size and pair.melody < notes.size
}

pub spec fn can_follow(pattern: Pattern, notes: [Note], from: Pair, to: Pair) -> Bool {
  from.phrase < to.phrase
    and from.melody < to.melody
    and is_inside(pattern, notes, to)
    and agree(
      motion(pattern.mode, notes, from.melody, to.melody),
      pattern.motions[from.phrase][to.phrase],
    )
}

pub spec fn is_match(pattern: Pattern, notes: [Note], kept: [Pair]) -> Bool {
  kept.size > 0
    and (every pair in kept { is_inside(pattern, notes, pair) })
    and every i in 1..kept.size { can_follow(pattern, notes, kept[i - 1], kept[i]) }
}

// The notes between two kept pairs are changed as far as both sides have them, and the remainder
// are missing or extra.
pub spec fn altered_between(from: Pair, to: Pair) -> Int {
  max(to.phrase - from.phrase, to.melody - from.melody) - 1
}

// How many notes are altered after the first kept one, in a phrase of `size` notes.
pub spec fn altered_after_first(size: Int, kept: [Pair]) -> Int {
  match kept {
    [] => 0
    [last] => size - 1 - last.phrase
    [first, second, ..] => altered_between(first, second) + altered_after_first(size, kept[1..])
  }
}

pub spec fn altered_count(size: Int, kept: [Pair]) -> Int {
  if kept.size == 0 { size } else { kept[0].phrase + altered_after_first(size, kept) }
}

// Whether every way of matching the phrase to the melody alters at least `count` notes.
pub spec fn needs_at_least(pattern: Pattern, notes: [Note], count: Int) -> Bool {
  every kept: List<Pair> {
    if is_match(pattern, notes, kept) { altered_count(pattern.motions.size, kept) >= count }
  }
}

pub spec fn lacks_phrase(pattern: Pattern, notes: [Note]) -> Bool {
  needs_at_least(pattern, notes, pattern.tolerance + 1)
}

// The size of a leap never decides a match by contour, whether it's the phrase's or the melody's.
pub proof fn leaps_are_ignored(
  query: Query,
  other: Query,
  notes: [Note],
  others: [Note],
  kept: [Pair],
) {
  require query.mode == :contour and other.mode == :contour
  require is_same_contour(query.phrase, other.phrase) and is_same_contour(notes, others)

  claim if is_match(Pattern(query), notes, kept) { is_match(Pattern(other), others, kept) }
}

// ## The search

// The cheapest known way to reach a kept pair. `cost` is the number of notes altered before it, and
// the other fields say how far back the previous kept pair is. They're 0 if there's none.
type Cell { cost: u8, phrase_back: u8 = 0, melody_back: u8 = 0 }

// There's a row for each note of the phrase, with a cell for each note of the melody.
type Grid = List<List<Cell>>

// Returns the kept pairs of the match that alters the fewest notes, or none if that's over the
// tolerance. Of equally close ones, it's the one whose last kept note comes first in the melody.
pub fn closest_match(pattern: Pattern, notes: [Note]) -> List<Pair>? {
  claim if result is none { lacks_phrase(pattern, notes) }
  claim if result is some(kept) {
    is_match(pattern, notes, kept)
      and altered_count(pattern.size(), kept) <= pattern.tolerance
      and needs_at_least(pattern, notes, altered_count(pattern.size(), kept))
  }

  grid = fill_grid(pattern, notes)
  (last, total) = best_ending(pattern, notes, grid)
  proof no_match_beats_the_endings(pattern, notes, grid, total)
  trace_back(pattern, notes, grid, try last)
}

// Only the cells within the tolerance are extended, and in most melodies those soon run out.
fn fill_grid(pattern: Pattern, notes: [Note]) -> Grid {
  claim is_sound(pattern, notes, result)
    and is_extended_before(pattern, notes, result, pattern.size(), 0)

  // Any pair can be the first that's kept, if the phrase's earlier notes are all altered.
  var grid = List.filled_by(pattern.size(), row => List.filled(notes.size, Cell { cost: u8(row) }))
  for row in 0..pattern.size() {
    for column in 0..notes.size {
      invariant is_sound(pattern, notes, grid)
        and is_extended_before(pattern, notes, grid, row, column)

      if grid[row][column].cost <= pattern.tolerance {
        extend(pattern, notes, edit grid, Pair { phrase: row, melody: column })
      }
    }
  }

  grid
}

// Offers `from` as the previous kept pair to each pair that could follow it within the tolerance.
fn extend(pattern: Pattern, notes: [Note], edit grid: Grid, from: Pair) {
  proved require is_sound(pattern, notes, grid) and is_inside(pattern, notes, from)
  proved require cost_at(grid, from) <= pattern.tolerance
  claim is_sound(pattern, notes, grid)
    and only_improves_below(pattern, notes, old grid, grid, from.phrase)
  claim is_extended(pattern, notes, grid, from, notes.size, 0)

  cost = Int(grid[from.phrase][from.melody].cost)
  reach = pattern.tolerance - cost + 1
  for column in from.melody + 1..min(from.melody + reach + 1, notes.size) {
    invariant is_sound(pattern, notes, grid)
      and only_improves_below(pattern, notes, old grid, grid, from.phrase)

    heard = motion(pattern.mode, notes, from.melody, column)
    for row in from.phrase + 1..min(from.phrase + reach + 1, pattern.size()) {
      (phrase_back, melody_back) = (row - from.phrase, column - from.melody)
      offer = cost + max(phrase_back, melody_back) - 1
      if agree(heard, pattern.motions[from.phrase][row]) and offer < grid[row][column].cost {
        grid[row][column] = Cell {
          cost: u8(offer),
          phrase_back: u8(phrase_back),
          melody_back: u8(melody_back),
        }
      }
    }
  }
}

// Returns the last kept pair of the closest match and the number of notes that it alters, or else
// none and one more than the tolerance.
fn best_ending(pattern: Pattern, notes: [Note], grid: Grid) -> (Pair?, Int) {
  proved require has_shape(pattern, notes, grid)
  claim result.1 <= pattern.tolerance + 1
    and endings_cost_at_least(pattern, grid, notes.size, result.1)
  claim is_ending(pattern, notes, grid, result.0, result.1)

  var best: Pair? = none, best_total = pattern.tolerance + 1
  for column in 0..notes.size {
    for row in pattern.size() - 1 - pattern.tolerance..pattern.size() {
      total = grid[row][column].cost + (pattern.size() - 1 - row)
      if total < best_total {
        best = Pair { phrase: row, melody: column }
        best_total = total
      }
    }
  }

  (best, best_total)
}

fn trace_back(pattern: Pattern, notes: [Note], grid: Grid, last: Pair) -> List<Pair> {
  proved require is_sound(pattern, notes, grid) and is_inside(pattern, notes, last)
  claim is_match(pattern, notes, result)
  claim altered_count(pattern.size(), result) <= total_at(pattern, grid, last.phrase, last.melody)

  var kept: List<Pair> = [last]
  loop {
    invariant cost_at(grid, kept[0]) + altered_after_first(pattern.size(), kept)
      <= total_at(pattern, grid, last.phrase, last.melody)

    first = kept[0]
    cell = grid[first.phrase][first.melody]
    if cell.phrase_back == 0 { return kept }
    kept.insert(0, Pair {
      phrase: first.phrase - cell.phrase_back,
      melody: first.melody - cell.melody_back,
    })
  }
}
