// Finds the passage of a melody that's closest to a phrase.
//
// A match pairs some of the phrase's notes with some of the melody's, in order. These are the kept
// notes, and from each to the next, the phrase and the melody have to make the same motion. The
// rest are altered. Since a motion reaches over the altered notes, one wrong note counts just once.
import ./melody { Note }
import ./pattern { motion, Pattern }

// A note of the phrase and a note of the melody, by their positions from 0.
pub data Pair { phrase: Size, melody: Size }

// ## What a match is

pub spec fn is_inside(pattern: Pattern, notes: [Note], pair: Pair) -> Bool {
  pair.phrase < pattern.motions.size and pair.melody < notes.size
}

pub spec fn can_follow(pattern: Pattern, notes: [Note], from: Pair, to: Pair) -> Bool {
  from.phrase < to.phrase
    and from.melody < to.melody
    and is_inside(pattern, notes, to)
    and motion(pattern.mode, notes[from.melody], notes[to.melody])
      == pattern.motions[from.phrase][to.phrase]
}

pub spec fn is_match(pattern: Pattern, notes: [Note], kept: [Pair]) -> Bool {
  kept.size > 0
    and (every pair in kept { is_inside(pattern, notes, pair) })
    and every i in 1..kept.size { can_follow(pattern, notes, kept[i - 1], kept[i]) }
}

// The notes between two kept pairs are changed as far as both sides have them, and the remainder
// are missing or extra.
pub spec fn altered_between(from: Pair, to: Pair) -> Int {
  max(to.phrase - from.phrase, to.melody - from.melody) - 1
}

// How many notes are altered after the first kept one, in a phrase of `size` notes.
pub spec fn altered_after_first(size: Int, kept: [Pair]) -> Int {
  match kept {
    [] => 0
    [last] => size - 1 - last.phrase
    [first, second, ..] => altered_between(first, second) + altered_after_first(size, kept[1..])
  }
}

pub spec fn altered_count(size: Int, kept: [Pair]) -> Int {
  if kept.size == 0 { size } else { kept[0].phrase + altered_after_first(size, kept) }
}

// ## The search

// The cheapest known way to reach a kept pair. `cost` is the number of notes altered before it, and
// the other fields say how far back the previous kept pair is. They're 0 if there's none.
type Cell { cost: u8, phrase_back: u8 = 0, melody_back: u8 = 0 }

// There's a row for each note of the phrase, with a cell for each note of the melody.
type Grid = List<List<Cell>>

// Returns the kept pairs of the match that alters the fewest notes, or none if that's over the
// tolerance. Of equally close ones, it's the one whose last kept note comes first in the melody.
pub fn closest_match(pattern: Pattern, notes: [Note]) -> List<Pair>? {
  tested claim if result is some(kept) {
    is_match(pattern, notes, kept) and altered_count(pattern.size(), kept) <= pattern.tolerance
  }

  grid = fill_grid(pattern, notes)
  trace_back(grid, try best_ending(pattern, notes, grid))
}

// Only the cells within the tolerance are extended, and in most melodies those soon run out.
fn fill_grid(pattern: Pattern, notes: [Note]) -> Grid {
  // Any pair can be the first that's kept, if the phrase's earlier notes are all altered.
  var grid = List.filled_by(pattern.size(), row => List.filled(notes.size, Cell { cost: u8(row) }))
  for row in 0..pattern.size() {
    for column in 0..notes.size {
      if grid[row][column].cost <= pattern.tolerance {
        extend(pattern, notes, edit grid, Pair { phrase: row, melody: column })
      }
    }
  }

  grid
}

// Offers `from` as the previous kept pair to each pair that could follow it within the tolerance.
fn extend(pattern: Pattern, notes: [Note], edit grid: Grid, from: Pair) {
  cost = Int(grid[from.phrase][from.melody].cost)
  reach = pattern.tolerance - cost + 1
  for column in from.melody + 1..min(from.melody + reach + 1, notes.size) {
    heard = motion(pattern.mode, notes[from.melody], notes[column])
    for row in from.phrase + 1..min(from.phrase + reach + 1, pattern.size()) {
      (phrase_back, melody_back) = (row - from.phrase, column - from.melody)
      offer = cost + max(phrase_back, melody_back) - 1
      if heard == pattern.motions[from.phrase][row] and offer < grid[row][column].cost {
        grid[row][column] = Cell {
          cost: u8(offer),
          phrase_back: u8(phrase_back),
          melody_back: u8(melody_back),
        }
      }
    }
  }
}

// Returns the last kept pair of the closest match.
fn best_ending(pattern: Pattern, notes: [Note], grid: Grid) -> Pair? {
  var best: Pair? = none, best_total = pattern.tolerance + 1
  for column in 0..notes.size {
    for unused in 0..pattern.tolerance + 1 {
      row = pattern.size() - 1 - unused
      total = grid[row][column].cost + unused
      if total < best_total {
        best = Pair { phrase: row, melody: column }
        best_total = total
      }
    }
  }

  best
}

fn trace_back(grid: Grid, last: Pair) -> List<Pair> {
  var kept: List<Pair> = [last]
  loop {
    first = kept[0]
    cell = grid[first.phrase][first.melody]
    if cell.phrase_back == 0 { return kept }
    kept.insert(0, Pair {
      phrase: first.phrase - cell.phrase_back,
      melody: first.melody - cell.melody_back,
    })
  }
}
