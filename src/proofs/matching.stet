// Why the search is right. Each cell's cost is reached by a real chain of kept pairs (`is_sound`),
// and no chain within the tolerance reaches it for less (`is_extended_before`).
part of matching

spec fn has_shape(pattern: Pattern, notes: [Note], grid: Grid) -> Bool {
  grid.size == pattern.motions.size and every row in 0..grid.size { grid[row].size == notes.size }
}

spec fn cost_at(grid: Grid, pair: Pair) -> Int { grid[pair.phrase][pair.melody].cost }

// The cost of a match whose last kept pair is this cell.
spec fn total_at(pattern: Pattern, grid: Grid, row: Int, column: Int) -> Int {
  grid[row][column].cost + pattern.motions.size - 1 - row
}

// The cell either starts a match, or follows the cell that it points to.
spec fn is_explained(pattern: Pattern, notes: [Note], grid: Grid, row: Int, column: Int) -> Bool {
  cell = grid[row][column]
  if cell.phrase_back == 0 { return cell.cost == row }

  (from_row, from_column) = (row - cell.phrase_back, column - cell.melody_back)
  cell.cost <= row
    and from_row >= 0
    and 0 <= from_column < column
    and agree(motion(pattern.mode, notes, from_column, column), pattern.motions[from_row][row])
    and grid[from_row][from_column].cost + max(cell.phrase_back, cell.melody_back) - 1 <= cell.cost
}

spec fn is_sound(pattern: Pattern, notes: [Note], grid: Grid) -> Bool {
  has_shape(pattern, notes, grid) and every row in 0..grid.size {
    every column in 0..notes.size { is_explained(pattern, notes, grid, row, column) }
  }
}

// No cost has gone up, and those down to `last_row` haven't changed.
spec fn only_improves_below(
  pattern: Pattern,
  notes: [Note],
  before: Grid,
  after: Grid,
  last_row: Int,
) -> Bool {
  every row in 0..pattern.motions.size {
    every column in 0..notes.size {
      after[row][column].cost <= before[row][column].cost
        and (row > last_row or after[row][column].cost == before[row][column].cost)
    }
  }
}

// `from` has been offered to each pair in the columns before `column`, and in that one above `row`.
spec fn is_extended(
  pattern: Pattern,
  notes: [Note],
  grid: Grid,
  from: Pair,
  column: Int,
  row: Int,
) -> Bool {
  every to: Pair {
    if can_follow(pattern, notes, from, to)
        and (to.melody < column or (to.melody == column and to.phrase < row))
        and cost_at(grid, from) + altered_between(from, to) <= pattern.tolerance {
      cost_at(grid, to) <= cost_at(grid, from) + altered_between(from, to)
    }
  }
}

// Each cell above `row`, or in it and before `column`, has been offered to all that can follow it.
spec fn is_extended_before(
  pattern: Pattern,
  notes: [Note],
  grid: Grid,
  row: Int,
  column: Int,
) -> Bool {
  every from: Pair {
    if is_inside(pattern, notes, from)
        and (from.phrase < row or (from.phrase == row and from.melody < column)) {
      is_extended(pattern, notes, grid, from, notes.size, 0)
    }
  }
}

spec fn endings_cost_at_least(pattern: Pattern, grid: Grid, columns: Int, total: Int) -> Bool {
  every row in 0..pattern.motions.size {
    every column in 0..columns { total_at(pattern, grid, row, column) >= total }
  }
}

spec fn is_ending(pattern: Pattern, notes: [Note], grid: Grid, last: Pair?, total: Int) -> Bool {
  pair = last else return total == pattern.tolerance + 1
  is_inside(pattern, notes, pair)
    and total <= pattern.tolerance
    and total == total_at(pattern, grid, pair.phrase, pair.melody)
}

proof fn no_match_beats_the_endings(pattern: Pattern, notes: [Note], grid: Grid, total: Int) {
  require is_sound(pattern, notes, grid),
    is_extended_before(pattern, notes, grid, pattern.size(), 0)
  require total <= pattern.tolerance + 1, endings_cost_at_least(pattern, grid, notes.size, total)

  claim needs_at_least(pattern, notes, total)

  prove every kept: List<Pair> {
    if is_match(pattern, notes, kept) { altered_count(pattern.size(), kept) >= total }
  } by {
    follow_the_match(pattern, notes, grid, total, kept)
  }
}

proof fn follow_the_match(pattern: Pattern, notes: [Note], grid: Grid, total: Int, kept: [Pair]) {
  require has_shape(pattern, notes, grid),
    is_extended_before(pattern, notes, grid, pattern.size(), 0)
  require total <= pattern.tolerance + 1, endings_cost_at_least(pattern, grid, notes.size, total)
  require is_match(pattern, notes, kept)

  claim altered_after_first(pattern.size(), kept) >= 0
  claim cost_at(grid, kept[0]) + altered_after_first(pattern.size(), kept) >= total

  if kept.size > 1 { follow_the_match(pattern, notes, grid, total, kept[1..]) }
}
