// Why the search is right. The grid has a link at some cost exactly if a match can start there, or
// get there from another link in the grid.
part of matching

spec fn can_reach(pattern: Pattern, notes: [Note], grid: [NoteSets], to: Link, cost: Int) -> Bool {
  to.phrase <= cost or any from: Link { leads_to(pattern, notes, grid, from, to, cost) }
}

spec fn leads_to(
  pattern: Pattern,
  notes: [Note],
  grid: [NoteSets],
  from: Link,
  to: Link,
  cost: Int,
) -> Bool {
  can_follow(pattern, notes, from, to) and is_in(grid, from, cost - altered_between(from, to))
}

spec fn is_in(grid: [NoteSets], link: Link, cost: Int) -> Bool {
  link.melody < grid.size
    and 0 <= cost <= max_tolerance
    and has_bit(grid[link.melody][cost], link.phrase)
}

// The grid is right as far as it goes.
spec fn is_exact(pattern: Pattern, notes: [Note], grid: [NoteSets]) -> Bool {
  grid.size <= notes.size and every link: Link {
    every cost in 0..pattern.tolerance + 1 {
      if link.phrase < pattern.motions.size and link.melody < grid.size {
        is_in(grid, link, cost) == can_reach(pattern, notes, grid, link, cost)
      }
    }
  }
}

spec fn is_filled(pattern: Pattern, notes: [Note], grid: [NoteSets]) -> Bool {
  grid.size == notes.size and is_exact(pattern, notes, grid)
}

// Whether the grid has this as the last kept link of a match that alters `total` notes.
spec fn is_ending(
  pattern: Pattern,
  notes: [Note],
  grid: [NoteSets],
  last: Link,
  total: Int,
) -> Bool {
  is_inside(pattern, notes, last)
    and is_in(grid, last, total - (pattern.motions.size - 1 - last.phrase))
}

spec fn endings_cost_at_least(
  pattern: Pattern,
  notes: [Note],
  grid: [NoteSets],
  total: Int,
) -> Bool {
  every last: Link {
    every less in 0..total { not is_ending(pattern, notes, grid, last, less) }
  }
}

proof fn no_match_beats_the_endings(pattern: Pattern, notes: [Note], grid: [NoteSets], total: Int) {
  require is_filled(pattern, notes, grid)
  require total <= pattern.tolerance + 1, endings_cost_at_least(pattern, notes, grid, total)

  claim needs_at_least(pattern, notes, total)

  prove every kept: List<Link> {
    if is_match(pattern, notes, kept) { altered_count(pattern.size(), kept) >= total }
  } by {
    follow_the_match(pattern, notes, grid, total, kept, kept[0].phrase)
  }
}

proof fn follow_the_match(
  pattern: Pattern,
  notes: [Note],
  grid: [NoteSets],
  total: Int,
  kept: [Link],
  cost: Int,
) {
  require is_filled(pattern, notes, grid)
  require total <= pattern.tolerance + 1, endings_cost_at_least(pattern, notes, grid, total)
  require is_match(pattern, notes, kept)
  require cost > pattern.tolerance or is_in(grid, kept[0], cost)

  claim cost + altered_after_first(pattern.size(), kept) >= total

  if kept.size > 1 {
    spec next_cost = cost + altered_between(kept[0], kept[1])
    follow_the_match(pattern, notes, grid, total, kept[1..], next_cost)
  }
}

// ## The grid's bits

// Whether the phrase's note `row` follows one in `earlier`, over these gaps and at this cost.
spec fn follows(
  earlier: NoteSets,
  arrivals: NoteSets,
  phrase_gap: Int,
  melody_gap: Int,
  row: Int,
  cost: Int,
) -> Bool {
  altered = max(phrase_gap, melody_gap)
  altered <= cost
    and has_bit(earlier[cost - altered], row - phrase_gap - 1)
    and has_bit(arrivals[phrase_gap], row)
}

// Whether `now` is `was`, with the notes added that follow over fewer than `gaps` of the phrase's.
spec fn has_followers(
  was: NoteSets,
  now: NoteSets,
  earlier: NoteSets,
  arrivals: NoteSets,
  melody_gap: Int,
  tolerance: Int,
  gaps: Int,
) -> Bool {
  every cost in 0..tolerance + 1 {
    every row in 0..64 {
      has_bit(now[cost], row)
        == (has_bit(was[cost], row) or any phrase_gap in 0..gaps {
          follows(earlier, arrivals, phrase_gap, melody_gap, row, cost)
        })
    }
  }
}

proof fn bits_follow_the_links(
  pattern: Pattern,
  notes: [Note],
  grid: [NoteSets],
  gap: Size,
  arrivals: NoteSets,
) {
  require gap < grid.size < notes.size

  spec earlier = grid.size - gap - 1

  require are_arrivals(pattern, motion(pattern.mode, notes, earlier, grid.size), arrivals)

  claim every cost in 0..pattern.tolerance + 1 {
    every row in 0..pattern.motions.size {
      every phrase_gap in 0..pattern.tolerance + 1 {
        if follows(grid[earlier], arrivals, phrase_gap, gap, row, cost) {
          from = Link { phrase: row - phrase_gap - 1, melody: earlier }
          leads_to(pattern, notes, grid, from, Link { phrase: row, melody: grid.size }, cost)
        }
      }
    }
  }
}

proof fn openings_are_the_first_notes() {
  claim every cost in 0..max_tolerance + 1 {
    every row in 0..64 { has_bit(openings[cost], row) == (row <= cost) }
  }
}
