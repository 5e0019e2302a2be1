// Finds the passage of a melody that's closest to a phrase.
//
// A match links some of the phrase's notes to some of the melody's, in order. These are the kept
// notes, and from each to the next, the phrase's motion has to agree with the melody's. The
// rest are altered. Since a motion reaches over the altered notes, one wrong note counts just once.
part proofs/matching

import ./matcher { are_arrivals, Matcher, NoteSet, NoteSets }
import ./melody { Note }
import ./pattern { agree, is_same_contour, max_tolerance, motion, Pattern, Query, Tolerance }

// A note of the phrase and a note of the melody, by their positions from 0.
pub data Link { phrase: Size, melody: Size }

// ## What a match is

pub spec fn is_inside(pattern: Pattern, notes: [Note], link: Link) -> Bool {
  link.phrase < pattern.motions.size and link.melody < notes.size
}

pub spec fn can_follow(pattern: Pattern, notes: [Note], from: Link, to: Link) -> Bool {
  from.phrase < to.phrase
    and from.melody < to.melody
    and is_inside(pattern, notes, to)
    and agree(
      motion(pattern.mode, notes, from.melody, to.melody),
      pattern.motions[from.phrase][to.phrase],
    )
}

pub spec fn is_match(pattern: Pattern, notes: [Note], kept: [Link]) -> Bool {
  kept.size > 0
    and (every link in kept { is_inside(pattern, notes, link) })
    and every i in 1..kept.size { can_follow(pattern, notes, kept[i - 1], kept[i]) }
}

// The notes between two kept links are changed as far as both sides have them, and the remainder
// are missing or extra.
pub spec fn altered_between(from: Link, to: Link) -> Int {
  max(to.phrase - from.phrase, to.melody - from.melody) - 1
}

// How many notes are altered after the first kept one, in a phrase of `size` notes.
pub spec fn altered_after_first(size: Int, kept: [Link]) -> Int {
  match kept {
    [] => 0
    [last] => size - 1 - last.phrase
    [first, second, ..] => altered_between(first, second) + altered_after_first(size, kept[1..])
  }
}

pub spec fn altered_count(size: Int, kept: [Link]) -> Int {
  if kept.size == 0 { size } else { kept[0].phrase + altered_after_first(size, kept) }
}

// Whether every way of matching the phrase to the melody alters at least `count` notes.
pub spec fn needs_at_least(pattern: Pattern, notes: [Note], count: Int) -> Bool {
  every kept: List<Link> {
    if is_match(pattern, notes, kept) { altered_count(pattern.motions.size, kept) >= count }
  }
}

pub spec fn lacks_phrase(pattern: Pattern, notes: [Note]) -> Bool {
  needs_at_least(pattern, notes, pattern.tolerance + 1)
}

// The size of a leap never decides a match by contour, whether it's the phrase's or the melody's.
pub proof fn leaps_are_ignored(
  query: Query,
  other: Query,
  notes: [Note],
  others: [Note],
  kept: [Link],
) {
  require query.mode == :contour and other.mode == :contour
  require is_same_contour(query.phrase, other.phrase) and is_same_contour(notes, others)

  claim if is_match(Pattern(query), notes, kept) { is_match(Pattern(other), others, kept) }
}

// ## The search

// A grid has an item for each note of the melody. `grid[note][cost]` holds the phrase's notes that
// can be kept with that one, with at most `cost` notes altered before them.
type Grid = List<NoteSets>

// Returns the kept links of the match that alters the fewest notes, or none if that's over the
// tolerance. Of equally close ones, it's the one whose last kept note comes first in the melody.
pub fn closest_match(matcher: Matcher, notes: [Note]) -> List<Link>? {
  spec pattern = matcher.pattern
  claim if result is none { lacks_phrase(pattern, notes) }
  claim if result is some(kept) {
    is_match(pattern, notes, kept)
      and altered_count(pattern.size(), kept) <= pattern.tolerance
      and needs_at_least(pattern, notes, altered_count(pattern.size(), kept))
  }

  grid = fill_grid(matcher, notes)
  (last, total) = best_ending(matcher.pattern, notes, grid)
  proof no_match_beats_the_endings(pattern, notes, grid, total)
  trace_back(matcher.pattern, notes, grid, try last, total)
}

fn fill_grid(matcher: Matcher, notes: [Note]) -> Grid {
  claim is_filled(matcher.pattern, notes, result)

  var grid: Grid = []
  for at in 0..notes.size {
    invariant grid.size == at and is_exact(matcher.pattern, notes, grid)

    grid.push(next_sets(matcher, notes, grid))
  }

  grid
}

// Returns the grid's item for the first note that it doesn't have yet.
fn next_sets(matcher: Matcher, notes: [Note], grid: [NoteSets]) -> NoteSets {
  spec pattern = matcher.pattern
  proved require grid.size < notes.size
  claim every cost in 0..pattern.tolerance + 1 {
    every row in 0..pattern.motions.size {
      has_bit(result[cost], row)
        == can_reach(pattern, notes, grid, Link { phrase: row, melody: grid.size }, cost)
    }
  }

  Pattern { mode, tolerance, .. } = matcher.pattern
  var sets = openings
  proof openings_are_the_first_notes()
  for gap in 0..min(tolerance + 1, grid.size) {
    invariant every cost in 0..tolerance + 1 {
      every row in 0..pattern.motions.size {
        has_bit(sets[cost], row)
          == (row <= cost or any from: Link {
            from.melody >= grid.size - gap
              and leads_to(
                pattern,
                notes,
                grid,
                from,
                Link { phrase: row, melody: grid.size },
                cost,
              )
          })
      }
    }

    earlier = grid.size - gap - 1
    arrivals = matcher.arrivals(motion(mode, notes, earlier, grid.size))
    proof bits_follow_the_links(pattern, notes, grid, gap, arrivals)
    add_followers(edit sets, grid[earlier], arrivals, gap, tolerance)
  }

  sets
}

// Any link can be the first that's kept, if the phrase's earlier notes are all altered.
const openings: NoteSets = [0x1, 0x3, 0x7, 0xf, 0x1f, 0x3f, 0x7f, 0xff, 0x1ff]

// Adds the links that can follow those of an earlier note, over `melody_gap` notes of the melody.
// A shift moves each of the phrase's notes on past a gap, and `arrivals` keeps those that agree.
fn add_followers(
  edit sets: NoteSets,
  earlier: NoteSets,
  arrivals: NoteSets,
  melody_gap: Tolerance,
  tolerance: Tolerance,
) {
  claim has_followers(old sets, sets, earlier, arrivals, melody_gap, tolerance, tolerance + 1)

  for phrase_gap in 0..tolerance + 1 {
    altered = max(phrase_gap, melody_gap)
    for cost in altered..tolerance + 1 {
      sets[cost] |= (earlier[cost - altered] <<% (phrase_gap + 1)) & arrivals[phrase_gap]
    }
  }
}

inline fn has_link(grid: [NoteSets], link: Link, cost: Int) -> Bool {
  cost >= 0 and (grid[link.melody][cost] >> link.phrase) & 1 == 1
}

// Returns the last kept link of the closest match and the number of notes that it alters, or else
// none and one more than the tolerance.
fn best_ending(pattern: Pattern, notes: [Note], grid: [NoteSets]) -> (Link?, Int) {
  proved require grid.size == notes.size
  claim endings_cost_at_least(pattern, notes, grid, result.1)
  claim if result.0 is some(last) {
    result.1 <= pattern.tolerance and is_ending(pattern, notes, grid, last, result.1)
  } else {
    result.1 == pattern.tolerance + 1
  }

  for total in 0..pattern.tolerance + 1 {
    for at in 0..notes.size {
      for cost in 0..total + 1 {
        last = Link { phrase: pattern.size() - 1 - (total - cost), melody: at }
        if has_link(grid, last, cost) { return (last, total) }
      }
    }
  }

  (none, pattern.tolerance + 1)
}

fn trace_back(
  pattern: Pattern,
  notes: [Note],
  grid: [NoteSets],
  last: Link,
  total: Int,
) -> List<Link> {
  proved require is_filled(pattern, notes, grid)
  proved require total <= pattern.tolerance and is_ending(pattern, notes, grid, last, total)
  claim is_match(pattern, notes, result) and altered_count(pattern.size(), result) <= total

  var kept: List<Link> = [last], cost = total - (pattern.size() - 1 - last.phrase)
  while kept[0].phrase > cost {
    invariant is_match(pattern, notes, kept) and cost <= total and is_in(grid, kept[0], cost)
    invariant cost + altered_after_first(pattern.size(), kept) == total

    (from, from_cost) = step_back(pattern, notes, grid, kept[0], cost)
    kept.insert(0, from)
    cost = from_cost
  }

  kept
}

// Returns a link that put `to` in the grid, and that link's cost.
fn step_back(
  pattern: Pattern,
  notes: [Note],
  grid: [NoteSets],
  to: Link,
  cost: Tolerance,
) -> (Link, Int) {
  proved require grid.size == notes.size and is_inside(pattern, notes, to)
  proved require any from: Link { leads_to(pattern, notes, grid, from, to, cost) }
  claim leads_to(pattern, notes, grid, result.0, to, cost)
    and result.1 == cost - altered_between(result.0, to)
  claim never panics

  for phrase in max(to.phrase - cost - 1, 0)..to.phrase {
    invariant every from: Link {
      from.phrase >= phrase or not leads_to(pattern, notes, grid, from, to, cost)
    }

    for melody in max(to.melody - cost - 1, 0)..to.melody {
      from = Link { phrase, melody }
      from_cost = cost + 1 - max(to.phrase - phrase, to.melody - melody)
      if has_link(grid, from, from_cost)
          and agree(
            motion(pattern.mode, notes, melody, to.melody),
            pattern.motions[phrase][to.phrase],
          ) {
        return (from, from_cost)
      }
    }
  }

  panic("a link in the grid starts a match or follows another")
}
