// Looks up where a phrase makes a motion, so that a search can try all of its notes at once.
import ./pattern { agree, max_tolerance, Pattern, turn }

pub type NoteSet = u64  // It has a bit for each note of the phrase.

// A set for each number of altered notes, from 0 to the largest tolerance.
pub type NoteSets = [NoteSet; max_tolerance + 1]

pub type Matcher {
  pub readonly pattern: Pattern,
  by_motion: Map<Int, NoteSets>,
  otherwise: NoteSets,  // for a motion that the phrase doesn't make
}
  claim every heard: Int {
    are_arrivals(@pattern, heard, @by_motion.get(heard) else @otherwise)
  }

pub fn Matcher.new(pattern: Pattern) -> Matcher {
  claim result.pattern == pattern

  var by_motion = Map<Int, NoteSets>()
  for made in motions_in_reach(pattern) {
    invariant every heard, sets in by_motion { are_arrivals(pattern, heard, sets) }

    by_motion[made] = find_arrivals(pattern, made)
  }

  Matcher { pattern, by_motion, otherwise: find_arrivals(pattern, none) }
}

// Item `gap` has the notes that the phrase reaches by a motion that agrees with `heard`, and that
// passes over `gap` notes.
pub fn Matcher.arrivals(self, heard: Int) -> NoteSets {
  claim are_arrivals(@pattern, heard, result)

  @by_motion.get(heard) else @otherwise
}

// Returns `turn`, and each motion that the phrase makes over no more notes than may be altered.
fn motions_in_reach(pattern: Pattern) -> Set<Int> {
  claim result.has(turn) and every gap in 0..pattern.tolerance + 1 {
    every to in gap + 1..pattern.motions.size { result.has(pattern.motions[to - gap - 1][to]) }
  }

  var motions = Set.of([turn])
  for gap in 0..pattern.tolerance + 1 {
    for to in gap + 1..pattern.size() { motions.add(pattern.motions[to - gap - 1][to]) }
  }

  motions
}

// `heard` is none for a motion that the phrase doesn't make.
fn find_arrivals(pattern: Pattern, heard: Int?) -> NoteSets {
  claim every gap in 0..pattern.tolerance + 1 {
    every to in gap + 1..pattern.motions.size {
      has_bit(result[gap], to) == is_heard(heard, pattern.motions[to - gap - 1][to])
    }
  }

  var sets: NoteSets = [0; max_tolerance + 1]
  for gap in 0..pattern.tolerance + 1 {
    var set: NoteSet = 0
    for to in gap + 1..pattern.size() {
      invariant every bit in 0..64 {
        has_bit(set, bit)
          == (gap < bit < to and is_heard(heard, pattern.motions[bit - gap - 1][bit]))
      }

      agrees = is_heard(heard, pattern.motions[to - gap - 1][to])
      set |= if agrees { u64(1) <<% to } else { 0 }
    }

    sets[gap] = set
  }

  sets
}

fn is_heard(heard: Int?, made: Int) -> Bool {
  if heard is some(known) { agree(known, made) } else { made == turn }
}

pub spec fn are_arrivals(pattern: Pattern, heard: Int, sets: NoteSets) -> Bool {
  every gap in 0..pattern.tolerance + 1 {
    every to in gap + 1..pattern.motions.size {
      has_bit(sets[gap], to) == agree(heard, pattern.motions[to - gap - 1][to])
    }
  }
}
