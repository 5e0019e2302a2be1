// Gives each example a control of its own, of similar length and range.
part proofs/controls

import graph
import ./allotment { Candidate, Problem }
import ./melody { has_distinct_names, max_notes, Melody, Name }
import ./tune {
  are_copies, copies_of_one_are_copies, distinct_picks_are_distinct_tunes, first_copies, has_copy,
  has_distinct_tunes, is_first_copy,
}

pub const max_examples = 256

pub type Percent = Int where 0 <= it <= 100
pub type Semitones = Int where 0 <= it <= 127

// How far a control may differ from its example. The percentage is of the example's length.
pub data Likeness { length_percent: Percent, range_semitones: Semitones }

// A melody's number of notes, and the distance from its lowest pitch to its highest.
pub data Profile { length: Size, range: Semitones }

// These examples were left over when as many as possible had a control.
pub data NoControls { examples: List<Name> }

// This is more than the gaps of a whole set can add up to, so the cheapest assignment is one that
// has the fewest dissimilar pairs.
const dissimilar_cost = max_examples * (max_notes + 127) + 1

pub fn profile_of(melody: Melody) -> Profile {
  claim result.length == melody.notes.size
  claim every a in melody.notes {
    every b in melody.notes { a.pitch - b.pitch <= result.range }
  }

  claim any a in melody.notes {
    any b in melody.notes { a.pitch - b.pitch == result.range }
  }

  lowest = melody.notes.min_by(note => note.pitch) else panic("a melody has a note")
  highest = melody.notes.max_by(note => note.pitch) else panic("a melody has a note")
  Profile { length: melody.notes.size, range: highest.pitch - lowest.pitch }
}

pub fn Likeness.allows(self, example: Profile, control: Profile) -> Bool {
  spec leeway = example.length * @length_percent / 100
  claim result
    == (example.length - leeway <= control.length <= example.length + leeway
      and example.range - @range_semitones <= control.range <= example.range + @range_semitones)

  (control.length - example.length).abs() * 100 <= @length_percent * example.length
    and (control.range - example.range).abs() <= @range_semitones
}

// A note of length counts as much as a semitone of range.
fn gap(example: Profile, control: Profile) -> Int {
  (control.length - example.length).abs() + (control.range - example.range).abs()
}

// Returns a candidate for each example, counting a tune and its copies as one. It fails only if
// that can't be done, and of all the ways to do it, takes one with the smallest total gap.
pub fn choose(
  examples: [Frozen<Melody>],
  candidates: [Frozen<Melody>],
  likeness: Likeness,
) -> List<Frozen<Melody>> {
  require examples.size <= max_examples
  claim if succeeds { are_controls(examples, candidates, likeness, result) }
  claim if succeeds {
    every control in result { is_first_copy(candidates, control) }
  }

  claim if fails and has_distinct_names(candidates) {
    has_no_controls(examples, candidates, likeness)
  }

  firsts = first_copies(candidates)
  problem = Problem {
    wanted: examples.map(example => profile_of(example.value)),
    offered: firsts.map(melody => Candidate { melody, profile: profile_of(melody.value) }),
    likeness,
  }

  proposal = assign(problem.wanted, problem.offered.map(candidate => candidate.profile), likeness)
  chosen = allotment.settle(problem, proposal)
  prove every others: List<Frozen<Melody>> {
    if are_controls(examples, firsts, likeness, others) { allotment.is_solution(problem, others) }
  }

  prove if has_distinct_names(candidates) and has_no_controls(examples, firsts, likeness) {
    has_no_controls(examples, candidates, likeness)
  } by {
    copies_are_no_help(examples, candidates, firsts, likeness)
  }

  var controls = List<Frozen<Melody>>(), unmatched = List<Name>()
  for i, choice in chosen {
    invariant if unmatched.is_empty() {
      controls.size == i
        and every j in 0..i { chosen[j] is some(control) and control.melody == controls[j] }
    } else {
      chosen.has(none)
    }

    if choice is some(control) {
      controls.push(control.melody)
    } else {
      unmatched.push(examples[i].name)
    }
  }

  if not unmatched.is_empty() { fail NoControls { examples: unmatched } }
  proof distinct_picks_are_distinct_tunes(firsts, controls)
  controls
}

// Each example has a candidate that's like it, and no two of those are the same tune.
pub spec fn are_controls(
  examples: [Frozen<Melody>],
  candidates: [Frozen<Melody>],
  likeness: Likeness,
  controls: [Frozen<Melody>],
) -> Bool {
  controls.size == examples.size
    and has_distinct_names(controls)
    and has_distinct_tunes(controls)
    and every i, control in controls {
      candidates.has(control)
        and likeness.allows(profile_of(examples[i].value), profile_of(control.value))
    }
}

pub spec fn has_no_controls(
  examples: [Frozen<Melody>],
  candidates: [Frozen<Melody>],
  likeness: Likeness,
) -> Bool {
  every controls: List<Frozen<Melody>> {
    not are_controls(examples, candidates, likeness, controls)
  }
}

// Returns an index into `offered` for each example, as far as they go round. Giving each its
// nearest candidate in turn wouldn't do, since that may be the only one that suits a later example.
fn assign(wanted: [Profile], offered: [Profile], likeness: Likeness) -> List<Size?> {
  columns = shortlist(wanted, offered, likeness)
  costs = wanted.flat_map(example => columns.map(index => cost(example, offered[index], likeness)))
  graph.min_cost_assignment(wanted.size, columns.size, costs)
    .map(choice => choice.map(column => columns[column]))
}

fn cost(example: Profile, control: Profile, likeness: Likeness) -> u32 {
  u32(if likeness.allows(example, control) { gap(example, control) } else { dissimilar_cost })
}

// With n examples, the others can take at most n - 1 of an example's nearest n candidates. So it
// never needs one that's further away.
fn shortlist(wanted: [Profile], offered: [Profile], likeness: Likeness) -> List<Size> {
  var indexes = Set<Size>()
  for example in wanted {
    var similar = List<Size>()
    for index, candidate in offered {
      if likeness.allows(example, candidate) { similar.push(index) }
    }

    similar.sort_by_int(index => gap(example, offered[index]))
    indexes.extend(similar.first_items(wanted.size))
  }

  indexes.keys()
}
