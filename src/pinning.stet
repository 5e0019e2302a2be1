// Gives each pinned example its pin, and shares out the other tunes among the rest.
part proofs/pinning

import ./controls { are_controls, has_no_controls, Likeness, max_examples, NoControls, profile_of }
import ./melody { are_named_apart, has_distinct_names, Melody, Name }
import ./tune {
  are_copies, copying_is_mutual, Fingerprinted, has_distinct_tunes, is_first_copy, TuneSet,
}

pub type Pins = Map<Name, Fingerprinted>  // each control, by its example's name

// Returns a control for each example. A refusal names, in their order, the examples that are unlike
// their pins, and the fewest of the unpinned.
pub fn choose(
  examples: [Frozen<Melody>],
  pins: Pins,
  candidates: [Frozen<Melody>],
  likeness: Likeness,
) -> List<Frozen<Melody>> {
  require examples.size <= max_examples, are_named_apart(examples)
  proved require are_pins_for(pins, examples), are_pins_among(pins, candidates)
  claim if succeeds {
    are_pinned_controls(examples, pins, candidates, likeness, result)
      and are_first_copies_or_pins(examples, pins, candidates, result)
  } else if has_distinct_names(candidates) {
    has_no_pinned_controls(examples, pins, candidates, likeness)
  }

  free = TuneSet(pins.values()).leave_out_of(candidates)
  unpinned = examples.filter(example => not pins.has(example.name))
  chosen = controls.choose(unpinned, free, likeness) catch left {
    proof no_way_round_pins(examples, pins, candidates, unpinned, free, likeness)
    fail refusal(examples, pins, likeness, left.examples)
  }

  if examples.any(example => is_unlike_pin(example.value, pins, likeness)) {
    fail refusal(examples, pins, likeness, [])
  }

  all = examples.map(
    example => pins.get(example.name)?.melody else chosen[position(unpinned, example)]
  )
  proof pins_and_others_make_a_set(
    examples, pins, candidates, unpinned, free, likeness, chosen, all,
  )
  all
}

fn is_unlike_pin(example: Melody, pins: Pins, likeness: Likeness) -> Bool {
  pins.get(example.name) is some(pin)
    and not likeness.allows(profile_of(example), profile_of(pin.melody.value))
}

fn refusal(
  examples: [Frozen<Melody>],
  pins: Pins,
  likeness: Likeness,
  left_over: [Name],
) -> NoControls {
  unserved = examples.filter(example => {
    left_over.has(example.name) or is_unlike_pin(example.value, pins, likeness)
  })

  NoControls { examples: unserved.map(example => example.name) }
}

fn position(examples: [Frozen<Melody>], example: Frozen<Melody>) -> Size {
  claim result < examples.size and examples[result].name == example.name

  examples.find_where(other => other.name == example.name) else panic("it's one of them")
}

// ## What the claims mean

// Each pin belongs to one of these examples.
spec fn are_pins_for(pins: Pins, examples: [Frozen<Melody>]) -> Bool {
  every name, _ in pins {
    any example in examples { example.name == name }
  }
}

// Each pin is the one candidate of its name, and no two are the same tune.
pub spec fn are_pins_among(pins: Pins, candidates: [Frozen<Melody>]) -> Bool {
  every example, pin in pins {
    candidates.has(pin.melody)
      and (every candidate in candidates {
        candidate.name != pin.melody.name or candidate == pin.melody
      })
      and every other, its_pin in pins {
        other == example or not are_copies(its_pin.melody.notes, pin.melody.notes)
      }
  }
}

// These keep every rule for controls, and each pinned example has its pin.
pub spec fn are_pinned_controls(
  examples: [Frozen<Melody>],
  pins: Pins,
  candidates: [Frozen<Melody>],
  likeness: Likeness,
  controls: [Frozen<Melody>],
) -> Bool {
  are_controls(examples, candidates, likeness, controls) and every i, example in examples {
    if pins.get(example.name) is some(pin) { controls[i] == pin.melody }
  }
}

pub spec fn has_no_pinned_controls(
  examples: [Frozen<Melody>],
  pins: Pins,
  candidates: [Frozen<Melody>],
  likeness: Likeness,
) -> Bool {
  every controls: List<Frozen<Melody>> {
    not are_pinned_controls(examples, pins, candidates, likeness, controls)
  }
}

// Each control that isn't pinned goes by its tune's first name among the candidates.
pub spec fn are_first_copies_or_pins(
  examples: [Frozen<Melody>],
  pins: Pins,
  candidates: [Frozen<Melody>],
  controls: [Frozen<Melody>],
) -> Bool {
  controls.size == examples.size and every i, control in controls {
    pins.has(examples[i].name) or is_first_copy(candidates, control)
  }
}

pub spec fn are_pins_without(was: Pins, example: Name, now: Pins) -> Bool {
  not now.has(example)
    and every other: Name { other == example or now.get(other) == was.get(other) }
}
