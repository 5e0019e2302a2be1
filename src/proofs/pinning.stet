// Why the unpinned examples can be served by themselves, from the tunes that aren't pinned.
part of pinning

// Whether `unpinned` and `free` are what's left of the examples and the candidates.
spec fn is_remainder(
  examples: [Frozen<Melody>],
  pins: Pins,
  candidates: [Frozen<Melody>],
  unpinned: [Frozen<Melody>],
  free: [Frozen<Melody>],
) -> Bool {
  has_distinct_names(examples)
    and has_distinct_names(unpinned)
    and (every example in unpinned { examples.has(example) and not pins.has(example.name) })
    and every melody: Frozen<Melody> {
      free.has(melody)
        == (candidates.has(melody)
          and every _, pin in pins { not are_copies(pin.melody.notes, melody.notes) })
    }
}

proof fn pins_and_others_make_a_set(
  examples: [Frozen<Melody>],
  pins: Pins,
  candidates: [Frozen<Melody>],
  unpinned: [Frozen<Melody>],
  free: [Frozen<Melody>],
  likeness: Likeness,
  chosen: [Frozen<Melody>],
  all: [Frozen<Melody>],
) {
  require is_remainder(examples, pins, candidates, unpinned, free), are_pins_among(pins, candidates)
  require are_controls(unpinned, free, likeness, chosen), all.size == examples.size
  require every i, example in examples {
    if pins.get(example.name) is some(pin) {
      all[i] == pin.melody
        and likeness.allows(profile_of(example.value), profile_of(pin.melody.value))
    } else {
      any k in 0..unpinned.size { unpinned[k] == example and all[i] == chosen[k] }
    }
  }

  claim are_pinned_controls(examples, pins, candidates, likeness, all)

  copying_is_mutual()
  prove every i in 0..all.size {
    every j in 0..i { not are_copies(all[j].notes, all[i].notes) }
  }

  prove has_distinct_names(all)
}

// Any set with these pins would give the unpinned examples controls from the free tunes.
proof fn no_way_round_pins(
  examples: [Frozen<Melody>],
  pins: Pins,
  candidates: [Frozen<Melody>],
  unpinned: [Frozen<Melody>],
  free: [Frozen<Melody>],
  likeness: Likeness,
) {
  require is_remainder(examples, pins, candidates, unpinned, free), are_pins_for(pins, examples)

  claim if has_no_controls(unpinned, free, likeness) {
    has_no_pinned_controls(examples, pins, candidates, likeness)
  }

  prove every controls: List<Frozen<Melody>> {
    if are_pinned_controls(examples, pins, candidates, likeness, controls) {
      not has_no_controls(unpinned, free, likeness)
    }
  } by {
    the_unpinned_are_served(examples, pins, candidates, unpinned, free, likeness, controls)
  }
}

proof fn the_unpinned_are_served(
  examples: [Frozen<Melody>],
  pins: Pins,
  candidates: [Frozen<Melody>],
  unpinned: [Frozen<Melody>],
  free: [Frozen<Melody>],
  likeness: Likeness,
  controls: List<Frozen<Melody>>,
) {
  require is_remainder(examples, pins, candidates, unpinned, free), are_pins_for(pins, examples)
  require are_pinned_controls(examples, pins, candidates, likeness, controls)

  claim not has_no_controls(unpinned, free, likeness)

  copying_is_mutual()
  spec places = unpinned.map(example => examples.find(example) else 0)
  prove every k, place in places {
    0 <= place < examples.size and examples[place] == unpinned[k]
  }

  spec theirs = places.map(place => controls[place])

  // None of these is a pinned tune, since a pinned example has each of those.
  prove every control in theirs { free.has(control) }
  prove are_controls(unpinned, free, likeness, theirs)
}
