// Gives each pinned example its pin, and shares out the other tunes among the rest.
import ./controls { Likeness, max_examples, NoControls, profile_of }
import ./melody { Melody, Name }
import ./tune { Fingerprinted, TuneSet }

pub type Pins = Map<Name, Fingerprinted>  // each control, by its example's name

pub fn pinned_tunes(pins: Pins) -> TuneSet {
  var tunes = TuneSet()
  for _, pin in pins { tunes.add(pin) }
  tunes
}

// Returns a control for each example. A refusal names, in their order, the examples that are unlike
// their pins, and the fewest of the unpinned.
pub fn choose(
  examples: [Frozen<Melody>],
  pins: Pins,
  candidates: [Frozen<Melody>],
  likeness: Likeness,
) -> List<Frozen<Melody>> {
  require examples.size <= max_examples

  taken = pinned_tunes(pins)
  free = candidates.filter(candidate => not taken.has(candidate.notes))
  unpinned = examples.filter(example => not pins.has(example.name))
  chosen = controls.choose(unpinned, free, likeness) catch left {
    fail refusal(examples, pins, likeness, left.examples)
  }

  if examples.any(example => is_unlike_pin(example.value, pins, likeness)) {
    fail refusal(examples, pins, likeness, [])
  }

  examples.map(example => pins.get(example.name)?.melody else chosen[position(unpinned, example)])
}

fn is_unlike_pin(example: Melody, pins: Pins, likeness: Likeness) -> Bool {
  pins.get(example.name) is some(pin)
    and not likeness.allows(profile_of(example), profile_of(pin.melody.value))
}

fn refusal(
  examples: [Frozen<Melody>],
  pins: Pins,
  likeness: Likeness,
  left_over: [Name],
) -> NoControls {
  unserved = examples.filter(example => {
    left_over.has(example.name) or is_unlike_pin(example.value, pins, likeness)
  })

  NoControls { examples: unserved.map(example => example.name) }
}

fn position(examples: [Frozen<Melody>], example: Frozen<Melody>) -> Size {
  examples.find_where(other => other.name == example.name) else panic("it's one of them")
}
