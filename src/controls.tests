import ./melody { Note, Pitch }
import ./pinning { Pins }
import ./tune { Fingerprinted }
import ./samples { numbered_tune }

type SmallLength = Int where 2 <= it <= 7
type SmallRange = Int where 0 <= it <= 5
data Shape { length: SmallLength, range: SmallRange }
type FewShapes = List<Shape> where it.size <= 4
type SomeShapes = List<Shape> where it.size <= 7

// Makes a melody that's named by `prefix` and `number`. Each number gives a different tune.
fn tune(prefix: Str, number: Size, length: Size, range: Pitch) -> Frozen<Melody> {
  var pitches: List<Pitch> = List.filled(length, 0)
  pitches[1] = range
  Frozen.of(numbered_tune("{prefix}{number}", pitches, number))
}

fn tunes(prefix: Str, shapes: [Shape]) -> List<Frozen<Melody>> {
  List.filled_by(shapes.size, i => tune(prefix, i, shapes[i].length, shapes[i].range))
}

fn chosen(
  examples: [Frozen<Melody>],
  candidates: [Frozen<Melody>],
  percent: Percent,
  semitones: Semitones,
) -> Text {
  likeness = Likeness { length_percent: percent, range_semitones: semitones }
  controls = choose(examples, candidates, likeness) catch e {
    return "none for {e.examples.join(" ")}"
  }

  controls.map(it => it.name).join(" ")
}

test "the limits are inclusive, and a percentage is of the example's length" {
  for (length, range) in [(18, 12), (22, 12), (20, 10), (20, 14)] {
    expect chosen([tune("e", 0, 20, 12)], [tune("c", 0, length, range)], 10, 2) == "c0"
  }

  for (length, range) in [(17, 12), (23, 12), (20, 9), (20, 15)] {
    expect chosen([tune("e", 0, 20, 12)], [tune("c", 0, length, range)], 10, 2) == "none for e0"
  }

  expect chosen([tune("e", 0, 18, 12)], [tune("c", 0, 20, 12)], 10, 2) == "none for e0"
}

test "an example gives up its nearest candidate if another needs it" {
  examples = [tune("e", 0, 10, 5), tune("e", 1, 10, 4)]
  expect chosen(examples, [tune("c", 0, 10, 5), tune("c", 1, 10, 6)], 0, 1) == "c1 c0"
}

test "two examples can't share the only candidate" {
  examples = [tune("e", 0, 10, 5), tune("e", 1, 10, 4)]
  expect chosen(examples, [tune("c", 0, 10, 4)], 0, 1) == "none for e0"
  expect chosen(examples[..1], [], 100, 127) == "none for e0"
}

// Tries every way of giving the examples different candidates.
fn least_total(examples: [Shape], candidates: [Shape], percent: Int, semitones: Int) -> Int? {
  example = examples.first() else return 0
  var totals = List<Int>()
  for i, candidate in candidates {
    (notes, steps) =
      ((candidate.length - example.length).abs(), (candidate.range - example.range).abs())
    if notes > example.length * percent / 100 or steps > semitones { continue }
    rest = least_total(examples[1..], candidates[..i] + candidates[i + 1..], percent, semitones)
    if rest is some(total) { totals.push(total + notes + steps) }
  }

  totals.min()
}

test "controls are found whenever they exist, with the smallest total gap" (
  examples: FewShapes,
  candidates: SomeShapes,
  percent: Percent,
  semitones: SmallRange,
) {
  wanted = tunes("e", examples)
  offered = tunes("c", candidates)
  best = least_total(examples, candidates, percent, semitones)
  controls = choose(wanted, offered, Likeness {
    length_percent: percent,
    range_semitones: semitones,
  }) catch _ {
    expect best is none
    return
  }

  var total = 0
  for i, control in controls {
    total += gap(profile_of(wanted[i].value), profile_of(control.value))
  }

  expect best == total
}

// Tries every way of leaving examples out.
fn fewest_left_over(examples: [Shape], candidates: [Shape], semitones: Int) -> Int {
  if least_total(examples, candidates, 50, semitones) is not none { return 0 }
  var fewest = examples.size
  for i in 0..examples.size {
    fewest =
      min(fewest, 1 + fewest_left_over(examples[..i] + examples[i + 1..], candidates, semitones))
  }

  fewest
}

test "a refusal names the fewest examples that have to be dropped" (
  examples: FewShapes,
  candidates: FewShapes,
  semitones: SmallRange,
) {
  reply = chosen(tunes("e", examples), tunes("c", candidates), 50, semitones)
  var rest = List<Shape>()
  for i, example in examples {
    if not reply.words().has("e{i}") { rest.push(example) }
  }

  expect fewest_left_over(rest, candidates, semitones) == 0
  expect examples.size - rest.size == fewest_left_over(examples, candidates, semitones)
}

// Each of `picks` pins an example to a candidate, unless either has been picked already.
test "around any pins, the rest are the nearest overall, or the fewest of them are named" (
  examples: FewShapes,
  candidates: SomeShapes,
  picks: List<(u8, u8)>,
  semitones: SmallRange,
) {
  if examples.is_empty() or candidates.is_empty() { return }
  wanted = tunes("e", examples)
  offered = tunes("c", candidates)
  var pins = Pins(), picked = Set<Int>(), unlike = Set<Name>()
  for (one, other) in picks.first_items(3) {
    (i, j) = (one % examples.size, other % candidates.size)
    if pins.has(wanted[i].name) or not picked.add(j) { continue }
    pins[wanted[i].name] = Fingerprinted(offered[j])
    if least_total([examples[i]], [candidates[j]], 50, semitones) is none {
      unlike.add(wanted[i].name)
    }
  }

  var unpinned = List<Shape>(), free = List<Shape>()
  for i, shape in examples {
    if not pins.has(wanted[i].name) { unpinned.push(shape) }
  }

  for j, shape in candidates {
    if not picked.has(j) { free.push(shape) }
  }

  likeness = Likeness { length_percent: 50, range_semitones: semitones }
  controls = pinning.choose(wanted, pins, offered, likeness) catch left {
    expect not left.examples.is_empty() and left.examples.is_sorted()
    expect Set.of(left.examples.filter(name => pins.has(name))) == unlike
    expect left.examples.size - unlike.size == fewest_left_over(unpinned, free, semitones)
    return
  }

  var total = 0
  for i, control in controls {
    if pins.get(wanted[i].name) is some(pin) {
      expect control == pin.melody
    } else {
      total += gap(profile_of(wanted[i].value), profile_of(control.value))
    }
  }

  expect unlike.is_empty() and least_total(unpinned, free, 50, semitones) == total
}

type Shift = Int where 0 <= it <= 122
type Tempo = Int where 1 <= it <= 100_000
data Load { tune: u8, shift: Shift, tempo: Tempo }
type Loads = List<Load> where it.size <= 30

// The tests above show that the answer without copies is right.
test "later copies change nothing, in any key or tempo and however many there are" (
  examples: FewShapes,
  candidates: SomeShapes,
  loads: Loads,
  percent: Percent,
  semitones: SmallRange,
) {
  if candidates.is_empty() { return }
  originals = tunes("c", candidates)
  var all = List<Frozen<Melody>>(), firsts = List<Frozen<Melody>>(), loaded = Set<Int>()
  for i, load in loads {
    number = load.tune % originals.size
    notes = originals[number].notes.map(note => Note {
      pitch: note.pitch + load.shift,
      ticks: note.ticks * load.tempo,
    })

    melody = Frozen.of(Melody { name: "m{loads.size - i}", notes })
    all.push(melody)
    if loaded.add(number) { firsts.push(melody) }
  }

  wanted = tunes("e", examples)
  expect chosen(wanted, all, percent, semitones) == chosen(wanted, firsts, percent, semitones)
}
