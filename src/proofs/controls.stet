// Why leaving out copies never causes a refusal: each control could be swapped for its first copy.
part of controls

proof fn copies_are_no_help(
  examples: [Frozen<Melody>],
  candidates: [Frozen<Melody>],
  firsts: [Frozen<Melody>],
  likeness: Likeness,
) {
  require has_distinct_names(firsts), every melody in candidates { has_copy(firsts, melody.notes) }
  require has_no_controls(examples, firsts, likeness)

  claim has_no_controls(examples, candidates, likeness)

  prove every controls: List<Frozen<Melody>> {
    not are_controls(examples, candidates, likeness, controls)
  } by {
    if are_controls(examples, candidates, likeness, controls) {
      firsts_can_stand_in(examples, candidates, firsts, likeness, controls)
    }
  }
}

proof fn firsts_can_stand_in(
  examples: [Frozen<Melody>],
  candidates: [Frozen<Melody>],
  firsts: [Frozen<Melody>],
  likeness: Likeness,
  controls: List<Frozen<Melody>>,
) {
  require has_distinct_names(firsts), every melody in candidates { has_copy(firsts, melody.notes) }
  require are_controls(examples, candidates, likeness, controls)

  claim not has_no_controls(examples, firsts, likeness)

  spec swapped = controls.map(control => copy_among(firsts, control))

  // Each control has a stand-in, which is its first copy.
  prove every i, control in controls {
    firsts.has(swapped[i]) and are_copies(swapped[i].notes, control.notes)
  }

  // A copy suits the same examples.
  prove every i, control in controls {
    profile_of(swapped[i].value) == profile_of(control.value)
  } by {
    copies_have_one_profile(swapped[i].value, control.value)  // Transposing keeps the range.
  }

  // If two stand-ins were one tune, their controls would be too.
  prove every i in 0..controls.size {
    every j in 0..i {
      swapped[j].name != swapped[i].name and not are_copies(swapped[j].notes, swapped[i].notes)
    }
  } by {
    if are_copies(swapped[j].notes, swapped[i].notes) {
      copies_of_one_are_copies(swapped[j].notes, swapped[i].notes, controls[j].notes)

      // Now both controls are copies of one stand-in.
      copies_of_one_are_copies(swapped[i].notes, controls[j].notes, controls[i].notes)
    }

    if swapped[j] == swapped[i] {
      // Both controls are copies of the stand-in that they share.
      copies_of_one_are_copies(swapped[i].notes, controls[j].notes, controls[i].notes)
    }
  }

  prove are_controls(examples, firsts, likeness, swapped)
}

spec fn copy_among(melodies: [Frozen<Melody>], melody: Frozen<Melody>) -> Frozen<Melody> {
  claim if has_copy(melodies, melody.notes) {
    melodies.has(result) and are_copies(result.notes, melody.notes)
  }

  for other in melodies {
    if are_copies(other.notes, melody.notes) { return other }
  }

  melody
}

proof fn copies_have_one_profile(one: Melody, other: Melody) {
  require are_copies(one.notes, other.notes)

  claim profile_of(one) == profile_of(other)

  // Every pitch moves by the same amount, so the lowest and the highest stay as far apart.
  spec shift = other.notes[0].pitch - one.notes[0].pitch
  prove every i, note in one.notes { other.notes[i].pitch == note.pitch + shift }
}
