// What a researcher may choose about a session's set. Changing a choice discards the controls, and
// repeating one changes nothing.
part of session

// ## Ruling out

// Vetoes all of these melodies, or fails and vetoes none.
pub fn Session.veto(edit self, names: [Name]) {
  claim if fails { identical(self, old self) } else { @is_after_veto(old self, names) }
  claim if every name in names { (old @exclusions).vetoes.has(name) } {
    succeeds and identical(self, old self)
  } else {
    fails or @controls is none
  }

  melodies = @melodies_named(names)
  if names.all(name => @exclusions.vetoes.has(name)) { return }

  var wider = copy @exclusions
  for at, melody in melodies {
    invariant every name: Name {
      wider.vetoes.has(name)
        == (@exclusions.vetoes.has(name) or any i in 0..at { melodies[i].name == name })
    }

    wider.vetoes[melody.name] = Fingerprinted(melody)
  }

  @exclude(wider)
}

pub fn Session.unveto(edit self, name: Name) {
  claim succeeds == (old @exclusions).vetoes.has(name)
  claim if fails {
    identical(self, old self)
  } else {
    @is_after_unveto(old self, name) and @controls is none
  }

  if @exclusions.vetoes.swap_remove(name) is none { fail Rejection.not_chosen }
  @controls = none
}

// `melodies` are the set's examples and controls, as they were in its version.
pub fn Session.avoid(edit self, set: Name, melodies: [Frozen<Melody>]) {
  claim if fails { identical(self, old self) } else { @is_after_avoid(old self, set) }
  claim if (old @exclusions).avoided.has(set) {
    succeeds and identical(self, old self)
  } else if succeeds {
    @controls is none and @avoids(set, melodies)
  }

  if @exclusions.avoided.has(set) { return }

  var wider = copy @exclusions
  wider.avoided[set] = melodies.map(melody => Fingerprinted(melody))
  @exclude(wider)
}

pub fn Session.unavoid(edit self, set: Name) {
  claim succeeds == (old @exclusions).avoided.has(set)
  claim if fails {
    identical(self, old self)
  } else {
    @is_after_unavoid(old self, set) and @controls is none
  }

  if @exclusions.avoided.swap_remove(set) is none { fail Rejection.not_chosen }
  @controls = none
}

fn Session.exclude(edit self, take wider: Exclusions) {
  proved require every name, vetoed in wider.vetoes {
    vetoed.melody.name == name and @results.has_searched(vetoed.melody.value)
  }

  claim if fails {
    identical(self, old self)
  } else {
    identical(@exclusions, wider)
      and @has_position_examples_and_pins_of(old self)
      and @controls is none
  }

  ruled_out = wider.tunes()
  if @examples.any(example => ruled_out.has(example.melody.notes)) { fail Rejection.in_use }
  if @pins.any((_, pin) => ruled_out.has(pin.melody.notes)) { fail Rejection.in_use }
  if wider.vetoes.size > max_vetoes { fail Rejection.too_many_choices }
  if wider.avoided.size > max_avoided_sets { fail Rejection.too_many_choices }

  @exclusions = wider
  @controls = none
}

// ## Pinning

// The likeness isn't known yet, so it's only checked when controls are asked for.
pub fn Session.pin(edit self, example: Name, name: Name) {
  claim if fails { identical(self, old self) } else { @is_after_pin(old self, example, name) }
  claim if (old @pins).get(example)?.melody.name == name {
    succeeds and identical(self, old self)
  } else {
    fails or @controls is none
  }

  if not @examples.any(hit => hit.melody.name == example) { fail Rejection.not_selected }
  if @pins.get(example)?.melody.name == name { return }

  [control] = @melodies_named([name]) else panic("a version has no name twice")
  prove @results.has_searched(control.value) and control.name == name
  prove every other in @results.others { other.name != name or other == control }
  if @results.hits.any(hit => hit.melody.name == name) { fail Rejection.has_phrase }
  prove @results.others.has(control)
  if @exclusions.tunes().has(control.notes) { fail RuledOut { names: [name] } }
  other_pins = @pins.filter((pinned, _) => pinned != example)
  if TuneSet(other_pins.values()).has(control.notes) { fail Rejection.in_use }

  prove every pinned, pin in @pins {
    pinned == example or not are_copies(pin.melody.notes, control.notes)
  }

  proof copying_is_mutual()
  @pins[example] = Fingerprinted(control)
  @controls = none
}

pub fn Session.unpin(edit self, example: Name) {
  claim succeeds == (old @pins).has(example)
  claim if fails {
    identical(self, old self)
  } else {
    @is_after_unpin(old self, example) and @controls is none
  }

  if @pins.swap_remove(example) is none { fail Rejection.not_chosen }
  @controls = none
}

// ## Finding melodies

// Returns each of these melodies once, as it is in the session's version.
fn Session.melodies_named(self, names: [Name]) -> List<Frozen<Melody>> {
  claim if succeeds {
    every name in names {
      any melody in result { melody.name == name }
    }
  } else {
    any name in names {
      every melody: Frozen<Melody> {
        melody.name != name or not @results.has_searched(melody.value)
      }
    }
  }

  claim if succeeds {
    every melody: Frozen<Melody> {
      result.has(melody) == (@results.has_searched(melody.value) and names.has(melody.name))
    }
  }

  wanted = Set.of(names)
  hits = @results.hits.filter(hit => wanted.has(hit.melody.name)).map(hit => hit.melody)
  others = @results.others.filter(other => wanted.has(other.name))
  melodies = hits + others
  prove every melody: Frozen<Melody> {
    melodies.has(melody) == (@results.has_searched(melody.value) and names.has(melody.name))
  }

  found = Set.of(melodies.map(melody => melody.name))
  prove every melody in melodies { found.has(melody.name) }
  if not names.all(name => found.has(name)) { fail Rejection.no_melody }
  melodies
}

// ## What the claims mean

// Each of these says that one choice has been made or taken back, and that the cursor, the examples
// and the other choices are as they were.

pub spec fn Session.is_after_veto(self, was: Session, names: [Name]) -> Bool {
  @has_position_examples_and_pins_of(was)
    and identical(@exclusions.avoided, was.exclusions.avoided)
    and every name: Name {
      @exclusions.vetoes.has(name) == (was.exclusions.vetoes.has(name) or names.has(name))
    }
}

pub spec fn Session.is_after_unveto(self, was: Session, unvetoed: Name) -> Bool {
  @has_position_examples_and_pins_of(was)
    and identical(@exclusions.avoided, was.exclusions.avoided)
    and every name: Name {
      @exclusions.vetoes.has(name) == (was.exclusions.vetoes.has(name) and name != unvetoed)
    }
}

pub spec fn Session.is_after_avoid(self, was: Session, set: Name) -> Bool {
  @exclusions.avoided.has(set) and @differs_only_in_avoiding(was, set)
}

pub spec fn Session.is_after_unavoid(self, was: Session, set: Name) -> Bool {
  not @exclusions.avoided.has(set) and @differs_only_in_avoiding(was, set)
}

pub spec fn Session.is_after_pin(self, was: Session, example: Name, control: Name) -> Bool {
  @pins.get(example)?.melody.name == control and @differs_only_in_pin(was, example)
}

pub spec fn Session.is_after_unpin(self, was: Session, example: Name) -> Bool {
  not @pins.has(example) and @differs_only_in_pin(was, example)
}

// Whether just these melodies are what it avoids under that set's name.
pub spec fn Session.avoids(self, set: Name, melodies: [Frozen<Melody>]) -> Bool {
  @exclusions.avoided.get(set) is some(members) and members.map(member => member.melody) == melodies
}

spec fn Session.has_position_examples_and_pins_of(self, was: Session) -> Bool {
  @position == was.position and @examples == was.examples and identical(@pins, was.pins)
}

spec fn Session.differs_only_in_avoiding(self, was: Session, set: Name) -> Bool {
  @has_position_examples_and_pins_of(was)
    and identical(@exclusions.vetoes, was.exclusions.vetoes)
    and every other: Name {
      other == set or @exclusions.avoided.get(other) == was.exclusions.avoided.get(other)
    }
}

spec fn Session.differs_only_in_pin(self, was: Session, example: Name) -> Bool {
  @position == was.position
    and @examples == was.examples
    and identical(@exclusions, was.exclusions)
    and every other: Name { other == example or @pins.get(other) == was.pins.get(other) }
}
