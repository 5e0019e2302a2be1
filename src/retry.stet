// Carries a session's work over to another search of the same version.
part of session

// Something that stayed behind. A dropped example's pin goes without saying.
pub type Loss = dropped(example: Name) | unpinned(example: Name, control: Name)

// Returns a new session for `query`, with as much of this one's work as still keeps the rules.
// `melodies` are those of this session's version.
pub fn Session.retried(self, query: Query, melodies: [Frozen<Melody>]) -> Session {
  claim result.query == query and result.is_retry_of(self)
  claim result.results.value == search.search(Pattern(query), melodies)
  claim every melody: Melody {
    result.results.has_searched(melody) == any given in melodies { given.value == melody }
  }

  claim if has_distinct_names(melodies) { has_distinct_names(result.results.others) }

  // It has the controls just if asking for them again would give the same ones.
  claim if result.controls is some(kept) {
    result.with_controls(kept.likeness) returns again and again.controls == kept
  }

  claim if @controls is some(chosen) and result.with_controls(chosen.likeness) returns again {
    if again.controls == chosen { result.controls == chosen }
  }

  var session = Session(query, @version, melodies)
  session.inherit_exclusions(self)
  session.inherit_examples(self)
  session.inherit_pins(self)
  session.inherit_controls(self)
  session
}

// Returns what this session lacks of `earlier`'s examples and pins, in the examples' order.
pub fn Session.losses_since(self, earlier: Session) -> List<Loss> {
  claim every example: Name {
    result.has(:dropped(example))
      == (has_name(earlier.examples, example) and not has_name(@examples, example))
  }

  claim every example: Name {
    every control: Name {
      result.has(:unpinned(example, control))
        == (earlier.pins.get(example)?.melody.name == control
          and has_name(@examples, example)
          and not @pins.has(example))
    }
  }

  kept = names_of(@examples)
  earlier.examples.filter_map(hit => {
    example = hit.melody.name
    if not kept.has(example) { return Loss.dropped(example) }
    pin = try earlier.pins.get(example)
    if @pins.has(example) { none } else { Loss.unpinned(example, pin.melody.name) }
  })
}

fn Session.inherit_exclusions(edit self, earlier: Session) {
  proved require @examples.is_empty() and @pins.is_empty() and @controls is none
  claim identical(self, Session { ..old self, exclusions: earlier.exclusions })

  @check_version_has(earlier.exclusions.vetoes.values())
  @exclusions = earlier.exclusions
}

fn Session.inherit_examples(edit self, earlier: Session) {
  proved require @examples.is_empty() and @controls is none
  claim @has_examples_from(earlier)
  claim @position == old @position and @has_choices_of(old self) and @controls is none

  matches = names_of(@results.hits)
  names = earlier.examples.map(example => example.melody.name).filter(name => matches.has(name))
  @select(names) catch _ { panic("they were examples under the same exclusions") }
}

// A pin stays behind with its example, and also if a looser search finds the phrase in its control.
fn Session.inherit_pins(edit self, earlier: Session) {
  proved require identical(@exclusions, earlier.exclusions) and @controls is none
  claim @has_pins_from(earlier)
  claim identical(self, Session { ..old self, pins: @pins })

  @check_version_has(earlier.pins.values())
  (examples, matches) = (names_of(@examples), names_of(@results.hits))
  @pins = earlier.pins.filter((example, pin) => {
    examples.has(example) and not matches.has(pin.melody.name)
  })
}

// Another tolerance has other candidates. A looser one may find the phrase in a control, and a
// stricter one may offer a nearer tune. So the controls are kept only if they'd be chosen again,
// or else their set couldn't be made again from what it records.
fn Session.inherit_controls(edit self, earlier: Session) {
  proved require @controls is none
  claim identical(self, Session { ..old self, controls: @controls })
  claim @controls is none or @controls == earlier.controls
  claim if @controls is some(kept) {
    (old self).with_controls(kept.likeness) returns again and again.controls == kept
  }

  claim if earlier.controls is some(chosen)
      and (old self).with_controls(chosen.likeness) returns again {
    if again.controls == chosen { @controls == chosen }
  }

  chosen = earlier.controls else return

  // This only saves time. Fewer examples would get fewer controls, which can't be the same ones.
  if @examples.size < earlier.examples.size { return }

  again = @with_controls(chosen.likeness) catch _ { return }  // There are too few candidates now.
  if again.controls == chosen { @controls = chosen }
}

// A version never changes, but a session can't tell where its melodies came from. So this checks
// that each of these is still the one melody of its name.
fn Session.check_version_has(self, carried: [Fingerprinted]) {
  claim every one in carried {
    @results.has_searched(one.melody.value)
      and every other in @results.others { other.name != one.melody.name or other == one.melody }
  }

  found = @melodies_named(carried.map(one => one.melody.name)) catch _ {
    panic("a version never loses a melody")
  }

  if carried.any(one => found.any(it => it.name == one.melody.name and it != one.melody)) {
    panic("a version never changes a melody")
  }
}

// ## What the claims mean

// Whether this starts at the top of the same version, with all of `earlier`'s vetoes and avoided
// sets, those of its examples and pins that still can be, and its controls or none.
pub spec fn Session.is_retry_of(self, earlier: Session) -> Bool {
  @version == earlier.version
    and @position == 0
    and identical(@exclusions, earlier.exclusions)
    and @has_examples_from(earlier)
    and @has_pins_from(earlier)
    and (@controls is none or @controls == earlier.controls)
}

spec fn Session.has_examples_from(self, earlier: Session) -> Bool {
  every name: Name {
    has_name(@examples, name)
      == (has_name(earlier.examples, name) and has_name(@results.hits, name))
  }
}

spec fn Session.has_pins_from(self, earlier: Session) -> Bool {
  every example: Name {
    if earlier.pins.get(example) is some(pin)
        and has_name(@examples, example)
        and not has_name(@results.hits, pin.melody.name) {
      @pins.get(example) == pin
    } else {
      not @pins.has(example)
    }
  }
}
