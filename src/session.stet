// A session is one search of one version of the corpus. It has a cursor over its hits, the examples
// that have been selected from them, the researcher's choices, and the examples' controls.
part choices, retry, proofs/session

import ./controls { Likeness, max_examples, profile_of }
import ./corpus { Corpus, Version }
import ./exclusions { Exclusions, max_avoided_sets, max_vetoes, RuledOut }
import ./matching { lacks_phrase }
import ./melody { has_distinct_names, Melody, Name }
import ./pattern { Pattern, Query }
import ./pinning {
  are_first_copies_or_pins, are_pinned_controls, are_pins_among, are_pins_without,
  has_no_pinned_controls, Pins,
}
import ./rejection { Rejection }
import ./search { Hit, is_distance, Results }
import ./sets { Member, Pairing, StimulusSet }
import ./tune { are_copies, copying_is_mutual, Fingerprinted, TuneSet }

// There's a melody for each example, in the same order.
pub data Controls { likeness: Likeness, melodies: List<Frozen<Melody>> }

pub type Session {
  pub readonly version: Version,
  pub readonly query: Query,
  pub readonly results: Frozen<Results>,
  pub readonly position: Size = 0,        // the number of hits that the cursor has passed
  pub readonly examples: List<Hit> = [],  // in the order of the hits
  pub readonly exclusions: Exclusions = Exclusions {},
  pub readonly pins: Pins = Map(),
  // none until they're asked for, and after the examples or the choices change
  pub readonly controls: Controls? = none,
}
  claim @results.pattern == Pattern(@query)
  claim @position <= @results.hits.size
  claim every example in @examples { @results.hits.has(example) }
  claim @examples == @results.hits.filter(hit => has_name(@examples, hit.melody.name))
  claim every example in @examples {
    is_distance(@results.pattern, example.melody.notes, example.distance)
  }
  claim every example in @examples { not @exclusions.rule_out(example.melody.notes) }
  claim every name, vetoed in @exclusions.vetoes {
    vetoed.melody.name == name and @results.has_searched(vetoed.melody.value)
  }
  claim are_pins_among(@pins, @results.others)
  claim every example, pin in @pins {
    has_name(@examples, example) and not @exclusions.rule_out(pin.melody.notes)
  }
  claim if @controls is some(chosen) {
    are_pinned_controls(
      melodies_of(@examples),
      @pins,
      @results.others,
      chosen.likeness,
      chosen.melodies,
    )
      and are_first_copies_or_pins(melodies_of(@examples), @pins, @results.others, chosen.melodies)
      and every control in chosen.melodies {
        lacks_phrase(@results.pattern, control.notes) and not @exclusions.rule_out(control.notes)
      }
  }
  // Claims give README.md's limits as numbers, so that a slip in one of the code's constants fails
  // a proof.
  claim @examples.size <= 256
  claim @exclusions.vetoes.size <= 500 and @exclusions.avoided.size <= 50
  claim every method { @has_search_of(old self) }

// ## What the claims mean

pub spec fn Session.has_search_of(self, other: Session) -> Bool {
  @version == other.version and @query == other.query and @results == other.results
}

pub spec fn Session.has_choices_of(self, other: Session) -> Bool {
  identical(@exclusions, other.exclusions) and identical(@pins, other.pins)
}

// Whether the hits and the candidates for controls are, between them, just the melodies of the
// session's version, and no two of the candidates have one name.
pub spec fn Session.is_search_of(self, corpus: Corpus) -> Bool {
  @version <= corpus.version
    and every melody: Melody {
      corpus.has(@version, melody) == @results.has_searched(melody)
    }
    and (not corpus.is_valid() or has_distinct_names(@results.others))
}

pub spec fn has_name(hits: [Hit], name: Name) -> Bool {
  any hit in hits { hit.melody.name == name }
}

spec fn melodies_of(hits: [Hit]) -> [Frozen<Melody>] { hits.map(hit => hit.melody) }

// Each of these four is a command's effect. choices.stet has those of the choices.

pub spec fn Session.is_after_next(self, was: Session, count: Int) -> Bool {
  @position == min(was.position + count, was.results.hits.size)
    and @examples == was.examples
    and @controls == was.controls
    and @has_choices_of(was)
}

pub spec fn Session.is_after_select(self, was: Session, names: [Name]) -> Bool {
  @position == was.position and @has_choices_of(was) and every name: Name {
    has_name(@examples, name) == (has_name(was.examples, name) or names.has(name))
  }
}

pub spec fn Session.is_after_drop(self, was: Session, dropped: Name) -> Bool {
  @position == was.position
    and identical(@exclusions, was.exclusions)
    and are_pins_without(was.pins, dropped, @pins)
    and every name: Name {
      has_name(@examples, name) == (has_name(was.examples, name) and name != dropped)
    }
}

pub spec fn Session.is_after_controls(self, was: Session, likeness: Likeness) -> Bool {
  @position == was.position
    and @examples == was.examples
    and @has_choices_of(was)
    and @controls?.likeness == likeness
}

// ## The search and its cursor

// `melodies` are those of the corpus at `version`. The session never searches the corpus again.
pub fn Session.new(query: Query, version: Version, melodies: [Frozen<Melody>]) -> Session {
  claim result.query == query and result.version == version
  claim result.results.value == search.search(Pattern(query), melodies)
  claim every melody: Melody {
    result.results.has_searched(melody) == any given in melodies { given.value == melody }
  }

  claim if has_distinct_names(melodies) { has_distinct_names(result.results.others) }
  claim result.position == 0 and result.examples.is_empty() and result.controls is none
  claim result.pins.is_empty()
  claim result.exclusions.vetoes.is_empty() and result.exclusions.avoided.is_empty()

  Session { version, query, results: Frozen.of(search.search(Pattern(query), melodies)) }
}

pub fn Session.remaining(self) -> Size { @results.hits.size - @position }

pub fn Session.advance(edit self, count: Size) {
  require count <= @remaining()
  claim @is_after_next(old self, count)

  @position += count
}

// ## Examples

// Selects all of these melodies, or fails and selects none. Any hit that isn't ruled out may be
// selected, whether or not the cursor has reached it.
pub fn Session.select(edit self, names: [Name]) {
  claim if fails { identical(self, old self) } else { @is_after_select(old self, names) }
  claim (fails :not_a_match) == any name in names { not has_name(@results.hits, name) }

  // This says 256 and not `max_examples`, so that it checks that constant too.
  claim if fails {
    fails :not_a_match
      or (any hit in @results.hits {
        names.has(hit.melody.name) and @exclusions.rule_out(hit.melody.notes)
      })
      or @results.hits.count(
        hit => names.has(hit.melody.name) or has_name(@examples, hit.melody.name)
      ) > 256
  }

  // It keeps the controls only if none of the names is new.
  claim if every name in names { has_name(old @examples, name) } {
    succeeds and identical(self, old self)
  } else {
    fails or @controls is none
  }

  var wanted = names_of(@examples)
  if names.all(name => wanted.has(name)) { return }
  wanted.extend(names)

  examples = @results.hits.filter(hit => wanted.has(hit.melody.name))
  found = names_of(examples)
  if not names.all(name => found.has(name)) { fail Rejection.not_a_match }

  barred = names_ruled_out(examples, @exclusions)
  if names.any(name => barred.has(name)) {
    fail RuledOut { names: Set.of(names.filter(name => barred.has(name))).keys() }
  }

  if examples.size > max_examples { fail Rejection.too_many_examples }

  @examples = examples
  @controls = none
}

pub fn Session.drop(edit self, name: Name) {
  claim succeeds == has_name(old @examples, name)
  claim if fails { identical(self, old self) } else { @is_after_drop(old self, name) }
  claim if succeeds {
    @examples == (old @examples).filter(example => example.melody.name != name)
      and @controls is none
  }

  if not @examples.any(example => example.melody.name == name) { fail Rejection.not_selected }
  spec was = @examples
  @examples.retain(example => example.melody.name != name)
  proof dropping_keeps_order(@results.hits, was, @examples, name)
  @pins.swap_remove(name)
  @controls = none
}

fn names_of(hits: [Hit]) -> Set<Name> {
  claim every name: Name { result.has(name) == has_name(hits, name) }

  Set.of(hits.map(hit => hit.melody.name))
}

fn names_ruled_out(hits: [Hit], exclusions: Exclusions) -> Set<Name> {
  claim every name: Name {
    result.has(name) == any hit in hits {
      hit.melody.name == name and exclusions.rule_out(hit.melody.notes)
    }
  }

  ruled_out = exclusions.tunes()
  names_of(hits.filter(hit => ruled_out.has(hit.melody.notes)))
}

// ## Controls

// Returns this session with new controls for all of its examples.
pub fn Session.with_controls(self, likeness: Likeness) -> Session {
  claim if succeeds {
    result.has_search_of(self) and result.is_after_controls(self, likeness)
  }

  // It refuses only if there are no examples, or its choices leave no way to give each a different
  // tune. `is_search_of` shows that the candidates' names are distinct.
  claim if fails and has_distinct_names(@results.others) {
    @examples.is_empty()
      or has_no_pinned_controls(
        melodies_of(@examples),
        @pins,
        @exclusions.spared(@results.others),
        likeness,
      )
  }

  if @examples.is_empty() { fail Rejection.no_examples }
  candidates = @exclusions.tunes().leave_out_of(@results.others)
  melodies = pinning.choose(@examples.map(example => example.melody), @pins, candidates, likeness)
  Session { ..self, controls: Controls { likeness, melodies } }
}

// Returns the set as it would be committed.
pub fn Session.to_set(self) -> StimulusSet {
  claim succeeds == (@controls is not none)
  claim if succeeds {
    result.version == @version and result.query == @query and result.pairs.size == @examples.size
  }

  // No control is used twice.
  claim if succeeds {
    every i in 0..result.pairs.size {
      every j in 0..i { result.pairs[i].control.name != result.pairs[j].control.name }
    }
  }

  // Each example has the set's phrase, and its control is like it and lacks that phrase.
  claim if succeeds and @controls is some(chosen) {
    result.likeness == chosen.likeness and every i, pair in result.pairs {
      describes(pair.example, @examples[i].melody.value)
        and is_distance(Pattern(result.query), @examples[i].melody.notes, pair.distance)
        and describes(pair.control, chosen.melodies[i].value)
        and lacks_phrase(Pattern(result.query), chosen.melodies[i].notes)
        and result.likeness.allows(pair.example.profile, pair.control.profile)
    }
  }

  // Nothing in it is ruled out, and each pin is there under the name that was given.
  claim if succeeds and @controls is some(chosen) {
    every i, pair in result.pairs {
      not @exclusions.rule_out(@examples[i].melody.notes)
        and not @exclusions.rule_out(chosen.melodies[i].notes)
        and pair.is_pinned == @pins.has(pair.example.name)
    }
  }

  claim if succeeds {
    every example, pin in @pins {
      any pair in result.pairs {
        pair.example.name == example and describes(pair.control, pin.melody.value)
      }
    }
  }

  // It records just the session's vetoes and avoided sets.
  claim if succeeds {
    result.vetoes.is_sorted() and result.avoided.is_sorted() and every name: Name {
      result.vetoes.has(name) == @exclusions.vetoes.has(name)
        and result.avoided.has(name) == @exclusions.avoided.has(name)
    }
  }

  Controls { likeness, melodies } = @controls else fail Rejection.controls_needed
  pairs = List.filled_by(@examples.size, i => Pairing {
    example: member(@examples[i].melody.value),
    distance: @examples[i].distance,
    control: member(melodies[i].value),
    is_pinned: @pins.has(@examples[i].melody.name),
  })

  avoided = @exclusions.avoided.keys().sorted()
  vetoes = @exclusions.vetoes.keys().sorted()
  StimulusSet { version: @version, query: @query, likeness, pairs, avoided, vetoes }
}

spec fn describes(listed: Member, melody: Melody) -> Bool {
  listed.name == melody.name and listed.profile == profile_of(melody)
}

fn member(melody: Melody) -> Member { Member { name: melody.name, profile: profile_of(melody) } }
