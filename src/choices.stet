// What a researcher may choose about a session's set. Changing a choice discards the controls, and
// repeating one changes nothing.
part of session

// ## Ruling out

// Vetoes all of these melodies, or fails and vetoes none.
pub fn Session.veto(edit self, names: [Name]) {
  melodies = @melodies_named(names)
  if names.all(name => @exclusions.vetoes.has(name)) { return }

  var wider = copy @exclusions
  for melody in melodies { wider.vetoes[melody.name] = Fingerprinted(melody) }
  @exclude(wider)
}

pub fn Session.unveto(edit self, name: Name) {
  if @exclusions.vetoes.swap_remove(name) is none { fail Rejection.not_chosen }
  @controls = none
}

// `melodies` are the set's examples and controls, as they were in its version.
pub fn Session.avoid(edit self, set: Name, melodies: [Frozen<Melody>]) {
  if @exclusions.avoided.has(set) { return }

  var wider = copy @exclusions
  wider.avoided[set] = melodies.map(melody => Fingerprinted(melody))
  @exclude(wider)
}

pub fn Session.unavoid(edit self, set: Name) {
  if @exclusions.avoided.swap_remove(set) is none { fail Rejection.not_chosen }
  @controls = none
}

fn Session.exclude(edit self, take wider: Exclusions) {
  ruled_out = wider.tunes()
  if @examples.any(example => ruled_out.has(example.melody.notes)) { fail Rejection.in_use }
  if @pins.any((_, pin) => ruled_out.has(pin.melody.notes)) { fail Rejection.in_use }
  if wider.vetoes.size > max_vetoes { fail Rejection.too_many_choices }
  if wider.avoided.size > max_avoided_sets { fail Rejection.too_many_choices }

  @exclusions = wider
  @controls = none
}

// ## Pinning

// The likeness isn't known yet, so it's only checked when controls are asked for.
pub fn Session.pin(edit self, example: Name, name: Name) {
  if not @examples.any(hit => hit.melody.name == example) { fail Rejection.not_selected }
  if @pins.get(example)?.melody.name == name { return }

  [control] = @melodies_named([name]) else panic("a version has no name twice")
  if @results.hits.any(hit => hit.melody.name == name) { fail Rejection.has_phrase }
  if @exclusions.tunes().has(control.notes) { fail RuledOut { names: [name] } }
  other_pins = @pins.filter((pinned, _) => pinned != example)
  if pinned_tunes(other_pins).has(control.notes) { fail Rejection.in_use }

  @pins[example] = Fingerprinted(control)
  @controls = none
}

pub fn Session.unpin(edit self, example: Name) {
  if @pins.swap_remove(example) is none { fail Rejection.not_chosen }
  @controls = none
}

// ## Finding melodies

// Returns each of these melodies once, as it is in the session's version.
fn Session.melodies_named(self, names: [Name]) -> List<Frozen<Melody>> {
  wanted = Set.of(names)
  melodies = @results.hits.filter(hit => wanted.has(hit.melody.name)).map(hit => hit.melody)
    + @results.others.filter(other => wanted.has(other.name))
  found = Set.of(melodies.map(melody => melody.name))
  if not names.all(name => found.has(name)) { fail Rejection.no_melody }
  melodies
}
