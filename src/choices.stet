// What a researcher may choose about a session's set. Changing a choice discards the controls, and
// repeating one changes nothing.
part of session

// ## Ruling out

// Vetoes all of these melodies, or fails and vetoes none.
pub fn Session.veto(edit self, names: [Name]) {
  melodies = @melodies_named(names)
  if names.all(name => @exclusions.vetoes.has(name)) { return }

  var wider = copy @exclusions
  for melody in melodies { wider.vetoes[melody.name] = Fingerprinted(melody) }
  @exclude(wider)
}

pub fn Session.unveto(edit self, name: Name) {
  if @exclusions.vetoes.swap_remove(name) is none { fail Rejection.not_chosen }
  @controls = none
}

fn Session.exclude(edit self, take wider: Exclusions) {
  ruled_out = wider.tunes()
  if @examples.any(example => ruled_out.has(example.melody.notes)) { fail Rejection.in_use }
  if wider.vetoes.size > max_vetoes { fail Rejection.too_many_choices }

  @exclusions = wider
  @controls = none
}

// Returns each of these melodies once, as it is in the session's version.
fn Session.melodies_named(self, names: [Name]) -> List<Frozen<Melody>> {
  wanted = Set.of(names)
  melodies = @results.hits.filter(hit => wanted.has(hit.melody.name)).map(hit => hit.melody)
    + @results.others.filter(other => wanted.has(other.name))
  found = Set.of(melodies.map(melody => melody.name))
  if not names.all(name => found.has(name)) { fail Rejection.no_melody }
  melodies
}
