// Carries a session's work over to another search of the same version.
part of session

// Returns a new session for `query`, with as much of this one's work as still keeps the rules.
// `melodies` are those of this session's version.
pub fn Session.retried(self, query: Query, melodies: [Frozen<Melody>]) -> Session {
  var session = Session(query, @version, melodies)
  session.inherit_exclusions(self)
  session.inherit_examples(self)
  session.inherit_pins(self)
  session.inherit_controls(self)
  session
}

fn Session.inherit_exclusions(edit self, earlier: Session) { @exclusions = earlier.exclusions }

fn Session.inherit_examples(edit self, earlier: Session) {
  wanted = names_of(earlier.examples)
  @examples = @results.hits.filter(hit => wanted.has(hit.melody.name))
}

// A pin stays behind with its example, and also if a looser search finds the phrase in its control.
fn Session.inherit_pins(edit self, earlier: Session) {
  (examples, matches) = (names_of(@examples), names_of(@results.hits))
  @pins = earlier.pins.filter(
    (example, pin) => examples.has(example) and not matches.has(pin.melody.name)
  )
}

// Another tolerance has other candidates. A looser one may find the phrase in a control, and a
// stricter one may offer a nearer tune. So the controls are kept only if they'd be chosen again,
// or else their set couldn't be made again from what it records.
fn Session.inherit_controls(edit self, earlier: Session) {
  chosen = earlier.controls else return
  if @examples.size < earlier.examples.size { return }

  again = @with_controls(chosen.likeness) catch _ { return }  // There are too few candidates now.
  if again.controls == chosen { @controls = chosen }
}
