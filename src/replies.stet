// The wording of every reply. A whole reply has no newline after its last line.
import ./alignment { Step }
import ./controls { NoControls }
import ./corpus { Version }
import ./exclusions { RuledOut }
import ./melody { Name, Note }
import ./rejection { Rejection }
import ./search { Results }
import ./session { Loss, Session }
import ./sets { Pairing, StimulusSet }

// ## The corpus

pub fn corpus_version(version: Version) -> Text { "OK version={version}" }

pub fn corpus_size(version: Version, count: Size) -> Text {
  "OK version={version} melodies={count}"
}

pub fn melody_notes(sequence: [Note]) -> Text { "OK {notes(sequence)}" }

pub fn notes(sequence: [Note]) -> Text { sequence.map(note => note_text(note)).join(" ") }

fn note_text(note: Note) -> Text { "{note.pitch}:{note.ticks}" }

// ## Searching

pub fn opened(number: Int, session: Session) -> Text {
  "OK session={number} version={session.version} matches={session.remaining()}"
}

pub fn retried(number: Int, session: Session, left_behind: [Loss]) -> Text {
  losses(left_behind)
    + opened(number, session)
    + " examples={session.examples.size} pins={session.pins.size}"
    + " pairs={session.controls?.melodies.size else 0}"
}

pub fn closed() -> Text { "OK" }

// `lines` come from `matches`.
pub fn page(lines: Str, remaining: Size) -> Text { "{lines}OK remaining={remaining}" }

// Returns a line for each of `count` hits, starting at rank `first`. Positions count from 1 here,
// as musicians count notes.
pub fn matches(results: Results, first: Size, count: Size) -> Text {
  var lines = ""
  for rank in first..first + count {
    melody = results.hits[rank].melody
    passage = results.passage(rank)
    steps = passage.steps.map(step => step_text(step, melody.notes)).join(" ")
    lines.add("MATCH {melody.name} distance={passage.distance()}")
    lines.add(" passage={passage.start + 1}-{passage.end} {steps}\n")
  }

  lines
}

// A step shows the phrase's note only by its position, so it's the same in every key and tempo.
fn step_text(step: Step, melody: [Note]) -> Text {
  match step {
    :same(link) => "{link.phrase + 1}={note_text(melody[link.melody])}"
    :changed(link) => "{link.phrase + 1}~{note_text(melody[link.melody])}"
    :missing(at) => "{at + 1}-"
    :extra(at) => "+{note_text(melody[at])}"
  }
}

// Returns a line for each example or pin that a retry left behind.
fn losses(left_behind: [Loss]) -> Text {
  left_behind
    .map(loss => match loss {
      :dropped(example) => "DROPPED {example}\n"
      :unpinned(example, control) => "UNPINNED {example} {control}\n"
    })
    .join("")
}

// ## Examples, choices and controls

pub fn example_count(session: Session) -> Text { "OK examples={session.examples.size}" }

pub fn veto_count(session: Session) -> Text { "OK vetoes={session.exclusions.vetoes.size}" }

pub fn avoided_count(session: Session) -> Text { "OK avoided={session.exclusions.avoided.size}" }

pub fn pin_count(session: Session) -> Text { "OK pins={session.pins.size}" }

pub fn chosen_controls(pairings: [Pairing]) -> Text { "{pairs(pairings)}OK pairs={pairings.size}" }

// Returns a line for each pair.
pub fn pairs(pairings: [Pairing]) -> Text {
  var lines = ""
  for pairing in pairings {
    Pairing { example, distance, control, .. } = pairing
    lines.add("PAIR {example.name} {control.name} distance={distance}")
    lines.add(" lengths={example.profile.length},{control.profile.length}")
    lines.add(" ranges={example.profile.range},{control.profile.range}\n")
  }

  lines
}

// ## Sets

pub fn committed(set: StimulusSet) -> Text { "OK version={set.version} pairs={set.pairs.size}" }

pub fn whole_set(set: StimulusSet) -> Text { "{recipe(set)}{pairs(set.pairs)}{committed(set)}" }

pub fn set_names(names: [Name]) -> Text {
  "{names.map(name => "SET {name}\n").join("")}OK sets={names.size}"
}

// Returns the lines that say how a set was made. The first can be sent back as a command.
pub fn recipe(set: StimulusSet) -> Text {
  StimulusSet { version, query, likeness, .. } = set
  pinned = set.pairs.filter(pair => pair.is_pinned)
  "SEARCH @{version} {query.mode.name} {query.tolerance} {notes(query.phrase)}\n"
    + "LIKENESS {likeness.length_percent} {likeness.range_semitones}\n"
    + set.avoided.map(name => "AVOID {name}\n").join("")
    + set.vetoes.map(name => "VETO {name}\n").join("")
    + pinned.map(pair => "PIN {pair.example.name} {pair.control.name}\n").join("")
}

// ## Errors

pub fn rejected(reason: Rejection) -> Text { "ERR {reason.name} {reason.explanation}" }

pub fn no_controls(left: NoControls) -> Text {
  "{rejected(:no_controls)} {left.examples.join(" ")}"
}

pub fn ruled_out(barred: RuledOut) -> Text { "{rejected(:ruled_out)} {barred.names.join(" ")}" }
