// The text of replies. Positions count from 1 here, as musicians count notes.
import ./alignment { Step }
import ./melody { Note }
import ./search { Results }
import ./session { Loss }
import ./sets { Pairing, StimulusSet }

pub fn notes(sequence: [Note]) -> Text { sequence.map(note => note_text(note)).join(" ") }

// Returns a line for each of `count` hits, starting at rank `first`.
pub fn matches(results: Results, first: Size, count: Size) -> Text {
  var lines = ""
  for rank in first..first + count {
    melody = results.hits[rank].melody
    passage = results.passage(rank)
    steps = passage.steps.map(step => step_text(step, melody.notes)).join(" ")
    lines.add("MATCH {melody.name} distance={passage.distance()}")
    lines.add(" passage={passage.start + 1}-{passage.end} {steps}\n")
  }

  lines
}

// A step shows the phrase's note only by its position, so it's the same in every key and tempo.
fn step_text(step: Step, melody: [Note]) -> Text {
  match step {
    :same(pair) => "{pair.phrase + 1}={note_text(melody[pair.melody])}"
    :changed(pair) => "{pair.phrase + 1}~{note_text(melody[pair.melody])}"
    :missing(at) => "{at + 1}-"
    :extra(at) => "+{note_text(melody[at])}"
  }
}

// Returns a line for each example or pin that a retry left behind.
pub fn losses(left_behind: [Loss]) -> Text {
  left_behind
    .map(loss => match loss {
      :dropped(example) => "DROPPED {example}\n"
      :unpinned(example, control) => "UNPINNED {example} {control}\n"
    })
    .join("")
}

// Returns the lines that say how a set was made. The first can be sent back as a command.
pub fn recipe(set: StimulusSet) -> Text {
  StimulusSet { version, query, likeness, .. } = set
  pinned = set.pairs.filter(pair => pair.is_pinned)
  "SEARCH @{version} {query.mode.name} {query.tolerance} {notes(query.phrase)}\n"
    + "LIKENESS {likeness.length_percent} {likeness.range_semitones}\n"
    + set.avoided.map(name => "AVOID {name}\n").join("")
    + set.vetoes.map(name => "VETO {name}\n").join("")
    + pinned.map(pair => "PIN {pair.example.name} {pair.control.name}\n").join("")
}

// Returns a line for each pair.
pub fn pairs(pairings: [Pairing]) -> Text {
  var lines = ""
  for pairing in pairings {
    Pairing { example, distance, control, .. } = pairing
    lines.add("PAIR {example.name} {control.name} distance={distance}")
    lines.add(" lengths={example.profile.length},{control.profile.length}")
    lines.add(" ranges={example.profile.range},{control.profile.range}\n")
  }

  lines
}

fn note_text(note: Note) -> Text { "{note.pitch}:{note.ticks}" }
