// The text of replies.
import ./melody { Note }

pub fn notes(sequence: [Note]) -> Text { sequence.map(note => note_text(note)).join(" ") }

fn note_text(note: Note) -> Text { "{note.pitch}:{note.ticks}" }
