// The tunes that a session has ruled out.
import ./melody { Melody, Name, Note, Notes }
import ./tune { are_copies, Fingerprinted, TuneSet }

pub const max_vetoes = 500
pub const max_avoided_sets = 50

pub data Exclusions {
  vetoes: Map<Name, Fingerprinted> = Map(),
  avoided: Map<Name, List<Fingerprinted>> = Map(),  // each set's examples and controls
}

// These melodies were asked for, but their tunes are ruled out.
pub data RuledOut { names: List<Name> }

pub fn Exclusions.tunes(self) -> TuneSet {
  claim every notes: Notes { result.covers(notes) == @rule_out(notes) }

  TuneSet(@vetoes.values() + @avoided.values().flat_map(members => members))
}

// ## What the claims mean

// Whether these notes are a copy of a vetoed melody, or of one in an avoided set.
pub spec fn Exclusions.rule_out(self, notes: [Note]) -> Bool {
  (any _, vetoed in @vetoes { are_copies(vetoed.melody.notes, notes) })
    or any _, members in @avoided {
      any member in members { are_copies(member.melody.notes, notes) }
    }
}

// Those of these melodies that aren't ruled out.
pub spec fn Exclusions.spared(self, melodies: [Frozen<Melody>]) -> [Frozen<Melody>] {
  melodies.filter(melody => not @rule_out(melody.notes))
}
