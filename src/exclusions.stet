// The tunes that a session has ruled out.
import ./melody { Name }
import ./tune { Fingerprinted, TuneSet }

pub const max_vetoes = 500
pub const max_avoided_sets = 50

pub data Exclusions {
  vetoes: Map<Name, Fingerprinted> = Map(),
  avoided: Map<Name, List<Fingerprinted>> = Map(),  // each set's examples and controls
}

// These melodies were asked for, but their tunes are ruled out.
pub data RuledOut { names: List<Name> }

// This reads no notes, so it's quick however long the melodies are.
pub fn Exclusions.tunes(self) -> TuneSet {
  var tunes = TuneSet()
  for _, vetoed in @vetoes { tunes.add(vetoed) }
  for _, members in @avoided {
    for member in members { tunes.add(member) }
  }

  tunes
}
