// A tune is what a melody and its copies have in common, whatever their names, keys and tempos.
part proofs/tune

import ./melody { has_distinct_names, Melody, Note, Notes }
import ./pattern { is_restated, motion, motions_are_exact }

// Each note's interval from the first, and the ratio of its duration to the first's.
type Tune = List<(Int, Int)>

fn tune_of(notes: Notes) -> Tune {
  List.filled_by(notes.size, i => (motion(:interval, notes, 0, i), motion(:rhythm, notes, 0, i)))
}

// Leaves out each melody that's a copy of an earlier one, and keeps the rest in order.
pub fn first_copies(melodies: [Frozen<Melody>]) -> List<Frozen<Melody>> {
  claim has_distinct_tunes(result)
  claim every first in result { is_first_copy(melodies, first) }
  claim every melody in melodies { has_copy(result, melody.notes) }
  claim if has_distinct_names(melodies) { has_distinct_names(result) }

  var seen = Set<Tune>(), firsts = List<Frozen<Melody>>()
  for at, melody in melodies {
    invariant every tune: Tune {
      seen.has(tune) == any first in firsts { tune_of(first.notes) == tune }
    }

    invariant every i in 0..at { seen.has(tune_of(melodies[i].notes)) }

    prove every other in melodies {
      are_copies(other.notes, melody.notes) == (tune_of(other.notes) == tune_of(melody.notes))
    } by {
      tunes_are_exact(other.notes, melody.notes)
    }

    if seen.put(tune_of(melody.notes)) { firsts.push(melody) }
  }

  firsts
}

// ## Looking tunes up

// A melody and a hash of its tune. A session keeps these and not Tunes, which would be as large as
// the notes themselves, and too slow to work out again for each request.
pub type Fingerprinted { pub readonly melody: Frozen<Melody>, fingerprint: u64 }
  claim @fingerprint == fingerprint_of(tune_of(@melody.notes))

pub fn Fingerprinted.new(melody: Frozen<Melody>) -> Fingerprinted {
  claim result.melody == melody

  Fingerprinted { melody, fingerprint: fingerprint_of(tune_of(melody.notes)) }
}

// Different tunes may share a fingerprint, so it only says which melodies are worth comparing.
pub type TuneSet { by_fingerprint: Map<u64, List<Frozen<Melody>>> = Map() }
  claim every fingerprint, alike in @by_fingerprint {
    every melody in alike { fingerprint_of(tune_of(melody.notes)) == fingerprint }
  }

// This reads no notes, so it's quick however long the melodies are.
pub fn TuneSet.new(members: [Fingerprinted]) -> TuneSet {
  claim every notes: Notes {
    result.covers(notes) == any member in members { are_copies(member.melody.notes, notes) }
  }

  var tunes = TuneSet {}
  for member in members { tunes.add(member) }

  tunes
}

fn TuneSet.add(edit self, member: Fingerprinted) {
  claim every notes: Notes {
    @covers(notes) == ((old self).covers(notes) or are_copies(member.melody.notes, notes))
  }

  @by_fingerprint.get_or_insert(member.fingerprint, []).push(member.melody)
}

// Returns whether these notes are a copy of any member.
pub fn TuneSet.has(self, notes: Notes) -> Bool {
  claim result == @covers(notes)

  prove every other: Notes {
    are_copies(other, notes) == (tune_of(other) == tune_of(notes))
  } by {
    tunes_are_exact(other, notes)
  }

  if @by_fingerprint.is_empty() { return false }
  tune = tune_of(notes)
  alike = @by_fingerprint.get(fingerprint_of(tune)) else return false
  alike.any(melody => tune_of(melody.notes) == tune)
}

// Returns the melodies that aren't copies of any here, in order.
pub fn TuneSet.leave_out_of(self, melodies: [Frozen<Melody>]) -> List<Frozen<Melody>> {
  claim every melody: Frozen<Melody> {
    result.has(melody) == (melodies.has(melody) and not @covers(melody.notes))
  }

  claim if has_distinct_names(melodies) { has_distinct_names(result) }
  claim every melody in result {
    if is_first_copy(result, melody) { is_first_copy(melodies, melody) }
  }

  prove every one: Notes {
    every other: Notes {
      if are_copies(one, other) and @covers(one) { @covers(other) }
    }
  } by {
    copies_are_covered_alike(self, one, other)
  }

  melodies.filter(melody => not @has(melody.notes))
}

fn fingerprint_of(tune: Tune) -> u64 {
  var hash: u64 = 0
  for (interval, ratio) in tune { hash = mix(mix(hash, interval), ratio) }
  hash
}

// The multiplier is 2^64 divided by the golden ratio, as is usual in multiplicative hashing.
fn mix(hash: u64, value: Int) -> u64 {
  product = (hash ^ u64.wrap(value)) *% 0x9e37_79b9_7f4a_7c15
  product ^ (product >> 32)
}

// ## What the claims mean

// Whether one is the other transposed, or with all its durations scaled alike, or both, or neither.
pub spec fn are_copies(notes: [Note], others: [Note]) -> Bool {
  notes.size == others.size and any shift: Int {
    any up: Int {
      any down: Int {
        every i, note in notes { is_restated(note, others[i], shift, up, down) }
      }
    }
  }
}

pub spec fn has_distinct_tunes(melodies: [Frozen<Melody>]) -> Bool {
  every i in 0..melodies.size {
    every j in 0..i { not are_copies(melodies[j].notes, melodies[i].notes) }
  }
}

pub spec fn has_copy(melodies: [Frozen<Melody>], notes: [Note]) -> Bool {
  any melody in melodies { are_copies(melody.notes, notes) }
}

pub spec fn TuneSet.covers(self, notes: [Note]) -> Bool {
  any _, alike in @by_fingerprint { has_copy(alike, notes) }
}

// Whether `melody` is among these, and no copy of it comes earlier.
pub spec fn is_first_copy(melodies: [Frozen<Melody>], melody: Frozen<Melody>) -> Bool {
  any i in 0..melodies.size {
    melodies[i] == melody and every j in 0..i { not are_copies(melodies[j].notes, melody.notes) }
  }
}

// ## Lemmas for other modules

pub proof fn copies_of_one_are_copies(original: Notes, one: Notes, other: Notes) {
  require are_copies(original, one), are_copies(original, other)
  claim are_copies(one, other)

  // All three have the same Tune.
  tunes_are_exact(original, one)
  tunes_are_exact(original, other)
  tunes_are_exact(one, other)  // So these two are copies.
}

pub proof fn copying_is_mutual() {
  claim every one: Notes { are_copies(one, one) }
  claim every one: Notes {
    every other: Notes { are_copies(one, other) == are_copies(other, one) }
  }

  prove every one: Notes {
    every other: Notes { are_copies(one, other) == (tune_of(one) == tune_of(other)) }
  } by {
    tunes_are_exact(one, other)
  }
}

pub proof fn distinct_picks_are_distinct_tunes(
  melodies: [Frozen<Melody>],
  picks: [Frozen<Melody>],
) {
  require has_distinct_tunes(melodies), has_distinct_names(picks)
  require every pick in picks { melodies.has(pick) }
  claim has_distinct_tunes(picks)

  prove every one in melodies {
    every other in melodies {
      are_copies(one.notes, other.notes) == are_copies(other.notes, one.notes)
    }
  } by {
    tunes_are_exact(one.notes, other.notes)
  }
}
