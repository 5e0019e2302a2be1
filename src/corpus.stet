// The melodies that have been loaded. Each change to them makes a new version of the corpus.
import server/store
import ./melody { Melody, Name }
import ./rejection { Rejection }

// These quotas bound the memory and the time that a search takes.
const max_melodies = 100_000
const max_total_notes = 5_000_000

pub type Version = Int where it >= 0  // Version 0 is the empty corpus.

// A melody is frozen so that sessions can share it.
data Entry { melody: Frozen<Melody> }
data EntryIndexes { name: store.Index<Text> }

EntryIndexes is store.Indexes<Version, Entry> {
  fn add_keys(edit self, _loaded_in: Version, entry: Entry) { @name.add(entry.melody.name) }
}

pub type Corpus {
  pub readonly version: Version = 0,
  total_notes: Size = 0,

  // An entry's key is the version that loaded it.
  entries: store.Table<Version, Entry, store.InMemory, EntryIndexes> =
    store.Table(max_rows: max_melodies),
}

pub Corpus is store.Tables

pub fn Corpus.new() -> Corpus { Corpus {} }

// Loading the same melody again changes nothing, so a client can safely retry.
pub fn Corpus.load(edit self, melody: Melody) {
  if @find(melody.name) is some(existing) {
    if existing.notes != melody.notes { fail Rejection.name_taken }
    return
  }

  total_notes = @total_notes + melody.notes.size
  if @entries.size() >= max_melodies or total_notes > max_total_notes { fail Rejection.full }
  @total_notes = total_notes
  @version += 1
  @entries.insert(@version, Entry { melody: Frozen.of(melody) })
}

fn Corpus.find(self, name: Name) -> Frozen<Melody>? {
  @entries.all_with_key(it => it.name, name).values().first()?.melody
}
