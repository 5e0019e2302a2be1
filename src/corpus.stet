// The melodies that have been loaded. Each load or removal makes a new version of the corpus, and
// every earlier version can still be read.
import server/store
import ./melody { Melody, Name }
import ./rejection { Rejection }

// These quotas bound the server's memory and the time that a search takes. Removed melodies count.
const max_melodies = 100_000
const max_total_notes = 5_000_000

pub type Version = Int where it >= 0  // Version 0 is the empty corpus.

// A melody is frozen so that sessions can share it.
data Entry { melody: Frozen<Melody>, removed_in: Version? = none }
data EntryIndexes { name: store.Index<Text> }

EntryIndexes is store.Indexes<Version, Entry> {
  fn add_keys(edit self, _loaded_in: Version, entry: Entry) { @name.add(entry.melody.name) }
}

pub type Corpus {
  pub readonly version: Version = 0,
  total_notes: Size = 0,

  // An entry's key is the version that loaded it.
  entries: store.Table<Version, Entry, store.InMemory, EntryIndexes> =
    store.Table(max_rows: max_melodies),
}

pub Corpus is store.Tables

pub fn Corpus.new() -> Corpus { Corpus {} }

// Loading the same melody again changes nothing, so a client can safely retry.
pub fn Corpus.load(edit self, melody: Melody) {
  if @find(melody.name, @version) is some((_, existing)) {
    if existing.melody.notes != melody.notes { fail Rejection.name_taken }
    return
  }

  total_notes = @total_notes + melody.notes.size
  if @entries.size() >= max_melodies or total_notes > max_total_notes { fail Rejection.full }
  @total_notes = total_notes
  @version += 1
  @entries.insert(@version, Entry { melody: Frozen.of(melody) })
}

pub fn Corpus.remove(edit self, name: Name) {
  (loaded_in, entry) = @find(name, @version) else fail Rejection.no_melody
  @version += 1
  @entries.put(loaded_in, Entry { ..entry, removed_in: @version })
}

// Returns the version that a request asked for, which by default is the latest.
pub fn Corpus.resolve(self, requested: Version?) -> Version {
  version = requested else @version
  if version > @version { fail Rejection.no_version }
  version
}

pub fn Corpus.melody(self, name: Name, version: Version) -> Frozen<Melody> {
  (_, entry) = @find(name, version) else fail Rejection.no_melody
  entry.melody
}

// Returns a version's melodies in the order that they were loaded.
pub fn Corpus.melodies(self, version: Version) -> List<Frozen<Melody>> {
  @entries.all()
    .through(version)
    .values()
    .filter(entry => not entry.is_removed_by(version))
    .map(entry => entry.melody)
}

// Returns whether the step from `before` leaves all of its versions as they were.
pub fn Corpus.keeps_history(self, before: Corpus) -> Bool {
  @version >= before.version and @entries.all_changes(before.entries, (loaded_in, was, now) => {
    entry = now else return false
    earlier = was else return before.version < loaded_in <= @version
    entry.melody == earlier.melody
      and earlier.removed_in is none
      and entry.removed_in is some(removed_in)
      and before.version < removed_in <= @version
  })
}

// A name can be loaded again only after it's removed, so only its latest entry can be present.
fn Corpus.find(self, name: Name, version: Version) -> (Version, Entry)? {
  var loads = @entries.all_with_key(it => it.name, name).through(version).reversed()
  latest = try loads.next()
  if latest.value().is_removed_by(version) { none } else { (latest.key(), latest.value()) }
}

fn Entry.is_removed_by(self, version: Version) -> Bool {
  @removed_in is some(removal) and removal <= version
}
