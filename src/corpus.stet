// The melodies that have been loaded. Each load or removal makes a new version of the corpus, and
// every earlier version can still be read.
import server/store
import ./melody { has_distinct_names, Melody, Name }
import ./rejection { Rejection }

// These quotas bound the server's memory and the time that a search takes. Removed melodies count.
const max_melodies = 100_000
const max_total_notes = 5_000_000

pub type Version = Int where it >= 0  // Version 0 is the empty corpus.

// A melody is frozen so that sessions can share it.
data Entry { melody: Frozen<Melody>, removed_in: Version? = none }
data EntryIndexes { name: store.Index<Text> }

EntryIndexes is store.Indexes<Version, Entry> {
  fn add_keys(edit self, _loaded_in: Version, entry: Entry) { @name.add(entry.melody.name) }
}

pub type Corpus {
  pub readonly version: Version = 0,
  total_notes: Size = 0,

  // An entry's key is the version that loaded it.
  entries: store.Table<Version, Entry, store.InMemory, EntryIndexes> =
    store.Table(max_rows: max_melodies),
}

pub Corpus is store.Tables

pub fn Corpus.new() -> Corpus { Corpus {} }

// Loading the same melody again changes nothing, so a client can safely repeat a LOAD.
pub fn Corpus.load(edit self, melody: Melody) {
  spec was = old self
  spec latest = old @version
  claim if fails { identical(self, was) }

  // The latest version gains this melody, and nothing else.
  claim if succeeds and was.is_valid() {
    @version == latest + Int(not was.has(latest, melody)) and every other: Melody {
      @has(@version, other) == (was.has(latest, other) or other == melody)
    }
  }

  // This gives the quotas as numbers, so that it checks the code's constants too.
  claim if was.is_valid() {
    if was.has_name(latest, melody.name) {
      succeeds == was.has(latest, melody)
    } else {
      succeeds
        == (was.entries.size() < 100_000 and was.total_notes + melody.notes.size <= 5_000_000)
    }
  }

  if @find(melody.name, @version) is some((_, existing)) {
    if existing.melody.notes != melody.notes { fail Rejection.name_taken }
    return
  }

  total_notes = @total_notes + melody.notes.size
  if @entries.size() >= max_melodies or total_notes > max_total_notes { fail Rejection.full }
  @total_notes = total_notes
  @version += 1
  @entries.insert(@version, Entry { melody: Frozen.of(melody) })
}

pub fn Corpus.remove(edit self, name: Name) {
  spec was = old self
  spec latest = old @version
  claim if fails { identical(self, was) }
  claim if was.is_valid() { succeeds == was.has_name(latest, name) }

  // The new version loses that melody, and nothing else.
  claim if succeeds and was.is_valid() {
    @version == latest + 1 and every other: Melody {
      @has(@version, other) == (was.has(latest, other) and other.name != name)
    }
  }

  (loaded_in, entry) = @find(name, @version) else fail Rejection.no_melody
  @version += 1
  @entries.put(loaded_in, Entry { ..entry, removed_in: @version })
}

// Returns the version that a request asked for, which by default is the latest.
pub fn Corpus.resolve(self, requested: Version?) -> Version {
  claim succeeds == ((requested else 0) <= @version)
  claim if succeeds { result == (requested else @version) }

  version = requested else @version
  if version > @version { fail Rejection.no_version }
  version
}

pub fn Corpus.melody(self, name: Name, version: Version) -> Frozen<Melody> {
  claim if succeeds { result.name == name and @has(version, result.value) }
  claim if fails and @is_valid() { not @has_name(version, name) }

  (_, entry) = @find(name, version) else fail Rejection.no_melody
  entry.melody
}

// Returns a version's melodies in the order that they were loaded.
pub fn Corpus.melodies(self, version: Version) -> List<Frozen<Melody>> {
  claim every melody in result { @has(version, melody.value) }
  claim every melody: Melody {
    if @has(version, melody) {
      any listed in result { listed.value == melody }
    }
  }

  claim if @is_valid() { has_distinct_names(result) }

  loaded = @entries.all().through(version).to_list()
  prove loaded.all_distinct(row => row.0)
  prove every key: Version {
    if key <= version and @entries.row(key) is not none {
      any row in loaded { row.0 == key }
    }
  }

  kept = loaded.filter(((_, entry)) => not entry.is_removed_by(version))
  prove kept.all_distinct(row => row.0)
  prove every (loaded_in, entry) in kept { @present(loaded_in, version) == entry.melody.value }
  kept.map(((_, entry)) => entry.melody)
}

// Returns whether the step from `before` leaves all of its versions as they were.
pub fn Corpus.keeps_history(self, before: Corpus) -> Bool {
  @version >= before.version and @entries.all_changes(before.entries, (loaded_in, was, now) => {
    entry = now else return false
    earlier = was else return before.version < loaded_in <= @version
    entry.melody == earlier.melody
      and earlier.removed_in is none
      and entry.removed_in is some(removed_in)
      and before.version < removed_in <= @version
  })
}

// A name can be loaded again only after it's removed, so only its latest entry can be present.
fn Corpus.find(self, name: Name, version: Version) -> (Version, Entry)? {
  claim if result is some((loaded_in, entry)) {
    identical(@entries.row(loaded_in), some(entry))
      and entry.melody.name == name
      and loaded_in <= version
      and not entry.is_removed_by(version)
  }

  claim if @is_valid() and result is none { not @has_name(version, name) }

  latest = try @latest_load(name, version)
  if latest.1.is_removed_by(version) { none } else { latest }
}

fn Corpus.latest_load(self, name: Name, version: Version) -> (Version, Entry)? {
  claim if result is some((loaded_in, entry)) {
    identical(@entries.row(loaded_in), some(entry))
      and entry.melody.name == name
      and loaded_in <= version
  }

  claim every other: Version {
    if other <= version and @entries.row(other) is some(entry) and entry.melody.name == name {
      result is some((loaded_in, _)) and other <= loaded_in
    }
  }

  var loads = @entries.all_with_key(it => it.name, name).through(version).reversed()
  spec start = loads
  prove start.plan.is_exact and start.plan.is_reversed
  prove every other: Version {
    if other <= version and @entries.row(other) is some(entry) and entry.melody.name == name {
      start.rows_left().has(other)
    }
  }

  latest = try loads.next()
  prove every other: Version {
    if loads.rows_left().has(other) { loads.plan.has_before(latest.key(), other) }
  }

  prove every other: Version {
    if start.rows_left().has(other) { other <= latest.key() }
  }

  (latest.key(), latest.value())
}

fn Entry.is_removed_by(self, version: Version) -> Bool {
  @removed_in is some(removal) and removal <= version
}

// ## What the claims mean

// The melody that `loaded_in` added, if `version` has it.
spec fn Corpus.present(self, loaded_in: Version, version: Version) -> Melody? {
  entry = try @entries.row(loaded_in)
  if loaded_in <= version < (entry.removed_in else (version + 1)) {
    entry.melody.value
  } else {
    none
  }
}

pub spec fn Corpus.has(self, version: Version, melody: Melody) -> Bool {
  any loaded_in: Version { @present(loaded_in, version) == melody }
}

pub spec fn Corpus.has_name(self, version: Version, name: Name) -> Bool {
  any loaded_in: Version { @present(loaded_in, version)?.name == name }
}

// No entry is dated in the future, and a name is removed before it's loaded again. state.stet
// proves that this is so of a new corpus, and after every change.
pub spec fn Corpus.is_valid(self) -> Bool {
  every loaded_in: Version {
    if @entries.row(loaded_in) is some(entry) {
      loaded_in <= @version and (entry.removed_in else 0) <= @version and every later: Version {
        if later > loaded_in and @entries.row(later)?.melody.name == entry.melody.name {
          entry.removed_in is some(removal) and removal < later
        }
      }
    }
  }
}

// Each version of `earlier` is here too, with the same melodies in the same order.
pub spec fn Corpus.has_versions_of(self, earlier: Corpus) -> Bool {
  @version >= earlier.version and every version in 0..=earlier.version {
    every loaded_in: Version {
      @present(loaded_in, version) == earlier.present(loaded_in, version)
    }
  }
}
