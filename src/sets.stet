// The sets of examples and controls that have been committed.
import server/store
import ./controls { Likeness, Profile }
import ./corpus { Version }
import ./melody { Name }
import ./pattern { Query }
import ./rejection { Rejection }

const max_sets = 10_000

pub data Member { name: Name, profile: Profile }

// `distance` is that of the example's closest passage.
pub data Pairing { example: Member, distance: Size, control: Member, is_pinned: Bool = false }

// The names refer to the corpus at `version`. With the query, the likeness and the choices, that's
// all it takes to make the set again.
pub data StimulusSet {
  version: Version,
  query: Query,
  likeness: Likeness,
  pairs: List<Pairing>,

  // These are in ASCII order, so that the order of choosing doesn't make a different set.
  avoided: List<Name> = [],
  vetoes: List<Name> = [],
}

pub type Sets { by_name: store.Table<Name, StimulusSet> = store.Table(max_rows: max_sets) }

pub Sets is store.Tables

pub fn Sets.new() -> Sets { Sets {} }

// Committing the same set again changes nothing, so a client can safely repeat a COMMIT.
pub fn Sets.commit(edit self, name: Name, set: StimulusSet) {
  claim if succeeds { @saved(name) == set } else { identical(self, old self) }
  claim every other: Name { other == name or @saved(other) == (old self).saved(other) }

  // This says 10_000 and not `max_sets`, so that it checks that constant too.
  claim succeeds
    == if (old self).saved(name) is some(existing) {
      existing == set
    } else {
      (old @by_name).size() < 10_000
    }

  if @by_name.get(name) is some(existing) {
    if existing != set { fail Rejection.name_taken }
    return
  }

  if @by_name.size() >= max_sets { fail Rejection.full }
  @by_name.insert(name, set)
}

pub fn Sets.get(self, name: Name) -> StimulusSet {
  claim if succeeds { @saved(name) == result } else { @saved(name) is none }

  @by_name.get(name) else fail Rejection.no_set
}

pub fn Sets.names(self) -> List<Name> { @by_name.all().keys() }

// Returns whether the step from `before` leaves all of its sets as they were.
pub fn Sets.keeps_history(self, before: Sets) -> Bool {
  @by_name.all_old_rows(before.by_name, _ => false)
}

// ## What the claims mean

pub spec fn Sets.saved(self, name: Name) -> StimulusSet? { @by_name.row(name) }

// Each set of `earlier` is here too, under the same name.
pub spec fn Sets.has_sets_of(self, earlier: Sets) -> Bool {
  every name: Name {
    if earlier.saved(name) is some(set) { @saved(name) == set }
  }
}
