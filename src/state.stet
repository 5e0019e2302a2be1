// The stored data, and the rules that every change to it has to follow.
import server/rules
import server/saved_state
import server/store
import ./corpus { Corpus }
import ./rejection { Rejection }
import ./sets { Sets }
import ./melody { Melody, Name }

pub type State { pub corpus: Corpus = Corpus.new(), pub sets: Sets = Sets.new() }

pub State is store.Tables

pub const database = saved_state.Database<State>.new()

pub State is saved_state.Stored {
  // This runs after every change, and nothing is saved if a rule is broken. It's also proved that
  // no command breaks one.
  fn rules(before: State, after: State, edit tx: saved_state.Tx) {
    keeps_versions = after.corpus.keeps_history(before.corpus)
    tx.guard_rule("a version of the corpus never changes", keeps_versions)
    proved require if before.corpus.is_valid() { keeps_versions and after.corpus.is_valid() }
    proved require if before.corpus.is_valid() { after.corpus.has_versions_of(before.corpus) }

    keeps_sets = after.sets.keeps_history(before.sets)
    tx.guard_rule("a committed set never changes", keeps_sets)
    proved require keeps_sets and after.sets.has_sets_of(before.sets)
  }
}

// Returns a committed set's examples and controls, as they were in its version.
pub fn State.melodies_of_set(self, name: Name) -> List<Frozen<Melody>> {
  claim if succeeds { @are_melodies_of_set(name, result) } else { @sets.saved(name) is none }

  set = @sets.get(name)
  members = set.pairs.map(pair => pair.example) + set.pairs.map(pair => pair.control)
  members.map(member => @corpus.melody(member.name, set.version)) catch _ {
    panic("a set's version has its melodies")
  }
}

// Whether these are in that set's version, and have just the names of its examples and controls.
pub spec fn State.are_melodies_of_set(self, name: Name, melodies: [Frozen<Melody>]) -> Bool {
  @sets.saved(name) is some(set)
    and (every melody in melodies { @corpus.has(set.version, melody.value) })
    and melodies.map(melody => melody.name)
      == set.pairs.map(pair => pair.example.name) + set.pairs.map(pair => pair.control.name)
}

pub proof fn a_new_corpus_is_valid_and_empty() {
  spec new = State {}.corpus
  claim new.is_valid() and new.version == 0 and every melody: Melody { not new.has(0, melody) }
}

type Outcome<T: Copy + Owned> = accepted(T) | rejected(Rejection)

// Runs `apply` on a draft of the State, and waits until its edits are on disk. The store can't pass
// on a Rejection, so one is carried out of the change as its result.
pub fn change<T: Copy + Owned>(apply: pure fn(edit State) -> T fails Rejection uses nothing) -> T {
  outcome = database.change(rules.no_caller(), (draft, tx) => {
    Outcome<T>.accepted(apply(edit draft)) catch reason {
      tx.rollback()
      Outcome<T>.rejected(reason)
    }
  })

  match outcome {
    :accepted(value) => value
    :rejected(reason) => fail reason
  }
}
