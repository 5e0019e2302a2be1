import ./samples { melody_of, SmallPitch }

type Title = a | ab | b
type Edit = load(Title, SmallPitch) | remove(Title)

test "every version stays as it was made" (edits: List<Edit>) {
  var corpus = Corpus(), history: List<List<Melody>> = [[]]
  for step in edits {
    before = copy corpus
    latest = history[history.size - 1]
    match step {
      :load(title, pitch) => {
        tune = melody_of(title.name, [pitch])
        corpus.load(tune) catch _ {}
        if not latest.any(it => it.name == title.name) { history.push(latest + [tune]) }
      }
      :remove(title) => {
        corpus.remove(title.name) catch _ {}
        rest = latest.filter(it => it.name != title.name)
        if rest != latest { history.push(rest) }
      }
    }

    expect corpus.keeps_history(before)
  }

  expect corpus.version == history.size - 1
  for version, melodies in history {
    expect corpus.melodies(version).map(it => it.value) == melodies
    for title in Title.all {
      expect corpus.find(title.name, version).map(found => found.1.melody.value)
        == melodies.first_where(it => it.name == title.name)
    }
  }
}

// The commands never do any of these.
test "the store's rule refuses a change to the past" {
  var before = Corpus()
  for name in ["a", "b"] { before.load(melody_of(name, [60])) }
  before.remove("b")

  var after = copy before
  other = Entry { melody: Frozen.of(melody_of("a", [61])) }
  match each(0..6) {
    0 => after.version = 2
    1 => after.entries.remove(1)
    2 => after.entries.put(1, other)
    3 => after.entries.put(3, other)
    4 => _ = after.entries.update(1, entry => { entry.removed_in = 3 })
    else => _ = after.entries.update(2, entry => { entry.removed_in = none })
  }

  expect not after.keeps_history(before)
}

test "a load that would go over the quota of notes is refused" {
  var corpus = Corpus { total_notes: max_total_notes - 2 }
  expect corpus.load(melody_of("a", [60, 61, 62])) fails :full
  corpus.load(melody_of("a", [60, 61]))
}

test "notes count toward the quota once, even after their melody is removed" {
  var corpus = Corpus { total_notes: max_total_notes - 3 }
  for _ in 0..2 { corpus.load(melody_of("a", [60, 61])) }
  corpus.remove("a")
  expect corpus.load(melody_of("b", [60, 61])) fails :full
  corpus.load(melody_of("b", [60]))
}
