import ./samples { pitched }

fn set_at(version: Version) -> StimulusSet {
  query = Query { mode: :contour, tolerance: 0, phrase: pitched([60, 62]) }
  StimulusSet {
    version,
    query,
    likeness: Likeness { length_percent: 0, range_semitones: 0 },
    pairs: [],
  }
}

test "the store's rule lets a set be added, but not replaced or removed" {
  var before = Sets()
  before.commit("first", set_at(1))

  var after = copy before
  after.commit("second", set_at(2))
  expect after.keeps_history(before)

  if each(true, false) {
    after.by_name.put("first", set_at(2))
  } else {
    after.by_name.remove("first")
  }

  expect not after.keeps_history(before)
}

test "once there are too many sets, only repeating a commit succeeds" {
  var sets = Sets()
  for i in 0..max_sets { sets.commit("set-{i}", set_at(1)) }
  expect sets.commit("another", set_at(1)) fails :full
  sets.commit("set-0", set_at(1))
}
