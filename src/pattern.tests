import ./melody { Pitch, Ticks }

fn note(pitch: Pitch, ticks: Ticks) -> Note { Note { pitch, ticks } }

test "each mode compares its own part of a step" {
  step = [note(67, 2), note(60, 3)]
  expect motion(:interval, step, 0, 1) == -7
  expect motion(:contour, step, 0, 1) == -1
  expect motion(:rhythm, step, 0, 1) == motion(:rhythm, [note(0, 200), note(127, 300)], 0, 1)
}

test "the closest ratios of durations are told apart" {
  expect motion(:rhythm, [note(60, 1_000_000), note(60, 999_999)], 0, 1)
    != motion(:rhythm, [note(60, 999_999), note(60, 999_998)], 0, 1)
}
