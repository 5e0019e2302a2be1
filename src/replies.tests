import ./model
import ./pattern { Mode }
import ./samples { corpus_of, melody_of, notes_of, pattern_of, pitched, SmallMelody, SmallPhrase }

// Reads a line as a client would, and checks it against the notes alone.
test "a MATCH line shows a real passage, at the distance that it reports" (
  mode: Mode,
  small_phrase: SmallPhrase,
  tune: SmallMelody,
) {
  (phrase, melody) = (notes_of(small_phrase), notes_of(tune))
  results = search.search(pattern_of(mode, phrase.size - 2, phrase), corpus_of([tune]))
  if results.hits.is_empty() { return }

  line = matches(results, 0, 1)
  words = line.words().list()
  first = words[3].trim_prefix("passage=").cut('-').0.to_int() else panic("no passage")
  var i = 0, j = first - 1, same = List<(Int, Int)>()
  for step in words[4..] {
    if step == "{i + 1}-" {
      i += 1
      continue
    }

    heard = "{melody[j].pitch}:{melody[j].ticks}"
    if step != "+{heard}" {
      if step == "{i + 1}={heard}" {
        if same.last() is some((last_i, last_j)) {
          expect model.moves_alike(mode, phrase[last_i..i + 1], melody[last_j..j + 1])
        }

        same.push((i, j))
      } else {
        expect step == "{i + 1}~{heard}"
      }

      i += 1
    }

    j += 1
  }

  altered = words[4..].size - same.size
  expect i == phrase.size
  expect words[..4].join(" ") == "MATCH m0 distance={altered} passage={first}-{j}"
  expect model.distance(mode, phrase, melody) == altered
}

// In the short tunes above, an extra note is seldom part of the cheapest alignment.
test "a MATCH line shows missing, extra and changed notes" {
  pattern = pattern_of(:interval, 3, pitched([10, 11, 13, 17, 25, 41, 50, 70]))
  results = search.search(pattern, [Frozen.of(melody_of("a", [11, 13, 99, 17, 25, 0, 50, 70]))])
  expect matches(results, 0, 1)
    == "MATCH a distance=3 passage=1-8 1- 2=11:1 3=13:1 +99:1 4=17:1 5=25:1 6~0:1 7=50:1 8=70:1\n"
}
