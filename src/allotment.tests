import ./controls { max_examples }
import ./samples { melody_of }

// Example n is suited by the candidates n and n + 1, except that the last only has candidate n.
fn chain(size: Size) -> Problem {
  Problem {
    wanted: List.filled_by(size, n => Profile { length: 9, range: 2 * n + 1 }),
    offered: List.filled_by(size, n => candidate("c{n}", 2 * n)),
    likeness: Likeness { length_percent: 0, range_semitones: 1 },
  }
}

fn candidate(name: Str, range: Int) -> Candidate {
  Candidate { melody: Frozen.of(melody_of(name, [60])), profile: Profile { length: 9, range } }
}

fn settled(problem: Problem, proposal: [Size?]) -> Text {
  settle(problem, proposal)
    .map(choice => if choice is some(it) { "{it.melody.name}" } else { "-" })
    .join(" ")
}

test "any proposal is mended, even one that repeats a control or makes one up" {
  choices: List<Size?> = [none, 0, 1, 2, 3]
  expect settled(chain(3), [each(choices), each(choices), each(choices)]) == "c0 c1 c2"
}

test "a proposal that's right is kept" {
  var problem = chain(3)
  _ = problem.wanted.pop()
  expect settled(problem, [1, 2]) == "c1 c2"
}

test "candidates with the same name are one control" {
  var problem = chain(2)
  problem.offered[1] = candidate("c0", 2)
  expect settled(problem, [0, 1]) == "c0 -"
}

test "the most examples are all asked before one is left over" {
  problem = Problem {
    ..chain(1),
    wanted: List.filled(max_examples, Profile { length: 9, range: 0 }),
    offered: List.filled_by(max_examples - 1, n => candidate("c{n}", 0)),
  }

  chosen = settle(problem, List.filled_by(max_examples, n => some(Size(n))))
  expect chosen.count(choice => choice is none) == 1
}
