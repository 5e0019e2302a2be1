// Why a refusal is right. When the search gives up, the examples that it asked hold every candidate
// that suits any of them, and yet one of them has none. So there are more of them than such
// candidates.
part of allotment

spec fn only_grows(before: [Bool], asked: [Bool]) -> Bool {
  asked.size == before.size and every i in 0..asked.size { asked[i] or not before[i] }
}

// An example that has been asked has the control with this name.
spec fn is_held(chosen: [Candidate?], asked: [Bool], name: Name) -> Bool {
  any i in 0..min(chosen.size, asked.size) {
    asked[i] and chosen[i] is some(control) and control.melody.name == name
  }
}

// Every candidate is held that suits an example which has been asked since `before`.
spec fn are_stuck(problem: Problem, chosen: [Candidate?], before: [Bool], asked: [Bool]) -> Bool {
  before.size == problem.wanted.size
    and asked.size == before.size
    and every example in 0..asked.size {
      if asked[example] and not before[example] {
        every candidate in problem.offered {
          if problem.suits(example, candidate) { is_held(chosen, asked, candidate.melody.name) }
        }
      }
    }
}

proof fn too_few_to_go_round(
  problem: Problem,
  chosen: [Candidate?],
  asked: [Bool],
  left_over: Size,
) {
  require chosen.size == problem.wanted.size, asked.size == chosen.size, left_over < asked.size
  require asked[left_over], chosen[left_over] is none
  require are_stuck(problem, chosen, asked.map(_ => false), asked)

  claim is_impossible(problem)

  prove every melodies: List<Frozen<Melody>> { not is_solution(problem, melodies) } by {
    if is_solution(problem, melodies) { none_is_left_over(chosen, asked, melodies, left_over) }
  }
}

// If the examples that were asked could each be given a different one of the controls that they
// hold, then each of them holds one.
proof fn none_is_left_over(
  chosen: [Candidate?],
  asked: [Bool],
  melodies: [Frozen<Melody>],
  example: Size,
) {
  require asked.size == chosen.size, melodies.size == chosen.size, has_distinct_names(melodies)
  require every i in 0..asked.size {
    if asked[i] { is_held(chosen, asked, melodies[i].name) }
  }

  require example < asked.size, asked[example]

  claim chosen[example] is not none

  spec sources = range_list(0, asked.size)
    .map(i => if asked[i] { holder_among(chosen, asked, melodies[i].name) } else { i })

  // Each example would get its control from a different one, so every example would give one up.
  prove sources.all_distinct(source => source)
  pigeonhole_in_range(sources, source => source, 0, asked.size)
}

spec fn holder_among(chosen: [Candidate?], asked: [Bool], name: Name) -> Int {
  claim if is_held(chosen, asked, name) {
    0 <= result < min(chosen.size, asked.size)
      and asked[result]
      and chosen[result] is some(control)
      and control.melody.name == name
  }

  for i in 0..min(chosen.size, asked.size) {
    if asked[i] and chosen[i] is some(control) and control.melody.name == name { return i }
  }

  -1
}
