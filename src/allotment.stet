// Turns a proposed choice of controls into one that's sure to be right. The graph library makes the
// proposal and proves nothing about it, so nothing here trusts it.
part proofs/allotment

import ./controls { Likeness, Profile }
import ./melody { has_distinct_names, Melody, Name }

pub data Candidate { melody: Frozen<Melody>, profile: Profile }

// `wanted` has the profile of each example.
pub data Problem { wanted: List<Profile>, offered: List<Candidate>, likeness: Likeness }

// Returns each example's control. It keeps to a proposal that's right, and leaves an example
// without one only if there's no way to serve them all.
pub fn settle(problem: Problem, proposal: [Size?]) -> List<Candidate?> {
  require proposal.size == problem.wanted.size
  claim is_sound(problem, result)
  claim if result.has(none) { is_impossible(problem) }
  claim never panics except ["deep recursion"]
  claim terminates

  var chosen: List<Candidate?> = List.filled(proposal.size, none)
  for example, choice in proposal {
    index = choice else continue
    candidate = problem.offered.get(index) else continue
    if problem.suits(example, candidate) and holder_of(chosen, candidate) is none {
      chosen[example] = candidate
    }
  }

  for example in 0..proposal.size {
    invariant is_sound(problem, chosen) and every i in 0..example { chosen[i] is not none }

    if chosen[example] is not none { continue }
    var asked = List.filled(chosen.size, false)
    if not serve(problem, example, edit chosen, edit asked) {
      proof too_few_to_go_round(problem, chosen, asked, example)
      return chosen
    }
  }

  chosen
}

// Finds `example` a control. If one is taken, its holder is asked to find another, unless it has
// been asked already.
fn serve(
  problem: Problem,
  example: Size,
  edit chosen: List<Candidate?>,
  edit asked: List<Bool>,
) -> Bool {
  decreases asked.count(was_asked => not was_asked)
  proved require is_sound(problem, chosen) and example < asked.size and asked.size == chosen.size
  proved require chosen[example] is none and not asked[example]
  claim is_sound(problem, chosen) and only_grows(old asked, asked) and asked[example]
  claim if result {
    every i in 0..chosen.size {
      (chosen[i] is not none) == (i == example or (old chosen)[i] is not none)
    }
  } else {
    chosen == old chosen and are_stuck(problem, chosen, old asked, asked)
  }

  claim terminates

  asked[example] = true
  spec first_asked = asked
  for at, candidate in problem.offered {
    invariant chosen == old chosen and only_grows(first_asked, asked)
    invariant are_stuck(problem, chosen, first_asked, asked)
    invariant every i in 0..at {
      if problem.suits(example, problem.offered[i]) {
        is_held(chosen, asked, problem.offered[i].melody.name)
      }
    }

    if not problem.suits(example, candidate) { continue }
    holder = holder_of(chosen, candidate) else {
      chosen[example] = candidate
      return true
    }

    if asked[holder] { continue }
    given_up = chosen[holder].take()
    chosen[example] = candidate

    // allow(deep-input): each example is asked once, and a session has at most 256
    if serve(problem, holder, edit chosen, edit asked) { return true }
    spec tried = chosen
    chosen[example] = none
    chosen[holder] = given_up
    prove every name: Name {
      if is_held(tried, asked, name) { is_held(chosen, asked, name) }
    }
  }

  false
}

fn Problem.suits(self, example: Size, candidate: Candidate) -> Bool {
  @likeness.allows(@wanted[example], candidate.profile)
}

fn holder_of(chosen: [Candidate?], candidate: Candidate) -> Size? {
  chosen.find_where(control => control is some(held) and held.melody.name == candidate.melody.name)
}

// ## What the claims mean

// Each control that has been chosen suits its example, and no other example has it.
pub spec fn is_sound(problem: Problem, chosen: [Candidate?]) -> Bool {
  chosen.size == problem.wanted.size and every i in 0..chosen.size {
    if chosen[i] is some(control) {
      problem.offered.has(control) and problem.suits(i, control) and every j in 0..i {
        if chosen[j] is some(other) { other.melody.name != control.melody.name }
      }
    }
  }
}

pub spec fn is_solution(problem: Problem, melodies: [Frozen<Melody>]) -> Bool {
  melodies.size == problem.wanted.size
    and has_distinct_names(melodies)
    and every i, melody in melodies {
      any candidate in problem.offered {
        candidate.melody == melody and problem.suits(i, candidate)
      }
    }
}

pub spec fn is_impossible(problem: Problem) -> Bool {
  every melodies: List<Frozen<Melody>> { not is_solution(problem, melodies) }
}
