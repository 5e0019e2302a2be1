// Divides a corpus into the melodies that have a phrase and those that lack it.
import ./alignment { align, Alignment, is_alignment }
import ./matcher { Matcher }
import ./matching { closest_match, lacks_phrase, needs_at_least }
import ./melody { has_distinct_names, Melody, Note }
import ./pattern { Pattern }

pub data Hit { melody: Frozen<Melody>, distance: Size }

pub type Results {
  pub readonly pattern: Pattern,
  pub readonly hits: List<Hit>,  // closest first, and otherwise in the corpus's order
  pub readonly others: List<Frozen<Melody>>,
}
  claim every hit in @hits { is_distance(@pattern, hit.melody.notes, hit.distance) }
  claim every i in 1..@hits.size { @hits[i - 1].distance <= @hits[i].distance }
  claim every other in @others { lacks_phrase(@pattern, other.notes) }

// Whether the melody has the phrase with just this many notes altered, within the tolerance, and
// doesn't have it with fewer.
pub spec fn is_distance(pattern: Pattern, notes: [Note], distance: Int) -> Bool {
  distance <= pattern.tolerance
    and needs_at_least(pattern, notes, distance)
    and not needs_at_least(pattern, notes, distance + 1)
}

// Whether this is one of the melodies that were divided, whichever side it's on.
pub spec fn Results.has_searched(self, melody: Melody) -> Bool {
  (any hit in @hits { hit.melody.value == melody })
    or any other in @others { other.value == melody }
}

pub fn search(pattern: Pattern, melodies: [Frozen<Melody>]) -> Results {
  claim result.pattern == pattern
  claim result.hits.size + result.others.size == melodies.size
  claim every melody in melodies {
    result.others.has(melody) or any hit in result.hits { hit.melody == melody }
  }

  claim every hit in result.hits { melodies.has(hit.melody) }
  claim every other in result.others { melodies.has(other) }
  claim if has_distinct_names(melodies) { has_distinct_names(result.others) }

  matcher = Matcher(pattern)
  var hits = List<Hit>(), others = List<Frozen<Melody>>()
  for at, melody in melodies {
    invariant every other in others {
      any i in 0..at { melodies[i] == other }
    }

    if closest_passage(matcher, melody.notes) is some(passage) {
      hits.push(Hit { melody, distance: passage.distance() })
    } else {
      others.push(melody)
    }
  }

  hits.sort_by(hit => hit.distance)
  Results { pattern, hits, others }
}

// Alignments are worked out again when they're shown, since they can be as large as the corpus.
pub fn Results.passage(self, rank: Size) -> Alignment {
  require rank < @hits.size
  claim result.distance() == @hits[rank].distance
  claim is_alignment(@pattern, @hits[rank].melody.notes, result)

  closest_passage(Matcher(@pattern), @hits[rank].melody.notes) else panic("a hit has a passage")
}

fn closest_passage(matcher: Matcher, notes: [Note]) -> Alignment? {
  spec pattern = matcher.pattern
  claim if result is some(passage) {
    is_distance(pattern, notes, passage.distance()) and is_alignment(pattern, notes, passage)
  } else {
    lacks_phrase(pattern, notes)
  }

  kept = try closest_match(matcher, notes)
  align(matcher.pattern, notes, kept)
}
