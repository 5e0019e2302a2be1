// A session is one search of one version of the corpus, with a cursor over its hits and the
// examples that have been selected from them.
import ./controls { max_examples }
import ./corpus { Version }
import ./melody { Melody, Name }
import ./pattern { Pattern, Query }
import ./rejection { Rejection }
import ./search { Hit, is_distance, Results }

pub type Session {
  pub readonly version: Version,
  pub readonly query: Query,
  pub readonly results: Frozen<Results>,
  pub readonly position: Size = 0,        // the number of hits that the cursor has passed
  pub readonly examples: List<Hit> = [],  // in the order of the hits
}
  claim @results.pattern == Pattern(@query)
  claim @position <= @results.hits.size
  claim @examples.size <= max_examples
  claim every example in @examples {
    is_distance(@results.pattern, example.melody.notes, example.distance)
  }

// `melodies` are those of the corpus at `version`. The session never looks at the corpus again.
pub fn Session.new(query: Query, version: Version, melodies: [Frozen<Melody>]) -> Session {
  claim result.query == query and result.version == version

  Session { version, query, results: Frozen.of(search.search(Pattern(query), melodies)) }
}

pub fn Session.remaining(self) -> Size { @results.hits.size - @position }

pub fn Session.advance(edit self, count: Size) {
  require count <= @remaining()

  @position += count
}

// ## Examples

// Selects all of these melodies, or fails and selects none. Any hit may be selected, whether or not
// the cursor has reached it.
pub fn Session.select(edit self, names: [Name]) {
  var wanted = Set.of(names)
  for example in @examples { wanted.add(example.melody.name) }

  examples = @results.hits.filter(hit => wanted.has(hit.melody.name))
  if examples.size < wanted.size { fail Rejection.not_a_match }
  if examples.size > max_examples { fail Rejection.too_many_examples }
  @examples = examples
}

pub fn Session.drop(edit self, name: Name) {
  index =
    @examples.find_where(example => example.melody.name == name) else fail Rejection.not_selected
  _ = @examples.remove(index)
}
