// A session is one search of one version of the corpus, with a cursor over its hits.
import ./corpus { Version }
import ./melody { Melody }
import ./pattern { Pattern, Query }
import ./search { Results }

pub type Session {
  pub readonly version: Version,
  pub readonly query: Query,
  pub readonly results: Frozen<Results>,
  pub readonly position: Size = 0,  // the number of hits that the cursor has passed
}
  claim @results.pattern == Pattern(@query)
  claim @position <= @results.hits.size

// `melodies` are those of the corpus at `version`. The session never looks at the corpus again.
pub fn Session.new(query: Query, version: Version, melodies: [Frozen<Melody>]) -> Session {
  claim result.query == query and result.version == version

  Session { version, query, results: Frozen.of(search.search(Pattern(query), melodies)) }
}

pub fn Session.remaining(self) -> Size { @results.hits.size - @position }

pub fn Session.advance(edit self, count: Size) {
  require count <= @remaining()

  @position += count
}
