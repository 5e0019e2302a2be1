// Spells a match out note by note.
import ./matching { altered_after_first, altered_count, is_match, Link }
import ./melody { Note }
import ./pattern { Pattern }

pub type Step =
  | same(Link)
  | changed(Link)
  | missing(phrase: Size)  // The passage has nothing for this note of the phrase.
  | extra(melody: Size)    // The phrase has nothing for this note of the passage.

// The passage is the melody's notes in `start..end`.
pub data Alignment { start: Size, end: Size, steps: List<Step> }

// The distance isn't stored anywhere, so it can't differ from the cost of the steps.
pub fn Alignment.distance(self) -> Size { @steps.count(step => step is not :same(_)) }

pub fn align(pattern: Pattern, notes: [Note], kept: [Link]) -> Alignment {
  proved require is_match(pattern, notes, kept)
  claim result.distance() == altered_count(pattern.size(), kept)
  claim is_alignment(pattern, notes, result) and kept_links(result.steps) == kept

  // The phrase may hang over either end of the melody.
  (first, last) = (kept[0], kept[kept.size - 1])
  overhang = max(first.phrase - first.melody, 0)
  start = max(first.melody - first.phrase, 0)
  end = min(last.melody + pattern.size() - last.phrase, notes.size)

  var steps = List<Step>(), next = Link { phrase: overhang, melody: start }
  add_altered(edit steps, start, Link { phrase: 0, melody: start }, next)
  for i, link in kept {
    invariant covers(steps, start, next.phrase, next.melody) and kept_links(steps) == kept[..i]
    invariant if i == 0 {
      next == Link { phrase: overhang, melody: start } and cost(steps) == overhang
    } else {
      next.phrase == kept[i - 1].phrase + 1
        and next.melody == kept[i - 1].melody + 1
        and next.melody > start
        and cost(steps) + altered_after_first(pattern.size(), kept[i - 1..])
          == altered_count(pattern.size(), kept)
    }

    add_altered(edit steps, start, next, link)
    steps.push(:same(link))
    next = Link { phrase: link.phrase + 1, melody: link.melody + 1 }
  }

  add_altered(edit steps, start, next, Link { phrase: pattern.size(), melody: end })
  Alignment { start, end, steps }
}

// Adds a step for each note from `from` up to but not including `to`.
fn add_altered(edit steps: List<Step>, start: Size, from: Link, to: Link) {
  proved require from.phrase <= to.phrase and start <= from.melody <= to.melody
  proved require covers(steps, start, from.phrase, from.melody)
  claim covers(steps, start, to.phrase, to.melody) and kept_links(steps) == kept_links(old steps)
  claim cost(steps) == cost(old steps) + max(to.phrase - from.phrase, to.melody - from.melody)

  var at = from
  while at != to {
    invariant from.phrase <= at.phrase <= to.phrase and from.melody <= at.melody <= to.melody
    invariant covers(steps, start, at.phrase, at.melody)
      and kept_links(steps) == kept_links(old steps)
    invariant cost(steps) + max(to.phrase - at.phrase, to.melody - at.melody)
      == cost(old steps) + max(to.phrase - from.phrase, to.melody - from.melody)

    if at.melody == to.melody {
      steps.push(:missing(at.phrase))
      at.phrase += 1
    } else if at.phrase == to.phrase {
      steps.push(:extra(at.melody))
      at.melody += 1
    } else {
      steps.push(:changed(at))
      at = Link { phrase: at.phrase + 1, melody: at.melody + 1 }
    }
  }
}

// ## What the claims mean

// Whether the steps go through the whole phrase and the whole passage in order, and the notes that
// they call the same really do match.
pub spec fn is_alignment(pattern: Pattern, notes: [Note], alignment: Alignment) -> Bool {
  alignment.start < alignment.end <= notes.size
    and covers(alignment.steps, alignment.start, pattern.motions.size, alignment.end)
    and is_match(pattern, notes, kept_links(alignment.steps))
}

spec fn cost(steps: [Step]) -> Int { steps.count(step => step is not :same(_)) }

pub spec fn kept_links(steps: [Step]) -> [Link] {
  steps.flat_map(step => if step is :same(link) { [link] } else { [] })
}

// Whether the steps name the phrase's notes in `0..phrase_end`, and the melody's in
// `start..melody_end`, once each and in order.
pub spec fn covers(steps: [Step], start: Int, phrase_end: Int, melody_end: Int) -> Bool {
  last = steps.last() else return phrase_end == 0 and melody_end == start
  earlier = steps[..steps.size - 1]
  match last {
    :same(link) | :changed(link) => link.phrase == phrase_end - 1
      and link.melody == melody_end - 1
      and covers(earlier, start, phrase_end - 1, melody_end - 1)
    :missing(at) => at == phrase_end - 1 and covers(earlier, start, phrase_end - 1, melody_end)
    :extra(at) => at == melody_end - 1 and covers(earlier, start, phrase_end, melody_end - 1)
  }
}
