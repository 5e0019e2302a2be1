// A function for each command, which does its work and returns its reply. A write is answered only
// once it's on disk, and a read sees only what's on disk.
part of commands

pub const max_work_time = 60s

// ## The corpus

fn load(melody: Melody) -> Text {
  state.change(draft => {
    draft.corpus.load(melody)
    replies.corpus_version(draft.corpus.version)
  })
}

fn remove(name: Name) -> Text {
  state.change(draft => {
    draft.corpus.remove(name)
    replies.corpus_version(draft.corpus.version)
  })
}

fn describe_corpus(requested: Version?) -> Text {
  corpus = database.state().corpus
  version = corpus.resolve(requested)
  replies.corpus_size(version, corpus.melodies(version).size)
}

fn show_melody(name: Name, requested: Version?) -> Text {
  corpus = database.state().corpus
  replies.melody_notes(corpus.melody(name, corpus.resolve(requested)).notes)
}

// ## Searching

fn search(edit desk: Desk, query: Query, requested: Version?) -> Text {
  number = desk.open(() => start_session(query, requested, none))
  replies.opened(number, desk.session(number))
}

fn retry(edit desk: Desk, number: Int, tolerance: Tolerance) -> Text {
  earlier = desk.session(number)
  query = Query(earlier.query.mode, tolerance, earlier.query.phrase)
  opened = desk.open(() => start_session(query, earlier.version, earlier))
  session = desk.session(opened)
  replies.retried(opened, session, session.losses_since(earlier))
}

// Searches that version, and carries over the work of the session that's being retried, if any.
// Those are one piece of work, so they share one time limit.
fn start_session(query: Query, requested: Version?, retried: read Session?) -> Session {
  proved require if retried is some(earlier) { requested == earlier.version }
  claim if succeeds { is_search_for(result, query, requested) }
  claim if succeeds and retried is some(earlier) { result.is_retry_of(earlier) }

  corpus = database.state().corpus
  version = corpus.resolve(requested)
  melodies = corpus.melodies(version)
  session = in_background(() => match retried {
    some(earlier) => earlier.retried(query, melodies)
    none => Session(query, version, melodies)
  })

  prove session.query == query and session.version == version
  prove if retried is some(earlier) { identical(session.exclusions, earlier.exclusions) }
  session
}

// The cursor moves only once the page is ready, so a rejection skips no hit.
fn next_page(edit session: Session, limit: PageSize) -> Text {
  claim if fails { identical(session, old session) }

  // The page has just the hits that the cursor passes.
  claim if succeeds {
    any replies.matches(shown, start, size) returned lines {
      shown == session.results.value
        and start == old session.position
        and session.position == start + size
        and result.starts_with(lines)
    }
  }

  (results, first, count) = (session.results, session.position, min(limit, session.remaining()))
  page = in_background(() => replies.matches(results.value, first, count))
  session.advance(count)
  replies.page(page, session.remaining())
}

fn close(edit desk: Desk, number: Int) -> Text {
  desk.close(number)
  replies.closed()
}

// ## Examples, choices and controls

fn select(edit session: Session, names: [Name]) -> Text {
  session.select(names)
  replies.example_count(session)
}

fn drop(edit session: Session, name: Name) -> Text {
  session.drop(name)
  replies.example_count(session)
}

fn veto(edit session: Session, names: [Name]) -> Text {
  session.veto(names)
  replies.veto_count(session)
}

fn unveto(edit session: Session, name: Name) -> Text {
  session.unveto(name)
  replies.veto_count(session)
}

fn avoid(edit session: Session, set: Name) -> Text {
  session.avoid(set, database.state().melodies_of_set(set))
  replies.avoided_count(session)
}

fn unavoid(edit session: Session, set: Name) -> Text {
  session.unavoid(set)
  replies.avoided_count(session)
}

fn pin(edit session: Session, example: Name, control: Name) -> Text {
  session.pin(example, control)
  replies.pin_count(session)
}

fn unpin(edit session: Session, example: Name) -> Text {
  session.unpin(example)
  replies.pin_count(session)
}

fn choose_controls(edit session: Session, likeness: Likeness) -> Text {
  session = in_background(() => session.with_controls(likeness))
  replies.chosen_controls(session.to_set().pairs)
}

// ## Sets

fn commit(session: Session, name: Name) -> Text {
  set = session.to_set()
  state.change(draft => {
    draft.sets.commit(name, set)
    replies.committed(set)
  })
}

fn show_set(name: Name) -> Text { replies.whole_set(database.state().sets.get(name)) }

fn list_sets() -> Text { replies.set_names(database.state().sets.names()) }

// ## Long work

// Runs long work on another thread, so that other clients are served meanwhile.
fn in_background<T: Copy + Owned, E: Copy>(work: pure fn() -> T fails E) -> T {
  tasks.limit_waits(max_work_time, () => cores.compute(() => work())) else fail Rejection.busy
}
