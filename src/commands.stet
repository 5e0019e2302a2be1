// Carries out a request, and returns its reply. A write is answered only once it's on disk, and a
// read sees only what's on disk.
import cores
import tasks
import server/saved_state
import ./corpus { Corpus, Version }
import ./desk { Desk }
import ./melody { Name }
import ./pattern { Query }
import ./pinning { are_pins_without }
import ./protocol { PageSize, Request }
import ./rejection { Rejection }
import ./replies
import ./session { has_name, Session }
import ./sets { Sets }
import ./state { database, State }

pub const max_work_time = 60s

pub fn run(edit desk: Desk, request: Request) -> Text {
  // A rejected request leaves every session as it was, even if the reason is `busy`.
  claim if fails {
    every number: Int { identical(desk.opened(number), (old desk).opened(number)) }
  }

  // A request changes only the session that it names, and only as it should.
  claim if succeeds {
    every number: Int {
      if (old desk).opened(number) is some(was) {
        if desk.opened(number) is some(now) {
          is_effect_of(request, number, was, now)
        } else {
          request == :close(number)
        }
      }
    }
  }

  // A new session has searched the version that was asked for, or that of the session it retries.
  claim every number: Int {
    if (old desk).opened(number) is none and desk.opened(number) is some(new) {
      match request {
        :search(query, requested) => is_search_for(new, query, requested)
        :retry(named, tolerance) => (old desk).opened(named) is some(earlier)
          and new.query.mode == earlier.query.mode
          and new.query.phrase == earlier.query.phrase
          and new.query.tolerance == tolerance
          and is_search_for(new, new.query, earlier.version)
          and new.is_retry_of(earlier)
        else => false
      }
    }
  }

  // What's saved is what was asked for.
  claim before Corpus.load(_, melody) { request == :load(melody) }
  claim before Corpus.remove(_, name) { request == :remove(name) }
  claim before Sets.commit(_, name, set) {
    request is :commit(number, asked)
      and name == asked
      and (old desk).opened(number) is some(session)
      and session.to_set() returns made
      and set == made
  }

  // What's avoided is the saved set that was asked for.
  claim before Session.avoid(_, set, melodies) {
    request is :avoid(_, asked)
      and set == asked
      and any saved_state.Database<State>.state(_) returned saved {
        saved.are_melodies_of_set(set, melodies)
      }
  }

  // A request that succeeds has been carried out.
  claim if succeeds and request is :avoid(_, _) { Session.avoid returned _ }
  claim if succeeds and request is :load(_) { Corpus.load returned _ }
  claim if succeeds and request is :remove(_) { Corpus.remove returned _ }
  claim if succeeds and request is :commit(_, _) { Sets.commit returned _ }
  claim if succeeds and request is :close(number) { desk.opened(number) is none }
  claim if succeeds and request is :search(_, _) | :retry(_, _) {
    any number: Int {
      (old desk).opened(number) is none and desk.opened(number) is not none
    }
  }

  match request {
    :load(melody) => state.change(draft => {
      draft.corpus.load(melody)
      replies.corpus_version(draft.corpus.version)
    })
    :remove(name) => state.change(draft => {
      draft.corpus.remove(name)
      replies.corpus_version(draft.corpus.version)
    })
    :describe_corpus(requested) => {
      corpus = database.state().corpus
      version = corpus.resolve(requested)
      replies.corpus_size(version, corpus.melodies(version).size)
    }
    :show_melody(name, requested) => {
      corpus = database.state().corpus
      replies.melody_notes(corpus.melody(name, corpus.resolve(requested)).notes)
    }
    :search(query, requested) => {
      number = desk.open(() => start_session(query, requested))
      replies.opened(number, desk.session(number))
    }
    :retry(number, tolerance) => {
      earlier = desk.session(number)
      query = Query(earlier.query.mode, tolerance, earlier.query.phrase)
      opened = desk.open(() => retry_session(earlier, query))
      session = desk.session(opened)
      replies.retried(opened, session, session.losses_since(earlier))
    }
    :next(number, count) => next_page(edit desk.session(number), count)
    :select(number, names) => {
      edit session = desk.session(number)
      session.select(names)
      replies.example_count(session)
    }
    :drop(number, name) => {
      edit session = desk.session(number)
      session.drop(name)
      replies.example_count(session)
    }
    :veto(number, names) => {
      edit session = desk.session(number)
      session.veto(names)
      replies.veto_count(session)
    }
    :unveto(number, name) => {
      edit session = desk.session(number)
      session.unveto(name)
      replies.veto_count(session)
    }
    :avoid(number, set) => {
      edit session = desk.session(number)
      session.avoid(set, database.state().melodies_of_set(set))
      replies.avoided_count(session)
    }
    :unavoid(number, set) => {
      edit session = desk.session(number)
      session.unavoid(set)
      replies.avoided_count(session)
    }
    :pin(number, example, control) => {
      edit session = desk.session(number)
      session.pin(example, control)
      replies.pin_count(session)
    }
    :unpin(number, example) => {
      edit session = desk.session(number)
      session.unpin(example)
      replies.pin_count(session)
    }
    :choose_controls(number, likeness) => {
      edit session = desk.session(number)
      session = in_background(() => session.with_controls(likeness))
      replies.chosen_controls(session.to_set().pairs)
    }
    :commit(number, name) => {
      set = desk.session(number).to_set()
      state.change(draft => {
        draft.sets.commit(name, set)
        replies.committed(set)
      })
    }
    :close(number) => {
      desk.close(number)
      replies.closed()
    }
    :show_set(name) => replies.whole_set(database.state().sets.get(name))
    :list_sets => replies.set_names(database.state().sets.names())
  }
}

fn start_session(query: Query, requested: Version?) -> Session {
  claim if succeeds { is_search_for(result, query, requested) }

  corpus = database.state().corpus
  version = corpus.resolve(requested)
  melodies = corpus.melodies(version)
  session = in_background(() => Session(query, version, melodies))
  prove session.query == query and session.version == version
  session
}

// The search and the carrying over are one piece of work, so they share one time limit.
fn retry_session(earlier: Session, query: Query) -> Session {
  claim if succeeds {
    is_search_for(result, query, earlier.version) and result.is_retry_of(earlier)
  }

  corpus = database.state().corpus
  melodies = corpus.melodies(corpus.resolve(earlier.version))
  session = in_background(() => earlier.retried(query, melodies))
  prove session.query == query and session.version == earlier.version
  prove identical(session.exclusions, earlier.exclusions)
  session
}

// The cursor moves only once the page is ready, so a rejection skips no hit.
fn next_page(edit session: Session, limit: PageSize) -> Text {
  claim if fails { identical(session, old session) }

  // The page has just the hits that the cursor passes.
  claim if succeeds {
    any replies.matches(shown, start, size) returned lines {
      shown == session.results.value
        and start == old session.position
        and session.position == start + size
        and result.starts_with(lines)
    }
  }

  (results, first, count) = (session.results, session.position, min(limit, session.remaining()))
  page = in_background(() => replies.matches(results.value, first, count))
  session.advance(count)
  replies.page(page, session.remaining())
}

// Runs long work on another thread, so that other clients are served meanwhile.
fn in_background<T: Copy + Owned, E: Copy>(work: pure fn() -> T fails E) -> T {
  tasks.limit_waits(max_work_time, () => cores.compute(() => work())) else fail Rejection.busy
}

// ## What the claims mean

// Whether the session was given just the melodies of the version that it records, in a corpus that
// was read from the store.
spec fn is_search_for(session: Session, query: Query, requested: Version?) -> Bool {
  any saved_state.Database<State>.state(_) returned saved {
    session.query == query
      and session.version == (requested else saved.corpus.version)
      and session.is_search_of(saved.corpus)
  }
}

// Whether `request` takes the session with this number from `was` to `now`.
spec fn is_effect_of(request: Request, number: Int, was: Session, now: Session) -> Bool {
  now.has_search_of(was) and match request {
    :next(named, count) if named == number => now.position
        == min(was.position + count, was.results.hits.size)
      and now.examples == was.examples
      and now.controls == was.controls
      and now.has_choices_of(was)
    :select(named, names) if named == number => now.position == was.position
      and now.has_choices_of(was)
      and every name: Name {
        has_name(now.examples, name) == (has_name(was.examples, name) or names.has(name))
      }
    :drop(named, dropped) if named == number => now.position == was.position
      and identical(now.exclusions, was.exclusions)
      and are_pins_without(was.pins, dropped, now.pins)
      and every name: Name {
        has_name(now.examples, name) == (has_name(was.examples, name) and name != dropped)
      }
    :veto(named, names) if named == number => now.is_after_veto(was, names)
    :unveto(named, name) if named == number => now.is_after_unveto(was, name)
    :avoid(named, set) if named == number => now.is_after_avoid(was, set)
    :unavoid(named, set) if named == number => now.is_after_unavoid(was, set)
    :pin(named, example, control) if named == number => now.is_after_pin(was, example, control)
    :unpin(named, example) if named == number => now.is_after_unpin(was, example)
    :choose_controls(named, likeness) if named == number => now.position == was.position
      and now.examples == was.examples
      and now.has_choices_of(was)
      and now.controls?.likeness == likeness
    else => identical(now, was)
  }
}
