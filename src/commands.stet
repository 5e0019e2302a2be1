// States what a request may do, and passes it to its command's handler.
part handlers

import cores
import tasks
import server/saved_state
import ./controls { Likeness }
import ./corpus { Corpus, Version }
import ./desk { Desk }
import ./melody { Melody, Name }
import ./pattern { Query, Tolerance }
import ./protocol { PageSize, Request }
import ./rejection { Rejection }
import ./replies
import ./session { Session }
import ./sets { Sets }
import ./state { database, State }

pub fn run(edit desk: Desk, request: Request) -> Text {
  // A rejected request leaves every session as it was, even if the reason is `busy`.
  claim if fails {
    every number: Int { identical(desk.opened(number), (old desk).opened(number)) }
  }

  // A request changes only the session that it names, and only as it should.
  claim if succeeds {
    every number: Int {
      if (old desk).opened(number) is some(was) {
        if desk.opened(number) is some(now) {
          is_effect_of(request, number, was, now)
        } else {
          request == :close(number)
        }
      }
    }
  }

  // A new session has searched the version that was asked for, or that of the session it retries.
  claim every number: Int {
    if (old desk).opened(number) is none and desk.opened(number) is some(new) {
      is_opened_by(request, old desk, new)
    }
  }

  // What's saved is what was asked for.
  claim before Corpus.load(_, melody) { request == :load(melody) }
  claim before Corpus.remove(_, name) { request == :remove(name) }
  claim before Sets.commit(_, name, set) {
    request is :commit(number, asked)
      and name == asked
      and (old desk).opened(number) is some(session)
      and session.to_set() returns made
      and set == made
  }

  // What's avoided is the saved set that was asked for.
  claim before Session.avoid(_, set, melodies) {
    request is :avoid(_, asked)
      and set == asked
      and any saved_state.Database<State>.state(_) returned saved {
        saved.are_melodies_of_set(set, melodies)
      }
  }

  // A request that succeeds has been carried out.
  claim if succeeds and request is :avoid(_, _) { Session.avoid returned _ }
  claim if succeeds and request is :load(_) { Corpus.load returned _ }
  claim if succeeds and request is :remove(_) { Corpus.remove returned _ }
  claim if succeeds and request is :commit(_, _) { Sets.commit returned _ }
  claim if succeeds and request is :close(number) { desk.opened(number) is none }
  claim if succeeds and request is :search(_, _) | :retry(_, _) {
    any number: Int {
      (old desk).opened(number) is none and desk.opened(number) is not none
    }
  }

  match request {
    :load(melody) => load(melody)
    :remove(name) => remove(name)
    :describe_corpus(requested) => describe_corpus(requested)
    :show_melody(name, requested) => show_melody(name, requested)
    :search(query, requested) => search(edit desk, query, requested)
    :retry(number, tolerance) => retry(edit desk, number, tolerance)
    :next(number, count) => next_page(edit desk.session(number), count)
    :close(number) => close(edit desk, number)
    :select(number, names) => select(edit desk.session(number), names)
    :drop(number, name) => drop(edit desk.session(number), name)
    :veto(number, names) => veto(edit desk.session(number), names)
    :unveto(number, name) => unveto(edit desk.session(number), name)
    :avoid(number, set) => avoid(edit desk.session(number), set)
    :unavoid(number, set) => unavoid(edit desk.session(number), set)
    :pin(number, example, control) => pin(edit desk.session(number), example, control)
    :unpin(number, example) => unpin(edit desk.session(number), example)
    :choose_controls(number, likeness) => choose_controls(edit desk.session(number), likeness)
    :commit(number, name) => commit(desk.session(number), name)
    :show_set(name) => show_set(name)
    :list_sets => list_sets()
  }
}

// ## What the claims mean

// Whether the session was given just the melodies of the version that it records, in a corpus that
// was read from the store.
spec fn is_search_for(session: Session, query: Query, requested: Version?) -> Bool {
  any saved_state.Database<State>.state(_) returned saved {
    session.query == query
      and session.version == (requested else saved.corpus.version)
      and session.is_search_of(saved.corpus)
  }
}

// Whether `new` is the session that `request` should add to this desk.
spec fn is_opened_by(request: Request, desk: Desk, new: Session) -> Bool {
  match request {
    :search(query, requested) => is_search_for(new, query, requested)
    :retry(named, tolerance) => desk.opened(named) is some(earlier)
      and new.query.mode == earlier.query.mode
      and new.query.phrase == earlier.query.phrase
      and new.query.tolerance == tolerance
      and is_search_for(new, new.query, earlier.version)
      and new.is_retry_of(earlier)
    else => false
  }
}

// Whether `request` takes the session with this number from `was` to `now`.
spec fn is_effect_of(request: Request, number: Int, was: Session, now: Session) -> Bool {
  now.has_search_of(was) and match request {
    :next(named, count) if named == number => now.is_after_next(was, count)
    :select(named, names) if named == number => now.is_after_select(was, names)
    :drop(named, name) if named == number => now.is_after_drop(was, name)
    :veto(named, names) if named == number => now.is_after_veto(was, names)
    :unveto(named, name) if named == number => now.is_after_unveto(was, name)
    :avoid(named, set) if named == number => now.is_after_avoid(was, set)
    :unavoid(named, set) if named == number => now.is_after_unavoid(was, set)
    :pin(named, example, control) if named == number => now.is_after_pin(was, example, control)
    :unpin(named, example) if named == number => now.is_after_unpin(was, example)
    :choose_controls(named, likeness) if named == number => now.is_after_controls(was, likeness)
    else => identical(now, was)
  }
}
