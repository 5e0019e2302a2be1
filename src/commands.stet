// Carries out a request, and returns its reply. A write is answered only once it's on disk, and a
// read sees only what's on disk.
import cores
import tasks
import ./corpus { Version }
import ./desk { Desk }
import ./pattern { Query }
import ./protocol { PageSize, Request }
import ./rejection { Rejection }
import ./replies
import ./session { Session }
import ./state { database }

pub const max_work_time = 60s

pub fn run(edit desk: Desk, request: Request) -> Text {
  match request {
    :load(melody) => state.change(draft => {
      draft.corpus.load(melody)
      "OK version={draft.corpus.version}"
    })
    :remove(name) => state.change(draft => {
      draft.corpus.remove(name)
      "OK version={draft.corpus.version}"
    })
    :describe_corpus(requested) => {
      corpus = database.state().corpus
      version = corpus.resolve(requested)
      "OK version={version} melodies={corpus.melodies(version).size}"
    }
    :show_melody(name, requested) => {
      corpus = database.state().corpus
      "OK {replies.notes(corpus.melody(name, corpus.resolve(requested)).notes)}"
    }
    :search(query, requested) => {
      number = desk.open(() => start_session(query, requested))
      session = desk.session(number)
      "OK session={number} version={session.version} matches={session.remaining()}"
    }
    :next(number, count) => next_page(edit desk.session(number), count)
    :select(number, names) => {
      edit session = desk.session(number)
      session.select(names)
      "OK examples={session.examples.size}"
    }
    :drop(number, name) => {
      edit session = desk.session(number)
      session.drop(name)
      "OK examples={session.examples.size}"
    }
    :choose_controls(number, likeness) => {
      edit session = desk.session(number)
      session = in_background(() => session.with_controls(likeness))
      "{replies.pairs(session.to_set().pairs)}OK pairs={session.examples.size}"
    }
    :commit(number, name) => {
      set = desk.session(number).to_set()
      state.change(draft => {
        draft.sets.commit(name, set)
        "OK version={set.version} pairs={set.pairs.size}"
      })
    }
    :close(number) => {
      desk.close(number)
      "OK"
    }
    :show_set(name) => {
      set = database.state().sets.get(name)
      "{replies.recipe(set)}{replies.pairs(set.pairs)}OK version={set.version} pairs={set.pairs.size}"
    }
    :list_sets => {
      names = database.state().sets.names()
      "{names.map(name => "SET {name}\n").join("")}OK sets={names.size}"
    }
  }
}

fn start_session(query: Query, requested: Version?) -> Session {
  corpus = database.state().corpus
  version = corpus.resolve(requested)
  melodies = corpus.melodies(version)
  in_background(() => Session(query, version, melodies))
}

// The cursor moves only once the page is ready, so a rejection skips no hit.
fn next_page(edit session: Session, limit: PageSize) -> Text {
  (results, first, count) = (session.results, session.position, min(limit, session.remaining()))
  page = in_background(() => replies.matches(results.value, first, count))
  session.advance(count)
  "{page}OK remaining={session.remaining()}"
}

// Runs long work on another thread, so that other clients are served meanwhile.
fn in_background<T: Copy + Owned, E: Copy>(work: pure fn() -> T fails E) -> T {
  tasks.limit_waits(max_work_time, () => cores.compute(() => work())) else fail Rejection.busy
}
