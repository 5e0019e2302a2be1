// Carries out a request, and returns its reply. A write is answered only once it's on disk, and a
// read sees only what's on disk.
import ./protocol { Request }
import ./replies
import ./state { database }

pub fn run(request: Request) -> Text {
  match request {
    :load(melody) => state.change(draft => {
      draft.corpus.load(melody)
      "OK version={draft.corpus.version}"
    })
    :remove(name) => state.change(draft => {
      draft.corpus.remove(name)
      "OK version={draft.corpus.version}"
    })
    :describe_corpus(requested) => {
      corpus = database.state().corpus
      version = corpus.resolve(requested)
      "OK version={version} melodies={corpus.melodies(version).size}"
    }
    :show_melody(name, requested) => {
      corpus = database.state().corpus
      "OK {replies.notes(corpus.melody(name, corpus.resolve(requested)).notes)}"
    }
  }
}
