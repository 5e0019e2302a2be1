// Carries out a request, and returns its reply. A write is answered only once it's on disk, and a
// read sees only what's on disk.
import ./protocol { Request }
import ./state

pub fn run(request: Request) -> Text {
  match request {
    :load(melody) => state.change(draft => {
      draft.corpus.load(melody)
      "OK version={draft.corpus.version}"
    })
  }
}
