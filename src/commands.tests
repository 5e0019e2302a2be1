// These tests run requests on a real store, without a connection.
import system { FakeDisk, FakeEnv }
import ./controls { Likeness, NoControls, Profile }
import ./melody { Note, Pitch }
import ./model
import ./protocol
import ./samples { pitched }
import ./sets { Member, Pairing, StimulusSet }

with Fs, Disk, FileInfo, FileControl = FakeDisk.new(), Env = FakeEnv.new()

fn ask(edit desk: Desk, line: Str) -> Text {
  run(edit desk, protocol.parse(line)) catch e {
    match e {
      Rejection(reason) => "ERR {reason.name}"
      NoControls(_) => "ERR no_controls"
      else => panic("the store failed")
    }
  }
}

// ## Running out of time

// Work takes no time in a test, so this gives the request a deadline that has already passed.
// slow/busy.py makes the built server overrun its own.
fn ask_too_late(edit desk: Desk, line: Str) -> Text {
  tasks.limit_waits(0s, () => ask(edit desk, line))
}

const search_step = "SEARCH interval 0 60:1 62:1"

// Session 1 has passed the first of its two matches, and has a control for it.
fn desk_midway() -> Desk {
  var desk = Desk()
  for line in [
    "LOAD first 60:1 62:1",
    "LOAD second 70:1 72:1",
    "LOAD falling 62:1 60:1",
    search_step,
    "NEXT 1 1",
    "SELECT 1 first",
    "CONTROLS 1 0 0",
  ] {
    expect not ask(edit desk, line).starts_with("ERR")
  }

  desk
}

test "a request that's rejected as busy leaves the cursor and the controls, and opens no session" {
  request = each("NEXT 1 1", "CONTROLS 1 50 5", search_step)
  with saved_state.Store = database.open_in("data") {
    var desk = desk_midway()
    expect ask_too_late(edit desk, request) == "ERR busy"

    expect ask(edit desk, "NEXT 1 9")
      == "MATCH second distance=0 passage=1-2 1=70:1 2=72:1\nOK remaining=0"
    expect ask(edit desk, "COMMIT 1 study") == "OK version=3 pairs=1"
    expect ask(edit desk, "SET study").contains("\nLIKENESS 0 0\nPAIR first falling ")
    expect ask(edit desk, search_step) == "OK session=2 version=3 matches=2"
  }
}

// ## Sets from before copies were recognized

// No request can make this set now. Its controls `a` and `z` are one tune.
fn set_with_copies() -> StimulusSet {
  profile = Profile { length: 3, range: 4 }
  names: List<(Name, Name)> = [("e1", "a"), ("e2", "z")]
  StimulusSet {
    version: 4,
    query: Query { mode: :interval, tolerance: 0, phrase: pitched([60, 62, 64]) },
    likeness: Likeness { length_percent: 0, range_semitones: 0 },
    pairs: names.map(((example, control)) => Pairing {
      example: Member { name: example, profile },
      distance: 0,
      control: Member { name: control, profile },
    }),
  }
}

test "a saved set with two copies as its controls is shown as it was" {
  var desk = Desk()
  with saved_state.Store = database.open_in("data") {
    for tune in ["e1 60:1 62:1 64:1", "e2 65:2 67:2 69:1", "z 64:2 62:2 60:4", "a 69:3 67:3 65:6"] {
      expect ask(edit desk, "LOAD {tune}").starts_with("OK")
    }

    state.change(draft => draft.sets.commit("old", set_with_copies()))
  }

  with saved_state.Store = database.open_in("data") {
    expect ask(edit desk, "SET old") == """
      SEARCH @4 interval 0 60:1 62:1 64:1
      LIKENESS 0 0
      PAIR e1 a distance=0 lengths=3,3 ranges=4,4
      PAIR e2 z distance=0 lengths=3,3 ranges=4,4
      OK version=4 pairs=2
      """
  }
}

// ## A study, against plain lists

type Title = a | b | c | d | e | f
type Tune = exact | near | flat | wide | short | low

// Two tunes have the phrase. Of the rest, only `flat` and its copy `low` are within 0% and 4
// semitones of those.
fn pitches(tune: Tune) -> List<Pitch> {
  match tune {
    :exact => [50, 52, 54, 50]
    :near => [70, 72, 73, 70]
    :flat => [60, 60, 60, 60]
    :wide => [60, 70, 80, 90]
    :short => [60, 60]
    :low => [40, 40, 40, 40]
  }
}

data Row { title: Title, tune: Tune }

fn Row.notes(self) -> List<Note> { pitched(pitches(@tune)) }

fn Row.distance(self) -> Int {
  model.distance(:interval, pitched([60, 62, 64, 60]), @notes())
}

type Action =
  | load(Row)
  | remove(Title)
  | search(versions_back: u8)
  | next
  | select(Title, Title)
  | drop(Title)
  | controls(is_strict: Bool)
  | commit

type Actions = List<Action> where it.size <= 30

// Every version of the corpus, the latest session, and the text of each committed set.
data Study {
  versions: List<List<Row>> = [[]],
  session: Int = 0,
  version: Size = 0,
  unseen: List<Row> = [],
  examples: List<Row> = [],
  set: Text? = none,
  committed: List<Text> = [],
}

const phrase_words = "interval 1 60:1 62:1 64:1 60:1"

fn Study.hits(self) -> List<Row> {
  rows = @versions[@version]
  rows.filter(row => row.distance() == 0) + rows.filter(row => row.distance() == 1)
}

// Takes the action in the study and on the desk, and compares them.
fn Study.act(edit self, edit desk: Desk, action: Action) {
  latest = @versions[@versions.size - 1]
  match action {
    :load(row) => {
      reply = ask(edit desk, "LOAD {row.title} {pitches(row.tune).map(it => "{it}:1").join(" ")}")
      if latest.any(it => it.title == row.title and it != row) {
        expect reply == "ERR name_taken"
      } else {
        if not latest.has(row) { @versions.push(latest + [row]) }
        expect reply == "OK version={@versions.size - 1}"
      }
    }
    :remove(title) => {
      rest = latest.filter(it => it.title != title)
      if rest != latest { @versions.push(rest) }
      expect ask(edit desk, "REMOVE {title}")
        == if rest == latest { "ERR no_melody" } else { "OK version={@versions.size - 1}" }
    }
    :search(_) if @session == 8 => {
      expect ask(edit desk, "SEARCH {phrase_words}") == "ERR too_many_sessions"
    }
    :search(versions_back) => {
      @session += 1
      @version = @versions.size - 1 - versions_back % @versions.size
      (@unseen, @examples, @set) = (@hits(), [], none)
      expect ask(edit desk, "SEARCH @{@version} {phrase_words}")
        == "OK session={@session} version={@version} matches={@unseen.size}"
    }
    :next => {
      reply = ask(edit desk, "NEXT {@session} 1")
      if @unseen.is_empty() {
        expect reply == "OK remaining=0"
      } else {
        row = @unseen.remove(0)
        expect reply.starts_with("MATCH {row.title} distance={row.distance()} ")
        expect reply.lines()[1..] == ["OK remaining={@unseen.size}"]
      }
    }
    :select(first, second) => {
      reply = ask(edit desk, "SELECT {@session} {first} {second}")
      if [first, second].all(title => @hits().any(it => it.title == title)) {
        @set_examples(@hits().filter(it => @examples.has(it) or [first, second].has(it.title)))
        expect reply == "OK examples={@examples.size}"
      } else {
        expect reply == "ERR not_a_match"
      }
    }
    :drop(title) => {
      rest = @examples.filter(it => it.title != title)
      expect ask(edit desk, "DROP {@session} {title}")
        == if rest == @examples { "ERR not_selected" } else { "OK examples={rest.size}" }
      @set_examples(rest)
    }
    :controls(is_strict) => @ask_for_controls(edit desk, is_strict)
    :commit => {
      reply = ask(edit desk, "COMMIT {@session} set-{@committed.size}")
      if @set is some(text) {
        @committed.push(text + reply)
        expect reply == "OK version={@version} pairs={@examples.size}"
      } else {
        expect reply == "ERR controls_needed"
      }
    }
  }
}

fn Study.set_examples(edit self, examples: [Row]) {
  if examples != @examples { (@examples, @set) = (examples, none) }
}

fn Study.ask_for_controls(edit self, edit desk: Desk, is_strict: Bool) {
  likeness = if is_strict { "0 4" } else { "100 127" }
  reply = ask(edit desk, "CONTROLS {@session} {likeness}")
  rows = @versions[@version]
  var unused = Set.of(
    rows
      .filter(row => row.distance() > 1 and (row.tune is :flat | :low or not is_strict))
      .filter(row => rows.first_where(it => model.are_copies(it.notes(), row.notes())) == row)
      .map(row => "{row.title}")
  )
  if @examples.is_empty() {
    expect reply == "ERR no_examples"
  } else if unused.size < @examples.size {
    expect reply == "ERR no_controls"
  } else {
    lines = reply.lines()
    for i, example in @examples {
      words = lines[i].words().list()
      expect words[1] == example.title.name and words[3] == "distance={example.distance()}"
      expect unused.has(words[2])
      unused.swap_remove(words[2])
    }

    expect lines[@examples.size..] == ["OK pairs={@examples.size}"]
    pairs = lines[..@examples.size].join("\n")
    @set = "SEARCH @{@version} {phrase_words}\nLIKENESS {likeness}\n{pairs}\n"
  }
}

test "a study agrees with plain lists, and its sets stay as they were shown" (actions: Actions) {
  with saved_state.Store = database.open_in("data") {
    var study = Study {}, desk = Desk()
    for i, tune in Tune.all {
      study.act(edit desk, :load(Row { title: Title.all[i], tune }))
    }

    // Generated actions would seldom get as far as a set by themselves.
    opening: List<Action> = [:search(0), :select(:a, :b), :controls(false), :commit]
    for action in opening + actions + [:commit] { study.act(edit desk, action) }

    for i, text in study.committed { expect ask(edit desk, "SET set-{i}") == text }
    for version, rows in study.versions {
      expect ask(edit desk, "CORPUS @{version}") == "OK version={version} melodies={rows.size}"
    }
  }
}
