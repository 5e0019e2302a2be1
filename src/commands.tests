// These tests run requests on a real store, without a connection.
import system { FakeDisk, FakeEnv }
import ./controls { NoControls, Profile }
import ./exclusions { RuledOut }
import ./melody { Note, Pitch }
import ./model
import ./protocol
import ./samples { pitched }
import ./sets { Member, Pairing, StimulusSet }

with Fs, Disk, FileInfo, FileControl = FakeDisk.new(), Env = FakeEnv.new()

fn ask(edit desk: Desk, line: Str) -> Text {
  run(edit desk, protocol.parse(line)) catch e {
    match e {
      Rejection(reason) => "ERR {reason.name}"
      NoControls(left) => "ERR no_controls {left.examples.join(" ")}"
      RuledOut(barred) => "ERR ruled_out {barred.names.join(" ")}"
      else => panic("the store failed")
    }
  }
}

// ## Running out of time

// Work takes no time in a test, so this gives the request a deadline that has already passed.
// slow/busy.py makes the built server overrun its own.
fn ask_too_late(edit desk: Desk, line: Str) -> Text {
  tasks.limit_waits(0s, () => ask(edit desk, line))
}

const search_step = "SEARCH interval 0 60:1 62:1"

// Session 1 has passed the first of its two matches, and has a control for it.
fn desk_midway() -> Desk {
  var desk = Desk()
  for line in [
    "LOAD first 60:1 62:1",
    "LOAD second 70:1 72:1",
    "LOAD falling 62:1 60:1",
    search_step,
    "NEXT 1 1",
    "SELECT 1 first",
    "CONTROLS 1 0 0",
  ] {
    expect not ask(edit desk, line).starts_with("ERR")
  }

  desk
}

test "a request that's rejected as busy leaves the cursor and the controls, and opens no session" {
  request = each("NEXT 1 1", "CONTROLS 1 50 5", search_step, "RETRY 1 0")
  with saved_state.Store = database.open_in("data") {
    var desk = desk_midway()
    expect ask_too_late(edit desk, request) == "ERR busy"

    expect ask(edit desk, "NEXT 1 9")
      == "MATCH second distance=0 passage=1-2 1=70:1 2=72:1\nOK remaining=0"
    expect ask(edit desk, "COMMIT 1 study") == "OK version=3 pairs=1"
    expect ask(edit desk, "SET study").contains("\nLIKENESS 0 0\nPAIR first falling ")
    expect ask(edit desk, search_step) == "OK session=2 version=3 matches=2"
  }
}

// ## Sets from before copies were recognized

// No request can make this set now. Its controls `a` and `z` are one tune.
fn set_with_copies() -> StimulusSet {
  profile = Profile { length: 3, range: 4 }
  names: List<(Name, Name)> = [("e1", "a"), ("e2", "z")]
  StimulusSet {
    version: 4,
    query: Query { mode: :interval, tolerance: 0, phrase: pitched([60, 62, 64]) },
    likeness: Likeness { length_percent: 0, range_semitones: 0 },
    pairs: names.map(((example, control)) => Pairing {
      example: Member { name: example, profile },
      distance: 0,
      control: Member { name: control, profile },
    }),
  }
}

test "a saved set with two copies as its controls is shown as it was" {
  var desk = Desk()
  with saved_state.Store = database.open_in("data") {
    for tune in ["e1 60:1 62:1 64:1", "e2 65:2 67:2 69:1", "z 64:2 62:2 60:4", "a 69:3 67:3 65:6"] {
      expect ask(edit desk, "LOAD {tune}").starts_with("OK")
    }

    state.change(draft => draft.sets.commit("old", set_with_copies()))
  }

  with saved_state.Store = database.open_in("data") {
    expect ask(edit desk, "SET old") == """
      SEARCH @4 interval 0 60:1 62:1 64:1
      LIKENESS 0 0
      PAIR e1 a distance=0 lengths=3,3 ranges=4,4
      PAIR e2 z distance=0 lengths=3,3 ranges=4,4
      OK version=4 pairs=2
      """
  }
}

test "an older set may come back with an earlier copy, and pins give its pairs under a new name" {
  var desk = Desk()
  with saved_state.Store = database.open_in("data") {
    for line in [
      "LOAD e1 60:1 62:1 64:1",
      "LOAD e2 60:1 62:1 64:1 64:1",
      "LOAD z 64:2 62:2 60:4",
      "LOAD a 69:3 67:3 65:6",
      "LOAD four 64:1 62:1 60:1 60:1",
      "SEARCH interval 0 60:1 62:1 64:1",
      "SELECT 1 e1 e2",
    ] {
      expect ask(edit desk, line).starts_with("OK")
    }

    var set = StimulusSet { ..set_with_copies(), version: 5 }
    profile = Profile { length: 4, range: 4 }
    set.pairs[1].example.profile = profile
    set.pairs[1].control = Member { name: "four", profile }
    state.change(draft => draft.sets.commit("old", set))

    expect ask(edit desk, "CONTROLS 1 0 0").starts_with("PAIR e1 z ")
    expect ask(edit desk, "COMMIT 1 old") == "ERR name_taken"

    for pin in ["e1 a", "e2 four"] { expect ask(edit desk, "PIN 1 {pin}").starts_with("OK") }
    expect ask(edit desk, "CONTROLS 1 0 0") == "{replies.pairs(set.pairs)}OK pairs=2"
    expect ask(edit desk, "COMMIT 1 old") == "ERR name_taken"
    expect ask(edit desk, "COMMIT 1 new") == "OK version=5 pairs=2"
  }
}

// ## A study, against plain lists

type Title = a | b | c | d | e | f | g | h
type Tune = exact | near | flat | wide | short | low | high | late

// `exact` and its copy `high` have the phrase unaltered, `near` and `late` with one note altered,
// and `flat`, its copy `low` and `short` with two. All but `wide` and `short` are within 0% and 4
// semitones of each other.
fn pitches(tune: Tune) -> List<Pitch> {
  match tune {
    :exact => [50, 52, 54, 50]
    :near => [70, 72, 73, 70]
    :flat => [60, 60, 60, 60]
    :wide => [60, 70, 80, 90]
    :short => [60, 60]
    :low => [40, 40, 40, 40]
    :high => [80, 82, 84, 80]
    :late => [50, 52, 54, 51]
  }
}

data Row { title: Title, tune: Tune }

fn Row.notes(self) -> List<Note> { pitched(pitches(@tune)) }

fn Row.distance(self) -> Int {
  model.distance(:interval, pitched([60, 62, 64, 60]), @notes())
}

fn Row.is_among(self, rows: [Row]) -> Bool {
  rows.any(it => model.are_copies(it.notes(), @notes()))
}

type Choice =
  | veto(Title, Title)
  | unveto(Title)
  | avoid(set: u8)
  | unavoid(set: u8)
  | pin(example: u8, control: Title)
  | unpin(Title)

type Action =
  | load(Row)
  | remove(Title)
  | search(versions_back: u8)
  | retry(tolerance: u8)
  | next
  | select(Title, Title)
  | drop(Title)
  | controls(is_strict: Bool)
  | commit
  | choose(Choice)

type Actions = List<Action> where it.size <= 40

// What SET shows, and the examples and controls.
data Shown { text: Text, rows: List<Row> }

data Choices {
  vetoes: Set<Title> = Set(),
  avoided: Set<Int> = Set(),
  pins: Map<Title, Row> = Map(),
}

// Every version of the corpus, the latest session, and each committed set.
data Study {
  versions: List<List<Row>> = [[]],
  session: Int = 0,
  version: Size = 0,
  tolerance: Int = 1,
  unseen: List<Row> = [],
  examples: List<Row> = [],
  choices: Choices = Choices {},
  set: Shown? = none,
  committed: List<Shown> = [],
}

fn Study.search_line(self) -> Text {
  "SEARCH @{@version} interval {@tolerance} 60:1 62:1 64:1 60:1"
}

fn Study.hits(self) -> List<Row> {
  @versions[@version].filter(row => row.distance() <= @tolerance).sorted_by(row => row.distance())
}

fn Study.row(self, title: Title) -> Row? {
  @versions[@version].first_where(it => it.title == title)
}

fn Study.ruled_out(self, choices: Choices) -> List<Row> {
  choices.vetoes.filter_map(title => @row(title))
    + choices.avoided.keys().flat_map(number => @committed[number].rows)
}

// Takes the action in the study and on the desk, and compares them.
fn Study.act(edit self, edit desk: Desk, action: Action) {
  latest = @versions[@versions.size - 1]
  match action {
    :load(row) => {
      reply = ask(edit desk, "LOAD {row.title} {pitches(row.tune).map(it => "{it}:1").join(" ")}")
      if latest.any(it => it.title == row.title and it != row) {
        expect reply == "ERR name_taken"
      } else {
        if not latest.has(row) { @versions.push(latest + [row]) }
        expect reply == "OK version={@versions.size - 1}"
      }
    }
    :remove(title) => {
      rest = latest.filter(it => it.title != title)
      if rest != latest { @versions.push(rest) }
      expect ask(edit desk, "REMOVE {title}")
        == if rest == latest { "ERR no_melody" } else { "OK version={@versions.size - 1}" }
    }
    :search(_) if @session == 8 => {
      expect ask(edit desk, @search_line()) == "ERR too_many_sessions"
    }
    :search(versions_back) => {
      (@session, @tolerance) = (@session + 1, 1)
      @version = @versions.size - 1 - versions_back % @versions.size
      (@unseen, @examples, @choices, @set) = (@hits(), [], Choices {}, none)
      expect ask(edit desk, @search_line())
        == "OK session={@session} version={@version} matches={@unseen.size}"
    }
    :retry(drawn) => @retry(edit desk, drawn % 4)
    :next => {
      reply = ask(edit desk, "NEXT {@session} 1")
      if @unseen.is_empty() {
        expect reply == "OK remaining=0"
      } else {
        row = @unseen.remove(0)
        expect reply.starts_with("MATCH {row.title} distance={row.distance()} ")
        expect reply.lines()[1..] == ["OK remaining={@unseen.size}"]
      }
    }
    :select(first, second) => {
      reply = ask(edit desk, "SELECT {@session} {first} {second}")
      barred = Set.of([first, second])
        .keys()
        .filter(title => @row(title) is some(row) and row.is_among(@ruled_out(@choices)))
      if not [first, second].all(title => @hits().any(it => it.title == title)) {
        expect reply == "ERR not_a_match"
      } else if not barred.is_empty() {
        expect reply == "ERR ruled_out {barred.map(title => "{title}").join(" ")}"
      } else {
        @set_examples(@hits().filter(it => @examples.has(it) or [first, second].has(it.title)))
        expect reply == "OK examples={@examples.size}"
      }
    }
    :drop(title) => {
      rest = @examples.filter(it => it.title != title)
      expect ask(edit desk, "DROP {@session} {title}")
        == if rest == @examples { "ERR not_selected" } else { "OK examples={rest.size}" }
      @set_examples(rest)
      @choices.pins.swap_remove(title)
    }
    :controls(is_strict) => @ask_for_controls(edit desk, is_strict)
    :commit => {
      reply = ask(edit desk, "COMMIT {@session} set-{@committed.size}")
      if @set is some(shown) {
        @committed.push(Shown { ..shown, text: shown.text + reply })
        expect reply == "OK version={@version} pairs={@examples.size}"
      } else {
        expect reply == "ERR controls_needed"
      }
    }
    :choose(choice) => @choose(edit desk, choice)
  }
}

fn Study.retry(edit self, edit desk: Desk, tolerance: Int) {
  reply = ask(edit desk, "RETRY {@session} {tolerance}")
  if tolerance > 2 or @session == 8 {
    expect reply == if tolerance > 2 { "ERR bad_tolerance" } else { "ERR too_many_sessions" }
    return
  }

  (@session, @tolerance) = (@session + 1, tolerance)
  hits = @hits()
  dropped = @examples.filter(it => not hits.has(it))
  (examples, pins) = (@examples, @choices.pins)
  @unseen = hits
  @set_examples(@examples.filter(it => hits.has(it)))
  @choices.pins.retain(
    (title, pin) => not dropped.any(it => it.title == title) and not hits.has(pin)
  )

  // The set stays just if repeating all its steps by hand would give the same pairs.
  if @set.take() is some(shown) {
    text = "{@search_line()}\n{shown.text.lines()[1..].join("\n")}\n"
    pairs = text.lines().filter(line => line.starts_with("PAIR "))
    var by_hand = Desk()
    if replay(edit by_hand, text) == "{pairs.join("\n")}\nOK pairs={pairs.size}" {
      @set = Shown { ..shown, text }
    }
  }

  // Whatever the new session lacks is named, and nothing else is.
  var losses = ""
  for example in examples {
    if not @examples.has(example) {
      losses.add("DROPPED {example.title}\n")
    } else if pins.get(example.title) is some(pin) and not @choices.pins.has(example.title) {
      losses.add("UNPINNED {example.title} {pin.title}\n")
    }
  }

  expect reply
    == losses
      + "OK session={@session} version={@version} matches={hits.size} examples={@examples.size}"
      + " pins={@choices.pins.size} pairs={if @set is none { 0 } else { @examples.size }}"
}

fn Study.choose(edit self, edit desk: Desk, choice: Choice) {
  var after = copy @choices, refusal: Text? = none
  request = match choice {
    :veto(first, second) => {
      if @row(first) is none or @row(second) is none { refusal = "no_melody" }
      after.vetoes.extend([first, second])
      "VETO {@session} {first} {second}"
    }
    :unveto(title) => {
      if not after.vetoes.swap_remove(title) { refusal = "not_chosen" }
      "UNVETO {@session} {title}"
    }
    :avoid(drawn) => {
      number = drawn % (@committed.size + 1)
      if number == @committed.size { refusal = "no_set" } else { after.avoided.add(number) }
      "AVOID {@session} set-{number}"
    }
    :unavoid(drawn) => {
      number = drawn % (@committed.size + 1)
      if not after.avoided.swap_remove(number) { refusal = "not_chosen" }
      "UNAVOID {@session} set-{number}"
    }
    :pin(drawn, control) => {
      example = @examples.get(drawn % (@examples.size + 1))?.title else Title.a
      refusal = @pin_refusal(example, control)
      if @row(control) is some(row) { after.pins[example] = row }
      "PIN {@session} {example} {control}"
    }
    :unpin(title) => {
      if after.pins.swap_remove(title) is none { refusal = "not_chosen" }
      "UNPIN {@session} {title}"
    }
  }

  if refusal is none
      and (@examples + after.pins.values()).any(it => it.is_among(@ruled_out(after))) {
    refusal = "in_use"
  }

  reply = ask(edit desk, request)
  if refusal is some(reason) {
    expect reply == "ERR {reason}"
    return
  }

  expect reply == match choice {
    :veto(_, _) | :unveto(_) => "OK vetoes={after.vetoes.size}"
    :avoid(_) | :unavoid(_) => "OK avoided={after.avoided.size}"
    :pin(_, _) | :unpin(_) => "OK pins={after.pins.size}"
  }

  if after != @choices { (@choices, @set) = (after, none) }
}

fn Study.pin_refusal(self, example: Title, control: Title) -> Text? {
  if not @examples.any(it => it.title == example) { return "not_selected" }
  row = @row(control) else return "no_melody"
  if @hits().has(row) { return "has_phrase" }
  if row.is_among(@ruled_out(@choices)) { return "ruled_out {control}" }
  if @choices.pins.any((other, pin) => other != example and row.is_among([pin])) { return "in_use" }
  none
}

fn Study.set_examples(edit self, examples: [Row]) {
  if examples != @examples { (@examples, @set) = (examples, none) }
}

fn Study.ask_for_controls(edit self, edit desk: Desk, is_strict: Bool) {
  likeness = if is_strict { "0 4" } else { "100 127" }
  reply = ask(edit desk, "CONTROLS {@session} {likeness}")
  (rows, pins) = (@versions[@version], @choices.pins)
  similar = rows
    .filter(row => row.distance() > @tolerance)
    .filter(row => row.tune is not :wide | :short or not is_strict)
  var unused = similar
    .filter(row => rows.first_where(it => row.is_among([it])) == row)
    .filter(row => not row.is_among(@ruled_out(@choices) + pins.values()))
  unlike = pins.filter((_, pin) => not similar.has(pin)).keys()
  shortfall = max(@examples.size - pins.size - unused.size, 0)

  if @examples.is_empty() {
    expect reply == "ERR no_examples"
  } else if unlike.size + shortfall > 0 {
    named = @examples.map(it => it.title).filter(title => reply.words().has(title.name))
    expect reply == "ERR no_controls {named.map(title => "{title}").join(" ")}"
    expect Set.of(named.filter(title => pins.has(title))) == Set.of(unlike)
    expect named.size == unlike.size + shortfall
  } else {
    lines = reply.lines()
    var heard = copy @examples
    for i, example in @examples {
      words = lines[i].words().list()
      expect words[1] == example.title.name and words[3] == "distance={example.distance()}"
      control = rows.first_where(it => it.title.name == words[2]) else panic("no such control")
      expect if pins.get(example.title) is some(pin) { control == pin } else { unused.has(control) }
      unused.retain(it => it != control)
      heard.push(control)
    }

    expect lines[@examples.size..] == ["OK pairs={@examples.size}"]
    pairs = lines[..@examples.size].join("\n")
    text = "{@search_line()}\nLIKENESS {likeness}\n{@choice_lines()}{pairs}\n"
    @set = Shown { text, rows: heard }
  }
}

fn Study.choice_lines(self) -> Text {
  lines = @choices.avoided.map(number => "AVOID set-{number}\n").sorted()
    + @choices.vetoes.map(title => "VETO {title}\n").sorted()
    + @examples.filter_map(
      it => @choices.pins.get(it.title).map(pin => "PIN {it.title} {pin.title}\n")
    )
  lines.join("")
}

// Reads a set's text from the bottom up, so its choices are made in the opposite order. Returns
// the first refusal, or else the reply to CONTROLS.
fn replay(edit desk: Desk, text: Str) -> Text {
  var reply = ""
  lines = text.lines()
  expect ask(edit desk, lines[0]).starts_with("OK session=1 ")
  for line in lines.reversed() {
    request = match line.words().list()[..] {
      ["PAIR", example, ..] => "SELECT 1 {example}"
      ["PIN", example, control] => "PIN 1 {example} {control}"
      [command, chosen] => "{command} 1 {chosen}"
      ["LIKENESS", percent, semitones] => "CONTROLS 1 {percent} {semitones}"
      else => continue
    }

    reply = ask(edit desk, request)
    if reply.starts_with("ERR") { break }
  }

  reply
}

fn make_again(name: Str, text: Str) {
  var desk = Desk()
  expect not replay(edit desk, text).starts_with("ERR")
  expect ask(edit desk, "COMMIT 1 {name}") == text.lines().last()
}

// Loads each tune, takes the actions, and checks every set and version that they made.
fn check_study(actions: [Action]) {
  with saved_state.Store = database.open_in("data") {
    var study = Study {}, desk = Desk()
    for i, tune in Tune.all {
      study.act(edit desk, :load(Row { title: Title.all[i], tune }))
    }

    for action in actions { study.act(edit desk, action) }

    for i, shown in study.committed {
      expect ask(edit desk, "SET set-{i}") == shown.text
      make_again("set-{i}", shown.text)
    }

    for version, rows in study.versions {
      expect ask(edit desk, "CORPUS @{version}") == "OK version={version} melodies={rows.size}"
    }
  }
}

// Generated actions would seldom get as far as a set by themselves.
const first_set: List<Action> = [:search(0), :select(:a, :b), :controls(false), :commit]

test "a study agrees with plain lists, and its sets stay as they were shown" (actions: Actions) {
  check_study(first_set + actions + [:commit])
}

type Choosing = List<Choice> where it.size <= 12

test "a second study agrees with plain lists after each of its choices" (
  first: Title,
  second: Title,
  choices: Choosing,
) {
  opening: List<Action> = [
    :search(0),
    :select(:h, :h),
    :select(first, first),
    :select(second, second),
  ]
  steps = choices.flat_map(choice => {
    [Action.choose(choice), :commit, :controls(true), :controls(false), :commit]
  })

  check_study(first_set + opening + steps)
}

test "a set that's taken from each tolerance to each other agrees with plain lists" {
  (from, to) = (each(0..3), each(0..3))
  pin: List<Action> = each([], [:choose(:pin(0, :c))], [:choose(:pin(0, :d))])
  example = each(Title.a, Title.b, Title.c)
  opening: List<Action> = [:search(0), :retry(u8(from)), :select(example, example)]
  ending: List<Action> = [:controls(false), :retry(u8(to)), :commit, :controls(false), :commit]
  check_study(opening + pin + ending)
}

type Pinning = List<(u8, Title)> where it.size <= 8

test "a retry names just the examples and pins that it leaves behind" (pinning: Pinning) {
  (from, to) = (each(0..2), each(0..3))
  opening: List<Action> = [:search(0), :retry(u8(from)), :select(:g, :a), :select(:h, :b)]
  pins = pinning.map(((example, control)) => Action.choose(:pin(example, control)))
  check_study(opening + pins + [:retry(u8(to))])
}
