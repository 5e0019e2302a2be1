// Parses a line into a request. README.md lists the commands.
import ./controls { Likeness, Percent, Semitones }
import ./corpus { Version }
import ./melody { Melody, Name, Note, Notes, Pitch, Ticks }
import ./pattern { Mode, Phrase, Query, Tolerance }
import ./rejection { Rejection }

pub type PageSize = Int where 1 <= it <= 1000

// A version of none means the latest.
pub type Request =
  | load(Melody)
  | remove(Name)
  | describe_corpus(Version?)
  | show_melody(name: Name, version: Version?)
  | search(query: Query, version: Version?)
  | retry(session: Int, tolerance: Tolerance)
  | next(session: Int, count: PageSize)
  | select(session: Int, names: List<Name>)
  | drop(session: Int, name: Name)
  | veto(session: Int, names: List<Name>)
  | unveto(session: Int, name: Name)
  | avoid(session: Int, set: Name)
  | unavoid(session: Int, set: Name)
  | pin(session: Int, example: Name, control: Name)
  | unpin(session: Int, example: Name)
  | choose_controls(session: Int, likeness: Likeness)
  | commit(session: Int, name: Name)
  | close(session: Int)
  | show_set(Name)
  | list_sets

pub fn parse(line: [u8]) -> Request {
  text = line.utf8_lossy()
  words = text.words().list()
  match words[..] {
    ["LOAD", name, ..] => :load(Melody { name: parse_name(name), notes: parse_melody(words[2..]) })
    ["REMOVE", name] => :remove(parse_name(name))
    ["CORPUS"] => :describe_corpus(none)
    ["CORPUS", version] => :describe_corpus(parse_version(version))
    ["MELODY", name] => :show_melody(parse_name(name), none)
    ["MELODY", name, version] => :show_melody(parse_name(name), parse_version(version))
    ["SEARCH", version, mode, tolerance, ..] if version.starts_with("@") =>
      :search(parse_query(mode, tolerance, words[4..]), parse_version(version))
    ["SEARCH", mode, tolerance, ..] => :search(parse_query(mode, tolerance, words[3..]), none)
    ["RETRY", session, tolerance] => :retry(parse_number(session), parse_tolerance(tolerance))
    ["NEXT", session, count] => :next(parse_number(session), parse_page_size(count))
    ["SELECT", session, _, ..] => :select(parse_number(session), parse_names(words[2..]))
    ["DROP", session, name] => :drop(parse_number(session), parse_name(name))
    ["VETO", session, _, ..] => :veto(parse_number(session), parse_names(words[2..]))
    ["UNVETO", session, name] => :unveto(parse_number(session), parse_name(name))
    ["AVOID", session, set] => :avoid(parse_number(session), parse_name(set))
    ["UNAVOID", session, set] => :unavoid(parse_number(session), parse_name(set))
    ["PIN", session, example, control] =>
      :pin(parse_number(session), parse_name(example), parse_name(control))
    ["UNPIN", session, example] => :unpin(parse_number(session), parse_name(example))
    ["CONTROLS", session, percent, semitones] =>
      :choose_controls(parse_number(session), parse_likeness(percent, semitones))
    ["COMMIT", session, name] => :commit(parse_number(session), parse_name(name))
    ["CLOSE", session] => :close(parse_number(session))
    ["SET", name] => :show_set(parse_name(name))
    ["SETS"] => :list_sets
    [word, ..] if is_command(word) => fail Rejection.bad_arguments
    else => fail Rejection.unknown_command
  }
}

fn is_command(word: Str) -> Bool {
  word is "LOAD" | "REMOVE" | "CORPUS" | "MELODY" | "SEARCH" | "RETRY" | "NEXT" | "SELECT" | "DROP"
    | "VETO" | "UNVETO" | "AVOID" | "UNAVOID" | "PIN" | "UNPIN" | "CONTROLS" | "COMMIT" | "CLOSE"
    | "SET" | "SETS"
}

fn parse_number(word: Str) -> Int { word.parse_digits(10) else fail Rejection.bad_number }

fn parse_version(word: Str) -> Version {
  digits = word.strip_prefix("@") else fail Rejection.bad_arguments
  Version.of(parse_number(digits)) else fail Rejection.bad_number
}

fn parse_name(word: Str) -> Name { Name.of(word) else fail Rejection.bad_name }

fn parse_names(words: [Str]) -> List<Name> { words.map(word => parse_name(word)) }

fn parse_page_size(word: Str) -> PageSize {
  PageSize.of(parse_number(word)) else fail Rejection.bad_number
}

fn parse_likeness(percent: Str, semitones: Str) -> Likeness {
  Likeness {
    length_percent: Percent.of(parse_number(percent)) else fail Rejection.bad_number,
    range_semitones: Semitones.of(parse_number(semitones)) else fail Rejection.bad_number,
  }
}

fn parse_query(mode_word: Str, tolerance_word: Str, note_words: [Str]) -> Query {
  mode = Mode.from_name(mode_word) else fail Rejection.bad_mode
  tolerance = parse_tolerance(tolerance_word)
  phrase = Phrase.of(parse_notes(note_words)) else fail Rejection.bad_phrase
  Query(mode, tolerance, phrase)
}

fn parse_tolerance(word: Str) -> Tolerance {
  Tolerance.of(parse_number(word)) else fail Rejection.bad_tolerance
}

fn parse_melody(words: [Str]) -> Notes {
  Notes.of(parse_notes(words)) else fail Rejection.bad_melody
}

fn parse_notes(words: [Str]) -> List<Note> {
  words.map(word => parse_note(word) else fail Rejection.bad_note)
}

fn parse_note(word: Str) -> Note? {
  (pitch, ticks) = word.cut(':')
  Note {
    pitch: try Pitch.of(try pitch.parse_digits(10)),
    ticks: try Ticks.of(try (try ticks).parse_digits(10)),
  }
}
