// Parses a line into a request. README.md lists the commands.
import ./corpus { Version }
import ./melody { Melody, Name, Note, Notes, Pitch, Ticks }
import ./rejection { Rejection }

// A version of none means the latest.
pub type Request =
  | load(Melody)
  | remove(Name)
  | describe_corpus(Version?)
  | show_melody(name: Name, version: Version?)

pub fn parse(line: [u8]) -> Request {
  text = line.utf8() else fail Rejection.unknown_command
  words = text.words().list()
  match words[..] {
    ["LOAD", name, ..] => :load(Melody { name: parse_name(name), notes: parse_notes(words[2..]) })
    ["REMOVE", name] => :remove(parse_name(name))
    ["CORPUS"] => :describe_corpus(none)
    ["CORPUS", version] => :describe_corpus(parse_version(version))
    ["MELODY", name] => :show_melody(parse_name(name), none)
    ["MELODY", name, version] => :show_melody(parse_name(name), parse_version(version))
    [word, ..] if is_command(word) => fail Rejection.bad_arguments
    else => fail Rejection.unknown_command
  }
}

fn is_command(word: Str) -> Bool { word is "LOAD" | "REMOVE" | "CORPUS" | "MELODY" }

fn parse_number(word: Str) -> Int { word.parse_digits(10) else fail Rejection.bad_number }

fn parse_version(word: Str) -> Version {
  digits = word.strip_prefix("@") else fail Rejection.bad_arguments
  Version.of(parse_number(digits)) else fail Rejection.bad_number
}

fn parse_name(word: Str) -> Name { Name.of(word) else fail Rejection.bad_name }

fn parse_notes(words: [Str]) -> Notes {
  Notes.of(words.map(word => parse_note(word) else fail Rejection.bad_note))
    else fail Rejection.bad_melody
}

fn parse_note(word: Str) -> Note? {
  (pitch, ticks) = word.cut(':')
  Note {
    pitch: try Pitch.of(try pitch.parse_digits(10)),
    ticks: try Ticks.of(try (try ticks).parse_digits(10)),
  }
}
