import ./replies
import ./sets { StimulusSet }

fn rejection(line: Str) -> Rejection? {
  _ = parse(line) catch reason { return reason }
  none
}

test "a melody is checked as it's read" {
  expect rejection("LOAD") == :bad_arguments
  expect rejection("LOAD é 60:1") == :bad_name
  expect rejection("LOAD {"a".repeat(129)} 60:1") == :bad_name
  expect rejection("LOAD a") == :bad_melody
  expect rejection("LOAD a{" 60:1".repeat(10_001)}") == :bad_melody
  expect rejection("LOAD a{" 60:1".repeat(10_000)}") is none

  for note in ["60", "60:", ":1", "128:1", "-1:1", "60:0", "60:1000001", "60:1.5", "60:1:1"] {
    expect rejection("LOAD a {note}") == :bad_note
  }
}

test "a query is checked as it's read" {
  expect rejection("SEARCH interval") == :bad_arguments
  expect rejection("SEARCH pitch 0 60:1 62:1") == :bad_mode
  expect rejection("SEARCH @x rhythm 0 60:1 62:1") == :bad_number
  expect rejection("SEARCH rhythm 0 60:1") == :bad_phrase
  expect rejection("SEARCH rhythm 0{" 60:1".repeat(65)}") == :bad_phrase
  expect rejection("SEARCH rhythm 1 60:1 62:1") == :bad_tolerance
  expect rejection("SEARCH rhythm 9{" 60:1".repeat(64)}") == :bad_tolerance
  expect rejection("SEARCH rhythm 8{" 60:1".repeat(64)}") is none

  for count in ["0", "1001", "-1", "99999999999999999999"] {
    expect rejection("NEXT 1 {count}") == :bad_number
  }
}

test "a retry is checked as it's read" {
  expect parse("RETRY 2 8") == :retry(2, 8)
  expect rejection(each("RETRY", "RETRY 1", "RETRY 1 1 1")) == :bad_arguments
  expect rejection(each("RETRY x 1", "RETRY 1 -1")) == :bad_number
  expect rejection("RETRY 1 9") == :bad_tolerance
}

test "a likeness and a version are checked as they're read" {
  expect parse("CONTROLS 2 100 127")
    == :choose_controls(2, Likeness { length_percent: 100, range_semitones: 127 })
  expect rejection("CONTROLS 1 101 0") == :bad_number
  expect rejection("CONTROLS 1 0 128") == :bad_number
  expect rejection("CORPUS 1") == :bad_arguments
  expect rejection("CORPUS @-1") == :bad_number
  expect parse([0xff]) fails :unknown_command
}

test "a set's first line reads back as its query and version" (
  query: Query,
  version: Version,
  likeness: Likeness,
) {
  recipe = replies.recipe(StimulusSet { version, query, likeness, pairs: [] })
  expect parse(recipe.lines()[0]) == :search(query, version)
}

test "a melody's notes read back as they're shown" (notes: Notes) {
  expect parse("LOAD a {replies.notes(notes)}") == :load(Melody { name: "a", notes })
}

test "a choice is checked as it's read" {
  for line in ["VETO 1", "UNVETO 1", "UNVETO 1 a b", "PIN 1 a", "PIN 1 a b c", "UNPIN 1 a b"] {
    expect rejection(line) == :bad_arguments
  }

  for line in ["AVOID 1", "AVOID 1 a b", "UNAVOID 1"] { expect rejection(line) == :bad_arguments }
  expect rejection("VETO 1 a é") == :bad_name
}
