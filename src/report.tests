// Compares whole reports, from the text of the files to the text that's printed, with a model that
// follows README.md and NOTES.md and uses none of the program's code.
import ./word_list

fn report_on(rows: Str, dictionary: Str, intended: Str) -> Text {
  reviewed = Review(grid.parse(rows), word_list.parse(dictionary), word_list.parse(intended))
  var printed = List<u8>()
  write(reviewed, findings.find(reviewed), bytes => printed.extend(bytes))
  printed.utf8_lossy()
}

// The shown letters sort as their folded forms do.
table Letter | lower: Str | upper: Str | shown: Str | spelled_out: Str {
  a          | "a"        | "A"        | "A"        | "A"
  f          | "f"        | "F"        | "F"        | "F"
  s          | "s"        | "S"        | "S"        | "S"
  sharp_s    | "ß"        | "ẞ"        | "ß"        | "SS"
  e_acute    | "é"        | "E\u{301}" | "É"        | "É"
  apostrophe | "\u{2bc}"  | "\u{2bc}"  | "\u{2bc}"  | ""
  sigma      | "ς"        | "Σ"        | "Σ"        | "Σ"
  ff         | "\u{fb00}" | "\u{fb00}" | "\u{fb00}" | "FF"
}

data Typed { letter: Letter, is_upper: Bool }
type Spelling = List<Typed> where 1 <= it.size <= 4

fn typed(spelling: [Typed], between: Str) -> Text {
  spelling.map(key => if key.is_upper { key.letter.upper } else { key.letter.lower }).join(between)
}

fn shown(spelling: [Typed]) -> Text { spelling.map(key => key.letter.shown).join("") }

// The words that an entry stands for, which may be the same word twice.
fn words_of(spelling: [Typed]) -> List<Text> {
  [shown(spelling), spelling.map(key => key.letter.spelled_out).join("")].filter(word => word != "")
}

const steps: List<(Text, Int, Int)> = [
  ("right", 0, 1),
  ("down-right", 1, 1),
  ("down", 1, 0),
  ("down-left", 1, -1),
  ("left", 0, -1),
  ("up-left", -1, -1),
  ("up", -1, 0),
  ("up-right", -1, 1),
]

data Reading { cells: List<Text>, direction: Text }

// Walks from every cell in every direction.
fn readings_of(word: Str, rows: [List<Typed>]) -> List<Reading> {
  var readings = List<Reading>()
  for row in 0..rows.size {
    for column in 0..rows[row].size {
      for (direction, down, across) in steps {
        path = List.filled_by(word.char_count(), k => (row + k * down, column + k * across))
        if shown(path.filter_map(((r, c)) => rows.get(r)?.get(c))) == word {
          readings.push(Reading { cells: path.map(((r, c)) => "r{r + 1}c{c + 1}"), direction })
        }
      }
    }
  }

  readings
}

// In a grid this small, every word and every cell's name fits under its heading.
fn model(rows: [List<Typed>], dictionary: [Spelling], intended: [Spelling]) -> Text {
  var words = List<Text>()
  for spelling in dictionary + intended {
    for word in words_of(spelling) { words.push_unique(word) }
  }

  var lines = "", repeated = ""
  for word in words.sorted_by(word => (-word.char_count(), word[..])) {
    is_intended = intended.any(spelling => words_of(spelling).has(word))
    var places = List<List<Text>>()
    for reading in readings_of(word, rows) {
      cells = reading.cells
      lines.add("{word}{" ".repeat(6 - word.char_count())}{cells[0]}   {cells[cells.size - 1]}   ")
      lines.add("{reading.direction}{if is_intended { " (intended)" } else { "" }}\n")
      places.push_unique(cells.sorted())
    }

    if is_intended and places.size > 1 { repeated.add("  {word}, in {places.size} places\n") }
  }

  var missing = ""
  for at, spelling in intended {
    is_first = not intended[..at].any(earlier => shown(earlier) == shown(spelling))
    if is_first and words_of(spelling).all(word => readings_of(word, rows).is_empty()) {
      missing.add("  {typed(spelling, "-")}\n")
    }
  }

  var report = "No words were found.\n"
  if lines != "" { report = "Word  Start  End    Direction\n{lines}" }
  if repeated != "" {
    report.add("\nIntended words that are hidden more than once:\n{repeated}")
  }

  if missing != "" {
    report.add("\nIntended words that are missing:\n{missing}")
  } else if not intended.is_empty() {
    report.add("\nNo intended word is missing.\n")
  }

  report
}

// A puzzle picks from three letters. With so few, words often overlap, repeat and read both ways.
type Pick = Int where 0 <= it < 3
data Keypress { pick: Pick, is_upper: Bool }
type Keypresses = List<Keypress> where 1 <= it.size <= 4
type Entries = List<Keypresses> where it.size <= 8
type Side = Int where 1 <= it <= 4

data Puzzle {
  height: Side,
  width: Side,
  cells: [Keypress; 16],
  dictionary: Entries,
  intended: Entries,
}

fn letters_of(keys: [Keypress], alphabet: [Letter; 3]) -> List<Typed> {
  keys.map(key => Typed { letter: alphabet[key.pick], is_upper: key.is_upper })
}

fn compare_with_model(puzzle: Puzzle, alphabet: [Letter; 3]) {
  cells = letters_of(puzzle.cells, alphabet)
  rows = List.filled_by(puzzle.height, row => copy cells[row * 4..row * 4 + puzzle.width])
  dictionary: List<Spelling> = puzzle.dictionary.map(keys => letters_of(keys, alphabet))
  intended: List<Spelling> = puzzle.intended.map(keys => letters_of(keys, alphabet))
  printed = report_on(
    rows.map(row => typed(row, " ")).join("\n"),
    dictionary.map(spelling => typed(spelling, "")).join("\n"),
    intended.map(spelling => typed(spelling, "-")).join("\n"),
  )
  expect printed == model(rows, dictionary, intended)
}

test "the whole report agrees with walking the grid, in any mix of case" (puzzle: Puzzle) {
  compare_with_model(puzzle, [:a, :e_acute, :sigma])
}

test "the whole report agrees with walking the grid, when entries have two spellings" (
  puzzle: Puzzle,
) {
  compare_with_model(puzzle, [:s, :sharp_s, :apostrophe])
  compare_with_model(puzzle, [:f, :ff, :sharp_s])
}

type Piece = word(Spelling) | other(Text) | space | accent | tab | line_end

fn list_of(pieces: [Piece], tab: Str) -> Text {
  pieces
    .map(piece => match piece {
      :word(spelling) => typed(spelling, "")
      :other(text) => text
      :space => " "
      :accent => "\u{301}"
      :tab => copy tab
      :line_end => "\r\n"
    })
    .join("")
}

test "a list gives the same report whether tabs or line ends separate its entries" (
  row: Spelling,
  dictionary: List<Piece>,
  intended: List<Piece>,
) {
  rows = typed(row, "")
  expect report_on(rows, list_of(dictionary, "\t"), list_of(intended, "\t"))
    == report_on(rows, list_of(dictionary, "\n"), list_of(intended, "\n"))
}

test "accents count and no language is guessed, but a list in the grid's capitals finds the words" {
  expect report_on("ΟΔΟΣ\nSIKX", "οδός\nsık", "") == "No words were found.\n"
  expect report_on("ΟΔΟΣ\nSIKX", "ΟΔΟΣ\nSIK", "") == """
    Word  Start  End    Direction
    ΟΔΟΣ  r1c1   r1c4   right
    SIK   r2c1   r2c3   right

    """
}

test "both i and ı are shown as I" {
  expect report_on("sik\nsık", "sık\nsik", "") == """
    Word  Start  End    Direction
    SIK   r1c1   r1c3   right
    SIK   r2c1   r2c3   right

    """
}

test "columns widen for long words, wide letters and long cell names" {
  rows = "{"xxxxxxxxxxx\n".repeat(9)}xxxxxxxxxox\n"
  expect report_on("{rows}xxxxxxxx日本語", "日本語\n本o", "") == """
    Word    Start   End     Direction
    日本語  r11c9   r11c11  right
    本O     r11c10  r10c10  up

    """
}

test "a missing entry can't send control characters to the terminal" {
  expect report_on("a", "", "b\u{1b}[2J")
    == "No words were found.\n\nIntended words that are missing:\n  b\u{fffd}[2J\n"
}
