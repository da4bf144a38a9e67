// Compares whole reports, from the text of the files to the text that's printed, with a model that
// follows README.md and NOTES.md and uses none of the program's code.
import ./word_list

fn report_on(rows: Str, dictionary: Str, intended: Str) -> Text {
  reviewed = Review(grid.parse(rows), word_list.parse(dictionary), word_list.parse(intended))
  var printed = List<u8>()
  write(reviewed, bytes => printed.extend(bytes))
  printed.utf8_lossy()
}

// In the order of their codes. With so few, words often overlap, repeat and read both ways.
table Letter | lower: Str | upper: Str | shown: Str {
  a          | "a"        | "A"        | "A"
  e_acute    | "é"        | "E\u{301}" | "É"
  sigma      | "ς"        | "Σ"        | "Σ"
}

data Typed { letter: Letter, is_upper: Bool }
type Spelling = List<Typed> where 1 <= it.size <= 4
type Spellings = List<Spelling> where it.size <= 8
type Side = Int where 1 <= it <= 4

fn typed(spelling: [Typed], between: Str) -> Text {
  spelling.map(key => if key.is_upper { key.letter.upper } else { key.letter.lower }).join(between)
}

fn shown(spelling: [Typed]) -> Text { spelling.map(key => key.letter.shown).join("") }

const steps: List<(Text, Int, Int)> = [
  ("right", 0, 1),
  ("down-right", 1, 1),
  ("down", 1, 0),
  ("down-left", 1, -1),
  ("left", 0, -1),
  ("up-left", -1, -1),
  ("up", -1, 0),
  ("up-right", -1, 1),
]

data Reading { cells: List<Text>, direction: Text }

// Walks from every cell in every direction.
fn readings_of(word: Str, rows: [List<Typed>]) -> List<Reading> {
  var readings = List<Reading>()
  for row in 0..rows.size {
    for column in 0..rows[row].size {
      for (direction, down, across) in steps {
        path = List.filled_by(word.char_count(), k => (row + k * down, column + k * across))
        if shown(path.filter_map(((r, c)) => rows.get(r)?.get(c))) == word {
          readings.push(Reading { cells: path.map(((r, c)) => "r{r + 1}c{c + 1}"), direction })
        }
      }
    }
  }

  readings
}

// In a grid this small, every word and every cell's name fits under its heading.
fn model(rows: [List<Typed>], dictionary: [Spelling], intended: [Spelling]) -> Text {
  var words = List<Text>()
  for spelling in dictionary + intended { words.push_unique(shown(spelling)) }

  var lines = "", repeated = ""
  for word in words.sorted_by(word => (-word.char_count(), word[..])) {
    is_intended = intended.any(spelling => shown(spelling) == word)
    var places = List<List<Text>>()
    for reading in readings_of(word, rows) {
      cells = reading.cells
      lines.add("{word}{" ".repeat(6 - word.char_count())}{cells[0]}   {cells[cells.size - 1]}   ")
      lines.add("{reading.direction}{if is_intended { " (intended)" } else { "" }}\n")
      places.push_unique(cells.sorted())
    }

    if is_intended and places.size > 1 { repeated.add("  {word}, in {places.size} places\n") }
  }

  var missing = ""
  for at, spelling in intended {
    is_first = not intended[..at].any(earlier => shown(earlier) == shown(spelling))
    if is_first and readings_of(shown(spelling), rows).is_empty() {
      missing.add("  {typed(spelling, "-")}\n")
    }
  }

  var report = "No words were found.\n"
  if lines != "" { report = "Word  Start  End    Direction\n{lines}" }
  if repeated != "" {
    report.add("\nIntended words that are hidden more than once:\n{repeated}")
  }

  if missing != "" {
    report.add("\nIntended words that are missing:\n{missing}")
  } else if not intended.is_empty() {
    report.add("\nNo intended word is missing.\n")
  }

  report
}

test "the whole report agrees with walking the grid, in any mix of case" (
  height: Side,
  width: Side,
  cells: [Typed; 16],
  dictionary: Spellings,
  intended: Spellings,
) {
  rows = List.filled_by(height, row => List.filled_by(width, column => cells[row * 4 + column]))
  printed = report_on(
    rows.map(row => typed(row, " ")).join("\n"),
    dictionary.map(spelling => typed(spelling, "")).join("\n"),
    intended.map(spelling => typed(spelling, "-")).join("\n"),
  )
  expect printed == model(rows, dictionary, intended)
}

type Piece = word(Spelling) | other(Text) | space | accent | tab | line_end

fn list_of(pieces: [Piece], tab: Str) -> Text {
  pieces
    .map(piece => match piece {
      :word(spelling) => typed(spelling, "")
      :other(text) => text
      :space => " "
      :accent => "\u{301}"
      :tab => copy tab
      :line_end => "\r\n"
    })
    .join("")
}

test "a list gives the same report whether tabs or line ends separate its entries" (
  row: Spelling,
  dictionary: List<Piece>,
  intended: List<Piece>,
) {
  rows = typed(row, "")
  expect report_on(rows, list_of(dictionary, "\t"), list_of(intended, "\t"))
    == report_on(rows, list_of(dictionary, "\n"), list_of(intended, "\n"))
}

test "columns widen for long words, wide letters and long cell names" {
  rows = "{"xxxxxxxxxxx\n".repeat(9)}xxxxxxxxxox\n"
  expect report_on("{rows}xxxxxxxx日本語", "日本語\n本o", "") == """
    Word    Start   End     Direction
    日本語  r11c9   r11c11  right
    本O     r11c10  r10c10  up

    """
}

test "a missing entry can't send control characters to the terminal" {
  expect report_on("a", "", "b\u{1b}[2J")
    == "No words were found.\n\nIntended words that are missing:\n  b\u{fffd}[2J\n"
}
