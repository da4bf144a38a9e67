// A slow model of the whole report. It follows README.md and NOTES.md, and uses none of the
// program's code.
import ./typing { Letter, Spelling, Typed, typed }

fn shown(spelling: [Typed]) -> Text { spelling.map(key => key.letter.shown).join("") }

// The words that an entry stands for, which may be the same word twice.
fn words_of(spelling: [Typed]) -> List<Text> {
  [shown(spelling), spelling.map(key => key.letter.spelled_out).join("")].filter(word => word != "")
}

pub const steps: List<(Text, Int, Int)> = [
  ("right", 0, 1),
  ("down-right", 1, 1),
  ("down", 1, 0),
  ("down-left", 1, -1),
  ("left", 0, -1),
  ("up-left", -1, -1),
  ("up", -1, 0),
  ("up-right", -1, 1),
]

pub data Reading { word: Text, cells: List<Text>, direction: Text }

// Walks from every cell in every direction.
fn readings_of(word: Str, rows: [List<Typed>]) -> List<Reading> {
  var readings = List<Reading>()
  for row in 0..rows.size {
    for column in 0..rows[row].size {
      for (direction, down, across) in steps {
        path = List.filled_by(word.char_count(), k => (row + k * down, column + k * across))
        if shown(path.filter_map(((r, c)) => rows.get(r)?.get(c))) == word {
          readings.push(Reading {
            word,
            cells: path.map(((r, c)) => "r{r + 1}c{c + 1}"),
            direction,
          })
        }
      }
    }
  }

  readings
}

fn words_in_order(list: [Spelling]) -> List<Text> {
  var words = List<Text>()
  for spelling in list {
    for word in words_of(spelling) { words.push_unique(word) }
  }

  words.sorted_by(word => (-word.char_count(), word[..]))
}

pub fn all_readings(list: [Spelling], rows: [List<Typed>]) -> List<Reading> {
  words_in_order(list).flat_map(word => readings_of(word, rows))
}

// The cell's name has one digit for its row, and one for its column.
pub fn with_letter(rows: [List<Typed>], cell: Str, letter: Letter) -> List<List<Typed>> {
  var changed = copy rows
  changed[cell[1] - '1'][cell[3] - '1'] = Typed { letter, is_upper: true }
  changed
}

// Returns each set of cells that the word can be read from.
fn places_of(word: Str, rows: [List<Typed>]) -> List<List<Text>> {
  var places = List<List<Text>>()
  for read in readings_of(word, rows) { places.push_unique(read.cells.sorted()) }
  places
}

// In a grid this small, every word and every cell's name fits under its heading.
fn model_of_table(
  rows: [List<Typed>],
  dictionary: [Spelling],
  intended: [Spelling],
  banned: [Spelling],
  shortest: Int,
) -> Text {
  var lines = ""
  for word in words_in_order(dictionary + intended + banned) {
    if word.char_count() < shortest { continue }
    var marks = List<Text>()
    if intended.any(spelling => words_of(spelling).has(word)) { marks.push("intended") }
    if banned.any(spelling => words_of(spelling).has(word)) { marks.push("banned") }
    mark: Text = if marks.is_empty() { "" } else { " ({marks.join(", ")})" }
    for reading in readings_of(word, rows) {
      cells = reading.cells
      lines.add("{word}{" ".repeat(6 - word.char_count())}{cells[0]}   {cells[cells.size - 1]}   ")
      lines.add("{reading.direction}{mark}\n")
    }
  }

  if lines == "" { "No words were found.\n" } else { "Word  Start  End    Direction\n{lines}" }
}

fn model_of_duplicates(rows: [List<Typed>], intended: [Spelling]) -> Text {
  var lines = ""
  for word in words_in_order(intended) {
    count = places_of(word, rows).size
    if count > 1 { lines.add("  {word}, in {count} places\n") }
  }

  if lines == "" { "" } else { "\nIntended words that are hidden more than once:\n{lines}" }
}

fn model_of_nested(rows: [List<Typed>], intended: [Spelling]) -> Text {
  meant = all_readings(intended, rows)
  var lines = ""
  for word in words_in_order(intended) {
    [cells] = places_of(word, rows) else continue
    outer = meant.first_where(read => read.word != word and cells.all(cell => read.cells.has(cell)))
      else continue
    lines.add("  {word}, inside {outer.word}\n")
  }

  if lines == "" { "" } else { "\nIntended words that are only inside another:\n{lines}" }
}

fn model_of_missing(rows: [List<Typed>], intended: [Spelling]) -> Text {
  if intended.is_empty() { return "" }
  var lines = ""
  for at, spelling in intended {
    is_first = not intended[..at].any(earlier => shown(earlier) == shown(spelling))
    if is_first and words_of(spelling).all(word => readings_of(word, rows).is_empty()) {
      lines.add("  {typed(spelling, "-")}\n")
    }
  }

  if lines == "" { return "\nNo intended word is missing.\n" }
  "\nIntended words that are missing:\n{lines}"
}

// Searches the whole grid again for each change that it tries.
fn model_changes(
  rows: [List<Typed>],
  firsts: [Reading],
  needed: [Text],
  avoided: [Spelling],
) -> List<(Text, Letter)> {
  alphabet = Letter.all.filter(letter => rows.any(row => row.any(key => key.letter == letter)))
  var changes = List<(Text, Letter)>(), current = copy rows
  for first in firsts {
    if changes.any(((cell, _)) => first.cells.has(cell)) { continue }
    filler = first.cells.filter(cell => not needed.has(cell))
    tries = filler.flat_map(cell => alphabet.map(letter => (copy cell, letter)))
    safe = tries.first_where(((cell, letter)) => {
      not all_readings(avoided, with_letter(current, cell, letter))
        .any(read => read.cells.has(cell))
    }) else continue

    current = with_letter(current, safe.0, safe.1)
    changes.push(safe)
  }

  changes
}

fn model_of_banned(rows: [List<Typed>], intended: [Spelling], banned: [Spelling]) -> Text {
  if banned.is_empty() { return "" }

  // Only the first reading in each place gets a line.
  var firsts = List<Reading>()
  for read in all_readings(banned, rows) {
    if not firsts.any(
      first => first.word == read.word and first.cells.sorted() == read.cells.sorted()
    ) {
      firsts.push(read)
    }
  }

  if firsts.is_empty() { return "\nNo banned word is hidden.\n" }
  meant = all_readings(intended, rows)
  needed = meant.flat_map(read => copy read.cells)
  changes = model_changes(rows, firsts, needed, intended + banned)
  var section = "\nBanned words that are hidden:\n"
  for first in firsts {
    cells = first.cells
    advice: Text = if intended.is_empty() {
      ""
    } else if not words_in_order(intended).has(first.word)
        and meant.first_where(read => cells.all(cell => read.cells.has(cell))) is some(outer) {
      ": inside {outer.word}"
    } else if changes.first_where(((cell, _)) => cells.has(cell)) is some(change) {
      ": change {change.0} to {change.1.shown}"
    } else if cells.all(cell => needed.has(cell)) {
      ": no filler to change"
    } else {
      ": no safe change"
    }

    section.add("  {first.word}, {cells[0]} to {cells[cells.size - 1]}{advice}\n")
  }

  section
}

// These entries are all letters, so the report never has a section of unchecked ones.
pub fn model(
  rows: [List<Typed>],
  dictionary: [Spelling],
  intended: [Spelling],
  banned: [Spelling],
  shortest: Int = 1,
) -> Text {
  model_of_table(rows, dictionary, intended, banned, shortest)
    + model_of_duplicates(rows, intended)
    + model_of_nested(rows, intended)
    + model_of_missing(rows, intended)
    + model_of_banned(rows, intended, banned)
}
