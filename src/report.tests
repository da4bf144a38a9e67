// Compares whole reports, from the text of the files to the text that's printed, with a model that
// follows README.md and NOTES.md and uses none of the program's code.
import random
import ./helpers { sections_of }
import ./typing { Keypress, Keypresses, Letter, Spelling, Typed, letters_of, typed }

fn report_on(
  rows: Str,
  dictionary: Str,
  intended: Str,
  banned: Str = "",
  shortest: Int = 1,
) -> Text {
  var printed = List<u8>()
  write(sections_of(rows, dictionary, intended, banned, shortest), bytes => printed.extend(bytes))
  printed.utf8_lossy()
}

fn shown(spelling: [Typed]) -> Text { spelling.map(key => key.letter.shown).join("") }

// The words that an entry stands for, which may be the same word twice.
fn words_of(spelling: [Typed]) -> List<Text> {
  [shown(spelling), spelling.map(key => key.letter.spelled_out).join("")].filter(word => word != "")
}

const steps: List<(Text, Int, Int)> = [
  ("right", 0, 1),
  ("down-right", 1, 1),
  ("down", 1, 0),
  ("down-left", 1, -1),
  ("left", 0, -1),
  ("up-left", -1, -1),
  ("up", -1, 0),
  ("up-right", -1, 1),
]

data Reading { word: Text, cells: List<Text>, direction: Text }

// Walks from every cell in every direction.
fn readings_of(word: Str, rows: [List<Typed>]) -> List<Reading> {
  var readings = List<Reading>()
  for row in 0..rows.size {
    for column in 0..rows[row].size {
      for (direction, down, across) in steps {
        path = List.filled_by(word.char_count(), k => (row + k * down, column + k * across))
        if shown(path.filter_map(((r, c)) => rows.get(r)?.get(c))) == word {
          readings.push(Reading {
            word,
            cells: path.map(((r, c)) => "r{r + 1}c{c + 1}"),
            direction,
          })
        }
      }
    }
  }

  readings
}

fn words_in_order(list: [Spelling]) -> List<Text> {
  var words = List<Text>()
  for spelling in list {
    for word in words_of(spelling) { words.push_unique(word) }
  }

  words.sorted_by(word => (-word.char_count(), word[..]))
}

fn all_readings(list: [Spelling], rows: [List<Typed>]) -> List<Reading> {
  words_in_order(list).flat_map(word => readings_of(word, rows))
}

// The cell's name has one digit for its row, and one for its column.
fn with_letter(rows: [List<Typed>], cell: Str, letter: Letter) -> List<List<Typed>> {
  var changed = copy rows
  changed[cell[1] - '1'][cell[3] - '1'] = Typed { letter, is_upper: true }
  changed
}

// Searches the whole grid again for each change that it tries.
fn model_changes(
  rows: [List<Typed>],
  places: [Reading],
  needed: [Text],
  avoided: [Spelling],
) -> List<(Text, Letter)> {
  alphabet = Letter.all.filter(letter => rows.any(row => row.any(key => key.letter == letter)))
  var changes = List<(Text, Letter)>(), current = copy rows
  for place in places {
    if changes.any(((cell, _)) => place.cells.has(cell)) { continue }
    filler = place.cells.filter(cell => not needed.has(cell))
    tries = filler.flat_map(cell => alphabet.map(letter => (copy cell, letter)))
    safe = tries.first_where(((cell, letter)) => {
      not all_readings(avoided, with_letter(current, cell, letter))
        .any(read => read.cells.has(cell))
    }) else continue

    current = with_letter(current, safe.0, safe.1)
    changes.push(safe)
  }

  changes
}

fn model_of_banned(rows: [List<Typed>], intended: [Spelling], banned: [Spelling]) -> Text {
  var places = List<Reading>()
  for read in all_readings(banned, rows) {
    if not places.any(
      place => place.word == read.word and place.cells.sorted() == read.cells.sorted()
    ) {
      places.push(read)
    }
  }

  if places.is_empty() { return "\nNo banned word is hidden.\n" }
  meant = all_readings(intended, rows)
  needed = meant.flat_map(read => copy read.cells)
  changes = model_changes(rows, places, needed, intended + banned)
  var section = "\nBanned words that are hidden:\n"
  for place in places {
    cells = place.cells
    advice: Text = if intended.is_empty() {
      ""
    } else if not words_in_order(intended).has(place.word)
        and meant.first_where(read => cells.all(cell => read.cells.has(cell))) is some(outer) {
      ": inside {outer.word}"
    } else if changes.first_where(((cell, _)) => cells.has(cell)) is some(change) {
      ": change {change.0} to {change.1.shown}"
    } else if cells.all(cell => needed.has(cell)) {
      ": no filler to change"
    } else {
      ": no safe change"
    }

    section.add("  {place.word}, {cells[0]} to {cells[cells.size - 1]}{advice}\n")
  }

  section
}

fn model_of_nested(rows: [List<Typed>], intended: [Spelling]) -> Text {
  meant = all_readings(intended, rows)
  var lines = ""
  for word in words_in_order(intended) {
    var places = List<List<Text>>()
    for read in readings_of(word, rows) { places.push_unique(read.cells.sorted()) }
    [cells] = places else continue
    outer = meant.first_where(read => read.word != word and cells.all(cell => read.cells.has(cell)))
      else continue
    lines.add("  {word}, inside {outer.word}\n")
  }

  if lines == "" { "" } else { "\nIntended words that are only inside another:\n{lines}" }
}

// In a grid this small, every word and every cell's name fits under its heading.
fn model(
  rows: [List<Typed>],
  dictionary: [Spelling],
  intended: [Spelling],
  banned: [Spelling],
  shortest: Int = 1,
) -> Text {
  var lines = "", repeated = ""
  for word in words_in_order(dictionary + intended + banned) {
    is_intended = intended.any(spelling => words_of(spelling).has(word))
    var marks = List<Text>()
    if is_intended { marks.push("intended") }
    if banned.any(spelling => words_of(spelling).has(word)) { marks.push("banned") }
    mark: Text = if marks.is_empty() { "" } else { " ({marks.join(", ")})" }
    var places = List<List<Text>>()
    for reading in readings_of(word, rows) {
      cells = reading.cells
      places.push_unique(cells.sorted())
      if word.char_count() < shortest { continue }
      lines.add("{word}{" ".repeat(6 - word.char_count())}{cells[0]}   {cells[cells.size - 1]}   ")
      lines.add("{reading.direction}{mark}\n")
    }

    if is_intended and places.size > 1 { repeated.add("  {word}, in {places.size} places\n") }
  }

  var missing = ""
  for at, spelling in intended {
    is_first = not intended[..at].any(earlier => shown(earlier) == shown(spelling))
    if is_first and words_of(spelling).all(word => readings_of(word, rows).is_empty()) {
      missing.add("  {typed(spelling, "-")}\n")
    }
  }

  var report = "No words were found.\n"
  if lines != "" { report = "Word  Start  End    Direction\n{lines}" }
  if repeated != "" {
    report.add("\nIntended words that are hidden more than once:\n{repeated}")
  }

  report.add(model_of_nested(rows, intended))
  if missing != "" {
    report.add("\nIntended words that are missing:\n{missing}")
  } else if not intended.is_empty() {
    report.add("\nNo intended word is missing.\n")
  }

  if not banned.is_empty() { report.add(model_of_banned(rows, intended, banned)) }
  report
}

type Entries = List<Keypresses> where it.size <= 8
type Side = Int where 1 <= it <= 4

data Puzzle {
  height: Side,
  width: Side,
  cells: [Keypress; 16],
  dictionary: Entries,
  intended: Entries,
}

fn printed_for(
  rows: [List<Typed>],
  dictionary: [Spelling],
  intended: [Spelling],
  banned: [Spelling],
  shortest: Int = 1,
) -> Text {
  report_on(
    rows.map(row => typed(row, " ")).join("\n"),
    dictionary.map(spelling => typed(spelling, "")).join("\n"),
    intended.map(spelling => typed(spelling, "-")).join("\n"),
    banned.map(spelling => typed(spelling, "")).join("\t"),
    shortest,
  )
}

fn compare_with_model(
  puzzle: Puzzle,
  alphabet: [Letter; 3],
  banned_keys: [Keypresses] = [],
  shortest: Int = 1,
) {
  cells = letters_of(puzzle.cells, alphabet)
  rows = List.filled_by(puzzle.height, row => copy cells[row * 4..row * 4 + puzzle.width])
  dictionary: List<Spelling> = puzzle.dictionary.map(keys => letters_of(keys, alphabet))
  intended: List<Spelling> = puzzle.intended.map(keys => letters_of(keys, alphabet))
  banned: List<Spelling> = banned_keys.map(keys => letters_of(keys, alphabet))
  expect printed_for(rows, dictionary, intended, banned, shortest)
    == model(rows, dictionary, intended, banned, shortest)
}

test "the whole report agrees with walking the grid, in any mix of case" (puzzle: Puzzle) {
  compare_with_model(puzzle, [:a, :e_acute, :sigma])
}

test "the whole report agrees with walking the grid, when entries have two spellings" (
  puzzle: Puzzle,
) {
  compare_with_model(puzzle, [:s, :sharp_s, :apostrophe])
  compare_with_model(puzzle, [:f, :ff, :sharp_s])
}

test "the whole report agrees with walking the grid, with a banned list" (
  puzzle: Puzzle,
  banned: Entries,
) {
  compare_with_model(puzzle, [:a, :e_acute, :sigma], banned)
  compare_with_model(puzzle, [:s, :sharp_s, :apostrophe], banned)
}

// No word of five letters fits in these grids.
type Shortest = Int where 1 <= it <= 5

test "the whole report agrees with walking the grid, without the short words" (
  puzzle: Puzzle,
  banned: Entries,
  shortest: Shortest,
) {
  compare_with_model(puzzle, [:a, :e_acute, :sigma], [], shortest)
  compare_with_model(puzzle, [:s, :sharp_s, :apostrophe], banned, shortest)
}

// Generated puzzles seldom have much filler, so these have few intended words, and short banned
// ones.
data Drawn {
  rows: List<List<Typed>>,
  dictionary: List<Spelling>,
  intended: List<Spelling>,
  banned: List<Spelling>,
}

fn draw_letters(edit rng: random.Rng, size: Size) -> List<Typed> {
  alphabet = [Letter.a, :s, :sharp_s, :sigma]
  List.filled_by(size, _ => Typed { letter: alphabet[rng.below(4)], is_upper: rng.below(2) == 0 })
}

fn draw_list(edit rng: random.Rng, most: Size) -> List<Spelling> {
  List.filled_by(1 + rng.below(most), _ => draw_letters(edit rng, 2 + rng.below(2)))
}

fn draw(seed: u64) -> Drawn {
  var rng = random.new(seed)
  width = 1 + rng.below(4)
  rows = List.filled_by(2 + rng.below(3), _ => draw_letters(edit rng, width))
  Drawn {
    rows,
    dictionary: draw_list(edit rng, 4),
    intended: draw_list(edit rng, 3),
    banned: draw_list(edit rng, 12),
  }
}

test "each kind of advice agrees with trying every change on the whole grid" {
  set_time_limit(120s)
  var all_printed = ""
  for seed in 0..200 {
    Drawn { rows, dictionary, intended, banned } = draw(u64(seed))
    printed = printed_for(rows, dictionary, intended, banned)
    expect printed == model(rows, dictionary, intended, banned)
    all_printed.add(printed)
  }

  for advice in [": inside", ": change", ": no filler", ": no safe"] {
    expect all_printed.count(advice) >= 20
  }
}

// Copies a run of cells from the grid, so the word is hidden at least once.
fn draw_hidden(edit rng: random.Rng, rows: [List<Typed>]) -> Spelling {
  (_, down, across) = steps[rng.below(steps.size)]
  row = rng.below(rows.size)
  column = rng.below(rows[row].size)
  path = List.filled_by(1 + rng.below(4), k => (row + k * down, column + k * across))
  path.filter_map(((r, c)) => rows.get(r)?.get(c))
}

test "the words that are only inside another agree with comparing every word's cells" {
  set_time_limit(120s)
  var all_printed = ""
  for seed in 0..400 {
    Drawn { rows, dictionary, banned, .. } = draw(u64(seed))
    var rng = random.new(u64(1000 + seed))
    intended = List.filled_by(2 + rng.below(6), _ => draw_hidden(edit rng, rows))
    shortest = 1 + rng.below(5)
    printed = printed_for(rows, dictionary, intended, banned, shortest)
    expect printed == model(rows, dictionary, intended, banned, shortest)
    all_printed.add(printed)
  }

  expect all_printed.count(", inside ") >= 100
}

test "the printed changes remove their places, make no banned word and move no intended one" {
  set_time_limit(120s)
  Drawn { rows, intended, banned, .. } = draw(u64(each(0..300)))
  var changed = copy rows, given_a_change = List<Text>()
  for line in printed_for(rows, [], intended, banned).lines() {
    (place, some(change)) = line.trim().cut_text(": change ") else continue
    letter = Letter.all.first_where(letter => change.ends_with(" to {letter.shown}"))
      else panic("a letter")
    changed = with_letter(changed, change, letter)
    given_a_change.push(place)
  }

  before = all_readings(banned, rows)
  for read in all_readings(banned, changed) {
    expect before.has(read)
    expect not given_a_change.has(
      "{read.word}, {read.cells[0]} to {read.cells[read.cells.size - 1]}"
    )
  }

  expect all_readings(intended, changed) == all_readings(intended, rows)
}

test "a banned list only adds to the report" {
  set_time_limit(120s)
  Drawn { rows, dictionary, intended, banned } = draw(u64(each(0..200)))
  plain = printed_for(rows, dictionary, intended, []).split_text("\n\n").list()
  with_banned = printed_for(rows, dictionary, intended, banned).split_text("\n\n").list()
  table_lines = with_banned[0].replace(" (banned)", "").replace(", banned)", ")")
  expect plain[0].lines()[1..].all(line => table_lines.lines().has(line))
  expect with_banned[1..with_banned.size - 1] == plain[1..].map(section => section.trim_end())
}

fn table_lines_of(report: Str) -> List<Text> {
  report.cut_text("\n\n").0.lines()[1..].map(line => copy line)
}

test "leaving out short words changes nothing but their lines in the table" {
  set_time_limit(120s)
  Drawn { rows, dictionary, intended, banned } = draw(u64(each(0..200)))
  shortest = each(3, 4)
  full = printed_for(rows, dictionary, intended, banned)
  cut = printed_for(rows, dictionary, intended, banned, shortest)
  expect table_lines_of(cut)
    == table_lines_of(full).filter(line => line.cut(' ').0.char_count() >= shortest)
  expect cut.cut_text("\n\n").1 == full.cut_text("\n\n").1
}

type Piece = word(Spelling) | other(Text) | space | accent | tab | line_end

fn list_of(pieces: [Piece], tab: Str) -> Text {
  pieces
    .map(piece => match piece {
      :word(spelling) => typed(spelling, "")
      :other(text) => text
      :space => " "
      :accent => "\u{301}"
      :tab => copy tab
      :line_end => "\r\n"
    })
    .join("")
}

test "a list gives the same report whether tabs or line ends separate its entries" (
  row: Spelling,
  dictionary: List<Piece>,
  intended: List<Piece>,
  banned: List<Piece>,
) {
  rows = typed(row, "")
  expect report_on(rows, list_of(dictionary, "\t"), list_of(intended, "\t"), list_of(banned, "\t"))
    == report_on(rows, list_of(dictionary, "\n"), list_of(intended, "\n"), list_of(banned, "\n"))
}

// Each has the letters that it stands for, and whether a grid could hold them.
table Listed | typed: Str        | word: Str  | is_checked: Bool {
  absent     | "crap"            | "CRAP"     | true
  hidden     | "dam"             | "DAM"      | true
  phrase     | "oh, heck"        | "OH,HECK"  | false
  starred    | "damn*"           | "DAMN*"    | false
  restyled   | "D-A M N*"        | "DAMN*"    | false
  digit      | "ß2"              | "ß2"       | false
  spelled    | "ss2"             | "SS2"      | false
  loose_mark | "q\u{301}"        | "Q\u{301}" | false
  ligature   | "\u{fb01}\u{301}" | "FÍ"       | true
}

type BannedList = List<Listed> where it.size > 0

test "the report gives a full all-clear only if every banned entry was checked" (
  banned: BannedList,
  shortest: Shortest,
) {
  var unchecked = ""
  for at, entry in banned {
    is_first = not banned[..at].any(earlier => earlier.word == entry.word)
    if is_first and not entry.is_checked { unchecked.add("  {entry.typed}\n") }
  }

  var expected = ""
  if unchecked != "" {
    expected.add("Banned entries that weren't checked:\n{unchecked}\n")
  }

  if banned.has(:hidden) {
    expected.add("Banned words that are hidden:\n  DAM, r1c1 to r1c3\n")
  } else if unchecked != "" {
    expected.add("No banned word that was checked is hidden.\n")
  } else {
    expected.add("No banned word is hidden.\n")
  }

  printed = report_on("DAMN", "", "", banned.map(entry => entry.typed).join("\n"), shortest)
  expect printed.cut_text("\n\n").1 == expected
}

test "accents count and no language is guessed, but a list in the grid's capitals finds the words" {
  expect report_on("ΟΔΟΣ\nSIKX", "οδός\nsık", "") == "No words were found.\n"
  expect report_on("ΟΔΟΣ\nSIKX", "ΟΔΟΣ\nSIK", "") == """
    Word  Start  End    Direction
    ΟΔΟΣ  r1c1   r1c4   right
    SIK   r2c1   r2c3   right

    """
}

test "both i and ı are shown as I" {
  expect report_on("sik\nsık", "sık\nsik", "") == """
    Word  Start  End    Direction
    SIK   r1c1   r1c3   right
    SIK   r2c1   r2c3   right

    """
}

test "columns widen for long words, wide letters and long cell names" {
  rows = "{"xxxxxxxxxxx\n".repeat(9)}xxxxxxxxxox\n"
  expect report_on("{rows}xxxxxxxx日本語", "日本語\n本o", "") == """
    Word    Start   End     Direction
    日本語  r11c9   r11c11  right
    本O     r11c10  r10c10  up

    """
}

test "a missing entry can't send control characters to the terminal" {
  expect report_on("a", "", "b\u{1b}[2J")
    == "No words were found.\n\nIntended words that are missing:\n  b\u{fffd}[2J\n"
}

test "an unchecked entry can't send control characters to the terminal" {
  expect report_on("a", "", "", "b\u{1b}[2J").contains("weren't checked:\n  b\u{fffd}[2J\n")
}
