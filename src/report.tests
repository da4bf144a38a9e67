// Tests whole reports, from the text of the files to the text that's printed. Most are compared
// with the model in report_model.tests.
import random
import ./helpers { sections_of }
import ./report_model { all_readings, model, steps, with_letter }
import ./typing { Keypress, Keypresses, Letter, Spelling, Typed, letters_of, typed }

fn report_on(
  rows: Str,
  dictionary: Str,
  intended: Str,
  banned: Str = "",
  shortest: Int = 1,
) -> Text {
  var printed = List<u8>()
  write(sections_of(rows, dictionary, intended, banned, shortest), bytes => printed.extend(bytes))
  printed.utf8_lossy()
}

type Entries = List<Keypresses> where it.size <= 8
type Side = Int where 1 <= it <= 4

data Puzzle {
  height: Side,
  width: Side,
  cells: [Keypress; 16],
  dictionary: Entries,
  intended: Entries,
}

fn printed_for(
  rows: [List<Typed>],
  dictionary: [Spelling],
  intended: [Spelling],
  banned: [Spelling],
  shortest: Int = 1,
) -> Text {
  report_on(
    rows.map(row => typed(row, " ")).join("\n"),
    dictionary.map(spelling => typed(spelling, "")).join("\n"),
    intended.map(spelling => typed(spelling, "-")).join("\n"),
    banned.map(spelling => typed(spelling, "")).join("\t"),
    shortest,
  )
}

fn compare_with_model(
  puzzle: Puzzle,
  alphabet: [Letter; 3],
  banned_keys: [Keypresses] = [],
  shortest: Int = 1,
) {
  cells = letters_of(puzzle.cells, alphabet)
  rows = List.filled_by(puzzle.height, row => copy cells[row * 4..row * 4 + puzzle.width])
  dictionary: List<Spelling> = puzzle.dictionary.map(keys => letters_of(keys, alphabet))
  intended: List<Spelling> = puzzle.intended.map(keys => letters_of(keys, alphabet))
  banned: List<Spelling> = banned_keys.map(keys => letters_of(keys, alphabet))
  expect printed_for(rows, dictionary, intended, banned, shortest)
    == model(rows, dictionary, intended, banned, shortest)
}

test "the whole report agrees with walking the grid, in any mix of case" (puzzle: Puzzle) {
  compare_with_model(puzzle, [:a, :e_acute, :sigma])
}

test "the whole report agrees with walking the grid, when entries have two spellings" (
  puzzle: Puzzle,
) {
  compare_with_model(puzzle, [:s, :sharp_s, :apostrophe])
  compare_with_model(puzzle, [:f, :ff, :sharp_s])
}

test "the whole report agrees with walking the grid, with a banned list" (
  puzzle: Puzzle,
  banned: Entries,
) {
  compare_with_model(puzzle, [:a, :e_acute, :sigma], banned)
  compare_with_model(puzzle, [:s, :sharp_s, :apostrophe], banned)
}

// No word of five letters fits in these grids.
type Shortest = Int where 1 <= it <= 5

test "the whole report agrees with walking the grid, without the short words" (
  puzzle: Puzzle,
  banned: Entries,
  shortest: Shortest,
) {
  compare_with_model(puzzle, [:a, :e_acute, :sigma], [], shortest)
  compare_with_model(puzzle, [:s, :sharp_s, :apostrophe], banned, shortest)
}

// Generated puzzles seldom have much filler, so these have few intended words, and short banned
// ones.
data Drawn {
  rows: List<List<Typed>>,
  dictionary: List<Spelling>,
  intended: List<Spelling>,
  banned: List<Spelling>,
}

fn draw_letters(edit rng: random.Rng, size: Size) -> List<Typed> {
  alphabet = [Letter.a, :s, :sharp_s, :sigma]
  List.filled_by(size, _ => Typed { letter: alphabet[rng.below(4)], is_upper: rng.below(2) == 0 })
}

fn draw_list(edit rng: random.Rng, most: Size) -> List<Spelling> {
  List.filled_by(1 + rng.below(most), _ => draw_letters(edit rng, 2 + rng.below(2)))
}

fn draw(seed: u64) -> Drawn {
  var rng = random.new(seed)
  width = 1 + rng.below(4)
  rows = List.filled_by(2 + rng.below(3), _ => draw_letters(edit rng, width))
  Drawn {
    rows,
    dictionary: draw_list(edit rng, 4),
    intended: draw_list(edit rng, 3),
    banned: draw_list(edit rng, 12),
  }
}

test "each kind of advice agrees with trying every change on the whole grid" {
  set_time_limit(120s)
  var all_printed = ""
  for seed in 0..200 {
    Drawn { rows, dictionary, intended, banned } = draw(u64(seed))
    printed = printed_for(rows, dictionary, intended, banned)
    expect printed == model(rows, dictionary, intended, banned)
    all_printed.add(printed)
  }

  for advice in [": inside", ": change", ": no filler", ": no safe"] {
    expect all_printed.count(advice) >= 20
  }
}

// Copies a run of cells from the grid, so the word is hidden at least once.
fn draw_hidden(edit rng: random.Rng, rows: [List<Typed>]) -> Spelling {
  (_, down, across) = steps[rng.below(steps.size)]
  row = rng.below(rows.size)
  column = rng.below(rows[row].size)
  path = List.filled_by(1 + rng.below(4), k => (row + k * down, column + k * across))
  path.filter_map(((r, c)) => rows.get(r)?.get(c))
}

test "the words that are only inside another agree with comparing every word's cells" {
  set_time_limit(120s)
  var all_printed = ""
  for seed in 0..400 {
    Drawn { rows, dictionary, banned, .. } = draw(u64(seed))
    var rng = random.new(u64(1000 + seed))
    intended = List.filled_by(2 + rng.below(6), _ => draw_hidden(edit rng, rows))
    shortest = 1 + rng.below(5)
    printed = printed_for(rows, dictionary, intended, banned, shortest)
    expect printed == model(rows, dictionary, intended, banned, shortest)
    all_printed.add(printed)
  }

  expect all_printed.count(", inside ") >= 100
}

test "the printed changes remove their places, make no banned word and move no intended one" {
  set_time_limit(120s)
  Drawn { rows, intended, banned, .. } = draw(u64(each(0..300)))
  var changed = copy rows, given_a_change = List<Text>()
  for line in printed_for(rows, [], intended, banned).lines() {
    (place, some(change)) = line.trim().cut_text(": change ") else continue
    letter = Letter.all.first_where(letter => change.ends_with(" to {letter.shown}"))
      else panic("a letter")
    changed = with_letter(changed, change, letter)
    given_a_change.push(place)
  }

  before = all_readings(banned, rows)
  for read in all_readings(banned, changed) {
    expect before.has(read)
    expect not given_a_change.has(
      "{read.word}, {read.cells[0]} to {read.cells[read.cells.size - 1]}"
    )
  }

  expect all_readings(intended, changed) == all_readings(intended, rows)
}

test "a banned list only adds to the report" {
  set_time_limit(120s)
  Drawn { rows, dictionary, intended, banned } = draw(u64(each(0..200)))
  plain = printed_for(rows, dictionary, intended, []).split_text("\n\n").list()
  with_banned = printed_for(rows, dictionary, intended, banned).split_text("\n\n").list()
  table_lines = with_banned[0].replace(" (banned)", "").replace(", banned)", ")")
  expect plain[0].lines()[1..].all(line => table_lines.lines().has(line))
  expect with_banned[1..with_banned.size - 1] == plain[1..].map(section => section.trim_end())
}

fn table_lines_of(report: Str) -> List<Text> {
  report.cut_text("\n\n").0.lines()[1..].map(line => copy line)
}

test "leaving out short words changes nothing but their lines in the table" {
  set_time_limit(120s)
  Drawn { rows, dictionary, intended, banned } = draw(u64(each(0..200)))
  shortest = each(3, 4)
  full = printed_for(rows, dictionary, intended, banned)
  cut = printed_for(rows, dictionary, intended, banned, shortest)
  expect table_lines_of(cut)
    == table_lines_of(full).filter(line => line.cut(' ').0.char_count() >= shortest)
  expect cut.cut_text("\n\n").1 == full.cut_text("\n\n").1
}

type Piece = word(Spelling) | other(Text) | space | accent | tab | line_end

fn list_of(pieces: [Piece], tab: Str) -> Text {
  pieces
    .map(piece => match piece {
      :word(spelling) => typed(spelling, "")
      :other(text) => text
      :space => " "
      :accent => "\u{301}"
      :tab => copy tab
      :line_end => "\r\n"
    })
    .join("")
}

test "a list gives the same report whether tabs or line ends separate its entries" (
  row: Spelling,
  dictionary: List<Piece>,
  intended: List<Piece>,
  banned: List<Piece>,
) {
  rows = typed(row, "")
  expect report_on(rows, list_of(dictionary, "\t"), list_of(intended, "\t"), list_of(banned, "\t"))
    == report_on(rows, list_of(dictionary, "\n"), list_of(intended, "\n"), list_of(banned, "\n"))
}

// Each has the letters that it stands for, and whether a grid could hold them.
table Listed | typed: Str        | word: Str  | is_checked: Bool {
  absent     | "crap"            | "CRAP"     | true
  hidden     | "dam"             | "DAM"      | true
  phrase     | "oh, heck"        | "OH,HECK"  | false
  starred    | "damn*"           | "DAMN*"    | false
  restyled   | "D-A M N*"        | "DAMN*"    | false
  digit      | "ß2"              | "ß2"       | false
  spelled    | "ss2"             | "SS2"      | false
  loose_mark | "q\u{301}"        | "Q\u{301}" | false
  ligature   | "\u{fb01}\u{301}" | "FÍ"       | true
}

type BannedList = List<Listed> where it.size > 0

test "the report gives a full all-clear only if every banned entry was checked" (
  banned: BannedList,
  shortest: Shortest,
) {
  var unchecked = ""
  for at, entry in banned {
    is_first = not banned[..at].any(earlier => earlier.word == entry.word)
    if is_first and not entry.is_checked { unchecked.add("  {entry.typed}\n") }
  }

  var expected = ""
  if unchecked != "" {
    expected.add("Banned entries that weren't checked:\n{unchecked}\n")
  }

  if banned.has(:hidden) {
    expected.add("Banned words that are hidden:\n  DAM, r1c1 to r1c3\n")
  } else if unchecked != "" {
    expected.add("No banned word that was checked is hidden.\n")
  } else {
    expected.add("No banned word is hidden.\n")
  }

  printed = report_on("DAMN", "", "", banned.map(entry => entry.typed).join("\n"), shortest)
  expect printed.cut_text("\n\n").1 == expected
}

test "accents count and no language is guessed, but a list in the grid's capitals finds the words" {
  expect report_on("ΟΔΟΣ\nSIKX", "οδός\nsık", "") == "No words were found.\n"
  expect report_on("ΟΔΟΣ\nSIKX", "ΟΔΟΣ\nSIK", "") == """
    Word  Start  End    Direction
    ΟΔΟΣ  r1c1   r1c4   right
    SIK   r2c1   r2c3   right

    """
}

test "both i and ı are shown as I" {
  expect report_on("sik\nsık", "sık\nsik", "") == """
    Word  Start  End    Direction
    SIK   r1c1   r1c3   right
    SIK   r2c1   r2c3   right

    """
}

test "columns widen for long words, wide letters and long cell names" {
  rows = "{"xxxxxxxxxxx\n".repeat(9)}xxxxxxxxxox\n"
  expect report_on("{rows}xxxxxxxx日本語", "日本語\n本o", "") == """
    Word    Start   End     Direction
    日本語  r11c9   r11c11  right
    本O     r11c10  r10c10  up

    """
}

test "a missing entry can't send control characters to the terminal" {
  expect report_on("a", "", "b\u{1b}[2J")
    == "No words were found.\n\nIntended words that are missing:\n  b\u{fffd}[2J\n"
}

test "an unchecked entry can't send control characters to the terminal" {
  expect report_on("a", "", "", "b\u{1b}[2J").contains("weren't checked:\n  b\u{fffd}[2J\n")
}
