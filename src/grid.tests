test "a grid has a row for each line, whatever the case and the spacing" {
  grid = parse("\nC A T\r\n\r\ndÖg\n\n")
  expect grid.height() == 2 and grid.width == 3
  expect grid.rows == ["cat".char_list(), "dög".char_list()]
  expect grid.letter(Cell { row: 1, column: 2 }) == 'g'
}

test "a mistake in a grid is refused, with its line in the file" {
  expect parse("") fails :empty
  expect parse(" \n\n") fails :empty
  expect parse("ab\n\nc0") fails :not_a_letter(3, '0')
  expect parse("a,b") fails :not_a_letter(1, ',')
  expect parse("ab\n\nc") fails :uneven_row(3, 1, 2)
  expect parse("ab\ncde") fails :uneven_row(2, 3, 2)
  expect parse("ab\n\ncd\nef\ng") fails :uneven_row(5, 1, 2)
}

const blank_lines: List<Text> = ["", " \t", "\u{a0}\u{200b}", "\u{feff}\u{3164}"]

// Returns these lines of a file as rows, and the rest as blank lines of each kind.
fn laid_out(row_lines: [Int], line_count: Size, line_end: Str) -> Text {
  List
    .filled_by(line_count, at => if row_lines.has(at + 1) { "ab" } else { blank_lines[at % 4][..] })
    .join(line_end)
}

test "every layout of nine lines is a grid if its gaps are equal, or else its widest is named" {
  line_end = each("\n", "\r\n", "\u{c}")
  layout = each(1..512)
  row_lines = List.filled_by(9, at => at + 1).filter(line => ((layout >> (line - 1)) & 1) == 1)
  gaps = List.filled_by(row_lines.size - 1, at => row_lines[at + 1] - row_lines[at] - 1)
  outcome = "{parse(laid_out(row_lines, 9, line_end)).height()} rows" catch e { e.message() }
  if gaps.min() == gaps.max() {
    expect outcome == "{row_lines.size} rows"
  } else {
    widest = gaps.find_where(gap => gap == gaps.max()) else panic("there's a gap")
    expect outcome.starts_with("line {row_lines[widest] + 1}: this gap")
  }
}

test "any text is a rectangle of letters, or is refused" (text: Text) {
  grid = parse(text) catch _ { return }
  expect grid.width > 0
  expect grid.rows.all(row => row.size == grid.width and row.all(c => unicode.is_letter(c)))
}

test "every visible letter is one cell, and the same one when it's typed in parts" {
  set_time_limit(120s)
  var misread = List<Text>(), letter_count = 0
  for code in 0..=0x10ffff {
    c = Char.of(u32(code)) else continue
    if not unicode.is_letter(c) or unicode.is_default_ignorable(c) { continue }
    letter_count += 1
    rows = parse("{c}\n{unicode.nfd("{c}")}").rows catch _ { List<List<Char>>() }
    if rows.size != 2 or rows[0].size != 1 or rows[0] != rows[1] { misread.push(code.hex(4)) }
  }

  expect misread == []
  expect letter_count > 140_000
}

test "the eight directions lead to the eight cells around a cell" {
  middle = Cell { row: 1, column: 1 }
  grid = parse("abc\ndef\nghi")
  expect Direction.all.map(way => "{way.label} {grid.letter(middle.next(way))}").join(", ")
    == "right f, down-right i, down h, down-left g, left d, up-left a, up b, up-right c"
  expect Direction.all.all(way => middle.next(way).previous(way) == middle)
}
