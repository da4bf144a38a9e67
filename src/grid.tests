test "a grid has a row for each line, whatever the case and the spacing" {
  grid = parse("\nC A T\r\n\r\ndÖg\n\n")
  expect grid.height() == 2 and grid.width == 3
  expect grid.rows == ["cat".char_list(), "dög".char_list()]
  expect grid.letter(Cell { row: 1, column: 2 }) == 'g'
}

test "a mistake in a grid is refused, with its line in the file" {
  expect parse("") fails :empty
  expect parse(" \n\n") fails :empty
  expect parse("ab\n\nc0") fails :not_a_letter(3, '0')
  expect parse("a,b") fails :not_a_letter(1, ',')
  expect parse("ab\n\nc") fails :uneven_row(3, 1, 2)
  expect parse("ab\ncde") fails :uneven_row(2, 3, 2)
}

test "any text is a rectangle of letters, or is refused" (text: Text) {
  grid = parse(text) catch _ { return }
  expect grid.width > 0
  expect grid.rows.all(row => row.size == grid.width and row.all(c => unicode.is_letter(c)))
}

test "every visible letter is one cell, and the same one when it's typed in parts" {
  set_time_limit(120s)
  var misread = List<Text>(), letter_count = 0
  for code in 0..=0x10ffff {
    c = Char.of(u32(code)) else continue
    if not unicode.is_letter(c) or unicode.is_default_ignorable(c) { continue }
    letter_count += 1
    rows = parse("{c}\n{unicode.nfd("{c}")}").rows catch _ { List<List<Char>>() }
    if rows.size != 2 or rows[0].size != 1 or rows[0] != rows[1] { misread.push(code.hex(4)) }
  }

  expect misread == []
  expect letter_count > 140_000
}

test "the eight directions lead to the eight cells around a cell" {
  middle = Cell { row: 1, column: 1 }
  grid = parse("abc\ndef\nghi")
  expect Direction.all.map(way => "{way.label} {grid.letter(middle.next(way))}").join(", ")
    == "right f, down-right i, down h, down-left g, left d, up-left a, up b, up-right c"
  expect Direction.all.all(way => middle.next(way).previous(way) == middle)
}
