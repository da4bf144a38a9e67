test "a grid has a row for each line, whatever the case and the spacing" {
  grid = parse("\nC A T\r\n\r\ndÖg\n\n")
  expect grid.height() == 2 and grid.width == 3
  expect grid.rows == ["cat".char_list(), "dög".char_list()]
  expect grid.letter(Cell { row: 1, column: 2 }) == 'g'
}

test "a mistake in a grid is refused, with its line in the file" {
  expect parse("") fails :empty
  expect parse(" \n\n") fails :empty
  expect parse("ab\n\nc0") fails :not_a_letter(3, '0')
  expect parse("a,b") fails :not_a_letter(1, ',')
  expect parse("ab\n\nc") fails :uneven_row(3, 1, 2)
  expect parse("ab\ncde") fails :uneven_row(2, 3, 2)
}

test "any text is a rectangle of letters, or is refused" (text: Text) {
  grid = parse(text) catch _ { return }
  expect grid.width > 0
  expect grid.rows.all(row => row.size == grid.width and row.all(c => unicode.is_letter(c)))
}

test "the eight directions lead to the eight cells around a cell" {
  middle = Cell { row: 1, column: 1 }
  grid = parse("abc\ndef\nghi")
  expect Direction.all.map(way => "{way.label} {grid.letter(middle.next(way))}").join(", ")
    == "right f, down-right i, down h, down-left g, left d, up-left a, up b, up-right c"
  expect Direction.all.all(way => middle.next(way).previous(way) == middle)
}
