import ./letters

fn joined(rows: Str, direction: Direction) -> Text {
  letters.capitals(join(grid.parse(rows), direction).text).replace("\n", "|")
}

test "a grid is read along its rows, its columns and both diagonals, both ways" {
  expect Direction.all.map(direction => joined("abc\ndef", direction)) == [
    "ABC|DEF|",
    "AE|BF|C|D|",
    "AD|BE|CF|",
    "A|BD|CE|F|",
    "CBA|FED|",
    "C|D|EA|FB|",
    "DA|EB|FC|",
    "A|DB|EC|F|",
  ]
}

test "each cell is read once in each direction" {
  height = each(1..=5)
  width = each(1..=5)
  direction = each(Direction.all)
  lines = join(grid.parse("{"x".repeat(width)}\n".repeat(height)), direction)
  expect lines.cells.count(cell => cell is not none) == height * width
  for row in 0..height {
    for column in 0..width { expect lines.cells.has(Cell { row, column }) }
  }
}
