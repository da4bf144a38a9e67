// The puzzle's grid of letters, and the ways to move through it.
part proofs/grid

import unicode
import ./letters

// Rows and columns count from 0, at the top left.
pub data Cell { row: Int, column: Int }

pub table Direction | label: Str   | row_step: Int | column_step: Int {
  right             | "right"      | 0             | 1
  down_right        | "down-right" | 1             | 1
  down              | "down"       | 1             | 0
  down_left         | "down-left"  | 1             | -1
  left              | "left"       | 0             | -1
  up_left           | "up-left"    | -1            | -1
  up                | "up"         | -1            | 0
  up_right          | "up-right"   | -1            | 1
}

// The directions are the eight ways to step to a neighboring cell, with none left out or repeated.
claim Direction.all.size == 8

claim every down in -1..=1 {
  every across in -1..=1 {
    (down == 0 and across == 0)
      or any way in Direction.all { way.row_step == down and way.column_step == across }
  }
}

pub fn Cell.next(self, direction: Direction) -> Cell {
  Cell { row: @row + direction.row_step, column: @column + direction.column_step }
}

pub fn Cell.previous(self, direction: Direction) -> Cell {
  Cell { row: @row - direction.row_step, column: @column - direction.column_step }
}

pub fn Cell.moved(self, direction: Direction, steps: Int) -> Cell {
  Cell { row: @row + steps * direction.row_step, column: @column + steps * direction.column_step }
}

// A diagonal step counts as one.
pub fn Cell.steps_to(self, other: Cell) -> Int {
  max((other.row - @row).abs(), (other.column - @column).abs())
}

pub spec fn Cell.is_steps_from(self, start: Cell, direction: Direction, steps: Int) -> Bool {
  @row == start.row + steps * direction.row_step
    and @column == start.column + steps * direction.column_step
}

// Whether a word of this size has a letter in this cell.
pub spec fn Cell.is_on_run(self, start: Cell, direction: Direction, size: Int) -> Bool {
  any k in 0..size { @is_steps_from(start, direction, k) }
}

// A rectangle of letters, with their case folded.
pub type Grid { pub readonly rows: List<List<Char>>, pub readonly width: Size }
  claim every row in @rows { row.size == @width }

pub fn Grid.height(self) -> Size { @rows.size }

pub fn Grid.has(self, cell: Cell) -> Bool {
  0 <= cell.row < @height() and 0 <= cell.column < @width
}

pub fn Grid.letter(self, cell: Cell) -> Char {
  require @has(cell)

  @rows[cell.row][cell.column]
}

pub spec fn Grid.has_shape_of(self, other: Grid) -> Bool {
  @rows.size == other.rows.size and @width == other.width
}

pub spec fn Grid.differs_only_at(self, other: Grid, changed: Cell) -> Bool {
  @has_shape_of(other) and every cell: Cell {
    if @has(cell) and cell != changed { @letter(cell) == other.letter(cell) }
  }
}

pub fn Grid.put(edit self, cell: Cell, letter: Char) {
  require @has(cell)
  claim @differs_only_at(old self, cell) and @letter(cell) == letter

  @rows[cell.row][cell.column] = letter
}

// Whether a person who starts at this cell, and goes straight on in this direction, reads this word
// without leaving the grid. The claims are stated with this, and the code doesn't use it.
pub spec fn Grid.spells(self, word: [Char], start: Cell, direction: Direction) -> Bool {
  every k in 0..word.size {
    row = start.row + k * direction.row_step
    column = start.column + k * direction.column_step
    0 <= row < @rows.size and 0 <= column < @rows[row].size and @rows[row][column] == word[k]
  }
}

// Whether this word can be read anywhere in the grid.
pub spec fn Grid.hides(self, word: [Char]) -> Bool {
  any start: Cell {
    any direction: Direction { @spells(word, start, direction) }
  }
}

pub type GridError =
  | empty
  | not_a_letter(line: Int, character: Char)
  | uneven_row(line: Int, size: Int, width: Int)
  | uneven_gap(line: Int)

pub fn GridError.message(self) -> Text {
  match self {
    :empty => "the grid has no letters"
    :not_a_letter(line, character) =>
      "line {line}: '{character}' (U+{Int(character).hex(4).upper_ascii()}) isn't a letter"
    :uneven_row(line, size, width) =>
      "line {line}: this row has {size.with_noun("letter", "letters")}, but the first has {width}"
    :uneven_gap(line) =>
      "line {line}: this gap between rows is wider than another (remove any title or second puzzle)"
  }
}

// Returns the first line of the first widest gap between rows, or none if they're evenly spaced.
fn widest_gap(row_lines: [Int]) -> Int? {
  require row_lines.size > 0

  gaps = List.filled_by(row_lines.size - 1, at => row_lines[at + 1] - row_lines[at])
  widest = try gaps.find_max_by(gap => gap)
  if gaps.all(gap => gap == gaps[widest]) { none } else { row_lines[widest] + 1 }
}

// Reads a row from each line that isn't blank.
pub fn parse(text: Str) -> Grid {
  var rows = List<List<Char>>(), row_lines = List<Int>()
  for index, line in letters.split_lines(text) {
    row = letters.fold(line)
    if row.is_empty() { continue }
    if row.first_where(c => not unicode.is_letter(c)) is some(character) {
      fail GridError.not_a_letter(index + 1, character)
    }

    if rows.first() is some(first) and first.size != row.size {
      fail GridError.uneven_row(index + 1, row.size, first.size)
    }

    rows.push(row)
    row_lines.push(index + 1)
  }

  width = rows.first()?.size else fail GridError.empty
  if widest_gap(row_lines) is some(line) { fail GridError.uneven_gap(line) }
  Grid { rows, width }
}
