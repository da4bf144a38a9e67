// Why the joined text has just the words that the grid has.
part of lines

// A word in the text is in the grid too, in a straight line between the cells of its first and last
// characters.
pub proof fn match_maps_back(lines: Lines, grid: Grid, direction: Direction, word: Word, at: Int) {
  require lines.follows_grid(grid, direction) and occurs_at(word, lines.text, at)
  claim lines.cells[at] is some(start)
    and lines.cells[at + word.size - 1] is some(end)
    and grid.spells(word, start, direction)
    and end.is_steps_from(start, direction, word.size - 1)

  // The match has no separator, so each of its cells is one step on from the one before.
  prove every k in 0..word.size {
    lines.cells[at] is some(start)
      and lines.cells[at + k] is some(cell)
      and cell.is_steps_from(start, direction, k)
  }
}

// Joining the lines loses nothing: a word in the grid is in the text, at its start cell.
pub proof fn hidden_word_is_in_text(
  lines: Lines,
  grid: Grid,
  direction: Direction,
  word: Word,
  start: Cell,
) {
  require lines.follows_grid(grid, direction) and lines.is_between_lines()
  require every cell: Cell { lines.has_start(grid, direction, cell) }
  require grid.spells(word, start, direction)
  claim lines.has_word_at(word, start)

  cell_is_read(lines, grid, direction, start)
  offset = lines.cells.find(start) else return
  prove every k in 0..word.size {
    offset + k < lines.text.size and lines.text[offset + k] == word[k]
  } by {
    text_follows_word(lines, grid, direction, word, start, offset, k)
  }
}

// Going backwards from any cell leads to the start of its line.
proof fn cell_is_read(lines: Lines, grid: Grid, direction: Direction, cell: Cell) {
  require lines.follows_grid(grid, direction) and lines.is_between_lines() and grid.has(cell)
  require every other: Cell { lines.has_start(grid, direction, other) }
  claim lines.cells.has(cell)
  decreases grid.height()
    + grid.width
    + cell.row * direction.row_step
    + cell.column * direction.column_step

  before = cell.previous(direction)
  if grid.has(before) { cell_is_read(lines, grid, direction, before) }
}

proof fn text_follows_word(
  lines: Lines,
  grid: Grid,
  direction: Direction,
  word: Word,
  start: Cell,
  at: Int,
  k: Int,
) {
  require lines.follows_grid(grid, direction) and lines.is_between_lines()
  require grid.spells(word, start, direction) and 0 <= k < word.size
  require 0 <= at < lines.cells.size and lines.cells[at] == start
  claim at + k < lines.cells.size and lines.text[at + k] == word[k]
  claim lines.cells[at + k] is some(cell) and cell.is_steps_from(start, direction, k)

  if k > 0 {
    text_follows_word(lines, grid, direction, word, start, at, k - 1)
  }
}
