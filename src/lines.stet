// Reads the grid in one direction, and joins its lines into a text that can be searched.
part proofs/lines

import ./grid { Cell, Direction, Grid }
import ./search { occurs_at }
import ./word_list { Word }

const separator: Char = '\n'

// The lines of a grid, each followed by a separator. `cells` has the cell that each character of
// `text` came from, or none for a separator.
pub data Lines { text: List<Char>, cells: List<Cell?> }

// Each character is its cell's letter, or a separator. After a letter comes the next cell in the
// direction, or a separator if that would be off the grid.
spec fn Lines.follows_grid(self, grid: Grid, direction: Direction) -> Bool {
  @cells.size == @text.size
    and every at in 0..@cells.size {
      match @cells[at] {
        some(cell) => grid.has(cell) and @text[at] == grid.letter(cell)
        none => @text[at] == separator
      }
    }
    and every at in 1..@cells.size {
      if @cells[at - 1] is some(before) {
        next = before.next(direction)
        if grid.has(next) { @cells[at] == next } else { @cells[at] is none }
      }
    }
}

spec fn Lines.is_between_lines(self) -> Bool { @cells.size == 0 or @cells[@cells.size - 1] is none }

spec fn Lines.has_start(self, grid: Grid, direction: Direction, cell: Cell) -> Bool {
  if grid.has(cell) and not grid.has(cell.previous(direction)) { @cells.has(cell) }
}

fn Lines.add_line(edit self, grid: Grid, start: Cell, direction: Direction) {
  proved require @follows_grid(grid, direction) and @is_between_lines() and grid.has(start)
  claim @follows_grid(grid, direction) and @is_between_lines()
  claim @cells.has(start) and every cell in old @cells { @cells.has(cell) }

  var cell = start
  while grid.has(cell) {
    invariant @follows_grid(grid, direction)
    invariant if @cells.last() is some(some(last)) { cell == last.next(direction) }
    invariant cell == start or @cells.has(start)

    @text.push(grid.letter(cell))
    @cells.push(cell)
    cell = cell.next(direction)
  }

  @text.push(separator)
  @cells.push(none)
}

pub fn join(grid: Grid, direction: Direction) -> Lines {
  claim result.follows_grid(grid, direction) and result.is_between_lines()
  claim every cell: Cell { result.has_start(grid, direction, cell) }

  var lines = Lines { text: [], cells: [] }
  for row in 0..grid.height() {
    for column in 0..grid.width {
      // Only whole lines have been added so far.
      invariant lines.follows_grid(grid, direction) and lines.is_between_lines()
      invariant every done: Cell {
        if done.row < row or (done.row == row and done.column < column) {
          lines.has_start(grid, direction, done)
        }
      }

      cell = Cell { row, column }
      if not grid.has(cell.previous(direction)) { lines.add_line(grid, cell, direction) }
    }
  }

  lines
}

pub spec fn Lines.has_word_at(self, word: [Char], start: Cell) -> Bool {
  any at in 0..@cells.size { @cells[at] == start and occurs_at(word, @text, at) }
}
