// A match of a word, and the cells of the grid that it covers.
part proofs/geometry

import ./grid { Cell, Direction, Grid }
import ./word_list { Word }

// `word` is an index into the words that were searched for.
pub data Match { word: Size, start: Cell, end: Cell, direction: Direction }

pub spec fn Match.is_real(self, grid: Grid, words: [Word]) -> Bool {
  @word < words.size
    and grid.spells(words[@word], @start, @direction)
    and @end.is_steps_from(@start, @direction, words[@word].size - 1)
}

pub spec fn Match.size(self) -> Int {
  max(
    max(@end.row - @start.row, @start.row - @end.row),
    max(@end.column - @start.column, @start.column - @end.column),
  ) + 1
}

pub spec fn Match.covers(self, cell: Cell) -> Bool { cell.is_on_run(@start, @direction, @size()) }

// The other match has all the cells of this one, whichever way each of them reads.
pub spec fn Match.lies_within(self, outer: Match) -> Bool {
  every cell: Cell {
    if @covers(cell) { outer.covers(cell) }
  }
}

// Returns the cells from the start to the end.
pub fn Match.cells(self) -> List<Cell> {
  claim every cell: Cell { result.has(cell) == @covers(cell) }

  List.filled_by(@start.steps_to(@end) + 1, k => @start.moved(@direction, k))
}

pub fn Match.has_cell(self, cell: Cell) -> Bool {
  claim result == @covers(cell)

  steps = @start.steps_to(cell)
  prove if @start.moved(@direction, steps) == cell { cell.is_steps_from(@start, @direction, steps) }
  steps <= @start.steps_to(@end) and @start.moved(@direction, steps) == cell
}

// A palindrome or a single letter is read from the same cells in several directions, but that's
// still one place.
pub spec fn have_same_cells(a: Match, b: Match) -> Bool {
  (a.start == b.start and a.end == b.end) or (a.start == b.end and a.end == b.start)
}

// The rows and columns of a match's two ends, whichever of them it's read from.
pub type Place = ((Int, Int), (Int, Int))

pub fn Match.place(self) -> Place {
  start = (@start.row, @start.column)
  end = (@end.row, @end.column)
  if start <= end { (start, end) } else { (end, start) }
}
