// Looks for words around one cell, so that a change can be tried without searching the whole grid.
import ./grid { Cell, Direction, Grid }
import ./word_list { Word }

// `sizes` has each of the words' sizes once. The shortest are the likeliest, so they come first.
pub type WordSet { pub readonly words: Set<Word>, sizes: List<Int> }

pub fn WordSet.new(take words: Set<Word>) -> WordSet {
  var sizes = words.map(word => word.size).sorted()
  sizes.dedup()
  WordSet { words, sizes }
}

fn WordSet.has_word_at(self, grid: Grid, start: Cell, direction: Direction, size: Int) -> Bool {
  if not grid.has(start) or not grid.has(start.moved(direction, size - 1)) { return false }
  letters = List.filled_by(size, k => grid.letter(start.moved(direction, k)))
  @words.has(letters)
}

// Whether one of the words runs through this cell, in any direction.
pub fn WordSet.runs_through(self, grid: Grid, cell: Cell) -> Bool {
  for size in @sizes {
    if size > max(grid.height(), grid.width) { continue }
    for direction in Direction.all {
      for back in 0..size {
        if @has_word_at(grid, cell.moved(direction, -back), direction, size) { return true }
      }
    }
  }

  false
}
