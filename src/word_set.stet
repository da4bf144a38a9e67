// Looks for words around one cell, so that a change can be tried without searching the whole grid.
import ./grid { Cell, Direction, Grid }
import ./word_list { Word }

// `sizes` has each of the words' sizes once. The shortest are the likeliest, so they come first.
pub type WordSet { pub readonly words: Set<Word>, sizes: List<Int> }
  claim every word in @words { @sizes.has(word.size) }

pub fn WordSet.new(take words: Set<Word>) -> WordSet {
  claim result.words == old words

  var sizes = words.map(word => word.size).sorted()
  sizes.dedup()
  WordSet { words, sizes }
}

fn WordSet.has_word_at(self, grid: Grid, start: Cell, direction: Direction, size: Int) -> Bool {
  claim every word in @words {
    if word.size == size and grid.spells(word, start, direction) { result }
  }

  if not grid.has(start) or not grid.has(start.moved(direction, size - 1)) { return false }
  letters = List.filled_by(size, k => grid.letter(start.moved(direction, k)))
  @words.has(letters)
}

fn WordSet.runs_along(self, grid: Grid, cell: Cell, direction: Direction, size: Int) -> Bool {
  claim every word in @words {
    every start: Cell {
      if word.size == size
          and grid.spells(word, start, direction)
          and cell.is_on_run(start, direction, size) {
        result
      }
    }
  }

  if size > max(grid.height(), grid.width) { return false }
  for back in 0..size {
    invariant every word in @words {
      every start: Cell {
        if word.size == size and cell.is_on_run(start, direction, back) {
          not grid.spells(word, start, direction)
        }
      }
    }

    if @has_word_at(grid, cell.moved(direction, -back), direction, size) { return true }
  }

  false
}

// Wherever one of the words can be read, it has no letter in this cell.
pub spec fn is_clear(cell: Cell, grid: Grid, words: Set<Word>) -> Bool {
  every word in words {
    every start: Cell {
      every direction: Direction {
        if grid.spells(word, start, direction) { not cell.is_on_run(start, direction, word.size) }
      }
    }
  }
}

// Whether one of the words runs through this cell, in any direction.
pub fn WordSet.runs_through(self, grid: Grid, cell: Cell) -> Bool {
  claim result or is_clear(cell, grid, @words)

  @sizes.any(size => Direction.all.any(direction => @runs_along(grid, cell, direction, size)))
}
