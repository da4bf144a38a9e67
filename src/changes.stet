// Chooses the filler cells to change, and their new letters, so that the banned words go.
import ./coverage { Coverage }
import ./grid { Cell, Grid }
import ./review { Review }
import ./solver { Match }
import ./word_set { WordSet }

// `place` is the index of the place that it was chosen for, so an earlier change has a lower one.
pub data Change { cell: Cell, letter: Char, place: Size }

// ı is left out since it would be shown as I, which the setter would put in as a different letter.
fn letters_to_try(grid: Grid) -> List<Char> {
  var letters = Set<Char>()
  for row in grid.rows { letters.extend(row) }
  letters.keys().filter(letter => letter != 'ı').sorted()
}

// Puts the first of the letters in the cell that leaves no avoided word running through it. If
// there's none, the grid stays as it was.
fn put_safe_letter(edit grid: Grid, cell: Cell, letters: [Char], avoided: WordSet) -> Char? {
  original = grid.letter(cell)
  for letter in letters {
    grid.put(cell, letter)
    if not avoided.runs_through(grid, cell) { return letter }
  }

  grid.put(cell, original)
  none
}

// Returns each change by its cell.
pub fn choose(review: Review, coverage: Coverage, places: [Match]) -> Map<Cell, Change> {
  letters = letters_to_try(review.grid)
  avoided = WordSet(review.banned.union(review.intended))
  var grid = copy review.grid, changes = Map<Cell, Change>()

  // Many places may share a cell that has no safe letter. It isn't tried again until the grid
  // changes.
  var stuck = Set<Cell>()
  for place, found in places {
    cells = found.cells()
    if cells.any(cell => changes.has(cell)) { continue }
    for cell in cells {
      if not coverage.is_filler(cell) or stuck.has(cell) { continue }
      letter = put_safe_letter(edit grid, cell, letters, avoided) else {
        stuck.add(cell)
        continue
      }

      changes[cell] = Change { cell, letter, place }
      stuck.clear()
      break
    }
  }

  changes
}
