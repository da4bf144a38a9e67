// Chooses the filler cells to change, and their new letters, so that the banned words go.
part proofs/changes

import ./coverage { Coverage }
import ./geometry { Match }
import ./grid { Cell, Direction, Grid }
import ./review { Review }
import ./word_list { Word }
import ./word_set { WordSet, is_clear }

// `match_index` is the index of the banned match that it was chosen for, so an earlier change has a
// lower one.
pub data Change { cell: Cell, letter: Char, match_index: Size }

// ı is left out since it would be shown as I, which the setter would put in as a different letter.
fn letters_to_try(grid: Grid) -> List<Char> {
  var letters = Set<Char>()
  for row in grid.rows { letters.extend(row) }
  letters.keys().filter(letter => letter != 'ı').sorted()
}

// Puts the first of the letters in the cell that leaves no avoided word running through it. If
// there's none, the grid stays as it was.
fn put_safe_letter(edit grid: Grid, cell: Cell, letters: [Char], avoided: WordSet) -> Char? {
  require grid.has(cell)
  claim grid.differs_only_at(old grid, cell)
  claim if result is some(letter) {
    grid.letter(cell) == letter and is_clear(cell, grid, avoided.words)
  } else {
    grid.letter(cell) == (old grid).letter(cell)
  }

  original = grid.letter(cell)
  for letter in letters {
    grid.put(cell, letter)
    if not avoided.runs_through(grid, cell) { return letter }
  }

  grid.put(cell, original)
  none
}

// Whether `after` is `before` with these changes made.
spec fn has_changes(after: Grid, before: Grid, changes: Map<Cell, Change>) -> Bool {
  after.has_shape_of(before) and every cell: Cell {
    if before.has(cell) {
      after.letter(cell) == (changes.get(cell)?.letter else before.letter(cell))
    }
  }
}

// `after` has all the changes, and no banned or intended word runs through any of them.
pub spec fn are_safe_in(after: Grid, changes: Map<Cell, Change>, review: Review) -> Bool {
  has_changes(after, review.grid, changes) and every cell, _ in changes {
    is_clear(cell, after, review.banned) and is_clear(cell, after, review.intended)
  }
}

// Each change is to a filler cell of its own match, and no earlier change is to that match.
pub spec fn are_for_matches(
  changes: Map<Cell, Change>,
  matches: [Match],
  coverage: Coverage,
  grid: Grid,
) -> Bool {
  every cell, change in changes {
    change.cell == cell
      and grid.has(cell)
      and change.match_index < matches.size
      and matches[change.match_index].covers(cell)
      and not coverage.intended.matches.any(found => found.covers(cell))
      and every other, later in changes {
        if other != cell and matches[change.match_index].covers(other) {
          later.match_index > change.match_index
        }
      }
  }
}

// Chooses changes for these matches of banned words, in order. Returns each change by its cell.
pub fn choose(review: Review, coverage: Coverage, matches: [Match]) -> Map<Cell, Change> {
  claim are_for_matches(result, matches, coverage, review.grid)
  claim any after: Grid { are_safe_in(after, result, review) }

  letters = letters_to_try(review.grid)
  avoided = WordSet(review.banned.union(review.intended))
  var grid = copy review.grid, changes = Map<Cell, Change>()

  // Many matches may share a cell that has no safe letter. It isn't tried again until the grid
  // changes.
  var stuck = Set<Cell>()
  for match_index, found in matches {
    invariant has_changes(grid, review.grid, changes)
      and are_for_matches(changes, matches, coverage, review.grid)
    invariant every cell, change in changes {
      change.match_index < match_index and is_clear(cell, grid, avoided.words)
    }

    cells = found.cells()
    if cells.any(cell => changes.has(cell)) { continue }
    for cell in cells {
      invariant has_changes(grid, review.grid, changes)
        and are_for_matches(changes, matches, coverage, review.grid)
      invariant every other, change in changes {
        change.match_index < match_index
          and not found.covers(other)
          and is_clear(other, grid, avoided.words)
      }

      if not coverage.is_filler(cell) or stuck.has(cell) { continue }
      spec before = grid
      safe = put_safe_letter(edit grid, cell, letters, avoided)
      prove every other, _ in changes { is_clear(other, grid, avoided.words) } by {
        stays_clear(other, before, grid, cell, avoided.words)
      }

      letter = safe else {
        stuck.add(cell)
        continue
      }

      changes[cell] = Change { cell, letter, match_index }
      stuck.clear()
      break
    }
  }

  changes
}
