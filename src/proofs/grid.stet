// Why a change to a grid leaves the words in its other cells alone.
part of grid

// A word is still there if none of its own cells has changed.
pub proof fn word_stays(from: Grid, to: Grid, word: [Char], start: Cell, direction: Direction) {
  require from.has_shape_of(to) and from.spells(word, start, direction)
  require every cell: Cell {
    if from.has(cell) and cell.is_on_run(start, direction, word.size) {
      from.letter(cell) == to.letter(cell)
    }
  }

  claim to.spells(word, start, direction)

  prove every k in 0..word.size {
    row = start.row + k * direction.row_step
    column = start.column + k * direction.column_step
    0 <= row < to.rows.size and 0 <= column < to.rows[row].size and to.rows[row][column] == word[k]
  } by {
    cell = Cell {
      row: start.row + k * direction.row_step,
      column: start.column + k * direction.column_step,
    }

    prove cell.is_steps_from(start, direction, k)
      and from.has(cell)
      and from.letter(cell) == word[k]
    prove to.letter(cell) == word[k]
  }
}
