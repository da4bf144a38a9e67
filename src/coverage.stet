// Which cells the intended words use. The rest are filler.
import ./grid { Cell }
import ./review { Review }
import ./solver { Match }

// For each cell that isn't filler, the intended words' matches that cover it, in the table's order.
pub type Coverage { by_cell: Map<Cell, List<Match>> }

pub fn Coverage.new(review: Review) -> Coverage {
  var by_cell = Map<Cell, List<Match>>()
  for found in review.matches {
    if not review.intended.has(review.words[found.word]) { continue }
    for cell in found.cells() { by_cell.get_or_insert(cell, []).push(found) }
  }

  Coverage { by_cell }
}

pub fn Coverage.is_filler(self, cell: Cell) -> Bool { not @by_cell.has(cell) }

// Returns the first match of an intended word that has all the cells of this one.
pub fn Coverage.around(self, inner: Match) -> Match? {
  candidates = try @by_cell.get(inner.start)

  // Both are straight, so a match that has the two ends has the cells between them.
  candidates.first_where(outer => outer.cells().has(inner.end))
}
