// Which cells the intended words use. The rest are filler.
import ./grid { Cell }
import ./review { Review }
import ./solver { Match }

// `matches` are those of the intended words, in the table's order. For each cell that isn't filler,
// `by_cell` has the indexes of the ones that cover it.
pub type Coverage { pub readonly matches: List<Match>, by_cell: Map<Cell, List<Size>> }

pub fn Coverage.new(review: Review) -> Coverage {
  matches = review.matches.filter(found => review.intended.has(review.words[found.word]))
  var by_cell = Map<Cell, List<Size>>()
  for index, found in matches {
    for cell in found.cells() { by_cell.get_or_insert(cell, []).push(index) }
  }

  Coverage { matches, by_cell }
}

pub fn Coverage.is_filler(self, cell: Cell) -> Bool { not @by_cell.has(cell) }

// Returns the first match of an intended word that has all the cells of this one.
pub fn Coverage.around(self, inner: Match) -> Match? {
  candidates = try @by_cell.get(inner.start)

  // Both are straight, so a match that has the two ends has the cells between them.
  @matches[try candidates.first_where(index => @matches[index].cells().has(inner.end))]
}
