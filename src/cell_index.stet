// Looks up matches by the cells that they cover.
import ./geometry { Match }
import ./grid { Cell }

// For each cell that the matches cover, `by_cell` has the indexes of the ones that do.
pub type CellIndex { pub readonly matches: List<Match>, by_cell: Map<Cell, List<Size>> }
  claim is_index(@by_cell, @matches, @matches.size)

spec fn is_index(by_cell: Map<Cell, List<Size>>, matches: [Match], count: Int) -> Bool {
  every cell, indexes in by_cell {
    indexes.size > 0
      and every index in indexes { index < matches.size and matches[index].covers(cell) }
  }
    and every index, found in matches {
      every cell: Cell {
        if index < count and found.covers(cell) {
          by_cell.get(cell) is some(indexes) and indexes.has(index)
        }
      }
    }
}

pub fn CellIndex.new(take matches: List<Match>) -> CellIndex {
  claim result.matches == old matches

  var by_cell = Map<Cell, List<Size>>()
  for index, found in matches {
    invariant is_index(by_cell, matches, index)

    cells = found.cells()
    for at, cell in cells {
      invariant is_index(by_cell, matches, index)
      invariant every i in 0..at {
        by_cell.get(cells[i]) is some(indexes) and indexes.has(index)
      }

      by_cell.get_or_insert(cell, []).push(index)
    }
  }

  CellIndex { matches, by_cell }
}

pub fn CellIndex.has_cell(self, cell: Cell) -> Bool {
  claim result == @matches.any(found => found.covers(cell))

  @by_cell.has(cell)
}

pub spec fn is_around(outer: Match, inner: Match) -> Bool {
  outer.word != inner.word and outer.covers(inner.start) and outer.covers(inner.end)
}

// Returns the first match of another word that has all the cells of this one.
pub fn CellIndex.around(self, inner: Match) -> Match? {
  claim if result is some(outer) { @matches.has(outer) and is_around(outer, inner) }

  claim if result is none { not @matches.any(outer => is_around(outer, inner)) }

  candidates = try @by_cell.get(inner.start)

  // Both are straight, so a match that has the two ends has the cells between them.
  first = try candidates.first_where(index => {
    @matches[index].word != inner.word and @matches[index].has_cell(inner.end)
  })

  @matches[first]
}
