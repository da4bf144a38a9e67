// Which cells the intended words use. The rest are filler.
import ./grid { Cell }
import ./review { Review }
import ./solver { Match }

// `matches` are those of the intended words, in the table's order. For each cell that isn't filler,
// `by_cell` has the indexes of the ones that cover it.
pub type Coverage { pub readonly matches: List<Match>, by_cell: Map<Cell, List<Size>> }
  claim is_index(@by_cell, @matches, @matches.size)

spec fn is_index(by_cell: Map<Cell, List<Size>>, matches: [Match], count: Int) -> Bool {
  every cell, indexes in by_cell {
    indexes.size > 0
      and every index in indexes { index < matches.size and matches[index].covers(cell) }
  }
    and every index, found in matches {
      every cell: Cell {
        if index < count and found.covers(cell) {
          by_cell.get(cell) is some(indexes) and indexes.has(index)
        }
      }
    }
}

pub spec fn Coverage.is_of(self, review: Review) -> Bool {
  every found: Match {
    @matches.has(found)
      == (review.matches.has(found) and review.intended.has(review.words[found.word]))
  }
}

pub fn Coverage.new(review: Review) -> Coverage {
  claim result.is_of(review)

  matches = review.matches.filter(found => review.intended.has(review.words[found.word]))
  var by_cell = Map<Cell, List<Size>>()
  for index, found in matches {
    invariant is_index(by_cell, matches, index)

    cells = found.cells()
    for at, cell in cells {
      invariant is_index(by_cell, matches, index)
      invariant every i in 0..at {
        by_cell.get(cells[i]) is some(indexes) and indexes.has(index)
      }

      by_cell.get_or_insert(cell, []).push(index)
    }
  }

  Coverage { matches, by_cell }
}

pub fn Coverage.is_filler(self, cell: Cell) -> Bool {
  claim result == not @matches.any(found => found.covers(cell))

  not @by_cell.has(cell)
}

// Returns the first match of an intended word that has all the cells of this one.
pub fn Coverage.around(self, inner: Match) -> Match? {
  claim if result is some(outer) {
    @matches.has(outer) and outer.covers(inner.start) and outer.covers(inner.end)
  }

  claim if result is none {
    not @matches.any(outer => outer.covers(inner.start) and outer.covers(inner.end))
  }

  candidates = try @by_cell.get(inner.start)

  // Both are straight, so a match that has the two ends has the cells between them.
  @matches[try candidates.first_where(index => @matches[index].cells().has(inner.end))]
}
