// Which cells the intended words use. The rest are filler.
import ./cell_index { CellIndex }
import ./geometry { Match }
import ./grid { Cell }
import ./review { Review }

// `intended` has every match of an intended word, in the review's order.
pub type Coverage { pub readonly intended: CellIndex }

pub spec fn Coverage.is_of(self, review: Review) -> Bool {
  every found: Match {
    @intended.matches.has(found) == (review.matches.has(found) and review.intends(found))
  }
}

pub fn Coverage.new(review: Review) -> Coverage {
  claim result.is_of(review)

  Coverage { intended: CellIndex(review.matches.filter(found => review.is_intended(found))) }
}

pub fn Coverage.is_filler(self, cell: Cell) -> Bool {
  claim result == not @intended.matches.any(found => found.covers(cell))

  not @intended.has_cell(cell)
}
