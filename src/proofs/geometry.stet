// What follows from a match being a straight run of cells.
part of geometry

pub proof fn size_is_the_words(found: Match, grid: Grid, words: [Word]) {
  require found.is_real(grid, words)
  claim found.size() == words[found.word].size
}

pub proof fn covers_its_ends(found: Match, grid: Grid, words: [Word]) {
  require found.is_real(grid, words)
  claim found.covers(found.start) and found.covers(found.end)
}

// Matches are straight, so one that has both ends of another has the cells between them too.
pub proof fn ends_give_all_cells(inner: Match, outer: Match, grid: Grid, words: [Word]) {
  require inner.is_real(grid, words) and outer.covers(inner.start) and outer.covers(inner.end)
  claim inner.lies_within(outer)

  // The inner match runs along the outer one, forwards from its a-th cell or backwards.
  prove every a in 0..outer.size() {
    every b in 0..outer.size() {
      every k in 0..inner.size() {
        every cell: Cell {
          if inner.start.is_steps_from(outer.start, outer.direction, a)
              and inner.end.is_steps_from(outer.start, outer.direction, b)
              and cell.is_steps_from(inner.start, inner.direction, k) {
            k <= max(b - a, a - b)
              and cell.is_steps_from(
                outer.start,
                outer.direction,
                if a <= b { a + k } else { a - k },
              )
          }
        }
      }
    }
  }
}
