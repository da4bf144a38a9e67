// Why the changes can be chosen one at a time.
part of changes

// A new word would have to run through the changed cell, so a safe change spoils no earlier one.
proof fn stays_clear(cell: Cell, before: Grid, after: Grid, changed: Cell, words: Set<Word>) {
  require is_clear(cell, before, words) and after.differs_only_at(before, changed)
  require is_clear(changed, after, words)
    or (before.has(changed) and after.letter(changed) == before.letter(changed))
  claim is_clear(cell, after, words)

  prove every word in words {
    every start: Cell {
      every direction: Direction {
        if after.spells(word, start, direction) { before.spells(word, start, direction) }
      }
    }
  } by {
    grid.word_stays(after, before, word, start, direction)
  }
}
