// Why every banned word is listed, and the advised changes repair a puzzle.
part of banned_words

// The sightings advise the chosen changes, and no others.
spec fn shows_all(sightings: [Sighting], chosen: Map<Cell, Change>) -> Bool {
  every sighting in sightings {
    if sighting.advice is some(:change(change)) {
      chosen.get(change.cell) == change and sighting.found.covers(change.cell)
    }
  }
    and every cell, change in chosen {
      sightings.any(sighting => sighting.advises(cell, change.letter))
    }
}

proof fn changes_repair(
  after: Grid,
  review: Review,
  coverage: Coverage,
  matches: [Match],
  chosen: Map<Cell, Change>,
  sightings: [Sighting],
) {
  require coverage.is_of(review) and are_for_matches(chosen, matches, coverage, review.grid)
  require shows_all(sightings, chosen)
  require every sighting in sightings {
    review.matches.has(sighting.found) and review.bans(sighting.found)
  }

  require are_safe_in(after, chosen, review)
  claim follows_advice(after, review.grid, sightings) and is_repaired(after, review, sightings)

  prove every found in review.matches { found.size() == review.words[found.word].size } by {
    geometry.size_is_the_words(found, review.grid, review.words)
  }

  prove every word: Word {
    every start: Cell {
      every direction: Direction {
        if (review.banned.has(word) or review.intended.has(word))
            and after.spells(word, start, direction) {
          review.grid.spells(word, start, direction)
        }
      }
    }
  } by {
    grid.word_stays(after, review.grid, word, start, direction)
  }

  prove every found in review.matches {
    if review.intends(found) {
      after.spells(review.words[found.word], found.start, found.direction)
    }
  } by {
    grid.word_stays(review.grid, after, review.words[found.word], found.start, found.direction)
  }
}

proof fn hidden_words_are_listed(matches: [Match], review: Review) {
  require lists_each_place_once(matches, review)
  claim every word in review.banned {
    if review.reports_all(review.grid, word) { lists_all(matches, review, word) }
  }
}
