// Lists the places where a banned word is hidden, and says what to do about each.
part proofs/banned_words

import ./changes { Change, are_for_matches, are_safe_in }
import ./coverage { Coverage }
import ./geometry { Match, Place, have_same_cells }
import ./grid { Cell, Direction, Grid }
import ./review { Review }
import ./word_list { Word }

pub type Advice = inside(Match) | change(Change) | no_filler | no_safe_change

// A banned word in one place. There's no advice without intended words, since any cell might be
// needed.
pub data Sighting { found: Match, advice: Advice? }

// A banned word that's inside an intended one, as in GRASS, doesn't keep a puzzle from passing.
pub fn Sighting.is_excused(self) -> Bool { @advice is some(:inside(_)) }

spec fn is_same_place(a: Match, b: Match) -> Bool { a.word == b.word and have_same_cells(a, b) }

// These are matches of banned words, with just one for each place of each.
spec fn lists_each_place_once(matches: [Match], review: Review) -> Bool {
  every listed in matches { review.matches.has(listed) and review.bans(listed) }
    and every found in review.matches {
      if review.bans(found) { matches.any(listed => is_same_place(listed, found)) }
    }
    and every j in 0..matches.size {
      every i in 0..j { not is_same_place(matches[i], matches[j]) }
    }
}

// Returns the first match in each place of each banned word, in the review's order.
fn one_match_per_place(review: Review) -> List<Match> {
  claim lists_each_place_once(result, review)

  if review.banned.is_empty() { return [] }
  var matches = List<Match>(), seen = Set<(Size, Place)>()
  for at, found in review.matches {
    invariant every listed in matches { review.matches.has(listed) and review.bans(listed) }

    invariant every other: Match {
      seen.has((other.word, other.place())) == matches.any(listed => is_same_place(listed, other))
    }

    invariant every i in 0..at {
      if review.bans(review.matches[i]) {
        matches.any(listed => is_same_place(listed, review.matches[i]))
      }
    }

    if not review.is_banned(found) { continue }
    if seen.has((found.word, found.place())) { continue }
    seen.add((found.word, found.place()))
    matches.push(found)
  }

  matches
}

spec fn is_inside(inner: Match, outer: Match, review: Review) -> Bool {
  not review.intends(inner) and review.intends(outer) and inner.lies_within(outer)
}

fn advice_for(
  review: Review,
  coverage: Coverage,
  chosen: Map<Cell, Change>,
  found: Match,
) -> Advice {
  proved require review.matches.has(found) and coverage.is_of(review)
  claim if result is :inside(outer) {
    review.matches.has(outer) and is_inside(found, outer, review)
  } else {
    not any outer in review.matches { is_inside(found, outer, review) }
  }

  claim if result is :change(change) {
    any cell, own in chosen { own == change and found.covers(cell) }
      and every cell, other in chosen {
        if found.covers(cell) { change.match_index <= other.match_index }
      }
  } else {
    result is :inside(_) or every cell, _ in chosen { not found.covers(cell) }
  }

  proof geometry.covers_its_ends(found, review.grid, review.words)
  if not review.is_intended(found) and coverage.intended.around(found) is some(outer) {
    proof geometry.ends_give_all_cells(found, outer, review.grid, review.words)
    return :inside(outer)
  }

  cells = found.cells()
  own_changes = cells.filter_map(cell => chosen.get(cell))
  if own_changes.min_by(change => change.match_index) is some(earliest) { return :change(earliest) }
  if cells.any(cell => coverage.is_filler(cell)) { :no_safe_change } else { :no_filler }
}

spec fn Sighting.advises(self, cell: Cell, letter: Char) -> Bool {
  @advice is some(:change(change)) and change.cell == cell and change.letter == letter
}

// Whether `after` is what the setter has once she's made every advised change to `before`.
spec fn follows_advice(after: Grid, before: Grid, sightings: [Sighting]) -> Bool {
  after.has_shape_of(before)
    and every sighting in sightings {
      if sighting.advice is some(:change(change)) {
        after.has(change.cell) and after.letter(change.cell) == change.letter
      }
    }
    and every cell: Cell {
      if after.has(cell) and after.letter(cell) != before.letter(cell) {
        sightings.any(sighting => sighting.advises(cell, after.letter(cell)))
      }
    }
}

spec fn changed_places_are_gone(after: Grid, review: Review, sightings: [Sighting]) -> Bool {
  every sighting in sightings {
    found = sighting.found
    if sighting.advice is some(:change(_)) {
      not after.spells(review.words[found.word], found.start, found.direction)
    }
  }
}

spec fn has_no_new_place(after: Grid, before: Grid, words: Set<Word>) -> Bool {
  every word in words {
    every start: Cell {
      every direction: Direction {
        if after.spells(word, start, direction) { before.spells(word, start, direction) }
      }
    }
  }
}

spec fn keeps_intended_matches(after: Grid, review: Review) -> Bool {
  every found in review.matches {
    if review.intends(found) {
      after.spells(review.words[found.word], found.start, found.direction)
    }
  }
}

spec fn is_repaired(after: Grid, review: Review, sightings: [Sighting]) -> Bool {
  changed_places_are_gone(after, review, sightings)
    and has_no_new_place(after, review.grid, review.banned)
    and has_no_new_place(after, review.grid, review.intended)
    and keeps_intended_matches(after, review)
}

// Wherever this word can be read, one of the matches has it in those cells, from one end or the
// other.
spec fn lists_all(matches: [Match], review: Review, word: Word) -> Bool {
  every start: Cell {
    every direction: Direction {
      if review.grid.spells(word, start, direction) {
        any found in matches {
          review.words[found.word] == word
            and ((found.start == start and found.end.is_steps_from(start, direction, word.size - 1))
              or (found.end == start
                and found.start.is_steps_from(start, direction, word.size - 1)))
        }
      }
    }
  }
}

pub fn find(review: Review) -> List<Sighting> {
  claim lists_each_place_once(result.map(sighting => sighting.found), review)

  // No banned word goes to print unseen. `Review.new` claims when a review has all of its matches.
  claim every word in review.banned {
    if review.reports_all(review.grid, word) {
      lists_all(result.map(sighting => sighting.found), review, word)
    }
  }

  // A banned word is let off exactly when it isn't intended, and is all inside a word that is.
  claim every sighting in result {
    sighting.is_excused()
      == any outer in review.matches { is_inside(sighting.found, outer, review) }
  }

  claim every sighting in result {
    if sighting.advice is some(:inside(outer)) {
      review.matches.has(outer) and is_inside(sighting.found, outer, review)
    }
  }

  // The changes can all be made together, and then they do what they're meant to.
  claim any after: Grid {
    follows_advice(after, review.grid, result) and is_repaired(after, review, result)
  }

  matches = one_match_per_place(review)
  proof hidden_words_are_listed(matches, review)
  if matches.is_empty() or review.intended.is_empty() {
    return matches.map(found => Sighting { found, advice: none })
  }

  coverage = Coverage(review)
  chosen = changes.choose(review, coverage, matches)
  sightings =
    matches.map(found => Sighting { found, advice: advice_for(review, coverage, chosen, found) })

  // No change goes unsaid, since each is the earliest in the match that it was chosen for.
  prove every cell, change in chosen { sightings[change.match_index].advises(cell, change.letter) }
  prove shows_all(sightings, chosen)
  prove every after: Grid {
    if are_safe_in(after, chosen, review) {
      follows_advice(after, review.grid, sightings) and is_repaired(after, review, sightings)
    }
  } by {
    changes_repair(after, review, coverage, matches, chosen, sightings)
  }

  sightings
}
