// Lists the places where a banned word is hidden, and says what to do about each.
import ./changes { Change }
import ./coverage { Coverage }
import ./grid { Cell }
import ./review { Review }
import ./solver { Match, Place, have_same_cells }

pub type Advice = inside(Match) | change(Change) | no_filler | no_safe_change

// There's no advice without intended words, since any cell might be needed.
pub data Finding { found: Match, advice: Advice? }

// A banned word that's inside an intended one, as in GRASS, doesn't keep a puzzle from passing.
pub fn Finding.is_excused(self) -> Bool { @advice is some(:inside(_)) }

spec fn is_same_place(a: Match, b: Match) -> Bool { a.word == b.word and have_same_cells(a, b) }

// These are matches of banned words, with just one for each place of each.
spec fn lists_each_place_once(places: [Match], review: Review) -> Bool {
  every listed in places {
    review.matches.has(listed) and review.banned.has(review.words[listed.word])
  }
    and every found in review.matches {
      if review.banned.has(review.words[found.word]) {
        places.any(listed => is_same_place(listed, found))
      }
    }
    and every j in 0..places.size {
      every i in 0..j { not is_same_place(places[i], places[j]) }
    }
}

// Returns the first match in each place of each banned word, in the table's order.
fn banned_places(review: Review) -> List<Match> {
  claim lists_each_place_once(result, review)

  if review.banned.is_empty() { return [] }
  var places = List<Match>(), seen = Set<(Size, Place)>()
  for at, found in review.matches {
    invariant every listed in places {
      review.matches.has(listed) and review.banned.has(review.words[listed.word])
    }

    invariant every other: Match {
      seen.has((other.word, other.place())) == places.any(listed => is_same_place(listed, other))
    }

    invariant every i in 0..at {
      if review.banned.has(review.words[review.matches[i].word]) {
        places.any(listed => is_same_place(listed, review.matches[i]))
      }
    }

    invariant every j in 0..places.size {
      every i in 0..j { not is_same_place(places[i], places[j]) }
    }

    if not review.banned.has(review.words[found.word]) { continue }
    if seen.has((found.word, found.place())) { continue }
    seen.add((found.word, found.place()))
    places.push(found)
  }

  places
}

spec fn is_inside(inner: Match, outer: Match, review: Review) -> Bool {
  not review.intended.has(review.words[inner.word])
    and review.intended.has(review.words[outer.word])
    and every cell: Cell {
      if inner.covers(cell) { outer.covers(cell) }
    }
}

fn advice_for(
  review: Review,
  coverage: Coverage,
  chosen: Map<Cell, Change>,
  found: Match,
) -> Advice {
  proved require review.matches.has(found) and coverage.is_of(review)
  claim if result is :inside(outer) {
    review.matches.has(outer) and is_inside(found, outer, review)
  } else {
    not any outer in review.matches { is_inside(found, outer, review) }
  }

  proof solver.covers_its_ends(found, review.grid, review.words)
  is_intended = review.intended.has(review.words[found.word])
  if not is_intended and coverage.around(found) is some(outer) {
    proof solver.ends_give_all_cells(found, outer, review.grid, review.words)
    return :inside(outer)
  }

  cells = found.cells()
  own_changes = cells.filter_map(cell => chosen.get(cell))
  if own_changes.min_by(change => change.place) is some(earliest) { return :change(earliest) }
  if cells.any(cell => coverage.is_filler(cell)) { :no_safe_change } else { :no_filler }
}

pub fn find(review: Review) -> List<Finding> {
  claim lists_each_place_once(result.map(finding => finding.found), review)

  // A banned word is let off exactly when it isn't intended, and is all inside a word that is.
  claim every finding in result {
    finding.is_excused() == any outer in review.matches { is_inside(finding.found, outer, review) }
  }

  claim every finding in result {
    if finding.advice is some(:inside(outer)) {
      review.matches.has(outer) and is_inside(finding.found, outer, review)
    }
  }

  places = banned_places(review)
  if places.is_empty() or review.intended.is_empty() {
    return places.map(found => Finding { found, advice: none })
  }

  coverage = Coverage(review)
  chosen = changes.choose(review, coverage, places)
  places.map(found => Finding { found, advice: advice_for(review, coverage, chosen, found) })
}
