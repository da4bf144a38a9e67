// Finds the intended words that have no place of their own, as RAIN hasn't if it's only in RAINBOW.
part proofs/nested

import ./cell_index { CellIndex, is_around }
import ./geometry { Match, have_same_cells }
import ./grid { Cell, Direction, Grid }
import ./review { Review, runs_are_words }

pub data Nested { inner: Match, outer: Match }

spec fn has_one_place(found: Match, review: Review) -> Bool {
  every other in review.matches {
    if other.word == found.word { have_same_cells(other, found) }
  }
}

spec fn is_only_inside(inner: Match, outer: Match, review: Review) -> Bool {
  review.matches.has(inner)
    and review.matches.has(outer)
    and review.intends(inner)
    and review.intends(outer)
    and inner.word != outer.word
    and has_one_place(inner, review)
    and inner.lies_within(outer)
}

// Returns them in the review's order, each with the first match that it's inside.
pub fn find(review: Review) -> List<Nested> {
  claim every pair in result { is_only_inside(pair.inner, pair.outer, review) }

  // No word goes to print without a place of its own. `Review.new` claims when a review has all of
  // a word's matches.
  claim every inner in review.matches {
    every outer in review.matches {
      if is_only_inside(inner, outer, review)
          and review.reports_all(review.grid, review.words[inner.word]) {
        result.any(pair => pair.inner.word == inner.word)
      }
    }
  }

  proof runs_are_words(review.matches)
  var firsts = List<Match>(), singles = List<Match>()
  runs = review.matches.chunks_by(found => found.word)
  for at, same_word in runs {
    invariant every found in firsts { review.matches.has(found) and review.intends(found) }
    invariant every found in singles {
      review.matches.has(found) and review.intends(found) and has_one_place(found, review)
    }

    invariant every i in 0..at {
      if review.intends(runs[i][0]) {
        firsts.has(runs[i][0]) and if has_one_place(runs[i][0], review) { singles.has(runs[i][0]) }
      }
    }

    first = same_word[0]
    if not review.is_intended(first) { continue }
    firsts.push(first)
    if same_word.all(found => found.place() == first.place()) { singles.push(first) }
  }

  // A word that's in one match of another is in all of them. So if it has a single place, the
  // other's first match has it, and there's no need to index what may be millions more.
  index = CellIndex(firsts)
  pairs = singles.filter_map(inner => index.around(inner).map(outer => Nested { inner, outer }))
  prove every pair in pairs { is_only_inside(pair.inner, pair.outer, review) } by {
    geometry.ends_give_all_cells(pair.inner, pair.outer, review.grid, review.words)
  }

  proof first_matches_are_enough(index.matches, singles, review)
  pairs
}
