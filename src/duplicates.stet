// Finds the intended words that someone doing the puzzle could circle in more than one place.
part proofs/duplicates

import ./geometry { Match, Place, have_same_cells }
import ./review { Review, runs_are_words }
import ./word_list { Word }

pub data Duplicate { word: Word, place_count: Int }

// Counts the matches that aren't in the same cells as an earlier one.
spec fn place_count(matches: [Match]) -> Int {
  last = matches.last() else return 0
  earlier = matches[..matches.size - 1]
  place_count(earlier) + if earlier.any(other => have_same_cells(other, last)) { 0 } else { 1 }
}

spec fn places_of(review: Review, index: Int) -> Int {
  place_count(review.matches.filter(found => found.word == index))
}

fn count_places(matches: [Match]) -> Int {
  claim result == place_count(matches)

  var places = Set<Place>()
  for at, found in matches {
    // The set has one item for each place so far, whichever end it was read from.
    invariant places.size == place_count(matches[..at])
    invariant every other: Match {
      places.has(other.place()) == matches[..at].any(seen => have_same_cells(seen, other))
    }

    places.add(found.place())
  }

  places.size
}

pub fn find(review: Review) -> List<Duplicate> {
  // Each is an intended word that has several places, and its count is exact.
  claim every duplicate in result {
    review.intended.has(duplicate.word)
      and duplicate.place_count > 1
      and any index, word in review.words {
        word == duplicate.word and duplicate.place_count == places_of(review, index)
      }
  }

  // No second answer goes unseen: an intended word in two sets of cells is always listed.
  claim every a in review.matches {
    every b in review.matches {
      if a.word == b.word and review.intends(a) and not have_same_cells(a, b) {
        result.any(duplicate => duplicate.word == review.words[a.word])
      }
    }
  }

  proof runs_are_words(review.matches)
  var duplicates = List<Duplicate>()
  runs = review.matches.chunks_by(found => found.word)
  for at, same_word in runs {
    invariant every duplicate in duplicates {
      review.intended.has(duplicate.word)
        and duplicate.place_count > 1
        and any index, word in review.words {
          word == duplicate.word and duplicate.place_count == places_of(review, index)
        }
    }

    invariant every i in 0..at {
      if review.intends(runs[i][0]) and places_of(review, runs[i][0].word) > 1 {
        duplicates.any(duplicate => duplicate.word == review.words[runs[i][0].word])
      }
    }

    first = same_word[0]
    if not review.is_intended(first) { continue }
    count = count_places(same_word)
    if count > 1 {
      duplicates.push(Duplicate { word: review.words[first.word], place_count: count })
    }
  }

  prove every a in review.matches {
    every b in review.matches {
      if a.word == b.word and not have_same_cells(a, b) { places_of(review, a.word) > 1 }
    }
  } by {
    two_places_are_counted(review.matches.filter(found => found.word == a.word))
  }

  duplicates
}
