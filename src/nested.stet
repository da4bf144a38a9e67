// Finds the intended words that have no place of their own, as RAIN hasn't if it's only in RAINBOW.
import ./coverage { Coverage }
import ./review { Review }
import ./solver { Match }

pub data Nested { inner: Match, outer: Match }

// Returns them in the table's order, each with the first match that it's inside.
pub fn find(review: Review) -> List<Nested> {
  var firsts = List<Match>(), singles = List<Match>()
  for same_word in review.matches.chunks_by(found => found.word) {
    first = same_word[0]
    if not review.intended.has(review.words[first.word]) { continue }
    firsts.push(first)
    if same_word.all(found => found.place() == first.place()) { singles.push(first) }
  }

  // A word that's in one match of another is in all of them. So if it has a single place, the
  // other's first match has it, and there's no need to index what may be millions more.
  coverage = Coverage.of(firsts)
  singles.filter_map(inner => coverage.around(inner).map(outer => Nested { inner, outer }))
}
