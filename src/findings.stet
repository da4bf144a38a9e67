// Lists the places where a banned word is hidden.
import ./review { Review }
import ./solver { Match, Place }

// Returns the first match in each place of each banned word, in the table's order.
pub fn banned_places(review: Review) -> List<Match> {
  if review.banned.is_empty() { return [] }
  var places = List<Match>(), seen = Set<(Size, Place)>()
  for found in review.matches {
    if not review.banned.has(review.words[found.word]) { continue }
    if seen.has((found.word, found.place())) { continue }
    seen.add((found.word, found.place()))
    places.push(found)
  }

  places
}
