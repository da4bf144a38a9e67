// Lists the places where a banned word is hidden, and says what to do about each.
import ./coverage { Coverage }
import ./review { Review }
import ./solver { Match, Place }

pub type Advice = inside(Match)

// There's no advice without intended words, since any cell might be needed.
pub data Finding { found: Match, advice: Advice? }

// A banned word that's inside an intended one, as in GRASS, doesn't keep a puzzle from passing.
pub fn Finding.is_excused(self) -> Bool { @advice is some(:inside(_)) }

// Returns the first match in each place of each banned word, in the table's order.
fn banned_places(review: Review) -> List<Match> {
  if review.banned.is_empty() { return [] }
  var places = List<Match>(), seen = Set<(Size, Place)>()
  for found in review.matches {
    if not review.banned.has(review.words[found.word]) { continue }
    if seen.has((found.word, found.place())) { continue }
    seen.add((found.word, found.place()))
    places.push(found)
  }

  places
}

fn advice_for(review: Review, coverage: Coverage, found: Match) -> Advice? {
  if review.intended.has(review.words[found.word]) { return none }
  :inside(try coverage.around(found))
}

pub fn find(review: Review) -> List<Finding> {
  places = banned_places(review)
  if places.is_empty() or review.intended.is_empty() {
    return places.map(found => Finding { found, advice: none })
  }

  coverage = Coverage(review)
  places.map(found => Finding { found, advice: advice_for(review, coverage, found) })
}
