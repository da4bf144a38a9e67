// Lists the places where a banned word is hidden, and says what to do about each.
import ./changes { Change }
import ./coverage { Coverage }
import ./grid { Cell }
import ./review { Review }
import ./solver { Match, Place }

pub type Advice = inside(Match) | change(Change) | no_filler | no_safe_change

// There's no advice without intended words, since any cell might be needed.
pub data Finding { found: Match, advice: Advice? }

// A banned word that's inside an intended one, as in GRASS, doesn't keep a puzzle from passing.
pub fn Finding.is_excused(self) -> Bool { @advice is some(:inside(_)) }

// Returns the first match in each place of each banned word, in the table's order.
fn banned_places(review: Review) -> List<Match> {
  if review.banned.is_empty() { return [] }
  var places = List<Match>(), seen = Set<(Size, Place)>()
  for found in review.matches {
    if not review.banned.has(review.words[found.word]) { continue }
    if seen.has((found.word, found.place())) { continue }
    seen.add((found.word, found.place()))
    places.push(found)
  }

  places
}

fn advice_for(
  review: Review,
  coverage: Coverage,
  chosen: Map<Cell, Change>,
  found: Match,
) -> Advice {
  is_intended = review.intended.has(review.words[found.word])
  if not is_intended and coverage.around(found) is some(outer) { return :inside(outer) }

  cells = found.cells()
  own_changes = cells.filter_map(cell => chosen.get(cell))
  if own_changes.min_by(change => change.place) is some(earliest) { return :change(earliest) }
  if cells.any(cell => coverage.is_filler(cell)) { :no_safe_change } else { :no_filler }
}

pub fn find(review: Review) -> List<Finding> {
  places = banned_places(review)
  if places.is_empty() or review.intended.is_empty() {
    return places.map(found => Finding { found, advice: none })
  }

  coverage = Coverage(review)
  chosen = changes.choose(review, coverage, places)
  places.map(found => Finding { found, advice: advice_for(review, coverage, chosen, found) })
}
