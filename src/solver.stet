// Finds every match of some words in a grid.
import ./geometry { Match }
import ./grid { Cell, Direction, Grid }
import ./lines
import ./search { Searcher }
import ./word_list { Word }

// No two matches have the same letters, start cell and direction.
pub spec fn has_no_repeats(matches: [Match], words: [Word]) -> Bool {
  every i in 0..matches.size {
    every j in 0..i {
      words.get(matches[i].word) != words.get(matches[j].word)
        or matches[i].start != matches[j].start
        or matches[i].direction != matches[j].direction
    }
  }
}

// Of two matches of one word, `a` is listed first: by row, then column, then direction.
spec fn is_listed_before(a: Match, b: Match) -> Bool {
  if a.start.row != b.start.row { return a.start.row < b.start.row }
  if a.start.column != b.start.column { return a.start.column < b.start.column }
  Int(a.direction) < Int(b.direction)
}

pub spec fn are_in_order(matches: [Match]) -> Bool {
  every j in 0..matches.size {
    every i in 0..j {
      matches[i].word < matches[j].word
        or (matches[i].word == matches[j].word and is_listed_before(matches[i], matches[j]))
    }
  }
}

// There's a match for every place where one of the words can be read in this direction.
pub spec fn has_all_along(
  matches: [Match],
  grid: Grid,
  words: [Word],
  direction: Direction,
) -> Bool {
  every index, word in words {
    every start: Cell {
      if grid.spells(word, start, direction) {
        any found in matches {
          found.word == index and found.start == start and found.direction == direction
        }
      }
    }
  }
}

spec fn is_complete_along(grid: Grid, searcher: Searcher, direction: Direction) -> Bool {
  if lines.join(grid, direction) returns joined { searcher.is_complete_on(joined.text) }
}

// Whether the text search overlooks nothing in this grid's eight texts.
pub spec fn search_is_complete(grid: Grid, words: [Word]) -> Bool {
  if Searcher(words) returns searcher {
    every direction: Direction { is_complete_along(grid, searcher, direction) }
  }
}

fn matches_along(grid: Grid, searcher: Searcher, direction: Direction) -> List<Match> {
  claim every found in result { found.is_real(grid, searcher.words) }
  claim if is_complete_along(grid, searcher, direction) {
    has_all_along(result, grid, searcher.words, direction)
  }

  joined = lines.join(grid, direction)
  hits = searcher.hits(joined.text)
  var matches = List<Match>()
  for done, hit in hits {
    invariant matches.size == done
    invariant every i in 0..done {
      matches[i].word == hits[i].word
        and joined.cells[hits[i].at] == matches[i].start
        and matches[i].direction == direction
    }

    word = searcher.words[hit.word]
    proof lines.match_maps_back(joined, grid, direction, word, hit.at)
    start = joined.cells[hit.at] else panic("no word has a separator")
    end = joined.cells[hit.at + word.size - 1] else panic("no word has a separator")
    matches.push(Match { word: hit.word, start, end, direction })
  }

  // Each hit became a match, and every hidden word is in the text for the search to hit.
  prove every word in searcher.words {
    every start: Cell {
      if grid.spells(word, start, direction) { joined.has_word_at(word, start) }
    }
  } by {
    lines.hidden_word_is_in_text(joined, grid, direction, word, start)
  }

  matches
}

fn sort_key(found: Match) -> (Int, Int, Int, Int) {
  (found.word, found.start.row, found.start.column, Int(found.direction))
}

// Returns the matches in order of their word, then their start cell, and then their direction.
pub fn solve(grid: Grid, words: [Word]) -> List<Match> {
  proved require words.all_distinct(word => word)
  claim if succeeds {
    every found in result { found.is_real(grid, words) }
  }

  claim if succeeds { has_no_repeats(result, words) and are_in_order(result) }

  // No hidden word is overlooked, in any direction, unless the text search overlooks it.
  claim if succeeds and search_is_complete(grid, words) {
    every direction: Direction { has_all_along(result, grid, words, direction) }
  }

  tested claim search_is_complete(grid, words)

  // It only fails if there are too many words for the search.
  claim if Searcher(words) succeeds { succeeds }

  searcher = Searcher(words)
  var matches = List<Match>()
  for direction in Direction.all { matches.append(matches_along(grid, searcher, direction)) }
  matches.sort_by(found => sort_key(found))
  for i in 1..matches.size {
    if sort_key(matches[i - 1]) >= sort_key(matches[i]) { panic("the search found a match twice") }
  }

  matches
}
