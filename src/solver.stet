// Finds every place in a grid where a word is hidden.
import ./grid { Cell, Direction, Grid }
import ./lines
import ./search { Searcher }
import ./word_list { Word }

// `word` is an index into the words that were searched for.
pub data Match { word: Size, start: Cell, end: Cell, direction: Direction }

pub spec fn Match.is_real(self, grid: Grid, words: [Word]) -> Bool {
  @word < words.size
    and grid.spells(words[@word], @start, @direction)
    and @end.is_steps_from(@start, @direction, words[@word].size - 1)
}

// No two matches have the same letters, start cell and direction.
pub spec fn has_no_repeats(matches: [Match], words: [Word]) -> Bool {
  every i in 0..matches.size {
    every j in 0..i {
      words.get(matches[i].word) != words.get(matches[j].word)
        or matches[i].start != matches[j].start
        or matches[i].direction != matches[j].direction
    }
  }
}

fn matches_along(grid: Grid, searcher: Searcher, direction: Direction) -> List<Match> {
  claim every found in result { found.is_real(grid, searcher.words) }

  joined = lines.join(grid, direction)
  var matches = List<Match>()
  for hit in searcher.hits(joined.text) {
    word = searcher.words[hit.word]
    proof lines.match_maps_back(joined, grid, direction, word, hit.at)
    start = joined.cells[hit.at] else panic("no word has a separator")
    end = joined.cells[hit.at + word.size - 1] else panic("no word has a separator")
    matches.push(Match { word: hit.word, start, end, direction })
  }

  matches
}

fn Match.key(self) -> (Int, Int, Int, Int) { (@word, @start.row, @start.column, Int(@direction)) }

// Returns the matches in order of their word, then their start cell, and then their direction.
pub fn solve(grid: Grid, words: [Word]) -> List<Match> {
  proved require words.all_distinct(word => word)
  claim if succeeds {
    every found in result { found.is_real(grid, words) }
  }

  claim if succeeds { has_no_repeats(result, words) }

  searcher = Searcher(words)
  var matches = List<Match>()
  for direction in Direction.all { matches.append(matches_along(grid, searcher, direction)) }
  matches.sort_by(found => found.key())
  for i in 1..matches.size {
    if matches[i - 1].key() >= matches[i].key() { panic("the search found a match twice") }
  }

  matches
}
