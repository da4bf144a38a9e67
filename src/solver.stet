// Finds every place in a grid where a word is hidden.
import ./grid { Cell, Direction, Grid }
import ./lines
import ./search { Searcher }
import ./word_list { Word }

// `word` is an index into the words that were searched for.
pub data Match { word: Size, start: Cell, end: Cell, direction: Direction }

pub spec fn Match.is_real(self, grid: Grid, words: [Word]) -> Bool {
  @word < words.size
    and grid.spells(words[@word], @start, @direction)
    and @end.is_steps_from(@start, @direction, words[@word].size - 1)
}

pub spec fn Match.size(self) -> Int {
  max(
    max(@end.row - @start.row, @start.row - @end.row),
    max(@end.column - @start.column, @start.column - @end.column),
  ) + 1
}

pub spec fn Match.covers(self, cell: Cell) -> Bool { cell.is_on_run(@start, @direction, @size()) }

pub proof fn size_is_the_words(found: Match, grid: Grid, words: [Word]) {
  require found.is_real(grid, words)
  claim found.size() == words[found.word].size
}

// Returns the cells from the start to the end.
pub fn Match.cells(self) -> List<Cell> {
  claim every cell: Cell { result.has(cell) == @covers(cell) }

  List.filled_by(@start.steps_to(@end) + 1, k => @start.moved(@direction, k))
}

pub fn Match.has_cell(self, cell: Cell) -> Bool {
  claim result == @covers(cell)

  steps = @start.steps_to(cell)
  prove if @start.moved(@direction, steps) == cell { cell.is_steps_from(@start, @direction, steps) }
  steps <= @start.steps_to(@end) and @start.moved(@direction, steps) == cell
}

// A palindrome or a single letter is read from the same cells in several directions, but that's
// still one place.
pub spec fn have_same_cells(a: Match, b: Match) -> Bool {
  (a.start == b.start and a.end == b.end) or (a.start == b.end and a.end == b.start)
}

// The rows and columns of a match's two ends, whichever of them it's read from.
pub type Place = ((Int, Int), (Int, Int))

pub fn Match.place(self) -> Place {
  start = (@start.row, @start.column)
  end = (@end.row, @end.column)
  if start <= end { (start, end) } else { (end, start) }
}

// No two matches have the same letters, start cell and direction.
pub spec fn has_no_repeats(matches: [Match], words: [Word]) -> Bool {
  every i in 0..matches.size {
    every j in 0..i {
      words.get(matches[i].word) != words.get(matches[j].word)
        or matches[i].start != matches[j].start
        or matches[i].direction != matches[j].direction
    }
  }
}

// Of two matches of one word, this one is listed first: by row, then column, then direction.
pub spec fn Match.is_placed_before(self, other: Match) -> Bool {
  if @start.row != other.start.row { return @start.row < other.start.row }
  if @start.column != other.start.column { return @start.column < other.start.column }
  Int(@direction) < Int(other.direction)
}

pub spec fn are_in_order(matches: [Match]) -> Bool {
  every j in 0..matches.size {
    every i in 0..j {
      matches[i].word < matches[j].word
        or (matches[i].word == matches[j].word and matches[i].is_placed_before(matches[j]))
    }
  }
}

// There's a match for every place where one of the words can be read in this direction.
pub spec fn has_all_along(
  matches: [Match],
  grid: Grid,
  words: [Word],
  direction: Direction,
) -> Bool {
  every index, word in words {
    every start: Cell {
      if grid.spells(word, start, direction) {
        any found in matches {
          found.word == index and found.start == start and found.direction == direction
        }
      }
    }
  }
}

spec fn is_complete_along(grid: Grid, searcher: Searcher, direction: Direction) -> Bool {
  if lines.join(grid, direction) returns joined { searcher.is_complete_on(joined.text) }
}

// Whether the text search overlooks nothing in this grid's eight texts.
pub spec fn search_is_complete(grid: Grid, words: [Word]) -> Bool {
  if Searcher(words) returns searcher {
    every direction: Direction { is_complete_along(grid, searcher, direction) }
  }
}

fn matches_along(grid: Grid, searcher: Searcher, direction: Direction) -> List<Match> {
  claim every found in result { found.is_real(grid, searcher.words) }
  claim if is_complete_along(grid, searcher, direction) {
    has_all_along(result, grid, searcher.words, direction)
  }

  joined = lines.join(grid, direction)
  hits = searcher.hits(joined.text)
  var matches = List<Match>()
  for done, hit in hits {
    invariant matches.size == done
    invariant every i in 0..done {
      matches[i].word == hits[i].word
        and joined.cells[hits[i].at] == matches[i].start
        and matches[i].direction == direction
    }

    word = searcher.words[hit.word]
    proof lines.match_maps_back(joined, grid, direction, word, hit.at)
    start = joined.cells[hit.at] else panic("no word has a separator")
    end = joined.cells[hit.at + word.size - 1] else panic("no word has a separator")
    matches.push(Match { word: hit.word, start, end, direction })
  }

  // Each hit became a match, and every hidden word is in the text for the search to hit.
  prove every word in searcher.words {
    every start: Cell {
      if grid.spells(word, start, direction) { joined.has_word_at(word, start) }
    }
  } by {
    lines.hidden_word_is_in_text(joined, grid, direction, word, start)
  }

  matches
}

fn Match.key(self) -> (Int, Int, Int, Int) { (@word, @start.row, @start.column, Int(@direction)) }

// Returns the matches in order of their word, then their start cell, and then their direction.
pub fn solve(grid: Grid, words: [Word]) -> List<Match> {
  proved require words.all_distinct(word => word)
  claim if succeeds {
    every found in result { found.is_real(grid, words) }
  }

  claim if succeeds { has_no_repeats(result, words) and are_in_order(result) }

  // No hidden word is overlooked, in any direction, unless the text search overlooks it.
  claim if succeeds and search_is_complete(grid, words) {
    every direction: Direction { has_all_along(result, grid, words, direction) }
  }

  tested claim search_is_complete(grid, words)

  // It only fails if there are too many words for the search.
  claim if Searcher(words) succeeds { succeeds }

  searcher = Searcher(words)
  var matches = List<Match>()
  for direction in Direction.all { matches.append(matches_along(grid, searcher, direction)) }
  matches.sort_by(found => found.key())
  for i in 1..matches.size {
    if matches[i - 1].key() >= matches[i].key() { panic("the search found a match twice") }
  }

  matches
}

// Matches are straight, so one that has both ends of another has the cells between them too.
pub proof fn ends_give_all_cells(inner: Match, outer: Match, grid: Grid, words: [Word]) {
  require inner.is_real(grid, words) and outer.covers(inner.start) and outer.covers(inner.end)
  claim every cell: Cell {
    if inner.covers(cell) { outer.covers(cell) }
  }

  // The inner match runs along the outer one, forwards from its a-th cell or backwards.
  prove every a in 0..outer.size() {
    every b in 0..outer.size() {
      every k in 0..inner.size() {
        every cell: Cell {
          if inner.start.is_steps_from(outer.start, outer.direction, a)
              and inner.end.is_steps_from(outer.start, outer.direction, b)
              and cell.is_steps_from(inner.start, inner.direction, k) {
            k <= max(b - a, a - b)
              and cell.is_steps_from(
                outer.start,
                outer.direction,
                if a <= b { a + k } else { a - k },
              )
          }
        }
      }
    }
  }
}

pub proof fn covers_its_ends(found: Match, grid: Grid, words: [Word]) {
  require found.is_real(grid, words)
  claim found.covers(found.start) and found.covers(found.end)
}

spec fn is_grouped(matches: [Match]) -> Bool {
  every j in 0..matches.size {
    every i in 0..j { matches[i].word <= matches[j].word }
  }
}

// When matches are in order of their words, each run of them is all the matches of one word.
pub proof fn runs_are_words(matches: [Match]) {
  require is_grouped(matches)

  spec runs = matches.chunks_by(found => found.word)
  claim every run in runs { run == matches.filter(found => found.word == run[0].word) }
  claim every found in matches { runs.any(run => run[0].word == found.word) }
  claim every run in runs { matches.has(run[0]) }
  claim runs.all_distinct(run => run[0].word)

  if matches.size > 0 {
    size = runs[0].size
    first = matches[..size]
    rest = matches[size..]
    word = matches[0].word
    prove identical(runs, [first] + rest.chunks_by(found => found.word))
    prove every found in rest { found.word > word }
    runs_are_words(rest)
    prove first == matches.filter(found => found.word == word) by {
      filter_all(first, found => found.word == word)
    }

    prove every run in rest.chunks_by(found => found.word) {
      run == matches.filter(found => found.word == run[0].word)
    } by {
      filter_none(first, found => found.word == run[0].word)
    }
  }
}
