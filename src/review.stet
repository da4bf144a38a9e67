// Searches a puzzle for the words of the setter's lists. The report's sections all start from this.
part proofs/review

import ./geometry { Match }
import ./grid { Cell, Direction, Grid }
import ./solver
import ./vocabulary
import ./word_list { Entry, Word }

// Each match's `word` is an index into `words`.
pub type Review {
  pub readonly grid: Grid,
  pub readonly words: List<Word>,
  pub readonly matches: List<Match>,
  pub readonly intended: Set<Word>,
  pub readonly banned: Set<Word>,
  shortest: Int,  // This is private, since nothing but the table may depend on it.
}
  claim every found in @matches { found.is_real(@grid, @words) }
  claim @words.all_distinct(word => word) and solver.has_no_repeats(@matches, @words)
  // The matches are in the report's order, so those of one word are next to each other.
  claim vocabulary.are_in_order(@words) and solver.are_in_order(@matches)

// The claims are stated with these two, and the code calls `is_intended` and `is_banned`.
pub spec fn Review.intends(self, found: Match) -> Bool { @intended.has(@words[found.word]) }
pub spec fn Review.bans(self, found: Match) -> Bool { @banned.has(@words[found.word]) }

pub inline fn Review.is_intended(self, found: Match) -> Bool {
  claim result == @intends(found)

  @intended.has(@words[found.word])
}

pub inline fn Review.is_banned(self, found: Match) -> Bool {
  claim result == @bans(found)

  @banned.has(@words[found.word])
}

fn spellings_of(entries: [Entry]) -> List<Word> {
  claim every word in result { entries.any(entry => entry.has_spelling(word)) }
  claim every entry in entries {
    every word: Word {
      if entry.has_spelling(word) { result.has(word) }
    }
  }

  entries.flat_map(entry => entry.spellings())
}

// Returns the dictionary's spellings that are long enough, and all those of the other entries.
fn words_that_count(dictionary: [Entry], others: [Entry], shortest: Int) -> List<Word> {
  claim every word: Word {
    result.has(word)
      == (others.any(entry => entry.has_spelling(word))
        or (word.size >= shortest and dictionary.any(entry => entry.has_spelling(word))))
  }

  var words = spellings_of(dictionary)
  words.retain(word => word.size >= shortest)
  words.append(spellings_of(others))
  words
}

// There's a match for every place where this word can be read.
pub spec fn Review.reports_all(self, grid: Grid, word: Word) -> Bool {
  every start: Cell {
    every direction: Direction {
      if grid.spells(word, start, direction) {
        any found in @matches {
          @words.get(found.word) == word and found.start == start and found.direction == direction
        }
      }
    }
  }
}

// The intended and the banned words are searched for too, whether or not the dictionary has them,
// and however short they are.
pub fn Review.new(
  grid: Grid,
  dictionary: [Entry],
  intended: [Entry],
  banned: [Entry] = [],
  shortest: Int = 1,
) -> Review {
  claim if succeeds {
    every found in result.matches { found.is_real(grid, result.words) }
  }

  claim if succeeds { result.grid == grid and result.shortest == shortest }

  // No rude word goes to print unseen: wherever an intended or a banned word is hidden, in either
  // spelling, it has a match. So does a dictionary's word, if it's long enough.
  claim if succeeds and solver.search_is_complete(grid, result.words) {
    every entry in intended + banned {
      every word: Word {
        if entry.has_spelling(word) { result.reports_all(grid, word) }
      }
    }
  }

  claim if succeeds and solver.search_is_complete(grid, result.words) {
    every entry in dictionary {
      every word: Word {
        if entry.has_spelling(word) and word.size >= shortest { result.reports_all(grid, word) }
      }
    }
  }

  claim if succeeds {
    every word: Word {
      result.intended.has(word) == intended.any(entry => entry.has_spelling(word))
        and result.banned.has(word) == banned.any(entry => entry.has_spelling(word))
    }
  }

  // Only words from the lists are reported, and no short one that's only in the dictionary.
  claim if succeeds {
    every word in result.words {
      (intended + banned).any(entry => entry.has_spelling(word))
        or (word.size >= shortest and dictionary.any(entry => entry.has_spelling(word)))
    }
  }

  words = vocabulary.words_to_seek(grid, words_that_count(dictionary, intended + banned, shortest))
  matches = solver.solve(grid, words)
  Review {
    grid,
    words,
    matches,
    intended: Set.of(spellings_of(intended)),
    banned: Set.of(spellings_of(banned)),
    shortest,
  }
}

// The longest words come first, so the table is the start of the matches, and needs no copy.
pub fn Review.table_matches(self) -> [Match] {
  claim result == @matches.filter(found => @words[found.word].size >= @shortest)

  proof vocabulary.longest_come_first(@words)
  count = @matches.partition_point(found => @words[found.word].size >= @shortest)
  @matches[..count]
}
