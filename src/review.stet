// Works out what the setter needs to know about her puzzle.
part proofs/review

import ./geometry { Match }
import ./grid { Cell, Direction, Grid }
import ./solver
import ./vocabulary
import ./word_list { Entry, Word }

// Each match's `word` is an index into `words`.
pub type Review {
  pub readonly grid: Grid,
  pub readonly words: List<Word>,
  pub readonly matches: List<Match>,
  pub readonly intended: Set<Word>,
  pub readonly banned: Set<Word>,
  pub readonly missing: List<Entry>,
  pub readonly unchecked: List<Entry>,
  shortest: Int,  // This is private, since nothing but the table may depend on it.
}
  claim every found in @matches { found.is_real(@grid, @words) }
  claim @words.all_distinct(word => word) and solver.has_no_repeats(@matches, @words)
  // The matches are in the report's order, so those of one word are next to each other.
  claim vocabulary.are_in_order(@words) and solver.are_in_order(@matches)
  claim @missing.all_distinct(entry => entry.word)
  claim @unchecked.all_distinct(entry => entry.word)

// The claims are stated with these two, and the code calls `is_intended` and `is_banned`.
pub spec fn Review.intends(self, found: Match) -> Bool { @intended.has(@words[found.word]) }
pub spec fn Review.bans(self, found: Match) -> Bool { @banned.has(@words[found.word]) }

pub fn Review.is_intended(self, found: Match) -> Bool {
  claim result == @intends(found)

  @intended.has(@words[found.word])
}

pub fn Review.is_banned(self, found: Match) -> Bool {
  claim result == @bans(found)

  @banned.has(@words[found.word])
}

fn spellings_of(entries: [Entry]) -> List<Word> {
  claim every word in result { entries.any(entry => entry.has_spelling(word)) }
  claim every entry in entries {
    every word: Word {
      if entry.has_spelling(word) { result.has(word) }
    }
  }

  entries.flat_map(entry => entry.spellings())
}

// Returns the dictionary's spellings that are long enough, and all those of the other entries.
fn words_that_count(dictionary: [Entry], others: [Entry], shortest: Int) -> List<Word> {
  claim every word: Word {
    result.has(word)
      == (others.any(entry => entry.has_spelling(word))
        or (word.size >= shortest and dictionary.any(entry => entry.has_spelling(word))))
  }

  var words = spellings_of(dictionary)
  words.retain(word => word.size >= shortest)
  words.append(spellings_of(others))
  words
}

// Returns the first entry for each intended word that has no match in either spelling.
fn missing_entries(intended: [Entry], words: [Word], matches: [Match]) -> List<Entry> {
  require every found in matches { found.word < words.size }
  claim result.all_distinct(entry => entry.word)
  claim every entry in result {
    intended.has(entry) and not matches.any(found => entry.has_spelling(words[found.word]))
  }

  claim every entry in intended {
    result.any(listed => listed.word == entry.word)
      or matches.any(found => entry.has_spelling(words[found.word]))
  }

  var found_words = Set<Word>()
  for at, found in matches {
    invariant every word in found_words { matches.any(other => words[other.word] == word) }
    invariant every i in 0..at { found_words.has(words[matches[i].word]) }

    found_words.add(words[found.word])
  }

  word_list.once_each(
    intended.filter(entry => not entry.spellings().any(word => found_words.has(word)))
  )
}

// Returns the first entry for each banned word that no grid could hold.
fn unchecked_entries(banned: [Entry]) -> List<Entry> {
  claim result.all_distinct(entry => entry.word)
  claim every entry in result { banned.has(entry) and not entry.is_all_letters() }
  claim every entry in banned {
    entry.is_all_letters() or result.any(listed => listed.word == entry.word)
  }

  word_list.once_each(banned.filter(entry => not entry.is_all_letters()))
}

// There's a match for every place where this word can be read.
pub spec fn Review.reports_all(self, grid: Grid, word: Word) -> Bool {
  every start: Cell {
    every direction: Direction {
      if grid.spells(word, start, direction) {
        any found in @matches {
          @words.get(found.word) == word and found.start == start and found.direction == direction
        }
      }
    }
  }
}

// The intended and the banned words are searched for too, whether or not the dictionary has them,
// and however short they are.
pub fn Review.new(
  grid: Grid,
  dictionary: [Entry],
  intended: [Entry],
  banned: [Entry] = [],
  shortest: Int = 1,
) -> Review {
  claim if succeeds {
    every found in result.matches { found.is_real(grid, result.words) }
  }

  claim if succeeds { result.grid == grid and result.shortest == shortest }

  // No puzzle passes with an intended word left out: unless it's listed as missing, it's there.
  claim if succeeds {
    every entry in intended {
      result.missing.any(listed => listed.word == entry.word) or any found in result.matches {
        word = result.words[found.word]
        entry.has_spelling(word) and grid.spells(word, found.start, found.direction)
      }
    }
  }

  // No rude word goes to print unseen: wherever an intended or a banned word is hidden, in either
  // spelling, it has a match. So does a dictionary's word, if it's long enough.
  claim if succeeds and solver.search_is_complete(grid, result.words) {
    every entry in intended + banned {
      every word: Word {
        if entry.has_spelling(word) { result.reports_all(grid, word) }
      }
    }
  }

  claim if succeeds and solver.search_is_complete(grid, result.words) {
    every entry in dictionary {
      every word: Word {
        if entry.has_spelling(word) and word.size >= shortest { result.reports_all(grid, word) }
      }
    }
  }

  // The setter is never told that a word is missing when it's there, or when she didn't intend it.
  claim if succeeds and solver.search_is_complete(grid, result.words) {
    every entry in result.missing {
      every word: Word {
        if entry.has_spelling(word) { not grid.hides(word) }
      }
    }
  }

  claim if succeeds {
    every entry in result.missing { intended.has(entry) }
  }

  claim if succeeds {
    every word: Word {
      result.intended.has(word) == intended.any(entry => entry.has_spelling(word))
        and result.banned.has(word) == banned.any(entry => entry.has_spelling(word))
    }
  }

  // The setter is told of each banned entry that can't be checked, and of no other.
  claim if succeeds {
    every entry in banned {
      entry.is_all_letters() or result.unchecked.any(listed => listed.word == entry.word)
    } and every entry in result.unchecked { banned.has(entry) and not entry.is_all_letters() }
  }

  // Only words from the lists are reported, and no short one that's only in the dictionary.
  claim if succeeds {
    every word in result.words {
      (intended + banned).any(entry => entry.has_spelling(word))
        or (word.size >= shortest and dictionary.any(entry => entry.has_spelling(word)))
    }
  }

  words = vocabulary.words_to_seek(grid, words_that_count(dictionary, intended + banned, shortest))
  matches = solver.solve(grid, words)
  missing = missing_entries(intended, words, matches)
  Review {
    grid,
    words,
    matches,
    intended: Set.of(spellings_of(intended)),
    banned: Set.of(spellings_of(banned)),
    missing,
    unchecked: unchecked_entries(banned),
    shortest,
  }
}

// The longest words come first, so the table is the start of the matches, and needs no copy.
pub fn Review.table_matches(self) -> [Match] {
  claim result == @matches.filter(found => @words[found.word].size >= @shortest)

  proof vocabulary.longest_come_first(@words)
  count = @matches.partition_point(found => @words[found.word].size >= @shortest)
  @matches[..count]
}
