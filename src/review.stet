// Works out what the setter needs to know about her puzzle.
import ./grid { Grid }
import ./solver { Match }
import ./word_list { Entry, Word }

// Each match's `word` is an index into `words`.
pub data Review { words: List<Word>, matches: List<Match> }

// Returns each word once. The longest come first, since a dictionary finds so many short ones.
fn words_to_seek(grid: Grid, entries: [Entry]) -> List<Word> {
  longest_line = max(grid.height(), grid.width)
  var words = entries.map(entry => entry.word).filter(word => word.size <= longest_line)
  words.sort_by(word => (-word.size, word[..]))
  words.dedup()
  words
}

pub fn Review.new(grid: Grid, dictionary: [Entry]) -> Review {
  words = words_to_seek(grid, dictionary)
  Review { words, matches: solver.solve(grid, words) }
}
