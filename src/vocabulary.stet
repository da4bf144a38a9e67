// Chooses the words to search for, and the order that they are reported in.
part proofs/vocabulary

import ./grid { Cell, Direction, Grid }
import ./word_list { Word }

// The longest words come first, since a dictionary finds so many short ones.
spec fn is_listed_before(a: [Char], b: [Char]) -> Bool {
  opaque
  a.size > b.size or (a.size == b.size and a < b)
}

pub spec fn are_in_order(words: [Word]) -> Bool {
  every j in 0..words.size {
    every i in 0..j { is_listed_before(words[i], words[j]) }
  }
}

fn in_order_once_each(take words: List<Word>) -> List<Word> {
  claim are_in_order(result) and result.all_distinct(word => word)
  claim every word: Word { result.has(word) == (old words).has(word) }

  words.sort_by(word => (-word.size, word[..]))
  prove every i in 1..words.size { not is_listed_before(words[i], words[i - 1]) }
  words.dedup()
  proof neighbors_give_order(words)
  words
}

// A word that's longer than every line is left out, which keeps the search's tables small.
pub fn words_to_seek(grid: Grid, listed: [Word]) -> List<Word> {
  claim are_in_order(result) and result.all_distinct(word => word)
  claim every word in result { listed.has(word) }
  claim every word in listed { result.has(word) or not grid.hides(word) }

  // A hidden word's first and last letters are both in the grid, so it fits in a line.
  prove every word in listed {
    if grid.hides(word) { word.size <= max(grid.height(), grid.width) }
  }

  longest_line = max(grid.height(), grid.width)
  in_order_once_each(listed.filter(word => word.size <= longest_line))
}
