import random

fn hits_of(words: [Str], text: Str) -> List<(Size, Size)> {
  searcher = Searcher(words.map(word => word.char_list()))
  searcher.hits(text.char_list()).map(hit => (hit.at, hit.word)).sorted()
}

test "words are found where they overlap, and inside each other" {
  expect hits_of(["he", "she", "hers", "e"], "ushers") == [(1, 1), (2, 0), (2, 2), (3, 3)]
  expect hits_of(["aa"], "aaaa") == [(0, 0), (1, 0), (2, 0)]
}

test "offsets count characters, however many bytes they take" {
  expect hits_of(["éa", "𐐨"], "語éa\n𐐨éa") == [(1, 0), (4, 1), (5, 0)]
}

test "there may be no words, or no text" {
  expect hits_of([], "abc") == []
  expect hits_of(["a"], "") == []
}

fn model(words: [Word], text: [Char]) -> List<Hit> {
  var expected = List<Hit>()
  for at in 0..text.size {
    for index, word in words {
      if text[at..].first_items(word.size) == word { expected.push(Hit { word: index, at }) }
    }
  }

  expected
}

// These take from one to four bytes. é and ũ end with the same one, and é and è begin with one.
const alphabet: List<Char> = "aéèũ語𐐨".char_list()
type Letter = Int where 0 <= it < 6

test "agrees with trying every word at every offset" (picks: List<Letter>) {
  text = picks.map(pick => alphabet[pick])
  var words = List<Word>()
  for a in alphabet {
    words.push([a])
    for b in alphabet { words.extend([[a, b], [a, b, a]]) }
  }

  expect Searcher(words).hits(text).sorted_by(hit => (hit.at, hit.word)) == model(words, text)
}

// The library changes its method with the size of the text and of the list. The puzzles that other
// tests generate are too small for most of those methods, and test/large.py's words are too long.
test "agrees with trying every word at every offset of a long text" {
  set_time_limit(120s)
  var rng = random.new(each(1, 2))
  letters = each("ab", "abcdefghijklmnopqrstuvwxyz", "aéèũ語𐐨").char_list()
  text = List.filled_by(each(100, 4_500), _ => letters[rng.below(letters.size)])
  word_count = each(1, 8, 100)
  longest = each(6, 40)
  var words = List<Word>()
  for _ in 0..word_count {
    size = 1 + rng.below(longest)
    at = rng.below(text.size - size + 1)
    words.push_unique(copy text[at..at + size])
  }

  expect Searcher(words).hits(text).sorted_by(hit => (hit.at, hit.word)) == model(words, text)
}
