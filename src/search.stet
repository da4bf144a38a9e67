// Finds many words in a text at once. The library searches bytes, so this module encodes the
// characters as UTF-8, and turns the library's byte offsets back into offsets in characters.
import extra/multi_search
import ./word_list { Word }

// The word with this index is in the text at this offset.
pub data Hit { word: Size, at: Size }

pub spec fn occurs_at(word: [Char], text: [Char], at: Int) -> Bool {
  0 <= at and at + word.size <= text.size and every k in 0..word.size { text[at + k] == word[k] }
}

pub type Searcher { pub readonly words: List<Word>, automaton: multi_search.Searcher }

// The library's tables would be larger than the four gigabytes that it allows.
pub type TooManyWords {}

fn utf8(chars: [Char]) -> List<u8> {
  var text = ""
  for c in chars { text.push_char(c) }
  text.into_bytes()
}

pub fn Searcher.new(take words: List<Word>) -> Searcher {
  claim if succeeds { result.words == old words }

  needles = words.map(word => utf8(word))

  // The case is already folded, and the library would only ignore it for ASCII.
  automaton = multi_search.compile(
    needles.map(needle => needle[..]),
    :overlapping,
    ignore_case: false,
  ) else fail TooManyWords {}
  Searcher { words, automaton }
}

// Returns every occurrence of every word, including those that overlap.
pub fn Searcher.hits(self, text: [Char]) -> List<Hit> {
  claim every hit in result {
    hit.word < @words.size and occurs_at(@words[hit.word], text, hit.at)
  }

  var hits = List<Hit>(), chars_read = 0, bytes_read = 0
  @automaton.each_end(utf8(text), (end, index) => {
    // The matches come in order of their ends, so one pass counts the characters before each.
    while bytes_read < end {
      bytes_read += text[chars_read].utf8_size()
      chars_read += 1
    }

    // The library doesn't prove its overlapping search, so each match is checked.
    word = @words[index]
    at = chars_read - word.size
    if text[at..chars_read] != word { panic("the search matched a word that isn't there") }
    hits.push(Hit { word: index, at })
  })

  hits
}

// Whether the search of this text finds every occurrence of every word. The library doesn't prove
// that, so the claims that need it have it as a condition, and `solver.solve` tests it.
pub spec fn Searcher.is_complete_on(self, text: [Char]) -> Bool {
  if @hits(text) returns hits {
    every index, word in @words {
      every at in 0..text.size {
        if occurs_at(word, text, at) { hits.any(hit => hit.word == index and hit.at == at) }
      }
    }
  }
}
