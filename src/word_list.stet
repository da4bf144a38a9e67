// Lists of words, with line ends or tabs between their words or phrases.
import unicode
import ./letters

// A word as it would be written into a grid, with its case folded. It never has a line break, which
// leaves that character free to separate the lines of the grid.
pub type Word = List<Char> where it.size > 0 and not it.has('\n')

// `word` has the letters as they were typed, and `spelled_out` is the second spelling, if any.
pub data Entry { line: Int, typed: Text, word: Word, spelled_out: Word? = none }

pub spec fn Entry.has_spelling(self, word: Word) -> Bool { @word == word or @spelled_out == word }

// The words that stand for this entry in a grid.
pub fn Entry.spellings(self) -> List<Word> {
  claim every word: Word { result.has(word) == @has_spelling(word) }

  if @spelled_out is some(second) { [@word, second] } else { [@word] }
}

// A puzzle hides "X-ray", "o'clock" and "St. Ives" without their punctuation. Anything else stays,
// so that "mp3" isn't taken for "mp", nor "cat, dog" for one word.
fn is_left_out(c: Char) -> Bool {
  c is '\'' | '’' | '‘' | '.' or unicode.category(c) is :dash_punctuation
}

fn word_in(typed: Str) -> List<Char> { letters.fold(typed).filter(c => not is_left_out(c)) }

// One grid gives each of these letters a cell, and another has this in its place.
table spell_out(c: Char) -> Str? {
  'ß' or 'ẞ'               => "ss"
  '\u{fb00}'               => "ff"
  '\u{fb01}'               => "fi"
  '\u{fb02}'               => "fl"
  '\u{fb03}'               => "ffi"
  '\u{fb04}'               => "ffl"
  '\u{fb05}' or '\u{fb06}' => "st"
  '\u{2bc}'                => ""  // Unicode counts this apostrophe as a letter.
  else                     => none
}

// This starts again from what was typed, so that an accent after a ligature joins its last letter.
fn second_spelling(typed: Str) -> Word? {
  if typed.chars.all(c => spell_out(c) is none) { return none }
  var text = ""
  for c in typed.chars {
    if spell_out(c) is some(plain) { text.add(plain) } else { text.push_char(c) }
  }

  word = word_in(text)
  if word.any(c => unicode.is_letter(c)) { word } else { none }
}

// Returns each entry that isn't empty, including any that repeat an earlier one.
pub fn parse(text: Str) -> List<Entry> {
  var entries = List<Entry>()
  for index, line in letters.split_lines(text) {
    for typed in line.split('\t') {
      word = word_in(typed)
      if word.is_empty() { continue }
      spelled_out = second_spelling(typed)
      entries.push(Entry { line: index + 1, typed: unicode.trim(typed), word, spelled_out })
    }
  }

  entries
}

// Returns the first wanted entry for each word, in the list's order.
pub fn once_each(entries: [Entry], is_wanted: fn(Entry) -> Bool) -> List<Entry> {
  claim result.all_distinct(entry => entry.word)
  claim every entry in result { entries.has(entry) and is_wanted(entry) }
  claim every entry in entries {
    if is_wanted(entry) { result.any(first => first.word == entry.word) }
  }

  var firsts = List<Entry>(), seen = Set<Word>()
  for entry in entries {
    invariant every first in firsts { seen.has(first.word) }
    invariant every word in seen { firsts.any(first => first.word == word) }

    if not is_wanted(entry) or seen.has(entry.word) { continue }
    seen.add(entry.word)
    firsts.push(entry)
  }

  firsts
}

// A grid has only letters, so an entry with anything else in each spelling can never be found.
pub fn Entry.is_all_letters(self) -> Bool {
  @spellings().any(word => word.all(c => unicode.is_letter(c)))
}

// Whether the entry has a space between its first letter and its last.
pub fn Entry.is_phrase(self) -> Bool {
  parts = unicode.split_where(@typed, c => c.is_space())
  parts.count(part => word_in(part).any(c => unicode.is_letter(c))) > 1
}
