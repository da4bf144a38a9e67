// Lists of words, with line ends or tabs between their words or phrases.
import unicode
import ./letters

// A word as it would be written into a grid, with its case folded. It never has a line break, which
// leaves that character free to separate the lines of the grid.
pub type Word = List<Char> where it.size > 0 and not it.has('\n')

pub data Entry { line: Int, typed: Text, word: Word }

// A puzzle hides "X-ray", "o'clock" and "St. Ives" without their punctuation. Anything else stays,
// so that "mp3" isn't taken for "mp", nor "cat, dog" for one word.
fn is_left_out(c: Char) -> Bool {
  c is '\'' | '’' | '‘' | '.' or unicode.category(c) is :dash_punctuation
}

// Returns each entry that isn't empty, including any that repeat an earlier one.
pub fn parse(text: Str) -> List<Entry> {
  var entries = List<Entry>()
  for index, line in letters.split_lines(text) {
    for typed in line.split('\t') {
      kept = letters.fold(typed).filter(c => not is_left_out(c))
      if kept.is_empty() { continue }
      entries.push(Entry { line: index + 1, typed: unicode.trim(typed), word: kept })
    }
  }

  entries
}

// A grid has only letters, so an entry with anything else can never be found.
pub fn Entry.is_all_letters(self) -> Bool { @word.all(c => unicode.is_letter(c)) }
