// How typed text becomes letters. The grid and the word lists share this, so that they agree.
import unicode

// Word processors use some of the rarer ones, which would otherwise be dropped as spaces.
fn is_line_end(c: Char) -> Bool {
  c is '\n' | '\r' | '\u{b}' | '\u{c}' | '\u{85}' | '\u{2028}' | '\u{2029}'
}

// Splits a file at each of Unicode's line ends. CR LF counts as one.
pub fn split_lines(text: Str) -> List<Text> {
  unicode.split_where(text.trim_prefix("\u{feff}").replace("\r\n", "\n"), is_line_end)
    .map(line => copy line)
}

// NFC splits a few letters of the Indic, Tibetan and Hebrew scripts into a letter and its marks.
// This finds each of them by those parts. Unicode has none above U+FFFF.
const split_letters: Map<Text, Char> = find_split_letters()

fn find_split_letters() -> Map<Text, Char> {
  var by_parts = Map<Text, Char>()
  for code in 0..=0xffff {
    c = Char.of(u32(code)) else continue
    parts = unicode.nfc("{c}")
    if unicode.is_letter(c) and parts.char_count() > 1 { by_parts[parts] = c }
  }

  by_parts
}

// Joins each letter with its marks, wherever Unicode has one character for them.
fn compose(text: Str) -> List<Char> {
  var composed = List<Char>()
  for c in unicode.nfc(text).chars {
    if unicode.category(c) is :nonspacing_mark
        and composed.last() is some(last)
        and split_letters.get(unicode.nfc("{last}{c}")) is some(letter) {
      composed[composed.size - 1] = letter
    } else {
      composed.push(c)
    }
  }

  composed
}

// Unicode would fold this mark to a whole iota, which would take a cell of its own.
const iota_below: Char = '\u{345}'

fn fold_case(text: Str) -> Text {
  var folded = ""
  for c in text.chars {
    folded.push_char(if c == iota_below { c } else { unicode.fold_char(c) })
  }

  // İ doesn't fold, since its small form takes two characters. So that form becomes İ.
  folded.replace("i\u{307}", "İ")
}

// Returns the visible characters of a line, in a form that's the same for upper and lower case, and
// for an accented letter that was typed as one character or as two.
pub fn fold(line: Str) -> List<Char> {
  // An invisible character would keep a letter from combining with its accent, so those go first.
  var visible = ""
  for c in line.chars {
    if not unicode.is_default_ignorable(c) { visible.push_char(c) }
  }

  // Some letters, such as ǰ, only have a one-character form in lower case, so compose again.
  compose(fold_case(unicode.nfc(visible))).filter(c => not c.is_space())
}

pub fn capitals(letters: [Char]) -> Text {
  var text = ""
  for letter in letters { text.push_char(unicode.upper_char(letter)) }
  text
}

expect split_lines("a\nb\r\n\r\nc\rd") == ["a", "b", "", "c", "d"]
expect split_lines("\u{feff}a\u{2028}b") == ["a", "b"]
expect fold("\u{feff}C a\tT\u{a0}\u{200b}") == "cat".char_list()
expect fold("CAFE\u{301}") == fold("café") and fold("café") != fold("cafe")
expect fold("ΟΔΟΣ") == fold("οδος")
expect fold("J\u{30c}") == fold("ǰ")
expect capitals(fold("Straße")) == "STRAßE"
