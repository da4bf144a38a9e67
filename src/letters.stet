// How typed text becomes letters. The grid and the word lists share this, so that they agree.
import unicode

// Splits a file at LF, CR LF or a lone CR.
pub fn split_lines(text: Str) -> List<Text> {
  text.replace("\r\n", "\n").replace("\r", "\n").lines().map(line => copy line)
}

// Returns the visible characters of a line, in a form that's the same for upper and lower case, and
// for an accented letter that was typed as one character or as two.
pub fn fold(line: Str) -> List<Char> {
  // An invisible character would keep a letter from combining with its accent, so those go first.
  var visible = ""
  for c in line.chars {
    if not unicode.is_default_ignorable(c) { visible.push_char(c) }
  }

  // Some letters, such as ǰ, only have a one-character form in lower case, so compose again.
  folded = unicode.nfc(unicode.fold_simple(unicode.nfc(visible)))
  folded.char_list().filter(c => not c.is_space())
}

pub fn capitals(letters: [Char]) -> Text {
  var text = ""
  for letter in letters { text.push_char(unicode.upper_char(letter)) }
  text
}

expect split_lines("a\nb\r\n\r\nc\rd") == ["a", "b", "", "c", "d"]
expect fold("\u{feff}C a\tT\u{a0}\u{200b}") == "cat".char_list()
expect fold("CAFE\u{301}") == fold("café") and fold("café") != fold("cafe")
expect fold("ΟΔΟΣ") == fold("οδος")
expect fold("J\u{30c}") == fold("ǰ")
expect capitals(fold("Straße")) == "STRAßE"
