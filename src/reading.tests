// Tests that a grid and a word list agree on their letters and their line ends.
import unicode
import ./grid
import ./helpers { missing_from }
import ./typing { Keypresses, Letter, letters_of, typed }
import ./word_list

// White space either moves along a line, as a tab and the spaces do, or ends it. Unicode has none
// above U+FFFF.
test "of all characters, only a line end starts a new row, and only that or a tab a new entry" {
  var misread = List<Text>(), line_ends = 0
  for code in 0..=0xffff {
    c = Char.of(u32(code)) else continue
    text = "a{c}b"
    ends_line = c.is_space() and c != '\t' and unicode.category(c) is not :space_separator
    lines = if ends_line { 2 } else { 1 }
    entry_lines: List<Int> = if ends_line { [1, 2] } else if c == '\t' { [1, 1] } else { [1] }
    if ends_line { line_ends += 1 }
    rows = grid.parse(text).height() catch _ { 1 }
    if rows != lines or word_list.parse(text).map(entry => entry.line) != entry_lines {
      misread.push(code.hex(4))
    }
  }

  expect misread == []
  expect line_ends == 7
}

test "in any mix of case, a word is missing from a row just when it can't be read either way" (
  row_keys: Keypresses,
  word_keys: Keypresses,
) {
  alphabet = [Letter.a, :e_acute, :sigma]
  row = letters_of(row_keys, alphabet)
  word = letters_of(word_keys, alphabet)
  plain = word.map(key => key.letter.lower).join("")
  forwards = row.map(key => key.letter.lower)
  is_hidden = forwards.join("").contains(plain) or forwards.reversed().join("").contains(plain)
  expect missing_from(typed(row, ""), typed(word, "")).is_empty() == is_hidden
}

// These are Hindi's qa and Yiddish's pasekh alef, which Unicode's normal form splits in two.
test "a letter with a dot or a point is one cell, whether it's typed as one character or two" {
  rows = each("\u{958}\u{fb2e}", "\u{915}\u{93c}\u{5d0}\u{5b7}")
  expect missing_from(rows, "\u{958}\u{fb2e}\n\u{5d0}\u{5b7}\u{915}\u{93c}\n\u{915}") == ["\u{915}"]
}

// Unicode has one character for the small ᾴ and for the capital İ, but none for their other cases.
test "a word is found when its other case has to be typed in parts" {
  expect missing_from("\u{1fb4}δω", "Ά\u{345}ΔΩ") == []
  expect missing_from("İZ", "i\u{307}z") == []
}

test "an iota under a letter isn't a cell of its own" {
  expect missing_from("Ά\u{345}ΔΩ", "ιδω") == ["ιδω"]
}

// Unicode's own capitals say how a grid spells a letter out. Only ß and the Latin ligatures get
// that spelling, as README.md says.
test "a letter whose capitals take several cells is found in them, apart from the known ones" {
  var found = "", overlooked = ""
  for code in 0..=0xffff {
    c = Char.of(u32(code)) else continue
    row = unicode.upper(unicode.lower("{c}"))
    if row.char_count() == 1 or not row.chars.all(cell => unicode.is_letter(cell)) { continue }
    if missing_from(row, "{c}").is_empty() {
      found.push_char(c)
    } else if unicode.script(c) is not :greek {
      overlooked.push_char(c)
    }
  }

  expect found == "ßẞ\u{fb00}\u{fb01}\u{fb02}\u{fb03}\u{fb04}\u{fb05}\u{fb06}"
  expect overlooked == "\u{149}\u{587}\u{1e9a}\u{fb13}\u{fb14}\u{fb15}\u{fb16}\u{fb17}"
}
