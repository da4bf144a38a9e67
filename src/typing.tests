// Letters and words for generated tests, and the ways that a setter might type them.

// The shown letters sort as their folded forms do.
pub table Letter | lower: Str | upper: Str | shown: Str | spelled_out: Str {
  a              | "a"        | "A"        | "A"        | "A"
  f              | "f"        | "F"        | "F"        | "F"
  s              | "s"        | "S"        | "S"        | "S"
  sharp_s        | "ß"        | "ẞ"        | "ß"        | "SS"
  e_acute        | "é"        | "E\u{301}" | "É"        | "É"
  apostrophe     | "\u{2bc}"  | "\u{2bc}"  | "\u{2bc}"  | ""
  sigma          | "ς"        | "Σ"        | "Σ"        | "Σ"
  ff             | "\u{fb00}" | "\u{fb00}" | "\u{fb00}" | "FF"
}

pub data Typed { letter: Letter, is_upper: Bool }
pub type Spelling = List<Typed> where 1 <= it.size <= 4

pub fn typed(spelling: [Typed], between: Str) -> Text {
  spelling.map(key => if key.is_upper { key.letter.upper } else { key.letter.lower }).join(between)
}

// A puzzle picks from three letters. With so few, words often overlap, repeat and read both ways.
pub type Pick = Int where 0 <= it < 3
pub data Keypress { pick: Pick, is_upper: Bool }
pub type Keypresses = List<Keypress> where 1 <= it.size <= 4

pub fn letters_of(keys: [Keypress], alphabet: [Letter; 3]) -> List<Typed> {
  keys.map(key => Typed { letter: alphabet[key.pick], is_upper: key.is_upper })
}
