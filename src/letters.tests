// No character above this has a case.
const last_cased = 0x1ffff

// The program doesn't guess a language, so the Turkish ı and İ aren't paired with I and i.
// The iota that's written under a letter is a mark, though Unicode gives it a letter as its
// capital.
test "every character folds as its capital and its small letter do, apart from three" {
  var unpaired = "", cased = 0
  for code in 0..=last_cased {
    c = Char.of(u32(code)) else continue
    upper = unicode.upper_char(c)
    lower = unicode.lower_char(c)
    if upper == c and lower == c { continue }
    cased += 1
    folded = fold("{c}")
    if fold("{upper}") != folded or fold("{lower}") != folded { unpaired.push_char(c) }
    expect fold(unicode.nfd("{c}")) == folded
  }

  expect unpaired == "İı\u{345}"
  expect cased > 2_800
}

test "a letter that's typed in parts is the same letter, whatever the case of its first part" {
  var misread = List<Text>(), accented = 0
  for code in 0..=last_cased {
    c = Char.of(u32(code)) else continue
    parts = unicode.nfd("{c}").char_list()
    if not unicode.is_letter(c) or parts.size == 1 { continue }
    accented += 1
    marks = parts[1..].map(mark => "{mark}").join("")
    for base in [unicode.upper_char(parts[0]), unicode.lower_char(parts[0])] {
      if fold("{base}{marks}") != fold("{c}") { misread.push(code.hex(4)) }
    }
  }

  expect misread == []
  expect accented > 12_000
}

test "ignoring case never makes a letter of something else" {
  var misread = List<Text>()
  for code in 0..=last_cased {
    c = Char.of(u32(code)) else continue
    if not unicode.is_letter(c) and fold("{c}").any(folded => unicode.is_letter(folded)) {
      misread.push(code.hex(4))
    }
  }

  expect misread == []
}

test "an invisible character makes no difference, wherever it's typed" {
  var typed = "CAFE\u{301}J\u{30c}\u{1112}\u{1161}\u{11ab}".char_list()
  typed.insert(each(0..=typed.size), each('\u{ad}', '\u{200b}', '\u{34f}', '\u{feff}'))
  expect fold(typed.map(c => "{c}").join("")) == "caféǰ한".char_list()
}

test "a space keeps the cells on each side of it apart" {
  expect fold("\u{1112} \u{1161}") == ['\u{1112}', '\u{1161}']
}

// A change is advised in capitals, and was only found to be safe for the letter itself.
test "a grid's letter reads back the same from its capital, apart from ı" {
  var misread = ""
  for code in 0..=last_cased {
    c = Char.of(u32(code)) else continue
    if not unicode.is_letter(c) { continue }
    folded = fold("{c}")
    if fold(capitals(folded)) != folded { misread.push_char(c) }
  }

  expect misread == "ı"
}
