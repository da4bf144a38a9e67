fn words_in(text: Str) -> List<Text> { parse(text).map(entry => letters.capitals(entry.word)) }

test "an entry keeps its line and how it was typed" {
  expect parse("\n Ice Cream \r\n---\nox") == [
    Entry { line: 2, typed: "Ice Cream", word: "icecream".char_list() },
    Entry { line: 4, typed: "ox", word: "ox".char_list() },
  ]
}

test "spaces, dashes, apostrophes and full stops are left out" {
  expect words_in("X-ray\no'clock\nhe’ll\nSt. Ives\nto–fro")
    == ["XRAY", "OCLOCK", "HELL", "STIVES", "TOFRO"]
}

test "anything else stays in the word" {
  text = "mp3\ncat, dog\ncafé"
  expect words_in(text) == ["MP3", "CAT,DOG", "CAFÉ"]
  expect parse(text).map(entry => entry.is_all_letters()) == [false, false, true]
}

test "any text can be read as a list" (text: Text) {
  expect parse(text).all(entry => entry.spellings().all(word => not word.any(c => c.is_space())))
}

fn spellings_in(text: Str) -> List<Text> {
  parse(text).map(entry => entry.spellings().map(word => letters.capitals(word)).join(" "))
}

test "a second spelling has everything spelled out at once" {
  expect spellings_in("Ma\u{2bc}ß-\u{fb02}uẞ\u{2bc}\nMasse")
    == ["MA\u{2bc}ß\u{fb02}Uß\u{2bc} MASSFLUSS", "MASSE"]
}

test "there's no second spelling if it would have no letters" {
  expect spellings_in("\u{2bc}\n\u{2bc}-\u{2bc}\n\u{2bc}2")
    == ["\u{2bc}", "\u{2bc}\u{2bc}", "\u{2bc}2"]
}

test "an accent after a ligature joins its last letter, so the entry can be found" {
  text = "\u{fb01}\u{301}n\nß2"
  expect spellings_in(text) == ["\u{fb01}\u{301}N FÍN", "ß2 SS2"]
  expect parse(text).map(entry => entry.is_all_letters()) == [true, false]
}

test "the wanted entries with the same letters are listed once, as they were first typed" {
  firsts = once_each(parse("Fuß\nox\nFUẞ\nFuss\nO-X"), entry => entry.word.size > 2)
  expect firsts.map(entry => entry.typed) == ["Fuß", "Fuss"]
}
