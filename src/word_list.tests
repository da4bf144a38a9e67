fn words_in(text: Str) -> List<Text> { parse(text).map(entry => letters.capitals(entry.word)) }

test "an entry keeps its line and how it was typed" {
  expect parse("\n Ice Cream \r\n---\nox") == [
    Entry { line: 2, typed: "Ice Cream", word: "icecream".char_list() },
    Entry { line: 4, typed: "ox", word: "ox".char_list() },
  ]
}

test "spaces, dashes, apostrophes and full stops are left out" {
  expect words_in("X-ray\no'clock\nhe’ll\nSt. Ives\nto–fro")
    == ["XRAY", "OCLOCK", "HELL", "STIVES", "TOFRO"]
}

test "anything else stays in the word" {
  text = "mp3\ncat, dog\ncafé"
  expect words_in(text) == ["MP3", "CAT,DOG", "CAFÉ"]
  expect parse(text).map(entry => entry.is_all_letters()) == [false, false, true]
}

test "any text can be read as a list" (text: Text) {
  expect parse(text).all(entry => not entry.word.any(c => c.is_space()))
}
