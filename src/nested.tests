import ./helpers { sections_of }
import ./letters

fn nested_in(rows: Str, intended: Str) -> List<Text> {
  sections = sections_of(rows, intended: intended)
  names = sections.review.words.map(word => letters.capitals(word))
  sections.nested.map(pair => "{names[pair.inner.word]} in {names[pair.outer.word]}")
}

test "a palindrome or a single letter is listed once, and isn't inside itself" {
  expect nested_in("eye", "eye\nEYE") == []
  expect nested_in("eyes", "eye\ny\nseye") == ["EYE in SEYE", "Y in SEYE"]
}

test "a word isn't inside two others that share its cells, nor one that only crosses it" {
  expect nested_in("abcd", "abc\nbcd\ncd") == ["CD in BCD"]
  expect nested_in("abcd", "ab\ncd\nbc") == []
  expect nested_in("abc\ndxx", "abc\nad") == []
}

test "the word around it may be a duplicate, whose places cross there" {
  expect nested_in("xcx\ncat\nxtx", "cat\na") == ["A in CAT"]
}

test "each spelling is a word of its own" {
  expect nested_in("fußball\nfussxxx", "Fuß\nFußball") == ["FUß in FUßBALL"]
  expect nested_in("\u{2bc}tis", "\u{2bc}tis") == ["TIS in \u{2bc}TIS"]
}
