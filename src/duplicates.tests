import ./helpers { sections_of }
import ./letters

fn duplicates_in(rows: Str, dictionary: Str, intended: Str) -> List<Text> {
  duplicates = sections_of(rows, dictionary, intended).duplicates
  duplicates.map(duplicate => "{letters.capitals(duplicate.word)} {duplicate.place_count}")
}

test "only an intended word is a duplicate, even if its places share a cell" {
  expect duplicates_in("cat\naax\ntxt", "at", "cat\nCAT\ndog") == ["CAT 3"]
}

test "a palindrome or a single letter in one place isn't a duplicate" {
  expect duplicates_in("eye", "", "eye\ny") == []
  expect duplicates_in("eyeye", "", "eye\ny") == ["EYE 2", "Y 2"]
}
