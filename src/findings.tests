import ./grid
import ./letters
import ./word_list

fn places_in(rows: Str, banned: Str) -> List<Text> {
  review = Review(grid.parse(rows), [], [], word_list.parse(banned))
  banned_places(review).map(found => {
    "{letters.capitals(review.words[found.word])} {found.start.column} {found.direction.label}"
  })
}

test "a palindrome or a single letter is listed once for each place" {
  expect places_in("eyeye", "y\neye") == ["EYE 0 right", "EYE 2 right", "Y 1 right", "Y 3 right"]
}

test "two banned words in the same cells are both listed" {
  expect places_in("god", "god\ndog") == ["DOG 2 left", "GOD 0 right"]
}

test "both spellings of a banned entry are listed" {
  expect places_in("FUßFUSS", "Fuß") == ["FUSS 3 right", "FUß 0 right"]
}
