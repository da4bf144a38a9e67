import ./helpers { missing_from }

test "a word may fill the longest line of the grid, but not be longer" {
  expect missing_from("cat", "cat\ntac\ncats") == ["cats"]
  expect missing_from("c\na\nt", "cat\ntac\ncats") == ["cats"]
}

test "an intended word that no grid could hold is missing" {
  expect missing_from("mp", "mp3") == ["mp3"]
}
