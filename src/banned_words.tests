import ./helpers { sections_of }
import ./letters

fn places_in(rows: Str, banned: Str) -> List<Text> {
  review = sections_of(rows, banned: banned).review
  one_match_per_place(review).map(found => {
    "{letters.capitals(review.words[found.word])} {found.start.column} {found.direction.label}"
  })
}

test "a palindrome or a single letter is listed once for each place" {
  expect places_in("eyeye", "y\neye") == ["EYE 0 right", "EYE 2 right", "Y 1 right", "Y 3 right"]
}

test "two banned words in the same cells are both listed" {
  expect places_in("god", "god\ndog") == ["DOG 2 left", "GOD 0 right"]
}

test "both spellings of a banned entry are listed" {
  expect places_in("FUßFUSS", "Fuß") == ["FUSS 3 right", "FUß 0 right"]
}

fn advice_in(rows: Str, intended: Str, banned: Str) -> List<Text> {
  review = sections_of(rows, intended: intended, banned: banned).review
  find(review).map(sighting => match sighting.advice {
    some(:inside(outer)) => "inside {letters.capitals(review.words[outer.word])}"
    some(:change(change)) => "{change.cell.row},{change.cell.column} to {change.letter}"
    some(:no_filler) => "no filler"
    some(:no_safe_change) => "no safe change"
    none => ""
  })
}

test "a word is inside the first match in the table that has all its cells" {
  expect advice_in("grassy", "grass\nrassy\nsy", "ass") == ["inside GRASS"]
  expect advice_in("grassy", "gras\nyssa\nass y", "ass") == ["inside ASSY"]
  expect advice_in("cat\nxox\nxwx", "aow\ncat", "a") == ["inside AOW"]
}

test "a word isn't inside two matches that share its cells, nor if it's intended" {
  expect advice_in("grass", "gra\nss", "ass") == ["no filler"]
  expect advice_in("grass", "grass\nass", "ass") == ["no filler"]
}

test "a change never makes an intended word, even a missing one" {
  expect advice_in("cod\nazz", "zz", "od") == ["0,1 to a"]
  expect advice_in("cod\nazz", "zz\ncad", "od") == ["0,1 to c"]
  expect advice_in("cod\nazz", "az\nzz", "od") == ["0,1 to c"]
}

test "a change never makes the second spelling of a banned word" {
  expect advice_in("xsz", "sz", "x") == ["0,0 to s"]
  expect advice_in("xsz", "sz", "x\nß") == ["no safe change"]
}

test "a change is never to ı" {
  expect advice_in("xı", "ı", "x") == ["no safe change"]
  expect advice_in("xıж", "ı", "x") == ["0,0 to ж"]
}

test "a letter can still be used after its only cell has been changed" {
  expect advice_in("abzzzy", "zzz", "ab\ny") == ["0,0 to b", "0,5 to a"]
}

test "there's no advice if the list of intended words is empty" {
  expect advice_in("damn", "\n", "damn") == [""]
}

// At first, a C in the second cell would make another CCA. It's safe once the first cell is a C.
test "a place that had no safe change is given one that's chosen for a later place" {
  expect advice_in("aaccz", "z", "cca\na") == ["0,1 to c", "0,0 to c", "0,1 to c"]
}
