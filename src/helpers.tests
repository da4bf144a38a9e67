// What the tests of several modules share.
import ./grid
import ./sections { Sections }
import ./word_list

// Checks a puzzle, given the text of each of its files.
pub fn sections_of(
  rows: Str,
  dictionary: Str = "",
  intended: Str = "",
  banned: Str = "",
  shortest: Int = 1,
) -> Sections {
  Sections(
    grid.parse(rows),
    word_list.parse(dictionary),
    word_list.parse(intended),
    word_list.parse(banned),
    shortest,
  )
}

pub fn missing_from(rows: Str, intended: Str) -> List<Text> {
  sections_of(rows, intended: intended).missing.map(entry => entry.typed)
}
