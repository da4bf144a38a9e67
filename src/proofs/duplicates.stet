// Why a word in two sets of cells has more than one place.
part of duplicates

proof fn two_places_are_counted(matches: [Match]) {
  claim place_count(matches) >= min(matches.size, 1)
  claim (place_count(matches) <= 1) == every found in matches { have_same_cells(found, matches[0]) }

  if matches.size > 0 { two_places_are_counted(matches[..matches.size - 1]) }
}
