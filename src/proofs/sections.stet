// Why the same words are missing, with or without an option.
part of sections

spec fn Sections.has_missing_of(self, other: Sections) -> Bool {
  every entry in other.missing { @missing.any(listed => listed.word == entry.word) }
}

// A banned list doesn't change which words are missing.
pub proof fn banned_list_keeps_missing(
  grid: Grid,
  dictionary: [Entry],
  intended: [Entry],
  banned: [Entry],
  shortest: Int,
) {
  claim if Sections(grid, dictionary, intended, [], shortest) returns plain {
    if Sections(grid, dictionary, intended, banned, shortest) returns full {
      if solver.search_is_complete(grid, plain.review.words)
          and solver.search_is_complete(grid, full.review.words) {
        full.has_missing_of(plain) and plain.has_missing_of(full)
      }
    }
  }
}

// Leaving out the short words doesn't change which words are missing.
pub proof fn shortest_keeps_missing(
  grid: Grid,
  dictionary: [Entry],
  intended: [Entry],
  banned: [Entry],
  shortest: Int,
) {
  claim if Sections(grid, dictionary, intended, banned) returns full {
    if Sections(grid, dictionary, intended, banned, shortest) returns cut {
      if solver.search_is_complete(grid, full.review.words)
          and solver.search_is_complete(grid, cut.review.words) {
        cut.has_missing_of(full) and full.has_missing_of(cut)
      }
    }
  }
}
