// What follows from the way that a review is made.
part of review

spec fn is_grouped(matches: [Match]) -> Bool {
  every j in 0..matches.size {
    every i in 0..j { matches[i].word <= matches[j].word }
  }
}

// When matches are in order of their words, each run of them is all the matches of one word.
pub proof fn runs_are_words(matches: [Match]) {
  require is_grouped(matches)

  spec runs = matches.chunks_by(found => found.word)
  claim every run in runs { run == matches.filter(found => found.word == run[0].word) }
  claim every found in matches { runs.any(run => run[0].word == found.word) }
  claim every run in runs { matches.has(run[0]) }
  claim runs.all_distinct(run => run[0].word)

  if matches.size > 0 {
    size = runs[0].size
    first = matches[..size]
    rest = matches[size..]
    word = matches[0].word
    prove identical(runs, [first] + rest.chunks_by(found => found.word))
    prove every found in rest { found.word > word }
    runs_are_words(rest)
    prove first == matches.filter(found => found.word == word) by {
      filter_all(first, found => found.word == word)
    }

    prove every run in rest.chunks_by(found => found.word) {
      run == matches.filter(found => found.word == run[0].word)
    } by {
      filter_none(first, found => found.word == run[0].word)
    }
  }
}

// This has each match that the other has of a word of `shortest` letters or more.
spec fn Review.has_matches_of(self, other: Review, shortest: Int) -> Bool {
  every theirs in other.matches {
    other.words[theirs.word].size < shortest or any found in @matches {
      @words[found.word] == other.words[theirs.word]
        and found.start == theirs.start
        and found.direction == theirs.direction
    }
  }
}

// A banned list takes no match out of the table.
pub proof fn banned_list_only_adds(
  grid: Grid,
  dictionary: [Entry],
  intended: [Entry],
  banned: [Entry],
  shortest: Int,
) {
  claim if Review(grid, dictionary, intended, [], shortest) returns plain {
    if Review(grid, dictionary, intended, banned, shortest) returns full {
      if solver.search_is_complete(grid, plain.words)
          and solver.search_is_complete(grid, full.words) {
        full.has_matches_of(plain, 1)
      }
    }
  }
}

// Leaving out the short words takes away no match of a longer one, and adds no match.
pub proof fn only_short_words_are_left_out(
  grid: Grid,
  dictionary: [Entry],
  intended: [Entry],
  banned: [Entry],
  shortest: Int,
) {
  claim if Review(grid, dictionary, intended, banned) returns full {
    if Review(grid, dictionary, intended, banned, shortest) returns cut {
      if solver.search_is_complete(grid, full.words)
          and solver.search_is_complete(grid, cut.words) {
        cut.has_matches_of(full, shortest) and full.has_matches_of(cut, 1)
      }
    }
  }
}
