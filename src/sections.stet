// Works out everything that the report says, before any of it is written.
part proofs/sections

import ./banned_words { Sighting }
import ./duplicates { Duplicate }
import ./geometry { Match }
import ./grid { Grid }
import ./nested { Nested }
import ./review { Review }
import ./solver
import ./word_list { Entry, Word }

// These are in the order that they're printed in. The table is read from `review`.
pub type Sections {
  pub readonly review: Review,
  pub readonly duplicates: List<Duplicate>,
  pub readonly nested: List<Nested>,
  pub readonly missing: List<Entry>,
  pub readonly unchecked: List<Entry>,
  pub readonly sightings: List<Sighting>,
}
  claim @missing.all_distinct(entry => entry.word)
  claim @unchecked.all_distinct(entry => entry.word)

// Returns the first entry for each intended word that has no match in either spelling.
fn missing_entries(intended: [Entry], words: [Word], matches: [Match]) -> List<Entry> {
  require every found in matches { found.word < words.size }
  claim result.all_distinct(entry => entry.word)
  claim every entry in result {
    intended.has(entry) and not matches.any(found => entry.has_spelling(words[found.word]))
  }

  claim every entry in intended {
    result.any(listed => listed.word == entry.word)
      or matches.any(found => entry.has_spelling(words[found.word]))
  }

  var found_words = Set<Word>()
  for at, found in matches {
    invariant every word in found_words { matches.any(other => words[other.word] == word) }
    invariant every i in 0..at { found_words.has(words[matches[i].word]) }

    found_words.add(words[found.word])
  }

  word_list.once_each(intended, entry => not entry.spellings().any(word => found_words.has(word)))
}

// Returns the first entry for each banned word that no grid could hold.
fn unchecked_entries(banned: [Entry]) -> List<Entry> {
  claim result.all_distinct(entry => entry.word)
  claim every entry in result { banned.has(entry) and not entry.is_all_letters() }
  claim every entry in banned {
    entry.is_all_letters() or result.any(listed => listed.word == entry.word)
  }

  word_list.once_each(banned, entry => not entry.is_all_letters())
}

pub fn Sections.new(
  grid: Grid,
  dictionary: [Entry],
  intended: [Entry],
  banned: [Entry] = [],
  shortest: Int = 1,
) -> Sections {
  // The report has just what these four functions give, so their claims hold for it too.
  claim if succeeds {
    Review(grid, dictionary, intended, banned, shortest) returns review
      and identical(result.review, review)
      and result.duplicates == duplicates.find(review)
      and result.nested == nested.find(review)
      and result.sightings == banned_words.find(review)
  }

  // No puzzle passes with an intended word left out: unless it's listed as missing, it's there.
  claim if succeeds {
    every entry in intended {
      result.missing.any(listed => listed.word == entry.word)
        or any found in result.review.matches {
          word = result.review.words[found.word]
          entry.has_spelling(word) and grid.spells(word, found.start, found.direction)
        }
    }
  }

  // The setter is never told that a word is missing when it's there, or when she didn't intend it.
  claim if succeeds and solver.search_is_complete(grid, result.review.words) {
    every entry in result.missing {
      every word: Word {
        if entry.has_spelling(word) { not grid.hides(word) }
      }
    }
  }

  claim if succeeds {
    every entry in result.missing { intended.has(entry) }
  }

  // The setter is told of each banned entry that can't be checked, and of no other.
  claim if succeeds {
    every entry in banned {
      entry.is_all_letters() or result.unchecked.any(listed => listed.word == entry.word)
    } and every entry in result.unchecked { banned.has(entry) and not entry.is_all_letters() }
  }

  review = Review(grid, dictionary, intended, banned, shortest)
  Sections {
    duplicates: duplicates.find(review),
    nested: nested.find(review),
    missing: missing_entries(intended, review.words, review.matches),
    unchecked: unchecked_entries(banned),
    sightings: banned_words.find(review),
    review,
  }
}
