// Writes the report's sections for a person to read.
import printf
import unicode
import ./banned_words { Advice }
import ./duplicates { Duplicate }
import ./geometry { Match }
import ./grid { Cell }
import ./letters
import ./nested { Nested }
import ./review { Review }
import ./sections { Sections }
import ./word_list { Entry }

// People count rows and columns from 1.
fn cell_name(cell: Cell) -> Text { "r{cell.row + 1}c{cell.column + 1}" }

table line_ending(is_intended: Bool, is_banned: Bool) -> Str {
  false | false => "\n"
  true  | false => " (intended)\n"
  false | true  => " (banned)\n"
  true  | true  => " (intended, banned)\n"
}

// A large grid has millions of matches, so each line is written as it's made.
fn write_matches<E>(review: Review, matches: [Match], add: fn([u8]) fails E) {
  names = review.words.map(word => letters.capitals(word))
  var word_width = "Word".size, cell_width = "Start".size
  for found in matches {
    word_width = max(word_width, unicode.display_width(names[found.word]))
    cell_width = max(cell_width, max(cell_name(found.start).size, cell_name(found.end).size))
  }

  add(
    "{"Word".pad_end(word_width)}  {"Start".pad_end(cell_width)}  {"End".pad_end(cell_width)}  Direction\n"
  )
  for found in matches {
    word = unicode.pad_end(names[found.word], word_width)
    start = cell_name(found.start).pad_end(cell_width)
    end = cell_name(found.end).pad_end(cell_width)
    add("{word}  {start}  {end}  {found.direction.label}")
    add(line_ending(review.is_intended(found), review.is_banned(found)))
  }
}

fn write_duplicates<E>(repeated: [Duplicate], add: fn([u8]) fails E) {
  if repeated.is_empty() { return }
  add("\nIntended words that are hidden more than once:\n")
  for duplicate in repeated {
    add("  {letters.capitals(duplicate.word)}, in {duplicate.place_count} places\n")
  }
}

fn write_nested<E>(review: Review, pairs: [Nested], add: fn([u8]) fails E) {
  if pairs.is_empty() { return }
  add("\nIntended words that are only inside another:\n")
  for pair in pairs {
    inner = letters.capitals(review.words[pair.inner.word])
    add("  {inner}, inside {letters.capitals(review.words[pair.outer.word])}\n")
  }
}

fn write_entries<E>(heading: Str, entries: [Entry], add: fn([u8]) fails E) {
  add("\n{heading}\n")
  for entry in entries { add("  {printf.replace_control_chars(entry.typed)}\n") }
}

fn write_missing<E>(missing: [Entry], add: fn([u8]) fails E) {
  if missing.is_empty() {
    add("\nNo intended word is missing.\n")
    return
  }

  write_entries("Intended words that are missing:", missing, add)
}

fn advice_text(review: Review, advice: Advice) -> Text {
  match advice {
    :inside(outer) => "inside {letters.capitals(review.words[outer.word])}"
    :change(change) => "change {cell_name(change.cell)} to {letters.capitals([change.letter])}"
    :no_filler => "no filler to change"
    :no_safe_change => "no safe change"
  }
}

fn write_banned<E>(sections: Sections, add: fn([u8]) fails E) {
  review = sections.review
  var all_clear = "No banned word is hidden."
  if not sections.unchecked.is_empty() {
    write_entries("Banned entries that weren't checked:", sections.unchecked, add)
    all_clear = "No banned word that was checked is hidden."
  }

  if sections.sightings.is_empty() {
    add("\n{all_clear}\n")
    return
  }

  add("\nBanned words that are hidden:\n")
  for sighting in sections.sightings {
    found = sighting.found
    word = letters.capitals(review.words[found.word])
    add("  {word}, {cell_name(found.start)} to {cell_name(found.end)}")
    if sighting.advice is some(advice) { add(": {advice_text(review, advice)}") }
    add("\n")
  }
}

pub fn write<E>(sections: Sections, add: fn([u8]) fails E) {
  review = sections.review
  matches = review.table_matches()
  if matches.is_empty() {
    add("No words were found.\n")
  } else {
    write_matches(review, matches, add)
  }

  write_duplicates(sections.duplicates, add)
  write_nested(review, sections.nested, add)
  if not review.intended.is_empty() { write_missing(sections.missing, add) }
  if not review.banned.is_empty() { write_banned(sections, add) }
}
