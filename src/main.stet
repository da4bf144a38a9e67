// The wordsearch command, which reads the files and prints the report.
import cli
import io
import system
import ./grid { Grid }
import ./report
import ./search { TooManyWords }
import ./sections { Sections }
import ./word_list { Entry }

// Finds every word of a word list that's hidden in a grid of letters, in all eight directions.
data Options {
  grid: cli.File,       // the puzzle, with a row of letters on each line
  words: cli.File,      // the dictionary, with a word on each line
  intended: cli.File?,  // the words that were meant to be hidden; exits with 1 if any is missing
  // the words that mustn't be hidden; exits with 3 if any is, unless inside an intended one
  banned: cli.File?,
  // leave words of fewer than N letters out of the table; the rest of the report is the same
  shortest: Shortest = 1,
}

type Shortest = Int where 1 <= it <= 1000

Options is cli.Cli {
  grid as "GRID",
  words as "WORDS",
  intended as "-i --intended FILE",
  banned as "-b --banned FILE",
  shortest as "-s --shortest N"
}

type BadInput { message: Text }

fn complain(message: Str) { Log.line("wordsearch: {system.unquoted_line(message)}") }

fn read_text(file: cli.File) -> Text {
  io.read_text(file.path()) catch e { fail BadInput { message: e.unquoted() } }
}

fn read_grid(file: cli.File) -> Grid {
  text = read_text(file)
  grid.parse(text) catch e { fail BadInput { message: "{file.text()}: {e.message()}" } }
}

// A list in another format, such as words between commas, would otherwise pass for an all-clear.
fn read_word_list(file: cli.File) -> List<Entry> {
  entries = word_list.parse(read_text(file))
  unusable = entries.filter(entry => not entry.is_all_letters())
  if entries.is_empty() { complain("warning: {file.text()} has no words") }
  if unusable.first() is some(first) {
    count = unusable.size.with_noun("entry isn't", "entries aren't")
    complain(
      "warning: {file.text()}: {count} all letters and can't be found, starting at line {first.line}"
    )
  }

  entries
}

// A list that can't catch anything would give every puzzle an all-clear.
fn read_banned_list(file: cli.File) -> List<Entry> {
  entries = read_word_list(file)
  if not entries.any(entry => entry.is_all_letters()) {
    fail BadInput { message: "{file.text()} has no usable words" }
  }

  if not entries.any(entry => entry.is_all_letters() and not entry.is_phrase()) {
    fail BadInput {
      message: "{file.text()}: each usable entry has a space in it, but spaces don't separate entries (use line ends or tabs)",
    }
  }

  entries
}

fn check_files(options: Options) -> Sections {
  puzzle = read_grid(options.grid)
  dictionary = read_word_list(options.words)
  intended: List<Entry> = if options.intended is some(file) { read_word_list(file) } else { [] }
  banned: List<Entry> = if options.banned is some(file) { read_banned_list(file) } else { [] }
  Sections(puzzle, dictionary, intended, banned, options.shortest) catch TooManyWords {} {
    fail BadInput { message: "the word list is too large to search in four gigabytes" }
  }
}

fn main() -> u8 {
  options = cli.read<Options>("wordsearch", reject_repeats: true) catch e { return cli.report(e) }
  sections = check_files(options) catch e {
    complain(e.message)
    return 2
  }

  io.with_stdout(add => report.write(sections, add)) catch e {
    return io.report(101, "wordsearch: the report is incomplete: {e}")
  }

  if sections.sightings.any(sighting => not sighting.is_excused()) { return 3 }
  if sections.missing.is_empty() { 0 } else { 1 }
}
