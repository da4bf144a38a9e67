import ./word_list

fn solved(rows: Str, list: Str) -> List<Text> {
  entries = word_list.parse(list)
  solve(grid.parse(rows), entries.map(entry => entry.word)).map(found => {
    cells = "{found.start.row},{found.start.column} {found.end.row},{found.end.column}"
    "{entries[found.word].typed} {cells} {found.direction.label}"
  })
}

test "a word is found in each of the eight directions" {
  expect solved("t t t t t\nx a a a x\nt a C a t\nx a a a x\nt t t t t", "CAT") == [
    "CAT 2,2 2,4 right",
    "CAT 2,2 4,4 down-right",
    "CAT 2,2 4,2 down",
    "CAT 2,2 4,0 down-left",
    "CAT 2,2 2,0 left",
    "CAT 2,2 0,0 up-left",
    "CAT 2,2 0,2 up",
    "CAT 2,2 0,4 up-right",
  ]
}

test "no word wraps from one line to the next" {
  expect solved("xca\ntxx", "cat") == []
  expect solved("xt\ncx\nax", "cat") == []
  expect solved("cta\nxax", "cat") == []
}

test "a palindrome is found from both ends, and a single letter in every direction" {
  expect solved("eye", "eye") == ["eye 0,0 0,2 right", "eye 0,2 0,0 left"]
  expect solved("a", "a").size == 8
}

test "cells stay exact after letters that take several bytes" {
  expect solved("語語語語\nÉTÉ𐐀", "té𐐨") == ["té𐐨 1,1 1,3 right"]
}

// Walks from every cell in every direction.
fn model(rows: [List<Char>], words: [Word]) -> List<Match> {
  steps: List<(Direction, Int, Int)> = [
    (:right, 0, 1),
    (:down_right, 1, 1),
    (:down, 1, 0),
    (:down_left, 1, -1),
    (:left, 0, -1),
    (:up_left, -1, -1),
    (:up, -1, 0),
    (:up_right, -1, 1),
  ]
  var matches = List<Match>()
  for index, word in words {
    for row in 0..rows.size {
      for column in 0..rows[row].size {
        for (direction, down, across) in steps {
          cells = List.filled_by(word.size, k => Cell {
            row: row + k * down,
            column: column + k * across,
          })

          if cells.filter_map(cell => rows.get(cell.row)?.get(cell.column)) == word {
            matches.push(Match {
              word: index,
              start: cells[0],
              end: cells[word.size - 1],
              direction,
            })
          }
        }
      }
    }
  }

  matches
}

const alphabet: List<Char> = "aé語".char_list()
type Letter = Int where 0 <= it < 3
type Side = Int where 1 <= it <= 6
type Spelling = List<Letter> where 1 <= it.size <= 6

test "agrees with walking the grid" (
  height: Side,
  width: Side,
  picks: [Letter; 36],
  spellings: List<Spelling>,
) {
  puzzle = grid.parse(
    List
      .filled_by(
        height,
        row => List.filled_by(width, column => "{alphabet[picks[row * 6 + column]]}").join(""),
      )
      .join("\n")
  )
  var words = List<Word>()
  for spelling in spellings { words.push_unique(spelling.map(pick => alphabet[pick])) }
  expect solve(puzzle, words) == model(puzzle.rows, words)
}
