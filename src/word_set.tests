import ./solver
import ./vocabulary

// Returns the grid's rows, with a # in each cell that a word runs through.
fn marked(rows: Str, words: [Str]) -> List<Text> {
  puzzle = grid.parse(rows)
  set = WordSet(Set.of(words.map(word => word.char_list())))
  List.filled_by(puzzle.height(), row => {
    List
      .filled_by(puzzle.width, column => if set.runs_through(puzzle, Cell { row, column }) {
        "#"
      } else {
        "."
      })
      .join("")
  })
}

test "a word runs through each of its cells, and no others" {
  expect marked("xcatx\nxxxox\ntacxx", ["cat"]) == [".###.", ".....", "###.."]
  expect marked("xcatx\nxxxox\ntacxx", ["toc", "cot", "o"]) == [".....", "...#.", "....."]
  expect marked("xxt\nxax\ncxx", ["cat"]) == ["..#", ".#.", "#.."]
}

test "a word may fill the longest line, but doesn't wrap" {
  expect marked("c\na\nt", ["tac", "cats"]) == ["#", "#", "#"]
  expect marked("xca\ntxx", ["cat"]) == ["...", "..."]
}

type Pick = Int where 0 <= it < 2
type Side = Int where 1 <= it <= 5
type Spelling = List<Pick> where 1 <= it.size <= 6

fn text_of(picks: [Pick]) -> Text {
  picks.map(pick => if pick == 0 { "a" } else { "é" }).join("")
}

test "agrees with searching the whole grid" (
  height: Side,
  width: Side,
  picks: [Pick; 25],
  spellings: List<Spelling>,
) {
  puzzle =
    grid.parse(List.filled_by(height, row => text_of(picks[row * 5..row * 5 + width])).join("\n"))
  words: List<Word> = spellings.map(spelling => text_of(spelling).char_list())
  matches = solver.solve(puzzle, vocabulary.words_to_seek(puzzle, words))
  set = WordSet(Set.of(words))
  for row in 0..height {
    for column in 0..width {
      cell = Cell { row, column }
      expect set.runs_through(puzzle, cell) == matches.any(found => found.cells().has(cell))
    }
  }
}
