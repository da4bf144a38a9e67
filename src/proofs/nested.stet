// Why it's enough to look for a word in the first match of each other word.
part of nested

// The inner word is the outer one's letters from a to b, forwards or backwards.
spec fn is_part(inner: [Char], outer: [Char], a: Int, b: Int) -> Bool {
  0 <= a < outer.size
    and 0 <= b < outer.size
    and inner.size == max(b - a, a - b) + 1
    and every k in 0..inner.size {
      inner[k] == outer[if a <= b { a + k } else { a - k }]
    }
}

proof fn shared_cells_give_part(inner: Match, outer: Match, a: Int, b: Int, review: Review) {
  require review.matches.has(inner) and review.matches.has(outer)
  require 0 <= a < outer.size() and inner.start.is_steps_from(outer.start, outer.direction, a)
  require 0 <= b < outer.size() and inner.end.is_steps_from(outer.start, outer.direction, b)
  claim is_part(review.words[inner.word], review.words[outer.word], a, b)

  geometry.size_is_the_words(outer, review.grid, review.words)
}

proof fn part_is_spelled(word: [Char], outer: Match, a: Int, b: Int, review: Review) {
  require review.matches.has(outer) and is_part(word, review.words[outer.word], a, b)
  claim any start: Cell {
    any way: Direction {
      review.grid.spells(word, start, way) and outer.covers(start) and every end: Cell {
        if end.is_steps_from(start, way, word.size - 1) { outer.covers(end) }
      }
    }
  }

  start = Cell {
    row: outer.start.row + a * outer.direction.row_step,
    column: outer.start.column + a * outer.direction.column_step,
  }

  way = if a <= b { outer.direction } else { opposite(outer.direction) }
  prove start.is_steps_from(outer.start, outer.direction, a) and outer.covers(start)
  prove review.grid.spells(word, start, way)
  prove every end: Cell {
    if end.is_steps_from(start, way, word.size - 1) {
      end.is_steps_from(outer.start, outer.direction, b) and outer.covers(end)
    }
  }
}

spec fn opposite(way: Direction) -> Direction {
  claim result.row_step == -way.row_step and result.column_step == -way.column_step

  Direction.all[(Int(way) + 4) % 8]
}

proof fn every_match_is_around(inner: Match, outer: Match, other: Match, review: Review) {
  require review.matches.has(inner) and review.matches.has(outer) and review.matches.has(other)
  require has_one_place(inner, review) and review.reports_all(review.grid, review.words[inner.word])
  require is_around(outer, inner) and other.word == outer.word
  claim is_around(other, inner)

  prove every a in 0..outer.size() {
    every b in 0..outer.size() {
      if inner.start.is_steps_from(outer.start, outer.direction, a)
          and inner.end.is_steps_from(outer.start, outer.direction, b) {
        is_around(other, inner)
      }
    }
  } by {
    shared_cells_give_part(inner, outer, a, b, review)
    part_is_spelled(review.words[inner.word], other, a, b, review)
  }
}

proof fn first_matches_are_enough(firsts: [Match], singles: [Match], review: Review) {
  require every found in firsts + singles { review.matches.has(found) }
  require every found in review.matches {
    if review.intends(found) {
      firsts.any(first => first.word == found.word)
        and if has_one_place(found, review) { singles.any(first => first.word == found.word) }
    }
  }

  claim every inner in review.matches {
    every outer in review.matches {
      if is_only_inside(inner, outer, review)
          and review.reports_all(review.grid, review.words[inner.word]) {
        any single in singles {
          single.word == inner.word and firsts.any(first => is_around(first, single))
        }
      }
    }
  } by {
    geometry.covers_its_ends(inner, review.grid, review.words)
    prove every first in firsts {
      if first.word == outer.word { is_around(first, inner) }
    } by {
      every_match_is_around(inner, outer, first, review)
    }
  }
}
