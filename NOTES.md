# Notes

## Open questions
- **Should a one-letter word be reported in all eight directions?** For now it is, since each word,
  start cell and direction is to be reported once. For the same reason, a palindrome is reported
  from each of its ends.
- **Does ignoring case depend on the language?** For now it follows Unicode's default pairs, one
  letter for one letter. So ß doesn't match SS, and I matches i but not the Turkish ı.

## Rules that must always hold
1. A reported word's letters are exactly the grid's letters from its start cell to its end cell, in
   its direction.
2. No reported word wraps from one line of the grid to the next.
3. No hidden word is overlooked, in any of the eight directions, even where words overlap.
4. Each word, start cell and direction is reported once.
5. An intended word is listed as missing exactly when it's nowhere in the grid.
6. Upper and lower case make no difference to what's found.
