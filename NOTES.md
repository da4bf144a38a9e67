# Notes

## Rules that must always hold
1. A reported word's letters are exactly the grid's letters from its start cell to its end cell, in
   its direction. So none wraps from one line of the grid to the next.
2. No hidden word is overlooked, in either spelling or any of the eight directions, even where words
   overlap.
3. Each word, start cell and direction is reported once, so no line of the table appears twice.
4. Upper and lower case make no difference to what's found.
5. A list gives the same report whether tabs or line ends separate its entries.
6. An intended entry is listed as missing exactly when neither spelling is anywhere in the grid. An
   intended word that's hidden twice, or only inside another, is always pointed out.
7. If a banned word is anywhere in the grid, in either spelling, the last section lists it. The report
   never says `No banned word is hidden.` while a banned entry went unchecked.
8. Making all the advised changes removes every place that was given one, makes no new banned word,
   and leaves the intended words exactly where they were.
9. A banned list never takes a match out of the table, nor changes which intended words are missing
   or duplicated.
10. `--shortest N` only takes the words of fewer than N letters out of the table, so `--shortest 1`
    changes nothing. The other lines keep their cells, directions and order, and the sections below the
    table, the warnings and the exit code stay the same. This rule compares two reports, so a list that
    only fits the search with `--shortest` still gets one.

## Other rules
"The table" here means the table without `--shortest`.

### Reading the files
- A cell holds one Unicode letter, of any alphabet, typed as one character or as a letter and its
  marks. A grid with anything else is refused, including a mark that doesn't combine with its letter
  into one character, such as a Hindi vowel sign.
- A grid that's refused for uneven gaps names the first line of the first widest one. A character that
  isn't a letter, or a row of the wrong length, is reported first, wherever it is.
- A line ends at LF, CR, CR LF, a vertical tab, a form feed, U+0085, U+2028 or U+2029. The line
  numbers in messages count all of those, and don't count tabs.
- Invisible characters, such as a byte-order mark or a soft hyphen, are ignored in every file.
- Case follows Unicode's default pairs, so "ip" isn't found in İP.
- An empty entry is skipped in every list, and so is one with only dashes, apostrophes and full stops,
  such as `---`.
- An entry's second spelling makes all of its changes at once, and there's none if that leaves no
  letters. An accent after a ligature joins the ligature's last letter.
- An entry is all letters if either spelling is. Any other, such as one with a digit or a comma, is
  never found. That gets a warning on standard error, which counts entries and not spellings. A list
  with no words gets one too. Neither warning changes the exit code.
- A banned list gets any warning before it's refused. Its usable entries are those that are all
  letters, and one has a space only if that's between its first letter and its last. Any of Unicode's
  spaces counts, but an invisible one doesn't.

### The table and the intended words
- A one-letter word is reported in all eight directions, and a palindrome from both ends.
- Entries with the same letters, such as "he'll" and "hell", are one word, and "Maße" and "Masse" give
  one line for one MASSE. A word is shown as its letters in capitals, so that a harmless spelling can't
  disguise a rude one.
- Each spelling is a word of its own in the table, among the duplicates and among the words that are
  only inside another. So with intended "ʼtis", the TIS in ʼTIS is listed. Both spellings of an
  intended or a banned entry count as intended or banned, and are marked.
- Words of one length are in the order of their characters' codes, once their case is folded. A
  word's matches are in order of row, column and then direction, clockwise from right.
- An intended word is a duplicate even if one of its places is inside a longer word.
- The duplicates and the words that are only inside another are listed once each. They're in the
  table's order, and so are the hidden banned words. A line that says `inside` names the table's
  first match of another intended word that has all the cells, whichever way that reads.
- A missing or an unchecked entry is listed once, as it was first typed, in the order of its list.
  "Fuß" and "FUẞ" are one entry. "Fuß" and "Fuss" are two, since FUß would do for only one of them.

### Banned words
- A banned word that's read from the same cells in several directions has only its first match in the
  last section.
- Every match of an intended word keeps its cells from being filler, even if the word is a duplicate.
- Changes are chosen for the places in order, keeping the changes so far, and skipping a place that
  has a changed cell. A place's filler cells are tried from start to end. In each, the original grid's
  letters are tried in order of their folded codes, apart from ı. The first change after which no
  banned or intended word runs through that cell is taken, so a missing word is never made either.
- Once all changes are chosen, a place's advice is the first that applies of `inside`, `change`,
  `no filler to change` and `no safe change`. A `change` is the earliest one to any of its cells.
- An empty list of intended words gives no changes and no advice, just as leaving it out does.
