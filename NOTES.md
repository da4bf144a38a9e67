# Notes

## Open questions
- **Does rule 12 cover a list that's too large to search?** A dictionary's short words take no room in
  the search, so a list that's refused without `--shortest` may get a report with it. For now it does
  get one, since the rule is taken to compare two reports.

## Rules that must always hold
1. A reported word's letters are exactly the grid's letters from its start cell to its end cell, in
   its direction.
2. No reported word wraps from one line of the grid to the next.
3. No hidden word is overlooked, in either spelling or any of the eight directions, even where words
   overlap. With `--shortest N`, that holds for words of N letters or more, whose lines in the table
   have the same cells, directions and order as without it.
4. Each word, start cell and direction is reported once, so no line of the table appears twice.
5. An intended entry is listed as missing exactly when neither spelling is anywhere in the grid.
6. Upper and lower case make no difference to what's found.
7. A list gives the same report whether tabs or line ends separate its entries.
8. If a banned word is anywhere in the grid, in either spelling, the last section lists it.
9. Making all the advised changes removes every place that was given one, makes no new banned word,
   and leaves the intended words exactly where they were.
10. A banned list never takes a match out of the table, nor changes which intended words are missing
    or duplicated.
11. `--shortest 1` gives the same report and exit code as leaving the option out.
12. `--shortest` changes nothing but the table.
13. The report never says `No banned word is hidden.` while a banned entry went unchecked.
14. An intended word that's missing, hidden twice or only inside another is always pointed out,
    whatever `--shortest` is.

## Other rules
- A cell holds one Unicode letter, of any alphabet, typed as one character or as a letter and its
  marks. A grid with anything else is refused, including a mark that doesn't combine with its letter
  into one character, such as a Hindi vowel sign.
- A grid that's refused for uneven gaps names the first line of the first widest one. A character that
  isn't a letter, or a row of the wrong length, is reported first, wherever it is.
- A line ends at LF, CR, CR LF, a vertical tab, a form feed, U+0085, U+2028 or U+2029. The line
  numbers in messages count all of those, and don't count tabs.
- In a word list, a tab ends an entry, and an empty entry is skipped. Spaces never separate entries,
  since "polar bear" is one word.
- Invisible characters, such as a byte-order mark or a soft hyphen, are ignored in every file.
- Accents count, and the program doesn't guess a language: case follows Unicode's default pairs. So
  "οδός" isn't found in ΟΔΟΣ, nor the Turkish "sık" in SIK or "ip" in İP. Both i and ı are shown as I.
- A one-letter word is reported in all eight directions, and a palindrome from both ends.
- Entries with the same letters, such as "he'll" and "hell", are one word. It's shown as its letters
  in capitals, so that a harmless spelling can't disguise a rude one.
- An entry's second spelling makes all of its changes at once, and there's none if that leaves no
  letters. An accent after a ligature joins the ligature's last letter.
- Each spelling is a word of its own in the table and among the duplicates, and both spellings of an
  intended or a banned entry are marked. "Maße" and "Masse" give one line for one MASSE.
- An entry with a digit, a comma or another symbol is never found. That gets a warning on standard
  error, which counts entries and not spellings. A list with no words gets one too. Neither warning
  changes the exit code.
- Words of one length are in the order of their characters' codes, once their case is folded. A
  word's matches are in order of row, column and then direction, clockwise from right.
- `--intended` and `--banned` each take one list. Giving either twice is refused.
- A missing entry is listed once, as it was first typed, in the order of its list. "Fuß" and "FUẞ" are
  one entry. "Fuß" and "Fuss" are two, since FUß would do for only one of them.
- An intended word is a duplicate if it's in more than one set of cells, even inside a longer word.
  So one palindrome isn't a duplicate. A duplicate doesn't change the exit code.
- The words that are only inside another are in the table's order, and each line names the first match
  in the table that has all its cells. Each spelling is a word of its own there too, so with intended
  "ʼtis", the TIS in ʼTIS is listed.
- A banned list in which no entry is all letters gets its warning, and then is refused with "no usable
  words" and exit code 2. So is an empty one.
- A banned list is also refused, after any warning, if each entry that's all letters has a space
  between its first letter and its last. Any of Unicode's spaces counts, but an invisible one doesn't.
- A banned entry is unchecked if neither spelling is all letters. Those are listed as missing entries
  are. An entry with only dashes, apostrophes and full stops, such as `---`, is empty and isn't listed.
- The last section has a line for each place of each banned word, in the table's order. A word that's
  read from the same cells in several directions has only its first line.
- A cell is filler if no match of an intended word covers it, and a duplicate's matches all count.
- Changes are chosen for the places in order, keeping the changes so far, and skipping a place that
  has a changed cell. A place's filler cells are tried from start to end. In each, the original grid's
  letters are tried in order of their folded codes, apart from ı. The first change after which no
  banned or intended word runs through that cell is taken, so a missing word is never made either.
- Once all changes are chosen, a place's advice is the first of these that applies:
  1. `inside PARCEL`, if its word isn't intended and all its cells lie in one match of an intended
     word, whichever way that reads. It names the first such match in the table.
  2. `change r3c1 to E`, for the earliest change to any of its cells.
  3. `no filler to change`, if it has no filler cell.
  4. `no safe change`.
- With no intended words, whether the list is left out or empty, there are no changes and no advice.
- The exit code is 3 if any place is listed without `inside`, even if an intended word is missing too.
- Changes are advised even while an intended word is missing.
- With `--shortest`, a list with only short words isn't an empty one, and "the table" in the rules for
  the other sections means the table without the option.
