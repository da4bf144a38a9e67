# Notes

## Open questions
- **Should other letters have a second spelling too?** For now only ß, ẞ, the ligatures U+FB00 to
  U+FB06 and ʼ do. So a word is overlooked, with no warning, where a grid spells out the Armenian և or
  a ligature from U+FB13 to U+FB17, ŉ, ẚ, a Greek letter with an iota below (ᾳ as ΑΙ), or a pair such
  as ĳ, ǆ, æ or œ. Of those, և is common in everyday words.

## Rules that must always hold
1. A reported word's letters are exactly the grid's letters from its start cell to its end cell, in
   its direction.
2. No reported word wraps from one line of the grid to the next.
3. No hidden word is overlooked, in either spelling or any of the eight directions, even where words
   overlap.
4. Each word, start cell and direction is reported once, so no line of the table appears twice.
5. An intended entry is listed as missing exactly when neither spelling is anywhere in the grid.
6. Upper and lower case make no difference to what's found.
7. A list gives the same report whether tabs or line ends separate its entries.

## Other rules
- A cell holds one Unicode letter, of any alphabet, typed as one character or as a letter and its
  marks. A grid with anything else is refused, including a mark that doesn't combine with its letter
  into one character, such as a Hindi vowel sign.
- A line ends at LF, CR, CR LF, a vertical tab, a form feed, U+0085, U+2028 or U+2029. The line
  numbers in messages count all of those, and don't count tabs.
- In a word list, a tab ends an entry, and an empty entry is skipped. Spaces never separate entries,
  since "polar bear" is one word.
- Invisible characters, such as a byte-order mark or a soft hyphen, are ignored in every file.
- Accents count, and the program doesn't guess a language: case follows Unicode's default pairs. So
  "οδός" isn't found in ΟΔΟΣ, nor the Turkish "sık" in SIK or "ip" in İP. Both i and ı are shown as I.
- A one-letter word is reported in all eight directions, and a palindrome from both ends.
- Entries with the same letters, such as "he'll" and "hell", are one word. It's shown as its letters
  in capitals, so that a harmless spelling can't disguise a rude one.
- An entry's second spelling makes all of its changes at once, and there's none if that leaves no
  letters. An accent after a ligature joins the ligature's last letter.
- Each spelling is a word of its own in the table and among the duplicates, and both spellings of an
  intended entry are marked "(intended)". "Maße" and "Masse" give one line for one MASSE.
- An entry with a digit, a comma or another symbol is never found. That gets a warning on standard
  error, which counts entries and not spellings. A list with no words gets one too. Neither warning
  changes the exit code.
- Words of one length are in the order of their characters' codes, once their case is folded. A
  word's matches are in order of row, column and then direction, clockwise from right.
- `--intended` takes one list. Giving it twice is refused.
- A missing entry is listed once, as it was first typed, in the order of its list. "Fuß" and "FUẞ" are
  one entry. "Fuß" and "Fuss" are two, since FUß would do for only one of them.
- An intended word is a duplicate if it's in more than one set of cells, even inside a longer word.
  So one palindrome isn't a duplicate. A duplicate doesn't change the exit code.
