# wordsearch

Checks a word search before it goes to print. It lists every dictionary word that's hidden in the
grid, in all eight directions, so that you can spot the rude ones. Given the words that you meant to
hide, it also says which are missing, and which are there more than once.

## Running it

Build it with `stet release -o out/wordsearch`. Then:

    printf 'C A T S\nO X A R\nW E T A\n' > grid.txt
    printf 'ate\ncat\ncats\nox\nrat\n' > dictionary.txt
    printf 'cow\ncat\npolar bear\n' > intended.txt
    out/wordsearch grid.txt dictionary.txt --intended intended.txt

It prints:

    Word  Start  End    Direction
    CATS  r1c1   r1c4   right
    ATE   r3c4   r3c2   left
    CAT   r1c1   r1c3   right (intended)
    COW   r1c1   r3c1   down (intended)
    OX    r2c1   r2c2   right

    Intended words that are missing:
      polar bear

`r3c4` is row 3, column 4, counting from 1 at the top left. The longest words come first.

- **The grid** has a row of letters on each line, all of one length. Spaces, tabs and blank lines
  are ignored.
- **A word list** has line ends or tabs between its entries, so it can be pasted from a spreadsheet.
  Spaces, dashes, apostrophes and full stops are ignored, so `X-ray` is found as XRAY. `--intended` is
  optional, and its words needn't be in the dictionary.
- **An entry with ß, a ligature or ʼ has a second spelling,** and both are searched for. In it, ß or ẞ
  is SS, a ligature from U+FB00 to U+FB06 is its letters, and ʼ (U+02BC) is left out. So `Straße` is
  found in STRAßE and in STRASSE. A grid's cell is never spelled out, so `Masse` isn't found in MAßE.
- Files are UTF-8. Case is ignored, but accents count.
- It exits with 0, with 1 if an intended word is missing, or with 2 if it can't use its input. Any
  other code means that the report is incomplete.

A printed puzzle and 100,000 words take about a quarter of a second.

## Limits

Each of these can leave a word unreported, with no warning.

- **Spaces never separate entries,** since "polar bear" is one word. So `cat dog cow` on one line is
  one entry. Put line ends or tabs between them.
- **Accents count, and the program doesn't guess a language.** So `οδός` isn't found in ΟΔΟΣ, nor the
  Turkish `sık` in SIK. A list that's typed in capitals, as the grid has them, finds those. Both i and
  ı are shown as I.
- **No other letter has a second spelling.** So the Armenian `և` isn't found in ԵՒ, nor `œ` in OE. List
  such a word as the grid spells it.

## How far it can be trusted

The grid's lines are joined into a text for each direction, and a library searches those texts. The
library doesn't prove this kind of search. So what it finds is checked on every run, and that it
finds everything is only tested. The proofs start from the grid and the entries' spellings as they
were read, and stop before the report is printed.

**Checked on every run.** The program stops, and prints no report, if:
- The search gives a word that isn't at that place in the text.
- A word has the same start cell and direction twice, or its matches aren't in order of row, column
  and direction.

**Proved,** relying on those checks:
- A match's word is a spelling of an entry in one of your lists. Its letters are exactly the grid's,
  in a straight line from the start cell to the end cell, in the match's direction. So none wraps to
  another line.
- A word is searched for once, however often it's listed. So no two matches have the same letters,
  start cell and direction.
- The longest words come first, and words of one length are in the order of their characters' codes.
- An intended entry that isn't listed as missing really is in the grid, in one of its spellings. Only
  intended entries are listed as missing, and none twice.
- The intended words are exactly the spellings of the intended entries.
- An intended word is a duplicate exactly when its matches are in more than one set of cells, and its
  count of places is the number of those sets.

**Proved, provided that the search overlooks nothing in the eight texts:**
- Wherever an entry of either list is hidden, in either spelling and any of the eight directions, it
  has a match.
- An entry that's listed as missing is nowhere in the grid, in either spelling.

**Only tested:**
- That the search overlooks nothing in a text, including the step from the library's byte offsets to
  characters. That's checked against every word at every offset, on generated texts and puzzles.
- That good input gets a report, and isn't refused or stopped by a check, and that a word list is
  refused if it's too large for the library's four gigabytes.
- Reading the files, and ignoring case, which are tried for every letter, in either case, and every
  kind of line end. That includes working out an entry's second spelling, and that tabs and line ends
  give the same report.
- The order and spelling of the missing words, that a duplicate is listed once, the exit codes, and
  printing the report, including its names for cells and directions.

Whole reports are compared with a plain walk of the grid, on generated puzzles and with 100,000
words.
