# wordsearch

Checks a word search before it goes to print. It lists every dictionary word that's hidden in the
grid, in all eight directions, so that you can spot the rude ones. Given the words that you meant to
hide, it also says which are missing, which are there more than once, and which are only inside
another. Given a list of banned words, it says where each is hidden, and which letter to change.

## Running it

Build it with `stet release -o out/wordsearch`. Then:

    printf 'C A T S\nO X A R\nW E T A\n' > grid.txt
    printf 'ate\ncat\ncats\nox\nrat\n' > dictionary.txt
    printf 'cow\ncat\npolar bear\n' > intended.txt
    out/wordsearch grid.txt dictionary.txt --intended intended.txt

It prints:

    Word  Start  End    Direction
    CATS  r1c1   r1c4   right
    ATE   r3c4   r3c2   left
    CAT   r1c1   r1c3   right (intended)
    COW   r1c1   r3c1   down (intended)
    OX    r2c1   r2c2   right

    Intended words that are missing:
      polar bear

`r3c4` is row 3, column 4, counting from 1 at the top left. The longest words come first.

- **The grid** has a row of letters on each line, all of one length. Spaces and tabs are ignored, and
  so are blank lines before the first row and after the last. The rows may be double spaced, but a grid
  is refused unless every two neighbouring rows have the same number of blank lines between them. A line
  of only spaces, tabs or invisible characters is blank.
- **A word list** has line ends or tabs between its entries, so it can be pasted from a spreadsheet.
  Spaces, dashes, apostrophes and full stops are ignored, so `X-ray` is found as XRAY. `--intended` is
  optional, and its words needn't be in the dictionary.
- **An entry with ß, a ligature or ʼ has a second spelling,** and both are searched for. In it, ß or ẞ
  is SS, a ligature from U+FB00 to U+FB06 is its letters, and ʼ (U+02BC) is left out. So `Straße` is
  found in STRAßE and in STRASSE. A grid's cell is never spelled out, so `Masse` isn't found in MAßE.
- Files are UTF-8. Case is ignored, but accents count.
- It exits with 0, with 1 if an intended word is missing, with 2 if it can't use its input, or with 3
  for a banned word, as below. Any other code means that the report is incomplete.

A printed puzzle and 100,000 words take about a quarter of a second, and 2,000 banned words add little.

## Words with no place of their own

With the grid `RAINBOW`, and both `rain` and `rainbow` intended, the report has this between the
duplicates and the missing words:

    Intended words that are only inside another:
      RAIN, inside RAINBOW

A word is listed if it has exactly one place, and all its cells are in one match of a different intended
word, whichever way that reads. So one STOP lists both `stop` and `pots`. A word with several places is
only a duplicate. A listed word isn't missing, and doesn't change the exit code or the advice.

## Leaving out short words

A large dictionary finds hundreds of tiny words. `--shortest N`, or `-s N`, leaves the words of fewer
than N letters out of the table. N is a whole number from 1 to 1000, and can be given only once. With
`-s 3`, the report above has no OX.

- A word's letters are counted by the cells that it would cover. So `X-ray` has four, and `été` three.
- Each spelling is counted on its own. With `--shortest 4`, `Fuß` is shown as FUSS, but not as FUß.
- **Short words are still checked.** The option only shortens the table. The sections below it, the
  warnings and the exit code stay the same.

## Banned words

`--banned FILE`, or `-b FILE`, is a list of words that mustn't be in the puzzle. They needn't be in the
dictionary, and both spellings of an entry are banned. A list with no usable words is refused. So is one
in which every usable entry has a space between its letters, since spaces don't separate entries.

    printf 'PARCEL\nXXXCOW\nDAMNXX\nSOXXXX\nSXWXXX\n' > grid.txt
    printf 'parcel\ncow\n' > intended.txt
    printf 'damn\ncrap\nass\n' > banned.txt
    out/wordsearch grid.txt dictionary.txt --intended intended.txt --banned banned.txt

The table marks them `(banned)`, and the report ends with `No banned word is hidden.` or:

    Banned words that are hidden:
      CRAP, r1c4 to r1c1: inside PARCEL
      DAMN, r3c1 to r3c4: change r3c1 to E

| Advice | Meaning |
|-|-|
| `inside PARCEL` | The word isn't intended, but all its cells are in that intended word. |
| `change r3c1 to E` | That cell is filler, which no intended word uses. The new letter is one that the grid already has. |
| `no filler to change` | Intended words use all of its cells. |
| `no safe change` | Each letter that was tried left a banned or an intended word in that cell. |

The changes are chosen together, so make all of them. No file is written, and the rest of the report
is about the grid as you gave it. A change may make or remove a word that's only in the dictionary, so
check the puzzle again afterwards. With no intended words, the places are listed without advice.

**An entry that isn't all letters can't be checked.** It gets a warning, and doesn't change the exit
code, since shared lists often hold entries like `a$$`. The report lists such entries just before its
last section, and its all-clear leaves them out:

    Banned entries that weren't checked:
      damn*

    No banned word that was checked is hidden.

**Mend any missing words first.** Changes are advised even while an intended word is missing. A
mistyped word's cells count as filler, so a change may land on one of them.

The exit code is 3 if any place is listed without `inside`, even if an intended word is missing too.

Choosing changes is slow in a huge grid whose intended or banned words have hundreds of letters.

## Limits

Each of these can make a report wrong, with no warning.

- **Spaces never separate entries,** since "polar bear" is one word. So `cat dog cow` on one line is
  one entry. Put line ends or tabs between them. A banned list is only refused for this if it has no
  single word at all. One that mixes phrases and single words is accepted, so with `damn - mild` and
  `crap` on its two lines, DAMN isn't banned.
- **A title with no wider gap under it still counts as a row,** if it has as many letters as one. That
  shifts every row number. A second puzzle with no wider gap above it is read as more rows too.
- **Accents count, and the program doesn't guess a language.** So `οδός` isn't found in ΟΔΟΣ, nor the
  Turkish `sık` in SIK. A list that's typed in capitals, as the grid has them, finds those. Both i and
  ı are shown as I.
- **No other letter has a second spelling.** So the Armenian `և` isn't found in ԵՒ, nor `œ` in OE. List
  such a word as the grid spells it.

## How far it can be trusted

The grid's lines are joined into a text for each direction, and a library searches those eight texts.
The library doesn't prove this kind of search. So what it finds is checked on every run, and that it
finds everything is only tested. Reading the files, printing the report and choosing the exit code
are only tested too. The proofs cover the work in between.

Below, a *match* is a word that the search found, with its start cell and direction. A *place* is the
cells that a match covers, so a palindrome has two matches in one place.

**Checked on every run.** The program stops, and prints no report, if:
- The search gives a word that isn't at that place in the text.
- A word has the same start cell and direction twice, or its matches aren't in order of row, column
  and direction.

**Proved,** relying on those checks:
- A match's word is a spelling of an entry in one of your lists. Its letters are exactly the grid's,
  in a straight line from the start cell to the end cell, in the match's direction. So none wraps to
  another line.
- A word is searched for once, however often it's listed. So no two matches have the same letters,
  start cell and direction.
- The longest words come first, and words of one length are in the order of their characters' codes.
- The table has every match, in that order, except that `--shortest N` leaves out exactly those of
  fewer than N letters.
- An intended entry that isn't listed as missing really is in the grid, in one of its spellings. Only
  intended entries are listed as missing, and none twice.
- A word counts as intended, or as banned, exactly when it's a spelling of an entry in that list.
- An intended word counts as a duplicate exactly when it was found in more than one place, and its
  count of places is right. Each spelling is counted on its own.
- A word that's listed as only inside another is intended, and was found in exactly one place. All its
  cells lie in a match of the different intended word that its line names.
- The list of unchecked entries has each banned entry that isn't all letters, once, and nothing else.
  Telling whether an entry is all letters is only tested.
- The list of hidden banned words has one line for each place where one was found, and nothing else.
- A banned word is `inside` exactly when it isn't intended, and all its cells lie in one match of an
  intended word. The word that the advice names has such a match.
- The advised changes can all be made together. That removes each banned word from the place whose
  line advises a change, puts no banned or intended word anywhere new, and leaves the intended words
  wherever they were found.

**Proved, provided that the search overlooks nothing in the eight texts:**
- Wherever an entry of any list is hidden, in either spelling and any of the eight directions, it
  has a match, unless that spelling is shorter than `--shortest` and neither intended nor banned.
- `--shortest` takes away no match of a word that's long enough, adds none, and doesn't change which
  words are missing.
- An entry that's listed as missing is nowhere in the grid, in either spelling.
- An intended word that has exactly one place, all inside one match of a different intended word, is
  listed as only inside another, however short it is.
- Wherever a banned word is hidden, in either spelling and however short, that place is listed.
- The advised changes spoil no intended word, wherever it's hidden.
- A banned list takes no match out of the table, and doesn't change which words are missing.

**Only tested:**
- That the search overlooks nothing in a text, including the step from the library's byte offsets to
  characters. That's checked against every word at every offset, on generated texts and puzzles.
- That good input gets a report, and isn't refused or stopped by a check, and that a word list is
  refused if it's too large for the library's four gigabytes.
- Reading the files, and ignoring case, which are tried for every letter, in either case, and every
  kind of line end. That includes working out an entry's second spelling, and that tabs and line ends
  give the same report. It also includes refusing a grid whose rows aren't evenly spaced.
- That a change is advised whenever the rules give one, and which it is. That includes when a line says
  `no filler to change` or `no safe change`, which match `inside` names, and the order of the lines.
- That a changed letter reads back the same from its capital, which is tried for every letter.
- That a banned list doesn't change the duplicates, and that one with no usable words, or only
  phrases, is refused.
- That the words that are only inside another are listed once each, in the table's order, and that each
  names the first match that it's inside.
- The order of the unchecked entries, and that the all-clear is reworded whenever there are any.
- That `--shortest` doesn't change what's printed below the table, or the warnings.
- That `--shortest 1` gives the same report and exit code as no option, and that a bad N is refused.
- The order and spelling of the missing words, that a duplicate is listed once, the exit codes, and
  printing the report, including its names for cells and directions.

Whole reports are compared with a plain walk of the grid, on generated puzzles and with 100,000
words. The advice is compared with searching the whole grid again for each change, on small puzzles.
On large ones, with 2,000 banned words, the changes are made and the grid is walked again.
