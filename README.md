# wordsearch

wordsearch checks a word search before it goes to print. It lists every dictionary word that's hidden
in the grid, in all eight directions, so that you can spot the ones that you didn't mean to put there.
It also checks that each word you did mean to hide has exactly one place of its own. If it finds a word
that you've banned, it tells you which letter to change.

## Checking a puzzle

Build the program, write a grid and three word lists, and run the check:

    stet release -o out/wordsearch
    printf 'RAINBOW\nFOXQFOX\nQDAMNQQ\n' > grid.txt
    printf 'rain\nin\n' > dictionary.txt
    printf 'rainbow\nbow\nfox\nhail\n' > intended.txt
    printf 'damn\na$$\n' > banned.txt
    out/wordsearch grid.txt dictionary.txt --intended intended.txt --banned banned.txt --shortest 4

It warns on standard error that one banned entry isn't all letters, prints this report, and exits
with 3:

    Word     Start  End    Direction
    RAINBOW  r1c1   r1c7   right (intended)
    DAMN     r3c2   r3c5   right (banned)
    RAIN     r1c1   r1c4   right

    Intended words that are hidden more than once:
      FOX, in 2 places

    Intended words that are only inside another:
      BOW, inside RAINBOW

    Intended words that are missing:
      hail

    Banned entries that weren't checked:
      a$$

    Banned words that are hidden:
      DAMN, r3c2 to r3c5: change r3c2 to A

You always need the grid and the dictionary. Each of these options can be left out, or given once:

- `--intended FILE`, or `-i FILE`, lists the words that you meant to hide.
- `--banned FILE`, or `-b FILE`, lists the words that mustn't be in the puzzle.
- `--shortest N`, or `-s N`, leaves words of fewer than N letters out of the table, since a large
  dictionary finds hundreds of tiny ones. N is a whole number from 1 to 1000. Short intended and
  banned words are still checked, so the rest of the report, the warnings and the exit code stay the
  same.

Intended and banned words needn't be in the dictionary. A printed puzzle and 100,000 words take about a
quarter of a second, and 2,000 banned words add little.

## Reading the report

The sections come in this order, and you only get those that apply.

1. **The table** has a line for each *match*, which is a word with its start cell and its direction.
   The longest words come first. `r3c2` is row 3, column 2, counting from 1 at the top left. Intended
   and banned words are marked.
2. **Intended words that are hidden more than once** give the puzzle a second answer. A *place* is the
   cells that a match covers, so a palindrome has two matches but only one place.
3. **Intended words that are only inside another** have exactly one place, and all its cells are in one
   match of a different intended word, whichever way that reads. So one STOP lists both `stop` and
   `pots`. Such a word isn't missing, and doesn't change the advice.
4. **Intended words that are missing** are nowhere in the grid. If there are none, the report says
   `No intended word is missing.`
5. **Banned entries that weren't checked** aren't all letters, so no grid could hold them. They get a
   warning but don't fail the puzzle, since shared lists often have entries like `a$$`.
6. **Banned words that are hidden** have a line for each place. If there are none, the report says
   `No banned word is hidden.`, or `No banned word that was checked is hidden.` if any went unchecked.

If you gave intended words, each line of the last section ends with advice:

| Advice | Meaning |
|-|-|
| `inside PARCEL` | The word isn't intended, but all its cells are in one match of that intended word. |
| `change r3c2 to A` | That cell is filler, which no intended word uses. The new letter is one that the grid already has. |
| `no filler to change` | Intended words use all of its cells. |
| `no safe change` | Each letter that was tried left a banned or an intended word in that cell. |

Mend any missing words first, since a mistyped word's cells count as filler, and a change may land on
one of them. Then make all of the changes, because they're chosen together. The program writes no file,
and the rest of the report is about the grid as you gave it. A change may make or remove a word that's
only in the dictionary, so check the puzzle again afterwards.

## Exit codes

| Code | Meaning |
|-|-|
| 0 | The puzzle passes, though it may have words that are hidden twice or only inside another. |
| 1 | An intended word is missing. |
| 2 | The program couldn't use its input, and printed no report. |
| 3 | A banned word is listed without `inside`. You get 3 even if an intended word is missing too. |

Any other code means that the report is incomplete.

## Writing the files

All files are UTF-8. Case is ignored, but accents count.

**The grid** has a row of letters on each line, all of one length. Spaces and tabs are ignored, and so
are blank lines before the first row and after the last. The rows may be double spaced, but a grid is
refused unless every two neighbouring rows have the same number of blank lines between them. A line of
only spaces, tabs or invisible characters is blank.

**A word list** has line ends or tabs between its entries, so it can be pasted from a spreadsheet.
Spaces, dashes, apostrophes and full stops are ignored, so `X-ray` is found as XRAY. A banned list with
no usable words is refused, and so is one in which every usable entry has a space between its letters.
The lists are also refused if they're too large to search in four gigabytes.

**An entry with ß, a ligature or ʼ has a second spelling,** and both are searched for. In it, ß or ẞ is
SS, a ligature from U+FB00 to U+FB06 is its letters, and ʼ (U+02BC) is left out. So `Straße` is found in
STRAßE and in STRASSE.

`--shortest` counts the cells that a word would cover, so `X-ray` has four letters and `été` has three.
Each spelling is counted on its own, so with `--shortest 4`, `Fuß` is shown as FUSS but not as FUß.

## Limits

Each of these can make a report wrong or misleading, with no warning.

- **Spaces never separate entries,** since "polar bear" is one word. So `cat dog cow` on one line is one
  entry. A banned list that mixes phrases and single words is accepted, so with `damn - mild` and `crap`
  on its two lines, DAMN isn't banned.
- **A title with no wider gap under it counts as a row,** if it has as many letters as one. That shifts
  every row number. A second puzzle with no wider gap above it is read as more rows too.
- **A blank cell shifts the rest of its row to the left.** The grid is only refused if its rows then
  have different numbers of letters.
- **A word needs the grid's own spelling, even if it's banned.** So `enculé` isn't caught in ENCULE. A
  grid's cell is never spelled out, so `Scheisse` isn't caught in SCHEIßE either.
- **The program doesn't guess a language.** So `οδός` isn't found in ΟΔΟΣ, nor the Turkish `sık` in SIK.
  A list that's typed in capitals, as the grid has them, finds those.
- **A change to I means i, and never ı,** though the report shows both letters as I.
- **Full-width and look-alike letters are other letters.** So `damn` isn't caught in ＤＡＭＮ, nor where
  the grid has a Cyrillic А.
- **An entry with both a ligature and ß has no half-way spelling,** so `ﬂießen` isn't found in FLIEßEN.
- **No other letter has a second spelling.** So the Armenian `և` isn't found in ԵՒ, nor `œ` in OE. List
  such a word as the grid spells it.

Choosing changes is also slow in a huge grid whose intended or banned words have hundreds of letters.

## What is proved, and what is only tested

The proofs cover the work between reading the files and printing the report. That work joins the grid's
lines into a text for each direction, and has a library search those eight texts. The search isn't
proved, so its answers are **checked on every run**. The program stops without a report if a word isn't
where the search says, or if a word's matches repeat or are out of order.

With those checks, these are **proved**:

- Each match is a word from your lists, and has exactly the grid's letters in a straight line from its
  start cell to its end cell. So none wraps to another line. No match is repeated.
- The table has every match, longest first, except just those that are shorter than `--shortest`.
- An intended entry that isn't listed as missing really is in the grid.
- The words that are listed as hidden more than once are just the intended ones that were found in
  several places, and their counts are right. One that's listed as only inside another was found in a
  single place, which is inside the intended word that its line names.
- Just the banned entries that aren't all letters are listed as unchecked. Each place where a banned
  word was found is listed once, and is called `inside` exactly when it meets the rule above.
- The advised changes can all be made together. They remove each banned word that was given one, put no
  banned or intended word anywhere new, and leave the intended words where they were found.

These are **proved, provided that the search overlooks nothing** in the eight texts:

- Every hidden word is found, in either spelling and any direction, unless it's shorter than
  `--shortest` and neither intended nor banned. So no banned word goes unlisted, and nor does an
  intended one that's hidden twice or only inside another. A word that's listed as missing isn't there.
- A banned list takes no match out of the table, and `--shortest` takes out only short ones. Neither
  changes which words are missing.

Everything else is **only tested**. In particular, no proof covers these:

- The search overlooks nothing, and good input gets a report.
- The files are read as described, which covers case, second spellings, telling whether an entry is all
  letters, and each warning and refusal.
- A change is advised whenever the rules give one, and it's the one that they give.
- The sections below the table have their lines in the right order, and `--shortest` doesn't alter them.
- The report is printed correctly, with the right all-clear, and the exit code is right.

The tests compare whole reports with a plain walk of the grid, on generated puzzles and with 100,000
words. They also make the advised changes, and walk the grid again. To run the proofs and the tests, use
`stet prove --thorough` and then `stet test --thorough --scripts`.
