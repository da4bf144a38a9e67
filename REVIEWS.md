# Reviews

## 2027-01-07, of 9ad2a2f (after `--shortest`)

**No bug was found.** What was tried, all on the built program:
- 6,000 random small puzzles, against a separate model written from README.md and NOTES.md. They mixed
  `-i`, `-b` and `-s`, case, accents typed in parts, second spellings, letters of one to four bytes and
  several line ends. Every report and exit code agreed.
- Each letter that has a case, against its other cases and its parts. Only ı and I differ, as documented.
- Bad and repeated options. Empty, cut-short, UTF-16 and Latin-1 files, a link, a folder, pipes, a closed
  output, and a report fed back in as the grid and as a list.
- 100,000 Latin, Cyrillic, Chinese or Korean words, as the dictionary and as the banned list. A 25 by 25
  grid took under a second and at most 670 MB, and 300 by 300 up to 7 s. Also 2,000,000 words, grids
  of one or two letters, and a row and a column of a million cells.
- Making all the advised changes, up to 39,000 at once, and checking the grid again. Just the places
  without a change were left, and no intended word moved.

### For the owner to decide
Each of these follows README.md or NOTES.md, but could hurt a setter. In the first three, a rude word
gets `No banned word is hidden.` and exit code 0, with no warning. A `/` here stands for a line end.

1. **A banned list with spaces between its words, or with notes, bans nothing.** With the grid `DAMN`,
   neither `damn crap` nor `damn - mild` catches it. Should an entry of several words get a warning?
2. **A banned word is missed where the grid spells it another usual way.** `enculé` isn't caught in
   `ENCULE`, though French grids usually drop accents. Nor is `Scheisse` in `SCHEIßE`, nor the Turkish
   `sık` in `SIK` or `sik` in `SİK`. Should banned words be matched more loosely than the others?
3. **Blank cells shift a row to the left.** The grid `" AXX" / "XS X" / "XSX "` has ASS down its second
   column, but is read as `AXX / XSX / XSX`. Empty cells between tabs go the same way. This needs every
   row to have the same number of letters, or else the grid is refused. Should blank cells be refused?
4. **`--shortest` hides a short intended word's second answer.** With `CATX / XXXX / CATX`, intended
   `cat` and `-s 4`, nothing says that CAT is there twice. This is NOTES.md's second open question.
5. **`--shortest` doesn't treat short intended and banned words as never listed,** as its ticket says.
   With `-s 4`, a banned ASS still gives exit code 3. That's NOTES.md's first open question, and the
   program's answer is the safer one.
6. **`change … to I` is ambiguous in a lower-case Turkish grid.** With `sok / ırı / izi`, intended
   `sı / kı / izi / ırı` and banned `sok / sık`, the advice is `change r1c2 to I`, which means i. A setter
   who writes the Turkish small I, which is ı, makes the banned `sık`. A second run would catch it.
7. **A banned word can be let off by an accidental copy of an intended one.** With
   `DOGXX / XXXXX / XXGOD`, intended `dog` and banned `god`, both places are `inside DOG` and the exit
   code is 0. DOG is listed as a duplicate, but not with `-s 4`.
8. **Advice is slow in grids far larger than a printed one.** 300 by 300, with 30 intended words of 100
   to 245 letters and 2,000 banned words, took 86 s. 1,000 by 1,000 took 25 s, with intended words of up
   to 20 letters.

## 2027-01-07, of 2de9027 (a second look at the same code)

**No bug was found.** This review looked where the one above didn't, mostly on the release build:
- The search at middling sizes, since it isn't proved to find everything. About 11,000 puzzles, with 49
  million matches, were compared with a separate walk of the grid, and every table agreed. They had 1 to
  65,537 words of up to 300 letters, alphabets of 1 to 3,000 letters, repeating grids, words inside one
  another, and near misses.
- A reader and a writer that stall for two minutes, a non-blocking pipe, a terminal, signals, a limit on
  file size, and a list that's replaced during the run. Each report was whole, or the exit code said not.
- Lists that might be slow: sorted, reversed, doubled, anagrams, all on one line, 400,000 accents on one
  letter, and the same 100,000 words as all three lists. None took 3 s. A million words in five scripts
  took 5 s and 3.7 GB.
- About 30 more ways to write the arguments, and 50 grids and lists as a setter might paste them.

### For the owner to decide
These are in addition to the eight above. Each follows README.md or NOTES.md, but could hurt a setter.
A `/` again stands for a line end.

9. **An intended word that was never placed passes, if a longer one contains it.** With the grid `RAINBOW`
   and intended `rain / rainbow`, the report says `No intended word is missing.` and the exit code is 0.
   So it does for `stop / pots` with only `STOP`. Should a word with no cells of its own be pointed out?
10. **Letters that only look like the usual ones hide a banned word,** with exit code 0 and no warning.
    `damn` isn't caught in the full-width `ＤＡＭＮ`, nor in `DАMN` with a Cyrillic А, as a scan might give.
    Likewise `Hawaiʻi` isn't caught in `HAWAII`, since its ʻ (U+02BB) counts as a letter. Should a grid
    get a warning if it has letters that no list uses?
11. **A banned entry that can't be used doesn't stop the all-clear.** With the grid `DAMN` and banned
    `crap / damn*`, or `"damn"` in quotes, the report says `No banned word is hidden.` and the exit code
    is 0. There's a warning, but only on standard error, so a saved report doesn't have it.
12. **The advice can make a rude word that's only in the dictionary.** With `DAMNSS / XXXXXX`, intended
    `dam`, banned `damn` and `ass` in the dictionary, it's `change r1c4 to A`, which makes ASS. A second
    run has ASS in its table, but exits with 0. Should a letter that makes no new word be preferred?
13. **A title, or a second puzzle, becomes part of the grid if it's as wide,** since blank lines are
    ignored. With `PETS`, a blank line and `DAMN / CATS`, DAMN is in row 2, so `change r2c1` sends the
    setter to the C of CATS. With `XDX / XOX`, a blank line and `XGX / XXX`, DOG is found across the gap.
14. **An entry with both a ligature and ß is missed where the grid spells out only the ligature.** Banned
    `ﬂießen`, with the ﬂ that a PDF gives, isn't caught in `FLIEßEN`. There's no warning.
15. **An intended word that's hidden once in each spelling isn't a duplicate.** With `FUßX / FUSS` and
    intended `Fuß`, the puzzle has two answers. The table has both, but nothing points them out.
