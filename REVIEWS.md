# Reviews

## 2027-01-07, of 9ad2a2f (after `--shortest`)

**No bug was found.** What was tried, all on the built program:
- 6,000 random small puzzles, against a separate model written from README.md and NOTES.md. They mixed
  `-i`, `-b` and `-s`, case, accents typed in parts, second spellings, letters of one to four bytes and
  several line ends. Every report and exit code agreed.
- Each letter that has a case, against its other cases and its parts. Only ı and I differ, as documented.
- Bad and repeated options. Empty, cut-short, UTF-16 and Latin-1 files, a link, a folder, pipes, a closed
  output, and a report fed back in as the grid and as a list.
- 100,000 Latin, Cyrillic, Chinese or Korean words, as the dictionary and as the banned list. A 25 by 25
  grid took under a second and at most 670 MB, and 300 by 300 up to 7 s. Also 2,000,000 words, grids
  of one or two letters, and a row and a column of a million cells.
- Making all the advised changes, up to 39,000 at once, and checking the grid again. Just the places
  without a change were left, and no intended word moved.

### For the owner to decide
Each of these follows README.md or NOTES.md, but could hurt a setter. In the first three, a rude word
gets `No banned word is hidden.` and exit code 0, with no warning. A `/` here stands for a line end.

1. **A banned list with spaces between its words, or with notes, bans nothing.** With the grid `DAMN`,
   neither `damn crap` nor `damn - mild` catches it. Should an entry of several words get a warning?
2. **A banned word is missed where the grid spells it another usual way.** `enculé` isn't caught in
   `ENCULE`, though French grids usually drop accents. Nor is `Scheisse` in `SCHEIßE`, nor the Turkish
   `sık` in `SIK` or `sik` in `SİK`. Should banned words be matched more loosely than the others?
3. **Blank cells shift a row to the left.** The grid `" AXX" / "XS X" / "XSX "` has ASS down its second
   column, but is read as `AXX / XSX / XSX`. Empty cells between tabs go the same way. This needs every
   row to have the same number of letters, or else the grid is refused. Should blank cells be refused?
4. **`--shortest` hides a short intended word's second answer.** With `CATX / XXXX / CATX`, intended
   `cat` and `-s 4`, nothing says that CAT is there twice. This is NOTES.md's second open question.
5. **`--shortest` doesn't treat short intended and banned words as never listed,** as its ticket says.
   With `-s 4`, a banned ASS still gives exit code 3. That's NOTES.md's first open question, and the
   program's answer is the safer one.
6. **`change … to I` is ambiguous in a lower-case Turkish grid.** With `sok / ırı / izi`, intended
   `sı / kı / izi / ırı` and banned `sok / sık`, the advice is `change r1c2 to I`, which means i. A setter
   who writes the Turkish small I, which is ı, makes the banned `sık`. A second run would catch it.
7. **A banned word can be let off by an accidental copy of an intended one.** With
   `DOGXX / XXXXX / XXGOD`, intended `dog` and banned `god`, both places are `inside DOG` and the exit
   code is 0. DOG is listed as a duplicate, but not with `-s 4`.
8. **Advice is slow in grids far larger than a printed one.** 300 by 300, with 30 intended words of 100
   to 245 letters and 2,000 banned words, took 86 s. 1,000 by 1,000 took 25 s, with intended words of up
   to 20 letters.
