# wordsearch

Checks a word search before it goes to print. It lists every dictionary word that's hidden in the
grid, in all eight directions, so that you can spot the rude ones. Given the words that you meant to
hide, it also says which are missing, and which are there more than once.

## Running it

Build it with `stet release -o out/wordsearch`. Then:

    printf 'C A T S\nO X A R\nW E T A\n' > grid.txt
    printf 'ate\ncat\ncats\nox\nrat\n' > dictionary.txt
    printf 'cow\ncat\npolar bear\n' > intended.txt
    out/wordsearch grid.txt dictionary.txt --intended intended.txt

It prints:

    Word  Start  End    Direction
    CATS  r1c1   r1c4   right
    ATE   r3c4   r3c2   left
    CAT   r1c1   r1c3   right (intended)
    COW   r1c1   r3c1   down (intended)
    OX    r2c1   r2c2   right

    Intended words that are missing:
      polar bear

`r3c4` is row 3, column 4, counting from 1 at the top left. The longest words come first.

- **The grid** has a row of letters on each line, all of one length. Spaces and blank lines are
  ignored.
- **A word list** has a word on each line. Spaces, dashes, apostrophes and full stops are ignored, so
  `X-ray` is found as XRAY. `--intended` is optional, and its words needn't be in the dictionary.
- Files are UTF-8. Case is ignored, but accents count.
- It exits with 0, with 1 if an intended word is missing, or with 2 if it can't use its input.

A printed puzzle and 100,000 words take about a quarter of a second.

## How far it can be trusted

**Checked on every run.** The grid's lines are joined into a text for each direction, and searched.
The program stops, and prints no report, if the search gives a word that isn't at that place in the
text, or gives the same word, start cell and direction twice.

**Proved,** for the grid and the words as they were read, and relying on those checks:
- A match maps back to the right cells. The word's letters are exactly the grid's, in a straight line
  from the start cell to the end cell, in the match's direction. So none wraps to another line.
- Joining the lines loses nothing: a word that's in the grid is in the text for its direction.
- An intended word that isn't listed as missing really is in the grid.

**Only tested:**
- That no hidden word is overlooked, and so that a word listed as missing really is missing. The
  results are compared with a plain walk of the grid, on generated puzzles and with 100,000 words.
- Reading the files, ignoring case, merging repeated entries, counting duplicates and printing the
  report, including its names for cells and directions.
