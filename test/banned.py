#!/usr/bin/env python3
# Runs the built program with 100,000 words and 2,000 banned ones, makes the changes that it advises,
# and walks the grid before and after them.
import os
import random
import re
import subprocess
from pathlib import Path
from string import ascii_uppercase as LETTERS

STEPS = [(down, across) for down in (-1, 0, 1) for across in (-1, 0, 1) if down or across]
LINE = re.compile(r"  (\w+), r(\d+)c(\d+) to r(\d+)c(\d+): (?:change r(\d+)c(\d+) to (\w)|(.+))")

rng = random.Random(1)


def random_words(count, shortest, longest):
    return ["".join(rng.choices(LETTERS, k=rng.randint(shortest, longest))) for _ in range(count)]


# A place is a word and the cells at its two ends.
def places_of(words, grid):
    words = set(words)
    prefixes = {word[:size] for word in words for size in range(len(word))}
    places = set()
    for row in range(len(grid)):
        for column in range(len(grid[0])):
            for down, across in STEPS:
                r, c, word = row, column, ""
                while word in prefixes and 0 <= r < len(grid) and 0 <= c < len(grid[0]):
                    word += grid[r][c]
                    if word in words:
                        places.add((word, frozenset([(row, column), (r, c)])))
                    r, c = r + down, c + across
    return places


# Returns the number of places, and of those that were given a change.
def check(grid, intended, banned):
    for name, lines in [("grid", grid), ("intended", intended), ("banned", banned)]:
        Path(name).write_text("\n".join(lines), encoding="utf-8")
    command = [os.environ["PROGRAM"], "grid", "words", "-i", "intended", "-b", "banned"]
    run = subprocess.run(command, capture_output=True, encoding="utf-8", timeout=60)
    assert (run.returncode, run.stderr) == (3, ""), (run.returncode, run.stderr)

    listed, given_a_change, changed = [], set(), [list(row) for row in grid]
    for line in run.stdout.split("Banned words that are hidden:\n")[1].splitlines():
        word, *numbers, letter, _ = LINE.fullmatch(line).groups()
        r1, c1, r2, c2, *cell = [int(number) - 1 for number in numbers if number]
        listed.append((word, frozenset([(r1, c1), (r2, c2)])))
        if letter:
            changed[cell[0]][cell[1]] = letter
            given_a_change.add(listed[-1])

    before = places_of(banned, grid)
    assert len(listed) == len(before) and set(listed) == before, "the wrong places are listed"
    assert places_of(banned, changed) == before - given_a_change, "the changes don't do as they say"
    assert places_of(intended, changed) == places_of(intended, grid), "an intended word moved"
    return len(listed), len(given_a_change)


Path("words").write_text("\n".join(random_words(100_000, 3, 15)), encoding="utf-8")

# A printed puzzle, and one that's far larger.
for height, width, least in [(15, 15, 20), (150, 200, 3_000)]:
    grid = random_words(height, width, width)
    intended = [grid[-1]] + [row[2:9] for row in grid[::2]]
    _, changes = check(grid, intended, random_words(2_000, 3, 6))
    assert changes >= least, changes

# Nearly every change to a sea of As makes another banned word, so thousands of places have none.
grid = ["A" * 15] * 13 + [LETTERS[:15], LETTERS[15:] + "AAAA"]
banned = ["A" * size for size in range(3, 16)]
banned += ["A" * at + letter + "A" * (7 - at) for letter in LETTERS[1:] for at in range(8)]
places, changes = check(grid, ["BCD"], banned + random_words(2_000 - len(banned), 2, 15))
assert places - changes > 1_000, (places, changes)
