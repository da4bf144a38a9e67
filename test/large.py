#!/usr/bin/env python3
# Runs the built program on 100,000 words and a grid far larger than a printed puzzle, and compares
# its report with a walk from every cell in every direction.
import os
import random
import subprocess
from pathlib import Path

HEIGHT, WIDTH = 150, 200
LETTERS = "ABCDEFGHIJKLMNOPQRSTUVWXYZÄÉЖß"
STEPS = {
    "right": (0, 1), "down-right": (1, 1), "down": (1, 0), "down-left": (1, -1),
    "left": (0, -1), "up-left": (-1, -1), "up": (-1, 0), "up-right": (-1, 1),
}

rng = random.Random(1)
grid = ["".join(rng.choices(LETTERS, k=WIDTH)) for _ in range(HEIGHT)]
whole_lines = [grid[-1][::-1], "".join(row[-1] for row in grid)]
wrapped = grid[0][-10:] + grid[1][:10]
# The short ones are each hidden in many places, and two of them read both ways.
repeated = ["ABA", "AÄ", "Ж"]
intended = whole_lines + [wrapped] + repeated
words = set()
while len(words) < 100_000:
    words.add("".join(rng.choices(LETTERS, k=rng.randint(3, 15))))

intended_words = set(intended) | {word.replace("ß", "SS") for word in intended}
sought = words | {word.replace("ß", "SS") for word in words} | intended_words
prefixes = {word[:size] for word in sought for size in range(len(word))}
expected = []
places = {word: set() for word in repeated}
for row in range(HEIGHT):
    for column in range(WIDTH):
        for direction, (down, across) in STEPS.items():
            r, c, word = row, column, ""
            while word in prefixes and 0 <= r < HEIGHT and 0 <= c < WIDTH:
                word += grid[r][c]
                if word in sought:
                    line = [word, f"r{row + 1}c{column + 1}", f"r{r + 1}c{c + 1}", direction]
                    expected.append(line + ["(intended)"] * (word in intended_words))
                if word in places:
                    places[word].add(frozenset([(row, column), (r, c)]))
                r, c = r + down, c + across

# The sort is stable, so each word's matches stay in order of row, column and direction.
expected.sort(key=lambda line: (-len(line[0]), line[0].lower()))

Path("grid").write_text("\n".join(grid), encoding="utf-8")
listed = "".join(word + rng.choice("\n\t") for word in sorted(words))
Path("words").write_text(listed.lower(), encoding="utf-8")
Path("intended").write_text("\n".join(intended), encoding="utf-8")
command = [os.environ["PROGRAM"], "grid", "words", "--intended", "intended"]
run = subprocess.run(command, capture_output=True, encoding="utf-8", timeout=60)
assert (run.returncode, run.stderr) == (1, ""), (run.returncode, run.stderr)

table, duplicates, missing = run.stdout.split("\n\n")
found = [line.split() for line in table.splitlines()[1:]]
assert len(expected) > 10_000
assert any(line[0] not in words and "SS" in line[0] for line in expected)
assert sorted(found) == sorted(expected), f"{len(found)} matches, expected {len(expected)}"
assert found == expected, "the matches are out of order"
assert duplicates.splitlines() == ["Intended words that are hidden more than once:"] + [
    f"  {word}, in {len(places[word])} places" for word in repeated
], duplicates
assert missing == f"Intended words that are missing:\n  {wrapped}\n", missing

# The repeated words are all short, so they leave the table, but are still duplicates.
run = subprocess.run(command + ["-s", "4"], capture_output=True, encoding="utf-8", timeout=60)
assert (run.returncode, run.stderr) == (1, ""), (run.returncode, run.stderr)
table, *sections = run.stdout.split("\n\n")
long_enough = [line for line in expected if len(line[0]) >= 4]
assert len(long_enough) > 1_000
assert [line.split() for line in table.splitlines()[1:]] == long_enough
assert sections == [duplicates, missing], sections
