#!/usr/bin/env python3
# A list that the search can't hold has to be refused, and mustn't pass for an all-clear. The tables
# grow with the letters in the list and with the different bytes among them, so this has many of each.
import os
import random
import subprocess
from pathlib import Path

SIZE = 60
SCRIPTS = [(0x61, 0x7A), (0x3B1, 0x3C1), (0x430, 0x44F), (0x4E00, 0x9FA5), (0xAC00, 0xD7A3)]

rng = random.Random(1)
letters = [chr(rng.randint(first, last)) for first, last in SCRIPTS for _ in range(1000)]
words = ["".join(rng.choices(letters, k=SIZE)) for _ in range(100_000)]
Path("grid").write_text(words[0], encoding="utf-8")
Path("words").write_text("\n".join(words), encoding="utf-8")

command = [os.environ["PROGRAM"], "grid", "words"]
run = subprocess.run(command, capture_output=True, encoding="utf-8", timeout=60)
refusal = "wordsearch: the word list is too large to search in four gigabytes\n"
assert (run.returncode, run.stdout, run.stderr) == (2, "", refusal), run

# Words that are left out take no room.
command += ["--shortest", str(SIZE + 1)]
run = subprocess.run(command, capture_output=True, encoding="utf-8", timeout=60)
assert (run.returncode, run.stdout, run.stderr) == (0, "No words were found.\n", ""), run
