// Tests how the grid and the lists are read, and what's warned of or refused.
import server/scenarios { CommandResult, run_command, write_file }
import ../main { letters_warning, refusal, with_tool }

// A word processor ends a line with one of these after Shift-Enter.
test "rows and words on lines of their own aren't run together" with scenarios {
  line_end = each("\u{b}", "\u{2028}")
  expected = """
    Word  Start  End    Direction
    OX    r2c2   r2c3   right
    OX    r2c2   r1c1   up-left

    """
  with_tool(() => {
    write_file("grid", "xca{line_end}tox")
    write_file("words", "cat\n")
    expect run_command("grid words") == CommandResult { stdout: "No words were found.\n" }

    write_file("words", "cat{line_end}ox")
    expect run_command("grid words") == CommandResult { stdout: expected }
  })
}

test "a tab ends an entry of a list, and is ignored in a grid" with scenarios {
  expected = """
    Word  Start  End    Direction
    CAT   r1c1   r1c3   right
    TOE   r1c3   r3c3   down

    """
  with_tool(() => {
    write_file("grid", "C\tA\tT\nX\tX\tO\nX\tX\tE\n")
    write_file("words", "cat\tnoun\n\t\ttoe\t\n")
    expect run_command("grid words") == CommandResult { stdout: expected }
  })
}

test "tabs separate intended entries too, but spaces never separate entries" with scenarios {
  expected = """
    Word  Start  End    Direction
    CAT   r1c1   r1c3   right (intended)

    Intended words that are missing:
      polar bear
      hen

    """
  with_tool(() => {
    write_file("grid", "CAT\nXXO\nXXE\n")
    write_file("words", "toe cat\n")
    write_file("meant", "polar bear\tcat\t hen \n")
    expect run_command("grid words -i meant") == CommandResult { exit_code: 1, stdout: expected }
  })
}

test "a grid may be double spaced, with any blank lines around it" with scenarios {
  with_tool(() => {
    write_file("grid", "\n\n\nX D X\n\nX O X\n \t\nX G X\n\n\n\n")
    write_file("words", "dog\n")
    expect run_command("grid words")
      == CommandResult { stdout: "Word  Start  End    Direction\nDOG   r1c2   r3c2   down\n" }
  })
}

test "a warning counts entries, and a tab doesn't start a new line" with scenarios {
  stdout = "Word  Start  End    Direction\nCAT   r1c1   r1c3   right\n"
  stderr = letters_warning("words", "1 entry isn't", line: 2)
  with_tool(() => {
    write_file("grid", "CAT\n")
    write_file("words", "dog\tcow\ncat\tß2\n")
    expect run_command("grid words") == CommandResult { stdout, stderr }
  })
}

test "warns of a word list that can't be what was meant" with scenarios {
  with_tool(() => {
    stdout = "No words were found.\n"
    write_file("words", "\n")
    expect run_command("grid words")
      == CommandResult { stdout, stderr: "wordsearch: warning: words has no words\n" }

    write_file("words", "dog\ncat, cow\nox2\n")
    stderr = letters_warning("words", "2 entries aren't", line: 2)
    expect run_command("grid words") == CommandResult { stdout, stderr }
  })
}

test "refuses input that it can't read, and says where" with scenarios {
  with_tool(() => {
    expect run_command("grid absent") == refusal("absent: no such file or folder")
    write_file("words", [u8(0xe9), '\n'])
    expect run_command("grid words") == refusal("words: it isn't UTF-8 text")
    write_file("grid", "")
    expect run_command("grid words") == refusal("grid: the grid has no letters")
    write_file("grid", "ab\nc\n")
    expect run_command("grid words")
      == refusal("grid: line 2: this row has 1 letter, but the first has 2")
    write_file("grid", "ab\nc0\n")
    expect run_command("grid words") == refusal("grid: line 2: '0' (U+0030) isn't a letter")
    expect run_command("grid").exit_code == 2
  })
}

test "two puzzles in one file are refused, and so is a title with a gap under it" with scenarios {
  problem = "this gap between rows is wider than another (remove any title or second puzzle)"
  with_tool(() => {
    write_file("grid", "XDX\nXOX\n\nXGX\nXXX\n")
    write_file("meant", "dog\n")
    expect run_command("grid unrelated --intended meant") == refusal("grid: line 3: {problem}")

    write_file("grid", "PETS\n\nDAMN\nCATS\n")
    expect run_command("grid unrelated") == refusal("grid: line 2: {problem}")
  })
}

test "a second list of intended words is refused, so that the first isn't passed over"
    with scenarios {
  with_tool(() => {
    write_file("absent_ones", "emu")
    write_file("present_ones", "cow")
    expect run_command("grid words -i absent_ones --intended present_ones")
      == refusal("--intended was given twice (see --help)")
  })
}

test "invisible characters and CR LF make no difference, but accents count" with scenarios {
  stdout = """
    Word  Start  End    Direction
    CAFÉ  r3c1   r3c4   right

    """
  with_tool(() => {
    write_file("grid", "\u{feff}XXCA\r\nTXXX\r\nCAFÉ\r\n")
    write_file("words", "cat\r\nca\u{ad}fé\r\ncafe\r\n")
    expect run_command("grid words") == CommandResult { stdout }
  })
}

test "a character that isn't a letter is reported before an uneven gap" with scenarios {
  with_tool(() => {
    write_file("grid", "AB\n\nCD\nEF\nG0\n")
    expect run_command("grid unrelated") == refusal("grid: line 5: '0' (U+0030) isn't a letter")
  })
}
