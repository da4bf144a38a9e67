// Tests --shortest.
import server/scenarios { CommandResult, run_command, write_file }
import ../main { letters_warning, refusal, with_tool }

test "--shortest leaves out the words with fewer letters" with scenarios {
  expected = """
    Word  Start  End    Direction
    CATS  r1c1   r1c4   right
    ATE   r3c4   r3c2   left
    CAT   r1c1   r1c3   right (intended)
    COW   r1c1   r3c1   down (intended)

    Intended words that are missing:
      polar bear

    """
  with_tool(() => {
    write_file("words", "a\nat\nate\ncat\ncats\nox\nrat\nwe\n")
    write_file("meant", "cow\ncat\npolar bear\n")
    expect run_command("grid words --shortest 3 --intended meant")
      == CommandResult { exit_code: 1, stdout: expected }
  })
}

test "a word's letters are counted by its cells, however its accents are typed" with scenarios {
  e_acute = each("é", "e\u{301}")
  expected = """
    Word  Start  End    Direction
    XRAY  r1c1   r1c4   right
    ÉTÉS  r2c1   r2c4   right

    """
  with_tool(() => {
    write_file("grid", "XRAY\nÉTÉS\nHESQ\n")
    write_file("words", "X-ray\nray\nété\nétés\nhe's\n".replace("é", e_acute))
    expect run_command("grid words -s 4") == CommandResult { stdout: expected }
  })
}

test "each spelling is counted on its own" with scenarios {
  with_tool(() => {
    write_file("grid", "FUßQ\nQQQQ\nSSUF\n")
    write_file("words", "Fuß\n")
    expect run_command("grid words --shortest 4")
      == CommandResult { stdout: "Word  Start  End    Direction\nFUSS  r3c4   r3c1   left\n" }

    // Here it's the second spelling that's too short.
    write_file("grid", "HE\u{2bc}S\nHESQ\n")
    write_file("words", "he\u{2bc}s\n")
    expect run_command("grid words --shortest 4").stdout
      == "Word  Start  End    Direction\nHE\u{2bc}S  r1c1   r1c4   right\n"
  })
}

test "the columns are only as wide as the remaining lines need" with scenarios {
  table_lines = "Word  Start  End    Direction\nCAT   r1c1   r1c3   right\n"
  with_tool(() => {
    write_file("grid", "CATQQQQQQQ\n{"QQQQQQQQQQ\n".repeat(8)}QQQQQQQQOX\n")
    write_file("words", "cat\nox\n")
    expect run_command("grid words --shortest 3") == CommandResult { stdout: table_lines }

    write_file("meant", "ox\n")
    expect run_command("grid words --shortest 3 -i meant")
      == CommandResult { stdout: "{table_lines}\nNo intended word is missing.\n" }
  })
}

test "short entries get no warning, and one that isn't all letters still does" with scenarios {
  stderr = letters_warning("words", "1 entry isn't", line: 3)
  with_tool(() => {
    write_file("words", "cats\nox\nb4\n")
    expect run_command("grid words --shortest 1000")
      == CommandResult { stdout: "No words were found.\n", stderr }
  })
}

test "--shortest works with intended and banned words" with scenarios {
  expected = """
    Word    Start  End    Direction
    PARCEL  r1c1   r1c6   right (intended)
    COWS    r2c3   r2c6   right (intended)
    CRAP    r1c4   r1c1   left (banned)
    DAMN    r3c1   r3c4   right (banned)

    No intended word is missing.

    Banned words that are hidden:
      CRAP, r1c4 to r1c1: inside PARCEL
      DAMN, r3c1 to r3c4: change r3c1 to A

    """
  with_tool(() => {
    write_file("grid", "PARCEL\nXXCOWS\nDAMNXX\nSOXXXX\n")
    write_file("words", "a\nam\ndam\nox\ncow\ncar\nparcel\n")
    write_file("meant", "parcel\ncows\n")
    write_file("rude", "damn\ncrap\n")
    expect run_command("grid words -i meant -b rude -s 4")
      == CommandResult { exit_code: 3, stdout: expected }
  })
}

test "a short intended word is still a duplicate, and is missing only if it isn't there"
    with scenarios {
  stdout = """
    No words were found.

    Intended words that are hidden more than once:
      OX, in 2 places

    Intended words that are missing:
      emu

    """
  with_tool(() => {
    write_file("grid", "OXOFUß\n")
    write_file("meant", "ox\nemu\nFuß\n")
    expect run_command("grid words -i meant -s 4") == CommandResult { exit_code: 1, stdout }
  })
}

test "--shortest doesn't hide a short intended word's second answer" with scenarios {
  expected = """
    Word  Start  End    Direction
    DEER  r4c1   r4c4   right (intended)

    Intended words that are hidden more than once:
      FOX, in 2 places

    No intended word is missing.

    """
  with_tool(() => {
    write_file("grid", "FOXQ\nQQQQ\nFOXQ\nDEER\n")
    write_file("meant", "fox\ndeer\n")
    expect run_command("grid unrelated --intended meant -s 4") == CommandResult { stdout: expected }
  })
}

test "a short banned word leaves the table, but still fails the puzzle" with scenarios {
  stdout = "No words were found.\n\nBanned words that are hidden:\n  ASS, r1c1 to r1c3\n"
  with_tool(() => {
    write_file("grid", "ASSX\n")
    write_file("rude", "ass\n")
    expect run_command("grid words -b rude -s 4") == CommandResult { exit_code: 3, stdout }
  })
}

// The W is COW's, so the H is the first filler. An A there would make WAA.
test "a change spoils no short intended word, and makes no short banned one" with scenarios {
  expected = """
    Word  Start  End    Direction
    WHAM  r1c3   r1c6   right (banned)

    No intended word is missing.

    Banned words that are hidden:
      WHAM, r1c3 to r1c6: change r1c4 to C

    """
  with_tool(() => {
    write_file("grid", "COWHAM\n")
    write_file("meant", "cow\n")
    write_file("rude", "wham\nwaa\n")
    expect run_command("grid words -i meant -b rude -s 4")
      == CommandResult { exit_code: 3, stdout: expected }
  })
}

test "--shortest 1 changes nothing, even for a word of one letter" with scenarios {
  lists = each("", "-i meant", "-b rude", "-i meant -b rude")
  with_tool(() => {
    write_file("words", "a\nat\ncats\nb4\n")
    write_file("meant", "t\ncow\nz\n")
    write_file("rude", "x\nwe\n")
    expect run_command("grid words -s 1 {lists}") == run_command("grid words {lists}")
  })
}

test "--shortest is refused unless it's given once, with a whole number from 1 to 1000"
    with scenarios {
  (options, problem) = each(
    ("--shortest 0", "must be 1 to 1000"),
    ("-s 1001", "must be 1 to 1000"),
    ("-s -3", "must be 1 to 1000"),
    ("-s 2.5", "has to be an integer"),
    ("-s three", "has to be an integer"),
    ("--shortest=", "has to be an integer"),
    ("-s 99999999999999999999", "is out of range"),
    ("-s", "needs a value after it: N"),
    ("--shortest 3 --shortest 4", "was given twice"),
    ("-s 1 --shortest 1", "was given twice"),
  )
  with_tool(() => {
    expect run_command("grid words {options}") == refusal("--shortest {problem} (see --help)")
  })
}

test "a change for a short banned word may do for an earlier place too" with scenarios {
  stdout = """
    Word  Start  End    Direction
    CCA   r1c4   r1c2   left (banned)

    No intended word is missing.

    Banned words that are hidden:
      CCA, r1c4 to r1c2: change r1c2 to C
      A, r1c1 to r1c1: change r1c1 to C
      A, r1c2 to r1c2: change r1c2 to C

    """
  with_tool(() => {
    write_file("grid", "AACCZ\n")
    write_file("meant", "z\n")
    write_file("rude", "cca\na\n")
    expect run_command("grid unrelated -i meant -b rude -s 2")
      == CommandResult { exit_code: 3, stdout }
  })
}
