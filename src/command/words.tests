// Tests which words the table has, and how they're spelled.
import server/scenarios { CommandResult, run_command, write_file }
import ../main { with_tool }

test "lists each word with its cells and its direction, longest first" with scenarios {
  expected = """
    Word  Start  End    Direction
    CATS  r1c1   r1c4   right
    ATE   r3c4   r3c2   left
    CAT   r1c1   r1c3   right
    COW   r1c1   r3c1   down
    OX    r2c1   r2c2   right

    """
  with_tool(() => {
    expect run_command("grid words") == CommandResult { stdout: expected }
  })
}

test "entries with the same letters are one word, which is shown as the grid spells it"
    with scenarios {
  with_tool(() => {
    write_file("grid", "sHell")
    write_file("words", "he'll\nHELL\nhell\n")
    expect run_command("grid words")
      == CommandResult { stdout: "Word  Start  End    Direction\nHELL  r1c2   r1c5   right\n" }
  })
}

test "a word is found with its ligature as letters, or without its ʼ" with scenarios {
  expected = """
    Word  Start  End    Direction
    FISH  r1c1   r1c4   right
    HELL  r2c4   r2c1   left

    """
  with_tool(() => {
    write_file("grid", "FISH\nLLEH\n")
    write_file("words", "\u{fb01}sh\nhe\u{2bc}ll\n\u{2bc}\n")
    expect run_command("grid words") == CommandResult { stdout: expected }
  })
}

test "a grid's cell is never spelled out" with scenarios {
  with_tool(() => {
    write_file("grid", "MAßE\n")
    write_file("words", "Masse\n")
    expect run_command("grid words") == CommandResult { stdout: "No words were found.\n" }
  })
}

test "a word is listed in each of the eight directions, clockwise from right" with scenarios {
  stdout = """
    Word  Start  End    Direction
    CAT   r3c3   r3c5   right
    CAT   r3c3   r5c5   down-right
    CAT   r3c3   r5c3   down
    CAT   r3c3   r5c1   down-left
    CAT   r3c3   r3c1   left
    CAT   r3c3   r1c1   up-left
    CAT   r3c3   r1c3   up
    CAT   r3c3   r1c5   up-right

    """
  with_tool(() => {
    write_file("grid", "TXTXT\nXAAAX\nTACAT\nXAAAX\nTXTXT\n")
    write_file("words", "cat\n")
    expect run_command("grid words") == CommandResult { stdout }
  })
}

test "the columns line up after letters that are twice as wide" with scenarios {
  stdout = """
    Word    Start  End    Direction
    日本語  r1c1   r1c3   right
    本O     r1c2   r2c2   down

    """
  with_tool(() => {
    write_file("grid", "日本語\nXOX\n")
    write_file("words", "日本語\n本o\n")
    expect run_command("grid words") == CommandResult { stdout }
  })
}
