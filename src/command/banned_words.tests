// Tests what the report says of banned words, and its advice.
import server/scenarios { CommandResult, run_command, write_file }
import ../main { with_tool }

test "marks the banned words, which needn't be in the dictionary" with scenarios {
  expected = """
    Word  Start  End    Direction
    COW   r1c1   r3c1   down (intended, banned)
    WET   r3c1   r3c3   right (banned)
    OX    r2c1   r2c2   right

    No intended word is missing.

    Banned words that are hidden:
      COW, r1c1 to r3c1: no filler to change
      WET, r3c1 to r3c3: change r3c2 to A

    """
  with_tool(() => {
    write_file("words", "ox\n")
    write_file("meant", "cow\n")
    write_file("rude", "Wet\ncow\nemu\n")
    expect run_command("grid words -i meant -b rude")
      == CommandResult { exit_code: 3, stdout: expected }
  })
}

test "lists each place of a banned word, in either spelling" with scenarios {
  expected = """
    Word      Start  End    Direction
    SCHEISSE  r1c1   r1c8   right (banned)
    MIST      r2c8   r2c5   left (banned)
    EIS       r1c4   r1c6   right

    Banned words that are hidden:
      SCHEISSE, r1c1 to r1c8
      MIST, r2c8 to r2c5

    """
  with_tool(() => {
    write_file("grid", "scheisse\nxxxxtsim\n")
    write_file("words", "eis\n")
    write_file("rude", "Scheiße\tMist\n")
    expect run_command("grid words -b rude") == CommandResult { exit_code: 3, stdout: expected }
  })
}

test "a puzzle passes if its banned words are all inside intended ones" with scenarios {
  expected = """
    Word   Start  End    Direction
    GRASS  r1c1   r1c5   right (intended)
    ASS    r1c3   r1c5   right (banned)
    DOG    r2c1   r2c3   right (intended)
    GOD    r2c3   r2c1   left (banned)

    No intended word is missing.

    Banned words that are hidden:
      ASS, r1c3 to r1c5: inside GRASS
      GOD, r2c3 to r2c1: inside DOG

    """
  with_tool(() => {
    write_file("grid", "GRASS\nDOGXX\n")
    write_file("meant", "grass\ndog\n")
    write_file("rude", "ass\ngod\n")
    expect run_command("grid unrelated -i meant -b rude") == CommandResult { stdout: expected }

    write_file("meant", "grass\ndog\nemu\n")
    expect run_command("grid unrelated -i meant -b rude").exit_code == 1
  })
}

test "says which letter to change, and to what" with scenarios {
  expected = """
    Word    Start  End    Direction
    PARCEL  r1c1   r1c6   right (intended)
    CRAP    r1c4   r1c1   left (banned)
    DAMN    r3c1   r3c4   right (banned)
    ARC     r1c2   r1c4   right
    COW     r2c4   r2c6   right (intended)
    DAM     r3c1   r3c3   right

    No intended word is missing.

    Banned words that are hidden:
      CRAP, r1c4 to r1c1: inside PARCEL
      DAMN, r3c1 to r3c4: change r3c1 to E

    """
  with_tool(() => {
    write_file("grid", "PARCEL\nXXXCOW\nDAMNXX\nSOXXXX\nSXWXXX\n")
    write_file("words", "arc\ndam\ndamn\n")
    write_file("meant", "parcel\ncow\n")
    write_file("rude", "damn\ncrap\nass\n")
    expect run_command("grid words -i meant -b rude")
      == CommandResult { exit_code: 3, stdout: expected }
  })
}

test "one change may do for several places, and 3 outranks a missing word's 1" with scenarios {
  expected = """
    Word  Start  End    Direction
    NUTS  r2c1   r2c4   right (intended)
    POOP  r1c1   r1c4   right (banned)
    POOP  r1c4   r1c1   left (banned)
    POO   r1c1   r1c3   right (banned)
    POO   r1c4   r1c2   left (banned)

    Intended words that are missing:
      noon

    Banned words that are hidden:
      POOP, r1c1 to r1c4: change r1c1 to N
      POO, r1c1 to r1c3: change r1c1 to N
      POO, r1c4 to r1c2: change r1c4 to O

    """
  with_tool(() => {
    write_file("grid", "POOP\nNUTS\n")
    write_file("meant", "nuts\nnoon\n")
    write_file("rude", "poo\npoop\n")
    expect run_command("grid unrelated -i meant -b rude")
      == CommandResult { exit_code: 3, stdout: expected }
  })
}

test "says when a banned word has no filler to change" with scenarios {
  expected = """
    Word  Start  End    Direction
    BUMS  r1c1   r4c1   down (banned)
    BAT   r1c1   r1c3   right (intended, banned)
    BUM   r1c1   r3c1   down (banned)
    MAP   r3c1   r3c3   right (intended)
    URN   r2c1   r2c3   right (intended)

    No intended word is missing.

    Banned words that are hidden:
      BUMS, r1c1 to r4c1: change r4c1 to A
      BAT, r1c1 to r1c3: no filler to change
      BUM, r1c1 to r3c1: no filler to change

    """
  with_tool(() => {
    write_file("grid", "BAT\nURN\nMAP\nSXX\n")
    write_file("meant", "bat\nurn\nmap\n")
    write_file("rude", "bum\nbums\nBAT\n")
    expect run_command("grid unrelated -i meant -b rude")
      == CommandResult { exit_code: 3, stdout: expected }
  })
}

test "says when every change would make a banned or an intended word" with scenarios {
  expected = """
    Word  Start  End    Direction
    HEE   r1c1   r1c3   right (banned)
    HE    r1c1   r1c2   right (intended)

    No intended word is missing.

    Banned words that are hidden:
      HEE, r1c1 to r1c3: no safe change

    """
  with_tool(() => {
    write_file("grid", "HEE\n")
    write_file("meant", "he\n")
    write_file("rude", "hee\nheh\n")
    expect run_command("grid unrelated -i meant -b rude")
      == CommandResult { exit_code: 3, stdout: expected }
  })
}

test "a palindrome or a single letter inside an intended word has one line" with scenarios {
  stdout = """
    Word  Start  End    Direction
    EYES  r1c1   r1c4   right (intended)
    EYE   r1c1   r1c3   right (banned)
    EYE   r1c3   r1c1   left (banned)
    Y     r1c2   r1c2   right (intended)
    Y     r1c2   r1c2   down-right (intended)
    Y     r1c2   r1c2   down (intended)
    Y     r1c2   r1c2   down-left (intended)
    Y     r1c2   r1c2   left (intended)
    Y     r1c2   r1c2   up-left (intended)
    Y     r1c2   r1c2   up (intended)
    Y     r1c2   r1c2   up-right (intended)

    Intended words that are only inside another:
      Y, inside EYES

    No intended word is missing.

    Banned words that are hidden:
      EYE, r1c1 to r1c3: inside EYES

    """
  with_tool(() => {
    write_file("grid", "EYES\n")
    write_file("meant", "eyes\ny\n")
    write_file("rude", "eye\n")
    expect run_command("grid unrelated -i meant -b rude") == CommandResult { stdout }
  })
}

test "there's no advice with an empty list of intended words" with scenarios {
  stdout = """
    Word  Start  End    Direction
    DAMN  r1c1   r1c4   right (banned)

    Banned words that are hidden:
      DAMN, r1c1 to r1c4

    """
  stderr = "wordsearch: warning: meant has no words\n"
  with_tool(() => {
    write_file("grid", "DAMN\n")
    write_file("meant", "\n")
    write_file("rude", "damn\n")
    expect run_command("grid unrelated -i meant -b rude")
      == CommandResult { exit_code: 3, stdout, stderr }
  })
}
