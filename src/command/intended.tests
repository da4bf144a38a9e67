// Tests what the report says of intended words.
import server/scenarios { CommandResult, run_command, write_file }
import ../main { with_tool }

test "succeeds when every intended word is there" with scenarios {
  expected = """
    Word  Start  End    Direction
    COW   r1c1   r3c1   down (intended)

    No intended word is missing.

    """
  with_tool(() => {
    write_file("meant", "cow")
    expect run_command("grid meant -i meant") == CommandResult { stdout: expected }
  })
}

test "marks the intended words, and lists each missing one once, as it was typed" with scenarios {
  expected = """
    Word  Start  End    Direction
    COW   r1c1   r3c1   down
    WET   r3c1   r3c3   right (intended)
    OX    r2c1   r2c2   right (intended)

    Intended words that are missing:
      Polar bear
      dog

    """
  with_tool(() => {
    write_file("words", "cow\nox\ndog\nemu\n")
    write_file("meant", "Polar bear\nOX\nwet\ndog\nDOG\n")
    expect run_command("grid words --intended meant")
      == CommandResult { exit_code: 1, stdout: expected }
  })
}

test "points out an intended word that's hidden twice" with scenarios {
  expected = """
    Word  Start  End    Direction
    OX    r1c1   r1c2   right (intended)
    OX    r1c3   r1c2   left (intended)

    Intended words that are hidden more than once:
      OX, in 2 places

    No intended word is missing.

    """
  with_tool(() => {
    write_file("grid", "oxo")
    write_file("meant", "ox")
    expect run_command("grid words -i meant") == CommandResult { stdout: expected }
  })
}

test "points out an intended word that's only inside another, however short" with scenarios {
  expected = """
    Word     Start  End    Direction
    RAINBOW  r1c1   r1c7   right (intended)

    Intended words that are only inside another:
      POTS, inside STOP
      RAIN, inside RAINBOW
      STOP, inside POTS
      TOP, inside POTS

    No intended word is missing.

    """
  with_tool(() => {
    write_file("grid", "RAINBOW\nQQQQQQQ\nSTOPQQQ\n")
    write_file("meant", "top\nrain\nrainbow\nstop\npots\n")
    expect run_command("grid unrelated --intended meant -s 5") == CommandResult { stdout: expected }
  })
}

test "a word with a second place is only a duplicate, and one inside a dictionary's word is fine"
    with scenarios {
  expected = """
    Word     Start  End    Direction
    RAINBOW  r1c1   r1c7   right (intended)
    SUNSET   r4c1   r4c6   right
    RAIN     r1c1   r1c4   right (intended)
    RAIN     r3c1   r3c4   right (intended)
    BOW      r1c5   r1c7   right (intended)
    SUN      r4c1   r4c3   right (intended)

    Intended words that are hidden more than once:
      RAIN, in 2 places

    Intended words that are only inside another:
      BOW, inside RAINBOW

    Intended words that are missing:
      hail

    """
  with_tool(() => {
    write_file("grid", "RAINBOW\nQQQQQQQ\nRAINQQQ\nSUNSETQ\n")
    write_file("words", "sunset\n")
    write_file("meant", "rain\nrainbow\nbow\nsun\nhail\n")
    expect run_command("grid words --intended meant")
      == CommandResult { exit_code: 1, stdout: expected }
  })
}

test "Straße is found in STRASSE, and a word that's in neither spelling is missing once"
    with scenarios {
  expected = """
    Word     Start  End    Direction
    STRASSE  r1c1   r1c7   right (intended)

    Intended words that are missing:
      Fuß

    """
  with_tool(() => {
    write_file("grid", "STRASSE\n")
    write_file("words", "Straße\n")
    write_file("meant", "Straße\nFuß\nFUẞ\n")
    expect run_command("grid words -i meant") == CommandResult { exit_code: 1, stdout: expected }
  })
}

test "both spellings of an intended entry are marked, and together they aren't a duplicate"
    with scenarios {
  expected = """
    Word  Start  End    Direction
    FUSS  r2c1   r2c4   right (intended)
    FUß   r1c1   r1c3   right (intended)

    No intended word is missing.

    """
  with_tool(() => {
    write_file("grid", "FUßX\nFUSS\n")
    write_file("meant", "Fuß\n")
    expect run_command("grid unrelated -i meant") == CommandResult { stdout: expected }
  })
}

test "a spelling that two entries share is one word" with scenarios {
  expected = """
    Word   Start  End    Direction
    MASSE  r1c1   r1c5   right (intended)
    MASSE  r2c5   r2c1   left (intended)

    Intended words that are hidden more than once:
      MASSE, in 2 places

    No intended word is missing.

    """
  with_tool(() => {
    write_file("grid", "MASSE\nESSAM\n")
    write_file("words", "Maße\nMasse\n")
    write_file("meant", "Maße\nMASSE\n")
    expect run_command("grid words -i meant") == CommandResult { stdout: expected }
  })
}
