// These tests run the real main on a simulated machine.
import random
import server/scenarios { CommandResult, run_command, start_command, write_file }

// No test's grid has a word of `unrelated`, so with that dictionary only the other lists count.
fn with_tool(scene: fn()) {
  files = [
    ("grid", "C A T S\nO X A R\nW E T A\n"),
    ("words", "cat\nrat\ncats\ncow\nox\ndog\nate\n"),
    ("unrelated", "zoo\n"),
  ]
  scenarios.run(main, autostart: false, files: files.map(x => (x.0, x.1.bytes)), scene)
}

fn refusal(message: Str) -> CommandResult {
  CommandResult { exit_code: 2, stderr: "wordsearch: {message}\n" }
}

fn letters_warning(file: Str, how_many: Str, line: Int) -> Text {
  "wordsearch: warning: {file}: {how_many} all letters and can't be found, starting at line {line}\n"
}

test "lists each word with its cells and its direction, longest first" with scenarios {
  expected = """
    Word  Start  End    Direction
    CATS  r1c1   r1c4   right
    ATE   r3c4   r3c2   left
    CAT   r1c1   r1c3   right
    COW   r1c1   r3c1   down
    OX    r2c1   r2c2   right

    """
  with_tool(() => {
    expect run_command("grid words") == CommandResult { stdout: expected }
  })
}

test "entries with the same letters are one word, which is shown as the grid spells it"
    with scenarios {
  with_tool(() => {
    write_file("grid", "sHell")
    write_file("words", "he'll\nHELL\nhell\n")
    expect run_command("grid words")
      == CommandResult { stdout: "Word  Start  End    Direction\nHELL  r1c2   r1c5   right\n" }
  })
}

test "marks the intended words, and lists each missing one once, as it was typed" with scenarios {
  expected = """
    Word  Start  End    Direction
    COW   r1c1   r3c1   down
    WET   r3c1   r3c3   right (intended)
    OX    r2c1   r2c2   right (intended)

    Intended words that are missing:
      Polar bear
      dog

    """
  with_tool(() => {
    write_file("words", "cow\nox\ndog\nemu\n")
    write_file("meant", "Polar bear\nOX\nwet\ndog\nDOG\n")
    expect run_command("grid words --intended meant")
      == CommandResult { exit_code: 1, stdout: expected }
  })
}

test "succeeds when every intended word is there" with scenarios {
  expected = """
    Word  Start  End    Direction
    COW   r1c1   r3c1   down (intended)

    No intended word is missing.

    """
  with_tool(() => {
    write_file("meant", "cow")
    expect run_command("grid meant -i meant") == CommandResult { stdout: expected }
  })
}

test "points out an intended word that's hidden twice" with scenarios {
  expected = """
    Word  Start  End    Direction
    OX    r1c1   r1c2   right (intended)
    OX    r1c3   r1c2   left (intended)

    Intended words that are hidden more than once:
      OX, in 2 places

    No intended word is missing.

    """
  with_tool(() => {
    write_file("grid", "oxo")
    write_file("meant", "ox")
    expect run_command("grid words -i meant") == CommandResult { stdout: expected }
  })
}

test "points out an intended word that's only inside another, however short" with scenarios {
  expected = """
    Word     Start  End    Direction
    RAINBOW  r1c1   r1c7   right (intended)

    Intended words that are only inside another:
      POTS, inside STOP
      RAIN, inside RAINBOW
      STOP, inside POTS
      TOP, inside POTS

    No intended word is missing.

    """
  with_tool(() => {
    write_file("grid", "RAINBOW\nQQQQQQQ\nSTOPQQQ\n")
    write_file("meant", "top\nrain\nrainbow\nstop\npots\n")
    expect run_command("grid unrelated --intended meant -s 5") == CommandResult { stdout: expected }
  })
}

test "a word with a second place is only a duplicate, and one inside a dictionary's word is fine"
    with scenarios {
  expected = """
    Word     Start  End    Direction
    RAINBOW  r1c1   r1c7   right (intended)
    SUNSET   r4c1   r4c6   right
    RAIN     r1c1   r1c4   right (intended)
    RAIN     r3c1   r3c4   right (intended)
    BOW      r1c5   r1c7   right (intended)
    SUN      r4c1   r4c3   right (intended)

    Intended words that are hidden more than once:
      RAIN, in 2 places

    Intended words that are only inside another:
      BOW, inside RAINBOW

    Intended words that are missing:
      hail

    """
  with_tool(() => {
    write_file("grid", "RAINBOW\nQQQQQQQ\nRAINQQQ\nSUNSETQ\n")
    write_file("words", "sunset\n")
    write_file("meant", "rain\nrainbow\nbow\nsun\nhail\n")
    expect run_command("grid words --intended meant")
      == CommandResult { exit_code: 1, stdout: expected }
  })
}

// A word processor ends a line with one of these after Shift-Enter.
test "rows and words on lines of their own aren't run together" with scenarios {
  line_end = each("\u{b}", "\u{2028}")
  expected = """
    Word  Start  End    Direction
    OX    r2c2   r2c3   right
    OX    r2c2   r1c1   up-left

    """
  with_tool(() => {
    write_file("grid", "xca{line_end}tox")
    write_file("words", "cat\n")
    expect run_command("grid words") == CommandResult { stdout: "No words were found.\n" }

    write_file("words", "cat{line_end}ox")
    expect run_command("grid words") == CommandResult { stdout: expected }
  })
}

test "a tab ends an entry of a list, and is ignored in a grid" with scenarios {
  expected = """
    Word  Start  End    Direction
    CAT   r1c1   r1c3   right
    TOE   r1c3   r3c3   down

    """
  with_tool(() => {
    write_file("grid", "C\tA\tT\nX\tX\tO\nX\tX\tE\n")
    write_file("words", "cat\tnoun\n\t\ttoe\t\n")
    expect run_command("grid words") == CommandResult { stdout: expected }
  })
}

test "tabs separate intended entries too, but spaces never separate entries" with scenarios {
  expected = """
    Word  Start  End    Direction
    CAT   r1c1   r1c3   right (intended)

    Intended words that are missing:
      polar bear
      hen

    """
  with_tool(() => {
    write_file("grid", "CAT\nXXO\nXXE\n")
    write_file("words", "toe cat\n")
    write_file("meant", "polar bear\tcat\t hen \n")
    expect run_command("grid words -i meant") == CommandResult { exit_code: 1, stdout: expected }
  })
}

test "a warning counts entries, and a tab doesn't start a new line" with scenarios {
  stdout = "Word  Start  End    Direction\nCAT   r1c1   r1c3   right\n"
  stderr = letters_warning("words", "1 entry isn't", line: 2)
  with_tool(() => {
    write_file("grid", "CAT\n")
    write_file("words", "dog\tcow\ncat\tß2\n")
    expect run_command("grid words") == CommandResult { stdout, stderr }
  })
}

test "Straße is found in STRASSE, and a word that's in neither spelling is missing once"
    with scenarios {
  expected = """
    Word     Start  End    Direction
    STRASSE  r1c1   r1c7   right (intended)

    Intended words that are missing:
      Fuß

    """
  with_tool(() => {
    write_file("grid", "STRASSE\n")
    write_file("words", "Straße\n")
    write_file("meant", "Straße\nFuß\nFUẞ\n")
    expect run_command("grid words -i meant") == CommandResult { exit_code: 1, stdout: expected }
  })
}

test "both spellings of an intended entry are marked, and together they aren't a duplicate"
    with scenarios {
  expected = """
    Word  Start  End    Direction
    FUSS  r2c1   r2c4   right (intended)
    FUß   r1c1   r1c3   right (intended)

    No intended word is missing.

    """
  with_tool(() => {
    write_file("grid", "FUßX\nFUSS\n")
    write_file("meant", "Fuß\n")
    expect run_command("grid unrelated -i meant") == CommandResult { stdout: expected }
  })
}

test "a spelling that two entries share is one word" with scenarios {
  expected = """
    Word   Start  End    Direction
    MASSE  r1c1   r1c5   right (intended)
    MASSE  r2c5   r2c1   left (intended)

    Intended words that are hidden more than once:
      MASSE, in 2 places

    No intended word is missing.

    """
  with_tool(() => {
    write_file("grid", "MASSE\nESSAM\n")
    write_file("words", "Maße\nMasse\n")
    write_file("meant", "Maße\nMASSE\n")
    expect run_command("grid words -i meant") == CommandResult { stdout: expected }
  })
}

test "a word is found with its ligature as letters, or without its ʼ" with scenarios {
  expected = """
    Word  Start  End    Direction
    FISH  r1c1   r1c4   right
    HELL  r2c4   r2c1   left

    """
  with_tool(() => {
    write_file("grid", "FISH\nLLEH\n")
    write_file("words", "\u{fb01}sh\nhe\u{2bc}ll\n\u{2bc}\n")
    expect run_command("grid words") == CommandResult { stdout: expected }
  })
}

test "a grid's cell is never spelled out" with scenarios {
  with_tool(() => {
    write_file("grid", "MAßE\n")
    write_file("words", "Masse\n")
    expect run_command("grid words") == CommandResult { stdout: "No words were found.\n" }
  })
}

test "warns of a word list that can't be what was meant" with scenarios {
  with_tool(() => {
    stdout = "No words were found.\n"
    write_file("words", "\n")
    expect run_command("grid words")
      == CommandResult { stdout, stderr: "wordsearch: warning: words has no words\n" }

    write_file("words", "dog\ncat, cow\nox2\n")
    stderr = letters_warning("words", "2 entries aren't", line: 2)
    expect run_command("grid words") == CommandResult { stdout, stderr }
  })
}

test "refuses input that it can't read, and says where" with scenarios {
  with_tool(() => {
    expect run_command("grid absent") == refusal("absent: no such file or folder")
    write_file("words", [u8(0xe9), '\n'])
    expect run_command("grid words") == refusal("words: it isn't UTF-8 text")
    write_file("grid", "")
    expect run_command("grid words") == refusal("grid: the grid has no letters")
    write_file("grid", "ab\nc\n")
    expect run_command("grid words")
      == refusal("grid: line 2: this row has 1 letter, but the first has 2")
    write_file("grid", "ab\nc0\n")
    expect run_command("grid words") == refusal("grid: line 2: '0' (U+0030) isn't a letter")
    expect run_command("grid").exit_code == 2
  })
}

test "two puzzles in one file are refused, and so is a title with a gap under it" with scenarios {
  problem = "this gap between rows is wider than another (remove any title or second puzzle)"
  with_tool(() => {
    write_file("grid", "XDX\nXOX\n\nXGX\nXXX\n")
    write_file("meant", "dog\n")
    expect run_command("grid unrelated --intended meant") == refusal("grid: line 3: {problem}")

    write_file("grid", "PETS\n\nDAMN\nCATS\n")
    expect run_command("grid unrelated") == refusal("grid: line 2: {problem}")
  })
}

test "a grid may be double spaced, with any blank lines around it" with scenarios {
  with_tool(() => {
    write_file("grid", "\n\n\nX D X\n\nX O X\n \t\nX G X\n\n\n\n")
    write_file("words", "dog\n")
    expect run_command("grid words")
      == CommandResult { stdout: "Word  Start  End    Direction\nDOG   r1c2   r3c2   down\n" }
  })
}

test "a second list of intended words is refused, so that the first isn't passed over"
    with scenarios {
  with_tool(() => {
    write_file("absent_ones", "emu")
    write_file("present_ones", "cow")
    expect run_command("grid words -i absent_ones --intended present_ones")
      == refusal("--intended was given twice (see --help)")
  })
}

test "marks the banned words, which needn't be in the dictionary" with scenarios {
  expected = """
    Word  Start  End    Direction
    COW   r1c1   r3c1   down (intended, banned)
    WET   r3c1   r3c3   right (banned)
    OX    r2c1   r2c2   right

    No intended word is missing.

    Banned words that are hidden:
      COW, r1c1 to r3c1: no filler to change
      WET, r3c1 to r3c3: change r3c2 to A

    """
  with_tool(() => {
    write_file("words", "ox\n")
    write_file("meant", "cow\n")
    write_file("rude", "Wet\ncow\nemu\n")
    expect run_command("grid words -i meant -b rude")
      == CommandResult { exit_code: 3, stdout: expected }
  })
}

test "lists each place of a banned word, in either spelling" with scenarios {
  expected = """
    Word      Start  End    Direction
    SCHEISSE  r1c1   r1c8   right (banned)
    MIST      r2c8   r2c5   left (banned)
    EIS       r1c4   r1c6   right

    Banned words that are hidden:
      SCHEISSE, r1c1 to r1c8
      MIST, r2c8 to r2c5

    """
  with_tool(() => {
    write_file("grid", "scheisse\nxxxxtsim\n")
    write_file("words", "eis\n")
    write_file("rude", "Scheiße\tMist\n")
    expect run_command("grid words -b rude") == CommandResult { exit_code: 3, stdout: expected }
  })
}

test "warns of a banned entry that can't be found, and leaves it out of the all-clear"
    with scenarios {
  stdout = """
    No words were found.

    Intended words that are missing:
      dog

    Banned entries that weren't checked:
      a$$

    No banned word that was checked is hidden.

    """
  stderr = letters_warning("rude", "1 entry isn't", line: 2)
  with_tool(() => {
    write_file("grid", "CAT\n")
    write_file("meant", "dog\n")
    write_file("rude", "damn\na$$\n")
    expect run_command("grid unrelated --intended meant --banned rude")
      == CommandResult { exit_code: 1, stdout, stderr }
  })
}

test "lists each banned entry that wasn't checked once, as it was first typed" with scenarios {
  stdout = """
    No words were found.

    Banned entries that weren't checked:
      damn*
      "Hell"

    No banned word that was checked is hidden.

    """
  stderr = letters_warning("rude", "3 entries aren't", line: 2)
  with_tool(() => {
    write_file("grid", "DAMN\n")
    write_file("rude", "crap\ndamn*\n\"Hell\"\nDAMN*\n")
    expect run_command("grid unrelated --banned rude") == CommandResult { stdout, stderr }
  })
}

test "the unchecked entries come before the hidden words, and a list may have phrases too"
    with scenarios {
  stdout = """
    Word    Start  End    Direction
    OHHECK  r1c1   r1c6   right (banned)

    Banned entries that weren't checked:
      a$$

    Banned words that are hidden:
      OHHECK, r1c1 to r1c6

    """
  stderr = letters_warning("rude", "1 entry isn't", line: 3)
  with_tool(() => {
    write_file("grid", "OHHECK\n")
    write_file("rude", "oh heck\n- damn \na$$\n")
    expect run_command("grid unrelated --banned rude")
      == CommandResult { exit_code: 3, stdout, stderr }
  })
}

test "a puzzle passes if its banned words are all inside intended ones" with scenarios {
  expected = """
    Word   Start  End    Direction
    GRASS  r1c1   r1c5   right (intended)
    ASS    r1c3   r1c5   right (banned)
    DOG    r2c1   r2c3   right (intended)
    GOD    r2c3   r2c1   left (banned)

    No intended word is missing.

    Banned words that are hidden:
      ASS, r1c3 to r1c5: inside GRASS
      GOD, r2c3 to r2c1: inside DOG

    """
  with_tool(() => {
    write_file("grid", "GRASS\nDOGXX\n")
    write_file("meant", "grass\ndog\n")
    write_file("rude", "ass\ngod\n")
    expect run_command("grid unrelated -i meant -b rude") == CommandResult { stdout: expected }

    write_file("meant", "grass\ndog\nemu\n")
    expect run_command("grid unrelated -i meant -b rude").exit_code == 1
  })
}

test "says which letter to change, and to what" with scenarios {
  expected = """
    Word    Start  End    Direction
    PARCEL  r1c1   r1c6   right (intended)
    CRAP    r1c4   r1c1   left (banned)
    DAMN    r3c1   r3c4   right (banned)
    ARC     r1c2   r1c4   right
    COW     r2c4   r2c6   right (intended)
    DAM     r3c1   r3c3   right

    No intended word is missing.

    Banned words that are hidden:
      CRAP, r1c4 to r1c1: inside PARCEL
      DAMN, r3c1 to r3c4: change r3c1 to E

    """
  with_tool(() => {
    write_file("grid", "PARCEL\nXXXCOW\nDAMNXX\nSOXXXX\nSXWXXX\n")
    write_file("words", "arc\ndam\ndamn\n")
    write_file("meant", "parcel\ncow\n")
    write_file("rude", "damn\ncrap\nass\n")
    expect run_command("grid words -i meant -b rude")
      == CommandResult { exit_code: 3, stdout: expected }
  })
}

test "one change may do for several places, and 3 outranks a missing word's 1" with scenarios {
  expected = """
    Word  Start  End    Direction
    NUTS  r2c1   r2c4   right (intended)
    POOP  r1c1   r1c4   right (banned)
    POOP  r1c4   r1c1   left (banned)
    POO   r1c1   r1c3   right (banned)
    POO   r1c4   r1c2   left (banned)

    Intended words that are missing:
      noon

    Banned words that are hidden:
      POOP, r1c1 to r1c4: change r1c1 to N
      POO, r1c1 to r1c3: change r1c1 to N
      POO, r1c4 to r1c2: change r1c4 to O

    """
  with_tool(() => {
    write_file("grid", "POOP\nNUTS\n")
    write_file("meant", "nuts\nnoon\n")
    write_file("rude", "poo\npoop\n")
    expect run_command("grid unrelated -i meant -b rude")
      == CommandResult { exit_code: 3, stdout: expected }
  })
}

test "says when a banned word has no filler to change" with scenarios {
  expected = """
    Word  Start  End    Direction
    BUMS  r1c1   r4c1   down (banned)
    BAT   r1c1   r1c3   right (intended, banned)
    BUM   r1c1   r3c1   down (banned)
    MAP   r3c1   r3c3   right (intended)
    URN   r2c1   r2c3   right (intended)

    No intended word is missing.

    Banned words that are hidden:
      BUMS, r1c1 to r4c1: change r4c1 to A
      BAT, r1c1 to r1c3: no filler to change
      BUM, r1c1 to r3c1: no filler to change

    """
  with_tool(() => {
    write_file("grid", "BAT\nURN\nMAP\nSXX\n")
    write_file("meant", "bat\nurn\nmap\n")
    write_file("rude", "bum\nbums\nBAT\n")
    expect run_command("grid unrelated -i meant -b rude")
      == CommandResult { exit_code: 3, stdout: expected }
  })
}

test "says when every change would make a banned or an intended word" with scenarios {
  expected = """
    Word  Start  End    Direction
    HEE   r1c1   r1c3   right (banned)
    HE    r1c1   r1c2   right (intended)

    No intended word is missing.

    Banned words that are hidden:
      HEE, r1c1 to r1c3: no safe change

    """
  with_tool(() => {
    write_file("grid", "HEE\n")
    write_file("meant", "he\n")
    write_file("rude", "hee\nheh\n")
    expect run_command("grid unrelated -i meant -b rude")
      == CommandResult { exit_code: 3, stdout: expected }
  })
}

test "a banned list with no usable words is refused, after its warning" with scenarios {
  refused = refusal("rude has no usable words")
  with_tool(() => {
    write_file("grid", "DAMN\n")
    write_file("words", "dam\n")
    write_file("rude", "damn, crap\n")
    warning = letters_warning("rude", "1 entry isn't", line: 1)
    expect run_command("grid words --banned rude")
      == CommandResult { ..refused, stderr: warning + refused.stderr }

    write_file("rude", "\n")
    expect run_command("grid words --banned rude") == CommandResult {
      ..refused,
      stderr: "wordsearch: warning: rude has no words\n{refused.stderr}",
    }
  })
}

const only_phrases = "rude: each usable entry has a space in it, but spaces don't separate entries (use line ends or tabs)"

test "a banned list with spaces or notes in every usable entry is refused" with scenarios {
  refused = refusal(only_phrases)
  with_tool(() => {
    write_file("grid", "DAMN\n")
    write_file("words", "dam\n")
    write_file("rude", "damn crap\nhell - mild\n")
    expect run_command("grid words --banned rude") == refused

    write_file("rude", "damn crap\nhell - mild\na$$\n")
    warning = letters_warning("rude", "1 entry isn't", line: 3)
    expect run_command("grid words --banned rude")
      == CommandResult { ..refused, stderr: warning + refused.stderr }
  })
}

// What a banned entry may be typed with. Unicode calls U+3164 a letter, but it's invisible.
table Keystroke    | text: Str  | is_letter: Bool | is_space: Bool {
  plain            | "x"        | true            | false
  sharp_s          | "ß"        | true            | false
  accented         | "E\u{301}" | true            | false
  space            | " "        | false           | true
  no_break_space   | "\u{a0}"   | false           | true
  wide_space       | "\u{3000}" | false           | true
  dash             | "-"        | false           | false
  zero_width       | "\u{200b}" | false           | false
  invisible_letter | "\u{3164}" | false           | false
  symbol           | "*"        | false           | false
}

fn draw_entries(seed: Int) -> List<List<Keystroke>> {
  var rng = random.new(u64(seed))
  List.filled_by(1 + rng.below(3), _ => {
    List.filled_by(1 + rng.below(7), _ => Keystroke.all[rng.below(Keystroke.all.size)])
  })
}

fn typed(entry: [Keystroke]) -> Text { entry.map(key => key.text).join("") }

fn is_one_word(entry: [Keystroke]) -> Bool {
  first = entry.find_where(key => key.is_letter) else return false
  last = entry.find_last_where(key => key.is_letter) else return false
  not entry.has(:symbol) and not entry[first..last].any(key => key.is_space)
}

test "a banned list gets a report just when one of its entries is a single word" with scenarios {
  set_time_limit(120s)
  with_tool(() => {
    write_file("grid", "Q\n")
    var reports = 0, spaced = 0
    for seed in 0..400 {
      entries = draw_entries(seed)
      write_file("rude", entries.map(entry => typed(entry)).join(["\n", "\t"][seed % 2]))
      run = run_command("grid words -b rude")
      if entries.any(entry => is_one_word(entry)) {
        expect run.exit_code == 0 and run.stdout != ""
        reports += 1
      } else {
        is_usable = entries.any(entry => entry.any(key => key.is_letter) and not entry.has(:symbol))
        message = if is_usable { only_phrases[..] } else { "rude has no usable words" }
        expect run.exit_code == 2 and run.stdout == ""
        expect run.stderr.ends_with(refusal(message).stderr)
        if is_usable { spaced += 1 }
      }
    }

    expect reports >= 100 and spaced >= 20
  })
}

test "a banned list that can't be read is refused, and so is a second one" with scenarios {
  with_tool(() => {
    expect run_command("grid words -b absent") == refusal("absent: no such file or folder")
    expect run_command("grid words -b words --banned words")
      == refusal("--banned was given twice (see --help)")
  })
}

test "--shortest leaves out the words with fewer letters" with scenarios {
  expected = """
    Word  Start  End    Direction
    CATS  r1c1   r1c4   right
    ATE   r3c4   r3c2   left
    CAT   r1c1   r1c3   right (intended)
    COW   r1c1   r3c1   down (intended)

    Intended words that are missing:
      polar bear

    """
  with_tool(() => {
    write_file("words", "a\nat\nate\ncat\ncats\nox\nrat\nwe\n")
    write_file("meant", "cow\ncat\npolar bear\n")
    expect run_command("grid words --shortest 3 --intended meant")
      == CommandResult { exit_code: 1, stdout: expected }
  })
}

test "a word's letters are counted by its cells, however its accents are typed" with scenarios {
  e_acute = each("é", "e\u{301}")
  expected = """
    Word  Start  End    Direction
    XRAY  r1c1   r1c4   right
    ÉTÉS  r2c1   r2c4   right

    """
  with_tool(() => {
    write_file("grid", "XRAY\nÉTÉS\nHESQ\n")
    write_file("words", "X-ray\nray\nété\nétés\nhe's\n".replace("é", e_acute))
    expect run_command("grid words -s 4") == CommandResult { stdout: expected }
  })
}

test "each spelling is counted on its own" with scenarios {
  with_tool(() => {
    write_file("grid", "FUßQ\nQQQQ\nSSUF\n")
    write_file("words", "Fuß\n")
    expect run_command("grid words --shortest 4")
      == CommandResult { stdout: "Word  Start  End    Direction\nFUSS  r3c4   r3c1   left\n" }

    // Here it's the second spelling that's too short.
    write_file("grid", "HE\u{2bc}S\nHESQ\n")
    write_file("words", "he\u{2bc}s\n")
    expect run_command("grid words --shortest 4").stdout
      == "Word  Start  End    Direction\nHE\u{2bc}S  r1c1   r1c4   right\n"
  })
}

test "the columns are only as wide as the remaining lines need" with scenarios {
  table_lines = "Word  Start  End    Direction\nCAT   r1c1   r1c3   right\n"
  with_tool(() => {
    write_file("grid", "CATQQQQQQQ\n{"QQQQQQQQQQ\n".repeat(8)}QQQQQQQQOX\n")
    write_file("words", "cat\nox\n")
    expect run_command("grid words --shortest 3") == CommandResult { stdout: table_lines }

    write_file("meant", "ox\n")
    expect run_command("grid words --shortest 3 -i meant")
      == CommandResult { stdout: "{table_lines}\nNo intended word is missing.\n" }
  })
}

test "short entries get no warning, and one that isn't all letters still does" with scenarios {
  stderr = letters_warning("words", "1 entry isn't", line: 3)
  with_tool(() => {
    write_file("words", "cats\nox\nb4\n")
    expect run_command("grid words --shortest 1000")
      == CommandResult { stdout: "No words were found.\n", stderr }
  })
}

test "--shortest works with intended and banned words" with scenarios {
  expected = """
    Word    Start  End    Direction
    PARCEL  r1c1   r1c6   right (intended)
    COWS    r2c3   r2c6   right (intended)
    CRAP    r1c4   r1c1   left (banned)
    DAMN    r3c1   r3c4   right (banned)

    No intended word is missing.

    Banned words that are hidden:
      CRAP, r1c4 to r1c1: inside PARCEL
      DAMN, r3c1 to r3c4: change r3c1 to A

    """
  with_tool(() => {
    write_file("grid", "PARCEL\nXXCOWS\nDAMNXX\nSOXXXX\n")
    write_file("words", "a\nam\ndam\nox\ncow\ncar\nparcel\n")
    write_file("meant", "parcel\ncows\n")
    write_file("rude", "damn\ncrap\n")
    expect run_command("grid words -i meant -b rude -s 4")
      == CommandResult { exit_code: 3, stdout: expected }
  })
}

test "a short banned word leaves the table, but still fails the puzzle" with scenarios {
  stdout = "No words were found.\n\nBanned words that are hidden:\n  ASS, r1c1 to r1c3\n"
  with_tool(() => {
    write_file("grid", "ASSX\n")
    write_file("rude", "ass\n")
    expect run_command("grid words -b rude -s 4") == CommandResult { exit_code: 3, stdout }
  })
}

test "a short intended word is still a duplicate, and is missing only if it isn't there"
    with scenarios {
  stdout = """
    No words were found.

    Intended words that are hidden more than once:
      OX, in 2 places

    Intended words that are missing:
      emu

    """
  with_tool(() => {
    write_file("grid", "OXOFUß\n")
    write_file("meant", "ox\nemu\nFuß\n")
    expect run_command("grid words -i meant -s 4") == CommandResult { exit_code: 1, stdout }
  })
}

test "--shortest doesn't hide a short intended word's second answer" with scenarios {
  expected = """
    Word  Start  End    Direction
    DEER  r4c1   r4c4   right (intended)

    Intended words that are hidden more than once:
      FOX, in 2 places

    No intended word is missing.

    """
  with_tool(() => {
    write_file("grid", "FOXQ\nQQQQ\nFOXQ\nDEER\n")
    write_file("meant", "fox\ndeer\n")
    expect run_command("grid unrelated --intended meant -s 4") == CommandResult { stdout: expected }
  })
}

// The W is COW's, so the H is the first filler. An A there would make WAA.
test "a change spoils no short intended word, and makes no short banned one" with scenarios {
  expected = """
    Word  Start  End    Direction
    WHAM  r1c3   r1c6   right (banned)

    No intended word is missing.

    Banned words that are hidden:
      WHAM, r1c3 to r1c6: change r1c4 to C

    """
  with_tool(() => {
    write_file("grid", "COWHAM\n")
    write_file("meant", "cow\n")
    write_file("rude", "wham\nwaa\n")
    expect run_command("grid words -i meant -b rude -s 4")
      == CommandResult { exit_code: 3, stdout: expected }
  })
}

test "--shortest 1 changes nothing, even for a word of one letter" with scenarios {
  lists = each("", "-i meant", "-b rude", "-i meant -b rude")
  with_tool(() => {
    write_file("words", "a\nat\ncats\nb4\n")
    write_file("meant", "t\ncow\nz\n")
    write_file("rude", "x\nwe\n")
    expect run_command("grid words -s 1 {lists}") == run_command("grid words {lists}")
  })
}

test "--shortest is refused unless it's given once, with a whole number from 1 to 1000"
    with scenarios {
  (options, problem) = each(
    ("--shortest 0", "must be 1 to 1000"),
    ("-s 1001", "must be 1 to 1000"),
    ("-s -3", "must be 1 to 1000"),
    ("-s 2.5", "has to be an integer"),
    ("-s three", "has to be an integer"),
    ("--shortest=", "has to be an integer"),
    ("-s 99999999999999999999", "is out of range"),
    ("-s", "needs a value after it: N"),
    ("--shortest 3 --shortest 4", "was given twice"),
    ("-s 1 --shortest 1", "was given twice"),
  )
  with_tool(() => {
    expect run_command("grid words {options}") == refusal("--shortest {problem} (see --help)")
  })
}

test "a reader that goes away ends the tool with 141" with scenarios {
  with_tool(() => {
    process = start_command("grid words")
    process.close_output()
    expect process.wait_for_exit(1m) == 141
  })
}
