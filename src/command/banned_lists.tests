// Tests the banned entries that can't be checked, and the banned lists that are refused.
import random
import server/scenarios { CommandResult, run_command, write_file }
import ../main { letters_warning, refusal, with_tool }

test "warns of a banned entry that can't be found, and leaves it out of the all-clear"
    with scenarios {
  stdout = """
    No words were found.

    Intended words that are missing:
      dog

    Banned entries that weren't checked:
      a$$

    No banned word that was checked is hidden.

    """
  stderr = letters_warning("rude", "1 entry isn't", line: 2)
  with_tool(() => {
    write_file("grid", "CAT\n")
    write_file("meant", "dog\n")
    write_file("rude", "damn\na$$\n")
    expect run_command("grid unrelated --intended meant --banned rude")
      == CommandResult { exit_code: 1, stdout, stderr }
  })
}

test "lists each banned entry that wasn't checked once, as it was first typed" with scenarios {
  stdout = """
    No words were found.

    Banned entries that weren't checked:
      damn*
      "Hell"

    No banned word that was checked is hidden.

    """
  stderr = letters_warning("rude", "3 entries aren't", line: 2)
  with_tool(() => {
    write_file("grid", "DAMN\n")
    write_file("rude", "crap\ndamn*\n\"Hell\"\nDAMN*\n")
    expect run_command("grid unrelated --banned rude") == CommandResult { stdout, stderr }
  })
}

test "the unchecked entries come before the hidden words, and a list may have phrases too"
    with scenarios {
  stdout = """
    Word    Start  End    Direction
    OHHECK  r1c1   r1c6   right (banned)

    Banned entries that weren't checked:
      a$$

    Banned words that are hidden:
      OHHECK, r1c1 to r1c6

    """
  stderr = letters_warning("rude", "1 entry isn't", line: 3)
  with_tool(() => {
    write_file("grid", "OHHECK\n")
    write_file("rude", "oh heck\n- damn \na$$\n")
    expect run_command("grid unrelated --banned rude")
      == CommandResult { exit_code: 3, stdout, stderr }
  })
}

test "a banned list that can't be read is refused, and so is a second one" with scenarios {
  with_tool(() => {
    expect run_command("grid words -b absent") == refusal("absent: no such file or folder")
    expect run_command("grid words -b words --banned words")
      == refusal("--banned was given twice (see --help)")
  })
}

test "a banned list with no usable words is refused, after its warning" with scenarios {
  refused = refusal("rude has no usable words")
  with_tool(() => {
    write_file("grid", "DAMN\n")
    write_file("words", "dam\n")
    write_file("rude", "damn, crap\n")
    warning = letters_warning("rude", "1 entry isn't", line: 1)
    expect run_command("grid words --banned rude")
      == CommandResult { ..refused, stderr: warning + refused.stderr }

    write_file("rude", "\n")
    expect run_command("grid words --banned rude") == CommandResult {
      ..refused,
      stderr: "wordsearch: warning: rude has no words\n{refused.stderr}",
    }
  })
}

const only_phrases = "rude: each usable entry has a space in it, but spaces don't separate entries (use line ends or tabs)"

test "a banned list with spaces or notes in every usable entry is refused" with scenarios {
  refused = refusal(only_phrases)
  with_tool(() => {
    write_file("grid", "DAMN\n")
    write_file("words", "dam\n")
    write_file("rude", "damn crap\nhell - mild\n")
    expect run_command("grid words --banned rude") == refused

    write_file("rude", "damn crap\nhell - mild\na$$\n")
    warning = letters_warning("rude", "1 entry isn't", line: 3)
    expect run_command("grid words --banned rude")
      == CommandResult { ..refused, stderr: warning + refused.stderr }
  })
}

// What a banned entry may be typed with. Unicode calls U+3164 a letter, but it's invisible.
table Keystroke    | text: Str  | is_letter: Bool | is_space: Bool {
  plain            | "x"        | true            | false
  sharp_s          | "ß"        | true            | false
  accented         | "E\u{301}" | true            | false
  space            | " "        | false           | true
  no_break_space   | "\u{a0}"   | false           | true
  wide_space       | "\u{3000}" | false           | true
  dash             | "-"        | false           | false
  zero_width       | "\u{200b}" | false           | false
  invisible_letter | "\u{3164}" | false           | false
  symbol           | "*"        | false           | false
}

fn draw_entries(seed: Int) -> List<List<Keystroke>> {
  var rng = random.new(u64(seed))
  List.filled_by(1 + rng.below(3), _ => {
    List.filled_by(1 + rng.below(7), _ => Keystroke.all[rng.below(Keystroke.all.size)])
  })
}

fn typed(entry: [Keystroke]) -> Text { entry.map(key => key.text).join("") }

fn is_one_word(entry: [Keystroke]) -> Bool {
  first = entry.find_where(key => key.is_letter) else return false
  last = entry.find_last_where(key => key.is_letter) else return false
  not entry.has(:symbol) and not entry[first..last].any(key => key.is_space)
}

test "a banned list gets a report just when one of its entries is a single word" with scenarios {
  set_time_limit(120s)
  with_tool(() => {
    write_file("grid", "Q\n")
    var reports = 0, spaced = 0
    for seed in 0..400 {
      entries = draw_entries(seed)
      write_file("rude", entries.map(entry => typed(entry)).join(["\n", "\t"][seed % 2]))
      run = run_command("grid words -b rude")
      if entries.any(entry => is_one_word(entry)) {
        expect run.exit_code == 0 and run.stdout != ""
        reports += 1
      } else {
        is_usable = entries.any(entry => entry.any(key => key.is_letter) and not entry.has(:symbol))
        message = if is_usable { only_phrases[..] } else { "rude has no usable words" }
        expect run.exit_code == 2 and run.stdout == ""
        expect run.stderr.ends_with(refusal(message).stderr)
        if is_usable { spaced += 1 }
      }
    }

    expect reports >= 100 and spaced >= 20
  })
}
