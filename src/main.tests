// Runs the real main on a simulated machine. The tests in command/ do too, one topic to a file.
import server/scenarios { CommandResult, run_command, start_command, write_file }

// No test's grid has a word of `unrelated`, so with that dictionary only the other lists count.
pub fn with_tool(scene: fn()) {
  files = [
    ("grid", "C A T S\nO X A R\nW E T A\n"),
    ("words", "cat\nrat\ncats\ncow\nox\ndog\nate\n"),
    ("unrelated", "zoo\n"),
  ]
  scenarios.run(main, autostart: false, files: files.map(x => (x.0, x.1.bytes)), scene)
}

pub fn refusal(message: Str) -> CommandResult {
  CommandResult { exit_code: 2, stderr: "wordsearch: {message}\n" }
}

pub fn letters_warning(file: Str, how_many: Str, line: Int) -> Text {
  "wordsearch: warning: {file}: {how_many} all letters and can't be found, starting at line {line}\n"
}

test "a report has all its sections in order, as in README.md" with scenarios {
  stdout = """
    Word     Start  End    Direction
    RAINBOW  r1c1   r1c7   right (intended)
    DAMN     r3c2   r3c5   right (banned)
    RAIN     r1c1   r1c4   right

    Intended words that are hidden more than once:
      FOX, in 2 places

    Intended words that are only inside another:
      BOW, inside RAINBOW

    Intended words that are missing:
      hail

    Banned entries that weren't checked:
      a$$

    Banned words that are hidden:
      DAMN, r3c2 to r3c5: change r3c2 to A

    """
  stderr = letters_warning("rude", "1 entry isn't", line: 3)
  with_tool(() => {
    write_file("grid", "RAINBOW\nFOXQFOX\nQDAMNQQ\n")
    write_file("words", "rain\nin\n")
    write_file("meant", "rainbow\nbow\nfox\nhail\n")
    write_file("rude", "damn\n---\na$$\n")
    expect run_command("grid words -i meant -b rude -s 4")
      == CommandResult { exit_code: 3, stdout, stderr }
  })
}

test "a reader that goes away ends the tool with 141" with scenarios {
  with_tool(() => {
    process = start_command("grid words")
    process.close_output()
    expect process.wait_for_exit(1m) == 141
  })
}
