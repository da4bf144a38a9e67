// Runs the real main on a simulated machine. The tests in command/ do too, one topic to a file.
import server/scenarios { CommandResult, start_command }

// No test's grid has a word of `unrelated`, so with that dictionary only the other lists count.
pub fn with_tool(scene: fn()) {
  files = [
    ("grid", "C A T S\nO X A R\nW E T A\n"),
    ("words", "cat\nrat\ncats\ncow\nox\ndog\nate\n"),
    ("unrelated", "zoo\n"),
  ]
  scenarios.run(main, autostart: false, files: files.map(x => (x.0, x.1.bytes)), scene)
}

pub fn refusal(message: Str) -> CommandResult {
  CommandResult { exit_code: 2, stderr: "wordsearch: {message}\n" }
}

pub fn letters_warning(file: Str, how_many: Str, line: Int) -> Text {
  "wordsearch: warning: {file}: {how_many} all letters and can't be found, starting at line {line}\n"
}

test "a reader that goes away ends the tool with 141" with scenarios {
  with_tool(() => {
    process = start_command("grid words")
    process.close_output()
    expect process.wait_for_exit(1m) == 141
  })
}
