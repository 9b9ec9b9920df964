// That README.md's example runs as it's shown.
import server/scenarios { CommandResult, read_file, run_command, write_file }
import ../main { with_tool }

const readme: Str = embed "../../README.md"

// Returns the first block of code in this language.
fn block(language: Str) -> Text {
  (_, some(rest)) = readme.cut_text("```{language}\n") else panic("the block is there")
  rest.cut_text("```").0
}

test "the README's policy and command give its report" with scenarios {
  (_, some(arguments)) = block("sh").cut_text("tmp/main ") else panic("the command is there")
  with_tool(() => {
    write_file("policy.json", block("json"))
    expect run_command(arguments.trim()) == CommandResult { stdout: block("text") }
    expect read_file("records.json") is not none
  })
}
