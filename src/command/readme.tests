// The example in README.md runs as it's shown.
import server/scenarios { CommandResult, run_command }
import /src/main { with_tool }

const readme: [u8] = embed "../../README.md"

// Returns the indented lines that follow a sentence, without their indent.
fn block_after(sentence: Str) -> Text {
  text = readme.utf8_lossy()
  (_, some(rest)) = text.cut_text("{sentence}\n\n") else panic("README.md lacks that sentence")
  var block = ""
  for line in rest.lines() {
    if not line.is_empty() and not line.starts_with("    ") { break }
    block.add("{line.trim_prefix("    ")}\n")
  }

  block
}

test "README.md's first puzzle is printed as it's shown" with scenarios {
  command = block_after("with nine clues:")
  with_tool(() => {
    scenarios.write_file("warm-up.txt", block_after("as warm-up.txt:"))
    expect run_command(command.trim().trim_prefix("./setter "))
      == CommandResult { exit_code: 0, stdout: block_after("It prints this page:") }
  })
}
