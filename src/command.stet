// Reads the lines that players type.

pub type Command = map | quit

pub type BadLine = not_a_command

// Case and extra spaces don't matter.
pub fn parse_command(line: [u8]) -> Command fails BadLine {
  text = line.utf8_lossy().lower_ascii()
  match text.words().list() {
    ["map"] => :map
    ["quit"] => :quit
    else => fail BadLine.not_a_command
  }
}

expect parse_command("  MAP ") == :map
expect parse_command("dance") fails :not_a_command
