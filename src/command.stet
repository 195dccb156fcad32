// Reads the lines that players type.

pub const max_name_size = 12
pub const default_park = "old"

// The name of a player or a park. Others see it, so it mustn't be able to pass for anything else.
pub type Name = Text where is_name(it)

fn is_name(text: Str) -> Bool {
  1 <= text.size <= max_name_size and text.bytes.all(byte => byte is 'a'..='z' | '0'..='9')
}

pub type Command = map | quit | join(name: Name, park: Name)

pub type BadLine = not_a_command | bad_join

pub fn BadLine.explanation(self) -> Text {
  match self {
    :not_a_command => "that isn't a command. Try help"
    :bad_join => "type join NAME or join NAME PARK, each of 1 to {max_name_size} letters or digits"
  }
}

// Case and extra spaces don't matter.
pub fn parse_command(line: [u8]) -> Command fails BadLine {
  text = line.utf8_lossy().lower_ascii()
  match text.words().list() {
    ["map"] => :map
    ["quit"] => :quit
    ["join", name] => :join(parse_name(name), default_park)
    ["join", name, park] => :join(parse_name(name), parse_name(park))
    ["join", ..] => fail BadLine.bad_join
    else => fail BadLine.not_a_command
  }
}

fn parse_name(word: Str) -> Name fails BadLine { Name.of(word) else fail BadLine.bad_join }
