// Reads the lines that players type.
import ./calls { Call, Fare, Loudness, max_fare, max_loudness }
import ./computer { Style }
import ./game { Move }
import ./routes { Stop }

pub const max_name_size = 12
pub const default_park = "old"

// The name of a conductor or a park. Others see it, so it mustn't be able to pass for anything
// else.
pub type Name = Text where is_name(it)

fn is_name(text: Str) -> Bool {
  1 <= text.size <= max_name_size and text.bytes.all(byte => byte is 'a'..='z' | '0'..='9')
}

pub type Round = Int where it >= 1

pub type Command = help | map | quit | join(name: Name, park: Name) | in_park(ParkCommand)

pub type ParkCommand =
  | start
  | look
  | move(move: Move, round: Round?)
  | hire(name: Name, style: Style)
  | fire(name: Name)

pub type BadLine =
  | not_a_command
  | bad_join
  | bad_hire
  | bad_fire
  | bad_call
  | bad_stop
  | bad_fare
  | bad_loudness
  | bad_round

pub fn BadLine.explanation(self) -> Text {
  match self {
    :not_a_command => "that isn't a command. Try help"
    :bad_join => "type join NAME or join NAME PARK, each of 1 to {max_name_size} letters or digits"
    :bad_hire => "type hire NAME, then cheap, steady or loud if you like"
    :bad_fire => "type fire NAME"
    :bad_call => "type call DESTINATION FARE LOUDNESS, as in call mukono 4 5"
    :bad_stop => "the destinations are {Stop.all.map(stop => stop.name).join(", ")}"
    :bad_fare => "a fare is from 1 to {max_fare}"
    :bad_loudness => "a loudness is from 1 to {max_loudness}"
    :bad_round => "a round is a number from 1 up"
  }
}

// Case and extra spaces don't matter.
pub fn parse_command(line: [u8]) -> Command fails BadLine {
  text = line.utf8_lossy().lower_ascii()
  words = text.words().list()
  match words {
    ["help"] => :help
    ["map"] => :map
    ["quit"] => :quit
    ["join", name] => :join(parse_name(name, :bad_join), default_park)
    ["join", name, park] => :join(parse_name(name, :bad_join), parse_name(park, :bad_join))
    ["join", ..] => fail BadLine.bad_join
    ["hire", name] => :in_park(:hire(parse_name(name, :bad_hire), :steady))
    ["hire", name, style] => :in_park(:hire(parse_name(name, :bad_hire), parse_style(style)))
    ["hire", ..] => fail BadLine.bad_hire
    ["fire", name] => :in_park(:fire(parse_name(name, :bad_fire)))
    ["fire", ..] => fail BadLine.bad_fire
    ["start"] => :in_park(:start)
    ["look"] => :in_park(:look)
    ["rest"] => :in_park(:move(:rest, none))
    ["rest", "round", ..] => :in_park(:move(:rest, parse_round(words[2..])))
    ["call", stop, fare, loudness] => :in_park(:move(:call(parse_call(stop, fare, loudness)), none))
    ["call", stop, fare, loudness, "round", ..] =>
      :in_park(:move(:call(parse_call(stop, fare, loudness)), parse_round(words[5..])))
    ["call", ..] => fail BadLine.bad_call
    else => fail BadLine.not_a_command
  }
}

fn parse_name(word: Str, if_bad: BadLine) -> Name fails BadLine { Name.of(word) else fail if_bad }

fn parse_style(word: Str) -> Style fails BadLine {
  Style.from_name(word) else fail BadLine.bad_hire
}

fn parse_round(words: [Str]) -> Round fails BadLine {
  [word] = words else fail BadLine.bad_round
  Round.of(word.to_int() else fail BadLine.bad_round) else fail BadLine.bad_round
}

fn parse_call(stop: Str, fare: Str, loudness: Str) -> Call fails BadLine {
  Call {
    destination: Stop.from_name(stop) else fail BadLine.bad_stop,
    fare: Fare.of(fare.to_int() else fail BadLine.bad_fare) else fail BadLine.bad_fare,
    loudness: Loudness.of(loudness.to_int() else fail BadLine.bad_loudness)
      else fail BadLine.bad_loudness,
  }
}
