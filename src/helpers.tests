// Helpers that the tests of several modules share. They only set things up and read what's printed.
// A test's own version of a rule stays in its own file, apart from the code that it checks.
import ./bus { Bus }
import ./calls { Call, Fare, Loudness }
import ./game { Move }
import ./park { Letter, Park }
import ./routes { Stop }

pub fn call(destination: Stop, fare: Fare, loudness: Loudness) -> Call {
  Call { destination, fare, loudness }
}

pub fn calling(destination: Stop, fare: Fare, loudness: Loudness) -> Move {
  :call(call(destination, fare, loudness))
}

// An empty bus for each bay, whose sign shows that bay's call.
pub fn buses_for(calls: [Call?]) -> List<Bus> {
  var buses = calls.map(_ => Bus.new())
  for bay, edit bus in buses {
    if calls[bay] is some(made) { _ = bus.set_sign(made.destination) }
  }

  buses
}

// Advances the park, and returns what ann is told.
pub fn news_at(edit park: Park, now: MonotonicTime) -> Text {
  var mail = List<Letter>()
  park.advance(now, edit mail)
  expect mail.all(letter => park.people().has(letter.to))
  mail.filter(letter => letter.to == "ann").map(letter => letter.text).join("")
}

// The words that follow a conductor's or a stop's name, in its line of the board.
pub fn row_of(board: Str, name: Str) -> List<Text> {
  line = board.lines().first_where(line => line.starts_with("  ") and line.words().first() == name)
  (line else panic("no {name}")).words().list()[1..].map(word => Text(word))
}
