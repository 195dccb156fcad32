import ./bus { Arrival }
import ./calls { Call }

const names: List<Text> = ["ann", "bob", "cy"]

test "events name the conductor, the numbers and the stop" {
  events: List<Event> = [
    :called(1, Call { destination: :mukono, fare: 4, loudness: 3 }, 2, 5),
    :departed(1, :mukono),
    :arrived(2, Arrival { stop: :kibuye, rider_count: 1, fares: 6 }),
    :lost_patience(0, 2),
  ]
  expect describe_events(events, names).lines() == [
    "  bob calls mukono for 4 at loudness 3, heard to the middle: 5 climb on.",
    "  FULL! bob leaves for mukono.",
    "  cy drops 1 passenger at kibuye, and is paid 6 coins.",
    "  Tired of waiting, 2 passengers climbed off ann's bus.",
  ]
}

test "the board counts everyone in the crowd" (seed: Int) {
  game = Game.new(3, 15, seed)
  rows = describe_crowd(game).lines()[1..].map(line => line.words().list()[1..4].join(" "))
  counts = rows.flat_map(row => row.words().filter_map(word => word.to_int()))
  expect counts.sum() == game.crowd.size
}

test "conductors with equal takings share a place" {
  expect describe_result([8, 40, 8], names)
    .ends_with("  1. bob, 40 coins\n  2. ann, 8 coins\n  2. cy, 8 coins\nbob wins.\n")
  expect describe_result([8, 8, 8], names).ends_with("ann, bob and cy share the win.\n")
  expect describe_result([40, 8, 40], names)
    .ends_with("  3. bob, 8 coins\nann and cy share the win.\n")
}
