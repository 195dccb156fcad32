import random
import ./bus { Arrival }
import ./helpers { row_of }

const names: List<Text> = ["ann", "bob", "cy"]

test "events name the conductor, the numbers and the stop" {
  events: List<Event> = [
    :called(1, Call { destination: :mukono, fare: 4, loudness: 3 }, 2, 5),
    :departed(1, :mukono),
    :arrived(2, Arrival { stop: :kibuye, rider_count: 1, fares: 6 }),
    :lost_patience(0, 2),
  ]
  expect describe_events(events, names).lines() == [
    "  bob calls mukono for 4 at loudness 3, heard to the middle: 5 climb on.",
    "  FULL! bob leaves for mukono.",
    "  cy drops 1 passenger at kibuye, and is paid 6 coins.",
    "  Tired of waiting, 2 passengers climbed off ann's bus.",
  ]
}

test "the other events, and how far each call was heard, are put into words too" {
  call = Call { destination: :kibuye, fare: 2, loudness: 4 }
  events: List<Event> = [
    :stranded(2, 3),
    :called(0, call, 0, 0),
    :called(1, call, 1, 1),
    :called(2, call, 3, 2),
    :rested(1),
    :arrived(0, Arrival { stop: :nakawa, rider_count: 0, fares: 0 }),
    :ended_trip(2),
    :gave_up(4),
  ]
  expect describe_events(events, names).lines() == [
    "  cy changes route, and loses 3 passengers.",
    "  ann calls kibuye for 2 at loudness 4, drowned out: 0 climb on.",
    "  bob calls kibuye for 2 at loudness 4, heard at the front: 1 climbs on.",
    "  cy calls kibuye for 2 at loudness 4, heard by all: 2 climb on.",
    "  bob is silent.",
    "  ann passes nakawa.",
    "  cy is back in the park.",
    "  4 passengers gave up and walked.",
  ]
}

type RoundsPlayed = Int where 0 <= it <= 8

// Each conductor keeps to one route, at random fares and loudnesses.
fn game_after(rounds: RoundsPlayed, seed: Int) -> Game {
  var game = Game.new(3, 15, seed), rng = random.stream(seed, 1)
  for _ in 0..rounds {
    for bay, destination in [Stop.mukono, :nateete, :nakawa] {
      call = Call { destination, fare: rng.between(2, 7), loudness: rng.between(2, 6) }
      _ = game.submit(bay, :call(call))
    }

    _ = game.play_round()
  }

  game
}

test "the board counts each passenger under her stop and her row" (
  rounds: RoundsPlayed,
  seed: Int,
) {
  game = game_after(rounds, seed)
  board = describe_round(game, names)
  expect row_of(board, "waiting") == ["for", "front", "middle", "back", "can", "pay"]
  for stop in Stop.all {
    cells = [Row.front, :middle, :back].map(row => {
      count = game.crowd.count(one => (one.passenger.stop, one.passenger.row) == (stop, row))
      if count == 0 { Text(".") } else { "{count}" }
    })

    expect row_of(board, stop.name) == cells + ["{stop.distance + 2}", "to", "{stop.distance + 6}"]
  }
}

// What the board should say of a bus, found by letting the game go on in silence.
fn foretell(game: Game, bay: Size) -> Text {
  bus = game.buses[bay]
  destination = bus.sign?.name else ""
  var future = game
  if bus.is_on_road {
    while future.buses[bay].is_on_road { _ = future.play_round() }
    rounds = future.round - game.round
    return "on the road to {destination}, back in {rounds.with_noun("round", "rounds")}"
  }

  if bus.riders.is_empty() { return "empty" }
  _ = future.play_round()
  lost = bus.riders.size - future.buses[bay].riders.size
  load = "{bus.riders.size}/8 for {destination}"
  if lost == 0 { load } else { "{load}, {lost} about to climb off" }
}

test "what the board says of each bus comes true" (rounds: RoundsPlayed, seed: Int) {
  game = game_after(rounds, seed)
  board = describe_round(game, names)
  expect row_of(board, "conductor") == ["coins", "voice", "bus"]
  for bay, name in names {
    expect row_of(board, name).join(" ")
      == "{game.buses[bay].takings} {game.voices[bay]} {foretell(game, bay)}"
  }
}

test "a board in the middle of a game" {
  expect describe_round(game_after(4, 1), names) == """

    === Round 5 of 15 ===
      conductor     coins  voice  bus
      ann              20     12  on the road to mukono, back in 1 round
      bob              15     12  on the road to nateete, back in 1 round
      cy                0      5  3/8 for nakawa, 1 about to climb off

      waiting for   front middle   back  can pay
      nakawa            .      1      .  3 to 7
        ntinda          3      3      1  4 to 8
        kireka          3      3      .  4 to 8
          mukono        1      .      .  5 to 9
      kibuye            4      1      2  3 to 7
        nateete         .      1      1  4 to 8
        kajjansi        .      1      .  4 to 8
          entebbe       .      3      1  5 to 9

    """
}

test "the board counts everyone in the crowd" (seed: Int) {
  game = Game.new(3, 15, seed)
  rows = describe_crowd(game).lines()[1..].map(line => line.words().list()[1..4].join(" "))
  counts = rows.flat_map(row => row.words().filter_map(word => word.to_int()))
  expect counts.sum() == game.crowd.size
}

test "conductors with equal takings share a place" {
  expect describe_result([8, 40, 8], names)
    .ends_with("  1. bob, 40 coins\n  2. ann, 8 coins\n  2. cy, 8 coins\nbob wins.\n")
  expect describe_result([8, 8, 8], names).ends_with("ann, bob and cy share the win.\n")
  expect describe_result([40, 8, 40], names)
    .ends_with("  3. bob, 8 coins\nann and cy share the win.\n")
}
