import ./helpers { calling }
import ./passengers { Passenger }

// A game of three, with only these people in the park.
fn game_with(count: Size, stop: Stop, patience: Int = 2) -> Game {
  crowd = List.filled_by(count, at => {
    passenger = Passenger { id: -1 - at, stop, row: :front, purse: 9, patience, tie_seed: 0 }
    Waiting { passenger, since_round: 1 }
  })

  Game { ..Game.new(3, 12, 1), crowd }
}

// Plays a round, and sends its newcomers away.
fn Game.play(edit self, moves: [(Size, Move)]) -> List<Event> {
  for (bay, move) in moves { expect @submit(bay, move) is none }
  events = @play_round()
  @crowd.retain(waiting => waiting.passenger.id < 0)
  events
}

test "a third of each round's newcomers are a party for one stop, and each draws her own ties" (
  players: PlayerCount,
  seed: Int,
) {
  var game = Game.new(players, 15, seed), tie_seeds = Set<u64>()
  while not game.is_over() {
    _ = game.play_round()
    newcomers = game.crowd.filter(one => one.since_round == game.round).map(one => one.passenger)
    expect newcomers.size == 3 * players
    expect Stop.all.any(stop => newcomers.count(one => one.stop == stop) >= players)
    tie_seeds.extend(newcomers.map(one => one.tie_seed))
  }

  expect tie_seeds.size == 15 * 3 * players
}

test "a full bus leaves at once, and is paid only when its riders get there" {
  var game = game_with(8, :kireka)
  expect game.play([(0, calling(:kireka, 5, 3))]).has(:departed(0, :kireka))
  expect game.submit(0, :rest) == :on_the_road
  _ = game.play([])
  expect game.buses[0].takings == 0

  events = game.play([])
  expect events.has(:arrived(0, Arrival { stop: :kireka, rider_count: 8, fares: 40 }))
  expect events.has(:ended_trip(0)) and game.is_awaited(0)
}

test "impatient riders climb off, won't get back on, and take a rival's bus" {
  var game = game_with(3, :nakawa)
  _ = game.play([(0, calling(:nakawa, 1, 3))])
  expect not game.play([]).has(:lost_patience(0, 3))
  expect game.play([]).has(:lost_patience(0, 3))
  _ = game.play([(0, calling(:nakawa, 1, 9)), (1, calling(:nakawa, 9, 3))])
  expect game.buses.map(bus => bus.riders.size) == [0, 3, 0]
}

test "riders who are stranded by a new destination can board a rival in the same round" {
  var game = game_with(3, :kireka)
  _ = game.play([(0, calling(:kireka, 3, 3))])
  expect game.play([(0, calling(:entebbe, 3, 3)), (2, calling(:mukono, 6, 3))]).has(:stranded(0, 3))
  expect game.buses.map(bus => bus.riders.map(rider => Int(rider.fare))) == [[], [], [6, 6, 6]]
}

test "a higher fare doesn't apply to those who are already aboard" {
  var game = game_with(2, :kireka)
  _ = game.play([(0, calling(:kireka, 3, 3))])
  _ = game.play([(0, calling(:kireka, 9, 3))])
  expect game.buses[0].riders.map(rider => Int(rider.fare)) == [3, 3]
}

test "a passenger whom nobody takes gives up after four rounds" {
  var game = game_with(2, :kireka)
  for _ in 0..3 { _ = game.play([]) }
  expect game.crowd.size == 2
  expect game.play([]).has(:gave_up(2))
}

// Three riders board ann's bus in round 1, and climb off in round 3: out of patience, or because
// she calls the other road. Two others have stood since round 1, and can't use either route.
fn game_after_climbing_off(last_move: Move) -> Game {
  var game = game_with(5, :nakawa)
  for edit waiting in game.crowd[3..] { waiting.passenger.stop = :entebbe }
  _ = game.play([(0, calling(:nakawa, 1, 3))])
  _ = game.play([])
  _ = game.play([(0, last_move)])
  game
}

test "a rider who climbs off goes to the back of the crowd" {
  game = game_after_climbing_off(each(Move.rest, calling(:kibuye, 1, 3)))
  expect game.crowd.map(waiting => waiting.passenger.id) == [-4, -5, -1, -2, -3]
}

test "the round in which a rider climbs off is the first of the four that she'll stand" {
  var game = game_after_climbing_off(each(Move.rest, calling(:kibuye, 1, 3)))
  for still_standing in [3, 3, 0] {
    _ = game.play([])
    expect game.crowd.size == still_standing
  }
}

test "calls use up voice, and rest brings some back" {
  var game = game_with(0, :kireka)
  for _ in 0..2 { _ = game.play([(0, calling(:kireka, 3, 9))]) }
  expect game.submit(0, calling(:kireka, 3, 3)) == :too_hoarse(2)
  _ = game.play([(0, calling(:kireka, 3, 2))])
  _ = game.play([(0, :rest)])
  expect game.voices == [2, 20, 20]
}

test "a conductor gets voice back on the road too" {
  var game = game_with(8, :mukono)
  expect game.play([(0, calling(:mukono, 5, 9))]).has(:departed(0, :mukono))
  for voice in [13, 15, 17] {
    expect game.buses[0].is_on_road
    _ = game.play([])
    expect game.voices == [voice, 20, 20]
  }
}

test "the first move of a round is final" {
  var game = game_with(1, :kireka)
  expect game.submit(0, :rest) is none
  expect game.submit(0, calling(:kireka, 3, 3)) == :already_moved
  expect game.play([]).has(:rested(0))
}

test "a call is a bus's last only once it's played, and stays so through a trip and a rest" {
  var game = game_with(8, :nakawa)
  shout = Call { destination: :nakawa, fare: 3, loudness: 4 }
  expect game.submit(0, :call(shout)) is none
  expect game.last_calls == [none, none, none]
  expect game.play([]).has(:departed(0, :nakawa))
  expect game.play([]).has(:ended_trip(0))
  _ = game.play([(0, :rest)])
  expect game.last_calls == [PlayedCall { call: shout, round: 1 }, none, none]
}

test "at the end, a bus that has left is paid and one that hasn't is not" {
  var game = game_with(15, :entebbe)
  _ = game.play([(0, calling(:entebbe, 5, 4)), (1, calling(:entebbe, 6, 4))])
  _ = game.finish_trips()
  expect game.buses.map(bus => bus.takings) == [40, 0, 0]
}

// Players share seeds, so a change to how the game draws its numbers mustn't alter these.
test "a seed keeps its passengers, down to the last of a game" {
  (players, expected) = each(
    (3, "entebbe back 5 3, ntinda middle 6 3, entebbe front 7 4"),
    (4, "nakawa back 3 4, kireka middle 4 3, entebbe middle 7 4"),
    (5, "entebbe back 9 3, nateete front 6 2, kajjansi back 7 2"),
    (6, "entebbe back 9 3, kibuye front 5 2, ntinda middle 6 4"),
  )
  var game = Game.new(PlayerCount(players), 15, 7)
  while not game.is_over() { _ = game.play_round() }
  last = game.crowd.last_items(3).map(waiting => waiting.passenger)
  expect last.map(one => "{one.stop.name} {one.row.name} {one.purse} {one.patience}").join(", ")
    == expected
}
