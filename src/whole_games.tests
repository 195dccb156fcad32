// Random games, checked after each round against the rules as README.md words them.
import random
import ./boarding { Waiting }
import ./bus { Rider }
import ./calls { Call }
import ./game { Event, Game, Move, PlayerCount }
import ./plain_game { PlainBus, PlainGame }
import ./routes { Stop }

const round_count = 15

// Every bay has a move or none, including bays that can't make one. Most keep their destination,
// so that buses fill.
fn random_moves(edit rng: random.Rng, game: Game) -> List<(Size, Move)> {
  var moves = List<(Size, Move)>()
  for bay, bus in game.buses {
    any_stop = Stop.all[rng.below(Stop.all.size)]
    destination = if rng.chance(0.8) { bus.sign else any_stop } else { any_stop }
    call = Call { destination, fare: rng.between(1, 6), loudness: rng.between(1, 9) }
    if rng.chance(0.9) {
      moves.push((bay, if rng.chance(0.2) { :rest } else { :call(call) }))
    }
  }

  moves
}

// Returns the calls that were accepted, by bay.
fn submit_all(edit game: Game, moves: [(Size, Move)]) -> List<Call?> {
  var calls = List<Call?>.filled(game.buses.size, none)
  for (bay, move) in moves {
    if game.submit(bay, move) is none and move is :call(call) { calls[bay] = call }
  }

  calls
}

// This is the map again, drawn from the other end.
table goes_by(destination: Stop, stop: Stop) -> Bool {
  :ntinda or :kireka or :mukono     | :nakawa   => true
  :mukono                           | :kireka   => true
  :nateete or :kajjansi or :entebbe | :kibuye   => true
  :entebbe                          | :kajjansi => true
  _                                 | _         => destination == stop
}

fn expect_fair_boarding(rider: Rider, calls: [Call?], bay: Size) {
  call = calls[bay] else panic("she boarded a silent bus")
  var rivals = 0
  for other_bay, other in calls {
    if other_bay != bay { rivals += other?.loudness else 0 }
  }

  rows_back = match rider.passenger.row {
    :front => 1
    :middle => 2
    :back => 3
  }

  expect call.loudness - rivals / (calls.size - 1) / 2 >= rows_back
  expect goes_by(call.destination, rider.passenger.stop)
  expect rider.fare == call.fare and rider.fare <= rider.passenger.purse
}

fn everyone(game: Game) -> List<Int> {
  game.crowd.map(waiting => waiting.passenger.id)
    + game.buses.flat_map(bus => bus.riders.map(rider => rider.passenger.id))
}

fn count_who_left(events: [Event]) -> Int {
  events.sum(event => match event {
    :arrived(_, arrival) => arrival.rider_count
    :gave_up(count) => count
    else => 0
  })
}

test "boarding is fair, nobody vanishes, and takings are the fares of the buses that left" (
  players: PlayerCount,
  seed: Int,
) {
  set_time_limit(120s)
  var rng = random.stream(seed, 1), game = Game.new(players, round_count, seed)
  var owed = List.filled(players, 0)
  while not game.is_over() {
    calls = submit_all(edit game, random_moves(edit rng, game))
    before = game
    events = game.play_round()
    for bay, bus in game.buses {
      for rider in bus.riders {
        if not before.buses[bay].riders.has(rider) { expect_fair_boarding(rider, calls, bay) }
      }

      has_left = bus.is_on_road and not before.buses[bay].is_on_road
      expect has_left == events.any(event => event is :departed(which, _) and which == bay)
      expect if has_left { bus.riders.size == 8 } else { bus.is_on_road or bus.riders.size < 8 }
      if has_left { owed[bay] += bus.riders.sum(rider => Int(rider.fare)) }
    }

    ids = everyone(game)
    expect Set.of(ids).size == ids.size
    expect ids.size == everyone(before).size + 3 * players - count_who_left(events)
  }

  _ = game.finish_trips()
  expect game.buses.map(bus => bus.takings) == owed
}

test "a game goes the same way however each round's moves are shuffled" (
  players: PlayerCount,
  seed: Int,
) {
  set_time_limit(120s)
  var rng = random.stream(seed, 1), in_order = Game.new(players, round_count, seed)
  var shuffled = copy in_order
  while not in_order.is_over() {
    var moves = random_moves(edit rng, in_order)
    _ = submit_all(edit in_order, moves)
    rng.shuffle(edit moves)
    _ = submit_all(edit shuffled, moves)
    expect in_order.play_round() == shuffled.play_round()
    expect in_order.buses == shuffled.buses and in_order.crowd == shuffled.crowd
  }
}

fn expect_same_buses(game: Game, plain: PlainGame) {
  for bay, bus in plain.buses {
    expect game.buses[bay].riders == bus.riders and game.buses[bay].takings == bus.takings
    expect game.buses[bay].is_on_road == not bus.stops_ahead.is_empty()
    expect game.voices[bay] == bus.voice
    expect game.last_calls[bay] == bus.calls_so_far.last()
  }
}

test "every round goes as it does in the plain game" (players: PlayerCount, seed: Int) {
  set_time_limit(120s)
  var rng = random.stream(seed, 1), game = Game.new(players, round_count, seed)
  var plain = PlainGame { buses: List.filled(players, PlainBus {}), crowd: game.crowd }
  expect game.crowd.size == 6 * players and game.crowd.all(waiting => waiting.since_round == 1)
  for round in 1..=round_count {
    expect not game.is_over()

    // Some conductors try a second move.
    for (bay, move) in random_moves(edit rng, game) + random_moves(edit rng, game).first_items(1) {
      expect (game.submit(bay, move) is none) == plain.submit(bay, move)
    }

    expect game.play_round() == plain.play_round()
    for newcomer in game.crowd.last_items(3 * players) {
      plain.crowd.push(Waiting { passenger: newcomer.passenger, since_round: round + 1 })
    }

    expect game.crowd == plain.crowd
    expect_same_buses(game, plain)
  }

  expect game.is_over()
  expect game.finish_trips() == plain.finish_trips()
  expect_same_buses(game, plain)
}
