// Whole games between simple strategies, to check that thinking pays and that buses do leave.
import ./calls { Call, Fare, Loudness }
import ./game { Game, Move, PlayerCount }
import ./routes { Stop, route }

data Strategy { fare: Fare = 4, loudness: Loudness = 5, destination: Stop? = none }

// Unless it has a fixed destination, a strategy calls a busy route that isn't too long, and keeps
// to it while it has riders. Bays pick among the best three, as people would.
fn Strategy.move(self, game: Game, bay: Size) -> Move {
  if game.voices[bay] < min(@loudness, 4) { return :rest }
  by_promise = Stop.all.sorted_by(stop => {
    demand = game.crowd.count(waiting => route(stop).has(waiting.passenger.stop))
    -min(demand, 14) * 60 / (stop.distance + 3)
  })

  bus = game.buses[bay]
  kept = if bus.riders.is_empty() { none } else { bus.sign }
  destination = @destination else kept else by_promise[bay % 3]
  :call(Call { destination, fare: @fare, loudness: min(@loudness, game.voices[bay]) })
}

const game_count = 6

// The average takings of one conductor whose rivals all play the default strategy.
fn average_takings(strategy: Strategy, players: PlayerCount) -> Int {
  var total = 0
  for seed in 0..game_count {
    var game = Game.new(players, 15, seed)
    own_bay = seed % players
    while not game.is_over() {
      for bay in 0..players {
        if not game.is_awaited(bay) { continue }
        played = if bay == own_bay { strategy } else { Strategy {} }
        expect game.submit(bay, played.move(game, bay)) is none
      }

      _ = game.play_round()
    }

    _ = game.finish_trips()
    total += game.buses[own_bay].takings
  }

  total / game_count
}

test "a sensible conductor fills three buses a game, and beats the thoughtless ones" {
  set_time_limit(120s)
  players = PlayerCount(each(3, 6))
  sensible = average_takings(Strategy {}, players)
  expect sensible >= 3 * 8 * 4
  expect sensible > average_takings(Strategy { fare: 1 }, players)
  expect sensible > average_takings(Strategy { fare: 9 }, players)
  expect sensible > average_takings(Strategy { loudness: 2 }, players)
  expect sensible > average_takings(Strategy { destination: :nakawa }, players)
}
