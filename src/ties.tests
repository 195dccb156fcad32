// Ties between buses fall evenly, whatever their bays.
import ./calls { Call }
import ./computer { choose_move }
import ./game { Game, PlayerCount }

const game_count = 2000
const to_mukono = Call { destination: :mukono, fare: 3, loudness: 9 }

test "of two neighbors who make the same call, each boards more about as often" {
  set_time_limit(120s)
  players = PlayerCount(each(3, 6))
  var ann_wins = 0, bob_wins = 0
  for seed in 0..game_count {
    var game = Game.new(players, 1, seed)
    for bay in 0..2 { expect game.submit(bay, :call(to_mukono)) is none }
    _ = game.play_round()
    lead = game.buses[0].riders.size - game.buses[1].riders.size
    if lead > 0 { ann_wins += 1 }
    if lead < 0 { bob_wins += 1 }
  }

  decided = ann_wins + bob_wins
  expect decided > game_count / 2
  expect 44 * decided <= 100 * ann_wins <= 56 * decided
}

test "two steady conductors earn about the same, whichever was hired first" {
  set_time_limit(120s)
  var katos_lead = 0
  for seed in 0..game_count {
    var game = Game.new(3, 15, seed)
    while not game.is_over() {
      for bay in 1..=2 {
        if game.is_awaited(bay) {
          expect game.submit(bay, choose_move(:steady, game, bay)) is none
        }
      }

      _ = game.play_round()
    }

    _ = game.finish_trips()
    katos_lead += game.buses[1].takings - game.buses[2].takings
  }

  expect katos_lead.abs() < 5 * game_count
}
