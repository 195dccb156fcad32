// Ties between buses fall evenly, whatever their bays.
import random
import ./boarding { Waiting, board }
import ./calls { Call }
import ./computer { choose_move }
import ./game { Game, PlayerCount }
import ./helpers { buses_for }
import ./passengers { Passenger, random_passenger }

const game_count = 2000
const to_mukono = Call { destination: :mukono, fare: 3, loudness: 9 }

test "of two neighbors who make the same call, each boards more about as often" {
  set_time_limit(120s)
  players = PlayerCount(each(3, 6))
  var ann_wins = 0, bob_wins = 0
  for seed in 0..game_count {
    var game = Game.new(players, 1, seed)
    for bay in 0..2 { expect game.submit(bay, :call(to_mukono)) is none }
    _ = game.play_round()
    lead = game.buses[0].riders.size - game.buses[1].riders.size
    if lead > 0 { ann_wins += 1 }
    if lead < 0 { bob_wins += 1 }
  }

  decided = ann_wins + bob_wins
  expect decided > game_count / 2
  expect 44 * decided <= 100 * ann_wins <= 56 * decided
}

test "two steady conductors earn about the same, whichever was hired first" {
  set_time_limit(120s)
  var katos_lead = 0
  for seed in 0..game_count {
    var game = Game.new(3, 15, seed)
    while not game.is_over() {
      for bay in 1..=2 {
        if game.is_awaited(bay) {
          expect game.submit(bay, choose_move(:steady, game, bay)) is none
        }
      }

      _ = game.play_round()
    }

    _ = game.finish_trips()
    katos_lead += game.buses[1].takings - game.buses[2].takings
  }

  expect katos_lead.abs() < 5 * game_count
}

// What a bay's conductor does. The first two are equally good to a passenger for nakawa.
type Offer = best | best_by_another_route | dearer | silent

fn Offer.call(self) -> Call? {
  match self {
    :best => to_mukono
    :best_by_another_route => Call { ..to_mukono, destination: :ntinda }
    :dearer => Call { ..to_mukono, fare: 9 }
    :silent => none
  }
}

fn tied_bays(offers: [Offer]) -> List<Int> {
  List
    .filled_by(offers.size, bay => bay)
    .filter(bay => offers[bay] is :best | :best_by_another_route)
}

// Which bus she boards if she's alone in the park, and they're all empty.
fn bay_taken(passenger: Passenger, offers: [Offer], round: Int) -> Int {
  calls = offers.map(offer => offer.call())
  var buses = buses_for(calls)
  _ = board(edit buses, [Waiting { passenger, since_round: round }], calls, round)
  buses.find_where(bus => not bus.riders.is_empty()) else panic("she took no bus")
}

// A rider who climbs off chooses again, so her first tie mustn't sway her second.
test "any buses that tie have even chances, and have them afresh in a later round" (
  players: PlayerCount,
  first_offers: [Offer; 6],
  later_offers: [Offer; 6],
) {
  set_time_limit(120s)
  first = first_offers[..players]
  later = later_offers[..players]
  ways = tied_bays(first).size * tied_bays(later).size
  var rng = random.new(1), counts = Map<(Int, Int), Int>()
  for id in 0..400 * ways {
    passenger = Passenger { ..random_passenger(edit rng, id, :nakawa), purse: 9 }
    counts.increment((bay_taken(passenger, first, 1), bay_taken(passenger, later, 2)))
  }

  // Even chances give each way 400, with a standard deviation of under 20.
  for one in tied_bays(first) {
    for other in tied_bays(later) { expect 300 <= (counts.get((one, other)) else 0) <= 500 }
  }
}
