// The people who come to the park, and how each of them picks a bus.
import random
import ./calls { Call, Row, carries_to, is_heard, reach }
import ./routes { Stop, route }

pub const min_patience = 2
pub const max_patience = 4
pub const fare_weight = 2  // A coin of fare puts a passenger off as much as this many empty seats.

pub data Passenger {
  id: Int,  // No rule uses this. Tests follow her by it, to see that nobody is lost or doubled.
  stop: Stop,
  row: Row,
  purse: Int,     // the highest fare that she'll pay
  patience: Int,  // how many rounds she'll sit in a bus that doesn't leave
  tie_seed: u64,  // for her draws between buses that she likes equally
}

// What passengers who go this far can pay, from the poorest to the richest.
pub fn purse_range(stop: Stop) -> (Int, Int) { (stop.distance + 2, stop.distance + 6) }

const stops_by_popularity: List<Stop> =
  Stop.all.flat_map(stop => List.filled(stop.popularity, stop))

pub fn random_stop(edit rng: random.Rng) -> Stop {
  stops_by_popularity[rng.below(stops_by_popularity.size)]
}

pub fn random_passenger(edit rng: random.Rng, id: Int, stop: Stop) -> Passenger {
  (poorest, richest) = purse_range(stop)
  Passenger {
    id,
    stop,
    row: Row.all[rng.below(Row.all.size)],
    purse: rng.between(poorest, richest),
    patience: rng.between(min_patience, max_patience),
    tie_seed: rng.next(),
  }
}

// Whether she heard this bay's call, and it goes by her stop at a fare that she can pay.
pub spec fn is_suited(passenger: Passenger, calls: [Call?], bay: Int) -> Bool {
  carries_to(calls, bay, passenger.row)
    and calls[bay] is some(call)
    and route(call.destination).has(passenger.stop)
    and call.fare <= passenger.purse
}

// How much she likes a bay's bus, or none if she wouldn't or couldn't board it. Empty seats count
// against a bus, since it won't leave until they're filled.
fn Passenger.appeal(self, calls: [Call?], bay: Size, empty_seats: Size) -> Int? {
  require bay < calls.size
  claim (result is not none) == (is_suited(self, calls, bay) and empty_seats > 0)

  call = try calls[bay]
  if not is_heard(calls, bay, @row) or not route(call.destination).has(@stop) { return none }
  if call.fare > @purse or empty_seats == 0 { return none }
  reach(calls, bay) - fare_weight * call.fare - empty_seats
}

// The bays of the buses that she likes best. She passes over `shunned`, the bus that she last
// climbed off.
fn Passenger.best_bays(self, calls: [Call?], empty_seats: [Size], shunned: Size?) -> List<Size> {
  require calls.size == empty_seats.size

  // A bus is listed, once, just if she'd take it and likes none better. Its bay plays no part.
  claim every bay in 0..calls.size {
    result.has(bay)
      == (shunned != bay
        and @appeal(calls, bay, empty_seats[bay]) is some(own)
        and every rival in 0..calls.size {
          if shunned != rival and @appeal(calls, rival, empty_seats[rival]) is some(theirs) {
            theirs <= own
          }
        })
  }

  claim every at, bay in result {
    bay < calls.size and every earlier in 0..at { result[earlier] < bay }
  }

  claim if result.is_empty() {
    every bay in 0..calls.size {
      shunned == bay or @appeal(calls, bay, empty_seats[bay]) is none
    }
  }

  appeals = List.filled_by(calls.size, bay => @appeal(calls, bay, empty_seats[bay]))
  suitable = List
    .filled_by(calls.size, bay => Size(bay))
    .filter(bay => shunned != bay and appeals[bay] is not none)
  best = suitable.max_by(bay => appeals[bay] else panic("she only compares buses that suit her"))
    else return []
  suitable.filter(bay => appeals[bay] == appeals[best])
}

// Draws one of her best bays, each with an even chance.
pub fn Passenger.choose_bay(
  self,
  calls: [Call?],
  empty_seats: [Size],
  shunned: Size?,
  round: Int,
) -> Size? {
  require calls.size == empty_seats.size
  claim if result is some(bay) {
    is_suited(self, calls, bay) and empty_seats[bay] > 0 and shunned != bay
  }

  claim if result is some(bay) { @best_bays(calls, empty_seats, shunned).has(bay) }

  // She isn't left standing while a bus that suits her has room.
  claim if result is none {
    every bay in 0..calls.size {
      not is_suited(self, calls, bay) or empty_seats[bay] == 0 or shunned == bay
    }
  }

  // She chooses at most once in a round, so each draw is a fresh one. Drawing from the game's own
  // generator would let the moves change who comes to the park later.
  var rng = random.stream(@tie_seed, round)
  rng.choice(@best_bays(calls, empty_seats, shunned))
}
