// The people who come to the park, and how each of them picks a bus.
import random
import ./calls { Call, Row, carries_to, is_heard, reach }
import ./routes { Stop, route }

pub const min_patience = 2
pub const max_patience = 4
pub const fare_weight = 2  // A coin of fare puts a passenger off as much as this many empty seats.

pub data Passenger {
  id: Int,
  stop: Stop,
  row: Row,
  purse: Int,         // the highest fare that she'll pay
  patience: Int,      // how many rounds she'll sit in a bus that doesn't leave
  nearest_bay: Size,  // where she starts looking, which settles ties
}

// What passengers who go this far can pay, from the poorest to the richest.
pub fn purse_range(stop: Stop) -> (Int, Int) { (stop.distance + 2, stop.distance + 6) }

const stops_by_popularity: List<Stop> =
  Stop.all.flat_map(stop => List.filled(stop.popularity, stop))

pub fn random_stop(edit rng: random.Rng) -> Stop {
  stops_by_popularity[rng.below(stops_by_popularity.size)]
}

pub fn random_passenger(edit rng: random.Rng, id: Int, stop: Stop, bay_count: Size) -> Passenger {
  require bay_count > 0

  (poorest, richest) = purse_range(stop)
  Passenger {
    id,
    stop,
    row: Row.all[rng.below(Row.all.size)],
    purse: rng.between(poorest, richest),
    patience: rng.between(min_patience, max_patience),
    nearest_bay: rng.below(bay_count),
  }
}

// Whether she heard this bay's call, and it goes by her stop at a fare that she can pay.
pub spec fn is_suited(passenger: Passenger, calls: [Call?], bay: Int) -> Bool {
  carries_to(calls, bay, passenger.row)
    and calls[bay] is some(call)
    and route(call.destination).has(passenger.stop)
    and call.fare <= passenger.purse
}

// How much she likes a bay's bus, or none if she wouldn't or couldn't board it. Empty seats count
// against a bus, since it won't leave until they're filled.
fn Passenger.appeal(self, calls: [Call?], bay: Size, empty_seats: Size) -> Int? {
  require bay < calls.size
  claim (result is not none) == (is_suited(self, calls, bay) and empty_seats > 0)

  call = try calls[bay]
  if not is_heard(calls, bay, @row) or not route(call.destination).has(@stop) { return none }
  if call.fare > @purse or empty_seats == 0 { return none }
  reach(calls, bay) - fare_weight * call.fare - empty_seats
}

// Returns the bay of the bus that she likes best. She never picks `shunned`, the bus that she last
// climbed off.
pub fn Passenger.choose_bay(self, calls: [Call?], empty_seats: [Size], shunned: Size?) -> Size? {
  require calls.size == empty_seats.size
  claim if result is some(bay) {
    is_suited(self, calls, bay) and empty_seats[bay] > 0 and shunned != bay
  }

  // She isn't left standing while a bus that suits her has room.
  claim if result is none {
    every bay in 0..calls.size {
      not is_suited(self, calls, bay) or empty_seats[bay] == 0 or shunned == bay
    }
  }

  bay_count = calls.size
  List
    .filled_by(bay_count, bay => Size(bay))
    .filter(bay => shunned != bay and @appeal(calls, bay, empty_seats[bay]) is not none)
    .min_by(bay => {
      appeal =
        @appeal(calls, bay, empty_seats[bay]) else panic("she only compares buses that suit her")
      (-appeal, (bay - @nearest_bay).floor_mod(bay_count))
    })
}
