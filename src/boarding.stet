// The crowd in the park, and how it boards once the calls are out.
import ./bus { Bus, Rider }
import ./calls { Call }
import ./passengers { Passenger, is_suited }

// `shunned` is the bay of the bus that she last climbed off.
pub data Waiting { passenger: Passenger, since_round: Int, shunned: Size? = none }

// Whether nobody is ahead of someone who has stood for longer, as of this round.
pub spec fn is_queue(crowd: [Waiting], round: Int) -> Bool {
  every at, waiting in crowd {
    waiting.since_round <= round
      and every ahead in 0..at { crowd[ahead].since_round <= waiting.since_round }
  }
}

// Whether this bay's call is one that she could take, and she's down for the fare that it named.
pub spec fn answered_call(rider: Rider, calls: [Call?], bay: Int) -> Bool {
  is_suited(rider.passenger, calls, bay) and calls[bay] is some(call) and rider.fare == call.fare
}

pub spec fn signs_match(buses: [Bus], calls: [Call?]) -> Bool {
  buses.size == calls.size and every bay, bus in buses {
    if calls[bay] is some(call) { bus.sign == call.destination }
  }
}

spec fn has_no_bus(waiting: Waiting, buses: [Bus], calls: [Call?]) -> Bool {
  every bay, bus in buses {
    if is_suited(waiting.passenger, calls, bay) and waiting.shunned != bay {
      bus.is_on_road or bus.riders.size == 8
    }
  }
}

// Lets the crowd choose one by one, so each passenger sees the seats that those before her took.
// Returns those who are left standing.
pub fn board(edit buses: List<Bus>, crowd: [Waiting], calls: [Call?], round: Int) -> List<Waiting> {
  proved require signs_match(buses, calls)
  claim buses.size == old buses.size
  claim if is_queue(crowd, round) { is_queue(result, round) }
  claim every bay, bus in buses {
    every rider in bus.riders {
      (old buses)[bay].riders.has(rider) or answered_call(rider, calls, bay)
    }
  }

  // Nobody is left standing while a bus that suits her has room, unless she shuns it.
  claim every waiting in result { has_no_bus(waiting, buses, calls) }

  var standing = List<Waiting>()
  for waiting in crowd {
    passenger = waiting.passenger
    empty_seats = buses.map(bus => bus.empty_seats())
    if passenger.choose_bay(calls, empty_seats, waiting.shunned, round) is some(bay) {
      call = calls[bay] else panic("she only chooses a bus that called")
      buses[bay].admit(Rider { passenger, fare: call.fare, boarded_in_round: round })
    } else {
      standing.push(waiting)
    }
  }

  standing
}
