// How a computer conductor picks its move.
import ./calls { Call, Loudness }
import ./game { Game, Move, Voice }
import ./routes { Stop, route }

pub const min_voice = 4  // With less than this, it rests.

// The fare is the route's number of stops plus `markup`.
pub table Style | markup: Int | loudness: Loudness {
  cheap         | 1           | 4
  steady        | 2           | 5
  loud          | 2           | 7
}

// All that a computer conductor knows of the game. Add nothing here that the board doesn't show.
data Glance {
  voice: Voice,
  bound_for: Stop?,    // its destination, if it has riders
  waiting: List<Int>,  // how many of the crowd want each stop, in the board's order
}

fn glance_at(game: Game, bay: Size) -> Glance {
  bus = game.buses[bay]
  Glance {
    voice: game.voices[bay],
    bound_for: if bus.riders.is_empty() { none } else { bus.sign },
    waiting: Stop.all.map(stop => game.crowd.count(one => one.passenger.stop == stop)),
  }
}

// A tie goes to the destination that's listed first.
fn Glance.busiest_route(self) -> Stop {
  Stop.all.max_by(destination => route(destination).sum(stop => @waiting[Int(stop)]))
    else panic("the map has stops")
}

fn Style.decide(self, glance: Glance) -> Move {
  if glance.voice < min_voice { return :rest }
  destination = glance.bound_for else glance.busiest_route()
  fare = destination.distance + @markup
  :call(Call { destination, fare, loudness: min(@loudness, glance.voice) })
}

pub fn choose_move(style: Style, game: Game, bay: Size) -> Move uses nothing {
  require bay < game.buses.size
  claim never panics

  // It calls just if it has 4 voice or more, and never with voice that it doesn't have.
  claim (result is :rest) == (game.voices[bay] < 4)
  claim if result is :call(call) { call.loudness <= game.voices[bay] }

  // It never puts a rider off by changing its route.
  claim if result is :call(call) {
    every rider in game.buses[bay].riders { route(call.destination).has(rider.passenger.stop) }
  }

  style.decide(glance_at(game, bay))
}

// Two games get the same move if their boards agree on these things. They may differ in all else,
// such as secret moves, who is yet to come, and each passenger's purse and patience.
pub proof fn only_the_board_matters(style: Style, a: Game, b: Game, bay: Size) {
  require bay < a.buses.size, bay < b.buses.size, a.voices[bay] == b.voices[bay]
  require a.buses[bay].riders.size == b.buses[bay].riders.size
  require if a.buses[bay].riders.size > 0 { a.buses[bay].sign == b.buses[bay].sign }
  require every stop: Stop {
    a.crowd.count(one => one.passenger.stop == stop)
      == b.crowd.count(one => one.passenger.stop == stop)
  }

  claim choose_move(style, a, bay) == choose_move(style, b, bay)
}
