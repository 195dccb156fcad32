// The game again, written from README.md and NOTES.md as plainly as possible. It shares the real
// game's records, but none of its functions or constants, so don't merge the two.
import random
import ./boarding { Waiting }
import ./bus { Arrival, Rider }
import ./calls { Call }
import ./game { Event, Move, PlayedCall }
import ./passengers { Passenger }
import ./routes { Stop }

// `stops_ahead` is empty while the bus is in the park.
pub data PlainBus {
  riders: List<Rider> = [],
  destination: Stop? = none,
  stops_ahead: List<Stop> = [],
  takings: Int = 0,
  voice: Int = 20,
  move: Move? = none,
  calls_so_far: List<PlayedCall> = [],
}

// Newcomers aren't drawn here. The test copies them from the real game.
pub data PlainGame { buses: List<PlainBus>, crowd: List<Waiting>, round: Int = 1 }

fn road_to(stop: Stop) -> List<Stop> {
  match stop {
    :nakawa | :kibuye => [stop]
    :ntinda | :kireka => road_to(:nakawa) + [stop]
    :mukono => road_to(:kireka) + [stop]
    :nateete | :kajjansi => road_to(:kibuye) + [stop]
    :entebbe => road_to(:kajjansi) + [stop]
  }
}

// Returns whether the move is accepted.
pub fn PlainGame.submit(edit self, bay: Size, move: Move) -> Bool {
  edit bus = @buses[bay]
  if not bus.stops_ahead.is_empty() or bus.move is not none { return false }
  if move is :call(call) and call.loudness > bus.voice { return false }
  bus.move = move
  true
}

fn PlainGame.call(self, bay: Size) -> Call? {
  if @buses[bay].move is some(:call(call)) { call } else { none }
}

fn PlainGame.reach(self, bay: Size) -> Int {
  var rivals = 0
  for other in 0..@buses.size {
    if other != bay { rivals += @call(other)?.loudness else 0 }
  }

  max((@call(bay)?.loudness else 0) - rivals / (@buses.size - 1) / 2, 0)
}

fn PlainGame.climb_off(edit self, bay: Size, is_leaving: fn(Rider) -> Bool) -> Size {
  leaving = @buses[bay].riders.filter(rider => is_leaving(rider))
  @buses[bay].riders.retain(rider => not is_leaving(rider))
  for rider in leaving {
    @crowd.push(Waiting { passenger: rider.passenger, since_round: @round, shunned: bay })
  }

  leaving.size
}

// She keeps a list of the best buses so far, and then draws one of them for this round.
fn PlainGame.best_bay(self, passenger: Passenger, shunned: Size?) -> Size? {
  rows_back = match passenger.row {
    :front => 1
    :middle => 2
    :back => 3
  }

  var best = List<Size>(), best_score = Int.min_value()
  for bay in 0..@buses.size {
    call = @call(bay) else continue
    empty_seats = 8 - @buses[bay].riders.size
    if shunned == bay or empty_seats == 0 or @reach(bay) < rows_back { continue }
    if call.fare > passenger.purse or not road_to(call.destination).has(passenger.stop) { continue }
    score = @reach(bay) - 2 * call.fare - empty_seats
    if score > best_score {
      best.clear()
      best_score = score
    }

    if score == best_score { best.push(bay) }
  }

  if best.is_empty() { return none }
  var rng = random.stream(passenger.tie_seed, @round)
  best[rng.below(best.size)]
}

fn PlainGame.board(edit self, edit events: List<Event>) {
  var boarded = List.filled(@buses.size, 0)
  for waiting in replace(edit @crowd, []) {
    if @best_bay(waiting.passenger, waiting.shunned) is some(bay) and @call(bay) is some(call) {
      rider = Rider { passenger: waiting.passenger, fare: call.fare, boarded_in_round: @round }
      @buses[bay].riders.push(rider)
      boarded[bay] += 1
    } else {
      @crowd.push(waiting)
    }
  }

  for bay, bus in @buses {
    if @call(bay) is some(call) {
      events.push(:called(bay, call, @reach(bay), boarded[bay]))
    } else if bus.stops_ahead.is_empty() {
      events.push(:rested(bay))
    }
  }
}

fn PlainBus.make_stop(edit self) -> Arrival {
  stop = @stops_ahead.remove(0)
  paying = @riders.filter(rider => rider.passenger.stop == stop)
  fares = paying.sum(rider => Int(rider.fare))
  @riders.retain(rider => rider.passenger.stop != stop)
  @takings += fares
  Arrival { stop, rider_count: paying.size, fares }
}

pub fn PlainGame.play_round(edit self) -> List<Event> {
  var events = List<Event>()
  round = @round
  for bay in 0..@buses.size {
    call = @call(bay) else continue
    @buses[bay].calls_so_far.push(PlayedCall { call, round })
    @buses[bay].destination = call.destination
    count = @climb_off(bay, rider => not road_to(call.destination).has(rider.passenger.stop))
    if count > 0 { events.push(:stranded(bay, count)) }
  }

  @board(edit events)
  for bay, edit bus in @buses {
    if not bus.stops_ahead.is_empty() {
      events.push(:arrived(bay, bus.make_stop()))
      if bus.stops_ahead.is_empty() { events.push(:ended_trip(bay)) }
    } else if bus.riders.size == 8 and bus.destination is some(destination) {
      bus.stops_ahead = road_to(destination)
      events.push(:departed(bay, destination))
    }
  }

  for bay in 0..@buses.size {
    if not @buses[bay].stops_ahead.is_empty() { continue }
    count = @climb_off(bay, rider => rider.boarded_in_round + rider.passenger.patience == round)
    if count > 0 { events.push(:lost_patience(bay, count)) }
  }

  walkers = @crowd.count(waiting => waiting.since_round + 3 == round)
  @crowd.retain(waiting => waiting.since_round + 3 != round)
  if walkers > 0 { events.push(:gave_up(walkers)) }

  for edit bus in @buses {
    bus.voice += if bus.move is some(:call(call)) { -call.loudness } else { min(2, 20 - bus.voice) }
    bus.move = none
  }

  @round += 1
  events
}

pub fn PlainGame.finish_trips(edit self) -> List<Event> {
  var events = List<Event>()
  for bay, edit bus in @buses {
    while not bus.stops_ahead.is_empty() { events.push(:arrived(bay, bus.make_stop())) }
  }

  events
}
