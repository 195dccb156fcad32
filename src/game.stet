// One game, from the first round to the last. A conductor is known by the number of their bay.
//
// A move is only noted when it arrives, in a field that no other module can read. Everything else
// happens in `play_round`, which sees the moves by bay and not by when they came.
part game_order

import random
import ./boarding { Waiting, answered_call, board, is_queue, signs_match }
import ./bus { Arrival, Bus, Rider, has_moved_on }
import ./calls { Call, loudness_of, reach }
import ./passengers { random_passenger, random_stop }
import ./routes { Stop }

pub const min_players = 3
pub const max_players = 6
pub const full_voice = 20
pub const voice_regained = 2  // in each round that a conductor doesn't call
pub const crowd_patience = 4  // how many rounds a passenger stands in the park before she gives up
const newcomers_per_bus = 3

pub type PlayerCount = Int where min_players <= it <= max_players
pub type Voice = Int where 0 <= it <= full_voice
pub type Move = call(Call) | rest
pub type MoveRefusal = on_the_road | already_moved | too_hoarse(Voice)

// A call in a round that has been played, which is no longer a secret.
pub data PlayedCall { call: Call, round: Int }

pub type Event =
  | arrived(bay: Size, arrival: Arrival)
  | ended_trip(bay: Size)
  | called(bay: Size, call: Call, reach: Int, boarded: Int)
  | rested(bay: Size)
  | stranded(bay: Size, count: Size)
  | departed(bay: Size, destination: Stop)
  | lost_patience(bay: Size, count: Size)
  | gave_up(count: Size)

pub type Game {
  pub readonly round: Int = 1,
  pub readonly last_round: Int,
  pub readonly buses: List<Bus>,
  pub readonly voices: List<Voice>,
  pub readonly last_calls: List<PlayedCall?>,
  pub readonly crowd: List<Waiting> = [],  // whoever has stood longest comes first
  moves: List<Move?>,
  rng: random.Rng,
  passengers_so_far: Int = 0,  // No rule uses this. It only gives each newcomer her `id`.
}
  claim @buses.size > 0 and @voices.size == @buses.size and @moves.size == @buses.size
  claim @last_calls.size == @buses.size

  // Only a conductor who is in the park, and has the voice for it, has a call waiting.
  claim every bay, move in @moves {
    if move is some(:call(call)) { not @buses[bay].is_on_road and call.loudness <= @voices[bay] }
  }

  // Whoever has stood longest chooses first, and nobody stands for a fifth round.
  claim is_queue(@crowd, @round) and every waiting in @crowd { @round - waiting.since_round < 4 }

pub fn Game.new(players: PlayerCount, last_round: Int, seed: Int) -> Game {
  var game = Game {
    last_round,
    buses: List.filled(players, Bus.new()),
    voices: List.filled(players, Voice(full_voice)),
    last_calls: List<PlayedCall?>.filled(players, none),
    moves: List<Move?>.filled(players, none),
    rng: random.new(seed),
  }

  for _ in 0..2 { game.add_newcomers() }  // The park opens with a crowd.
  game
}

// Some come as a party for one stop, so that the best route changes from round to round.
fn Game.add_newcomers(edit self) {
  party_stop = random_stop(edit @rng)
  for at in 0..newcomers_per_bus * @buses.size {
    stop = if at % newcomers_per_bus == 0 { party_stop } else { random_stop(edit @rng) }
    @passengers_so_far += 1
    passenger = random_passenger(edit @rng, @passengers_so_far, stop)
    @crowd.push(Waiting { passenger, since_round: @round })
  }
}

pub fn Game.is_over(self) -> Bool { @round > @last_round }

// Whether this conductor could still move in this round.
pub fn Game.is_awaited(self, bay: Size) -> Bool {
  not @buses[bay].is_on_road and @moves[bay] is none
}

// For claims only, so that other modules' code still can't read a move.
pub spec fn Game.noted_move(self, bay: Int) -> Move? {
  if 0 <= bay < @moves.size { @moves[bay] } else { none }
}

// All that may be known of the secret moves: for each bay, whether it has yet to make one.
pub spec fn Game.awaited_bays(self) -> [Bool] {
  range_list(0, @buses.size).map(bay => not @buses[bay].is_on_road and @moves[bay] is none)
}

// Whether two games are the same apart from their secret moves.
pub spec fn Game.differs_only_in_moves(self, other: Game) -> Bool {
  @round == other.round
    and @last_round == other.last_round
    and @buses == other.buses
    and @voices == other.voices
    and @last_calls == other.last_calls
    and @crowd == other.crowd
    and identical(@rng, other.rng)
    and @passengers_so_far == other.passengers_so_far
}

// Notes a conductor's secret move, or says why not. The first move of a round is final.
pub fn Game.submit(edit self, bay: Size, move: Move) -> MoveRefusal? {
  require bay < @buses.size
  claim identical(self, Game { ..old self, moves: @moves })

  // A first move from the park is always accepted, unless it's a call with too little voice left.
  claim (result is none)
    == (not @buses[bay].is_on_road
      and (old @moves)[bay] is none
      and if move is :call(call) { call.loudness <= @voices[bay] })
  claim if result is some(:too_hoarse(voice)) { voice == @voices[bay] }
  claim every other, noted in @moves {
    noted == if result is none and other == bay { some(move) } else { (old @moves)[other] }
  }

  if @buses[bay].is_on_road { return :on_the_road }
  if @moves[bay] is not none { return :already_moved }
  if move is :call(call) and call.loudness > @voices[bay] { return :too_hoarse(@voices[bay]) }
  @moves[bay] = move
  none
}

fn call_of(move: Move?) -> Call? {
  claim if result is some(call) { move == :call(call) } else { move is none or move == :rest }

  if move is some(:call(call)) { call } else { none }
}

// Plays the moves that were noted, and opens the next round. A conductor who made none is silent.
// It uses no ports, so equal games play out alike.
pub fn Game.play_round(edit self) -> List<Event> uses nothing {
  claim @round == old @round + 1 and every move in @moves { move is none }

  // Whoever is newly aboard a bus answered its conductor's call in this round.
  claim @buses.size == old @buses.size
  claim every bay, bus in @buses {
    every rider in bus.riders {
      (old @buses)[bay].riders.has(rider) or answered_call(rider, (old @moves).map(call_of), bay)
    }
  }

  // A bus on the road is paid by just those who get off at its next stop. One in the park earns
  // nothing, and leaves if it's full and not otherwise.
  claim every bay, bus in @buses { has_moved_on((old @buses)[bay], bus) }

  // A call costs exactly its loudness. Everyone else gets 2 back, up to 20, even on the road.
  claim every bay, move in old @moves {
    @voices[bay]
      == if move is some(:call(call)) {
        (old @voices)[bay] - call.loudness
      } else {
        min((old @voices)[bay] + 2, 20)
      }
  }

  // A call becomes its bus's last. Every other bus keeps the one that it had.
  claim every bay, move in old @moves {
    if move is some(:call(call)) {
      @last_calls[bay] == PlayedCall { call, round: old @round }
    } else {
      @last_calls[bay] == (old @last_calls)[bay]
    }
  }

  calls = @moves.map(call_of)
  @moves = List<Move?>.filled(@buses.size, none)
  @voices = List.filled_by(calls.size, bay => voice_after(@voices[bay], calls[bay]))
  for bay, edit last_call in @last_calls {
    if calls[bay] is some(call) { last_call = PlayedCall { call, round: @round } }
  }

  var events = List<Event>()
  set_signs(edit @buses, edit @crowd, calls, @round, edit events)
  board_crowd(edit @buses, edit @crowd, calls, @round, edit events)
  move_buses(edit @buses, edit events)
  unload_fed_up_riders(edit @buses, edit @crowd, @round, edit events)
  let_crowd_give_up(edit @crowd, @round, edit events)
  @round += 1
  @add_newcomers()
  events
}

fn voice_after(voice: Voice, call: Call?) -> Voice {
  proved require loudness_of(call) <= voice

  if call is some(made) { voice - made.loudness } else { min(voice + voice_regained, full_voice) }
}

spec fn nobody_boarded(before: [Bus], after: [Bus]) -> Bool {
  after.size == before.size and every bay, bus in after {
    every rider in bus.riders { before[bay].riders.has(rider) }
  }
}

// Whether each bus is where it was with the same takings, and has the same riders if it has left.
spec fn nothing_moved(before: [Bus], after: [Bus]) -> Bool {
  after.size == before.size and every bay, bus in after {
    bus.is_on_road == before[bay].is_on_road
      and bus.takings == before[bay].takings
      and if bus.is_on_road { bus == before[bay] }
  }
}

fn set_signs(
  edit buses: List<Bus>,
  edit crowd: List<Waiting>,
  calls: [Call?],
  round: Int,
  edit events: List<Event>,
) {
  proved require buses.size == calls.size
  proved require every bay, bus in buses { calls[bay] is none or not bus.is_on_road }
  claim nobody_boarded(old buses, buses)
  claim signs_match(buses, calls)
  claim nothing_moved(old buses, buses)
  claim if is_queue(old crowd, round) { is_queue(crowd, round) }

  for bay, edit bus in buses {
    call = calls[bay] else continue
    stranded = bus.set_sign(call.destination)
    if not stranded.is_empty() { events.push(:stranded(bay, stranded.size)) }
    return_to_crowd(edit crowd, stranded, bay, round)
  }
}

fn board_crowd(
  edit buses: List<Bus>,
  edit crowd: List<Waiting>,
  calls: [Call?],
  round: Int,
  edit events: List<Event>,
) {
  proved require signs_match(buses, calls)
  claim nothing_moved(old buses, buses)
  claim if is_queue(old crowd, round) { is_queue(crowd, round) }

  counts_before = buses.map(bus => bus.riders.size)
  crowd = board(edit buses, crowd, calls, round)
  for bay, bus in buses {
    if calls[bay] is some(call) {
      events.push(:called(bay, call, reach(calls, bay), bus.riders.size - counts_before[bay]))
    } else if not bus.is_on_road {
      events.push(:rested(bay))
    }
  }
}

// Each bus on the road makes a stop, and each full one in the park sets off.
fn move_buses(edit buses: List<Bus>, edit events: List<Event>) {
  claim nobody_boarded(old buses, buses)
  claim every bay, bus in buses { has_moved_on((old buses)[bay], bus) }

  for bay, edit bus in buses {
    if bus.is_on_road {
      events.push(:arrived(bay, bus.drive()))
      if not bus.is_on_road { events.push(:ended_trip(bay)) }
    } else if bus.leave_if_full() is some(destination) {
      events.push(:departed(bay, destination))
    }
  }
}

fn unload_fed_up_riders(
  edit buses: List<Bus>,
  edit crowd: List<Waiting>,
  round: Int,
  edit events: List<Event>,
) {
  claim nobody_boarded(old buses, buses)
  claim nothing_moved(old buses, buses)
  claim if is_queue(old crowd, round) { is_queue(crowd, round) }

  for bay, edit bus in buses {
    fed_up = bus.lose_impatient(round)
    if not fed_up.is_empty() { events.push(:lost_patience(bay, fed_up.size)) }
    return_to_crowd(edit crowd, fed_up, bay, round)
  }
}

// Those who have stood for as long as they will walk away.
fn let_crowd_give_up(edit crowd: List<Waiting>, round: Int, edit events: List<Event>) {
  claim if is_queue(old crowd, round) { is_queue(crowd, round) }

  count_before = crowd.size
  crowd.retain(waiting => round - waiting.since_round + 1 < crowd_patience)
  if crowd.size < count_before { events.push(:gave_up(count_before - crowd.size)) }
}

fn return_to_crowd(edit crowd: List<Waiting>, riders: [Rider], bay: Size, round: Int) {
  // They go to the back, and this round is the first that they've stood.
  claim crowd
    == old crowd + riders.map(rider => Waiting {
      passenger: rider.passenger,
      since_round: round,
      shunned: bay,
    })

  for rider in riders {
    crowd.push(Waiting { passenger: rider.passenger, since_round: round, shunned: bay })
  }
}

// After the last round, the buses that have left finish their trips.
pub fn Game.finish_trips(edit self) -> List<Event> {
  // Everyone who is on the road pays her fare, and nobody in a bus that never left does.
  claim @buses.size == old @buses.size and every bay, bus in @buses {
    before = (old @buses)[bay]
    bus.takings
      == before.takings + if before.is_on_road { before.riders.sum(rider => rider.fare) } else { 0 }
  }

  var events = List<Event>()
  for bay, edit bus in @buses {
    spec before = bus
    while bus.is_on_road {
      invariant if before.is_on_road {
        bus.takings + bus.riders.sum(rider => rider.fare)
            == before.takings + before.riders.sum(rider => rider.fare)
          and (bus.is_on_road or bus.riders.is_empty())
      } else {
        bus == before
      }

      events.push(:arrived(bay, bus.drive()))
    }
  }

  events
}
