// The game in words. `names` has each bay's conductor. Nothing here can read a secret move.
import ./bus { Bus, seats }
import ./calls { Call, Row }
import ./game { Event, Game, PlayedCall }
import ./passengers { purse_range }
import ./routes { Stop }

fn passengers(count: Int) -> Text { count.with_noun("passenger", "passengers") }

fn coins(count: Int) -> Text { count.with_noun("coin", "coins") }

table describe_reach(reach: Int) -> Str {
  0    => "drowned out"
  1    => "heard at the front"
  2    => "heard to the middle"
  else => "heard by all"
}

fn describe_call(call: Call) -> Text {
  "{call.destination.name} for {call.fare} at loudness {call.loudness}"
}

pub fn describe_last_call(last_call: PlayedCall?) -> Text {
  played = last_call else return "No call to report.\n"
  "Last call: {describe_call(played.call)}, in round {played.round}.\n"
}

fn describe_event(event: Event, names: [Text]) -> Text {
  match event {
    :called(bay, call, reach, boarded) => {
      shout = describe_call(call)
      "{names[bay]} calls {shout}, {describe_reach(reach)}: {boarded.with_noun("climbs", "climb")} on."
    }
    :rested(bay) => "{names[bay]} is silent."
    :stranded(bay, count) => "{names[bay]} changes route, and loses {passengers(count)}."
    :departed(bay, destination) => "FULL! {names[bay]} leaves for {destination.name}."
    :arrived(bay, arrival) if arrival.rider_count == 0 => {
      "{names[bay]} passes {arrival.stop.name}."
    }
    :arrived(bay, arrival) => {
      riders = passengers(arrival.rider_count)
      "{names[bay]} drops {riders} at {arrival.stop.name}, and is paid {coins(arrival.fares)}."
    }
    :ended_trip(bay) => "{names[bay]} is back in the park."
    :lost_patience(bay, count) =>
      "Tired of waiting, {passengers(count)} climbed off {names[bay]}'s bus."
    :gave_up(count) => "{passengers(count)} gave up and walked."
  }
}

pub fn describe_events(events: [Event], names: [Text]) -> Text {
  events.map(event => "  {describe_event(event, names)}\n").join("")
}

fn describe_bus(bus: Bus, round: Int) -> Text {
  destination = bus.sign else return "empty"
  if bus.is_on_road {
    rounds = (destination.distance - bus.stops_made).with_noun("round", "rounds")
    return "on the road to {destination.name}, back in {rounds}"
  }

  if bus.riders.is_empty() { return "empty" }
  load = "{bus.riders.size}/{seats} for {destination.name}"
  restless = bus.riders.count(rider => rider.is_fed_up(round))
  if restless == 0 { load } else { "{load}, {restless} about to climb off" }
}

fn describe_conductors(game: Game, names: [Text]) -> Text {
  var text = "  conductor     coins  voice  bus\n"
  for bay, bus in game.buses {
    numbers = "{bus.takings}".pad_start(7) + "{game.voices[bay]}".pad_start(7)
    text.add("  {names[bay].pad_end(12)}{numbers}  {describe_bus(bus, game.round)}\n")
  }

  text
}

// Each stop is indented under the one before it, so the list is also the map.
fn describe_crowd(game: Game) -> Text {
  var text = "  waiting for   front middle   back  can pay\n"
  for stop in Stop.all {
    text.add("{"  ".repeat(stop.distance)}{stop.name}".pad_end(14))
    for row in Row.all {
      count = game.crowd.count(one => one.passenger.stop == stop and one.passenger.row == row)
      text.add((if count == 0 { "." } else { "{count}" }).pad_start(7))
    }

    (poorest, richest) = purse_range(stop)
    text.add("  {poorest} to {richest}\n")
  }

  text
}

pub fn describe_round(game: Game, names: [Text]) -> Text {
  heading = "\n=== Round {game.round} of {game.last_round} ===\n"
  "{heading}{describe_conductors(game, names)}\n{describe_crowd(game)}"
}

// `takings` has each bay's coins. Conductors with equal takings share a place.
pub fn describe_result(takings: [Int], names: [Text]) -> Text {
  bays = List.filled_by(takings.size, bay => bay).sorted_by(bay => -takings[bay])
  var text = "\n=== The park closes ===\n", winners = List<Text>()
  for bay in bays {
    place = 1 + takings.count(other => other > takings[bay])
    text.add("  {place}. {names[bay]}, {coins(takings[bay])}\n")
    if place == 1 { winners.push(names[bay]) }
  }

  last = winners.pop() else panic("someone comes first")
  if winners.is_empty() { return "{text}{last} wins.\n" }
  "{text}{winners.join(", ")} and {last} share the win.\n"
}
