fn rider(stop: Stop, fare: Fare = 3, patience: Int = 2) -> Rider {
  passenger = Passenger { id: 0, stop, row: :front, purse: 9, patience, tie_seed: 0 }
  Rider { passenger, fare, boarded_in_round: 1 }
}

fn bus_to(destination: Stop, riders: [Rider]) -> Bus {
  require riders.size <= seats, riders.all(one => route(destination).has(one.passenger.stop))

  var bus = Bus.new()
  _ = bus.set_sign(destination)
  for one in riders { bus.admit(one) }
  bus
}

test "a bus leaves only when its last seat is taken" {
  var bus = bus_to(:kireka, List.filled(7, rider(:kireka)))
  expect bus.leave_if_full() is none
  bus.admit(rider(:nakawa))
  expect bus.leave_if_full() == :kireka
  expect bus.leave_if_full() is none
}

test "riders pay their own fares at their own stops, and then the bus is back" {
  var bus = bus_to(:mukono, List.filled(5, rider(:nakawa, 2)) + List.filled(3, rider(:mukono, 7)))
  _ = bus.leave_if_full()
  expect bus.takings == 0
  expect bus.drive() == Arrival { stop: :nakawa, rider_count: 5, fares: 10 }
  expect bus.empty_seats() == 0
  expect bus.drive() == Arrival { stop: :kireka, rider_count: 0, fares: 0 }
  expect bus.drive() == Arrival { stop: :mukono, rider_count: 3, fares: 21 }
  expect bus.takings == 31 and bus.empty_seats() == 8 and bus.sign is none
}

test "a new destination puts off just the riders that it doesn't serve" {
  var bus = bus_to(:mukono, [rider(:nakawa), rider(:kireka)])
  expect bus.set_sign(:ntinda) == [rider(:kireka)]
  expect bus.riders == [rider(:nakawa)]
}

test "riders climb off a parked bus as their patience runs out" {
  var bus = bus_to(:kibuye, [rider(:kibuye, patience: 2), rider(:kibuye, patience: 3)])
  expect bus.lose_impatient(2).is_empty()
  expect bus.lose_impatient(3) == [rider(:kibuye, patience: 2)]
  expect bus.lose_impatient(4) == [rider(:kibuye, patience: 3)]
  expect bus.takings == 0
}

test "nobody climbs off a moving bus" {
  var bus = bus_to(:entebbe, List.filled(8, rider(:entebbe)))
  _ = bus.leave_if_full()
  expect bus.lose_impatient(99).is_empty()
}
