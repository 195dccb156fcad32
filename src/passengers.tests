import ./helpers { call }

const to_kireka = Passenger {
  id: 1,
  stop: :kireka,
  row: :middle,
  purse: 5,
  patience: 2,
  tie_seed: 0,
}

test "she boards a bus that goes to her stop or past it, and no other" {
  destination = each(Stop.all)
  chosen = to_kireka.choose_bay([call(destination, 3, 3)], [8], none, 1)
  expect (chosen == 0) == (destination is :kireka | :mukono)
}

test "she passes over a bus that she can't hear, can't afford, can't fit in or has given up on" {
  expect to_kireka.choose_bay([call(:kireka, 5, 2)], [1], none, 1) == 0
  expect to_kireka.choose_bay([call(:kireka, 5, 1)], [1], none, 1) is none
  expect to_kireka.choose_bay([call(:kireka, 5, 2), call(:entebbe, 5, 4)], [1, 1], none, 1) is none
  expect to_kireka.choose_bay([call(:kireka, 6, 2)], [1], none, 1) is none
  expect to_kireka.choose_bay([call(:kireka, 5, 2)], [0], none, 1) is none
  expect to_kireka.choose_bay([call(:kireka, 5, 2)], [1], 0, 1) is none
}

test "she prefers the louder, the cheaper or the fuller bus" {
  expect to_kireka.choose_bay([call(:kireka, 4, 4), call(:kireka, 4, 5)], [8, 8], none, 1) == 1
  expect to_kireka.choose_bay([call(:kireka, 4, 4), call(:kireka, 3, 4)], [8, 8], none, 1) == 1
  expect to_kireka.choose_bay([call(:kireka, 4, 4), call(:kireka, 4, 4)], [8, 7], none, 1) == 1
}

test "a coin off the fare is worth more than one empty seat, and less than three" {
  calls: List<Call?> = [call(:kireka, 4, 4), call(:kireka, 3, 4)]
  expect to_kireka.choose_bay(calls, [4, 5], none, 1) == 1
  expect to_kireka.choose_bay(calls, [4, 7], none, 1) == 0
}

test "her best buses are all those that tie, except one that she has given up on" {
  calls: List<Call?> = [
    call(:kireka, 4, 4),
    none,
    call(:kireka, 4, 4),
    call(:kireka, 5, 4),
    call(:mukono, 3, 4),
  ]
  expect to_kireka.best_bays(calls, [6, 8, 6, 6, 8], none) == [0, 2, 4]
  expect to_kireka.best_bays(calls, [6, 8, 6, 6, 8], 2) == [0, 4]
}

test "a newcomer's purse and patience are within the published ranges" (seed: Int, stop: Stop) {
  var rng = random.new(seed)
  passenger = random_passenger(edit rng, 1, stop)
  expect 2 <= passenger.purse - stop.distance <= 6
  expect 2 <= passenger.patience <= 4
}

test "newcomers come with every row, purse and patience" {
  var rng = random.new(1)
  stop = each(Stop.all)
  crowd = List.filled_by(200, id => random_passenger(edit rng, id, stop))
  expect Set.of(crowd.map(one => one.row)) == Set.of(Row.all)
  expect Set.of(crowd.map(one => one.purse - stop.distance)) == Set.of([2, 3, 4, 5, 6])
  expect Set.of(crowd.map(one => one.patience)) == Set.of([2, 3, 4])
}

test "every stop is wanted, and the first on each road most of all" {
  var rng = random.new(1)
  wanted = List.filled_by(4000, _ => random_stop(edit rng))
  for stop in Stop.all {
    expect wanted.has(stop)
    if stop.distance > 1 {
      expect wanted.count(one => one == route(stop)[0]) > wanted.count(one => one == stop)
    }
  }
}
